// One trip, with its route and what each person in the car pays.
import avatar { Avatar }
import ../../share/fares { Leg }
import ../../src/trips { ShownTrip }
import ./layout { Shell }
import ./route_map { RouteMap }
import ./shares_table { SharesTable }
import ./wording

view TripScreen(id: Text) at "/trips/{id}" in Shell {
  live trip = await Server.trips.get(id)

  <title>{wording.route(@trip.plan)}</title>
  <main class="flow">
    <TripSign trip={@trip}/>
    <div class="two-columns">
      <div class="stack">
        <RouteMap trip={@trip} own_leg={own_leg(@trip)}/>
        if @trip.part is :driver | :passenger and @trip.phase is not :canceled {
          <SharesTable trip={@trip}/>
        }
      </div>
    </div>
  </main>
}

fn own_leg(trip: ShownTrip) -> Leg? {
  if trip.part is :driver { return Leg { from: 0, to: trip.loads.size } }
  trip.riders.first_where(rider => rider.is_me and rider.status.is_open())?.leg
}

view TripSign(trip: ShownTrip) {
  live plan = trip.plan

  <div class="sign" class.faded={trip.phase is not :upcoming}>
    <p class="when">
      match trip.phase {
        :upcoming => {}
        :left => "Left on "
        :canceled => "Canceled · was to leave on "
      }
      {wording.day_and_time(@plan.departs)}
    </p>
    <h1>{wording.route(@plan)}</h1>
    <p class="row">
      <Avatar name={trip.driver}/>
      <span class="facts">
        if trip.part is :driver { "Your car" } else { "{trip.driver}'s car" }
        " · {@plan.seats.with_noun("spare seat", "spare seats")}"
        " · {wording.money(fares.total(trip.loads), @plan)} in all"
      </span>
    </p>
    if not @plan.note.is_blank() { <p class="note">{@plan.note}</p> }
  </div>
}
