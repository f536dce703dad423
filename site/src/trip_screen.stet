// One trip, with its route and what each person in the car pays.
import avatar { Avatar }
import ../../share/fares { Leg }
import ../../share/shown_trip { ShownTrip }
import ../../src/trips
import ./conversation_sheet { ConversationSheet }
import ./driver_panel { DriverPanel }
import ./layout { Shell }
import ./mark_read { MarkRead }
import ./passenger_panel { PassengerPanel }
import ./request_form
import ./route_map { RouteMap }
import ./shares_table { SharesTable }
import ./wording

// `from` and `to` are the positions of the towns that the reader has chosen. `chat` opens a
// conversation, and is the id of either person in it.
view TripScreen(
  id: Text,
  edit from: Int? = none,
  edit to: Int? = none,
  edit chat: Text? = none,
) at "/trips/{id}" in Shell {
  live trip = await Server.trips.get(id)
  live wanted = request_form.wanted_towns(@trip, @from, @to)

  <title>{@trip.plan.title()}</title>
  <main class="flow">
    <TripSign trip={@trip}/>
    if @trip.is_driver_disabled and @trip.phase is :upcoming {
      <p class="alert danger">
        "The driver's account has been disabled, so don't count on this trip."
      </p>
    }
    <div class="two-columns">
      <aside class="stack">
        if @trip.part is :driver {
          <DriverPanel trip={@trip}/>
        } else {
          <PassengerPanel
            trip={@trip}
            wanted={@wanted.leg}
            on.choose={(@from, @to) = (value.from, value.to)}
          />
        }
      </aside>
      <div class="stack">
        <RouteMap trip={@trip} own_leg={own_leg(@trip, @wanted.leg)}/>
        if @trip.part is :driver | :passenger and @trip.phase is not :canceled {
          <SharesTable trip={@trip}/>
        }
      </div>
    </div>
  </main>
  <MarkRead trip_id={id}/>
  if conversation_id(@trip, @chat) is some(passenger_id) {
    <ConversationSheet trip_id={id} passenger_id={passenger_id} on.close={@chat = none}/>
  }
}

// A conversation goes by its passenger's id, and a passenger has only their own.
fn conversation_id(trip: ShownTrip, chat: Text?) -> Text? {
  person_id = try chat
  if trip.part is :driver { person_id } else { trip.own_request()?.id }
}

fn own_leg(trip: ShownTrip, wanted: Leg) -> Leg? {
  if trip.phase is :canceled { return none }
  if trip.part is :driver { return Leg { from: 0, to: trip.loads.size } }
  if trip.own_ride() is some(rider) { return rider.leg }
  if trip.progress.at(wanted.from) is :left or not trip.takes_requests() { return none }
  wanted
}

view TripSign(trip: ShownTrip) {
  live plan = trip.plan

  <div class="sign" class.faded={trip.phase is not :upcoming and not trip.is_on_the_way}>
    <p class="when">
      match trip.phase {
        :upcoming => {}
        :left if trip.is_on_the_way => "On the way · left on "
        :left => "Left on "
        :canceled => "Canceled · was to leave on "
      }
      {wording.day_and_time(@plan.departs)}
    </p>
    <h1>{@plan.title()}</h1>
    <p class="row">
      <Avatar name={trip.driver}/>
      <span class="facts">
        if trip.part is :driver { "Your car" } else { "{trip.driver}'s car" }
        " · {@plan.seats.with_noun("passenger seat", "passenger seats")}"
        " · {wording.money(fares.total(trip.loads), @plan)} in all"
      </span>
    </p>
    if not @plan.note.is_blank() { <p class="note">{@plan.note}</p> }
  </div>
}
