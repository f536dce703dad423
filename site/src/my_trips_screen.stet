// The trips that someone drives, or has asked to ride in.
import fields
import extra/data_table { column }
import widgets/tabs
import ../../share/fares
import ../../share/rides { Status }
import ../../src/trips { Period, Rider, ShownTrip }
import ./layout { Shell }
import ./standing
import ./wording { money }

view MyTripsScreen(edit period: Period = :upcoming, edit cursor: Text = "") at "/mine" in Shell {
  live page = await Server.trips.mine(@period, @cursor)

  <title>"My trips"</title>
  <main class="flow">
    <h1>"My trips"</h1>
    <tabs.Tabs
      id="periods"
      aria-label="When"
      items={Period.all}
      selected={@period}
      on.select={(@period, @cursor) = (value, "")}
    >
      view label(tab) {
        if tab is :upcoming { "Coming up" } else { "Past" }
      }
    </tabs.Tabs>
    <tabs.Panel id="periods" class="stack">
      if @page.trips.is_empty() {
        <div class="empty">
          <p>"The trips that you drive or ask to ride in will be listed here."</p>
          <a class="button" href="/">"See the board"</a>
        </div>
      } else {
        <TripTable trips={@page.trips}/>
      }
      <div class="row">
        if @cursor != "" { <button on.click={@cursor = ""}>"First page"</button> }
        if @page.next is some(next) {
          <button class="end" on.click={@cursor = next}>"Next page"</button>
        }
      </div>
    </tabs.Panel>
  </main>
}

view TripTable(trips: [ShownTrip]) {
  live columns = [
    column("route", "Trip", sortable: false),
    column("departs", "Leaves", sortable: false),
    column("driver", "Driver", sortable: false),
    column("standing", "Status", sortable: false),
    column("at_most", "At most", sortable: false, numeric: true, cell_class: "muted"),
    column("share", "Your share", sortable: false, numeric: true, cell_class: "amount"),
  ]
  live listed = data_table.table(trips.map(line_for), line => line.id, @columns)

  <data_table.Table table={@listed} label="My trips">
    view cell(line, field) {
      match field {
        "route" => <a class="row-link" href="/trips/{line.id}">{line.route}</a>
        "standing" => <span class="badge {line.tone.name}">{line.standing}</span>
        else => "{@listed.cell_text(line, field)}"
      }
    }
  </data_table.Table>
}

type Tone = neutral | primary | success | warning | danger

data Line {
  id: Text,
  route: Text,
  departs: Text,
  driver: Text,
  standing: Text,
  tone: Tone,
  at_most: Text = "—",
  share: Text = "—",
}

Line is fields.Fields

fn line_for(trip: ShownTrip) -> Line {
  var line = Line {
    id: trip.id,
    route: trip.plan.title(),
    departs: wording.day_and_time(trip.plan.departs),
    driver: if trip.part is :driver { "You" } else { trip.driver },
    standing: "Canceled",
    tone: :danger,
  }

  if trip.phase is :canceled { return line }
  match trip.riders.first_where(rider => rider.is_me) {
    some(rider) => describe_ride(edit line, trip, rider)
    none => describe_drive(edit line, trip)
  }

  line
}

fn describe_ride(edit line: Line, trip: ShownTrip, rider: Rider) {
  is_still_on = standing.is_waiting(trip, rider)
    or (rider.status is :accepted and not standing.has_final_share(trip, rider))
  (line.standing, line.tone) =
    ride_standing(rider.status, is_still_on, rider.is_paid == true or rider.share == 0)
  if is_still_on { line.at_most = money(rider.at_most, trip.plan) }
  if is_still_on or rider.status is :accepted {
    line.route = wording.leg(rider.leg, trip.plan)
    line.departs = wording.day_and_time(trip.plan.time_at(rider.leg.from))
    if rider.leg.from > 0 and not trip.plan.has_times() {
      line.departs += ", from {trip.plan.start}"
    }

    line.share = money(rider.share, trip.plan)
  }
}

table ride_standing(status: Status, is_still_on: Bool, is_settled: Bool) -> (Text, Tone) {
  :waiting   | true | _     => ("Waiting for an answer", :warning)
  :waiting   | _    | _     => ("Not answered", :neutral)
  :accepted  | true | _     => ("You have a seat", :success)
  :accepted  | _    | false => ("To pay", :warning)
  :accepted  | _    | true  => ("Settled", :success)
  :declined  | _    | _     => ("Declined", :neutral)
  :removed   | _    | _     => ("Seat taken back", :danger)
  :withdrawn | _    | _     => ("You dropped out", :neutral)
  :stranded  | _    | _     => ("No pickup", :danger)
}

fn describe_drive(edit line: Line, trip: ShownTrip) {
  waiting = trip.riders.count(rider => standing.is_waiting(trip, rider))
  aboard = trip.riders.filter(rider => rider.status is :accepted)
  owing = aboard.filter(rider => standing.has_final_share(trip, rider) and rider.is_paid != true)
  unpaid = owing.sum(rider => rider.share)
  is_still_on = trip.progress.next_stop is not none
  line.share = money(trip.driver_share, trip.plan)
  if is_still_on { line.at_most = money(fares.total(trip.loads), trip.plan) }

  var to_do = List<Text>()
  if waiting > 0 { to_do.push("{waiting} to answer") }
  if unpaid > 0 { to_do.push("{money(unpaid, trip.plan)} to collect") }
  (line.standing, line.tone) = if not to_do.is_empty() {
    (to_do.join(" · "), :warning)
  } else if is_still_on {
    (aboard.size.with_noun("passenger", "passengers"), :primary)
  } else {
    ("Settled", :success)
  }
}
