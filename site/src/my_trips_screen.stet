// The trips that someone drives, or has asked to ride in.
import fields
import extra/data_table { column }
import widgets/tabs
import ../../share/fares
import ../../share/rides { Standing }
import ../../share/shown_trip { Rider, ShownTrip }
import ../../src/trips { Period }
import ./layout { Shell }
import ./wording { money }

view MyTripsScreen(edit period: Period = :upcoming, edit cursor: Text = "") at "/mine" in Shell {
  live page = await Server.trips.mine(@period, @cursor)

  <title>"My trips"</title>
  <main class="flow">
    <h1>"My trips"</h1>
    <tabs.Tabs
      id="periods"
      aria-label="When"
      items={Period.all}
      selected={@period}
      on.select={(@period, @cursor) = (value, "")}
    >
      view label(tab) {
        if tab is :upcoming { "Coming up" } else { "Past" }
      }
    </tabs.Tabs>
    <tabs.Panel id="periods" class="stack">
      if @page.trips.is_empty() {
        <div class="empty">
          <p>"The trips that you drive or ask to ride in will be listed here."</p>
          <a class="button" href="/">"See the board"</a>
        </div>
      } else {
        <TripTable trips={@page.trips}/>
      }
      <div class="row">
        if @cursor != "" { <button on.click={@cursor = ""}>"First page"</button> }
        if @page.next is some(next) {
          <button class="end" on.click={@cursor = next}>"Next page"</button>
        }
      </div>
    </tabs.Panel>
  </main>
}

view TripTable(trips: [ShownTrip]) {
  live columns = [
    column("route", "Trip", sortable: false),
    column("departs", "Leaves", sortable: false),
    column("driver", "Driver", sortable: false),
    column("standing", "Status", sortable: false),
    column("at_most", "At most", sortable: false, numeric: true, cell_class: "muted"),
    column("share", "Your share", sortable: false, numeric: true, cell_class: "amount"),
  ]
  live listed = data_table.table(trips.map(line_for), line => line.id, @columns)

  <data_table.Table table={@listed} label="My trips">
    view cell(line, field) {
      match field {
        "route" => <a class="row-link" href="/trips/{line.id}">{line.route}</a>
        "standing" => <span class="badge {line.tone.name}">{line.standing}</span>
        else => "{@listed.cell_text(line, field)}"
      }
    }
  </data_table.Table>
}

type Tone = neutral | primary | success | warning | danger

data Line {
  id: Text,
  route: Text,
  departs: Text,
  driver: Text,
  standing: Text,
  tone: Tone,
  at_most: Text = "—",
  share: Text = "—",
}

Line is fields.Fields

fn line_for(trip: ShownTrip) -> Line {
  var line = Line {
    id: trip.id,
    route: trip.plan.title(),
    departs: wording.day_and_time(trip.plan.departs),
    driver: if trip.part is :driver { "You" } else { trip.driver },
    standing: "Canceled",
    tone: :danger,
  }

  if trip.phase is :canceled { return line }
  match trip.own_request() {
    some(rider) => describe_ride(edit line, trip, rider)
    none => describe_drive(edit line, trip)
  }

  line
}

fn describe_ride(edit line: Line, trip: ShownTrip, rider: Rider) {
  standing = trip.standing_of(rider)
  (line.standing, line.tone) = badge_for(standing, rider)
  if not standing.is_current { return }
  line.route = wording.leg(rider.leg, trip.plan)
  line.departs = wording.day_and_time(trip.plan.time_at(rider.leg.from))
  if rider.leg.from > 0 and not trip.plan.has_times() { line.departs += ", from {trip.plan.start}" }

  line.share = money(rider.share, trip.plan)
  if standing is not :final_share { line.at_most = money(rider.at_most, trip.plan) }
}

fn badge_for(standing: Standing, rider: Rider) -> (Text, Tone) {
  match standing {
    :waiting => ("Waiting for an answer", :warning)
    :booked | :aboard => ("You have a seat", :success)
    :final_share if rider.is_paid == true or rider.share == 0 => ("Settled", :success)
    :final_share => ("To pay", :warning)
    :seat_canceled => ("Canceled", :danger)
    :lapsed => ("Not answered", :neutral)
    :declined => ("Declined", :neutral)
    :removed => ("Seat taken back", :danger)
    :withdrawn => ("You dropped out", :neutral)
    :stranded => ("No pickup", :danger)
  }
}

fn describe_drive(edit line: Line, trip: ShownTrip) {
  waiting = trip.riders.count(rider => trip.standing_of(rider) is :waiting)
  aboard = trip.riders.filter(rider => rider.status is :accepted)
  owing = aboard.filter(rider => trip.standing_of(rider) is :final_share and rider.is_paid != true)
  unpaid = owing.sum(rider => rider.share)
  is_still_on = trip.progress.next_stop is not none
  line.share = money(trip.driver_share, trip.plan)
  if is_still_on { line.at_most = money(fares.total(trip.loads), trip.plan) }

  var to_do = List<Text>()
  if waiting > 0 { to_do.push("{waiting} to answer") }
  if unpaid > 0 { to_do.push("{money(unpaid, trip.plan)} to collect") }
  (line.standing, line.tone) = if not to_do.is_empty() {
    (to_do.join(" · "), :warning)
  } else if is_still_on {
    (aboard.size.with_noun("passenger", "passengers"), :primary)
  } else {
    ("Settled", :success)
  }
}
