// What everyone in the car pays. Only they are sent each other's names.
import fields
import extra/data_table { Query, column }
import ../../share/fares
import ../../share/shown_trip { ShownTrip }
import ./wording { money }

data Line { id: Text, name: Text, leg: Text, share: Text, at_most: Text }

Line is fields.Fields

fn lines(trip: ShownTrip) -> List<Line> {
  var all: List<Line> = [
    Line {
      id: "driver",
      name: "{trip.driver} (driver)",
      leg: trip.plan.title(),
      share: money(trip.driver_share, trip.plan),
      at_most: money(fares.total(trip.loads), trip.plan),
    },
  ]

  for rider in trip.riders.filter(it => it.status is :accepted) {
    all.push(Line {
      id: rider.id,
      name: if rider.is_me { "{rider.name} (you)" } else { rider.name },
      leg: wording.leg(rider.leg, trip.plan),
      share: money(rider.share, trip.plan),
      at_most: if trip.standing_of(rider) is :final_share {
        "—"
      } else {
        money(rider.at_most, trip.plan)
      },
    })
  }

  all
}

pub view SharesTable(trip: ShownTrip) {
  live columns = [
    column("name", "Who", sortable: false),
    column("leg", "Rides", sortable: false),
    column(
      "at_most",
      "At most",
      sortable: false,
      hidden: trip.progress.next_stop is none,
      numeric: true,
      cell_class: "muted",
    ),
    column("share", "Share", sortable: false, numeric: true, cell_class: "amount"),
  ]
  live shares = data_table.table(lines(trip), line => line.id, @columns, Query { page_size: 100 })

  <section class="shares">
    <h2>"Who pays what"</h2>
    <data_table.Table table={@shares} label="Who pays what"/>
    <p class="row total">
      "The whole trip "
      <strong class="end number">{money(fares.total(trip.loads), trip.plan)}</strong>
    </p>
  </section>
}
