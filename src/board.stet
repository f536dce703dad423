// The trips that are still to leave, which every member may see. Nothing here names a passenger.
import text_search
import unicode
import server/backend { Now, User }
import ../share/fares { Leg, Load }
import ../share/plans { Plan }
import ../share/rides { Status }
import ./access
import ./account
import ./state { State }

const page_size = 20
const most_suggestions = 8

// A blank town stands for a trip's first or last.
pub data Search { from: Text = "", to: Text = "", since: Moment? = none, cursor: Text = "" }

pub data Listing {
  key id: Text,
  driver: Text,
  plan: Plan,
  loads: List<Load>,
  leg: Leg,  // the part that was searched for
  is_own: Bool,
  own_status: Status?,
}

// `next` is the following page's cursor, if there is one.
pub data Results { listings: List<Listing>, next: Text? }

// Gives the soonest first.
export query search(user: User, db: State, now: Now, wanted: Search) -> Results {
  (from, to) = (folded(wanted.from), folded(wanted.to))
  earliest = max(wanted.since else now, now)
  upcoming = db.trips.all_by(it => it.departs).from(earliest)
  page = upcoming.page(wanted.cursor, page_size, (id, trip) => {
    if not access.is_on_board(db, trip, now) { return none }
    leg = try matching_leg(trip.plan.towns(), from, to)
    some(Listing {
      id,
      driver: account.name_of(db, trip.driver_id),
      plan: trip.plan,
      loads: trip.loads(),
      leg,
      is_own: access.part_in(trip, user) is :driver,
      own_status: trip.rides.get(user.id)?.status,
    })
  })

  Results { listings: page.items, next: page.next }
}

// Suggests towns that are on the board.
export query towns(_user: User, db: State, now: Now, typed: Text) -> List<Text> {
  sought = folded(typed)
  var found = Map<Text, Text>()
  for row in db.trips.all_by(it => it.departs).from(now) {
    trip = row.value()
    if not access.is_on_board(db, trip, now) { continue }
    for town in trip.plan.towns() {
      if folded(town).contains(sought) { _ = found.get_or_insert(folded(town), town) }
      if found.size == most_suggestions { return found.values() }
    }
  }

  found.values()
}

// Drops the case and the accents, so that "santarem" finds Santarém.
fn folded(town: Str) -> Text { text_search.fold(unicode.trim(town)) }

// `from` and `to` are already folded. A trip may pass through a town twice, so this picks the
// shortest leg that fits.
fn matching_leg(stops: [Text], from: Str, to: Str) -> Leg? {
  var legs = List<Leg>()
  ends = matching_stops(stops, to, stops.size - 1)
  for start in matching_stops(stops, from, 0) {
    for end in ends {
      if start < end { legs.push(Leg { from: start, to: end }) }
    }
  }

  legs.min_by(leg => leg.to - leg.from)
}

// A town with just that name is preferred, so that "Porto" doesn't get out at Porto de Mós.
fn matching_stops(stops: [Text], sought: Str, if_blank: Int) -> List<Int> {
  if sought.is_empty() { return [if_blank] }
  var exact = List<Int>(), partial = List<Int>()
  for stop, town in stops {
    name = folded(town)
    if name == sought { exact.push(stop) } else if name.contains(sought) { partial.push(stop) }
  }

  if exact.is_empty() { partial } else { exact }
}
