// The trips that can still be joined, which every member may see. Nothing here names a passenger.
import text_search
import unicode
import server/backend { Now, User }
import ../share/fares { Leg, Load }
import ../share/plans { Plan }
import ../share/rides { Progress }
import ./access
import ./account
import ./paging { Place }
import ./state { State }
import ./trip { Ride, Trip }
import ./trip_rules

const page_size = 20
const most_suggestions = 8

// A blank town stands for the first that a trip hasn't left, or for its last.
pub data Search { from: Text = "", to: Text = "", since: Moment? = none, cursor: Text = "" }

pub data Listing {
  key id: Text,
  driver: Text,
  plan: Plan,
  loads: List<Load>,
  leg: Leg,  // the part that's offered for the search
  is_own: Bool,
  own_ride: OwnRide?,  // none unless they're waiting or seated
}

// The reader's towns needn't be the listing's, so their standing is never sent without them.
pub data OwnRide { standing: Badge, leg: Leg }

// A listing's short form of a `Standing`. It also says when they've got out, which no share or
// button depends on.
pub type Badge = waiting | seated | got_out

// `next` is the following page's cursor, if there is one.
pub data Results { listings: List<Listing>, next: Text? }

// Gives the soonest pickup first.
export query search(user: User, db: State, now: Now, wanted: Search) -> Results {
  sought = Sought { from: folded(wanted.from), to: folded(wanted.to), since: wanted.since }
  cursor = paging.read(wanted.cursor, now)
  earliest = max(wanted.since else cursor.as_of, cursor.last?.0 else cursor.as_of)
  var results = Results { listings: [], next: none }, cursor_so_far = ""
  var pickups = Map<Text, Moment?>()
  for row in db.trips.all_by(it => it.pickups).from(earliest) {
    place: Place = (row.walk_key(), row.key())
    (at, id) = place
    if cursor.last is some(last) and place <= last { continue }

    // The walk meets a trip at each of its towns, and it's listed at just one of them.
    if not pickups.has(id) {
      pickups[id] = row.read(trip => sought.pickup_in(trip, user, cursor.progress_of(trip, now)))
    }

    if pickups[id] != at { continue }

    listing = row.read(trip => listing_for(db, user, id, trip, sought, now)) else continue
    if results.listings.size == page_size {
      results.next = cursor_so_far
      break
    }

    results.listings.push(listing)
    cursor_so_far = cursor.after(place)
  }

  // A car may have left a town since the first page was read.
  results.listings.sort_by(listing => listing.plan.time_at(listing.leg.from))
  results
}

fn listing_for(
  db: State,
  user: User,
  id: Str,
  trip: Trip,
  sought: Sought,
  now: Moment,
) -> Listing? {
  claim if result is some(listing) { is_own_ride(listing.own_ride, trip, user.id, now) }

  spec parts = sought.legs_in(trip.plan, trip.progress(now))
  claim (result is none) == (parts.is_empty() or not access.is_on_board(db, trip, now))
  claim if result is some(listing) { is_best_part(listing.leg, parts, trip, user.id, now) }

  // Nobody who could ask is put off by a full part, when another has a seat.
  claim if result is some(listing) and could_ask(trip, user.id, now) {
    has_a_seat(trip, listing.leg) or not parts.any(part => has_a_seat(trip, part))
  }

  if not access.is_on_board(db, trip, now) { return none }
  progress = trip.progress(now)
  Listing {
    id,
    driver: account.name_of(db, trip.driver_id),
    plan: trip.plan,
    loads: trip.loads(),
    leg: try sought.leg_in(trip, progress, needs_a_seat(trip, user, progress)),
    is_own: access.part_in(trip, user) is :driver,
    own_ride: trip.current_ride(user.id, progress)
      .map(ride => OwnRide { standing: badge_for(ride, trip.plan, progress, now), leg: ride.leg }),
  }
}

fn badge_for(ride: Ride, plan: Plan, progress: Progress, now: Moment) -> Badge {
  if ride.standing(progress) is :waiting { return :waiting }
  if now < plan.time_at(ride.leg.to) { :seated } else { :got_out }
}

// Suggests towns that a trip on the board hasn't left.
export query towns(_user: User, db: State, now: Now, typed: Text) -> List<Text> {
  sought = folded(typed)
  var found = Map<Text, Text>(), seen = Set<Text>()
  for row in db.trips.all_by(it => it.pickups).from(now) {
    if not seen.add(row.key()) { continue }
    trip = row.value()
    if not access.is_on_board(db, trip, now) { continue }
    next_stop = trip.progress(now).next_stop else continue
    for town in trip.plan.towns()[next_stop..] {
      if folded(town).contains(sought) { _ = found.get_or_insert(folded(town), town) }
      if found.size == most_suggestions { return found.values() }
    }
  }

  found.values()
}

// Drops the case and the accents, so that "santarem" finds Santarém.
fn folded(town: Str) -> Text { text_search.fold(unicode.trim(town)) }

// A search, with its towns folded.
data Sought { from: Text, to: Text, since: Moment? }

// A trip may pass through a town twice, so several of its parts may fit.
fn Sought.legs_in(self, plan: Plan, progress: Progress) -> List<Leg> {
  next_stop = progress.next_stop else return []
  stops = plan.towns()
  var legs = List<Leg>()
  ends = matching_stops(stops, @to, stops.size - 1)
  for start in matching_stops(stops, @from, next_stop) {
    if start < next_stop or (@since is some(since) and plan.time_at(start) < since) { continue }

    for end in ends {
      if start < end { legs.push(Leg { from: start, to: end }) }
    }
  }

  legs
}

// Gives the shortest, and then the earliest. If `prefers_a_seat`, those with one come first.
fn Sought.leg_in(self, trip: Trip, progress: Progress, prefers_a_seat: Bool) -> Leg? {
  var legs = @legs_in(trip.plan, progress)
  if prefers_a_seat and legs.size > 1 {
    loads = trip.loads()
    with_a_seat = legs.filter(leg => fares.free_seats(loads, leg, trip.plan.seats) > 0)
    if not with_a_seat.is_empty() { legs = with_a_seat }
  }

  legs.min_by(leg => (leg.to - leg.from, leg.from))
}

fn needs_a_seat(trip: Trip, user: User, progress: Progress) -> Bool {
  access.part_in(trip, user) is not :driver and trip.current_ride(user.id, progress) is none
}

fn Sought.pickup_in(self, trip: Trip, user: User, progress: Progress) -> Moment? {
  trip.plan.time_at((try @leg_in(trip, progress, needs_a_seat(trip, user, progress))).from)
}

// A town with just that name is preferred, so that "Porto" doesn't get out at Porto de Mós.
fn matching_stops(stops: [Text], sought: Str, if_blank: Int) -> List<Int> {
  if sought.is_empty() { return [if_blank] }
  var exact = List<Int>(), partial = List<Int>()
  for stop, town in stops {
    name = folded(town)
    if name == sought { exact.push(stop) } else if name.contains(sought) { partial.push(stop) }
  }

  if exact.is_empty() { partial } else { exact }
}

// ## What's proved of each listing

spec fn is_waiting_or_seated(trip: Trip, reader_id: Str, now: Moment) -> Bool {
  trip.rides.get(reader_id)?.status == :accepted or trip_rules.awaits_pickup(trip, reader_id, now)
}

spec fn is_own_ride(sent: OwnRide?, trip: Trip, reader_id: Str, now: Moment) -> Bool {
  own = sent else return not is_waiting_or_seated(trip, reader_id, now)
  is_waiting_or_seated(trip, reader_id, now)
    and trip.rides.get(reader_id) is some(ride)
    and own.leg == ride.leg
    and match own.standing {
      :waiting => ride.status is :waiting
      :seated => ride.status is :accepted and now < trip_rules.town_time(trip.plan, ride.leg.to)
      :got_out => ride.status is :accepted and now >= trip_rules.town_time(trip.plan, ride.leg.to)
    }
}

spec fn could_ask(trip: Trip, reader_id: Str, now: Moment) -> Bool {
  reader_id != trip.driver_id and not is_waiting_or_seated(trip, reader_id, now)
}

spec fn has_a_seat(trip: Trip, part: Leg) -> Bool {
  every stretch in 0..trip.plan.stretches.size {
    if part.from <= stretch < part.to { trip_rules.seats_taken(trip, stretch) < trip.plan.seats }
  }
}

// It's the shortest and then the earliest, unless a better one lacks a seat that the reader needs.
spec fn is_best_part(offered: Leg, parts: [Leg], trip: Trip, reader_id: Str, now: Moment) -> Bool {
  parts.has(offered) and every other in parts {
    offered.to - offered.from < other.to - other.from
      or (offered.to - offered.from == other.to - other.from and offered.from <= other.from)
      or (could_ask(trip, reader_id, now)
        and has_a_seat(trip, offered)
        and not has_a_seat(trip, other))
  }
}
