// What a driver does.
import calls { Edit, Seen }
import unicode
import server/backend { Now, Tx, User }
import ../share/events { Event }
import ../share/fares { Leg }
import ../share/plans { Delay, Plan, Town }
import ../share/rides { Status }
import ./access
import ./allowances
import ./news
import ./state { State }
import ./trip { Trip }
import ./trip_rules

const longest_notice = 24h * 366

// Returns the new trip's id.
export mutation post(user: User, edit db: State, edit tx: Tx, plan: Plan) -> Text {
  allowances.spend(edit db, tx, :trips)
  id = tx.new_id()
  db.trips.insert(id, Trip { driver_id: user.id, plan: checked(plan, tx.now) })
  id
}

export query plan_of(user: User, db: State, now: Now, id: Text) -> Plan {
  access.own_trip(db, user, id, now).plan
}

export mutation update(
  user: User,
  edit db: State,
  edit tx: Tx,
  id: Text,
  change: Edit<Plan>,
  _occasion: Text = "",  // see site/src/occasions.stet
) -> Plan {
  var trip = access.own_trip(db, user, id, tx.now)
  plan = checked(change.over(trip.plan), tx.now)
  if plan == trip.plan { return plan }
  trip.change_plan(plan, tx.now)
  news.tell_each(edit db, edit tx, user.id, trip.current_riders(tx.now), id, :changed)
  db.trips.put(id, trip)
  plan
}

export mutation cancel(user: User, edit db: State, edit tx: Tx, id: Text) {
  var trip = access.own_trip(db, user, id, tx.now)
  riders = trip.current_riders(tx.now)
  trip.cancel(tx.now)
  news.tell_each(edit db, edit tx, user.id, riders, id, :canceled)
  db.trips.put(id, trip)
}

// `seen` is the plan that the form worked out the new time from. A delay can't be taken back, so
// one that's entered twice, as on two devices, mustn't count twice.
export mutation report_delay(
  user: User,
  edit db: State,
  edit tx: Tx,
  id: Text,
  seen: Seen<Plan>,
  delay: Delay,
) {
  claim db.trips.differs_only_at(old db.trips, id)
  claim if succeeds {
    ((old db).trips.row(id), db.trips.row(id)) is (some(before), some(after))
      and before.driver_id == user.id
      and trip_rules.is_delayed_by(before, after, delay)
  }

  var trip = access.own_trip(db, user, id, tx.now)
  seen.check_unchanged(trip.plan, message: "The times have changed. Check them, and send it again.")
  trip.report_delay(delay, tx.now)
  riders = trip.current_riders(tx.now, reaching: delay.stop)
  news.tell_each(edit db, edit tx, user.id, riders, id, :running_late)
  db.trips.put(id, trip)
}

export mutation set_paid(
  user: User,
  edit db: State,
  edit tx: Tx,
  id: Text,
  passenger_id: Text,
  is_paid: Bool,
) {
  var trip = access.own_trip(db, user, id, tx.now)
  trip.set_paid(passenger_id, is_paid, tx.now)
  db.trips.put(id, trip)
}

// Trims the towns, drops any delays, and refuses the mistakes that a Plan's type lets through.
fn checked(take plan: Plan, now: Moment) -> Plan {
  if plan.departs <= now {
    fail calls.invalid("That time has already passed.", field: "departs")
  }

  if plan.departs > now + longest_notice {
    fail calls.invalid("Choose a time within the next year.", field: "departs")
  }

  plan.start = checked_town(plan.start, "start")
  var previous = unicode.name_key(plan.start)
  for i in 0..plan.stretches.size {
    field: Text = "stretches[{i}].to"
    town = checked_town(plan.stretches[i].to, field)
    if unicode.name_key(town) == previous {
      fail calls.invalid("That's the same as the town before it.", field: field)
    }

    previous = unicode.name_key(town)
    plan.stretches[i].to = town
  }

  check_minutes(plan)
  Plan { ..plan, delays: [] }
}

fn check_minutes(plan: Plan) {
  if plan.has_times() and plan.stretches.find_where(it => it.minutes is none) is some(i) {
    field: Text = "stretches[{i}].minutes"
    fail calls.invalid("Enter the minutes for every stretch, or for none.", field: field)
  }
}

// Town's own `where` can't ask for this, or a trip that was saved without it wouldn't open.
fn checked_town(town: Town, field: Str) -> Town {
  if not town.chars.any(is_readable) { fail calls.invalid("Enter a town.", field: field) }
  Text(unicode.trim(town))
}

// Unicode counts a few invisible characters as letters, such as the Hangul filler.
fn is_readable(c: Char) -> Bool {
  (unicode.is_letter(c) or unicode.is_digit(c)) and not unicode.is_default_ignorable(c)
}

// ## Answering requests

// A request as the driver saw it. Their screen may be out of date, so the page passes this back,
// and nothing is decided if the passenger has withdrawn or asked again since.
pub data Request {
  trip_id: Text,
  key passenger_id: Text,
  leg: Leg,
  request_id: Text,
  status: Status,
}

// The seats are counted as they are now, whatever the driver's screen showed.
export mutation accept(user: User, edit db: State, edit tx: Tx, seen: Seen<Request>) {
  Request { trip_id, passenger_id, .. } = seen.value
  var trip = trip_to_decide_on(db, user, seen, tx.now)
  if db.disabled.has(passenger_id) {
    fail calls.invalid("Their account has been disabled, so they can't be given a seat.")
  }

  trip.accept(passenger_id, tx.now)
  news.tell(edit db, edit tx, passenger_id, trip_id, :accepted)
  db.trips.put(trip_id, trip)
}

export mutation turn_away(user: User, edit db: State, edit tx: Tx, seen: Seen<Request>) {
  Request { trip_id, passenger_id, status, .. } = seen.value
  var trip = trip_to_decide_on(db, user, seen, tx.now)
  trip.turn_away(passenger_id, tx.now)
  event = if status is :waiting { Event.declined } else { Event.removed }
  news.tell(edit db, edit tx, passenger_id, trip_id, event)
  db.trips.put(trip_id, trip)
}

fn trip_to_decide_on(db: State, user: User, seen: Seen<Request>, now: Moment) -> Trip {
  Request { trip_id, passenger_id, .. } = seen.value
  trip = access.own_trip(db, user, trip_id, now)
  ride = trip.rides.get(passenger_id) else fail calls.not_found("They haven't asked to ride.")
  seen.check_unchanged(
    Request {
      trip_id,
      passenger_id,
      leg: ride.leg,
      request_id: ride.request_id,
      status: ride.status,
    },
    message: what_happened(ride.status),
  )

  trip
}

table what_happened(status: Status) -> Str {
  :waiting              => "They've changed their request. Check it, and answer again."
  :accepted             => "You've already accepted them."
  :declined or :removed => "You've already turned them away."
  :withdrawn            => "They've withdrawn from this trip."
  :stranded             => "They're no longer in this trip."
}
