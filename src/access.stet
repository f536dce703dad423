// Who may see and do what. Queries and mutations get their rows from these functions, and don't
// test the user themselves.
import calls
import server/backend { User }
import server/private_rows { Private }
import ../share/fares { Leg }
import ../share/plans { Plan }
import ../share/rides { Part, Status }
import ./state { Message, State }
import ./trip { Ride, Trip }
import ./trip_rules

pub fn part_in(saved: Trip, user: User) -> Part {
  claim (result is :driver) == (saved.driver_id == user.id)
  claim (result is :driver | :passenger) == is_in_car(saved, user)

  if saved.driver_id == user.id { return :driver }
  ride = saved.rides.get(user.id) else return :stranger
  if ride.status is :accepted { :passenger } else { :asker }
}

pub spec fn is_in_car(saved: Trip, user: User) -> Bool {
  saved.driver_id == user.id or saved.rides.get(user.id)?.status == :accepted
}

const off_the_board = "That trip isn't on the board any more."

pub fn is_on_board(db: State, saved: Trip, now: Moment) -> Bool {
  saved.progress(now).next_stop is not none
    and not saved.is_closed
    and not db.disabled.has(saved.driver_id)
}

// A trip that's off the board is only shown to those who had a part in it.
pub spec fn may_open(db: State, saved: Trip, user: User, now: Moment) -> Bool {
  saved.driver_id == user.id
    or saved.rides.has(user.id)
    or (trip_rules.has_a_stretch_ahead(saved, now)
      and not saved.is_closed
      and db.disabled.row(saved.driver_id) is none)
}

pub fn trip(db: State, user: User, id: Str, now: Moment) -> Trip {
  claim succeeds == (db.trips.row(id) is some(row) and may_open(db, row, user, now))
  claim if succeeds { db.trips.row(id) is some(row) and identical(row, result) }

  saved = db.trips.get(id) else fail calls.not_found(off_the_board)
  if part_in(saved, user) is :stranger and not is_on_board(db, saved, now) {
    fail calls.not_found(off_the_board)
  }

  saved
}

// Someone who presses just as the last stretch begins is told which town the car has left, though
// the trip is off the board by then. That gives nothing away, since they've sent its whole plan.
pub fn check_asked_in_time(db: State, id: Str, seen: Plan, leg: Leg, now: Moment) {
  if not seen.has_times() or leg.to > seen.stretches.size { return }
  if db.trips.get(id) is some(saved) and saved.plan == seen { saved.check_not_left(leg.from, now) }
}

// Someone who has asked before can still open a disabled driver's trip, but can't ask again.
pub fn trip_to_ask_for(db: State, user: User, id: Str, now: Moment) -> Trip {
  saved = trip(db, user, id, now)
  if db.disabled.has(saved.driver_id) { fail calls.invalid(off_the_board) }
  saved
}

pub fn own_trip(db: State, user: User, id: Str, now: Moment) -> Trip {
  saved = trip(db, user, id, now)
  if part_in(saved, user) is not :driver { fail calls.forbidden("Only the driver can do that.") }
  saved
}

// Apart from the driver, only those who share the car learn who else is traveling.
pub spec fn may_know_of(saved: Trip, user: User, rider_id: Str, ride: Ride) -> Bool {
  rider_id == user.id
    or saved.driver_id == user.id
    or (ride.status is :accepted and is_in_car(saved, user))
}

// The rides that `user` may see, by the passenger's id.
pub fn visible_rides(saved: Trip, user: User) -> Map<Text, Ride> {
  claim identical(
    result.entry_list(),
    saved.rides.entry_list().filter(entry => may_know_of(saved, user, entry.key, entry.value)),
  )
  claim every id, ride in result {
    saved.rides.get(id) == ride and may_know_of(saved, user, id, ride)
  }

  claim every id, ride in saved.rides {
    if may_know_of(saved, user, id, ride) { result.get(id) == ride }
  }

  part = part_in(saved, user)
  var visible = copy saved.rides
  visible.retain((id, ride) => id == user.id or may_see_ride(part, ride.status))
  visible
}

table may_see_ride(part: Part, status: Status) -> Bool {
  :driver    | _         => true
  :passenger | :accepted => true
  _          | _         => false
}

// Some things are only between the driver and one passenger, such as whether that one has paid.
pub fn is_driver_or(passenger_id: Str, saved: Trip, user: User) -> Bool {
  user.id == saved.driver_id or user.id == passenger_id
}

// Returns the id of the other person in a conversation that `user` is in. The refusal is the same
// whether or not that passenger has asked to ride.
pub fn correspondent(db: State, user: User, trip_id: Str, passenger_id: Str, now: Moment) -> Text {
  saved = trip(db, user, trip_id, now)
  if not is_driver_or(passenger_id, saved, user) or not saved.rides.has(passenger_id) {
    fail calls.not_found("You aren't in that conversation.")
  }

  if user.id == passenger_id { saved.driver_id } else { passenger_id }
}

// Gives the oldest first.
pub fn messages(
  db: State,
  user: User,
  trip_id: Str,
  passenger_id: Str,
  now: Moment,
) -> List<Message> {
  claim if succeeds {
    user.id == passenger_id or db.trips.row(trip_id)?.driver_id == user.id
  }

  _ = correspondent(db, user, trip_id, passenger_id, now)
  reader = private_rows.read_as(passenger_id)
  var found = List<Message>()
  for stored in db.messages.all().under((trip_id, passenger_id)).values() {
    found.push(stored.read(reader) else panic("a message's owner is in its key"))
  }

  found
}

// Returns none if the row is someone else's.
pub fn own<T>(user: User, stored: Private<T>) -> read T? {
  from stored

  claim if result is not none { stored.owner == user.id }

  stored.read(private_rows.read_as(user.id))
}
