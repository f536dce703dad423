// Who may see and do what. Queries and mutations get their rows from these functions, and don't
// test the user themselves.
import calls
import server/backend { User }
import ./state { State }
import ./trip { Trip }

// What someone is to a trip. An asker has asked to ride at some time, but has no seat now.
pub type Part = driver | passenger | asker | stranger

pub fn part_in(saved: Trip, user: User) -> Part {
  if saved.driver_id == user.id { return :driver }
  ride = saved.rides.get(user.id) else return :stranger
  if ride.status is :accepted { :passenger } else { :asker }
}

const off_the_board = "That trip isn't on the board any more."

// A trip that has left or been canceled is only shown to those who had a part in it.
pub fn trip(db: State, user: User, id: Str, now: Moment) -> Trip {
  saved = db.trips.get(id) else fail calls.not_found(off_the_board)
  if part_in(saved, user) is :stranger and saved.phase(now) is not :upcoming {
    fail calls.not_found(off_the_board)
  }

  saved
}

pub fn own_trip(db: State, user: User, id: Str, now: Moment) -> Trip {
  saved = trip(db, user, id, now)
  if part_in(saved, user) is not :driver { fail calls.forbidden("Only the driver can do that.") }
  saved
}
