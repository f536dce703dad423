// Where a page of trips begins. A trip's place in a list depends on the towns that it has left, so
// the store's own cursors would repeat it or miss it.
import ../share/plans { Plan }
import ../share/rides { Progress }
import ./trip { Trip }

// A trip's time in a list, and its id, which settles ties.
pub type Place = (Moment, Text)

// Every page places the trips as they stood at `as_of`, when the first was read. `last` is where
// the page before this one ended.
pub data Cursor { as_of: Moment, last: Place? = none }

// Anything that `Cursor.after` didn't write stands for the first page.
pub fn read(text: Str, now: Moment) -> Cursor { parsed(text) else Cursor { as_of: now } }

fn parsed(text: Str) -> Cursor? {
  [as_of, at, id] = text.split('_').list() else return none
  last: Place = (try Moment.from_sort_key(at), id)
  Cursor { as_of: try Moment.from_sort_key(as_of), last }
}

pub fn Cursor.after(self, place: Place) -> Text {
  "{@as_of.sort_key()}_{place.0.sort_key()}_{place.1}"
}

// How far a trip had got at `as_of`, which only places it in a list. The reader chooses that time,
// so this goes by the clock alone, and can't give away who has paid since. A trip that's ahead of a
// clock that was set back is placed as it is now.
pub fn Cursor.progress_of(self, trip: Trip, now: Moment) -> Progress {
  current = trip.progress(now)
  if current.next_stop != first_stop_after(now, trip.plan) { return current }
  Progress { ..current, next_stop: first_stop_after(@as_of, trip.plan) }
}

fn first_stop_after(time: Moment, plan: Plan) -> Int? {
  for stop in 0..plan.stretches.size {
    if time < plan.time_at(stop) { return stop }
  }

  none
}
