// Where a page of trips begins. A trip's place in a list depends on the towns that it has left, so
// the store's own cursors would repeat it or miss it.

// A trip's time in a list, and its id, which settles ties.
pub type Place = (Moment, Text)

// Every page places the trips as they stood at `as_of`, when the first was read. `last` is where
// the page before this one ended.
pub data Cursor { as_of: Moment, last: Place? = none }

// Anything that `Cursor.after` didn't write stands for the first page.
pub fn read(text: Str, now: Moment) -> Cursor { parsed(text) else Cursor { as_of: now } }

fn parsed(text: Str) -> Cursor? {
  [as_of, at, id] = text.split('_').list() else return none
  last: Place = (try Moment.from_sort_key(at), id)
  Cursor { as_of: try Moment.from_sort_key(as_of), last }
}

pub fn Cursor.after(self, place: Place) -> Text {
  "{@as_of.sort_key()}_{place.0.sort_key()}_{place.1}"
}
