// The things that people are told of.

// Newer news replaces older on the same topic, from the same person and about the same trip. So
// "accepted" doesn't outlast "removed", and a run of messages can't bury a cancellation.
pub type Topic = request | trip | messages | delay

// `if_read` is only mailed once the news that it replaces has been read. It's for events that can
// be repeated at will, which would otherwise let one person flood another's mailbox.
pub type Mailed = always | if_read

// WHO is whoever did it, or whose account was disabled. An email names nobody, so it has `unnamed`.
pub table Event      | topic: Topic | mailed: Mailed | unnamed: Str  | words: Str {
  asked              | :request     | :if_read       | "A passenger" | "WHO asked to ride"
  withdrew           | :request     | :if_read       | "A passenger" | "WHO dropped out"
  accepted           | :request     | :always        | "Your driver" | "WHO gave you a seat"
  declined           | :request     | :always        | "Your driver" | "WHO declined your request"
  removed            | :request     | :always        | "Your driver" | "WHO took back your seat"
  changed            | :trip        | :if_read       | "Your driver" | "WHO changed the trip"
  canceled           | :trip        | :always        | "Your driver" | "WHO canceled the trip"
  wrote              | :messages    | :if_read       | "Someone"     | "WHO wrote to you"
  driver_disabled    | :trip        | :always        | "Your driver" | "WHO's account was disabled, so the trip is canceled"
  passenger_disabled | :request     | :always        | "A passenger" | "WHO's account was disabled, so they won't be riding"
  stranded           | :request     | :always        | "Your driver" | "WHO's account was disabled, so you won't be picked up"
  running_late       | :delay       | :if_read       | "Your driver" | "WHO is running late"
}

pub fn Event.sentence(self, who: Str) -> Text { @words.replace("WHO", who) }
