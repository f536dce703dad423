// The things that people are told of.

// Newer news replaces older on the same topic, from the same person and about the same trip. So
// "accepted" doesn't outlast "removed", and a run of messages can't bury a cancellation.
pub type Topic = request | trip | messages | delay

pub table Event      | topic: Topic | words: Str {
  asked              | :request     | "asked to ride"
  withdrew           | :request     | "dropped out"
  accepted           | :request     | "gave you a seat"
  declined           | :request     | "declined your request"
  removed            | :request     | "took back your seat"
  changed            | :trip        | "changed the trip"
  canceled           | :trip        | "canceled the trip"
  wrote              | :messages    | "wrote to you"
  driver_disabled    | :trip        | "account was disabled, so the trip is canceled"
  passenger_disabled | :request     | "account was disabled, so they won't be riding"
  stranded           | :request     | "account was disabled, so you won't be picked up"
  running_late       | :delay       | "is running late"
}

pub fn Event.is_disabling(self) -> Bool {
  self is :driver_disabled | :passenger_disabled | :stranded
}

// `actor` is whoever did it, or whose account was disabled.
pub fn Event.sentence(self, actor: Str) -> Text {
  if @is_disabling() { "{actor}'s {@words}" } else { "{actor} {@words}" }
}
