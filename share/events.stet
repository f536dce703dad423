// The things that people are told of.

// Newer news replaces older on the same topic, from the same person and about the same trip. So
// "accepted" doesn't outlast "removed", and a run of messages can't bury a cancellation.
pub type Topic = request | trip | messages

// The words follow the name of whoever did it.
pub table Event | topic: Topic | words: Str {
  asked         | :request     | "asked to ride"
  withdrew      | :request     | "dropped out"
  accepted      | :request     | "gave you a seat"
  declined      | :request     | "declined your request"
  removed       | :request     | "took back your seat"
  changed       | :trip        | "changed the trip"
  canceled      | :trip        | "canceled the trip"
  wrote         | :messages    | "wrote to you"
}
