// Where a trip, and a request to ride in it, have got to.
import ./fares { Leg }
import ./plans { Plan }

// This is said of a trip, and of each of its towns.
pub type Phase = upcoming | left | canceled

// `next_stop` is the first town where someone could still get in. It's none once the last stretch
// has begun, or the trip is canceled.
pub data Progress { is_canceled: Bool, next_stop: Int? }

// The phase of the town in position `stop`.
pub fn Progress.at(self, stop: Int) -> Phase {
  if @is_canceled { return :canceled }
  if @next_stop is some(next) and next <= stop { :upcoming } else { :left }
}

// The phase of the whole trip, which is that of its first town.
pub fn Progress.phase(self) -> Phase { @at(0) }

// A trip with no minutes never is, since nobody knows when it arrives.
pub fn Progress.is_on_the_way(self, plan: Plan, now: Moment) -> Bool {
  plan.has_times() and @phase() is :left and now < plan.arrives()
}

// The server's refusal for a town that the car has left. The request form knows it by these words.
pub fn already_left(plan: Plan, stop: Int) -> Text {
  "The car has already left {plan.towns()[stop]}."
}

// What was last decided about a request, which is what's saved.
//
// The driver declines a request, or removes a passenger. Someone who leaves by themselves, at
// either stage, has withdrawn. Someone is stranded if the driver is disabled on the way to them.
pub type Status = waiting | accepted | declined | removed | withdrawn | stranded

// Whether nobody has ended it. It stays open even once it has lapsed, or the trip is canceled.
pub fn Status.is_open(self) -> Bool { self is :waiting | :accepted }

// Where someone who has asked to ride stands now, which the server and every screen go by.
// - `is_current`: they're waiting or seated, so they have a share, or may still come to have one.
// - `awaits_pickup`: the car hasn't left their town either, so their ride can still change.
// - `is_out`: they have no seat, and aren't waiting for one.
pub table Standing | is_current: Bool | awaits_pickup: Bool | is_out: Bool {
  waiting          | true             | true                | false
  booked           | true             | true                | false  // They have a seat.
  aboard           | true             | false               | false
  final_share      | true             | false               | false  // Their last stretch has begun.
  seat_canceled    | false            | false               | false  // The trip was canceled.
  lapsed           | false            | false               | true  // It's too late for an answer.
  declined         | false            | false               | true
  removed          | false            | false               | true
  withdrawn        | false            | false               | true
  stranded         | false            | false               | true
}

pub fn Progress.standing(self, status: Status, leg: Leg) -> Standing {
  standing_at(status, @at(leg.from), @at(leg.to - 1))
}

// The phases are those of the towns where their first stretch and their last one begin.
table standing_at(status: Status, first: Phase, last: Phase) -> Standing {
  :waiting   | :upcoming | _     => :waiting
  :waiting   | _         | _     => :lapsed
  :accepted  | :upcoming | _     => :booked
  :accepted  | :left     | :left => :final_share
  :accepted  | :left     | _     => :aboard
  :accepted  | :canceled | _     => :seat_canceled
  :declined  | _         | _     => :declined
  :removed   | _         | _     => :removed
  :withdrawn | _         | _     => :withdrawn
  :stranded  | _         | _     => :stranded
}

// What someone is to a trip. An asker has asked to ride at some time, but has no seat now.
pub type Part = driver | passenger | asker | stranger
