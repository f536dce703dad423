// Where a trip, and a request to ride in it, have got to.
import ./fares { Leg }
import ./plans { Plan }

// This is said of a trip, and of each of its towns.
pub type Phase = upcoming | left | canceled

// `next_stop` is the first town where someone could still get in. It's none once the last stretch
// has begun, or the trip is canceled.
pub data Progress { is_canceled: Bool, next_stop: Int? }

// The phase of the town in position `stop`.
pub fn Progress.at(self, stop: Int) -> Phase {
  if @is_canceled { return :canceled }
  if @next_stop is some(next) and next <= stop { :upcoming } else { :left }
}

// The phase of the whole trip, which is that of its first town.
pub fn Progress.phase(self) -> Phase { @at(0) }

// A trip with no minutes never is, since nobody knows when it arrives.
pub fn Progress.is_on_the_way(self, plan: Plan, now: Moment) -> Bool {
  plan.has_times() and @phase() is :left and now < plan.arrives()
}

// Whether the share of someone who rides `leg` can't change any more.
pub fn Progress.is_final(self, leg: Leg) -> Bool { @at(leg.to - 1) is :left }

// The driver declines a request, or removes a passenger. Someone who leaves by themselves, at
// either stage, has withdrawn. Someone is stranded if the driver is disabled on the way to them.
pub type Status = waiting | accepted | declined | removed | withdrawn | stranded

// Whether they have a seat, or may still be given one.
pub fn Status.is_open(self) -> Bool { self is :waiting | :accepted }

// What someone is to a trip. An asker has asked to ride at some time, but has no seat now.
pub type Part = driver | passenger | asker | stranger
