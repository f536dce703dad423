// A trip as it's sent to one reader, and what the screens ask of it.
import ./fares { Leg, Load }
import ./plans { Plan }
import ./rides { Part, Phase, Progress, Standing, Status }

// Someone who has asked to ride. `share` and `at_most` are in cents.
pub data Rider {
  key id: Text,
  name: Text,
  leg: Leg,
  status: Status,
  request_id: Text,
  asked_at: Moment,
  share: Int,
  at_most: Int,
  is_paid: Bool?,  // none for a fellow passenger
  is_me: Bool,
}

pub data ShownTrip {
  key id: Text,
  driver: Text,
  is_driver_disabled: Bool,
  plan: Plan,
  phase: Phase,
  progress: Progress,
  is_on_the_way: Bool,
  is_closed: Bool,
  part: Part,
  loads: List<Load>,
  driver_share: Int,
  riders: List<Rider>,  // in the order that they asked
}

pub fn ShownTrip.standing_of(self, rider: Rider) -> Standing {
  @progress.standing(rider.status, rider.leg)
}

// The reader's latest request, whatever became of it.
pub fn ShownTrip.own_request(self) -> Rider? { @riders.first_where(rider => rider.is_me) }

// The same, but none unless they're waiting or seated.
pub fn ShownTrip.own_ride(self) -> Rider? {
  own = try @own_request()
  if @standing_of(own).is_current { own } else { none }
}

pub fn ShownTrip.takes_requests(self) -> Bool {
  @progress.next_stop is not none and not @is_closed and not @is_driver_disabled
}
