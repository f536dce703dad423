// A trip as it's saved. Its parts, in trip/, say how far the car has got, what each person pays,
// what can be done to it, and what's proved of that. access.stet says who may do those things, and
// trip_rules.stet says what none of them may break.
part trip/progress, trip/prices, trip/actions, trip/proofs

import calls
import ../share/fares { Leg, Load }
import ../share/plans { Delay, Plan, max_minutes_late, max_stretches }
import ../share/rides { Progress, Standing, Status, already_left }
import ./trip_rules

// Someone's latest request to ride. `request_id` tells it from their earlier ones, which may have
// had the same leg, even for other towns.
pub data Ride {
  leg: Leg,
  asked_at: Moment,
  status: Status = :waiting,
  is_paid: Bool = false,
  request_id: Text = "",
}

// The rides are in the trip's own row, so a rule about its seats only has one row to look at.
// They're kept by the passenger's id, so nobody can have two.
pub data Trip {
  driver_id: Text,
  plan: Plan,
  rides: Map<Text, Ride> = Map(),
  is_canceled: Bool = false,
  is_closed: Bool = false,  // Its driver was disabled on the way, so it takes no more requests.
}
