// The rules about one trip, which `State` holds every change to. They don't call the helpers in
// src/trip/, since a mistake in one would then be in the rule too. Where `before` or `after` is
// optional, it's none for a trip that's being posted or removed.
import ../share/plans { Delay, Plan, max_stretches }
import ./trip { Ride, Trip }

// ## How far the car has got

pub fn town_time(plan: Plan, town: Int) -> Moment {
  require 0 <= town <= plan.stretches.size
  claim never panics

  planned = plan.stretches[..town].sum(it => Int(it.minutes else 0))
  late = plan.delays.sum(it => if it.stop <= town { Int(it.minutes) } else { 0 })
  plan.departs + 1m * (planned + late)
}

pub fn is_upcoming(trip: Trip, now: Moment) -> Bool {
  not trip.is_canceled
    and now < trip.plan.departs
    and nobody_has_paid(trip)
    and trip.plan.delays.is_empty()
}

// Whether the car has yet to leave `town`. A town beyond the last pickup goes by that one.
pub fn is_ahead(trip: Trip, town: Size, now: Moment) -> Bool {
  claim never panics

  stretch = min(town, trip.plan.stretches.size - 1)
  has_minutes = trip.plan.stretches.any(it => it.minutes is not none)
  not trip.is_canceled
    and now < town_time(trip.plan, stretch)
    and (trip.plan.delays.is_empty() or (has_minutes and stretch > 0))
    and every _, ride in trip.rides { not ride.is_paid or (has_minutes and ride.leg.to <= stretch) }
}

pub fn has_a_stretch_ahead(trip: Trip, now: Moment) -> Bool {
  is_ahead(trip, trip.plan.stretches.size - 1, now)
}

pub proof fn the_car_leaves_its_towns_in_order(trip: Trip, town: Size, later: Size, now: Moment) {
  claim if is_ahead(trip, town, now) and town <= later { is_ahead(trip, later, now) }
  claim if is_ahead(trip, town, now) { has_a_stretch_ahead(trip, now) }
  claim is_upcoming(trip, now) == is_ahead(trip, 0, now)
}

pub fn has_lapsed(trip: Trip, ride: Ride, now: Moment) -> Bool {
  ride.status is :waiting and not trip.is_canceled and not is_ahead(trip, ride.leg.from, now)
}

// Whether they're waiting or seated, in a town that the car hasn't left.
pub spec fn awaits_pickup(trip: Trip, person_id: Str, now: Moment) -> Bool {
  claim if result { has_a_stretch_ahead(trip, now) }

  trip.rides.get(person_id) is some(ride)
    and ride.status is :waiting | :accepted
    and is_ahead(trip, ride.leg.from, now)
}

// ## Seats

pub fn seats_taken(trip: Trip, stretch: Int) -> Int {
  trip.rides.values()
    .count(ride => ride.status is :accepted and ride.leg.from <= stretch < ride.leg.to)
}

pub fn has_enough_seats(trip: Trip) -> Bool {
  every stretch in 0..max_stretches { seats_taken(trip, stretch) <= trip.plan.seats }
}

pub spec fn rides_on(trip: Trip, id: Str, stretch: Int) -> Bool {
  trip.rides.get(id) is some(ride)
    and ride.status is :accepted
    and ride.leg.from <= stretch < ride.leg.to
}

pub proof fn no_newcomer_takes_no_seat(before: Trip, after: Trip, stretch: Int) {
  claim if every id: Text {
    if rides_on(after, id, stretch) { rides_on(before, id, stretch) }
  } {
    seats_taken(after, stretch) <= seats_taken(before, stretch)
  }

  if every id: Text {
    if rides_on(after, id, stretch) { rides_on(before, id, stretch) }
  } {
    aboard = after.rides.entry_list()
      .filter(it => it.value.status is :accepted and it.value.leg.from <= stretch < it.value.leg.to)
    earlier = before.rides.entry_list()
      .filter(it => it.value.status is :accepted and it.value.leg.from <= stretch < it.value.leg.to)
    prove aboard.size == seats_taken(after, stretch)
      and earlier.size == seats_taken(before, stretch)
    prove every entry in aboard { rides_on(before, entry.key, stretch) }
    pigeonhole(aboard, it => it.key, earlier.map(it => it.key))
  }
}

// A request that's closed may name towns that the trip has lost since.
pub fn all_on_route(trip: Trip) -> Bool {
  every _, ride in trip.rides {
    ride.status is not :waiting | :accepted or ride.leg.to <= trip.plan.stretches.size
  }
}

// ## Who decides

pub fn stays_its_posters(before: Trip?, after: Trip?, user_id: Str) -> Bool {
  trip = after else return false
  earlier = before else return trip.driver_id == user_id and trip.rides.size == 0
  trip.driver_id == earlier.driver_id
}

// Whoever is waiting or accepted has just asked, or else was already waiting or accepted for those
// same towns.
pub fn all_asked_to_ride(before: Trip, after: Trip, user_id: Str) -> Bool {
  every id, ride in after.rides {
    ride.status is not :waiting | :accepted
      or (id == user_id and id != after.driver_id and ride.status is :waiting)
      or (before.rides.get(id) is some(earlier)
        and earlier.status is :waiting | :accepted
        and earlier.leg == ride.leg)
  }
}

pub fn may_edit(
  before: Trip,
  after: Trip,
  user_id: Str,
  is_staff: Bool,
  is_being_disabled: pure fn(Str) -> Bool,
) -> Bool {
  before.driver_id == user_id
    or is_passengers_own_change(before, after, user_id)
    or (is_staff and only_takes_out(before, after, is_being_disabled))
}

// All that a passenger can do is ask or withdraw, for themselves.
pub fn is_passengers_own_change(before: Trip, after: Trip, user_id: Str) -> Bool {
  only_own_request = every id, ride in after.rides {
    before.rides.get(id) == ride
      or (id == user_id and ride.status is :waiting | :withdrawn and not ride.is_paid)
  }

  removes_no_request(before, after)
    and only_own_request
    and after.plan == before.plan
    and after.is_canceled == before.is_canceled
}

// All that disabling someone can do is withdraw their request, or else cancel a trip that they
// drive, or close it and strand its passengers.
pub fn only_takes_out(before: Trip, after: Trip, is_being_disabled: pure fn(Str) -> Bool) -> Bool {
  only_their_request = every id, ride in after.rides {
    before.rides.get(id) is some(earlier)
      and (ride == earlier
        or (earlier.status is :waiting | :accepted
          and ride == Ride { ..earlier, status: ride.status }
          and ((ride.status is :withdrawn and is_being_disabled(id))
            or (ride.status is :stranded
              and after.is_closed
              and is_being_disabled(before.driver_id)))))
  }

  only_their_trip = after.is_canceled == before.is_canceled
    or (after.is_canceled and is_being_disabled(before.driver_id))
  removes_no_request(before, after)
    and only_their_request
    and only_their_trip
    and after.plan == before.plan
}

fn removes_no_request(before: Trip, after: Trip) -> Bool {
  every id, _ in before.rides { after.rides.has(id) }
}

// ## Disabling

pub fn asks_no_disabled_driver(
  before: Trip,
  after: Trip,
  is_disabled: pure fn(Str) -> Bool,
) -> Bool {
  not is_disabled(after.driver_id) or has_no_new_request(before, after)
}

pub fn has_no_new_request(before: Trip, after: Trip) -> Bool {
  every id, ride in after.rides { ride.status is not :waiting or before.rides.get(id) == ride }
}

pub fn seats_nobody_disabled(before: Trip, after: Trip, is_disabled: pure fn(Str) -> Bool) -> Bool {
  every id, ride in after.rides {
    ride.status is not :accepted or before.rides.get(id)?.status == :accepted or not is_disabled(id)
  }
}

pub fn is_rightly_closed(
  before: Trip,
  after: Trip,
  now: Moment,
  is_being_disabled: pure fn(Str) -> Bool,
) -> Bool {
  if before.is_closed { return after.is_closed and has_no_new_request(before, after) }
  not after.is_closed or (is_being_disabled(after.driver_id) and not is_upcoming(before, now))
}

// Whether they're still to be picked up, or drive a trip that could still pick someone up.
pub spec fn is_counting_on(trip: Trip, person_id: Str, now: Moment) -> Bool {
  claim if result { has_a_stretch_ahead(trip, now) }

  if trip.driver_id != person_id { return awaits_pickup(trip, person_id, now) }
  is_upcoming(trip, now)
    or (has_a_stretch_ahead(trip, now) and not trip.is_closed)
    or any id, _ in trip.rides { awaits_pickup(trip, id, now) }
}

// It takes no more requests, just those who awaited a pickup are out, and nothing else has changed.
pub spec fn is_closing_of(before: Trip, after: Trip, now: Moment) -> Bool {
  identical(after, Trip { ..before, is_closed: true, rides: after.rides }) and every id: Text {
    after.rides.get(id)
      == if awaits_pickup(before, id, now) {
        before.rides.get(id).map(ride => Ride { ..ride, status: :stranded })
      } else {
        before.rides.get(id)
      }
  }
}

// ## Money

// `trip.a_saved_most_never_rises` proves that this keeps each passenger's "at most" from going up.
pub fn keeps_promises(before: Trip, after: Trip, now: Moment) -> Bool {
  nobody_is_asking = every _, ride in after.rides { ride.status is not :waiting | :accepted }
  same_legs = every id, earlier in before.rides {
    earlier.status is not :waiting | :accepted
      or after.rides.get(id)?.leg == earlier.leg
      or (after.rides.has(id) and has_lapsed(before, earlier, now))
  }

  same_legs and (nobody_is_asking or is_no_worse(before.plan, after.plan))
}

pub fn is_no_worse(before: Plan, after: Plan) -> Bool {
  after.start == before.start
    and after.currency == before.currency
    and after.departs >= before.departs
    and after.stretches.size == before.stretches.size
    and every i, stretch in after.stretches {
      stretch.to == before.stretches[i].to
        and stretch.fuel + stretch.tolls <= before.stretches[i].fuel + before.stretches[i].tolls
        and (stretch.minutes is not none or before.stretches[i].minutes is none)
        and town_time(after, i + 1) >= town_time(before, i + 1)
    }
}

pub fn only_passengers_have_paid(trip: Trip) -> Bool {
  every _, ride in trip.rides {
    not ride.is_paid or (ride.status is :accepted and not trip.is_canceled)
  }
}

pub fn nobody_has_paid(trip: Trip) -> Bool {
  every _, ride in trip.rides { not ride.is_paid }
}

pub fn only_final_shares_are_paid(before: Trip, after: Trip, now: Moment) -> Bool {
  every _, ride in after.rides {
    not ride.is_paid or not is_ahead(before, ride.leg.to - 1, now)
  }
}

pub proof fn nobody_pays_before_departure(before: Trip, after: Trip, now: Moment) {
  require only_final_shares_are_paid(before, after, now)
  claim nobody_has_paid(after) or not is_upcoming(before, now)
}

// ## Times

pub fn is_saved_with_whole_times(before: Trip?, after: Trip?) -> Bool {
  trip = after else return true
  has_all_minutes_or_none(trip.plan)
    or (before is some(earlier) and is_same_but_for_delays(earlier.plan, trip.plan))
}

pub fn has_all_minutes_or_none(plan: Plan) -> Bool {
  plan.stretches.all(it => it.minutes is none) or plan.stretches.all(it => it.minutes is not none)
}

pub fn is_same_but_for_delays(before: Plan, after: Plan) -> Bool {
  after == Plan { ..before, delays: after.delays }
}

pub fn keeps_the_past(before: Trip, after: Trip, now: Moment) -> Bool {
  is_upcoming(before, now) or only_changes_ahead(before, after, now)
}

// After departure, a ride only changes if the car hasn't left its town. A request that has lapsed
// or is closed may be replaced by one from further on.
pub fn only_changes_ahead(before: Trip, after: Trip, now: Moment) -> Bool {
  only_rides_ahead = every id, ride in after.rides {
    match before.rides.get(id) {
      some(earlier) if earlier.leg == ride.leg and earlier.status == ride.status => true
      some(earlier) if earlier.status is :accepted and earlier.leg != ride.leg => false
      else => is_ahead(before, ride.leg.from, now)
    }
  }

  removes_no_request(before, after)
    and only_rides_ahead
    and is_same_but_for_delays(before.plan, after.plan)
    and after.is_canceled == before.is_canceled
}

// That's once its last stretch begins, or it's canceled.
pub proof fn a_final_trip_stays_final(before: Trip, after: Trip, now: Moment) {
  require keeps_the_past(before, after, now)
  claim has_a_stretch_ahead(before, now) or has_same_shares(before, after)
}

pub spec fn has_same_shares(before: Trip, after: Trip) -> Bool {
  same_rides = every id, ride in after.rides {
    before.rides.get(id) is some(earlier)
      and earlier.leg == ride.leg
      and earlier.status == ride.status
  }

  removes_no_request(before, after)
    and same_rides
    and is_same_but_for_delays(before.plan, after.plan)
    and after.is_canceled == before.is_canceled
}

pub fn is_rightly_late(before: Trip?, after: Trip?, user_id: Str, now: Moment) -> Bool {
  trip = after else return true
  earlier = before else return trip.plan.delays.is_empty()
  trip.plan.delays == earlier.plan.delays
    or (earlier.driver_id == user_id and adds_one_delay(earlier, trip, now))
}

pub fn adds_one_delay(before: Trip, after: Trip, now: Moment) -> Bool {
  delay = after.plan.delays.last() else return false
  after.plan.delays[..after.plan.delays.size - 1] == before.plan.delays[..]
    and may_be_late_at(before, delay.stop, now)
}

// Whether a driver could be late at `town`, which the car has set out for and hasn't yet reached.
pub fn may_be_late_at(trip: Trip, town: Size, now: Moment) -> Bool {
  claim never panics

  last = trip.plan.stretches.size
  not trip.is_canceled
    and not is_upcoming(trip, now)
    and trip.plan.stretches.any(it => it.minutes is not none)
    and if town < last {
      is_ahead(trip, town, now)
    } else {
      town == last and now < town_time(trip.plan, last)
    }
}

// The delay's town and each one after it are later by just its minutes. Nothing else has changed.
pub spec fn is_delayed_by(before: Trip, after: Trip, delay: Delay) -> Bool {
  identical(after, Trip { ..before, plan: Plan { ..before.plan, delays: after.plan.delays } })
    and every town in 0..=before.plan.stretches.size {
      after.plan.time_at(town)
        == before.plan.time_at(town) + if town >= delay.stop { 1m * delay.minutes } else { 0m }
    }
}

// ## Conversations

// Even a closed request opens a conversation, and lets its passenger see the trip.
pub fn adds_only_own_request(before: Trip, after: Trip, user_id: Str) -> Bool {
  removes_no_request(before, after)
    and every id, _ in after.rides { before.rides.has(id) or id == user_id }
}

pub fn may_write(trip: Trip, passenger_id: Str, user_id: Str) -> Bool {
  trip.rides.has(passenger_id) and (user_id == passenger_id or user_id == trip.driver_id)
}
