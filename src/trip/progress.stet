// How far the car has got, and so where each passenger stands. Start with `Trip.progress`, whose
// result answers the rest (share/rides.stet).
part of trip

pub fn Trip.progress(self, now: Moment) -> Progress {
  claim never panics
  claim result.is_canceled == @is_canceled
  claim (result.phase() is :canceled) == @is_canceled
  claim (result.phase() is :upcoming) == trip_rules.is_upcoming(self, now)
  claim (result.next_stop is not none) == trip_rules.has_a_stretch_ahead(self, now)
  claim if result.next_stop is some(next) { 0 <= next < @plan.stretches.size }
  claim every stop in 0..=max_stretches {
    (result.at(stop) is :upcoming) == trip_rules.is_ahead(self, stop, now)
  }

  if not @is_canceled {
    for stop in 0..@plan.stretches.size {
      if not @has_left(stop, now) { return Progress { is_canceled: false, next_stop: stop } }
    }
  }

  Progress { is_canceled: @is_canceled, next_stop: none }
}

fn Trip.has_left(self, stop: Int, now: Moment) -> Bool {
  require 0 <= stop < @plan.stretches.size

  @plan.time_at(stop) <= now or @is_known_to_have_left(stop)
}

// The server's clock can be set back. That mustn't reopen a stretch that someone has paid for, or
// one before it. Nor does it reopen the first once there's a delay, which an edit could take back.
fn Trip.is_known_to_have_left(self, stop: Int) -> Bool {
  // A trip with no minutes leaves all of its towns with its first.
  town = if @plan.has_times() { stop } else { 0 }
  (town == 0 and not @plan.delays.is_empty())
    or @rides.any((_, ride) => ride.is_paid and town < ride.leg.to)
}

pub fn Ride.standing(self, progress: Progress) -> Standing { progress.standing(@status, @leg) }

// Returns none unless they're waiting or seated.
pub fn Trip.current_ride(self, passenger_id: Str, progress: Progress) -> Ride? {
  ride = try @rides.get(passenger_id)
  if ride.standing(progress).is_current { ride } else { none }
}

// The ids of those waiting or seated, who are told of what the driver does. It leaves out any who
// get out before the town `reaching`. A canceled trip has none.
pub fn Trip.current_riders(self, now: Moment, reaching: Int = 0) -> List<Text> {
  progress = @progress(now)
  var ids = List<Text>()
  for id, ride in @rides {
    if ride.standing(progress).is_current and ride.leg.to >= reaching { ids.push(id) }
  }

  ids
}

// When the trip begins for them, which is their pickup if they're waiting or seated.
pub fn Trip.time_for(self, person_id: Str, progress: Progress) -> Moment {
  @plan.time_at(@current_ride(person_id, progress)?.leg.from else 0)
}
