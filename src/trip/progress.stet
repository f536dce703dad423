// How far the car has got.
part of trip

// The server's clock can be set back. That mustn't reopen a trip that someone has paid for, or
// that its driver has reported on from the road.
pub fn Trip.phase(self, now: Moment) -> Phase {
  claim (result is :canceled) == @is_canceled
  claim (result is :upcoming) == trip_rules.is_upcoming(self, now)

  if @is_canceled { return :canceled }
  if not @plan.delays.is_empty() { return :left }
  if @plan.departs <= now or @rides.any((_, ride) => ride.is_paid) { :left } else { :upcoming }
}

fn Trip.check_upcoming(self, now: Moment) {
  match @phase(now) {
    :upcoming => {}
    :left => fail calls.invalid("This trip has already left.")
    :canceled => fail calls.invalid("This trip has been canceled.")
  }
}

pub fn Trip.progress(self, now: Moment) -> Progress {
  claim never panics
  claim result.is_canceled == @is_canceled
  claim (result.next_stop is not none) == trip_rules.has_a_stretch_ahead(self, now)
  claim if result.next_stop is some(next) { 0 <= next < @plan.stretches.size }
  claim every stop in 0..=max_stretches {
    (result.at(stop) is :upcoming) == trip_rules.is_ahead(self, stop, now)
  }

  if not @is_canceled {
    for stop in 0..@plan.stretches.size {
      if not @has_left(stop, now) { return Progress { is_canceled: false, next_stop: stop } }
    }
  }

  Progress { is_canceled: @is_canceled, next_stop: none }
}

// A clock that's set back mustn't reopen a stretch that someone has paid for, or one before it.
// Nor does it reopen the first once there's a delay, since an edit could then take that back.
fn Trip.has_left(self, stop: Int, now: Moment) -> Bool {
  require 0 <= stop < @plan.stretches.size

  @plan.time_at(stop) <= now
    or (not @plan.delays.is_empty() and (stop == 0 or not @plan.has_times()))
    or @rides.any((_, ride) => ride.is_paid and (stop < ride.leg.to or not @plan.has_times()))
}

// How far it had got at `then`, which the reader chooses. That leaves out who has paid since, so it
// can't give that away. If a paid share is holding it ahead of the clock, it's placed as it is now.
pub fn Trip.progress_as_of(self, then: Moment, now: Moment) -> Progress {
  current = @progress(now)
  if current.next_stop != @next_stop_by_clock(now) { return current }
  Progress { ..current, next_stop: @next_stop_by_clock(then) }
}

fn Trip.next_stop_by_clock(self, now: Moment) -> Int? {
  for stop in 0..@plan.stretches.size {
    if now < @plan.time_at(stop) { return stop }
  }

  none
}

pub fn Trip.is_on_the_way(self, now: Moment) -> Bool {
  @plan.has_times() and @phase(now) is :left and now < @plan.arrives()
}

// When the trip begins for them, which is their pickup if they're waiting or seated.
pub fn Trip.time_for(self, person_id: Str, progress: Progress) -> Moment {
  @plan.time_at(@current_ride(person_id, progress)?.leg.from else 0)
}

// Only a trip with times can change its passengers after departure, and then only further on.
fn Trip.check_riders_may_change(self, now: Moment) {
  if @is_canceled or not @plan.has_times() { @check_upcoming(now) }
}

// `stop` is where someone gets in.
pub fn Trip.check_not_left(self, stop: Int, now: Moment) {
  if @progress(now).at(stop) is :left {
    fail calls.invalid("The car has already left {@plan.towns()[stop]}.")
  }
}
