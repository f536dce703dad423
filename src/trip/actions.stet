// Each thing that can happen to a trip, and when it is refused.
part of trip

// ## What a passenger does

pub fn Trip.ask(edit self, passenger_id: Str, leg: Leg, now: Moment, request_id: Str) {
  // So the page, which goes by `free_seats`, offers just the legs that can be asked for.
  claim succeeds
    == (trip_rules.is_ahead(old self, leg.from, now)
      and not old @is_closed
      and passenger_id != old @driver_id
      and (old @rides).get(passenger_id)?.status != :accepted
      and not trip_rules.awaits_pickup(old self, passenger_id, now)
      and leg.to <= old @plan.stretches.size
      and fares.free_seats((old self).loads(), leg, old @plan.seats) > 0)

  claim if trip_rules.has_enough_seats(old self) { trip_rules.has_enough_seats(self) }

  // They wait at the price that the page quoted before they asked.
  claim if succeeds {
    @rides.get(passenger_id) == Ride { leg, asked_at: now, status: :waiting, request_id }
  }

  claim if succeeds {
    @share_of(passenger_id, now) == fares.share_on_joining((old self).loads(), leg, old @plan.seats)
  }

  claim if succeeds {
    @most_of(passenger_id, now) == fares.at_most((old self).loads(), leg)
  }

  @check_not_canceled()
  @check_not_left_without_times(now)
  if passenger_id == @driver_id { fail calls.forbidden("You're driving this trip.") }
  if @current_ride(passenger_id, @progress(now)) is not none {
    fail calls.invalid("You've already asked to ride in this trip.")
  }

  if leg.to > @plan.stretches.size { fail calls.invalid("This trip doesn't go that far.") }
  @check_not_left(leg.from, now)
  if @is_closed { fail calls.invalid("This trip isn't taking requests.") }
  @check_room(leg)
  @rides[passenger_id] = Ride { leg, asked_at: now, request_id }
  prove trip_rules.is_ahead(self, leg.from, now)
  prove identical(@loads(), (old self).loads())
}

pub fn Trip.withdraw(edit self, passenger_id: Str, now: Moment) {
  ride = @ride_to_change(passenger_id, now, "You're no longer in this trip.")
  @rides[passenger_id] = Ride { ..ride, status: :withdrawn }
}

// Fails unless they're waiting or seated, and the car hasn't left their town.
fn Trip.ride_to_change(self, passenger_id: Str, now: Moment, if_out: Str) -> Ride {
  @check_not_canceled()
  @check_not_left_without_times(now)
  ride = @rides.get(passenger_id) else fail calls.invalid(if_out)
  if not ride.status.is_open() { fail calls.invalid(if_out) }
  @check_not_left(ride.leg.from, now)
  ride
}

// ## What the driver does

const no_longer_waiting = "That request is no longer waiting for an answer."
const had_no_seat = "They didn't have a seat, so they owe nothing."

pub fn Trip.accept(edit self, passenger_id: Str, now: Moment) {
  // No car would be too full if everyone were refused, so this says just when someone isn't.
  claim succeeds
    == ((old @rides).get(passenger_id) is some(asked)
      and asked.status is :waiting
      and trip_rules.is_ahead(old self, asked.leg.from, now)
      and every stretch in asked.leg.from..asked.leg.to {
        (old self).passengers_on(stretch) < old @plan.seats
      })

  claim if succeeds { @rides.get(passenger_id)?.status == :accepted }
  claim if trip_rules.has_enough_seats(old self) { trip_rules.has_enough_seats(self) }

  // Their quote becomes their share.
  claim if succeeds {
    @share_of(passenger_id, now) == (old self).share_of(passenger_id, now)
  }

  ride = @ride_to_change(passenger_id, now, no_longer_waiting)
  if ride.status is not :waiting { fail calls.invalid(no_longer_waiting) }
  @check_room(ride.leg)
  spec leg = ride.leg
  @rides[passenger_id] = Ride { ..ride, status: :accepted }
  proof fares.a_quote_is_the_next_share((old self).loads(), @loads(), leg, @plan.seats)
}

// Declines someone who is waiting, or removes someone who was accepted.
pub fn Trip.turn_away(edit self, passenger_id: Str, now: Moment) {
  ride = @ride_to_change(passenger_id, now, no_longer_waiting)
  status: Status = if ride.status is :waiting { :declined } else { :removed }
  @rides[passenger_id] = Ride { ..ride, status }
}

pub fn Trip.change_plan(edit self, plan: Plan, now: Moment) {
  claim if trip_rules.has_enough_seats(old self) { trip_rules.has_enough_seats(self) }

  @check_upcoming(now)
  if @rides.any((_, ride) => ride.status.is_open()) { check_no_worse(@plan, plan) }
  for stretch in 0..max_stretches {
    if @passengers_on(stretch) > plan.seats {
      fail calls.invalid("You've already accepted more passengers than that.", field: "seats")
    }
  }

  @plan = plan
}

// People have asked to ride on the strength of `promised`.
fn check_no_worse(promised: Plan, plan: Plan) {
  claim succeeds == trip_rules.is_no_worse(promised, plan)

  if plan.start != promised.start or plan.stretches.size != promised.stretches.size {
    fail too_late_to("change the towns")
  }

  if plan.currency != promised.currency { fail too_late_to("change the currency") }
  if plan.departs < promised.departs { fail too_late_to("leave earlier") }
  for i, stretch in plan.stretches {
    invariant every done in 0..i {
      trip_rules.town_time(plan, done + 1) >= trip_rules.town_time(promised, done + 1)
    }

    if stretch.to != promised.stretches[i].to { fail too_late_to("change the towns") }
    if stretch.cents() > promised.stretches[i].cents() {
      fail too_late_to("raise the cost to {stretch.to}")
    }

    if stretch.minutes is none and promised.stretches[i].minutes is not none {
      fail too_late_to("empty the minutes")
    }

    if plan.time_at(i + 1) < promised.time_at(i + 1) {
      fail too_late_to("make the time at {stretch.to} earlier")
    }
  }
}

fn too_late_to(what: Str) -> calls.CallError {
  calls.invalid("Someone has asked to ride, so you can't {what}.")
}

pub fn Trip.cancel(edit self, now: Moment) {
  @check_upcoming(now)
  @is_canceled = true
}

// A town that the car has left keeps its time, or the stretch from it would open again.
pub fn Trip.report_delay(edit self, delay: Delay, now: Moment) {
  claim succeeds
    == (trip_rules.may_be_late_at(old self, delay.stop, now)
      and old @plan.delays.sum(it => Int(it.minutes)) + delay.minutes <= 240)
  claim if succeeds { trip_rules.is_delayed_by(old self, self, delay) }

  if not @progress(now).is_on_the_way(@plan, now) {
    fail calls.invalid("You can only report a delay while a trip with minutes is on the way.")
  }

  last = @plan.stretches.size
  if delay.stop > last { fail calls.invalid("This trip doesn't go that far.") }
  if delay.stop < last { @check_not_left(delay.stop, now) }
  minutes_late = @plan.minutes_late_at(last) + delay.minutes
  if minutes_late > max_minutes_late {
    fail calls.invalid(
      "That would be {minutes_late} minutes late at {@plan.towns()[last]}, and the most is {max_minutes_late}.",
      field: "minutes",
    )
  }

  @plan.delays.push(delay)
}

// A share can still change until its last stretch begins, so it can't be ticked off before then.
pub fn Trip.set_paid(edit self, passenger_id: Str, is_paid: Bool, now: Moment) {
  progress = @progress(now)
  if progress.phase() is not :left {
    fail calls.invalid("Nothing is owed until the trip has left.")
  }

  ride = @rides.get(passenger_id) else fail calls.invalid(had_no_seat)
  if ride.status is not :accepted { fail calls.invalid(had_no_seat) }
  if ride.standing(progress) is not :final_share {
    town = copy @plan.towns()[ride.leg.to - 1]
    fail calls.invalid("Their share isn't final until the car leaves {town}.")
  }

  @rides[passenger_id] = Ride { ..ride, is_paid }
}

// ## What disabling the driver does after departure

// Takes no more requests, and picks nobody else up. Returns the ids of those who are now out.
pub fn Trip.close(edit self, now: Moment) -> List<Text> {
  claim trip_rules.is_closing_of(old self, self, now)

  progress = @progress(now)
  var stranded = List<Text>()
  for id, edit ride in @rides {
    if ride.standing(progress).awaits_pickup {
      ride.status = :stranded
      stranded.push(id)
    }
  }

  @is_closed = true
  stranded
}

// ## Refusals that those share

fn Trip.check_not_canceled(self) {
  if @is_canceled { fail calls.invalid("This trip has been canceled.") }
}

fn Trip.check_upcoming(self, now: Moment) {
  @check_not_canceled()
  if @progress(now).phase() is :left { fail calls.invalid("This trip has already left.") }
}

// A trip with no minutes has no time for any one town, so its refusal doesn't name one.
fn Trip.check_not_left_without_times(self, now: Moment) {
  if not @plan.has_times() { @check_upcoming(now) }
}

// `stop` is where someone gets in, or where the driver is late.
pub fn Trip.check_not_left(self, stop: Int, now: Moment) {
  if @progress(now).at(stop) is :left { fail calls.invalid(already_left(@plan, stop)) }
}

fn Trip.check_room(self, leg: Leg) {
  claim succeeds == every stretch in leg.from..leg.to { @passengers_on(stretch) < @plan.seats }

  for stretch in leg.from..leg.to {
    if @passengers_on(stretch) >= @plan.seats {
      towns = @plan.towns()
      fail calls.invalid("There's no seat left from {towns[stretch]} to {towns[stretch + 1]}.")
    }
  }
}
