// A trip as it's saved, and each thing that can happen to it. access.stet says who may do these,
// and trip_rules.stet says what none of them may break.
import calls
import ../share/fares { Leg, Load }
import ../share/plans { Delay, Plan, max_minutes_late, max_stretches }
import ../share/rides { Phase, Progress, Status }
import ./trip_rules

// Someone's latest request to ride. `request_id` tells it from their earlier ones, which may have
// had the same leg, even for other towns.
pub data Ride {
  leg: Leg,
  asked_at: Moment,
  status: Status = :waiting,
  is_paid: Bool = false,
  request_id: Text = "",
}

// The rides are in the trip's own row, so a rule about its seats only has one row to look at.
// They're kept by the passenger's id, so nobody can have two.
pub data Trip {
  driver_id: Text,
  plan: Plan,
  rides: Map<Text, Ride> = Map(),
  is_canceled: Bool = false,
  is_closed: Bool = false,  // Its driver was disabled on the way, so it takes no more requests.
}

// The server's clock can be set back. That mustn't reopen a trip that someone has paid for, or
// that its driver has reported on from the road.
pub fn Trip.phase(self, now: Moment) -> Phase {
  claim (result is :canceled) == @is_canceled
  claim (result is :upcoming) == trip_rules.is_upcoming(self, now)

  if @is_canceled { return :canceled }
  if not @plan.delays.is_empty() { return :left }
  if @plan.departs <= now or @rides.any((_, ride) => ride.is_paid) { :left } else { :upcoming }
}

fn Trip.check_upcoming(self, now: Moment) {
  match @phase(now) {
    :upcoming => {}
    :left => fail calls.invalid("This trip has already left.")
    :canceled => fail calls.invalid("This trip has been canceled.")
  }
}

pub fn Trip.progress(self, now: Moment) -> Progress {
  claim never panics
  claim result.is_canceled == @is_canceled
  claim (result.next_stop is not none) == trip_rules.has_a_stretch_ahead(self, now)
  claim if result.next_stop is some(next) { 0 <= next < @plan.stretches.size }
  claim every stop in 0..=max_stretches {
    (result.at(stop) is :upcoming) == trip_rules.is_ahead(self, stop, now)
  }

  if not @is_canceled {
    for stop in 0..@plan.stretches.size {
      if not @has_left(stop, now) { return Progress { is_canceled: false, next_stop: stop } }
    }
  }

  Progress { is_canceled: @is_canceled, next_stop: none }
}

// A clock that's set back mustn't reopen a stretch that someone has paid for, or one before it.
// Nor does it reopen the first once there's a delay, since an edit could then take that back.
fn Trip.has_left(self, stop: Int, now: Moment) -> Bool {
  require 0 <= stop < @plan.stretches.size

  @plan.time_at(stop) <= now
    or (not @plan.delays.is_empty() and (stop == 0 or not @plan.has_times()))
    or @rides.any((_, ride) => ride.is_paid and (stop < ride.leg.to or not @plan.has_times()))
}

// How far it had got at `then`, which the reader chooses. That leaves out who has paid since, so it
// can't give that away. If a paid share is holding it ahead of the clock, it's placed as it is now.
pub fn Trip.progress_as_of(self, then: Moment, now: Moment) -> Progress {
  current = @progress(now)
  if current.next_stop != @next_stop_by_clock(now) { return current }
  Progress { ..current, next_stop: @next_stop_by_clock(then) }
}

fn Trip.next_stop_by_clock(self, now: Moment) -> Int? {
  for stop in 0..@plan.stretches.size {
    if now < @plan.time_at(stop) { return stop }
  }

  none
}

pub fn Trip.is_on_the_way(self, now: Moment) -> Bool {
  @plan.has_times() and @phase(now) is :left and now < @plan.arrives()
}

// When the trip begins for them, which is their pickup if they're waiting or seated.
pub fn Trip.time_for(self, person_id: Str, progress: Progress) -> Moment {
  @plan.time_at(@current_ride(person_id, progress)?.leg.from else 0)
}

// Only a trip with times can change its passengers after departure, and then only further on.
fn Trip.check_riders_may_change(self, now: Moment) {
  if @is_canceled or not @plan.has_times() { @check_upcoming(now) }
}

// `stop` is where someone gets in.
pub fn Trip.check_not_left(self, stop: Int, now: Moment) {
  if @progress(now).at(stop) is :left {
    fail calls.invalid("The car has already left {@plan.towns()[stop]}.")
  }
}

// ## Seats and shares

fn Trip.passengers_on(self, stretch: Int) -> Size {
  claim result == trip_rules.seats_taken(self, stretch)

  @rides.values().count(ride => ride.status is :accepted and ride.leg.covers(stretch))
}

pub spec fn Trip.accepted_legs(self) -> List<Leg> {
  @rides.values().filter(ride => ride.status is :accepted).map(ride => ride.leg)
}

pub fn Trip.loads(self) -> List<Load> {
  // So what fares.stet proves about shares is true of this trip's cost and passengers.
  claim fares.carries(result, @accepted_legs())
  claim result.sum(load => load.cost) == @plan.stretches.sum(it => it.fuel.units + it.tolls.units)
  claim result.size == @plan.stretches.size
  claim every i, stretch in @plan.stretches {
    result[i].stretch == i and result[i].cost == stretch.fuel.units + stretch.tolls.units
  }

  List.filled_by(@plan.stretches.size, i => Load {
    stretch: i,
    cost: @plan.stretches[i].cents(),
    passengers: @passengers_on(i),
  })
}

// Whether they have a share to pay, or may still come to have one. Here and below, `phase` is that
// of the town where they get in. A request lapses if it's still waiting when the car leaves there.
table has_price(status: Status, phase: Phase) -> Bool {
  :accepted | :upcoming or :left => true
  :waiting  | :upcoming          => true
  _         | _                  => false
}

// For someone who is waiting, this is what they'd pay if they were accepted now.
pub fn Ride.share(self, loads: [Load], seats: Size, phase: Phase) -> Int {
  claim if @status is :accepted and phase is not :canceled { result == fares.owed(loads, @leg) }

  if not has_price(@status, phase) { return 0 }
  if @status is :waiting { return fares.share_on_joining(loads, @leg, seats) }
  fares.share(loads, @leg)
}

pub fn Ride.at_most(self, loads: [Load], phase: Phase) -> Int {
  claim if (@status, phase) is (:waiting | :accepted, :upcoming) | (:accepted, :left) {
    result == fares.at_most(loads, @leg)
  }

  if has_price(@status, phase) { fares.at_most(loads, @leg) } else { 0 }
}

fn Trip.check_room(self, leg: Leg) {
  claim succeeds == every stretch in leg.from..leg.to { @passengers_on(stretch) < @plan.seats }

  for stretch in leg.from..leg.to {
    if @passengers_on(stretch) >= @plan.seats {
      towns = @plan.towns()
      fail calls.invalid("There's no seat left from {towns[stretch]} to {towns[stretch + 1]}.")
    }
  }
}

// ## What a passenger does

pub fn Trip.ask(edit self, passenger_id: Str, leg: Leg, now: Moment, request_id: Str) {
  // So the page, which goes by `free_seats`, offers just the legs that can be asked for.
  claim succeeds
    == (trip_rules.is_ahead(old self, leg.from, now)
      and not old @is_closed
      and passenger_id != old @driver_id
      and (old @rides).get(passenger_id)?.status != :accepted
      and not trip_rules.awaits_pickup(old self, passenger_id, now)
      and leg.to <= old @plan.stretches.size
      and fares.free_seats((old self).loads(), leg, old @plan.seats) > 0)

  claim if trip_rules.has_enough_seats(old self) { trip_rules.has_enough_seats(self) }

  // They wait at the price that the page quoted before they asked.
  claim if succeeds {
    @rides.get(passenger_id) == Ride { leg, asked_at: now, status: :waiting, request_id }
  }

  claim if succeeds {
    @share_of(passenger_id, now) == fares.share_on_joining((old self).loads(), leg, old @plan.seats)
  }

  claim if succeeds {
    @most_of(passenger_id, now) == fares.at_most((old self).loads(), leg)
  }

  @check_riders_may_change(now)
  if passenger_id == @driver_id { fail calls.forbidden("You're driving this trip.") }
  if @current_ride(passenger_id, @progress(now)) is not none {
    fail calls.invalid("You've already asked to ride in this trip.")
  }

  if leg.to > @plan.stretches.size { fail calls.invalid("This trip doesn't go that far.") }
  @check_not_left(leg.from, now)
  if @is_closed { fail calls.invalid("This trip isn't taking requests.") }
  @check_room(leg)
  @rides[passenger_id] = Ride { leg, asked_at: now, request_id }
  prove trip_rules.is_ahead(self, leg.from, now)
  prove identical(@loads(), (old self).loads())
}

pub fn Trip.withdraw(edit self, passenger_id: Str, now: Moment) {
  ride = @ride_to_change(passenger_id, now, "You're no longer in this trip.")
  @rides[passenger_id] = Ride { ..ride, status: :withdrawn }
}

// Returns none unless they have a seat, or a request that hasn't lapsed.
pub fn Trip.current_ride(self, passenger_id: Str, progress: Progress) -> Ride? {
  ride = try @rides.get(passenger_id)
  if has_price(ride.status, progress.at(ride.leg.from)) { ride } else { none }
}

// Fails unless they're waiting or seated, and the car hasn't left their town.
fn Trip.ride_to_change(self, passenger_id: Str, now: Moment, if_out: Str) -> Ride {
  @check_riders_may_change(now)
  ride = @rides.get(passenger_id) else fail calls.invalid(if_out)
  if not ride.status.is_open() { fail calls.invalid(if_out) }
  @check_not_left(ride.leg.from, now)
  ride
}

// ## What the driver does

const no_longer_waiting = "That request is no longer waiting for an answer."
const had_no_seat = "They didn't have a seat, so they owe nothing."

pub fn Trip.accept(edit self, passenger_id: Str, now: Moment) {
  // No car would be too full if everyone were refused, so this says just when someone isn't.
  claim succeeds
    == ((old @rides).get(passenger_id) is some(asked)
      and asked.status is :waiting
      and trip_rules.is_ahead(old self, asked.leg.from, now)
      and every stretch in asked.leg.from..asked.leg.to {
        (old self).passengers_on(stretch) < old @plan.seats
      })

  claim if succeeds { @rides.get(passenger_id)?.status == :accepted }
  claim if trip_rules.has_enough_seats(old self) { trip_rules.has_enough_seats(self) }

  // Their quote becomes their share.
  claim if succeeds {
    @share_of(passenger_id, now) == (old self).share_of(passenger_id, now)
  }

  ride = @ride_to_change(passenger_id, now, no_longer_waiting)
  if ride.status is not :waiting { fail calls.invalid(no_longer_waiting) }
  @check_room(ride.leg)
  spec leg = ride.leg
  @rides[passenger_id] = Ride { ..ride, status: :accepted }
  proof fares.a_quote_is_the_next_share((old self).loads(), @loads(), leg, @plan.seats)
}

// Declines someone who is waiting, or removes someone who was accepted.
pub fn Trip.turn_away(edit self, passenger_id: Str, now: Moment) {
  ride = @ride_to_change(passenger_id, now, no_longer_waiting)
  status: Status = if ride.status is :waiting { :declined } else { :removed }
  @rides[passenger_id] = Ride { ..ride, status }
}

pub fn Trip.change_plan(edit self, plan: Plan, now: Moment) {
  claim if trip_rules.has_enough_seats(old self) { trip_rules.has_enough_seats(self) }

  @check_upcoming(now)
  if @rides.any((_, ride) => ride.status.is_open()) { check_no_worse(@plan, plan) }
  for stretch in 0..max_stretches {
    if @passengers_on(stretch) > plan.seats {
      fail calls.invalid("You've already accepted more passengers than that.", field: "seats")
    }
  }

  @plan = plan
}

// People have asked to ride on the strength of `promised`.
fn check_no_worse(promised: Plan, plan: Plan) {
  claim succeeds == trip_rules.is_no_worse(promised, plan)

  if plan.start != promised.start or plan.stretches.size != promised.stretches.size {
    fail too_late_to("change the towns")
  }

  if plan.currency != promised.currency { fail too_late_to("change the currency") }
  if plan.departs < promised.departs { fail too_late_to("leave earlier") }
  for i, stretch in plan.stretches {
    invariant every done in 0..i {
      trip_rules.town_time(plan, done + 1) >= trip_rules.town_time(promised, done + 1)
    }

    if stretch.to != promised.stretches[i].to { fail too_late_to("change the towns") }
    if stretch.cents() > promised.stretches[i].cents() {
      fail too_late_to("raise the cost to {stretch.to}")
    }

    if stretch.minutes is none and promised.stretches[i].minutes is not none {
      fail too_late_to("empty the minutes")
    }

    if plan.time_at(i + 1) < promised.time_at(i + 1) {
      fail too_late_to("make the time at {stretch.to} earlier")
    }
  }
}

fn too_late_to(what: Str) -> calls.CallError {
  calls.invalid("Someone has asked to ride, so you can't {what}.")
}

pub fn Trip.cancel(edit self, now: Moment) {
  @check_upcoming(now)
  @is_canceled = true
}

// A town that the car has left keeps its time, or the stretch from it would open again.
pub fn Trip.report_delay(edit self, delay: Delay, now: Moment) {
  claim succeeds
    == (trip_rules.may_be_late_at(old self, delay.stop, now)
      and old @plan.delays.sum(it => Int(it.minutes)) + delay.minutes <= 240)
  claim if succeeds { trip_rules.is_delayed_by(old self, self, delay) }

  if not @is_on_the_way(now) {
    fail calls.invalid("You can only report a delay while a trip with minutes is on the way.")
  }

  last = @plan.stretches.size
  if delay.stop > last { fail calls.invalid("This trip doesn't go that far.") }
  if delay.stop < last { @check_not_left(delay.stop, now) }
  minutes_late = @plan.minutes_late_at(last) + delay.minutes
  if minutes_late > max_minutes_late {
    fail calls.invalid(
      "That would be {minutes_late} minutes late at {@plan.towns()[last]}, and the most is {max_minutes_late}.",
      field: "minutes",
    )
  }

  @plan.delays.push(delay)
}

// A share can still change until its last stretch begins, so it can't be ticked off before then.
pub fn Trip.set_paid(edit self, passenger_id: Str, is_paid: Bool, now: Moment) {
  if @phase(now) is not :left {
    fail calls.invalid("Nothing is owed until the trip has left.")
  }

  ride = @rides.get(passenger_id) else fail calls.invalid(had_no_seat)
  if ride.status is not :accepted { fail calls.invalid(had_no_seat) }
  if not @progress(now).is_final(ride.leg) {
    town = copy @plan.towns()[ride.leg.to - 1]
    fail calls.invalid("Their share isn't final until the car leaves {town}.")
  }

  @rides[passenger_id] = Ride { ..ride, is_paid }
}

// ## What disabling the driver does after departure

// Takes no more requests, and picks nobody else up. Returns the ids of those who are now out.
pub fn Trip.close(edit self, now: Moment) -> List<Text> {
  claim trip_rules.is_closing_of(old self, self, now)

  progress = @progress(now)
  var stranded = List<Text>()
  for id, edit ride in @rides {
    if ride.status.is_open() and progress.at(ride.leg.from) is :upcoming {
      ride.status = :stranded
      stranded.push(id)
    }
  }

  @is_closed = true
  stranded
}

// ## What's proved of the figures

pub spec fn Trip.share_of(self, passenger_id: Str, now: Moment) -> Int {
  ride = @rides.get(passenger_id) else return 0
  ride.share(@loads(), @plan.seats, @progress(now).at(ride.leg.from))
}

pub spec fn Trip.most_of(self, passenger_id: Str, now: Moment) -> Int {
  ride = @rides.get(passenger_id) else return 0
  ride.at_most(@loads(), @progress(now).at(ride.leg.from))
}

// That's so whether it's a share or still a quote.
pub proof fn no_saved_share_is_above_its_most(trip: Trip, id: Text, now: Moment) {
  claim 0 <= trip.share_of(id, now) <= trip.most_of(id, now)

  if trip.rides.get(id) is some(ride) and ride.status is :accepted {
    fares.no_share_is_above_its_most(trip.loads(), trip.accepted_legs(), ride.leg)
  }
}

pub spec fn owed_by(rides: Map<Text, Ride>, loads: [Load]) -> Int {
  rides.entry_list().sum(entry => if entry.value.status is :accepted {
    fares.owed(loads, entry.value.leg)
  } else {
    0
  })
}

pub proof fn rides_add_up(trip: Trip, loads: [Load]) {
  require fares.carries(loads, trip.accepted_legs())
  claim fares.driver_share(loads) + owed_by(trip.rides, loads) == fares.total(loads)

  fares.shares_add_up(loads, trip.accepted_legs())
}

// `State.rules` holds every change to `keeps_promises`. So once someone has been shown a most, no
// change raises it, whenever they look again. Only a lapsed request can be replaced by a new one.
pub proof fn a_saved_most_never_rises(
  before: Trip,
  after: Trip,
  id: Text,
  shown_at: Moment,
  changed_at: Moment,
  later: Moment,
) {
  require trip_rules.keeps_promises(before, after, changed_at)
  claim if before.rides.get(id) is some(ride)
      and has_price(ride.status, before.progress(shown_at).at(ride.leg.from))
      and (not trip_rules.has_lapsed(before, ride, changed_at)
        or after.rides.get(id)?.leg == ride.leg) {
    after.most_of(id, later) <= before.most_of(id, shown_at)
  }
}

// `State.rules` holds every change after departure to `only_changes_ahead`.
pub proof fn a_begun_stretch_never_changes(before: Trip, after: Trip, stretch: Int, now: Moment) {
  require trip_rules.only_changes_ahead(before, after, now)
  require 0 <= stretch < before.plan.stretches.size
    and not trip_rules.is_ahead(before, stretch, now)
  claim every id: Text {
    trip_rules.rides_on(after, id, stretch) == trip_rules.rides_on(before, id, stretch)
  }

  claim after.loads()[stretch] == before.loads()[stretch]

  prove every id: Text {
    trip_rules.rides_on(after, id, stretch) == trip_rules.rides_on(before, id, stretch)
  }

  trip_rules.no_newcomer_takes_no_seat(before, after, stretch)
  trip_rules.no_newcomer_takes_no_seat(after, before, stretch)
}

// `State.rules` holds every change of a trip's delays to `adds_one_delay`. So no report has someone
// wait for a car that has gone, or brings back a lapsed request, or makes a final share uncertain.
pub proof fn a_delay_reopens_nothing(before: Trip, after: Trip, town: Size, now: Moment) {
  require trip_rules.adds_one_delay(before, after, now)
  require identical(after, Trip {
    ..before,
    plan: Plan { ..before.plan, delays: after.plan.delays },
  })

  require town <= before.plan.stretches.size
  claim trip_rules.is_ahead(after, town, now) == trip_rules.is_ahead(before, town, now)
  claim if before.plan.time_at(town) <= now {
    after.plan.time_at(town) == before.plan.time_at(town)
  }
}

pub proof fn no_town_is_early_or_over_four_hours_late(plan: Plan, town: Size) {
  require town <= plan.stretches.size

  spec planned = Plan { ..plan, delays: [] }.time_at(town)
  claim planned <= plan.time_at(town) <= planned + 4h
}

// That's so whatever the clock says, as the change is made or as the share is read.
pub proof fn a_paid_share_never_changes(
  before: Trip,
  after: Trip,
  id: Text,
  shown_at: Moment,
  changed_at: Moment,
  later: Moment,
) {
  require trip_rules.is_upcoming(before, changed_at)
    or trip_rules.only_changes_ahead(before, after, changed_at)
  require trip_rules.only_passengers_have_paid(before) and before.rides.get(id)?.is_paid == true
  claim after.share_of(id, later) == before.share_of(id, shown_at)

  if before.rides.get(id) is some(ride) {
    prove not trip_rules.is_upcoming(before, changed_at) and not after.is_canceled
    prove after.rides.get(id) is some(same) and same.leg == ride.leg and same.status is :accepted
    prove every stretch in 0..before.plan.stretches.size {
      if ride.leg.covers(stretch) { after.loads()[stretch] == before.loads()[stretch] }
    } by {
      if ride.leg.covers(stretch) {
        a_begun_stretch_never_changes(before, after, stretch, changed_at)
      }
    }

    prove fares.owed(after.loads(), ride.leg) == fares.owed(before.loads(), ride.leg)
  }
}
