// What's proved of a trip's figures and times.
part of trip

pub spec fn Trip.share_of(self, passenger_id: Str, now: Moment) -> Int {
  ride = @rides.get(passenger_id) else return 0
  ride.share(@loads(), @plan.seats, @progress(now))
}

pub spec fn Trip.most_of(self, passenger_id: Str, now: Moment) -> Int {
  ride = @rides.get(passenger_id) else return 0
  ride.at_most(@loads(), @progress(now))
}

// That's so whether it's a share or still a quote.
pub proof fn no_saved_share_is_above_its_most(trip: Trip, id: Text, now: Moment) {
  claim 0 <= trip.share_of(id, now) <= trip.most_of(id, now)

  if trip.rides.get(id) is some(ride) and ride.status is :accepted {
    fares.no_share_is_above_its_most(trip.loads(), trip.accepted_legs(), ride.leg)
  }
}

pub spec fn owed_by(rides: Map<Text, Ride>, loads: [Load]) -> Int {
  rides.entry_list().sum(entry => if entry.value.status is :accepted {
    fares.owed(loads, entry.value.leg)
  } else {
    0
  })
}

pub proof fn rides_add_up(trip: Trip, loads: [Load]) {
  require fares.carries(loads, trip.accepted_legs())
  claim fares.driver_share(loads) + owed_by(trip.rides, loads) == fares.total(loads)

  fares.shares_add_up(loads, trip.accepted_legs())
}

// `State.rules` holds every change to `keeps_promises`. So once someone has been shown a most, no
// change raises it, whenever they look again. Only a lapsed request can be replaced by a new one.
pub proof fn a_saved_most_never_rises(
  before: Trip,
  after: Trip,
  id: Text,
  shown_at: Moment,
  changed_at: Moment,
  later: Moment,
) {
  require trip_rules.keeps_promises(before, after, changed_at)
  claim if before.rides.get(id) is some(ride)
      and ride.standing(before.progress(shown_at)).is_current
      and (not trip_rules.has_lapsed(before, ride, changed_at)
        or after.rides.get(id)?.leg == ride.leg) {
    after.most_of(id, later) <= before.most_of(id, shown_at)
  }
}

// `State.rules` holds every change after departure to `only_changes_ahead`.
pub proof fn a_begun_stretch_never_changes(before: Trip, after: Trip, stretch: Int, now: Moment) {
  require trip_rules.only_changes_ahead(before, after, now)
  require 0 <= stretch < before.plan.stretches.size
    and not trip_rules.is_ahead(before, stretch, now)
  claim every id: Text {
    trip_rules.rides_on(after, id, stretch) == trip_rules.rides_on(before, id, stretch)
  }

  claim after.loads()[stretch] == before.loads()[stretch]

  prove every id: Text {
    trip_rules.rides_on(after, id, stretch) == trip_rules.rides_on(before, id, stretch)
  }

  trip_rules.no_newcomer_takes_no_seat(before, after, stretch)
  trip_rules.no_newcomer_takes_no_seat(after, before, stretch)
}

// `State.rules` holds every change of a trip's delays to `adds_one_delay`. So no report has someone
// wait for a car that has gone, or brings back a lapsed request, or makes a final share uncertain.
pub proof fn a_delay_reopens_nothing(before: Trip, after: Trip, town: Size, now: Moment) {
  require trip_rules.adds_one_delay(before, after, now)
  require identical(after, Trip {
    ..before,
    plan: Plan { ..before.plan, delays: after.plan.delays },
  })

  require town <= before.plan.stretches.size
  claim trip_rules.is_ahead(after, town, now) == trip_rules.is_ahead(before, town, now)
  claim if before.plan.time_at(town) <= now {
    after.plan.time_at(town) == before.plan.time_at(town)
  }
}

pub proof fn no_town_is_early_or_over_four_hours_late(plan: Plan, town: Size) {
  require town <= plan.stretches.size

  spec planned = Plan { ..plan, delays: [] }.time_at(town)
  claim planned <= plan.time_at(town) <= planned + 4h
}

// That's so whatever the clock says, as the change is made or as the share is read.
pub proof fn a_paid_share_never_changes(
  before: Trip,
  after: Trip,
  id: Text,
  shown_at: Moment,
  changed_at: Moment,
  later: Moment,
) {
  require trip_rules.keeps_the_past(before, after, changed_at)
  require trip_rules.only_passengers_have_paid(before) and before.rides.get(id)?.is_paid == true
  claim after.share_of(id, later) == before.share_of(id, shown_at)

  if before.rides.get(id) is some(ride) {
    prove not trip_rules.is_upcoming(before, changed_at) and not after.is_canceled
    prove after.rides.get(id) is some(same) and same.leg == ride.leg and same.status is :accepted
    prove every stretch in 0..before.plan.stretches.size {
      if ride.leg.covers(stretch) { after.loads()[stretch] == before.loads()[stretch] }
    } by {
      if ride.leg.covers(stretch) {
        a_begun_stretch_never_changes(before, after, stretch, changed_at)
      }
    }

    prove fares.owed(after.loads(), ride.leg) == fares.owed(before.loads(), ride.leg)
  }
}
