// Trips, as the person who opens them may see them.
import server/backend { Now, User }
import ../share/fares { Leg, Load }
import ../share/plans { Plan }
import ../share/rides { Part, Phase, Status }
import ./access
import ./account
import ./state { State }
import ./trip { Ride, Trip }

// Someone who has asked to ride. `share` and `at_most` are in cents.
pub data Rider {
  key id: Text,
  name: Text,
  leg: Leg,
  status: Status,
  asked_at: Moment,
  share: Int,
  at_most: Int,
  is_paid: Bool?,  // none for a fellow passenger
  is_me: Bool,
}

pub data ShownTrip {
  key id: Text,
  driver: Text,
  is_driver_disabled: Bool,
  plan: Plan,
  phase: Phase,
  part: Part,
  loads: List<Load>,
  driver_share: Int,
  riders: List<Rider>,  // in the order that they asked
}

export query get(user: User, db: State, now: Now, id: Text) -> ShownTrip {
  shown(db, user, id, access.trip(db, user, id, now), now)
}

pub type Period = upcoming | past

// `next` is the following page's cursor, if there is one.
pub data TripPage { trips: List<ShownTrip>, next: Text? }

const page_size = 25

// The trips that the user has a part in, beginning with the nearest to now.
export query mine(user: User, db: State, now: Now, period: Period, cursor: Text) -> TripPage {
  own = db.trips.all_by(it => it.person).under(user.id)
  in_period = match period {
    :upcoming => own.after((user.id, now))
    :past => own.through((user.id, now)).reversed()
  }

  page = in_period.page(cursor, page_size, (id, trip) => shown(db, user, id, trip, now))
  TripPage { trips: page.items, next: page.next }
}

fn shown(db: State, user: User, id: Str, trip: Trip, now: Moment) -> ShownTrip {
  // Nobody pays anything for a canceled trip, or for one that left without them.
  claim if trip.is_canceled { result.driver_share == 0 }
  claim every rider in result.riders {
    if trip.is_canceled or (trip.plan.departs <= now and rider.status is not :accepted) {
      rider.share == 0 and rider.at_most == 0
    }
  }

  (loads, phase) = (trip.loads(), trip.phase(now))
  driver_share = if phase is :canceled { 0 } else { fares.driver_share(loads) }
  riders = access.visible_rides(trip, user).map((rider_id, ride) => Rider {
    id: rider_id,
    name: account.name_of(db, rider_id),
    leg: ride.leg,
    status: ride.status,
    asked_at: ride.asked_at,
    share: ride.share(loads, trip.plan.seats, phase),
    at_most: ride.at_most(loads, phase),
    is_paid: if access.is_driver_or(rider_id, trip, user) { ride.is_paid } else { none },
    is_me: rider_id == user.id,
  })

  ShownTrip {
    id,
    driver: account.name_of(db, trip.driver_id),
    is_driver_disabled: db.disabled.has(trip.driver_id),
    plan: trip.plan,
    phase,
    part: access.part_in(trip, user),
    loads,
    driver_share,
    riders: riders.sorted_by(rider => rider.asked_at),
  }
}
