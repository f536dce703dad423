// Trips, as the person who opens them may see them.
import server/backend { Now, User }
import ../share/fares
import ../share/plans { max_minutes, max_minutes_late, max_stretches }
import ../share/shown_trip { Rider, ShownTrip }
import ./access
import ./account
import ./paging { Cursor, Place }
import ./state { State }
import ./trip { Trip, owed_by, rides_add_up }
import ./trip_rules

export query get(user: User, db: State, now: Now, id: Text) -> ShownTrip {
  claim succeeds == (db.trips.row(id) is some(trip) and access.may_open(db, trip, user, now))
  claim if succeeds { result.id == id and is_right(result, db, user, now) }

  shown(db, user, id, access.trip(db, user, id, now), now)
}

pub type Period = upcoming | past

// `next` is the following page's cursor, if there is one.
pub data TripPage { trips: List<ShownTrip>, next: Text? }

const page_size = 25
const longest_trip = 1m * (max_minutes * max_stretches + max_minutes_late)

// The trips that the user has a part in, by when each begins for them. Those that are over have the
// latest first.
export query mine(user: User, db: State, now: Now, period: Period, cursor: Text) -> TripPage {
  claim if succeeds {
    every sent in result.trips { is_right(sent, db, user, now) }
  }

  (ids, next) = own_page(db, user, now, period, paging.read(cursor, now))
  trips = ids.map(id => shown(db, user, id, db.trips.get(id) else panic("it was just listed"), now))
  TripPage { trips, next }
}

// Returns the trips' ids, and the following page's cursor.
fn own_page(
  db: State,
  user: User,
  now: Moment,
  period: Period,
  cursor: Cursor,
) -> (List<Text>, Text?) {
  own = db.trips.all_by(it => it.person).under(user.id)
  in_period = match period {
    :upcoming => own.from((user.id, cursor.last?.0 else (now - longest_trip)))
    :past => own.through((user.id, cursor.last?.0 else now)).reversed()
  }

  var ids = List<Text>(), cursor_so_far = ""
  for row in in_period {
    place: Place = (row.walk_key().1, row.key())
    if cursor.last is some(last) and (if period is :past { place >= last } else { place <= last }) {
      continue
    }

    is_listed = row.read(trip => {
      (trip.plan.arrives() <= now) == (period is :past)
        and trip.time_for(user.id, cursor.progress_of(trip, now)) == place.0
    })

    if not is_listed { continue }
    if ids.size == page_size { return (ids, cursor_so_far) }
    ids.push(place.1)
    cursor_so_far = cursor.after(place)
  }

  (ids, none)
}

fn shown(db: State, user: User, id: Str, trip: Trip, now: Moment) -> ShownTrip {
  claim result.id == id
  claim has_saved_figures(result, trip, now)
  claim lists_the_right_people(result, trip, user)
  claim adds_up(result, trip, user)
  claim charges_only_for_a_ride(result, trip, now)

  (loads, progress) = (trip.loads(), trip.progress(now))
  driver_share = if trip.is_canceled { 0 } else { fares.driver_share(loads) }
  visible = access.visible_rides(trip, user)
  riders = visible.map((rider_id, ride) => Rider {
    id: rider_id,
    name: account.name_of(db, rider_id),
    leg: ride.leg,
    status: ride.status,
    request_id: ride.request_id,
    asked_at: ride.asked_at,
    share: ride.share(loads, trip.plan.seats, progress),
    at_most: ride.at_most(loads, progress),
    is_paid: if access.is_driver_or(rider_id, trip, user) { ride.is_paid } else { none },
    is_me: rider_id == user.id,
  })

  // The saved rides add up. Those in the car see all that are accepted, and sorting loses none.
  proof rides_add_up(trip, loads)
  prove if access.is_in_car(trip, user) { owed_by(visible, loads) == owed_by(trip.rides, loads) }
  prove if not trip.is_canceled { riders.sum(accepted_share) == owed_by(visible, loads) }

  ShownTrip {
    id,
    driver: account.name_of(db, trip.driver_id),
    is_driver_disabled: db.disabled.has(trip.driver_id),
    plan: trip.plan,
    phase: progress.phase(),
    progress,
    is_on_the_way: progress.is_on_the_way(trip.plan, now),
    is_closed: trip.is_closed,
    part: access.part_in(trip, user),
    loads,
    driver_share,
    riders: riders.sorted_by(rider => rider.asked_at),
  }
}

// ## What's proved of each trip that's sent

spec fn is_right(sent: ShownTrip, db: State, user: User, now: Moment) -> Bool {
  db.trips.row(sent.id) is some(trip)
    and has_saved_figures(sent, trip, now)
    and lists_the_right_people(sent, trip, user)
    and adds_up(sent, trip, user)
    and charges_only_for_a_ride(sent, trip, now)
}

// So what trip/proofs.stet proves of a ride's share and its most is true of those that are sent.
spec fn has_saved_figures(sent: ShownTrip, trip: Trip, now: Moment) -> Bool {
  sent.plan == trip.plan
    and sent.phase == trip.progress(now).phase()
    and sent.progress == trip.progress(now)
    and sent.loads == trip.loads()
    and (trip.is_canceled or sent.driver_share == fares.driver_share(sent.loads))
    and every rider in sent.riders {
      trip.rides.get(rider.id) is some(ride)
        and rider.leg == ride.leg
        and rider.status == ride.status
        and rider.share == ride.share(sent.loads, trip.plan.seats, sent.progress)
        and rider.at_most == ride.at_most(sent.loads, sent.progress)
    }
}

spec fn lists_the_right_people(sent: ShownTrip, trip: Trip, user: User) -> Bool {
  nobody_is_missing = every id, ride in trip.rides {
    if access.may_know_of(trip, user, id, ride) {
      any rider in sent.riders { rider.id == id }
    }
  }

  nobody_is_missing
    and (sent.part is :driver | :passenger) == access.is_in_car(trip, user)
    and every rider in sent.riders {
      trip.rides.get(rider.id) is some(ride)
        and access.may_know_of(trip, user, rider.id, ride)
        and rider.is_me == (rider.id == user.id)
        and if rider.is_me or trip.driver_id == user.id {
          rider.is_paid == ride.is_paid
        } else {
          rider.is_paid is none
        }
    }
}

// These are the lines of "Who pays what", which is shown to those in the car, and its total.
spec fn adds_up(sent: ShownTrip, trip: Trip, user: User) -> Bool {
  cost = trip.plan.stretches.sum(stretch => stretch.fuel.units + stretch.tolls.units)
  fares.total(sent.loads) == cost
    and if access.is_in_car(trip, user) and not trip.is_canceled {
      sent.driver_share + sent.riders.sum(accepted_share) == cost
    }
}

spec fn accepted_share(rider: Rider) -> Int {
  if rider.status is :accepted { rider.share } else { 0 }
}

// Nobody pays anything for a canceled trip, for one that left without them, or once they're out.
spec fn charges_only_for_a_ride(sent: ShownTrip, trip: Trip, now: Moment) -> Bool {
  (if trip.is_canceled { sent.driver_share == 0 }) and every rider in sent.riders {
    may_ride = rider.status is :accepted
      or (rider.status is :waiting and trip_rules.is_ahead(trip, rider.leg.from, now))
    if trip.is_canceled or not may_ride { rider.share == 0 and rider.at_most == 0 }
  }
}
