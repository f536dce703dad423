// What disabling an account does to its trips.
import server/backend { Tx }
import ../share/plans { max_stretches }
import ./news
import ./state { State }
import ./trip { Ride, Trip }
import ./trip_rules

// Cancels each upcoming trip that they drive, and closes each that's on its way. Withdraws them
// from the others, unless the car has left their town.
pub fn take_out_of_trips(edit db: State, edit tx: Tx, person_id: Str) {
  claim if succeeds { is_taken_out(old db, db, person_id, old tx.now) }
  claim if succeeds and (old db).has_sound_trips() { db.has_sound_trips() }

  ids = db.trips.all_with_key(it => it.involved, person_id).keys()
  prove every id: Text {
    if db.trips.row(id) is some(trip) and trip_rules.is_counting_on(trip, person_id, tx.now) {
      ids.has(id)
    }
  }

  for done, id in ids {
    invariant tx.now == old tx.now
    invariant if (old db).has_sound_trips() { db.has_sound_trips() }
    invariant every other: Text {
      if ids[..done].has(other) {
        is_without((old db).trips.row(other), db.trips.row(other), person_id, tx.now)
      } else {
        identical(db.trips.row(other), (old db).trips.row(other))
      }
    }

    take_out_of_trip(edit db, edit tx, person_id, id)
  }
}

fn take_out_of_trip(edit db: State, edit tx: Tx, person_id: Str, id: Str) {
  claim if succeeds {
    is_without((old db).trips.row(id), db.trips.row(id), person_id, old tx.now)
  }

  claim db.trips.differs_only_at(old db.trips, id)
  claim if succeeds and (old db).has_sound_trips() { db.has_sound_trips() }

  var trip = db.trips.get(id) else panic("the index only has trips that are there")
  progress = trip.progress(tx.now)
  if progress.next_stop is none { return }
  if trip.driver_id == person_id {
    if progress.phase() is :upcoming {
      riders = trip.current_riders(tx.now)
      trip.cancel(tx.now)
      news.tell_each(edit db, edit tx, person_id, riders, id, :driver_disabled)
    } else {
      stranded = trip.close(tx.now)
      news.tell_each(edit db, edit tx, person_id, stranded, id, :stranded)
    }

    db.trips.put(id, trip)
  } else if trip.rides.get(person_id) is some(ride) and ride.standing(progress).awaits_pickup {
    trip.withdraw(person_id, tx.now)
    news.tell_from(edit db, edit tx, person_id, trip.driver_id, id, :passenger_disabled)
    db.trips.put(id, trip)
  }
}

// ## What's proved

pub spec fn is_taken_out(before: State, after: State, person_id: Str, now: Moment) -> Bool {
  every id: Text {
    is_without(before.trips.row(id), after.trips.row(id), person_id, now)
  }
}

spec fn is_without(before: Trip?, after: Trip?, person_id: Str, now: Moment) -> Bool {
  claim if result and (before, after) is (some(earlier), some(trip)) {
    keeps_the_rules(earlier, trip, person_id, now)
  } by {
    if result and (before, after) is (some(earlier), some(trip)) {
      prove every stretch in 0..max_stretches {
        trip_rules.seats_taken(trip, stretch) <= trip_rules.seats_taken(earlier, stretch)
      } by {
        trip_rules.no_newcomer_takes_no_seat(earlier, trip, stretch)
      }
    }
  }

  (some(earlier), some(trip)) = (before, after) else return before is none and after is none
  if not trip_rules.is_counting_on(earlier, person_id, now) { return identical(trip, earlier) }
  if earlier.driver_id == person_id {
    if trip_rules.is_upcoming(earlier, now) {
      return identical(trip, Trip { ..earlier, is_canceled: true })
    }

    return trip_rules.is_closing_of(earlier, trip, now)
  }

  identical(trip, Trip { ..earlier, rides: trip.rides }) and every id: Text {
    trip.rides.get(id)
      == if id == person_id {
        earlier.rides.get(id).map(ride => Ride { ..ride, status: :withdrawn })
      } else {
        earlier.rides.get(id)
      }
  }
}

// What follows from that, in the terms that `State.rules` asks for.
spec fn keeps_the_rules(before: Trip, after: Trip, person_id: Str, now: Moment) -> Bool {
  seats_nobody = every id, ride in after.rides {
    ride.status is not :accepted or before.rides.get(id)?.status == :accepted
  }

  closes_rightly = after.is_closed == before.is_closed
    or (after.is_closed
      and after.driver_id == person_id
      and not trip_rules.is_upcoming(before, now))
  seats_nobody
    and closes_rightly
    and trip_rules.has_no_new_request(before, after)
    and trip_rules.only_takes_out(before, after, id => id == person_id)
    and not trip_rules.is_counting_on(after, person_id, now)
    and if trip_rules.has_enough_seats(before) { trip_rules.has_enough_seats(after) }
}
