// Where each person stands in a trip, by how far the server says that the car has got.
import ../../src/trips { Rider, ShownTrip }

pub fn has_left(trip: ShownTrip, stop: Int) -> Bool { trip.progress.at(stop) is :left }

// Whether they're waiting or seated, in a town that the car hasn't left.
pub fn awaits_pickup(trip: ShownTrip, rider: Rider) -> Bool {
  rider.status.is_open() and trip.progress.at(rider.leg.from) is :upcoming
}

pub fn is_waiting(trip: ShownTrip, rider: Rider) -> Bool {
  rider.status is :waiting and awaits_pickup(trip, rider)
}

pub fn has_final_share(trip: ShownTrip, rider: Rider) -> Bool {
  rider.status is :accepted and trip.progress.is_final(rider.leg)
}

// The reader's seat, or their request if it hasn't lapsed.
pub fn own_ride(trip: ShownTrip) -> Rider? {
  own = try trip.riders.first_where(rider => rider.is_me)
  if own.status is :accepted or is_waiting(trip, own) { own } else { none }
}

pub fn takes_requests(trip: ShownTrip) -> Bool {
  trip.progress.next_stop is not none and not trip.is_closed and not trip.is_driver_disabled
}
