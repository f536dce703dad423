// What disabling an account does to its trips.
import server/backend { Tx }
import ./news
import ./state { State }

// Cancels each upcoming trip that they drive, and withdraws them from the others.
pub fn take_out_of_trips(edit db: State, edit tx: Tx, person_id: Str) {
  ids = db.trips.all_by(it => it.person).under(person_id).after((person_id, tx.now)).keys()
  for id in ids { take_out_of_trip(edit db, edit tx, person_id, id) }
}

fn take_out_of_trip(edit db: State, edit tx: Tx, person_id: Str, id: Str) {
  var trip = db.trips.get(id) else panic("the index only has trips that are there")
  if trip.phase(tx.now) is not :upcoming { return }
  if trip.driver_id == person_id {
    trip.cancel(tx.now)
    news.tell_passengers(edit db, edit tx, trip, id, :driver_disabled)
    db.trips.put(id, trip)
  } else if trip.rides.get(person_id)?.status.is_open() == true {
    trip.withdraw(person_id, tx.now)
    news.tell_from(edit db, edit tx, person_id, trip.driver_id, id, :passenger_disabled)
    db.trips.put(id, trip)
  }
}
