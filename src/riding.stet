// What a passenger does.
import calls { Seen }
import server/backend { Tx, User }
import ../share/fares { Leg }
import ../share/plans { Plan }
import ./access
import ./allowances
import ./news
import ./state { State }

// `seen` is the plan that they were shown, so nobody asks for a price or a town that they haven't
// read. Returns the new request's id.
export mutation ask(
  user: User,
  edit db: State,
  edit tx: Tx,
  id: Text,
  seen: Seen<Plan>,
  leg: Leg,
  _occasion: Text = "",  // see site/src/occasions.stet
) -> Text {
  access.check_asked_in_time(db, id, seen.value, leg, tx.now)
  var trip = access.trip_to_ask_for(db, user, id, tx.now)
  seen.check_unchanged(
    trip.plan,
    message: "The driver has changed this trip. Check it, and ask again.",
  )
  request_id = tx.new_id()
  trip.ask(user.id, leg, tx.now, request_id)
  allowances.spend(edit db, tx, :requests)
  news.tell(edit db, edit tx, trip.driver_id, id, :asked)
  db.trips.put(id, trip)
  request_id
}

// `seen` is the id of the request that they mean to give up, so an old screen can't give up
// another.
export mutation withdraw(user: User, edit db: State, edit tx: Tx, id: Text, seen: Seen<Text>) {
  var trip = access.trip(db, user, id, tx.now)
  if trip.rides.get(user.id) is some(ride) { seen.check_unchanged(ride.request_id) }
  trip.withdraw(user.id, tx.now)
  news.tell(edit db, edit tx, trip.driver_id, id, :withdrew)
  db.trips.put(id, trip)
}
