// The trips that haven't left yet, which every member may see.
import server/backend { Now, User }
import ../share/plans { Plan }
import ./account
import ./state { State }

pub data Listing { key id: Text, driver: Text, plan: Plan }

// Gives the soonest first.
export query list(_user: User, db: State, now: Now) -> List<Listing> {
  db.trips.all_by(it => it.departs).after(now).map(row => {
    trip = row.value()
    Listing { id: row.key(), driver: account.name_of(db, trip.driver_id), plan: trip.plan }
  })
}
