import tasks
import server/scenarios { TestClient, kill, start, wait }
import ./account { joined }
import ./driving { posted, request_from }
import ./main { play }
import ./trip { leg }
import ./trips { Rider }

pub fn ask_for(passenger: TestClient, id: Str, from: Int, to: Int) {
  plan = copy passenger.send(Server.trips.get(id)).plan
  passenger.send(Server.riding.ask(id, Seen.of(plan), leg(from, to)))
}

// Returns a new member who has asked to ride.
pub fn waiting(name: Str, id: Str, from: Int, to: Int) -> TestClient {
  passenger = joined(name)
  ask_for(passenger, id, from, to)
  passenger
}

// Returns a new member whom the driver has accepted.
pub fn seated(driver: TestClient, name: Str, id: Str, from: Int, to: Int) -> TestClient {
  passenger = waiting(name, id, from, to)
  driver.send(Server.driving.accept(request_from(driver, id, name)))
  passenger
}

pub fn own_ride(passenger: TestClient, id: Str) -> Rider {
  trip = passenger.send(Server.trips.get(id))
  trip.riders.first_where(rider => rider.is_me) else panic("they haven't asked")
}

fn price(passenger: TestClient, id: Str) -> (Int, Int) {
  ride = own_ride(passenger, id)
  (ride.share, ride.at_most)
}

test "a share falls as others join, and rises to its most as they drop out" with scenarios {
  play(() => {
    ann = joined("Ann")
    id = posted(ann)
    bo = seated(ann, "Bo", id, 0, 3)
    cy = waiting("Cy", id, 1, 2)
    expect price(bo, id) == (2275, 2275) and price(cy, id) == (666, 1000)
    ann.send(Server.driving.accept(request_from(ann, id, "Cy")))
    kill()
    start([])
    expect price(bo, id) == (1941, 2275) and price(cy, id) == (666, 1000)
    bo.send(Server.riding.withdraw(id))
    expect price(bo, id) == (0, 0) and price(cy, id) == (1000, 1000)
  })
}

test "of four requests that are accepted at once, two get the two seats" with scenarios {
  play(() => {
    ann = joined("Ann")
    id = posted(ann)
    requests = ["Bo", "Cy", "Di", "Ed"].map(name => {
      _ = waiting(name, id, 1, 3)
      request_from(ann, id, name)
    })

    simulate(only: [], () => {
      replies = tasks.map_index(4, i => ann.post_call(Server.driving.accept(requests[i])))
      expect replies.count(reply => reply.status() == 200) == 2
    })

    expect ann.send(Server.trips.get(id)).loads.map(load => Int(load.passengers)) == [0, 2, 2]
  })
}

test "someone who withdraws just as they're accepted ends up out of the car" with scenarios {
  play(() => {
    ann = joined("Ann")
    id = posted(ann)
    bo = waiting("Bo", id, 0, 3)
    accepting = Server.driving.accept(request_from(ann, id, "Bo"))
    simulate(only: [], () => {
      _ = tasks.map_index(2, i => {
        if i == 0 { ann.post_call(accepting) } else { bo.post_call(Server.riding.withdraw(id)) }
      })
    })

    expect own_ride(bo, id).status is :withdrawn
  })
}

test "an acceptance is saved once, even if the server crashes or its disk fails" with scenarios {
  play(() => {
    ann = joined("Ann")
    id = posted(ann, seats: 1)
    bo = waiting("Bo", id, 0, 3)
    accepting = Server.driving.accept(request_from(ann, id, "Bo"))
    same_call = ann.with_header("idempotency-key", "k1")
    _ = simulate(() => same_call.post_call(accepting))
    same_call.send(accepting)
    expect own_ride(bo, id).status is :accepted
  })
}

test "a request isn't answered if it has changed since the driver saw it" with scenarios {
  play(() => {
    ann = joined("Ann")
    id = posted(ann)
    bo = waiting("Bo", id, 0, 3)
    first = request_from(ann, id, "Bo")
    bo.send(Server.riding.withdraw(id))
    expect ann.send(Server.driving.accept(first)) fails e and e.message.contains("withdrawn")
    ask_for(bo, id, 0, 1)
    expect ann.send(Server.driving.accept(first)) fails e and e.message.contains("changed their")

    // A late Decline from another device mustn't remove someone who has been accepted since.
    second = request_from(ann, id, "Bo")
    ann.send(Server.driving.accept(second))
    expect ann.send(Server.driving.turn_away(second)) fails e
      and e.message == "You've already accepted them."
  })
}

test "only the driver answers a request" with scenarios {
  play(() => {
    ann = joined("Ann")
    id = posted(ann)
    others = [waiting("Bo", id, 0, 3), seated(ann, "Cy", id, 0, 3), joined("Mal")]
    request = request_from(ann, id, "Bo")
    for other in others {
      expect other.send(Server.driving.accept(request)) fails e and e.kind is :forbidden
      expect other.send(Server.driving.turn_away(request)) fails e and e.kind is :forbidden
    }
  })
}

test "once a trip has left, it's off the board and nobody joins or leaves it" with scenarios {
  play(() => {
    ann = joined("Ann")
    id = posted(ann)
    (bo, cy, di) = (seated(ann, "Bo", id, 0, 3), waiting("Cy", id, 0, 3), joined("Di"))
    ed = waiting("Ed", id, 0, 1)
    ed.send(Server.riding.withdraw(id))
    request = request_from(ann, id, "Cy")
    wait(24h * 5)

    left = "This trip has already left."
    expect ann.send(Server.driving.accept(request)) fails e and e.message == left
    expect ann.send(Server.driving.turn_away(request)) fails e and e.message == left
    expect bo.send(Server.riding.withdraw(id)) fails e and e.message == left
    expect ask_for(ed, id, 0, 1) fails e and e.message == left
    expect cy.send(Server.trips.get(id)).phase is :left
    expect di.send(Server.trips.get(id)) fails e and e.kind is :not_found
  })
}
