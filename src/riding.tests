import tasks
import test_tabs { BrowserTab, css }
import server/scenarios { becomes_true, kill, move_clock, start, wait }
import ./driving
import ./helpers {
  ask_for, change_plan, drop_out, joined, own_request, posted, posted_with_times, price,
  request_from, seated, seen_request, wait_until, waiting,
}
import ./main { play }
import ./sample_trips { leg, timed_plan }
import ./trips

test "a share falls as others join, and rises to its most as they drop out" with scenarios {
  play(() => {
    ann = joined("Ann")
    id = posted(ann)
    bo = seated(ann, "Bo", id, 0, 3)
    cy = waiting("Cy", id, 1, 2)
    expect price(bo, id) == (2275, 2275) and price(cy, id) == (666, 1000)
    ann.send(Server.driving.accept(request_from(ann, id, "Cy")))
    kill()
    start([])
    expect price(bo, id) == (1941, 2275) and price(cy, id) == (666, 1000)
    drop_out(bo, id)
    expect price(bo, id) == (0, 0) and price(cy, id) == (1000, 1000)
  })
}

test "of four requests that are accepted at once, two get the two seats" with scenarios {
  play(() => {
    ann = joined("Ann")
    id = posted(ann)
    requests = ["Bo", "Cy", "Di", "Ed"].map(name => {
      _ = waiting(name, id, 1, 3)
      request_from(ann, id, name)
    })

    simulate(only: [], () => {
      replies = tasks.map_index(4, i => ann.post_call(Server.driving.accept(requests[i])))
      expect replies.count(reply => reply.status() == 200) == 2
    })

    expect ann.send(Server.trips.get(id)).loads.map(load => Int(load.passengers)) == [0, 2, 2]
  })
}

test "someone who withdraws just as they're accepted ends up out of the car" with scenarios {
  play(() => {
    ann = joined("Ann")
    id = posted(ann)
    bo = waiting("Bo", id, 0, 3)
    accepting = Server.driving.accept(request_from(ann, id, "Bo"))
    withdrawing = Server.riding.withdraw(id, seen_request(bo, id))
    simulate(only: [], () => {
      _ = tasks.map_index(2, i => {
        if i == 0 { ann.post_call(accepting) } else { bo.post_call(withdrawing) }
      })
    })

    expect own_request(bo, id).status is :withdrawn
  })
}

test "an acceptance is saved once, even if the server crashes or its disk fails" with scenarios {
  play(() => {
    ann = joined("Ann")
    id = posted(ann, seats: 1)
    bo = waiting("Bo", id, 0, 3)
    accepting = Server.driving.accept(request_from(ann, id, "Bo"))
    same_call = ann.with_header("idempotency-key", "k1")
    _ = simulate(() => same_call.post_call(accepting))
    same_call.send(accepting)
    expect own_request(bo, id).status is :accepted
  })
}

test "a request isn't answered if it has changed since the driver saw it" with scenarios {
  play(() => {
    ann = joined("Ann")
    id = posted(ann)
    bo = waiting("Bo", id, 0, 3)
    first = request_from(ann, id, "Bo")
    drop_out(bo, id)
    expect ann.send(Server.driving.accept(first)) fails e and e.message.contains("withdrawn")
    ask_for(bo, id, 0, 1)
    expect ann.send(Server.driving.accept(first)) fails e and e.message.contains("changed their")

    // A late Decline from another device mustn't remove someone who has been accepted since.
    second = request_from(ann, id, "Bo")
    ann.send(Server.driving.accept(second))
    expect ann.send(Server.driving.turn_away(second)) fails e
      and e.message == "You've already accepted them."
  })
}

test "only the driver answers a request" with scenarios {
  play(() => {
    ann = joined("Ann")
    id = posted(ann)
    others = [waiting("Bo", id, 0, 3), seated(ann, "Cy", id, 0, 3), joined("Mal")]
    request = request_from(ann, id, "Bo")
    for other in others {
      expect other.send(Server.driving.accept(request)) fails e and e.kind is :forbidden
      expect other.send(Server.driving.turn_away(request)) fails e and e.kind is :forbidden
    }
  })
}

test "once a trip has left, it's off the board and nobody joins or leaves it" with scenarios {
  play(() => {
    ann = joined("Ann")
    id = posted(ann)
    (bo, cy, di) = (seated(ann, "Bo", id, 0, 3), waiting("Cy", id, 0, 3), joined("Di"))
    ed = waiting("Ed", id, 0, 1)
    drop_out(ed, id)
    request = request_from(ann, id, "Cy")
    wait(24h * 5)

    left = "This trip has already left."
    expect ann.send(Server.driving.accept(request)) fails e and e.message == left
    expect ann.send(Server.driving.turn_away(request)) fails e and e.message == left
    expect drop_out(bo, id) fails e and e.message == left
    expect ask_for(ed, id, 0, 1) fails e and e.message == left
    expect cy.send(Server.trips.get(id)).phase is :left
    expect di.send(Server.trips.get(id)) fails e and e.kind is :not_found
  })
}

test "an old screen doesn't give up a newer request" with scenarios {
  play(() => {
    id = posted(joined("Ann"))
    bo = waiting("Bo", id, 0, 3)
    withdrawing = Server.riding.withdraw(id, seen_request(bo, id))
    bo.send(withdrawing)
    ask_for(bo, id, 1, 2)
    expect bo.send(withdrawing) fails e and e.code == "changed_elsewhere"
  })
}

test "an old screen doesn't decide on other towns in the same place on the route" with scenarios {
  play(() => {
    ann = joined("Ann")
    id = posted(ann)
    bo = waiting("Bo", id, 0, 1)
    accepting = Server.driving.accept(request_from(ann, id, "Bo"))
    withdrawing = Server.riding.withdraw(id, seen_request(bo, id))
    bo.send(withdrawing)
    change_plan(ann, id, plan => { plan.stretches[0].to = "Faro" })
    ask_for(bo, id, 0, 1)
    expect ann.send(accepting) fails e and e.message.contains("changed their request")
    expect bo.send(withdrawing) fails e and e.code == "changed_elsewhere"
  })
}

type Decision = accept | turn_away | withdraw

test "no decision on one request is ever applied to a later one" with scenarios {
  set_time_limit(2m)
  play(() => {
    ann = joined("Ann")
    id = posted(ann)
    move_clock(each(0s, -50s))  // After a small step back, the store's time stands still.
    has_seat = each(false, true)
    bo = if has_seat { seated(ann, "Bo", id, 0, 1) } else { waiting("Bo", id, 0, 1) }
    late_call = match each(Decision.all) {
      :accept => ann.new_call(Server.driving.accept(request_from(ann, id, "Bo")))
      :turn_away => ann.new_call(Server.driving.turn_away(request_from(ann, id, "Bo")))
      :withdraw => bo.new_call(Server.riding.withdraw(id, seen_request(bo, id)))
    }

    drop_out(bo, id)
    ask_for(bo, id, 0, each(1, 2))
    if has_seat { ann.send(Server.driving.accept(request_from(ann, id, "Bo"))) }
    later = own_request(bo, id)
    expect late_call.send().contains("changed_elsewhere")
    expect own_request(bo, id) == later
  })
}

// ## On the way

test "someone joins a car that's on its way, and may drop out until it leaves their town"
    with scenarios {
  play(() => {
    ann = joined("Ann")
    id = posted_with_times(ann)
    bo = seated(ann, "Bo", id, 0, 3)
    wait_until("17:30")
    cy = waiting("Cy", id, 2, 3)
    expect price(bo, id) == (2275, 2275) and price(cy, id) == (516, 775)
    ann.send(Server.driving.accept(request_from(ann, id, "Cy")))
    expect price(bo, id) == (2016, 2275) and ann.send(Server.trips.get(id)).driver_share == 2019
    expect cy.send(Server.news.latest()).map(item => item.id.event) == [:accepted]

    left = "The car has already left Lisbon."
    expect drop_out(bo, id) fails e and e.message == left
    expect ann.send(Server.driving.turn_away(request_from(ann, id, "Bo"))) fails e
      and e.message == left
    expect ann.send(Server.driving.cancel(id)) fails e
      and e.message == "This trip has already left."
    expect change_plan(ann, id, plan => { plan.departs += 24h }) fails e
      and e.message == "This trip has already left."

    if each(true, false) {
      wait_until("18:39")
      drop_out(cy, id)
      expect price(bo, id) == (2275, 2275)
    } else {
      wait_until("18:40")
      expect drop_out(cy, id) fails e and e.message == "The car has already left Coimbra."
      expect price(cy, id).0 == 516
    }
  })
}

test "once the last stretch begins, only someone who has seen the trip is told of its towns"
    with scenarios {
  play(() => {
    (id, cy) = (posted_with_times(joined("Ann")), joined("Cy"))
    wait_until("18:40")
    expect cy.send(Server.trips.get(id)) fails e and e.kind is :not_found
    expect cy.send(Server.riding.ask(id, Seen.of(timed_plan()), leg(2, 3))) fails e
      and e.message == "The car has already left Coimbra."

    var guess = timed_plan()
    guess.stretches[1].to = "Leiria"
    expect cy.send(Server.riding.ask(id, Seen.of(guess), leg(2, 3))) fails e
      and e.message == "That trip isn't on the board any more."
  })
}

test "of three who are accepted at once on the way, one gets the last seat" with scenarios {
  play(() => {
    ann = joined("Ann")
    id = posted_with_times(ann)
    _ = seated(ann, "Bo", id, 0, 3)
    wait_until("17:30")
    requests = ["Cy", "Di", "Ed"].map(name => {
      _ = waiting(name, id, 2, 3)
      request_from(ann, id, name)
    })

    simulate(only: [], () => {
      replies = tasks.map_index(3, i => ann.post_call(Server.driving.accept(requests[i])))
      expect replies.count(reply => reply.status() == 200) == 1
    })

    expect ann.send(Server.trips.get(id)).loads.map(load => Int(load.passengers)) == [1, 1, 2]
  })
}

// ## Through the page

test "a passenger gets a quote, asks, is accepted, and drops out" with scenarios, test_tabs {
  play(() => {
    ann = joined("Ann")
    id = posted(ann)
    _ = seated(ann, "Cy", id, 1, 2)
    tab = joined("Bo").open_tab("/trips/{id}")
    expect tab.texts(css(".price dd")) == ["€19.41", "€22.75"]
    tab.type("Get in at", "Santarém")
    expect tab.texts(css(".price dd")) == ["€14.41", "€17.75"]
    expect tab.texts(css(".own .fare")) == ["€6.66 each, with you", "€7.75 each, with you"]
    expect tab.count(css(".seat.wanted")) == 2
    tab.click("Ask to ride")
    expect tab.is_visible("Waiting for an answer") and tab.is_visible("Santarém → Porto")

    driver = ann.open_tab("/trips/{id}")
    expect driver.texts(css(".requests .amount")) == ["€14.41"]
    driver.click("Accept Bo")
    expect becomes_true(15s, () => tab.is_visible("You have a seat"))
    expect tab.texts(css(".price dd")) == ["€14.41", "€17.75"]

    tab.click("Drop out")
    tab.click("Yes, drop out")
    expect tab.is_visible("You've withdrawn, and have nothing to pay.")
    expect becomes_true(15s, () => driver.texts(css(".passengers .amount")) == ["€10.00"])
  })
}

test "a driver who accepts from an old screen is told that the seat has gone"
    with scenarios, test_tabs {
  play(() => {
    ann = joined("Ann")
    id = posted(ann, seats: 1)
    (_, cy) = (waiting("Bo", id, 0, 2), waiting("Cy", id, 1, 3))
    (laptop, phone) = (ann.open_tab("/trips/{id}"), ann.open_tab("/trips/{id}", browser: "phone"))

    // The phone would hide its button as soon as it heard, so it goes first, and is overtaken.
    phone.set_network(:late_request(2s))
    phone.click("Accept Cy")
    laptop.click("Accept Bo")
    expect becomes_true(
      10s,
      () => phone.is_visible("There's no seat left from Santarém to Coimbra."),
    )
    expect laptop.is_visible("No seat left") and not laptop.is_visible("Accept Cy")
    expect cy.open_tab("/trips/{id}").has_text(css(".panel"), "The car has filled up")
  })
}

test "a passenger is told when they're declined or removed" with scenarios, test_tabs {
  play(() => {
    ann = joined("Ann")
    id = posted(ann)
    (bo, cy) = (waiting("Bo", id, 0, 2), seated(ann, "Cy", id, 1, 3))
    driver = ann.open_tab("/trips/{id}")
    driver.click("Decline Bo")
    driver.click("Remove Cy")
    driver.click("Take it back")
    expect driver.is_visible("Nobody has a seat.")
    expect bo.open_tab("/trips/{id}").is_visible("Ann declined your request.")
    expect cy.open_tab("/trips/{id}").is_visible("Ann has taken back your seat.")
  })
}

test "a full stretch can't be asked for, but the ones around it can" with scenarios, test_tabs {
  play(() => {
    ann = joined("Ann")
    id = posted(ann, seats: 1)
    _ = seated(ann, "Cy", id, 1, 2)
    tab = joined("Bo").open_tab("/trips/{id}?from=7&to=2")
    expect tab.is_disabled("Ask to ride")
    tab.type("Get out at", "Santarém")
    expect tab.texts(css(".price dd")) == ["€5.00", "€5.00"]
    tab.type("Get in at", "Coimbra")
    tab.click("Ask to ride")
    expect tab.texts(css(".own-leg")) == ["Coimbra → Porto"]
  })
}

test "a request is made once, whatever the network does" with scenarios, test_tabs {
  play(() => {
    tab = joined("Bo").open_tab("/trips/{posted(joined("Ann"))}")
    tab.set_network(each(:lost_request(1), :lost_reply(1), :repeat(5s)))
    tab.click("Ask to ride")
    wait(45s)
    expect tab.is_visible("Waiting for an answer") and not tab.screen().contains("already asked")
  })
}

fn choices(tab: BrowserTab) -> List<Text> { tab.texts(css("select option")) }

test "a request lapses as the car leaves its town, and they ask again from the next"
    with scenarios, test_tabs {
  play(() => {
    ann = joined("Ann")
    id = posted_with_times(ann)
    (_, di) = (seated(ann, "Bo", id, 0, 3), waiting("Di", id, 1, 3))
    wait_until("17:19")
    driver = ann.open_tab("/trips/{id}")
    wait_until("17:20")
    driver.click("Accept Di")
    expect driver.is_visible("The car has already left Santarém.")
    expect driver.is_visible("not answered") and not driver.is_visible("Decline Di")
    expect price(di, id) == (0, 0) and di.send(Server.news.latest()).is_empty()

    tab = di.open_tab("/trips/{id}?from=1&to=3")
    expect tab.is_visible("Not answered in time, so you have nothing to pay.")
    expect tab.is_visible("The car has already left Santarém.") and tab.is_disabled("Ask to ride")
    tab.type("Get in at", "Coimbra")
    expect choices(tab) == ["Coimbra", "Porto"] and tab.count(css(".seat.wanted")) == 1
    expect tab.texts(css(".price dd")) == ["€5.16", "€7.75"]
    tab.click("Ask to ride")
    expect becomes_true(15s, () => driver.is_visible("Accept Di"))
    driver.click("Accept Di")
    expect driver.texts(css(".passengers .amount")) == ["€20.16", "€5.16"]
  })
}

// Bo rides from Santarém to Porto.
table Hour     | time: Str | may_drop_out: Bool | is_final: Bool | free: Int | heading: Str {
  before       | "16:29"   | true               | false          | 3         | "Friday"
  leaving      | "16:30"   | true               | false          | 2         | "On the way"
  aboard       | "17:20"   | false              | false          | 1         | "On the way"
  last_stretch | "18:40"   | false              | true           | 0         | "On the way"
  arrived      | "19:55"   | false              | true           | 0         | "Left on"
}

test "at each hour, the screens offer just what's still allowed" with scenarios, test_tabs {
  set_time_limit(2m)
  play(() => {
    ann = joined("Ann")
    id = posted_with_times(ann)
    bo = seated(ann, "Bo", id, 1, 3)
    for hour in Hour.all {
      wait_until(hour.time)
      (driver, tab) = (ann.open_tab("/trips/{id}"), bo.open_tab("/trips/{id}"))
      expect driver.is_visible("Remove Bo") == hour.may_drop_out
      expect driver.is_visible("Bo has paid") == hour.is_final
      for button in ["Edit trip", "Cancel trip"] {
        expect driver.is_visible(button) == (hour is :before)
      }

      expect tab.is_visible("Drop out") == hour.may_drop_out
      expect tab.texts(css(".price dt")).join(", ")
        == if hour.is_final { "Your final share" } else { "Your share now, At most" }
      expect tab.texts(css(".price dd"))[0] == "€17.75"
      expect tab.is_visible("Get in at 5:20 PM, and out at 7:55 PM.")
      expect tab.count(css(".free")) == hour.free
      expect tab.texts(css(".when"))[0].starts_with(hour.heading)
      for opened in [driver, tab] { opened.close() }
    }
  })
}
