// Ann's stretches cost 10.01, 20.00 and 15.50, and she has two seats.
import calls { Seen }
import tasks
import test_tabs { css }
import server/scenarios { TestClient, checkpoint, kill, set_peer, start, wait }
import ../share/shown_trip { ShownTrip }
import ./board
import ./driving
import ./helpers {
  ask_for, disable, disable_as_before, enable, invited, joined, mails_to, my_trips, ninety_trips,
  on_board, own_request, posted, posted_with_times, price, request_from, seated, signed_in,
  texts_at, wait_until, waiting,
}
import ./main { play }
import ./news { News }
import ./people
import ./riding
import ./sample_trips { leg, lisbon_to_porto, timed_plan }
import ./trips

fn news_of(reader: TestClient) -> List<Text> { texts_at(reader, "/news", ".news a") }

const ann_is_disabled = "Ann's account was disabled, so the trip is canceled"
const cy_is_disabled = "Cy's account was disabled, so they won't be riding"

const drivers_mail =
  "Your driver's account was disabled, so the trip is canceled.  https://app.example/news"

const passengers_mail =
  "A passenger's account was disabled, so they won't be riding.  https://app.example/news"

test "disabling a driver cancels their trip, and tells those who were waiting or seated"
    with scenarios, test_tabs {
  play(() => {
    ann = joined("Ann")
    id = posted(ann)
    (bo, di, ed) = (seated(ann, "bo", id, 0, 3), waiting("di", id, 2, 3), waiting("ed", id, 0, 3))
    ann.send(Server.driving.turn_away(request_from(ann, id, "ed")))
    wait(30s)
    since = checkpoint()
    disable("Ann")
    for (name, told) in [("bo", copy bo), ("di", di)] {
      expect texts_at(told, "/mine", "td .badge") == ["Canceled"]
      expect news_of(told).first() == ann_is_disabled
      expect mails_to(name, since) == [drivers_mail]
    }

    expect news_of(ed) == ["Ann declined your request"] and mails_to("ed", since).is_empty()
    wait(24h * 5)
    expect bo.open_tab("/trips/{id}").is_visible("There's nothing to pay.")
  })
}

test "disabling a passenger frees their seat, and tells their driver" with scenarios, test_tabs {
  play(() => {
    ann = joined("ann")
    id = posted(ann)
    (bo, _) = (seated(ann, "Bo", id, 0, 3), seated(ann, "Cy", id, 0, 3))
    expect price(bo, id) == (1515, 2275) and ann.send(Server.trips.get(id)).driver_share == 1521
    wait(30s)
    since = checkpoint()
    disable("Cy")
    expect price(bo, id) == (2275, 2275)
    expect news_of(ann) == [cy_is_disabled, "Bo asked to ride"]
    expect mails_to("ann", since) == [passengers_mail]
    expect news_of(bo) == ["ann gave you a seat"]

    tab = ann.open_tab("/trips/{id}")
    expect tab.texts(css(".shares td.amount")) == ["€22.76", "€22.75"]
    expect tab.texts(css(".free")) == ["1 seat free", "1 seat free", "1 seat free"]
  })
}

test "a disabled passenger is only accepted once they're enabled and ask again" with scenarios {
  play(() => {
    ann = joined("Ann")
    id = posted(ann)
    _ = waiting("Cy", id, 0, 3)
    old_accept = Server.driving.accept(request_from(ann, id, "Cy"))
    disable("Cy")
    expect ann.send(old_accept) fails e and e.message == "They've withdrawn from this trip."

    cy = enable("Cy")
    expect own_request(cy, id).status is :withdrawn
    ask_for(cy, id, 0, 3)
    expect ann.send(old_accept) fails e and e.message.contains("changed their request")
    ann.send(Server.driving.accept(request_from(ann, id, "Cy")))
    expect own_request(cy, id).status is :accepted and price(cy, id) == (2275, 2275)
  })
}

test "someone whom an earlier release disabled can be declined, but not accepted"
    with scenarios, test_tabs {
  play(() => {
    ann = joined("Ann")
    id = posted(ann)
    _ = waiting("Cy", id, 0, 3)
    disable_as_before("Cy")
    tab = ann.open_tab("/trips/{id}")
    tab.click("Accept Cy")
    expect tab.is_visible("Their account has been disabled, so they can't be given a seat.")
    expect tab.is_visible("Nobody has a seat.")
    tab.click("Decline Cy")
    expect tab.is_visible("Nobody is waiting for an answer.")
  })
}

test "backing out of Disable changes nothing, and staff have no other way to change a trip"
    with scenarios, test_tabs {
  play(() => {
    (ann, admin) = (joined("Ann"), signed_in("admin"))
    id = posted(ann)
    _ = seated(ann, "Bo", id, 0, 3)
    (before, office) = (ann.send(Server.trips.get(id)), admin.open_tab("/people"))
    office.click("Disable Ann@example.com")
    expect office.is_visible(
      "Their upcoming trips will be canceled and their seats given up for good."
    )
    expect not office.received_text().contains("Lisbon")
    office.click("Keep them")

    expect admin.send(Server.driving.cancel(id)) fails e and e.kind is :forbidden
    removing = Server.driving.turn_away(request_from(ann, id, "Bo"))
    expect admin.send(removing) fails e and e.kind is :forbidden
    expect signed_in("Ann").send(Server.trips.get(id)) == before
  })
}

test "enabling a driver brings no trip back, but they may post another" with scenarios, test_tabs {
  play(() => {
    id = posted(joined("Ann"))
    office = signed_in("admin").open_tab("/people")
    office.click("Disable Ann@example.com")
    office.click("Yes, disable them")
    office.click("Enable Ann@example.com")
    expect not office.received_text().contains(id)

    ann = signed_in("Ann")
    expect ann.send(Server.trips.get(id)).phase is :canceled
    another = posted(ann)
    expect on_board(ann).map(it => Text(it.id)) == [another]
  })
}

test "a trip that has left or been canceled doesn't change, whoever is disabled" with scenarios {
  play(() => {
    ann = joined("Ann")
    id = posted(ann)
    (bo, has_left) = (seated(ann, "Bo", id, 0, 3), each(true, false))
    if has_left {
      wait(24h * 5)
      ann.send(Server.driving.set_paid(id, own_request(bo, id).id, true))
      expect price(bo, id).0 == 2275 and own_request(bo, id).is_paid == true
      expect ann.send(Server.trips.get(id)).driver_share == 2276
    } else {
      ann.send(Server.driving.cancel(id))
    }

    before = [ann, bo].map(reader => trip_and_news(reader, id))
    for name in ["Bo", "Ann"] { disable(name) }
    expect ["Ann", "Bo"].map(name => trip_and_news(enable(name), id)) == before
  })
}

fn trip_and_news(reader: TestClient, id: Str) -> (ShownTrip, List<News>) {
  (reader.send(Server.trips.get(id)), reader.send(Server.news.latest()))
}

test "one disabling cancels 60 trips and gives up 30 seats, for good" with scenarios {
  set_time_limit(5m)
  play(() => {
    (bo, cy) = (joined("Bo"), joined("Cy"))
    (anns, bos) = ninety_trips(joined("Ann"), bo, cy)
    disable("Ann")
    if each(false, true) {
      kill()
      start([])
    }

    ann = enable("Ann")
    for id in anns { expect ann.send(Server.trips.get(id)).phase is :canceled }
    for id in bos {
      expect own_request(ann, id).status is :withdrawn and own_request(cy, id).status is :accepted
    }

    expect on_board(cy).map(it => Text(it.id)) == bos
  })
}

test "the news of a disabling comes once, and from the disabled person" with scenarios {
  play(() => {
    ann = joined("ann")
    id = posted(ann)
    cy_id = copy own_request(waiting("Cy", id, 0, 3), id).id
    wait(30s)
    since = checkpoint()
    disable("Cy")
    first = ann.send(Server.news.latest())
    expect first.map(item => Text(item.id.actor_id)) == [cy_id]
    disable("Cy")
    expect ann.send(Server.news.latest()) == first and mails_to("ann", since) == [passengers_mail]
  })
}

test "a driver isn't mailed that someone won't be riding once they've asked again" with scenarios {
  play(() => {
    id = posted(joined("ann"))
    _ = waiting("Cy", id, 0, 3)
    wait(30s)
    set_peer("smtp", :down)
    disable("Cy")
    wait(20s)
    (cy, asks_again) = (enable("Cy"), each(false, true))
    if asks_again { ask_for(cy, id, 0, 3) }
    since = checkpoint()
    set_peer("smtp", :ok)
    wait(1h)
    expect mails_to("ann", since).has(passengers_mail) == not asks_again
  })
}

// How many upcoming trips they drive, wait for or have a seat on.
fn trips_counting_on(person: TestClient) -> Int {
  person.send(Server.trips.mine(:upcoming, "")).trips.count(trip => {
    trip.phase is :upcoming
      and (trip.part is :driver or trip.riders.any(it => it.is_me and it.status.is_open()))
  })
}

test "someone who posts, asks or is accepted just as they're disabled ends up in no trip"
    with scenarios {
  set_time_limit(2m)
  play(() => {
    (ann, admin) = (joined("Ann"), signed_in("admin"))
    (id, other_id) = (posted(ann), posted(ann))
    cy = waiting("Cy", id, 0, 3)
    racing = [
      admin.new_call(Server.people.set_disabled(own_request(cy, id).id, true)),
      ann.new_call(Server.driving.accept(request_from(ann, id, "Cy"))),
      cy.new_call(Server.riding.ask(other_id, Seen.of(lisbon_to_porto()), leg(0, 3))),
      cy.new_call(Server.driving.post(lisbon_to_porto())),
    ]

    simulate(only: [], () => {
      expect tasks.map_index(4, i => racing[i].send())[0].status() == 200
    })

    expect trips_counting_on(enable("Cy")) == 0
  })
}

test "a disabling is saved whole or not at all, even if the server crashes" with scenarios {
  set_time_limit(2m)
  play(() => {
    (id, admin) = (posted(joined("Ann")), signed_in("admin"))
    cy = waiting("Cy", id, 0, 3)
    _ = posted(cy)
    disabling = Server.people.set_disabled(own_request(cy, id).id, true)
    _ = simulate(() => admin.post_call(disabling))
    is_saved = admin.send(Server.people.list()).any(person => person.is_disabled)
    expect trips_counting_on(enable("Cy")) == if is_saved { 0 } else { 2 }
  })
}

// ## After departure

// At 17:00, Bo is aboard for the whole way, Cy has a seat from Coimbra, and Di is waiting to ride
// from Santarém to Coimbra. Returns the trip's id, and those three.
fn on_the_way(ann: TestClient) -> (Text, TestClient, TestClient, TestClient) {
  id = posted_with_times(ann)
  (bo, cy, di) = (seated(ann, "bo", id, 0, 3), seated(ann, "cy", id, 2, 3), waiting("di", id, 1, 2))
  wait_until("17:00")
  (id, bo, cy, di)
}

test "a driver who is disabled on the way keeps those aboard, and picks up nobody else"
    with scenarios, test_tabs {
  set_time_limit(2m)
  play(() => {
    (id, bo, cy, di) = on_the_way(joined("Ann"))
    since = checkpoint()
    for _ in 0..2 { disable("Ann") }
    for (name, told) in [("cy", copy cy), ("di", di)] {
      expect price(told, id) == (0, 0)
      expect my_trips(told) == ["Lisbon → Porto | 4:30 PM | Ann | No pickup | — | —"]
      expect news_of(told) == ["Ann's account was disabled, so you won't be picked up"]
      expect mails_to(name, since) == [
        "Your driver's account was disabled, so you won't be picked up.  https://app.example/news",
      ]
      expect texts_at(told, "/trips/{id}", ".panel p")
        == ["Ann's account was disabled. There's nothing to pay."]
    }

    expect own_request(bo, id).status is :accepted and price(bo, id) == (2275, 2275)
    expect news_of(bo) == ["Ann gave you a seat"] and mails_to("bo", since).is_empty()

    wait_until("17:05")
    ann = enable("Ann")
    expect on_board(ann).is_empty() and ann.send(Server.board.towns("")).is_empty()
    expect ask_for(cy, id, 2, 3) fails e and e.message == "This trip isn't taking requests."
    expect waiting("Ed", id, 2, 3) fails e and e.kind is :not_found
    expect texts_at(ann, "/trips/{id}", ".free").is_empty()
    expect texts_at(ann, "/trips/{id}", ".rider small")
      == ["Lisbon → Porto", "no pickup", "no pickup"]
    wait_until("18:40")
    ann.send(Server.driving.set_paid(id, own_request(bo, id).id, true))
  })
}

test "a passenger who is disabled on the way is withdrawn, unless they're aboard"
    with scenarios, test_tabs {
  play(() => {
    ann = joined("Ann")
    (id, _, _, _) = on_the_way(ann)
    for name in ["bo", "cy"] { disable(name) }
    expect ann.send(Server.trips.get(id)).riders.map(it => (it.status, it.share))
      == [(:accepted, 2275), (:withdrawn, 0), (:waiting, 666)]
    expect news_of(ann) == [
      "cy's account was disabled, so they won't be riding",
      "di asked to ride",
      "bo asked to ride",
    ]
  })
}

test "a request that has lapsed brings no news, whoever is disabled" with scenarios {
  play(() => {
    ann = joined("Ann")
    (id, _, _, _) = on_the_way(ann)
    wait_until("17:20")
    news_before = ann.send(Server.news.latest())
    for name in ["di", "Ann"] { disable(name) }
    back = enable("di")
    expect own_request(back, id).status is :waiting and back.send(Server.news.latest()).is_empty()
    expect enable("Ann").send(Server.news.latest()) == news_before
  })
}

test "nobody who asks or is accepted just as the driver is disabled on the way is left waiting"
    with scenarios {
  set_time_limit(2m)
  play(() => {
    (ann, ann_id) = invited("ann")
    (id, _, _, _) = on_the_way(ann)
    racing = [
      signed_in("admin").new_call(Server.people.set_disabled(ann_id, true)),
      ann.new_call(Server.driving.accept(request_from(ann, id, "di"))),
      joined("Ed").new_call(Server.riding.ask(id, Seen.of(timed_plan()), leg(1, 2))),
    ]

    simulate(only: [], () => {
      expect tasks.map_index(3, i => racing[i].send())[0].status() == 200
    })

    riders = copy enable("ann").send(Server.trips.get(id)).riders
    expect riders.filter(it => it.status.is_open()).map(it => Text(it.name)) == ["bo"]
  })
}
