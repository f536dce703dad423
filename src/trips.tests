// Each figure here was worked out by hand, from stretches that cost 10.01, 20.00 and 15.50.
import test_tabs { BrowserTab, css, open_tab }
import server/scenarios { TestClient, becomes_true, move_clock, wait }
import ../share/rides { Phase }
import ./board
import ./driving
import ./helpers {
  ask_for, drop_out, join_by_form, joined, my_trips, ninety_trips, own_request, posted,
  posted_with_times, price, request_from, seated, trip_rows, wait_until, waiting,
}
import ./main { play }
import ./sample_trips { friday, lisbon_to_porto, timed_plan }

fn shares(tab: BrowserTab) -> List<Text> { tab.texts(css(".shares td.amount")) }

test "the driver sees each stretch's sum, and shares that add up" with scenarios, test_tabs {
  play(() => {
    ann = joined("Ann")
    id = posted(ann)
    _ = (waiting("Di", id, 0, 3), seated(ann, "Bo", id, 0, 2), seated(ann, "Cy", id, 1, 2))
    tab = ann.open_tab("/trips/{id}")
    expect tab.texts(css(".when")) == ["Friday, Mar 5, 2027 at 4:30 PM"]
    expect tab.texts(css(".facts")) == ["Your car · 2 passenger seats · €45.51 in all"]
    expect tab.texts(css(".town strong")) == ["Lisbon", "Santarém", "Coimbra", "Porto"]
    expect tab.texts(css(".town small")) == ["Pick up Bo", "Pick up Cy", "Drop off Bo and Cy", ""]
    expect tab.texts(css(".free")) == ["1 seat free", "Full", "2 seats free"]
    expect tab.count(css(".seat.taken")) == 3 and tab.count(css(".seat")) == 9
    expect tab.texts(css(".costs"))
      == ["€7.01 fuel + €3.00 tolls", "€12.00 fuel + €8.00 tolls", "€15.50 fuel"]
    expect tab.texts(css(".fare")) == ["€5.00 each", "€6.66 each", "€15.50 for the driver"]
    expect tab.texts(css(".working"))
      == ["€10.01 ÷ 2, driver adds €0.01", "€20.00 ÷ 3, driver adds €0.02"]

    expect tab.texts(css(".shares td")).chunks(4).map(row => row.join(" | ")) == [
      "Ann (driver) | Lisbon → Porto | €45.51 | €27.19",
      "Bo | Lisbon → Coimbra | €15.00 | €11.66",
      "Cy | Santarém → Coimbra | €10.00 | €6.66",
    ]
    expect tab.texts(css(".total strong")) == ["€45.51"]
  })
}

test "a passenger sees who else is aboard, and a stranger only how many" with scenarios, test_tabs {
  play(() => {
    ann = joined("Ann")
    id = posted(ann)
    (_, bo, _) =
      (waiting("Dinis", id, 0, 3), seated(ann, "Bo", id, 0, 2), seated(ann, "Cyril", id, 1, 2))
    inside = bo.open_tab("/trips/{id}")
    expect shares(inside) == ["€27.19", "€11.66", "€6.66"]
    expect inside.texts(css(".own-stop .town strong")) == ["Lisbon", "Santarém", "Coimbra"]
    expect inside.is_visible("Cyril") and not inside.received_text().contains("Dinis")

    outside = joined("Mal").open_tab("/trips/{id}")
    expect outside.texts(css(".free")) == ["1 seat free", "Full", "2 seats free"]
    expect shares(outside).is_empty() and not outside.received_text().contains("Cyril")
  })
}

test "after the trip, the driver ticks off each share, and only its passenger is shown that"
    with scenarios, test_tabs {
  play(() => {
    ann = joined("Ann")
    id = posted(ann)
    (di, bo, cy) =
      (waiting("Di", id, 0, 3), seated(ann, "Bo", id, 0, 2), seated(ann, "Cy", id, 1, 2))
    bo_has_paid = Server.driving.set_paid(id, own_request(bo, id).id, true)
    expect ann.send(bo_has_paid) fails e and e.message == "Nothing is owed until the trip has left."
    wait(24h * 5)
    expect bo.send(bo_has_paid) fails e and e.kind is :forbidden
    expect ann.send(Server.driving.set_paid(id, own_request(di, id).id, true)) fails e
      and e.message.contains("owe nothing")
    expect di.open_tab("/trips/{id}")
      .is_visible("You didn't have a seat, so there's nothing to pay.")

    tab = bo.open_tab("/trips/{id}")
    expect tab.texts(css(".price dd")) == ["€11.66"] and not tab.is_visible("Drop out")
    driver = ann.open_tab("/trips/{id}")
    driver.click("Bo has paid")
    driver.reload()
    expect driver.is_checked("Bo has paid") and not driver.is_checked("Cy has paid")
    expect becomes_true(15s, () => tab.is_visible("Ann has marked it as paid."))
    expect my_trips(bo, :past) == ["Lisbon → Coimbra | 4:30 PM | Ann | Settled | — | €11.66"]
    expect cy.send(Server.trips.get(id)).riders.map(it => it.is_paid) == [none, some(false)]
  })
}

test "a full car's heading doesn't call its seats spare" with scenarios, test_tabs {
  play(() => {
    ann = joined("Ann")
    id = posted(ann)
    for name in ["Bo", "Cy"] { _ = seated(ann, name, id, 0, 3) }
    expect ann.open_tab("/trips/{id}").texts(css(".facts"))
      == ["Your car · 2 passenger seats · €45.51 in all"]
  })
}

test "a canceled trip's route picks nobody up, and has no seat free" with scenarios, test_tabs {
  play(() => {
    ann = joined("Ann")
    id = posted(ann)
    _ = seated(ann, "Bo", id, 0, 3)
    ann.send(Server.driving.cancel(id))
    route = copy ann.open_tab("/trips/{id}").texts(css(".route"))[0]
    for words in ["Pick up", "Drop off", "free"] { expect not route.contains(words) }
  })
}

test "a screen only offers a seat that can be had, and only names a stop that's made"
    with scenarios, test_tabs {
  set_time_limit(2m)
  play(() => {
    ann = joined("Ann")
    id = posted(ann, seats: 1)
    (cy, bo) = (waiting("Cy", id, 0, 3), seated(ann, "Bo", id, 0, 2))
    phase = each(Phase.all)
    if phase is :canceled { ann.send(Server.driving.cancel(id)) }
    if phase is :left { wait(24h * 5) }
    for (reader, is_aboard) in [(ann, true), (bo, true), (cy, false)] {
      tab = reader.open_tab("/trips/{id}")
      words = tab.screen().lower_ascii()
      expect words.contains("free") == (phase is :upcoming)
      on_offer = tab.count(css("[data-tip=Free], .seat.wanted"))
      expect on_offer == if phase is :upcoming { 1 } else { 0 }
      expect not words.contains("spare")
      for stop in ["pick up bo", "drop off bo"] {
        expect words.contains(stop) == (is_aboard and phase is not :canceled)
      }
    }
  })
}

// The driver's share, and each rider's share and most, as both queries send them.
fn figures(reader: TestClient, id: Str, period: Period) -> (Int, List<(Int, Int)>) {
  trip = reader.send(Server.trips.get(id))
  expect reader.send(Server.trips.mine(period, "")).trips.has(trip)
  (trip.driver_share, trip.riders.map(rider => (rider.share, rider.at_most)))
}

test "nothing is sent to pay for a canceled trip" with scenarios {
  play(() => {
    ann = joined("Ann")
    id = posted(ann)
    (bo, cy) = (seated(ann, "Bo", id, 0, 2), waiting("Cy", id, 1, 2))
    expect figures(ann, id, :upcoming) == (3051, [(1500, 1500), (666, 1000)])
    ann.send(Server.driving.cancel(id))
    expect figures(ann, id, :upcoming) == (0, [(0, 0), (0, 0)])
    wait(24h * 5)
    for asker in [bo, cy] { expect figures(asker, id, :past) == (0, [(0, 0)]) }
  })
}

test "nothing is sent to pay for a request that the trip left unanswered" with scenarios {
  play(() => {
    ann = joined("Ann")
    id = posted(ann)
    (_, cy) = (seated(ann, "Bo", id, 0, 2), waiting("Cy", id, 1, 2))
    wait(24h * 5)
    expect figures(ann, id, :past) == (3051, [(1500, 1500), (0, 0)])
    expect figures(cy, id, :past) == (3051, [(0, 0)])
  })
}

test "someone's own trips say where each stands, before it leaves and after"
    with scenarios, test_tabs {
  play(() => {
    (ann, bo) = (joined("Ann"), joined("Bo"))
    (driven, ridden, unanswered, canceled, _unrelated) =
      (posted(bo), posted(ann), posted(ann), posted(ann), posted(ann))
    (_, cy, _) =
      (waiting("Ed", driven, 0, 1), seated(bo, "Cy", driven, 0, 2), seated(bo, "Di", driven, 1, 2))
    for id in [copy ridden, unanswered, copy canceled] { ask_for(bo, id, 1, 3) }
    ann.send(Server.driving.accept(request_from(ann, ridden, "Bo")))
    _ = seated(ann, "Flo", ridden, 1, 2)
    ann.send(Server.driving.cancel(canceled))

    tab = bo.open_tab("/mine")
    expect trip_rows(tab) == [
      "Lisbon → Porto | 4:30 PM | You | 1 to answer | €45.51 | €27.19",
      "Santarém → Porto | 4:30 PM, from Lisbon | Ann | You have a seat | €17.75 | €14.41",
      "Santarém → Porto | 4:30 PM, from Lisbon | Ann | Waiting for an answer | €17.75 | €17.75",
      "Lisbon → Porto | 4:30 PM | Ann | Canceled | — | —",
    ]
    expect tab.texts(css("td:nth-child(2)"))[1] == "Friday, Mar 5, 2027 at 4:30 PM, from Lisbon"
    tab.click("Past")
    expect trip_rows(tab).is_empty()
    tab.close()

    wait(24h * 5)
    bo.send(Server.driving.set_paid(driven, own_request(cy, driven).id, true))
    expect bo.send(Server.trips.mine(:upcoming, "")).trips.is_empty()
    expect my_trips(bo, :past) == [
      "Lisbon → Porto | 4:30 PM | Ann | Canceled | — | —",
      "Lisbon → Porto | 4:30 PM | Ann | Not answered | — | —",
      "Santarém → Porto | 4:30 PM, from Lisbon | Ann | To pay | — | €14.41",
      "Lisbon → Porto | 4:30 PM | You | €6.66 to collect | — | €27.19",
    ]
  })
}

// The links on each page of My trips, from this one to the last.
fn pages_of_links(tab: BrowserTab) -> List<List<Text>> {
  var pages = List<List<Text>>()
  loop {
    pages.push(List.filled_by(tab.count(css(".row-link")), i => {
      tab.attribute(css("tr:nth-child({i + 1}) .row-link"), "href") else panic("it's a link")
    }))

    if not tab.is_visible("Next page") { return pages }
    tab.click("Next page")
  }
}

test "My trips reaches each of someone's trips once, even if all leave at the same time"
    with scenarios, test_tabs {
  set_time_limit(5m)
  play(() => {
    ann = joined("Ann")
    (anns, bos) = ninety_trips(ann, joined("Bo"), joined("Cy"))
    period = each(Period.all)
    if period is :past { wait(24h * 5) }
    pages = pages_of_links(ann.open_tab("/mine?period={period.name}"))
    expect pages.map(page => Int(page.size)) == [25, 25, 25, 15]
    expect pages.flat_map(page => page).sorted() == (anns + bos).map(id => "/trips/{id}").sorted()
  })
}

test "a visitor with a trip's link is welcomed, and sees the trip once they've joined"
    with scenarios, test_tabs {
  play(() => {
    tab = open_tab("/trips/{posted(joined("Ann"))}")
    expect tab.texts(css(".each")) == ["€6 each", "€3 each", "€5 each"]
    expect not tab.screen().contains("Santarém")
    join_by_form(tab, "bo")
    expect tab.is_visible("Ride with Ann")
  })
}

// ## On the way

test "a passenger's trip is coming up, at their pickup time, until its last town's time"
    with scenarios, test_tabs {
  play(() => {
    ann = joined("Ann")
    id = posted_with_times(ann)
    (bo, cy) = (seated(ann, "Bo", id, 0, 3), seated(ann, "Cy", id, 2, 3))
    wait_until("18:39")
    expect my_trips(bo) == ["Lisbon → Porto | 4:30 PM | Ann | You have a seat | €22.75 | €20.16"]
    expect my_trips(ann) == ["Lisbon → Porto | 4:30 PM | You | 2 passengers | €45.51 | €20.19"]

    to_pay: List<Text> = ["Coimbra → Porto | 6:40 PM | Ann | To pay | — | €5.16"]
    wait_until("19:54")
    expect my_trips(cy) == to_pay and my_trips(cy, :past).is_empty()
    wait_until("19:55")
    expect my_trips(cy).is_empty() and my_trips(cy, :past) == to_pay
    expect my_trips(ann, :past)
      == ["Lisbon → Porto | 4:30 PM | You | €25.32 to collect | — | €20.19"]
  })
}

test "a request is ordered by its pickup time, and by the departure once it lapses"
    with scenarios, test_tabs {
  play(() => {
    ann = joined("Ann")
    di = waiting("Di", posted_with_times(ann), 2, 3)
    own_plan = plans.Plan { ..timed_plan(), departs: friday("18:00") }
    _ = di.send(Server.driving.post(own_plan))
    own = "Lisbon → Porto | 6:00 PM | You | 0 passengers | €45.51 | €45.51"
    wait_until("18:39")
    expect my_trips(di)
      == [own, "Coimbra → Porto | 6:40 PM | Ann | Waiting for an answer | €7.75 | €7.75"]
    wait_until("18:40")
    expect my_trips(di) == ["Lisbon → Porto | 4:30 PM | Ann | Not answered | — | —", own]
    wait(24h)
    expect my_trips(di, :past).map(row => Text(row.split('|').list()[1].trim()))
      == ["6:00 PM", "4:30 PM"]
  })
}

test "the longest trip is coming up for all of its eleven days" with scenarios {
  play(() => {
    ann = joined("Ann")
    stretches =
      List.filled_by(11, id => plans.Stretch { id, to: "Town {id}", fuel: 1, minutes: 1440 })
    _ = ann.send(Server.driving.post(plans.Plan { ..lisbon_to_porto(), stretches }))
    wait(friday("16:29") + 24h * 11 - Clock.now())
    for period in Period.all {
      expect ann.send(Server.trips.mine(period, "")).trips.size == 1
      wait(1m)
    }
  })
}

test "My trips reaches each request once, even if they lapse between its pages" with scenarios {
  set_time_limit(2m)
  play(() => {
    (ann, di) = (joined("Ann"), joined("Di"))
    ids = List.filled_by(30, _ => posted_with_times(ann))
    for id in ids { ask_for(di, id, 1, 3) }
    wait_until("17:19")
    first = di.send(Server.trips.mine(:upcoming, ""))
    wait_until("17:20")
    second = di.send(Server.trips.mine(:upcoming, first.next else ""))
    expect (first.trips + second.trips).map(trip => Text(trip.id)) == ids and second.next is none
  })
}

test "a final share is collected on the way, and stays as it is if the clock is set back"
    with scenarios, test_tabs {
  set_time_limit(2m)
  play(() => {
    ann = joined("Ann")
    id = posted_with_times(ann)
    bo = seated(ann, "Bo", id, 0, 2)
    wait_until("17:19")
    expect ann.send(Server.driving.set_paid(id, own_request(bo, id).id, true)) fails e
      and e.message == "Their share isn't final until the car leaves Santarém."
    wait_until("17:20")
    expect my_trips(bo) == ["Lisbon → Coimbra | 4:30 PM | Ann | To pay | — | €15.00"]
    expect my_trips(ann) == ["Lisbon → Porto | 4:30 PM | You | €15.00 to collect | €45.51 | €30.51"]
    driver = ann.open_tab("/trips/{id}")
    driver.click("Bo has paid")
    expect driver.texts(css(".shares td.muted")) == ["€45.51", "—"]
    driver.close()

    move_clock(-20m)
    expect Clock.now() < friday("17:01")
    cy = joined("Cy")
    expect ask_for(cy, id, 1, 3) fails e and e.message == "The car has already left Santarém."
    ask_for(cy, id, 2, 3)
    ann.send(Server.driving.accept(request_from(ann, id, "Cy")))
    expect price(cy, id).0 == 775 and price(bo, id).0 == 1500
    expect ann.send(Server.trips.get(id)).driver_share == 2276

    cy_has_paid = Server.driving.set_paid(id, own_request(cy, id).id, true)
    wait_until("18:39")
    expect ann.send(cy_has_paid) fails e and e.message.contains("until the car leaves Coimbra")
    wait(1m)
    ann.send(cy_has_paid)
  })
}

test "a trip with no minutes is over as it leaves, even for someone who gets in later"
    with scenarios, test_tabs {
  play(() => {
    ann = joined("Ann")
    id = posted(ann)
    cy = seated(ann, "Cy", id, 2, 3)
    wait_until("16:30")
    expect cy.send(Server.board.search(board.Search {})).listings.is_empty()
    expect my_trips(cy).is_empty()
    expect my_trips(cy, :past)
      == ["Coimbra → Porto | 4:30 PM, from Lisbon | Ann | To pay | — | €7.75"]
    expect drop_out(cy, id) fails e and e.message == "This trip has already left."
    ann.send(Server.driving.set_paid(id, own_request(cy, id).id, true))
  })
}
