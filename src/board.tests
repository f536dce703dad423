import test_tabs { BrowserTab, css, open_blank_tab, role }
import server/scenarios { TestClient, wait }
import ../share/plans { Stretch }
import ./driving
import ./helpers {
  ask_for, disable_as_before, drop_out, glance, invited, joined, own_request, posted,
  posted_with_times, seated, sign_in_by_form, signed_in, wait_until, waiting,
}
import ./main { play }
import ./people
import ./sample_trips { friday, leg, lisbon_to_porto, timed_plan }
import ./trips

// The trip leaves at 16:30, and each stretch takes an hour.
fn found_leg(stops: [Text], from: Str, to: Str, now: Str = "16:00", since: Moment? = none) -> Leg? {
  stretches =
    List.filled_by(stops.size - 1, id => Stretch { id, to: stops[id + 1], fuel: 1, minutes: 60 })
  trip = Trip {
    driver_id: "ann",
    plan: Plan { start: stops[0], stretches, departs: friday("16:30") },
  }

  sought = Sought { from: folded(from), to: folded(to), since }
  sought.leg_in(trip, trip.progress(friday(now)), true)
}

test "a search finds the part of a trip between two towns, in that direction" {
  stops: List<Text> = ["Lisbon", "Santarém", "Porto de Mós", "Santarém", "Porto"]
  expect found_leg(stops, "", "") == leg(0, 4)
  expect found_leg(stops, " LIS", "santarem") == leg(0, 1)
  expect found_leg(stops, "Santarém", "Porto") == leg(3, 4)
  expect found_leg(stops, "mos", "") == leg(2, 4)
  expect found_leg(stops, "Porto", each("Lisbon", "", "Faro")) is none
}

test "a search passes over a town that the car has left, or leaves too soon" {
  stops: List<Text> = ["Porto", "Leiria", "Porto de Mós", "Leiria", "Tomar", "Faro"]
  expect found_leg(stops, "", "", now: "17:30") == leg(2, 5)
  expect found_leg(stops, "Leiria", "Porto de Mós", now: "17:29") == leg(1, 2)
  expect found_leg(stops, each("Leiria", ""), "Porto de Mós", now: "17:30") is none
  expect found_leg(stops, "Leiria", "", now: "17:30") == leg(3, 5)
  expect found_leg(stops, "Porto", "", now: "16:30") is none
  expect found_leg(stops, "Leiria", "", since: friday("19:30")) == leg(3, 5)
  expect found_leg(stops, "", "", since: friday("16:31")) is none
}

test "the board has each trip once, soonest first, until it leaves" with scenarios {
  play(() => {
    (ann, plan) = (joined("Ann"), lisbon_to_porto())
    ids = List.filled_by(22, i => {
      ann.send(Server.driving.post(Plan { ..plan, departs: plan.departs - 1h * i }))
    })

    first = ann.send(Server.board.search(Search {}))
    second = ann.send(Server.board.search(Search { cursor: first.next else "" }))
    expect (first.listings + second.listings).map(it => Text(it.id)) == ids.reversed()
    wait(24h * 5)
    expect ann.send(Server.board.search(Search { since: Moment.epoch() })).listings.is_empty()
    expect ann.send(Server.board.search(Search { cursor: first.next else "" })).listings.is_empty()
    expect ann.send(Server.board.towns("")).is_empty()
  })
}

test "the board prices the part that was searched for, and opens the trip at it"
    with scenarios, test_tabs {
  play(() => {
    ann = joined("Ann")
    _ = seated(ann, "Cy", posted(ann), 1, 2)
    tab = joined("Bo").open_tab("/")
    expect tab.texts(css(".quote > *")) == ["€19.41", "at most €22.75", "1 seat free"]
    tab.type("From", "coim")
    tab.click(role(:option, "Coimbra"))
    expect tab.texts(css(".quote > *")) == ["€7.75", "at most €7.75", "2 seats free"]
    expect tab.texts(css(".stops .on")) == ["Coimbra", "Porto"]
    tab.click("Coimbra → Porto")
    expect tab.texts(css(".price dd")) == ["€7.75", "€7.75"]
  })
}

test "a trip that's full for one stretch is still offered for the others"
    with scenarios, test_tabs {
  play(() => {
    ann = joined("Ann")
    cy = seated(ann, "Cy", posted(ann, seats: 1), 1, 2)
    tab = joined("Bo").open_tab("/")
    expect tab.texts(css(".quote > *")) == ["Seats for part of the way"]
    tab.visit("/?from=Santarem&to=Coimbra")
    expect tab.texts(css(".quote > *")) == ["Full"]
    expect cy.open_tab("/").texts(css(".quote > *")) == ["You have a seat", "Santarém → Coimbra"]
    expect ann.open_tab("/").texts(css(".quote > *")) == ["You're driving"]
  })
}

test "a day begins at the reader's own midnight" with scenarios, test_tabs {
  play(() => {
    _ = posted(joined("Ann"))
    tab = open_blank_tab()
    tab.set_time_zone("Asia/Tokyo")
    tab.visit("/")
    sign_in_by_form(tab, "Ann", "a-password")
    tab.type("On or after", "2027-03-06")
    expect tab.texts(css(".listing .time > *")) == ["1:30 AM", "Sat, Mar 6"]
    tab.type("On or after", "2027-03-07")
    expect tab.is_visible("Nobody is driving that way yet.")
  })
}

test "a disabled driver's trips leave the board, and their passengers are warned"
    with scenarios, test_tabs {
  play(() => {
    ((ann, ann_id), admin) = (invited("ann"), signed_in("admin"))
    id = posted(ann)
    bo = seated(ann, "Bo", id, 0, 1)
    disable_as_before("ann")
    expect bo.send(Server.board.search(Search {})).listings.is_empty()
    expect bo.send(Server.board.towns("")).is_empty()
    expect waiting("Cy", id, 0, 1) fails e and e.kind is :not_found
    expect bo.open_tab("/trips/{id}").has_text(css(".alert"), "account has been disabled")
    admin.send(Server.people.set_disabled(ann_id, false))
    expect bo.send(Server.board.search(Search {})).listings.size == 1
  })
}

test "someone who dropped out can't ask again while the driver is disabled"
    with scenarios, test_tabs {
  play(() => {
    ((ann, ann_id), admin) = (invited("ann"), signed_in("admin"))
    id = posted(ann)
    bo = waiting("Bo", id, 0, 1)
    disable_as_before("ann")
    drop_out(bo, id)
    expect ask_for(bo, id, 0, 1) fails e and e.message == "That trip isn't on the board any more."
    tab = bo.open_tab("/trips/{id}")
    expect tab.is_visible("This trip isn't taking requests.") and not tab.is_visible("Ask to ride")
    expect tab.count(css(".seat.wanted")) == 0

    admin.send(Server.people.set_disabled(ann_id, false))
    tab.reload()
    tab.click("Ask to ride")
    expect tab.is_visible("Waiting for an answer")
  })
}

// ## On the way

// Each listing's part of the trip, and its times.
fn listed(reader: TestClient, address: Str) -> List<Text> {
  glance(reader, address, tab => List.filled_by(tab.count(css(".listing")), i => {
    card: Text = ".listing:nth-child({i + 1})"
    (tab.texts(css("{card} h2")) + tab.texts(css("{card} .time > *"))).join(" | ")
  }))
}

test "the board goes by the pickup time, until a trip's last stretch begins"
    with scenarios, test_tabs {
  set_time_limit(2m)
  play(() => {
    (_, cy) = (posted_with_times(joined("Ann")), joined("Cy"))
    stretches: List<Stretch> = [Stretch { id: 1, to: "Porto", fuel: 15 }]
    _ = joined("Ed")
      .send(Server.driving.post(Plan { start: "Coimbra", stretches, departs: friday("18:00") }))
    ed = "Coimbra → Porto | 6:00 PM | Fri, Mar 5"
    from_coimbra = "Coimbra → Porto | 6:40 PM | Fri, Mar 5 | to 7:55 PM"

    wait_until("16:00")
    expect listed(cy, "/?from=Coimbra") == [ed, from_coimbra]
    expect listed(cy, "/") == ["Lisbon → Porto | 4:30 PM | Fri, Mar 5 | to 7:55 PM", ed]
    wait_until("17:00")
    expect listed(cy, "/?from=Lisbon").is_empty()
    expect listed(cy, "/") == ["Santarém → Porto | 5:20 PM | Fri, Mar 5 | to 7:55 PM", ed]
    expect cy.send(Server.board.towns("")) == ["Santarém", "Coimbra", "Porto"]
    wait_until("17:20")
    expect listed(cy, "/") == [ed, from_coimbra]
    wait_until("18:40")
    expect listed(cy, "/").is_empty() and cy.send(Server.board.towns("")).is_empty()
  })
}

test "On or after goes by the day of the pickup" with scenarios, test_tabs {
  play(() => {
    ann = joined("Ann")
    _ = ann.send(Server.driving.post(Plan { ..timed_plan(), departs: friday("23:00") }))
    expect listed(ann, "/?from=Coimbra&day=2027-03-06")
      == ["Coimbra → Porto | 1:10 AM | Sat, Mar 6 | to 2:25 AM"]
    for from in ["Santarem", ""] {
      expect listed(ann, "/?from={from}&day=2027-03-06").is_empty()
    }

    expect listed(ann, "/?from=Santarem&day=2027-03-05")
      == ["Santarém → Porto | 11:50 PM | Fri, Mar 5 | to 2:25 AM on Sat, Mar 6"]
  })
}

test "a listing is priced again for someone whose request has lapsed" with scenarios, test_tabs {
  play(() => {
    di = waiting("Di", posted_with_times(joined("Ann")), 1, 3)
    wait_until("17:20")
    expect di.open_tab("/").texts(css(".quote > *")) == ["€7.75", "at most €7.75", "2 seats free"]
  })
}

test "pages reach each trip once, with ties, and while cars leave their towns" with scenarios {
  set_time_limit(2m)
  play(() => {
    ann = joined("Ann")
    timed = List.filled_by(25, _ => posted_with_times(ann))
    plain = List.filled_by(20, _ => {
      ann.send(Server.driving.post(Plan { ..lisbon_to_porto(), departs: friday("18:40") }))
    })

    wait_until("16:00")
    (from, pause) = (each("", "Coimbra"), each(0m, 45m))
    var ids = List<Text>(), cursor = each("", "not a cursor")
    loop {
      page = ann.send(Server.board.search(Search { from, cursor }))
      ids.extend(page.listings.map(listing => Text(listing.id)))
      cursor = page.next else break
      wait(pause)
    }

    expect ids == timed + plain
  })
}

test "marking a share as paid doesn't move a trip between pages, which would give that away"
    with scenarios {
  set_time_limit(2m)
  play(() => {
    (ann, di) = (joined("Ann"), joined("Di"))
    ids = List.filled_by(30, _ => posted_with_times(ann))
    for id in ids { ask_for(di, id, 1, 3) }
    payers = [("Bo", 0), ("Cy", 29)].map(((name, i)) => (i, seated(ann, name, ids[i], 0, 2)))
    searching =
      Server.board.search(Search { cursor: di.send(Server.board.search(Search {})).next else "" })
    listing = Server.trips.mine(:upcoming, di.send(Server.trips.mine(:upcoming, "")).next else "")

    wait_until("17:20")
    for (i, payer) in payers {
      ann.send(Server.driving.set_paid(ids[i], own_request(payer, ids[i]).id, true))
    }

    expect di.send(searching).listings.map(it => Text(it.id)) == ids[20..]
    expect di.send(listing).trips.map(it => Text(it.id)) == ids[25..]
  })
}

// ## The reader's own ride

fn quotes(tab: BrowserTab) -> List<Text> { tab.texts(css(".quote > *")) }

test "a listing says between which towns the reader has a seat, or is waiting, and when they get in"
    with scenarios, test_tabs {
  play(() => {
    ann = joined("Ann")
    id = posted_with_times(ann)
    (bo, cy) = (seated(ann, "Bo", id, 0, 1), seated(ann, "Cy", id, 2, 3))
    for (reader, own) in [
      (copy bo, ["You have a seat", "Lisbon → Santarém", "Pickup at 4:30 PM"]),
      (cy, ["You have a seat", "Coimbra → Porto", "Pickup at 6:40 PM"]),
      (
        waiting("Di", id, 1, 2),
        ["Waiting for an answer", "Santarém → Coimbra", "Pickup at 5:20 PM"],
      ),
    ] {
      expect listed(reader, "/") == ["Lisbon → Porto | 4:30 PM | Fri, Mar 5 | to 7:55 PM"]
      tab = reader.open_tab("/")
      expect quotes(tab).join(" | ") == own.join(" | ")
      tab.close()
    }

    wait_until("17:19")
    searcher = bo.open_tab("/?from=Coimbra&to=Porto")
    expect quotes(searcher) == ["You have a seat", "Lisbon → Santarém", "Pickup at 4:30 PM"]
    wait_until("17:20")
    searcher.reload()
    expect quotes(searcher) == ["You had a seat", "Lisbon → Santarém", "Pickup at 4:30 PM"]
  })
}

test "the reader's own time has its date if the listing has another, and needs minutes"
    with scenarios, test_tabs {
  play(() => {
    ann = joined("Ann")
    cy = seated(ann, "Cy", posted(ann), 2, 3)
    expect quotes(cy.open_tab("/")) == ["You have a seat", "Coimbra → Porto"]
    ask_for(
      cy,
      ann.send(Server.driving.post(Plan { ..timed_plan(), departs: friday("23:00") })),
      2,
      3,
    )
    expect quotes(cy.open_tab("/"))[2..]
      == ["Waiting for an answer", "Coimbra → Porto", "Pickup at 1:10 AM on Sat, Mar 6"]
  })
}

type Pickup = Int where 0 <= it <= 2

const towns_on_the_way: List<Text> = ["Lisbon", "Santarém", "Coimbra", "Porto"]
const pickup_times: List<Text> = ["4:30 PM", "5:20 PM", "6:40 PM"]

// Bo rides the stretches from `a` to `b`, and the car has left `left` towns.
test "whatever was searched for, a listing tells of just the reader's own ride, as it is now" (
  a: Pickup,
  b: Pickup,
  is_accepted: Bool,
  left: Pickup,
  searched: Pickup,
) with scenarios, test_tabs {
  set_time_limit(2m)
  play(() => {
    (ann, from, to) = (joined("Ann"), min(a, b), max(a, b) + 1)
    id = posted_with_times(ann)
    _ = seated(ann, "Cy", id, 0, 3)
    bo = if is_accepted { seated(ann, "Bo", id, from, to) } else { waiting("Bo", id, from, to) }
    wait_until(["16:29", "16:30", "17:20"][left])
    shown = quotes(bo.open_tab("/?from={towns_on_the_way[max(searched, left)]}"))
    if not is_accepted and from < left {
      expect shown.size == 3 and shown[2] == "1 seat free"
      return
    }

    seat = if to < left { "You had a seat" } else { "You have a seat" }
    expect shown == [
      if is_accepted { seat } else { "Waiting for an answer" },
      "{towns_on_the_way[from]} → {towns_on_the_way[to]}",
      "Pickup at {pickup_times[from]}",
    ]
  })
}

// ## A route that repeats

// Lisbon, Santarém, Lisbon, Santarém, with one seat.
fn shuttle() -> Plan {
  var plan = Plan { ..timed_plan(), seats: 1 }
  plan.stretches[1].to = "Lisbon"
  plan.stretches[2].to = "Santarém"
  plan
}

test "a search offers the pass that has a seat, and is ordered by it" with scenarios, test_tabs {
  play(() => {
    (ann, cy) = (joined("Ann"), joined("Cy"))
    id = ann.send(Server.driving.post(shuttle()))
    stretches: List<Stretch> = [Stretch { id: 1, to: "Santarém", fuel: 4 }]
    _ = joined("Ed")
      .send(Server.driving.post(Plan { start: "Lisbon", stretches, departs: friday("17:00") }))
    search = "/?from=Lisbon&to=Santarem"
    ed = "Lisbon → Santarém | 5:00 PM | Fri, Mar 5"
    first_pass = "Lisbon → Santarém | 4:30 PM | Fri, Mar 5 | to 5:20 PM"
    expect listed(cy, search) == [first_pass, ed] and quotes(cy.open_tab(search))[0] == "€5.00"

    bo = seated(ann, "Bo", id, 0, 1)
    expect listed(cy, search) == [ed, "Lisbon → Santarém | 6:40 PM | Fri, Mar 5 | to 7:55 PM"]
    tab = cy.open_tab(search)
    expect quotes(tab)[3..] == ["€7.75", "at most €7.75", "1 seat free"]
    tab.click(css(".listing:nth-child(2) a"))
    expect (tab.value("Get in at"), tab.value("Get out at")) == ("2", "3")
    expect tab.texts(css(".price dd")) == ["€7.75", "€7.75"]
    expect listed(bo, search) == [first_pass, ed] and listed(ann, search) == [first_pass, ed]
    expect quotes(bo.open_tab(search))[0] == "You have a seat"

    _ = seated(ann, "Di", id, 2, 3)
    expect listed(cy, search) == [first_pass, ed] and quotes(cy.open_tab(search))[0] == "Full"
  })
}

test "a trip whose seats change between pages goes by its new part" with scenarios {
  play(() => {
    (ann, cy) = (joined("Ann"), joined("Cy"))
    ids = List.filled_by(22, _ => ann.send(Server.driving.post(shuttle())))
    wanted = Search { from: "Lisbon", to: "Santarém" }
    cursor = cy.send(Server.board.search(wanted)).next else ""
    _ = (seated(ann, "Bo", ids[0], 0, 1), seated(ann, "Di", ids[20], 0, 1))
    later = cy.send(Server.board.search(Search { ..wanted, cursor }))
    expect later.listings.map(it => (Text(it.id), it.leg))
      == [(ids[21], leg(0, 1)), (ids[0], leg(2, 3)), (ids[20], leg(2, 3))]
  })
}

test "a longer part is offered if only it has a seat, but not to someone who is waiting"
    with scenarios {
  play(() => {
    (ann, cy) = (joined("Ann"), joined("Cy"))
    var plan = shuttle()
    plan.stretches.insert(2, Stretch { id: 4, to: "Sintra", fuel: 1, minutes: 30 })
    id = ann.send(Server.driving.post(plan))
    di = waiting("Di", id, 0, 1)
    _ = seated(ann, "Bo", id, 0, 1)
    searching = Server.board.search(Search { from: "Lisbon", to: "Santarém" })
    expect cy.send(searching).listings.map(it => it.leg) == [leg(2, 4)]
    expect di.send(searching).listings.map(it => it.leg) == [leg(0, 1)]
  })
}

test "a request that lapses between pages doesn't have its trip listed twice" with scenarios {
  play(() => {
    (ann, cy) = (joined("Ann"), joined("Cy"))
    var plan = shuttle()
    plan.stretches.insert(0, Stretch { id: 4, to: "Lisbon", fuel: 1, minutes: 30 })
    plan.start = "Sintra"
    ids = List.filled_by(21, _ => ann.send(Server.driving.post(plan)))
    ask_for(cy, ids[0], 0, 1)
    _ = seated(ann, "Bo", ids[0], 1, 2)
    wanted = Search { from: "Lisbon", to: "Santarém" }
    first = cy.send(Server.board.search(wanted))
    wait_until("16:30")
    second = cy.send(Server.board.search(Search { ..wanted, cursor: first.next else "" }))
    expect (first.listings + second.listings).map(it => Text(it.id)) == ids
    expect cy.send(Server.board.search(wanted)).listings.map(it => Text(it.id)) == ids[1..]
  })
}
