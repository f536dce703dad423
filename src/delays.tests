// A driver who is running late. As planned, the towns are at 16:30, 17:20, 18:40 and 19:55.
import calls { Edit, Seen }
import tasks
import test_tabs { BrowserTab, css }
import server/scenarios { TestClient, becomes_true, checkpoint, kill, move_clock, start, wait }
import ../share/plans { Delay, Plan, Stretch }
import ./board { Search }
import ./driving
import ./helpers {
  ask_for, change_plan, disable, drop_out, enable, joined, mails_to, my_trips, on_board,
  own_request, posted_with_times, price, report, request_from, route_times, seated, signed_in,
  unread, wait_until, waiting,
}
import ./main { play }
import ./news
import ./riding
import ./sample_trips { friday, leg, lisbon_to_porto, timed_plan }
import ./trips { Period }

// Each town's time, as in "16:30 17:20 18:40 19:55".
fn times(reader: TestClient, id: Str) -> Text {
  plan = copy reader.send(Server.trips.get(id)).plan
  List.filled_by(4, stop => Text("{plan.time_at(stop)}"[11..16])).join(" ")
}

test "people are answered, drop out and pay by the new times" with scenarios, test_tabs {
  play(() => {
    ann = joined("Ann")
    id = posted_with_times(ann)
    (cy, di) = (seated(ann, "Cy", id, 2, 3), waiting("Di", id, 2, 3))
    wait_until("18:00")
    report(ann, id, 2, 25)

    wait_until("18:50")
    searcher = cy.open_tab("/?from=Coimbra")
    expect searcher.texts(css(".listing .time > *")) == ["7:05 PM", "Fri, Mar 5", "to 8:20 PM"]
    searcher.close()
    ann.send(Server.driving.accept(request_from(ann, id, "Di")))
    expect price(cy, id).0 == 516 and price(di, id).0 == 516

    wait_until("19:04")
    drop_out(di, id)
    cy_has_paid = Server.driving.set_paid(id, own_request(cy, id).id, true)
    expect ann.send(cy_has_paid) fails e and e.message.contains("until the car leaves Coimbra")
    wait_until("19:05")
    expect drop_out(cy, id) fails e and e.message == "The car has already left Coimbra."
    ann.send(cy_has_paid)

    settled: List<Text> = ["Coimbra → Porto | 7:05 PM | Ann | Settled | — | €7.75"]
    wait_until("20:19")
    expect my_trips(cy) == settled and my_trips(cy, :past).is_empty()
    wait_until("20:20")
    expect my_trips(cy).is_empty() and my_trips(cy, :past) == settled
  })
}

test "a delay reorders the board and refuses the old times, but isn't posted again"
    with scenarios, test_tabs {
  play(() => {
    (ann, di) = (joined("Ann"), joined("Di"))
    id = posted_with_times(ann)
    stretches: List<Stretch> = [Stretch { id: 1, to: "Porto", fuel: 15 }]
    _ = joined("Ed")
      .send(Server.driving.post(Plan { start: "Coimbra", stretches, departs: friday("18:50") }))
    wait_until("17:00")
    expect on_board(di, from: "Coimbra").map(it => Text(it.driver)) == ["Ann", "Ed"]
    old_times = Seen.of(di.send(Server.trips.get(id)).plan)

    report(ann, id, 2, 25)
    expect di.send(Server.riding.ask(id, old_times, leg(2, 3))) fails e
      and e.message == "The driver has changed this trip. Check it, and ask again."
    ask_for(di, id, 2, 3)
    expect on_board(di, from: "Coimbra").map(it => Text(it.driver)) == ["Ed", "Ann"]

    for (link, minutes) in [
      ("Post it again", ["50", "80", "75"]),
      ("Post the way back", ["75", "80", "50"]),
    ] {
      tab = ann.open_tab("/trips/{id}")
      tab.click(link)
      for i, planned in minutes { expect tab.value("Minutes to stop {i + 1}") == planned }
      tab.type("Leaves", "2027-03-07T09:00")
      tab.click("Post this trip")
      expect tab.texts(css(".town .time")).last() == "12:25 PM"
    }
  })
}

test "a delay can't be posted, or edited in" with scenarios {
  play(() => {
    ann = joined("Ann")
    late = Plan { ..timed_plan(), delays: [Delay { stop: 1, minutes: 5 }] }
    id = ann.send(Server.driving.post(late))
    expect ann.send(Server.driving.update(id, Edit.of(timed_plan(), late))) == timed_plan()
    expect times(ann, id) == "16:30 17:20 18:40 19:55"
  })
}

test "a town can be late until its time, and after that its stretch stays shut" with scenarios {
  play(() => {
    ann = joined("Ann")
    id = posted_with_times(ann)
    wait_until("17:19")
    report(ann, id, 1, 1)
    wait_until("17:21")
    expect report(ann, id, 1, 30) fails e and e.message == "The car has already left Santarém."
    expect report(ann, id, 4, 30) fails e and e.message == "This trip doesn't go that far."
    wait_until("19:55")
    report(ann, id, 3, 1)
    wait_until("19:57")
    expect report(ann, id, 3, 1) fails e and e.message.contains("is on the way")
    expect times(ann, id) == "16:30 17:21 18:41 19:57"
  })
}

test "a delay isn't edited away or canceled, even if the clock is set back" with scenarios {
  play(() => {
    ann = joined("Ann")
    id = posted_with_times(ann)
    wait_until("17:00")
    report(ann, id, 2, 25)
    move_clock(-2h)
    expect Clock.now() < friday("16:30")
    left = "This trip has already left."
    expect change_plan(ann, id, plan => { plan.delays = [] }) fails e and e.message == left
    expect ann.send(Server.driving.cancel(id)) fails e and e.message == left
    expect times(ann, id) == "16:30 17:20 19:05 20:20"
  })
}

test "a delay on a closed trip moves its times, and brings nobody back" with scenarios {
  play(() => {
    ann = joined("Ann")
    id = posted_with_times(ann)
    (bo, cy) = (seated(ann, "Bo", id, 0, 3), seated(ann, "Cy", id, 2, 3))
    wait_until("17:00")
    disable("Ann")
    report(enable("Ann"), id, 2, 25)
    expect times(bo, id) == "16:30 17:20 19:05 20:20"
    expect own_request(cy, id).status is :stranded and on_board(cy, from: "Coimbra").is_empty()
  })
}

test "a delay that's entered on three devices at once counts once" with scenarios {
  play(() => {
    ann = joined("Ann")
    id = posted_with_times(ann)
    wait_until("17:00")
    reporting =
      Server.driving.report_delay(id, Seen.of(timed_plan()), Delay { stop: 2, minutes: 25 })
    simulate(only: [], () => {
      replies = tasks.map_index(3, _ => ann.post_call(reporting))
      expect replies.map(reply => Int(reply.status())).sorted() == [200, 400, 400]
      for reply in replies {
        expect reply.status() == 200 or reply.text_at("message").contains("times have changed")
      }
    })

    expect times(ann, id) == "16:30 17:20 19:05 20:20"
  })
}

test "the longest trip is coming up until its latest arrival" with scenarios {
  play(() => {
    ann = joined("Ann")
    stretches = List.filled_by(11, id => Stretch { id, to: "Town {id}", fuel: 1, minutes: 1440 })
    id = ann.send(Server.driving.post(Plan { ..lisbon_to_porto(), stretches }))
    wait_until("17:00")
    report(ann, id, 11, 240)
    wait(friday("20:29") + 24h * 11 - Clock.now())
    for period in Period.all {
      expect ann.send(Server.trips.mine(period, "")).trips.size == 1
      wait(1m)
    }
  })
}

test "the board's later pages miss no trip that's delayed meanwhile" with scenarios {
  play(() => {
    ann = joined("Ann")
    ids = List.filled_by(22, _ => posted_with_times(ann))
    wait_until("17:00")
    cursor = ann.send(Server.board.search(Search {})).next else ""
    report(ann, ids[20], 1, 10)
    report(ann, ids[0], 1, 20)
    expect ann.send(Server.board.search(Search { cursor })).listings.map(it => Text(it.id))
      == [ids[21], ids[20], ids[0]]
  })
}

// ## News

const late_mail = "Your driver is running late.  https://app.example/news"

fn news_of_delays(reader: TestClient) -> Int {
  unread(reader).count(it => it == "Ann is running late")
}

test "a delay is news just to those who still get in or out at a town that moved" with scenarios {
  play(() => {
    ann = joined("Ann")
    id = posted_with_times(ann)
    (asking, lapsed) = (waiting("di", id, 2, 3), waiting("ed", id, 0, 3))
    (aboard, out_sooner) = (seated(ann, "bo", id, 0, 3), seated(ann, "cy", id, 1, 2))
    (dropped_out, declined) = (waiting("flo", id, 2, 3), waiting("gus", id, 2, 3))
    drop_out(dropped_out, id)
    ann.send(Server.driving.turn_away(request_from(ann, id, "gus")))
    wait_until("17:00")
    report(ann, id, 3, 5)
    expect [aboard, asking].map(news_of_delays) == [1, 1]
    expect [out_sooner, lapsed, dropped_out, declined, ann].map(news_of_delays) == [0, 0, 0, 0, 0]
  })
}

test "a delay is mailed again once the last was read, whatever other news is unread"
    with scenarios {
  play(() => {
    ann = joined("Ann")
    id = posted_with_times(ann)
    cy = seated(ann, "cy", id, 2, 3)
    wait_until("17:00")
    since = checkpoint()
    for _ in 0..2 { report(ann, id, 1, 10) }
    expect mails_to("cy", since) == [late_mail]
    expect unread(cy) == ["Ann is running late", "Ann gave you a seat"]

    cy.send(Server.news.mark_read([cy.send(Server.news.latest())[0].id]))
    report(ann, id, 2, 10)
    expect mails_to("cy", since) == [late_mail, late_mail]
    ann.send(Server.driving.turn_away(request_from(ann, id, "cy")))
    expect unread(cy) == ["Ann took back your seat", "Ann is running late"]
  })
}

// ## Through the page

fn type_delay(tab: BrowserTab, town: Str, minutes: Str) {
  if not tab.is_visible("Late at") { tab.click("Running late") }
  tab.type("Late at", town)
  tab.type("Minutes", minutes)
}

fn send_delay(tab: BrowserTab, town: Str, minutes: Str) {
  type_delay(tab, town, minutes)
  tab.click("Send")
}

// The town's new time, and its time so far.
fn preview(tab: BrowserTab) -> List<Text> { tab.texts(css("dialog dd")) }

fn late_notes(tab: BrowserTab) -> List<Text> {
  List.filled_by(4, i => tab.texts(css(".route > li:nth-child({i + 1}) .badge")).join(""))
}

test "a driver sees the new time and sends it, and those whom it concerns are told"
    with scenarios, test_tabs {
  play(() => {
    ann = joined("Ann")
    id = posted_with_times(ann)
    (bo, cy, di) =
      (seated(ann, "bo", id, 0, 1), seated(ann, "cy", id, 1, 2), waiting("di", id, 2, 3))
    wait(friday("17:00") - 24h - Clock.now())
    change_plan(ann, id, plan => { plan.note = "No pets." })
    wait_until("17:00")
    (tab, since) = (ann.open_tab("/trips/{id}"), checkpoint())
    type_delay(tab, "Coimbra", "25")
    expect tab.texts(css("dialog option")) == ["Santarém", "Coimbra", "Porto"]
    expect preview(tab) == ["7:05 PM", "6:40 PM"] and times(ann, id) == "16:30 17:20 18:40 19:55"
    tab.click("Send")
    expect not tab.is_visible("Late at")

    for name in ["cy", "di"] { expect mails_to(name, since) == [late_mail] }
    expect mails_to("bo", since).is_empty()
    expect [bo, cy, di].map(news_of_delays) == [0, 1, 1]
    passenger = cy.open_tab("/news")
    expect passenger.texts(css(".news a"))
      == ["Ann is running late", "Ann changed the trip", "Ann gave you a seat"]
    passenger.click("Ann is running late")
    expect passenger.is_visible("Get in at 5:20 PM, and out at 7:05 PM.")
    expect becomes_true(5s, () => unread(cy).is_empty())
    for screen in [tab, passenger] {
      expect route_times(screen) == ["4:30 PM", "5:20 PM", "7:05 PM", "8:20 PM"]
      expect late_notes(screen) == ["", "", "25 min late", "25 min late"]
    }
  })
}

test "delays add up to 240 minutes, and a mistake is refused beside the minutes"
    with scenarios, test_tabs {
  set_time_limit(2m)
  play(() => {
    ann = joined("Ann")
    id = posted_with_times(ann)
    cy = seated(ann, "cy", id, 2, 3)
    wait_until("17:00")
    (tab, since) = (ann.open_tab("/trips/{id}"), checkpoint())
    send_delay(tab, "Santarém", "10")
    wait_until("17:10")
    send_delay(tab, "Coimbra", "20")
    expect route_times(tab) == ["4:30 PM", "5:30 PM", "7:10 PM", "8:25 PM"]
    expect late_notes(tab) == ["", "10 min late", "30 min late", "30 min late"]
    expect news_of_delays(cy) == 1 and mails_to("cy", since) == [late_mail]

    for (typed, refusal) in [
      ("0", "Enter a whole number from 1 to 240."),
      ("1.5", "Enter a whole number."),
      ("", "This is required."),
      ("241", "Enter a whole number from 1 to 240."),
      ("211", "That would be 241 minutes late at Porto, and the most is 240."),
    ] {
      send_delay(tab, "Santarém", typed)
      expect tab.texts(css(".field-error")) == [refusal] and preview(tab) == ["—", "5:30 PM"]
      expect tab.attribute("Minutes", "aria-invalid") == "true"
    }

    type_delay(tab, "Santarém", "210")
    expect preview(tab) == ["9:00 PM", "5:30 PM"]
    tab.click("Send")
    expect route_times(tab) == ["4:30 PM", "9:00 PM", "10:40 PM", "11:55 PM"]
  })
}

test "a delay on the last stretch counts once, whatever the network does"
    with scenarios, test_tabs {
  set_time_limit(2m)
  play(() => {
    ann = joined("Ann")
    id = posted_with_times(ann)
    bo = seated(ann, "Bo", id, 0, 3)
    wait_until("19:30")
    driver = ann.open_tab("/trips/{id}")
    type_delay(driver, "Porto", "15")
    expect driver.texts(css("dialog option")) == ["Porto"]
    driver.set_network(each(:lost_reply(1), :lost_request(1), :repeat(5s)))
    driver.click("Send")
    wait(45s)
    expect late_notes(driver) == ["", "", "", "15 min late"] and not driver.is_visible("Late at")
    driver.close()

    kill()
    start([])
    expect news_of_delays(bo) == 1
    wait_until("20:09")
    tab = bo.open_tab("/trips/{id}")
    expect tab.is_visible("Get in at 4:30 PM, and out at 8:10 PM.")
    expect tab.texts(css(".price > div > *")) == ["Your final share", "€22.75"]
    expect tab.texts(css(".when"))[0].starts_with("On the way")
  })
}

type Obstacle = not_left | no_minutes | canceled | passenger | admin

test "only the driver of a trip with minutes that's on the way is offered a delay, or given one"
    with scenarios, test_tabs {
  set_time_limit(2m)
  play(() => {
    (ann, obstacle) = (joined("Ann"), each(Obstacle.all))
    plan = if obstacle is :no_minutes { lisbon_to_porto() } else { timed_plan() }
    id = ann.send(Server.driving.post(plan))
    bo = seated(ann, "Bo", id, 0, 3)
    if obstacle is :canceled { ann.send(Server.driving.cancel(id)) }
    wait_until(if obstacle is :not_left { "16:29" } else { "17:00" })
    caller = match obstacle {
      :passenger => copy bo
      :admin => signed_in("admin")
      else => copy ann
    }

    tab = caller.open_tab("/trips/{id}")
    expect tab.is_visible("Lisbon → Porto") and not tab.is_visible("Running late")
    refusal = if obstacle is :passenger | :admin {
      "Only the driver can do that."
    } else {
      "You can only report a delay while a trip with minutes is on the way."
    }

    reporting = Server.driving.report_delay(id, Seen.of(plan), Delay { stop: 3, minutes: 15 })
    expect caller.send(reporting) fails e and e.message == refusal
    expect ann.send(Server.trips.get(id)).plan == plan and news_of_delays(bo) == 0
  })
}

test "a form that was left open moves no other town, and no time that it didn't show"
    with scenarios, test_tabs {
  set_time_limit(2m)
  play(() => {
    ann = joined("Ann")
    id = posted_with_times(ann)
    wait_until("17:19")
    tab = ann.open_tab("/trips/{id}")
    tab.click("Running late")
    tab.type("Minutes", "25")
    wait_until("17:20")
    _ = waiting("Di", id, 2, 3)
    expect becomes_true(15s, () => tab.screen().contains("Di"))
    tab.click("Send")
    expect tab.is_visible("The car has already left Santarém.")

    tab.type("Late at", "Coimbra")
    report(ann, id, 2, 25)
    expect becomes_true(15s, () => preview(tab) == ["7:30 PM", "7:05 PM"])
    tab.click("Send")
    expect times(ann, id) == "16:30 17:20 19:05 20:20"
    tab.click("Send")
    expect times(ann, id) == "16:30 17:20 19:30 20:45"
  })
}

test "a driver who sends the form after the last town's time is told why nothing moved"
    with scenarios, test_tabs {
  play(() => {
    ann = joined("Ann")
    id = posted_with_times(ann)
    wait_until("19:54")
    tab = ann.open_tab("/trips/{id}")
    type_delay(tab, "Porto", "15")
    wait_until("19:55")
    tab.click("Send")
    expect tab.is_visible("You can only report a delay while a trip with minutes is on the way.")
    expect not tab.is_visible("Running late") and times(ann, id) == "16:30 17:20 18:40 19:55"
  })
}

test "the button comes to a screen that has been open since before departure"
    with scenarios, test_tabs {
  play(() => {
    ann = joined("Ann")
    id = posted_with_times(ann)
    wait_until("16:29")
    tab = ann.open_tab("/trips/{id}")
    wait_until("16:30")
    expect becomes_true(60s, () => tab.is_visible("Running late"))
  })
}
