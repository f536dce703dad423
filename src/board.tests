import test_tabs { css, open_blank_tab, role }
import server/scenarios { wait }
import ./account { joined, sign_in_by_form, signed_in }
import ./driving { posted }
import ./main { play }
import ./people { disable_as_before, invited }
import ./riding { ask_for, drop_out, seated, waiting }
import ./trip { leg, lisbon_to_porto }

fn found_leg(stops: [Text], from: Str, to: Str) -> Leg? {
  matching_leg(stops, folded(from), folded(to))
}

test "a search finds the part of a trip between two towns, in that direction" {
  stops: List<Text> = ["Lisbon", "Santarém", "Porto de Mós", "Santarém", "Porto"]
  expect found_leg(stops, "", "") == leg(0, 4)
  expect found_leg(stops, " LIS", "santarem") == leg(0, 1)
  expect found_leg(stops, "Santarém", "Porto") == leg(3, 4)
  expect found_leg(stops, "mos", "") == leg(2, 4)
  expect found_leg(stops, "Porto", each("Lisbon", "", "Faro")) is none
}

test "the board has each trip once, soonest first, until it leaves" with scenarios {
  play(() => {
    (ann, plan) = (joined("Ann"), lisbon_to_porto())
    ids = List.filled_by(22, i => {
      ann.send(Server.driving.post(Plan { ..plan, departs: plan.departs - 1h * i }))
    })

    first = ann.send(Server.board.search(Search {}))
    second = ann.send(Server.board.search(Search { cursor: first.next else "" }))
    expect (first.listings + second.listings).map(it => Text(it.id)) == ids.reversed()
    wait(24h * 5)
    expect ann.send(Server.board.search(Search { since: Moment.epoch() })).listings.is_empty()
    expect ann.send(Server.board.search(Search { cursor: first.next else "" })).listings.is_empty()
    expect ann.send(Server.board.towns("")).is_empty()
  })
}

test "the board prices the part that was searched for, and opens the trip at it"
    with scenarios, test_tabs {
  play(() => {
    ann = joined("Ann")
    _ = seated(ann, "Cy", posted(ann), 1, 2)
    tab = joined("Bo").open_tab("/")
    expect tab.texts(css(".quote > *")) == ["€19.41", "at most €22.75", "1 seat free"]
    tab.type("From", "coim")
    tab.click(role(:option, "Coimbra"))
    expect tab.texts(css(".quote > *")) == ["€7.75", "at most €7.75", "2 seats free"]
    expect tab.texts(css(".stops .on")) == ["Coimbra", "Porto"]
    tab.click("Coimbra → Porto")
    expect tab.texts(css(".price dd")) == ["€7.75", "€7.75"]
  })
}

test "a trip that's full for one stretch is still offered for the others"
    with scenarios, test_tabs {
  play(() => {
    ann = joined("Ann")
    cy = seated(ann, "Cy", posted(ann, seats: 1), 1, 2)
    tab = joined("Bo").open_tab("/")
    expect tab.texts(css(".quote > *")) == ["Seats for part of the way"]
    tab.visit("/?from=Santarem&to=Coimbra")
    expect tab.texts(css(".quote > *")) == ["Full"]
    expect cy.open_tab("/").texts(css(".quote > *")) == ["You have a seat"]
    expect ann.open_tab("/").texts(css(".quote > *")) == ["You're driving"]
  })
}

test "a day begins at the reader's own midnight" with scenarios, test_tabs {
  play(() => {
    _ = posted(joined("Ann"))
    tab = open_blank_tab()
    tab.set_time_zone("Asia/Tokyo")
    tab.visit("/")
    sign_in_by_form(tab, "Ann", "a-password")
    tab.type("On or after", "2027-03-06")
    expect tab.texts(css(".listing .time > *")) == ["1:30 AM", "Sat, Mar 6"]
    tab.type("On or after", "2027-03-07")
    expect tab.is_visible("Nobody is driving that way yet.")
  })
}

test "a disabled driver's trips leave the board, and their passengers are warned"
    with scenarios, test_tabs {
  play(() => {
    ((ann, ann_id), admin) = (invited("ann"), signed_in("admin"))
    id = posted(ann)
    bo = seated(ann, "Bo", id, 0, 1)
    disable_as_before("ann")
    expect bo.send(Server.board.search(Search {})).listings.is_empty()
    expect bo.send(Server.board.towns("")).is_empty()
    expect waiting("Cy", id, 0, 1) fails e and e.kind is :not_found
    expect bo.open_tab("/trips/{id}").has_text(css(".alert"), "account has been disabled")
    admin.send(Server.people.set_disabled(ann_id, false))
    expect bo.send(Server.board.search(Search {})).listings.size == 1
  })
}

test "someone who dropped out can't ask again while the driver is disabled"
    with scenarios, test_tabs {
  play(() => {
    ((ann, ann_id), admin) = (invited("ann"), signed_in("admin"))
    id = posted(ann)
    bo = waiting("Bo", id, 0, 1)
    disable_as_before("ann")
    drop_out(bo, id)
    expect ask_for(bo, id, 0, 1) fails e and e.message == "That trip isn't on the board any more."
    tab = bo.open_tab("/trips/{id}")
    expect tab.is_visible("This trip isn't taking requests.") and not tab.is_visible("Ask to ride")
    expect tab.count(css(".seat.wanted")) == 0

    admin.send(Server.people.set_disabled(ann_id, false))
    tab.reload()
    tab.click("Ask to ride")
    expect tab.is_visible("Waiting for an answer")
  })
}
