// What a driver may still change once people have asked to ride.
import calls { Edit, Seen }
import test_tabs { css }
import server/scenarios
import ./driving
import ./helpers {
  change_plan, drop_out, joined, own_request, posted, posted_with_times, request_from, seated,
  waiting,
}
import ./main { play }
import ./riding
import ./sample_trips { friday, leg, lisbon_to_porto, set_minutes }

test "a driver can lower a cost or leave later, but can't go back on an offer" with scenarios {
  play(() => {
    ann = joined("Ann")
    id = posted(ann, seats: 3)
    bo = waiting("Bo", id, 0, 3)
    expect change_plan(ann, id, plan => { plan.stretches[1].tolls = 8.01 }) fails e
      and e.message == "Someone has asked to ride, so you can't raise the cost to Coimbra."
    expect change_plan(ann, id, plan => { plan.departs -= 1h }) fails e
      and e.message.contains("leave earlier")
    expect change_plan(ann, id, plan => { plan.start = "Faro" }) fails e
      and e.message.contains("change the towns")

    _ = (seated(ann, "Cy", id, 0, 2), seated(ann, "Di", id, 1, 3))
    expect change_plan(ann, id, plan => { plan.seats = 1 }) fails e
      and e.message == "You've already accepted more passengers than that."
    change_plan(ann, id, plan => {
      plan.seats = 2
      plan.departs += 1h
      plan.stretches[1].tolls = 0
    })

    expect own_request(bo, id).at_most == 500 + 600 + 775
  })
}

test "minutes can be added for a passenger, but then not emptied, or cut to an earlier time"
    with scenarios, test_tabs {
  play(() => {
    ann = joined("Ann")
    id = posted(ann)
    cy = seated(ann, "Cy", id, 2, 3)
    expect cy.open_tab("/trips/{id}").screen().contains("ask Ann when to be ready")
    change_plan(ann, id, plan => set_minutes(edit plan, [50, 80, 75]))
    expect cy.open_tab("/news").is_visible("Ann changed the trip")

    editor = ann.open_tab("/trips/{id}/edit")
    for stop in 1..=3 { editor.type("Minutes to stop {stop}", "") }
    editor.click("Save")
    expect editor.is_visible("Someone has asked to ride, so you can't empty the minutes.")
    expect change_plan(ann, id, plan => set_minutes(edit plan, [50, 70, 75])) fails e
      and e.message == "Someone has asked to ride, so you can't make the time at Coimbra earlier."
    change_plan(ann, id, plan => {
      plan.departs = friday("16:40")
      set_minutes(edit plan, [50, 70, 75])
    })

    tab = cy.open_tab("/trips/{id}")
    expect tab.is_visible("Get in at 6:40 PM, and out at 7:55 PM.")
    expect not tab.screen().contains("when to be ready")

    drop_out(cy, id)
    editor.close()
    change_plan(ann, id, plan => { plan = lisbon_to_porto() })
  })
}

test "nobody asks at a price that has changed since they saw it" with scenarios {
  play(() => {
    ann = joined("Ann")
    id = posted(ann)
    change_plan(ann, id, plan => { plan.stretches[0].fuel = 70 })
    asking = Server.riding.ask(id, Seen.of(lisbon_to_porto()), leg(0, 1))
    expect joined("Bo").send(asking) fails e and e.message.contains("driver has changed this trip")
  })
}

test "only the driver edits or cancels a trip" with scenarios {
  play(() => {
    ann = joined("Ann")
    id = posted(ann)
    bo = seated(ann, "Bo", id, 0, 3)
    change = Edit.of(lisbon_to_porto(), lisbon_to_porto(seats: 8))
    expect bo.send(Server.driving.update(id, change)) fails e and e.kind is :forbidden
    expect bo.send(Server.driving.cancel(id)) fails e and e.kind is :forbidden
  })
}

test "the towns can change again once everyone has dropped out" with scenarios, test_tabs {
  play(() => {
    ann = joined("Ann")
    id = posted(ann)
    (bo, tab) = (seated(ann, "Bo", id, 2, 3), ann.open_tab("/trips/{id}"))
    tab.click("Edit trip")
    tab.click("Remove stop 3")
    tab.click("Save")
    expect tab.is_visible("Someone has asked to ride, so you can't change the towns.")
    drop_out(bo, id)
    tab.click("Save")
    expect tab.texts(css("h1")) == ["Lisbon → Coimbra"]

    // Bo's old request was for a stretch that's gone.
    expect bo.open_tab("/trips/{id}").texts(css(".price dd")) == ["€15.00", "€15.00"]
  })
}

test "a canceled trip leaves the board, and costs its passengers nothing"
    with scenarios, test_tabs {
  play(() => {
    ann = joined("Ann")
    id = posted(ann)
    (bo, _) = (seated(ann, "Bo", id, 0, 3), waiting("Cy", id, 0, 1))
    driver = ann.open_tab("/trips/{id}")
    driver.click("Cancel trip")
    driver.click("Yes, cancel it")

    canceled = "This trip has been canceled."
    expect ann.send(Server.driving.accept(request_from(ann, id, "Cy"))) fails e
      and e.message == canceled
    expect change_plan(ann, id, plan => { plan.seats = 3 }) fails e and e.message == canceled
    tab = bo.open_tab("/trips/{id}")
    expect tab.is_visible("There's nothing to pay.") and tab.count(css(".amount")) == 0
    expect tab.count(css(".costs")) == 3 and tab.texts(css(".fare")) == []
    tab.click("Find a ride")
    expect tab.is_visible("Nobody is driving that way yet.")
  })
}

test "what's typed stays with its own trip's form, until it's discarded" with scenarios, test_tabs {
  play(() => {
    ann = joined("Ann")
    (id, other_id) = (posted_with_times(ann), posted_with_times(ann))
    tab = ann.open_tab("/trips/{id}")
    tab.click("Edit trip")
    tab.type("Fuel to stop 1", "1.11")
    tab.visit("/trips/{other_id}/edit")
    expect tab.value("Fuel to stop 1") == "7.01"
    tab.back()
    expect tab.value("Fuel to stop 1") == "1.11"
    tab.click("Discard changes")
    expect tab.has_text(css(".facts"), "€45.51 in all")
    tab.click("Edit trip")
    expect tab.value("Fuel to stop 1") == "7.01"
  })
}
