// What a second press does, after the replies to the first were lost.
import test_tabs { BrowserTab, css }
import server/scenarios { TestClient, becomes_true, checkpoint, wait }
import ./driving
import ./helpers {
  ask_for, change_plan, drop_out, enable, invited, joined, mails_to, own_request, posted,
  posted_with_times, request_from, seated, signed_in, wait_until,
}
import ./main { play }
import ./news
import ./people { Person }
import ./trips

// The server saves what `press` sends, but the page gives up on hearing so.
fn losing_replies(tab: BrowserTab, call: Str, press: fn()) {
  tab.set_network(:lost_reply(100), only: call)
  press()
  wait(45s)
  tab.set_network(:ok)
}

// A hidden tab doesn't follow the server, which makes hours quick to test.
fn leave_open(tab: BrowserTab, time: Duration) {
  tab.hide()
  wait(time)
  tab.show()
  wait(5s)
}

fn confirm(tab: BrowserTab, button: Str, answer: Str) {
  tab.click(button)
  tab.click(answer)
}

test "someone who was declined, or dropped out, asks again with one press"
    with scenarios, test_tabs {
  play(() => {
    (ann, bo) = (joined("Ann"), joined("Bo"))
    id = posted_with_times(ann)
    tab = bo.open_tab("/trips/{id}")
    losing_replies(tab, "riding/ask", () => tab.click("Ask to ride"))
    expect tab.is_visible("Waiting for an answer")
    if each(true, false) {
      ann.send(Server.driving.turn_away(request_from(ann, id, "Bo")))
    } else {
      confirm(tab, "Drop out", "Yes, drop out")
    }

    ann.send(Server.news.mark_read(ann.send(Server.news.latest()).map(item => item.id)))
    expect becomes_true(15s, () => tab.is_visible("Ask to ride"))
    leave_open(tab, 3h)
    tab.click("Ask to ride")
    expect tab.is_visible("Waiting for an answer") and own_request(bo, id).status is :waiting
    expect ann.send(Server.news.latest()).map(it => (it.id.event, it.is_read)) == [(:asked, false)]
  })
}

test "a press before the screen has shown the first request makes no second one"
    with scenarios, test_tabs {
  play(() => {
    (ann, bo) = (joined("ann"), joined("Bo"))
    (id, since) = (posted_with_times(ann), checkpoint())
    tab = bo.open_tab("/trips/{id}")
    tab.set_network(:lost_reply(1000), only: id)
    tab.click("Ask to ride")
    wait(50s)
    first = own_request(bo, id)
    expect tab.is_visible("This may or may not have been saved. Please check.")
    tab.click("Ask to ride")
    tab.set_network(:ok)
    expect becomes_true(60s, () => tab.is_visible("Waiting for an answer"))
    expect tab.screen().contains("saved only once")
    expect own_request(bo, id) == first and mails_to("ann", since).size == 1
  })
}

test "someone who has been enabled since is disabled again with one press"
    with scenarios, test_tabs {
  play(() => {
    _ = invited("ann")
    tab = signed_in("admin").open_tab("/people")
    losing_replies(tab, "people/set_disabled", () => {
      confirm(tab, "Disable ann@example.com", "Yes, disable them")
    })

    expect tab.is_visible("Enable ann@example.com")
    ann = enable("ann")
    id = posted(ann)
    leave_open(tab, 1h)
    confirm(tab, "Disable ann@example.com", "Yes, disable them")
    expect ann.send(Server.trips.get(id)) fails e and e.kind is :signed_out
    expect enable("ann").send(Server.trips.get(id)).phase is :canceled
  })
}

// ## Every button whose effect can come to an end

type Screen = passenger | driver | edit_trip | people

table Button | screen: Screen | call: Str             | label: Str                  | answer: Str? {
  ask        | :passenger     | "riding/ask"          | "Ask to ride"               | none
  drop_out   | :passenger     | "riding/withdraw"     | "Drop out"                  | "Yes, drop out"
  accept     | :driver        | "driving/accept"      | "Accept Bo"                 | none
  decline    | :driver        | "driving/turn_away"   | "Decline Bo"                | none
  remove     | :driver        | "driving/turn_away"   | "Remove Bo"                 | "Take it back"
  paid       | :driver        | "driving/set_paid"    | "Bo has paid"               | none
  save       | :edit_trip     | "driving/update"      | "Save"                      | none
  disable    | :people        | "people/set_disabled" | "Disable cy@example.com"    | "Yes, disable them"
  enable     | :people        | "people/set_disabled" | "Enable cy@example.com"     | none
  promote    | :people        | "people/set_role"     | "Make cy@example.com staff" | none
  invite     | :people        | "people/invite"       | "Invite"                    | none
  delete     | :people        | "people/withdraw"     | "Delete di@example.com"     | none
}

// Ann drives the trip `id`, and Bo has a seat in it. Cy is a member, and Di has no account.
data Scene { ann: TestClient, bo: TestClient, admin: TestClient, id: Text, cy_id: Text }

fn Scene.person(self, name: Str) -> Person? {
  @admin.send(Server.people.list()).first_where(it => it.name == name)
}

// From other sessions, ends whatever the button did, so that it's on offer again.
fn Scene.undo(self, button: Button) {
  match button {
    :ask | :drop_out | :accept | :decline | :remove => {
      if own_request(@bo, @id).status.is_open() { drop_out(@bo, @id) }
      if button is not :ask { ask_for(@bo, @id, 0, 3) }
      if button is :remove {
        @ann.send(Server.driving.accept(request_from(@ann, @id, "Bo")))
      }
    }
    :paid => @ann.send(Server.driving.set_paid(@id, own_request(@bo, @id).id, false))
    :save => change_plan(@ann, @id, plan => { plan.note = "" })
    :disable | :enable => @admin.send(Server.people.set_disabled(@cy_id, button is :enable))
    :promote => @admin.send(Server.people.set_role(@cy_id, :member))
    :invite => if @person("di") is some(di) { @admin.send(Server.people.withdraw(di.id)) }
    :delete => @admin.send(Server.people.invite("di", "di@example.com", :member))
  }
}

fn Scene.is_done(self, button: Button) -> Bool {
  ride = own_request(@bo, @id)
  match button {
    :ask => ride.status is :waiting
    :drop_out => ride.status is :withdrawn
    :accept => ride.status is :accepted
    :decline => ride.status is :declined
    :remove => ride.status is :removed
    :paid => ride.is_paid == true
    :save => @ann.send(Server.driving.plan_of(@id)).note == "No pets"
    :disable | :enable => @person("cy")?.is_disabled == (button is :disable)
    :promote => @person("cy")?.role == :staff
    :invite | :delete => (@person("di") is none) == (button is :delete)
  }
}

fn Scene.open(self, screen: Screen) -> BrowserTab {
  match screen {
    :passenger => @bo.open_tab("/trips/{@id}")
    :driver => @ann.open_tab("/trips/{@id}")
    :edit_trip => @ann.open_tab("/trips/{@id}/edit")
    :people => @admin.open_tab("/people")
  }
}

fn press(tab: BrowserTab, button: Button) {
  if button is :save {
    if tab.is_visible("Edit trip") { tab.click("Edit trip") }
    tab.type("Note for passengers", "No pets")
  } else if button is :invite {
    tab.type("Their name", "di")
    tab.type("Their email", "di@example.com")
  }

  tab.click(button.label)
  if button.answer is some(answer) { tab.click(answer) }
}

test "once the screen has shown that a press is over, one more does what its button says"
    with scenarios, test_tabs {
  set_time_limit(3m)
  play(() => {
    (ann, button) = (joined("Ann"), each(Button.all))
    id = posted(ann)
    bo = seated(ann, "Bo", id, 0, 3)
    scene = Scene { ann, bo, admin: signed_in("admin"), id, cy_id: invited("cy").1 }
    if button is :paid { wait_until("17:00") }
    scene.undo(button)
    tab = scene.open(button.screen)
    for is_lost in [true, true, false, true, false] {
      expect not scene.is_done(button)
      if is_lost {
        losing_replies(tab, button.call, () => press(tab, button))
      } else {
        press(tab, button)
      }

      expect scene.is_done(button)
      wait(5s)
      scene.undo(button)
      wait(5s)
    }
  })
}

test "with no save in doubt, what's typed outlasts someone else's change and a reload"
    with scenarios, test_tabs {
  play(() => {
    ann = joined("Ann")
    id = posted(ann)
    (driver, office) = (ann.open_tab("/trips/{id}/edit"), signed_in("admin").open_tab("/people"))
    driver.type("Stop 2", "Santarém")
    driver.click("Save")
    expect driver.texts(css(".to .field-error")) == ["That's the same as the town before it."]
    office.type("Their name", "di")
    for tab in [driver, office] { tab.reload() }
    expect driver.value("Stop 2") == "Santarém" and office.value("Their name") == "di"

    driver.type("Stop 2", "Coimbra")
    driver.type("Spare seats", "9")
    driver.click("Save")
    change_plan(ann, id, plan => { plan.note = "No pets" })
    signed_in("admin").send(Server.people.invite("ed", "ed@example.com", :member))
    wait(5s)
    expect driver.value("Spare seats") == "9" and driver.value("Note for passengers") == "No pets"
    expect office.value("Their name") == "di" and office.is_visible("Delete ed@example.com")
  })
}
