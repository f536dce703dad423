// What a second press does, after the replies to the first were lost.
import test_tabs { BrowserTab, css }
import server/scenarios { TestClient, becomes_true, checkpoint, wait }
import ./account { joined, signed_in }
import ./driving { posted, posted_with_times, request_from }
import ./main { play }
import ./news
import ./news_mail { mails_to }
import ./people { enable, invited }
import ./riding { own_ride }
import ./trips

// The server saves what `press` sends, but the page gives up on hearing so.
fn losing_replies(tab: BrowserTab, call: Str, press: fn()) {
  tab.set_network(:lost_reply(100), only: call)
  press()
  wait(45s)
  tab.set_network(:ok)
}

// A hidden tab doesn't follow the server, which makes hours quick to test.
fn leave_open(tab: BrowserTab, time: Duration) {
  tab.hide()
  wait(time)
  tab.show()
  wait(5s)
}

fn confirm(tab: BrowserTab, button: Str, answer: Str) {
  tab.click(button)
  tab.click(answer)
}

test "someone who was declined, or dropped out, asks again with one press"
    with scenarios, test_tabs {
  play(() => {
    (ann, bo) = (joined("Ann"), joined("Bo"))
    id = posted_with_times(ann)
    tab = bo.open_tab("/trips/{id}")
    losing_replies(tab, "riding/ask", () => tab.click("Ask to ride"))
    expect tab.is_visible("Waiting for an answer")
    if each(true, false) {
      ann.send(Server.driving.turn_away(request_from(ann, id, "Bo")))
    } else {
      confirm(tab, "Drop out", "Yes, drop out")
    }

    ann.send(Server.news.mark_read(ann.send(Server.news.latest()).map(item => item.id)))
    expect becomes_true(15s, () => tab.is_visible("Ask to ride"))
    leave_open(tab, 3h)
    tab.click("Ask to ride")
    expect tab.is_visible("Waiting for an answer") and own_ride(bo, id).status is :waiting
    expect ann.send(Server.news.latest()).map(it => (it.id.event, it.is_read)) == [(:asked, false)]
  })
}

test "a press before the screen has shown the first request makes no second one"
    with scenarios, test_tabs {
  play(() => {
    (ann, bo) = (joined("ann"), joined("Bo"))
    (id, since) = (posted_with_times(ann), checkpoint())
    tab = bo.open_tab("/trips/{id}")
    tab.set_network(:lost_reply(1000), only: id)
    tab.click("Ask to ride")
    wait(50s)
    first = own_ride(bo, id)
    expect tab.is_visible("This may or may not have been saved. Please check.")
    tab.click("Ask to ride")
    tab.set_network(:ok)
    expect becomes_true(60s, () => tab.is_visible("Waiting for an answer"))
    expect tab.screen().contains("saved only once")
    expect own_ride(bo, id) == first and mails_to("ann", since).size == 1
  })
}

test "someone who has been enabled since is disabled again with one press"
    with scenarios, test_tabs {
  play(() => {
    _ = invited("ann")
    tab = signed_in("admin").open_tab("/people")
    losing_replies(tab, "people/set_disabled", () => {
      confirm(tab, "Disable ann@example.com", "Yes, disable them")
    })

    expect tab.is_visible("Enable ann@example.com")
    ann = enable("ann")
    id = posted(ann)
    leave_open(tab, 1h)
    confirm(tab, "Disable ann@example.com", "Yes, disable them")
    expect ann.send(Server.trips.get(id)) fails e and e.kind is :signed_out
    expect enable("ann").send(Server.trips.get(id)).phase is :canceled
  })
}
