// Which towns "Ask to ride" asks for, while the car drives on.
import test_tabs { BrowserTab, css }
import server/scenarios { TestClient, wait }
import ../share/plans { Plan, Stretch }
import ./driving
import ./helpers {
  ask_for, drop_out, joined, own_request, posted_with_times, seated, wait_until, waiting,
}
import ./main { play }
import ./news
import ./sample_trips { leg }
import ./trips

// The route quotes a price too, stretch by stretch.
fn expect_no_offer(tab: BrowserTab, town: Str) {
  expect tab.screen().split_text("The car has already left {town}.").list().size == 2
  expect tab.count(css(".price")) == 0 and not tab.screen().contains("with you")
  expect tab.is_disabled("Ask to ride")
}

fn expect_no_request(driver: TestClient, id: Str) {
  expect driver.send(Server.trips.get(id)).riders.is_empty()
  expect driver.send(Server.news.latest()).is_empty()
}

fn expect_to_ask_for(tab: BrowserTab, part: Str, price: Str) {
  expect tab.texts(css(".price dd")) == [price, price]
  expect not tab.screen().contains("already left")
  tab.click("Ask to ride")
  expect tab.is_visible("Waiting for an answer") and tab.texts(css(".own-leg")) == [part]
}

test "once the car has left the town that they picked, nothing is asked for until they pick again"
    with scenarios, test_tabs {
  play(() => {
    (ann, ed) = (joined("Ann"), joined("Ed"))
    id = posted_with_times(ann)
    wait_until("17:19")
    tab = ed.open_tab("/trips/{id}")
    tab.type("Get in at", "Santarém")
    tab.type("Get out at", "Coimbra")
    expect tab.texts(css(".price dd")) == ["€10.00", "€10.00"]

    presses_too_late = each(false, true)
    wait_until(if presses_too_late { "17:20" } else { "17:21" })
    if presses_too_late { tab.click("Ask to ride") }
    expect_no_offer(tab, "Santarém")
    tab.type("Get out at", "Porto")
    expect_no_offer(tab, "Santarém")
    expect_no_request(ann, id)

    tab.type("Get in at", "Coimbra")
    expect_to_ask_for(tab, "Coimbra → Porto", "€7.75")
  })
}

type Opening = listing_in_time | link_too_late | no_towns_in_time

test "a town that a link gave, or that the form opened with, doesn't move on either"
    with scenarios, test_tabs {
  play(() => {
    (ann, ed, opening) = (joined("Ann"), joined("Ed"), each(Opening.all))
    id = posted_with_times(ann)
    wait_until("16:29")
    tab = ed.open_tab("/?from=Lisbon&to=Santarem")
    link = tab.attribute("Lisbon → Santarém", "href") else panic("a listing has a link")
    if opening is :listing_in_time { tab.click("Lisbon → Santarém") }
    if opening is :no_towns_in_time { tab.visit("/trips/{id}") }
    wait_until("16:31")
    if opening is :link_too_late { tab.visit(link) }
    expect_no_offer(tab, "Lisbon")
    expect_no_request(ann, id)

    tab.type("Get in at", "Coimbra")
    expect_to_ask_for(tab, "Coimbra → Porto", "€7.75")
  })
}

test "a press just after the last pickup is answered, though the trip is off the board"
    with scenarios, test_tabs {
  play(() => {
    (ann, ed) = (joined("Ann"), joined("Ed"))
    id = posted_with_times(ann)
    wait_until("18:39")
    tab = ed.open_tab("/trips/{id}")
    wait_until("18:40")
    tab.click("Ask to ride")
    expect tab.is_visible("The car has already left Coimbra.")
    expect_no_request(ann, id)
  })
}

test "with no towns, the form opens at the first that the car hasn't left"
    with scenarios, test_tabs {
  play(() => {
    id = posted_with_times(joined("Ann"))
    wait_until("16:31")
    expect_to_ask_for(joined("Ed").open_tab("/trips/{id}"), "Santarém → Porto", "€17.75")

    // Di's screen has no form until her request lapses.
    di = waiting("Di", id, 1, 2)
    wait_until("17:19")
    tab = di.open_tab("/trips/{id}")
    wait_until("17:21")
    expect_to_ask_for(tab, "Coimbra → Porto", "€7.75")
  })
}

test "the towns that they picked outlast a look at their messages" with scenarios, test_tabs {
  play(() => {
    id = posted_with_times(joined("Ann"))
    di = waiting("Di", id, 0, 1)
    wait_until("16:31")
    tab = di.open_tab("/trips/{id}")
    tab.type("Get out at", "Coimbra")
    tab.click("Message Ann")
    tab.click("Close")
    expect_to_ask_for(tab, "Santarém → Coimbra", "€10.00")
  })
}

table Typed     | query: Str     | towns: (Int, Int) | price: Str? {
  only_end      | "?to=2"        | (1, 2)            | "€10.00"
  end_too_soon  | "?to=1"        | (0, 1)            | none
  backward      | "?from=2&to=1" | (1, 3)            | "€17.75"
  negative      | "?from=-1"     | (1, 3)            | "€17.75"
  past_the_last | "?from=2&to=9" | (1, 3)            | "€17.75"
}

test "a typed address keeps its last town, unless its towns don't fit the trip"
    with scenarios, test_tabs {
  play(() => {
    (id, ed) = (posted_with_times(joined("Ann")), joined("Ed"))
    wait_until("16:31")
    for typed in Typed.all {
      tab = ed.open_tab("/trips/{id}{typed.query}")
      expect chosen(tab) == typed.towns
      match typed.price {
        some(price) => expect tab.texts(css(".price dd")) == [price, price]
        none => expect_no_offer(tab, "Lisbon")
      }

      tab.close()
    }
  })
}

test "the link to a conversation only has towns for someone who isn't riding"
    with scenarios, test_tabs {
  play(() => {
    ann = joined("Ann")
    id = posted_with_times(ann)
    (bo, cy) = (seated(ann, "Bo", id, 0, 3), waiting("Cy", id, 0, 3))
    drop_out(cy, id)
    if each(false, true) { ann.send(Server.driving.cancel(id)) }
    for (reader, query) in [(bo, ""), (cy, "from=1&to=3&")] {
      expect reader.open_tab("/trips/{id}?from=1").attribute("Message Ann", "href")
        == "/trips/{id}?{query}chat={own_request(reader, id).id}"
    }
  })
}

// ## Any towns, at any time

const towns: List<Text> = ["Faro", "Beja", "Évora", "Tomar", "Braga"]

type Pickup = Int where 0 <= it <= 3
type Link = no_towns | from(Pickup) | between(Pickup, Pickup)
type Step = get_in(Pickup) | get_out(Pickup) | read_messages | drive_on
type Steps = List<Step> where 2 <= it.size <= 6

fn chosen(tab: BrowserTab) -> (Int, Int) {
  [from, to] = ["Get in at", "Get out at"].filter_map(field => tab.value(field).to_int())
    else panic("each field shows a town")
  (from, to)
}

test "time passing never changes the towns that a passenger asks for" (
  link: Link,
  left_at_first: Pickup,
  steps: Steps,
) with scenarios, test_tabs {
  set_time_limit(2m)
  play(() => {
    (ann, ed) = (joined("Ann"), joined("Ed"))
    stretches = List.filled_by(4, id => Stretch { id, to: towns[id + 1], fuel: 2, minutes: 1 })
    id = ann.send(Server.driving.post(Plan {
      start: towns[0],
      stretches,
      departs: Clock.now() + 30s,
    }))

    ask_for(ed, id, 0, 1)  // This gives him a conversation.
    drop_out(ed, id)
    var left = Int(left_at_first)  // how many towns the car has left
    wait(1m * left)
    (query, opening) = match link {
      :no_towns => ("", (left, 4))
      :from(from) => ("?from={from}", (Int(from), 4))
      :between(a, b) => ("?from={min(a, b)}&to={max(a, b) + 1}", (Int(min(a, b)), max(a, b) + 1))
    }

    tab = ed.open_tab("/trips/{id}{query}")
    var wanted = opening
    for step in steps {
      expect chosen(tab) == wanted
      match step {
        :get_in(stop) if stop >= left => {
          tab.type("Get in at", towns[stop])
          wanted = (stop, max(wanted.1, stop + 1))
        }
        :get_out(stop) if stop >= left => {
          tab.type("Get out at", towns[stop + 1])
          wanted = (min(wanted.0, stop), stop + 1)
        }
        :read_messages => {
          tab.click("Message Ann")
          tab.click("Close")
        }
        _ if left < 3 => {
          wait(1m)
          left += 1
        }
        else => {}
      }
    }

    expect chosen(tab) == wanted
    (from, to) = wanted
    if from < left {
      expect_no_offer(tab, towns[from])
    } else {
      expect_to_ask_for(tab, "{towns[from]} → {towns[to]}", "€{to - from}.00")
      expect own_request(ed, id).leg == leg(from, to)
    }
  })
}
