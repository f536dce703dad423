import test_tabs { css }
import server/scenarios { TestClient, becomes_true, wait }
import ./conversations
import ./driving
import ./helpers {
  ask_for, change_plan, drop_out, joined, own_request, posted, request_from, seated, unread,
  waiting,
}
import ./main { play }

test "each person is told the latest of what concerns them, and nothing else" with scenarios {
  play(() => {
    ann = joined("Ann")
    id = posted(ann, seats: 3)
    (bo, cy) = (seated(ann, "Bo", id, 0, 1), seated(ann, "Cy", id, 0, 1))
    (di, ed) = (waiting("Di", id, 0, 1), waiting("Ed", id, 0, 1))
    for name in ["Cy", "Di"] {
      ann.send(Server.driving.turn_away(request_from(ann, id, name)))
    }

    drop_out(ed, id)
    change_plan(ann, id, _ => {})
    expect unread(bo) == ["Ann gave you a seat"]
    change_plan(ann, id, plan => { plan.departs += 1h })
    expect unread(bo) == ["Ann changed the trip", "Ann gave you a seat"]

    ann.send(Server.driving.cancel(id))
    expect unread(bo) == ["Ann canceled the trip", "Ann gave you a seat"]
    expect unread(cy) == ["Ann took back your seat"]
    expect unread(di) == ["Ann declined your request"]
    expect unread(ed).is_empty()
    expect unread(ann)
      == ["Ed dropped out", "Di asked to ride", "Cy asked to ride", "Bo asked to ride"]
  })
}

test "marking news as read doesn't hide what has come since" with scenarios {
  play(() => {
    ann = joined("Ann")
    id = posted(ann)
    bo = waiting("Bo", id, 0, 1)
    writing = Server.conversations.send(id, own_request(bo, id).id, "Hi")
    bo.send(writing)
    seen = ann.send(Server.news.latest()).map(item => item.id)
    wait(1s)
    bo.send(writing)
    ann.send(Server.news.mark_read(seen))
    expect unread(ann) == ["Bo wrote to you"]
  })
}

test "news is counted as it comes, and is read by opening what it's about"
    with scenarios, test_tabs {
  play(() => {
    ann = joined("Ann")
    id = posted(ann)
    bo = waiting("Bo", id, 0, 1)
    tab = bo.open_tab("/news")
    ann.send(Server.driving.accept(request_from(ann, id, "Bo")))
    ann.send(Server.conversations.send(id, own_request(bo, id).id, "Meet at the station."))
    expect becomes_true(15s, () => tab.texts(css(".unread")) == ["2"])
    expect tab.texts(css(".news small"))[0].starts_with("Lisbon → Porto, Fri, Mar 5")

    tab.click("Ann gave you a seat")
    expect becomes_true(5s, () => tab.texts(css(".unread")) == ["1"])
    tab.back()
    tab.click("Ann wrote to you")
    expect tab.is_visible("Meet at the station.")
    expect becomes_true(5s, () => unread(bo).is_empty())

    ann.open_tab("/news").click("Mark all as read")
    expect unread(ann).is_empty()
  })
}

// The list only has 50 items, so this reads its way through all of them.
fn read_all(reader: TestClient) -> List<NewsId> {
  var all = List<NewsId>()
  loop {
    ids = reader.send(Server.news.latest()).filter(item => not item.is_read).map(item => item.id)
    if ids.is_empty() { return all }
    reader.send(Server.news.mark_read(ids))
    all.append(ids)
  }
}

test "opening a trip reads its news, even behind 50 newer items" with scenarios, test_tabs {
  set_time_limit(2m)
  play(() => {
    (ann, bo) = (joined("Ann"), joined("Bo"))
    ids = List.filled_by(51, _ => posted(ann))
    for id in ids { ask_for(bo, id, 0, 1) }
    _tab = ann.open_tab("/trips/{ids[0]}")
    wait(5s)
    expect not read_all(ann).any(it => it.trip_id == ids[0])
  })
}

test "a screen reads all the news that it's about, and no other, wherever that is in the list"
    with scenarios, test_tabs {
  set_time_limit(5m)
  play(() => {
    (ann, askers) = (joined("Ann"), [joined("Bo"), joined("Cy")])
    ids = List.filled_by(14, _ => posted(ann))
    for id in ids {
      for asker in askers {
        ask_for(asker, id, 0, 1)
        asker.send(Server.conversations.send(id, own_request(asker, id).id, "Hi"))
      }
    }

    // Each trip has four items, so these are past the list's end, across it and at its top.
    id = ids[each(0, 1, 13)]
    (bo_id, opens_chat) = (copy own_request(askers[0], id).id, each(false, true))
    _tab = ann.open_tab(if opens_chat { "/trips/{id}?chat={bo_id}" } else { "/trips/{id}" })
    wait(5s)

    left_unread = read_all(ann)
    expect left_unread.count(it => it.trip_id != id) == 13 * 4
    here = left_unread.filter(it => it.trip_id == id)
    expect here.all(it => it.event is :wrote) and here.count(it => it.actor_id != bo_id) == 1
    expect here.any(it => it.actor_id == bo_id) == not opens_chat
  })
}
