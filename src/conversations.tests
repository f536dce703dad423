import test_tabs { css }
import server/scenarios { becomes_true }
import ./helpers { ask_for, drop_out, joined, own_request, posted, seated, signed_in, waiting }
import ./main { play }

test "a driver and a passenger write to each other, even after a withdrawal"
    with scenarios, test_tabs {
  play(() => {
    ann = joined("Ann")
    id = posted(ann)
    (bo, _) = (waiting("Bo", id, 0, 1), waiting("Cy", id, 0, 1))
    passenger = bo.open_tab("/trips/{id}")
    passenger.click("Message Ann")
    passenger.type("Your message", "Is there room for a cello?")
    passenger.click("Send")
    expect passenger.value("Your message") == ""
    drop_out(bo, id)

    driver = ann.open_tab("/trips/{id}")
    driver.click("Message Cy")
    expect driver.count(css(".message")) == 0
    driver.click("Close")
    driver.click("Message Bo")
    driver.type("Your message", "Yes!")
    driver.click("Send")
    expect driver.texts(css(".mine p")) == ["Yes!"]
    expect becomes_true(15s, () => passenger.count(css(".message")) == 2)
    expect passenger.texts(css(".message p")) == ["Is there room for a cello?", "Yes!"]
  })
}

test "nobody else reads a conversation or writes in it" with scenarios {
  play(() => {
    ann = joined("Ann")
    id = posted(ann)
    bo_id = copy own_request(seated(ann, "Bo", id, 0, 1), id).id
    mal = joined("Mal")
    for other in [seated(ann, "Cy", id, 0, 1), copy mal, signed_in("admin")] {
      expect other.send(Server.conversations.get(id, bo_id)) fails e and e.kind is :not_found
      expect other.send(Server.conversations.send(id, bo_id, "Hi")) fails e and e.kind is :not_found
    }

    // Posting a trip doesn't let someone write to people who haven't asked for it.
    expect mal.send(Server.conversations.send(posted(mal), bo_id, "Hi")) fails e
      and e.kind is :not_found
  })
}

test "a driver isn't shown what their passenger wrote to another" with scenarios {
  play(() => {
    (drivers, bo) = ([joined("Ann"), joined("Cy")], joined("Bo"))
    ids = drivers.map(driver => posted(driver))
    for id in ids { ask_for(bo, id, 0, 1) }
    bo_id = copy own_request(bo, ids[0]).id
    for id in ids { bo.send(Server.conversations.send(id, bo_id, "About {id}")) }
    for i, id in ids {
      conversation = drivers[i].send(Server.conversations.get(id, bo_id))
      expect conversation.messages.map(it => Text(it.text)) == ["About {id}"]
    }
  })
}

test "a conversation is full at 500 messages, whoever wrote them" with scenarios {
  set_time_limit(2m)
  play(() => {
    ann = joined("Ann")
    id = posted(ann)
    bo = waiting("Bo", id, 0, 3)
    writing = Server.conversations.send(id, own_request(bo, id).id, "Hi")
    for _ in 0..250 {
      for writer in [ann, bo] { writer.send(writing) }
    }

    for writer in [ann, bo] {
      expect writer.send(writing) fails e and e.message == "This conversation is full."
    }
  })
}
