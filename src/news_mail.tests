import server/scenarios { checkpoint, set_peer, wait }
import ./conversations
import ./driving
import ./helpers {
  ask_for, change_plan, drop_out, joined, mails_to, own_request, posted, posted_with_times,
  request_from, seated, waiting,
}
import ./main { play }
import ./news

test "each decision on a seat is mailed, but a repeated request only once it has been read"
    with scenarios {
  play(() => {
    (ann, bo) = (joined("ann"), joined("bo"))
    (id, since) = (posted(ann), checkpoint())
    ask_for(bo, id, 0, 1)
    drop_out(bo, id)
    ask_for(bo, id, 0, 2)
    expect mails_to("ann", since) == ["A passenger asked to ride.  https://app.example/news"]

    ann.send(Server.news.mark_read(ann.send(Server.news.latest()).map(item => item.id)))
    ann.send(Server.driving.accept(request_from(ann, id, "bo")))
    expect mails_to("bo", since).size == 1
    ann.send(Server.driving.turn_away(request_from(ann, id, "bo")))
    expect mails_to("bo", since) == [
      "Your driver gave you a seat.  https://app.example/news",
      "Your driver took back your seat.  https://app.example/news",
    ]

    ask_for(bo, id, 0, 1)
    expect mails_to("ann", since).size == 2
  })
}

test "a seat that was taken back during a mail outage isn't announced afterward" with scenarios {
  play(() => {
    ann = joined("ann")
    id = posted(ann)
    _ = waiting("bo", id, 0, 1)
    wait(30s)
    set_peer("smtp", :down)
    ann.send(Server.driving.accept(request_from(ann, id, "bo")))
    wait(20s)
    ann.send(Server.driving.turn_away(request_from(ann, id, "bo")))
    since = checkpoint()
    set_peer("smtp", :ok)
    wait(1h)
    expect mails_to("bo", since) == ["Your driver took back your seat.  https://app.example/news"]
  })
}

test "a change and a cancellation are mailed to those still in, and the rest to the driver"
    with scenarios {
  play(() => {
    ann = joined("ann")
    id = posted_with_times(ann)
    (bo, cy) = (seated(ann, "bo", id, 0, 3), seated(ann, "cy", id, 0, 3))
    ann.send(Server.news.mark_read(ann.send(Server.news.latest()).map(item => item.id)))
    wait(30s)
    since = checkpoint()
    drop_out(cy, id)
    wait(30s)
    bo.send(Server.conversations.send(id, own_request(bo, id).id, "Hi"))
    wait(30s)
    change_plan(ann, id, plan => { plan.note = "No pets." })
    wait(30s)
    ann.send(Server.driving.cancel(id))
    expect mails_to("ann", since) == [
      "A passenger dropped out.  https://app.example/news",
      "Someone wrote to you.  https://app.example/news",
    ]
    expect mails_to("bo", since) == [
      "Your driver changed the trip.  https://app.example/news",
      "Your driver canceled the trip.  https://app.example/news",
    ]
    expect mails_to("cy", since).is_empty()
  })
}

type Relay = up | slow | down
type Seconds = Int where 0 <= it <= 90
data Answer { relay: Relay, is_yes: Bool, pause: Seconds }
type Answers = List<Answer> where 1 <= it.size <= 5

test "whatever the relay does, a passenger's last mail is of the driver's last decision" (
  answers: Answers,
  is_canceled: Bool,
) with scenarios {
  set_time_limit(2m)
  play(() => {
    (ann, bo) = (joined("ann"), joined("bo"))
    (id, since) = (posted(ann), checkpoint())
    var last_words = ""
    for answer in answers {
      has_seat = last_words == "gave you a seat"
      if not has_seat { ask_for(bo, id, 0, 1) }
      match answer.relay {
        :up => set_peer("smtp", :ok)
        :slow => set_peer("smtp", :slow(5s), optional: true)
        :down => set_peer("smtp", :down, optional: true)
      }

      if answer.is_yes and not has_seat {
        ann.send(Server.driving.accept(request_from(ann, id, "bo")))
        last_words = "gave you a seat"
      } else {
        ann.send(Server.driving.turn_away(request_from(ann, id, "bo")))
        last_words = if has_seat { "took back your seat" } else { "declined your request" }
      }

      wait(1s * answer.pause)
    }

    set_peer("smtp", :ok)
    if is_canceled {
      ann.send(Server.driving.cancel(id))
      if own_request(bo, id).status.is_open() { last_words = "canceled the trip" }
    }

    wait(30m)
    expect mails_to("bo", since).last() == "Your driver {last_words}.  https://app.example/news"
  })
}
