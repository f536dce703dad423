// What each screen says of where someone stands. The towns are at 16:30, 17:20, 18:40 and 19:55.
import test_tabs { css }
import server/scenarios
import ./driving
import ./helpers {
  disable, drop_out, enable, joined, my_trips, on_board, own_request, posted_with_times,
  request_from, seated, texts_at, wait_until, waiting,
}
import ./main { play }

test "those who are out are told why, and have nothing to pay" with scenarios, test_tabs {
  play(() => {
    ann = joined("Ann")
    id = posted_with_times(ann)
    (bo, cy, di) =
      (waiting("Bo", id, 1, 2), seated(ann, "Cy", id, 1, 3), seated(ann, "Di", id, 2, 3))
    for name in ["Bo", "Cy"] {
      ann.send(Server.driving.turn_away(request_from(ann, id, name)))
    }

    drop_out(di, id)
    for (reader, words) in [(bo, "Declined"), (cy, "Seat taken back"), (di, "You dropped out")] {
      expect my_trips(reader) == ["Lisbon → Porto | 4:30 PM | Ann | {words} | — | —"]
    }

    expect texts_at(ann, "/trips/{id}", ".panel h2") == ["Requests", "Passengers", "Not riding"]
    expect texts_at(ann, "/trips/{id}", ".panel:not(.requests, .passengers) .rider p > *")
      == ["Bo", "declined", "Cy", "removed", "Di", "withdrawn"]
    expect my_trips(ann) == ["Lisbon → Porto | 4:30 PM | You | 0 passengers | €45.51 | €45.51"]
  })
}

test "someone who has got out pays, while another still waits" with scenarios, test_tabs {
  play(() => {
    ann = joined("Ann")
    id = posted_with_times(ann)
    (bo, _) = (seated(ann, "Bo", id, 0, 1), waiting("Di", id, 2, 3))
    wait_until("17:21")
    expect my_trips(ann)
      == ["Lisbon → Porto | 4:30 PM | You | 1 to answer · €5.00 to collect | €45.51 | €40.51"]
    board = texts_at(bo, "/", ".quote > *")
    expect board == ["You had a seat", "Lisbon → Santarém", "Pickup at 4:30 PM"]
    expect my_trips(bo) == ["Lisbon → Santarém | 4:30 PM | Ann | To pay | — | €5.00"]
    expect texts_at(bo, "/trips/{id}", ".panel h2, .price > div > *")
      == ["This trip has left", "Your final share", "€5.00"]

    ann.send(Server.driving.set_paid(id, own_request(bo, id).id, true))
    expect my_trips(ann) == ["Lisbon → Porto | 4:30 PM | You | 1 to answer | €45.51 | €40.51"]
    expect my_trips(bo) == ["Lisbon → Santarém | 4:30 PM | Ann | Settled | — | €5.00"]
    expect texts_at(bo, "/", ".quote > *") == board
  })
}

test "a driver who was disabled on the way, and enabled, has only those who were aboard"
    with scenarios, test_tabs {
  play(() => {
    driver = joined("Ann")
    id = posted_with_times(driver)
    (_, di) = (seated(driver, "Bo", id, 0, 3), waiting("Di", id, 2, 3))
    wait_until("17:00")
    disable("Ann")
    tab = enable("Ann").open_tab("/trips/{id}")
    expect tab.texts(css(".requests p"))
      == ["Your account was disabled on the way, so this trip takes no more."]
    expect tab.texts(css(".passengers :is(strong, .amount)")) == ["Bo", "€22.75"]
    expect tab.texts(css(".panel:not(.requests, .passengers) :is(h2, p > *)"))
      == ["Not riding", "Di", "no pickup"]
    expect texts_at(di, "/trips/{id}", ".panel h2") == ["You won't be picked up"]
    expect on_board(di).is_empty()
  })
}

test "the driver of a canceled trip still sees who had a seat, and has nothing to press for them"
    with scenarios, test_tabs {
  play(() => {
    ann = joined("Ann")
    id = posted_with_times(ann)
    (_, _, di) = (seated(ann, "Bo", id, 0, 3), waiting("Cy", id, 0, 3), waiting("Di", id, 0, 3))
    drop_out(di, id)
    ann.send(Server.driving.cancel(id))
    tab = ann.open_tab("/trips/{id}")
    expect tab.texts(css(".panel :is(h2, p > *)")).join(", ")
      == "Passengers, Bo, Lisbon → Porto, Not riding, Cy, not answered, Di, withdrawn"
    expect tab.count(css(".rider :is(button, input)")) == 0
  })
}
