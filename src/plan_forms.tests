// Whether the forms for a trip can be read, in windows of any width. These run in Chromium.
import test_tabs { BrowserTab, css, open_blank_tab }
import server/scenarios
import ../share/plans { Plan, Stretch }
import ./driving
import ./helpers { joined, posted_with_times, sign_in_by_form, wait_until }
import ./main { play }
import ./sample_trips { timed_plan }

fn expect_readable(tab: BrowserTab) {
  expect not tab.overflows_horizontally(css("html"))
  expect not tab.overflows_horizontally(css("form :is(input[inputmode], label, .price, .card)"))

  // Each label's words take one line, so none of them is broken.
  labels = tab.bounding_boxes(css("form label"))
  for i, field in tab.bounding_boxes(css("form label > :is(input, select, textarea)")) {
    expect field.y - labels[i].y < 36.0
  }
}

test "on a phone, the costs and minutes that were typed or saved can be read"
    with scenarios, test_tabs {
  set_time_limit(3m)
  play(() => {
    ann = joined("Ann")
    id = posted_with_times(ann)
    tab = ann.open_tab("/post")
    tab.resize(each(320, 360, 390, 1280), 800)
    tab.type("Fuel to stop 1", "9998.99")
    tab.type("Tolls to stop 1", "150.50")
    tab.type("Minutes to stop 1", "1440")
    tab.focus("Leaves")
    expect_readable(tab)
    tab.click("Add a town before stop 1")
    tab.click("Add the next town")
    tab.click("Remove stop 1")
    expect tab.count(css(".stretch")) == 2 and tab.value("Fuel to stop 1") == "9998.99"
    expect_readable(tab)

    for address in ["/trips/{id}/edit", "/post/again/{id}", "/post/back/{id}"] {
      tab.visit(address)
      expect tab.value("Fuel to stop 2") == "12.00"
      expect_readable(tab)
    }
  })
}

table TripForm | link: Str {
  edit_trip    | "Edit trip"
  post_again   | "Post it again"
  way_back     | "Post the way back"
  delay        | "Running late"
}

// A layout is tightest where it begins, and each begins at a multiple of 16 pixels. A touch screen
// may have larger text and buttons.
test "from 320 pixels up, every form for a trip shows the longest figures in full"
    with scenarios, test_tabs {
  set_time_limit(5m)
  play(() => {
    (ann, trip_form) = (joined("Ann"), each(TripForm.all))
    plan = Plan {
      ..timed_plan(),
      currency: :chf,
      stretches: List.filled_by(11, id => Stretch {
        id,
        to: "Town {id}",
        fuel: 9998.99,
        tolls: 9999,
        minutes: 1440,
      }),
    }

    id = ann.send(Server.driving.post(plan))
    if trip_form is :delay { wait_until("17:00") }
    tab = open_blank_tab()
    if each(false, true) { tab.add_touch_screen() }
    tab.visit("/trips/{id}")
    sign_in_by_form(tab, "Ann", "a-password")
    tab.click(trip_form.link)
    if trip_form is :delay {
      tab.type("Late at", "Town 10")
      tab.type("Minutes", "240")
    } else {
      tab.type("Fuel to stop 1", "9,998.99")
    }

    for width in 320..=1280 by 16 {
      tab.resize(width, 800)
      expect_readable(tab)
    }
  })
}
