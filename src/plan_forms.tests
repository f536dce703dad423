// Whether the forms for a trip can be read, in windows of any width. These run in Chromium.
import test_tabs { BrowserTab, css }
import server/scenarios
import ./account { joined }
import ./driving { posted_with_times }
import ./main { play }

fn expect_readable(tab: BrowserTab) {
  expect not tab.overflows_horizontally(css("html"))
  expect not tab.overflows_horizontally(css("form :is(input[inputmode], label, .price, .card)"))

  // Each label's words take one line, so none of them is broken.
  labels = tab.bounding_boxes(css("form label"))
  for i, field in tab.bounding_boxes(css("form label > :is(input, select, textarea)")) {
    expect field.y - labels[i].y < 36.0
  }
}

test "on a phone, the costs and minutes that were typed or saved can be read"
    with scenarios, test_tabs {
  set_time_limit(3m)
  play(() => {
    ann = joined("Ann")
    id = posted_with_times(ann)
    tab = ann.open_tab("/post")
    tab.resize(each(320, 360, 390, 1280), 800)
    tab.type("Fuel to stop 1", "9998.99")
    tab.type("Tolls to stop 1", "150.50")
    tab.type("Minutes to stop 1", "1440")
    tab.focus("Leaves")
    expect_readable(tab)
    tab.click("Add a town before stop 1")
    tab.click("Add the next town")
    tab.click("Remove stop 1")
    expect tab.count(css(".stretch")) == 2 and tab.value("Fuel to stop 1") == "9998.99"
    expect_readable(tab)

    for address in ["/trips/{id}/edit", "/post/again/{id}", "/post/back/{id}"] {
      tab.visit(address)
      expect tab.value("Fuel to stop 2") == "12.00"
      expect_readable(tab)
    }
  })
}
