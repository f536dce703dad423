import test_tabs { BrowserTab, css, open_blank_tab }
import server/scenarios { anonymous, kill, start }
import ./board
import ./helpers { joined, posted, posted_with_times, route_times, seated, sign_in_by_form }
import ./main { play }
import ./sample_trips { friday, lisbon_to_porto, timed_plan }

test "a trip is posted once, even if it's sent again after the server is killed" with scenarios {
  play(() => {
    ann = joined("ann")
    same_call = ann.with_header("idempotency-key", "k1")
    id = posted(same_call)
    kill()
    start([])
    expect posted(same_call) == id
    expect ann.send(Server.board.search(board.Search {})).listings.size == 1
    expect posted(anonymous()) fails e and e.kind is :signed_out
  })
}

test "a trip has to leave in the future, and within a year" {
  plan = lisbon_to_porto()
  expect checked(plan, plan.departs - each(1m, 24h * 366)) == plan
  expect checked(plan, plan.departs) fails e and e.message == "That time has already passed."
  expect checked(plan, plan.departs - 24h * 367) fails e
    and e.message == "Choose a time within the next year."
}

test "towns are trimmed, and one may come twice but not twice in a row" {
  var plan = lisbon_to_porto()
  now = plan.departs - 1h
  plan.stretches[2].to = " Lisbon "
  expect checked(plan, now).towns() == ["Lisbon", "Santarém", "Coimbra", "Lisbon"]
  plan.stretches[1].to = "SANTARÉM "
  expect checked(plan, now) fails e and e.message == "That's the same as the town before it."
}

table Piece      | text: Str  | is_readable: Bool {
  latin          | "Å"        | true
  han            | "東"       | true
  hebrew         | "א"        | true
  digit          | "7"        | true
  arabic_digit   | "٣"        | true
  direction_mark | "\u{200e}" | false
  braille_blank  | "\u{2800}" | false
  soft_hyphen    | "\u{ad}"   | false
  accent         | "\u{301}"  | false
  hangul_filler  | "\u{3164}" | false  // Unicode calls this a letter, but it's invisible.
  dash           | " - "      | false
  car            | "🚗"       | false
}

type Pieces = List<Piece> where it.size <= 2
type Position = Int where 0 <= it <= 3

test "a town is posted, or saved by an edit, just when it shows a letter or a digit" (
  rest: Pieces,
  stop: Position,
) with scenarios {
  set_time_limit(2m)
  play(() => {
    ann = joined("Ann")
    for first in Piece.all {
      pieces = [first] + rest
      town = pieces.map(piece => piece.text).join("")
      var plan = lisbon_to_porto()
      if stop == 0 { plan.start = town } else { plan.stretches[stop - 1].to = town }
      editing = Server.driving.update(posted(ann), Edit.of(lisbon_to_porto(), plan))
      for reply in [ann.post_call(Server.driving.post(plan)), ann.post_call(editing)] {
        expect (reply.status() == 200) == pieces.any(piece => piece.is_readable)
        expect reply.status() == 200 or reply.text_at("message") == "Enter a town."
      }
    }
  })
}

// ## Through the page

fn type_stop(tab: BrowserTab, number: Int, town: Str, fuel: Str) {
  tab.type("Stop {number}", town)
  tab.type("Fuel to stop {number}", fuel)
}

test "a driver adds, inserts and removes towns, and posts the trip" with scenarios, test_tabs {
  play(() => {
    tab = joined("Ann").open_tab("/post")
    tab.type("Start in", "Leeds")
    type_stop(tab, 1, "London", "20.01")
    tab.click("Add the next town")
    type_stop(tab, 2, "Dover", "9")
    tab.click("Add a town before stop 1")
    type_stop(tab, 1, "Derby", "10")
    tab.type("Tolls to stop 1", "2.50")
    tab.click("Remove stop 3")
    tab.type("Leaves", "2027-03-06T08:15")
    tab.type("Currency", "GBP")
    expect tab.texts(css(".price dd")) == ["£8.15", "£32.51"]  // 3.14 + 5.01, and 12.50 + 20.01

    tab.click("Post this trip")
    expect tab.texts(css(".town strong")) == ["Leeds", "Derby", "London"]
    expect tab.texts(css(".when")) == ["Saturday, Mar 6, 2027 at 8:15 AM"]
    expect tab.texts(css(".facts")) == ["Your car · 3 passenger seats · £32.51 in all"]
  })
}

test "a mistake in a trip is explained, and what was typed stays" with scenarios, test_tabs {
  play(() => {
    tab = joined("Ann").open_tab("/post")
    tab.type("Start in", "Leeds")
    type_stop(tab, 1, "leeds", "-4")
    tab.type("Leaves", "2027-02-06T08:15")
    tab.click("Post this trip")
    expect tab.texts(css(".field-error")) == ["Enter an amount from 0 to 9,999."]
    tab.type("Fuel to stop 1", "4")
    tab.click("Post this trip")
    expect tab.texts(css(".field-error")) == ["That time has already passed."]
    tab.type("Leaves", "2027-03-06T08:15")
    tab.click("Post this trip")
    expect tab.texts(css(".to .field-error")) == ["That's the same as the town before it."]
    expect tab.value("Start in") == "Leeds"
  })
}

test "a driver posts the way back, or the same trip again, by giving just a time"
    with scenarios, test_tabs {
  play(() => {
    ann = joined("Ann")
    tab = ann.open_tab("/trips/{posted(ann)}")
    for link in ["Post the way back", "Post it again"] {
      tab.click(link)
      expect tab.value("Leaves") == ""
      tab.type("Leaves", "2027-03-07T18:00")
      tab.click("Post this trip")
      expect tab.texts(css(".town strong")) == ["Porto", "Coimbra", "Santarém", "Lisbon"]
      expect tab.texts(css(".fare strong")) == ["€15.50", "€20.00", "€10.01"]
    }

    tab.click("Find a ride")
    expect tab.count(css(".listing")) == 3
  })
}

test "the form gives no estimate while a cost can't be read" with scenarios, test_tabs {
  play(() => {
    tab = joined("Ann").open_tab("/post")
    tab.type("Tolls to stop 1", "8")
    for fuel in ["20 euros", "10000"] {
      tab.type("Fuel to stop 1", fuel)
      expect tab.texts(css(".price dd")) == ["—", "—"]
    }

    tab.type("Fuel to stop 1", "")
    expect tab.texts(css(".price dd")) == ["€2.00", "€8.00"]
    tab.type("Fuel to stop 1", "20")
    expect tab.texts(css(".price dd")) == ["€7.00", "€28.00"]
  })
}

// What's typed as a cost, and what that's worth.
table TypedCost | text: Str  | cents: Int? {
  empty         | ""         | 0
  spaces        | "  "       | 0
  zero          | "0"        | 0
  odd           | "10.01"    | 1001
  most          | "9999"     | 999_900
  too_much      | "9999.01"  | none
  negative      | "-1"       | none
  words         | "20 euros" | none
}

table TypedSeats | text: Str | count: Int? {
  one            | "1"       | 1
  most           | "8"       | 8
  empty          | ""        | none
  zero           | "0"       | none
  too_many       | "9"       | none
}

type CostField = Int where 0 <= it <= 3  // the fuel and the tolls of two stretches
type Typing = cost(CostField, TypedCost) | seats(TypedSeats)
type Typings = List<Typing> where 1 <= it.size <= 8

fn euros(cents: Int) -> Text { "€{(cents / 100).with_commas()}.{(cents % 100).zero_pad(2)}" }

fn expected_estimate(costs: [TypedCost], seats: TypedSeats) -> List<Text> {
  [a, b, c, d] = costs.filter_map(cost => cost.cents) else return ["—", "—"]
  total = a + b + c + d
  count = seats.count else return ["—", euros(total)]
  [euros(total - count * ((a + b) / (count + 1) + (c + d) / (count + 1))), euros(total)]
}

test "whatever is typed, each figure of the estimate is right, or else a dash" (typings: Typings)
    with scenarios, test_tabs {
  set_time_limit(2m)
  play(() => {
    tab = joined("Ann").open_tab("/post")
    var costs = List.filled(4, TypedCost.empty), seats = TypedSeats.one
    tab.click("Add the next town")
    tab.type("Spare seats", seats.text)
    for typing in typings {
      match typing {
        :cost(field, typed) => {
          tab.type("{["Fuel", "Tolls"][field % 2]} to stop {field / 2 + 1}", typed.text)
          costs[field] = typed
        }
        :seats(typed) => {
          tab.type("Spare seats", typed.text)
          seats = typed
        }
      }

      expect tab.texts(css(".price dd")) == expected_estimate(costs, seats)
    }
  })
}

test "a town with no letter or digit isn't posted" with scenarios, test_tabs {
  play(() => {
    tab = joined("Ann").open_tab("/post")
    type_stop(tab, 1, "Porto", "20")
    tab.type("Leaves", "2027-03-06T08:15")
    for unreadable in ["\u{200e}", "--", " ", "\u{200b}", "\u{feff}"] {
      tab.type("Start in", unreadable)
      tab.click("Post this trip")
      expect tab.texts(css(".field-error")) == ["Enter a town."]
    }

    town = each("Å", "東京")
    tab.type("Start in", town)
    tab.click("Post this trip")
    expect tab.texts(css("h1")) == ["{town} → Porto"]
  })
}

// ## Times

test "the route has each town's time, and the way back keeps each stretch's minutes"
    with scenarios, test_tabs {
  play(() => {
    ann = joined("Ann")
    expect route_times(ann.open_tab("/trips/{posted(ann)}")).is_empty()
    tab = ann.open_tab("/trips/{posted_with_times(ann)}")
    expect route_times(tab) == ["4:30 PM", "5:20 PM", "6:40 PM", "7:55 PM"]
    for link in ["Post the way back", "Post it again"] {
      tab.click(link)
      tab.type("Leaves", "2027-03-07T09:00")
      tab.click("Post this trip")
      expect tab.texts(css(".town strong")) == ["Porto", "Coimbra", "Santarém", "Lisbon"]
      expect route_times(tab) == ["9:00 AM", "10:15 AM", "11:35 AM", "12:25 PM"]
    }
  })
}

test "minutes are whole, from 1 to 1,440, and given for every stretch or none"
    with scenarios, test_tabs {
  play(() => {
    ann = joined("Ann")
    tab = ann.open_tab("/post/again/{posted(ann)}")
    tab.type("Leaves", "2027-03-05T16:30")
    tab.type("Minutes to stop 1", "1")
    tab.type("Minutes to stop 3", "75")
    for (typed, refusal) in [
      ("0", "Enter a whole number from 1 to 1,440."),
      ("1441", "Enter a whole number from 1 to 1,440."),
      ("1.5", "Enter a whole number."),
      ("", "Enter the minutes for every stretch, or for none."),
    ] {
      tab.type("Minutes to stop 2", typed)
      tab.click("Post this trip")
      expect tab.texts(css(".field-error")) == [refusal]
      expect tab.attribute("Minutes to stop 2", "aria-invalid") == "true"
    }

    tab.type("Minutes to stop 2", "1440")
    tab.click("Post this trip")
    expect route_times(tab)
      == ["4:30 PM", "4:31 PM", "4:31 PM on Sat, Mar 6", "5:46 PM on Sat, Mar 6"]
  })
}

test "a town's time has its date if, for the reader, that isn't the departure's"
    with scenarios, test_tabs {
  play(() => {
    ann = joined("Ann")
    id = ann.send(Server.driving.post(Plan { ..timed_plan(), departs: friday("23:00") }))
    tab = seated(ann, "Cy", id, 1, 2).open_tab("/trips/{id}")
    expect route_times(tab)
      == ["11:00 PM", "11:50 PM", "1:10 AM on Sat, Mar 6", "2:25 AM on Sat, Mar 6"]
    expect tab.is_visible("Get in at 11:50 PM, and out at 1:10 AM on Sat, Mar 6.")

    abroad = open_blank_tab(browser: "phone")
    abroad.set_time_zone("Asia/Tokyo")
    abroad.visit("/trips/{id}")
    sign_in_by_form(abroad, "Cy", "a-password")
    expect route_times(abroad) == ["8:00 AM", "8:50 AM", "10:10 AM", "11:25 AM"]
  })
}
