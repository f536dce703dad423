// What the scenes share, apart from `play`, which has to be in main.tests to reach main. A helper
// that only one file needs belongs in that file.
//
// `Server.FILE.NAME(…)` makes the call that the page would. A client's `send` sends it and returns
// the result, or fails as it would on the page. `post_call` returns the whole reply.
import calls { Edit, Seen }
import test_tabs { BrowserTab, css }
import server/scenarios {
  Checkpoint, Reply, TestClient, anonymous, as_user, becomes_true, checkpoint, last_as_reply,
  move_clock, wait,
}
import ../share/joining { anyone_may_join }
import ../share/plans { Delay, Plan }
import ../share/shown_trip { Rider }
import ./account
import ./board { Listing, Search }
import ./driving { Request }
import ./news
import ./people
import ./reset
import ./riding
import ./roles { Role }
import ./sample_trips { friday, leg, lisbon_to_porto, timed_plan }
import ./trips { Period }

// ## Accounts

pub fn joined(name: Str) -> TestClient {
  if not anyone_may_join { return invited(name).0 }
  since = checkpoint()
  _ = post_join(name, none)
  as_user(name).with_login(post_join(name, mailed_code(name, since)))
}

pub fn post_join(name: Str, code: Text?) -> Reply {
  anonymous().post_call(Server.account.join(name, "{name}@example.com", "a-password", code))
}

// Returns the code in the newest mail to them, which starts with that or with a link that ends in
// it.
pub fn mailed_code(name: Str, since: Checkpoint) -> Text {
  to_them: Text = "MAIL {name.lower_ascii()}@example.com"
  expect becomes_true(20s, () => not since.outgoing_calls(to_them).is_empty())
  line = copy last_as_reply(since.outgoing_calls(to_them)).body.lines()[0]
  Text(line.cut('#').1 else line)
}

// The settings in `play` add an admin, who is `signed_in("admin")`.
pub fn signed_in(name: Str) -> TestClient {
  signing_in = Server.account.sign_in("{name}@example.com", "a-password")
  as_user(name).with_login(anonymous().post_call(signing_in))
}

pub fn join_by_form(tab: BrowserTab, name: Str) {
  if not anyone_may_join {
    _ = invited(name)
    return sign_in_by_form(tab, name, "a-password")
  }

  tab.click("Create an account")
  tab.type("Email", "{name}@example.com")
  tab.type("Name", name)
  tab.type("Password", "a-password")
  since = checkpoint()
  tab.click("Join")
  tab.type("Code", mailed_code(name, since))
  tab.click("Join")
}

pub fn sign_in_by_form(tab: BrowserTab, name: Str, password: Str) {
  tab.type("Email", "{name}@example.com")
  tab.type("Password", password)
  tab.click("Sign in")
}

// Returns someone whom the admin has invited, and their account's id.
pub fn invited(name: Str, role: Role = :member) -> (TestClient, Text) {
  (admin, since) = (signed_in("admin"), checkpoint())
  admin.send(Server.people.invite(name, "{name}@example.com", role))
  anonymous().send(Server.reset.set_password(mailed_code(name, since), "a-password"))
  (signed_in(name), id_of(admin, name))
}

pub fn id_of(staff: TestClient, name: Str) -> Text {
  everyone = staff.send(Server.people.list())
  copy (everyone.first_where(it => it.email == "{name}@example.com") else panic("not listed")).id
}

pub fn disable(name: Str) {
  admin = signed_in("admin")
  admin.send(Server.people.set_disabled(id_of(admin, name), true))
}

// Saves what an earlier release did, which left a disabled account in its trips. Those seem to
// have left while the clock is ahead, so they're passed over.
pub fn disable_as_before(name: Str) {
  move_clock(24h * 5)
  disable(name)
  move_clock(-24h * 5)
}

// Returns them, signed in again.
pub fn enable(name: Str) -> TestClient {
  admin = signed_in("admin")
  admin.send(Server.people.set_disabled(id_of(admin, name), false))
  signed_in(name)
}

// ## Drivers and passengers

// Returns the trip's id.
pub fn posted(driver: TestClient, seats: Int = 2) -> Text {
  driver.send(Server.driving.post(lisbon_to_porto(seats)))
}

pub fn posted_with_times(driver: TestClient) -> Text {
  driver.send(Server.driving.post(timed_plan()))
}

pub fn change_plan(driver: TestClient, id: Str, make_edit: fn(edit Plan)) {
  saved = driver.send(Server.driving.plan_of(id))
  var plan = copy saved
  make_edit(edit plan)
  _ = driver.send(Server.driving.update(id, Edit.of(saved, plan)))
}

pub fn report(driver: TestClient, id: Str, stop: Int, minutes: Int) {
  plan = driver.send(Server.driving.plan_of(id))
  driver.send(Server.driving.report_delay(id, Seen.of(plan), Delay { stop, minutes }))
}

// Someone's request, as the driver's screen would show it now.
pub fn request_from(driver: TestClient, trip_id: Str, name: Str) -> Seen<Request> {
  trip = driver.send(Server.trips.get(trip_id))
  rider = trip.riders.first_where(it => it.name == name) else panic("they haven't asked")
  Seen.of(Request {
    trip_id,
    passenger_id: rider.id,
    leg: rider.leg,
    request_id: rider.request_id,
    status: rider.status,
  })
}

pub fn ask_for(passenger: TestClient, id: Str, from: Int, to: Int) {
  plan = copy passenger.send(Server.trips.get(id)).plan
  _ = passenger.send(Server.riding.ask(id, Seen.of(plan), leg(from, to)))
}

// Returns a new member who has asked to ride.
pub fn waiting(name: Str, id: Str, from: Int, to: Int) -> TestClient {
  passenger = joined(name)
  ask_for(passenger, id, from, to)
  passenger
}

// Returns a new member whom the driver has accepted.
pub fn seated(driver: TestClient, name: Str, id: Str, from: Int, to: Int) -> TestClient {
  passenger = waiting(name, id, from, to)
  driver.send(Server.driving.accept(request_from(driver, id, name)))
  passenger
}

// What their screen would send now, to give up their request.
pub fn seen_request(passenger: TestClient, id: Str) -> Seen<Text> {
  Seen.of(own_request(passenger, id).request_id)
}

pub fn drop_out(passenger: TestClient, id: Str) {
  passenger.send(Server.riding.withdraw(id, seen_request(passenger, id)))
}

// Ann drives 60 trips, and she and Cy have a seat on each of Bo's 30. All leave at the same time.
// Returns the ids of hers, and of his.
pub fn ninety_trips(ann: TestClient, bo: TestClient, cy: TestClient) -> (List<Text>, List<Text>) {
  (anns, bos) = (List.filled_by(60, _ => posted(ann)), List.filled_by(30, _ => posted(bo)))
  for id in bos {
    for passenger in [copy ann, copy cy] { ask_for(passenger, id, 0, 3) }
    for name in ["Ann", "Cy"] { bo.send(Server.driving.accept(request_from(bo, id, name))) }
  }

  (anns, bos)
}

pub fn wait_until(time_of_day: Str) { wait(friday(time_of_day) - Clock.now()) }

// ## What someone is shown

// Their latest request, whatever became of it.
pub fn own_request(passenger: TestClient, id: Str) -> Rider {
  trip = passenger.send(Server.trips.get(id))
  trip.riders.first_where(rider => rider.is_me) else panic("they haven't asked")
}

pub fn price(passenger: TestClient, id: Str) -> (Int, Int) {
  ride = own_request(passenger, id)
  (ride.share, ride.at_most)
}

pub fn route_times(tab: BrowserTab) -> List<Text> { tab.texts(css(".town .time")) }

// This closes its tab, which would otherwise follow changes through days of waiting.
pub fn glance(reader: TestClient, address: Str, look: fn(BrowserTab) -> List<Text>) -> List<Text> {
  tab = reader.open_tab(address)
  texts = look(tab)
  tab.close()
  texts
}

pub fn texts_at(reader: TestClient, address: Str, selector: Str) -> List<Text> {
  glance(reader, address, tab => tab.texts(css(selector)))
}

// Each row of My trips, without the day that the sample trips leave on.
pub fn trip_rows(tab: BrowserTab) -> List<Text> {
  rows = tab.texts(css("td")).chunks(6).map(row => row.join(" | "))
  rows.map(row => row.replace("Friday, Mar 5, 2027 at ", ""))
}

pub fn my_trips(reader: TestClient, period: Period = :upcoming) -> List<Text> {
  glance(reader, "/mine?period={period.name}", trip_rows)
}

// The listings on every page of the board.
pub fn on_board(reader: TestClient, from: Str = "") -> List<Listing> {
  var listings = List<Listing>(), cursor = ""
  loop {
    page = reader.send(Server.board.search(Search { from, cursor }))
    listings.extend(page.listings)
    cursor = page.next else return listings
  }
}

pub fn unread(reader: TestClient) -> List<Text> {
  news = reader.send(Server.news.latest()).filter(item => not item.is_read)
  news.map(item => item.id.event.sentence(item.actor))
}

pub fn mails_to(name: Str, since: Checkpoint) -> List<Text> {
  wait(30s)
  mails = since.outgoing_calls("MAIL {name}@example.com")
  List.filled_by(mails.size, i => last_as_reply(mails[..i + 1]).body.lines().join(" ").trim())
}
