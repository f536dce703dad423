// These tests break each rule in `State.rules` on purpose. The mutations never do, so nothing else
// would notice if a rule were weakened or removed.
import ../share/fares { Leg }
import ../share/plans { Delay, Plan }
import ../share/rides { Status }
import ./sample_trips { anns_trip, early, friday, leg, lisbon_to_porto, set_minutes, timed_plan }
import ./trip { Ride }

// Returns the rule that stops `user_id` from making this edit, or "" if none does. It starts from
// a State whose trip "1" is `saved`, and has one message.
fn broken_rule(
  user_id: Str,
  role: Int = 0,
  now: Moment = early,
  saved: Trip = anns_trip(),
  make_edit: fn(edit State),
) -> Text {
  var before = State {}
  before.trips.insert("1", saved)
  before.messages.insert(("1", "bo", 0), greeting())
  var after = copy before, tx = saved_state.fake_tx(user_id, now, role)
  make_edit(edit after)
  saved_state.run_rules(before, after, edit tx)
  if tx.broken_rule is some(rule) { "{rule}" } else { "" }
}

fn greeting() -> Private<Message> {
  Private("bo", Message { author_id: "bo", text: "Hi", sent_at: early })
}

// The same, for an edit of that trip.
fn broken_by(
  user_id: Str,
  now: Moment = early,
  saved: Trip = anns_trip(),
  make_edit: fn(edit Trip),
) -> Text {
  var trip = copy saved
  make_edit(edit trip)
  broken_rule(user_id, now: now, saved: saved, current => current.trips.put("1", trip))
}

// Sets a ride without any of the checks in trip/actions.stet.
fn force(edit trip: Trip, id: Str, stretches: Leg, status: Status) {
  trip.rides[id] = Ride { leg: stretches, asked_at: early, status }
}

fn force_paid(edit trip: Trip, id: Str) { trip.rides[id].is_paid = true }

test "only staff can set someone else's name" {
  expect broken_rule("ann", current => current.names.put("ann", "Ann")) == ""
  expect broken_rule("bo", current => current.names.put("ann", "Ann")).contains("only staff")
  expect broken_rule("bo", Role.staff.rank(), current => current.names.put("ann", "Ann")) == ""
}

test "a trip starts empty, and stays its poster's" {
  (rule, empty) = ("starts empty", Trip { driver_id: "ann", plan: lisbon_to_porto() })
  expect broken_rule("ann", current => current.trips.put("2", empty)) == ""
  expect broken_rule("bo", current => current.trips.put("2", empty)).contains(rule)
  expect broken_rule("ann", current => current.trips.remove("1")).contains(rule)
  expect broken_by("ann", trip => { trip.driver_id = "di" }).contains(rule)

  filled = anns_trip()
  expect broken_rule("ann", current => current.trips.put("2", filled)).contains(rule)
}

test "no stretch carries more passengers than it has seats" {
  expect broken_by("ann", trip => force(edit trip, "cy", leg(1, 3), :accepted))
    .contains("has seats")
}

test "each passenger's towns lie on the route" {
  expect broken_by("di", trip => force(edit trip, "di", leg(2, 3), :waiting)) == ""
  expect broken_by("di", trip => force(edit trip, "di", leg(2, 4), :waiting))
    .contains("on the route")
  expect broken_by("di", trip => force(edit trip, "di", leg(2, 4), :withdrawn)) == ""

  // Another rule would stop this change first, but a release could start with such a row.
  var trip = anns_trip()
  force(edit trip, "di", leg(2, 4), :accepted)
  expect not trip_rules.all_on_route(trip)
}

test "nobody is put on a stretch that they didn't ask for" {
  rule = "didn't ask for"
  expect broken_by("di", trip => force(edit trip, "di", leg(2, 3), :waiting)) == ""
  expect broken_by("ann", trip => force(edit trip, "di", leg(2, 3), :accepted)).contains(rule)
  expect broken_by("ann", trip => force(edit trip, "bo", leg(0, 3), :accepted)).contains(rule)
  expect broken_by("ann", trip => force(edit trip, "ann", leg(2, 3), :waiting)).contains(rule)
}

test "only the driver gives seats or changes a trip" {
  rule = "only the driver"
  expect broken_by("bo", trip => force(edit trip, "bo", leg(0, 2), :withdrawn)) == ""
  expect broken_by("cy", trip => force(edit trip, "bo", leg(0, 2), :withdrawn)).contains(rule)
  expect broken_by("cy", trip => force(edit trip, "cy", leg(1, 3), :accepted)).contains(rule)
  expect broken_by("cy", trip => { _ = trip.rides.swap_remove("bo") }).contains(rule)
  paid = Ride { leg: leg(0, 2), asked_at: early, status: each(:accepted, :waiting), is_paid: true }
  expect broken_by("bo", trip => { trip.rides["bo"] = paid }).contains(rule)
  expect broken_by("cy", trip => { trip.plan.seats = 2 }).contains(rule)
  expect broken_by("cy", trip => { trip.is_canceled = true }).contains(rule)
}

// The rule that stops an admin from making this edit while they disable `person_id`.
fn broken_by_disabling(
  person_id: Str,
  now: Moment = early,
  saved: Trip = anns_trip(),
  make_edit: fn(edit Trip),
) -> Text {
  var trip = copy saved
  make_edit(edit trip)
  broken_rule("admin", Role.admin.rank(), now, saved, current => {
    current.disabled.put(person_id, now)
    current.trips.put("1", trip)
  })
}

fn force_status(edit trip: Trip, id: Str, status: Status) { trip.rides[id].status = status }

test "staff only cancel the trip, or withdraw the request, of the person whom they're disabling" {
  (rule, person) = ("only the driver", each("ann", "bo", "cy", "di"))
  canceling = broken_by_disabling(person, trip => { trip.is_canceled = true })
  expect if person == "ann" { canceling == "" } else { canceling.contains(rule) }
  for rider in ["bo", "cy"] {
    withdrawing = broken_by_disabling(person, trip => force_status(edit trip, rider, :withdrawn))
    expect if person == rider { withdrawing == "" } else { withdrawing.contains(rule) }
  }

  expect broken_by_disabling(person, trip => force_status(edit trip, "bo", :removed)).contains(rule)
  expect broken_by_disabling(person, trip => force(edit trip, "bo", leg(0, 1), :withdrawn))
    .contains(rule)
  expect broken_by_disabling(person, trip => { trip.plan.seats = 2 }).contains(rule)

  var declined = anns_trip()
  declined.turn_away("cy", early)
  expect broken_by_disabling(
    person,
    saved: declined,
    trip => force_status(edit trip, "cy", :withdrawn),
  ).contains(rule)
}

test "staff can't change a trip that has left, or one of someone who was disabled earlier" {
  departs = lisbon_to_porto().departs
  expect broken_by_disabling("ann", departs, trip => { trip.is_canceled = true })
    .contains("towns ahead")
  expect broken_by_disabling("bo", departs, trip => force_status(edit trip, "bo", :withdrawn))
    .contains("towns ahead")

  afterward = broken_rule("admin", Role.admin.rank(), early + 1ms, current => {
    current.disabled.put("ann", early)
    current.trips.put("1", Trip { ..anns_trip(), is_canceled: true })
  })

  expect afterward.contains("only the driver")
}

test "a trip is final from the moment that it leaves" {
  (rule, departs) = ("towns ahead", lisbon_to_porto().departs)
  expect broken_by("bo", departs - 1ms, trip => force(edit trip, "bo", leg(0, 2), :withdrawn)) == ""
  expect broken_by("bo", departs, trip => force(edit trip, "bo", leg(0, 2), :withdrawn))
    .contains(rule)
  expect broken_by("ann", departs, trip => { trip.plan.departs = departs + 1h }).contains(rule)
  expect broken_by("ann", departs, trip => { trip.is_canceled = true }).contains(rule)
}

test "a trip is final once it's canceled or paid for, whatever the time" {
  var over = anns_trip()
  over.turn_away("cy", early)
  if each(true, false) { over.cancel(early) } else { force_paid(edit over, "bo") }
  expect broken_by("ann", saved: over, trip => { trip.plan.seats = 2 }).contains("towns ahead")
  expect broken_by("ann", saved: over, trip => { trip.is_canceled = not trip.is_canceled })
    .contains("towns ahead")
  expect broken_by("ann", saved: over, trip => { _ = trip.rides.swap_remove("cy") })
    .contains("towns ahead")
}

test "only an accepted passenger of a trip that has left is marked as paid" {
  departs = lisbon_to_porto().departs
  expect broken_by("ann", departs, trip => force_paid(edit trip, "bo")) == ""
  expect broken_by("ann", departs - 1ms, trip => force_paid(edit trip, "bo"))
    .contains("only a final share")
  expect broken_by("ann", departs, trip => force_paid(edit trip, "cy")).contains("who rode")

  canceled = Trip { ..anns_trip(), is_canceled: true }
  expect broken_by("ann", departs, canceled, trip => force_paid(edit trip, "bo"))
    .contains("who rode")
}

// Bo has one of two seats as far as Coimbra, and Cy is waiting in Santarém.
fn timed_trip() -> Trip { Trip { ..anns_trip(), plan: timed_plan() } }

test "on the way, a ride only changes in a town that the car hasn't left" {
  (rule, saved) = ("towns ahead", timed_trip())
  (sooner, later) = (friday("17:20") - 1ms, friday("17:20"))
  expect broken_by("cy", sooner, saved, trip => force_status(edit trip, "cy", :withdrawn)) == ""
  expect broken_by("cy", later, saved, trip => force_status(edit trip, "cy", :withdrawn))
    .contains(rule)
  expect broken_by("ann", sooner, saved, trip => force_status(edit trip, "bo", :removed))
    .contains(rule)
  expect broken_by("di", later, saved, trip => force(edit trip, "di", leg(1, 3), :waiting))
    .contains(rule)
  expect broken_by("ann", sooner, saved, trip => { trip.plan.seats = 3 }).contains(rule)
  expect broken_by("ann", sooner, saved, trip => { trip.is_canceled = true }).contains(rule)
  expect broken_by("ann", later, saved, trip => force_status(edit trip, "cy", :declined))
    .contains(rule)
}

test "staff only strand people as they disable the driver on the way, and never someone aboard" {
  (saved, now) = (timed_trip(), friday("17:00"))
  closing = Trip { ..saved, is_closed: true }
  expect broken_by_disabling("ann", now, saved, trip => { _ = trip.close(now) }) == ""
  expect broken_by_disabling("bo", now, saved, trip => { _ = trip.close(now) })
    .contains("only the driver")
  expect broken_by_disabling("ann", now, saved, trip => force_status(edit trip, "cy", :stranded))
    .contains("only the driver")
  expect broken_by_disabling("ann", now, closing, trip => force_status(edit trip, "bo", :stranded))
    .contains("towns ahead")
  expect broken_by_disabling("bo", now, saved, trip => force_status(edit trip, "bo", :withdrawn))
    .contains("towns ahead")
}

test "a trip is only closed by a disabling on the way, and then takes no request" {
  (rule, saved, now) = ("only closed", timed_trip(), friday("17:00"))
  expect broken_by(each("ann", "bo"), now, saved, trip => { trip.is_closed = true }).contains(rule)
  expect broken_by_disabling("ann", early, saved, trip => { trip.is_closed = true }).contains(rule)

  closed = Trip { ..saved, is_closed: true }
  expect broken_by("ann", now, closed, trip => { trip.is_closed = false }).contains(rule)
  expect broken_by("di", now, closed, trip => force(edit trip, "di", leg(2, 3), :waiting))
    .contains(rule)
}

test "only a request that has lapsed is replaced by one for other towns" {
  (asker, now) = (each("bo", "cy"), each(friday("17:19"), friday("17:20")))
  rule = broken_by(asker, now, timed_trip(), trip => force(edit trip, asker, leg(2, 3), :waiting))
  has_lapsed = asker == "cy" and now == friday("17:20")
  expect if has_lapsed { rule == "" } else { rule.contains("never gets worse") }
}

test "a share is only marked as paid once it's final, and its stretches then stay shut" {
  var saved = timed_trip()
  expect broken_by("ann", friday("17:19"), saved, trip => force_paid(edit trip, "bo"))
    .contains("only a final share")
  expect broken_by("ann", friday("17:20"), saved, trip => force_paid(edit trip, "bo")) == ""

  force_paid(edit saved, "bo")
  expect broken_by("di", early, saved, trip => force(edit trip, "di", leg(2, 3), :waiting)) == ""
  expect broken_by("di", early, saved, trip => force(edit trip, "di", leg(1, 3), :waiting))
    .contains("towns ahead")
}

test "a trip never gets worse for those who have asked" {
  rule = "never gets worse"
  expect broken_by("ann", trip => { trip.plan.stretches[0].fuel = 7.00 }) == ""
  expect broken_by("ann", trip => { trip.plan.stretches[0].fuel = 7.02 }).contains(rule)
  expect broken_by("ann", trip => { trip.plan.stretches[2].tolls = 0.01 }).contains(rule)
  expect broken_by("ann", trip => { trip.plan.stretches[1].to = "Leiria" }).contains(rule)
  expect broken_by("ann", trip => { trip.plan.start = "Faro" }).contains(rule)
  expect broken_by("ann", trip => { trip.plan.currency = :gbp }).contains(rule)
  expect broken_by("ann", trip => { trip.plan.departs -= 1m }).contains(rule)
  expect broken_by("ann", trip => { _ = trip.rides.swap_remove("cy") }).contains(rule)

  // A longer leg would raise their most, so not even their own change may swap it in.
  asker = each("bo", "cy")
  expect broken_by(asker, trip => force(edit trip, asker, leg(0, 3), :waiting)).contains(rule)
}

test "no town's time becomes earlier for those who have asked, and no minutes are emptied" {
  (rule, timed) = ("never gets worse", timed_trip())
  expect broken_by("ann", trip => set_minutes(edit trip.plan, [1, 1, 1])) == ""
  expect broken_by("ann", saved: timed, trip => set_minutes(edit trip.plan, [60, 70, 75])) == ""
  sooner = each([49, 81, 75], [50, 79, 76], [50, 80, 74])
  expect broken_by("ann", saved: timed, trip => set_minutes(edit trip.plan, sooner)).contains(rule)

  next_day = Plan { ..lisbon_to_porto(), departs: timed.plan.departs + 24h }
  expect broken_by("ann", saved: timed, trip => { trip.plan = next_day }).contains(rule)
}

fn force_delay(edit trip: Trip, stop: Int) { trip.plan.delays.push(Delay { stop, minutes: 10 }) }

test "a delay is only added by the driver, on the way to its town" {
  (rule, saved, now) = ("on the way to its town", timed_trip(), friday("17:20"))
  expect broken_by("ann", now - 1ms, saved, trip => force_delay(edit trip, 1)) == ""
  expect broken_by("ann", friday("19:54"), saved, trip => force_delay(edit trip, 3)) == ""
  expect broken_by("bo", now, saved, trip => force_delay(edit trip, 3)).contains("only the driver")
  for (at, stop) in [(now, 1), (now, 4), (friday("16:29"), 3), (friday("19:55"), 3)] {
    expect broken_by("ann", at, saved, trip => force_delay(edit trip, stop)).contains(rule)
  }

  for not_going in [anns_trip(), Trip { ..saved, is_canceled: true }] {
    expect broken_by("ann", now, not_going, trip => force_delay(edit trip, 3)).contains(rule)
  }

  var posted = Trip { driver_id: "ann", plan: timed_plan() }
  force_delay(edit posted, 3)
  expect broken_rule("ann", current => current.trips.put("2", posted)).contains(rule)
}

test "delays are added one at a time, and none is changed or taken back" {
  (rule, now) = ("on the way to its town", friday("17:00"))
  var late = Trip { driver_id: "ann", plan: timed_plan() }
  force_delay(edit late, 2)
  expect broken_by("ann", now, late, trip => force_delay(edit trip, 2)) == ""
  expect broken_by("ann", now, late, trip => {
    for _ in 0..2 { force_delay(edit trip, 2) }
  }).contains(rule)

  expect broken_by("ann", now, late, trip => { trip.plan.delays[0].minutes = 20 }).contains(rule)
  expect broken_by("ann", each(early, now), late, trip => { trip.plan.delays = [] }).contains(rule)
}

test "a trip has minutes for every stretch or none" {
  expect broken_by("ann", trip => set_minutes(edit trip.plan, [50, 80])).contains("every stretch")
}

test "a message is never changed" {
  expect broken_rule("bo", current => current.messages.put(("1", "bo", 1), greeting())) == ""
  expect broken_rule("bo", current => current.messages.remove(("1", "bo", 0)))
    .contains("never changed")
}

test "only staff keep a driver off the board" {
  expect broken_rule("bo", current => current.disabled.put("ann", early)).contains("only staff")
  expect broken_rule("bo", Role.staff.rank(), current => current.disabled.put("ann", early)) == ""
}

test "nobody asks a disabled driver for a ride, but anyone can drop out" {
  var trip = anns_trip()
  trip.withdraw("cy", early)
  is_asking = each(true, false)
  if is_asking { force(edit trip, "cy", leg(2, 3), :waiting) }
  rule = broken_rule("cy", Role.staff.rank(), current => {
    current.disabled.put("ann", early)
    current.trips.put("1", trip)
  })

  expect if is_asking { rule.contains("disabled driver") } else { rule == "" }
}

test "nobody is given a seat while their account is disabled" {
  var trip = anns_trip()
  trip.turn_away("bo", early)
  trip.accept("cy", early)
  disabled_id = each("cy", "di")
  rule = broken_rule("ann", Role.staff.rank(), current => {
    current.disabled.put(disabled_id, early)
    current.trips.put("1", trip)
  })

  expect if disabled_id == "cy" { rule.contains("given a seat") } else { rule == "" }
}

test "only its passenger adds a request, and none is removed" {
  rule = "adds a request"
  expect broken_by("ann", trip => force(edit trip, "di", leg(0, 1), :declined)).contains(rule)

  var declined = anns_trip()
  declined.turn_away("cy", early)
  expect broken_by("ann", saved: declined, trip => { _ = trip.rides.swap_remove("cy") })
    .contains(rule)
}

test "only its driver and its passenger write in a conversation" {
  rule = "write in a conversation"
  expect broken_rule("ann", current => current.messages.put(("1", "bo", 1), greeting())) == ""
  expect broken_rule("cy", current => current.messages.put(("1", "bo", 1), greeting()))
    .contains(rule)
  expect broken_rule("ann", current => current.messages.put(("1", "di", 0), greeting()))
    .contains(rule)
}
