import calls { Edit, Seen }
import server/access_test { Customer }
import server/request_search
import server/scenarios { TestClient, anonymous, wait }
import server/two_worlds
import ../share/plans { Delay, Plan }
import ./account
import ./conversations
import ./driving
import ./helpers {
  ask_for, change_plan, drop_out, id_of, invited, joined, own_request, posted, report, request_from,
  seated, seen_request, signed_in, waiting,
}
import ./main { play }
import ./people
import ./riding
import ./sample_trips { leg, lisbon_to_porto, timed_plan }
import ./trips

// This fails if a user can see or change what's another's, or use what's only for staff. It finds
// each export by itself, so only what the app is meant to share is listed.
test "each route keeps users apart" with scenarios {
  set_time_limit(5m)
  access_test.run(play, set_up_users, [
    :shared("/_calls/account/join"),
    :shared("/_calls/reset/*"),
    :shared("/_calls/board/*"),
    :shared("/_calls/riding/ask"),
    :shared("/_calls/trips/get"),
  ])
}

// Each seed takes about 20 seconds, and the rules are proved as well, so this tries only a few.
test "no request breaks a rule, or panics" with scenarios {
  set_time_limit(5m)
  request_search.run(play, each(1, 2, 3), set_up_users)
}

// The first test lets a `:shared` route send anything. These play a scene twice, changing only
// a secret, and fail if any route then sends an outsider something different.
test "only staff can tell what a member's email address is" with scenarios {
  set_time_limit(5m)
  two_worlds.run(play, worlds => {
    (admin, (bo, _)) = (signed_in("admin"), invited("bo"))
    _ = worlds.secretly_either(
      owner: admin,
      outsiders: [bo, anonymous()],
      () => admin.post_call(Server.people.invite("Ann", "ann@example.com", :member)),
      () => admin.post_call(Server.people.invite("Ann", "amy@example.com", :member)),
    )
  })
}

test "only the driver can tell that someone has asked to ride" with scenarios {
  set_time_limit(5m)
  two_worlds.run(play, worlds => {
    (ann, bo) = (joined("Ann"), joined("Bo"))
    id = posted(ann)
    cy = seated(ann, "Cy", id, 0, 3)
    _ = worlds.secretly(
      owner: bo,
      outsiders: [copy cy, signed_in("admin"), anonymous()],
      () => bo.post_call(Server.riding.ask(id, Seen.of(lisbon_to_porto()), leg(0, 2))),
    )

    drop_out(cy, id)
  })
}

test "someone outside the car can't tell who has a seat" with scenarios {
  set_time_limit(5m)
  two_worlds.run(play, worlds => {
    ann = joined("Ann")
    id = posted(ann)
    for name in ["Bo", "Cy"] { _ = waiting(name, id, 0, 2) }
    (bos, cys) = (request_from(ann, id, "Bo"), request_from(ann, id, "Cy"))
    outsiders = [waiting("Di", id, 0, 3), signed_in("admin")]
    _ = worlds.secretly_either(
      owner: ann,
      outsiders: outsiders,
      () => ann.post_call(Server.driving.accept(bos)),
      () => ann.post_call(Server.driving.accept(cys)),
    )

    for outsider in outsiders {
      _ = outsider.post_call(Server.driving.turn_away(bos))
      _ = outsider.post_call(Server.conversations.get(id, bos.value.passenger_id))
      _ = outsider.post_call(Server.trips.mine(:upcoming, ""))
    }

    drop_out(outsiders[0], id)
  })
}

test "nobody else can tell who has paid, even in the same car" with scenarios {
  set_time_limit(5m)
  two_worlds.run(play, worlds => {
    ann = joined("Ann")
    id = ann.send(Server.driving.post(Plan { ..lisbon_to_porto(), departs: Clock.now() + 1m }))
    (di, bo, cy) =
      (waiting("Di", id, 0, 3), seated(ann, "Bo", id, 0, 2), seated(ann, "Cy", id, 1, 2))
    wait(1m)
    ticking_off = Server.driving.set_paid(id, own_request(bo, id).id, true)
    outsiders = [copy cy, di, signed_in("admin")]
    _ = worlds.secretly(owner: ann, outsiders: outsiders, () => ann.post_call(ticking_off))

    // two_worlds can't make up an Edit, a Seen or a request's id by itself.
    plan = ann.send(Server.driving.plan_of(id))
    for outsider in outsiders {
      _ = outsider.post_call(Server.driving.update(id, Edit.of(plan, lisbon_to_porto())))
      _ = outsider.post_call(Server.driving.report_delay(id, Seen.of(plan), Delay {
        stop: 3,
        minutes: 5,
      }))
    }

    _ = cy.post_call(Server.riding.withdraw(id, seen_request(cy, id)))
  })
}

test "nobody else can tell that a passenger has written to the driver" with scenarios {
  set_time_limit(5m)
  two_worlds.run(play, worlds => {
    ann = joined("Ann")
    id = posted(ann)
    bo = seated(ann, "Bo", id, 0, 2)
    sending = Server.conversations.send(id, own_request(bo, id).id, "I'm at 12 Rua Augusta.")
    di = waiting("Di", id, 0, 3)
    _ = worlds.secretly(
      owner: bo,
      outsiders: [seated(ann, "Cy", id, 0, 3), copy di, signed_in("admin")],
      () => bo.post_call(sending),
    )

    drop_out(di, id)
  })
}

// List what a lower role may use after `except`, so that a route that's added later is refused too.
const only_for_admins = """
  /_calls/people/* except /_calls/people/list /_calls/people/invite /_calls/people/withdraw
  /_calls/people/set_disabled
  """

// This is called for each of two users, on one server. If the test can't make an export work, it
// prints a line to add here, and a release waits for that.
fn set_up_users(name: Str) -> Customer {
  (user, signed_out, admin) = (joined(name), joined("old-{name}"), signed_in("admin"))
  joined("spare-{name}").send(Server.account.change_password("a-password", "another-password"))
  expect signed_out.post("/_calls/sign_out", "").status() == 204
  ((clerk, _), (leaver, leaver_id)) =
    (invited("clerk-{name}", :staff), invited("left-{name}", :staff))

  // This gives the search a disabling to start from.
  admin.send(Server.people.set_disabled(id_of(admin, "spare-{name}"), true))

  id = user.send(Server.driving.post(Plan { ..lisbon_to_porto(), note: "Ask for {name}." }))
  passenger = seated(user, "rider-{name}", id, 0, 2)
  for asker in [copy clerk, copy leaver] { ask_for(asker, id, 1, 3) }
  user.send(Server.driving.turn_away(request_from(user, id, "clerk-{name}")))
  drop_out(passenger, id)
  ask_for(passenger, id, 0, 1)
  passenger_id = copy own_request(passenger, id).id
  passenger.send(Server.conversations.send(id, passenger_id, "See you there, {name}."))
  for plan in [lisbon_to_porto(), timed_plan()] {
    settle_a_trip(user, passenger, "rider-{name}", plan)
  }

  change_plan(user, id, plan => { plan = Plan { ..timed_plan(), seats: 1, note: plan.note } })
  Customer {
    people: [user, passenger],
    staff: [copy admin, copy clerk],  // They may see every user's data.
    staff_only: ["/_calls/people/*"],
    refused: [(signed_out, "/_calls/account/my_name"), (clerk, only_for_admins)],
    leavers: [(leaver, admin.new_call(Server.people.set_disabled(leaver_id, true)))],
  }
}

// If the plan has minutes, the car is still on its way afterward.
fn settle_a_trip(driver: TestClient, passenger: TestClient, passenger_name: Str, plan: Plan) {
  id = driver.send(Server.driving.post(Plan { ..plan, departs: Clock.now() + 5s }))
  ask_for(passenger, id, 0, 1)
  request = request_from(driver, id, passenger_name)
  driver.send(Server.driving.accept(request))
  wait(5s)
  driver.send(Server.driving.set_paid(id, request.value.passenger_id, true))
  if plan.has_times() { report(driver, id, 2, 25) }
}
