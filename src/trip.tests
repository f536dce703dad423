import ./sample_trips { anns_trip, early, friday, leg, lisbon_to_porto, timed_plan }

fn passenger_counts(trip: Trip) -> List<Int> { trip.loads().map(load => Int(load.passengers)) }

test "only an accepted passenger takes a seat, and only between their own towns" {
  var trip = anns_trip()
  expect passenger_counts(trip) == [1, 1, 0]
  trip.ask("di", leg(2, 3), early, "r1")
  trip.accept("di", early)
  expect passenger_counts(trip) == [1, 1, 1]
}

test "a refusal names the stretch that's full" {
  var trip = anns_trip()
  full = "There's no seat left from Santarém to Coimbra."
  expect trip.accept("cy", early) fails e and e.message == full
  expect trip.ask("di", leg(1, 3), early, "r1") fails e and e.message == full
}

test "a seat is free again once its passenger drops out or is removed" {
  var trip = anns_trip()
  if each(true, false) { trip.withdraw("bo", early) } else { trip.turn_away("bo", early) }
  trip.accept("cy", early)
  expect passenger_counts(trip) == [0, 1, 1]
  expect trip.accept("bo", early) fails e and e.message == no_longer_waiting
}

test "nobody asks twice, on their own trip, or for a town that isn't on it" {
  var trip = anns_trip()
  expect trip.ask(each("bo", "cy"), leg(2, 3), early, "r1") fails e
    and e.message.contains("already asked")
  expect trip.ask("ann", leg(2, 3), early, "r1") fails e
    and e.message == "You're driving this trip."
  expect trip.ask("di", leg(2, 4), early, "r1") fails e
    and e.message.contains("doesn't go that far")
}

test "someone who was declined may ask again" {
  var trip = anns_trip()
  trip.turn_away("cy", early)
  expect trip.rides.get("cy")?.status == :declined
  trip.ask("cy", leg(2, 3), early, "r2")
  expect trip.rides.get("cy") == Ride { leg: leg(2, 3), asked_at: early, request_id: "r2" }
}

test "a trip that's been paid for stays final, even if the clock is set back" {
  var trip = anns_trip()
  trip.set_paid("bo", true, trip.plan.departs)
  left = "This trip has already left."
  expect trip.cancel(early) fails e and e.message == left
  expect trip.turn_away("bo", early) fails e and e.message == left
  expect trip.withdraw("bo", early) fails e and e.message == left
  expect trip.ask("di", leg(2, 3), early, "r1") fails e and e.message == left
  expect trip.change_plan(lisbon_to_porto(seats: 2), early) fails e and e.message == left

  // If it was ticked off while the clock ran fast, the driver can take that back.
  trip.set_paid("bo", false, early)
  expect trip.progress(early).phase() is :upcoming
}

// ## On the way

// Bo has a seat for the whole way, Cy has one from Coimbra, and Di is waiting in Santarém.
fn trip_on_the_way() -> Trip {
  var trip = Trip { driver_id: "ann", plan: timed_plan() }
  for (id, from) in [("bo", 0), ("cy", 2), ("di", 1)] { trip.ask(id, leg(from, 3), early, "r1") }
  for id in ["bo", "cy"] { trip.accept(id, early) }
  trip
}

test "everything is allowed until the car leaves someone's town, and then refused by its name" {
  var trip = trip_on_the_way()
  step: Step = each(:ask(:ed, 1, 1), :accept(:di), :turn_away(:di), :withdraw(:di))
  if step is :accept(_) { trip.withdraw("cy", early) }
  expect take_step(edit trip, step, friday("17:20")) fails e
    and e.message == "The car has already left Santarém."
  take_step(edit trip, step, friday("17:20") - 1ms)
}

test "a passenger is only removed, or drops out, before the car leaves their town" {
  var trip = trip_on_the_way()
  step: Step = each(:turn_away(:cy), :withdraw(:cy))
  expect take_step(edit trip, step, friday("18:40")) fails e
    and e.message == "The car has already left Coimbra."
  take_step(edit trip, step, friday("18:39"))
  expect passenger_counts(trip) == [1, 1, 1]
}

test "someone whose request has lapsed may ask from further on, but nobody takes a second seat" {
  var trip = trip_on_the_way()
  trip.withdraw("cy", early)
  for (id, now) in [("di", friday("17:19")), ("bo", friday("17:20"))] {
    expect trip.ask(id, leg(2, 3), now, "r2") fails e and e.message.contains("already asked")
  }

  trip.ask("di", leg(2, 3), friday("17:20"), "r2")
}

test "a clock that's set back reopens no stretch before a paid passenger gets out" {
  var trip = Trip { driver_id: "ann", plan: timed_plan() }
  trip.ask("bo", leg(1, 2), early, "r1")
  trip.accept("bo", early)
  expect trip.set_paid("bo", true, friday("17:19")) fails e
    and e.message == "Their share isn't final until the car leaves Santarém."
  trip.set_paid("bo", true, friday("17:20"))
  expect trip.progress(early).next_stop == 2
  expect trip.cancel(early) fails e and e.message == "This trip has already left."
  trip.set_paid("bo", false, early)
  expect trip.progress(early).next_stop == 0
}

// ## Against a plain model

type Person = bo | cy | di | ed
type Position = Int where 0 <= it <= 2

// `ask` is for the stretches from one of its positions through the other.
type Step = ask(Person, Position, Position) | accept(Person) | turn_away(Person) | withdraw(Person)

fn take_step(edit trip: Trip, step: Step, now: Moment = early) {
  match step {
    :ask(person, a, b) => trip.ask(person.name, leg(min(a, b), max(a, b) + 1), now, "r1")
    :accept(person) => trip.accept(person.name, now)
    :turn_away(person) => trip.turn_away(person.name, now)
    :withdraw(person) => trip.withdraw(person.name, now)
  }
}

// Deals out each stretch like cards, a cent to everyone in the car, for as long as there's enough
// for a whole round. What's left is the driver's.
fn dealt_shares(trip: Trip) -> Map<Text, Int> {
  var shares = Map<Text, Int>()
  for stretch, cost in [1001, 2000, 1550] {
    var car: List<Text> = ["ann"], left = cost
    for id, ride in trip.rides {
      if ride.status is :accepted and ride.leg.from <= stretch < ride.leg.to { car.push(id) }
    }

    expect car.size - 1 <= trip.plan.seats
    while left >= car.size {
      for id in car { shares.get_or_insert(id, 0) += 1 }
      left -= car.size
    }

    shares.get_or_insert("ann", 0) += left
  }

  shares
}

test "whatever people do, their shares match those that are dealt by hand" (steps: List<Step>) {
  var trip = Trip { driver_id: "ann", plan: lisbon_to_porto() }
  for step in steps {
    take_step(edit trip, step) catch _ {}
  }

  (loads, progress, dealt) = (trip.loads(), trip.progress(early), dealt_shares(trip))
  expect dealt.get("ann") == fares.driver_share(loads)
  for id, ride in trip.rides {
    share = ride.share(loads, trip.plan.seats, progress)
    expect share <= ride.at_most(loads, progress)
    if ride.status is not :waiting { expect share == (dealt.get(id) else 0) }

    // A quote is just what they pay if they're accepted next.
    var with_them = copy trip
    with_them.accept(id, early) catch _ { continue }
    expect dealt_shares(with_them).get(id) == share
  }
}
