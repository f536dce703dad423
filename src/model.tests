// Plays a generated trip on the server and on a plain model, from its posting until after it has
// arrived or been canceled. The model is written from NOTES.md, and uses none of the app's sums.
import calls { Edit, Seen }
import time
import server/scenarios { TestClient, move_clock, wait }
import ../share/fares { Leg }
import ../share/plans { Cost, Currency, Delay, Plan, Seats, Stretch }
import ../share/rides { Phase, Status }
import ./board { Listing, OwnRide, Search }
import ./driving { Request }
import ./helpers { disable, enable, invited, joined }
import ./main { play }
import ./news
import ./riding
import ./trips { Period }

type Person = bo | cy | di | ed
type Position = Int where 0 <= it <= 10
type Costs = List<(Cost, Cost)> where 1 <= it.size <= 11  // each stretch's fuel and tolls

// The store's time stands still after a small step back, which these are long enough to avoid.
type Minutes = Int where 5 <= it <= 1440
type Timings = List<Minutes> where 1 <= it.size <= 11  // These repeat, to cover every stretch.

type Lateness = Int where 1 <= it <= 240

type Change =
  | costs(Position, Cost, Cost)
  | seats(Seats)
  | currency(Currency)
  | add_town
  | drop_town
  | minutes(Position, Minutes)
  | all_minutes(Minutes?)
  | later
  | earlier

type Step =
  | ask(Person, Position, Position)
  | accept(Person)
  | turn_away(Person)
  | withdraw(Person)
  | change(Change)
  | set_paid(Person, Bool)
  | run_late(Position, Lateness)
  | suspend(Person)  // disable them, and then enable them

type Ending = leaves | canceled | driver_suspended

// What else can happen after that. `reach` sets the clock to a town's time, even an earlier one.
type Turn = drive_on | reach(Position) | before_departure | suspend_driver

// To `join` is to ask and then be accepted, which fills the car sooner than chance would.
type Move = one(Step) | join(Person, Position, Position)
type Moves = List<Move> where 12 <= it.size <= 30
type FewMoves = List<Move> where 3 <= it.size <= 8
type Journey = List<(Turn, FewMoves)> where 3 <= it.size <= 6

fn steps_of(move: Move) -> List<Step> {
  match move {
    :one(step) => [step]
    :join(person, a, b) => [:ask(person, a, b), :accept(person)]
  }
}

// Some of these legs go one stretch past the end of the route.
fn leg_between(a: Position, b: Position, plan: Plan) -> Leg {
  (first, second) = (a % plan.stretches.size, b % (plan.stretches.size + 1))
  Leg { from: min(first, second), to: max(first, second) + 1 }
}

// Some of these towns are one past the end too.
fn delay_at(position: Position, minutes: Lateness, plan: Plan) -> Delay {
  Delay { stop: 1 + position % (plan.stretches.size + 1), minutes }
}

fn add_stretch(edit stretches: List<Stretch>, fuel: Cost, tolls: Cost) {
  id = stretches.size + 1
  stretches.push(Stretch { id, to: "Town {id}", fuel, tolls, minutes: stretches.last()?.minutes })
}

fn changed(take plan: Plan, change: Change) -> Plan {
  var stretches: List<Stretch> = copy plan.stretches
  match change {
    :costs(position, fuel, tolls) => {
      at = position % stretches.size
      stretches[at] = Stretch { ..stretches[at], fuel, tolls }
    }
    :seats(seats) => plan.seats = seats
    :currency(currency) => plan.currency = currency
    :add_town => if stretches.size < 11 { add_stretch(edit stretches, 10.01, 0) }
    :drop_town => if stretches.size > 1 { _ = stretches.pop() }
    :minutes(position, minutes) => {
      at = position % stretches.size
      stretches[at].minutes = minutes
    }
    :all_minutes(minutes) => for edit stretch in stretches {
      stretch.minutes = minutes.map(it => Int(it))
    }
    :later => plan.departs += 1m
    :earlier => plan.departs -= 1m
  }

  Plan { ..plan, stretches }
}

// ## The model

data Booking { leg: Leg, status: Status, is_paid: Bool = false }

data Model {
  plan: Plan,
  now: Moment,
  is_canceled: Bool = false,
  is_closed: Bool = false,
  bookings: Map<Person, Booking> = Map(),
  minutes_late: List<Int> = List.filled(12, 0),  // for each town
  told_of_delay: Set<Person> = Set(),
}

fn is_timed(plan: Plan) -> Bool { plan.stretches[0].minutes is not none }

fn time_of(plan: Plan, town: Int) -> Moment {
  var at = plan.departs
  for stretch in 0..town {
    if plan.stretches[stretch].minutes is some(minutes) { at += 1m * minutes }
  }

  at
}

fn Model.time_at(self, town: Int) -> Moment { time_of(@plan, town) + 1m * @minutes_late[town] }

fn Model.is_late(self) -> Bool { @minutes_late.any(minutes => minutes > 0) }

fn Model.has_left(self, town: Int) -> Bool {
  if town == 0 and @is_late() { return true }
  for _, booking in @bookings {
    if booking.is_paid and (town < booking.leg.to or not is_timed(@plan)) { return true }
  }

  @now >= @time_at(town)
}

fn Model.phase(self) -> Phase {
  if @is_canceled { :canceled } else if @has_left(0) { :left } else { :upcoming }
}

fn Model.is_on_board(self) -> Bool {
  not @is_canceled and not @is_closed and not @has_left(@plan.stretches.size - 1)
}

fn cost_of(plan: Plan, stretch: Int) -> Int {
  plan.stretches[stretch].fuel.units + plan.stretches[stretch].tolls.units
}

fn Model.aboard(self, stretch: Int) -> Int {
  @bookings.count((_, it) => it.status is :accepted and it.leg.from <= stretch < it.leg.to)
}

fn Model.free_seats(self, leg: Leg) -> Int {
  var free: Int = @plan.seats
  for stretch in leg.from..leg.to { free = min(free, @plan.seats - @aboard(stretch)) }
  free
}

// Whether they're waiting or seated, in a town that the car hasn't left.
fn Model.is_asking(self, person: Person) -> Bool {
  booking = @bookings.get(person) else return false
  booking.status is :waiting | :accepted and not @is_canceled and not @has_left(booking.leg.from)
}

fn Model.own_ride(self, person: Person) -> OwnRide? {
  Booking { leg, status, .. } = try @bookings.get(person)
  if status is :accepted {
    return OwnRide { standing: if @now >= @time_at(leg.to) { :got_out } else { :seated }, leg }
  }

  if @is_asking(person) { OwnRide { standing: :waiting, leg } } else { none }
}

// Gives their share and their most.
fn Model.price(self, booking: Booking) -> (Int, Int) {
  is_quote = booking.status is :waiting and not @has_left(booking.leg.from)
  if @is_canceled or not (is_quote or booking.status is :accepted) { return (0, 0) }
  var share = 0, most = 0
  for stretch in booking.leg.from..booking.leg.to {
    var people = 1 + @aboard(stretch)
    if is_quote and @aboard(stretch) < @plan.seats { people += 1 }
    share += cost_of(@plan, stretch) / people
    most += cost_of(@plan, stretch) / 2
  }

  (share, most)
}

// The driver pays whatever the passengers don't.
fn Model.driver_share(self) -> Int {
  if @is_canceled { return 0 }
  var rest = 0
  for stretch in 0..@plan.stretches.size { rest += cost_of(@plan, stretch) }
  for _, booking in @bookings {
    if booking.status is :accepted { rest -= @price(booking).0 }
  }

  rest
}

fn Model.allows(self, plan: Plan) -> Bool {
  if plan.stretches.any(it => (it.minutes is not none) != is_timed(plan)) { return false }
  if not Person.all.any(person => @is_asking(person)) { return true }
  plan.stretches.size == @plan.stretches.size
    and plan.currency == @plan.currency
    and (is_timed(plan) or not is_timed(@plan))
    and plan.departs >= @plan.departs
    and every stretch in 0..plan.stretches.size {
      cost_of(plan, stretch) <= cost_of(@plan, stretch)
        and @aboard(stretch) <= plan.seats
        and time_of(plan, stretch + 1) >= time_of(@plan, stretch + 1)
    }
}

// Returns false if the step should be refused.
fn Model.take_step(edit self, step: Step) -> Bool {
  // It's as if they'd dropped out, where they could have.
  if step is :suspend(person) {
    if @is_asking(person) { @bookings[person].status = :withdrawn }
    return true
  }

  // An edit that changes nothing saves nothing, so a canceled trip has no need to refuse it.
  if step is :change(change) {
    if changed(@plan, change).departs <= @now { return false }
    if @phase() is not :upcoming { return changed(@plan, change) == @plan and not @is_late() }
  }

  if @is_canceled { return false }
  match step {
    :ask(person, a, b) => {
      leg = leg_between(a, b, @plan)
      if @is_asking(person) or leg.to > @plan.stretches.size { return false }
      if @bookings.get(person)?.status == :accepted { return false }
      if @is_closed or @has_left(leg.from) or @free_seats(leg) == 0 { return false }
      @bookings[person] = Booking { leg, status: :waiting }
    }
    :accept(person) if @is_asking(person) => {
      booking = @bookings.get(person) else return false
      if booking.status is not :waiting or @free_seats(booking.leg) == 0 { return false }
      @bookings[person].status = :accepted
    }
    :turn_away(person) if @is_asking(person) => match @bookings.get(person)?.status {
      some(:waiting) => @bookings[person].status = :declined
      some(:accepted) => @bookings[person].status = :removed
      else => return false
    }
    :withdraw(person) if @is_asking(person) => @bookings[person].status = :withdrawn
    :change(change) if @allows(changed(@plan, change)) => @plan = changed(@plan, change)
    :set_paid(person, is_paid) if @bookings.get(person)?.status == :accepted => {
      if not @has_left(@bookings[person].leg.to - 1) { return false }
      @bookings[person].is_paid = is_paid
    }
    :run_late(position, minutes) => return @run_late(delay_at(position, minutes, @plan))
    else => return false
  }

  true
}

fn Model.run_late(edit self, delay: Delay) -> Bool {
  last = @plan.stretches.size
  if not is_timed(@plan) or not @has_left(0) { return false }
  if delay.stop > last or @has_left(delay.stop) { return false }
  if any town in delay.stop..=last { @minutes_late[town] + delay.minutes > 240 } { return false }
  for town in delay.stop..=last {
    @minutes_late[town] += delay.minutes
    for person, booking in copy @bookings {
      is_in = booking.status is :accepted or @is_asking(person)
      if is_in and (booking.leg.from == town or booking.leg.to == town) {
        _ = @told_of_delay.add(person)
      }
    }
  }

  @plan.delays.push(delay)  // This is only for the plan that a screen would pass back.
  true
}

fn Model.suspend_driver(edit self) {
  if @phase() is :upcoming { @is_canceled = true }
  if @is_canceled or @has_left(@plan.stretches.size - 1) { return }
  @is_closed = true
  for person in Person.all {
    if @is_asking(person) { @bookings[person].status = :stranded }
  }
}

// ## The server

// `members` has each Person's client and id.
data Scene { id: Text, driver: TestClient, members: List<(TestClient, Text)> }

fn Scene.client(self, person: Person) -> TestClient { @members[Int(person)].0 }

// Each call is made from a screen that's up to date, so only the rules can refuse it.
fn Scene.request(self, person: Person, model: Model) -> Request {
  booking = model.bookings.get(person)
    else Booking { leg: Leg { from: 0, to: 1 }, status: :waiting }
  passenger_id = @members[Int(person)].1
  trip = @driver.send(Server.trips.get(@id))
  request_id = trip.riders.first_where(it => it.id == passenger_id)?.request_id else ""
  Request { trip_id: @id, passenger_id, leg: booking.leg, request_id, status: booking.status }
}

fn Scene.take_step(edit self, step: Step, model: Model) -> Bool {
  reply = match step {
    :ask(person, a, b) => {
      leg = leg_between(a, b, model.plan)
      @client(person).post_call(Server.riding.ask(@id, Seen.of(model.plan), leg))
    }
    :accept(person) => @driver.post_call(Server.driving.accept(Seen.of(@request(person, model))))
    :turn_away(person) =>
      @driver.post_call(Server.driving.turn_away(Seen.of(@request(person, model))))
    :withdraw(person) => {
      request_id = copy @request(person, model).request_id
      @client(person).post_call(Server.riding.withdraw(@id, Seen.of(request_id)))
    }
    :change(change) => {
      @driver.post_call(
        Server.driving.update(@id, Edit.of(model.plan, changed(model.plan, change)))
      )
    }
    :set_paid(person, is_paid) => {
      @driver.post_call(Server.driving.set_paid(@id, @members[Int(person)].1, is_paid))
    }
    :run_late(position, minutes) => {
      delay = delay_at(position, minutes, model.plan)
      @driver.post_call(Server.driving.report_delay(@id, Seen.of(model.plan), delay))
    }
    :suspend(person) => {
      disable(person.name)
      @members[Int(person)].0 = enable(person.name)
      return true
    }
  }

  expect reply.status() is 200 | 400 | 404
  reply.status() == 200
}

// `reader` is none for the driver.
fn Scene.expect_trip(self, model: Model, reader: Person?) {
  client = if reader is some(person) { @client(person) } else { copy @driver }
  period: Period = if model.now >= model.time_at(model.plan.stretches.size) {
    :past
  } else {
    :upcoming
  }

  own_trips = copy client.send(Server.trips.mine(period, "")).trips
  own_status = if reader is some(person) { model.bookings.get(person)?.status } else { none }
  is_stranger = reader is not none and own_status is none
  expect own_trips.size == if is_stranger { 0 } else { 1 }
  if is_stranger and not model.is_on_board() {
    expect client.send(Server.trips.get(@id)) fails e and e.kind is :not_found
    return
  }

  trip = client.send(Server.trips.get(@id))
  expect is_stranger or own_trips.has(trip)
  expect trip.plan == model.plan and trip.phase == model.phase()
  for town in 0..=model.plan.stretches.size {
    expect trip.plan.time_at(town) == model.time_at(town)
    expect trip.plan.minutes_late_at(town) == model.minutes_late[town]
  }

  expect trip.is_on_the_way
    == (is_timed(model.plan) and model.phase() is :left and period is :upcoming)
  expect trip.driver_share == model.driver_share()
  visible = model.bookings.filter((person, booking) => {
    reader is none or reader == person or (own_status == :accepted and booking.status is :accepted)
  })

  expect trip.riders.size == visible.size
  for person, booking in visible {
    rider = trip.riders.first_where(it => it.id == @members[Int(person)].1)
      else panic("a rider is missing")
    expect rider.leg == booking.leg and rider.status == booking.status
    expect (rider.share, rider.at_most) == model.price(booking)
    expect rider.is_paid
      == if reader is none or reader == person { some(booking.is_paid) } else { none }
  }
}

// The page works out a listing's quote with these same calls.
fn Scene.expect_board(self, model: Model) {
  listings = copy @driver.send(Server.board.search(Search {})).listings
  expect listings.size == if model.is_on_board() { 1 } else { 0 }
  for listing in listings {
    (loads, leg, seats) = (listing.loads, listing.leg, listing.plan.seats)
    quote = (fares.share_on_joining(loads, leg, seats), fares.at_most(loads, leg))
    last = model.plan.stretches.size
    whole_way = Leg {
      from: List.filled_by(last, town => town).count(town => model.has_left(town)),
      to: last,
    }

    expect leg == whole_way and listing.plan == model.plan
    expect quote == model.price(Booking { leg: whole_way, status: :waiting })
    expect fares.free_seats(loads, leg, seats) == model.free_seats(whole_way)
    expect listing.own_ride is none
    for person in Person.all {
      expect @client(person).send(Server.board.search(Search {})).listings
        == [Listing { ..listing, is_own: false, own_ride: model.own_ride(person) }]
    }
  }
}

fn Scene.expect_same(self, model: Model) {
  @expect_trip(model, none)
  for person in Person.all {
    @expect_trip(model, person)
    latest = @client(person).send(Server.news.latest())
    expect latest.any(item => item.id.event is :running_late) == model.told_of_delay.has(person)
  }

  @expect_board(model)
}

fn Scene.play_steps(edit self, edit model: Model, moves: [Move]) {
  @expect_same(model)
  for step in moves.flat_map(steps_of) {
    is_done = @take_step(step, model)
    is_allowed = model.take_step(step)
    expect is_done == is_allowed
    if is_done { @expect_same(model) }
  }
}

fn Scene.suspend_driver(edit self, edit model: Model) {
  disable("Ann")
  @driver = enable("Ann")
  model.suspend_driver()
}

fn Scene.take_turn(edit self, edit model: Model, turn: Turn) {
  towns = List.filled_by(model.plan.stretches.size + 1, town => model.time_at(town))
  at = match turn {
    :drive_on => towns.first_where(it => it > model.now) else model.now
    :reach(position) => towns[position % towns.size]
    :before_departure => model.plan.departs - 2h
    :suspend_driver => return @suspend_driver(edit model)
  }

  move_clock(at - Clock.now())
  model.now = at
}

fn post_trip(costs: Costs, timings: Timings?, seats: Seats) -> (Scene, Model) {
  var stretches = List<Stretch>()
  for (fuel, tolls) in costs { add_stretch(edit stretches, fuel, tolls) }
  if timings is some(minutes) {
    for i, edit stretch in stretches { stretch.minutes = minutes[i % minutes.size] }
  }

  (driver, members) = (joined("Ann"), Person.all.map(person => invited(person.name)))
  departs = time.parse("2027-03-01T11:00:00Z") else panic("that's a time")
  plan = Plan { start: "Town 0", stretches, departs, seats }
  (
    Scene { id: driver.send(Server.driving.post(plan)), driver, members },
    Model { plan, now: Clock.now() },
  )
}

test "whatever happens to a trip, everyone is sent what a plain model gives" (
  costs: Costs,
  timings: Timings?,
  seats: Seats,
  before: Moves,
  ending: Ending,
  after: Moves,
) with scenarios {
  set_time_limit(5m)
  play(() => {
    var (scene, model) = post_trip(costs, timings, seats)
    scene.play_steps(edit model, before)

    match ending {
      :leaves => {
        wait(model.plan.departs - Clock.now())
        model.now = model.plan.departs
      }
      :canceled => {
        scene.driver.send(Server.driving.cancel(scene.id))
        model.is_canceled = true
      }
      :driver_suspended => scene.suspend_driver(edit model)
    }

    scene.play_steps(edit model, after)
  })
}

test "whatever happens on the way, or to the clock, everyone is sent what a plain model gives" (
  costs: Costs,
  timings: Timings,
  seats: Seats,
  before: FewMoves,
  journey: Journey,
) with scenarios {
  set_time_limit(5m)
  play(() => {
    var (scene, model) = post_trip(costs, timings, seats)
    scene.play_steps(edit model, before)
    scene.take_turn(edit model, :drive_on)
    for (turn, moves) in journey {
      scene.play_steps(edit model, moves)
      scene.take_turn(edit model, turn)
    }

    scene.expect_same(model)
  })
}
