// Plays a generated trip on the server and on a plain model, from its posting until after it has
// left or been canceled. The model is written from NOTES.md, and uses none of the app's sums.
import calls { Edit, Seen }
import time
import server/scenarios { TestClient, wait }
import ../share/fares { Leg }
import ../share/plans { Cost, Currency, Plan, Seats, Stretch }
import ../share/rides { Phase, Status }
import ./account { joined }
import ./board { Search }
import ./driving { Request }
import ./main { play }
import ./people { disable, enable, invited }
import ./riding
import ./trips { Period }

type Person = bo | cy | di | ed
type Position = Int where 0 <= it <= 10
type Costs = List<(Cost, Cost)> where 1 <= it.size <= 11  // each stretch's fuel and tolls

type Change =
  | costs(Position, Cost, Cost)
  | seats(Seats)
  | currency(Currency)
  | add_town
  | drop_town
  | later
  | earlier

type Step =
  | ask(Person, Position, Position)
  | accept(Person)
  | turn_away(Person)
  | withdraw(Person)
  | change(Change)
  | set_paid(Person, Bool)
  | suspend(Person)  // disable them, and then enable them

type Ending = leaves | canceled | driver_suspended

// To `join` is to ask and then be accepted, which fills the car sooner than chance would.
type Move = one(Step) | join(Person, Position, Position)
type Moves = List<Move> where 12 <= it.size <= 30

fn steps_of(move: Move) -> List<Step> {
  match move {
    :one(step) => [step]
    :join(person, a, b) => [:ask(person, a, b), :accept(person)]
  }
}

// Some of these legs go one stretch past the end of the route.
fn leg_between(a: Position, b: Position, plan: Plan) -> Leg {
  (first, second) = (a % plan.stretches.size, b % (plan.stretches.size + 1))
  Leg { from: min(first, second), to: max(first, second) + 1 }
}

fn add_stretch(edit stretches: List<Stretch>, fuel: Cost, tolls: Cost) {
  id = stretches.size + 1
  stretches.push(Stretch { id, to: "Town {id}", fuel, tolls })
}

fn changed(take plan: Plan, change: Change) -> Plan {
  var stretches: List<Stretch> = copy plan.stretches
  match change {
    :costs(position, fuel, tolls) => {
      at = position % stretches.size
      stretches[at] = Stretch { ..stretches[at], fuel, tolls }
    }
    :seats(seats) => plan.seats = seats
    :currency(currency) => plan.currency = currency
    :add_town => if stretches.size < 11 { add_stretch(edit stretches, 10.01, 0) }
    :drop_town => if stretches.size > 1 { _ = stretches.pop() }
    :later => plan.departs += 1m
    :earlier => plan.departs -= 1m
  }

  Plan { ..plan, stretches }
}

// ## The model

data Booking { leg: Leg, status: Status, is_paid: Bool = false }
data Model { plan: Plan, phase: Phase = :upcoming, bookings: Map<Person, Booking> = Map() }

fn cost_of(plan: Plan, stretch: Int) -> Int {
  plan.stretches[stretch].fuel.units + plan.stretches[stretch].tolls.units
}

fn Model.aboard(self, stretch: Int) -> Int {
  @bookings.count((_, it) => it.status is :accepted and it.leg.from <= stretch < it.leg.to)
}

fn Model.free_seats(self, leg: Leg) -> Int {
  var free: Int = @plan.seats
  for stretch in leg.from..leg.to { free = min(free, @plan.seats - @aboard(stretch)) }
  free
}

fn Model.is_asking(self, person: Person) -> Bool {
  @bookings.get(person)?.status is some(:waiting | :accepted)
}

// Gives their share and their most.
fn Model.price(self, booking: Booking) -> (Int, Int) {
  is_quote = booking.status is :waiting and @phase is :upcoming
  if @phase is :canceled or not (is_quote or booking.status is :accepted) { return (0, 0) }
  var share = 0, most = 0
  for stretch in booking.leg.from..booking.leg.to {
    var people = 1 + @aboard(stretch)
    if is_quote and @aboard(stretch) < @plan.seats { people += 1 }
    share += cost_of(@plan, stretch) / people
    most += cost_of(@plan, stretch) / 2
  }

  (share, most)
}

// The driver pays whatever the passengers don't.
fn Model.driver_share(self) -> Int {
  if @phase is :canceled { return 0 }
  var rest = 0
  for stretch in 0..@plan.stretches.size { rest += cost_of(@plan, stretch) }
  for _, booking in @bookings {
    if booking.status is :accepted { rest -= @price(booking).0 }
  }

  rest
}

fn Model.allows(self, plan: Plan) -> Bool {
  if not Person.all.any(person => @is_asking(person)) { return true }
  plan.stretches.size == @plan.stretches.size
    and plan.currency == @plan.currency
    and plan.departs >= @plan.departs
    and every stretch in 0..plan.stretches.size {
      cost_of(plan, stretch) <= cost_of(@plan, stretch) and @aboard(stretch) <= plan.seats
    }
}

// Returns false if the step should be refused.
fn Model.take_step(edit self, step: Step) -> Bool {
  // It's as if they'd dropped out, where they could have.
  if step is :suspend(person) {
    if @phase is :upcoming and @is_asking(person) { @bookings[person].status = :withdrawn }
    return true
  }

  // An edit that changes nothing saves nothing, so a canceled trip has no need to refuse it.
  if @phase is :canceled and step is :change(change) { return changed(@plan, change) == @plan }
  if @phase != (if step is :set_paid(_, _) { Phase.left } else { Phase.upcoming }) { return false }
  match step {
    :ask(person, a, b) => {
      leg = leg_between(a, b, @plan)
      if @is_asking(person) or leg.to > @plan.stretches.size { return false }
      if @free_seats(leg) == 0 { return false }
      @bookings[person] = Booking { leg, status: :waiting }
    }
    :accept(person) => {
      booking = @bookings.get(person) else return false
      if booking.status is not :waiting or @free_seats(booking.leg) == 0 { return false }
      @bookings[person].status = :accepted
    }
    :turn_away(person) => match @bookings.get(person)?.status {
      some(:waiting) => @bookings[person].status = :declined
      some(:accepted) => @bookings[person].status = :removed
      else => return false
    }
    :withdraw(person) if @is_asking(person) => @bookings[person].status = :withdrawn
    :change(change) if @allows(changed(@plan, change)) => @plan = changed(@plan, change)
    :set_paid(person, is_paid) if @bookings.get(person)?.status == :accepted => {
      @bookings[person].is_paid = is_paid
    }
    else => return false
  }

  true
}

// ## The server

// `members` has each Person's client and id.
data Scene { id: Text, driver: TestClient, members: List<(TestClient, Text)> }

fn Scene.client(self, person: Person) -> TestClient { @members[Int(person)].0 }

// Each call is made from a screen that's up to date, so only the rules can refuse it.
fn Scene.request(self, person: Person, model: Model) -> Request {
  booking = model.bookings.get(person)
    else Booking { leg: Leg { from: 0, to: 1 }, status: :waiting }
  passenger_id = @members[Int(person)].1
  trip = @driver.send(Server.trips.get(@id))
  request_id = trip.riders.first_where(it => it.id == passenger_id)?.request_id else ""
  Request { trip_id: @id, passenger_id, leg: booking.leg, request_id, status: booking.status }
}

fn Scene.take_step(edit self, step: Step, model: Model) -> Bool {
  reply = match step {
    :ask(person, a, b) => {
      leg = leg_between(a, b, model.plan)
      @client(person).post_call(Server.riding.ask(@id, Seen.of(model.plan), leg))
    }
    :accept(person) => @driver.post_call(Server.driving.accept(Seen.of(@request(person, model))))
    :turn_away(person) =>
      @driver.post_call(Server.driving.turn_away(Seen.of(@request(person, model))))
    :withdraw(person) => {
      request_id = copy @request(person, model).request_id
      @client(person).post_call(Server.riding.withdraw(@id, Seen.of(request_id)))
    }
    :change(change) => {
      @driver.post_call(
        Server.driving.update(@id, Edit.of(model.plan, changed(model.plan, change)))
      )
    }
    :set_paid(person, is_paid) => {
      @driver.post_call(Server.driving.set_paid(@id, @members[Int(person)].1, is_paid))
    }
    :suspend(person) => {
      disable(person.name)
      @members[Int(person)].0 = enable(person.name)
      return true
    }
  }

  expect reply.status() is 200 | 400 | 404
  reply.status() == 200
}

// `reader` is none for the driver.
fn Scene.expect_trip(self, model: Model, reader: Person?) {
  client = if reader is some(person) { @client(person) } else { copy @driver }
  period: Period = if model.phase is :left { :past } else { :upcoming }
  own_trips = copy client.send(Server.trips.mine(period, "")).trips
  own_status = if reader is some(person) { model.bookings.get(person)?.status } else { none }
  is_stranger = reader is not none and own_status is none
  expect own_trips.size == if is_stranger { 0 } else { 1 }
  if is_stranger and model.phase is not :upcoming {
    expect client.send(Server.trips.get(@id)) fails e and e.kind is :not_found
    return
  }

  trip = client.send(Server.trips.get(@id))
  expect is_stranger or own_trips.has(trip)
  expect trip.plan == model.plan and trip.phase == model.phase
  expect trip.driver_share == model.driver_share()
  visible = model.bookings.filter((person, booking) => {
    reader is none or reader == person or (own_status == :accepted and booking.status is :accepted)
  })

  expect trip.riders.size == visible.size
  for person, booking in visible {
    rider = trip.riders.first_where(it => it.id == @members[Int(person)].1)
      else panic("a rider is missing")
    expect rider.leg == booking.leg and rider.status == booking.status
    expect (rider.share, rider.at_most) == model.price(booking)
    expect rider.is_paid
      == if reader is none or reader == person { some(booking.is_paid) } else { none }
  }
}

// The page works out a listing's quote with these same calls.
fn Scene.expect_board(self, model: Model) {
  listings = copy @driver.send(Server.board.search(Search {})).listings
  expect listings.size == if model.phase is :upcoming { 1 } else { 0 }
  for listing in listings {
    (loads, leg, seats) = (listing.loads, listing.leg, listing.plan.seats)
    quote = (fares.share_on_joining(loads, leg, seats), fares.at_most(loads, leg))
    whole_way = Leg { from: 0, to: model.plan.stretches.size }
    expect quote == model.price(Booking { leg: whole_way, status: :waiting })
    expect fares.free_seats(loads, leg, seats) == model.free_seats(whole_way)
  }
}

fn Scene.expect_same(self, model: Model) {
  @expect_trip(model, none)
  for person in Person.all { @expect_trip(model, person) }
  @expect_board(model)
}

fn Scene.play_steps(edit self, edit model: Model, moves: [Move]) {
  @expect_same(model)
  for step in moves.flat_map(steps_of) {
    is_done = @take_step(step, model)
    is_allowed = model.take_step(step)
    expect is_done == is_allowed
    if is_done { @expect_same(model) }
  }
}

test "whatever happens to a trip, everyone is sent what a plain model gives" (
  costs: Costs,
  seats: Seats,
  before: Moves,
  ending: Ending,
  after: Moves,
) with scenarios {
  set_time_limit(5m)
  play(() => {
    var stretches = List<Stretch>()
    for (fuel, tolls) in costs { add_stretch(edit stretches, fuel, tolls) }
    (driver, members) = (joined("Ann"), Person.all.map(person => invited(person.name)))
    var model = Model {
      plan: Plan {
        start: "Town 0",
        stretches,
        departs: time.parse("2027-03-01T11:00:00Z") else panic("that's a time"),
        seats,
      },
    }

    var scene = Scene { id: driver.send(Server.driving.post(model.plan)), driver, members }
    scene.play_steps(edit model, before)

    match ending {
      :leaves => wait(model.plan.departs - Clock.now())
      :canceled => scene.driver.send(Server.driving.cancel(scene.id))
      :driver_suspended => {
        disable("Ann")
        scene.driver = enable("Ann")
      }
    }

    model.phase = if ending is :leaves { :left } else { :canceled }
    scene.play_steps(edit model, after)
  })
}
