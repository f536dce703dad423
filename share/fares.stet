// How a trip's cost is divided. Every amount is in cents. The server works out shares with this,
// and the page uses it to quote a price while someone chooses their towns.
import ./plans { Seats, max_stretches }

// A town's position in a trip.
pub type Stop = Int where 0 <= it <= max_stretches

// The part of a trip that a passenger rides.
pub data Leg { from: Stop, to: Stop } where from < to, "Choose a town that comes later in the trip."

pub fn Leg.covers(self, stretch: Int) -> Bool {
  // The seat is free again in the town where they get out.
  claim result == (@from <= stretch and stretch + 1 <= @to)

  @from <= stretch < @to
}

// What a stretch costs, and how many passengers it carries. Stretch 0 starts in town 0.
pub data Load { key stretch: Int, cost: Size, passengers: Size }

// What each passenger pays for this stretch.
pub fn Load.fare(self) -> Int {
  // It's an equal part for each passenger and the driver, rounded down.
  claim 0 <= @cost - result * (@passengers + 1) <= @passengers

  // Nobody pays more than they would alone with the driver.
  claim result >= 0 and if @passengers > 0 { result <= @cost / 2 }

  @cost / (@passengers + 1)
}

pub fn Load.odd_cents(self) -> Int { @cost % (@passengers + 1) }

pub fn Load.driver_fare(self) -> Int {
  claim result + @passengers * @fare() == @cost

  // The driver never pays less than a passenger, or over a cent more for each of them.
  claim @fare() <= result <= @fare() + @passengers

  @fare() + @odd_cents()
}

// This stretch with a newcomer on it. If it's full, they could only take another's place.
pub fn Load.joined(self, seats: Size) -> Load {
  Load { ..self, passengers: min(@passengers + 1, seats) }
}

pub fn total(loads: [Load]) -> Int { loads.sum(load => load.cost) }

pub fn driver_share(loads: [Load]) -> Int { loads.sum(load => load.driver_fare()) }

// The share of a passenger whom `loads` already counts.
pub fn share(loads: [Load], leg: Leg) -> Int {
  claim result == owed(loads, leg)

  loads.sum(load => if leg.covers(load.stretch) { load.fare() } else { 0 })
}

// What that share would become if every other passenger dropped out.
pub fn at_most(loads: [Load], leg: Leg) -> Int {
  loads.sum(load => if leg.covers(load.stretch) { load.cost / 2 } else { 0 })
}

// The share that someone would have if they were accepted now.
pub fn share_on_joining(loads: [Load], leg: Leg, seats: Size) -> Int {
  share(loads.map(load => load.joined(seats)), leg)
}

// How many more passengers could ride the whole of `leg`.
pub fn free_seats(loads: [Load], leg: Leg, seats: Size) -> Int {
  // It's as many as the fullest of those stretches has room for.
  claim every load in loads {
    if leg.covers(load.stretch) { load.passengers + result <= seats }
  }

  claim result == seats or any load in loads {
    leg.covers(load.stretch) and load.passengers + result == seats
  }

  seats - (loads.filter(load => leg.covers(load.stretch)).map(load => load.passengers).max() else 0)
}

// ## What's proved

// A passenger owes the fare of each stretch that they ride, and nothing for the others.
pub spec fn owed(loads: [Load], leg: Leg) -> Int {
  loads.sum(load => if leg.covers(load.stretch) { load.fare() } else { 0 })
}

// Whether `loads` counts just the passengers who ride `legs`.
pub spec fn carries(loads: [Load], legs: [Leg]) -> Bool {
  every load in loads {
    load.passengers == legs.count(leg => leg.covers(load.stretch))
  }
}

pub proof fn shares_add_up(loads: [Load], legs: [Leg]) {
  require carries(loads, legs)
  claim driver_share(loads) + legs.sum(leg => owed(loads, leg)) == total(loads)

  // What the passengers pay comes to the same, whether it's added up by passenger or by stretch.
  prove every load in loads {
    legs.sum(leg => if leg.covers(load.stretch) { load.fare() } else { 0 })
      == load.passengers * load.fare()
  }

  sum_by_rows_or_columns(
    legs,
    loads,
    (leg, load) => if leg.covers(load.stretch) { load.fare() } else { 0 },
    leg => owed(loads, leg),
    load => load.passengers * load.fare(),
  )
}

pub proof fn no_share_is_above_its_most(loads: [Load], legs: [Leg], leg: Leg) {
  require carries(loads, legs) and legs.has(leg)
  claim 0 <= share(loads, leg) <= at_most(loads, leg)
}

pub proof fn no_quote_is_above_its_most(loads: [Load], leg: Leg, seats: Seats) {
  claim 0 <= share_on_joining(loads, leg, seats) <= at_most(loads, leg)
}

// `after` is `before` with one more passenger on `leg`, who had a seat to take.
pub proof fn a_quote_is_the_next_share(before: [Load], after: [Load], leg: Leg, seats: Seats) {
  require after.size == before.size
  require every i, load in after {
    load.stretch == before[i].stretch
      and load.cost == before[i].cost
      and if leg.covers(load.stretch) {
        before[i].passengers + 1 == load.passengers and load.passengers <= seats
      }
  }

  claim share_on_joining(before, leg, seats) == owed(after, leg)
}

pub proof fn the_most_is_the_share_alone(loads: [Load], leg: Leg) {
  require carries(loads, [leg])
  claim share(loads, leg) == at_most(loads, leg)
}

// Whoever joins or leaves, only a higher cost could raise it.
pub proof fn the_most_never_rises(before: [Load], after: [Load], leg: Leg) {
  require after.size == before.size
  require every i, load in after {
    load.stretch == before[i].stretch and load.cost <= before[i].cost
  }

  claim at_most(after, leg) <= at_most(before, leg)
}
