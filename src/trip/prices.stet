// The seats that are taken, and what each passenger pays.
part of trip

fn Trip.passengers_on(self, stretch: Int) -> Size {
  claim result == trip_rules.seats_taken(self, stretch)

  @rides.values().count(ride => ride.status is :accepted and ride.leg.covers(stretch))
}

pub spec fn Trip.accepted_legs(self) -> List<Leg> {
  @rides.values().filter(ride => ride.status is :accepted).map(ride => ride.leg)
}

pub fn Trip.loads(self) -> List<Load> {
  // So what fares.stet proves about shares is true of this trip's cost and passengers.
  claim fares.carries(result, @accepted_legs())
  claim result.sum(load => load.cost) == @plan.stretches.sum(it => it.fuel.units + it.tolls.units)
  claim result.size == @plan.stretches.size
  claim every i, stretch in @plan.stretches {
    result[i].stretch == i and result[i].cost == stretch.fuel.units + stretch.tolls.units
  }

  List.filled_by(@plan.stretches.size, i => Load {
    stretch: i,
    cost: @plan.stretches[i].cents(),
    passengers: @passengers_on(i),
  })
}

// Whether they have a share to pay, or may still come to have one. Here and below, `phase` is that
// of the town where they get in. A request lapses if it's still waiting when the car leaves there.
table has_price(status: Status, phase: Phase) -> Bool {
  :accepted | :upcoming or :left => true
  :waiting  | :upcoming          => true
  _         | _                  => false
}

// For someone who is waiting, this is what they'd pay if they were accepted now.
pub fn Ride.share(self, loads: [Load], seats: Size, phase: Phase) -> Int {
  claim if @status is :accepted and phase is not :canceled { result == fares.owed(loads, @leg) }

  if not has_price(@status, phase) { return 0 }
  if @status is :waiting { return fares.share_on_joining(loads, @leg, seats) }
  fares.share(loads, @leg)
}

pub fn Ride.at_most(self, loads: [Load], phase: Phase) -> Int {
  claim if (@status, phase) is (:waiting | :accepted, :upcoming) | (:accepted, :left) {
    result == fares.at_most(loads, @leg)
  }

  if has_price(@status, phase) { fares.at_most(loads, @leg) } else { 0 }
}
