// The seats that are taken, and what each passenger pays.
part of trip

fn Trip.passengers_on(self, stretch: Int) -> Size {
  claim result == trip_rules.seats_taken(self, stretch)

  @rides.values().count(ride => ride.status is :accepted and ride.leg.covers(stretch))
}

pub spec fn Trip.accepted_legs(self) -> List<Leg> {
  @rides.values().filter(ride => ride.status is :accepted).map(ride => ride.leg)
}

pub fn Trip.loads(self) -> List<Load> {
  // So what fares.stet proves about shares is true of this trip's cost and passengers.
  claim fares.carries(result, @accepted_legs())
  claim result.sum(load => load.cost) == @plan.stretches.sum(it => it.fuel.units + it.tolls.units)
  claim result.size == @plan.stretches.size
  claim every i, stretch in @plan.stretches {
    result[i].stretch == i and result[i].cost == stretch.fuel.units + stretch.tolls.units
  }

  List.filled_by(@plan.stretches.size, i => Load {
    stretch: i,
    cost: @plan.stretches[i].cents(),
    passengers: @passengers_on(i),
  })
}

// For someone who is waiting, this is what they'd pay if they were accepted now.
pub fn Ride.share(self, loads: [Load], seats: Size, progress: Progress) -> Int {
  claim if @status is :accepted and not progress.is_canceled { result == fares.owed(loads, @leg) }

  standing = @standing(progress)
  if standing is :waiting { return fares.share_on_joining(loads, @leg, seats) }
  if standing.is_current { fares.share(loads, @leg) } else { 0 }
}

pub fn Ride.at_most(self, loads: [Load], progress: Progress) -> Int {
  claim if (@status, progress.at(@leg.from)) is (:waiting | :accepted, :upcoming)
      | (:accepted, :left) {
    result == fares.at_most(loads, @leg)
  }

  if @standing(progress).is_current { fares.at_most(loads, @leg) } else { 0 }
}
