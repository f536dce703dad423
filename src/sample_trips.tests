// The trips that the tests start from.
import time
import ../share/fares { Leg }
import ../share/plans { Plan, Stretch }
import ./trip { Trip }

// The trip that most tests use. Its stretches cost 10.01, 20.00 and 15.50, so that each leaves odd
// cents for some number of people. It leaves on the Friday after a scene starts.
pub fn lisbon_to_porto(seats: Int = 2) -> Plan {
  Plan {
    start: "Lisbon",
    stretches: [
      Stretch { id: 1, to: "Santarém", fuel: 7.01, tolls: 3.00 },
      Stretch { id: 2, to: "Coimbra", fuel: 12.00, tolls: 8.00 },
      Stretch { id: 3, to: "Porto", fuel: 15.50 },
    ],
    departs: time.parse("2027-03-05T16:30:00Z") else panic("that's a time"),
    seats,
  }
}

// The same, with its towns at 16:30, 17:20, 18:40 and 19:55.
pub fn timed_plan() -> Plan {
  var plan = lisbon_to_porto()
  set_minutes(edit plan, [50, 80, 75])
  plan
}

pub fn set_minutes(edit plan: Plan, all_minutes: [Int]) {
  for i, minutes in all_minutes { plan.stretches[i].minutes = minutes }
}

// A time such as "17:20", on the day that it leaves.
pub fn friday(time_of_day: Str) -> Moment {
  time.parse("2027-03-05T{time_of_day}:00Z") else panic("that's a time")
}

pub const early = Moment.epoch()

pub fn leg(from: Int, to: Int) -> Leg { Leg { from, to } }

// Ann has one seat. Bo has it as far as Coimbra, and Cy has asked for it from Santarém on.
pub fn anns_trip() -> Trip {
  var trip = Trip { driver_id: "ann", plan: lisbon_to_porto(seats: 1) }
  trip.ask("bo", leg(0, 2), early, "r1")
  trip.ask("cy", leg(1, 3), early, "r1")
  trip.accept("bo", early)
  trip
}
