import time
import ../share/plans { Stretch }

// The trip that most tests use. Its stretches cost 10.01, 20.00 and 15.50, so that each leaves odd
// cents for some number of people. It leaves on the Friday after a scene starts.
pub fn lisbon_to_porto(seats: Int = 2) -> Plan {
  Plan {
    start: "Lisbon",
    stretches: [
      Stretch { id: 1, to: "Santarém", fuel: 7.01, tolls: 3.00 },
      Stretch { id: 2, to: "Coimbra", fuel: 12.00, tolls: 8.00 },
      Stretch { id: 3, to: "Porto", fuel: 15.50 },
    ],
    departs: time.parse("2027-03-05T16:30:00Z") else panic("that's a time"),
    seats,
  }
}
