// One passenger rides the whole way, and another rides the middle stretch.
const loads = [
  Load { stretch: 0, cost: 1001, passengers: 1 },
  Load { stretch: 1, cost: 2000, passengers: 2 },
  Load { stretch: 2, cost: 1550, passengers: 1 },
]

const whole_way = Leg { from: 0, to: 3 }
const middle = Leg { from: 1, to: 2 }

test "each stretch is divided among those aboard, and the driver pays its odd cents" {
  expect share(loads, whole_way) == 500 + 666 + 775
  expect share(loads, middle) == 666
  expect driver_share(loads) == 501 + 668 + 775
  expect total(loads) == 4551
}

test "the most is half of each stretch, rounded down" {
  expect at_most(loads, whole_way) == 500 + 1000 + 775
  expect at_most(loads, middle) == 1000
}

test "a stretch that costs less than a cent each is all the driver's" {
  cheap = [Load { stretch: 0, cost: 2, passengers: 2 }]
  expect share(cheap, Leg { from: 0, to: 1 }) == 0 and driver_share(cheap) == 2
}

test "a quote counts the newcomer, but never more passengers than there are seats" {
  expect share_on_joining(loads, whole_way, 3) == 333 + 500 + 516
  expect share_on_joining(loads, whole_way, 2) == 333 + 666 + 516
}

test "a leg has as many free seats as its fullest stretch" {
  expect free_seats(loads, whole_way, 2) == 0
  expect free_seats(loads, each(Leg { from: 0, to: 1 }, Leg { from: 2, to: 3 }), 2) == 1
}
