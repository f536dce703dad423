// What a driver posts. A form shows the message that follows each `where`.

pub const max_stretches = 11
pub const max_seats = 8
pub const max_minutes = 1440
pub const max_minutes_late = 240

pub type TownText = Text where not it.is_blank(), "Enter a town."
pub type Town = TownText where it.char_count() <= 40, "Enter a town of up to 40 characters."

pub type Money = Decimal(2)
pub type Cost = Money where 0 <= it <= 9_999, "Enter an amount from 0 to 9,999."
pub type Seats = Int where 1 <= it <= max_seats, "Offer from 1 to 8 seats."
pub type Minutes = Int where 1 <= it <= max_minutes, "Enter a whole number from 1 to 1,440."
pub type Note = Text where it.char_count() <= 500, "Keep the note to 500 characters."

// Each of these is divided into a hundred cents.
pub table Currency | code: Str {
  eur              | "EUR"
  usd              | "USD"
  gbp              | "GBP"
  chf              | "CHF"
  pln              | "PLN"
  cad              | "CAD"
  aud              | "AUD"
}

// The drive to a town from the one before it. `id` only tells a form's rows apart. `minutes`
// includes any stop, and a trip has it for every stretch or for none.
pub data Stretch { key id: Int, to: Town, fuel: Cost, tolls: Cost = 0, minutes: Minutes? = none }

pub type Stretches = List<Stretch>
  where 1 <= it.size <= max_stretches, "A trip has from 2 to 12 towns."

pub type LaterStop = Int where 1 <= it <= max_stretches, "Choose a town after the first."
pub type MinutesLate = Int where 1 <= it <= max_minutes_late, "Enter a whole number from 1 to 240."

// A driver's report that they'll be late at the town in position `stop`, and at each one after it.
pub data Delay { stop: LaterStop, minutes: MinutesLate }

pub type Delays = List<Delay> where it.sum(delay => Int(delay.minutes)) <= max_minutes_late

pub data Plan {
  start: Town,
  stretches: Stretches,
  departs: Moment,
  seats: Seats = 3,
  currency: Currency = :eur,
  note: Note = "",
  delays: Delays = [],  // These are reported on the way, and can't be posted or edited.
}

pub fn Stretch.cents(self) -> Size { @fuel.units + @tolls.units }

// Stretch n runs from town n to town n + 1.
pub fn Plan.towns(self) -> List<Text> {
  var towns: List<Text> = [@start]
  towns.extend(@stretches.map(stretch => Text(stretch.to)))
  towns
}

pub fn Plan.has_times(self) -> Bool { @stretches.any(stretch => stretch.minutes is not none) }

pub fn Plan.minutes_late_at(self, stop: Int) -> Int {
  @delays.sum(delay => if delay.stop <= stop { Int(delay.minutes) } else { 0 })
}

// A trip with no minutes counts as leaving all of its towns at once.
pub fn Plan.time_at(self, stop: Int) -> Moment {
  require 0 <= stop <= @stretches.size
  claim never panics

  planned_minutes = @stretches[..stop].sum(stretch => Int(stretch.minutes else 0))
  @departs + 1m * (planned_minutes + @minutes_late_at(stop))
}

pub fn Plan.arrives(self) -> Moment { @time_at(@stretches.size) }

pub fn Plan.title(self) -> Text { "{@start} → {@stretches[@stretches.size - 1].to}" }

// The same roads, at the same costs and minutes, from the last town to the first.
pub fn Plan.reversed(self) -> Plan {
  var back = List<Stretch>(), from = copy @start
  for stretch in @stretches {
    back.insert(0, Stretch { ..stretch, to: from })
    from = stretch.to
  }

  Plan { ..self, start: from, stretches: back }
}
