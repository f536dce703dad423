// How amounts, times and routes are written on every screen.
import locale
import ../../share/fares { Leg }
import ../../share/plans { Plan }

pub fn money(cents: Int, plan: Plan) -> Text { locale.money_minor(cents, plan.currency.code) }

pub fn day(at: Moment) -> Text {
  "{locale.moment_date(at, :weekday)}, {locale.moment_date(at, :medium)}"
}

pub fn short_day(at: Moment) -> Text {
  "{locale.moment_date(at, :short_weekday)}, {locale.moment_date(at, :month_and_day)}"
}

pub fn day_and_time(at: Moment) -> Text { "{day(at)} at {locale.moment_time(at)}" }

// Adds the date if it isn't that of `start`.
pub fn time_after(at: Moment, start: Moment) -> Text {
  time = locale.moment_time(at)
  if locale.local_date(at) == locale.local_date(start) { time } else { "{time} on {short_day(at)}" }
}

pub fn town_time(stop: Int, plan: Plan) -> Text { time_after(plan.time_at(stop), plan.departs) }

pub fn leg(part: Leg, plan: Plan) -> Text {
  towns = plan.towns()
  "{towns[part.from]} → {towns[part.to]}"
}

pub fn free_seats(count: Int) -> Text {
  if count == 0 { "Full" } else { "{count.with_noun("seat", "seats")} free" }
}
