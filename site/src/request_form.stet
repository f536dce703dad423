// The form for asking to ride, and all that keeps its towns. Those are in the address, so a link
// can give them. Only the reader changes them, or a press would ask for towns that nobody chose.
import calls
import ../../share/fares { Leg }
import ../../share/rides
import ../../share/shown_trip { Rider, ShownTrip }
import ../../src/riding
import ./occasions
import ./price { Price }

// `from` and `to` are the address's, and are positions in the trip.
pub helper wanted_towns(trip: ShownTrip, from: Int?, to: Int?) {
  live next_stop = trip.progress.next_stop else 0

  // The first town that the car hadn't left when the form opened. It doesn't follow the car.
  var opened_at: Int? = none
  pub live leg = leg_in_address(from, to, @opened_at else @next_stop, trip.loads.size)

  // There's no form while the reader is waiting or seated, so it may open long after the screen.
  task open_form {
    run while @opened_at is none and trip.own_ride() is none

    @opened_at = @next_stop
  }
}

// An address can hold any numbers. If they don't fit this trip, they stand for `first` to `last`.
fn leg_in_address(from: Int?, to: Int?, first: Int, last: Int) -> Leg {
  end = to else last

  // If `first` isn't before `end`, they're too late to ride there. Starting one town short of it
  // has the form say so, where it would otherwise offer a ride to somewhere else.
  start = from else (if 0 < end <= first { end - 1 } else { first })
  if 0 <= start < end <= last {
    Leg { from: start, to: end }
  } else {
    Leg { from: first, to: last }
  }
}

// Opening the reader's conversation replaces the address, so that has to carry the form's `leg`.
pub fn chat_address(trip: ShownTrip, reader: Rider, leg: Leg) -> Href {
  if not trip.standing_of(reader).is_out { return "/trips/{trip.id}?chat={reader.id}" }
  "/trips/{trip.id}?from={leg.from}&to={leg.to}&chat={reader.id}"
}

// `on.choose` has to put the towns in the address, from which they come back as `leg`.
pub view AskForm(trip: ShownTrip, leg: Leg, on.choose: Leg) {
  live towns = trip.plan.towns()
  live first = trip.progress.next_stop else 0
  var refused_at: Int? = none  // The server may know that the car has left before the screen does.
  live is_too_late = trip.progress.at(leg.from) is :left or @refused_at == leg.from
  live too_late = rides.already_left(trip.plan, leg.from)
  live has_room = fares.free_seats(trip.loads, leg, trip.plan.seats) > 0
  live decision = calls.deciding_on(trip.plan)
  live occasion = occasions.of(trip.own_request()?.request_id)

  fn ask(occasion_id: Str) {
    _ = await Server.riding.ask(trip.id, @decision.seen, leg, occasion_id) catch refusal {
      // The server words a late request with `already_left` too, which is how it's known here. The
      // form shows that one itself, so it's said once, and only until they pick again.
      if refusal.message == @too_late { @refused_at = leg.from } else { fail refusal }
    }
  }

  <form key={@occasion.number} on.submit={await @occasion.send(it => await ask(it))}>
    <label>
      "Get in at"
      <select
        value={Int(leg.from)}
        on.change={on.choose(Leg { from: value, to: max(leg.to, value + 1) })}
      >
        if leg.from < @first {
          <option value={Int(leg.from)} disabled>{@towns[leg.from]}</option>
        }
        for stop in @first..@towns.size - 1 { <option value={stop}>{@towns[stop]}</option> }
      </select>
    </label>
    <label>
      "Get out at"
      <select
        value={Int(leg.to)}
        on.change={on.choose(Leg { from: min(leg.from, value - 1), to: value })}
      >
        if leg.to <= @first {
          <option value={Int(leg.to)} disabled>{@towns[leg.to]}</option>
        }
        for stop in @first + 1..@towns.size { <option value={stop}>{@towns[stop]}</option> }
      </select>
    </label>
    if @is_too_late {
      <p class="alert warning" role="status">{@too_late}</p>
    } else if @has_room {
      <Price
        label="You'd pay"
        share={fares.share_on_joining(trip.loads, leg, trip.plan.seats)}
        at_most={fares.at_most(trip.loads, leg)}
        plan={trip.plan}
      />
    } else {
      <p class="alert warning">"There's no seat for the whole way between those towns."</p>
    }
    <button class="primary" disabled={@is_too_late or not @has_room}>"Ask to ride"</button>
  </form>
}
