// A trip drawn as a road down the page, with the seats and the sum for each stretch.
import icons { Icon }
import locale
import ../../share/fares { Leg, Load }
import ../../share/plans { Plan }
import ../../share/rides { Phase }
import ../../share/shown_trip { ShownTrip }
import ./wording { money }

// `own_leg` is the part that the reader rides, or is thinking of riding.
pub view RouteMap(trip: ShownTrip, own_leg: Leg?) {
  <ol class="route" aria-label="The route">
    for stop, town in trip.plan.towns() key stop {
      is_own = own_leg?.covers(stop) else false
      minutes_late = trip.plan.minutes_late_at(stop)
      <li class.own={is_own} class.own-stop={is_own or own_leg?.to == stop}>
        <p class="town">
          <strong>{town}</strong>
          if trip.plan.has_times() {
            <span class="time">{wording.town_time(stop, trip.plan)}</span>
          }
          if minutes_late > 0 { <span class="badge warning">"{minutes_late} min late"</span> }
          <small>{comings_and_goings(trip, stop)}</small>
        </p>
        if trip.loads.get(stop) is some(load) {
          <StretchRow
            plan={trip.plan}
            load={load}
            is_joining={is_own and trip.part is :asker | :stranger}
            phase={trip.phase}
            is_on_offer={trip.progress.at(stop) is :upcoming and not trip.is_closed}
          />
        }
      </li>
    }
  </ol>
}

fn comings_and_goings(trip: ShownTrip, stop: Int) -> Text {
  if trip.phase is :canceled { return "" }
  aboard = trip.riders.filter(rider => rider.status is :accepted)
  leaving = aboard.filter(rider => rider.leg.to == stop).map(rider => Text(rider.name))
  joining = aboard.filter(rider => rider.leg.from == stop).map(rider => Text(rider.name))
  var phrases = List<Text>()
  if not leaving.is_empty() { phrases.push("Drop off {locale.list(leaving)}") }
  if not joining.is_empty() { phrases.push("Pick up {locale.list(joining)}") }
  phrases.join(" · ")
}

// `is_on_offer` is whether someone could still be given a seat on this stretch.
view StretchRow(plan: Plan, load: Load, is_joining: Bool, phase: Phase, is_on_offer: Bool) {
  live stretch = plan.stretches[load.stretch]

  <div class="stretch">
    <div>
      <Seats
        count={plan.seats}
        taken={load.passengers}
        is_joining={is_joining}
        is_on_offer={is_on_offer}
      />
      <small class="costs">
        "{money(@stretch.fuel.units, plan)} fuel"
        if @stretch.tolls > 0 { " + {money(@stretch.tolls.units, plan)} tolls" }
      </small>
    </div>
    if phase is not :canceled {
      <Fare plan={plan} load={load} is_joining={is_joining}/>
    }
  </div>
}

// If the reader would be joining this stretch, its sum counts them, as their quote does.
view Fare(plan: Plan, load: Load, is_joining: Bool) {
  live priced = if is_joining { load.joined(plan.seats) } else { load }

  <div class="sum">
    <p class="fare">
      <strong>{money(@priced.fare(), plan)}</strong>
      if is_joining {
        " each, with you"
      } else if load.passengers == 0 {
        " for the driver"
      } else {
        " each"
      }
    </p>
    if @priced.passengers > 0 {
      <small class="working">
        "{money(load.cost, plan)} ÷ {@priced.passengers + 1}"
        if @priced.odd_cents() > 0 { ", driver adds {money(@priced.odd_cents(), plan)}" }
      </small>
    }
  </div>
}

view Seats(count: Int, taken: Int, is_joining: Bool, is_on_offer: Bool) {
  <p class="seats">
    <span class="seat driver" data-tip="The driver"><Icon name={icons.car_front}/></span>
    for seat in 0..count {
      if seat < taken {
        <span class="seat taken" data-tip="Taken"><Icon name={icons.user}/></span>
      } else if seat == taken and is_joining {
        <span class="seat wanted" data-tip="You'd sit here"><Icon name={icons.user}/></span>
      } else {
        <span class="seat" data-tip={if is_on_offer { "Free" } else { "Empty" }}></span>
      }
    }
    if is_on_offer or taken == count {
      <small class="free" class.danger={taken == count and is_joining}>
        {wording.free_seats(count - taken)}
      </small>
    }
  </p>
}
