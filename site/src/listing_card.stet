// One trip on the board, priced for the part that was searched for.
import avatar { Avatar }
import locale
import ../../share/fares
import ../../src/board { Listing }
import ./wording { money }

pub view ListingCard(listing: Listing) {
  live plan = listing.plan
  live leg = listing.leg
  live pickup = @plan.time_at(@leg.from)

  <li class="card listing">
    <div class="time">
      <strong>{locale.moment_time(@pickup)}</strong>
      <span class="muted">{wording.short_day(@pickup)}</span>
      if @plan.has_times() {
        <span>"to {wording.time_after(@plan.time_at(@leg.to), @pickup)}"</span>
      } else if @leg.from > 0 {
        <small class="muted">"from {@plan.start}"</small>
      }
    </div>
    <div class="way">
      <h2>
        <a href="/trips/{listing.id}?from={@leg.from}&to={@leg.to}">{wording.leg(@leg, @plan)}</a>
      </h2>
      <ol class="stops">
        for stop, town in @plan.towns() key stop {
          <li class.on={@leg.from <= stop <= @leg.to} class.ridden={@leg.covers(stop)}>{town}</li>
        }
      </ol>
      <div class="driver muted"><Avatar name={listing.driver}/> {listing.driver}</div>
    </div>
    <div class="quote"><Quote listing={listing}/></div>
  </li>
}

view Quote(listing: Listing) {
  Listing { plan, loads, leg, .. } = listing
  free = fares.free_seats(loads, leg, plan.seats)

  if listing.is_own {
    <span class="badge primary">"You're driving"</span>
  } else if listing.own_ride is some(own) {
    match own.standing {
      :waiting => <span class="badge warning">"Waiting for an answer"</span>
      :seated => <span class="badge success">"You have a seat"</span>
      :got_out => <span class="badge">"You had a seat"</span>
    }
    <span class="own-towns">{wording.leg(own.leg, plan)}</span>
    if plan.has_times() {
      <small class="muted">
        "Pickup at {wording.time_after(plan.time_at(own.leg.from), plan.time_at(leg.from))}"
      </small>
    }
  } else if free > 0 {
    <strong>{money(fares.share_on_joining(loads, leg, plan.seats), plan)}</strong>
    <small class="muted">"at most {money(fares.at_most(loads, leg), plan)}"</small>
    <span class="badge">{wording.free_seats(free)}</span>
  } else if loads.any(load => leg.covers(load.stretch) and load.passengers < plan.seats) {
    <span class="badge warning">"Seats for part of the way"</span>
  } else {
    <span class="badge danger">"Full"</span>
  }
}
