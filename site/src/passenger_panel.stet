// The side of a trip's screen where someone asks to ride, and then follows their request.
import calls
import widgets/dialog
import ../../share/fares { Leg }
import ../../share/plans { Plan }
import ../../share/shown_trip { Rider, ShownTrip }
import ../../src/riding
import ./conversation_sheet { MessageLink }
import ./price { Price }
import ./request_form { AskForm }
import ./wording { money }

// `wanted` is the leg that they'd ask for.
pub view PassengerPanel(trip: ShownTrip, wanted: Leg, on.choose: Leg) {
  live own = trip.own_request()
  live standing = @own.map(rider => trip.standing_of(rider))

  <div class="card stack panel">
    if trip.phase is :canceled {
      <h2>"This trip was canceled"</h2>
      <p>"There's nothing to pay."</p>
    } else if trip.own_ride() is some(rider) {
      if @standing == :final_share {
        <FinalShare trip={trip} rider={rider}/>
      } else {
        <OwnRide trip={trip} rider={rider}/>
      }
    } else if @standing == :stranded {
      <h2>"You won't be picked up"</h2>
      <p>"{trip.driver}'s account was disabled. There's nothing to pay."</p>
    } else if trip.progress.next_stop is none {
      <h2>"This trip has left"</h2>
      <p>"You didn't have a seat, so there's nothing to pay."</p>
    } else {
      <h2>"Ride with {trip.driver}"</h2>
      match @standing {
        some(:lapsed) => <p class="alert">"Not answered in time, so you have nothing to pay."</p>
        some(:declined) => <p class="alert warning">"{trip.driver} declined your request."</p>
        some(:removed) => <p class="alert warning">"{trip.driver} has taken back your seat."</p>
        some(:withdrawn) => <p class="alert">"You've withdrawn, and have nothing to pay."</p>
        else => {}
      }
      if trip.takes_requests() {
        <AskForm trip={trip} leg={wanted} on.choose={on.choose(value)}/>
      } else {
        <p>"This trip isn't taking requests."</p>
      }
    }
    if @own is some(rider) {
      <MessageLink
        name={trip.driver}
        href={request_form.chat_address(trip, rider, wanted)}
        class="button"
      />
    }
  </div>
}

view OwnRide(trip: ShownTrip, rider: Rider) {
  live has_seat = rider.status is :accepted

  <div class="row">
    <h2>"Your ride"</h2>
    if @has_seat {
      <span class="badge success end">"You have a seat"</span>
    } else {
      <span class="badge warning end">"Waiting for an answer"</span>
    }
  </div>
  <OwnLeg leg={rider.leg} plan={trip.plan}/>
  if rider.leg.from > 0 and not trip.plan.has_times() {
    <small class="muted">
      "The time above is for leaving {trip.plan.start}, so ask {trip.driver} when to be ready."
    </small>
  }
  <Price
    label={if @has_seat { "Your share now" } else { "If you're accepted" }}
    share={rider.share}
    at_most={rider.at_most}
    plan={trip.plan}
  />
  if not @has_seat and fares.free_seats(trip.loads, rider.leg, trip.plan.seats) == 0 {
    <p class="alert warning">"The car has filled up, so you'd need someone to drop out."</p>
  }
  if trip.standing_of(rider).awaits_pickup { <DropOut trip={trip} rider={rider}/> }
}

view DropOut(trip: ShownTrip, rider: Rider) {
  live decision = calls.deciding_on(rider.request_id)

  <button
    on.click={
      if await dialog.confirm(
        "Drop out of this trip?",
        detail: "To ride after all, you'd have to ask {trip.driver} again.",
        accept: "Yes, drop out",
        decline: "Stay in",
        is_destructive: true,
      ) {
        await Server.riding.withdraw(trip.id, @decision.seen)
      }
    }
  >
    "Drop out"
  </button>
}

view OwnLeg(leg: Leg, plan: Plan) {
  <p class="own-leg">{wording.leg(leg, plan)}</p>
  if plan.has_times() {
    <p class="own-times">
      "Get in at {wording.town_time(leg.from, plan)}, and out at {wording.town_time(leg.to, plan)}."
    </p>
  }
}

view FinalShare(trip: ShownTrip, rider: Rider) {
  <h2>"This trip has left"</h2>
  <OwnLeg leg={rider.leg} plan={trip.plan}/>
  <dl class="price">
    <div><dt>"Your final share"</dt><dd>{money(rider.share, trip.plan)}</dd></div>
  </dl>
  if rider.is_paid == true {
    <p class="alert success">"{trip.driver} has marked it as paid."</p>
  } else if rider.share > 0 {
    <p class="muted">"Pay {trip.driver} directly, and they'll tick it off here."</p>
  }
}
