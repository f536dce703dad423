// The side of a trip's screen where its driver answers requests and sees their passengers.
import avatar { Avatar }
import calls
import widgets/dialog
import widgets/toasts
import ../../share/fares
import ../../share/shown_trip { Rider, ShownTrip }
import ../../src/driving { Request }
import ./conversation_sheet { MessageLink }
import ./running_late { RunningLate }
import ./wording { money }

pub view DriverPanel(trip: ShownTrip) {
  live waiting = trip.riders.filter(rider => trip.standing_of(rider) is :waiting)
  live accepted = trip.riders.filter(rider => rider.status is :accepted)
  live others = trip.riders.filter(rider => trip.standing_of(rider).is_out)

  if trip.is_on_the_way { <RunningLate trip={trip}/> }
  if trip.progress.next_stop is not none {
    <div class="card stack panel requests">
      <h2>"Requests"</h2>
      if trip.is_closed {
        <p class="muted">"Your account was disabled on the way, so this trip takes no more."</p>
      } else if @waiting.is_empty() {
        <p class="muted">"Nobody is waiting for an answer."</p>
      }
      for rider in @waiting { <RequestRow trip={trip} rider={rider}/> }
    </div>
  }
  <div class="card stack panel passengers">
    <h2>"Passengers"</h2>
    if @accepted.is_empty() { <p class="muted">"Nobody has a seat."</p> }
    for rider in @accepted { <PassengerRow trip={trip} rider={rider}/> }
  </div>
  if not @others.is_empty() {
    <div class="card stack panel">
      <h2>"Not riding"</h2>
      for rider in @others { <FormerRow trip={trip} rider={rider}/> }
    </div>
  }
  <TripButtons trip={trip}/>
}

view TripButtons(trip: ShownTrip) {
  <div class="trip-buttons">
    if trip.phase is :upcoming {
      <a class="button" href="/trips/{trip.id}/edit">"Edit trip"</a>
      <button
        on.click={
          if await dialog.confirm(
            "Cancel this trip?",
            detail: "Your passengers lose their seats, and pay nothing. This can't be undone.",
            accept: "Yes, cancel it",
            decline: "Keep it",
            is_destructive: true,
          ) {
            await Server.driving.cancel(trip.id)
          }
        }
      >
        "Cancel trip"
      </button>
    }
    <a class="button" href="/post/back/{trip.id}">"Post the way back"</a>
    <a class="button" href="/post/again/{trip.id}">"Post it again"</a>
  </div>
}

fn request_of(rider: Rider, trip: ShownTrip) -> Request {
  Request {
    trip_id: trip.id,
    passenger_id: rider.id,
    leg: rider.leg,
    request_id: rider.request_id,
    status: rider.status,
  }
}

view RiderRow(trip: ShownTrip, rider: Rider, children: view()) {
  <div class="rider">
    <Avatar name={rider.name}/>
    <p><strong>{rider.name}</strong> <small>{wording.leg(rider.leg, trip.plan)}</small></p>
    <span class="amount">
      if trip.phase is not :canceled { {money(rider.share, trip.plan)} }
    </span>
    <div class="row">
      children()
      <MessageRider trip={trip} rider={rider}/>
    </div>
  </div>
}

view MessageRider(trip: ShownTrip, rider: Rider) {
  <MessageLink
    name={rider.name}
    href="/trips/{trip.id}?chat={rider.id}"
    class="button small ghost"
  />
}

view RequestRow(trip: ShownTrip, rider: Rider) {
  live decision = calls.deciding_on(request_of(rider, trip))
  live has_room = fares.free_seats(trip.loads, rider.leg, trip.plan.seats) > 0

  <RiderRow trip={trip} rider={rider}>
    if @has_room {
      <button
        class="primary small"
        aria-label="Accept {rider.name}"
        on.click={
          await Server.driving.accept(@decision.seen)
          toasts.show("{rider.name} has a seat.", kind: :success)
        }
      >
        "Accept"
      </button>
    } else {
      <span class="badge warning">"No seat left"</span>
    }
    <button
      class="small"
      aria-label="Decline {rider.name}"
      on.click={await Server.driving.turn_away(@decision.seen)}
    >
      "Decline"
    </button>
  </RiderRow>
}

view PassengerRow(trip: ShownTrip, rider: Rider) {
  live decision = calls.deciding_on(request_of(rider, trip))

  <RiderRow trip={trip} rider={rider}>
    if trip.standing_of(rider).awaits_pickup {
      <button
        class="small"
        aria-label="Remove {rider.name}"
        on.click={
          if await dialog.confirm(
            "Take back {rider.name}'s seat?",
            detail: "The others on those stretches will pay more.",
            accept: "Take it back",
            is_destructive: true,
          ) {
            await Server.driving.turn_away(@decision.seen)
          }
        }
      >
        "Remove"
      </button>
    } else if trip.standing_of(rider) is :final_share {
      <label>
        <input
          type="checkbox"
          aria-label="{rider.name} has paid"
          checked={rider.is_paid == true}
          on.change={await Server.driving.set_paid(trip.id, rider.id, checked)}
        />
        "Paid"
      </label>
    }
  </RiderRow>
}

// This leaves out their towns, which the trip may no longer have.
view FormerRow(trip: ShownTrip, rider: Rider) {
  <div class="rider">
    <Avatar name={rider.name}/>
    <p>
      <strong>{rider.name}</strong>
      <small>
        match trip.standing_of(rider) {
          :lapsed => "not answered"
          :stranded => "no pickup"
          else => "{rider.status.name}"
        }
      </small>
    </p>
    <MessageRider trip={trip} rider={rider}/>
  </div>
}
