// The button and the form by which a driver who is on the way reports a delay.
import calls
import editing { Draft }
import icons { Icon }
import widgets/dialog
import widgets/toasts
import ../../share/plans { Delay, Plan, max_minutes_late }
import ../../share/shown_trip { ShownTrip }
import ../../src/driving
import ./layout { Field }
import ./wording

pub view RunningLate(trip: ShownTrip) {
  var is_open = false

  <button class="opener" on.click={@is_open = true}>
    <Icon name={icons.clock_alert}/>"Running late"
  </button>
  if @is_open {
    <dialog.Dialog aria-label="Report a delay" on.close={@is_open = false}>
      <DelayForm key={trip.id} trip={trip} on.close={@is_open = false}/>
    </dialog.Dialog>
  }
}

view DelayForm(trip: ShownTrip, on.close) {
  // If the car leaves a town while this is open, that town stays on offer, and the server refuses
  // it. Otherwise the choice would move on by itself, to a town that the driver didn't pick.
  var first = trip.progress.next_stop else trip.plan.stretches.size
  var draft = Draft<Delay>.blank().preset((edit new) => new.stop.set(@first))
  live towns = trip.plan.towns()
  live decision = calls.deciding_on(trip.plan)

  // Minutes that came back after a reload might be ones that had already been saved.
  <form
    edits={edit @draft}
    key={trip.id}
    data-never-store=""
    on.submit={
      await Server.driving.report_delay(trip.id, @decision.seen, form)
      toasts.show("The times have been moved.", kind: :success)
      await on.close()
    }
  >
    <h2>"Report a delay"</h2>
    <label>
      "Late at"
      <select value={edit @draft.stop}>
        for stop in @first..@towns.size { <option value={stop}>{@towns[stop]}</option> }
      </select>
    </label>
    <Field
      label="Minutes"
      inputmode="numeric"
      value={edit @draft.minutes}
      autocomplete="off"
      required
      autofocus
    />
    if @draft.stop.value() is some(stop) {
      <dl class="price" aria-live="polite">
        <div>
          <dt>"New time at {@towns[stop]}"</dt>
          <dd>{new_time(trip.plan, @draft.value()) else "—"}</dd>
        </div>
        <div><dt>"Instead of"</dt><dd>{wording.town_time(stop, trip.plan)}</dd></div>
      </dl>
    }
    <small class="muted">
      "Each town after it moves too. This adds to any earlier delay, and can't be taken back."
    </small>
    <footer>
      <button class="primary">"Send"</button>
      <button type="button" on.click={on.close()}>"Cancel"</button>
    </footer>
  </form>
}

// Returns none while the minutes can't be read, or would be refused.
fn new_time(plan: Plan, typed: Delay?) -> Text? {
  delay = try typed
  if plan.minutes_late_at(plan.stretches.size) + delay.minutes > max_minutes_late { return none }
  wording.time_after(plan.time_at(delay.stop) + 1m * delay.minutes, plan.departs)
}
