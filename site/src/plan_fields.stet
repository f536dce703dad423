// The fields of a trip, for the forms that post one and edit one.
import editing { Draft }
import icons { Icon }
import locale
import ../../share/fares
import ../../share/plans { Cost, Currency, Plan, Stretch, max_seats, max_stretches }
import ./layout { Field }

fn blank_stretch() -> Draft<Stretch> {
  var stretch = Draft<Stretch>.blank()
  stretch.id.set(Random.below(1 << 50))
  stretch
}

// `children` are the form's buttons.
pub view PlanFields(edit plan: Draft<Plan>, children: view()) {
  <div class="two-columns">
    <div class="card stack panel">
      <h2>"Towns and costs"</h2>
      <p class="muted">
        "List each town where you'd stop, with what the whole car costs from the town before."
        " To give each town a time, add every stretch's minutes, including any stop."
      </p>
      <Field label="Start in" value={edit @plan.start} required autocomplete="off"/>
      <StretchRows stretches={edit @plan.stretches}/>
    </div>
    <div class="card stack panel">
      <h2>"When, and how many"</h2>
      <Field label="Leaves" type="datetime-local" value={edit @plan.departs} required/>
      <div class="pair">
        <Field
          label="Spare seats"
          type="number"
          min="1"
          max={max_seats}
          value={edit @plan.seats}
          required
        />
        <label>
          "Currency"
          <select value={edit @plan.currency}>
            for currency in Currency.all { <option value={currency.name}>{currency.code}</option> }
          </select>
        </label>
      </div>
      <label>
        "Note for passengers"
        <textarea value={edit @plan.note} placeholder="Room for luggage, pets, music…"></textarea>
      </label>
      <Estimate plan={@plan}/>
      children()
    </div>
  </div>
}

view StretchRows(edit stretches: Draft<plans.Stretches>) {
  live has_room = @stretches.size < max_stretches

  for i, _stretch in @stretches {
    <div class="stretch">
      <StretchFields stretch={edit @stretches[i]} number={i + 1}/>
      <div class="buttons">
        <button
          type="button"
          class="ghost icon"
          aria-label="Add a town before stop {i + 1}"
          data-tip="Add a town before this one"
          disabled={not @has_room}
          on.click={@stretches.insert(i, blank_stretch())}
        >
          <Icon name={icons.between_horizontal_start}/>
        </button>
        <button
          type="button"
          class="ghost icon"
          aria-label="Remove stop {i + 1}"
          data-tip="Remove this town"
          disabled={@stretches.size == 1}
          on.click={_ = @stretches.remove(i)}
        >
          <Icon name={icons.x}/>
        </button>
      </div>
    </div>
  }
  <button type="button" disabled={not @has_room} on.click={@stretches.push(blank_stretch())}>
    <Icon name={icons.plus}/>
    "Add the next town"
  </button>
}

view StretchFields(edit stretch: Draft<Stretch>, number: Int) {
  <div class="to">
    <Field
      label="Stop {number}"
      value={edit @stretch.to}
      placeholder="Town"
      required
      autocomplete="off"
    />
  </div>
  <Field
    label="Fuel"
    aria-label="Fuel to stop {number}"
    inputmode="decimal"
    value={edit @stretch.fuel}
    required
  />
  <Field
    label="Tolls"
    aria-label="Tolls to stop {number}"
    inputmode="decimal"
    value={edit @stretch.tolls}
    required
  />
  <Field
    label="Minutes"
    aria-label="Minutes to stop {number}"
    inputmode="numeric"
    value={edit @stretch.minutes}
  />
}

// What the driver would pay alone, and with every seat taken, going by what's typed so far.
view Estimate(plan: Draft<Plan>) {
  live code = (plan.currency.value() else Currency.eur).code
  live if_full = if plan.seats.value() is some(seats) { driver_share(plan, seats) } else { none }

  <dl class="price">
    <Figure label="Your share if full" cents={@if_full} code={@code}/>
    <Figure label="On your own" cents={driver_share(plan, 0)} code={@code}/>
  </dl>
}

view Figure(label: Str, cents: Int?, code: Str) {
  <div><dt>{label}</dt><dd>{cents.map(it => locale.money_minor(it, code)) else "—"}</dd></div>
}

// Returns none while any cost can't be read, or is out of range.
fn driver_share(plan: Draft<Plan>, passengers: Size) -> Int? {
  var loads = List<fares.Load>()
  for i, stretch in plan.stretches {
    (fuel, tolls) = (try typed_cents(stretch.fuel), try typed_cents(stretch.tolls))
    loads.push(fares.Load { stretch: i, cost: fuel + tolls, passengers })
  }

  fares.driver_share(loads)
}

fn typed_cents(cost: Draft<Cost>) -> Int? {
  if cost.text().is_blank() { 0 } else { cost.value()?.units }
}
