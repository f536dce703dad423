// The fields of a trip, for the forms that post one and edit one.
import editing { Draft }
import icons { Icon }
import locale
import ../../share/fares
import ../../share/plans { Currency, Plan, Stretch, max_seats, max_stretches }
import ./layout { Field }

fn blank_stretch() -> Draft<Stretch> {
  var stretch = Draft<Stretch>.blank()
  stretch.id.set(Random.below(1 << 50))
  stretch
}

// `children` are the form's buttons.
pub view PlanFields(edit plan: Draft<Plan>, children: view()) {
  <div class="two-columns">
    <div class="card stack panel">
      <h2>"Towns and costs"</h2>
      <p class="muted">
        "List each town where you'd stop, with what the whole car costs from the town before."
      </p>
      <Field label="Start in" value={edit @plan.start} required autocomplete="off"/>
      <StretchRows stretches={edit @plan.stretches}/>
    </div>
    <div class="card stack panel">
      <h2>"When, and how many"</h2>
      <Field label="Leaves" type="datetime-local" value={edit @plan.departs} required/>
      <div class="pair">
        <Field
          label="Spare seats"
          type="number"
          min="1"
          max={max_seats}
          value={edit @plan.seats}
          required
        />
        <label>
          "Currency"
          <select value={edit @plan.currency}>
            for currency in Currency.all { <option value={currency.name}>{currency.code}</option> }
          </select>
        </label>
      </div>
      <label>
        "Note for passengers"
        <textarea value={edit @plan.note} placeholder="Room for luggage, pets, music…"></textarea>
      </label>
      <Estimate plan={@plan}/>
      children()
    </div>
  </div>
}

view StretchRows(edit stretches: Draft<plans.Stretches>) {
  live has_room = @stretches.size < max_stretches

  for i, _stretch in @stretches {
    <div class="stretch">
      <StretchFields stretch={edit @stretches[i]} number={i + 1}/>
      <div class="buttons">
        <button
          type="button"
          class="ghost icon"
          aria-label="Add a town before stop {i + 1}"
          data-tip="Add a town before this one"
          disabled={not @has_room}
          on.click={@stretches.insert(i, blank_stretch())}
        >
          <Icon name={icons.between_horizontal_start}/>
        </button>
        <button
          type="button"
          class="ghost icon"
          aria-label="Remove stop {i + 1}"
          data-tip="Remove this town"
          disabled={@stretches.size == 1}
          on.click={_ = @stretches.remove(i)}
        >
          <Icon name={icons.x}/>
        </button>
      </div>
    </div>
  }
  <button type="button" disabled={not @has_room} on.click={@stretches.push(blank_stretch())}>
    <Icon name={icons.plus}/>
    "Add the next town"
  </button>
}

view StretchFields(edit stretch: Draft<Stretch>, number: Int) {
  <div class="to">
    <Field
      label="Stop {number}"
      value={edit @stretch.to}
      placeholder="Town"
      required
      autocomplete="off"
    />
  </div>
  <Field
    label="Fuel"
    aria-label="Fuel to stop {number}"
    inputmode="decimal"
    value={edit @stretch.fuel}
    required
  />
  <Field
    label="Tolls"
    aria-label="Tolls to stop {number}"
    inputmode="decimal"
    value={edit @stretch.tolls}
    required
  />
}

// What the driver would pay alone, and with every seat taken, going by what's typed so far.
view Estimate(plan: Draft<Plan>) {
  live code = (plan.currency.value() else Currency.eur).code
  live full_car = List.filled_by(plan.stretches.size, i => fares.Load {
    stretch: i,
    cost: (plan.stretches[i].fuel.value()?.units else 0)
      + (plan.stretches[i].tolls.value()?.units else 0),
    passengers: plan.seats.value() else 0,
  })

  <dl class="price">
    <div>
      <dt>"Your share if full"</dt>
      <dd>{locale.money_minor(fares.driver_share(@full_car), @code)}</dd>
    </div>
    <div><dt>"On your own"</dt><dd>{locale.money_minor(fares.total(@full_car), @code)}</dd></div>
  </dl>
}
