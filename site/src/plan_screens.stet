// The screens where a driver posts a trip and edits one.
import calls { Edit }
import drafts
import editing { Draft }
import router
import widgets/toasts
import ../../share/plans { Plan }
import ../../src/driving
import ./layout { Shell }
import ./occasions
import ./plan_fields { PlanFields }

view PostScreen() at "/post" in Shell { <NewTrip model={none}/> }

view RepeatScreen(id: Text) at "/post/again/{id}" in Shell {
  live plan = await Server.driving.plan_of(id)

  <NewTrip model={@plan}/>
}

view ReturnScreen(id: Text) at "/post/back/{id}" in Shell {
  live plan = await Server.driving.plan_of(id)

  <NewTrip model={@plan.reversed()}/>
}

// Copies all of `model` but its time, which the driver has to choose.
fn start_from(edit draft: Draft<Plan>, model: Plan?) {
  plan = model else return draft.stretches.add().id.set(0)
  draft.start.set(plan.start)
  draft.stretches.set(plan.stretches)
  draft.seats.set(plan.seats)
  draft.currency.set(plan.currency)
  draft.note.set(plan.note)
}

view NewTrip(model: Plan?) {
  var draft = Draft<Plan>.blank().preset((edit new) => start_from(edit new, model))

  <title>"Post a trip"</title>
  <main class="flow">
    <h1>"Post a trip"</h1>
    <form
      class="plan"
      edits={edit @draft}
      key={1}
      on.submit={
        id = await Server.driving.post(form)
        form.reset()
        toasts.show("Your trip is on the board.", kind: :success)
        router.push("/trips/{id}")
      }
    >
      <drafts.Autosave name="new trip"/>
      <PlanFields plan={edit @draft}><button class="primary">"Post this trip"</button></PlanFields>
    </form>
  </main>
}

view EditScreen(id: Text) at "/trips/{id}/edit" in Shell {
  live plan = await Server.driving.plan_of(id)
  var draft = Draft.of(@plan)
  live occasion = occasions.of(@plan)

  fn save(change: Edit<Plan>) {
    await @occasion.send(it => { await Server.driving.update(id, change, it) })
    router.push("/trips/{id}")
  }

  <title>"Edit your trip"</title>
  <main class="flow">
    <hgroup>
      <h1>"Edit your trip"</h1>
      <p>
        "While anyone is waiting or has a seat, you can't change the towns, raise a cost, make any town's time earlier or empty the minutes."
      </p>
    </hgroup>
    <form class="plan" edits={edit @draft} key={@occasion.number} on.submit={await save(form)}>
      <PlanFields plan={edit @draft}>
        <button class="primary">"Save"</button>
        <button type="button" on.click={router.push("/trips/{id}")}>"Discard changes"</button>
      </PlanFields>
    </form>
  </main>
}
