// The screen where a driver posts a trip.
import drafts
import editing { Draft }
import router
import widgets/toasts
import ../../share/plans { Plan }
import ../../src/driving
import ./layout { Shell }
import ./plan_fields { PlanFields }

view PostScreen() at "/post" in Shell {
  var draft = Draft<Plan>.blank().preset((edit new) => new.stretches.add().id.set(0))

  <title>"Post a trip"</title>
  <main class="flow">
    <h1>"Post a trip"</h1>
    <form
      class="plan"
      edits={edit @draft}
      key={1}
      on.submit={
        id = await Server.driving.post(form)
        form.reset()
        toasts.show("Your trip is on the board.", kind: :success)
        router.push("/trips/{id}")
      }
    >
      <drafts.Autosave name="new trip"/>
      <PlanFields plan={edit @draft}><button class="primary">"Post this trip"</button></PlanFields>
    </form>
  </main>
}
