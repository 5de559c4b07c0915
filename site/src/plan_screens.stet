// The screens where a farmer plans a new week, or edits one.
import drafts
import editing { Draft }
import router
import ../../src/planning { Plan }
import ./layout { Shell }
import ./next_plan { next_plan }
import ./plan_fields { PlanFields }

view NewWeekScreen() at "/weeks/new" in Shell {
  live latest = await Server.planning.latest()
  var suggestion = next_plan(@latest, Clock.now())
  var draft =
    Draft<Plan>.blank().preset((edit new) => if @suggestion is some(plan) { new.set(plan) })

  <title>"Plan a week"</title>
  <hgroup>
    <h1>"Plan a week"</h1>
    <p>
      if @latest is not none { "This starts as a copy of your latest box. " }
      "Members won't see it until you post it."
    </p>
  </hgroup>
  <form
    class="long-form"
    edits={edit @draft}
    key={1}
    on.submit={
      id = await Server.planning.create(form)
      router.push("/weeks/{id}")
    }
  >
    <PlanFields plan={edit @draft} swapped={[]}/>
    <drafts.Autosave name="plan"/>
    <footer>
      <button
        type="button"
        on.click={
          form.reset()
          router.push("/weeks")
        }
      >
        "Cancel"
      </button>
      <button class="primary">"Save draft"</button>
    </footer>
  </form>
}

view EditWeekScreen(id: Text) at "/weeks/{id}/edit" in Shell {
  live saved = await Server.planning.get(id)
  var draft = Draft.of(@saved.plan)

  <title>"Edit a week"</title>
  <h1>"Edit a week"</h1>
  <form
    class="long-form"
    edits={edit @draft}
    key={id}
    on.submit={
      await Server.planning.revise(id, form)
      router.push("/weeks/{id}")
    }
  >
    <PlanFields plan={edit @draft} swapped={@saved.swapped}/>
    <drafts.Autosave name="plan"/>
    <footer>
      <button
        type="button"
        on.click={
          form.reset()
          router.push("/weeks/{id}")
        }
      >
        "Cancel"
      </button>
      <button class="primary">"Save"</button>
    </footer>
  </form>
}
