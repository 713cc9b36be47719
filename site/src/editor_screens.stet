// The screens where a planner adds a line, and changes or deletes one.
import calls
import drafts
import editing { Draft }
import icons { Icon }
import router
import widgets/dialog
import ../../share/lines { Color }
import ../../src/planning { Plan, StopUse }
import ./layout { Field, FormLayout }
import ./stop_list { StopList }

view NewLineScreen() at "/planning/new" in FormLayout {
  live saved_stops = await Server.planning.all_stops()
  var draft = Draft<Plan>.blank()
  var next_stop = ""

  <title>"Add a line"</title>
  <h1>"Add a line"</h1>
  <form
    edits={edit @draft}
    key={1}
    on.submit={
      check_is_added(@next_stop)
      _ = await Server.planning.add_line(form)
      router.push("/planning")
    }
  >
    <drafts.Autosave name="plan"/>
    <EarlierDraftWarning/>
    <PlanFields draft={edit @draft} next_stop={edit @next_stop} saved_stops={@saved_stops}/>
  </form>
}

view EditLineScreen(id: Text) at "/planning/lines/{id}" in FormLayout {
  live plan = await Server.planning.plan(id)
  live saved_stops = await Server.planning.all_stops()
  live decision = calls.deciding_on(@plan)
  var draft = Draft.of(@plan)
  var next_stop = ""

  fn delete() {
    detail = "Passengers will no longer see it. This can't be undone."
    if await dialog.confirm(
      "Delete line {@plan.number}?",
      detail,
      accept: "Delete it",
      is_destructive: true,
    ) {
      await Server.planning.delete_line(id, @decision.seen)
      router.push("/planning")
    }
  }

  <title>"Line {@plan.number}"</title>
  <header>
    <h1>"Line {@plan.number}"</h1>
    <button class="ghost" on.click={await delete()}><Icon name={icons.trash_2}/>"Delete"</button>
  </header>
  <form
    edits={edit @draft}
    key={id}
    on.submit={
      check_is_added(@next_stop)
      await Server.planning.update_line(id, form)
      router.push("/planning")
    }
  >
    <drafts.Autosave name="plan"/>
    <EarlierDraftWarning/>
    <PlanFields draft={edit @draft} next_stop={edit @next_stop} saved_stops={@saved_stops}/>
  </form>
}

// A save would otherwise leave out what's still in the field for the next stop.
fn check_is_added(next_stop: Str) {
  if next_stop.is_blank() { return }
  fail calls.invalid("“{next_stop.trim()}” isn't on the line yet. Add it, or clear the field.")
}

view PlanFields(edit draft: Draft<Plan>, edit next_stop: Text, saved_stops: [StopUse]) {
  <div class="plan-heading">
    <Field label="Number" value={edit @draft.number} required autocomplete="off"/>
    <fieldset class="swatches">
      <legend>"Color"</legend>
      for color in Color.all {
        <input
          type="radio"
          class="line-{color.name}"
          aria-label={color.name}
          value={color.name}
          checked={edit @draft.color}
        />
      }
    </fieldset>
  </div>
  <StopList draft={edit @draft} next_stop={edit @next_stop} saved={saved_stops}/>
  <footer>
    <button
      type="button"
      on.click={
        form.reset()
        router.push("/planning")
      }
    >
      "Cancel"
    </button>
    <button class="primary">"Save the line"</button>
  </footer>
}

// Earlier releases kept drafts as "line". Those know their stops by name, and can't be opened.
view EarlierDraftWarning() {
  if drafts.exists("line") {
    <p class="alert warning" role="alert">
      "Your unsaved changes from before the upgrade couldn't be brought back. Make them again, and discard the old ones at the foot of the page."
    </p>
  }
}
