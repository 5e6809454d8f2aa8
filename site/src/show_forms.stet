// The forms for a show's title, synopsis, acts and intervals.
import editing { Draft }
import icons { Icon }
import router
import widgets/dialog { Dialog }
import ../../share/show { Details, most_acts }
import ../../src/shows
import ./layout { Field }

pub view NewShowDialog(on.close) {
  var draft = Draft<Details>.blank()

  <Dialog aria-label="New show" on.close={on.close()}>
    <form
      edits={edit @draft}
      key={1}
      on.submit={
        id = await Server.shows.add(form)
        router.push("/backstage/{id}")
      }
    >
      <h2>"New show"</h2>
      <DetailsFields details={edit @draft}/>
      <footer>
        <button type="button" on.click={on.close()}>"Cancel"</button>
        <button class="primary">"Add show"</button>
      </footer>
    </form>
  </Dialog>
}

pub view DetailsDialog(id: Text, details: Details, on.close) {
  var draft = Draft.of(details)

  <Dialog aria-label="Show details" on.close={on.close()}>
    <form
      edits={edit @draft}
      key={id}
      on.submit={
        await Server.shows.change_details(id, form)
        await on.close()
      }
    >
      <h2>"Show details"</h2>
      <DetailsFields details={edit @draft}/>

      // The form would say that someone else has changed these, but not to what.
      if @draft.later_acts.value() != details.later_acts {
        <p class="muted">"Saved at the moment: {lengths(details)}."</p>
      }
      <footer>
        <button type="button" on.click={on.close()}>"Cancel"</button>
        <button class="primary">"Save"</button>
      </footer>
    </form>
  </Dialog>
}

fn lengths(details: Details) -> Text {
  "an act of {details.minutes} min"
    + details.later_acts
      .map(it => ", an interval of {it.interval} min, an act of {it.minutes} min")
      .join("")
}

view DetailsFields(edit details: Draft<Details>) {
  <Field label="Title" value={edit @details.title} required autofocus/>
  <ActFields details={edit @details}/>
  <div><label>"What it's about" <textarea value={edit @details.synopsis}></textarea></label></div>
}

// Cues name their acts by number, so acts only come and go at the end.
view ActFields(edit details: Draft<Details>) {
  live count = @details.later_acts.size + 1

  <Field
    label={if @count == 1 { "Running time, in minutes" } else { "Act 1, in minutes" }}
    value={edit @details.minutes}
    inputmode="numeric"
    required
  />
  for i, _ in @details.later_acts key i {
    <div class="field-row">
      <Field
        label="Interval {i + 1}, in minutes"
        value={edit @details.later_acts[i].interval}
        inputmode="numeric"
        required
      />
      <Field
        label="Act {i + 2}, in minutes"
        value={edit @details.later_acts[i].minutes}
        inputmode="numeric"
        required
      />
    </div>
  }
  <div class="row">
    <button type="button" disabled={@count >= most_acts} on.click={_ = @details.later_acts.add()}>
      <Icon name={icons.plus}/>
      "Add an act"
    </button>
    if @count > 1 {
      <button type="button" class="ghost" on.click={_ = @details.later_acts.pop()}>
        "Remove Act {@count}"
      </button>
    }
  </div>
}
