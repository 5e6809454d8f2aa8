// The forms for a show's title, synopsis and running time.
import editing { Draft }
import router
import widgets/dialog { Dialog }
import ../../share/show { Details }
import ../../src/shows
import ./layout { Field }

pub view NewShowDialog(on.close) {
  var draft = Draft<Details>.blank()

  <Dialog aria-label="New show" on.close={on.close()}>
    <form
      edits={edit @draft}
      key={1}
      on.submit={
        id = await Server.shows.add(form)
        router.push("/backstage/{id}")
      }
    >
      <h2>"New show"</h2>
      <DetailsFields details={edit @draft}/>
      <footer>
        <button type="button" on.click={on.close()}>"Cancel"</button>
        <button class="primary">"Add show"</button>
      </footer>
    </form>
  </Dialog>
}

pub view DetailsDialog(id: Text, details: Details, on.close) {
  var draft = Draft.of(details)

  <Dialog aria-label="Show details" on.close={on.close()}>
    <form
      edits={edit @draft}
      key={id}
      on.submit={
        await Server.shows.change_details(id, form)
        await on.close()
      }
    >
      <h2>"Show details"</h2>
      <DetailsFields details={edit @draft}/>
      <footer>
        <button type="button" on.click={on.close()}>"Cancel"</button>
        <button class="primary">"Save"</button>
      </footer>
    </form>
  </Dialog>
}

view DetailsFields(edit details: Draft<Details>) {
  <Field label="Title" value={edit @details.title} required autofocus/>
  <Field
    label="Running time, in minutes"
    value={edit @details.minutes}
    inputmode="numeric"
    required
  />
  <div><label>"What it's about" <textarea value={edit @details.synopsis}></textarea></label></div>
}
