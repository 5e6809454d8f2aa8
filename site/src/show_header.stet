// The top of each of a show's backstage screens.
import ../../share/show { Details }
import ./show_forms { DetailsDialog }

pub view ShowHeader(id: Text, details: Details, may_edit: Bool) {
  var is_editing = false

  <header>
    <hgroup>
      <h1>{details.title}</h1>
      <p>
        "Runs for {details.minutes.with_noun("minute", "minutes")}. Times count from curtain-up."
      </p>
    </hgroup>
    if may_edit {
      <button class="ghost" on.click={@is_editing = true}>"Edit details"</button>
    }
  </header>
  if @is_editing {
    <DetailsDialog id={id} details={details} on.close={@is_editing = false}/>
  }
}
