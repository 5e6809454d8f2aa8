// The staff's list of shows.
import icons { Icon }
import ../../share/wording
import ../../src/account
import ../../src/shows { ListedShow }
import ./layout { Empty, Shell }
import ./show_forms { NewShowDialog }
import ./show_header { StatusBadge }

view BackstageScreen() at "/backstage" in Shell {
  live listed = await Server.shows.list()
  live allowed = await Server.account.allowed()
  var is_adding = false

  <title>"Backstage"</title>
  <header>
    <hgroup>
      <h1>"Backstage"</h1>
      <p>"The stage manager keeps each cue sheet, and the access coordinator publishes it."</p>
    </hgroup>
    if @allowed.has(:edit_cues) {
      <button class="primary" on.click={@is_adding = true}>
        <Icon name={icons.plus}/>
        "Add a show"
      </button>
    }
  </header>
  if @listed.is_empty() {
    <Empty icon={icons.clipboard_list} title="No shows yet">
      <p>"A stage manager adds a show, and then lists its visible moments and its effects."</p>
      if @allowed.has(:edit_cues) {
        <button on.click={await Server.shows.add_sample()}>"Try a sample show"</button>
      }
    </Empty>
  }
  <ul class="tiles">
    for show in @listed { <ShowTile show={show}/> }
  </ul>
  if @is_adding { <NewShowDialog on.close={@is_adding = false}/> }
}

view ShowTile(show: ListedShow) {
  <li class="card tile">
    <h2><a href="/backstage/{show.id}">{show.details.title}</a></h2>
    <p class="muted">
      "{wording.running_time(show.details)} · "
      "{show.effect_count.with_noun("effect", "effects")} · "
      {show.landmark_count.with_noun("moment", "moments")}
    </p>
    <p><StatusBadge status={show.status}/></p>
  </li>
}
