// The top of each of a show's backstage screens.
import calls
import icons { Icon }
import router
import widgets/dialog
import widgets/menus
import ../../share/show { Show }
import ../../share/wording
import ../../src/publishing { Review, Status }
import ../../src/shows
import ./show_forms { DetailsDialog }

pub view ShowHeader(review: Review, may_edit: Bool) {
  live id = review.proposal.show_id
  live details = review.proposal.show.details
  live tab = router.segments().get(2) else "cues"

  <header>
    <hgroup>
      <h1>{@details.title}</h1>
      <p class="row">
        <StatusBadge status={review.status}/>
        <span>
          {wording.running_time(@details)}
          if @details.act_count() == 1 {
            ", counted from curtain-up"
          } else {
            ". Each act is counted from its own curtain-up"
          }
        </span>
      </p>
    </hgroup>
    if may_edit { <ShowMenu id={@id} show={review.proposal.show}/> }
  </header>
  <nav class="pills" aria-label="This show">
    <a href="/backstage/{@id}" aria-current={if @tab == "cues" { "page" }}>
      "Cue sheet"
    </a>
    if may_edit {
      <a href="/backstage/{@id}/rehearsal" aria-current={if @tab == "rehearsal" { "page" }}>
        "Time a run"
      </a>
    }
    <a href="/backstage/{@id}/guide" aria-current={if @tab == "guide" { "page" }}>
      "Guide"
    </a>
  </nav>
}

pub view StatusBadge(status: Status) {
  match status {
    :unpublished => <span class="badge">"Not published"</span>
    :up_to_date => <span class="badge success">"Published"</span>
    :has_harmless_changes => <span class="badge success">
      "Published, with small changes since"
    </span>
    :out_of_date => <span class="badge warning">"Guide is out of date"</span>
  }
}

view ShowMenu(id: Text, show: Show) {
  live decision = calls.deciding_on(show)
  var is_editing = false

  action delete() {
    skip if running

    question = "Delete {show.details.title}, with all of its cues?"
    if not await dialog.confirm(question, accept: "Delete", is_destructive: true) { return }
    await Server.shows.delete(id, @decision.seen)
    router.push("/backstage")
  }

  <menus.Menu class="ghost icon" aria-label="More">
    view label() { <Icon name={icons.ellipsis}/> }
    <menus.MenuItem on.click={@is_editing = true}>"Edit details"</menus.MenuItem>
    <menus.MenuItem on.click={delete()}>"Delete show"</menus.MenuItem>
  </menus.Menu>
  if @is_editing {
    <DetailsDialog id={id} details={show.details} on.close={@is_editing = false}/>
  }
}
