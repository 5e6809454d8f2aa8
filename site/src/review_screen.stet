// Where a coordinator reads what has changed, and publishes the guide or withdraws it.
import calls
import widgets/dialog
import widgets/relative_time { RelativeTime }
import widgets/toasts
import ../../share/changes { Change }
import ../../src/account
import ../../src/publishing { Edition, Proposal, Review, Status }
import ./guide_address
import ./layout { Shell }
import ./preview { Preview }
import ./show_header { ShowHeader }

view ReviewScreen(id: Text) at "/backstage/{id}/guide" in Shell {
  live review = await Server.publishing.review(id)
  live allowed = await Server.account.allowed()
  live details = @review.proposal.show.details

  <title>"Guide for {@details.title}"</title>
  <ShowHeader review={@review} may_edit={@allowed.has(:edit_cues)}/>
  <div class="columns review">
    <Standing review={@review} may_publish={@allowed.has(:publish)}/>
    if @allowed.has(:publish) { <PublishForm proposal={@review.proposal}/> }
  </div>
  <Preview show_id={id} show={@review.proposal.show}/>
}

table explanation(status: Status) -> Str {
  :unpublished          => "Families can't see this show until an access coordinator publishes its guide."
  :up_to_date           => "The guide that families have matches the cue sheet."
  :has_harmless_changes => "The cue sheet has changed, but every warning that families have still holds."
  :out_of_date          => "Families are being told that the guide is out of date, until it's published again."
}

view Standing(review: Review, may_publish: Bool) {
  live id = review.proposal.show_id

  <div class="card stack">
    <h2>"What families have now"</h2>
    <p>{explanation(review.status)}</p>
    if not review.changes.is_empty() { <Changes changes={review.changes}/> }
    if review.proposal.edition is some(edition) {
      // The form's field hides this note as soon as another is typed there.
      if not edition.note.is_blank() {
        <p><strong>"Note for families: "</strong>{edition.note}</p>
      }
      <p class="muted">
        "Published by {edition.published_by}, "
        <RelativeTime at={edition.published_at} is_past={true}/>
      </p>
      <div class="row">
        <a class="button" href={guide_address.page(@id)}>"Open the guide"</a>
        if may_publish { <WithdrawButton show_id={@id} edition={edition}/> }
      </div>
    }
  </div>
}

fn values(change: Change) -> Text {
  match (change.was, change.now) {
    (some(was), some(now)) => "From {was} to {now}"
    (some(was), none) => "Was at {was}"
    (none, now) => "At {now else ""}"
  }
}

view Changes(changes: [Change]) {
  <ul class="list changes" aria-label="Changes since it was published">
    for i, change in changes key i {
      <li>
        <div><span class="what">{change.what}</span><small>{values(change)}</small></div>
        <span class="badge" class.warning={change.how.is_risky}>{change.how.label}</span>
      </li>
    }
  </ul>
}

view PublishForm(proposal: Proposal) {
  live decision = calls.deciding_on(proposal)

  <form
    class="card"
    on.submit={
      await Server.publishing.publish(@decision.seen, form)
      form.reset()
      toasts.show("The guide is published.", kind: :success)
    }
  >
    <h2>"Publish the cue sheet as it stands"</h2>
    if proposal.show.effects.is_empty() {
      <p class="alert warning">
        "It lists no effects, so families will be told that it's all calm."
      </p>
    }
    <div>
      <label>
        "A note for families (optional)"
        <textarea
          name="note"
          value={proposal.edition?.note else ""}
          placeholder="You can come and go at any time, and there's a quiet room off the foyer."
        ></textarea>
      </label>
    </div>
    <button class="primary">
      if proposal.edition is none { "Publish" } else { "Publish again" }
    </button>
  </form>
}

view WithdrawButton(show_id: Text, edition: Edition) {
  live decision = calls.deciding_on(edition)

  <button
    class="ghost"
    on.click={
      detail = "Families lose it at once, even in their seats, and its note is deleted. The cue sheet is kept."
      if await dialog.confirm(
        "Withdraw the guide?",
        detail,
        accept: "Withdraw it",
        is_destructive: true,
      ) {
        await Server.publishing.withdraw(show_id, @decision.seen)
      }
    }
  >
    "Withdraw"
  </button>
}
