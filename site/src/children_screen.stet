// A family's children, each with a summary of their limits.
import avatar { Avatar }
import calls
import icons { Icon }
import widgets/dialog
import ../../share/ratings { Kind }
import ../../share/wording
import ../../src/children { OwnChild }
import ./layout { Empty, Shell }
import ./rating_views { KindIcon }

view ChildrenScreen() at "/children" in Shell {
  live mine = await Server.children.mine()

  <title>"Your children"</title>
  <header>
    <hgroup>
      <h1>"Your children"</h1>
      <p>"Only you can see this. The theater's staff can't."</p>
    </hgroup>
    <a class="button primary" href="/children/new"><Icon name={icons.plus}/>"Add a child"</a>
  </header>
  if @mine.is_empty() {
    <Empty icon={icons.heart} title="Tell us what your child finds hard">
      <p>"It takes about a minute, and every guide will then be matched to them."</p>
    </Empty>
  }
  <ul class="tiles">
    for own in @mine { <ChildCard own={own}/> }
  </ul>
}

view ChildCard(own: OwnChild) {
  live child = own.child
  live decision = calls.deciding_on(own)

  <li class="card tile">
    <div class="row"><Avatar name={@child.name}/><h2>{@child.name}</h2></div>
    <p class="muted">"Needs at least {wording.length(@child.limits.notice)} to get ready."</p>
    <dl>
      for kind in Kind.all key kind {
        <div>
          <dt><KindIcon kind={kind}/>{kind.label}</dt>
          <dd>{wording.limit(@child.limits.for_kind(kind))}</dd>
        </div>
      }
    </dl>
    <div class="row">
      <a class="button" href="/children/{own.id}/edit" aria-label="Edit {@child.name}">"Edit"</a>
      <button
        class="ghost"
        aria-label="Remove {@child.name}"
        on.click={
          question = "Remove {@child.name}'s name and limits?"
          if await dialog.confirm(question, accept: "Remove them", is_destructive: true) {
            await Server.children.remove(@decision.seen)
          }
        }
      >
        "Remove"
      </button>
    </div>
  </li>
}
