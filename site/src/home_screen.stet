// The shows that have a published guide.
import icons { Icon }
import ../../share/child { Whose }
import ../../share/wording
import ../../src/children
import ../../src/guides { ListedGuide }
import ./guide_address
import ./heard
import ./layout { Empty, Shell }

view HomeScreen() at "/" in Shell {
  live listed = await Server.guides.list()
  live family = await Server.children.mine()

  task pass_on {
    restart on @listed

    heard.hear_list(@listed)
  }

  <title>"Shows"</title>
  <header>
    <hgroup>
      <h1>"What's on"</h1>
      <p>"Open a show to see what's coming, and what to watch for just before."</p>
    </hgroup>
    if @family.is_empty() {
      <a class="button primary" href="/children/new"><Icon name={icons.heart}/>"Add your child"</a>
    }
  </header>
  if @listed.is_empty() {
    <Empty icon={icons.ticket} title="No guides yet">
      <p>"Each show appears here once the theater has published its sensory guide."</p>
    </Empty>
  }
  <ul class="tiles">
    for guide in @listed { <GuideTile guide={guide}/> }
  </ul>
}

view GuideTile(guide: ListedGuide) {
  <li class="card tile">
    <h2><a href={guide_address.page(guide.id)}>{guide.details.title}</a></h2>
    <p class="row muted">
      <span>{wording.running_time(guide.details)}</span>
      if guide.is_out_of_date { <span class="badge warning">"Guide is out of date"</span> }
      if guide.reading is :updated {
        <span class="badge primary">"Updated since you read it"</span>
      }
    </p>
    <p class="synopsis">{guide.details.synopsis}</p>
    <div class="outlooks">
      for outlook in guide.outlooks {
        <OutlookLink
          guide={guide}
          whose={:child(outlook.child_id)}
          name={outlook.name}
          count={outlook.effect_count}
        />
      }
      if guide.together_count is some(count) {
        <OutlookLink guide={guide} whose={:together} name="All together" count={count}/>
      }
    </div>
  </li>
}

view OutlookLink(guide: ListedGuide, whose: Whose, name: Str, count: Int) {
  <a href={guide_address.page(guide.id, whose)}>
    <strong>"{name}: "</strong>
    // An old count could say that there's nothing to fear when there is.
    if guide.is_out_of_date {
      "see what has changed"
    } else if count == 0 {
      "nothing above their limits"
    } else {
      "{count.with_noun("effect", "effects")} to be ready for"
    }
  </a>
}
