// The notice on a guide that's out of date. A brief one leaves room for the warning under it.
import icons { Icon }
import ../../src/children { OwnChild }
import ../../src/guides { Caution }

pub view OutOfDate(caution: Caution, readers: [OwnChild], is_brief: Bool = false) {
  live count = caution.surprises_above_limits
  live whose = if readers is [own] { "{own.child.name}'s" } else { "the children's" }

  <div class="out-of-date" role="alert">
    <Icon name={icons.triangle_alert}/>
    <div>
      <h2>"This guide is out of date"</h2>
      <p hidden={is_brief}>
        "The show has changed since it was published, so a warning may be missing or late, and a calm stretch may not be calm. Please check again before you go, or ask the theater."
      </p>
      if not readers.is_empty() and @count > 0 {
        <p>
          <strong>
            "{@count.with_noun("new or changed effect is", "new or changed effects are")} above {@whose} limits."
          </strong>
        </p>
      }
      <ul aria-label="What has changed" hidden={is_brief}>
        for how in caution.reasons key how { <li>{how.label}</li> }
      </ul>
    </div>
  </div>
}
