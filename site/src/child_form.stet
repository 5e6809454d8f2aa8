// The screens that add a child and change their limits.
import drafts
import editing { Draft }
import router
import ../../share/child { Child, Whose }
import ../../share/limits { Limit, Limits }
import ../../share/ratings { Intensity, Kind }
import ../../share/wording
import ../../src/children
import ./guide_address
import ./layout { Field, Shell }
import ./rating_views { KindIcon }
import ./unsaved { AllOrNothing }

// `show` is the guide that the family came from, if any.
fn go_back(show: Text?, child_id: Text?) {
  router.push(match show {
    some(show_id) => guide_address.page(show_id, child_id.map(id => Whose.child(id)))
    none => "/children"
  })
}

view NewChildScreen(show: Text? = none, edit unkept: Bool = false) at "/children/new" in Shell {
  // It starts by warning of everything, so a kind that's overlooked still gets its warnings.
  var draft = Draft<Child>.blank().preset((edit new) => new.limits.set(Limits.strictest(30)))

  <title>"Add a child"</title>
  <h1>"Add a child"</h1>
  <form
    class="child-form"
    edits={edit @draft}
    key={1}
    on.submit={
      id = await Server.children.add(form)
      go_back(show, id)
    }
  >
    <drafts.Autosave name="child"/>
    <AllOrNothing is_unkept={edit @unkept}/>
    <ChildFields child={edit @draft} on.cancel={go_back(show, none)}/>
  </form>
}

view EditChildScreen(
  id: Text,
  show: Text? = none,
  edit unkept: Bool = false,
) at "/children/{id}/edit" in Shell {
  live own = await Server.children.one(id)
  var draft = Draft.of(@own.child)

  <title>"Change limits"</title>
  <h1>"{@own.child.name}'s limits"</h1>
  <form
    class="child-form"
    edits={edit @draft}
    key={id}
    on.submit={
      await Server.children.change(id, form)
      go_back(show, id)
    }
  >
    <drafts.Autosave name="child"/>
    <AllOrNothing is_unkept={edit @unkept}/>
    <ChildFields child={edit @draft} on.cancel={go_back(show, id)}/>
  </form>
}

view ChildFields(edit child: Draft<Child>, on.cancel) {
  <div class="field-row">
    <Field label="Name or nickname" value={edit @child.name} required autocomplete="off"/>
    <div>
      <label>
        "Time to get ready"
        <select value={edit @child.limits.notice}>
          for seconds in wording.notice_choices key seconds {
            <option value={seconds}>"At least {wording.length(seconds)}"</option>
          }
        </select>
      </label>
    </div>
  </div>
  <hgroup>
    <h2>"What are they fine with, without a warning?"</h2>
    <p>"Pick the strongest level that's fine. We'll warn you of anything above it."</p>
  </hgroup>
  <LimitField kind={:bang} limit={edit @child.limits.bang}/>
  <LimitField kind={:noise} limit={edit @child.limits.noise}/>
  <LimitField kind={:darkness} limit={edit @child.limits.darkness}/>
  <LimitField kind={:flash} limit={edit @child.limits.flash}/>
  <LimitField kind={:glare} limit={edit @child.limits.glare}/>
  <LimitField kind={:smoke} limit={edit @child.limits.smoke}/>
  <Field
    label="What helps them get ready? (optional)"
    value={edit @child.what_helps}
    placeholder="Ear defenders on, and hold Bunny"
    autocomplete="off"
  />
  <footer>
    <button
      type="button"
      on.click={
        form.reset()
        on.cancel()
      }
    >
      "Cancel"
    </button>
    <button class="primary">"Save"</button>
  </footer>
}

// A bare "Intense" could be taken for how much a child minds, which is the opposite of what it
// means.
fn choice_label(intensity: Intensity) -> Text {
  if intensity is :intense { "Never warn" } else { "{intensity.label} is fine" }
}

view LimitField(kind: Kind, edit limit: Draft<Limit>) {
  <fieldset class="limit">
    <legend><KindIcon kind={kind}/>{kind.label}</legend>
    <div class="levels">
      <LevelChoice kind={kind} level={0} label="Always warn" limit={edit @limit}/>
      for it in Intensity.all key it {
        <LevelChoice kind={kind} level={it.level} label={choice_label(it)} limit={edit @limit}/>
      }
    </div>
    if @limit.value() is some(chosen) { <p class="muted">{wording.limit_example(kind, chosen)}</p> }
  </fieldset>
}

view LevelChoice(kind: Kind, level: Int, label: Str, edit limit: Draft<Limit>) {
  <label class.is-fine={level < (@limit.value() else 0)}>
    <input type="radio" value={level} checked={edit @limit} aria-label="{kind.label}: {label}"/>
    {label}
  </label>
}
