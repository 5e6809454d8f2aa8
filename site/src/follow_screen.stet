// The guide one warning at a time, dark and in large type, for use in a seat. It goes by what the
// family sees and not by a clock, since no two performances keep the same time.
import icons { Icon }
import json
import notices { Notices }
import storage
import ../../share/plan { Plan }
import ../../share/wording
import ../../src/guides { FamilyGuide }
import ./caution { OutOfDate }
import ./editions { Opened }
import ./layout { Layout }
import ./plan_views { Announcements, WarningCard }
import ./rating_views { KindIcon }
import ./up_next { Awaited }

// The step is kept in the address, since a phone may reload the page while it's in a pocket.
view FollowScreen(
  id: Text,
  child: Text? = none,
  edit step: Size = 0,
) at "/shows/{id}/follow" in Layout {
  live guide = await Server.guides.if_published(id, child)
  live title = @guide?.details.title else "No Surprises"
  live storage_key = "seat/{id}/{child else "first"}"

  task live { await Server.follow_changes() }

  <title>"Following {@title}"</title>
  <main class="follow">
    <header>
      <hgroup>
        <h1>{@title}</h1>
        if @guide is some(guide) {
          <p class="whose">
            if guide.child is some(own) { "{own.child.name}'s guide" } else { "The full guide" }
          </p>
        }
      </hgroup>
      <a
        class="button ghost"
        href={if child is some(it) { "/shows/{id}?child={it}" } else { "/shows/{id}" }}
      >
        <Icon name={icons.x}/>
        "Close"
      </a>
    </header>
    if @guide is some(guide) {
      <Opened show_id={id} guide={guide}/>
      <Following key={@storage_key} storage_key={@storage_key} guide={guide} step={edit @step}/>
    } else {
      <p class="card" role="alert">
        "This guide isn't available just now. Please ask a member of staff."
      </p>
    }
  </main>
}

// A step's number only has a meaning among the steps that it was counted in, so the tab remembers
// those. They'd give away a child's limits in the address.
view Following(storage_key: Text, guide: FamilyGuide, edit step: Size) {
  live counted_in = storage.slot<Text>(storage_key, "", area: :session)
  live steps = json.encode(Plan { ..guide.acts[0].plan, calm: [] })
  live has_changed = not @counted_in.value.is_empty() and @counted_in.value != @steps
  live shown = if @counted_in.value == @steps {
    min(@step, guide.acts[0].plan.warnings.size)
  } else {
    0
  }

  fn go_to(next: Size) {
    @counted_in.set(@steps)
    @step = next
  }

  task begin {
    if @counted_in.value.is_empty() { go_to(0) }
  }

  if guide.caution is some(caution) {
    <OutOfDate caution={caution} child_name={guide.child?.child.name} is_brief={@shown > 0}/>
  }
  if @has_changed {
    <div class="alert warning" role="alert">
      <div>
        <strong>"Your warnings have changed"</strong>
        <p>"We've gone back to the start, so that you don't miss a new one."</p>
      </div>
    </div>
  }
  <Steps guide={guide} step={@shown} on.step={go_to(value)}/>
}

// Step 0 is before the show, and step n is the nth warning. Stepping needs no signal.
view Steps(guide: FamilyGuide, step: Size, on.step: Size) {
  live warnings = guide.acts[0].plan.warnings

  <div class="step" aria-live="polite">
    if step > 0 and @warnings.get(step - 1) is some(warning) {
      <p class="muted">"Warning {step} of {@warnings.size}"</p>
      <WarningCard warning={warning} act={guide.acts[0].act}/>
      <StillAwaited awaited={up_next.still_awaited(guide.acts[0].plan, step)}/>
    } else {
      <p class="muted">"Before the show"</p>
      if guide.acts[0].plan.announced.is_empty() {
        <p class="card">"This guide has nothing to tell you before the show."</p>
      } else {
        <Announcements effects={guide.acts[0].plan.announced} act={guide.acts[0].act}/>
      }
      <p class="muted">
        "Keep this page open, or bring a printout. If it's reloaded with no signal, the guide will be gone."
      </p>
    }
    if guide.child?.child.what_helps is some(help) and not help.is_blank() {
      <p><strong>"To get ready: "</strong>{help}</p>
    }
    <UpNext landmarks={up_next.landmarks(guide.acts[0].plan, step)}/>
  </div>
  <footer>
    // Left to themselves, these would float over the buttons.
    <Notices class="seat-notices"/>
    <Notices status class="seat-notices"/>
    <button disabled={step == 0} on.click={on.step(max(step - 1, 0))}>"Back"</button>
    <button disabled={step >= @warnings.size} on.click={on.step(step + 1)}>"Next warning"</button>
  </footer>
}

view StillAwaited(awaited: [Awaited]) {
  if not awaited.is_empty() {
    <div class="card still-awaited">
      <p class="muted">"Stay ready for"</p>
      for it in awaited key it.effect.id {
        <div>
          <KindIcon kind={it.effect.kind}/>
          <p>
            <strong>{it.effect.what}</strong>
            <small>
              if it.after is some(landmark) {
                "{wording.wait(landmark, it.effect)} after “{landmark.what}”"
              } else {
                "At {wording.between(it.effect.timing.earliest, it.effect.timing.latest)}"
              }
            </small>
          </p>
        </div>
      }
    </div>
  }
}

view UpNext(landmarks: [Text]) {
  <div class="up-next">
    if landmarks.is_empty() {
      <p class="muted">"There are no more warnings after this."</p>
    } else {
      <p class="muted">"Also keep an eye out for"</p>
      <ul>
        for i, landmark in landmarks key i { <li>{landmark}</li> }
      </ul>
    }
  </div>
}
