// The guide one warning at a time, dark and in large type, for use in a seat. It goes by what the
// family sees and not by a clock, since no two performances keep the same time.
import icons { Icon }
import json
import notices { Notices }
import storage
import ../../share/child { Whose }
import ../../share/plan { ActPlan, Plan }
import ../../share/show { Act }
import ../../share/wording
import ../../src/children { OwnChild }
import ../../src/guides { FamilyGuide }
import ./act_views { warnings_before }
import ./caution { PinnedMark, WhatChanged }
import ./editions { Opened }
import ./plan_views { Announcements, EffectList, HelpFor, Names, Overrun, WarningCard }
import ./rating_views { KindIcon }
import ./up_next { Awaited, Place }
import ./whom

// `guide` is none while it's withdrawn.
pub view FollowScreen(id: Text, child: Whose?, guide: FamilyGuide?, edit step: Size) {
  live title = guide?.details.title else "No Surprises"
  live storage_key = "seat/{id}/{child.map(it => it.text()) else "first"}"

  <title>"Following {@title}"</title>
  <div class="follow">
    if guide?.caution is not none { <PinnedMark/> }
    <header>
      <hgroup>
        <h1>{@title}</h1>
        if guide is some(shown) {
          <p class="whose">{whom.title(shown.children)}</p>
        }
      </hgroup>
      <a
        class="button ghost"
        href={if child is some(it) { "/shows/{id}?child={it}" } else { "/shows/{id}" }}
      >
        <Icon name={icons.x}/>
        "Close"
      </a>
    </header>
    if guide is some(shown) {
      <Opened show_id={id} guide={shown}/>
      <Following
        key={@storage_key}
        storage_key={@storage_key}
        guide={shown}
        is_together={child is some(:together)}
        step={edit @step}
      />
    } else {
      <p class="card" role="alert">
        "This guide isn't available just now. Please ask a member of staff."
      </p>
    }
  </div>
}

// A step's number only has a meaning among the steps that it was counted in, so the tab remembers
// those. They'd give away a child's limits in the address.
view Following(storage_key: Text, guide: FamilyGuide, is_together: Bool, edit step: Size) {
  live counted_in = storage.slot<Text>(storage_key, "", area: :session)

  // This goes by the address, so that it's still compared when only one child is left.
  live for_whom = if is_together { json.encode(whom.by_id(guide.children, guide.acts)) } else { "" }
  live steps = guide.acts.map(it => json.encode(Plan { ..it.plan, calm: [] })).join(",") + @for_whom
  live places = up_next.places(guide.acts)
  live has_changed = not @counted_in.value.is_empty() and @counted_in.value != @steps
  live shown = if @counted_in.value == @steps { min(@step, @places.size - 1) } else { 0 }

  fn go_to(next: Size) {
    @counted_in.set(@steps)
    @step = next
  }

  task begin {
    if @counted_in.value.is_empty() { go_to(0) }
  }

  // A step's first effect is the one that there's least time to get ready for.
  task show_from_top {
    restart on @shown, @steps

    // After the browser's Back or Forward, the page first goes to where it was scrolled before.
    _ = await Window.next_frame()
    Window.scroll("html", 0, 0)
  }

  if @has_changed {
    <div class="alert warning" role="alert">
      <div>
        <strong>"Your warnings have changed"</strong>
        <p>"We've gone back to the start, so that you don't miss a new one."</p>
      </div>
    </div>
  }
  if guide.caution is some(caution) {
    <div class="what-changed" role="alert">
      <WhatChanged caution={caution} readers={guide.children} is_brief={@shown > 0}/>
    </div>
  }
  <Steps guide={guide} places={@places} step={@shown} on.step={go_to(value)}/>
}

// Stepping needs no signal.
view Steps(guide: FamilyGuide, places: [Place], step: Size, on.step: Size) {
  live acts = guide.acts
  live place = places[step]
  live next = places.get(step + 1)
  live named = whom.to_name(guide)

  <div class="step" aria-live="polite">
    if @place.step > 0 {
      <WarningStep acts={@acts} place={@place} named={@named}/>
    } else if @place.act_at > 0 {
      <IntervalStep ended={@acts[@place.act_at - 1]} coming={@acts[@place.act_at]} named={@named}/>
    } else {
      <BeforeTheShow acts={@acts} named={@named}/>
    }
    if @named.is_empty() {
      <HelpFor readers={guide.children} has_names={false}/>
    } else {
      <HelpFor readers={whom.on_step(@named, @acts, @place)} has_names={true}/>
    }
    <UpNext part={@acts[@place.act_at]} step={@place.step}/>
  </div>
  <footer>
    // Left to themselves, these would float over the buttons.
    <Notices class="seat-notices"/>
    <Notices status class="seat-notices"/>
    <button disabled={step == 0} on.click={on.step(max(step - 1, 0))}>"Back"</button>
    <button disabled={@next is none} on.click={on.step(step + 1)}>
      if @next?.step == 0 { "Next: the interval" } else { "Next warning" }
    </button>
  </footer>
}

view BeforeTheShow(acts: [ActPlan], named: [OwnChild]) {
  <p class="muted">"Before the show"</p>
  if acts.all(it => it.plan.announced.is_empty()) {
    <p class="card">"This guide has nothing to tell you before the show."</p>
  }
  for part in acts key part.act.number {
    if part.plan.announced.is_empty() { continue }
    if not part.act.is_the_only_one() { <h2>"Act {part.act.number}"</h2> }
    <Announcements plan={part.plan} act={part.act} named={named}/>
  }
  <p class="muted">
    "Keep this page open, or bring a printout. If it's reloaded with no signal, the guide will be gone."
  </p>
}

view WarningStep(acts: [ActPlan], place: Place, named: [OwnChild]) {
  live act = acts[place.act_at].act
  live plan = acts[place.act_at].plan
  live number = warnings_before(acts, place.act_at) + place.step

  <p class="muted">
    "Warning {@number} of {warnings_before(acts, acts.size)}"
    if not @act.is_the_only_one() { " · Act {@act.number}" }
  </p>
  <WarningCard warning={@plan.warnings[place.step - 1]} act={@act} named={named}/>
  <StillAwaited
    awaited={up_next.still_awaited(@plan, place.step)}
    plan={@plan}
    act={@act}
    named={named}
  />
}

view IntervalStep(ended: ActPlan, coming: ActPlan, named: [OwnChild]) {
  live going_on = up_next.into_interval(ended)

  <p class="muted">
    "The interval after Act {ended.act.number}"
    if ended.act.interval_after is some(minutes) {
      ", usually {minutes.with_noun("minute", "minutes")}"
    }
  </p>
  if not @going_on.is_empty() {
    <div class="card going-on">
      <EffectList effects={@going_on} act={ended.act}>
        view names(effect) { <Names named={whom.troubled(named, effect)}/> }
      </EffectList>
    </div>
  }
  if not coming.plan.announced.is_empty() {
    <Announcements
      plan={coming.plan}
      act={coming.act}
      named={named}
      before="Act {coming.act.number}"
    />
  }
}

view StillAwaited(awaited: [Awaited], plan: Plan, act: Act, named: [OwnChild]) {
  if not awaited.is_empty() {
    <div class="card still-awaited">
      <p class="muted">"Stay ready for"</p>
      for it in awaited key (it.effect.id, it.after is none) {
        <div>
          <KindIcon kind={it.effect.kind}/>
          <div>
            <strong>{it.effect.what}</strong>
            <Names named={whom.awaiting(named, it, plan)}/>
            <small>
              if it.after is some(landmark) {
                "{wording.wait(landmark, it.effect)} after “{landmark.what}”"
              } else {
                "At {wording.between_in(act, it.effect.timing.earliest, it.effect.timing.latest)}"
              }
            </small>
            <Overrun effect={it.effect} act={act}/>
          </div>
        </div>
      }
    </div>
  }
}

view UpNext(part: ActPlan, step: Size) {
  live act = part.act
  live landmarks = up_next.landmarks(part.plan, step)

  <div class="up-next">
    if not @landmarks.is_empty() {
      <p class="muted">
        if step == 0 and not @act.is_the_only_one() {
          "When Act {@act.number} starts, watch for"
        } else {
          "Also keep an eye out for"
        }
      </p>
      <ul>
        for i, landmark in @landmarks key i { <li>{landmark}</li> }
      </ul>
    } else if @act.interval_after is none {
      <p class="muted">"There are no more warnings after this."</p>
    } else if step > 0 {
      <p class="muted">"This is the last warning of Act {@act.number}."</p>
    } else {
      <p class="muted">"There's no moment to watch for in Act {@act.number}."</p>
    }
  </div>
}
