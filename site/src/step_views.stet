// What the seat shows at each kind of step.
import ../../share/plan { ActPlan, Plan }
import ../../share/show { Act }
import ../../share/wording
import ../../src/children { OwnChild }
import ../../src/guides { FamilyGuide }
import ./act_views { warnings_before }
import ./plan_views { Announcements, EffectList, HelpFor, Names, Overrun, WarningCard }
import ./rating_views { KindIcon }
import ./seat_steps { Step }
import ./up_next { Awaited }
import ./whom

pub view StepView(guide: FamilyGuide, step: Step) {
  live acts = guide.acts
  live named = whom.to_name(guide)

  <div class="step" aria-live="polite">
    match step {
      :start => <BeforeTheShow acts={@acts} named={@named}/>
      :interval(act_at) => <IntervalStep
        ended={@acts[act_at - 1]}
        coming={@acts[act_at]}
        named={@named}
      />
      :warning(act_at, warning_at) => <WarningStep
        acts={@acts}
        act_at={act_at}
        warning_at={warning_at}
        named={@named}
      />
    }
    if @named.is_empty() {
      <HelpFor children={guide.children} has_names={false}/>
    } else {
      <HelpFor children={whom.on_step(@named, @acts, step)} has_names={true}/>
    }
    <UpNext part={@acts[step.act_at()]} reached={step.warnings_reached()}/>
  </div>
}

view BeforeTheShow(acts: [ActPlan], named: [OwnChild]) {
  <p class="muted">"Before the show"</p>
  if acts.all(it => it.plan.announced.is_empty()) {
    <p class="card">"This guide has nothing to tell you before the show."</p>
  }
  for part in acts key part.act.number {
    if part.plan.announced.is_empty() { continue }
    if not part.act.is_the_only_one() { <h2>"Act {part.act.number}"</h2> }
    <Announcements plan={part.plan} act={part.act} named={named}/>
  }
  <p class="muted">
    "Keep this page open, or bring a printout. If it's reloaded with no signal, the guide will be gone."
  </p>
}

view IntervalStep(ended: ActPlan, coming: ActPlan, named: [OwnChild]) {
  live going_on = up_next.into_interval(ended)

  <p class="muted">
    "The interval after Act {ended.act.number}"
    if ended.act.interval_after is some(minutes) {
      ", usually {minutes.with_noun("minute", "minutes")}"
    }
  </p>
  if not @going_on.is_empty() {
    <div class="card going-on">
      <EffectList effects={@going_on} act={ended.act}>
        view names(effect) { <Names named={whom.troubled(named, effect)}/> }
      </EffectList>
    </div>
  }
  if not coming.plan.announced.is_empty() {
    <Announcements
      plan={coming.plan}
      act={coming.act}
      named={named}
      before="Act {coming.act.number}"
    />
  }
}

view WarningStep(acts: [ActPlan], act_at: Size, warning_at: Size, named: [OwnChild]) {
  live act = acts[act_at].act
  live plan = acts[act_at].plan
  live number = warnings_before(acts, act_at) + warning_at + 1

  <p class="muted">
    "Warning {@number} of {warnings_before(acts, acts.size)}"
    if not @act.is_the_only_one() { " · Act {@act.number}" }
  </p>
  <WarningCard warning={@plan.warnings[warning_at]} act={@act} named={named}/>
  <StillAwaited
    awaited={up_next.still_awaited(@plan, warning_at)}
    plan={@plan}
    act={@act}
    named={named}
  />
}

view StillAwaited(awaited: [Awaited], plan: Plan, act: Act, named: [OwnChild]) {
  if not awaited.is_empty() {
    <div class="card still-awaited">
      <p class="muted">"Stay ready for"</p>
      for it in awaited key (it.effect.id, it.after is none) {
        <div>
          <KindIcon kind={it.effect.kind}/>
          <div>
            <strong>{it.effect.what}</strong>
            <Names named={whom.awaiting(named, it, plan)}/>
            <small>
              if it.after is some(landmark) {
                "{wording.wait(landmark, it.effect)} after “{landmark.what}”"
              } else {
                "At {wording.between_in(act, it.effect.timing.earliest, it.effect.timing.latest)}"
              }
            </small>
            <Overrun effect={it.effect} act={act}/>
          </div>
        </div>
      }
    </div>
  }
}

view UpNext(part: ActPlan, reached: Size) {
  live act = part.act
  live landmarks = up_next.landmarks(part.plan, reached)

  <div class="up-next">
    if not @landmarks.is_empty() {
      <p class="muted">
        if reached == 0 and not @act.is_the_only_one() {
          "When Act {@act.number} starts, watch for"
        } else {
          "Also keep an eye out for"
        }
      </p>
      <ul>
        for i, landmark in @landmarks key i { <li>{landmark}</li> }
      </ul>
    } else if @act.interval_after is none {
      <p class="muted">"There are no more warnings after this."</p>
    } else if reached > 0 {
      <p class="muted">"This is the last warning of Act {@act.number}."</p>
    } else {
      <p class="muted">"There's no moment to watch for in Act {@act.number}."</p>
    }
  </div>
}
