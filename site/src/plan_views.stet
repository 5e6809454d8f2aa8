// A plan's warnings, as families and the coordinator's preview both show them. `named` is the
// children to name beside their effects, and is empty unless the guide is for several.
import icons { Icon }
import ../../share/plan { Plan, Warning }
import ../../share/show { Act, Effect, Landmark }
import ../../share/wording
import ../../src/children { OwnChild }
import ./rating_views { IntensityLabel, KindIcon }
import ./whom

pub view Announcements(plan: Plan, act: Act, named: [OwnChild], before: Str = "the show") {
  <div class="card announcements">
    <h3><Icon name={icons.message_circle}/>"Talk about these before {before}"</h3>
    <p class="muted">"Nothing on stage comes early enough to warn you of them."</p>
    <EffectList effects={plan.announced} act={act}>
      view names(effect) { <Names named={whom.announced(named, effect, plan)}/> }
    </EffectList>
  </div>
}

// `first` is the first one's number, since they're numbered through the whole show.
pub view Warnings(warnings: [Warning], act: Act, named: [OwnChild], first: Int) {
  <ol class="warnings" start={first}>
    for i, warning in warnings key warning.landmark.id {
      <li id="warning-{first + i}">
        <span class="step-number">{first + i}</span>
        <WarningCard warning={warning} act={act} named={named}/>
      </li>
    }
  </ol>
}

pub view WarningCard(warning: Warning, act: Act, named: [OwnChild]) {
  live timing = warning.landmark.timing

  <div class="card warning-card">
    <div class="landmark">
      <small><Icon name={icons.eye}/>"When you see"</small>
      <h3>{warning.landmark.what}</h3>
      <p class="muted">"At {wording.between_in(act, @timing.earliest, @timing.latest)}"</p>
    </div>
    <EffectList effects={warning.effects} act={act} after={warning.landmark}>
      view names(effect) {
        <Names named={whom.warned(named, effect, warning.landmark)}/>
      }
    </EffectList>
  </div>
}

// Each effect's time is counted from `after`, or else from its act's curtain-up.
pub view EffectList(
  effects: [Effect],
  act: Act,
  after: Landmark? = none,
  names: view(Effect) = view(_effect) {},
) {
  <ul class="effects">
    for effect in effects {
      <li>
        <KindIcon kind={effect.kind}/>
        <div>
          <strong>{effect.what}</strong>
          names(effect)
          <p class="when">
            if after is some(landmark) {
              "Comes {wording.wait(landmark, effect)} later"
            } else {
              "At {wording.between_in(act, effect.timing.earliest, effect.timing.latest)}"
            }
          </p>
          <Overrun effect={effect} act={act}/>
          <p class="about">
            <span>{effect.kind.label}</span>
            <IntensityLabel intensity={effect.intensity}/>
            <span>"Lasts {wording.length(effect.length)}"</span>
          </p>
        </div>
      </li>
    }
  </ul>
}

pub view Names(named: [OwnChild]) {
  if not named.is_empty() { <p class="names">"For {whom.names(named)}"</p> }
}

pub view HelpFor(children: [OwnChild], has_names: Bool) {
  live helped = children.filter(it => not it.child.what_helps.is_blank())

  if not @helped.is_empty() {
    <p class="to-get-ready">
      <strong>"To get ready: "</strong>
      for own in @helped {
        if has_names {
          <span><b>"{own.child.name}: "</b>{own.child.what_helps}</span>
        } else {
          {own.child.what_helps}
        }
      }
    </p>
  }
}

pub view Overrun(effect: Effect, act: Act) {
  if effect.may_go_on_into_interval(act) { <p class="overrun">"May go on into the interval"</p> }
}
