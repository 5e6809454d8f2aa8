// A plan's warnings, as families and the coordinator's preview both show them.
import icons { Icon }
import ../../share/plan { Warning }
import ../../share/show { Effect, Landmark }
import ../../share/wording
import ./rating_views { IntensityLabel, KindIcon }

pub view Announcements(effects: [Effect]) {
  <div class="card announcements">
    <h3><Icon name={icons.message_circle}/>"Talk about these before the show"</h3>
    <p class="muted">"Nothing on stage comes early enough to warn you of them."</p>
    <EffectList effects={effects}/>
  </div>
}

pub view Warnings(warnings: [Warning]) {
  <ol class="warnings">
    for i, warning in warnings key warning.landmark.id {
      <li id="warning-{i + 1}">
        <span class="step-number">{i + 1}</span>
        <WarningCard warning={warning}/>
      </li>
    }
  </ol>
}

pub view WarningCard(warning: Warning) {
  live timing = warning.landmark.timing

  <div class="card warning-card">
    <div class="landmark">
      <small><Icon name={icons.eye}/>"When you see"</small>
      <h3>{warning.landmark.what}</h3>
      <p class="muted">"At {wording.between(@timing.earliest, @timing.latest)}"</p>
    </div>
    <EffectList effects={warning.effects} after={warning.landmark}/>
  </div>
}

// Each effect's time is counted from `after`, or else from curtain-up.
pub view EffectList(effects: [Effect], after: Landmark? = none) {
  <ul class="effects">
    for effect in effects {
      <li>
        <KindIcon kind={effect.kind}/>
        <div>
          <strong>{effect.what}</strong>
          <p class="when">
            if after is some(landmark) {
              "Comes {wording.wait(landmark, effect)} later"
            } else {
              "At {wording.between(effect.timing.earliest, effect.timing.latest)}"
            }
          </p>
          <p class="about">
            <span>{effect.kind.label}</span>
            <IntensityLabel intensity={effect.intensity}/>
            <span>"Lasts {wording.length(effect.length)}"</span>
          </p>
        </div>
      </li>
    }
  </ul>
}
