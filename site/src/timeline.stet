// A plan drawn along the length of its act, with its calm stretches listed under it.
import icons { Icon }
import ../../share/plan { Plan }
import ../../share/ratings { Kind }
import ../../share/show { Act, Effect }
import ../../share/wording
import ../../src/children { OwnChild }
import ./rating_views { KindIcon }
import ./whom

// How far along the act a time is, as a percentage. An effect may outlast the act.
fn percent(seconds: Int, end: Int) -> F64 { F64(min(seconds, end) * 10_000 / end) / 100.0 }

// The minutes to label, of which there are never more than seven.
fn ticks(minutes: Int) -> List<Int> {
  step = [1, 2, 5, 10, 15, 30].first_where(it => minutes <= it * 6) else 60
  List.filled_by(minutes / step + 1, i => i * step)
}

expect percent(450, 1_800) == 25.0 and percent(2_000, 1_800) == 100.0
expect ticks(1) == [0, 1] and ticks(55) == [0, 10, 20, 30, 40, 50] and ticks(360).size == 7

// The drawing is hidden from screen readers, since the lists say all that it does. `first` is
// the number of the act's first warning. Its screen has to draw `Tooltips`, just once.
pub view Timeline(plan: Plan, act: Act, named: [OwnChild], first: Int = 1) {
  live end = act.running_time()
  live effects = plan.effects()

  <div class="card timeline" aria-hidden="true">
    if not plan.warnings.is_empty() { <WarningLane plan={plan} first={first} end={@end}/> }
    <CalmLane plan={plan} act={act}/>
    for kind in Kind.all key kind {
      of_kind = @effects.filter(it => it.kind == kind)
      if not of_kind.is_empty() {
        <EffectLane kind={kind} effects={of_kind} named={named} end={@end}/>
      }
    }
    <span class="lane-name"><span>"Minutes{wording.in_act(act)}"</span></span>
    <div class="axis">
      for minute in ticks(act.minutes) key minute {
        <span style.left="{percent(minute * 60, @end)}%">"{minute}"</span>
      }
    </div>
  </div>
  <CalmList plan={plan} act={act}/>
}

view WarningLane(plan: Plan, first: Int, end: Int) {
  <span class="lane-name"><i><Icon name={icons.eye}/></i><span>"Watch for"</span></span>
  <div class="marks">
    for i, warning in plan.warnings key warning.landmark.id {
      <a
        class="step-number"
        href="#warning-{first + i}"
        tabindex="-1"
        data-tip={warning.landmark.what}
        style.left="{percent(warning.landmark.timing.earliest, end)}%"
      >
        "{first + i}"
      </a>
    }
  </div>
}

view CalmLane(plan: Plan, act: Act) {
  <span class="lane-name"><i class="success"><Icon name={icons.leaf}/></i><span>"Calm"</span></span>
  <div class="lane calm-lane">
    for stretch in plan.calm key stretch.from {
      <Bar
        from={stretch.from}
        to={stretch.to}
        end={act.running_time()}
        tip={wording.between_in(act, stretch.from, stretch.to)}
      />
    }
  </div>
}

view EffectLane(kind: Kind, effects: [Effect], named: [OwnChild], end: Int) {
  <span class="lane-name"><KindIcon kind={kind}/><span>{kind.group}</span></span>
  <div class="lane kind-{kind.name}">
    for effect in effects {
      names = whom.names(whom.troubled(named, effect))
      tip = if named.is_empty() { effect.what } else { "{effect.what}, for {names}" }
      <Bar from={effect.timing.earliest} to={effect.over_by()} end={end} tip={tip}/>
    }
  </div>
}

view Bar(from: Int, to: Int, end: Int, tip: Str) {
  <span
    class="bar"
    data-tip={tip}
    style.left="{percent(from, end)}%"
    style.width="{percent(min(to, end) - from, end)}%"
  ></span>
}

view CalmList(plan: Plan, act: Act) {
  live total = plan.calm.sum(it => it.length())

  <p class="calm-total">
    if plan.calm.is_empty() {
      "There's no calm stretch of a minute or more{wording.in_act(act)}."
    } else {
      "{wording.length(@total)} of the {wording.length(act.running_time())}{wording.in_act(act)} is calm:"
    }
  </p>
  <ul class="calm-list" aria-label="Calm stretches">
    for stretch in plan.calm key stretch.from {
      <li>
        <strong>{wording.between_in(act, stretch.from, stretch.to)}</strong>
        " "
        <span>{wording.length(stretch.length())}</span>
      </li>
    }
  </ul>
}
