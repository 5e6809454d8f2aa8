// Proves that a guide doesn't depend on how long the intervals run. Nothing calls this code.
import ./limits { Limits }
import ./plan
import ./show { Act, Show }

// Two shows have the same plan for an act that has the same cues and length in both.
pub proof fn depends_only_on_its_act(
  show: Show,
  act: Act,
  other: Show,
  its_act: Act,
  children: [Limits],
) {
  require act.number == its_act.number and act.minutes == its_act.minutes
  require show.landmarks_in(act.number) == other.landmarks_in(act.number)
  require show.effects_in(act.number) == other.effects_in(act.number)

  claim plan.for_act(show, act, children) == plan.for_act(other, its_act, children)
}

// In the next two, `curtain_up` has the time on the night at which each act begins.

// The wait on the night is never shorter or longer than they were told, so it's never short of the
// notice that the warning gives.
pub proof fn waits_hold_on_the_night(show: Show, children: [Limits], curtain_up: [Int; 5]) {
  claim every part in plan.by_act(show, children) {
    every warning in part.plan.warnings {
      every effect in warning.effects {
        seen = warning.landmark
        apart = curtain_up[effect.act - 1] - curtain_up[seen.act - 1]
        shortest = apart + effect.timing.earliest - seen.timing.latest
        shortest >= plan.shortest_wait(seen, effect)
          and (any child in children { child.are_exceeded_by(effect) and shortest >= child.notice })
          and apart + effect.timing.latest - seen.timing.earliest <= plan.longest_wait(seen, effect)
      }
    }
  }
}

// Nothing above a child's limits happens in a calm stretch, whichever act it comes from.
pub proof fn calm_holds_on_the_night(
  show: Show,
  children: [Limits],
  curtain_up: [Int; 5],
  act: Act,
) {
  // The later acts begin after this one has ended.
  require every later in act.number..5 {
    curtain_up[act.number - 1] + act.minutes * 60 <= curtain_up[later]
  }

  // An effect that goes on into an interval is taken to be over by the next act.
  require every effect in show.effects {
    if effect.act < act.number {
      curtain_up[effect.act - 1] + effect.timing.latest + effect.length
        <= curtain_up[act.number - 1]
    }
  }

  claim every stretch in plan.for_act(show, act, children).calm {
    every effect in show.effects {
      apart = curtain_up[effect.act - 1] - curtain_up[act.number - 1]
      if limits.troubles_any(children, effect) {
        apart + effect.timing.latest + effect.length <= stretch.from
          or stretch.to <= apart + effect.timing.earliest
      }
    }
  }
}
