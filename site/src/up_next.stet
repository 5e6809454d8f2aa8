// What a family has to keep an eye out for at each of the seat's steps.
import ../../share/plan { ActPlan, Plan }
import ../../share/show { Effect, Landmark }

// What an interval's step shows of the act that has just ended.
pub fn into_interval(ended: ActPlan) -> List<Effect> {
  claim every it: Effect {
    result.has(it)
      == (ended.act.interval_after is not none
        and ended.plan.told().has(it)
        and it.timing.latest + it.length > ended.act.minutes * 60)
  }

  ended.plan.effects().filter(it => it.may_go_on_into_interval(ended.act))
}

// The next warning's landmark, and any later one that could come while this step's effects are
// still awaited, or before that next one. A family that only watched for one at a time could miss
// those. It's given one act's plan, and how many of its warnings they have reached.
pub fn landmarks(shown: Plan, reached: Size) -> List<Text> {
  // They're only told that there are no more warnings in the act if that's true.
  claim result.is_empty() == (reached >= shown.warnings.size)

  // No landmark can go by unlisted before they've had a chance to step on.
  claim every i in reached..shown.warnings.size {
    later = shown.warnings[i].landmark
    on_screen = if reached == 0 { shown.announced } else { shown.warnings[reached - 1].effects }
    result.has(later.what)
      or (later.timing.earliest > shown.warnings[reached].landmark.timing.latest
        and every it in on_screen { later.timing.earliest > it.timing.latest + it.length })
  }

  next = shown.warnings.get(reached) else return []
  awaited = if reached == 0 { shown.announced } else { shown.warnings[reached - 1].effects }
  busy_until = max(awaited.map(it => it.over_by()).max() else 0, next.landmark.timing.latest)
  shown.warnings[reached..]
    .filter(it => it.landmark.timing.earliest <= busy_until)
    .map(it => it.landmark.what)
}

// An effect that the family was told of at an earlier step. `after` is none if it was announced.
pub data Awaited { effect: Effect, after: Landmark? }

// The effects from earlier steps that may not be over when this warning's landmark is seen. A
// family steps on as soon as they see it, even if they're still waiting for a bang.
pub fn still_awaited(shown: Plan, warning_at: Size) -> List<Awaited> {
  require warning_at < shown.warnings.size

  // An effect only leaves the screen once it must be over, and keeps its own landmark until then.
  claim every it: Awaited {
    result.has(it)
      == (it.effect.timing.latest + it.effect.length
          > shown.warnings[warning_at].landmark.timing.earliest
        and match it.after {
          none => shown.announced.has(it.effect)
          some(seen) => any warning in shown.warnings[..warning_at] {
            warning.landmark == seen and warning.effects.has(it.effect)
          }
        })
  }

  announced = shown.announced.map(effect => Awaited { effect, after: none })
  warned = shown.warnings[..warning_at].flat_map(warning => {
    warning.effects.map(effect => Awaited { effect, after: warning.landmark })
  })

  seen_from = shown.warnings[warning_at].landmark.timing.earliest
  (announced + warned).filter(it => it.effect.over_by() > seen_from)
}
