// The steps in the seat, and what a family has to keep an eye out for at each of them.
import ../../share/plan { ActPlan, Plan }
import ../../share/show { Effect, Landmark }

// `act_at` is an act's place in the guide, from 0. Within it, step n is its nth warning, and step 0
// comes before its curtain-up: before the show, or in an interval.
pub data Place { act_at: Size, step: Size }

pub fn places(acts: [ActPlan]) -> List<Place> {
  // Every warning is a step, and so is every interval, even with no warnings around it.
  claim every it: Place {
    result.has(it) == (it.act_at < acts.size and it.step <= acts[it.act_at].plan.warnings.size)
  }

  // They come once each, in running order.
  claim every i in 1..result.size {
    (result[i - 1].act_at, result[i - 1].step) < (result[i].act_at, result[i].step)
  }

  var found = List<Place>()
  for act_at, part in acts {
    spec earlier = found
    for step in 0..=part.plan.warnings.size {
      invariant every it: Place {
        found.has(it) == (earlier.has(it) or (it.act_at == act_at and it.step < step))
      }

      found.push(Place { act_at, step })
    }
  }

  found
}

// What an interval's step shows of the act that has just ended.
pub fn into_interval(ended: ActPlan) -> List<Effect> {
  claim every it: Effect {
    result.has(it)
      == (ended.act.interval_after is not none
        and ended.plan.told().has(it)
        and it.timing.latest + it.length > ended.act.minutes * 60)
  }

  ended.plan.effects().filter(it => it.may_go_on_into_interval(ended.act))
}

// The next warning's landmark, and any later one that could come while this step's effects are
// still awaited, or before that next one. A family that only watched for one at a time could miss
// those. Like `still_awaited`, it's given one act's plan, and a step within that act.
pub fn landmarks(shown: Plan, step: Size) -> List<Text> {
  // They're only told that there are no more warnings in the act if that's true.
  claim result.is_empty() == (step >= shown.warnings.size)

  // No landmark can go by unlisted before they've had a chance to step on.
  claim every i in step..shown.warnings.size {
    later = shown.warnings[i].landmark
    on_screen = if step == 0 { shown.announced } else { shown.warnings[step - 1].effects }
    result.has(later.what)
      or (later.timing.earliest > shown.warnings[step].landmark.timing.latest
        and every it in on_screen { later.timing.earliest > it.timing.latest + it.length })
  }

  next = shown.warnings.get(step) else return []
  awaited = if step == 0 { shown.announced } else { shown.warnings[step - 1].effects }
  busy_until = max(awaited.map(it => it.over_by()).max() else 0, next.landmark.timing.latest)
  shown.warnings[step..]
    .filter(it => it.landmark.timing.earliest <= busy_until)
    .map(it => it.landmark.what)
}

// An effect that the family was told of at an earlier step. `after` is none if it was announced.
pub data Awaited { effect: Effect, after: Landmark? }

// The effects from earlier steps that may not be over when this step's landmark is seen. A family
// steps on as soon as they see it, even if they're still waiting for a bang.
pub fn still_awaited(shown: Plan, step: Size) -> List<Awaited> {
  require step <= shown.warnings.size

  // An effect only leaves the screen once it must be over, and keeps its own landmark until then.
  claim every it: Awaited {
    result.has(it)
      == (step > 0
        and it.effect.timing.latest + it.effect.length
          > shown.warnings[step - 1].landmark.timing.earliest
        and match it.after {
          none => shown.announced.has(it.effect)
          some(seen) => any warning in shown.warnings[..step - 1] {
            warning.landmark == seen and warning.effects.has(it.effect)
          }
        })
  }

  if step == 0 { return [] }
  announced = shown.announced.map(effect => Awaited { effect, after: none })
  warned = shown.warnings[..step - 1].flat_map(warning => {
    warning.effects.map(effect => Awaited { effect, after: warning.landmark })
  })

  seen_from = shown.warnings[step - 1].landmark.timing.earliest
  (announced + warned).filter(it => it.effect.over_by() > seen_from)
}
