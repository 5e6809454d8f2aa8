// The steps that a family goes through in their seat.
import ../../share/plan { ActPlan }

// `act_at` is an act's index in the guide, and `warning_at` is a warning's index in that act. An
// interval has the act that comes after it.
pub type Step = start | interval(act_at: Size) | warning(act_at: Size, warning_at: Size)

spec fn running_order(step: Step) -> (Int, Int) {
  match step {
    :start => (0, 0)
    :interval(act_at) => (act_at, 0)
    :warning(act_at, warning_at) => (act_at, warning_at + 1)
  }
}

pub fn of(acts: [ActPlan]) -> List<Step> {
  // Every warning is a step, and so is every interval, even with no warnings around it.
  claim every it: Step {
    result.has(it) == match it {
      :start => acts.size > 0
      :interval(act_at) => 0 < act_at < acts.size
      :warning(act_at, warning_at) =>
        act_at < acts.size and warning_at < acts[act_at].plan.warnings.size
    }
  }

  // They come once each, in running order.
  claim every i in 1..result.size { running_order(result[i - 1]) < running_order(result[i]) }

  var found = List<Step>()
  for act_at, part in acts {
    found.push(if act_at == 0 { :start } else { :interval(act_at) })
    spec earlier = found
    for warning_at in 0..part.plan.warnings.size {
      invariant every it: Step {
        found.has(it)
          == (earlier.has(it) or (it is :warning(act, at) and act == act_at and at < warning_at))
      }

      found.push(:warning(act_at, warning_at))
    }
  }

  found
}

// The act that's on, or is about to start.
pub fn Step.act_at(self) -> Size {
  match self {
    :start => 0
    :interval(act_at) | :warning(act_at, _) => act_at
  }
}

// How many of that act's warnings the family has come to, counting this step's.
pub fn Step.warnings_reached(self) -> Size {
  if self is :warning(_, warning_at) { warning_at + 1 } else { 0 }
}
