// Turns a show's cues into warnings for one child, or for several together, act by act.
import json { Json }
import ./blackouts { can_be_seen }
import ./calm { Stretch }
import ./limits { Limits, longest_notice, troubles_any }
import ./show { Act, Effect, Landmark, Show }
import ./show_time { Seconds }

// When the family sees the landmark, these effects are on their way.
pub data Warning { landmark: Landmark, effects: List<Effect> }

// What a family is told of one act. Each list is in running order.
pub data Plan {
  announced: List<Effect>,  // For some child, no landmark can be seen early enough.
  warnings: List<Warning>,
  calm: List<Stretch>,
}

pub Plan is Json

pub data ActPlan { act: Act, plan: Plan }

// The wait if the landmark comes at its latest, and the effect at its earliest.
pub fn shortest_wait(landmark: Landmark, effect: Effect) -> Int {
  effect.timing.earliest - landmark.timing.latest
}

pub fn longest_wait(landmark: Landmark, effect: Effect) -> Int {
  effect.timing.latest - landmark.timing.earliest
}

// Waiting for a bang is hard too, so this picks the landmark whose longest wait is shortest.
fn landmark_for(effect: Effect, landmarks: [Landmark], notice: Int) -> Landmark? {
  claim if result is some(found) { is_closest(found, effect, landmarks, notice) }

  landmarks
    .filter(landmark => shortest_wait(landmark, effect) >= notice)
    .min_by(landmark => longest_wait(landmark, effect))
}

spec fn warns_of(warnings: [Warning], effect: Effect) -> Bool {
  any warning in warnings { warning.effects.has(effect) }
}

spec fn effects_of(warnings: [Warning]) -> [Effect] { warnings.flat_map(it => it.effects) }

// Whether no other landmark with full notice would make the longest wait shorter.
spec fn is_closest(landmark: Landmark, effect: Effect, landmarks: [Landmark], notice: Int) -> Bool {
  every other in landmarks {
    if other.timing.latest + notice <= effect.timing.earliest {
      other.timing.earliest <= landmark.timing.earliest
    }
  }
}

pub spec fn Plan.mentions(self, effect: Effect) -> Bool {
  @announced.has(effect) or warns_of(@warnings, effect)
}

// Each effect that the plan tells of, as often as it does.
pub spec fn Plan.told(self) -> [Effect] { @announced + effects_of(@warnings) }

// Whether it has a warning of the effect that gives this much notice under the tightest timing.
pub spec fn Plan.gives_notice(self, effect: Effect, notice: Int) -> Bool {
  any warning in @warnings {
    warning.effects.has(effect)
      and warning.landmark.timing.latest + notice <= effect.timing.earliest
  }
}

pub fn Plan.warns_in_time(self, effect: Effect, notice: Int) -> Bool {
  claim result == @gives_notice(effect, notice)

  @warnings.any(it => shortest_wait(it.landmark, effect) >= notice and it.effects.has(effect))
}

spec fn has_landmark(effect: Effect, landmarks: [Landmark], notice: Int) -> Bool {
  any landmark in landmarks { landmark.timing.latest + notice <= effect.timing.earliest }
}

// Gives each once, even if it's announced for one child and warned of for another.
pub fn Plan.effects(self) -> List<Effect> {
  claim result == @announced.filter(it => not warns_of(@warnings, it)) + effects_of(@warnings)

  warned = @warnings.flat_map(it => it.effects)
  has_warning = Set.of(warned)
  @announced.filter(it => not has_warning.has(it)) + warned
}

pub fn by_act(show: Show, children: [Limits]) -> List<ActPlan> {
  claim never panics

  // Every act has its plan, in running order.
  claim result.size == show.details.later_acts.size + 1
  claim every i in 0..result.size {
    show.details.act(i + 1) == result[i].act
      and result[i].plan == for_act(show, result[i].act, children)
  }

  // No effect above a child's limits goes untold, whichever act it's in.
  claim if show.has_cues_in_their_acts() {
    every effect in show.effects {
      effect.act <= result.size
        and result[effect.act - 1].plan.mentions(effect) == troubles_any(children, effect)
    }
  }

  show.details.acts().map(act => ActPlan { act, plan: for_act(show, act, children) })
}

// These claims go by the whole cue sheet, so they show that `make` is given the right part of it.
pub fn for_act(show: Show, act: Act, children: [Limits]) -> Plan {
  claim never panics

  // It tells of this act's effects that are above a child's limits, and of nothing else.
  claim every effect: Effect {
    result.mentions(effect)
      == (show.effects.has(effect) and effect.act == act.number and troubles_any(children, effect))
  }

  // Each child has a warning with their own full notice, or else it's announced.
  claim every child in children {
    every effect in show.effects {
      if effect.act == act.number and child.are_exceeded_by(effect) {
        result.gives_notice(effect, child.notice) or result.announced.has(effect)
      }
    }
  }

  // A warning's landmark is in this act, can be seen, and gives full notice to a child who needs
  // it.
  claim every warning in result.warnings {
    show.landmarks.has(warning.landmark)
      and warning.landmark.act == act.number
      and can_be_seen(warning.landmark, show.effects)
      and every effect in warning.effects {
        effect.act == act.number and any child in children {
          child.are_exceeded_by(effect)
            and warning.landmark.timing.latest + child.notice <= effect.timing.earliest
        }
      }
  }

  // No landmark of this act is passed over because of a blackout in another.
  claim every effect in result.announced {
    any child in children {
      child.are_exceeded_by(effect) and every landmark in show.landmarks {
        if landmark.act == act.number and can_be_seen(landmark, show.effects) {
          landmark.timing.latest + child.notice > effect.timing.earliest
        }
      }
    }
  }

  // If one of them would do for a child, that child is warned, whatever the others need.
  claim every child in children {
    every effect in show.effects {
      every landmark in show.landmarks {
        if effect.act == act.number
            and child.are_exceeded_by(effect)
            and landmark.act == act.number
            and can_be_seen(landmark, show.effects)
            and landmark.timing.latest + child.notice <= effect.timing.earliest {
          result.gives_notice(effect, child.notice)
        }
      }
    }
  }

  // A calm stretch is within the act, so it's never in an interval.
  claim every stretch in result.calm {
    0 <= stretch.from and stretch.to <= act.minutes * 60 and every effect in show.effects {
      if effect.act == act.number { is_calm_for(children, effect, stretch.from, stretch.to) }
    }
  }

  claim result == make(
    show.landmarks.filter(it => it.act == act.number),
    show.effects.filter(it => it.act == act.number),
    act.minutes * 60,
    children,
  )

  make(show.landmarks_in(act.number), show.effects_in(act.number), act.running_time(), children)
}

// Whether each child is fine with the effect, or it stays clear by their own notice.
spec fn is_calm_for(children: [Limits], effect: Effect, from: Int, to: Int) -> Bool {
  every child in children {
    if child.are_exceeded_by(effect) { calm.stays_clear(effect, from, to, child.notice) }
  }
}

spec fn is_too_early_for_some(effect: Effect, landmarks: [Landmark], children: [Limits]) -> Bool {
  any child in children {
    child.are_exceeded_by(effect) and not has_landmark(effect, landmarks, child.notice)
  }
}

spec fn is_in_time_for_some(effect: Effect, landmarks: [Landmark], children: [Limits]) -> Bool {
  any child in children {
    child.are_exceeded_by(effect) and has_landmark(effect, landmarks, child.notice)
  }
}

// Whether the landmark gives full notice to each child who needs it and could be given it, and is
// the closest that does for one of them.
spec fn suits(
  landmark: Landmark,
  effect: Effect,
  landmarks: [Landmark],
  children: [Limits],
) -> Bool {
  (every child in children {
    if child.are_exceeded_by(effect) and has_landmark(effect, landmarks, child.notice) {
      landmark.timing.latest + child.notice <= effect.timing.earliest
    }
  })
    and any child in children {
      child.are_exceeded_by(effect)
        and landmark.timing.latest + child.notice <= effect.timing.earliest
        and is_closest(landmark, effect, landmarks, child.notice)
    }
}

spec fn are_in_running_order(effects: [Effect]) -> Bool {
  every i in 1..effects.size { effects[i - 1].timing.earliest <= effects[i].timing.earliest }
}

// It's given just one act's cues, so nothing in a plan can depend on how long an interval runs.
fn make(landmarks: [Landmark], effects: [Effect], end: Seconds, children: [Limits]) -> Plan {
  claim terminates
  claim never panics

  // They're told of every effect that's above a child's limits, and of no other.
  claim every effect: Effect {
    result.mentions(effect) == (effects.has(effect) and troubles_any(children, effect))
  }

  // An effect is announced, once, just if there's a child for whom no landmark would do.
  spec usable = landmarks.filter(it => can_be_seen(it, effects))
  claim is_permutation(
    result.announced,
    effects.filter(it => is_too_early_for_some(it, usable, children)),
  )

  // It's warned of, once, just if there's a child for whom one would.
  claim is_permutation(
    effects_of(result.warnings),
    effects.filter(it => is_in_time_for_some(it, usable, children)),
  )

  // That warning gives each such child their full notice, so none loses a warning to another.
  claim every child in children {
    every effect in effects {
      if child.are_exceeded_by(effect) and has_landmark(effect, usable, child.notice) {
        result.gives_notice(effect, child.notice)
      }
    }
  }

  // Nobody is put on guard for nothing.
  claim every warning in result.warnings { not warning.effects.is_empty() }

  // A warning names a landmark of this act that no blackout hides, whatever the limits for
  // darkness.
  claim every warning in result.warnings {
    landmarks.has(warning.landmark) and can_be_seen(warning.landmark, effects)
  }

  // It's the closest of the landmarks that would do for all of the children that it's for.
  claim every warning in result.warnings {
    every effect in warning.effects { suits(warning.landmark, effect, usable, children) }
  }

  // A family that reads from the top meets the landmarks, and each list of effects, in running
  // order.
  claim every i in 1..result.warnings.size {
    result.warnings[i - 1].landmark.timing.earliest <= result.warnings[i].landmark.timing.earliest
  }

  claim are_in_running_order(result.announced)
  claim every warning in result.warnings { are_in_running_order(warning.effects) }

  // A child's own plan tells each effect just once, and is in running order from top to bottom.
  claim if children.size == 1 {
    is_permutation(result.told(), effects.filter(it => children[0].are_exceeded_by(it)))
      and are_in_running_order(result.told())
  }

  // Nothing above a child's limits comes in a calm stretch, or too soon after it.
  claim every stretch in result.calm {
    every effect in effects { is_calm_for(children, effect, stretch.from, stretch.to) }
  }

  // The calm stretches last a minute or more, and follow one another within the act.
  claim every stretch in result.calm {
    0 <= stretch.from and stretch.from + 60 <= stretch.to <= end
  }

  claim every i in 1..result.calm.size { result.calm[i - 1].to < result.calm[i].from }

  // Every minute that's clear of those effects is part of a calm stretch.
  claim every from in 0..=end - 60 {
    (any stretch in result.calm { stretch.from <= from and from + 60 <= stretch.to })
      or any effect in effects { not is_calm_for(children, effect, from, from + 60) }
  }

  troubling = effects.filter(it => troubles_any(children, it)).sorted_by(it => it.timing.earliest)

  // This lets the claims about calm stretches go between the two lists quickly.
  prove every it in troubling { effects.has(it) and troubles_any(children, it) }

  visible = landmarks.filter(it => not blackouts.is_hidden(it, effects))

  // The claims pick these by the spec's rule, and the code by its own.
  prove visible == usable

  Plan {
    announced: announcements(troubling, visible, children),
    warnings: warnings_for(troubling, visible, children),
    calm: calm.stretches(troubling, children, end),
  }
}

// The time by which some landmark is sure to have been seen.
fn first_seen(landmarks: [Landmark]) -> Seconds? {
  claim every effect: Effect {
    every notice: Int {
      has_landmark(effect, landmarks, notice)
        == (result is some(at) and at + notice <= effect.timing.earliest)
    }
  }

  landmarks.map(it => it.timing.latest).min()
}

// An effect's one warning serves all the children for whom a landmark comes early enough, so it
// gives the longest of their notices. That's 0 if there are none.
fn notice_given(effect: Effect, children: [Limits], seen_by: Seconds?) -> Int {
  at = seen_by else return 0
  longest_notice(children, effect, up_to: effect.timing.earliest - at)
}

fn announcements(effects: [Effect], landmarks: [Landmark], children: [Limits]) -> List<Effect> {
  claim result == effects.filter(it => is_too_early_for_some(it, landmarks, children))

  seen_by = first_seen(landmarks)
  effects.filter(it => notice_given(it, children, seen_by) < longest_notice(children, it))
}

fn warnings_for(effects: [Effect], landmarks: [Landmark], children: [Limits]) -> List<Warning> {
  claim never panics
  claim is_permutation(
    effects_of(result),
    effects.filter(it => is_in_time_for_some(it, landmarks, children)),
  )
  claim every effect: Effect {
    warns_of(result, effect)
      == (effects.has(effect) and is_in_time_for_some(effect, landmarks, children))
  }

  claim every warning in result {
    landmarks.has(warning.landmark)
      and not warning.effects.is_empty()
      and are_in_running_order(warning.effects)
      and every effect in warning.effects { suits(warning.landmark, effect, landmarks, children) }
  }

  claim every i in 1..result.size {
    result[i - 1].landmark.timing.earliest <= result[i].landmark.timing.earliest
  }

  claim if children.size == 1 { are_in_running_order(effects_of(result)) }

  seen_by = first_seen(landmarks)
  prove every it: Effect {
    (notice_given(it, children, seen_by) > 0) == is_in_time_for_some(it, landmarks, children)
  }

  warned = effects
    .filter(it => notice_given(it, children, seen_by) > 0)
    .sorted_by(it => it.timing.earliest - notice_given(it, children, seen_by))

  prove every it in warned { notice_given(it, children, seen_by) > 0 }
  prove is_permutation(warned, effects.filter(it => is_in_time_for_some(it, landmarks, children)))
  prove if children.size == 1 {
    every it in warned { notice_given(it, children, seen_by) == children[0].notice }
  }

  var warnings = List<Warning>()
  for at, effect in warned {
    invariant is_permutation(effects_of(warnings), warned[..at])
    invariant every other: Effect { warns_of(warnings, other) == warned[..at].has(other) }
    invariant if children.size == 1 { effects_of(warnings) == warned[..at] }
    invariant every warning in warnings {
      landmarks.has(warning.landmark)
        and not warning.effects.is_empty()
        and are_in_running_order(warning.effects)
    }

    invariant every warning in warnings {
      every told in warning.effects { suits(warning.landmark, told, landmarks, children) }
    }

    invariant every i in 1..warnings.size {
      warnings[i - 1].landmark.timing.earliest <= warnings[i].landmark.timing.earliest
    }

    // The last landmark is early enough for all that's left, so none of those gets an earlier one.
    invariant if warnings.last() is some(last) {
      every i in at..warned.size {
        last.landmark.timing.latest + notice_given(warned[i], children, seen_by)
          <= warned[i].timing.earliest
      }
    }

    notice = notice_given(effect, children, seen_by)
    prove has_landmark(effect, landmarks, notice)
    landmark = landmark_for(effect, landmarks, notice) else panic("the first one seen will do")
    attach(edit warnings, landmark, effect)
  }

  warnings
}

// Effects come in the order that their notice begins, and a later one never gets an earlier
// landmark. So those that share a landmark come one after another.
fn attach(edit warnings: List<Warning>, landmark: Landmark, effect: Effect) {
  claim is_permutation(effects_of(warnings), effects_of(old warnings) + [effect])
  claim if (every it in effects_of(old warnings) { it.timing.earliest <= effect.timing.earliest }) {
    effects_of(warnings) == effects_of(old warnings) + [effect]
  }

  claim every other: Effect {
    warns_of(warnings, other) == (other == effect or warns_of(old warnings, other))
  }

  if warnings.last()?.landmark == landmark {
    edit sharing = warnings[warnings.size - 1].effects
    before = sharing.find_last_where(it => it.timing.earliest <= effect.timing.earliest) else -1
    sharing.insert(before + 1, effect)
  } else {
    warnings.push(Warning { landmark, effects: [effect] })
  }
}
