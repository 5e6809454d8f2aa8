// Turns a show's cues into warnings for one child, act by act.
import json { Json }
import ./blackouts { can_be_seen }
import ./calm { Stretch }
import ./limits { Limits, Notice }
import ./show { Act, Effect, Landmark, Show }
import ./show_time { Seconds }

// When the family sees the landmark, these effects are on their way.
pub data Warning { landmark: Landmark, effects: List<Effect> }

// What a child is told of one act. Each list is in running order.
pub data Plan {
  announced: List<Effect>,  // No landmark can be seen early enough, so they're told beforehand.
  warnings: List<Warning>,
  calm: List<Stretch>,
}

pub Plan is Json

pub data ActPlan { act: Act, plan: Plan }

// The wait if the landmark comes at its latest, and the effect at its earliest.
pub fn shortest_wait(landmark: Landmark, effect: Effect) -> Int {
  effect.timing.earliest - landmark.timing.latest
}

pub fn longest_wait(landmark: Landmark, effect: Effect) -> Int {
  effect.timing.latest - landmark.timing.earliest
}

// Waiting for a bang is hard too, so this picks the landmark whose longest wait is shortest.
fn landmark_for(effect: Effect, landmarks: [Landmark], notice: Notice) -> Landmark? {
  claim if result is some(found) { is_closest(found, effect, landmarks, notice) }

  landmarks
    .filter(landmark => shortest_wait(landmark, effect) >= notice)
    .min_by(landmark => longest_wait(landmark, effect))
}

spec fn warns_of(warnings: [Warning], effect: Effect) -> Bool {
  any warning in warnings { warning.effects.has(effect) }
}

spec fn effects_of(warnings: [Warning]) -> [Effect] { warnings.flat_map(it => it.effects) }

// Whether no other landmark with full notice would make the longest wait shorter.
spec fn is_closest(landmark: Landmark, effect: Effect, landmarks: [Landmark], notice: Int) -> Bool {
  every other in landmarks {
    if other.timing.latest + notice <= effect.timing.earliest {
      other.timing.earliest <= landmark.timing.earliest
    }
  }
}

pub spec fn Plan.mentions(self, effect: Effect) -> Bool {
  @announced.has(effect) or warns_of(@warnings, effect)
}

// Each effect that the plan tells of, as often as it does.
pub spec fn Plan.told(self) -> [Effect] { @announced + effects_of(@warnings) }

pub fn Plan.effects(self) -> List<Effect> {
  claim result == @told()

  @announced + @warnings.flat_map(it => it.effects)
}

pub fn by_act(show: Show, limits: Limits) -> List<ActPlan> {
  claim never panics

  // Every act has its plan, in running order.
  claim result.size == show.details.later_acts.size + 1
  claim every i in 0..result.size {
    show.details.act(i + 1) == result[i].act
      and result[i].plan == for_act(show, result[i].act, limits)
  }

  // No effect above the child's limits goes untold, whichever act it's in.
  claim if show.has_cues_in_their_acts() {
    every effect in show.effects {
      effect.act <= result.size
        and result[effect.act - 1].plan.mentions(effect) == limits.are_exceeded_by(effect)
    }
  }

  show.details.acts().map(act => ActPlan { act, plan: for_act(show, act, limits) })
}

// These claims go by the whole cue sheet, so they show that `make` is given the right part of it.
pub fn for_act(show: Show, act: Act, limits: Limits) -> Plan {
  claim never panics

  // It tells of this act's effects that are above the child's limits, and of nothing else.
  claim every effect: Effect {
    result.mentions(effect)
      == (show.effects.has(effect) and effect.act == act.number and limits.are_exceeded_by(effect))
  }

  // A warning's landmark is in this act, can be seen, and gives full notice.
  claim every warning in result.warnings {
    show.landmarks.has(warning.landmark)
      and warning.landmark.act == act.number
      and can_be_seen(warning.landmark, show.effects)
      and every effect in warning.effects {
        effect.act == act.number
          and warning.landmark.timing.latest + limits.notice <= effect.timing.earliest
      }
  }

  // No landmark of this act is passed over because of a blackout in another.
  claim every effect in result.announced {
    every landmark in show.landmarks {
      if landmark.act == act.number and can_be_seen(landmark, show.effects) {
        landmark.timing.latest + limits.notice > effect.timing.earliest
      }
    }
  }

  // A calm stretch is within the act, so it's never in an interval.
  claim every stretch in result.calm {
    0 <= stretch.from and stretch.to <= act.minutes * 60 and every effect in show.effects {
      if effect.act == act.number and limits.are_exceeded_by(effect) {
        calm.stays_clear(effect, stretch.from, stretch.to, limits.notice)
      }
    }
  }

  claim result == make(
    show.landmarks.filter(it => it.act == act.number),
    show.effects.filter(it => it.act == act.number),
    act.minutes * 60,
    limits,
  )

  make(show.landmarks_in(act.number), show.effects_in(act.number), act.running_time(), limits)
}

// It's given just one act's cues, so nothing in a plan can depend on how long an interval runs.
fn make(landmarks: [Landmark], effects: [Effect], end: Seconds, limits: Limits) -> Plan {
  claim terminates
  claim never panics

  // The child is told of every effect that's above their limits, and of no other.
  claim every effect in effects { result.mentions(effect) == limits.are_exceeded_by(effect) }

  // Each is told just once, and nothing is told that isn't in the act.
  claim is_permutation(result.told(), effects.filter(it => limits.are_exceeded_by(it)))

  // Nobody is put on guard for nothing.
  claim every warning in result.warnings { not warning.effects.is_empty() }

  // A warning names a landmark of this act, and gives full notice under the tightest timing.
  claim every warning in result.warnings {
    landmarks.has(warning.landmark) and every effect in warning.effects {
      warning.landmark.timing.latest + limits.notice <= effect.timing.earliest
    }
  }

  // It isn't hidden by a blackout, whatever the child's limit for darkness.
  claim every warning in result.warnings { can_be_seen(warning.landmark, effects) }

  // It's the closest of the landmarks that would do.
  spec usable = landmarks.filter(it => can_be_seen(it, effects))
  claim every warning in result.warnings {
    every effect in warning.effects { is_closest(warning.landmark, effect, usable, limits.notice) }
  }

  // A family that reads from the top meets the effects and the landmarks in running order.
  claim every i in 1..result.told().size {
    result.told()[i - 1].timing.earliest <= result.told()[i].timing.earliest
  }

  claim every i in 1..result.warnings.size {
    result.warnings[i - 1].landmark.timing.earliest <= result.warnings[i].landmark.timing.earliest
  }

  // An effect is only announced if no landmark would do.
  claim every effect in result.announced {
    every landmark in usable {
      landmark.timing.latest + limits.notice > effect.timing.earliest
    }
  }

  // Nothing above the child's limits comes in a calm stretch, or too soon after it.
  claim every stretch in result.calm {
    every effect in effects {
      if limits.are_exceeded_by(effect) {
        calm.stays_clear(effect, stretch.from, stretch.to, limits.notice)
      }
    }
  }

  // The calm stretches last a minute or more, and follow one another within the act.
  claim every stretch in result.calm {
    0 <= stretch.from and stretch.from + 60 <= stretch.to <= end
  }

  claim every i in 1..result.calm.size { result.calm[i - 1].to < result.calm[i].from }

  // Every minute that's clear of those effects is part of a calm stretch.
  claim every from in 0..=end - 60 {
    (any stretch in result.calm { stretch.from <= from and from + 60 <= stretch.to })
      or any effect in effects {
        limits.are_exceeded_by(effect)
          and not calm.stays_clear(effect, from, from + 60, limits.notice)
      }
  }

  troubling = effects.filter(it => limits.are_exceeded_by(it)).sorted_by(it => it.timing.earliest)

  // This lets the claims about calm stretches go between the two lists quickly.
  prove every it in troubling { effects.has(it) and limits.are_exceeded_by(it) }

  visible = landmarks.filter(it => not blackouts.is_hidden(it, effects))

  // The claims pick these by the spec's rule, and the code by its own.
  prove visible == usable

  var announced = List<Effect>(), warnings = List<Warning>()
  for at, effect in troubling {
    invariant every other: Effect {
      (announced.has(other) or warns_of(warnings, other)) == troubling[..at].has(other)
    }

    invariant announced + effects_of(warnings) == troubling[..at]

    invariant every warning in warnings {
      every told in warning.effects { is_closest(warning.landmark, told, usable, limits.notice) }
    }

    // The last landmark is early enough for all that's left, so nothing more is announced.
    invariant if warnings.last() is some(last) {
      visible.has(last.landmark) and every i in at..troubling.size {
        last.landmark.timing.latest + limits.notice <= troubling[i].timing.earliest
      }
    }

    match landmark_for(effect, visible, limits.notice) {
      some(landmark) => attach(edit warnings, landmark, effect)
      none => announced.push(effect)
    }
  }

  Plan { announced, warnings, calm: calm.stretches(troubling, limits.notice, end) }
}

// Effects come in running order, and a later one never gets an earlier landmark. So those that
// share a landmark come one after another.
fn attach(edit warnings: List<Warning>, landmark: Landmark, effect: Effect) {
  claim effects_of(warnings) == effects_of(old warnings) + [effect]
  claim every other: Effect {
    warns_of(warnings, other) == (other == effect or warns_of(old warnings, other))
  }

  if warnings.last()?.landmark == landmark {
    warnings[warnings.size - 1].effects.push(effect)
  } else {
    warnings.push(Warning { landmark, effects: [effect] })
  }
}
