// Turns a show's cues into warnings for one child.
import ./calm { Stretch }
import ./limits { Limits, Notice }
import ./show { Effect, Landmark, Show }

// When the family sees the landmark, these effects are on their way.
pub data Warning { landmark: Landmark, effects: List<Effect> }

// Each list is in running order.
pub data Plan {
  announced: List<Effect>,  // No landmark comes early enough, so they're told before the show.
  warnings: List<Warning>,
  calm: List<Stretch>,
}

// The wait if the landmark comes at its latest, and the effect at its earliest.
pub fn shortest_wait(landmark: Landmark, effect: Effect) -> Int {
  effect.timing.earliest - landmark.timing.latest
}

pub fn longest_wait(landmark: Landmark, effect: Effect) -> Int {
  effect.timing.latest - landmark.timing.earliest
}

// Waiting for a bang is hard too, so this picks the landmark whose longest wait is shortest.
fn landmark_for(effect: Effect, landmarks: [Landmark], notice: Notice) -> Landmark? {
  landmarks
    .filter(landmark => shortest_wait(landmark, effect) >= notice)
    .min_by(landmark => longest_wait(landmark, effect))
}

spec fn warns_of(warnings: [Warning], effect: Effect) -> Bool {
  any warning in warnings { warning.effects.has(effect) }
}

pub spec fn Plan.mentions(self, effect: Effect) -> Bool {
  @announced.has(effect) or warns_of(@warnings, effect)
}

pub fn make(show: Show, limits: Limits) -> Plan {
  // The child is told of every effect that's above their limits, and of no other.
  claim every effect in show.effects { result.mentions(effect) == limits.are_exceeded_by(effect) }

  // A warning names a landmark of this show, and gives full notice under the tightest timing.
  claim every warning in result.warnings {
    show.landmarks.has(warning.landmark) and every effect in warning.effects {
      warning.landmark.timing.latest + limits.notice <= effect.timing.earliest
    }
  }

  // An effect is only announced if no landmark would do.
  claim every effect in result.announced {
    every landmark in show.landmarks {
      landmark.timing.latest + limits.notice > effect.timing.earliest
    }
  }

  // Nothing above the child's limits comes in a calm stretch, or too soon after it.
  claim every stretch in result.calm {
    every effect in show.effects {
      if limits.are_exceeded_by(effect) {
        calm.stays_clear(effect, stretch.from, stretch.to, limits.notice)
      }
    }
  }

  // Every minute that's clear of those effects is part of a calm stretch.
  claim every from in 0..=show.details.minutes * 60 - 60 {
    (any stretch in result.calm { stretch.from <= from and from + 60 <= stretch.to })
      or any effect in show.effects {
        limits.are_exceeded_by(effect)
          and not calm.stays_clear(effect, from, from + 60, limits.notice)
      }
  }

  troubling =
    show.effects.filter(it => limits.are_exceeded_by(it)).sorted_by(it => it.timing.earliest)
  var announced = List<Effect>(), warnings = List<Warning>()
  for at, effect in troubling {
    invariant every other: Effect {
      (announced.has(other) or warns_of(warnings, other)) == troubling[..at].has(other)
    }

    match landmark_for(effect, show.landmarks, limits.notice) {
      some(landmark) => attach(edit warnings, landmark, effect)
      none => announced.push(effect)
    }
  }

  Plan {
    announced,
    warnings,
    calm: calm.stretches(troubling, limits.notice, show.details.running_time()),
  }
}

// Effects come in running order, and a later one never gets an earlier landmark. So those that
// share a landmark come one after another.
fn attach(edit warnings: List<Warning>, landmark: Landmark, effect: Effect) {
  claim every other: Effect {
    warns_of(warnings, other) == (other == effect or warns_of(old warnings, other))
  }

  if warnings.last()?.landmark == landmark {
    warnings[warnings.size - 1].effects.push(effect)
  } else {
    warnings.push(Warning { landmark, effects: [effect] })
  }
}
