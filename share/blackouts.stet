// Which visible moments can't be seen after all, since they come in a total blackout.
import ./show { Effect, Landmark }

// Whether the effect is a total blackout that covers the landmark at every recorded timing.
spec fn always_covers(effect: Effect, landmark: Landmark) -> Bool {
  effect.kind is :darkness
    and effect.intensity is :intense
    and effect.timing.latest <= landmark.timing.earliest
    and landmark.timing.latest < effect.timing.earliest + effect.length
}

// Whether no one blackout is sure to hide the landmark.
pub spec fn can_be_seen(landmark: Landmark, effects: [Effect]) -> Bool {
  every effect in effects { not always_covers(effect, landmark) }
}

fn is_total_blackout(effect: Effect) -> Bool {
  effect.kind is :darkness and effect.intensity is :intense
}

fn hides(effect: Effect, landmark: Landmark) -> Bool {
  claim result == always_covers(effect, landmark)

  is_total_blackout(effect)
    and effect.timing.latest <= landmark.timing.earliest
    and landmark.timing.latest < effect.timing.earliest + effect.length
}

pub fn is_hidden(landmark: Landmark, effects: [Effect]) -> Bool {
  claim result == not can_be_seen(landmark, effects)

  effects.any(effect => hides(effect, landmark))
}
