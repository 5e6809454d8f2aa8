// Which visible moments can't be seen after all, since they come in a total blackout.
import ./show { Effect, Landmark }

// Whether the effect is a total blackout that covers the landmark at every recorded timing.
spec fn always_covers(effect: Effect, landmark: Landmark) -> Bool {
  effect.kind is :darkness
    and effect.intensity is :intense
    and effect.timing.latest <= landmark.timing.earliest
    and landmark.timing.latest < effect.timing.earliest + effect.length
}

// Whether no one blackout is sure to hide the landmark.
pub spec fn can_be_seen(landmark: Landmark, effects: [Effect]) -> Bool {
  every effect in effects { not always_covers(effect, landmark) }
}
