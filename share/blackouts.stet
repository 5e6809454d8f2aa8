// Which visible moments can't be seen after all, since they come in a total blackout.
import ./show { Effect, Landmark, Show }

// Whether the effect is a total blackout in the landmark's act, and covers it at every recorded
// timing.
spec fn always_covers(effect: Effect, landmark: Landmark) -> Bool {
  effect.act == landmark.act
    and effect.kind is :darkness
    and effect.intensity is :intense
    and effect.timing.latest <= landmark.timing.earliest
    and landmark.timing.latest < effect.timing.earliest + effect.length
}

// Whether no one blackout is sure to hide the landmark.
pub spec fn can_be_seen(landmark: Landmark, effects: [Effect]) -> Bool {
  every effect in effects { not always_covers(effect, landmark) }
}

fn is_total_blackout(effect: Effect) -> Bool {
  effect.kind is :darkness and effect.intensity is :intense
}

fn hides(effect: Effect, landmark: Landmark) -> Bool {
  claim result == always_covers(effect, landmark)

  is_total_blackout(effect)
    and effect.act == landmark.act
    and effect.timing.latest <= landmark.timing.earliest
    and landmark.timing.latest < effect.timing.earliest + effect.length
}

pub fn is_hidden(landmark: Landmark, effects: [Effect]) -> Bool {
  claim result == not can_be_seen(landmark, effects)

  effects.any(effect => hides(effect, landmark))
}

pub fn hidden_by(landmark: Landmark, effects: [Effect]) -> Effect? {
  effects.first_where(effect => hides(effect, landmark))
}

// Whether the effect is a total blackout that covers the landmark at any recorded timing.
fn may_hide(effect: Effect, landmark: Landmark) -> Bool {
  is_total_blackout(effect)
    and effect.act == landmark.act
    and effect.timing.earliest <= landmark.timing.latest
    and landmark.timing.earliest < effect.over_by()
}

// A landmark that's in a blackout at every recorded timing, or else at only some.
pub data InTheDark { landmark: Landmark, blackout: Effect, is_hidden: Bool }

// Lists each such landmark once, in running order, with the first blackout that puts it there.
pub fn in_the_dark(show: Show) -> List<InTheDark> {
  effects = show.effects.sorted_by(it => it.timing.earliest)
  show.landmarks.sorted_by(it => (it.act, it.timing.earliest)).filter_map(landmark => {
    hiding = hidden_by(landmark, effects)
    blackout = hiding else try effects.first_where(it => may_hide(it, landmark))
    some(InTheDark { landmark, blackout, is_hidden: hiding is not none })
  })
}
