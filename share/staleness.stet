// Decides whether a published guide still holds for the show as it's now recorded. This is worked
// out on every read, so there's no flag that an edit could forget to set.
import ./blackouts { can_be_seen, is_hidden }
import ./calm
import ./limits { Limits }
import ./plan
import ./show { Effect, Landmark, Show }

// Whether a child who is ready for `told` is also ready for `actual`.
fn prepares_for(told: Effect, actual: Effect) -> Bool {
  actual.id == told.id
    and actual.what == told.what
    and actual.act == told.act
    and actual.kind == told.kind
    and actual.intensity.level <= told.intensity.level
    and actual.length <= told.length
    and actual.timing.is_within(told.timing)
}

// Whether a family that's watching for `told` will see `actual`, and in time.
fn stands_for(told: Landmark, actual: Landmark) -> Bool {
  actual.id == told.id
    and actual.what == told.what
    and actual.act == told.act
    and actual.timing.is_within(told.timing)
}

// Whether a published landmark is still as families were told. If it was already hidden then, no
// warning uses it, so it may stay hidden.
fn still_stands(told: Landmark, published: Show, current: Show) -> Bool {
  current.landmarks.any(it => {
    stands_for(told, it)
      and (not is_hidden(it, current.effects) or is_hidden(told, published.effects))
  })
}

// The effects that the published guide doesn't prepare anyone for.
pub fn surprises(published: Show, current: Show) -> List<Effect> {
  claim result
    == current.effects.filter(actual => not published.effects.any(told => is_as_told(actual, told)))

  current.effects.filter(actual => not published.effects.any(told => prepares_for(told, actual)))
}

pub fn is_out_of_date(published: Show, current: Show) -> Bool {
  // An effect that's been added, has changed acts or is stronger than it was published, is always
  // noticed.
  claim every actual in current.effects {
    if (every told in published.effects {
      told.id != actual.id
        or told.act != actual.act
        or told.intensity.level < actual.intensity.level
    }) {
      result
    }
  }

  // It's marked just when an effect or a published landmark is no longer as families were told, or
  // that landmark has become hidden, or the number of acts is different.
  spec effects_hold = every actual in current.effects {
    any told in published.effects { is_as_told(actual, told) }
  }

  spec landmarks_hold = every told in published.landmarks {
    any seen in current.landmarks {
      is_seen_as_told(seen, told)
        and if can_be_seen(told, published.effects) { can_be_seen(seen, current.effects) }
    }
  }

  spec acts_hold = current.details.later_acts.size == published.details.later_acts.size
  claim result == not (effects_hold and landmarks_hold and acts_hold)

  // A guide that has just been published isn't marked.
  claim if published == current { not result }

  current.details.act_count() != published.details.act_count()
    or not surprises(published, current).is_empty()
    or not published.landmarks.all(told => still_stands(told, published, current))
}

// Whether the real effect is the one that a child was told of, and is no worse. The claims say this
// for themselves, so that a slip in `prepares_for` can't change them too.
spec fn is_as_told(actual: Effect, told: Effect) -> Bool {
  (actual.id, actual.what, actual.act, actual.kind) == (told.id, told.what, told.act, told.kind)
    and Int(actual.intensity) <= Int(told.intensity)
    and actual.length <= told.length
    and told.timing.earliest <= actual.timing.earliest
    and actual.timing.latest <= told.timing.latest
}

spec fn is_seen_as_told(seen: Landmark, told: Landmark) -> Bool {
  (seen.id, seen.what, seen.act) == (told.id, told.what, told.act)
    and told.timing.earliest <= seen.timing.earliest
    and seen.timing.latest <= told.timing.latest
}

// A family can trust a guide that isn't marked. Take any effect that's really in the show, and is
// above the limits of a child that it's for.
pub proof fn unmarked_guide_holds(
  published: Show,
  current: Show,
  children: [Limits],
  limits: Limits,
  actual: Effect,
) {
  require not is_out_of_date(published, current) and current.has_cues_in_their_acts()
  require current.effects.has(actual) and children.has(limits) and limits.are_exceeded_by(actual)

  // Their guide has its act.
  claim actual.act <= plan.by_act(published, children).size

  spec guide = plan.by_act(published, children)[actual.act - 1].plan

  // They were told of it before the show, or will really see their landmark with full notice.
  claim (any told in guide.announced { is_as_told(actual, told) })
    or any warning in guide.warnings {
      (any told in warning.effects { is_as_told(actual, told) }) and any seen in current.landmarks {
        is_seen_as_told(seen, warning.landmark)
          and seen.timing.latest + limits.notice <= actual.timing.earliest
      }
    }

  // It can't happen while they think that they're safe.
  claim every stretch in guide.calm {
    calm.stays_clear(actual, stretch.from, stretch.to, limits.notice)
  }

  if published.effects.first_where(it => is_as_told(actual, it)) is some(told) {
    prove limits.are_exceeded_by(told) and guide.mentions(told)
    prove guide.announced.has(told) or guide.gives_notice(told, limits.notice)
    prove every warning in guide.warnings { published.landmarks.has(warning.landmark) }
    prove every it in published.landmarks {
      any seen in current.landmarks { is_seen_as_told(seen, it) }
    }
  }
}

// Nor does it have them watch for a moment that's hidden in the show as it's now recorded.
pub proof fn unmarked_guide_can_be_followed(published: Show, current: Show, children: [Limits]) {
  require not is_out_of_date(published, current)

  claim every part in plan.by_act(published, children) {
    every warning in part.plan.warnings {
      any seen in current.landmarks {
        is_seen_as_told(seen, warning.landmark) and can_be_seen(seen, current.effects)
      }
    }
  }
}
