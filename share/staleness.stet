// Decides whether a published guide still holds for the show as it's now recorded. This is worked
// out on every read, so there's no flag that an edit could forget to set.
import ./calm
import ./limits { Limits }
import ./plan
import ./show { Effect, Landmark, Show }

// Whether a child who is ready for `told` is also ready for `actual`.
fn prepares_for(told: Effect, actual: Effect) -> Bool {
  actual.id == told.id
    and actual.what == told.what
    and actual.kind == told.kind
    and actual.intensity.level <= told.intensity.level
    and actual.length <= told.length
    and actual.timing.is_within(told.timing)
}

// Whether a family that's watching for `told` will see `actual`, and in time.
fn stands_for(told: Landmark, actual: Landmark) -> Bool {
  actual.id == told.id and actual.what == told.what and actual.timing.is_within(told.timing)
}

// The effects that the published guide doesn't prepare anyone for.
pub fn surprises(published: Show, current: Show) -> List<Effect> {
  current.effects.filter(actual => not published.effects.any(told => prepares_for(told, actual)))
}

pub fn is_out_of_date(published: Show, current: Show) -> Bool {
  // An effect that's been added, or is stronger than it was published, is always noticed.
  claim every actual in current.effects {
    if (every told in published.effects {
      told.id != actual.id or told.intensity.level < actual.intensity.level
    }) {
      result
    }
  }

  // A guide that has just been published isn't marked.
  claim if published == current { not result }

  not surprises(published, current).is_empty()
    or not published.landmarks.all(told => current.landmarks.any(it => stands_for(told, it)))
}

// A family can trust a guide that isn't marked. Take any effect that's really in the show, and is
// above their child's limits.
pub proof fn unmarked_guide_holds(published: Show, current: Show, limits: Limits, actual: Effect) {
  require not is_out_of_date(published, current)
  require current.effects.has(actual) and limits.are_exceeded_by(actual)

  spec guide = plan.make(published, limits)

  // They were told of it before the show, or will really see their landmark with full notice.
  claim (any told in guide.announced { told.what == actual.what })
    or any warning in guide.warnings {
      (any told in warning.effects { told.what == actual.what }) and any seen in current.landmarks {
        seen.what == warning.landmark.what
          and seen.timing.latest + limits.notice <= actual.timing.earliest
      }
    }

  // It can't happen while they think that they're safe.
  claim every stretch in guide.calm {
    calm.stays_clear(actual, stretch.from, stretch.to, limits.notice)
  }
}
