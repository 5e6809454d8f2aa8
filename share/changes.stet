// Lists what has changed since a guide was published, for people to read.
import ./blackouts { is_hidden }
import ./show { Effect, Landmark, Show }

pub table How       | label: Str                       | is_risky: Bool {
  effect_added      | "New effect"                     | true
  effect_stronger   | "Stronger effect"                | true
  effect_longer     | "Longer effect"                  | true
  effect_other_kind | "Different kind of effect"       | true
  effect_moved      | "Effect's times changed"         | true
  effect_reworded   | "Effect reworded"                | true
  landmark_removed  | "Visible moment removed"         | true
  landmark_moved    | "Visible moment's times changed" | true
  landmark_reworded | "Visible moment reworded"        | true
  landmark_hidden   | "Moment hidden by a blackout"    | true
  effect_removed    | "Effect removed"                 | false
  effect_gentler    | "Gentler effect"                 | false
  effect_shorter    | "Shorter effect"                 | false
  landmark_added    | "New visible moment"             | false
  times_narrowed    | "Times narrowed"                 | false
  details_changed   | "Show's details changed"         | false
}

// `what` is the cue's description, or the show's title.
pub data Change { how: How, what: Text }

// The risky changes, which are those that put the guide out of date, come first.
pub fn between(published: Show, current: Show) -> List<Change> {
  var found = List<Change>()
  for effect in current.effects {
    before = published.effects.first_where(it => it.id == effect.id)
    for how in of_effect(before, effect) { found.push(Change { how, what: effect.what }) }
  }

  for landmark in current.landmarks {
    before = published.landmarks.first_where(it => it.id == landmark.id)
    for how in of_landmark(before, landmark) { found.push(Change { how, what: landmark.what }) }
    was_in_sight = before is some(was) and not is_hidden(was, published.effects)
    if was_in_sight and is_hidden(landmark, current.effects) {
      found.push(Change { how: :landmark_hidden, what: landmark.what })
    }
  }

  (found + removals(published, current) + of_details(published, current)).sorted_by(
    it => Int(it.how)
  )
}

fn of_effect(published: Effect?, now: Effect) -> List<How> {
  was = published else return [:effect_added]
  var found = List<How>()
  if now.intensity.level > was.intensity.level { found.push(:effect_stronger) }
  if now.intensity.level < was.intensity.level { found.push(:effect_gentler) }
  if now.length > was.length { found.push(:effect_longer) }
  if now.length < was.length { found.push(:effect_shorter) }
  if now.kind != was.kind { found.push(:effect_other_kind) }
  if now.what != was.what { found.push(:effect_reworded) }
  if now.timing != was.timing {
    found.push(if now.timing.is_within(was.timing) { :times_narrowed } else { :effect_moved })
  }

  found
}

fn of_landmark(published: Landmark?, now: Landmark) -> List<How> {
  was = published else return [:landmark_added]
  var found = List<How>()
  if now.what != was.what { found.push(:landmark_reworded) }
  if now.timing != was.timing {
    found.push(if now.timing.is_within(was.timing) { :times_narrowed } else { :landmark_moved })
  }

  found
}

fn removals(published: Show, current: Show) -> List<Change> {
  effects = published.effects.filter(was => not current.effects.any(it => it.id == was.id))
  landmarks = published.landmarks.filter(was => not current.landmarks.any(it => it.id == was.id))
  effects.map(it => Change { how: :effect_removed, what: it.what })
    + landmarks.map(it => Change { how: :landmark_removed, what: it.what })
}

fn of_details(published: Show, current: Show) -> List<Change> {
  if published.details == current.details { return [] }
  [Change { how: :details_changed, what: current.details.title }]
}
