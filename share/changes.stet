// Lists what has changed since a guide was published, for people to read.
import ./blackouts { is_hidden }
import ./show { ActNumber, Details, Effect, Landmark, Show, Timing }
import ./wording

pub table How        | label: Str                       | is_risky: Bool {
  effect_added       | "New effect"                     | true
  effect_stronger    | "Stronger effect"                | true
  effect_longer      | "Longer effect"                  | true
  effect_other_kind  | "Different kind of effect"       | true
  effect_moved       | "Effect's times changed"         | true
  effect_other_act   | "Effect moved to another act"    | true
  effect_reworded    | "Effect reworded"                | true
  landmark_removed   | "Visible moment removed"         | true
  landmark_moved     | "Visible moment's times changed" | true
  landmark_other_act | "Moment moved to another act"    | true
  landmark_reworded  | "Visible moment reworded"        | true
  landmark_hidden    | "Moment hidden by a blackout"    | true
  acts_changed       | "Different number of acts"       | true
  effect_removed     | "Effect removed"                 | false
  effect_gentler     | "Gentler effect"                 | false
  effect_shorter     | "Shorter effect"                 | false
  landmark_added     | "New visible moment"             | false
  times_narrowed     | "Times narrowed"                 | false
  details_changed    | "Show's details changed"         | false
}

// `what` is the cue's description, or names a detail of the show. A new cue has no `was`, and one
// that's been removed has no `now`. Only the staff are sent these words.
pub data Change { how: How, what: Text, was: Text?, now: Text? }

// The risky changes, which are those that put the guide out of date, come first.
pub fn between(published: Show, current: Show) -> List<Change> {
  has_acts = published.details.act_count() > 1 or current.details.act_count() > 1
  var found = List<Change>()
  for effect in current.effects {
    before = published.effects.first_where(it => it.id == effect.id)
    found.append(of_effect(before, effect, has_acts))
  }

  for landmark in current.landmarks {
    before = published.landmarks.first_where(it => it.id == landmark.id)
    found.append(of_landmark(before, landmark, has_acts))
    was_in_sight = before is some(was) and not is_hidden(was, published.effects)
    if was_in_sight and blackouts.hidden_by(landmark, current.effects) is some(blackout) {
      now = "hidden by {quoted(blackout.what)}"
      found.push(Change { how: :landmark_hidden, what: landmark.what, was: "in sight", now })
    }
  }

  (
    found + removals(published, current, has_acts) + of_details(published.details, current.details)
  ).sorted_by(it => Int(it.how))
}

fn of_effect(published: Effect?, now: Effect, has_acts: Bool) -> List<Change> {
  what = now.what
  was = published
    else return [Change { how: :effect_added, what, was: none, now: summary(now, has_acts) }]
  var found = List<Change>()
  if now.intensity != was.intensity {
    is_stronger = now.intensity.level > was.intensity.level
    how: How = if is_stronger { :effect_stronger } else { :effect_gentler }
    found.push(Change { how, what, was: was.intensity.label, now: now.intensity.label })
  }

  if now.length != was.length {
    how: How = if now.length > was.length { :effect_longer } else { :effect_shorter }
    found.push(Change {
      how,
      what,
      was: wording.length(was.length),
      now: wording.length(now.length),
    })
  }

  if now.kind != was.kind {
    found.push(Change { how: :effect_other_kind, what, was: was.kind.label, now: now.kind.label })
  }

  if now.act != was.act {
    found.push(Change { how: :effect_other_act, what, was: "Act {was.act}", now: "Act {now.act}" })
  }

  if now.what != was.what {
    found.push(Change { how: :effect_reworded, what, was: quoted(was.what), now: quoted(what) })
  }

  if now.timing != was.timing {
    how: How = if now.timing.is_within(was.timing) { :times_narrowed } else { :effect_moved }
    found.push(Change {
      how,
      what,
      was: times(was.timing, was.act, has_acts),
      now: times(now.timing, now.act, has_acts),
    })
  }

  found
}

fn of_landmark(published: Landmark?, now: Landmark, has_acts: Bool) -> List<Change> {
  what = now.what
  was = published else return [
    Change { how: :landmark_added, what, was: none, now: times(now.timing, now.act, has_acts) },
  ]
  var found = List<Change>()
  if now.act != was.act {
    found.push(Change {
      how: :landmark_other_act,
      what,
      was: "Act {was.act}",
      now: "Act {now.act}",
    })
  }

  if now.what != was.what {
    found.push(Change { how: :landmark_reworded, what, was: quoted(was.what), now: quoted(what) })
  }

  if now.timing != was.timing {
    how: How = if now.timing.is_within(was.timing) { :times_narrowed } else { :landmark_moved }
    found.push(Change {
      how,
      what,
      was: times(was.timing, was.act, has_acts),
      now: times(now.timing, now.act, has_acts),
    })
  }

  found
}

fn removals(published: Show, current: Show, has_acts: Bool) -> List<Change> {
  effects = published.effects.filter(was => not current.effects.any(it => it.id == was.id))
  landmarks = published.landmarks.filter(was => not current.landmarks.any(it => it.id == was.id))
  effects.map(it => Change {
    how: :effect_removed,
    what: it.what,
    was: summary(it, has_acts),
    now: none,
  })
    + landmarks.map(it => {
      Change {
        how: :landmark_removed,
        what: it.what,
        was: times(it.timing, it.act, has_acts),
        now: none,
      }
    })
}

fn of_details(was: Details, now: Details) -> List<Change> {
  var found: List<Change> = [
    Change { how: :acts_changed, what: "Acts", was: "{was.act_count()}", now: "{now.act_count()}" },
    detail("Title", quoted(was.title), quoted(now.title)),
    detail("What it's about", quoted(was.synopsis), quoted(now.synopsis)),
  ]

  for before in was.acts() {
    after = now.act(before.number) else break
    name = if after.is_the_only_one() { "Running time" } else { "Act {after.number}" }
    found.push(detail(name, "{before.minutes} min", "{after.minutes} min"))
    if (before.interval_after, after.interval_after) is (some(usual), some(changed)) {
      found.push(detail("Interval {after.number}", "{usual} min", "{changed} min"))
    }
  }

  found.filter(it => it.was != it.now)
}

fn detail(what: Str, was: Str, now: Str) -> Change {
  Change { how: :details_changed, what, was, now }
}

fn quoted(words: Str) -> Text { "“{words}”" }

fn times(timing: Timing, act: ActNumber, has_acts: Bool) -> Text {
  span = wording.between(timing.earliest, timing.latest)
  if has_acts { "{span} in Act {act}" } else { span }
}

fn summary(effect: Effect, has_acts: Bool) -> Text {
  Effect { timing, act, kind, intensity, length, .. } = effect
  "{times(timing, act, has_acts)} · {kind.label} · {intensity.label} · {wording.length(length)}"
}
