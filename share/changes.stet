// Lists what has changed since a guide was published, for people to read.
import ./blackouts { is_hidden }
import ./ratings { Intensity, Kind }
import ./show { ActNumber, Details, Length, Show, Timing }
import ./wording

pub table How        | label: Str                       | is_risky: Bool {
  effect_added       | "New effect"                     | true
  effect_stronger    | "Stronger effect"                | true
  effect_longer      | "Longer effect"                  | true
  effect_other_kind  | "Different kind of effect"       | true
  effect_moved       | "Effect's times changed"         | true
  effect_other_act   | "Effect moved to another act"    | true
  effect_reworded    | "Effect reworded"                | true
  landmark_removed   | "Visible moment removed"         | true
  landmark_moved     | "Visible moment's times changed" | true
  landmark_other_act | "Moment moved to another act"    | true
  landmark_reworded  | "Visible moment reworded"        | true
  landmark_hidden    | "Moment hidden by a blackout"    | true
  acts_changed       | "Different number of acts"       | true
  effect_removed     | "Effect removed"                 | false
  effect_gentler     | "Gentler effect"                 | false
  effect_shorter     | "Shorter effect"                 | false
  landmark_added     | "New visible moment"             | false
  times_narrowed     | "Times narrowed"                 | false
  details_changed    | "Show's details changed"         | false
}

// `what` is the cue's description, or names a detail of the show. A new cue has no `was`, and one
// that's been removed has no `now`. Only the staff are sent these words.
pub data Change { how: How, what: Text, was: Text?, now: Text? }

// What a change is called, where that depends on which sort of cue it's to.
table Sort | added: How      | removed: How      | moved: How      | other_act: How      | reworded: How {
  effect   | :effect_added   | :effect_removed   | :effect_moved   | :effect_other_act   | :effect_reworded
  landmark | :landmark_added | :landmark_removed | :landmark_moved | :landmark_other_act | :landmark_reworded
}

data Rating { kind: Kind, intensity: Intensity, length: Length }

// An effect or a landmark, as the list speaks of it. Only an effect has a rating.
data Cue { id: Str, what: Str, act: ActNumber, timing: Timing, rating: Rating?, says_act: Bool }

fn Cue.times(self) -> Text {
  span = wording.between(@timing.earliest, @timing.latest)
  if @says_act { "{span} in Act {@act}" } else { span }
}

fn Cue.summary(self) -> Text {
  Rating { kind, intensity, length } = @rating else return @times()
  "{@times()} · {kind.label} · {intensity.label} · {wording.length(length)}"
}

fn cues(show: Show, sort: Sort, says_act: Bool) -> List<Cue> {
  match sort {
    :effect => show.effects.map(it => {
      rating = Rating { kind: it.kind, intensity: it.intensity, length: it.length }
      Cue { id: it.id, what: it.what, act: it.act, timing: it.timing, rating, says_act }
    })
    :landmark => show.landmarks.map(it => {
      Cue { id: it.id, what: it.what, act: it.act, timing: it.timing, rating: none, says_act }
    })
  }
}

// The risky changes, which are those that put the guide out of date, come first.
pub fn between(published: Show, current: Show) -> List<Change> {
  has_acts = published.details.act_count() > 1 or current.details.act_count() > 1
  to_cues = Sort.all.flat_map(sort => {
    of_cues(sort, cues(published, sort, has_acts), cues(current, sort, has_acts))
  })

  found =
    to_cues + newly_hidden(published, current) + of_details(published.details, current.details)
  found.sorted_by(it => Int(it.how))
}

fn of_cues(sort: Sort, published: [Cue], current: [Cue]) -> List<Change> {
  var found = List<Change>()
  for now in current {
    match published.first_where(it => it.id == now.id) {
      some(was) => found.append(of_cue(sort, was, now))
      none => found.push(Change { how: sort.added, what: now.what, was: none, now: now.summary() })
    }
  }

  for was in published {
    if current.any(it => it.id == was.id) { continue }
    found.push(Change { how: sort.removed, what: was.what, was: was.summary(), now: none })
  }

  found
}

fn of_cue(sort: Sort, was: Cue, now: Cue) -> List<Change> {
  what = now.what
  var found = List<Change>()
  if now.act != was.act {
    found.push(Change { how: sort.other_act, what, was: "Act {was.act}", now: "Act {now.act}" })
  }

  if now.what != was.what {
    found.push(Change { how: sort.reworded, what, was: quoted(was.what), now: quoted(what) })
  }

  if now.timing != was.timing {
    how: How = if now.timing.is_within(was.timing) { :times_narrowed } else { sort.moved }
    found.push(Change { how, what, was: was.times(), now: now.times() })
  }

  if (was.rating, now.rating) is (some(before), some(after)) {
    found.append(of_rating(what, before, after))
  }

  found
}

fn of_rating(what: Str, was: Rating, now: Rating) -> List<Change> {
  var found = List<Change>()
  if now.intensity != was.intensity {
    is_stronger = now.intensity.level > was.intensity.level
    how: How = if is_stronger { :effect_stronger } else { :effect_gentler }
    found.push(Change { how, what, was: was.intensity.label, now: now.intensity.label })
  }

  if now.length != was.length {
    how: How = if now.length > was.length { :effect_longer } else { :effect_shorter }
    found.push(Change {
      how,
      what,
      was: wording.length(was.length),
      now: wording.length(now.length),
    })
  }

  if now.kind != was.kind {
    found.push(Change { how: :effect_other_kind, what, was: was.kind.label, now: now.kind.label })
  }

  found
}

fn newly_hidden(published: Show, current: Show) -> List<Change> {
  current.landmarks.filter_map(landmark => {
    blackout = try blackouts.hidden_by(landmark, current.effects)
    was = try published.landmarks.first_where(it => it.id == landmark.id)
    if is_hidden(was, published.effects) { return none }
    now = "hidden by {quoted(blackout.what)}"
    some(Change { how: :landmark_hidden, what: landmark.what, was: "in sight", now })
  })
}

fn of_details(was: Details, now: Details) -> List<Change> {
  var found: List<Change> = [
    Change { how: :acts_changed, what: "Acts", was: "{was.act_count()}", now: "{now.act_count()}" },
    detail("Title", quoted(was.title), quoted(now.title)),
    detail("What it's about", quoted(was.synopsis), quoted(now.synopsis)),
  ]

  for before in was.acts() {
    after = now.act(before.number) else break
    name = if after.is_the_only_one() { "Running time" } else { "Act {after.number}" }
    found.push(detail(name, "{before.minutes} min", "{after.minutes} min"))
    if (before.interval_after, after.interval_after) is (some(usual), some(changed)) {
      found.push(detail("Interval {after.number}", "{usual} min", "{changed} min"))
    }
  }

  found.filter(it => it.was != it.now)
}

fn detail(what: Str, was: Str, now: Str) -> Change {
  Change { how: :details_changed, what, was, now }
}

fn quoted(words: Str) -> Text { "“{words}”" }
