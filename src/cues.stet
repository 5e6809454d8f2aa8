// A show's cue sheet, which lists its visible moments and its effects.
import calls { Edit, Seen }
import unicode
import server/backend { Tx, User }
import ../share/entries { EffectEntry, LandmarkEntry }
import ../share/rehearsal { Mark }
import ../share/show { ActNumber, Effect, Landmark, Show, Timing }
import ../share/show_time { ShowTime, clock }
import ./access
import ./edits
import ./state { State }

const cue_is_gone = "Someone has removed that cue."

fn checked_timing(show: Show, number: ActNumber, earliest: ShowTime, latest: ShowTime) -> Timing {
  if latest.seconds < earliest.seconds {
    fail calls.invalid("The latest time can't be before the earliest.", field: "latest")
  }

  act = show.details.act(number)
    else fail calls.invalid("The show has no Act {number}.", field: "act")
  end = act.running_time()
  if latest.seconds > end {
    name: Text = if act.is_the_only_one() { "the show" } else { "Act {number}" }
    fail calls.invalid("That's after {name} ends, at {clock(end)}.", field: "latest")
  }

  Timing { earliest: earliest.seconds, latest: latest.seconds }
}

// ## Visible moments

fn is_space_or_punctuation(c: Char) -> Bool {
  c.is_space() or unicode.is_default_ignorable(c) or unicode.category(c).label.starts_with("P")
}

// What's left of a description without its capitals, spaces and punctuation.
fn gist(what: Str) -> Text {
  unicode.name_key(unicode.split_where(what, is_space_or_punctuation).join(""))
}

fn checked_landmark(show: Show, id: Str, entry: LandmarkEntry) -> Landmark {
  // A pair that's too alike may already be saved, and that mustn't keep their times from being
  // mended.
  keeps_its_words = show.landmarks.any(it => it.id == id and it.what == entry.what)
  words = gist(entry.what)
  if not keeps_its_words and show.landmarks.any(it => it.id != id and gist(it.what) == words) {
    message =
      "Another moment is described that way, so families couldn't tell which one to wait for."
    fail calls.invalid(message, field: "what")
  }

  LandmarkEntry { what, act, earliest, latest } = entry
  Landmark { id, what, act, timing: checked_timing(show, act, earliest, latest) }
}

export mutation add_landmark(
  user: User,
  edit db: State,
  edit tx: Tx,
  show_id: Text,
  entry: LandmarkEntry,
) {
  // It's saved as it was typed, and no other cue changes.
  claim if succeeds { edits.touches_only(old db, db, show_id, :landmarks) }
  claim if succeeds {
    (was, now) = (edits.landmarks_in(old db, show_id), edits.landmarks_in(db, show_id))
    now.last() is some(added) and entry.describes(added) and now == was + [added]
  }

  var show = access.show(db, user, show_id, :edit_cues)
  show.landmarks.push(checked_landmark(show, tx.new_id(), entry))
  db.shows.put(show_id, show)
}

export mutation change_landmark(
  user: User,
  edit db: State,
  show_id: Text,
  id: Text,
  change: Edit<LandmarkEntry>,
) -> LandmarkEntry {
  // It's saved as it was typed, and only over the cue as its editor saw it.
  claim if succeeds { edits.touches_only(old db, db, show_id, :landmarks) }
  claim if succeeds {
    (was, now) = (edits.landmarks_in(old db, show_id), edits.landmarks_in(db, show_id))
    was.find_where(it => it.id == id) is some(at)
      and edits.made_of(change, LandmarkEntry(was[at])) == result
      and now.get(at) is some(saved)
      and saved.id == id
      and result.describes(saved)
      and now == was[..at] + [saved] + was[at + 1..]
  }

  var show = access.show(db, user, show_id, :edit_cues)
  at = show.landmarks.find_where(it => it.id == id) else fail calls.not_found(cue_is_gone)
  entry = change.over(LandmarkEntry(show.landmarks[at]))
  show.landmarks[at] = checked_landmark(show, id, entry)
  db.shows.put(show_id, show)
  entry
}

export mutation remove_landmark(user: User, edit db: State, show_id: Text, seen: Seen<Landmark>) {
  // It's only removed if it's as it was seen, and no other cue changes.
  claim if succeeds { edits.touches_only(old db, db, show_id, :landmarks) }
  claim if succeeds {
    (was, now) = (edits.landmarks_in(old db, show_id), edits.landmarks_in(db, show_id))
    match was.find_where(it => it.id == seen.value.id) {
      some(at) => was[at] == seen.value and now == was[..at] + was[at + 1..]
      none => now == was
    }
  }

  var show = access.show(db, user, show_id, :edit_cues)
  at = show.landmarks.find_where(it => it.id == seen.value.id) else return
  seen.check_unchanged(show.landmarks.remove(at))
  db.shows.put(show_id, show)
}

// ## Effects

fn checked_effect(show: Show, id: Str, entry: EffectEntry) -> Effect {
  EffectEntry { what, act, earliest, latest, length, kind, intensity } = entry
  Effect {
    id,
    what,
    act,
    timing: checked_timing(show, act, earliest, latest),
    length,
    kind,
    intensity,
  }
}

export mutation add_effect(
  user: User,
  edit db: State,
  edit tx: Tx,
  show_id: Text,
  entry: EffectEntry,
) {
  // A stage manager can always report an effect that's within its act.
  claim succeeds
    == (access.keeps_cues(user)
      and (old db).shows.row(show_id) is some(show)
      and entry.earliest.seconds <= entry.latest.seconds
      and show.details.has_time(entry.act, entry.latest.seconds))

  // It's saved as it was typed, and no other cue changes.
  claim if succeeds { edits.touches_only(old db, db, show_id, :effects) }
  claim if succeeds {
    (was, now) = (edits.effects_in(old db, show_id), edits.effects_in(db, show_id))
    now.last() is some(added) and entry.describes(added) and now == was + [added]
  }

  var show = access.show(db, user, show_id, :edit_cues)
  show.effects.push(checked_effect(show, tx.new_id(), entry))
  db.shows.put(show_id, show)
}

export mutation change_effect(
  user: User,
  edit db: State,
  show_id: Text,
  id: Text,
  change: Edit<EffectEntry>,
) -> EffectEntry {
  // It's saved as it was typed, and only over the cue as its editor saw it.
  claim if succeeds { edits.touches_only(old db, db, show_id, :effects) }
  claim if succeeds {
    (was, now) = (edits.effects_in(old db, show_id), edits.effects_in(db, show_id))
    was.find_where(it => it.id == id) is some(at)
      and edits.made_of(change, EffectEntry(was[at])) == result
      and now.get(at) is some(saved)
      and saved.id == id
      and result.describes(saved)
      and now == was[..at] + [saved] + was[at + 1..]
  }

  var show = access.show(db, user, show_id, :edit_cues)
  at = show.effects.find_where(it => it.id == id) else fail calls.not_found(cue_is_gone)
  entry = change.over(EffectEntry(show.effects[at]))
  show.effects[at] = checked_effect(show, id, entry)
  db.shows.put(show_id, show)
  entry
}

export mutation remove_effect(user: User, edit db: State, show_id: Text, seen: Seen<Effect>) {
  // It's only removed if it's as it was seen, and no other cue changes.
  claim if succeeds { edits.touches_only(old db, db, show_id, :effects) }
  claim if succeeds {
    (was, now) = (edits.effects_in(old db, show_id), edits.effects_in(db, show_id))
    match was.find_where(it => it.id == seen.value.id) {
      some(at) => was[at] == seen.value and now == was[..at] + was[at + 1..]
      none => now == was
    }
  }

  var show = access.show(db, user, show_id, :edit_cues)
  at = show.effects.find_where(it => it.id == seen.value.id) else return
  seen.check_unchanged(show.effects.remove(at))
  db.shows.put(show_id, show)
}

// ## Timed runs

// Returns the descriptions of the cues whose marks were skipped, since they're now in another act.
export mutation record_run(
  user: User,
  edit db: State,
  show_id: Text,
  act: ActNumber,
  marks: List<Mark>,
) -> List<Text> {
  // A stage manager's run is never refused, and every mark of a cue in its act is saved.
  claim succeeds == (access.keeps_cues(user) and (old db).shows.row(show_id) is not none)
  claim db.shows.differs_only_at((old db).shows, show_id)
  claim if succeeds {
    (old db).shows.row(show_id) is some(was)
      and db.shows.row(show_id) is some(now)
      and rehearsal.has_run(was, now, act, marks)
      and result == rehearsal.moved_away(was, act, marks)
  }

  var show = access.show(db, user, show_id, :edit_cues)
  skipped = rehearsal.moved_away(show, act, marks)
  rehearsal.record(edit show, act, marks)
  db.shows.put(show_id, show)
  skipped
}
