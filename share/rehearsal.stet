// Adds the times from one run of a show to those that are already recorded.
import ./show { Effect, Landmark, Show, Timing }
import ./show_time { Seconds }

// When one cue started in this run.
pub data Mark { key cue_id: Text, at: Seconds }

// Whether `now` takes in the old times and each of this cue's marks, and is no wider than that.
spec fn takes_in(was: Timing, now: Timing, cue_id: Str, marks: [Mark]) -> Bool {
  now.earliest <= was.earliest
    and was.latest <= now.latest
    and (every mark in marks {
      if mark.cue_id == cue_id { now.earliest <= mark.at <= now.latest }
    })
    and (now.earliest == was.earliest or marks.has(Mark { cue_id, at: now.earliest }))
    and (now.latest == was.latest or marks.has(Mark { cue_id, at: now.latest }))
}

// Whether `now` is `was` with all of a run's marks taken in, and with nothing else changed but a
// longer running time.
pub spec fn has_run(was: Show, now: Show, marks: [Mark]) -> Bool {
  now.landmarks.size == was.landmarks.size
    and now.effects.size == was.effects.size
    and (every i in 0..was.landmarks.size {
      now.landmarks[i] == Landmark { ..was.landmarks[i], timing: now.landmarks[i].timing }
        and takes_in(was.landmarks[i].timing, now.landmarks[i].timing, was.landmarks[i].id, marks)
    })
    and (every i in 0..was.effects.size {
      now.effects[i] == Effect { ..was.effects[i], timing: now.effects[i].timing }
        and takes_in(was.effects[i].timing, now.effects[i].timing, was.effects[i].id, marks)
    })
    and now.details.title == was.details.title
    and now.details.synopsis == was.details.synopsis
    and now.details.minutes >= was.details.minutes
    and (now.details.minutes == was.details.minutes or needs_its_last_minute(now))
}

spec fn needs_its_last_minute(show: Show) -> Bool {
  start = show.details.minutes * 60 - 60
  show.landmarks.any(it => it.timing.latest > start)
    or show.effects.any(it => it.timing.latest > start)
}

fn widened(timing: Timing, cue_id: Str, marks: [Mark]) -> Timing {
  claim takes_in(timing, result, cue_id, marks)

  var wider = timing
  for mark in marks {
    if mark.cue_id != cue_id { continue }
    wider = Timing { earliest: min(wider.earliest, mark.at), latest: max(wider.latest, mark.at) }
  }

  wider
}

// A run only ever widens times, so two that are saved in either order give the same cue sheet. A
// mark is skipped if its cue has been removed meanwhile.
pub fn record(edit show: Show, marks: [Mark]) {
  claim has_run(old show, show, marks)
  claim show.has_cues_in_their_acts()

  for edit it in show.landmarks { it.timing = widened(it.timing, it.id, marks) }
  for edit it in show.effects { it.timing = widened(it.timing, it.id, marks) }

  // The show has run for at least this long, whatever was planned.
  starts = show.landmarks.map(it => it.timing.latest) + show.effects.map(it => it.timing.latest)
  show.details.minutes = max(show.details.minutes, (starts.max() else 0).ceil_div(60))
}
