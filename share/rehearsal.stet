// Adds the times from one run of an act to those that are already recorded.
import ./show { ActNumber, Details, Effect, Landmark, Show, Timing }
import ./show_time { Seconds }

// When one cue started in this run.
pub data Mark { key cue_id: Text, at: Seconds }

// Whether `now` takes in the old times and each of this cue's marks, and is no wider than that.
spec fn takes_in(was: Timing, now: Timing, cue_id: Str, marks: [Mark]) -> Bool {
  now.earliest <= was.earliest
    and was.latest <= now.latest
    and (every mark in marks {
      if mark.cue_id == cue_id { now.earliest <= mark.at <= now.latest }
    })
    and (now.earliest == was.earliest or marks.has(Mark { cue_id, at: now.earliest }))
    and (now.latest == was.latest or marks.has(Mark { cue_id, at: now.latest }))
}

// Whether `now` is `was` with a run's marks taken in by the cues of its act, and with nothing else
// changed but a longer time for that act.
pub spec fn has_run(was: Show, now: Show, act: ActNumber, marks: [Mark]) -> Bool {
  now.landmarks.size == was.landmarks.size
    and now.effects.size == was.effects.size
    and (every i in 0..was.landmarks.size {
      landmark_has_run(was.landmarks[i], now.landmarks[i], act, marks)
    })
    and (every i in 0..was.effects.size {
      effect_has_run(was.effects[i], now.effects[i], act, marks)
    })
    and only_lengthens(was.details, now.details, act)
    and (now.details.minutes_of(act) == was.details.minutes_of(act)
      or needs_its_last_minute(now, act))
}

spec fn landmark_has_run(was: Landmark, now: Landmark, act: ActNumber, marks: [Mark]) -> Bool {
  now == Landmark { ..was, timing: now.timing }
    and if was.act == act { takes_in(was.timing, now.timing, was.id, marks) } else { now == was }
}

spec fn effect_has_run(was: Effect, now: Effect, act: ActNumber, marks: [Mark]) -> Bool {
  now == Effect { ..was, timing: now.timing }
    and if was.act == act { takes_in(was.timing, now.timing, was.id, marks) } else { now == was }
}

spec fn only_lengthens(was: Details, now: Details, act: ActNumber) -> Bool {
  now.title == was.title
    and now.synopsis == was.synopsis
    and (if act == 1 { now.minutes >= was.minutes } else { now.minutes == was.minutes })
    and now.later_acts.size == was.later_acts.size
    and every i in 0..was.later_acts.size {
      (before, after) = (was.later_acts[i], now.later_acts[i])
      after.interval == before.interval
        and if act == i + 2 {
          after.minutes >= before.minutes
        } else {
          after.minutes == before.minutes
        }
    }
}

spec fn needs_its_last_minute(show: Show, act: ActNumber) -> Bool {
  start = (show.details.minutes_of(act) else 0) * 60 - 60
  show.landmarks.any(it => it.act == act and it.timing.latest > start)
    or show.effects.any(it => it.act == act and it.timing.latest > start)
}

fn widened(timing: Timing, cue_id: Str, marks: [Mark]) -> Timing {
  claim takes_in(timing, result, cue_id, marks)

  var wider = timing
  for mark in marks {
    if mark.cue_id != cue_id { continue }
    wider = Timing { earliest: min(wider.earliest, mark.at), latest: max(wider.latest, mark.at) }
  }

  wider
}

// A run only ever widens times, so two that are saved in either order give the same cue sheet. A
// mark is skipped if its cue has been removed meanwhile, or is now on another act's clock.
pub fn record(edit show: Show, act: ActNumber, marks: [Mark]) {
  claim has_run(old show, show, act, marks)
  claim if (old show).has_cues_in_their_acts() { show.has_cues_in_their_acts() }

  spec was = show
  for i, edit it in show.landmarks {
    invariant every j in 0..i {
      landmark_has_run(was.landmarks[j], show.landmarks[j], act, marks)
    }

    if it.act == act { it.timing = widened(it.timing, it.id, marks) }
  }

  for i, edit it in show.effects {
    invariant every j in 0..i { effect_has_run(was.effects[j], show.effects[j], act, marks) }

    if it.act == act { it.timing = widened(it.timing, it.id, marks) }
  }

  // The act has run for at least this long, whatever was planned.
  starts = show.landmarks_in(act).map(it => it.timing.latest)
    + show.effects_in(act).map(it => it.timing.latest)
  lengthen(edit show.details, act, (starts.max() else 0).ceil_div(60))
}

// The act may have been removed since the run began, and then it had no cues left.
fn lengthen(edit details: Details, act: ActNumber, minutes: Int) {
  if act == 1 {
    details.minutes = max(details.minutes, minutes)
  } else if act <= details.act_count() {
    details.later_acts[act - 2].minutes = max(details.later_acts[act - 2].minutes, minutes)
  }
}

// The descriptions of the marked cues that have left the run's act.
pub fn moved_away(show: Show, act: ActNumber, marks: [Mark]) -> List<Text> {
  claim every what: Text {
    result.has(what) == any mark in marks {
      (any it in show.landmarks { it.id == mark.cue_id and it.act != act and it.what == what })
        or any it in show.effects { it.id == mark.cue_id and it.act != act and it.what == what }
    }
  }

  landmarks = show.landmarks.filter(it => it.act != act and marks.any(mark => mark.cue_id == it.id))
  effects = show.effects.filter(it => it.act != act and marks.any(mark => mark.cue_id == it.id))
  landmarks.map(it => Text(it.what)) + effects.map(it => Text(it.what))
}
