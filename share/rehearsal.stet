// Adds the times from one run of a show to those that are already recorded.
import ./show { Show, Timing }
import ./show_time { Seconds }

// When one cue started in this run.
pub data Mark { key cue_id: Text, at: Seconds }

fn widened(timing: Timing, at: Seconds) -> Timing {
  claim timing.is_within(result) and result.includes(at)
  claim if timing.includes(at) { result == timing }

  Timing { earliest: min(timing.earliest, at), latest: max(timing.latest, at) }
}

// A run only ever widens times, so two that are saved in either order give the same cue sheet. A
// mark is skipped if its cue has been removed meanwhile.
pub fn record(edit show: Show, mark: Mark) {
  claim if (old show).has_cues_in_running_time() { show.has_cues_in_running_time() }

  if show.landmarks.find_where(it => it.id == mark.cue_id) is some(i) {
    show.landmarks[i].timing = widened(show.landmarks[i].timing, mark.at)
  } else if show.effects.find_where(it => it.id == mark.cue_id) is some(i) {
    show.effects[i].timing = widened(show.effects[i].timing, mark.at)
  } else {
    return
  }

  // The show has run for at least this long, whatever was planned.
  show.details.minutes = max(show.details.minutes, mark.at.ceil_div(60))
}
