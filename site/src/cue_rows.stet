// A show's moments and effects as one list, in running order.
import fields
import ../../share/show { ActNumber, Show, Timing }

// The fields are those that a table sorts, searches and filters by. A moment's level is 0.
pub data CueRow {
  key id: Text,
  what: Text,
  act: Text,
  start: Int,  // It's only for putting cues in order, act by act.
  timing: Timing,
  kind: Text,
  level: Int,
}

pub CueRow is fields.Fields

fn row(id: Str, what: Str, act: ActNumber, timing: Timing, kind: Str, level: Int) -> CueRow {
  // No act runs for a day.
  CueRow { id, what, act: "Act {act}", start: act * 86_400 + timing.earliest, timing, kind, level }
}

pub fn in_running_order(show: Show) -> List<CueRow> {
  moments = show.landmarks.map(it => row(it.id, it.what, it.act, it.timing, "Visible moment", 0))
  effects = show.effects.map(
    it => row(it.id, it.what, it.act, it.timing, it.kind.label, it.intensity.level)
  )
  (moments + effects).sorted_by(it => (it.start, it.timing.latest))
}
