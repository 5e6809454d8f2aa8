// A show's moments and effects as one list, in running order.
import fields
import ../../share/show { Show, Timing }

// The fields are those that a table sorts, searches and filters by. A moment's level is 0.
pub data CueRow { key id: Text, what: Text, timing: Timing, kind: Text, level: Int }

pub CueRow is fields.Fields

pub fn in_running_order(show: Show) -> List<CueRow> {
  moments = show.landmarks.map(it => CueRow {
    id: it.id,
    what: it.what,
    timing: it.timing,
    kind: "Visible moment",
    level: 0,
  })

  effects = show.effects.map(it => CueRow {
    id: it.id,
    what: it.what,
    timing: it.timing,
    kind: it.kind.label,
    level: it.intensity.level,
  })

  (moments + effects).sorted_by(row => (row.timing.earliest, row.timing.latest))
}
