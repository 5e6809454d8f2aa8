// Short ways to write a show in a test. Times are in seconds, and a cue's words are also its id.
import ./ratings { Intensity, Kind }
import ./show { Details, Effect, Landmark, LaterAct, Show, Timing }

pub fn landmark(what: Str, earliest: Int, latest: Int) -> Landmark {
  Landmark { id: what, what, timing: Timing { earliest, latest } }
}

pub fn effect(
  what: Str,
  earliest: Int,
  latest: Int,
  kind: Kind = :bang,
  intensity: Intensity = :strong,
  length: Int = 1,
) -> Effect {
  Effect { id: what, what, timing: Timing { earliest, latest }, length, kind, intensity }
}

// It runs for ten minutes.
pub fn show_of(landmarks: List<Landmark>, effects: List<Effect>) -> Show {
  Show { details: Details { title: "A sketch", synopsis: "", minutes: 10 }, landmarks, effects }
}

// Generated times are whole tens of seconds, so that ties and exact fits are common.
pub type Tens = Int where 0 <= it <= 60

pub data CueSketch { start: Tens, spread: Tens, length: Tens, rating: (Kind, Intensity)? }

pub fn sketched(cues: [CueSketch]) -> Show {
  var show = show_of([], [])
  for i, cue in cues {
    earliest = cue.start * 10
    latest = min(earliest + cue.spread % 7 * 10, 600)
    match cue.rating {
      some((kind, intensity)) => show.effects.push(
        effect("{i}", earliest, latest, kind, intensity, cue.length % 9 * 10 + 10)
      )
      none => show.landmarks.push(landmark("{i}", earliest, latest))
    }
  }

  show
}

// Few generated effects are total blackouts, so this adds some that are.
pub fn darkened(take show: Show, blackouts: [CueSketch]) -> Show {
  for i, cue in blackouts {
    earliest = cue.start * 10
    latest = min(earliest + cue.spread % 4 * 10, 600)
    show.effects.push(
      effect("dark {i}", earliest, latest, :darkness, :intense, cue.length * 10 + 10)
    )
  }

  show
}

// Makes each of these sketches an act of one show, with a minute's interval between them.
pub fn in_acts(acts: [Show]) -> Show {
  var show = show_of([], [])
  for i, part in acts {
    act = i + 1
    if act > 1 {
      show.details.later_acts += [LaterAct { interval: 1, minutes: 10 }]
    }

    show.landmarks += part.landmarks.map(it => Landmark { ..it, id: "{act}.{it.id}", act })
    show.effects += part.effects.map(it => Effect { ..it, id: "{act}.{it.id}", act })
  }

  show
}
