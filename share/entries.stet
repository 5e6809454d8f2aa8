// Cues as a stage manager types them.
import ./ratings { Intensity, Kind }
import ./show { Description, Effect, Landmark, Length }
import ./show_time { ShowTime }

pub data LandmarkEntry { what: Description, earliest: ShowTime, latest: ShowTime }

pub data EffectEntry {
  what: Description,
  earliest: ShowTime,
  latest: ShowTime,
  length: Length,
  kind: Kind,
  intensity: Intensity,
}

pub fn LandmarkEntry.new(landmark: Landmark) -> LandmarkEntry {
  LandmarkEntry {
    what: landmark.what,
    earliest: ShowTime { seconds: landmark.timing.earliest },
    latest: ShowTime { seconds: landmark.timing.latest },
  }
}

pub fn EffectEntry.new(effect: Effect) -> EffectEntry {
  EffectEntry {
    what: effect.what,
    earliest: ShowTime { seconds: effect.timing.earliest },
    latest: ShowTime { seconds: effect.timing.latest },
    length: effect.length,
    kind: effect.kind,
    intensity: effect.intensity,
  }
}
