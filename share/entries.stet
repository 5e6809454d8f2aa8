// Cues as a stage manager types them.
import ./ratings { Intensity, Kind }
import ./show { ActNumber, Description, Effect, Landmark, Length }
import ./show_time { ShowTime }

pub data LandmarkEntry { what: Description, act: ActNumber, earliest: ShowTime, latest: ShowTime }

pub data EffectEntry {
  what: Description,
  act: ActNumber,
  earliest: ShowTime,
  latest: ShowTime,
  length: Length,
  kind: Kind,
  intensity: Intensity,
}

pub spec fn LandmarkEntry.describes(self, landmark: Landmark) -> Bool {
  landmark.what == @what
    and landmark.act == @act
    and landmark.timing.earliest == @earliest.seconds
    and landmark.timing.latest == @latest.seconds
}

pub spec fn EffectEntry.describes(self, effect: Effect) -> Bool {
  effect.what == @what
    and effect.act == @act
    and effect.timing.earliest == @earliest.seconds
    and effect.timing.latest == @latest.seconds
    and effect.length == @length
    and effect.kind == @kind
    and effect.intensity == @intensity
}

pub fn LandmarkEntry.new(landmark: Landmark) -> LandmarkEntry {
  claim result.describes(landmark)

  LandmarkEntry {
    what: landmark.what,
    act: landmark.act,
    earliest: ShowTime { seconds: landmark.timing.earliest },
    latest: ShowTime { seconds: landmark.timing.latest },
  }
}

pub fn EffectEntry.new(effect: Effect) -> EffectEntry {
  claim result.describes(effect)

  EffectEntry {
    what: effect.what,
    act: effect.act,
    earliest: ShowTime { seconds: effect.timing.earliest },
    latest: ShowTime { seconds: effect.timing.latest },
    length: effect.length,
    kind: effect.kind,
    intensity: effect.intensity,
  }
}
