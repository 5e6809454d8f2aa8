// A show, as its stage manager records it. A form shows the message that follows each `where`.
import json { Json }
import ./ratings { Intensity, Kind }
import ./show_time { Seconds }

pub type Title = Text
  where not it.is_blank() and it.char_count() <= 100, "Enter a title of up to 100 characters."

pub type Paragraph = Text where it.char_count() <= 1_000, "Keep this to 1,000 characters."

pub type RunningMinutes = Int where 1 <= it <= 360, "Enter a running time of 1 to 360 minutes."

pub data Details { title: Title, synopsis: Paragraph, minutes: RunningMinutes }

pub type Description = Text
  where not it.is_blank() and it.char_count() <= 140, "Describe it in up to 140 characters."

pub type Length = Int where 1 <= it <= 3_600, "Enter a length of 1 to 3,600 seconds."

// The earliest and the latest that a cue has been known to start.
pub data Timing { earliest: Seconds, latest: Seconds } where earliest <= latest

// Something harmless that the audience will see, which the screens call a visible moment.
pub data Landmark { key id: Text, what: Description, timing: Timing }

// Something that may startle a child. It goes on for `length` seconds.
pub data Effect {
  key id: Text,
  what: Description,
  timing: Timing,
  length: Length,
  kind: Kind,
  intensity: Intensity,
}

// The cues are in the order that they were added.
pub data Show { details: Details, landmarks: List<Landmark> = [], effects: List<Effect> = [] }

// The staff are sent all of it.
pub Show is Json

pub fn Details.running_time(self) -> Seconds { @minutes * 60 }

pub fn Timing.includes(self, at: Seconds) -> Bool { @earliest <= at <= @latest }

pub fn Timing.is_within(self, other: Timing) -> Bool {
  other.earliest <= @earliest and @latest <= other.latest
}

// The time by which the effect is sure to have finished.
pub fn Effect.over_by(self) -> Int { @timing.latest + @length }

pub fn Show.has_cues_in_running_time(self) -> Bool {
  // The store's rule and the mutations both call this, so the claim pins it down by itself.
  claim result
    == ((every it in @landmarks { it.timing.latest <= @details.minutes * 60 })
      and (every it in @effects { it.timing.latest <= @details.minutes * 60 }))

  end = @details.running_time()
  @landmarks.all(it => it.timing.latest <= end) and @effects.all(it => it.timing.latest <= end)
}
