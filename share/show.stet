// A show, as its stage manager records it. A form shows the message that follows each `where`.
import json { Json }
import ./ratings { Intensity, Kind }
import ./show_time { Seconds }

pub type Title = Text
  where not it.is_blank() and it.char_count() <= 100, "Enter a title of up to 100 characters."

pub type Paragraph = Text where it.char_count() <= 1_000, "Keep this to 1,000 characters."

pub type RunningMinutes = Int where 1 <= it <= 360, "Enter a running time of 1 to 360 minutes."

pub type IntervalMinutes = Int where 1 <= it <= 60, "Enter an interval of 1 to 60 minutes."

pub const most_acts = 5

pub type ActNumber = Int where 1 <= it <= most_acts, "Choose one of the acts."

// An act after the first, and the usual length of the interval that comes before it.
pub data LaterAct { interval: IntervalMinutes, minutes: RunningMinutes }

pub type LaterActs = List<LaterAct> where it.size < most_acts, "A show can have up to 5 acts."

// `minutes` is the length of the first act, which every show has.
pub data Details {
  title: Title,
  synopsis: Paragraph,
  minutes: RunningMinutes,
  later_acts: LaterActs = [],
}

// Any one of a show's acts. The last has no interval after it.
pub data Act { key number: ActNumber, minutes: RunningMinutes, interval_after: IntervalMinutes? }

pub type Description = Text
  where not it.is_blank() and it.char_count() <= 140, "Describe it in up to 140 characters."

pub type Length = Int where 1 <= it <= 3_600, "Enter a length of 1 to 3,600 seconds."

// The earliest and the latest that a cue has been known to start, from its act's curtain-up.
pub data Timing { earliest: Seconds, latest: Seconds } where earliest <= latest

// Something harmless that the audience will see, which the screens call a visible moment.
pub data Landmark { key id: Text, what: Description, timing: Timing, act: ActNumber = 1 }

// Something that may startle a child. It goes on for `length` seconds.
pub data Effect {
  key id: Text,
  what: Description,
  timing: Timing,
  length: Length,
  kind: Kind,
  intensity: Intensity,
  act: ActNumber = 1,
}

// A cue in the first act is written as it was before there were acts, since fingerprints and the
// seat's steps are saved, and are made from this JSON.
pub Landmark is Json { omits_defaults = true }
pub Effect is Json { omits_defaults = true }

// The cues are in the order that they were added.
pub data Show { details: Details, landmarks: List<Landmark> = [], effects: List<Effect> = [] }

// The staff are sent all of it.
pub Show is Json

pub fn Details.act_count(self) -> ActNumber { @later_acts.size + 1 }

// Claims go by this, and not by the code's `Act`. It's none if there's no such act.
pub spec fn Details.minutes_of(self, number: ActNumber) -> Int? {
  if number == 1 { @minutes } else { @later_acts.get(number - 2)?.minutes }
}

pub fn Details.act(self, number: ActNumber) -> Act? {
  claim result?.minutes == @minutes_of(number)
  claim if result is some(act) {
    act.number == number and act.interval_after == @later_acts.get(number - 1)?.interval
  }

  minutes = if number == 1 { @minutes } else { try @later_acts.get(number - 2)?.minutes }
  Act { number, minutes, interval_after: @later_acts.get(number - 1)?.interval }
}

pub fn Details.acts(self) -> List<Act> {
  claim result.size == @later_acts.size + 1
  claim every i in 0..result.size { @act(i + 1) == result[i] }

  List.filled_by(@act_count(), i => @act(i + 1) else panic("the acts are numbered from 1"))
}

// The intervals aren't counted.
pub fn Details.total_minutes(self) -> Int { @minutes + @later_acts.sum(it => it.minutes) }

pub fn Act.running_time(self) -> Seconds { @minutes * 60 }

// Such an act is never named, since it's the whole show.
pub fn Act.is_the_only_one(self) -> Bool { @number == 1 and @interval_after is none }

pub fn Timing.includes(self, at: Seconds) -> Bool { @earliest <= at <= @latest }

pub fn Timing.is_within(self, other: Timing) -> Bool {
  other.earliest <= @earliest and @latest <= other.latest
}

// The time by which the effect is sure to have finished.
pub fn Effect.over_by(self) -> Int { @timing.latest + @length }

// It's taken to be over by the next act.
pub fn Effect.may_go_on_into_interval(self, act: Act) -> Bool {
  claim result == (act.interval_after is not none and @timing.latest + @length > act.minutes * 60)

  act.interval_after is not none and @over_by() > act.running_time()
}

pub fn Show.landmarks_in(self, act: ActNumber) -> List<Landmark> {
  @landmarks.filter(it => it.act == act)
}

pub fn Show.effects_in(self, act: ActNumber) -> List<Effect> {
  @effects.filter(it => it.act == act)
}

// Whether there's such an act, and it's still on at that time.
pub spec fn Details.has_time(self, act: ActNumber, at: Int) -> Bool {
  @minutes_of(act) is some(minutes) and at <= minutes * 60
}

// An act that has a cue after its end, or has cues though it isn't in the show.
pub fn Show.overfull_act(self) -> ActNumber? {
  starts = @landmarks.map(it => (it.act, it.timing.latest))
    + @effects.map(it => (it.act, it.timing.latest))
  starts.first_where(
    ((number, latest)) => latest > (@details.act(number)?.running_time() else -1)
  )?.0
}

pub fn Show.has_cues_in_their_acts(self) -> Bool {
  // The store's rule and the mutations both rest on this, so the claim pins it down by itself.
  claim result
    == ((every it in @landmarks { @details.has_time(it.act, it.timing.latest) })
      and (every it in @effects { @details.has_time(it.act, it.timing.latest) }))

  @overfull_act() is none
}
