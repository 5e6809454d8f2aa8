// The theater that most scenes are set in. Sam is its stage manager, Cleo is its access
// coordinator, and The Storm runs for 30 minutes:
//
//      0:20 to  0:30  effect  The house lights go out   darkness, strong, 15 s
//      4:00 to  5:00  moment  The keeper lights a lamp
//      6:00 to  7:00  effect  A door slams              bang, moderate, 2 s
//     12:00 to 13:00  moment  The keeper puts on a coat
//     14:00 to 14:40  moment  The cat hides
//     15:00 to 16:00  effect  Thunder                   bang, intense, 10 s
//     15:30 to 16:30  effect  Lightning                 flash, strong, 20 s
import calls { Edit, Seen }
import server/scenarios { TestClient }
import ../share/entries { EffectEntry, LandmarkEntry }
import ../share/ratings { Intensity, Kind }
import ../share/show { Details, Effect, Landmark, Show }
import ../share/show_time { ShowTime }
import ./cues
import ./people { invited }
import ./publishing { Review }
import ./shows

pub const storm = Details { title: "The Storm", synopsis: "A night at sea.", minutes: 30 }

pub data Theater { sam: TestClient, cleo: TestClient, show_id: Text }

pub fn at(time: Str) -> ShowTime { ShowTime.read(time) else panic("that isn't a time") }

pub fn moment(what: Str, earliest: Str, latest: Str, act: Int = 1) -> LandmarkEntry {
  LandmarkEntry { what, act, earliest: at(earliest), latest: at(latest) }
}

pub fn effect(
  what: Str,
  earliest: Str,
  latest: Str,
  kind: Kind = :bang,
  intensity: Intensity = :strong,
  length: Int = 1,
  act: Int = 1,
) -> EffectEntry {
  EffectEntry { what, act, earliest: at(earliest), latest: at(latest), length, kind, intensity }
}

pub fn Theater.new() -> Theater {
  Theater.run_by(invited("sam", :stage_manager).0, invited("cleo", :coordinator).0)
}

// The cues are added out of order, as they would be over several rehearsals.
pub fn Theater.run_by(sam: TestClient, cleo: TestClient) -> Theater {
  theater = Theater { sam, cleo, show_id: sam.send(Server.shows.add(storm)) }
  theater.add_moment(moment("The cat hides", "14:00", "14:40"))
  theater.add_moment(moment("The keeper lights a lamp", "4:00", "5:00"))
  theater.add_moment(moment("The keeper puts on a coat", "12:00", "13:00"))
  theater.add_effect(effect("Lightning", "15:30", "16:30", :flash, :strong, 20))
  theater.add_effect(effect("Thunder", "15:00", "16:00", :bang, :intense, 10))
  theater.add_effect(effect("The house lights go out", "0:20", "0:30", :darkness, :strong, 15))
  theater.add_effect(effect("A door slams", "6:00", "7:00", :bang, :moderate, 2))
  theater
}

pub fn Theater.show(self) -> Show { copy @review().proposal.show }

pub fn Theater.effect(self, what: Str) -> Effect {
  @show().effects.first_where(it => it.what == what) else panic("there's no such effect")
}

pub fn Theater.landmark(self, what: Str) -> Landmark {
  @show().landmarks.first_where(it => it.what == what) else panic("there's no such moment")
}

pub fn Theater.add_moment(self, entry: LandmarkEntry) {
  @sam.send(Server.cues.add_landmark(@show_id, entry))
}

pub fn Theater.add_effect(self, entry: EffectEntry) {
  @sam.send(Server.cues.add_effect(@show_id, entry))
}

pub fn Theater.change_effect(self, what: Str, change: fn(edit EffectEntry)) {
  saved = @effect(what)
  var entry = EffectEntry(saved)
  change(edit entry)
  _ = @sam.send(Server.cues.change_effect(@show_id, saved.id, Edit.of(EffectEntry(saved), entry)))
}

pub fn Theater.change_moment(self, what: Str, change: fn(edit LandmarkEntry)) {
  saved = @landmark(what)
  var entry = LandmarkEntry(saved)
  change(edit entry)
  edited = Edit.of(LandmarkEntry(saved), entry)
  _ = @sam.send(Server.cues.change_landmark(@show_id, saved.id, edited))
}

pub fn Theater.change_details(self, change: fn(edit Details)) {
  saved = @show().details
  var details = copy saved
  change(edit details)
  _ = @sam.send(Server.shows.change_details(@show_id, Edit.of(saved, details)))
}

pub fn Theater.review(self) -> Review { @cleo.send(Server.publishing.review(@show_id)) }

pub fn Theater.publish(self, note: Str = "") {
  @cleo.send(Server.publishing.publish(Seen.of(@review().proposal), note))
}

pub fn Theater.withdraw(self) {
  edition = @review().proposal.edition else panic("it isn't published")
  @cleo.send(Server.publishing.withdraw(@show_id, Seen.of(edition)))
}
