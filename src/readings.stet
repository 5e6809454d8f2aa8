// Which edition of each guide an account has read. Nobody else can see or change that.
import json { Json }
import sha256
import server/backend { User }
import server/private_rows { Private }
import ../share/show { Effect, Landmark, Paragraph }
import ./access
import ./state { Fingerprint, Guide, Readings, State }

// All that tells one edition from another.
data Contents { landmarks: List<Landmark>, effects: List<Effect>, note: Paragraph, acts: Int = 1 }

// So a guide of one act has the fingerprint that families saved before there were acts.
Contents is Json { omits_defaults = true }

pub fn fingerprint(guide: Guide) -> Fingerprint {
  contents = Contents {
    landmarks: guide.show.landmarks,
    effects: guide.show.effects,
    note: guide.note,
    acts: guide.show.details.act_count(),
  }

  Fingerprint { digest: sha256.sha256(json.encode(contents)) }
}

// How a published guide compares with what an account last read of it.
pub type Reading = unopened | same | updated

pub fn compare(last_read: Fingerprint?, guide: Guide) -> Reading {
  claim (result is :unopened) == (last_read is none)
  claim (result is :same) == (last_read == fingerprint(guide))

  read = last_read else return :unopened
  if read == fingerprint(guide) { :same } else { :updated }
}

// The page calls this when it shows a guide that the account has never opened.
export mutation open(user: User, edit db: State, show_id: Text, shown: Fingerprint) {
  run in background

  // Only the first opening counts, so this never clears a notice.
  claim succeeds
  claim db.readings.differs_only_at((old db).readings, user.id)
  claim every id: Text {
    was = access.saved_reading(old db, user.id, id)
    is_first = id == show_id and was is none and db.shows.row(id) is not none
    access.saved_reading(db, user.id, id) == if is_first { some(shown) } else { was }
  }

  if not access.readings(db, user).by_show.has(show_id) { save(edit db, user, show_id, shown) }
}

// "I've read it".
export mutation confirm(user: User, edit db: State, show_id: Text, shown: Fingerprint) {
  // It counts for the edition that was on the screen, whatever has been published since.
  claim succeeds
  claim db.readings.differs_only_at((old db).readings, user.id)
  claim every id: Text {
    is_pressed = id == show_id and db.shows.row(id) is not none
    access.saved_reading(db, user.id, id)
      == if is_pressed { some(shown) } else { access.saved_reading(old db, user.id, id) }
  }

  save(edit db, user, show_id, shown)
}

// The guide may have just been withdrawn, so it's enough that its show exists. Any other id is
// ignored, since a refusal would tell a family which unpublished shows there are.
fn save(edit db: State, user: User, show_id: Text, shown: Fingerprint) {
  if not access.show_exists(db, show_id) { return }
  var readings = access.readings(db, user)
  readings.by_show[show_id] = shown
  db.readings.put(user.id, Private(user.id, readings))
}
