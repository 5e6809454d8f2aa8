// Proves that the queries which a family uses don't give away a secret. Nothing calls this code.
// Each proof asks for a reply, changes the secret, and asks again.
import server/backend { User }
import server/private_rows { Private }
import ../share/child { Child, Whose }
import ../share/show { Show }
import ./access
import ./children { OwnChild }
import ./guides { Caution, FamilyGuide, ListedGuide }
import ./state { Readings, SavedChild, State }

// Add a case for each new query that reads a private row, or that shows a family anything of a
// show.
pub type Query =
  | my_children
  | child(id: Text)
  | shows
  | guide_if_published(show_id: Text, whose: Whose?)
  | one_guide(show_id: Text, whose: Whose?)

type Reply =
  | my_children(List<OwnChild>)
  | child(OwnChild)
  | shows(List<ListedGuide>)
  | guide(FamilyGuide)
  | no_guide

fn reply_to(query: Query, user: User, db: State) -> Reply {
  match query {
    :my_children => :my_children(children.mine(user, db))
    :child(id) => :child(children.one(user, db, id))
    :shows => :shows(guides.list(user, db))
    :guide_if_published(show_id, whose) => match guides.if_published(user, db, show_id, whose) {
      some(guide) => :guide(guide)
      none => :no_guide
    }
    :one_guide(show_id, whose) => :guide(guides.one(user, db, show_id, whose))
  }
}

// A refusal could give a secret away too.
type Outcome<T, E> = replied(T) | refused(E)

fn outcome<T, E>(ask: fn() -> T fails E) -> Outcome<T, E> {
  :replied(ask() catch refusal { return :refused(refusal) })
}

// The prover can't tell by itself that a walk finds the same rows in a table that has changed.
proof fn lists_agree(
  before: State,
  after: State,
  family_id: Str,
  a: [(Text, Child)],
  b: [(Text, Child)],
) {
  require every id: Text {
    identical(before.children.row((family_id, id)), after.children.row((family_id, id)))
  }

  require access.lists_family(before, family_id, a), access.lists_family(after, family_id, b)
  claim identical(a, b)

  // Both lists have the same children, and both are in the order of their ids.
  same_members_sorted(a, b, (x, y) => x.0 < y.0)
}

// Adding, changing or removing another family's child makes no difference, even to an admin.
pub fn hides_other_children(
  edit db: State,
  user: User,
  query: Query,
  family_id: Text,
  id: Text,
  row: Private<SavedChild>?,
) -> ProofOnly<Bool> fails nothing {
  claim result

  if family_id == user.id { return proof_only(true) }

  // This only fails if a row is filed under the wrong family, which `State.rules` prevents.
  own = access.children(db, user) catch _ { return proof_only(true) }
  spec earlier = db
  before = outcome(() => reply_to(query, user, db))
  if row is some(saved) {
    db.children.put((family_id, id), saved)
  } else {
    db.children.remove((family_id, id))
  }

  own_after = access.children(db, user) catch _ { return proof_only(false) }
  proof lists_agree(earlier, db, user.id, own, own_after)
  after = outcome(() => reply_to(query, user, db))
  proof_only(identical(before, after))
}

// Nor does what another account has read.
pub fn hides_other_readings(
  edit db: State,
  user: User,
  query: Query,
  account_id: Text,
  row: Private<Readings>?,
) -> ProofOnly<Bool> fails nothing {
  claim result

  if account_id == user.id { return proof_only(true) }
  before = outcome(() => reply_to(query, user, db))
  if row is some(saved) {
    db.readings.put(account_id, saved)
  } else {
    db.readings.remove(account_id)
  }

  after = outcome(() => reply_to(query, user, db))
  proof_only(identical(before, after))
}

// What's in a show that has no guide makes no difference.
pub fn hides_unpublished_shows(
  edit db: State,
  user: User,
  query: Query,
  id: Text,
  other: Show,
) -> ProofOnly<Bool> fails nothing {
  claim result

  if db.guides.has(id) { return proof_only(true) }
  before = outcome(() => reply_to(query, user, db))
  db.shows.put(id, other)
  after = outcome(() => reply_to(query, user, db))
  proof_only(identical(before, after))
}

// However a published show's cue sheet is changed, a family learns only whether its guide is out of
// date, what sorts of change were made, and one count. None of those can hold a cue's words.
pub fn hides_unpublished_cues(
  edit db: State,
  user: User,
  query: Query,
  id: Text,
  other: Show,
) -> ProofOnly<Bool> fails nothing {
  claim result

  before = outcome(() => without_marks(reply_to(query, user, db)))
  db.shows.put(id, other)
  after = outcome(() => without_marks(reply_to(query, user, db)))
  proof_only(identical(before, after))
}

// This blanks each field by name, so one that's added to a Caution is still compared.
fn without_marks(reply: Reply) -> Reply {
  match reply {
    :shows(listed) => :shows(listed.map(it => ListedGuide { ..it, is_out_of_date: false }))
    :guide(guide) => {
      caution = guide.caution else Caution { reasons: [], surprises_above_limits: 0 }
      :guide(FamilyGuide {
        ..guide,
        caution: Caution { ..caution, reasons: [], surprises_above_limits: 0 },
      })
    }
    else => reply
  }
}
