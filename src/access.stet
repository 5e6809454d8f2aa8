// Who may see and do what. Queries and mutations get their rows from these functions, and don't
// test the user themselves.
import calls
import server/backend { User }
import server/private_rows { Private }
import server/store
import ../share/child { Child }
import ../share/roles { Role }
import ../share/show { Show }
import ./state { Fingerprint, Guide, Readings, State }

pub type Action = go_backstage | edit_cues | publish | manage_people

// The first row that matches wins.
pub table may(role: Role, action: Action) -> Bool {
  :admin         | _                           => true
  :stage_manager | :go_backstage or :edit_cues => true
  :coordinator   | :go_backstage or :publish   => true
  _              | _                           => false
}

// Claims go by these, which don't depend on the table above or on `roles.with_rank`.
pub spec fn keeps_cues(user: User) -> Bool {
  user.role == Role.stage_manager.rank or user.role == Role.admin.rank
}

pub spec fn publishes(user: User) -> Bool {
  user.role == Role.coordinator.rank or user.role == Role.admin.rank
}

pub spec fn works_backstage(user: User) -> Bool { keeps_cues(user) or publishes(user) }

table refusal(action: Action) -> Str {
  :go_backstage  => "Only the theater's staff can go backstage."
  :edit_cues     => "Only a stage manager can change a show or its cues."
  :publish       => "Only an access coordinator can publish or withdraw a guide."
  :manage_people => "Only an admin can manage accounts."
}

// The page goes by this, so it offers only what the server would allow.
pub fn allowed(user: User) -> List<Action> {
  Action.all.filter(action => may(roles.with_rank(user.role), action))
}

pub fn permit(user: User, action: Action) {
  if not may(roles.with_rank(user.role), action) { fail calls.forbidden(refusal(action)) }
}

// ## Shows

// Every show as it's now recorded, by id, whether or not it's published.
pub fn all_shows(db: State, user: User) -> List<(Text, Show)> {
  permit(user, :go_backstage)
  db.shows.all().to_list()
}

pub fn show(db: State, user: User, id: Str, action: Action) -> Show {
  permit(user, action)
  db.shows.get(id) else fail calls.not_found("That show has been deleted.")
}

pub fn show_exists(db: State, id: Str) -> Bool { db.shows.has(id) }

// ## Guides
// Everyone who is signed in may read these.

pub fn all_guides(db: State) -> List<(Text, Guide)> { db.guides.all().to_list() }

pub fn is_published(db: State, show_id: Str) -> Bool { db.guides.has(show_id) }

pub fn guide(db: State, show_id: Str) -> Guide {
  db.guides.get(show_id) else fail calls.not_found("There's no published guide for that show.")
}

// The cue sheet as it now stands, to compare with its guide. A family mustn't be sent its words.
pub fn show_behind(shows: store.Table<Text, Show>, guide_id: Str) -> Show {
  shows.get(guide_id) else panic("a published guide's show exists")
}

// ## Private rows

// This is the only way to look inside one. It returns none if that's another account's.
pub fn own<T>(user: User, stored: Private<T>) -> read T? {
  from stored

  claim if result is not none { stored.owner == user.id }

  stored.read(private_rows.read_as(user.id))
}

// ## Readings

// The edition that an account last read of a show's guide. Only claims can use this.
pub spec fn saved_reading(db: State, account_id: Str, show_id: Str) -> Fingerprint? {
  stored = try db.readings.row(account_id)
  stored.read(private_rows.read_as(account_id))?.by_show.get(show_id)
}

pub fn readings(db: State, user: User) -> Readings {
  stored = db.readings.get(user.id) else return Readings {}
  own(user, stored) else panic("an account's readings are filed under its own id")
}

// ## Children

// What a family has saved under an id. Only claims can use this, and it's never built.
pub spec fn saved_child(db: State, family_id: Str, id: Str) -> Child? {
  stored = try db.children.row((family_id, id))
  stored.read(private_rows.read_as(family_id))?.child
}

// Whether the rows under a family's id are all its own. `State.rules` lets no other be saved there.
pub spec fn owns_its_rows(db: State, family_id: Str) -> Bool {
  every id: Text {
    if db.children.row((family_id, id)) is some(stored) { stored.owner == family_id }
  }
}

pub fn child(db: State, user: User, id: Str) -> Child {
  if db.children.get((user.id, id)) is some(stored) and own(user, stored) is some(found) {
    return found.child
  }

  fail calls.not_found("That child isn't saved in your account.")
}

// Whether these are all of a family's children, in the order of their ids.
pub spec fn lists_family(db: State, family_id: Str, listed: [(Text, Child)]) -> Bool {
  (every it in listed { saved_child(db, family_id, it.0) == it.1 })
    and (every id: Text {
      if db.children.row((family_id, id)) is not none {
        any it in listed { it.0 == id }
      }
    })
    and every i in 0..listed.size {
      every j in i + 1..listed.size { listed[i].0 < listed[j].0 }
    }
}

// The user's own children, by id.
pub fn children(db: State, user: User) -> List<(Text, Child)> {
  claim succeeds == owns_its_rows(db, user.id)
  claim if succeeds { lists_family(db, user.id, result) }

  db.children.all().under(user.id).keys().map(((_, id)) => (id, child(db, user, id)))
}
