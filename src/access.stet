// Who may see and do what. Queries and mutations get their rows from these functions, and don't
// test the user themselves.
import calls
import server/backend { User }
import ../share/roles { Role }
import ../share/show { Show }
import ./state { State }

pub type Action = go_backstage | edit_cues | publish | manage_people

// The first row that matches wins.
pub table may(role: Role, action: Action) -> Bool {
  :admin         | _                           => true
  :stage_manager | :go_backstage or :edit_cues => true
  :coordinator   | :go_backstage or :publish   => true
  _              | _                           => false
}

table refusal(action: Action) -> Str {
  :go_backstage  => "Only the theater's staff can go backstage."
  :edit_cues     => "Only a stage manager can change a show or its cues."
  :publish       => "Only an access coordinator can publish or withdraw a guide."
  :manage_people => "Only an admin can manage accounts."
}

// The page goes by this, so it offers only what the server would allow.
pub fn allowed(user: User) -> List<Action> {
  Action.all.filter(action => may(roles.with_rank(user.role), action))
}

pub fn permit(user: User, action: Action) {
  if not may(roles.with_rank(user.role), action) { fail calls.forbidden(refusal(action)) }
}

// ## Shows

// Every show as it's now recorded, by id, whether or not it's published.
pub fn all_shows(db: State, user: User) -> List<(Text, Show)> {
  permit(user, :go_backstage)
  db.shows.all().to_list()
}

pub fn show(db: State, user: User, id: Str, action: Action) -> Show {
  permit(user, action)
  db.shows.get(id) else fail calls.not_found("That show has been deleted.")
}
