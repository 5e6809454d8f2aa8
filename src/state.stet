// What the server saves, and the rules that it follows. Rows are held in memory, and each change is
// synced to a log on disk before the reply is sent.
import server/members
import server/private_rows { Private }
import server/saved_state
import server/store
import ../share/child { Child }
import ../share/roles { Role }
import ../share/show { Paragraph, Show }

// A form shows the message that follows each `where`.
pub type UserName = Text
  where not it.is_blank() and it.char_count() <= 100, "Enter a name of up to 100 characters."

// `show` is a copy, as it stood when it was published, so later edits don't reach families unread.
pub data Guide { show: Show, note: Paragraph, published_at: Moment, publisher_id: Text }

// A family sees and sets all of `child`, so anything that's only for the server goes beside it.
pub data SavedChild { child: Child }

// A hash of one edition's cues, note and number of acts. It can outlive the edition, without
// keeping its words.
pub data Fingerprint { digest: [u8; 32] }

// The edition of each guide that an account last read. It's one row, since a row's key isn't
// private.
pub data Readings { by_show: Map<Text, Fingerprint> = Map() }

pub type State {
  pub names: store.Table<Text, UserName> = store.Table(),  // by user id
  pub shows: store.Table<Text, Show> = store.Table(),      // by id
  pub guides: store.Table<Text, Guide> = store.Table(),    // by their show's id

  // By their family's user id, and then their own.
  pub children: store.Table<(Text, Text), Private<SavedChild>> = store.Table(),
  pub readings: store.Table<Text, Private<Readings>> = store.Table(),  // by user id
}

pub State is store.Tables

pub const database = saved_state.Database<State>.new()

// Users sign in with an email address that they've shown is theirs. Their session is in a cookie.
pub const store_options: saved_state.Options = saved_state.Options {
  members: members.Options {
    token_transport: :cookie,
    names: :confirmed_emails,
    // This lets one admin remove another who has left.
    top_role: Role.admin.rank,
  },
}

pub State is saved_state.Stored {
  keeps_members = true
  keeps_jobs = true
  staff_role = Role.admin.rank  // The lowest rank for an export that takes `Staff`.

  // This runs after every change, whichever mutation, job or sign-up made it. If a rule is broken,
  // nothing is saved. Each is also proved for every mutation.
  fn rules(before: State, after: State, edit tx: saved_state.Tx) {
    State { names, shows, guides, children, readings } = after
    role = roles.with_rank(tx.role)

    may_set_names = tx.role >= Role.admin.rank
      or names.all_changes(before.names, (member_id, _, _) => member_id == tx.user_id)
    kept_may_set_names = tx.keeps_rule("only an admin can set someone else's name", may_set_names)
    proved require kept_may_set_names

    may_edit_cues = shows.all_changes(before.shows, (_, _, _) => role is :stage_manager | :admin)
    kept_may_edit_cues = tx.keeps_rule("only a stage manager changes a show", may_edit_cues)
    proved require kept_may_edit_cues

    may_publish = guides.all_changes(before.guides, (_, _, _) => role is :coordinator | :admin)
    kept_may_publish =
      tx.keeps_rule("only an access coordinator publishes or withdraws a guide", may_publish)
    proved require kept_may_publish

    is_true_copy = guides.all_changes(before.guides, (id, _, guide) => {
      guide is none or guide?.show == shows.get(id)
    })

    kept_is_true_copy =
      tx.keeps_rule("a guide is published from the cue sheet as it stands", is_true_copy)
    proved require kept_is_true_copy

    only_own_children = children.all_changes(before.children, ((family_id, _), _, child) => {
      family_id == tx.user_id and (child?.owner else family_id) == family_id
    })

    kept_only_own_children =
      tx.keeps_rule("only their own family changes a child's limits", only_own_children)
    proved require kept_only_own_children

    only_own_readings = readings.all_changes(before.readings, (account_id, _, row) => {
      account_id == tx.user_id and (row?.owner else account_id) == account_id
    })

    kept_only_own_readings =
      tx.keeps_rule("only an account itself changes what it has read", only_own_readings)
    proved require kept_only_own_readings
  }

  // These are true of every row, and a release tests them on the rows that it starts with.
  fn invariants(before: State, after: State, edit checks: saved_state.Checks) {
    // At a start every row counts as new, so there's never an old one that doesn't fit.
    cues_fit = after.shows.all_changes(before.shows, (_, was, show) => {
      show?.has_cues_in_their_acts() != false or was?.has_cues_in_their_acts() == false
    })

    kept_cues_fit = checks.keeps_rule("every cue is within its act", cues_fit)
    proved require kept_cues_fit

    // A guide with no show could never be marked as out of date.
    has_its_show = after.guides.all_changes(before.guides, (id, _, guide) => {
      guide is none or after.shows.has(id)
    })

    leaves_no_guide = after.shows.all_changes(before.shows, (id, _, show) => {
      show is not none or not after.guides.has(id)
    })

    kept_guides_have_shows =
      checks.keeps_rule("a published guide's show exists", has_its_show and leaves_no_guide)
    proved require kept_guides_have_shows
  }
}
