// The shows that the theater's staff are working on.
import calls { Edit, Seen }
import server/backend { Tx, User }
import ../share/show { Details, Show }
import ./access
import ./edits
import ./publishing { Status }
import ./sample
import ./state { State }

pub data ListedShow {
  key id: Text,
  details: Details,
  effect_count: Int,
  landmark_count: Int,
  status: Status,
}

// Gives the newest shows first.
export query list(user: User, db: State) -> List<ListedShow> {
  claim succeeds == access.works_backstage(user)

  access.all_shows(db, user).reversed().map(((id, show)) => ListedShow {
    id,
    details: show.details,
    effect_count: show.effects.size,
    landmark_count: show.landmarks.size,
    status: publishing.status_of(show, db.guides.get(id)),
  })
}

export mutation add(user: User, edit db: State, edit tx: Tx, details: Details) -> Text {
  access.permit(user, :edit_cues)
  id = tx.new_id()
  db.shows.insert(id, Show { details })
  id
}

export mutation add_sample(user: User, edit db: State, edit tx: Tx) {
  access.permit(user, :edit_cues)
  db.shows.insert(tx.new_id(), sample.lighthouse)
}

export mutation change_details(
  user: User,
  edit db: State,
  id: Text,
  change: Edit<Details>,
) -> Details {
  // A stage manager can add, resize or remove acts just when that leaves every cue in its act.
  claim succeeds
    == (access.keeps_cues(user)
      and (old db).shows.row(id) is some(was)
      and edits.made_of(change, was.details) is some(details)
      and Show { ..was, details }.has_cues_in_their_acts())

  // They're saved only over the details that their editor saw, and no cue changes.
  claim if succeeds {
    edits.touches_only(old db, db, id, :details)
      and (old db).shows.row(id) is some(was)
      and edits.made_of(change, was.details) == result
      and db.shows.row(id)?.details == result
  }

  var show = access.show(db, user, id, :edit_cues)
  show.details = change.over(show.details)
  if show.overfull_act() is some(act) {
    if act > show.details.act_count() {
      fail calls.invalid("Act {act} still has cues. Move or remove them first.")
    }

    field: Text = if act == 1 { "minutes" } else { "later_acts[{act - 2}].minutes" }
    fail calls.invalid("Some cues come later than that. Move or remove them first.", field: field)
  }

  db.shows.put(id, show)
  show.details
}

// allow(mass-assignment): The show that's sent is only compared.
export mutation delete(user: User, edit db: State, id: Text, seen: Seen<Show>) {
  // No cue is deleted that its deleter hadn't seen.
  claim db.shows.differs_only_at((old db).shows, id)
  claim if succeeds {
    (old db).shows.row(id) == seen.value and db.shows.row(id) is none
  }

  seen.check_unchanged(access.show(db, user, id, :edit_cues))
  if db.guides.has(id) {
    fail calls.invalid(
      "Families are using this show's guide. A coordinator has to withdraw it first."
    )
  }

  db.shows.remove(id)
}
