// The shows that the theater's staff are working on.
import calls { Edit }
import server/backend { Tx, User }
import ../share/show { Details, Show }
import ./access
import ./state { State }

pub data ListedShow { key id: Text, details: Details }

// Gives the newest shows first.
export query list(user: User, db: State) -> List<ListedShow> {
  access.all_shows(db, user)
    .reversed()
    .map(((id, show)) => ListedShow { id, details: show.details })
}

export mutation add(user: User, edit db: State, edit tx: Tx, details: Details) -> Text {
  access.permit(user, :edit_cues)
  id = tx.new_id()
  db.shows.insert(id, Show { details })
  id
}

export query one(user: User, db: State, id: Text) -> Show {
  access.show(db, user, id, :go_backstage)
}

export mutation change_details(
  user: User,
  edit db: State,
  id: Text,
  change: Edit<Details>,
) -> Details {
  var show = access.show(db, user, id, :edit_cues)
  show.details = change.over(show.details)
  if not show.has_cues_in_running_time() {
    fail calls.invalid(
      "Some cues come later than that. Move or remove them first.",
      field: "minutes",
    )
  }

  db.shows.put(id, show)
  show.details
}
