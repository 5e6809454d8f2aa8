// The shows that the theater's staff are working on.
import server/backend { Tx, User }
import ../share/show { Details, Show }
import ./access
import ./state { State }

pub data ListedShow { key id: Text, details: Details }

// Gives the newest shows first.
export query list(user: User, db: State) -> List<ListedShow> {
  access.all_shows(db, user)
    .reversed()
    .map(((id, show)) => ListedShow { id, details: show.details })
}

export mutation add(user: User, edit db: State, edit tx: Tx, details: Details) -> Text {
  access.permit(user, :edit_cues)
  id = tx.new_id()
  db.shows.insert(id, Show { details })
  id
}
