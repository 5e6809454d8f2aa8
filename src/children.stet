// A family's own children. Nobody else can see or change them.
import calls { Edit, Seen }
import server/backend { Tx, User }
import server/private_rows { Private }
import ../share/child { Child }
import ./access
import ./edits
import ./state { SavedChild, State }

pub data OwnChild { key id: Text, child: Child }

// Anyone can join, so this keeps one account from filling the server. It's enough for a class trip.
const most_children = 40

// Gives them in the order that they were added.
export query mine(user: User, db: State) -> List<OwnChild> {
  claim if succeeds {
    access.lists_family(db, user.id, result.map(it => (it.id, it.child)))
  }

  access.children(db, user).map(((id, child)) => OwnChild { id, child })
}

export query one(user: User, db: State, id: Text) -> OwnChild {
  claim if succeeds {
    result.id == id and access.saved_child(db, user.id, id) == result.child
  }

  OwnChild { id, child: access.child(db, user, id) }
}

export mutation add(user: User, edit db: State, edit tx: Tx, child: Child) -> Text {
  claim if succeeds { access.saved_child(db, user.id, result) == child }
  claim if succeeds {
    db.children.differs_only_at((old db).children, (user.id, result))
  }

  if access.children(db, user).size >= most_children {
    fail calls.invalid("One account can save up to {most_children} children.")
  }

  id = tx.new_id()
  db.children.insert((user.id, id), Private(user.id, SavedChild { child }))
  id
}

export mutation change(user: User, edit db: State, id: Text, change: Edit<Child>) -> Child {
  // The limits are saved as they were chosen, and only over those that this parent saw.
  claim db.children.differs_only_at((old db).children, (user.id, id))
  claim if succeeds {
    access.saved_child(old db, user.id, id) is some(was)
      and edits.made_of(change, was) == result
      and access.saved_child(db, user.id, id) == result
  }

  child = change.over(access.child(db, user, id))
  db.children.put((user.id, id), Private(user.id, SavedChild { child }))
  child
}

export mutation remove(user: User, edit db: State, seen: Seen<OwnChild>) {
  claim db.children.differs_only_at((old db).children, (user.id, seen.value.id))
  claim if succeeds {
    access.saved_child(old db, user.id, seen.value.id) == seen.value.child
      and db.children.row((user.id, seen.value.id)) is none
  }

  id = seen.value.id
  seen.check_unchanged(OwnChild { id, child: access.child(db, user, id) })
  db.children.remove((user.id, id))
}
