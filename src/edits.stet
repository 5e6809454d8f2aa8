// Words for the claims about what a mutation saves. None of this is built.
import calls { Edit }
import ../share/show { Effect, Landmark }
import ./state { State }

// What an editor made of `stored`. It's none if they were looking at something else.
pub spec fn made_of<T: Owned + Copy + Equal>(change: Edit<T>, stored: T) -> T? {
  some(change.over(stored) catch _ { return none })
}

pub spec fn landmarks_in(db: State, show_id: Text) -> [Landmark] {
  db.shows.row(show_id)?.landmarks else []
}

pub spec fn effects_in(db: State, show_id: Text) -> [Effect] {
  db.shows.row(show_id)?.effects else []
}

pub type Part = details | landmarks | effects

// Whether the cue sheets are as they were, apart from one part of one show.
pub spec fn touches_only(before: State, after: State, show_id: Text, part: Part) -> Bool {
  after.shows.differs_only_at(before.shows, show_id)
    and before.shows.row(show_id) is some(was)
    and after.shows.row(show_id) is some(now)
    and (part is :details or now.details == was.details)
    and (part is :landmarks or now.landmarks == was.landmarks)
    and (part is :effects or now.effects == was.effects)
}
