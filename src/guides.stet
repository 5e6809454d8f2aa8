// Published guides, as families read them.
import server/backend { User }
import ../share/changes { How }
import ../share/limits { Limits }
import ../share/plan { Plan }
import ../share/show { Details, Effect, Paragraph, Show }
import ../share/staleness
import ./access
import ./children { OwnChild }
import ./state { Guide, State }

// Why a guide is out of date. It has none of the stage manager's words, since no coordinator has
// read those yet.
pub data Caution { reasons: List<How>, surprises_above_limits: Int }

pub data FamilyGuide {
  details: Details,
  note: Paragraph,
  published_at: Moment,
  caution: Caution?,  // It's none unless the guide is out of date.
  child: OwnChild?,   // With none, the plan warns of everything.
  plan: Plan,
  within_limits: List<Effect>,
}

// How many effects are above one child's limits.
pub data Outlook { key child_id: Text, name: Text, effect_count: Int }

pub data ListedGuide {
  key id: Text,
  details: Details,
  is_out_of_date: Bool,
  outlooks: List<Outlook>,
}

const usual_notice = 30

// Gives the newest shows first.
export query list(user: User, db: State) -> List<ListedGuide> {
  family = access.children(db, user)
  access.all_guides(db).reversed().map(((id, guide)) => ListedGuide {
    id,
    details: guide.show.details,
    is_out_of_date: staleness.is_out_of_date(guide.show, access.show_behind(db, id)),
    outlooks: family.map(((child_id, child)) => Outlook {
      child_id,
      name: child.name,
      effect_count: guide.show.effects.count(it => child.limits.are_exceeded_by(it)),
    }),
  })
}

// With no `child_id`, it's for the family's first child.
export query one(user: User, db: State, show_id: Text, child_id: Text?) -> FamilyGuide {
  // The proofs about plans and staleness are about what a family is really sent.
  claim if succeeds {
    db.guides.row(show_id) is some(published)
      and db.shows.row(show_id) is some(current)
      and (result.caution is not none) == staleness.is_out_of_date(published.show, current)
      and if result.child is some(own) {
        result.plan == plan.make(published.show, own.child.limits)
      }
  }

  guide = access.guide(db, show_id)
  child = match child_id {
    some(id) => some(OwnChild { id, child: access.child(db, user, id) })
    none => access.children(db, user).first().map(((id, first)) => OwnChild { id, child: first })
  }

  for_child(guide, access.show_behind(db, show_id), child)
}

fn for_child(guide: Guide, current: Show, child: OwnChild?) -> FamilyGuide {
  limits = child?.child.limits else Limits.strictest(usual_notice)
  FamilyGuide {
    details: guide.show.details,
    note: guide.note,
    published_at: guide.published_at,
    caution: caution_for(guide.show, current, limits),
    child,
    plan: plan.make(guide.show, limits),
    within_limits: guide.show.effects
      .filter(it => not limits.are_exceeded_by(it))
      .sorted_by(it => it.timing.earliest),
  }
}

fn caution_for(published: Show, current: Show, limits: Limits) -> Caution? {
  if not staleness.is_out_of_date(published, current) { return none }
  found = changes.between(published, current)
  Caution {
    reasons: How.all.filter(how => how.is_risky and found.any(it => it.how == how)),
    surprises_above_limits: staleness.surprises(published, current)
      .count(it => limits.are_exceeded_by(it)),
  }
}
