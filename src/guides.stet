// Published guides, as families read them.
import server/backend { User }
import server/store
import ../share/changes { How }
import ../share/child { Child, Whose }
import ../share/limits { Limits, troubles_any }
import ../share/plan { ActPlan }
import ../share/show { Details, Effect, Paragraph, Show }
import ../share/staleness
import ./access
import ./children { OwnChild }
import ./readings { Reading }
import ./state { Fingerprint, Guide, Readings, State }

// Why a guide is out of date. It has none of the stage manager's words, since no coordinator has
// read those yet.
pub data Caution { reasons: List<How>, surprises_above_limits: Int }

pub data FamilyGuide {
  details: Details,
  note: Paragraph,
  published_at: Moment,
  fingerprint: Fingerprint,
  reading: Reading,
  caution: Caution?,         // It's none unless the guide is out of date.
  children: List<OwnChild>,  // Those that it's for. With none, it warns of everything.
  acts: List<ActPlan>,
  within_limits: List<Effect>,
}

// How many effects are above one child's limits.
pub data Outlook { key child_id: Text, name: Text, effect_count: Int }

pub data ListedGuide {
  key id: Text,
  details: Details,
  is_out_of_date: Bool,
  reading: Reading,
  outlooks: List<Outlook>,
  together_count: Int?,  // The effects above any child's limits, if there are two or more children.
}

const usual_notice = 30

// Gives the newest shows first.
export query list(user: User, db: State) -> List<ListedGuide> {
  // Every published guide is listed, and marked just when the guide itself is. Each has a count for
  // every child in the family.
  claim if access.owns_its_rows(db, user.id) { succeeds }
  claim if succeeds {
    result.map(it => it.id) == db.guides.entries().reversed().map(it => it.0)
  }

  claim if succeeds {
    every listed in result {
      db.guides.row(listed.id) is some(published)
        and db.shows.row(listed.id) is some(current)
        and listed.details == published.show.details
        and listed.is_out_of_date == staleness.is_out_of_date(published.show, current)
        and listed.reading
          == readings.compare(access.saved_reading(db, user.id, listed.id), published)
        and (every id: Text {
          if db.children.row((user.id, id)) is not none {
            any it in listed.outlooks { it.child_id == id }
          }
        })
        and every outlook in listed.outlooks {
          access.saved_child(db, user.id, outlook.child_id) is some(child)
            and outlook.name == child.name
            and outlook.effect_count
              == published.show.effects.count(it => child.limits.are_exceeded_by(it))
        }
    }
  }

  // "All together" is offered just when there are several children, and counts each effect once.
  claim if succeeds {
    family = access.children(db, user)
    every listed in result {
      (listed.together_count is not none) == (family.size >= 2)
        and if listed.together_count is some(count) {
          db.guides.row(listed.id) is some(published)
            and count == published.show.effects.count(
              effect => family.any(it => it.1.limits.are_exceeded_by(effect))
            )
        }
    }
  }

  listing(access.all_guides(db), db.shows, access.children(db, user), access.readings(db, user))
}

// It's given only what it reads, so the proofs about other families' rows needn't look inside it.
fn listing(
  guides: [(Text, Guide)],
  shows: store.Table<Text, Show>,
  family: [(Text, Child)],
  last_read: Readings,
) -> List<ListedGuide> {
  their_limits = family.map(((_, child)) => child.limits)
  guides.reversed().map(((id, guide)) => ListedGuide {
    id,
    details: guide.show.details,
    is_out_of_date: staleness.is_out_of_date(guide.show, access.show_behind(shows, id)),
    reading: readings.compare(last_read.by_show.get(id), guide),
    outlooks: family.map(((child_id, child)) => Outlook {
      child_id,
      name: child.name,
      effect_count: guide.show.effects.count(it => child.limits.are_exceeded_by(it)),
    }),
    together_count: if family.size > 1 {
      some(guide.show.effects.count(it => troubles_any(their_limits, it)))
    } else {
      none
    },
  })
}

// What the page calls for a guide, on its own page and in the seat. Both have to go on asking while
// it's withdrawn, which a refusal would end. With no `whose`, it's for the family's first child.
export query if_published(user: User, db: State, show_id: Text, whose: Whose?) -> FamilyGuide? {
  claim if db.guides.row(show_id) is none { succeeds and result is none }
  claim if fails and access.owns_its_rows(db, user.id) {
    whose is some(:child(id)) and access.saved_child(db, user.id, id) is none
  }

  // So all that `one` claims of a guide holds for this one.
  claim if succeeds and db.guides.row(show_id) is not none {
    result == one(user, db, show_id, whose)
  }

  if access.is_published(db, show_id) { one(user, db, show_id, whose) } else { none }
}

// Whether it's all worked out from this published guide, for its own children.
spec fn FamilyGuide.is_made_from(self, published: Guide, current: Show) -> Bool {
  // With no child saved, it warns of everything, with 30 seconds' notice.
  their_limits: List<Limits> = if @children.is_empty() {
    [Limits { bang: 0, noise: 0, darkness: 0, flash: 0, glare: 0, smoke: 0, notice: 30 }]
  } else {
    @children.map(it => it.child.limits)
  }

  @details == published.show.details
    and @note == published.note
    and @published_at == published.published_at
    and @fingerprint == readings.fingerprint(published)
    and @acts == plan.by_act(published.show, their_limits)
    and is_permutation(
      @within_limits,
      published.show.effects.filter(it => not troubles_any(their_limits, it)),
    )
    and (@caution is not none) == staleness.is_out_of_date(published.show, current)
    and if @caution is some(caution) {
      caution.surprises_above_limits
        == staleness.surprises(published.show, current).count(it => troubles_any(their_limits, it))
    }
}

// No screen calls this. It makes the guide that `if_published` sends, and is still a route for a
// page from an earlier release.
export query one(user: User, db: State, show_id: Text, whose: Whose?) -> FamilyGuide {
  // It's only refused if there's no such guide, or no such child in this family.
  claim if access.owns_its_rows(db, user.id) {
    succeeds
      == (db.guides.row(show_id) is not none
        and if whose is some(:child(id)) { access.saved_child(db, user.id, id) is not none })
  }

  // It's for the child that was asked for, with the limits that their family saved.
  claim if succeeds and whose is some(:child(id)) { result.children is [own] and own.id == id }
  claim if succeeds {
    every own in result.children { access.saved_child(db, user.id, own.id) == own.child }
  }

  // If none was asked for, no saved child is passed over. An earlier child has a lower id.
  claim if succeeds and whose is none {
    result.children.size <= 1 and every id: Text {
      if db.children.row((user.id, id)) is not none { result.children is [own] and own.id <= id }
    }
  }

  // Together, it's for every saved child, in the order that they were saved. So with fewer than
  // two, it's the guide that the show opens on.
  claim if succeeds and whose is some(:together) {
    access.lists_family(db, user.id, result.children.map(it => (it.id, it.child)))
  }

  // The proofs about plans and staleness are about what a family is really sent.
  claim if succeeds {
    db.guides.row(show_id) is some(published)
      and db.shows.row(show_id) is some(current)
      and result.is_made_from(published, current)
      and result.reading == readings.compare(access.saved_reading(db, user.id, show_id), published)
  }

  guide = access.guide(db, show_id)
  saved: List<(Text, Child)> = match whose {
    some(:child(id)) => [(id, access.child(db, user, id))]
    some(:together) => access.children(db, user)
    none => access.children(db, user).first_items(1).list()
  }

  children = saved.map(((id, child)) => OwnChild { id, child })
  last_read = access.readings(db, user).by_show.get(show_id)
  for_children(guide, access.show_behind(db.shows, show_id), children, last_read)
}

fn for_children(
  guide: Guide,
  current: Show,
  children: [OwnChild],
  last_read: Fingerprint?,
) -> FamilyGuide {
  var their_limits = children.map(it => it.child.limits)
  if their_limits.is_empty() { their_limits.push(Limits.strictest(usual_notice)) }
  FamilyGuide {
    details: guide.show.details,
    note: guide.note,
    published_at: guide.published_at,
    fingerprint: readings.fingerprint(guide),
    reading: readings.compare(last_read, guide),
    caution: caution_for(guide.show, current, their_limits),
    children,
    acts: plan.by_act(guide.show, their_limits),
    within_limits: guide.show.effects
      .filter(it => not troubles_any(their_limits, it))
      .sorted_by(it => (it.act, it.timing.earliest)),
  }
}

fn caution_for(published: Show, current: Show, their_limits: [Limits]) -> Caution? {
  if not staleness.is_out_of_date(published, current) { return none }
  found = changes.between(published, current)
  Caution {
    reasons: How.all.filter(how => how.is_risky and found.any(it => it.how == how)),
    surprises_above_limits: staleness.surprises(published, current)
      .count(it => troubles_any(their_limits, it)),
  }
}
