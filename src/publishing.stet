// How a coordinator reviews a cue sheet, and publishes it as a guide.
import calls { Seen }
import server/backend { Tx, User }
import ../share/changes { Change }
import ../share/limits { Limits, Notice }
import ../share/plan { ActPlan }
import ../share/show { Paragraph, Show }
import ../share/staleness
import ./access
import ./account
import ./state { Guide, State }

pub type Status = unpublished | up_to_date | has_harmless_changes | out_of_date

pub fn status_of(show: Show, published: Guide?) -> Status {
  // The staff are told that a guide is out of date just when families are.
  claim (result is :out_of_date)
    == (published is some(guide) and staleness.is_out_of_date(guide.show, show))
  claim (result is :up_to_date) == (published?.show == show)
  claim (result is :unpublished) == (published is none)

  guide = published else return :unpublished
  if staleness.is_out_of_date(guide.show, show) { return :out_of_date }
  if guide.show == show { :up_to_date } else { :has_harmless_changes }
}

// The guide that families have now.
pub data Edition { note: Paragraph, published_at: Moment, published_by: Text }

// All that a decision to publish rests on: the cues, and the guide that they'd replace.
pub data Proposal { show_id: Text, show: Show, edition: Edition? }

pub data Review { proposal: Proposal, status: Status, changes: List<Change> }

spec fn Edition.is_of(self, db: State, guide: Guide) -> Bool {
  @note == guide.note
    and @published_at == guide.published_at
    and @published_by == (db.names.row(guide.publisher_id) else "")
}

fn edition_of(db: State, guide: Guide) -> Edition {
  Edition {
    note: guide.note,
    published_at: guide.published_at,
    published_by: account.name_of(db, guide.publisher_id),
  }
}

fn proposal_of(db: State, show_id: Str, show: Show) -> Proposal {
  Proposal { show_id, show, edition: db.guides.get(show_id).map(guide => edition_of(db, guide)) }
}

export query review(user: User, db: State, show_id: Text) -> Review {
  // Only the staff read a cue sheet, and they're shown it as it's saved.
  claim succeeds == (access.works_backstage(user) and db.shows.row(show_id) is not none)
  claim if succeeds {
    result.proposal.show_id == show_id and db.shows.row(show_id) == result.proposal.show
  }

  show = access.show(db, user, show_id, :go_backstage)
  published = db.guides.get(show_id)
  Review {
    proposal: proposal_of(db, show_id, show),
    status: status_of(show, published),
    changes: if published is some(guide) { changes.between(guide.show, show) } else { [] },
  }
}

// What the cue sheet, as it stands, would tell a child who has to be warned of everything.
export query preview(user: User, db: State, show_id: Text, notice: Notice) -> List<ActPlan> {
  claim if succeeds {
    access.works_backstage(user)
      and db.shows.row(show_id) is some(show)
      and result == plan.by_act(show, [Limits.strictest(notice)])
  }

  plan.by_act(access.show(db, user, show_id, :go_backstage), [Limits.strictest(notice)])
}

// allow(mass-assignment): The show that's sent is only compared. The guide copies the saved one.
export mutation publish(
  user: User,
  edit db: State,
  edit tx: Tx,
  seen: Seen<Proposal>,
  note: Paragraph,
) {
  // A coordinator can publish just when the cues and the guide are still as they saw them.
  spec id = seen.value.show_id
  claim succeeds
    == (access.publishes(user)
      and (old db).shows.row(id) == seen.value.show
      and match ((old db).guides.row(id), seen.value.edition) {
        (some(guide), some(edition)) => edition.is_of(old db, guide)
        (guide, edition) => guide is none and edition is none
      })

  claim db.guides.differs_only_at((old db).guides, id)
  claim if succeeds {
    db.guides.row(id)
      == Guide { show: seen.value.show, note, published_at: (old tx).now, publisher_id: user.id }
  }

  show_id = seen.value.show_id
  show = access.show(db, user, show_id, :publish)
  seen.check_unchanged(
    proposal_of(db, show_id, show),
    message: "The cues or the guide changed while you were reading. Look again before you publish.",
  )

  db.guides.put(show_id, Guide { show, note, published_at: tx.now, publisher_id: user.id })
}

export mutation withdraw(user: User, edit db: State, show_id: Text, seen: Seen<Edition>) {
  // Only the edition that was seen is withdrawn.
  claim db.guides.differs_only_at((old db).guides, show_id)
  claim if succeeds {
    db.guides.row(show_id) is none
      and if (old db).guides.row(show_id) is some(guide) { seen.value.is_of(old db, guide) }
  }

  access.permit(user, :publish)
  guide = db.guides.get(show_id) else return
  seen.check_unchanged(edition_of(db, guide))
  db.guides.remove(show_id)
}
