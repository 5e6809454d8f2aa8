// These tests break each rule in `State.rules` on purpose. The mutations never do, so nothing else
// would notice if a rule were weakened or removed.
import ../share/limits { Limits }
import ../share/show { Details, Landmark, LaterAct, Timing }

const play = Show { details: Details { title: "The Storm", synopsis: "", minutes: 30 } }

// Returns whether the rules let Ann make this edit in this role, to a State that has two shows. One
// of them is published, and Cy has opened a guide.
fn is_allowed(role: Role, make_edit: fn(edit State)) -> Bool {
  var before = State {}
  before.shows.insert("storm", play)
  before.shows.insert("published", play)
  before.guides.insert("published", guide_to(play))
  before.readings.insert("cy", Private("cy", Readings {}))
  var after = copy before, tx = saved_state.fake_tx("ann", Moment.epoch(), role.rank)
  make_edit(edit after)
  saved_state.run_rules(before, after, edit tx)
  tx.broken_rule is none
}

test "only an admin can set someone else's name" {
  role = each(Role.all)
  expect is_allowed(role, db => db.names.put("ann", "Ann"))
  expect is_allowed(role, db => db.names.put("bo", "Bo")) == (role is :admin)
}

test "only a stage manager changes a show" {
  role = each(Role.all)
  may = role is :stage_manager | :admin
  expect is_allowed(role, db => db.shows.put("another", play)) == may
  expect is_allowed(role, db => db.shows.remove("storm")) == may
}

fn with_bow_at(latest: Int, act: Int = 1) -> Show {
  bow = Landmark { id: "bow", what: "The cast bows", timing: Timing { earliest: 0, latest }, act }
  Show { ..play, landmarks: [bow] }
}

test "every cue is within its act" {
  expect is_allowed(:stage_manager, db => db.shows.put("storm", with_bow_at(1_800)))
  expect not is_allowed(:stage_manager, db => db.shows.put("storm", with_bow_at(1_801)))
  expect not is_allowed(:stage_manager, db => db.shows.put("storm", with_bow_at(0, act: 2)))
  for latest in [600, 601] {
    var show = with_bow_at(latest, act: 2)
    show.details.later_acts = [LaterAct { interval: 15, minutes: 10 }]
    expect is_allowed(:stage_manager, db => db.shows.put("storm", show)) == (latest == 600)
  }
}

test "only their own family changes a child's limits" {
  role = each(Role.all)
  child = SavedChild { child: Child { name: "Maya", limits: Limits.strictest(30), what_helps: "" } }
  expect is_allowed(role, db => db.children.put(("ann", "1"), Private("ann", child)))
  expect not is_allowed(role, db => db.children.put(("bo", "1"), Private("bo", child)))
  expect not is_allowed(role, db => db.children.put(("bo", "1"), Private("ann", child)))
  expect not is_allowed(role, db => db.children.put(("ann", "1"), Private("bo", child)))
}

test "only an account itself changes what it has read" {
  role = each(Role.all)
  expect is_allowed(role, db => db.readings.put("ann", Private("ann", Readings {})))
  expect not is_allowed(role, db => db.readings.put("bo", Private("bo", Readings {})))
  expect not is_allowed(role, db => db.readings.put("bo", Private("ann", Readings {})))
  expect not is_allowed(role, db => db.readings.put("ann", Private("bo", Readings {})))
  expect not is_allowed(role, db => db.readings.remove("cy"))
}

fn guide_to(show: Show) -> Guide {
  Guide { show, note: "", published_at: Moment.epoch(), publisher_id: "ann" }
}

test "only an access coordinator publishes or withdraws a guide" {
  role = each(Role.all)
  may = role is :coordinator | :admin
  expect is_allowed(role, db => db.guides.put("storm", guide_to(play))) == may
  expect is_allowed(role, db => db.guides.remove("published")) == may
}

test "a guide is published from the cue sheet as it stands" {
  expect not is_allowed(:admin, db => db.guides.put("storm", guide_to(with_bow_at(60))))
  expect not is_allowed(:admin, db => db.guides.put("another", guide_to(play)))
}

test "a published guide's show exists" {
  expect not is_allowed(:admin, db => db.shows.remove("published"))
}
