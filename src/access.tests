import calls { Edit }
import server/access_test { Customer }
import server/scenarios { TestClient, anonymous }
import server/two_worlds
import ../share/child { Child }
import ../share/entries { EffectEntry }
import ./account { joined, signed_in }
import ./children
import ./fixtures/families { maya, theo }
import ./fixtures/theater { Theater, effect, moment }
import ./main { play }
import ./cues
import ./guides
import ./people { invited }
import ./readings
import ./state { Fingerprint }

// This fails if a user can see or change what's another's, or use what's only for staff. It finds
// each export by itself, and what the app is meant to share is listed here.
test "each route keeps users apart" with scenarios {
  set_time_limit(5m)
  access_test.run(play, set_up_users, [
    :shared("/_calls/account/join"),
    :shared("/_calls/reset/*"),
    // Every family reads the same guides. A test below checks that these keep children apart.
    :shared_reply("POST /_calls/guides/list"),
    :shared_input("POST /_calls/guides/one", "show_id"),
    :shared_input("POST /_calls/guides/if_published", "show_id"),
  ])
}

// The test above lets a `:shared` route send anything. This one plays a scene twice, changing only
// a secret, and fails if any route then sends an outsider something different.
test "only an admin can tell what a member's email address is" with scenarios {
  set_time_limit(5m)
  two_worlds.run(play, worlds => {
    (admin, (bo, _)) = (signed_in("admin"), invited("bo"))
    _ = worlds.secretly_either(
      owner: admin,
      outsiders: [bo, anonymous()],
      () => admin.post_call(Server.people.invite("Ann", "ann@example.com", :family)),
      () => admin.post_call(Server.people.invite("Ann", "amy@example.com", :family)),
    )

    for outsider in [bo, anonymous()] { try_calls_by_hand(outsider, "no-such-show") }
  })
}

test "nobody else, not even an admin, can tell what a family has saved about a child"
    with scenarios {
  set_time_limit(5m)
  two_worlds.run(play, worlds => {
    (ann, theater) = (joined("ann"), Theater())
    theater.publish()
    outsiders = [joined("bo"), signed_in("admin"), anonymous()]
    _ = worlds.secretly_either(
      owner: ann,
      outsiders: outsiders,
      () => ann.post_call(Server.children.add(maya)),
      () => ann.post_call(Server.children.add(theo)),
    )

    for outsider in outsiders { try_calls_by_hand(outsider, theater.show_id) }
  })
}

test "nobody else, not even an admin, can tell what a family has read" with scenarios {
  set_time_limit(5m)
  two_worlds.run(play, worlds => {
    (ann, theater) = (joined("ann"), Theater())
    theater.publish()
    shown = theater.guide_for(ann).fingerprint
    outsiders = [joined("bo"), signed_in("admin"), anonymous()]
    _ = worlds.secretly(
      owner: ann,
      outsiders: outsiders,
      () => ann.post_call(Server.readings.open(theater.show_id, shown)),
    )

    for outsider in outsiders { try_calls_by_hand(outsider, theater.show_id) }
  })
}

test "a family can't tell what an unpublished cue says" with scenarios {
  set_time_limit(5m)
  two_worlds.run(play, worlds => {
    (ann, theater) = (joined("ann"), Theater())
    theater.publish()
    (sam, show_id) = (theater.sam, theater.show_id)
    _ = worlds.secretly_either(
      owner: sam,
      outsiders: [ann],
      () => sam.post_call(Server.cues.add_effect(show_id, effect("A cannon", "9:00", "9:00"))),
      () => sam.post_call(Server.cues.add_effect(show_id, effect("A pistol", "9:00", "9:00"))),
    )

    try_calls_by_hand(ann, show_id)
  })
}

test "a family can't tell what a change's new value is" with scenarios {
  set_time_limit(5m)
  two_worlds.run(play, worlds => {
    (ann, theater) = (joined("ann"), Theater())
    theater.publish()
    (sam, show_id, thunder) = (theater.sam, theater.show_id, theater.effect("Thunder"))
    was = EffectEntry(thunder)
    [longer, longest] = [20, 30].map(length => {
      Server.cues.change_effect(show_id, thunder.id, Edit.of(was, EffectEntry { ..was, length }))
    }) else never

    _ = worlds.secretly_either(
      owner: sam,
      outsiders: [ann],
      () => sam.post_call(longer),
      () => sam.post_call(longest),
    )

    try_calls_by_hand(ann, show_id)
  })
}

// two_worlds can't make up a fingerprint, or a time such as 12:30, so each outsider sends these
// calls by hand. It wouldn't think to ask for all of a family's children either.
fn try_calls_by_hand(outsider: TestClient, show_id: Str) {
  (bow, gong) = (moment("A bow", "9:00", "9:00"), effect("A gong", "9:00", "9:00"))
  _ = outsider.post_call(Server.cues.add_landmark(show_id, bow))
  _ = outsider.post_call(Server.cues.add_effect(show_id, gong))
  _ = outsider.post_call(Server.cues.change_landmark(show_id, "bow", Edit.of(bow, bow)))
  _ = outsider.post_call(Server.cues.change_effect(show_id, "gong", Edit.of(gong, gong)))
  _ = outsider.post_call(Server.guides.one(show_id, some(:together)))
  _ = outsider.post_call(Server.readings.open(show_id, Fingerprint { digest: [0; 32] }))
  _ = outsider.post_call(Server.readings.confirm(show_id, Fingerprint { digest: [1; 32] }))
}

// What a role may use comes after `except`, so that a route that's added later is refused too.
const not_for_stage_managers = """
  /_calls/people/* /_calls/publishing/* except /_calls/publishing/review /_calls/publishing/preview
  """

const not_for_coordinators = """
  /_calls/people/* /_calls/cues/* /_calls/shows/* except /_calls/shows/list
  """

// This is called for each of two users, on one server. If the test can't make an export work, it
// prints a line to add here, and a release waits for that.
fn set_up_users(name: Str) -> Customer {
  (user, signed_out, admin) = (joined(name), joined("old-{name}"), signed_in("admin"))
  expect signed_out.post("/_calls/sign_out", "").status() == 204
  (manager, _) = invited("manager-{name}", :stage_manager)
  (coordinator, _) = invited("coordinator-{name}", :coordinator)
  (leaver, leaver_id) = invited("left-{name}", :stage_manager)
  _ = user.send(Server.children.add(Child { ..maya, name: "{name}'s child" }))
  theater = Theater.run_by(manager, coordinator)
  theater.change_effect("Thunder", it => it.what = "Thunder over {name}")
  theater.change_moment("The cat hides", it => it.what = "The cat hides from {name}")
  theater.publish()
  Customer {
    people: [user],
    staff: [copy admin, copy manager, copy coordinator],
    staff_only: ["/_calls/people/*", "/_calls/shows/*", "/_calls/cues/*", "/_calls/publishing/*"],
    refused: [
      (signed_out, "/_calls/account/my_name"),
      (manager, not_for_stage_managers),
      (coordinator, not_for_coordinators),
    ],
    leavers: [(leaver, admin.new_call(Server.people.set_disabled(leaver_id, true)))],
  }
}
