// A family in their seat reads one step at a time, so that step has to hold all that they need.
import calls { Edit, Seen }
import test_tabs { BrowserTab, css, role, wait }
import server/scenarios { TestClient, kill, start }
import ../share/child { Child }
import ../share/limits { Limits }
import ../share/show { LaterAct }
import ../share/show_time { clock }
import ../share/sketches { Tens }
import ./account { joined }
import ./children
import ./cues
import ./fixtures/families { fine_with_everything, maya, parent_of, theo }
import ./fixtures/other_shows { two_acts }
import ./fixtures/screens { next_button, open_guide, says_warnings_changed, sit }
import ./fixtures/theater { Theater, effect, moment }
import ./main { play }

with scenarios
with test_tabs

test "the thunder stays on the screen when the family steps on before it has come" {
  play(() => {
    tab = open_guide(Theater())
    tab.click("Follow in your seat")
    tab.click("Next warning")
    tab.click("Next warning")

    // The cat has hidden by 14:40, and the thunder can't come until 15:00.
    expect tab.texts(css(".landmark h3")) == ["The cat hides"]
    expect tab.texts(css(".still-awaited strong")) == ["Thunder"]
    expect tab.texts(css(".still-awaited small"))
      == ["2 min to 4 min after “The keeper puts on a coat”"]
  })
}

test "an announced effect stays on the screen if it may come after the first moment" {
  play(() => {
    theater = Theater()
    theater.add_effect(effect("A cannon", "3:00", "12:30"))
    tab = open_guide(theater)
    tab.click("Follow in your seat")
    tab.click("Next warning")
    expect tab.texts(css(".still-awaited strong")) == ["A cannon"]
    expect tab.texts(css(".still-awaited small")) == ["At 3:00–12:30"]
  })
}

// A moment and an effect soon after it. They're all early in the show, so that many overlap.
data Pair { start: Tens, spread: Tens, wait: Tens, length: Tens }

type Pairs = List<Pair> where it.size <= 5

fn add_pairs(theater: Theater, pairs: Pairs) {
  for i, pair in pairs {
    (seen, heard) = (pair.start * 10, (pair.start + pair.wait % 12) * 10)
    spread = pair.spread % 7 * 10
    theater.add_moment(moment("Moment {i}", clock(seen), clock(seen + spread)))
    theater.add_effect(
      effect("Effect {i}", clock(heard), clock(heard + spread), length: pair.length * 10 + 10)
    )
  }
}

test "each step has every effect so far that may not be over when its moment is seen" (
  pairs: Pairs,
) {
  set_time_limit(2m)
  play(() => {
    theater = Theater()
    add_pairs(theater, pairs)
    theater.publish()
    plan = theater.guide_for(theater.sam).acts[0].plan
    tab = theater.sam.open_tab("/shows/{theater.show_id}/follow")
    var told = copy plan.announced
    for warning in plan.warnings {
      tab.click("Next warning")
      told.extend(warning.effects)
      for it in told {
        is_over = it.timing.latest + it.length <= warning.landmark.timing.earliest
        expect tab.has_text(css(".step"), it.what) == not is_over
      }
    }
  })
}

test "the seat says whose guide it is" {
  play(() => {
    tab = open_guide(Theater())
    tab.click("Theo")
    tab.click("Follow in your seat")
    expect tab.is_visible("Theo's guide")
  })
}

test "every step in the seat is named for the child whose limits it follows, or as the full guide" {
  play(() => {
    (theater, ann) = (Theater(), joined("ann"))
    theater.publish()
    seat = "/shows/{theater.show_id}/follow"
    _ = ann.send(Server.children.add(maya))
    theos_id = ann.send(Server.children.add(theo))
    for (tab, name) in [
      (ann.open_tab(seat), "Maya's guide"),
      (ann.open_tab("{seat}?child={theos_id}"), "Theo's guide"),
      (joined("bo").open_tab(seat), "The full guide"),
    ] {
      expect tab.is_visible("Before the show") and tab.is_visible(name)
      while tab.is_enabled("Next warning") {
        tab.click("Next warning")
        expect tab.is_visible(name)
      }
    }
  })
}

test "the first step advises keeping the page open or bringing a printout" {
  play(() => {
    tab = open_guide(Theater())
    tab.click("Follow in your seat")
    expect tab.has_text(css(".step"), "Keep this page open, or bring a printout.")
    tab.click("Next warning")
    expect not tab.has_text(css(".step"), "printout")
  })
}

// This one runs in Chromium, since it needs a layout.
test "with no signal, the notice that says so leaves Back and Next clear" {
  set_time_limit(2m)
  play(() => {
    tab = open_guide(Theater())
    tab.resize(390, 664)
    tab.click("Follow in your seat")
    tab.click("Next warning")
    tab.set_network(:offline)
    wait(2m)
    notices = css("#notices, .seat-notices")
    expect tab.has_text(notices, "couldn't be brought up to date")
    notice = tab.bounding_box(notices)
    for button in ["Back", "Next warning"].map(it => tab.bounding_box(it)) {
      expect not button.overlaps(notice) and button.y + button.height <= 664.0
    }

    tab.click("Next warning")
    expect tab.is_visible("Warning 2 of 2")
  })
}

// ## Acts and intervals

// Which of the two-act show's cues are named on the screen.
fn cues_on(tab: BrowserTab) -> List<Text> {
  cues: List<Text> = ["Lamp", "Blackout", "Flag", "Fog", "Drum", "Cat", "Bang"]
  cues.filter(cue => tab.has_text(css(".step"), cue))
}

test "the interval is a step between the acts' warnings, and no warning lists another act's cues" {
  play(() => {
    tab = joined("ann").open_tab("/shows/{two_acts().show_id}/follow")
    tab.set_network(:offline)
    expect tab.is_visible("Before the show") and cues_on(tab) == ["Lamp", "Drum"]
    expect tab.texts(css(".step h2, .announcements .when")) == ["Act 2", "At 3:00–3:10 in Act 2"]

    tab.click("Next warning")
    expect tab.is_visible("Warning 1 of 3 · Act 1") and cues_on(tab) == ["Lamp", "Blackout", "Flag"]
    tab.click("Next warning")
    expect tab.is_visible("Warning 2 of 3 · Act 1") and cues_on(tab) == ["Flag", "Fog"]
    expect tab.is_visible("This is the last warning of Act 1.")

    tab.click("Next: the interval")
    expect tab.is_visible("The interval after Act 1, usually 15 minutes")
    expect cues_on(tab) == ["Fog", "Drum", "Cat"]
    expect tab.texts(css(".going-on strong, .going-on .overrun"))
      == ["Fog", "May go on into the interval"]
    expect tab.texts(css(".announcements h3, .announcements strong"))
      == ["Talk about these before Act 2", "Drum"]
    expect tab.texts(css(".up-next p, .up-next li")) == ["When Act 2 starts, watch for", "Cat"]

    tab.click("Next warning")
    expect tab.is_visible("Warning 3 of 3 · Act 2") and cues_on(tab) == ["Cat", "Bang"]
    expect tab.is_visible("There are no more warnings after this.")
    expect tab.is_disabled("Next warning")
    tab.click("Back")
    expect cues_on(tab) == ["Fog", "Drum", "Cat"]
  })
}

test "a child who is fine with everything still has a step for the interval" {
  play(() => {
    (theater, ann) = (two_acts(), parent_of([fine_with_everything]))
    tab = ann.open_tab("/shows/{theater.show_id}/follow")
    expect tab.is_visible("Before the show") and cues_on(tab).is_empty()
    expect tab.is_visible("There's no moment to watch for in Act 1.")
    tab.click("Next: the interval")
    expect tab.is_visible("The interval after Act 1, usually 15 minutes")
      and cues_on(tab).is_empty()
    expect tab.is_disabled("Next warning")
  })
}

test "each interval has its own acts' effects, even around an act with no warnings" {
  play(() => {
    theater = two_acts()
    for interval in [5, 6] {
      theater.change_details(it => it.later_acts += [LaterAct { interval, minutes: 10 }])
    }

    theater.add_effect(effect("Wind", "9:00", "9:00", length: 61, act: 3))
    theater.add_moment(moment("Owl", "1:00", "1:00", act: 4))
    theater.add_effect(effect("Hoot", "2:00", "2:00", act: 4))
    theater.publish()
    tab = joined("ann").open_tab("/shows/{theater.show_id}/follow")
    var steps = List<Text>()
    loop {
      steps.push(tab.texts(css(".step > p:first-child, .step strong, .up-next li")).join(" / "))
      if tab.is_disabled(css(next_button)) { break }
      tab.click(css(next_button))
    }

    expect steps == [
      "Before the show / Drum / Wind / Lamp",
      "Warning 1 of 4 · Act 1 / Blackout / Flag",
      "Warning 2 of 4 · Act 1 / Fog",
      "The interval after Act 1, usually 15 minutes / Fog / Drum / Cat",
      "Warning 3 of 4 · Act 2 / Bang",
      "The interval after Act 2, usually 5 minutes / Wind",
      "The interval after Act 3, usually 6 minutes / Wind / Owl",
      "Warning 4 of 4 · Act 4 / Hoot",
    ]
  })
}

test "new lengths leave a family at their step, and a new act sends them back to the start" {
  play(() => {
    theater = two_acts()
    tab = joined("ann").open_tab("/shows/{theater.show_id}/follow")
    for button in ["Next warning", "Next warning", "Next: the interval"] { tab.click(button) }
    theater.change_details(it => it.later_acts = [LaterAct { interval: 60, minutes: 35 }])
    theater.publish()
    tab.reload()
    expect tab.is_visible("The interval after Act 1, usually 60 minutes")

    theater.change_details(it => it.later_acts += [LaterAct { interval: 5, minutes: 10 }])
    theater.publish()
    wait(2s)
    expect tab.is_visible("Before the show") and says_warnings_changed(tab)

    // The step that's on the screen goes, with its act.
    while tab.is_enabled(css(next_button)) { tab.click(css(next_button)) }

    theater.change_details(it => _ = it.later_acts.pop())
    theater.publish()
    wait(2s)
    expect tab.is_visible("Before the show") and says_warnings_changed(tab)
  })
}

// ## When the warnings change

test "a family isn't left past a new warning when the guide is published again" {
  play(() => {
    theater = Theater()
    tab = open_guide(theater)
    tab.click("Follow in your seat")
    tab.click("Next warning")
    tab.click("Next warning")

    // It's announced, since no moment comes before it.
    theater.add_effect(effect("A cannon", "2:00", "2:10"))
    theater.publish()
    wait(2s)
    expect tab.has_text(css(".step"), "A cannon")
    expect tab.has_text(role(:alert), "Your warnings have changed")
  })
}

// Whatever can happen to a guide while Maya's family has it open.
table Event        | changes_warnings: Bool {
  new_warning      | true
  removed_warning  | true
  reworded_moment  | true
  stricter_limits  | true
  other_child      | true
  new_note         | false
  harmless_effect  | false
  unpublished_bang | false
}

fn happen(event: Event, theater: Theater, family: TestClient) {
  own = copy family.send(Server.children.mine())[0]
  match event {
    :new_warning => theater.add_effect(effect("A cannon", "8:00", "8:10"))
    :removed_warning => theater.sam.send(
      Server.cues.remove_effect(theater.show_id, Seen.of(theater.effect("Thunder")))
    )
    :reworded_moment => theater.change_moment("The keeper puts on a coat", it => it.what = "A hat")
    :stricter_limits => {
      stricter = Child { ..maya, limits: Limits { ..maya.limits, bang: 0 } }
      _ = family.send(Server.children.change(own.id, Edit.of(maya, stricter)))
    }
    :other_child => {
      _ = family.send(Server.children.add(theo))
      family.send(Server.children.remove(Seen.of(own)))
    }
    :new_note => {}
    :harmless_effect => theater.add_effect(effect("A tap", "8:00", "8:10", :bang, :mild))
    :unpublished_bang => theater.add_effect(effect("A cannon", "8:00", "8:10"))
  }

  if event is not :unpublished_bang { theater.publish("Again") }
}

test "a family is told and shown every step just when their warnings change, even in a pocket" {
  set_time_limit(3m)
  (event, step) = (each(Event.all), each(0, 2))
  play(() => {
    (theater, ann) = (Theater(), parent_of([maya]))
    theater.publish()
    tab = ann.open_tab("/shows/{theater.show_id}/follow")
    for _ in 0..step { tab.click("Next warning") }

    // The page never sees the old guide turn into the new one.
    tab.hide()
    happen(event, theater, ann)
    tab.reload()
    tab.show()
    expect says_warnings_changed(tab) == event.changes_warnings
    if not event.changes_warnings {
      expect tab.is_visible(if step == 0 { "Before the show" } else { "Warning 2 of 2" })
      return
    }

    plan = theater.guide_for(ann).acts[0].plan
    expect tab.texts(css(".announcements strong")) == plan.announced.map(it => it.what)
    for warning in plan.warnings {
      tab.click("Next warning")
      tab.reload()
      expect tab.texts(css(".landmark h3")) == [warning.landmark.what]
      expect not says_warnings_changed(tab)
    }
  })
}

test "a family can step through their warnings on a phone whose storage is full" {
  play(() => {
    tab = open_guide(Theater())
    tab.set_storage_full(true)
    tab.click("Follow in your seat")
    tab.click("Next warning")
    expect tab.is_visible("Warning 1 of 2")
  })
}

test "a new tab starts before the show, since it can't tell what its step was counted in" {
  play(() => {
    theater = Theater()
    theater.publish()
    tab = joined("ann").open_tab("/shows/{theater.show_id}/follow?step=2")
    expect tab.is_visible("Before the show") and not says_warnings_changed(tab)
  })
}

// ## When the guide is withdrawn

const unavailable = "This guide isn't available just now. Please ask a member of staff."

// Whether all that's on the screen is in the dark look.
fn is_dark(tab: BrowserTab) -> Bool {
  tab.count(css("main, dialog")) == tab.count(css("main.dark, .dark main, .dark dialog"))
}

test "a phone in the seat stays dark through a withdrawal, and comes back by itself" {
  play(() => {
    theater = Theater()
    tab = sit(open_guide(theater), step: 2)
    expect tab.is_visible("Warning 2 of 2")
    theater.withdraw()
    wait(2s)
    expect is_dark(tab)
    expect tab.is_visible(unavailable) and not tab.has_text(css("main"), "Lightning")

    theater.publish()
    wait(2s)
    expect tab.is_visible("Warning 2 of 2") and not tab.is_visible(unavailable)
    expect not says_warnings_changed(tab)

    theater.withdraw()
    wait(2s)
    theater.add_effect(effect("A cannon", "20:00", "21:00"))
    theater.publish()
    wait(2s)
    expect tab.is_visible("Before the show") and says_warnings_changed(tab)
  })
}

type Loss = guide | child | session

test "the seat stays dark whatever takes its warnings away, even if the phone reloads" {
  loss = each(Loss.all)
  play(() => {
    (theater, ann) = (Theater(), joined("ann"))
    theater.publish()
    id = ann.send(Server.children.add(maya))
    tab = ann.open_tab("/shows/{theater.show_id}/follow?child={id}")
    match loss {
      :guide => theater.withdraw()
      :child => ann.send(Server.children.remove(Seen.of(ann.send(Server.children.one(id)))))
      :session => _ = ann.post("/_calls/sign_out", "")
    }

    wait(1m)
    expect not tab.is_visible("Before the show") and is_dark(tab)
    tab.reload()
    expect not tab.is_visible("Before the show") and is_dark(tab)
  })
}

type Meanwhile = nothing | reload | restart | no_signal | full_storage

test "a withdrawn guide comes back at its step, or from the start if its warnings have changed" {
  set_time_limit(3m)
  (meanwhile, event) = (each(Meanwhile.all), each(Event.new_note, :harmless_effect, :new_warning))
  play(() => {
    (theater, ann) = (Theater(), parent_of([maya]))
    theater.publish()
    tab = ann.open_tab("/shows/{theater.show_id}/follow")
    tab.set_storage_full(meanwhile is :full_storage)
    tab.click("Next warning")
    theater.withdraw()
    wait(2s)
    match meanwhile {
      :reload => tab.reload()
      :restart => {
        kill()
        start([])
      }
      :no_signal => tab.set_network(:offline)
      :nothing | :full_storage => {}
    }

    expect tab.is_visible(unavailable)
    happen(event, theater, ann)
    tab.set_network(:ok)
    wait(1m)
    expect says_warnings_changed(tab) == event.changes_warnings
    expect tab.is_visible(if event.changes_warnings { "Before the show" } else { "Warning 1 of 2" })
  })
}
