// The seat keeps a family at their step, unless their warnings change and they have to start again.
import calls { Edit, Seen }
import test_tabs { css, role, wait }
import server/scenarios { TestClient, becomes_true, kill, start }
import ../share/child { Child }
import ../share/limits { Limits }
import ../share/show { LaterAct }
import ./account { joined }
import ./children
import ./cues
import ./fixtures/families {
  fine_with_everything, maya, maya_minding_bangs, maya_minding_everything, parent_of, theo,
  theo_minding_the_dark,
}
import ./fixtures/other_shows { fireworks, two_acts }
import ./fixtures/outing { Outing }
import ./fixtures/screens {
  is_dark, next_button, open_from_list, open_guide, says_warnings_changed, sit, step_of, told,
}
import ./fixtures/theater { Theater, at, effect }
import ./main { play }

with scenarios
with test_tabs

// ## What a tab remembers

test "a new tab starts before the show, since it can't tell what its step was counted in" {
  play(() => {
    theater = Theater()
    theater.publish()
    tab = joined("ann").open_tab("/shows/{theater.show_id}/follow?step=2")
    expect tab.is_visible("Before the show") and not says_warnings_changed(tab)
  })
}

test "a step past the end gives the last one, and Close keeps to All together" {
  play(() => {
    page = "/shows/{fireworks().show_id}"
    tab = sit(parent_of([maya_minding_everything, theo]).open_tab("{page}?child=all"), step: 1)
    expect tab.address() == "{page}/follow?child=all&step=1"
    tab.visit("{page}/follow?child=all&step=99")
    expect tab.is_visible("All together") and tab.is_visible("Warning 2 of 2")
    tab.click("Close")
    expect tab.address() == "{page}?child=all"
  })
}

test "a family can step through their warnings on a phone whose storage is full" {
  play(() => {
    tab = open_guide(Theater())
    tab.set_storage_full(true)
    tab.click("Follow in your seat")
    tab.click("Next warning")
    expect tab.is_visible("Warning 1 of 2")
  })
}

// ## When the warnings change

test "a family isn't left past a new warning when the guide is published again" {
  play(() => {
    theater = Theater()
    tab = open_guide(theater)
    tab.click("Follow in your seat")
    tab.click("Next warning")
    tab.click("Next warning")

    // It's announced, since no moment comes before it.
    theater.add_effect(effect("A cannon", "2:00", "2:10"))
    theater.publish()
    wait(2s)
    expect tab.has_text(css(".step"), "A cannon")
    expect tab.has_text(role(:alert), "Your warnings have changed")
  })
}

test "a family in their seat starts again if a new guide has fewer warnings" {
  play(() => {
    theater = Theater()
    tab = open_guide(theater)
    tab.click("Follow in your seat")
    tab.click("Next warning")
    tab.click("Next warning")
    theater.change_moment("The cat hides", it => it.latest = at("15:10"))
    theater.publish()
    expect becomes_true(2s, () => says_warnings_changed(tab))
    tab.click("Next warning")
    expect tab.is_visible("Warning 1 of 1")
    expect tab.texts(css(".effects strong")) == ["Thunder", "Lightning"]

    // A guide that has been withdrawn can't be marked any more, so it has to leave the screen.
    theater.withdraw()
    expect becomes_true(2s, () => not tab.is_visible("Warning 1 of 1"))
    expect tab.is_visible("This guide isn't available just now. Please ask a member of staff.")
  })
}

test "new lengths leave a family at their step, and a new act sends them back to the start" {
  play(() => {
    theater = two_acts()
    tab = joined("ann").open_tab("/shows/{theater.show_id}/follow")
    for button in ["Next warning", "Next warning", "Next: the interval"] { tab.click(button) }
    theater.change_details(it => it.later_acts = [LaterAct { interval: 60, minutes: 35 }])
    theater.publish()
    tab.reload()
    expect tab.is_visible("The interval after Act 1, usually 60 minutes")

    theater.change_details(it => it.later_acts += [LaterAct { interval: 5, minutes: 10 }])
    theater.publish()
    wait(2s)
    expect tab.is_visible("Before the show") and says_warnings_changed(tab)

    // The step that's on the screen goes, with its act.
    while tab.is_enabled(css(next_button)) { tab.click(css(next_button)) }

    theater.change_details(it => _ = it.later_acts.pop())
    theater.publish()
    wait(2s)
    expect tab.is_visible("Before the show") and says_warnings_changed(tab)
  })
}

// Whatever can happen to a guide while Maya's family has it open.
table Event        | changes_warnings: Bool {
  new_warning      | true
  removed_warning  | true
  reworded_moment  | true
  stricter_limits  | true
  other_child      | true
  new_note         | false
  harmless_effect  | false
  unpublished_bang | false
}

fn happen(event: Event, theater: Theater, family: TestClient) {
  own = copy family.send(Server.children.mine())[0]
  match event {
    :new_warning => theater.add_effect(effect("A cannon", "8:00", "8:10"))
    :removed_warning => theater.sam.send(
      Server.cues.remove_effect(theater.show_id, Seen.of(theater.effect("Thunder")))
    )
    :reworded_moment => theater.change_moment("The keeper puts on a coat", it => it.what = "A hat")
    :stricter_limits => {
      stricter = Child { ..maya, limits: Limits { ..maya.limits, bang: 0 } }
      _ = family.send(Server.children.change(own.id, Edit.of(maya, stricter)))
    }
    :other_child => {
      _ = family.send(Server.children.add(theo))
      family.send(Server.children.remove(Seen.of(own)))
    }
    :new_note => {}
    :harmless_effect => theater.add_effect(effect("A tap", "8:00", "8:10", :bang, :mild))
    :unpublished_bang => theater.add_effect(effect("A cannon", "8:00", "8:10"))
  }

  if event is not :unpublished_bang { theater.publish("Again") }
}

test "a family is told and shown every step just when their warnings change, even in a pocket" {
  set_time_limit(3m)
  (event, step) = (each(Event.all), each(0, 2))
  play(() => {
    (theater, ann) = (Theater(), parent_of([maya]))
    theater.publish()
    tab = ann.open_tab("/shows/{theater.show_id}/follow")
    for _ in 0..step { tab.click("Next warning") }

    // The page never sees the old guide turn into the new one.
    tab.hide()
    happen(event, theater, ann)
    tab.reload()
    tab.show()
    expect says_warnings_changed(tab) == event.changes_warnings
    if not event.changes_warnings {
      expect tab.is_visible(if step == 0 { "Before the show" } else { "Warning 2 of 2" })
      return
    }

    plan = theater.guide_for(ann).acts[0].plan
    expect tab.texts(css(".announcements strong")) == plan.announced.map(it => it.what)
    for warning in plan.warnings {
      tab.click("Next warning")
      tab.reload()
      expect tab.texts(css(".landmark h3")) == [warning.landmark.what]
      expect not says_warnings_changed(tab)
    }
  })
}

// ## When the children change

test "if its child is removed, the seat only moves to the next if it was opened by the show's title" {
  is_by_title = each(true, false)
  play(() => {
    (_, ann) = (fireworks(), parent_of([maya_minding_everything, theo]))
    link = if is_by_title { "Fireworks" } else { "Maya: 15 effects to be ready for" }
    tab = sit(open_from_list(ann, link), step: 2)
    ann.send(Server.children.remove(Seen.of(ann.send(Server.children.mine())[0])))
    wait(2s)
    if not is_by_title {
      expect tab.is_visible("That child isn't saved in your account.")
      expect not tab.screen().contains("Theo")
      return
    }

    expect tab.is_visible("Before the show") and tab.is_visible("Theo's guide")
    expect says_warnings_changed(tab)
    tab.click("Next warning")
    waits = tab.texts(css(".effects .when"))
    expect waits.size == 8 and waits.last() == "Comes 8 min 30 sec later"
  })
}

test "a new name leaves the seat at its step, and a change in whom an effect is for doesn't" {
  play(() => {
    outing = Outing()
    tab = sit(outing.open(), step: 2)
    outing.change("Theo", it => it.name = "Teddy")
    expect not says_warnings_changed(tab)
    expect step_of(tab)
      == "Warning 2 of 3 · Act 1 / Fog / For Teddy / To get ready: / Teddy: Hold hands"

    outing.change("Teddy", it => it.limits.bang = 2)
    expect says_warnings_changed(tab) and tab.is_visible("Before the show")
    expect told(tab, ".announcements") == "Drum / For Maya and Teddy"
  })
}

// Kit, who is fine with everything, was saved after Maya and Theo.
table FamilyEvent    | changes_warnings: Bool {
  new_help           | false
  names_swapped      | false
  harmless_notice    | false
  easy_child_added   | false
  easy_child_removed | false
  twin_added         | true
  twin_replaces      | true
  child_removed      | true
  all_removed        | true
}

test "the seat starts again just when an effect is for other children, even in a pocket" {
  set_time_limit(3m)
  event = each(FamilyEvent.all)
  play(() => {
    outing = Outing()
    outing.add(fine_with_everything)
    tab = sit(outing.open(), step: 2)
    tab.hide()
    match event {
      :new_help => outing.change("Theo", it => it.what_helps = "A hug")
      :names_swapped => {
        outing.change("Theo", it => it.name = "Maya")
        outing.change("Maya", it => it.name = "Theo")
      }
      :harmless_notice => outing.change("Theo", it => it.limits.notice = 20)
      :easy_child_added => outing.add(fine_with_everything)
      :easy_child_removed => outing.remove("Kit")
      :twin_added => outing.add(theo_minding_the_dark)
      :twin_replaces => {
        outing.remove("Theo")
        outing.add(theo_minding_the_dark)
      }
      :child_removed => outing.remove("Theo")
      :all_removed => for name in ["Maya", "Theo", "Kit"] { outing.remove(name) }
    }

    tab.reload()
    tab.show()
    expect says_warnings_changed(tab) == event.changes_warnings
    expect tab.is_visible(
      if event.changes_warnings { "Before the show" } else { "Warning 2 of 3 · Act 1" }
    )
  })
}

test "with one child left the seat follows their guide, from the start if the other had an effect" {
  (limits, had_effects) =
    each((maya_minding_bangs.limits, true), (fine_with_everything.limits, false))
  play(() => {
    outing = Outing()
    outing.change("Theo", it => it.limits = limits)
    tab = sit(outing.open(), step: 2)
    outing.remove("Theo")
    expect tab.is_visible("Maya's guide") and tab.count(css(".names")) == 0
    expect says_warnings_changed(tab) == had_effects
      and tab.is_visible("Before the show") == had_effects
  })
}

// ## When the guide is withdrawn

const unavailable = "This guide isn't available just now. Please ask a member of staff."

test "a phone in the seat stays dark through a withdrawal, and comes back by itself" {
  play(() => {
    theater = Theater()
    tab = sit(open_guide(theater), step: 2)
    expect tab.is_visible("Warning 2 of 2")
    theater.withdraw()
    wait(2s)
    expect is_dark(tab)
    expect tab.is_visible(unavailable) and not tab.has_text(css("main"), "Lightning")

    theater.publish()
    wait(2s)
    expect tab.is_visible("Warning 2 of 2") and not tab.is_visible(unavailable)
    expect not says_warnings_changed(tab)

    theater.withdraw()
    wait(2s)
    theater.add_effect(effect("A cannon", "20:00", "21:00"))
    theater.publish()
    wait(2s)
    expect tab.is_visible("Before the show") and says_warnings_changed(tab)
  })
}

type Meanwhile = nothing | reload | restart | no_signal | full_storage

test "a withdrawn guide comes back at its step, or from the start if its warnings have changed" {
  set_time_limit(3m)
  (meanwhile, event) = (each(Meanwhile.all), each(Event.new_note, :harmless_effect, :new_warning))
  play(() => {
    (theater, ann) = (Theater(), parent_of([maya]))
    theater.publish()
    tab = ann.open_tab("/shows/{theater.show_id}/follow")
    tab.set_storage_full(meanwhile is :full_storage)
    tab.click("Next warning")
    theater.withdraw()
    wait(2s)
    match meanwhile {
      :reload => tab.reload()
      :restart => {
        kill()
        start([])
      }
      :no_signal => tab.set_network(:offline)
      :nothing | :full_storage => {}
    }

    expect tab.is_visible(unavailable)
    happen(event, theater, ann)
    tab.set_network(:ok)
    wait(1m)
    expect says_warnings_changed(tab) == event.changes_warnings
    expect tab.is_visible(if event.changes_warnings { "Before the show" } else { "Warning 1 of 2" })
  })
}
