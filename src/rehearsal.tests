import tasks
import test_tabs { BrowserTab, css, role, wait }
import server/scenarios
import ../share/rehearsal { Mark }
import ../share/show { LaterAct, Timing }
import ./cues
import ./fixtures/other_shows { two_acts }
import ./fixtures/theater { Theater }
import ./main { play }
import ./people { invited }

with scenarios

test "a timed run widens only the cues that fell outside their times, and marks the guide"
    with test_tabs {
  play(() => {
    theater = Theater()
    theater.publish()
    tab = theater.sam.open_tab("/backstage/{theater.show_id}/rehearsal")
    tab.click("Curtain up")
    wait(12s)
    tab.click("Mark The house lights go out")
    tab.click("Mark Thunder")
    tab.click("Undo Thunder")
    tab.reload()
    wait(4m)
    tab.click("Mark The keeper lights a lamp")
    expect tab.texts(role(:timer)) == ["4:12"]
    expect tab.texts(css("li .badge")) == ["0:12, earliest yet", "4:12"]
    tab.click("Save this run")

    expect theater.effect("The house lights go out").timing == Timing { earliest: 12, latest: 30 }
    expect theater.landmark("The keeper lights a lamp").timing
      == Timing { earliest: 240, latest: 300 }
    expect theater.review().changes.size == 1 and theater.review().status is :out_of_date
    tab.click("Time a run")
    expect tab.is_visible("Curtain up")
  })
}

test "every mark of a run is saved, even if only a later one is outside its times" with test_tabs {
  play(() => {
    theater = Theater()
    theater.publish()
    tab = theater.sam.open_tab("/backstage/{theater.show_id}/rehearsal")
    tab.click("Curtain up")
    wait(25s)
    tab.click("Mark The house lights go out")
    wait(5m)
    tab.click("Mark The keeper lights a lamp")
    wait(20s)
    tab.click("Mark A door slams")
    tab.click("Save this run")

    expect theater.effect("The house lights go out").timing == Timing { earliest: 20, latest: 30 }
    expect theater.landmark("The keeper lights a lamp").timing
      == Timing { earliest: 240, latest: 325 }
    expect theater.effect("A door slams").timing == Timing { earliest: 345, latest: 420 }
    expect theater.guide_for(theater.sam).caution?.reasons == some([:effect_moved, :landmark_moved])
  })
}

test "a cue that's marked while a slow save is on its way isn't lost" with test_tabs {
  play(() => {
    theater = Theater()
    tab = theater.sam.open_tab("/backstage/{theater.show_id}/rehearsal")
    tab.click("Curtain up")
    wait(330s)
    tab.click("Mark The keeper lights a lamp")
    tab.set_network(:offline)
    tab.click("Save this run")
    wait(5s)
    tab.click("Mark A door slams")
    tab.set_network(:ok)
    wait(30s)
    expect theater.landmark("The keeper lights a lamp").timing.latest == 330
    expect theater.effect("A door slams").timing.earliest == 335
    expect tab.address() == "/backstage/{theater.show_id}"
  })
}

// Marks the thunder at 0:12, by mistake, and presses Save with no signal.
fn begin_slow_save(theater: Theater) -> BrowserTab {
  tab = theater.sam.open_tab("/backstage/{theater.show_id}/rehearsal")
  tab.click("Curtain up")
  wait(12s)
  tab.click("Mark Thunder")
  tab.set_network(:offline)
  tab.click("Save this run")
  wait(1s)
  tab
}

test "a mark that's on its way to the server can't seem to be taken back" with test_tabs {
  play(() => {
    theater = Theater()
    tab = begin_slow_save(theater)
    expect tab.is_disabled("Undo Thunder") and tab.is_disabled("Discard")

    // The door's mark hasn't been sent.
    tab.click("Mark A door slams")
    wait(1s)
    tab.click("Undo A door slams")
    tab.set_network(:ok)
    wait(30s)
    expect theater.effect("Thunder").timing.earliest == 12
    expect theater.effect("A door slams").timing.earliest == 360
  })
}

test "a slow save doesn't end the next run, which was started in another tab" with test_tabs {
  play(() => {
    theater = Theater()
    other = theater.sam.open_tab("/backstage/{theater.show_id}/rehearsal")
    tab = begin_slow_save(theater)
    other.click("Discard")
    other.click("Discard them")
    other.click("Curtain up")
    wait(5s)
    other.click("Mark A door slams")
    tab.set_network(:ok)
    wait(30s)
    expect other.texts(css("li .badge")) == ["0:05, earliest yet"]
    expect theater.effect("A door slams").timing.earliest == 360
  })
}

table Cue | what: Str {
  thunder | "Thunder"
  door    | "A door slams"
}

type Press = mark(Cue) | undo(Cue) | discard
type Presses = List<Press> where it.size <= 6

fn offers(tab: BrowserTab, button: Str) -> Bool {
  tab.is_visible(button) and tab.is_enabled(button)
}

test "whatever is pressed during a slow save, just the marks that are left on the screen are saved" (
  presses: Presses,
) with test_tabs {
  set_time_limit(2m)
  play(() => {
    theater = Theater()
    tab = begin_slow_save(theater)
    for press in presses {
      button = match press {
        :mark(cue) => "Mark {cue.what}"
        :undo(cue) => "Undo {cue.what}"
        :discard => "Discard"
      }

      if offers(tab, button) { tab.click(button) }
      if offers(tab, "Discard them") { tab.click("Discard them") }
      wait(1s)
    }

    left = Cue.all.filter(cue => tab.is_visible("Undo {cue.what}"))
    tab.set_network(:ok)
    wait(30s)
    expect Cue.all.filter(cue => theater.effect(cue.what).timing.earliest < 60) == left
  })
}

test "a run that can't be saved is kept, to be saved later" with test_tabs {
  play(() => {
    theater = Theater()
    tab = theater.sam.open_tab("/backstage/{theater.show_id}/rehearsal")
    tab.click("Curtain up")
    wait(12s)
    tab.click("Mark The house lights go out")
    tab.set_network(:offline)
    tab.click("Save this run")
    wait(5m)
    tab.set_network(:ok)
    tab.reload()
    expect tab.texts(css("li .badge")) == ["0:12, earliest yet"]
    tab.click("Save this run")
    expect theater.effect("The house lights go out").timing == Timing { earliest: 12, latest: 30 }
  })
}

// Marks the house lights at 0:12, and comes back to the stopwatch this long after curtain-up.
fn leave_running(theater: Theater, time: Duration) -> BrowserTab {
  stopwatch = "/backstage/{theater.show_id}/rehearsal"
  tab = theater.sam.open_tab(stopwatch)
  tab.click("Curtain up")
  wait(12s)
  tab.click("Mark The house lights go out")
  tab.close()
  wait(time - 12s)
  theater.sam.open_tab(stopwatch)
}

test "a stopwatch that has stopped has its Now buttons off, and still saves or discards its marks"
    with test_tabs {
  is_saved = each(true, false)
  play(() => {
    theater = Theater()
    tab = leave_running(theater, 7h)
    expect tab.texts(role(:timer)) == ["Stopped"] and tab.is_disabled("Mark Thunder")
    if is_saved {
      tab.click("Save this run")
      tab.click("Time a run")
    } else {
      tab.click("Discard")
      tab.click("Discard them")
    }

    expect tab.is_visible("Curtain up")
    expect theater.effect("The house lights go out").timing.earliest
      == if is_saved { 12 } else { 20 }
  })
}

test "up to the moment that it stops and past it, every Now button that's on makes a mark"
    with test_tabs {
  play(() => {
    theater = Theater()
    tab = leave_running(theater, 6h - 3s)
    for second in 0..8 {
      is_running = tab.texts(role(:timer)) != ["Stopped"]
      expect is_running == (second <= 3)
      for cue in Cue.all {
        expect tab.is_enabled("Mark {cue.what}") == is_running
        if not is_running { continue }
        tab.click("Mark {cue.what}")
        tab.click("Undo {cue.what}")
      }

      wait(1s)
    }
  })
}

fn change_user(tab: BrowserTab, name: Str) {
  tab.click("Sign out")
  tab.type("Email", "{name}@example.com")
  tab.type("Password", "a-password")
  tab.click("Sign in")
}

test "a run that isn't saved waits for its stage manager through a sign-out" with test_tabs {
  play(() => {
    theater = Theater()
    stopwatch = "/backstage/{theater.show_id}/rehearsal"
    tab = theater.sam.open_tab(stopwatch)
    tab.click("Curtain up")
    wait(12s)
    tab.click("Mark The house lights go out")

    change_user(tab, "admin")
    tab.visit(stopwatch)
    expect tab.is_visible("Curtain up")
    change_user(tab, "sam")
    tab.visit(stopwatch)
    expect tab.texts(css("li .badge")) == ["0:12, earliest yet"]
    tab.click("Save this run")
    expect theater.effect("The house lights go out").timing == Timing { earliest: 12, latest: 30 }
  })
}

test "two runs that are saved at once both count, and a late one lengthens the show" {
  play(() => {
    theater = Theater()
    (managers, cat) =
      ([copy theater.sam, invited("sue", :stage_manager).0], theater.landmark("The cat hides").id)
    runs: List<List<Mark>> = [
      [Mark { cue_id: cat, at: 800 }, Mark { cue_id: "removed", at: 9_000 }],
      [Mark { cue_id: cat, at: 1_801 }],
    ]
    simulate(only: [], () => {
      _ = tasks.map_index(
        2,
        i => managers[i].post_call(Server.cues.record_run(theater.show_id, 1, runs[i])),
      )
    })

    expect theater.landmark("The cat hides").timing == Timing { earliest: 800, latest: 1_801 }
    expect theater.show().details.minutes == 31
    expect theater.cleo.send(Server.cues.record_run(theater.show_id, 1, runs[0])) fails e
      and e.kind is :forbidden
  })
}

// ## Acts

// Marks Cat at 5:10 and Bang at 31:10.
fn time_act_2(theater: Theater) -> BrowserTab {
  stopwatch = "/backstage/{theater.show_id}/rehearsal"
  var tab = theater.sam.open_tab(stopwatch)
  tab.click("Curtain up on Act 2")
  expect tab.count(css("li .mark")) == 3 and tab.is_visible("Mark Drum")

  // A closed tab doesn't tick, which keeps the test quick.
  for (time, cue) in [(310s, "Cat"), (26m, "Bang")] {
    tab.close()
    wait(time)
    tab = theater.sam.open_tab(stopwatch)
    expect tab.texts(css(".stopwatch .badge")) == ["Act 2"]
    tab.click("Mark {cue}")
  }

  tab
}

test "a run of one act offers only its cues, widens only those, and lengthens only that act"
    with test_tabs {
  play(() => {
    theater = two_acts()
    before = theater.show()
    tab = time_act_2(theater)
    tab.click("Save this run")
    expect tab.texts(css(".toast[data-kind=success]")).size == 1
    expect theater.landmark("Cat").timing == Timing { earliest: 310, latest: 330 }
    expect theater.effect("Bang").timing == Timing { earliest: 460, latest: 1_870 }

    after = theater.show()
    expect after.details.later_acts == [LaterAct { interval: 15, minutes: 32 }]
    expect after.details.minutes == 40
    expect after.landmarks_in(1) == before.landmarks_in(1)
    expect after.effects_in(1) == before.effects_in(1)
  })
}

test "a mark whose cue has moved to another act is skipped, and its stage manager is told"
    with test_tabs {
  loses_the_reply = each(false, true)
  play(() => {
    theater = two_acts()
    tab = time_act_2(theater)
    theater.change_moment("Cat", it => it.act = 1)
    wait(2s)
    if loses_the_reply { tab.set_network(:lost_reply(1)) }
    tab.click("Save this run")
    wait(10m)
    expect tab.has_text(css(".toast"), "moved to another act, so their marks were skipped: “Cat”.")
    expect theater.landmark("Cat").timing == Timing { earliest: 320, latest: 330 }
    expect theater.effect("Bang").timing == Timing { earliest: 460, latest: 1_870 }
  })
}

test "a run can still be saved after its act has been emptied and removed" with test_tabs {
  play(() => {
    theater = two_acts()
    tab = time_act_2(theater)
    theater.change_moment("Cat", it => it.act = 1)
    for what in ["Drum", "Bang"] { theater.change_effect(what, it => it.act = 1) }
    theater.change_details(it => it.later_acts = [])
    before = theater.show()
    wait(2s)
    tab.click("Save this run")
    expect tab.has_text(css(".toast"), "skipped: “Cat”, “Bang”.") and theater.show() == before
  })
}
