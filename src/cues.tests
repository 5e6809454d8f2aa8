import tasks
import test_tabs { css, wait }
import server/scenarios
import ../share/show { Details }
import ../share/sketches { landmark, show_of }
import ./account { joined }
import ./fixtures/screens { column }
import ./fixtures/theater { Theater, at, effect, moment, storm }
import ./main { play }
import ./people { invited }
import ./shows

with scenarios

test "a cue's times are in order, and within the show" {
  play(() => {
    theater = Theater()
    expect theater.add_effect(effect("A gong", "9:00", "8:59")) fails e
      and e.message == "The latest time can't be before the earliest."
    expect theater.add_moment(moment("A bow", "29:00", "30:01")) fails e
      and e.message == "That's after the show ends, at 30:00."
    theater.add_moment(moment("A bow", "30:00", "30:00"))
  })
}

test "two visible moments can't be described in the same words" {
  play(() => {
    theater = Theater()
    expect theater.add_moment(moment("the cat HIDES ", "20:00", "20:10")) fails e
      and e.message.starts_with("Another moment is described that way")
    expect theater.change_moment(
      "The keeper lights a lamp",
      it => it.what = "The cat hides",
    ) fails e and e.message.starts_with("Another moment is described that way")
  })
}

test "a moment's description needs more than spaces or punctuation to tell it from another's" {
  play(() => {
    theater = Theater()
    expect theater.add_moment(moment("the cat  hides!", "20:00", "20:10")) fails e
      and e.message.starts_with("Another moment is described that way")
    expect theater.change_moment(
      "The keeper lights a lamp",
      it => it.what = "The cat hides.",
    ) fails e and e.message.starts_with("Another moment is described that way")
    theater.add_moment(moment("The cat hides again", "20:00", "20:10"))
  })
}

// What a description is made of. Digits, accents and symbols all tell one from another.
table Sign | small: Str | capital: Str {
  e        | "e"        | "E"
  e_acute  | "é"        | "E\u{301}"
  ya       | "я"        | "Я"
  two      | "2"        | "2"
  plus     | "+"        | "+"
  cat      | "🐱"       | "🐱"
}

const fillers: List<Text> = [
  "",
  " ",
  "\t",
  "\u{a0}",
  "\u{200b}",
  ".",
  "!?",
  "'",
  "’",
  "-",
  "—",
  "_",
  "(",
  "”",
  "…",
  "。",
  "¿",
]

data Styled { sign: Sign, is_capital: Bool, filler: u8 }

type Typing = List<Styled> where 1 <= it.size <= 3

fn typed(typing: Typing) -> Text {
  typing
    .map(it => {
      "{if it.is_capital { it.sign.capital } else { it.sign.small }}{fillers[it.filler % fillers.size]}"
    })
    .join("")
}

test "two descriptions clash just when they differ only by capitals, spaces or punctuation" (
  first: Typing,
  other: Typing,
) {
  show = show_of([landmark(typed(first), 0, 0)], [])
  restyled =
    List.filled_by(first.size, i => Styled { ..other[i % other.size], sign: first[i].sign })
  for second in [restyled, other] {
    entry = moment(typed(second), "1:00", "1:00")
    if second.map(it => it.sign) == first.map(it => it.sign) {
      expect checked_landmark(show, "new", entry) fails _
    } else {
      expect checked_landmark(show, "new", entry) succeeds
    }
  }
}

test "one of a pair that's already saved can be retimed, but not reworded to be as alike" {
  show = show_of([landmark("Lamp", 0, 0), landmark("Lamp.", 60, 60)], [])
  expect checked_landmark(show, "Lamp.", moment("Lamp.", "1:00", "1:30")).timing.latest == 90
  expect checked_landmark(show, "Lamp.", moment("Lamp!", "1:00", "1:00")) fails _
  expect checked_landmark(show, "Lamp.", moment("Lamp", "1:00", "1:00")) fails _
  expect checked_landmark(show, "Lamp.", moment("Lamp again", "1:00", "1:00")) succeeds
}

test "a show can't be cut short of its cues" {
  play(() => {
    Theater { sam, show_id, .. } = Theater()
    too_short = Edit.of(storm, Details { ..storm, minutes: 16 })
    expect sam.send(Server.shows.change_details(show_id, too_short)) fails e
      and e.message.contains("Some cues come later")
    long_enough = Edit.of(storm, Details { ..storm, minutes: 17 })
    expect sam.send(Server.shows.change_details(show_id, long_enough)).minutes == 17
  })
}

test "a screen that's behind can't soften or remove an effect that has been strengthened" {
  play(() => {
    theater = Theater()
    (sam, show_id, door) = (theater.sam, theater.show_id, theater.effect("A door slams"))
    theater.change_effect("A door slams", it => it.intensity = :intense)
    late = Edit.of(EffectEntry(door), EffectEntry { ..EffectEntry(door), what: "A door bangs" })
    expect sam.send(Server.cues.change_effect(show_id, door.id, late)) fails e
      and e.code == "changed_elsewhere"
    expect sam.send(Server.cues.remove_effect(show_id, Seen.of(door))) fails e
      and e.code == "changed_elsewhere"
    expect theater.effect("A door slams").intensity is :intense
  })
}

test "a screen that's behind can't change or remove a moment that has been moved" {
  play(() => {
    theater = Theater()
    (sam, show_id, cat) = (theater.sam, theater.show_id, theater.landmark("The cat hides"))
    theater.change_moment("The cat hides", it => it.latest = at("14:50"))
    late = Edit.of(LandmarkEntry(cat), moment("The cat runs", "14:00", "14:40"))
    expect sam.send(Server.cues.change_landmark(show_id, cat.id, late)) fails e
      and e.code == "changed_elsewhere"
    expect sam.send(Server.cues.remove_landmark(show_id, Seen.of(cat))) fails e
      and e.code == "changed_elsewhere"
    expect theater.landmark("The cat hides").timing == Timing { earliest: 840, latest: 890 }
  })
}

test "a moment that has been removed can't be edited" {
  play(() => {
    theater = Theater()
    (sam, show_id, cat) = (theater.sam, theater.show_id, theater.landmark("The cat hides"))
    sam.send(Server.cues.remove_landmark(show_id, Seen.of(cat)))
    late = Edit.of(LandmarkEntry(cat), moment("The cat runs", "14:00", "14:40"))
    expect sam.send(Server.cues.change_landmark(show_id, cat.id, late)) fails e
      and e.message == "Someone has removed that cue."
    expect theater.show().landmarks.size == 2
  })
}

// A cue is edited, timed and compared with the guide by its id.
test "a new cue never gets the id of another, even of one that has been removed" {
  play(() => {
    theater = Theater()
    (sam, show_id, before) = (theater.sam, theater.show_id, theater.show())
    sam.send(Server.cues.remove_effect(show_id, Seen.of(before.effects[0])))
    sam.send(Server.cues.remove_landmark(show_id, Seen.of(before.landmarks[0])))
    theater.add_effect(EffectEntry(before.effects[0]))
    theater.add_moment(LandmarkEntry(before.landmarks[0]))

    ids = [copy before, theater.show()].flat_map(show => {
      show.effects.map(it => it.id) + show.landmarks.map(it => it.id)
    })

    expect Set.of(ids).size == 7 + 2
  })
}

test "two stage managers add effects at the same time, and none is lost" {
  play(() => {
    theater = Theater()
    managers = [copy theater.sam, invited("sue", :stage_manager).0]
    simulate(only: [], () => {
      _ = tasks.map_index(6, i => {
        adding = Server.cues.add_effect(theater.show_id, effect("Drum {i}", "20:00", "21:00"))
        managers[i % 2].post_call(adding)
      })
    })

    expect theater.show().effects.size == 4 + 6
  })
}

test "neither a coordinator nor a family can change a cue" {
  play(() => {
    theater = Theater()
    (show_id, thunder) = (theater.show_id, theater.effect("Thunder"))
    for caller in [copy theater.cleo, joined("ann")] {
      expect caller.send(Server.cues.add_effect(show_id, effect("A gong", "9:00", "9:00"))) fails e
        and e.kind is :forbidden
      expect caller.send(Server.cues.remove_effect(show_id, Seen.of(thunder))) fails e
        and e.kind is :forbidden
    }
  })
}

// ## Through the page

test "a coordinator reads every cue in running order, and has no buttons" with test_tabs {
  play(() => {
    theater = Theater()
    tab = theater.cleo.open_tab("/backstage/{theater.show_id}")
    expect column(tab, 1) == [
      "The house lights go out",
      "The keeper lights a lamp",
      "A door slams",
      "The keeper puts on a coat",
      "The cat hides",
      "Thunder",
      "Lightning",
    ]
    expect column(tab, 2) == [
      "0:20–0:30", "4:00–5:00", "6:00–7:00", "12:00–13:00", "14:00–14:40", "15:00–16:00",
      "15:30–16:30",
    ]
    expect column(tab, 3)[..3] == ["Darkness", "Visible moment", "Sudden bang"]
    expect column(tab, 4) == ["Strong", "", "Moderate", "", "", "Intense", "Strong"]
    expect column(tab, 5) == ["15 sec", "", "2 sec", "", "", "10 sec", "20 sec"]
    for button in ["Add an effect", "Edit Thunder", "Remove Thunder", "More"] {
      expect not tab.is_visible(button)
    }
  })
}

test "a stage manager adds an effect once, after two mistakes and a lost reply" with test_tabs {
  play(() => {
    theater = Theater()
    tab = theater.sam.open_tab("/backstage/{theater.show_id}")
    tab.click("Add an effect")
    tab.type("What happens", "A foghorn")
    tab.type("Kind", "Loud noise")
    tab.type("Intensity", "Strong, like a hand dryer")
    tab.type("Seconds it lasts", "8")
    tab.type("Earliest start", "20")
    tab.type("Latest start", "19:00")
    tab.click("Save")
    expect tab.has_text(css("dialog"), "minutes and seconds, such as 12:30")
    tab.type("Earliest start", "20:00")
    tab.click("Save")
    expect tab.is_visible("The latest time can't be before the earliest.")
    tab.type("Latest start", "21:00")
    tab.set_network(:lost_reply(1))
    tab.click("Save")
    wait(45s)
    expect EffectEntry(theater.effect("A foghorn"))
      == effect("A foghorn", "20:00", "21:00", :noise, :strong, 8)
    expect column(tab, 1).size == 8 and not tab.is_visible(css("dialog"))
  })
}

test "a stage manager adds, edits and removes cues, and renames the show" with test_tabs {
  play(() => {
    theater = Theater()
    tab = theater.sam.open_tab("/backstage/{theater.show_id}")
    tab.click("Add a moment")
    tab.type("What the audience sees", "A bow")
    tab.type("Earliest start", "29:00")
    tab.type("Latest start", "29:30")
    tab.click("Save")
    tab.click("Edit A bow")
    tab.type("Latest start", "29:45")
    tab.click("Save")
    expect column(tab, 2).last() == "29:00–29:45"

    tab.click("Edit A door slams")
    tab.type("Intensity", "Mild, like a knock on a door")
    tab.click("Save")
    for what in ["Thunder", "The cat hides"] {
      tab.click("Remove {what}")
      tab.click("Remove")
    }

    expect column(tab, 4) == ["Strong", "", "Mild", "", "Strong", ""] and column(tab, 1).size == 6
    tab.click("More")
    tab.click("Edit details")
    tab.type("Title", "The Tempest")
    tab.click("Save")
    expect tab.texts(css("h1")) == ["The Tempest"]
  })
}
