// Acts and intervals, in the show that `two_acts` gives.
import calls { Edit }
import tasks
import test_tabs { BrowserTab, css, role, wait }
import server/scenarios { TestClient }
import ../share/show { Details, LaterAct }
import ./account { joined }
import ./cues
import ./fixtures/families { fine_with_everything, parent_of }
import ./fixtures/other_shows { parade, two_acts }
import ./fixtures/screens { column, is_marked, open_page, says_updated }
import ./fixtures/theater { Theater, at, effect, moment }
import ./guides { Caution }
import ./main { play }
import ./readings
import ./shows

with scenarios
with test_tabs

// Ann has no child saved, so she's warned of everything with 30 seconds' notice.
fn ann_who_has_read(theater: Theater) -> TestClient {
  ann = joined("ann")
  ann.send(Server.readings.open(theater.show_id, theater.guide_for(ann).fingerprint))
  ann
}

fn add_act(theater: Theater) {
  theater.change_details(it => it.later_acts += [LaterAct { interval: 10, minutes: 20 }])
}

fn remove_act(theater: Theater) { theater.change_details(it => _ = it.later_acts.pop()) }

// The coordinator's list, as "what: how: values".
fn listed_changes(theater: Theater) -> List<Text> {
  tab = theater.cleo.open_tab("/backstage/{theater.show_id}/guide")
  (hows, values) = (tab.texts(css(".changes .badge")), tab.texts(css(".changes small")))
  whats = tab.texts(css(".changes .what"))
  List.filled_by(whats.size, i => "{whats[i]}: {hows[i]}: {values[i]}")
}

// ## Acts and their lengths

fn open_details(theater: Theater) -> BrowserTab {
  tab = theater.sam.open_tab("/backstage/{theater.show_id}")
  tab.click("More")
  tab.click("Edit details")
  tab
}

test "a stage manager adds acts up to the fifth, changes their lengths, and removes the last" {
  play(() => {
    theater = Theater()
    tab = open_details(theater)
    expect not tab.has_text(css("dialog"), "Act 1")
    for act in 2..=5 {
      tab.click("Add an act")
      tab.type("Interval {act - 1}, in minutes", "{act + 10}")
      tab.type("Act {act}, in minutes", "{act + 20}")
    }

    expect tab.is_disabled("Add an act")
    tab.type("Act 1, in minutes", "35")
    tab.type("Interval 2, in minutes", "61")
    tab.type("Act 3, in minutes", "361")
    tab.click("Save")
    expect tab.is_visible("Enter an interval of 1 to 60 minutes.")
    expect tab.is_visible("Enter a running time of 1 to 360 minutes.")
    tab.type("Interval 2, in minutes", "60")
    tab.type("Act 3, in minutes", "360")
    tab.click("Save")
    expect theater.show().details.acts().map(it => (it.minutes, it.interval_after else 0))
      == [(35, 12), (22, 60), (360, 14), (24, 15), (25, 0)]
    expect tab.has_text(css("hgroup"), "466 minutes in 5 acts, plus 4 intervals")

    tab.click("More")
    tab.click("Edit details")
    for act in reverse 2..=5 {
      tab.click("Remove Act {act}")
      wait(1s)
    }

    expect not tab.is_visible("Remove Act 1")
    tab.click("Save")
    expect tab.is_visible("35 minutes, counted from curtain-up")
  })
}

test "the server refuses a sixth act, and any that a coordinator adds" {
  play(() => {
    theater = two_acts()
    for count in [5, 6] {
      acts = List.filled(count - 1, `{"interval":15,"minutes":30}`).join(",")
      details = `{"title":"A play","synopsis":"","minutes":30,"later_acts":[` + acts + "]}"
      adding = theater.sam.new_call(Server.shows.add(parade))
      reply = scenarios.Call { ..adding, body: `{"details":` + details + "}" }.send()
      expect reply.contains("A show can have up to 5 acts.") == (count == 6)
    }

    expect theater.sam.send(Server.shows.list()).map(it => it.details.act_count()) == [5, 2]
    longer = Details { ..parade, later_acts: parade.later_acts + parade.later_acts }
    expect theater.cleo.send(
      Server.shows.change_details(theater.show_id, Edit.of(parade, longer))
    ) fails e and e.kind is :forbidden
  })
}

test "an empty third act marks the guide until it's removed, or published as a new edition" {
  play(() => {
    theater = two_acts()
    ann = ann_who_has_read(theater)
    add_act(theater)
    expect theater.guide_for(ann).caution?.reasons == some([:acts_changed])
    expect theater.guide_for(ann).details == parade
    expect listed_changes(theater) == ["Acts: Different number of acts: From 2 to 3"]
    remove_act(theater)
    expect theater.guide_for(ann).caution is none

    add_act(theater)
    theater.publish()
    expect theater.guide_for(ann).caution is none and theater.guide_for(ann).reading is :updated
    remove_act(theater)
    expect theater.guide_for(ann).caution is not none
  })
}

test "a new title, synopsis or length neither marks the guide nor makes a new edition" {
  play(() => {
    theater = two_acts()
    ann = ann_who_has_read(theater)
    later_acts: List<LaterAct> = [LaterAct { interval: 60, minutes: 31 }]
    theater.change_details(it => it = Details {
      title: "Fair",
      synopsis: "Fun",
      minutes: 45,
      later_acts,
    })

    expect theater.guide_for(ann).caution is none
    expect theater.review().changes.map(it => "{it.what}: {it.was else ""} > {it.now else ""}") == [
      "Title: “The Parade” > “Fair”",
      "What it's about: “” > “Fun”",
      "Act 1: 40 min > 45 min",
      "Interval 1: 15 min > 60 min",
      "Act 2: 30 min > 31 min",
    ]

    theater.publish()
    expect theater.guide_for(ann).reading is :same
    expect ann.open_tab("/").is_visible("76 minutes in 2 acts, plus an interval")
  })
}

test "a form that's behind stops, and shows an act's length that was saved elsewhere" {
  play(() => {
    theater = two_acts()
    tab = open_details(theater)
    tab.type("Interval 1, in minutes", "20")
    theater.change_details(it => it.later_acts[0].minutes = 47)
    wait(2s)
    tab.click("Save")
    expect tab.has_text(css("form"), "That wasn't saved")
    expect tab.has_text(css("form"), "an act of 40 min, an interval of 15 min, an act of 47 min")
    expect theater.show().details.later_acts == [LaterAct { interval: 15, minutes: 47 }]
  })
}

// ## Cues

test "a cue has to be within an act of the show, and moments differ across all of them" {
  play(() => {
    theater = two_acts()
    expect theater.add_effect(effect("Gong", "30:00", "30:01", act: 2)) fails e
      and e.message == "That's after Act 2 ends, at 30:00."
    theater.add_effect(effect("Gong", "30:00", "30:01", act: 1))
    expect theater.change_effect("Gong", it => it.act = 2) fails e
      and e.message == "That's after Act 2 ends, at 30:00."
    expect theater.add_moment(moment("Bow", "0:00", "0:00", act: 3)) fails e
      and e.message == "The show has no Act 3."
    expect theater.add_moment(moment("lamp!", "1:00", "1:00", act: 2)) fails e
      and e.message.starts_with("Another moment is described that way")
  })
}

test "an act can't be cut short of its cues, or removed while it has any" {
  play(() => {
    theater = two_acts()
    tab = open_details(theater)
    tab.type("Act 2, in minutes", "7")
    tab.click("Save")
    expect tab.texts(css(".field-row .field-error"))
      == ["Some cues come later than that. Move or remove them first."]
    tab.type("Act 2, in minutes", "8")
    tab.click("Save")
    expect theater.show().details.later_acts[0].minutes == 8

    expect remove_act(theater) fails e
      and e.message == "Act 2 still has cues. Move or remove them first."
    for what in ["Drum", "Bang"] { theater.change_effect(what, it => it.act = 1) }
    expect remove_act(theater) fails _
    theater.change_moment("Cat", it => it.act = 1)
    remove_act(theater)
  })
}

test "if an act is removed just as a cue is added to it, only one of them goes through" {
  play(() => {
    theater = two_acts()
    add_act(theater)
    removing = Server.shows.change_details(theater.show_id, Edit.of(theater.show().details, parade))
    adding = Server.cues.add_effect(theater.show_id, effect("Gong", "1:00", "1:00", act: 3))
    simulate(only: [], () => {
      _ = tasks.map_index(2, i => {
        if i == 0 { theater.sam.post_call(removing) } else { theater.sam.post_call(adding) }
      })
    })

    expect [(2, 4), (3, 5)].has((theater.show().details.act_count(), theater.show().effects.size))
  })
}

test "the cue sheet goes act by act, and a cue's act is chosen when it's added, and can be changed" {
  play(() => {
    theater = two_acts()
    tab = theater.sam.open_tab("/backstage/{theater.show_id}")
    tab.click("Add a moment")
    tab.type("What the audience sees", "Owl")
    tab.type("Earliest start", "4:00")
    tab.type("Latest start", "4:00")
    tab.click("Save")
    expect theater.show().landmarks.size == 3
    tab.type(role(:field, "Act"), "Act 2")
    tab.click("Save")
    tab.click("Edit Bang")
    tab.type(role(:field, "Act"), "Act 1")
    tab.click("Save")
    expect column(tab, 1) == ["Lamp", "Blackout", "Bang", "Flag", "Fog", "Drum", "Owl", "Cat"]
    expect column(tab, 2) == List.filled(5, Text("Act 1")) + List.filled(3, Text("Act 2"))
    expect column(tab, 3)[2] == "7:40–7:50"
  })
}

fn expect_buttons_in_view(tab: BrowserTab, rows: Int) {
  sheet = tab.bounding_box(css(".cue-sheet"))
  buttons = tab.bounding_boxes(css(".actions button"))
  expect buttons.size == 2 * rows and not tab.overflows_horizontally(css("main"))
  for it in buttons {
    expect sheet.x <= it.x and it.x + it.width <= sheet.x + sheet.width
  }
}

test "every row's Edit and Remove buttons are in view at 900 pixels, and if the row can't fit" {
  set_time_limit(2m)
  play(() => {
    theater = two_acts()
    theater.add_effect(effect("Sparkle", "20:00", "20:10", :flash, :mild, 5, act: 2))
    tab = theater.sam.open_tab("/backstage/{theater.show_id}")
    tab.resize(900, 900)
    expect_buttons_in_view(tab, 8)
    expect not tab.overflows_horizontally(css(".cue-sheet"))

    theater.change_details(it => it.minutes = 360)
    theater.add_effect(effect("W".repeat(140), "5:00:00", "5:59:59", :flash, :moderate, 3_599))
    wait(2s)
    for width in [1_280, 900, 769, 768] {
      tab.resize(width, 900)
      expect_buttons_in_view(tab, 9)
    }
  })
}

// ## The guide

fn expect_the_whole_guide(tab: BrowserTab, interval: Int) {
  expect tab.texts(css(".act-title, .interval"))
    == ["Act 1", "Interval, usually {interval} minutes", "Act 2"]
  expect tab.texts(css(".announcements strong")) == ["Drum"]
  expect tab.texts(css("#act-2 .announcements .when")) == ["At 3:00–3:10 in Act 2"]
  expect tab.texts(css("#act-1 .landmark h3")) == ["Lamp", "Flag"]
  expect tab.texts(css("#act-2 .landmark h3")) == ["Cat"]
  expect tab.texts(css(".landmark p"))
    == ["At 2:00–2:10 in Act 1", "At 38:00–38:20 in Act 1", "At 5:20–5:30 in Act 2"]
  expect tab.texts(css(".warnings .step-number")) == ["1", "2", "3"]
  expect tab.texts(css(".marks a")) == ["1", "2", "3"]
  expect tab.texts(css(".warnings strong")) == ["Blackout", "Fog", "Bang"]
  expect tab.texts(css(".warnings .when")) == [
    "Comes 2 min 50 sec to 3 min 5 sec later",
    "Comes 40 sec to 1 min 30 sec later",
    "Comes 2 min 10 sec to 2 min 30 sec later",
  ]

  expect tab.texts(css("#warning-2 .overrun")) == ["May go on into the interval"]
  expect tab.count(css(".overrun")) == 1 and tab.count(css(".dark-moments")) == 0
  expect tab.texts(css(".calm-list strong")) == [
    "0:00–4:30 in Act 1",
    "6:35–38:30 in Act 1",
    "0:00–2:30 in Act 2",
    "3:15–7:10 in Act 2",
    "7:52–30:00 in Act 2",
  ]

  expect tab.texts(css(".show-calm-total, .calm-total")) == [
    "64 min 58 sec of the 70 min is calm. The interval isn't counted.",
    "36 min 25 sec of the 40 min in Act 1 is calm:",
    "28 min 33 sec of the 30 min in Act 2 is calm:",
  ]
}

test "the guide and its preview go act by act, and are the same however long the interval is" {
  play(() => {
    theater = two_acts()
    guide = joined("ann").open_tab("/shows/{theater.show_id}")
    preview = theater.cleo.open_tab("/backstage/{theater.show_id}/guide")
    for tab in [guide, preview] { expect_the_whole_guide(tab, 15) }
    expect guide.attribute(css("#act-2 .marks a"), "href") == "#warning-3"
    expect guide.attribute(css("#act-2 .lane.kind-bang .bar:first-child"), "style")
      == "left: 10%; width: 0.83%;"

    theater.change_details(it => it.later_acts[0].interval = 60)
    wait(2s)
    expect not is_marked(guide)
    theater.publish()
    wait(2s)
    for tab in [guide, preview] { expect_the_whole_guide(tab, 60) }
    expect not says_updated(guide)
  })
}

test "on a phone each act's lanes are named, and a printout has every act" {
  set_time_limit(2m)
  play(() => {
    theater = two_acts()
    tab = joined("ann").open_tab("/shows/{theater.show_id}")
    tab.resize(390, 800)
    expect tab.texts(css("#act-1 .lane-name > span:last-child"))
      == ["Watch for", "Calm", "Dark", "Smoke", "Minutes in Act 1"]
    expect tab.texts(css("#act-2 .lane-name > span:last-child"))
      == ["Watch for", "Calm", "Bangs", "Minutes in Act 2"]
    expect not tab.overflows_horizontally(css("main"))
    tab.set_printing(true)
    expect_the_whole_guide(tab, 15)
  })
}

test "an effect may go on into the interval just if it can outlast an act that has one after it" {
  (length, overruns) = each((30, 0), (31, 1))
  play(() => {
    theater = two_acts()
    theater.change_effect("Fog", it => it.length = length)
    theater.add_effect(effect("Finale", "29:00", "30:00", length: 600, act: 2))
    theater.publish()
    expect joined("ann").open_tab("/shows/{theater.show_id}").count(css(".overrun")) == overruns
  })
}

test "the effects that are within a child's limits say their acts too" {
  play(() => {
    (theater, ann) = (two_acts(), parent_of([fine_with_everything]))
    tab = ann.open_tab("/shows/{theater.show_id}")
    expect tab.is_visible("This guide has nothing to warn you of.")
    expect tab.texts(css(".calm-list strong")) == ["0:00–40:00 in Act 1", "0:00–30:00 in Act 2"]
    tab.click(css("summary"))
    expect tab.texts(css("details .when, details .overrun")) == [
      "At 5:00–5:05 in Act 1",
      "At 39:00–39:30 in Act 1",
      "May go on into the interval",
      "At 3:00–3:10 in Act 2",
      "At 7:40–7:50 in Act 2",
    ]
  })
}

// ## Changes

test "moving an effect to another act marks the guide, until it's moved back or published" {
  play(() => {
    theater = two_acts()
    ann = ann_who_has_read(theater)
    theater.change_effect("Bang", it => it.act = 1)
    expect theater.guide_for(ann).caution
      == Caution { reasons: [:effect_other_act], surprises_above_limits: 1 }
    expect listed_changes(theater) == ["Bang: Effect moved to another act: From Act 2 to Act 1"]

    theater.change_effect("Bang", it => it.act = 2)
    expect theater.guide_for(ann).caution is none
    theater.publish()
    expect theater.guide_for(ann).reading is :same

    theater.change_effect("Bang", it => it.act = 1)
    theater.publish()
    tab = ann.open_tab("/shows/{theater.show_id}")
    expect says_updated(tab) and theater.guide_for(ann).caution is none
    expect tab.texts(css(".landmark h3"))[0] == "Lamp"
    expect tab.texts(css("#warning-1 strong")) == ["Blackout", "Bang"]
    expect tab.texts(css("#warning-1 .when"))[1] == "Comes 5 min 30 sec to 5 min 50 sec later"
  })
}

test "so does moving a moment, and the list says if a blackout hides it there" {
  play(() => {
    theater = two_acts()
    ann = ann_who_has_read(theater)
    theater.change_moment("Cat", it => it = moment("Cat", "5:20", "5:31", act: 1))
    expect listed_changes(theater) == [
      "Cat: Visible moment's times changed: From 5:20–5:30 in Act 2 to 5:20–5:31 in Act 1",
      "Cat: Moment moved to another act: From Act 2 to Act 1",
      "Cat: Moment hidden by a blackout: From in sight to hidden by “Blackout”",
    ]

    theater.change_moment("Cat", it => it = moment("Cat", "5:20", "5:30", act: 2))
    theater.change_moment("Lamp", it => it.act = 2)
    expect theater.guide_for(ann).caution
      == Caution { reasons: [:landmark_other_act], surprises_above_limits: 0 }
    theater.publish()
    expect theater.guide_for(ann).reading is :updated
  })
}

test "changes are listed by their sort, effects first, and a family is told only the risky sorts" {
  play(() => {
    theater = two_acts()
    theater.change_moment("Flag", it => it = moment("Banner", "20:00", "20:30", act: 2))
    theater.change_effect(
      "Fog",
      it => it = effect("Mist", "21:00", "21:10", :smoke, :moderate, 120, act: 2),
    )
    theater.change_moment("Lamp", it => it.latest = at("2:05"))
    theater.change_effect("Drum", it => it.latest = at("3:05"))
    expect listed_changes(theater) == [
      "Mist: Effect's times changed: From 39:00–39:30 in Act 1 to 21:00–21:10 in Act 2",
      "Mist: Effect moved to another act: From Act 1 to Act 2",
      "Mist: Effect reworded: From “Fog” to “Mist”",
      "Banner: Visible moment's times changed: From 38:00–38:20 in Act 1 to 20:00–20:30 in Act 2",
      "Banner: Moment moved to another act: From Act 1 to Act 2",
      "Banner: Visible moment reworded: From “Flag” to “Banner”",
      "Drum: Times narrowed: From 3:00–3:10 in Act 2 to 3:00–3:05 in Act 2",
      "Lamp: Times narrowed: From 2:00–2:10 in Act 1 to 2:00–2:05 in Act 1",
    ]

    tab = open_page(joined("ann"), theater)
    expect tab.texts(css(".out-of-date li")) == [
      "Effect's times changed",
      "Effect moved to another act",
      "Effect reworded",
      "Visible moment's times changed",
      "Moment moved to another act",
      "Visible moment reworded",
    ]

    for new in ["Mist", "Banner", "21:10", "20:30"] { expect not tab.screen().contains(new) }
  })
}

test "the coordinator is given an effect's old and new lengths, and a family neither" {
  play(() => {
    theater = two_acts()
    theater.change_effect("Bang", it => it.length = 10)
    expect listed_changes(theater) == ["Bang: Longer effect: From 2 sec to 10 sec"]
    ann = joined("ann")
    expect theater.guide_for(ann).caution
      == Caution { reasons: [:effect_longer], surprises_above_limits: 1 }
    expect not ann.open_tab("/shows/{theater.show_id}").has_text(css("main"), "Lasts 10 sec")
  })
}
