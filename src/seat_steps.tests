// A family in their seat reads one step at a time, so that step has to hold all that they need.
import test_tabs { BrowserTab, css }
import server/scenarios { becomes_true }
import ../share/show { LaterAct }
import ../share/show_time { clock }
import ../share/sketches { Tens }
import ./account { joined }
import ./children
import ./fixtures/families { fine_with_everything, maya, parent_of, theo }
import ./fixtures/other_shows { two_acts }
import ./fixtures/outing { Outing }
import ./fixtures/screens { is_marked, next_button, open_guide, sit, step_of }
import ./fixtures/theater { Theater, at, effect, moment }
import ./main { play }

with scenarios
with test_tabs

// ## Whose guide it is

test "the seat says whose guide it is" {
  play(() => {
    tab = open_guide(Theater())
    tab.click("Theo")
    tab.click("Follow in your seat")
    expect tab.is_visible("Theo's guide")
  })
}

test "every step in the seat is named for the child whose limits it follows, or as the full guide" {
  play(() => {
    (theater, ann) = (Theater(), joined("ann"))
    theater.publish()
    seat = "/shows/{theater.show_id}/follow"
    _ = ann.send(Server.children.add(maya))
    theos_id = ann.send(Server.children.add(theo))
    for (tab, name) in [
      (ann.open_tab(seat), "Maya's guide"),
      (ann.open_tab("{seat}?child={theos_id}"), "Theo's guide"),
      (joined("bo").open_tab(seat), "The full guide"),
    ] {
      expect tab.is_visible("Before the show") and tab.is_visible(name)
      while tab.is_enabled("Next warning") {
        tab.click("Next warning")
        expect tab.is_visible(name)
      }
    }
  })
}

// ## The start

test "the first step advises keeping the page open or bringing a printout" {
  play(() => {
    tab = open_guide(Theater())
    tab.click("Follow in your seat")
    expect tab.has_text(css(".step"), "Keep this page open, or bring a printout.")
    tab.click("Next warning")
    expect not tab.has_text(css(".step"), "printout")
  })
}

// ## Moments to watch for

test "moments that may come in either order are watched for together" {
  play(() => {
    theater = Theater()
    theater.change_moment("The keeper puts on a coat", it => it.latest = at("14:10"))
    tab = open_guide(theater)
    tab.click("Follow in your seat")
    expect tab.texts(css(".up-next li")) == ["The keeper puts on a coat", "The cat hides"]
    theater.add_effect(effect("A cannon", "20:00", "21:00"))
    expect becomes_true(2s, () => is_marked(tab))
  })
}

test "moments that may come while an effect is still awaited are watched for too" {
  play(() => {
    theater = Theater()
    theater.add_moment(moment("A gull lands", "15:50", "16:00"))
    theater.add_effect(effect("A cannon", "17:00", "17:10"))
    tab = open_guide(theater)
    tab.click("Follow in your seat")
    expect tab.texts(css(".up-next li")) == ["The keeper puts on a coat"]

    // The thunder may not be over until 16:10.
    tab.click("Next warning")
    expect tab.texts(css(".up-next li")) == ["The cat hides", "A gull lands"]
  })
}

// ## Effects to stay ready for

test "the thunder stays on the screen when the family steps on before it has come" {
  play(() => {
    tab = open_guide(Theater())
    tab.click("Follow in your seat")
    tab.click("Next warning")
    tab.click("Next warning")

    // The cat has hidden by 14:40, and the thunder can't come until 15:00.
    expect tab.texts(css(".landmark h3")) == ["The cat hides"]
    expect tab.texts(css(".still-awaited strong")) == ["Thunder"]
    expect tab.texts(css(".still-awaited small"))
      == ["2 min to 4 min after “The keeper puts on a coat”"]
  })
}

test "an announced effect stays on the screen if it may come after the first moment" {
  play(() => {
    theater = Theater()
    theater.add_effect(effect("A cannon", "3:00", "12:30"))
    tab = open_guide(theater)
    tab.click("Follow in your seat")
    tab.click("Next warning")
    expect tab.texts(css(".still-awaited strong")) == ["A cannon"]
    expect tab.texts(css(".still-awaited small")) == ["At 3:00–12:30"]
  })
}

// A moment and an effect soon after it. They're all early in the show, so that many overlap.
data Pair { start: Tens, spread: Tens, wait: Tens, length: Tens }

type Pairs = List<Pair> where it.size <= 5

fn add_pairs(theater: Theater, pairs: Pairs) {
  for i, pair in pairs {
    (seen, heard) = (pair.start * 10, (pair.start + pair.wait % 12) * 10)
    spread = pair.spread % 7 * 10
    theater.add_moment(moment("Moment {i}", clock(seen), clock(seen + spread)))
    theater.add_effect(
      effect("Effect {i}", clock(heard), clock(heard + spread), length: pair.length * 10 + 10)
    )
  }
}

test "each step has every effect so far that may not be over when its moment is seen" (
  pairs: Pairs,
) {
  set_time_limit(2m)
  play(() => {
    theater = Theater()
    add_pairs(theater, pairs)
    theater.publish()
    plan = theater.guide_for(theater.sam).acts[0].plan
    tab = theater.sam.open_tab("/shows/{theater.show_id}/follow")
    var told = copy plan.announced
    for warning in plan.warnings {
      tab.click("Next warning")
      told.extend(warning.effects)
      for it in told {
        is_over = it.timing.latest + it.length <= warning.landmark.timing.earliest
        expect tab.has_text(css(".step"), it.what) == not is_over
      }
    }
  })
}

// ## Acts and intervals

// Which of the two-act show's cues are named on the screen.
fn cues_on(tab: BrowserTab) -> List<Text> {
  cues: List<Text> = ["Lamp", "Blackout", "Flag", "Fog", "Drum", "Cat", "Bang"]
  cues.filter(cue => tab.has_text(css(".step"), cue))
}

test "the interval is a step between the acts' warnings, and no warning lists another act's cues" {
  play(() => {
    tab = joined("ann").open_tab("/shows/{two_acts().show_id}/follow")
    tab.set_network(:offline)
    expect tab.is_visible("Before the show") and cues_on(tab) == ["Lamp", "Drum"]
    expect tab.texts(css(".step h2, .announcements .when")) == ["Act 2", "At 3:00–3:10 in Act 2"]

    tab.click("Next warning")
    expect tab.is_visible("Warning 1 of 3 · Act 1") and cues_on(tab) == ["Lamp", "Blackout", "Flag"]
    tab.click("Next warning")
    expect tab.is_visible("Warning 2 of 3 · Act 1") and cues_on(tab) == ["Flag", "Fog"]
    expect tab.is_visible("This is the last warning of Act 1.")

    tab.click("Next: the interval")
    expect tab.is_visible("The interval after Act 1, usually 15 minutes")
    expect cues_on(tab) == ["Fog", "Drum", "Cat"]
    expect tab.texts(css(".going-on strong, .going-on .overrun"))
      == ["Fog", "May go on into the interval"]
    expect tab.texts(css(".announcements h3, .announcements strong"))
      == ["Talk about these before Act 2", "Drum"]
    expect tab.texts(css(".up-next p, .up-next li")) == ["When Act 2 starts, watch for", "Cat"]

    tab.click("Next warning")
    expect tab.is_visible("Warning 3 of 3 · Act 2") and cues_on(tab) == ["Cat", "Bang"]
    expect tab.is_visible("There are no more warnings after this.")
    expect tab.is_disabled("Next warning")
    tab.click("Back")
    expect cues_on(tab) == ["Fog", "Drum", "Cat"]
  })
}

test "a child who is fine with everything still has a step for the interval" {
  play(() => {
    (theater, ann) = (two_acts(), parent_of([fine_with_everything]))
    tab = ann.open_tab("/shows/{theater.show_id}/follow")
    expect tab.is_visible("Before the show") and cues_on(tab).is_empty()
    expect tab.is_visible("There's no moment to watch for in Act 1.")
    tab.click("Next: the interval")
    expect tab.is_visible("The interval after Act 1, usually 15 minutes")
      and cues_on(tab).is_empty()
    expect tab.is_disabled("Next warning")
  })
}

test "each interval has its own acts' effects, even around an act with no warnings" {
  play(() => {
    theater = two_acts()
    for interval in [5, 6] {
      theater.change_details(it => it.later_acts += [LaterAct { interval, minutes: 10 }])
    }

    theater.add_effect(effect("Wind", "9:00", "9:00", length: 61, act: 3))
    theater.add_moment(moment("Owl", "1:00", "1:00", act: 4))
    theater.add_effect(effect("Hoot", "2:00", "2:00", act: 4))
    theater.publish()
    tab = joined("ann").open_tab("/shows/{theater.show_id}/follow")
    var steps = List<Text>()
    loop {
      steps.push(tab.texts(css(".step > p:first-child, .step strong, .up-next li")).join(" / "))
      if tab.is_disabled(css(next_button)) { break }
      tab.click(css(next_button))
    }

    expect steps == [
      "Before the show / Drum / Wind / Lamp",
      "Warning 1 of 4 · Act 1 / Blackout / Flag",
      "Warning 2 of 4 · Act 1 / Fog",
      "The interval after Act 1, usually 15 minutes / Fog / Drum / Cat",
      "Warning 3 of 4 · Act 2 / Bang",
      "The interval after Act 2, usually 5 minutes / Wind",
      "The interval after Act 3, usually 6 minutes / Wind / Owl",
      "Warning 4 of 4 · Act 4 / Hoot",
    ]
  })
}

// ## All together

fn steps_of(tab: BrowserTab) -> List<Text> {
  var steps = List<Text>()
  loop {
    expect tab.texts(css(".guide-title")) == ["All together"]
    steps.push(step_of(tab))
    if tab.is_disabled(css(next_button)) { return steps }
    tab.click(css(next_button))
  }
}

test "each step names the children that its effects are for, and gives only their help" {
  play(() => {
    tab = sit(Outing().open())
    tab.set_network(:offline)
    both = "To get ready: / Maya: Ear defenders on / Theo: Hold hands"
    expect steps_of(tab) == [
      "Before the show / Drum / For Maya / To get ready: / Maya: Ear defenders on",
      "Warning 1 of 3 · Act 1 / Blackout / For Theo / To get ready: / Theo: Hold hands",
      "Warning 2 of 3 · Act 1 / Fog / For Theo / To get ready: / Theo: Hold hands",
      "The interval after Act 1, usually 15 minutes / Fog / For Theo / Drum / For Maya / {both}",
      "Warning 3 of 3 · Act 2 / Bang / For Maya and Theo / {both}",
    ]
  })
}

test "an effect to stay ready for keeps its names, and those children's help" {
  play(() => {
    outing = Outing()
    outing.change("Theo", it => it.limits.notice = 200)
    outing.theater.add_effect(effect("Roar", "3:00", "39:00", :bang, :intense))
    outing.theater.add_moment(moment("Owl", "30:00", "30:00"))
    outing.theater.publish()

    // The lamp warns Maya of the roar, but is too late for Theo. The owl warns him of the fog.
    steps = steps_of(sit(outing.open()))
    expect steps[2]
      == "Warning 2 of 3 · Act 1 / Fog / For Theo / Roar / For Theo / Roar / For Maya / To get ready: / Maya: Ear defenders on / Theo: Hold hands"
  })
}

test "a step that names nobody has no help" {
  play(() => {
    outing = Outing()
    outing.change("Maya", it => it.limits.bang = 3)
    expect step_of(sit(outing.open())) == "Before the show"
  })
}
