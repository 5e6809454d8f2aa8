// A family in their seat reads one step at a time, so that step has to hold all that they need.
import test_tabs { css, role, wait }
import server/scenarios
import ../share/show_time { clock }
import ../share/sketches { Tens }
import ./guides { open_guide }
import ./main { play }
import ./theater { Theater, effect, moment }

with scenarios
with test_tabs

test "the thunder stays on the screen when the family steps on before it has come" {
  play(() => {
    tab = open_guide(Theater())
    tab.click("Follow in your seat")
    tab.click("Next warning")
    tab.click("Next warning")

    // The cat has hidden by 14:40, and the thunder can't come until 15:00.
    expect tab.texts(css(".landmark h3")) == ["The cat hides"]
    expect tab.texts(css(".still-awaited strong")) == ["Thunder"]
    expect tab.texts(css(".still-awaited small"))
      == ["2 min to 4 min after “The keeper puts on a coat”"]
  })
}

test "an announced effect stays on the screen if it may come after the first moment" {
  play(() => {
    theater = Theater()
    theater.add_effect(effect("A cannon", "3:00", "12:30"))
    tab = open_guide(theater)
    tab.click("Follow in your seat")
    tab.click("Next warning")
    expect tab.texts(css(".still-awaited strong")) == ["A cannon"]
    expect tab.texts(css(".still-awaited small")) == ["At 3:00–12:30"]
  })
}

// A moment and an effect soon after it. They're all early in the show, so that many overlap.
data Pair { start: Tens, spread: Tens, wait: Tens, length: Tens }

type Pairs = List<Pair> where it.size <= 5

fn add_pairs(theater: Theater, pairs: Pairs) {
  for i, pair in pairs {
    (seen, heard) = (pair.start * 10, (pair.start + pair.wait % 12) * 10)
    spread = pair.spread % 7 * 10
    theater.add_moment(moment("Moment {i}", clock(seen), clock(seen + spread)))
    theater.add_effect(
      effect("Effect {i}", clock(heard), clock(heard + spread), length: pair.length * 10 + 10)
    )
  }
}

test "each step has every effect so far that may not be over when its moment is seen" (
  pairs: Pairs,
) {
  set_time_limit(2m)
  play(() => {
    theater = Theater()
    add_pairs(theater, pairs)
    theater.publish()
    plan = theater.sam.send(Server.guides.one(theater.show_id, none)).plan
    tab = theater.sam.open_tab("/shows/{theater.show_id}/follow")
    var told = copy plan.announced
    for warning in plan.warnings {
      tab.click("Next warning")
      told.extend(warning.effects)
      for it in told {
        is_over = it.timing.latest + it.length <= warning.landmark.timing.earliest
        expect tab.has_text(css(".step"), it.what) == not is_over
      }
    }
  })
}

// ## When the warnings change

test "a family isn't left past a new warning when the guide is published again" {
  play(() => {
    theater = Theater()
    tab = open_guide(theater)
    tab.click("Follow in your seat")
    tab.click("Next warning")
    tab.click("Next warning")

    // It's announced, since no moment comes before it.
    theater.add_effect(effect("A cannon", "2:00", "2:10"))
    theater.publish()
    wait(2s)
    expect tab.has_text(css(".step"), "A cannon")
    expect tab.has_text(role(:alert), "Your warnings have changed")
  })
}
