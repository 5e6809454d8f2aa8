// A guide that's out of date has to say so wherever a family reads it.
import test_tabs { css, role }
import server/scenarios { becomes_true }
import ./account { joined }
import ./fixtures/screens { is_marked, open_guide, says_updated }
import ./fixtures/theater { Theater, effect }
import ./main { play }

with scenarios
with test_tabs

fn add_cannon(theater: Theater) { theater.add_effect(effect("A cannon", "20:00", "21:00")) }

test "in the seat, every step of a guide that's out of date says so" {
  play(() => {
    theater = Theater()
    tab = open_guide(theater)
    add_cannon(theater)
    tab.click("Follow in your seat")
    for step in ["Before the show", "Warning 1 of 2", "Warning 2 of 2"] {
      expect tab.is_visible(step) and is_marked(tab)
      expect tab.has_text(role(:alert), "1 new or changed effect is above Maya's limits.")
      if tab.is_enabled("Next warning") { tab.click("Next warning") }
    }

    tab.reload()
    expect tab.is_visible("Warning 2 of 2") and is_marked(tab)
    theater.publish()
    expect becomes_true(2s, () => not is_marked(tab))
  })
}

test "a guide is marked for a family with no child, and for a child whom the change won't trouble" {
  play(() => {
    theater = Theater()
    tabs = [open_guide(theater), joined("bo").open_tab("/shows/{theater.show_id}")]
    theater.add_effect(effect("A tap", "20:00", "20:00", :bang, :mild))
    for tab in tabs {
      expect becomes_true(2s, () => is_marked(tab))
      expect not tab.has_text(role(:alert), "limits")
      tab.click("Follow in your seat")
      expect is_marked(tab)
      tab.click("Next warning")
      expect is_marked(tab)
    }
  })
}

test "a printout has every warning and calm stretch, and says if it's out of date" {
  set_time_limit(2m)
  play(() => {
    theater = Theater()
    tab = open_guide(theater)
    tab.click("Theo")
    tab.set_printing(true)
    expect not tab.is_visible("Print") and not is_marked(tab)
    expect tab.is_visible(
      "A printout can't tell you if the show changes, so check online on the day."
    )
    expect tab.is_visible("Theo's guide")
    expect tab.texts(css(".announcements strong")) == ["The house lights go out"]
    expect tab.texts(css(".landmark h3"))
      == ["The keeper lights a lamp", "The keeper puts on a coat"]
    expect tab.texts(css(".warnings strong")) == ["A door slams", "Thunder", "Lightning"]
    expect tab.texts(css(".when")) == [
      "At 0:20–0:30",
      "Comes 1 min to 3 min later",
      "Comes 2 min to 4 min later",
      "Comes 2 min 30 sec to 4 min 30 sec later",
    ]
    expect tab.texts(css(".calm-list strong")) == ["0:45–5:00", "7:02–14:00", "16:50–30:00"]

    add_cannon(theater)
    expect becomes_true(2s, () => is_marked(tab))
    expect tab.is_visible("1 new or changed effect is above Theo's limits.")
    expect tab.texts(css(".out-of-date li")) == ["New effect"]

    // This printout is the new edition, so it doesn't ask to be printed again.
    theater.publish()
    expect becomes_true(2s, () => not is_marked(tab))
    expect not says_updated(tab)
    tab.set_printing(false)
    expect says_updated(tab)
  })
}
