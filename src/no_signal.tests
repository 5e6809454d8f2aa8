// With no signal a family keeps the guide that they have, but never one that's known to be gone.
import test_tabs { BrowserTab, css, wait }
import server/scenarios { TestClient }
import ./account { joined }
import ./children
import ./long_warnings { fireworks, maya }
import ./main { play }
import ./theater { Theater, effect }

with scenarios
with test_tabs

fn parent_of_maya() -> TestClient {
  ann = joined("ann")
  _ = ann.send(Server.children.add(maya))
  ann
}

fn open_from_list(family: TestClient) -> BrowserTab {
  tab = family.open_tab("/")
  tab.click("Fireworks")
  tab
}

fn add_bang(theater: Theater) { theater.add_effect(effect("A cannon", "8:30", "8:30")) }

fn is_marked(tab: BrowserTab) -> Bool { tab.is_visible("This guide is out of date") }

fn has_warnings(tab: BrowserTab) -> Bool {
  screen = tab.screen()
  ["Lamp", "Cat", "Bang ", "Blackout"].any(cue => screen.contains(cue))
}

test "with no signal the seat starts, closes and starts again, and it catches up afterward" {
  play(() => {
    theater = fireworks()
    tab = open_from_list(parent_of_maya())
    tab.set_network(:offline)
    tab.click("Follow in your seat")
    for moment in ["Lamp", "Cat"] {
      tab.click("Next warning")
      expect tab.texts(css(".whose, .landmark h3")) == ["Maya's guide", moment]
    }

    tab.click("Close")
    expect tab.is_visible("Maya's guide") and tab.count(css(".warnings strong")) == 15
    tab.click("Follow in your seat")
    add_bang(theater)
    wait(1m)
    expect tab.is_visible("Before the show") and not is_marked(tab)
    tab.set_network(:ok)
    wait(1m)
    expect is_marked(tab)
  })
}

test "once the seat has heard of a withdrawal, neither Close nor Back shows a warning" {
  is_closed = each(true, false)
  play(() => {
    theater = fireworks()
    tab = open_from_list(parent_of_maya())
    tab.click("Follow in your seat")
    expect has_warnings(tab)
    theater.withdraw()
    wait(2s)
    expect tab.is_visible("This guide isn't available just now. Please ask a member of staff.")
    tab.set_network(:offline)
    if is_closed { tab.click("Close") }
    for _ in 0..2 {
      expect not has_warnings(tab)
      tab.back()
    }

    wait(1m)
    expect not has_warnings(tab)
  })
}

test "after a sign-out, Back shows no warning and no child's name" {
  loses_signal_first = each(false, true)
  play(() => {
    _ = fireworks()
    tab = open_from_list(parent_of_maya())
    tab.click("Follow in your seat")
    tab.click("Close")
    expect has_warnings(tab) and tab.screen().contains("Maya")
    if loses_signal_first { tab.set_network(:offline) }
    tab.click("Sign out")
    wait(1m)
    tab.set_network(:offline)
    for _ in 0..3 {
      tab.back()
      expect not has_warnings(tab) and not tab.screen().contains("Maya")
    }
  })
}
