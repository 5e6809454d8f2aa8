// What's in view in the seat, on a phone. These run in Chromium, since they need a layout.
import test_tabs { BoundingBox, BrowserTab, css, wait }
import server/scenarios
import ./account { joined }
import ./children
import ./long_warnings { fireworks, maya }
import ./main { play }
import ./theater { Theater, effect }

with scenarios
with test_tabs

const mark = "This guide is out of date"

fn sit(theater: Theater, width: Int = 390, height: Int = 664) -> BrowserTab {
  ann = joined("ann")
  _ = ann.send(Server.children.add(maya))
  tab = ann.open_tab("/shows/{theater.show_id}")
  tab.resize(width, height)
  tab.click("Follow in your seat")
  tab
}

// Whether it's all on the screen, above the buttons and their notices.
fn fits(tab: BrowserTab, box: BoundingBox) -> Bool {
  box.y >= 0.0 and box.y + box.height <= tab.bounding_box(css(".follow footer")).y
}

fn is_in_view(tab: BrowserTab, words: Str) -> Bool {
  fits(tab, tab.bounding_box(css("h2, h3, p, strong", text: words)))
}

fn scroll(tab: BrowserTab, pixels: F64) { tab.scroll_by(css(".follow footer"), 0.0, pixels) }

fn scroll_to_end(tab: BrowserTab) {
  scroll(tab, 10_000.0)
  expect fits(tab, tab.bounding_box(css(".up-next")))
}

fn add_bangs(theater: Theater, times: [Str]) {
  for time in times {
    theater.add_effect(effect("Bang at {time}", time, time, :bang, :intense, 2))
  }
}

test "a family that has scrolled down a warning sees the mark come, and sees it at the next" {
  set_time_limit(2m)
  play(() => {
    theater = fireworks()
    tab = sit(theater)
    tab.click("Next warning")
    scroll_to_end(tab)
    add_bangs(theater, ["8:30"])
    wait(2s)
    expect is_in_view(tab, mark) and tab.is_visible("Warning 1 of 2")

    tab.click("Next warning")
    expect is_in_view(tab, mark) and tab.is_visible("Warning 2 of 2")
    scroll_to_end(tab)
    expect is_in_view(tab, mark)
  })
}

test "a family that has scrolled down a warning sees that their warnings have changed" {
  set_time_limit(2m)
  play(() => {
    theater = fireworks()
    tab = sit(theater)
    tab.click("Next warning")
    scroll_to_end(tab)
    add_bangs(theater, ["0:30", "0:40", "0:50"])
    theater.publish()
    wait(2s)
    expect tab.texts(css(".announcements strong"))
      == ["Bang at 0:30", "Bang at 0:40", "Bang at 0:50"]
    expect is_in_view(tab, "Your warnings have changed")
  })
}

test "the next warning and the one before both open at their top" {
  set_time_limit(2m)
  play(() => {
    tab = sit(fireworks())
    tab.click("Next warning")
    scroll_to_end(tab)
    tab.click("Next warning")
    for words in ["Maya's guide", "Warning 2 of 2", "Cat", "Comes 30 sec later"] {
      expect is_in_view(tab, words)
    }

    scroll_to_end(tab)
    tab.click("Back")
    for words in ["Maya's guide", "Lamp", "Comes 1 min later"] { expect is_in_view(tab, words) }
  })
}
