// How the seat looks: what's in view on a phone, and that it's dark.
import calls { Seen }
import test_tabs { BoundingBox, BrowserTab, css, wait }
import server/scenarios
import ../share/show { LaterAct }
import ./account { joined }
import ./children
import ./fixtures/families { maya, maya_minding_everything, parent_of }
import ./fixtures/other_shows { fireworks }
import ./fixtures/screens { is_dark, next_button, open_page, sit }
import ./fixtures/theater { Theater, effect }
import ./main { play }

with scenarios
with test_tabs

const mark = "This guide is out of date"

table Phone | width: Int | height: Int {
  upright   | 390        | 664
  sideways  | 664        | 390
}

fn open_on_phone(theater: Theater, phone: Phone = :upright) -> BrowserTab {
  tab = open_page(parent_of([maya_minding_everything]), theater)
  tab.resize(phone.width, phone.height)
  tab
}

// Whether it's all on the screen, above the buttons and their notices.
fn fits(tab: BrowserTab, box: BoundingBox) -> Bool {
  box.y >= 0.0 and box.y + box.height <= tab.bounding_box(css(".follow footer")).y
}

fn is_in_view(tab: BrowserTab, words: Str) -> Bool {
  fits(tab, tab.bounding_box(css("h2, h3, p, strong", text: words)))
}

fn scroll(tab: BrowserTab, pixels: F64) { tab.scroll_by(css(".follow footer"), 0.0, pixels) }

fn scroll_to_end(tab: BrowserTab) {
  scroll(tab, 10_000.0)
  expect fits(tab, tab.bounding_box(css(".up-next")))
}

fn add_bangs(theater: Theater, times: [Str]) {
  for time in times {
    theater.add_effect(effect("Bang at {time}", time, time, :bang, :intense, 2))
  }
}

test "a family that has scrolled down a warning sees the mark come, and sees it at the next" {
  set_time_limit(2m)
  play(() => {
    theater = fireworks()
    tab = sit(open_on_phone(theater))
    tab.click("Next warning")
    scroll_to_end(tab)
    add_bangs(theater, ["8:30"])
    wait(2s)
    expect is_in_view(tab, mark) and tab.is_visible("Warning 1 of 2")

    tab.click("Next warning")
    expect is_in_view(tab, mark) and tab.is_visible("Warning 2 of 2")
    scroll_to_end(tab)
    expect is_in_view(tab, mark)
  })
}

test "a family that has scrolled down a warning sees that their warnings have changed" {
  set_time_limit(2m)
  play(() => {
    theater = fireworks()
    tab = sit(open_on_phone(theater))
    tab.click("Next warning")
    scroll_to_end(tab)
    add_bangs(theater, ["0:30", "0:40", "0:50"])
    theater.publish()
    wait(2s)
    expect tab.texts(css(".announcements strong"))
      == ["Bang at 0:30", "Bang at 0:40", "Bang at 0:50"]
    expect is_in_view(tab, "Your warnings have changed")
  })
}

test "the next warning and the one before both open at their top" {
  set_time_limit(2m)
  play(() => {
    tab = sit(open_on_phone(fireworks()))
    tab.click("Next warning")
    scroll_to_end(tab)
    tab.click("Next warning")
    for words in ["Maya's guide", "Warning 2 of 2", "Cat", "Comes 30 sec later"] {
      expect is_in_view(tab, words)
    }

    scroll_to_end(tab)
    tab.click("Back")
    for words in ["Maya's guide", "Lamp", "Comes 1 min later"] { expect is_in_view(tab, words) }
  })
}

// ## Any step, however it's reached

// A second act gives it an interval, and its first bangs make that and the start long steps too.
fn with_long_steps() -> Theater {
  theater = fireworks()
  theater.change_details(it => it.later_acts = [LaterAct { interval: 15, minutes: 30 }])
  for i in 1..=6 {
    theater.add_effect(effect("Drum {i}", "{i}:00", "{i}:00", act: 2))
  }

  theater.publish()
  theater
}

test "at every scroll of every step the mark and the buttons are in view, and each line can be read" {
  set_time_limit(3m)
  phone = each(Phone.all)
  play(() => {
    theater = with_long_steps()
    tab = sit(open_on_phone(theater, phone))
    add_bangs(theater, ["8:30"])
    wait(2s)

    // Its notice takes more of the screen.
    tab.set_network(:offline)
    wait(2m)
    lines = css(".step :is(h2, h3, p, strong, .up-next li)")
    for step in 0..4 {
      if step > 0 { tab.click(css(next_button)) }
      var unread = List.filled_by(tab.count(lines), i => i), last_top = 10_000.0
      loop {
        (words, buttons) = (tab.bounding_box(css("h2", text: mark)), tab.bounding_box("Back"))
        expect words.y >= 0.0 and buttons.y + buttons.height <= F64(phone.height)
        (boxes, foot) = (tab.bounding_boxes(lines), tab.bounding_box(css(".follow footer")).y)
        cover = tab.bounding_boxes(css(".follow [role=alert]"))
        expect words.y + words.height <= foot
        unread.retain(i => {
          box = boxes[i]
          box.y < 0.0 or box.y + box.height > foot or cover.any(it => it.overlaps(box))
        })

        if boxes[0].y == last_top { break }
        last_top = boxes[0].y
        scroll(tab, F64(phone.height / 5))
      }

      expect unread.is_empty()
    }

    expect tab.is_disabled(css(next_button))
  })
}

type Arrival = next | back | reload | history | published_again

test "however a step comes on the screen, it's shown from its top" {
  set_time_limit(3m)
  play(() => {
    theater = with_long_steps()
    tab = sit(open_on_phone(theater))
    for _ in 0..2 {
      scroll_to_end(tab)
      tab.click(css(next_button))
    }

    for arrival in Arrival.all {
      scroll_to_end(tab)
      expect not is_in_view(tab, "Maya's guide")
      match arrival {
        :next => tab.click(css(next_button))
        :back => tab.click("Back")
        :reload => tab.reload()
        :history => {
          tab.back()
          tab.forward()
        }
        :published_again => {
          theater.withdraw()
          wait(2s)
          theater.publish()
        }
      }

      wait(2s)
      expect is_in_view(tab, "Maya's guide")
    }
  })
}

test "each change of the warnings is in view, even at the start, a second time or under a mark" {
  set_time_limit(3m)
  phone = each(Phone.all)
  play(() => {
    theater = with_long_steps()
    tab = sit(open_on_phone(theater, phone))
    for time in ["1:00", "1:10"] {
      scroll_to_end(tab)
      add_bangs(theater, [time])
      theater.publish()
      add_bangs(theater, ["2{time}"])
      wait(2s)
      for words in ["Maya's guide", "Your warnings have changed", mark] {
        expect is_in_view(tab, words)
      }
    }
  })
}

// ## The dark

type Loss = guide | child | session

test "the seat stays dark whatever takes its warnings away, even if the phone reloads" {
  loss = each(Loss.all)
  play(() => {
    (theater, ann) = (Theater(), joined("ann"))
    theater.publish()
    id = ann.send(Server.children.add(maya))
    tab = ann.open_tab("/shows/{theater.show_id}/follow?child={id}")
    match loss {
      :guide => theater.withdraw()
      :child => ann.send(Server.children.remove(Seen.of(ann.send(Server.children.one(id)))))
      :session => _ = ann.post("/_calls/sign_out", "")
    }

    wait(1m)
    expect not tab.is_visible("Before the show") and is_dark(tab)
    tab.reload()
    expect not tab.is_visible("Before the show") and is_dark(tab)
  })
}
