// With no signal a family keeps the guide that they have, but never one that's known to be gone.
import calls { Seen }
import test_server
import test_tabs { BrowserTab, TabStorageArea, css, wait }
import server/scenarios { TestClient, becomes_true, kill, start }
import ./cues
import ./fixtures/families { maya_minding_everything, parent_of, theo }
import ./fixtures/other_shows { fireworks }
import ./fixtures/screens { is_marked, open_from_list, open_guide, sit }
import ./fixtures/theater { Theater, effect, moment }
import ./main { play }

with scenarios
with test_tabs

fn add_bang(theater: Theater) { theater.add_effect(effect("A cannon", "8:30", "8:30")) }

fn has_warnings(tab: BrowserTab) -> Bool {
  screen = tab.screen()
  ["Lamp", "Cat", "Bang ", "Blackout"].any(cue => screen.contains(cue))
}

test "a family steps through a child's warnings in their seat, with no signal" {
  play(() => {
    theater = Theater()
    theater.add_moment(moment("A gull lands", "13:10", "13:50"))
    theater.add_effect(effect("A foghorn", "14:50", "15:00", :noise, :mild))
    tab = open_guide(theater)
    tab.click("Theo")
    tab.click("Follow in your seat")
    tab.set_network(:offline)
    expect tab.texts(css(".announcements strong")) == ["The house lights go out"]
    expect tab.texts(css(".up-next li")) == ["The keeper lights a lamp"] and tab.is_disabled("Back")
    tab.click("Next warning")
    tab.click("Next warning")
    expect tab.is_visible("Warning 2 of 2") and tab.is_disabled("Next warning")
    expect tab.texts(css(".effects strong")) == ["A foghorn", "Thunder", "Lightning"]
    expect tab.is_visible("There are no more warnings after this.")
    tab.click("Back")
    tab.set_network(:ok)
    tab.reload()
    expect tab.texts(css(".landmark h3")) == ["The keeper lights a lamp"]
  })
}

test "with no signal, the notice that says so leaves Back and Next clear" {
  set_time_limit(2m)
  play(() => {
    tab = open_guide(Theater())
    tab.resize(390, 664)
    tab.click("Follow in your seat")
    tab.click("Next warning")
    tab.set_network(:offline)
    wait(2m)
    notices = css("#notices, .seat-notices")
    expect tab.has_text(notices, "couldn't be brought up to date")
    notice = tab.bounding_box(notices)
    for button in ["Back", "Next warning"].map(it => tab.bounding_box(it)) {
      expect not button.overlaps(notice) and button.y + button.height <= 664.0
    }

    tab.click("Next warning")
    expect tab.is_visible("Warning 2 of 2")
  })
}

test "a phone in the seat learns of a change that it missed, once it can reach the server" {
  play(() => {
    theater = Theater()
    tab = open_guide(theater)
    tab.click("Follow in your seat")
    tab.click("Next warning")
    tab.set_network(:offline)
    wait(10m)
    theater.add_effect(effect("A cannon", "20:00", "21:00"))
    kill()
    start([])
    expect tab.is_visible("Warning 1 of 2") and not is_marked(tab)
    tab.set_network(:ok)
    expect becomes_true(1m, () => is_marked(tab))
    expect tab.is_visible("Warning 1 of 2")
  })
}

test "with no signal the seat starts, closes and starts again, and it catches up afterward" {
  play(() => {
    theater = fireworks()
    tab = open_from_list(parent_of([maya_minding_everything]), "Fireworks")
    tab.set_network(:offline)
    tab.click("Follow in your seat")
    for moment in ["Lamp", "Cat"] {
      tab.click("Next warning")
      expect tab.texts(css(".guide-title, .landmark h3")) == ["Maya's guide", moment]
    }

    tab.click("Close")
    expect tab.is_visible("Maya's guide") and tab.count(css(".warnings strong")) == 15
    tab.click("Follow in your seat")
    add_bang(theater)
    wait(1m)
    expect tab.is_visible("Before the show") and not is_marked(tab)
    tab.set_network(:ok)
    wait(1m)
    expect is_marked(tab)
  })
}

test "once the seat has heard of a withdrawal, neither Close nor Back shows a warning" {
  is_closed = each(true, false)
  play(() => {
    theater = fireworks()
    tab = open_from_list(parent_of([maya_minding_everything]), "Fireworks")
    tab.click("Follow in your seat")
    expect has_warnings(tab)
    theater.withdraw()
    wait(2s)
    expect tab.is_visible("This guide isn't available just now. Please ask a member of staff.")
    tab.set_network(:offline)
    if is_closed { tab.click("Close") }
    for _ in 0..2 {
      expect not has_warnings(tab)
      tab.back()
    }

    wait(1m)
    expect not has_warnings(tab)
  })
}

test "after a sign-out, Back shows no warning and no child's name" {
  loses_signal_first = each(false, true)
  play(() => {
    _ = fireworks()
    tab = open_from_list(parent_of([maya_minding_everything]), "Fireworks")
    tab.click("Follow in your seat")
    tab.click("Close")
    expect has_warnings(tab) and tab.screen().contains("Maya")
    if loses_signal_first { tab.set_network(:offline) }
    tab.click("Sign out")
    wait(1m)
    tab.set_network(:offline)
    for _ in 0..3 {
      tab.back()
      expect not has_warnings(tab) and not tab.screen().contains("Maya")
    }
  })
}

test "after a sign-out, the browser's storage has nothing of a guide that was followed" {
  play(() => {
    _ = fireworks()
    tab = sit(open_from_list(parent_of([maya_minding_everything, theo]), "Fireworks"))
    tab.click("Close")
    expect not tab.stored_keys(:local).is_empty() and not tab.stored_keys(:session).is_empty()
    tab.click("Sign out")
    wait(2s)
    for area in TabStorageArea.all { expect tab.stored_keys(area).is_empty() }
  })
}

test "a guide that the list has marked comes back marked, and gives its reasons once there's a signal" {
  play(() => {
    theater = fireworks()
    tab = open_from_list(parent_of([maya_minding_everything, theo]), "Fireworks")
    tab.click("Shows")
    theater.add_effect(effect("A cannon", "8:30", "8:30", :bang, :intense))
    expect becomes_true(2s, () => tab.is_visible("Guide is out of date"))
    tab.set_network(:offline)
    tab.back()
    expect becomes_true(10s, () => tab.is_visible("Maya's guide"))
    reasons = css(".out-of-date strong, .out-of-date li")
    expect is_marked(tab) and tab.count(reasons) == 0

    tab.set_network(:ok)
    wait(1m)
    expect is_marked(tab)
    expect tab.texts(reasons) == ["1 new or changed effect is above Maya's limits.", "New effect"]
  })
}

// ## Any guide, and any moves between its page and the seat

table Guide | saved: Int | link: Str                                  | title: Str {
  full      | 0          | "Fireworks"                                | "The full guide"
  first     | 2          | "Fireworks"                                | "Maya's guide"
  second    | 2          | "Theo: 15 effects to be ready for"         | "Theo's guide"
  together  | 2          | "All together: 15 effects to be ready for" | "All together"
}

fn join_and_open(guide: Guide) -> (TestClient, BrowserTab) {
  ann = parent_of([maya_minding_everything, theo].first_items(guide.saved))
  (copy ann, open_from_list(ann, guide.link))
}

fn is_in_seat(tab: BrowserTab) -> Bool { tab.count(css(".follow")) > 0 }

fn cross_over(tab: BrowserTab) {
  tab.click(if is_in_seat(tab) { "Close" } else { "Follow in your seat" })
}

// A phone may know that it has no signal, or may only get no answers.
type Loss = known | unknown

test "with no signal, each move between a guide's page and the seat shows that guide and its mark" {
  set_time_limit(3m)
  (guide, loss, has_mark) = (each(Guide.all), each(Loss.all), each(false, true))
  play(() => {
    theater = fireworks()
    (_, tab) = join_and_open(guide)

    // A phone that's reloaded in the seat has never drawn the guide's page.
    if has_mark {
      cross_over(tab)
      tab.reload()
      add_bang(theater)
      wait(2s)
    }

    match loss {
      :known => tab.set_network(:offline)
      :unknown => tab.set_network(:lost_request(test_server.every_time), only: "/_calls/")
    }

    // After five minutes, the browser's Back no longer goes by what the tab has kept.
    for pause in [1s, 6m] {
      for move in 0..4 {
        was_in_seat = is_in_seat(tab)
        match move {
          1 => {
            wait(pause)
            tab.back()
          }
          2 => tab.forward()
          else => cross_over(tab)
        }

        expect is_in_seat(tab) != was_in_seat
        wait(1s)
        expect tab.texts(css(".guide-title, .section-title")).first() == guide.title
        expect has_warnings(tab) and is_marked(tab) == has_mark
      }
    }
  })
}

// ## Any news, wherever the phone heard it

type News = withdrawn | marked | replaced

type Where = seat | page | other_child | list | other_tab | list_in_other_tab

test "no screen that a phone still has goes against what it has heard, until it hears otherwise" {
  set_time_limit(3m)
  (news, place) = (each(News.all), each(Where.all))
  play(() => {
    theater = fireworks()
    (ann, tab) = join_and_open(:first)

    // These leave copies of Maya's guide in the tab's history.
    for _ in 0..2 { cross_over(tab) }
    match place {
      :seat => cross_over(tab)
      :page => {}
      :other_child => tab.click("Theo")
      :list => tab.click("Shows")
      :other_tab | :list_in_other_tab => tab.hide()
    }

    other = ann.open_tab(match place {
      :other_tab => "/shows/{theater.show_id}"
      :list_in_other_tab => "/"
      else => "/account"
    })

    if news is :withdrawn { theater.withdraw() } else { add_bang(theater) }
    wait(5s)
    if news is :replaced { theater.publish() }
    wait(5s)
    other.close()
    tab.set_network(:offline)
    tab.show()
    if place is :list { tab.back() }
    for move in 0..4 {
      if move == 3 and news is not :withdrawn {
        cross_over(tab)
      } else if 0 < move < 3 {
        tab.back()
      }

      wait(10s)
      expect has_warnings(tab) == (news is not :withdrawn)
      if news is :marked { expect is_marked(tab) }
      if news is :replaced and not is_in_seat(tab) {
        expect is_marked(tab) != tab.screen().contains("A cannon")
      }
    }

    match news {
      :withdrawn => theater.publish()
      :marked => theater.sam.send(
        Server.cues.remove_effect(theater.show_id, Seen.of(theater.effect("A cannon")))
      )
      :replaced => {}
    }

    tab.set_network(:ok)
    wait(1m)
    expect has_warnings(tab) and not is_marked(tab)
  })
}
