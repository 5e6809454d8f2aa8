// A family that has read a guide is told when it's published again with changes.
import calls { Edit, Seen }
import codec
import tasks
import test_server
import test_tabs { css, open_tab, role, wait }
import server/scenarios { kill, start }
import ../share/show { Details, Show }
import ../share/sketches { landmark, show_of }
import ./account { joined, sign_in_by_form }
import ./fixtures/screens { is_marked, open_page, says_updated }
import ./fixtures/theater { Theater, at, effect }
import ./guides
import ./main { play }
import ./publishing
import ./shows

with scenarios
with test_tabs

fn add_gunshot(theater: Theater) { theater.add_effect(effect("A gunshot", "20:00", "21:00")) }

test "a family that has read a guide is told of a new edition, until they say they've read it" {
  play(() => {
    (theater, ann, bo) = (Theater(), joined("ann"), joined("bo"))
    theater.publish()
    (page, anns_list, bos_list) = (open_page(ann, theater), ann.open_tab("/"), bo.open_tab("/"))
    theater.publish()
    wait(2s)
    expect not says_updated(page) and not says_updated(anns_list) and not says_updated(bos_list)

    add_gunshot(theater)
    theater.publish()
    wait(2s)
    expect says_updated(page) and says_updated(anns_list) and not says_updated(bos_list)
    expect page.has_text(css(".updated"), "print it again")
    page.reload()
    phone = open_tab("/shows/{theater.show_id}", browser: "another phone")
    sign_in_by_form(phone, "ann", "a-password")
    expect says_updated(page) and says_updated(phone)
    expect not says_updated(open_page(bo, theater))

    phone.click("I've read it")
    wait(2s)
    expect not says_updated(phone) and not says_updated(page) and not says_updated(anns_list)
  })
}

test "a press that arrives after a third edition doesn't count for that one" {
  play(() => {
    theater = Theater()
    theater.publish()
    page = open_page(joined("ann"), theater)
    add_gunshot(theater)
    theater.publish()
    wait(2s)
    expect says_updated(page)
    page.set_network(:late_request(1s))
    page.click("I've read it")
    theater.publish("The quiet room is closed.")
    wait(5s)
    expect says_updated(page) and page.is_visible("From the theater: The quiet room is closed.")

    // It did count for the second.
    theater.publish()
    wait(2s)
    expect not says_updated(page)
  })
}

test "the notice stands beside an out-of-date mark, and a press leaves that mark" {
  play(() => {
    (theater, ann) = (Theater(), joined("ann"))
    theater.publish()
    (page, list) = (open_page(ann, theater), ann.open_tab("/"))
    theater.publish("The foyer is quiet.")
    add_gunshot(theater)
    wait(2s)
    expect list.texts(css(".tile .badge")) == ["Guide is out of date", "Updated since you read it"]
    expect says_updated(page) and is_marked(page)
    page.click("I've read it")
    expect not says_updated(page) and is_marked(page)
  })
}

test "the edition that was first opened counts, even if saying so gets through much later" {
  play(() => {
    theater = Theater()
    theater.publish()
    tab = joined("ann").open_tab("/")
    tab.set_network(:lost_request(test_server.every_time))
    tab.click("The Storm")
    tab.click("Follow in your seat")
    tab.click("Next warning")
    wait(2m)
    expect tab.is_visible("Warning 1 of 3") and tab.count(role(:alert)) == 0

    add_gunshot(theater)
    theater.publish()
    wait(2m)
    tab.click("Close")
    tab.set_network(:ok)
    wait(1m)
    expect says_updated(tab)
  })
}

test "an opening that arrives after a withdrawal still counts, and only for its own show" {
  play(() => {
    (theater, ann) = (Theater(), joined("ann"))
    other = Theater.run_by(copy theater.sam, copy theater.cleo)
    theater.publish("The foyer is quiet.")
    other.publish()
    shown = theater.guide_for(ann).fingerprint
    theater.withdraw()
    ann.send(Server.readings.open(theater.show_id, shown))
    ann.send(Server.readings.open("no-such-show", shown))
    theater.publish()
    expect ann.send(Server.guides.list()).map(it => it.reading) == [:unopened, :updated]
  })
}

test "a press, a late opening and a new edition at the same time leave the family told" {
  play(() => {
    (theater, ann) = (Theater(), joined("ann"))
    theater.publish("First")
    first = theater.guide_for(ann).fingerprint
    theater.publish("Second")
    second = theater.guide_for(ann).fingerprint
    third = Server.publishing.publish(Seen.of(theater.review().proposal), "Third")
    simulate(only: [], () => {
      _ = tasks.map_index(3, i => match i {
        0 => ann.post_call(Server.readings.open(theater.show_id, first))
        1 => ann.post_call(Server.readings.confirm(theater.show_id, second))
        else => theater.cleo.post_call(third)
      })
    })

    expect theater.guide_for(ann).note == "Third" and theater.guide_for(ann).reading is :updated
    theater.publish("Second")
    expect theater.guide_for(ann).reading is :same
  })
}

fn guide_to(show: Show, note: Paragraph) -> Guide {
  Guide { show, note, published_at: Moment.epoch(), publisher_id: "cleo" }
}

test "a fingerprint changes just when a cue, the note or the number of acts does" (
  was: Guide,
  other: Guide,
) {
  for now in [
    Guide { ..was, note: other.note },
    Guide { ..was, show: Show { ..was.show, landmarks: other.show.landmarks } },
    Guide { ..was, show: Show { ..was.show, effects: other.show.effects } },
  ] {
    expect (fingerprint(now) == fingerprint(was)) == (now == was)
  }

  same_cues = Show { ..was.show, details: other.show.details }
  expect (fingerprint(Guide { ..other, show: same_cues, note: was.note }) == fingerprint(was))
    == (other.show.details.later_acts.size == was.show.details.later_acts.size)
}

// Fingerprints are saved. If this one changes, every family is told that every guide has.
test "a fingerprint is the same in every release" {
  show = show_of([landmark("hat", 10, 20)], [sketches.effect("bang", 100, 110)])
  expect codec.hex(fingerprint(guide_to(show, "Hello")).digest)
    == "03140175d00c85e404d029320ede89c476f1050b61f587189c127e90593faf56"
}

// What tells one edition of The Storm from another. Each can be changed, and changed back.
data Version { is_louder: Bool, is_cat_later: Bool, has_note: Bool }

type Family = ann | bo

type Step =
  | publish(Version)
  | edit_cues(Version)
  | withdraw
  | rename
  | restart
  | open_page(Family)
  | open_seat(Family)
  | press(Family)

type Steps = List<Step> where it.size <= 12

fn set_cues(theater: Theater, version: Version) {
  theater.change_effect(
    "A door slams",
    it => it.intensity = if version.is_louder { :strong } else { :moderate },
  )
  theater.change_moment(
    "The cat hides",
    it => it.latest = at(if version.is_cat_later { "14:45" } else { "14:40" }),
  )
}

test "whatever happens, each family is told just while the guide isn't as they last read it" (
  second: Version,
  steps: Steps,
) {
  set_time_limit(3m)
  play(() => {
    (theater, families) = (Theater(), [joined("ann"), joined("bo")])
    theater.publish()
    first = Version { is_louder: false, is_cat_later: false, has_note: false }
    var published = some(first), last_read = Map<Family, Version>()

    // Ann has read the first edition. A list of shows stays open for each family.
    open_page(families[0], theater).close()
    last_read[:ann] = first
    lists = families.map(it => it.open_tab("/"))
    for step in [Step.publish(second)] + steps {
      match step {
        :publish(version) => {
          set_cues(theater, version)
          theater.publish(if version.has_note { "The foyer is quiet." } else { "" })
          published = version
        }
        :edit_cues(version) => set_cues(theater, version)
        :withdraw => if published.take() is not none { theater.withdraw() }
        :rename => {
          was = theater.show().details
          renamed = Edit.of(was, Details { ..was, title: "{was.title}!" })
          _ = theater.sam.send(Server.shows.change_details(theater.show_id, renamed))
        }
        :restart => {
          kill()
          start([])
        }
        :open_seat(family) => {
          families[Int(family)].open_tab("/shows/{theater.show_id}/follow").close()
          if published is some(shown) { _ = last_read.get_or_insert(family, shown) }
        }
        :open_page(family) | :press(family) => if published is some(shown) {
          page = open_page(families[Int(family)], theater)
          expect says_updated(page) == (last_read.get_or_insert(family, shown) != shown)
          if step is :press(_) and says_updated(page) {
            page.click("I've read it")
            last_read[family] = shown
          }

          page.close()
        }
      }

      wait(if step is :restart { 1m } else { 2s })
      for family in Family.all {
        has_changed = published is some(now) and last_read.get(family) is some(was) and was != now
        expect says_updated(lists[Int(family)]) == has_changed
      }
    }
  })
}
