// A family that has read a guide is told when it's published again with changes.
import calls { Edit }
import test_tabs { BrowserTab, css, open_tab, wait }
import server/scenarios { TestClient, kill, start }
import ../share/show { Details }
import ./account { joined, sign_in_by_form }
import ./main { play }
import ./shows
import ./theater { Theater, at, effect }

with scenarios
with test_tabs

fn is_told(tab: BrowserTab) -> Bool { tab.is_visible("Updated since you read it") }

fn open_page(family: TestClient, theater: Theater) -> BrowserTab {
  family.open_tab("/shows/{theater.show_id}")
}

fn add_gunshot(theater: Theater) { theater.add_effect(effect("A gunshot", "20:00", "21:00")) }

test "a family that has read a guide is told of a new edition, until they say they've read it" {
  play(() => {
    (theater, ann, bo) = (Theater(), joined("ann"), joined("bo"))
    theater.publish()
    (page, anns_list, bos_list) = (open_page(ann, theater), ann.open_tab("/"), bo.open_tab("/"))
    theater.publish()
    wait(2s)
    expect not is_told(page) and not is_told(anns_list) and not is_told(bos_list)

    add_gunshot(theater)
    theater.publish()
    wait(2s)
    expect is_told(page) and is_told(anns_list) and not is_told(bos_list)
    expect page.has_text(css(".updated"), "print it again")
    page.reload()
    phone = open_tab("/shows/{theater.show_id}", browser: "another phone")
    sign_in_by_form(phone, "ann", "a-password")
    expect is_told(page) and is_told(phone)
    expect not is_told(open_page(bo, theater))

    phone.click("I've read it")
    wait(2s)
    expect not is_told(phone) and not is_told(page) and not is_told(anns_list)
  })
}

test "a press that arrives after a third edition doesn't count for that one" {
  play(() => {
    theater = Theater()
    theater.publish()
    page = open_page(joined("ann"), theater)
    add_gunshot(theater)
    theater.publish()
    wait(2s)
    expect is_told(page)
    page.set_network(:late_request(1s))
    page.click("I've read it")
    theater.publish("The quiet room is closed.")
    wait(5s)
    expect is_told(page) and page.is_visible("From the theater: The quiet room is closed.")

    // It did count for the second.
    theater.publish()
    wait(2s)
    expect not is_told(page)
  })
}

// What tells one edition of The Storm from another. Each can be changed, and changed back.
data Version { is_louder: Bool, is_cat_later: Bool, has_note: Bool }

type Family = ann | bo

type Step =
  | publish(Version)
  | edit_cues(Version)
  | withdraw
  | rename
  | restart
  | open_page(Family)
  | open_seat(Family)
  | press(Family)

type Steps = List<Step> where it.size <= 12

fn set_cues(theater: Theater, version: Version) {
  theater.change_effect(
    "A door slams",
    it => it.intensity = if version.is_louder { :strong } else { :moderate },
  )
  theater.change_moment(
    "The cat hides",
    it => it.latest = at(if version.is_cat_later { "14:45" } else { "14:40" }),
  )
}

test "whatever happens, each family is told just while the guide isn't as they last read it" (
  second: Version,
  steps: Steps,
) {
  set_time_limit(3m)
  play(() => {
    (theater, families) = (Theater(), [joined("ann"), joined("bo")])
    theater.publish()
    first = Version { is_louder: false, is_cat_later: false, has_note: false }
    var published = some(first), last_read = Map<Family, Version>()

    // Ann has read the first edition. A list of shows stays open for each family.
    open_page(families[0], theater).close()
    last_read[:ann] = first
    lists = families.map(it => it.open_tab("/"))
    for step in [Step.publish(second)] + steps {
      match step {
        :publish(version) => {
          set_cues(theater, version)
          theater.publish(if version.has_note { "The foyer is quiet." } else { "" })
          published = version
        }
        :edit_cues(version) => set_cues(theater, version)
        :withdraw => if published.take() is not none { theater.withdraw() }
        :rename => {
          was = theater.show().details
          renamed = Edit.of(was, Details { ..was, title: "{was.title}!" })
          _ = theater.sam.send(Server.shows.change_details(theater.show_id, renamed))
        }
        :restart => {
          kill()
          start([])
        }
        :open_seat(family) => {
          families[Int(family)].open_tab("/shows/{theater.show_id}/follow").close()
          if published is some(shown) { _ = last_read.get_or_insert(family, shown) }
        }
        :open_page(family) | :press(family) => if published is some(shown) {
          page = open_page(families[Int(family)], theater)
          expect is_told(page) == (last_read.get_or_insert(family, shown) != shown)
          if step is :press(_) and is_told(page) {
            page.click("I've read it")
            last_read[family] = shown
          }

          page.close()
        }
      }

      wait(1m)
      for family in Family.all {
        has_changed = published is some(now) and last_read.get(family) is some(was) and was != now
        expect is_told(lists[Int(family)]) == has_changed
      }
    }
  })
}
