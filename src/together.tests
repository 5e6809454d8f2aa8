// "All together" on the guide's page and in the list of shows. For the seat, see seat_*.tests.
import test_tabs { BrowserTab, css, wait }
import server/scenarios
import ../share/child { Child }
import ../share/limits { Limits }
import ./account { joined }
import ./fixtures/outing { Outing }
import ./fixtures/screens { is_marked, next_button, sit, told }
import ./main { play }

with scenarios
with test_tabs

fn expect_the_guide_for_both(tab: BrowserTab) {
  expect tab.texts(css(".section-title"))[0] == "All together"
  expect told(tab, ".announcements") == "Drum / For Maya"
  expect told(tab, "#act-2 .announcements") == "Drum / For Maya"
  expect tab.count(css(".warnings > li")) == 3
  expect told(tab, "#warning-1") == "Lamp / Blackout / For Theo"
  expect told(tab, "#warning-2") == "Flag / Fog / For Theo"
  expect told(tab, "#warning-3") == "Cat / Bang / For Maya and Theo"
  expect tab.texts(css("#warning-3 .when")) == ["Comes 2 min 10 sec to 2 min 30 sec later"]
  expect tab.texts(css(".to-get-ready span")) == ["Maya: Ear defenders on", "Theo: Hold hands"]
  expect tab.count(css(".timeline")) == 2
  expect tab.texts(css(".calm-list strong")) == [
    "0:00–4:30 in Act 1",
    "6:35–38:30 in Act 1",
    "0:00–2:30 in Act 2",
    "3:15–7:10 in Act 2",
    "7:52–30:00 in Act 2",
  ]

  expect tab.has_text(css(".show-calm-total"), "64 min 58 sec of the 70 min is calm.")
}

test "all together, each effect is counted and told once, with the children that it's for" {
  play(() => {
    tab = Outing().ann.open_tab("/")
    expect tab.texts(css(".outlooks a")) == [
      "Maya: 2 effects to be ready for",
      "Theo: 3 effects to be ready for",
      "All together: 4 effects to be ready for",
    ]

    tab.click("All together: 4 effects to be ready for")
    expect_the_guide_for_both(tab)
    expect tab.texts(css(".pills [aria-current]")) == ["All together"]
    expect tab.attribute(css(".lane.kind-bang .bar:last-child"), "data-tip")
      == "Bang, for Maya and Theo"
    tab.click(css("summary", text: "1 other effect is within everyone's limits"))
    expect told(tab, "details") == "Sparkle"
  })
}

test "the guide for all of them fits a phone, and its printout has the same names" {
  set_time_limit(2m)
  play(() => {
    outing = Outing()
    tab = outing.open()
    tab.resize(390, 800)
    expect not tab.overflows_horizontally(css("main"))
    tab.set_printing(true)
    expect_the_guide_for_both(tab)
  })
}

test "closing the seat comes back to the guide for all of them" {
  play(() => {
    tab = sit(Outing().open())
    tab.set_network(:offline)
    while tab.is_enabled(css(next_button)) { tab.click(css(next_button)) }
    tab.set_network(:ok)
    tab.click("Close")
    expect_the_guide_for_both(tab)
  })
}

test "the show opens on the first child's own guide, which names nobody beside an effect" {
  play(() => {
    tab = Outing().ann.open_tab("/")
    tab.click("The Parade")
    expect tab.is_visible("Maya's guide") and tab.is_visible("To get ready: Ear defenders on")
    expect told(tab, ".announcements") == "Drum" and told(tab, ".warnings") == "Cat / Bang"
    expect tab.texts(css("#act-1 .calm-list strong")) == ["0:00–40:00 in Act 1"]
    expect tab.texts(css(".pills a")) == ["Maya", "Theo", "All together"]
    expect tab.texts(css(".pills [aria-current]")) == ["Maya"]
    tab.click("All together")
    expect_the_guide_for_both(tab)
  })
}

test "the out-of-date notice counts each changed effect that's above a child's limits once" {
  play(() => {
    outing = Outing()
    tab = outing.open()
    for what in ["Bang", "Fog", "Sparkle"] {
      outing.theater.change_effect(what, it => it.length += 10)
    }

    wait(2s)
    expect is_marked(tab)
    expect tab.is_visible("2 new or changed effects are above the children's limits.")
    tab.click("Maya")
    expect tab.is_visible("1 new or changed effect is above Maya's limits.")
    tab.click("Shows")
    expect tab.is_visible("All together: see what has changed")
  })
}

test "with fewer than two children, its address gives the guide that the show opens on" {
  play(() => {
    outing = Outing()
    (tab, list) = (outing.open(), outing.ann.open_tab("/"))
    outing.remove("Theo")
    expect tab.is_visible("Maya's guide") and told(tab, ".warnings") == "Cat / Bang"
    expect not tab.is_visible("All together") and not tab.has_text(css("main"), "Theo")
    expect list.texts(css(".outlooks a")) == ["Maya: 2 effects to be ready for"]

    other = joined("bo").open_tab(outing.address())
    expect other.is_visible("The full guide") and other.count(css(".effects li")) == 5
    expect not other.received_text().contains("Maya") and not other.received_text().contains("Theo")
  })
}

test "a child who is added is named last, and a child with no help has no line for it" {
  play(() => {
    outing = Outing()
    tab = outing.open()
    outing.add(Child { name: "Abe", limits: Limits.strictest(30), what_helps: " " })
    expect told(tab, "#warning-3") == "Cat / Bang / For Maya, Theo and Abe / Sparkle / For Abe"
    expect tab.count(css(".to-get-ready span")) == 2 and tab.count(css("details")) == 0
  })
}

test "an effect is only announced for the child who can't be given their notice" {
  play(() => {
    outing = Outing()
    tab = outing.open()

    // The cat may come only 2 min 10 sec before the bang.
    outing.change("Theo", it => it.limits.notice = 180)
    expect told(tab, "#act-2 .announcements") == "Drum / For Maya / Bang / For Theo"
    expect told(tab, "#act-2 .warnings") == "Cat / Bang / For Maya"
    expect tab.count(css(".lane.kind-bang .bar")) == 2
    expect tab.texts(css("#act-2 .calm-list strong"))
      == ["0:00–2:30 in Act 2", "3:15–4:40 in Act 2", "7:52–30:00 in Act 2"]
  })
}
