// One guide for Maya and Theo, of the show in two acts with a mild flash added late in Act 2.
import calls { Edit, Seen }
import test_tabs { BrowserTab, css, wait }
import server/scenarios { TestClient }
import ../share/child { Child }
import ../share/limits { Limits }
import ./account { joined }
import ./children { OwnChild }
import ./fixtures/families { fine_with_everything, maya_minding_bangs, theo_minding_the_dark }
import ./fixtures/other_shows { two_acts }
import ./fixtures/screens { is_marked, next_button, says_warnings_changed, sit }
import ./fixtures/theater { Theater, effect, moment }
import ./main { play }

with scenarios
with test_tabs

data Outing { theater: Theater, ann: TestClient }

fn Outing.new() -> Outing {
  outing = Outing { theater: two_acts(), ann: joined("ann") }
  outing.theater.add_effect(effect("Sparkle", "20:00", "20:10", :flash, :mild, 5, act: 2))
  outing.theater.publish()
  for child in [maya_minding_bangs, theo_minding_the_dark] { outing.add(child) }
  outing
}

fn Outing.address(self) -> Text { "/shows/{@theater.show_id}?child=all" }

fn Outing.open(self) -> BrowserTab { @ann.open_tab(@address()) }

fn Outing.child(self, name: Str) -> OwnChild {
  @ann.send(Server.children.mine()).first_where(it => it.child.name == name)
    else panic("there's no such child")
}

// Each of these gives an open tab time to hear of it.
fn Outing.add(self, child: Child) {
  _ = @ann.send(Server.children.add(child))
  wait(2s)
}

fn Outing.change(self, name: Str, change: fn(edit Child)) {
  own = @child(name)
  var child = copy own.child
  change(edit child)
  _ = @ann.send(Server.children.change(own.id, Edit.of(own.child, child)))
  wait(2s)
}

fn Outing.remove(self, name: Str) {
  @ann.send(Server.children.remove(Seen.of(@child(name))))
  wait(2s)
}

// The moments, effects and names in a part of the screen, from top to bottom.
fn told(tab: BrowserTab, within: Str) -> Text {
  tab.texts(css("{within} .landmark h3, {within} strong, {within} .names")).join(" / ")
}

// ## The guide's page

fn expect_the_guide_for_both(tab: BrowserTab) {
  expect tab.texts(css(".section-title"))[0] == "All together"
  expect told(tab, ".announcements") == "Drum / For Maya"
  expect told(tab, "#act-2 .announcements") == "Drum / For Maya"
  expect tab.count(css(".warnings > li")) == 3
  expect told(tab, "#warning-1") == "Lamp / Blackout / For Theo"
  expect told(tab, "#warning-2") == "Flag / Fog / For Theo"
  expect told(tab, "#warning-3") == "Cat / Bang / For Maya and Theo"
  expect tab.texts(css("#warning-3 .when")) == ["Comes 2 min 10 sec to 2 min 30 sec later"]
  expect tab.texts(css(".to-get-ready span")) == ["Maya: Ear defenders on", "Theo: Hold hands"]
  expect tab.count(css(".timeline")) == 2
  expect tab.texts(css(".calm-list strong")) == [
    "0:00–4:30 in Act 1",
    "6:35–38:30 in Act 1",
    "0:00–2:30 in Act 2",
    "3:15–7:10 in Act 2",
    "7:52–30:00 in Act 2",
  ]

  expect tab.has_text(css(".show-calm-total"), "64 min 58 sec of the 70 min is calm.")
}

test "all together, each effect is counted and told once, with the children that it's for" {
  play(() => {
    tab = Outing().ann.open_tab("/")
    expect tab.texts(css(".outlooks a")) == [
      "Maya: 2 effects to be ready for",
      "Theo: 3 effects to be ready for",
      "All together: 4 effects to be ready for",
    ]

    tab.click("All together: 4 effects to be ready for")
    expect_the_guide_for_both(tab)
    expect tab.texts(css(".pills [aria-current]")) == ["All together"]
    expect tab.attribute(css(".lane.kind-bang .bar:last-child"), "data-tip")
      == "Bang, for Maya and Theo"
    tab.click(css("summary", text: "1 other effect is within everyone's limits"))
    expect told(tab, "details") == "Sparkle"
  })
}

// This one runs in Chromium, since it needs a layout and the print styles.
test "the guide for all of them fits a phone, and its printout has the same names" {
  set_time_limit(2m)
  play(() => {
    outing = Outing()
    tab = outing.open()
    tab.resize(390, 800)
    expect not tab.overflows_horizontally(css("main"))
    tab.set_printing(true)
    expect_the_guide_for_both(tab)
  })
}

test "the show still opens on the first child's own guide, which names nobody beside an effect" {
  play(() => {
    tab = Outing().ann.open_tab("/")
    tab.click("The Parade")
    expect tab.is_visible("Maya's guide") and tab.is_visible("To get ready: Ear defenders on")
    expect told(tab, ".announcements") == "Drum" and told(tab, ".warnings") == "Cat / Bang"
    expect tab.texts(css("#act-1 .calm-list strong")) == ["0:00–40:00 in Act 1"]
    expect tab.texts(css(".pills a")) == ["Maya", "Theo", "All together"]
    expect tab.texts(css(".pills [aria-current]")) == ["Maya"]
    tab.click("All together")
    expect_the_guide_for_both(tab)
  })
}

test "the out-of-date notice counts each changed effect that's above a child's limits once" {
  play(() => {
    outing = Outing()
    tab = outing.open()
    for what in ["Bang", "Fog", "Sparkle"] {
      outing.theater.change_effect(what, it => it.length += 10)
    }

    wait(2s)
    expect is_marked(tab)
    expect tab.is_visible("2 new or changed effects are above the children's limits.")
    tab.click("Maya")
    expect tab.is_visible("1 new or changed effect is above Maya's limits.")
    tab.click("Shows")
    expect tab.is_visible("All together: see what has changed")
  })
}

test "with fewer than two children, its address gives the guide that the show opens on" {
  play(() => {
    outing = Outing()
    (tab, list) = (outing.open(), outing.ann.open_tab("/"))
    outing.remove("Theo")
    expect tab.is_visible("Maya's guide") and told(tab, ".warnings") == "Cat / Bang"
    expect not tab.is_visible("All together") and not tab.has_text(css("main"), "Theo")
    expect list.texts(css(".outlooks a")) == ["Maya: 2 effects to be ready for"]

    other = joined("bo").open_tab(outing.address())
    expect other.is_visible("The full guide") and other.count(css(".effects li")) == 5
    expect not other.received_text().contains("Maya") and not other.received_text().contains("Theo")
  })
}

test "a child who is added is named last, and a child with no help has no line for it" {
  play(() => {
    outing = Outing()
    tab = outing.open()
    outing.add(Child { name: "Abe", limits: Limits.strictest(30), what_helps: " " })
    expect told(tab, "#warning-3") == "Cat / Bang / For Maya, Theo and Abe / Sparkle / For Abe"
    expect tab.count(css(".to-get-ready span")) == 2 and tab.count(css("details")) == 0
  })
}

test "an effect is only announced for the child who can't be given their notice" {
  play(() => {
    outing = Outing()
    tab = outing.open()

    // The cat may come only 2 min 10 sec before the bang.
    outing.change("Theo", it => it.limits.notice = 180)
    expect told(tab, "#act-2 .announcements") == "Drum / For Maya / Bang / For Theo"
    expect told(tab, "#act-2 .warnings") == "Cat / Bang / For Maya"
    expect tab.count(css(".lane.kind-bang .bar")) == 2
    expect tab.texts(css("#act-2 .calm-list strong"))
      == ["0:00–2:30 in Act 2", "3:15–4:40 in Act 2", "7:52–30:00 in Act 2"]
  })
}

// ## In the seat

fn step_of(tab: BrowserTab) -> Text {
  tab.texts(css(".step > p:first-child, .step strong, .step .names, .to-get-ready span"))
    .join(" / ")
}

fn steps_of(tab: BrowserTab) -> List<Text> {
  var steps = List<Text>()
  loop {
    expect tab.texts(css(".whose")) == ["All together"]
    steps.push(step_of(tab))
    if tab.is_disabled(css(next_button)) { return steps }
    tab.click(css(next_button))
  }
}

test "each step names the children that its effects are for, and gives only their help" {
  play(() => {
    tab = sit(Outing().open())
    tab.set_network(:offline)
    both = "To get ready: / Maya: Ear defenders on / Theo: Hold hands"
    expect steps_of(tab) == [
      "Before the show / Drum / For Maya / To get ready: / Maya: Ear defenders on",
      "Warning 1 of 3 · Act 1 / Blackout / For Theo / To get ready: / Theo: Hold hands",
      "Warning 2 of 3 · Act 1 / Fog / For Theo / To get ready: / Theo: Hold hands",
      "The interval after Act 1, usually 15 minutes / Fog / For Theo / Drum / For Maya / {both}",
      "Warning 3 of 3 · Act 2 / Bang / For Maya and Theo / {both}",
    ]

    tab.set_network(:ok)
    tab.click("Close")
    expect_the_guide_for_both(tab)
  })
}

test "an effect to stay ready for keeps its names, and those children's help" {
  play(() => {
    outing = Outing()
    outing.change("Theo", it => it.limits.notice = 200)
    outing.theater.add_effect(effect("Roar", "3:00", "39:00", :bang, :intense))
    outing.theater.add_moment(moment("Owl", "30:00", "30:00"))
    outing.theater.publish()

    // The lamp warns Maya of the roar, but is too late for Theo. The owl warns him of the fog.
    steps = steps_of(sit(outing.open()))
    expect steps[2]
      == "Warning 2 of 3 · Act 1 / Fog / For Theo / Roar / For Theo / Roar / For Maya / To get ready: / Maya: Ear defenders on / Theo: Hold hands"
  })
}

test "a step that names nobody has no help" {
  play(() => {
    outing = Outing()
    outing.change("Maya", it => it.limits.bang = 3)
    expect step_of(sit(outing.open())) == "Before the show"
  })
}

test "a new name leaves the seat at its step, and a change in whom an effect is for doesn't" {
  play(() => {
    outing = Outing()
    tab = sit(outing.open(), step: 2)
    outing.change("Theo", it => it.name = "Teddy")
    expect not says_warnings_changed(tab)
    expect step_of(tab)
      == "Warning 2 of 3 · Act 1 / Fog / For Teddy / To get ready: / Teddy: Hold hands"

    outing.change("Teddy", it => it.limits.bang = 2)
    expect says_warnings_changed(tab) and tab.is_visible("Before the show")
    expect told(tab, ".announcements") == "Drum / For Maya and Teddy"
  })
}

// Kit, who is fine with everything, was saved after Maya and Theo.
table Event          | changes_warnings: Bool {
  new_help           | false
  names_swapped      | false
  harmless_notice    | false
  easy_child_added   | false
  easy_child_removed | false
  twin_added         | true
  twin_replaces      | true
  child_removed      | true
  all_removed        | true
}

test "the seat starts again just when an effect is for other children, even in a pocket" {
  set_time_limit(3m)
  event = each(Event.all)
  play(() => {
    outing = Outing()
    outing.add(fine_with_everything)
    tab = sit(outing.open(), step: 2)
    tab.hide()
    match event {
      :new_help => outing.change("Theo", it => it.what_helps = "A hug")
      :names_swapped => {
        outing.change("Theo", it => it.name = "Maya")
        outing.change("Maya", it => it.name = "Theo")
      }
      :harmless_notice => outing.change("Theo", it => it.limits.notice = 20)
      :easy_child_added => outing.add(fine_with_everything)
      :easy_child_removed => outing.remove("Kit")
      :twin_added => outing.add(theo_minding_the_dark)
      :twin_replaces => {
        outing.remove("Theo")
        outing.add(theo_minding_the_dark)
      }
      :child_removed => outing.remove("Theo")
      :all_removed => for name in ["Maya", "Theo", "Kit"] { outing.remove(name) }
    }

    tab.reload()
    tab.show()
    expect says_warnings_changed(tab) == event.changes_warnings
    expect tab.is_visible(
      if event.changes_warnings { "Before the show" } else { "Warning 2 of 3 · Act 1" }
    )
  })
}

test "with one child left the seat follows their guide, from the start if the other had an effect" {
  (limits, had_effects) =
    each((maya_minding_bangs.limits, true), (fine_with_everything.limits, false))
  play(() => {
    outing = Outing()
    outing.change("Theo", it => it.limits = limits)
    tab = sit(outing.open(), step: 2)
    outing.remove("Theo")
    expect tab.is_visible("Maya's guide") and tab.count(css(".names")) == 0
    expect says_warnings_changed(tab) == had_effects
      and tab.is_visible("Before the show") == had_effects
  })
}
