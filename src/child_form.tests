// A child's form never comes back with only a part of what was entered.
import calls { Edit }
import test_tabs { BrowserTab, css, wait }
import server/scenarios { TestClient }
import ../share/child { Child }
import ../share/limits { Limit, Limits }
import ../share/ratings { Kind }
import ./account { joined, sign_in_by_form }
import ./children
import ./fixtures/families { fine_with_everything, maya, parent_of }
import ./fixtures/other_shows { fireworks }
import ./main { play }

with scenarios
with test_tabs

const help_field = "What helps them get ready? (optional)"

test "three changed limits are all there after a reload or Back, and are all saved" {
  is_reloaded = each(true, false)
  play(() => {
    (theater, ann) = (fireworks(), parent_of([Child { ..fine_with_everything, name: "Maya" }]))
    tab = ann.open_tab("/shows/{theater.show_id}")
    tab.click("Change limits")
    choices = ["Sudden bang", "Darkness", "Smoke or fog"].map(it => "{it}: Always warn")
    for choice in choices { tab.click(choice) }
    if is_reloaded {
      tab.reload()
    } else {
      tab.click("Shows")
      tab.back()
    }

    expect choices.all(it => tab.is_checked(it))
    tab.click("Save")
    expect tab.count(css(".warnings strong")) == 15
  })
}

test "a new child's name, notice, limits and help are all there after a reload" {
  play(() => {
    ann = joined("ann")
    tab = ann.open_tab("/children/new")
    tab.type("Name or nickname", "Theo")
    tab.type("Time to get ready", "At least 2 min")
    tab.click("Sudden bang: Never warn")
    tab.click("Darkness: Never warn")
    tab.type(help_field, "Hold hands")
    tab.reload()
    expect tab.is_checked("Darkness: Never warn")
    tab.click("Save")
    limits = Limits { ..Limits.strictest(120), bang: 4, darkness: 4 }
    expect ann.send(Server.children.mine()).map(it => it.child)
      == [Child { name: "Theo", limits, what_helps: "Hold hands" }]
  })
}

// ## Any entries, and any way of coming back

const levels: List<Text> = [
  "Always warn", "Mild is fine", "Moderate is fine", "Strong is fine", "Never warn",
]

type Entry = name | help | notice | limit(Kind, Limit)

// Makes the entry in the form, and in `child`.
fn enter(tab: BrowserTab, entry: Entry, edit child: Child) {
  match entry {
    :name => {
      tab.type("Name or nickname", "Kit")
      child.name = "Kit"
    }
    :help => {
      tab.type(help_field, "A hug")
      child.what_helps = "A hug"
    }
    :notice => {
      tab.type("Time to get ready", "At least 2 min")
      child.limits.notice = 120
    }
    :limit(kind, level) => {
      tab.click("{kind.label}: {levels[level]}")
      match kind {
        :bang => child.limits.bang = level
        :noise => child.limits.noise = level
        :darkness => child.limits.darkness = level
        :flash => child.limits.flash = level
        :glare => child.limits.glare = level
        :smoke => child.limits.smoke = level
      }
    }
  }
}

// What "Add a child" begins with. The form shows this name as a blank.
const new_child = Child { name: "Unnamed", limits: Limits.strictest(30), what_helps: "" }

fn shows(tab: BrowserTab, child: Child) -> Bool {
  tab.value("Name or nickname") == (if child.name == new_child.name { "" } else { child.name })
    and tab.value(help_field) == child.what_helps
    and tab.value("Time to get ready") == "{child.limits.notice}"
    and tab.texts(css(".levels label:has(:checked)"))
      == Kind.all.map(it => levels[child.limits.for_kind(it)])
}

table Form | link: Str     | start: Child {
  add      | "Add a child" | new_child
  change   | "Edit Maya"   | maya
}

fn open_form(family: TestClient, form: Form) -> BrowserTab {
  _ = family.send(Server.children.add(maya))
  tab = family.open_tab("/children")
  tab.click(form.link)
  tab
}

type Return = reload | back | link | reload_elsewhere | new_tab | next_day

fn come_back(family: TestClient, tab: BrowserTab, form: Form, way: Return) -> BrowserTab {
  address = tab.address()
  match way {
    :reload => tab.reload()
    :back => {
      tab.click("Shows")
      tab.back()
    }
    :link => {
      tab.click("Your children")
      tab.click(form.link)
    }
    :reload_elsewhere => {
      tab.click("Shows")
      tab.reload()
      tab.back()
    }
    :new_tab => {
      tab.close()
      return family.open_tab(address)
    }
    :next_day => {
      tab.hide()
      wait(25h)
      tab.reload()
      tab.show()
    }
  }

  tab
}

const several: List<Entry> = [:limit(:bang, 1), :limit(:darkness, 1), :notice, :name]

// Makes each round's entries, and then leaves and comes back.
fn expect_all_kept(form: Form, rounds: [(List<Entry>, Return)]) {
  ann = joined("ann")
  var tab = open_form(ann, form), child = form.start
  for (entries, way) in rounds {
    for entry in entries { enter(tab, entry, edit child) }
    tab = come_back(ann, tab, form, way)
    expect shows(tab, child)
  }

  tab.click("Save")
  expect ann.send(Server.children.mine()).last()?.child == child
}

test "each way of coming back to either form has all that was entered, and Save saves it" {
  set_time_limit(2m)
  (form, way) = (each(Form.all), each(Return.all))
  choices: List<Entry> = [:limit(:flash, 4), :limit(:smoke, 3)]
  play(() => expect_all_kept(form, [(choices, way), (several, way)]))
}

type Entries = List<Entry> where it.size <= 8

test "any entries are all there when the parent comes back" (
  form: Form,
  entries: Entries,
  way: Return,
) {
  set_time_limit(2m)
  play(() => expect_all_kept(form, [(entries + [Entry.name], way)]))
}

test "if the device fills up, the form comes back whole, or else as it began and says so" {
  set_time_limit(3m)
  (form, way, kept) = (each(Form.all), each(Return.reload, :back, :reload_elsewhere), each(0, 1, 3))
  play(() => {
    ann = joined("ann")
    tab = open_form(ann, form)
    var child = form.start
    for i, entry in several {
      wait(2s)
      tab.set_storage_full(i >= kept)
      enter(tab, entry, edit child)
    }

    _ = come_back(ann, tab, form, way)
    is_told = tab.is_visible("What you had entered wasn't kept, so please enter it all again.")
    expect shows(tab, if is_told { form.start } else { child })
  })
}

test "a limit that the other parent has changed meanwhile doesn't cost this one a choice" {
  play(() => {
    ann = joined("ann")
    tab = open_form(ann, :change)
    var child = maya
    for entry in several { enter(tab, entry, edit child) }
    tab.click("Shows")
    theirs = Child { ..maya, limits: Limits { ..maya.limits, darkness: 2 } }
    id = copy ann.send(Server.children.mine())[0].id
    _ = ann.send(Server.children.change(id, Edit.of(maya, theirs)))
    tab.back()
    expect shows(tab, child)
    tab.click("Save")
    expect tab.has_text(css("form"), "That wasn't saved")
  })
}

test "nothing comes back after Cancel or Save" {
  (form, button) = (each(Form.all), each("Cancel", "Save"))
  play(() => {
    tab = open_form(joined("ann"), form)
    var child = form.start
    for entry in several { enter(tab, entry, edit child) }
    tab.click(button)
    tab.back()
    expect shows(tab, if form is :change and button == "Save" { child } else { form.start })
  })
}

test "a sign-out leaves nothing of a half-done form on the device, even with no signal" {
  (form, has_signal) = (each(Form.all), each(true, false))
  play(() => {
    ann = joined("ann")
    tab = open_form(ann, form)
    var child = form.start
    for entry in several { enter(tab, entry, edit child) }
    tab.click("Shows")
    if not has_signal { tab.set_network(:offline) }
    tab.click("Sign out")
    wait(1m)
    tab.set_network(:ok)
    tab.visit("/children")
    sign_in_by_form(tab, "ann", "a-password")
    expect tab.stored_keys(:unsent).is_empty()
    tab.click(form.link)
    expect shows(tab, form.start)
  })
}
