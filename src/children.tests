import test_tabs { css }
import server/scenarios { kill, start }
import ../share/limits { Limits }
import ../share/ratings { Kind }
import ./account { joined, signed_in }
import ./fixtures/families { maya, theo }
import ./main { play }

with scenarios

test "a family saves a child's limits, changes them and removes them" with test_tabs {
  play(() => {
    ann = joined("ann")
    tab = ann.open_tab("/")
    tab.click("Your children")
    tab.click("Add a child")
    tab.type("Name or nickname", "Maya")
    expect tab.is_checked("Sudden bang: Always warn")
    tab.click("Sudden bang: Moderate is fine")
    expect tab.is_visible("Fine with a door slamming. We'll warn of a balloon popping, or more.")
    for level in [
      "Loud noise: Strong is fine",
      "Darkness: Never warn",
      "Flashing light: Mild is fine",
      "Bright light: Strong is fine",
      "Smoke or fog: Moderate is fine",
    ] {
      tab.click(level)
    }

    tab.type("What helps them get ready? (optional)", "Ear defenders on")
    tab.click("Save")
    expect ann.send(Server.children.mine()).map(it => it.child) == [maya]
    expect tab.texts(css("dd")) == [
      "Warn above moderate",
      "Warn above strong",
      "Never warn",
      "Warn above mild",
      "Warn above strong",
      "Warn above moderate",
    ]

    tab.click("Edit Maya")
    tab.type("Time to get ready", "At least 2 min")
    tab.click("Save")
    expect tab.is_visible("Needs at least 2 min to get ready.")
    tab.click("Remove Maya")
    tab.click("Remove them")
    expect tab.is_visible("Tell us what your child finds hard")
  })
}

test "a new child is warned of everything, and each kind's choice sets just that limit"
    with test_tabs {
  play(() => {
    ann = joined("ann")
    tab = ann.open_tab("/")
    for i, kind in Kind.all {
      tab.visit("/children/new")
      tab.type("Name or nickname", "Kit")
      tab.click("{kind.label}: Mild is fine")
      tab.click("Save")
      limits = ann.send(Server.children.mine())[i].child.limits
      expect Kind.all.all(it => limits.for_kind(it) == if it == kind { 1 } else { 0 })
      expect limits.notice == 30
    }
  })
}

test "neither another family nor an admin can read, change or remove a child" {
  play(() => {
    ann = joined("ann")
    id = ann.send(Server.children.add(maya))
    for other in [joined("bo"), signed_in("admin")] {
      expect other.send(Server.children.mine()).is_empty()
      expect other.send(Server.children.one(id)) fails e and e.kind is :not_found
      expect other.send(Server.children.change(id, Edit.of(maya, theo))) fails e
        and e.kind is :not_found
      expect other.send(Server.children.remove(Seen.of(OwnChild { id, child: maya }))) fails e
        and e.kind is :not_found
    }

    kill()
    start([])
    expect ann.send(Server.children.one(id)).child == maya
  })
}

test "one parent's old screen doesn't undo the other's change" {
  play(() => {
    ann = joined("ann")
    id = ann.send(Server.children.add(maya))
    stricter = Child { ..maya, limits: Limits.strictest(30) }
    _ = ann.send(Server.children.change(id, Edit.of(maya, stricter)))
    late = Edit.of(maya, Child { ..maya, name: "May" })
    expect ann.send(Server.children.change(id, late)) fails e and e.code == "changed_elsewhere"
    expect ann.send(Server.children.remove(Seen.of(OwnChild { id, child: maya }))) fails e
      and e.code == "changed_elsewhere"
    expect ann.send(Server.children.one(id)).child == stricter
  })
}

test "an account holds 40 children, and that doesn't limit anyone else" {
  play(() => {
    ann = joined("ann")
    for _ in 0..40 { _ = ann.send(Server.children.add(maya)) }
    expect ann.send(Server.children.add(maya)) fails e
      and e.message == "One account can save up to 40 children."
    _ = joined("bo").send(Server.children.add(theo))
  })
}
