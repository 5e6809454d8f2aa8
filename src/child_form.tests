// A child's form never comes back with only a part of what was entered.
import test_tabs { css }
import server/scenarios
import ../share/child { Child }
import ../share/limits { Limits }
import ./account { joined }
import ./acts { fine_with_everything }
import ./children
import ./long_warnings { fireworks }
import ./main { play }

with scenarios
with test_tabs

const help_field = "What helps them get ready? (optional)"

test "three changed limits are all there after a reload or Back, and are all saved" {
  is_reloaded = each(true, false)
  play(() => {
    (theater, ann) = (fireworks(), joined("ann"))
    _ = ann.send(Server.children.add(Child { ..fine_with_everything, name: "Maya" }))
    tab = ann.open_tab("/shows/{theater.show_id}")
    tab.click("Change limits")
    choices = ["Sudden bang", "Darkness", "Smoke or fog"].map(it => "{it}: Always warn")
    for choice in choices { tab.click(choice) }
    if is_reloaded {
      tab.reload()
    } else {
      tab.click("Shows")
      tab.back()
    }

    expect choices.all(it => tab.is_checked(it))
    tab.click("Save")
    expect tab.count(css(".warnings strong")) == 15
  })
}

test "a new child's name, notice, limits and help are all there after a reload" {
  play(() => {
    ann = joined("ann")
    tab = ann.open_tab("/children/new")
    tab.type("Name or nickname", "Theo")
    tab.type("Time to get ready", "At least 2 min")
    tab.click("Sudden bang: Never warn")
    tab.click("Darkness: Never warn")
    tab.type(help_field, "Hold hands")
    tab.reload()
    expect tab.is_checked("Darkness: Never warn")
    tab.click("Save")
    limits = Limits { ..Limits.strictest(120), bang: 4, darkness: 4 }
    expect ann.send(Server.children.mine()).map(it => it.child)
      == [Child { name: "Theo", limits, what_helps: "Hold hands" }]
  })
}
