import test_tabs { css }
import server/scenarios
import ../share/ratings { Kind }
import ./account { signed_in }
import ./main { play }
import ./people { invited }

with scenarios
with test_tabs

test "a new theater can try a sample show, which starts out unpublished" {
  play(() => {
    tab = invited("sam", :stage_manager).0.open_tab("/backstage")
    tab.click("Try a sample show")
    expect tab.texts(css(".tile p")) == ["55 minutes · 9 effects · 7 moments", "Not published"]
  })
}

// README.md gives these steps as its example.
test "on a new server, the admin goes from the sample show to a child's warnings" {
  play(() => {
    tab = signed_in("admin").open_tab("/")
    for label in ["Backstage", "Try a sample show", "The Lighthouse Cat (a sample)", "Guide"] {
      tab.click(label)
    }

    tab.click("Publish")
    tab.click("Open the guide")
    expect tab.is_visible("The full guide")
    tab.click("Add your child")
    tab.click("Cancel")
    expect tab.is_visible("The full guide")

    tab.click("Add your child")
    tab.type("Name or nickname", "Maya")
    tab.type("Time to get ready", "At least 30 sec")
    for kind in Kind.all {
      tab.click("{kind.label}: {if kind is :bang { "Moderate is fine" } else { "Never warn" }}")
    }

    tab.click("Save")
    expect tab.is_visible("Maya's guide")
    expect tab.texts(css(".landmark h3, .warnings strong, .warnings .when")) == [
      "Biscuit hides under the table",
      "A great clap of thunder",
      "Comes 50 sec to 2 min 30 sec later",
      "The sailors unroll a long blue flag",
      "A confetti cannon goes off",
      "Comes 1 min 10 sec to 4 min 20 sec later",
    ]

    expect tab.is_visible("51 min 34 sec of the 55 min is calm:")
    expect tab.texts(css(".calm-list strong")) == ["0:00–24:30", "25:55–51:00", "53:01–55:00"]
    expect tab.is_visible("7 other effects are within Maya's limits")
  })
}
