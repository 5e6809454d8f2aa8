import test_tabs { css }
import server/scenarios { anonymous, kill, start }
import ./account { joined }
import ./fixtures/theater { Theater, effect, storm }
import ./main { play }
import ./people { invited }

with scenarios

test "a stage manager adds a show, and a coordinator sees it but can't add one" with test_tabs {
  play(() => {
    tab = invited("sam", :stage_manager).0.open_tab("/")
    tab.click("Backstage")
    expect tab.is_visible("No shows yet")
    tab.click("Add a show")
    tab.type("Title", "The Storm")
    tab.type("Running time, in minutes", "0")
    tab.click("Add show")
    expect tab.is_visible("Enter a running time of 1 to 360 minutes.")
    tab.type("Running time, in minutes", "30")
    tab.click("Add show")

    cleo = invited("cleo", :coordinator).0
    office = cleo.open_tab("/backstage")
    expect office.texts(css("main li h2")) == ["The Storm"]
    expect not office.is_visible("Add a show")
    expect cleo.send(Server.shows.add(storm)) fails e
      and e.message == "Only a stage manager can change a show or its cues."
  })
}

test "a family can't go backstage" with test_tabs {
  play(() => {
    tab = joined("ann").open_tab("/")
    expect not tab.is_visible("Backstage")
    tab.visit("/backstage")
    expect tab.is_visible("Only the theater's staff can go backstage.")
    expect anonymous().send(Server.shows.list()) fails e and e.kind is :signed_out
  })
}

test "a show is added once, even if it's sent again after the server is killed" {
  play(() => {
    sam = invited("sam", :stage_manager).0
    same_call = sam.with_header("idempotency-key", "k1")
    _ = same_call.send(Server.shows.add(storm))
    kill()
    start([])
    _ = same_call.send(Server.shows.add(storm))
    expect sam.send(Server.shows.list()).size == 1
  })
}

test "a screen that's behind can't undo a change to a show's details, or delete a new cue" {
  play(() => {
    theater = Theater()
    (sam, show_id, before) = (theater.sam, theater.show_id, Seen.of(theater.show()))
    theater.add_effect(effect("A cannon", "20:00", "21:00"))
    expect sam.send(Server.shows.delete(show_id, before)) fails e and e.code == "changed_elsewhere"

    longer = Details { ..storm, minutes: 40 }
    _ = sam.send(Server.shows.change_details(show_id, Edit.of(storm, longer)))
    late = Edit.of(storm, Details { ..storm, title: "The Tempest" })
    expect sam.send(Server.shows.change_details(show_id, late)) fails e
      and e.code == "changed_elsewhere"
    expect theater.show().details == longer and theater.show().effects.size == 5
  })
}
