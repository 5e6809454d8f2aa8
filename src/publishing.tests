import test_tabs { css, wait }
import server/scenarios { becomes_true }
import ./fixtures/theater { Theater, effect, moment }
import ./main { play }
import ./people { invited }
import ./shows

with scenarios

test "a guide's status follows its cue sheet" {
  play(() => {
    theater = Theater()
    expect theater.review().status is :unpublished
    theater.publish()
    expect theater.review().status is :up_to_date
    theater.add_moment(moment("A bow", "29:00", "29:30"))
    expect theater.review().status is :has_harmless_changes
    theater.change_effect("A door slams", it => it.intensity = :strong)
    expect theater.review().status is :out_of_date
    expect theater.sam.send(Server.shows.list())[0].status is :out_of_date
    theater.publish()
    expect theater.review().status is :up_to_date and theater.review().changes.is_empty()
  })
}

test "a cue sheet isn't published if it changed after the coordinator read it" {
  play(() => {
    theater = Theater()
    read = Seen.of(theater.review().proposal)
    theater.add_effect(effect("A cannon", "20:00", "21:00"))
    expect theater.cleo.send(Server.publishing.publish(read, "")) fails e
      and e.message.contains("Look again before you publish.")
    expect theater.review().status is :unpublished
  })
}

test "a late press doesn't undo another coordinator's decision" {
  play(() => {
    (theater, cora) = (Theater(), invited("cora", :coordinator).0)
    theater.publish("First")
    read = copy theater.review().proposal
    theater.publish("Second")
    first = Seen.of(read.edition else never)
    expect cora.send(Server.publishing.withdraw(theater.show_id, first)) fails e
      and e.code == "changed_elsewhere"
    expect cora.send(Server.publishing.publish(Seen.of(read), "Third")) fails e
      and e.code == "changed_elsewhere"
    expect theater.review().proposal.edition?.note == "Second"
  })
}

test "a stage manager can't publish or withdraw a guide" {
  play(() => {
    theater = Theater()
    theater.publish()
    proposal = copy theater.review().proposal
    expect theater.sam.send(Server.publishing.publish(Seen.of(proposal), "")) fails e
      and e.message == "Only an access coordinator can publish or withdraw a guide."
    withdrawing = Server.publishing.withdraw(theater.show_id, Seen.of(proposal.edition else never))
    expect theater.sam.send(withdrawing) fails e and e.kind is :forbidden
  })
}

test "a show can only be deleted once its guide has been withdrawn" {
  play(() => {
    theater = Theater()
    theater.publish()
    deleting = Server.shows.delete(theater.show_id, Seen.of(theater.show()))
    expect theater.sam.send(deleting) fails e and e.message.contains("withdraw")
    theater.withdraw()
    expect theater.cleo.send(deleting) fails e and e.kind is :forbidden
    theater.sam.send(deleting)
    expect theater.review() fails e and e.message == "That show has been deleted."
  })
}

// ## Through the page

test "a coordinator publishes, reads what has changed since, and withdraws" with test_tabs {
  play(() => {
    theater = Theater()
    tab = theater.cleo.open_tab("/backstage/{theater.show_id}/guide")
    tab.type("A note for families (optional)", "The foyer is quiet.")
    tab.click("Publish")
    expect tab.is_visible("The guide that families have matches the cue sheet.")

    theater.add_moment(moment("A bow", "29:00", "29:30"))
    theater.add_effect(effect("A cannon", "20:00", "21:00"))
    tab.visit("/backstage")
    expect tab.texts(css(".tile p"))
      == ["30 minutes · 5 effects · 4 moments", "Guide is out of date"]
    tab.visit("/backstage/{theater.show_id}/guide")
    expect tab.texts(css(".changes .what")) == ["A cannon", "A bow"]
    expect tab.texts(css(".changes .badge")) == ["New effect", "New visible moment"]
    expect tab.texts(css(".changes small"))
      == ["At 20:00–21:00 · Sudden bang · Strong · 1 sec", "At 29:00–29:30"]
    tab.click("Publish again")
    expect theater.review().status is :up_to_date
    expect theater.review().proposal.edition?.note == "The foyer is quiet."

    tab.click("Withdraw")
    expect tab.has_text(css("dialog"), "Families lose it at once, even in their seats")
    expect tab.has_text(css("dialog"), "its note is deleted")
    tab.click("Withdraw it")
    expect tab.is_visible("Not published") and tab.value("A note for families (optional)") == ""
  })
}

test "Publish is stopped once if a cue changed while the coordinator was reading" with test_tabs {
  play(() => {
    theater = Theater()
    tab = theater.cleo.open_tab("/backstage/{theater.show_id}/guide")
    theater.add_effect(effect("A cannon", "15:10", "15:20"))
    expect becomes_true(2s, () => tab.is_visible("A cannon"))
    wait(1s)
    tab.click("Publish")
    expect tab.has_text(css("body"), "has changed since")
      and theater.review().status is :unpublished
    tab.click("Publish")
    expect theater.review().status is :up_to_date
  })
}

test "a stage manager sees where a closer moment would help, but can't publish" with test_tabs {
  play(() => {
    theater = Theater()
    theater.add_effect(effect("A cannon", "20:00", "21:00"))
    tab = theater.sam.open_tab("/backstage/{theater.show_id}/guide")
    expect not tab.is_visible("Publish")
    expect tab.texts(css(".long-waits li")) == ["A cannon: a wait of 5 min 20 sec to 7 min"]
    expect tab.texts(css(".announcements strong")) == ["The house lights go out"]
    tab.type("Notice that the child needs", "With 2 min of notice")
    expect tab.texts(css(".announcements strong")) == ["The house lights go out", "A door slams"]
    expect tab.count(css(".long-waits")) == 0

    tab.click("More")
    tab.click("Delete show")
    tab.click("Delete")
    expect tab.address() == "/backstage" and tab.is_visible("No shows yet")
  })
}
