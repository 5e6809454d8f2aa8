// Nobody's edit may silently undo someone else's, so each form has to show what it would replace.
import test_tabs { css, wait }
import server/scenarios
import ./main { play }
import ./people { invited }
import ./theater { Theater }

with scenarios
with test_tabs

test "a coordinator who is writing a note is shown the one that another has just published" {
  play(() => {
    theater = Theater()
    tab = invited("cora", :coordinator).0.open_tab("/backstage/{theater.show_id}/guide")
    tab.type("A note for families (optional)", "Welcome!")
    theater.publish("The quiet room is closed.")
    wait(2s)
    tab.click("Publish again")
    expect theater.review().proposal.edition?.note == "The quiet room is closed."
    expect tab.has_text(css(".review"), "The quiet room is closed.")
  })
}
