// Nobody's edit may silently undo someone else's, so each form has to show what it would replace.
import calls { Edit }
import test_tabs { BrowserTab, css, wait }
import server/scenarios
import ../share/child { Child }
import ../share/show { Details }
import ./children
import ./fixtures/families { maya }
import ./fixtures/theater { Theater, storm }
import ./main { play }
import ./people { invited }
import ./shows

with scenarios
with test_tabs

test "a coordinator who is writing a note is shown the one that another has just published" {
  play(() => {
    theater = Theater()
    tab = invited("cora", :coordinator).0.open_tab("/backstage/{theater.show_id}/guide")
    tab.type("A note for families (optional)", "Welcome!")
    theater.publish("The quiet room is closed.")
    wait(2s)
    tab.click("Publish again")
    expect theater.review().proposal.edition?.note == "The quiet room is closed."
    expect tab.has_text(css(".review"), "The quiet room is closed.")
  })
}

// Every form that replaces what's saved.
table Form | field: Str                              | button: Str {
  note     | "A note for families (optional)"        | "Publish again"
  effect   | "What happens"                          | "Save"
  moment   | "What the audience sees"                | "Save"
  details  | "What it's about"                       | "Save"
  child    | "What helps them get ready? (optional)" | "Save"
}

fn open_form(form: Form, theater: Theater) -> BrowserTab {
  if form is :note {
    return theater.cleo.open_tab("/backstage/{theater.show_id}/guide")
  }

  if form is :child {
    return theater.sam.open_tab("/children/{theater.sam.send(Server.children.add(maya))}/edit")
  }

  tab = theater.sam.open_tab("/backstage/{theater.show_id}")
  if form is :details { tab.click("More") }
  tab.click(match form {
    :effect => "Edit Thunder"
    :moment => "Edit The cat hides"
    else => "Edit details"
  })

  tab
}

fn save_elsewhere(form: Form, theater: Theater, text: Str) {
  match form {
    :note => theater.publish(text)
    :effect => theater.change_effect("Thunder", it => it.what = text)
    :moment => theater.change_moment("The cat hides", it => it.what = text)
    :details => {
      change = Edit.of(storm, Details { ..storm, synopsis: text })
      _ = theater.sam.send(Server.shows.change_details(theater.show_id, change))
    }
    :child => {
      id = copy theater.sam.send(Server.children.mine())[0].id
      change = Edit.of(maya, Child { ..maya, what_helps: text })
      _ = theater.sam.send(Server.children.change(id, change))
    }
  }
}

test "each form stops, and shows what was saved elsewhere beside what was typed" {
  form = each(Form.all)
  play(() => {
    theater = Theater()
    theater.publish()
    tab = open_form(form, theater)
    tab.type(form.field, "My words")
    save_elsewhere(form, theater, "Their words")
    wait(2s)
    tab.click(form.button)
    expect tab.value(form.field) == "My words"
    expect tab.has_text(css(if form is :note { ".review" } else { "form" }), "Their words")
    expect tab.has_text(css("form"), "That wasn't saved")
  })
}
