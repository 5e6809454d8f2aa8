// The page. Each screen is a view with an address.
import calls { CallError }
import site
import widgets/dialog
import ../../src/cues
import ./layout { Layout }
import ./account_screen
import ./backstage_screen
import ./child_form
import ./children_screen
import ./cue_sheet_screen
import ./guide_layout
import ./home_screen
import ./people_screen
import ./rehearsal_screen
import ./reset_screens
import ./review_screen
import ./welcome { Welcome }

// A timed run can't be repeated, so it's only forgotten once it's saved, or discarded on purpose.
claim before rehearsal_screen.forget(id, _) {
  Server.cues.record_run(show_id: id) returned _ or dialog.confirm returned true
}

// The script in index.html only reads the address.
const config = site.Config { permissions: [:script_reads(:in_index_html, :only_text)] }

// This takes a screen's place if there's no such address, or if a query that the screen awaits is
// refused.
view ErrorPage(error: CallError) at else in Layout {
  // If a session has just ended, the layout is already offering a sign-in.
  if error.kind is :signed_out and not Server.session_ended {
    <Welcome/>
  } else {
    <main class="flow narrow">
      <h1>{error.message}</h1>
      <a href="/">"Go to the shows"</a>
    </main>
  }
}
