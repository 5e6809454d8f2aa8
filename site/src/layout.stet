// What the screens share.
import browser
import icons { Icon }
import router
import widgets/dialog
import widgets/toasts
import ../../src/access { Action }
import ../../src/account
import ./guide_address
import ./sign_in { SignInAgain }

// This goes by the screen that's showing, which with no signal may stay long after a link or Back.
pub live is_in_seat = guide_address.is_seat(router.shown_url())

// This is what's left when the page is blank, as at a sign-out. index.html sets it first.
task darken_document {
  restart on @is_in_seat

  _ = document.document_element.class_list.toggle("in-seat", @is_in_seat)
}

// Goes around every screen.
pub view Layout(children: view()) {
  <title>"No Surprises"</title>

  // In an auditorium, an error or a sign-in has to be as dark as the guide that it replaces.
  <div class.dark={@is_in_seat}>
    if Server.session_ended { <SignInAgain/> }

    // An invisible screen keeps its typing and its scroll position.
    <div class.signed-out={Server.session_ended}>children()</div>
  </div>
  <dialog.ConfirmDialog/>
  <toasts.ToastList/>

  // The last title wins, and the screen's may be private.
  if Server.session_ended { <title>"Sign in again"</title> }
}

// Goes around the screens that need no account.
pub view PlainLayout(children: view()) in Layout { <main class="flow narrow">children()</main> }

// Goes around the screens that need an account.
pub view Shell(children: view()) in Layout {
  live name = await Server.account.my_name()
  live allowed = await Server.account.allowed()

  // This is what marks an open guide as out of date while someone is reading it.
  task live { await Server.follow_changes() }

  // The seat has none of this frame, but stays inside it so that "Close" needs no signal.
  <div class.shell={not @is_in_seat}>
    if not @is_in_seat { <TopBar name={@name} allowed={@allowed}/> }
    <main class.flow={not @is_in_seat}>children()</main>
  </div>
}

view TopBar(name: Str, allowed: [Action]) {
  live section = router.segments().first() else "shows"

  <header>
    <a class="brand" href="/"><Icon name={icons.drama}/>"No Surprises"</a>
    <nav>
      <a href="/" aria-current={if @section == "shows" { "page" }}>
        <Icon name={icons.ticket}/>
        "Shows"
      </a>
      <a href="/children" aria-current={if @section == "children" { "page" }}>
        <Icon name={icons.heart}/>
        "Your children"
      </a>
      if allowed.has(:go_backstage) {
        <a href="/backstage" aria-current={if @section == "backstage" { "page" }}>
          <Icon name={icons.clipboard_list}/>
          "Backstage"
        </a>
      }
      if allowed.has(:manage_people) {
        <a href="/people" aria-current={if @section == "people" { "page" }}>
          <Icon name={icons.users}/>
          "People"
        </a>
      }
    </nav>
    <div class="row account-links">
      <a href="/account" title="Your account">{name}</a>
      <button class="ghost small" on.click={Server.sign_out("/")}>"Sign out"</button>
    </div>
  </header>
}

// An input and its label. If what's typed is refused, Stet puts the reason after the label, inside
// the div.
pub view Field(label: Str, ...input) {<div><label>{label} <input .../></label></div>}

// What a list shows when it has nothing in it.
pub view Empty(icon: icons.Drawing, title: Str, children: view()) {
  <div class="empty">
    <Icon name={icon}/>
    <h2>{title}</h2>
    children()
  </div>
}
