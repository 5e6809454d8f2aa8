// The guide one warning at a time, dark and in large type, for use in a seat. It goes by what the
// family sees and not by a clock, since no two performances keep the same time.
import icons { Icon }
import notices { Notices }
import ../../share/child { Whose }
import ./caution { PinnedMark, WhatChanged }
import ./editions { Opened }
import ./guide_address
import ./heard { CheckedGuide }
import ./seat_place
import ./step_views { StepView }
import ./whom

// `checked` is none while it's withdrawn.
pub view FollowScreen(id: Text, whose: Whose?, checked: CheckedGuide?, edit position: Size) {
  live title = checked?.guide.details.title else "No Surprises"

  <title>"Following {@title}"</title>
  <div class="follow">
    if checked?.is_out_of_date == true { <PinnedMark/> }
    <header>
      <hgroup>
        <h1>{@title}</h1>
        if checked is some(published) {
          <p class="guide-title">{whom.title(published.guide.children)}</p>
        }
      </hgroup>
      <a class="button ghost" href={guide_address.page(id, whose)}>
        <Icon name={icons.x}/>
        "Close"
      </a>
    </header>
    if checked is some(published) {
      <Opened show_id={id} guide={published.guide}/>
      <Following
        key={seat_place.storage_key(id, whose)}
        show_id={id}
        whose={whose}
        checked={published}
        position={edit @position}
      />
    } else {
      <p class="card" role="alert">
        "This guide isn't available just now. Please ask a member of staff."
      </p>
    }
  </div>
}

view Following(show_id: Text, whose: Whose?, checked: CheckedGuide, edit position: Size) {
  live guide = checked.guide
  live place = seat_place.kept(show_id, whose, @guide, @position, on.move: @position = value)

  // A step's first effect is the one that there's least time to get ready for.
  task show_from_top {
    restart on @place.position, @place.outline

    // After the browser's Back or Forward, the page first goes to where it was scrolled before.
    _ = await Window.next_frame()
    Window.scroll("html", 0, 0)
  }

  if @place.have_warnings_changed {
    <div class="alert warning" role="alert">
      <div>
        <strong>"Your warnings have changed"</strong>
        <p>"We've gone back to the start, so that you don't miss a new one."</p>
      </div>
    </div>
  }
  if checked.is_out_of_date {
    <div class="what-changed" role="alert">
      <WhatChanged
        caution={@guide.caution}
        children={@guide.children}
        is_brief={@place.step is not :start}
      />
    </div>
  }
  <StepView guide={@guide} step={@place.step}/>
  <footer>
    // Left to themselves, these would float over the buttons.
    <Notices class="seat-notices"/>
    <Notices status class="seat-notices"/>
    <button disabled={@place.step is :start} on.click={@place.go_back()}>"Back"</button>
    <button disabled={@place.next_step is none} on.click={@place.go_on()}>
      if @place.next_step is some(:interval(_)) { "Next: the interval" } else { "Next warning" }
    </button>
  </footer>
}
