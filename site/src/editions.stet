// Keeps track of the edition of a guide that a family has read, and tells them of another.
import icons { Icon }
import ../../src/guides { FamilyGuide }
import ../../src/readings
import ../../src/state { Fingerprint }

// A family that isn't known to have opened a guide would never be told of a change. So this
// outlasts its screen, and a long loss of signal. It's safe to send twice.
action save_opening(show_id: Text, shown: Fingerprint) {
  skip if running for show_id

  loop {
    await Server.readings.open(show_id, shown) catch _ {
      await sleep(10s)
      continue
    }

    return
  }
}

// Goes on each screen that shows a family a guide. It draws nothing.
pub view Opened(show_id: Text, guide: FamilyGuide) {
  task begin {
    if guide.reading is :unopened { save_opening(show_id, guide.fingerprint) }
  }
}

// It's left off paper, since what's being printed is the new edition.
pub view Updated(show_id: Text, guide: FamilyGuide) {
  if guide.reading is :updated {
    <div class="alert primary updated screen-only" role="alert">
      <Icon name={icons.refresh_cw}/>
      <div class="stack">
        <strong>"Updated since you read it"</strong>
        <p>
          "The theater has changed this guide. Please read it through, and if you have a printout, print it again."
        </p>
        <div>
          <button on.click={await Server.readings.confirm(show_id, guide.fingerprint)}>
            "I've read it"
          </button>
        </div>
      </div>
    </div>
  }
}
