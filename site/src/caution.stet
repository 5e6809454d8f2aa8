// The notice on a guide that's out of date. `caution` is none if the phone has only heard that it
// is, and doesn't know what has changed.
import icons { Icon }
import ../../src/children { OwnChild }
import ../../src/guides { Caution }
import ./whom

const heading = "This guide is out of date"

pub view OutOfDate(caution: Caution?, children: [OwnChild]) {
  <div class="out-of-date" role="alert">
    <Icon name={icons.triangle_alert}/>
    <div>
      <h2>{heading}</h2>
      <WhatChanged caution={caution} children={children}/>
    </div>
  </div>
}

// The seat keeps this much in view, and lets the rest scroll away to leave room for the warning.
pub view PinnedMark() {
  <div class="out-of-date pinned" role="alert">
    <Icon name={icons.triangle_alert}/>
    <h2>{heading}</h2>
  </div>
}

pub view WhatChanged(caution: Caution?, children: [OwnChild], is_brief: Bool = false) {
  live possessive = whom.possessive(children, of_several: "the children's")

  if not is_brief {
    <p>
      "The show has changed since it was published, so a warning may be missing or late, and a calm stretch may not be calm. Please check again before you go, or ask the theater."
    </p>
  }
  if not children.is_empty() and caution?.surprises_above_limits is some(count) and count > 0 {
    <p>
      <strong>
        "{count.with_noun("new or changed effect is", "new or changed effects are")} above {@possessive} limits."
      </strong>
    </p>
  }
  if not is_brief {
    <ul aria-label="What has changed">
      if caution is some(known) {
        for how in known.reasons key how { <li>{how.label}</li> }
      }
    </ul>
  }
}
