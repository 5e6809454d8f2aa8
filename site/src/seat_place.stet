// Keeps a family's place in the seat, and sends them back to the start if their warnings change.
import json
import storage
import ../../share/child { Whose }
import ../../share/plan { Plan }
import ../../src/guides { FamilyGuide }
import ./seat_steps
import ./whom

pub fn storage_key(show_id: Str, whose: Whose?) -> Text {
  "seat/{show_id}/{whose.map(it => it.text()) else "first"}"
}

// All that sends a family back to the start if it changes. Tabs have saved this text, so it has to
// be the same in every release.
fn outline_of(guide: FamilyGuide, whose: Whose?) -> Text {
  plans = guide.acts.map(it => json.encode(Plan { ..it.plan, calm: [] })).join(",")

  // This goes by the address, so that it's still compared when only one child is left.
  if whose is not some(:together) { return plans }
  plans + json.encode(whom.by_id(guide.children, guide.acts))
}

// A position counts the steps of the whole show, from 0. The one in the address only has a meaning
// in the outline that it was counted in. The tab remembers that outline, since in the address it
// would give away a child's limits.
pub helper kept(
  show_id: Text,
  whose: Whose?,
  guide: FamilyGuide,
  position_in_address: Size,
  on.move: Size,
) {
  live counted_in = storage.slot<Text>(storage_key(show_id, whose), "", area: :session)
  live is_new_tab = @counted_in.value.is_empty()

  pub live outline = outline_of(guide, whose)
  pub live have_warnings_changed = not @is_new_tab and @counted_in.value != @outline

  live steps = seat_steps.of(guide.acts)

  pub live position: Size = if @counted_in.value == @outline {
    min(position_in_address, @steps.size - 1)
  } else {
    0
  }

  pub live step = @steps[@position]
  pub live next_step = @steps.get(@position + 1)

  fn go_to(next: Size) {
    @counted_in.set(@outline)
    on.move(next)
  }

  pub fn go_on() { go_to(@position + 1) }

  pub fn go_back() { go_to(max(@position - 1, 0)) }

  task begin {
    if @is_new_tab { go_to(0) }
  }
}
