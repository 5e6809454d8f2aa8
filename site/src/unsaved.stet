// What a form needs beside `drafts.Autosave`, to come back with all of its entries or with none.
import calls
import drafts

// A draft may have a child's name and limits, so it mustn't be left on a shared device. The site's
// setting for this would erase a stage manager's unsaved run too.
task erase_at_sign_out {
  await calls.at_sign_out(() => for draft in drafts.all { drafts.discard(draft) })
}

// Once the device is full, the copy that it has of a draft lacks the latest entries. So this erases
// that copy, and sets `is_unkept`, which the screen keeps in its address.
pub view AllOrNothing(edit is_unkept: Bool) {
  live draft = drafts.all.first_where(it => it.has_form and it.unshown.is_empty())

  task erase_partial_copy {
    run while @draft is some(shown)
    restart on shown.id, shown.is_stored

    @is_unkept = not shown.is_stored
    if shown.is_stored { return }
    for key in Storage.keys(:unsent) {
      if key.ends_with(shown.id) { _ = Storage.set(:unsent, key, none) }
    }
  }

  if @is_unkept and @draft is none {
    <p class="alert warning" role="alert">
      "What you had entered wasn't kept, so please enter it all again."
    </p>
  }
}
