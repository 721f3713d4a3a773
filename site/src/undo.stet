// The toast that says what was just done, and offers to undo it.
import messages
import widgets/toasts

table Say             | text: Literal? {
  undo                | `Undo`
  removed(name: Text) | `Removed {name}.`
}

Say is translated

// Waits until the toast has gone, and returns whether Undo was pressed.
pub fn offer(done: Str) -> Bool { await toasts.show_with_button(done, say(:undo)) }

pub fn offer_for_removal(name: Str) -> Bool { await offer(say(:removed(name))) }

// Says why an Undo has changed nothing.
pub fn refuse(why: Str) { toasts.show(why, kind: :warning) }
