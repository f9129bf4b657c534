// A change shows on the page even if the browser couldn't save it, so it's confirmed through here.
// A restore has its own warning, since it also has to take the place of a book that couldn't be
// read.
import widgets/toasts
import ../saving

pub fn confirm_saved(message: Str, kind: toasts.Kind = :success) {
  if saving.has_failed {
    toasts.show("That change couldn't be saved.", kind: :warning)
  } else {
    toasts.show(message, kind: kind)
  }
}
