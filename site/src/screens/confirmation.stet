// A change shows on the page even if the browser couldn't save it, so it's only confirmed here.
import widgets/toasts
import ../depot

pub fn confirm_saved(message: Str, kind: toasts.Kind = :success) {
  if depot.has_save_failed {
    toasts.show("That change couldn't be saved.", kind: :warning)
  } else {
    toasts.show(message, kind: kind)
  }
}
