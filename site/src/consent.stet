// Asking before work is removed.
import widgets/dialog
import widgets/toasts
import ./desk

// A yes only counts for the case as it was when the question was put.
pub fn to_remove(question: Str, accept: Str, detail: Str = "") -> Bool {
  asked_about = copy desk.case
  if not await dialog.confirm(question, detail: detail, accept: accept, is_destructive: true) {
    return false
  }

  if desk.case == asked_about { return true }
  toasts.show("Another tab has changed the case, so nothing was removed.", kind: :error)
  false
}
