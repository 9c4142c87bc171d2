// Asks before a change to the board.
import widgets/dialog
import widgets/toasts
import ./store

// Returns whether to go ahead. Another tab can change the board while the question is open, and
// then its premise may be false, so a yes doesn't count.
pub fn ask(title: Str, detail: Str, accept: Str, is_destructive: Bool = false) -> Bool {
  asked_about = copy store.board
  is_yes =
    await dialog.confirm(title, detail: detail, accept: accept, is_destructive: is_destructive)
  if not is_yes { return false }

  store.catch_up()
  if store.board == asked_about { return true }
  toasts.show("The board changed in another tab, so nothing was done. Look again.", kind: :warning)
  false
}
