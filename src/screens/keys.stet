// The keys that change something.
import extra/term_ui as ui
import extra/tui { Key }
import ../app { App }

// Like `ui.is_pressed`, except that in a closed period the key only says that it's closed.
pub fn is_change(edit app: App, key: Key, help: Str = "") -> Bool {
  if app.look is none { return ui.is_pressed(key, help: help) }
  if ui.is_pressed(key) {
    app.notice = "This period is closed. Press 5 to end the look."
  }

  false
}
