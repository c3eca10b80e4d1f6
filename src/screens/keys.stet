// What every key goes through, and the keys that change something.
import extra/term_ui as ui
import extra/tui { Key }
import ../app { App }
import ./split_arrows { ArrowWatch }

// A notice lasts until the next key that's typed, so the rest of an arrow key doesn't hide that it
// has moved a pool. The two jobs share a handler, since each one costs a pass of the view for every
// key.
pub fn end_notice_or_drop_stray_key(edit app: App, edit arrows: ArrowWatch) {
  now = ui.elapsed()
  ui.intercept_keys(event => {
    reading = arrows.read(event, now)
    if reading is :typed { app.notice.clear() }
    reading is :stray_bracket
  })
}

// Like `ui.is_pressed`, except that in a closed period the key only says that it's closed.
pub fn is_change(edit app: App, key: Key, help: Str = "") -> Bool {
  if app.look is none { return ui.is_pressed(key, help: help) }
  if ui.is_pressed(key) {
    app.notice = "This period is closed. Press 5 to end the look."
  }

  false
}
