// What every key goes through, and the keys that change something.
import extra/term_ui as ui
import extra/tui { Key }
import ../app { App }

const longest_split = 1s

// A notice lasts until the next key. But Down, for one, is sent as Esc, `[` and `B`, and on a slow
// connection those arrive as three keys. So that `[` is dropped, or it would move a pool. If it
// comes too late to be told from a real one, the letter leaves the move's notice showing.
pub fn intercept(edit app: App) {
  now = ui.elapsed()
  ui.intercept_keys(event => {
    start = app.arrow_start.take()
    match event {
      :key(:escape, _) => app.arrow_start = :escape(now)
      :key(:char('['), :plain) => {
        if start is some(:escape(at)) and now - at <= longest_split { return true }
        app.arrow_start = :bracket
      }
      :key(:char('A'..='Z'), :plain) if start is some(:bracket) => return false
      else => {}
    }

    app.notice.clear()
    false
  })
}

// Like `ui.is_pressed`, except that in a closed period the key only says that it's closed.
pub fn is_change(edit app: App, key: Key, help: Str = "") -> Bool {
  if app.look is none { return ui.is_pressed(key, help: help) }
  if ui.is_pressed(key) {
    app.notice = "This period is closed. Press 5 to end the look."
  }

  false
}
