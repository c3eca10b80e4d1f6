// The program's screens, for the other tests to type into. A Session runs a view with no terminal.
import extra/term_ui as ui
import extra/tui
import ../app { App }
import ../export
import ../ledger { Ledger }
import ../plan { Plan }
import ../screens/split_arrows { ArrowWatch }
import ../view

pub const up = "\x1b[A"
pub const down = "\x1b[B"
pub const left = "\x1b[D"
pub const right = "\x1b[C"
pub const home = "\x1b[H"
pub const escape = "\x1b"
pub const clear = "\x15"

pub fn click(column: Int, row: Int) -> Text { "\x1b[<0;{column + 1};{row + 1}M" }

// An app, and the terminal that it's drawn on.
pub data Desk { app: App, arrows: ArrowWatch, session: ui.Session }

pub fn Desk.new(take plan: Plan) -> Desk { Desk.of(Ledger.new(plan)) }

pub fn Desk.of(take ledger: Ledger) -> Desk {
  Desk { app: App.new(ledger), arrows: ArrowWatch.new(), session: ui.Session.new((80, 24)) }
}

fn Desk.frame_after(edit self, keys: Str) -> tui.Frame {
  @session.send_keys(keys)
  edit app = @app
  edit arrows = @arrows
  @session.render((edit provider) => with ui.View = edit provider {
    _ = view.show(edit app, edit arrows)
  })
}

// Types the keys, and returns the screen as it's drawn.
pub fn Desk.draw_after(edit self, keys: Str) -> Text { @frame_after(keys).text() }

// Types the keys, and returns the highlighted row with single spaces between its words.
pub fn Desk.row_after(edit self, keys: Str) -> Text {
  below_tabs = ui.highlighted_text(@frame_after(keys)).cut('\n').1 else ""
  below_tabs.words().list().join(" ")
}

// Types the keys, and returns the screen with single spaces between its words.
pub fn Desk.press(edit self, keys: Str) -> Text {
  screen = @draw_after(keys).replace("│", " ")
  screen.lines().map(line => line.words().list().join(" ")).join("\n")
}

// What an export of the period that's on the screen would hold.
pub fn Desk.exported(self) -> Text { export.text_of(@app) }
