// The columns, cells and styles that the screens share.
import extra/term_ui as ui
import extra/tui { Style }
import ../figures { Usd, dollars }

pub const muted = Style { dim: true }
pub const strong = Style { bold: true }
pub const caution = Style { color: :yellow }
pub const banner = Style { color: :yellow, bold: true }
pub const alarm = Style { color: :red, bold: true }

// A column of figures grows to fit them, so that names are cut short before amounts are.
pub fn figure_column(title: Str) -> ui.TableColumn {
  ui.TableColumn { title, width: :fit, align: :right }
}

pub fn figure(text: Str, style: Style = Style {}) {
  ui.label(" {text}", style: style, align: :right)
}

pub fn money(amount: Usd, style: Style = Style {}) { figure(dollars(amount), style) }

// An amount that nobody pays stands out, unless it's nothing.
pub fn shortfall(amount: Usd) {
  money(amount, if amount == 0 { muted } else { caution })
}

// If there isn't room for both, it's the name that's cut short.
pub fn name_and_note(name: Str, note: Str) {
  ui.with_size(height: :fixed(1), (room, _) => ui.row(() => {
    ui.label(name, width: :at_most(max(room - note.size, 0)))
    ui.label(note)
  }))
}
