// The columns, cells and styles that the screens share.
import extra/term_ui as ui
import extra/tui { Style }
import ../figures { Usd, dollars }

pub const muted = Style { dim: true }
pub const alarm = Style { color: :red, bold: true }

// A column of figures grows to fit them, so that names are cut short before amounts are.
pub fn figure_column(title: Str) -> ui.TableColumn {
  ui.TableColumn { title, width: :fit, align: :right }
}

pub fn figure(text: Str, style: Style = Style {}) {
  ui.label(" {text}", style: style, align: :right)
}

pub fn money(amount: Usd, style: Style = Style {}) { figure(dollars(amount), style) }
