// The trace of one project's charge: the stops that it passed through, and the costs where it
// began.
import extra/term_ui as ui
import ../app { App, Tracing }
import ../books { Books }
import ../figures { dollars, quantity }
import ../route_tree { Kind, Row, Stop }
import ../stepdown
import ./cells { figure_column, money, shortfall }

pub fn show(edit app: App) {
  edit tracing = app.tracing else return
  summary(app.books, app.cursor.project)
  if tracing.tree.rows.is_empty() {
    ui.panel("How it got here", height: :fill, () => ui.text("No pool passes anything to it."))
  } else {
    ui.panel("How it got here, from the last stop back", () => stops(app.books, edit tracing))
    origins(app.books, edit tracing)

    if ui.has_focus("stops") {
      if ui.is_pressed(:right, help: "open a stop") { tracing.go_deeper() }
      if ui.is_pressed(:left, help: "close") { tracing.go_back() }
      if ui.is_pressed(:enter) { tracing.toggle() }
    }
  }

  if ui.is_pressed(:escape, help: "back") { app.tracing = none }
}

fn summary(books: Books, at: Size) {
  project = books.plan.projects[at]
  charge = books.outcome.charges[at]
  cap = if project.cap is some(known) { "cap {known.text()}" } else { "no cap" }
  room = match books.plan.room(at) {
    some(amount) if books.plan.allocated_before(at) > 0 => ", room {dollars(amount)}"
    else => ""
  }

  ui.label("{project.name} ({cap}{room})", style: cells.strong)
  ui.text(
    "Share {dollars(charge.share())} = allocated {dollars(charge.allocated)}"
      + " + uncovered {dollars(charge.uncovered)}"
  )
}

table marker(kind: Kind) -> Str {
  :closed              => "▸"
  :open                => "▾"
  :source or :own_cost => "·"
}

// Any more would crowd out the names at 80 columns.
const max_indents = 4

// A row that's deeper than can be shown says by how many levels.
fn indent(depth: Size) -> Text {
  if depth <= max_indents { return "  ".repeat(depth) }
  "+{depth - max_indents} ".pad_start(2 * max_indents)
}

fn stops(books: Books, edit tracing: Tracing) {
  columns = [
    ui.TableColumn { title: "From" },
    ui.TableColumn { title: "For using" },
    figure_column("Allocated"),
    figure_column("Uncovered"),
  ]

  ui.autofocus("stops")
  rows = tracing.tree.rows
  tracing.row = ui.table_list("stops", columns, rows.size, tracing.row, (at, column) => {
    row = rows[at]
    match column {
      0 => ui.label("{indent(row.depth)}{marker(row.kind)} {row_name(books, row)}")
      1 => ui.label(
        if row.kind is :own_cost { "" } else { basis(books, row.stop) },
        style: cells.muted,
      )
      2 => money(row.charge().allocated)
      else => shortfall(row.charge().uncovered)
    }
  })
}

fn row_name(books: Books, row: Row) -> Str {
  if row.kind is :own_cost { "its own cost" } else { books.plan.services[row.stop.pool].name }
}

// Why the pool passed on as much as it did, as in "5 of 10 staff".
fn basis(books: Books, stop: Stop) -> Text {
  service = books.plan.services[stop.pool]
  weights = stepdown.weights(service, stop.pool, books.plan.names())
  part = quantity(figures.Quantity.units(weights[stop.to]))
  "{part} of {quantity(figures.Quantity.units(weights.sum()))} {service.measure}"
}

fn origins(books: Books, edit tracing: Tracing) {
  columns = [
    ui.TableColumn { title: "Own cost of" },
    figure_column("Allocated"),
    figure_column("Uncovered"),
  ]

  charges = tracing.tree.origins
  ui.panel("Where it began", height: :fixed(min(charges.size, 4) + 3), () => {
    tracing.origin = ui.table_list(
      "origins",
      columns,
      charges.size,
      tracing.origin,
      (at, column) => {
        match column {
          0 => ui.label(books.plan.services[at].name)
          1 => money(charges[at].allocated)
          else => shortfall(charges[at].uncovered)
        }
      },
    )
  })
}
