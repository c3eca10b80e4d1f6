// The kept orders, and how the present order's outcome differs from one of them.
import extra/term_ui as ui
import ../app { App }
import ../books { Books }
import ../charge_rows { Row, of_outcome, with_total }
import ../figures { Usd, dollars }
import ../stepdown { Charge, Outcome }
import ./cells { figure, figure_column, money, shortfall }
import ./keys { is_change }

pub fn show(edit app: App) {
  ui.column(height: :at_most(3), () => ui.text("Now: {app.books.plan.order().join(" → ")}"))
  ui.panel("Kept orders", height: :percent(35), () => {
    if app.books.plan.kept_orders.is_empty() {
      ui.text(
        "None yet. On the Services screen, press k to keep an order, and then move the pools."
      )
    } else {
      kept_orders(edit app)
    }
  })

  outcomes(edit app)

  if app.books.plan.kept_orders.is_empty() or not ui.has_focus("orders") { return }
  if is_change(edit app, :enter, help: "use this order") { app.use_kept_order() }
  if is_change(edit app, :char('d'), help: "delete") { app.remove_kept_order() }
}

fn kept_orders(edit app: App) {
  columns = [
    figure_column("#"),
    ui.TableColumn { title: "Order" },
    figure_column("Allocated"),
    figure_column("Uncovered"),
  ]

  ui.autofocus("orders")
  orders = app.books.plan.kept_orders
  selected = app.cursor.kept_order
  app.cursor.kept_order = ui.table_list("orders", columns, orders.size, selected, (row, column) => {
    outcome = app.books.kept_outcomes[row]
    match column {
      0 => figure("{row + 1}")
      1 => ui.label(orders[row].join(" → "))
      2 => money(outcome.allocated())
      else => shortfall(outcome.uncovered())
    }
  })
}

// A row in the present order, and its charge in the kept one.
data Line { now: Row, kept: Charge }

fn Line.change(self) -> Usd { @now.charge.allocated - @kept.allocated }

fn lines(books: Books, kept: Outcome) -> List<Line> {
  projects = books.plan.projects
  now = with_total(of_outcome(projects, books.outcome, beside: kept.stranded()))
  then = with_total(of_outcome(projects, kept, beside: books.outcome.stranded()))
  List.filled_by(now.size, at => Line { now: now[at], kept: then[at].charge })
}

table Column     | title: Str  | is_comparison: Bool {
  name           | "Project"   | false
  allocated      | "Allocated" | false
  kept_allocated | "in kept"   | true
  change         | "change"    | true
  uncovered      | "Uncovered" | false
  kept_uncovered | "in kept"   | true
}

// Each project's outcome, beside the selected kept order's if there is one.
pub fn outcomes(edit app: App) {
  if app.books.plan.projects.is_empty() { return }

  at = app.cursor.kept_order
  is_comparing = not app.books.kept_outcomes.is_empty()
  rows =
    lines(app.books, if is_comparing { app.books.kept_outcomes[at] } else { app.books.outcome })
  title = if is_comparing { "Outcome now, beside kept order {at + 1}" } else { "Outcome" }
  ui.panel(title, () => ui.with_size((room, _) => {
    shown = columns_for(rows, is_comparing, room)
    columns = shown.map(column => {
      if column is :name {
        ui.TableColumn { title: column.title }
      } else {
        ui.TableColumn { ..figure_column(column.title), width: :fixed(width(rows, column)) }
      }
    })

    selected = app.cursor.compared
    app.cursor.compared = ui.table_list("outcomes", columns, rows.size, selected, (row, column) => {
      cell(rows[row], shown[column])
    })
  }))
}

// Names aren't cut shorter than this to make room for a column that can be done without.
const name_width = 12

// The kept order's allocated amount is the first to go, since the change says as much.
fn columns_for(rows: [Line], is_comparing: Bool, room: Size) -> List<Column> {
  wanted = Column.all.filter(column => is_comparing or not column.is_comparison)

  // Each column is followed by a gap, or by the scroll bar.
  needed = wanted.sum(column => width(rows, column) + 1)
  wanted.filter(column => needed <= room or column is not :kept_allocated)
}

// No amount is larger than its total, which is last, but a change may be.
fn width(rows: [Line], column: Column) -> Size {
  widest = match column {
    :name => return name_width
    :change => rows.max_by(line => line.change().abs())
    else => rows.last()
  }

  max(column.title.size, text(widest else panic("there's a total"), column).size + 1)
}

fn text(line: Line, column: Column) -> Text {
  match column {
    :name => line.now.name
    :allocated => dollars(line.now.charge.allocated)
    :kept_allocated => dollars(line.kept.allocated)
    :change => difference(line.change())
    :uncovered => dollars(line.now.charge.uncovered)
    :kept_uncovered => dollars(line.kept.uncovered)
  }
}

fn cell(line: Line, column: Column) {
  match column {
    :name => ui.label(line.now.name)
    :allocated | :change => figure(text(line, column))
    :kept_allocated | :kept_uncovered => figure(text(line, column), cells.muted)
    :uncovered => shortfall(line.now.charge.uncovered)
  }
}

fn difference(change: Usd) -> Text {
  if change == 0 { "same" } else if change > 0 { "+{dollars(change)}" } else { dollars(change) }
}
