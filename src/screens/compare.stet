// The kept orders, and how the present order's outcome differs from one of them.
import extra/term_ui as ui
import ../app { App }
import ../books { Books }
import ../charge_rows { Row, of_outcome, of_period, with_total }
import ../figures { Usd, dollars }
import ../stepdown { Outcome }
import ./cells { figure, figure_column, money, shortfall }
import ./keys { is_change }

pub fn show(edit app: App) {
  ui.column(height: :at_most(3), () => ui.text("Now: {app.books.plan.order().join(" → ")}"))
  ui.panel("Kept orders", height: :percent(35), () => {
    if app.books.plan.kept_orders.is_empty() {
      ui.text(
        "None yet. On the Services screen, press k to keep an order, and then move the pools."
      )
    } else {
      kept_orders(edit app)
    }
  })

  outcomes(edit app)

  if app.books.plan.kept_orders.is_empty() or not ui.has_focus("orders") { return }
  if is_change(edit app, :enter, help: "use this order") { app.use_kept_order() }
  if is_change(edit app, :char('d'), help: "delete") { app.remove_kept_order() }
}

fn kept_orders(edit app: App) {
  columns = [
    figure_column("#"),
    ui.TableColumn { title: "Order" },
    figure_column("Allocated"),
    figure_column("Uncovered"),
  ]

  ui.autofocus("orders")
  orders = app.books.plan.kept_orders
  selected = app.cursor.kept_order
  app.cursor.kept_order = ui.table_list("orders", columns, orders.size, selected, (row, column) => {
    outcome = app.books.kept_outcomes[row]
    match column {
      0 => figure("{row + 1}")
      1 => ui.label(orders[row].join(" → "))
      2 => money(outcome.allocated())
      else => shortfall(outcome.uncovered())
    }
  })
}

// The same rows in the present order and in a kept one, with the totals last. If no order is kept,
// `kept` is empty, and the columns that compare aren't shown.
data Comparison { now: List<Row>, kept: List<Row> }

fn Comparison.of(books: Books, kept: Outcome) -> Comparison {
  projects = books.plan.projects
  Comparison {
    now: with_total(of_outcome(projects, books.outcome, beside: kept.stranded())),
    kept: with_total(of_outcome(projects, kept, beside: books.outcome.stranded())),
  }
}

fn Comparison.change(self, row: Size) -> Usd {
  @now[row].charge.allocated - @kept[row].charge.allocated
}

// Either up or down.
fn Comparison.largest_change(self) -> Usd {
  require @now.size == @kept.size

  var largest = Usd(0)
  for row in 0..@now.size { largest = max(largest, @change(row).abs()) }
  largest
}

table Column     | title: Str  | is_comparison: Bool {
  name           | "Project"   | false
  allocated      | "Allocated" | false
  kept_allocated | "in kept"   | true
  change         | "change"    | true
  uncovered      | "Uncovered" | false
  kept_uncovered | "in kept"   | true
}

// Each project's outcome, beside the selected kept order's if there is one.
pub fn outcomes(edit app: App) {
  if app.books.plan.projects.is_empty() { return }

  at = app.cursor.kept_order
  is_comparing = not app.books.kept_outcomes.is_empty()
  rows = if is_comparing {
    Comparison.of(app.books, app.books.kept_outcomes[at])
  } else {
    Comparison { now: with_total(of_period(app.books)), kept: [] }
  }

  title = if is_comparing { "Outcome now, beside kept order {at + 1}" } else { "Outcome" }
  ui.panel(title, () => ui.with_size((room, _) => {
    shown = columns_for(rows, is_comparing, room)
    columns = shown.map(column => {
      if column is :name {
        ui.TableColumn { title: column.title }
      } else {
        ui.TableColumn { ..figure_column(column.title), width: :fixed(width(rows, column)) }
      }
    })

    selected = app.cursor.compared
    app.cursor.compared = ui.table_list(
      "outcomes",
      columns,
      rows.now.size,
      selected,
      (row, column) => { cell(rows, row, shown[column]) },
    )
  }))
}

// Names aren't cut shorter than this to make room for a column that can be done without.
const name_width = 12

// The kept order's allocated amount is the first to go, since the change says as much.
fn columns_for(rows: Comparison, is_comparing: Bool, room: Size) -> List<Column> {
  wanted = Column.all.filter(column => is_comparing or not column.is_comparison)

  // Each column is followed by a gap, or by the scroll bar.
  needed = wanted.sum(column => width(rows, column) + 1)
  wanted.filter(column => needed <= room or column is not :kept_allocated)
}

// No amount is larger than its total, which is last, but a change may be.
fn width(rows: Comparison, column: Column) -> Size {
  widest = match column {
    :name => return name_width
    :change => difference(rows.largest_change())
    else => text(rows, rows.now.size - 1, column)
  }

  max(column.title.size, widest.size + 1)
}

fn text(rows: Comparison, row: Size, column: Column) -> Text {
  match column {
    :name => rows.now[row].name
    :allocated => dollars(rows.now[row].charge.allocated)
    :kept_allocated => dollars(rows.kept[row].charge.allocated)
    :change => difference(rows.change(row))
    :uncovered => dollars(rows.now[row].charge.uncovered)
    :kept_uncovered => dollars(rows.kept[row].charge.uncovered)
  }
}

fn cell(rows: Comparison, row: Size, column: Column) {
  match column {
    :name => ui.label(rows.now[row].name)
    :allocated | :change => figure(text(rows, row, column))
    :kept_allocated | :kept_uncovered => figure(text(rows, row, column), cells.muted)
    :uncovered => shortfall(rows.now[row].charge.uncovered)
  }
}

fn difference(change: Usd) -> Text {
  if change == 0 { "same" } else if change > 0 { "+{dollars(change)}" } else { dollars(change) }
}
