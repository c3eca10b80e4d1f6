// Each period's totals, and each project's over all periods.
import extra/term_ui as ui
import extra/tui { Key }
import ../app { App }
import ../books { Books }
import ../charge_rows { total_name }
import ../figures { Usd, dollars }
import ../form { Form }
import ../ledger { Ledger, open_period_name }
import ./cells { figure_column, money, shortfall }

pub fn show(edit app: App) {
  rows = lines(app.ledger.value)
  total = rows[rows.size - 1]
  ui.text(
    "To date {dollars(total.costs)} = allocated {dollars(total.allocated)}"
      + " + uncovered {dollars(total.uncovered)}"
  )
  ui.panel("Periods", height: :fill, () => periods(rows, edit app.cursor.period))
  ui.panel(
    "Projects to date",
    height: :fill,
    () => projects(app.ledger.value, edit app.cursor.standing),
  )

  if ui.is_pressed(:char('c'), help: "close") { app.form = Form.for_closing(app.ledger.value) }
  if ui.is_pressed(:char('r'), help: "reopen") {
    if app.ledger.closed.is_empty() {
      app.notice = "There's no closed period to reopen."
    } else {
      app.is_asking_to_reopen = true
    }
  }

  is_on_closed_period = ui.has_focus("periods") and app.cursor.period < app.ledger.closed.size
  if is_on_closed_period and ui.is_pressed(:enter, help: "look back") { app.look_back() }
  if app.is_asking_to_reopen { warning(edit app) }
}

fn warning(edit app: App) {
  latest = app.ledger.closed.last() else panic("there's a period to reopen")
  var answer: Key? = none
  ui.dialog("reopen", "Reopen {latest.name}?", width: :fixed(78), () => {
    ui.text("Everything entered since it was closed will be dropped.", style: cells.caution)
    ui.label("y goes ahead · any other key cancels", style: cells.muted)

    // A key with Ctrl or Alt is left alone, so that Ctrl-C still quits.
    ui.on_event(event => {
      if event is :key(key, :plain) { answer = key }
      answer is not none
    })
  })

  if answer is not none { app.is_asking_to_reopen = false }
  if answer == :char('y') { app.reopen() }
}

data Line { name: Str, costs: Usd, allocated: Usd, uncovered: Usd }

fn line(name: Str, books: Books) -> Line {
  Line {
    name,
    costs: books.costs(),
    allocated: books.outcome.allocated(),
    uncovered: books.outcome.uncovered(),
  }
}

// A line for each closed period, one for the open period, and the totals.
fn lines(ledger: Ledger) -> List<Line> {
  var lines = List<Line>()
  for period in ledger.closed { lines.push(line(period.name, period.books.value)) }
  lines.push(line(open_period_name, ledger.open.value))
  lines.push(Line {
    name: total_name,
    costs: lines.sum(each => each.costs),
    allocated: lines.sum(each => each.allocated),
    uncovered: lines.sum(each => each.uncovered),
  })

  lines
}

fn periods(rows: [Line], edit selected: Size) {
  columns = [
    ui.TableColumn { title: "Period" },
    figure_column("Costs"),
    figure_column("Allocated"),
    figure_column("Uncovered"),
  ]

  ui.autofocus("periods")
  selected = ui.table_list("periods", columns, rows.size, selected, (row, column) => {
    match column {
      0 => ui.label(rows[row].name)
      1 => money(rows[row].costs)
      2 => money(rows[row].allocated)
      else => shortfall(rows[row].uncovered)
    }
  })
}

fn projects(ledger: Ledger, edit selected: Size) {
  columns = [
    ui.TableColumn { title: "Project" },
    figure_column("Allocated"),
    figure_column("Uncovered"),
  ]

  standings = ledger.standings()
  rows = charge_rows.with_total(charge_rows.to_date(standings, ledger.stranded()))
  selected = ui.table_list("standings", columns, rows.size, selected, (row, column) => {
    match column {
      0 => cells.name_and_note(rows[row].name, if rows[row].is_ended { " (ended)" } else { "" })
      1 => money(rows[row].charge.allocated)
      else => shortfall(rows[row].charge.uncovered)
    }
  })
}
