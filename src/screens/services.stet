// The services and their costs, in the order that their pools are emptied.
import extra/term_ui as ui
import ../app { App }
import ../form { Form }
import ./cells { figure_column, money }
import ./compare
import ./keys { is_change }

pub fn show(edit app: App) {
  ui.panel("Pools, in the order that they're emptied", height: :fill, () => {
    if app.books.plan.services.is_empty() {
      ui.text("There are no services yet. Press a to add one, such as payroll.")
    } else {
      pools(edit app)
    }
  })

  compare.outcomes(edit app)

  if is_change(edit app, :char('a'), help: "add") {
    app.form = Form.for_service(app.books.plan, none)
  }

  if app.books.plan.services.is_empty() { return }
  if ui.has_focus("services") { row_keys(edit app) }
  if is_change(edit app, :char('k'), help: "keep order") { app.keep_order() }
}

fn row_keys(edit app: App) {
  if is_change(edit app, :char('e'), help: "edit") {
    app.form = Form.for_service(app.books.plan, app.cursor.service)
  }

  if is_change(edit app, :char('d'), help: "delete") { app.remove_service() }
  if is_change(edit app, :char('['), help: "earlier") { app.move_service(-1) }
  if is_change(edit app, :char(']'), help: "later") { app.move_service(1) }
}

fn pools(edit app: App) {
  columns = [
    figure_column("Step"),
    ui.TableColumn { title: "Service" },
    ui.TableColumn { title: "Split by" },
    figure_column("Own cost"),
    figure_column("Received"),
    figure_column("Passed on"),
  ]

  ui.autofocus("services")
  services = app.books.plan.services
  app.cursor.service = ui.table_list(
    "services",
    columns,
    services.size,
    app.cursor.service,
    (row, column) => {
      service = services[row]
      step = app.books.outcome.steps[row]
      match column {
        0 => cells.figure("{row + 1}")
        1 => ui.label(service.name)
        2 => ui.label(service.measure)
        3 => money(service.cost)
        4 => money(step.pool - service.cost)
        else => if step.stranded > 0 {
          cells.figure("no users", cells.caution)
        } else {
          money(step.pool)
        }
      }
    },
  )
}
