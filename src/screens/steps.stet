// One service at a time, and who uses it.
import extra/term_ui as ui
import ../app { App }
import ../figures
import ../form { Form }
import ./cells { figure, figure_column }

pub fn show(edit app: App) {
  steps = app.plan.services.size
  users = app.users()
  if steps == 0 or users.is_empty() {
    return ui.panel("Use and steps", height: :fill, () => {
      ui.text("Add a service and a project first. Then enter here how much each one is used.")
    })
  }

  title = "Step {app.service + 1} of {steps}: {app.plan.services[app.service].name}"
  ui.panel(title, height: :fill, () => shares(edit app, users))

  if ui.is_pressed(:enter, help: "enter use") or ui.is_pressed(:char('e')) {
    app.form = Form.for_use(app.plan, app.service, users[app.user])
  }

  if ui.is_pressed(:left, help: "earlier step") and app.service > 0 { app.service -= 1 }
  if ui.is_pressed(:right, help: "later step") and app.service + 1 < steps { app.service += 1 }
}

fn shares(edit app: App, users: [Size]) {
  service = app.plan.services[app.service]
  names = app.plan.names()
  columns = [ui.TableColumn { title: "Used by" }, figure_column("Use")]
  app.user = ui.table_list("users", columns, users.size, app.user, (row, column) => {
    party = users[row]
    match column {
      0 => ui.label(names[party])
      else => figure(figures.quantity(service.use_by(names[party])))
    }
  })
}
