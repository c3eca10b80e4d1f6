// One service at a time: who uses it, and where its pool goes.
import extra/term_ui as ui
import extra/tui { Style }
import ../app { App }
import ../figures { dollars }
import ../form { Form }
import ../plan { Service }
import ../stepdown { Step }
import ./cells { figure, figure_column }
import ./keys { is_change }

pub fn show(edit app: App) {
  steps = app.books.plan.services.size
  users = app.users()
  if steps == 0 or users.is_empty() {
    return ui.panel("Use and steps", height: :fill, () => {
      ui.text("Add a service and a project first. Then enter here how much each one is used.")
    })
  }

  title =
    "Step {app.cursor.service + 1} of {steps}: {app.books.plan.services[app.cursor.service].name}"
  ui.panel(title, height: :fill, () => shares(edit app, users))

  if is_change(edit app, :enter, help: "change the use") or is_change(edit app, :char('e')) {
    app.form = Form.for_use(app.books.plan, app.cursor.service, users[app.cursor.user])
  }

  if ui.is_pressed(:left, help: "earlier step") and app.cursor.service > 0 {
    app.cursor.service -= 1
  }

  if ui.is_pressed(:right, help: "later step") and app.cursor.service + 1 < steps {
    app.cursor.service += 1
  }
}

fn summary(service: Service, step: Step) {
  received = step.pool - service.cost
  ui.text(
    "Own cost {dollars(service.cost)} + received {dollars(received)} = pool {dollars(step.pool)}"
  )
  if step.stranded > 0 {
    ui.text("Nobody that's left uses it, so the whole pool is uncovered.", style: cells.caution)
  } else if not service.measure.is_empty() {
    ui.label("Split by {service.measure}", style: cells.muted)
  }

  ui.separator()
}

fn shares(edit app: App, users: [Size]) {
  service = app.books.plan.services[app.cursor.service]
  step = app.books.outcome.steps[app.cursor.service]
  summary(service, step)

  names = app.books.plan.names()
  weights = stepdown.weights(service, app.cursor.service, names)
  whole = weights.sum()
  columns = [
    ui.TableColumn { title: "Used by" },
    ui.TableColumn { title: "", width: :fit },
    figure_column("Use"),
    figure_column("Part"),
    figure_column("Receives"),
  ]

  app.cursor.user = ui.table_list("users", columns, users.size, app.cursor.user, (row, column) => {
    party = users[row]
    is_emptied = party < app.cursor.service
    style = Style { dim: is_emptied }
    match column {
      0 => ui.label(names[party], style: style)
      1 => ui.label(
        role(party, app.cursor.service, app.books.plan.services.size),
        style: cells.muted,
      )
      2 => figure(figures.quantity(service.use_by(names[party])), style)
      3 => figure(if weights[party] == 0 { "-" } else { percentage(weights[party], whole) }, style)
      else => cells.money(step.shares[party], style)
    }
  })
}

fn role(party: Size, step: Size, steps: Size) -> Str {
  if party < step { "already emptied" } else if party < steps { "later pool" } else { "project" }
}

fn percentage(part: Int, whole: Int) -> Text { "{(100 * F64(part) / F64(whole)).to_fixed(1)}%" }
