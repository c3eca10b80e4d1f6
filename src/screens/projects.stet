// The projects, what each one's grant pays, and what's left uncovered.
import extra/term_ui as ui
import ../app { App }
import ../books { Books }
import ../export
import ../figures { dollars }
import ../form { Form }
import ../plan { Plan }
import ./cells { figure_column, money }
import ./keys { is_change }

pub fn show(edit app: App) {
  ui.panel("Projects", height: :fill, () => {
    if app.books.plan.projects.is_empty() {
      ui.text("There are no projects yet. Press a to add one.")
    } else {
      charges(edit app)
      room(app.books.plan, app.cursor.project)
    }

    stranded_pools(app.books)
  })

  if is_change(edit app, :char('a'), help: "add") {
    app.form = Form.for_project(app.books.plan, none)
  }

  if ui.is_pressed(:char('x'), help: "export") { export.ask_for_name(edit app) }
  if app.books.plan.projects.is_empty() { return }
  if is_change(edit app, :char('e'), help: "edit") {
    app.form = Form.for_project(app.books.plan, app.cursor.project)
  }

  if is_change(edit app, :char('d'), help: "delete") { app.remove_project() }
  if ui.is_pressed(:enter, help: "trace") { app.trace_project() }
}

fn charges(edit app: App) {
  columns = [
    ui.TableColumn { title: "Project" },
    figure_column("Share"),
    figure_column("Cap"),
    figure_column("Allocated"),
    figure_column("Uncovered"),
  ]
  projects = app.books.plan.projects
  app.cursor.project = ui.table_list(
    "projects",
    columns,
    projects.size,
    app.cursor.project,
    (row, column) => {
      project = projects[row]
      charge = app.books.outcome.charges[row]
      match column {
        0 => ui.label(project.name)
        1 => money(charge.share())
        2 => if project.cap is some(cap) { money(cap.limit()) } else { cells.figure("none") }
        3 => money(charge.allocated)
        else => cells.shortfall(charge.uncovered)
      }
    },
  )
}

fn room(plan: Plan, at: Size) {
  left = if plan.room(at) is some(amount) { "room {dollars(amount)}" } else { "no cap" }
  cells.name_and_note(
    plan.projects[at].name,
    ": allocated before {dollars(plan.allocated_before(at))}, {left}",
  )
}

// These are the rest of the uncovered total, which no project's row shows.
fn stranded_pools(books: Books) {
  var pools = List<Text>()
  for at, step in books.outcome.steps {
    if step.stranded > 0 {
      pools.push("{books.plan.services[at].name} {dollars(step.stranded)}")
    }
  }

  if pools.is_empty() { return }
  ui.column(height: :at_most(3), () => {
    ui.text("Also uncovered, with no users left: {pools.join("; ")}", style: cells.caution)
  })
}
