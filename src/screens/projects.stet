// The projects, and their grants' caps.
import extra/term_ui as ui
import ../app { App }
import ../form { Form }
import ./cells { figure_column, money }

pub fn show(edit app: App) {
  ui.panel("Projects", height: :fill, () => {
    if app.plan.projects.is_empty() {
      ui.text("There are no projects yet. Press a to add one.")
    } else {
      charges(edit app)
    }
  })

  if ui.is_pressed(:char('a'), help: "add") { app.form = Form.for_project(app.plan, none) }
  if app.plan.projects.is_empty() { return }
  if ui.is_pressed(:char('e'), help: "edit") { app.form = Form.for_project(app.plan, app.project) }
}

fn charges(edit app: App) {
  columns = [ui.TableColumn { title: "Project" }, figure_column("Cap")]
  projects = app.plan.projects
  app.project = ui.table_list("projects", columns, projects.size, app.project, (row, column) => {
    project = projects[row]
    match column {
      0 => ui.label(project.name)
      else => if project.cap is some(cap) { money(cap.limit()) } else { cells.figure("none") }
    }
  })
}
