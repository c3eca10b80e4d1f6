// Saving each change as soon as it's made.
import extra/term_ui as ui
import ./app { App }
import ./plan_file { PlanFile }

const retry_interval = 5s

// Call this after each pass of the view. Work goes on after a save has failed, with a warning, and
// the save is tried again.
pub fn save_if_due(edit app: App, edit file: PlanFile, path: Path) {
  has_changed = ui.has_changed("revision", "{app.revision}")
  is_retry_due = app.save_problem is not none and ui.every("retry", retry_interval)
  if not has_changed and not is_retry_due { return }

  app.save_problem = none
  file.save(path, app.ledger.value) catch trouble { app.save_problem = trouble.message() }
}
