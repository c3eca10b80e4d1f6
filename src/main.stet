// overhead FILE
//
// Steps shared office costs down onto sponsored projects. The figures are saved in FILE after each
// change.
import cli
import file_changes
import io
import screen_io { ScreenIo }
import sockets
import system
import terminal
import unix { SignalKind }
import extra/term_ui as ui
import ./app { App }
import ./export_file
import ./file_format { Unreadable }
import ./plan_file { PlanFile }
import ./view

// Steps shared office costs down onto sponsored projects, and keeps the figures in FILE.
data Options { file: cli.File }

Options is cli.Cli { file as "FILE" }

// How long the program has to finish after a signal such as SIGTERM.
const time_to_stop = 5s
const retry_interval = 5s

// A file is only written by a save that first checks that it hasn't changed, by an export, or under
// a name that's free.
claim never uses files except [
  files.read,
  file_changes.Snapshot.replace_if_unchanged,
  io.update,
  io.save_new,
]

claim never uses file_changes.Snapshot.replace_if_unchanged except [PlanFile.save]
claim never uses io.update except [export_file.save]
claim never uses io.save_new except [plan_file.keep_beside]

// Nothing is exported without first checking that nothing else has changed the plan's file.
claim before export_file.save(_, _, _) inside export_if_asked {
  PlanFile.check_unchanged returned _
}

// Unsaved figures are never left to the terminal alone, unless no new file can be written.
claim before Console.print(figures) {
  (any io.save_new(_, bytes, _) returned _ { bytes == figures.bytes })
    or any io.save_new(_, _, _) failed failure { failure.reason is not :exists }
}

type State { app: App, file: PlanFile }

// Work goes on after a save has failed, with a warning, and the save is tried again.
fn autosave(path: Path, edit state: State) {
  has_changed = ui.has_changed("revision", "{state.app.revision}")
  is_retry_due = state.app.save_problem is not none and ui.every("retry", retry_interval)
  if not has_changed and not is_retry_due { return }

  state.app.save_problem = none
  state.file.save(path, state.app.ledger.value) catch e { state.app.save_problem = describe(e) }
}

fn export_if_asked(plan_path: Path, file: PlanFile, edit app: App) {
  // An export isn't a change.
  claim identical(app.ledger, old app.ledger) and identical(app.earlier, old app.earlier)

  name = app.export_name.take() else return
  file.check_unchanged(plan_path) catch e { return app.refuse_export(why_not_current(e)) }
  export_file.save(name, app.to_csv(), plan_path) catch e { return app.refuse_export(e.reason) }
  app.confirm_export(name)
}

fn why_not_current(failure: io.Error) -> Text {
  if failure.reason is not :changed { return "Can't check {failure}." }
  "Something else has changed or removed the plan's file, so these figures may be out of date."
}

// Figures that may not be in the plan's file, and what to say once they've been printed.
data Unsaved { figures: Text, message: Text }

// If the file has changed since this run's last save, its work may be nowhere else.
fn save_at_end(path: Path, edit state: State) -> Unsaved? {
  {
    state.file.save(path, state.app.ledger.value)
    if state.app.revision > 0 { state.file.check_unchanged(path) }
  } catch e {
    return keep(path, file_format.encode(state.app.ledger.value), describe(e))
  }

  none
}

fn keep(path: Path, take figures: Text, problem: Str) -> Unsaved {
  printed = "the figures may not be in the file, so they're printed above"
  kept = plan_file.keep_beside(path, figures) catch e {
    return Unsaved { figures, message: "{printed}: {problem}. A copy couldn't be written: {e}" }
  }

  Unsaved { figures, message: "{printed} and kept in {kept.display()}: {problem}" }
}

fn describe(failure: io.Error) -> Text {
  if failure.reason is :changed { "something else has changed the file" } else { "{failure}" }
}

// Takes over the terminal, runs the view until it ends, and then puts the terminal back. Returns
// the exit code, and the signal that stopped it if one did.
fn run_on_screen(path: Path, edit state: State) -> (u8, SignalKind?) {
  (ending, received) = terminal.full_screen(time_to_stop, screen => with ScreenIo = screen.io() {
    ui.run(edit state, (edit draft, edit provider) => with ui.View = edit provider {
      view.show(edit draft.app)
      autosave(path, edit draft)
      export_if_asked(path, draft.file, edit draft.app)
    })
  })

  match ending {
    :quit => (0, received)
    :interrupted => (130, received)  // as a shell reports Ctrl-C
  }
}

fn report(problem: Str) -> u8 { io.report(1, "overhead: {system.unquoted_line(problem)}") }

fn main() -> u8 {
  options = cli.read<Options>("overhead") catch e { return cli.report(e) }
  path = options.file.path()
  file = PlanFile.open(path) catch e {
    return match e {
      io.Error(failure) => report("can't read {failure}")
      Unreadable(flaw) => report("that file doesn't hold a valid plan: {flaw.reason}")
    }
  }

  var state = State { app: App.new(file.saved.value), file }
  (exit_code, received) = run_on_screen(path, edit state) catch e {
    (report("can't use the terminal: {e}"), none)
  }

  // The window may be closed while the figures are being written.
  left = sockets.ignore_signals([:hup], () => save_at_end(path, edit state))

  // If a signal stopped the program, it exits by that signal once main has returned. This starts
  // `time_to_stop` again, so it comes after the figures are safe.
  if received is some(signal) { Signals.exit_with_signal(signal) }

  unsaved = left else return exit_code
  Console.print(unsaved.figures)
  report(unsaved.message)
}
