// overhead FILE
//
// Steps shared office costs down onto sponsored projects. The figures are saved in FILE after each
// change.
import cli
import file_changes
import io
import screen_io { ScreenIo }
import system
import terminal
import unix { SignalKind }
import extra/term_ui as ui
import ./app { App }
import ./autosave
import ./export
import ./export/output_file
import ./file_format { Unreadable }
import ./plan_file { PlanFile }
import ./screens/split_arrows { ArrowWatch }
import ./shutdown
import ./view

// Steps shared office costs down onto sponsored projects, and keeps the figures in FILE.
data Options { file: cli.File }

Options is cli.Cli { file as "FILE" }

// How long the program has to finish after a signal such as SIGTERM.
const time_to_stop = 5s

// A file is only written by a save that first checks that it hasn't changed, by an export, or under
// a name that's free.
claim never uses files except [
  files.read,
  file_changes.Snapshot.replace_if_unchanged,
  io.update,
  io.save_new,
]

claim never uses file_changes.Snapshot.replace_if_unchanged except [PlanFile.save]
claim never uses io.update except [output_file.save]
claim never uses io.save_new except [shutdown.keep_beside]

// Nothing is exported without first checking that nothing else has changed the plan's file.
claim before output_file.save(_, _, _) inside export.submit { PlanFile.check_unchanged returned _ }

// Unsaved figures are never left to the terminal alone, unless no new file can be written.
claim before Console.print(figures) {
  (any io.save_new(_, bytes, _) returned _ { bytes == figures.bytes })
    or any io.save_new(_, _, _) failed failure { failure.reason is not :exists }
}

type State { app: App, file: PlanFile, arrows: ArrowWatch }

// Takes over the terminal, runs the view until it ends, and then puts the terminal back. Returns
// the exit code, and the signal that stopped it if one did.
fn run_on_screen(path: Path, edit state: State) -> (u8, SignalKind?) {
  (ending, received) = terminal.full_screen(time_to_stop, screen => with ScreenIo = screen.io() {
    ui.run(edit state, (edit draft, edit provider) => with ui.View = edit provider {
      export_name = view.show(edit draft.app, edit draft.arrows)
      autosave.save_if_due(edit draft.app, edit draft.file, path)
      if export_name is some(name) { export.submit(edit draft.app, name, draft.file, path) }
    })
  })

  match ending {
    :quit => (0, received)
    :interrupted => (130, received)  // as a shell reports Ctrl-C
  }
}

fn report(problem: Str) -> u8 { io.report(1, "overhead: {system.unquoted_line(problem)}") }

fn main() -> u8 {
  options = cli.read<Options>("overhead") catch e { return cli.report(e) }
  path = options.file.path()
  file = PlanFile.open(path) catch e {
    return match e {
      io.Error(failure) => report("can't read {failure}")
      Unreadable(flaw) => report("that file doesn't hold a valid plan: {flaw.reason}")
    }
  }

  var state = State { app: App.new(file.saved.value), file, arrows: ArrowWatch.new() }
  (exit_code, received) = run_on_screen(path, edit state) catch e {
    (report("can't use the terminal: {e}"), none)
  }

  problem = shutdown.finish(state.app, edit state.file, path, received) else return exit_code
  report(problem)
}
