// The end of a run: the last save, and what becomes of figures that can't be saved.
import io
import sockets
import unix { SignalKind }
import ./app { App }
import ./file_format
import ./plan_file { PlanFile }

// Saves the figures, or else keeps them in a new file and prints them, and then returns what to say
// about that. `received` is the signal that stopped the run, if one did.
pub fn finish(app: App, edit file: PlanFile, path: Path, received: SignalKind?) -> Text? {
  // The window may be closed while the figures are being written.
  left = sockets.ignore_signals([:hup], () => save_or_keep(app, edit file, path))

  // If a signal stopped the program, it exits by that signal once main has returned. This starts
  // main's `time_to_stop` again, so it comes after the figures are safe.
  if received is some(signal) { Signals.exit_with_signal(signal) }

  unsaved = try left
  Console.print(unsaved.figures)
  unsaved.message
}

// Figures that may not be in the plan's file, and what to say once they've been printed.
data Unsaved { figures: Text, message: Text }

// If the file has changed since this run's last save, its work may be nowhere else.
fn save_or_keep(app: App, edit file: PlanFile, path: Path) -> Unsaved? {
  {
    file.save(path, app.ledger.value)
    if app.revision > 0 { file.check_unchanged(path) }
  } catch trouble {
    return keep(path, file_format.encode(app.ledger.value), trouble.message())
  }

  none
}

fn keep(path: Path, take figures: Text, problem: Str) -> Unsaved {
  printed = "the figures may not be in the file, so they're printed above"
  kept = keep_beside(path, figures) catch e {
    return Unsaved { figures, message: "{printed}: {problem}. A copy couldn't be written: {e}" }
  }

  Unsaved { figures, message: "{printed} and kept in {kept.display()}: {problem}" }
}

// Writes figures that couldn't be saved to a new file beside the plan's, and returns its path.
pub fn keep_beside(plan_path: Path, figures: Str) -> Path {
  // **It replaces nothing.**
  claim never uses files except [io.save_new]

  var path: Path = "{plan_path}.unsaved", number = 1
  loop {
    io.save_new(path, figures) catch io.Error { reason: :exists, .. } {
      number += 1
      path = "{plan_path}.unsaved{number}"
      continue
    }

    return path
  }
}
