// A whole copy of the program on a simulated machine, for the other tests to type into.
import io
import extra/tui
import server/scenarios { HostProcess, becomes_true, main_host, start_command }

pub fn start(file: Str = "plan.json") -> HostProcess {
  program = start_command(file, has_terminal: true)
  press(program, "", "Costs")
  program
}

pub fn screen(program: HostProcess) -> Text {
  var pane = tui.Pane.new(80, 24, 0)
  _ = pane.push(program.terminal_output().bytes)
  pane.frame(0).text()
}

// Types the keys, and waits for the screen to show the text.
pub fn press(program: HostProcess, keys: Str, expected: Str) {
  program.type_text(keys)
  expect becomes_true(1s, () => screen(program).contains(expected))
}

pub fn names_in(folder: Path) -> List<Text> {
  main_host().run_function(() => io.list_names(folder)).map(name => "{name}")
}
