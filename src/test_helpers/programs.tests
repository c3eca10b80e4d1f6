// A whole copy of the program on a simulated machine, for the other tests to type into.
import io
import extra/tui
import server/scenarios {
  HostProcess, becomes_true, main_host, read_file, start_command, write_file,
}
import ../plan { Plan }
import ./plans { file_of }

pub fn start(file: Str = "plan.json") -> HostProcess {
  program = start_command(file, has_terminal: true)
  press(program, "", "Costs")
  program
}

// Starts on a plan.json that has this plan as its only period.
pub fn start_on(plan: Plan) -> HostProcess {
  write_file("plan.json", file_of(plan))
  start()
}

pub fn screen(program: HostProcess) -> Text {
  var pane = tui.Pane.new(80, 24, 0)
  _ = pane.push(program.terminal_output().bytes)
  pane.frame(0).text()
}

// Types the keys, and waits for the screen to show the text.
pub fn press(program: HostProcess, keys: Str, expected: Str) {
  program.type_text(keys)
  expect becomes_true(1s, () => screen(program).contains(expected))
}

pub fn names_in(folder: Path) -> List<Text> {
  main_host().run_function(() => io.list_names(folder)).map(name => "{name}")
}

// What may happen to plan.json during a run. The treasurer enters something, or something else
// overwrites the file, removes it, or puts back what the run last knew it to hold.
pub type Happening = entry | overwrite | removal | putting_back

// Changes plan.json behind the program's back, or removes it if there are no contents.
pub fn set_plan_file(contents: Str?) {
  if contents is some(text) {
    write_file("plan.json", text)
  } else if read_file("plan.json") is not none {
    scenarios.remove_file("plan.json")
  }
}
