// Types into the built program, PROGRAM, on a terminal of its own, and checks what it draws.
//
// Keep this to what only the built program shows. Test whole screens with a ui.Session.
import csv
import exec
import io
import net
import settings
import tasks
import extra/tui

const columns = 160
const rows = 40

// Keys to type, and the text that the screen should then show.
data Turn { keys: Str, shows: Str }

// Plays the program's output on `screen`, which is a terminal emulator, until that shows `text`.
fn wait_for(terminal: net.Conn, edit screen: tui.Pane, text: Str) {
  while not screen.frame(0).text().contains(text) {
    output = tasks.limit_waits(30s, () => terminal.next()) catch _ { none }
    _ = screen.push(output else panic("it didn't show {text}, but {screen.frame(0).text()}"))
  }
}

// Runs the program on plan.json, takes each turn, and leaves it running.
fn start(turns: [Turn]) -> exec.Child {
  program = settings.program("PROGRAM") else panic("PROGRAM isn't set")
  options = exec.Start {
    input: :terminal,
    output: :terminal,
    rows,
    columns,
    input_permit: exec.any_input(),
  }

  :started(child) = exec.start("{program} plan.json", options) else panic("it didn't start")
  terminal = terminal_of(child)
  var screen = tui.Pane.new(columns, rows, 0)
  wait_for(terminal, edit screen, "Costs")
  for turn in turns {
    terminal.add(turn.keys.bytes)
    wait_for(terminal, edit screen, turn.shows)
  }

  child
}

fn terminal_of(child: exec.Child) -> net.ConnId {
  Exec.stream(child, :input) else panic("it has no terminal")
}

// Takes each turn, and quits.
fn play(turns: [Turn]) {
  child = start(turns)
  terminal = terminal_of(child)
  terminal.add("q".bytes)

  // Read to the end, since it can't end while the terminal's buffer is full.
  while tasks.limit_waits(30s, () => terminal.next()) is not none {}
  if not exec.wait_for_end(child) is :exited(0) { panic("it didn't end cleanly") }
}

// Everyone uses everything, and every figure is at its limit. With 100 services, that's 2^99 routes
// to each project.
fn large_plan(service_count: Size, project_count: Size) -> Text {
  services = List.filled_by(service_count, at => "s{at}")
  projects = List.filled_by(project_count, at => "p{at}")
  names = services + projects
  service_entries = services.map(name => {
    users = names.filter(user => user != name).map(user => "\"{user}\":999999999.9999")
    "\{\"name\":\"{name}\",\"cost\":999999999999.99,\"measure\":\"\",\"users\":\{{users.join(",")}}}"
  })

  project_entries = projects.map(name => "\{\"name\":\"{name}\",\"cap\":\{\"amount\":1000000}}")
  "\{\"services\":[{service_entries.join(",")}],\"projects\":[{project_entries.join(",")}]}"
}

// Checks the export of a large plan, in which every grant reaches its cap.
fn check_export(path: Path, period: Str, project_count: Size) {
  lines = csv.rows(io.read_text(path), ',')[1..]
  if lines.size != project_count { panic("the export has {lines.size} projects") }
  for at, row in lines {
    if row[..3] != [period, "p{at}", "1000000.00"] { panic("the export has the line {row}") }
  }
}

// Closes 120 periods of 10 services and 100 projects, and then starts again on that file.
fn ten_years() {
  io.save("plan.json", large_plan(10, 100))
  names = List.filled_by(120, at => "5cMonth {at + 1}\r")
  var turns = List<Turn>()
  for keys in names {
    turns.push(Turn { keys, shows: "Costs 0.00" })
    turns.push(Turn { keys: "1e\t\x15100\r", shows: "Costs 100.00" })
  }

  play(turns)
  to_date = "To date 10,000,000,011,999.90 = allocated 100,000,000.00"
  play([
    Turn { keys: "5", shows: to_date },
    Turn { keys: "\r2\r", shows: "Looking back at Month 1" },
    Turn { keys: "2xfirst.csv\r", shows: "first.csv was written." },
    Turn { keys: "5r", shows: "Reopen Month 120?" },
    Turn { keys: "y", shows: "To date 10,000,000,011,899.90" },
    Turn { keys: "u", shows: to_date },
  ])

  check_export("first.csv", "Month 1", 100)
}

// Takes each turn, and closes the terminal once the plan's file has been moved. The printed figures
// then go nowhere.
fn close_the_window(turns: [Turn]) {
  child = start(turns)
  io.rename("plan.json", "moved.json")
  Net.close(terminal_of(child))
  if not exec.wait_for_end(child) is :killed(1) { panic("it didn't end by SIGHUP") }
  if io.exists("plan.json") { panic("it made the plan's file again") }
  if io.read("plan.json.unsaved") != io.read("moved.json") { panic("it kept other figures") }
}

fn main() {
  play([Turn { keys: "aPayroll\t48000\tstaff\r", shows: "Costs 48,000.00" }])
  play([Turn { keys: "", shows: "Costs 48,000.00" }])

  io.save("plan.json", large_plan(100, 1000))
  totals =
    "Costs 99,999,999,999,999.00 = allocated 1,000,000,000.00 + uncovered 99,998,999,999,999.00"
  play([
    Turn { keys: "", shows: totals },
    Turn { keys: "k]4", shows: "Now: s1 → s0 → s2" },
    Turn { keys: "3\r\x151\r", shows: "0.0%" },
    Turn { keys: "2\r\r", shows: "its own cost" },
    Turn { keys: "u", shows: "Undone" },
    Turn { keys: "", shows: totals },
    Turn { keys: "5cQ1\r", shows: "Costs 0.00" },
    Turn { keys: "\r", shows: totals },
    Turn { keys: "2x./plan.json\r", shows: "That's the file that your figures are kept in." },
    Turn { keys: "\x15q1.csv\r", shows: "q1.csv was written." },
  ])

  check_export("q1.csv", "Q1", 1000)

  ten_years()
  close_the_window([Turn { keys: "e\t\x15200\r", shows: "Costs 200.00" }])
}
