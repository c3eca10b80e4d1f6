// These tests run the real main on a fake terminal. Time is simulated, so waiting takes no time.
import sockets { FakeSignals }
import system { FakeDisk, FakeEnv, FakeLog, FakeStdin, FakeStdout }
import unix { FakeTerminal }
import ./test_helpers/plans { file_of, office }

with Env = FakeEnv { vars: Map(), arguments: ["plan.json"] },
  Fs, Disk = FakeDisk.new(),
  Log = FakeLog.new(),
  Signals = FakeSignals.new(),
  Stdin = FakeStdin { input: [], stays_open: true },
  Stdout, Console = FakeStdout.new(),
  Terminal = FakeTerminal.new()

test "q quits, and the terminal is put back" {
  // If the q were lost, the program would rightly keep running.
  run_as_written()
  Stdin.after(2s, "q")
  expect main() == 0 and Terminal.mode is :normal
  expect Stdout.out.contains("no services yet")
}

test "Ctrl-C isn't a success" {
  run_as_written()
  Stdin.after(1s, "\x03")
  expect main() == 130
}

test "the terminal is put back after SIGTERM, and the work is kept" {
  run_as_written()  // If the signal were lost, the program would rightly keep running.
  Stdin.after(1s, "aPayroll\t900\r")
  Signals.after(2s, :term)
  _ = main()
  expect Terminal.mode is :normal and Signals.exit_signal == :term
  expect PlanFile.open("plan.json").saved.open.plan.order() == ["Payroll"]
}

test "it says so if there's no terminal" {
  Terminal.attached = false
  expect main() == 1 and Log.lines.any(line => line.contains("can't use the terminal"))
}

test "a file that isn't a plan is left alone" {
  run_as_written()
  Fs.files["plan.json"] = copy "shopping list".bytes
  expect main() == 1 and Fs.files["plan.json"] == "shopping list"
  expect Log.lines.any(line => line.contains("doesn't hold a valid plan"))
}

test "a change that's typed just before q is saved" {
  run_as_written()
  Fs.files["plan.json"] = file_of(office()).into_bytes()
  Stdin.after(1s, "]q")
  expect main() == 0
  expect PlanFile.open("plan.json").saved.open.plan.order() == ["Legal", "Payroll", "Books"]
}

test "figures that can't be saved are printed at the end" {
  run_as_written()
  Fs.free_bytes = 0
  Stdin.after(1s, "aPayroll\t900\r")
  Stdin.after(2s, "q")
  expect main() == 1
  expect Stdout.out.contains("Not saved") and Stdout.out.contains(`"cost": 900.00`)
}

test "Alt-D in a form doesn't delete the service" {
  run_as_written()
  Fs.files["plan.json"] = file_of(office()).into_bytes()
  Stdin.after(1s, "e")
  Stdin.after(2s, "\x1bd")
  Stdin.after(3s, "\x03")
  _ = main()
  expect PlanFile.open("plan.json").saved.open.plan.order() == office().order()
}

test "no key with Alt closes a form or changes the plan" {
  run_as_written()
  Fs.files["plan.json"] = file_of(office()).into_bytes()
  with_alt: [u8; 2] = [0x1b, u8(each(32..128))]
  Stdin.after(1s, with_alt)
  Stdin.after(2s, "aRent\t75\t")
  Stdin.after(3s, with_alt)
  Stdin.after(4s, "\r")
  Stdin.after(5s, "q")
  expect main() == 0

  var expected = office()
  expected.add_service("Rent", 75, "")
  expect PlanFile.open("plan.json").saved.open.plan == expected
}

test "neither Alt-Y nor a paste answers the warning about reopening, and Ctrl-C still quits" {
  run_as_written()
  Fs.files["plan.json"] = file_of(office()).into_bytes()
  Stdin.after(1s, "5cQ1\rr")
  Stdin.after(2s, each("\x1by", "\x1b[200~y\x1b[201~"))
  Stdin.after(3s, "\x03")
  expect main() == 130 and PlanFile.open("plan.json").saved.closed.size == 1
}
