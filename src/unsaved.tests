// These tests end whole copies of the program whose figures aren't in the plan's file.
import io
import server/scenarios { HostProcess, main_host, read_file, write_file }
import ./desks { clear }
import ./ledger { Ledger }
import ./main
import ./plans { file_of, small }
import ./programs { press, start }
import ./stepdown { Charge }

fn rename(from: Path, to: Path) { main_host().run_function(() => io.rename(from, to)) }

// Starts on plan.json, which is then moved, and gives the office a cost that can't be saved.
fn start_unsaved(cost: Str) -> HostProcess {
  program = start()
  rename("plan.json", "moved.json")
  press(program, "e\t{clear}{cost}\r", "Not saved")
  program
}

fn charges_in(name: Str) -> List<Charge> {
  Ledger.from_json(read_file(name) else panic("there's no {name}")).open.outcome.charges
}

test "unsaved figures are kept in a new file, at a hangup and at q" with scenarios {
  scenarios.run(main.main, autostart: false, () => {
    write_file("plan.json", file_of(small()))
    first = start_unsaved("1,000")
    first.signal(:hup)
    expect first.wait_for_exit(1s) == 129
    expect charges_in("plan.json.unsaved")
      == [Charge { allocated: 750, uncovered: 0 }, Charge { allocated: 250, uncovered: 0 }]
    expect read_file("plan.json") is none and read_file("moved.json") == file_of(small())

    kept = read_file("plan.json.unsaved")
    rename("moved.json", "plan.json")
    second = start_unsaved("2,400")
    second.type_text("q")
    expect second.wait_for_exit(1s) == 1
    expect second.terminal_output().contains(`"cost": 2400.00`)
    expect second.terminal_output().lines().last()?.contains("plan.json.unsaved2") == true
    expect charges_in("plan.json.unsaved2")
      == [Charge { allocated: 1500, uncovered: 300 }, Charge { allocated: 600, uncovered: 0 }]
    expect read_file("plan.json.unsaved") == kept
  })
}
