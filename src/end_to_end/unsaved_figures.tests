// These tests end whole copies of the program whose figures aren't in the plan's file.
import file_details
import io
import server/scenarios { HostProcess, main_host, read_file, write_file }
import ../file_format
import ../test_helpers/desks { clear }
import ../ledger { Ledger }
import ../main
import ../test_helpers/plans { file_of, small }
import ../test_helpers/programs { names_in, press, start, start_on }
import ../stepdown { Charge }

fn rename(from: Path, to: Path) { main_host().run_function(() => io.rename(from, to)) }

// Starts on the small plan, whose file is then moved, and gives the office a cost that can't be
// saved.
fn start_unsaved(cost: Str) -> HostProcess {
  program = start_on(small())
  rename("plan.json", "moved.json")
  press(program, "e\t{clear}{cost}\r", "Not saved")
  program
}

fn charges_in(name: Str) -> List<Charge> {
  file_format.decode(read_file(name) else panic("there's no {name}")).open.outcome.charges
}

fn last_message(program: HostProcess) -> Text {
  copy program.terminal_output().lines().last() else panic("it printed nothing")
}

test "unsaved figures are kept in a new file, at a hangup and at q" with scenarios {
  scenarios.run(main.main, autostart: false, () => {
    first = start_unsaved("1,000")
    first.signal(:hup)
    expect first.wait_for_exit(1s) == 129
    expect charges_in("plan.json.unsaved")
      == [Charge { allocated: 750, uncovered: 0 }, Charge { allocated: 250, uncovered: 0 }]
    expect read_file("plan.json") is none and read_file("moved.json") == file_of(small())

    kept = read_file("plan.json.unsaved")
    second = start_unsaved("2,400")
    second.type_text("q")
    expect second.wait_for_exit(1s) == 1
    expect second.terminal_output().contains(`"cost": 2400.00`)
    expect last_message(second).contains("plan.json.unsaved2")
    expect charges_in("plan.json.unsaved2")
      == [Charge { allocated: 1500, uncovered: 300 }, Charge { allocated: 600, uncovered: 0 }]
    expect read_file("plan.json.unsaved") == kept
  })
}

// A closed output is simulated as a broken pipe, so there the printing itself ends the program.
table Ending    | exit_code_if_saved: Int | exit_code: Int {
  quit          | 0                       | 1
  ctrl_c        | 130                     | 1
  hangup        | 129                     | 129
  closed_output | 129                     | 141
  terminated    | 143                     | 143
}

fn end(program: HostProcess, ending: Ending) -> Int? {
  match ending {
    :quit => program.type_text("q")
    :ctrl_c => program.type_text("\x03")
    :hangup => program.signal(:hup)
    :closed_output => {
      program.close_output()
      program.signal(:hup)
    }
    :terminated => program.signal(:term)
  }

  program.wait_for_exit(10s)
}

test "however a run ends, every period is kept in a new file if it has to be, and only then"
    with scenarios {
  (ending, is_moved) = (each(Ending.all), each(true, false))
  var entered = Ledger.new(small())
  entered.close("Q1")
  scenarios.run(main.main, autostart: false, () => {
    program = start_on(small())
    if is_moved { rename("plan.json", "moved.json") }
    before = names_in(".")
    press(program, "5cQ1\r", "Costs 0.00")

    expect end(program, ending)
      == if is_moved { ending.exit_code } else { ending.exit_code_if_saved }
    holder: Text = if is_moved { "plan.json.unsaved" } else { "plan.json" }
    expect read_file(holder) == file_format.encode(entered)
    expect Set.of(names_in(".")) == Set.of(before + [holder])
  })
}

type Occupant = nothing | file | empty_file | folder | link_to_nothing

test "the figures take the first name that's free, and nothing else is touched" with scenarios {
  names: List<Text> = ["plan.json.unsaved", "plan.json.unsaved2", "plan.json.unsaved3"]
  occupants: List<Occupant> = [each(Occupant.all), each(Occupant.all), :nothing]
  scenarios.run(main.main, autostart: false, () => {
    for at, name in names {
      match occupants[at] {
        :nothing => {}
        :file => write_file(name, "theirs")
        :empty_file => write_file(name, "")
        :folder => write_file("{name}/notes", "theirs")
        :link_to_nothing =>
          main_host().run_function(() => file_details.make_symlink("gone", "./{name}"))
      }
    }

    program = start_unsaved("1,000")
    (before, contents) = (names_in("."), names.map(name => read_file(name)))
    expect end(program, :quit) == 1

    free = occupants.find(:nothing) else panic("the last is free")
    expect charges_in(names[free])[0].allocated == 750
    expect last_message(program).replace("./", "").contains("kept in {names[free]}: ")
    expect Set.of(names_in(".")) == Set.of(before + [names[free]])
    for at, name in names { expect at == free or read_file(name) == contents[at] }
  })
}

test "a run that began on kept figures keeps its own under a longer name" with scenarios {
  scenarios.run(main.main, autostart: false, () => {
    write_file("p.json.unsaved", file_of(small()))
    program = start("p.json.unsaved")
    scenarios.remove_file("p.json.unsaved")
    press(program, "e\t{clear}400\r", "Not saved")
    expect end(program, :ctrl_c) == 1
    expect charges_in("p.json.unsaved.unsaved")[0].allocated == 300
    expect last_message(program).contains("p.json.unsaved.unsaved")
  })
}

test "two copies that end at once each keep their own figures" with scenarios {
  scenarios.run(main.main, autostart: false, () => {
    copies = [start_on(small()), start_unsaved("1,000")]
    press(copies[0], "e\t{clear}400\r", "Not saved")
    for program in copies { program.signal(:hup) }
    for program in copies { expect program.wait_for_exit(1s) == 129 }
    kept = ["plan.json.unsaved", "plan.json.unsaved2"].map(name => charges_in(name)[0].allocated)
    expect kept.sorted() == [300, 750]
  })
}

test "if no new file can be written, the last message says so" with scenarios {
  scenarios.run(main.main, autostart: false, () => {
    program = start_unsaved("1,000")
    before = names_in(".")
    scenarios.set_disk_fault(each(:full, :error))
    expect end(program, :quit) == 1 and program.terminal_output().contains(`"cost": 1000.00`)
    scenarios.set_disk_fault(:ok)
    expect last_message(program).contains("couldn't be written") and names_in(".") == before
  })
}

test "a slow disk, and a hangup while it's waited for, don't cut the new file short"
    with scenarios {
  ending: Ending = each(:quit, :hangup)
  scenarios.run(main.main, autostart: false, () => {
    program = start_unsaved("1,000")
    scenarios.set_disk_fault(:slow(20s))
    expect end(program, ending) is none
    program.signal(:hup)
    expect program.wait_for_exit(10m) == ending.exit_code
    expect charges_in("plan.json.unsaved")[0].allocated == 750
  })
}
