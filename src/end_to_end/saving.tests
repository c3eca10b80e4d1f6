// These tests save from whole copies of the program on a simulated machine.
import server/scenarios { becomes_true, read_file, start_command }
import ../main
import ../plan { Plan }
import ../test_helpers/plans { file_of, small }
import ../test_helpers/programs { Happening, press, screen, set_plan_file, start, start_on }

fn is_saved(text: Str) -> Bool { read_file("plan.json")?.contains(text) else false }

test "what the screen has shown survives a power cut" with scenarios {
  scenarios.run(main.main, autostart: false, () => {
    press(start(), "aPayroll\t900\r", "Costs 900.00")
    scenarios.power_loss()
    press(start(), "", "Costs 900.00")
  })
}

test "an undo is saved at once, like any other change" with scenarios {
  scenarios.run(main.main, autostart: false, () => {
    program = start()
    press(program, "aPayroll\t900\raLegal\t500\r", "Costs 1,400.00")
    press(program, "u", "Costs 900.00")
    expect is_saved("Payroll") and not is_saved("Legal")
  })
}

test "closing and reopening are saved at once, and a look back saves nothing" with scenarios {
  scenarios.run(main.main, autostart: false, () => {
    press(start_on(small()), "5cQ1\r", "Costs 0.00")
    scenarios.power_loss()

    closed = read_file("plan.json")
    program = start()
    press(program, "2", "Alpha: allocated before 900.00, room 600.00")
    press(program, "5\r]daku", "This period is closed.")
    expect read_file("plan.json") == closed

    press(program, "5ry", "Reopened.")
    expect read_file("plan.json") == file_of(small())
    press(program, "u", "Undone.")
    expect read_file("plan.json") == closed
  })
}

test "a file that can't be read isn't taken for an empty plan" with scenarios {
  scenarios.run(main.main, autostart: false, () => {
    scenarios.write_file("plan.json/notes", "a folder is in the way")
    expect start_command("plan.json", has_terminal: true).wait_for_exit(1s) == 1
  })
}

test "of two copies that change one file, the later is told and overwrites nothing" with scenarios {
  scenarios.run(main.main, autostart: false, () => {
    copies = [start(), start()]
    copies[0].type_text("aPayroll\t900\r")
    copies[1].type_text("aLegal\t500\r")
    expect becomes_true(1s, () => copies.any(each => screen(each).contains("Not saved")))
    for program in copies { program.type_text("q") }

    codes = copies.map(program => program.wait_for_exit(1s))
    expect codes == if is_saved("Payroll") { [0, 1] } else { [1, 0] }
    expect is_saved("Payroll") != is_saved("Legal")
  })
}

test "a save that failed is tried again" with scenarios {
  scenarios.run(main.main, autostart: false, () => {
    program = start()
    scenarios.set_disk_fault(each(:full, :error))
    press(program, "aPayroll\t900\r", "Not saved")
    scenarios.set_disk_fault(:ok)
    expect becomes_true(6s, () => is_saved("Payroll") and not screen(program).contains("Not saved"))
  })
}

test "a save that fails at any point isn't taken for someone else's change" with scenarios {
  scenarios.run(main.main, autostart: false, () => {
    program = start()
    scenarios.set_disk_fault(:error_after(each(0..12)), optional: true)
    press(program, "aPayroll\t900\r", "Costs 900.00")
    scenarios.set_disk_fault(:ok)
    press(program, "aLegal\t500\r", "Costs 1,400.00")
    expect is_saved("Payroll") and is_saved("Legal")
  })
}

test "figures that are overwritten after their last save are printed at the end" with scenarios {
  scenarios.run(main.main, autostart: false, () => {
    program = start()
    press(program, "aPayroll\t900\r", "Costs 900.00")
    scenarios.write_file("plan.json", `{"services": [], "projects": []}`)
    program.type_text("q")
    expect program.wait_for_exit(1s) == 1 and program.terminal_output().contains(`"cost": 900.00`)
  })
}

test "what was entered ends up in the file or is kept and printed, whoever else uses the file"
    with scenarios {
  run_as_written()
  happenings = List.filled_by(each(0..=3), _ => each(Happening.all))
  scenarios.run(main.main, autostart: false, () => {
    var entered = Plan.new()
    var known = file_of(entered)
    var in_file: Text? = known
    program = start_on(entered)
    for at, happening in happenings {
      match happening {
        :entry => {
          entered.add_service("Mine{at}", 1, "")
          press(program, "aMine{at}\t1\r", "Costs {entered.services.size}.00")
          if in_file == known {
            known = file_of(entered)
            in_file = known
          }

          continue
        }
        :overwrite => in_file = "theirs {at}"
        :removal => in_file = none
        :putting_back => in_file = known
      }

      set_plan_file(in_file)
    }

    program.type_text("q")
    exit_code = program.wait_for_exit(1s)
    is_current = in_file == known
    expect read_file("plan.json") == if is_current { file_of(entered) } else { in_file }

    is_at_risk = not is_current and happenings.has(:entry)
    expect exit_code == if is_at_risk { 1 } else { 0 }
    expect program.terminal_output().replace("\r", "").contains(file_of(entered)) == is_at_risk
    expect read_file("plan.json.unsaved") == if is_at_risk { file_of(entered) } else { none }
  })
}
