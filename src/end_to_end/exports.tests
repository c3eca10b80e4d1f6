// These tests export from whole copies of the program on a simulated machine.
import file_details
import server/scenarios { HostProcess, main_host, read_file, write_file }
import ../file_format
import ../test_helpers/desks { clear, down, escape }
import ../ledger { Ledger }
import ../main
import ../test_helpers/exports { heading }
import ../test_helpers/plans { file_of, sample, small }
import ../test_helpers/programs {
  Happening, names_in, press, screen, set_plan_file, start, start_on,
}

const small_export = heading + "(open),Alpha,900.00,0.00\n(open),Beta,300.00,0.00\n"

// Exports from the Projects screen, and returns the file's lines after the first.
fn export_to(program: HostProcess, name: Str) -> Text {
  press(program, "2x", "Export the charges")
  press(program, "{name}\r", "{name} was written.")
  expect not screen(program).contains("Export the charges")
  read_file(name)?.strip_prefix(heading) else panic("there's no export in {name}")
}

test "an export is written, is replaced after a correction, and isn't a change" with scenarios {
  scenarios.run(main.main, autostart: false, () => {
    first = start_on(sample())
    expect export_to(first, "charges.csv") == """
      (open),StarFit,31346.12,0.00
      (open),GeneGraph,35000.00,11038.28
      (open),TideModel,18000.00,3312.49
      (open),PlotKit,15553.11,0.00

      """
    expect read_file("plan.json") == file_of(sample())
    first.type_text("1]]q")
    expect first.wait_for_exit(1s) == 0

    second = start()
    expect export_to(second, "charges.csv") == """
      (open),StarFit,36643.24,0.00
      (open),GeneGraph,35000.00,9004.62
      (open),TideModel,18000.00,846.71
      (open),PlotKit,14755.43,0.00

      """
    press(second, "u", "There's nothing to undo.")
  })
}

test "a look back exports its own period, and goes on" with scenarios {
  scenarios.run(main.main, autostart: false, () => {
    program = start_on(small())
    press(program, "5cQ1\r2e{clear}Gamma\r1e\t{clear}1,000\r", "Costs 1,000.00")
    expect export_to(program, "now.csv") == "(open),Gamma,600.00,150.00\n(open),Beta,250.00,0.00\n"

    press(program, "5\r", "Looking back at Q1")
    expect export_to(program, "q1") == "Q1,Alpha,900.00,0.00\nQ1,Beta,300.00,0.00\n"
    expect screen(program).contains("Looking back at Q1")

    // It's the change before the exports that's undone.
    press(program, "5u", "Costs 0.00")
  })
}

test "names with commas and quotes are exported as they were typed" with scenarios {
  scenarios.run(main.main, autostart: false, () => {
    program = start_on(small())
    press(program, "2{down}e \"Zoë\"\r5cMarch, 2027\r\r", "Looking back")
    expect export_to(program, "march.csv").lines()
      == [`"March, 2027",Alpha,900.00,0.00`, `"March, 2027","Beta ""Zoë""",300.00,0.00`]
  })
}

test "a period with no projects can be exported" with scenarios {
  scenarios.run(main.main, autostart: false, () => {
    program = start_on(small())
    press(program, "2dd", "no projects yet")
    expect export_to(program, "out.csv") == "(open),(no users),0.00,1200.00\n"
  })
}

test "a file's name is used as typed, wherever it leads" with scenarios {
  name = each(" out ", "books/out.csv", "books/../plan.json.csv", "/tmp/out.csv", "~", "Zoë")
  scenarios.run(main.main, autostart: false, () => {
    write_file("books/notes", "")
    expect heading + export_to(start_on(small()), name) == small_export
  })
}

test "a name that won't do leaves the form open with the reason, and makes nothing" with scenarios {
  scenarios.run(main.main, autostart: false, () => {
    write_file("books/notes", "")
    program = start_on(small())
    before = names_in(".")
    press(program, "2x\r", "A name can't be blank.")
    press(program, "missing/out.csv\r", `Can't write "missing/out.csv": no such file or folder.`)
    press(program, "{clear} \u{a0}\r", "A name can't be blank.")
    press(program, "{clear}books\r", "That's a folder")
    press(program, "{clear}out/\r", `Can't write "out/"`)
    press(program, "{clear}/dev/null\r", "or a device")
    press(program, "{clear}out.csv", "out.csv")

    program.type_text(escape)
    expect scenarios.becomes_true(1s, () => not screen(program).contains("Export the charges"))
    expect names_in(".") == before and names_in("books") == ["notes"]
  })
}

test "the plan's own file is never replaced, by any name, even before it's there" with scenarios {
  name = each("plan.json", "./plan.json", "/here/plan.json", "books/../plan.json", "link")
  saved: Text? = each(file_of(small()), none)
  scenarios.run(main.main, autostart: false, () => {
    write_file("books/notes", "")
    main_host().run_function(() => file_details.make_symlink("plan.json", "link"))
    if saved is some(text) { write_file("plan.json", text) }
    press(start(), "2x{name}\r", "That's the file that your figures are kept in.")
    expect read_file("plan.json") == saved
  })
}

const not_an_export = "That file isn't an earlier export"

test "another plan isn't replaced, even with a slip in it, and nor are notes" with scenarios {
  plan = file_of(sample())
  (before, some(after)) = plan.cut_text(`"cap"`) else panic("it has a cap")
  other: Text =
    each("{before}\"cpa\"{after}", copy plan[..plan.size - 5], plan, `{"services": 3}`, "hello")
  scenarios.run(main.main, autostart: false, () => {
    write_file("other", other)
    program = start_on(small())
    press(program, "2xother\r", not_an_export)
    expect screen(program).contains("Export the charges") and read_file("other") == other
  })
}

test "an empty file or an earlier export is replaced, even after a spreadsheet has saved it"
    with scenarios {
  scenarios.run(main.main, autostart: false, () => {
    write_file("out.csv", "")
    program = start_on(small())
    for _ in 0..2 {
      expect heading + export_to(program, "out.csv") == small_export
    }

    write_file("out.csv", "\u{feff}" + small_export.replace("\n", "\r\n"))
    expect heading + export_to(program, "out.csv") == small_export
  })
}

test "a link is followed, and what it leads to is replaced only if it's an export" with scenarios {
  scenarios.run(main.main, autostart: false, () => {
    write_file("old.csv", "{heading}Q1,Alpha,1.00,0.00\n")
    write_file("notes", "hello")
    main_host().run_function(() => {
      file_details.make_symlink("old.csv", "latest.csv")
      file_details.make_symlink("notes", "notes.csv")
    })

    program = start_on(small())
    press(program, "2xlatest.csv\r", "latest.csv was written.")
    expect read_file("old.csv") == small_export
    expect main_host().run_function(() => file_details.link_target("latest.csv")) == "old.csv"

    press(program, "xnotes.csv\r", "That file isn't an earlier export. Choose another name.")
    expect read_file("notes") == "hello"
  })
}

test "a file that appears while an export is being written isn't replaced" with scenarios {
  scenarios.run(main.main, autostart: false, () => {
    program = start_on(small())
    press(program, "2xout.csv", "out.csv")
    scenarios.set_disk_fault(:slow(1s))
    program.type_text("\r")
    scenarios.wait(100ms * each(1..30))
    is_in_time = read_file("out.csv") is none
    write_file("out.csv", "hello")
    scenarios.wait(30s)
    expect read_file("out.csv") == "hello"
    expect screen(program).contains(not_an_export) == is_in_time
  })
}

test "a failing disk leaves the old file or the whole new one, and Enter tries again"
    with scenarios {
  earlier: Text? = each("{heading}Q1,Alpha,1.00,0.00\n", none)
  scenarios.run(main.main, autostart: false, () => {
    if earlier is some(text) { write_file("out.csv", text) }
    program = start_on(small())
    before = names_in(".")
    scenarios.set_disk_fault(each(:full, :error, :error_after(each(0..8))), optional: true)
    press(program, "2xout.csv\r", "out.csv")
    scenarios.wait(1s)
    scenarios.set_disk_fault(:ok)

    if not screen(program).contains("out.csv was written.") {
      expect read_file("out.csv") == earlier or read_file("out.csv") == small_export
      expect names_in(".").all(name => name == "out.csv" or before.has(name))
      expect screen(program).contains(`Can't write "out.csv"`)
      press(program, "\r", "out.csv was written.")
    }

    expect read_file("out.csv") == small_export
  })
}

test "an export that the screen has confirmed survives a power cut" with scenarios {
  scenarios.run(main.main, autostart: false, () => {
    _ = export_to(start_on(small()), "out.csv")
    scenarios.power_loss()
    expect read_file("out.csv") == small_export
  })
}

test "two copies that export under one name leave one whole export" with scenarios {
  scenarios.run(main.main, autostart: false, () => {
    copies = [start_on(small()), start("empty.json")]
    for program in copies { program.type_text("2xout.csv\r") }
    for program in copies { press(program, "", "out.csv was written.") }
    expect read_file("out.csv") == small_export or read_file("out.csv") == heading
  })
}

const out_of_date = "Something else has changed or removed the plan's file"

test "a second copy doesn't export figures that the first has changed" with scenarios {
  scenarios.run(main.main, autostart: false, () => {
    first = start_on(small())
    second = start()
    press(first, "5cQ1\r", "Costs 0.00")
    press(second, "2xout.csv\r", out_of_date)
    expect screen(second).contains("Export the charges") and read_file("out.csv") is none

    after_closing = "(open),Alpha,0.00,0.00\n(open),Beta,0.00,0.00\n"
    expect export_to(first, "out.csv") == after_closing
    second.type_text("\x03")
    expect second.wait_for_exit(1s) == 130
    expect export_to(start(), "again.csv") == after_closing
  })
}

test "an export is made just when the plan's file is as this run last knew it" with scenarios {
  run_as_written()
  var ledger = Ledger.new(small())
  ledger.close("Q1")
  original: Text? = each(file_format.encode(ledger), none)
  is_looking_back = original is not none and each(false, true)
  happenings = List.filled_by(each(0..=2), _ => each(Happening.all))
  scenarios.run(main.main, autostart: false, () => {
    set_plan_file(original)
    program = start()
    var known = original
    for at, happening in happenings {
      match happening {
        :entry => {
          is_saved = read_file("plan.json") == known
          press(program, "aMine{at}\t1\r", "Mine{at}  ")
          if is_saved { known = read_file("plan.json") }
        }
        :overwrite => set_plan_file(file_of(sample()))
        :removal => set_plan_file(none)
        :putting_back => set_plan_file(known)
      }
    }

    if is_looking_back { press(program, "5\r", "Looking back") }
    is_current = read_file("plan.json") == known
    press(program, "2xout.csv\r", if is_current { "out.csv was written." } else { out_of_date })
    expect (read_file("out.csv") is not none) == is_current
  })
}

test "this run's own save doesn't stop an export, wherever it failed" with scenarios {
  scenarios.run(main.main, autostart: false, () => {
    program = start_on(small())
    scenarios.set_disk_fault(:error_after(each(0..12)), optional: true)
    press(program, "e\t{clear}400\r", "Costs 400.00")
    scenarios.set_disk_fault(:ok)
    expect export_to(program, "out.csv") == "(open),Alpha,300.00,0.00\n(open),Beta,100.00,0.00\n"
  })
}

test "an export is refused if the plan's file can't be read" with scenarios {
  scenarios.run(main.main, autostart: false, () => {
    program = start()
    write_file("plan.json/notes", "a folder is in the way")
    press(program, "2xout.csv\r", `Can't check "plan.json"`)
    expect read_file("out.csv") is none
  })
}
