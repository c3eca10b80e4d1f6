// These tests start whole copies of the program with arguments or files that it can't go on with.
import server/scenarios { read_file, run_command, write_file }
import ../file_format
import ../ledger { Ledger }
import ../main
import ../test_helpers/plans { small, without_spaces }
import ../test_helpers/programs { names_in }

test "with no file name or with two, it points to --help and makes no file" with scenarios {
  scenarios.run(main.main, autostart: false, () => {
    before = names_in(".")
    ran = run_command(each("", "a.json b.json"))
    expect ran.exit_code == 2 and ran.stderr.contains("--help") and names_in(".") == before
  })
}

test "--help says how to run it, and makes no file" with scenarios {
  scenarios.run(main.main, autostart: false, () => {
    before = names_in(".")
    ran = run_command("--help")
    expect ran.exit_code == 0 and ran.stdout.starts_with("usage: overhead FILE")
    expect names_in(".") == before
  })
}

// The file of the small plan, once it has been closed as Q1 and Alpha has been deleted.
fn without_alpha() -> Text {
  var ledger = Ledger.new(small())
  ledger.close("Q1")
  var plan = ledger.open.plan
  plan.remove_project(0)
  ledger.enter(plan)
  without_spaces(file_format.encode(ledger))
}

fn expect_refused(file: Str, reason: Str) {
  write_file("plan.json", file)
  ran = run_command("plan.json")
  expect ran.exit_code == 1 and read_file("plan.json") == file
  expect ran.stderr == "overhead: that file doesn't hold a valid plan: {reason}\n"
}

test "a file in which an ended project has no name is refused" with scenarios {
  file = without_alpha().replace(`"ended":[{"name":"Alpha"`, `"ended":[{"name":" "`)
  scenarios.run(main.main, autostart: false, () => expect_refused(file, "a name is blank"))
}

test "a file in which a closed period cost nothing is refused" with scenarios {
  var file = without_alpha()
  for amount in [":1200.00", ":900.00", ":300.00"] { file = file.replace(amount, ":0") }
  scenarios.run(main.main, autostart: false, () => {
    expect_refused(file, "in the period Q1, the costs total 0")
  })
}
