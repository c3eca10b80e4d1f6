// This follows "Billing a period" in README.md, so change the two together.
import server/scenarios { read_file, write_file }
import ../main
import ../test_helpers/desks { right }
import ../test_helpers/exports { heading }
import ../test_helpers/plans { file_of, sample }
import ../test_helpers/programs { press, screen, start }

const first_totals = "Costs 114,250.00 = allocated 99,899.23 + uncovered 14,350.77"

fn has_row(shown: Str, row: Str) -> Bool {
  shown.replace("│", " ").lines().any(line => line.words().list().join(" ").starts_with(row))
}

test "the README's example runs as it's shown" with scenarios {
  scenarios.run(main.main, autostart: false, () => {
    write_file("tmp/try.json", file_of(sample()))
    program = start("tmp/try.json")
    press(program, "", first_totals)
    press(program, "k]]", "uncovered 9,851.33")
    expect has_row(screen(program), "StarFit 36,643.24 31,346.12 +5,297.12")

    press(program, "2\r{right}", "its own cost")
    stops = """
      ▾ Payroll 6 of 14 staff 27,115.38
      · its own cost 20,571.43
      ▸ Bookkeeping 520 of 2,100 entries 3,415.38
      · Legal 45 of 225 hours 3,128.57
      ▸ Bookkeeping 410 of 2,100 entries 6,283.41
      · Legal 20 of 225 hours 3,244.45
      """
    for stop in stops.lines() { expect has_row(screen(program), stop) }

    press(program, "4\r", first_totals)
    press(program, "5c2026\r", "Costs 0.00")
    expect has_row(screen(program), "2026 114,250.00 99,899.23 14,350.77")
    expect has_row(screen(program), "(open) 0.00 0.00 0.00")

    press(program, "\r2xtmp/charges.csv\r", "tmp/charges.csv was written.")
    expect read_file("tmp/charges.csv") == heading + """
      2026,StarFit,31346.12,0.00
      2026,GeneGraph,35000.00,11038.28
      2026,TideModel,18000.00,3312.49
      2026,PlotKit,15553.11,0.00

      """
    program.type_text("q")
    expect program.wait_for_exit(1s) == 0
  })
}
