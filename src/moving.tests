// An arrow key is sent as Esc, `[` and a letter, and a slow connection may split those up.
import server/scenarios { read_file, write_file }
import ./desks { down, escape }
import ./main
import ./plans { file_of, sample }
import ./programs { press, screen, start }

test "an arrow key that arrives in two parts moves no pool, and a real move says so"
    with scenarios {
  run_as_written()  // If the Esc were read late, the two parts would rightly be one key.
  scenarios.run(main.main, autostart: false, () => {
    write_file("plan.json", file_of(sample()))
    program = start()
    program.type_text(down + escape)
    scenarios.wait(80ms)
    program.type_text("[B")
    scenarios.wait(2s)
    expect read_file("plan.json") == file_of(sample())
    expect screen(program).contains("allocated 99,899.23")
    press(program, "u", "There's nothing to undo.")

    press(program, "[", "Legal moved earlier, to step 1. Press u to undo.")
    expect screen(program).contains("allocated 101,700.85")
  })
}
