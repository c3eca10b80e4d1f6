import random
import server/scenarios { read_file }
import ../test_helpers/desks { Desk, down, escape, up }
import ../main
import ../test_helpers/plans { file_of, sample }
import ../test_helpers/programs { press, screen, start_on }

test "an arrow key that arrives in two parts moves no pool, and a real move says so"
    with scenarios {
  run_as_written()  // If the Esc were read late, the two parts would rightly be one key.
  scenarios.run(main.main, autostart: false, () => {
    program = start_on(sample())
    program.type_text(down + escape)
    scenarios.wait(80ms)
    program.type_text("[B")
    scenarios.wait(2s)
    expect read_file("plan.json") == file_of(sample())
    expect screen(program).contains("allocated 99,899.23")
    press(program, "u", "There's nothing to undo.")

    press(program, "[", "Legal moved earlier, to step 1. Press u to undo.")
    expect screen(program).contains("allocated 101,700.85")
  })
}

test "no key that's split after its Esc changes the plan, whatever that Esc closed" {
  var desk = Desk.new(sample())
  _ = desk.press(down + each("", "e", "a", "2\r", "5r"))
  _ = desk.press(escape)
  desk.session.advance(each(50ms, 80ms, 1s))
  _ = desk.press(each("[A", "[B", "[C", "[D", "[H", "[F", "[Z", "[3~", "[1;5B", "[<0;9;5M", "OB"))
  expect desk.app.earlier.is_empty()
}

test "just a [ that comes next within a second of Esc is passed over, and each move is named" (
  seed: u64,
) {
  // Two Escs that come together are read as Alt-Esc.
  keys: List<Text> = [escape, escape + escape, "[", "[", "]", up, down, "B"]
  gaps = [0ms, 80ms, 500ms, 1s, 1001ms, 5s]
  var rng = random.new(seed), desk = Desk.new(sample()), order = sample().order()
  var row = 0, previous = ""
  for _ in 0..40 {
    (key, gap) = (keys[rng.below(keys.size)], gaps[rng.below(gaps.size)])
    desk.session.advance(gap)
    shown = desk.press(key)

    is_passed_over = key == "[" and previous.ends_with(escape) and gap <= 1s
    step = if key == up or (key == "[" and not is_passed_over) {
      -1
    } else if key == down or key == "]" {
      1
    } else {
      0
    }

    to = (row + step).clamp(0, order.size - 1)
    if to != row and key is "[" | "]" {
      order.swap(row, to)
      direction = if to < row { "earlier" } else { "later" }
      expect shown.contains("{order[to]} moved {direction}, to step {to + 1}. Press u to undo.")
    } else if previous != "[" or key != "B" {
      expect not shown.contains("moved")
    }

    expect desk.app.books.plan.order() == order
    (row, previous) = (to, key)
  }
}

test "if an arrow's [ comes so late that it moves a pool, its letter doesn't hide that" {
  var desk = Desk.new(sample())
  _ = desk.press(down + escape)
  desk.session.advance(2s)
  expect desk.press(each("[A", "[B", "[C", "[D")).contains("Legal moved earlier")
  expect not desk.press("B").contains("moved")
}
