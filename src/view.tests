import random
import ./file_format
import ./test_helpers/desks { Desk, clear, click, down, escape, left, right, up }
import ./ledger { Ledger }
import ./plan { Plan }
import ./test_helpers/plans { office }

test "a service is added and changed" {
  var desk = Desk.new(Plan.new())
  expect desk.press("").contains("no services yet")
  expect desk.press("aPayroll\t$48,000\tstaff\r").contains("1 Payroll staff 48,000.00")
  expect desk.press("aLegal\t900\thours\r").contains("2 Legal hours 900.00")
  expect desk.press("{up}e\t{clear}50000.5\r").contains("1 Payroll staff 50,000.50")
}

test "a form with a mistake stays open, at the field to correct" {
  var desk = Desk.new(Plan.new())
  expect desk.press("aPayroll\t1,50\tstaff\r").contains("Enter dollars and cents")
  expect desk.press("0\r").contains("1 Payroll staff 1,500.00")
  expect desk.press("a \t5\r").contains("can't be blank")
  expect desk.press("PAYROLL\r").contains("The name Payroll is already in use.")
  expect not desk.press(escape).contains("New service")
  expect desk.app.books.plan.services.size == 1
}

test "q is only a letter while a form is open" {
  var desk = Desk.new(Plan.new())
  expect desk.press("aEquipment\t1\r").contains("1 Equipment") and not desk.session.has_quit()
  _ = desk.press("q")
  expect desk.session.has_quit()
}

test "a project's cap is an amount, a rate or nothing" {
  var desk = Desk.new(Plan.new())
  expect desk.press("2").contains("no projects yet")
  expect desk.press("aStars\t5000\r").contains("Stars 0.00 5,000.00")
  expect desk.press("aGenes\t10%\r").contains("a rate and its base")
  expect desk.press(" of 80000\r").contains("Genes 0.00 8,000.00")
  expect desk.press("e").contains("Cap 10% of 80,000.00")
  expect desk.press("\t{clear}\r").contains("Genes 0.00 none")
}

test "a project can't have a service's name" {
  var desk = Desk.new(Plan.new())
  expect desk.press("aLegal\t1\r2alegal\r").contains("The name Legal is already in use.")
}

test "uses are entered down a column, and follow a change of name" {
  var desk = Desk.new(Plan.new())
  expect desk.press("3").contains("Add a service and a project first")
  _ = desk.press("1aPayroll\t900\raLegal\t300\r2aStars\raGenes\r3{left}")
  expect desk.press("\r-2\r").contains("Enter a number")
  _ = desk.press("{clear}2.5\r\r4\r\r1\r")
  _ = desk.press("2e{clear}Cells\r")
  screen = desk.press("3")
  expect screen.contains("Step 1 of 2: Payroll")
  expect screen.contains("Stars project 2.5")
    and screen.contains("Cells project 4")
    and screen.contains("Legal later pool 1")
}

test "the screens show each pool, step and charge" {
  var desk = Desk.new(office())
  expect desk.press("").contains("2 Legal hours 500.00 100.00 600.00")

  projects = desk.press("2")
  expect projects.contains("Stars 1,150.00 900.00 900.00 250.00\nGenes 550.00 none 550.00 0.00")
  expect projects.contains("Costs 1,700.00 = allocated 1,450.00 + uncovered 250.00")

  step = desk.press("3{right}")
  expect step.contains("Own cost 500.00 + received 100.00 = pool 600.00")
  expect step.contains("Stars project 20 66.7% 400.00\nGenes project 0 - 0.00")
  expect step.contains("Payroll already emptied 20 - 0.00\nBooks later pool 10 33.3% 200.00")
}

test "a pool with no users is named wherever its amount would be missed" {
  var desk = Desk.new(office())
  expect desk.press("aRent\t75\r").contains("4 Rent 75.00 0.00 no users")
  expect desk.press("3").contains("the whole pool is uncovered")
  projects = desk.press("2")
  expect projects.contains("Also uncovered, with no users left: Rent 75.00")
  expect projects.contains("Costs 1,775.00 = allocated 1,450.00 + uncovered 325.00")
}

test "moving a pool changes the charges, and it stops at either end" {
  var desk = Desk.new(office())
  expect desk.press("[]")
    .contains("1 Legal hours 500.00 0.00 500.00\n2 Payroll staff 1,000.00 200.00")
  expect desk.press("2").contains("Stars 1,083.34 900.00 900.00 183.34\nGenes 616.66")
  expect desk.press("1]]]").contains("3 Payroll") and desk.app.earlier.size == 2
}

test "undo brings back what was removed, with its uses, on the screen where it was" {
  var desk = Desk.new(office())
  expect desk.press("2d").contains("Removed Stars. Press u to undo.")
  expect desk.press("1ddd").contains("no services yet")
  expect desk.press("uuuu").contains("Stars 1,150.00") and desk.app.books.plan == office()
  expect desk.press("u").contains("nothing to undo")
  expect desk.press("1").contains("quit")
}

test "a new project doesn't inherit the uses of a removed one that had its name" {
  var desk = Desk.new(office())
  expect desk.press("2daStars\r").contains("Stars 0.00 none")
}

// Random keys seldom fill in a form, so some of these do.
const moves: List<Text> = [
  "1",
  "2",
  "3",
  "4",
  "5",
  "5\r",
  "5cQ1\r",
  "5cQ2\r",
  "5r",
  "5ry",
  "k",
  "a",
  "aFees\t12.34\r",
  "aLab\t5\r",
  "e",
  "ex\r",
  "2x",
  "d",
  "[",
  "]",
  "u",
  "\r",
  "7\r",
  "\t",
  up,
  down,
  left,
  right,
  escape,
]

test "after any keys the totals agree, the plan reads back, and undo restores it" (
  choices: List<u8>,
) {
  var desk = Desk.new(office())
  for choice in choices.first_items(40) {
    _ = desk.press(moves[choice % moves.size])
    books = desk.app.books
    expect books.outcome.allocated() + books.outcome.uncovered() == books.costs()
    expect file_format.decode(file_format.encode(desk.app.ledger.value)) == desk.app.ledger.value
  }

  _ = desk.press(escape)
  _ = desk.press("5" + "u".repeat(desk.app.earlier.size))
  expect desk.app.ledger.value == Ledger.new(office())
}

test "an order is kept, compared with another and used again" {
  var desk = Desk.new(office())
  expect desk.press("4").contains("None yet")
  expect desk.press("1kk").contains("Stars 900.00 900.00 same 250.00 250.00")
  expect desk.press("]").contains("Genes 616.66 550.00 +66.66 0.00 0.00")

  screen = desk.press("k4{up}")
  expect screen.contains("1 Payroll → Legal → Books 1,450.00 250.00")
  expect screen.contains("2 Legal → Payroll → Books 1,516.66 183.34")
  expect screen.contains("(total) 1,516.66 1,450.00 +66.66 183.34 250.00")

  expect desk.press("\r{down}").contains("Genes 550.00 616.66 -66.66")
  expect desk.app.books.plan.services == office().services
  expect desk.press("dd").contains("None yet")
}

test "a kept order is compared on today's figures, with today's services" {
  var desk = Desk.new(office())
  _ = desk.press("k]e{clear}Wages\t{clear}2000\raRent\t75\r{up}d")
  screen = desk.press("4")
  expect screen.contains("Now: Legal → Wages → Rent")
  expect screen.contains("1 Wages → Legal → Rent 1,566.67 1,008.33")
  expect screen.contains("(no users) 0.00 0.00 same 75.00 75.00")
}

test "the arrows move through a screen's own list, until Tab goes to the outcome" {
  var desk = Desk.new(office())
  _ = desk.press("41{down}\t{down}{down}")
  expect desk.app.cursor.service == 1 and desk.app.cursor.compared == 2
}

test "a charge is traced back a stop at a time" {
  var desk = Desk.new(office())
  screen = desk.press("2{down}\r")
  expect screen.contains("Genes (no cap)\nShare 550.00 = allocated 550.00 + uncovered 0.00")
  expect screen.contains("▸ Books 1 of 2 entries 250.00 0.00\n· Payroll 3 of 10 staff 300.00 0.00")
  expect screen.contains("Payroll 366.66 0.00\nLegal 83.34 0.00\nBooks 100.00 0.00")

  expect desk.press("{right}{right}{down}\r").contains("""
    ▾ Books 1 of 2 entries 250.00 0.00
    · its own cost 100.00 0.00
    ▾ Legal 10 of 30 hours 100.00 0.00
    · its own cost 83.34 0.00
    · Payroll 1 of 10 staff 16.66 0.00
    · Payroll 1 of 10 staff 50.00 0.00
    · Payroll 3 of 10 staff 300.00 0.00
    """)

  expect desk.press("{left}{left}{left}") == screen
  expect desk.press(escape).contains("Genes 550.00 none")
}

test "a trace shows what the cap leaves uncovered, and closes when the figures change" {
  var desk = Desk.new(office())
  expect desk.press("2e\t{clear}575\r\r").contains("· Payroll 5 of 10 staff 250.00 250.00")
  expect desk.press("u").contains("Stars 1,150.00 900.00")
  expect desk.press("aIdle\r\r{right}\r").contains("No pool passes anything to it.")
}

test "each screen can be drawn at any size" (columns: u8, rows: u8) {
  var desk = Desk.new(office())
  desk.session.resize((Int(columns), Int(rows)))
  for keys in ["k", "2", "\r\r", "3", "4", "5cQ1\r", "\r", "2", "5r", "n1a"] {
    _ = desk.press(keys)
  }
}

// A selected row is only checked at run time, and a panic in the view would fail this.
test "no mix of keys, clicks and resizes selects a row that isn't there" (seed: u64) {
  var rng = random.new(seed)
  var desk = Desk.new(office())
  for _ in 0..60 {
    match rng.below(8) {
      0 => desk.session.resize((rng.below(100), rng.below(30)))
      1 | 2 => desk.session.send_keys(click(rng.below(80), rng.below(24)))
      else => desk.session.send_keys(moves[rng.below(moves.size)])
    }

    _ = desk.press("")
    (plan, cursor) = (desk.app.books.plan, desk.app.cursor)
    expect cursor.service < max(plan.services.size, 1)
    expect cursor.project < max(plan.projects.size, 1)
    expect cursor.kept_order < max(plan.kept_orders.size, 1)
  }
}

test "a point typed for a comma doesn't turn 48,000 into 48" {
  var desk = Desk.new(Plan.new())
  expect desk.press("aPayroll\t48.000\r").contains("Enter dollars and cents")
}

test "the last stop of a long route still has its name" {
  var plan = Plan.new()
  for at in 0..20 { plan.add_service("Office{at}", 1000, "square feet") }
  plan.add_project("Stars", none)
  for at in 0..20 { plan.set_use(at, at + 1, 1250.75) }

  var desk = Desk.new(plan)
  expect desk.row_after("2\r" + "{right}{down}{down}".repeat(19)).contains("· Office0 ")

  desk.session.resize((120, 24))
  expect desk.row_after("").contains(" 1,250.75 of 1,250.75 square feet ")
}

test "x exports only on the Projects screen outside a trace, and is in its line of keys" {
  var desk = Desk.new(office())
  _ = desk.press(each("", "5cQ1\r\r"))
  for keys in ["1", "2", "2\r", "3", "4", "5"] {
    expect desk.press(keys).contains("x export") == (keys == "2")
    expect desk.press("x").contains("Export the charges") == (keys == "2")
    expect desk.press(escape).contains("quit")
  }
}
