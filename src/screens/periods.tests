// Closing, reopening and looking back at periods, as they're typed and shown.
import ../test_helpers/desks { Desk, clear, click, down, escape, home }
import ../test_helpers/plans { sample, small }

const half_year = "1{home}e\t{clear}24,000\r{down}e\t{clear}18,250\r{down}e\t{clear}14,875\r"

fn office_costs(cost: Str) -> Text { "1e\t{clear}{cost}\r" }

fn cap_of(project: Size, cap: Str) -> Text { "2{home}{down.repeat(project)}e\t{clear}{cap}\r" }

// The sample's first half-year is closed, and the second has the same costs.
fn second_half() -> Desk {
  var desk = Desk.new(sample())
  _ = desk.press("{half_year}5cH1\r{half_year}")
  desk
}

test "two half-years together stay within a grant's cap" {
  var desk = second_half()
  periods = desk.press("5")
  expect periods.contains("""
    H1 57,125.00 57,125.00 0.00
    (open) 57,125.00 42,774.24 14,350.76
    (total) 114,250.00 99,899.24 14,350.76
    """)
  expect periods.contains("To date 114,250.00 = allocated 99,899.24 + uncovered 14,350.76")
  expect periods.contains("""
    StarFit 31,346.12 0.00
    GeneGraph 35,000.00 11,038.28
    TideModel 18,000.00 3,312.48
    PlotKit 15,553.12 0.00
    (total) 99,899.24 14,350.76
    """)

  projects = desk.press("2{down}")
  expect projects.contains("GeneGraph 23,019.14 35,000.00 11,980.86 11,038.28")
  expect projects.contains("GeneGraph: allocated before 23,019.14, room 11,980.86")

  routes = desk.press("\r")
  expect routes.contains("GeneGraph (cap 35,000.00, room 11,980.86)")
  expect routes.contains("Share 23,019.14 = allocated 11,980.86 + uncovered 11,038.28")
  rows = desk.app.tracing?.tree.rows else panic("it's tracing")
  expect rows.sum(row => row.charge().allocated) == 11_980.86
  expect rows.sum(row => row.charge().uncovered) == 11_038.28
}

test "a kept order goes by the same room" {
  var desk = second_half()
  screen = desk.press("{home}k]]4")
  expect screen.contains("1 Payroll → Legal → Bookkeeping 42,774.24 14,350.76")
  expect screen.contains("GeneGraph 11,980.86 11,980.86 same")
  expect screen.contains("(total) 45,023.95 42,774.24 +2,249.71 12,101.05 14,350.76")
}

test "closing is refused with no costs, and under a name that's blank or taken" {
  var desk = Desk.new(small())
  expect desk.press("2").contains("Alpha 900.00 1,500.00 900.00 0.00\nBeta 300.00 none 300.00 0.00")
  expect desk.press("5cQ1\r").contains("Q1 1,200.00 1,200.00 0.00\n(open) 0.00 0.00 0.00")
  expect desk.press("c").contains("the costs total 0")
  expect desk.press("Q2\r").contains("the costs total 0") and desk.app.ledger.closed.size == 1

  _ = desk.press(escape)
  expect desk.press("{office_costs("1,000")}2")
    .contains("Alpha 750.00 1,500.00 600.00 150.00\nBeta 250.00 none 250.00 0.00")
  expect desk.press("5c \r").contains("A name can't be blank.")
  expect desk.press("q1\r").contains("The name Q1 is already in use.")
  expect desk.row_after("{clear}Q2\r") == "Q2 1,000.00 850.00 150.00"
}

test "u undoes a closing" {
  var desk = Desk.new(small())
  expect desk.press("5cQ1\ru").contains("(open) 1,200.00 1,200.00 0.00")
  expect desk.app.ledger.value == Ledger.new(small())
}

// The small plan's Q1 and Q2 are closed, and Alpha has reached its cap.
fn third_quarter() -> Desk {
  var desk = Desk.new(small())
  _ = desk.press("5cQ1\r{office_costs("1,000")}5cQ2\r")
  desk
}

test "a cap can be changed, but not to less than closed periods allocated" {
  var desk = third_quarter()
  expect desk.press(cap_of(0, "1,499.99")).contains("can't be below the 1,500.00 that")
  expect desk.press("{clear}1,500\r").contains("Alpha: allocated before 1,500.00, room 0.00")

  screen = desk.press(cap_of(0, "10% of 16,000.09"))
  expect screen.contains("Alpha 0.00 1,600.00 0.00 0.00") and screen.contains("room 100.00")
  expect desk.press("{office_costs("200")}2").contains("Alpha 150.00 1,600.00 100.00 50.00")
  expect desk.press("5").contains("Alpha 1,600.00 200.00")

  expect desk.press("2{down}").contains("Beta: allocated before 550.00, no cap")
  expect desk.press(cap_of(1, "549.99")).contains("can't be below the 550.00 that")
}

test "a renamed project keeps its history, and a new one with its old name has none" {
  var desk = Desk.new(small())
  expect desk.press("5cQ1\r2e{clear}Gamma\r")
    .contains("Gamma: allocated before 900.00, room 600.00")
  expect desk.press("5").contains("Gamma 900.00 0.00\nBeta 300.00 0.00")

  screen = desk.press("2daAlpha\t1,500\r3{down}\r3\r{office_costs("1,000")}2")
  expect screen.contains("Alpha 750.00 1,500.00 750.00 0.00")
  expect screen.contains("Alpha: allocated before 0.00, room 1,500.00")

  to_date = """
    Gamma (ended) 900.00 0.00
    Beta 550.00 0.00
    Alpha 750.00 0.00
    (total) 2,200.00 0.00
    """
  expect desk.press("5").contains(to_date) and desk.press("cQ2\r").contains(to_date)
}

test "a deleted project is listed only if it had a share, even one that was all uncovered" {
  var desk = Desk.new(small())
  _ = desk.press("{cap_of(0, "0")}aIdle\r5cQ1\r2aBrief\r{home}dddd")
  expect desk.press("5").contains("""
    Project Allocated Uncovered
    Alpha (ended) 0.00 900.00
    Beta (ended) 300.00 0.00
    (total) 300.00 900.00
    """)
}

test "a long name doesn't hide that a project has ended, or its room" {
  var desk = Desk.new(small())
  expect desk.press("5cQ1\r2e{"a".repeat(90)}\r")
    .contains("a…: allocated before 900.00, room 600.00")
  expect desk.press("d5").contains("a… (ended) 900.00 0.00")
}

test "a pool that nobody used stays in its period and in the list to date" {
  var desk = Desk.new(small())
  screen = desk.press("aLegal\t50\r5cQ1\r1d5")
  expect desk.app.books.plan.order() == ["Office"] and screen.contains("Q1 1,250.00 1,200.00 50.00")
  expect screen.contains("(no users) 0.00 50.00\n(total) 1,200.00 50.00")
}

test "a look back shows the period as it was closed, and 5 ends it" {
  var desk = second_half()
  open = desk.press("{home}k]]1")
  screen = desk.press("5\r")
  expect screen.contains("1 Payroll staff 24,000.00") and screen.contains("StarFit 15,673.06")
  expect screen.contains("end the look") and not screen.contains("undo")
  for keys in ["1", "2", "\r", "3", "4"] {
    expect desk.press(keys).contains("\nLooking back at H1\n")
  }

  expect desk.row_after("5") == "H1 57,125.00 57,125.00 0.00"
  expect desk.press("1") == open
}

test "a click on a tab stays in a look back, unless it's the Periods tab" {
  var desk = Desk.new(small())
  tabs = desk.draw_after("5cQ1\r\r")
  screen = desk.press(click(tabs.find_bytes("Projects") else panic("it's a tab"), 0))
  expect screen.contains("Looking back at Q1")
  expect screen.contains("Alpha 900.00 1,500.00 900.00 0.00")

  after = desk.press(click(tabs.find_bytes("Periods") else panic("it's a tab"), 0))
  expect after.contains("To date") and not after.contains("Looking back")
}

test "in a look back, a key that would change something only says that the period is closed" {
  var desk = second_half()
  _ = desk.press("k5cH2\r\r")
  before = copy desk.app
  screens = [("1", "aed[]ku"), ("2", "aedu"), ("2\r", "u"), ("3", "\reu"), ("4", "\rdu")]
  for (screen, keys) in screens {
    shown = desk.press(screen).lines()
    for key in keys.chars {
      now = desk.press("{key}").lines()
      expect now[23].starts_with("This period is closed.") and now[..23] == shown[..23]
    }
  }

  expect desk.app.ledger == before.ledger and desk.app.revision == before.revision
}

test "a closed period keeps the names, caps and rooms that it had" {
  var desk = third_quarter()
  _ = desk.press("{cap_of(0, "10% of 16,000.09")}e{clear}Gamma\r{down}d")
  screen = desk.press("5\r2")
  expect screen.contains("Looking back at Q2")
  expect screen.contains("Alpha 750.00 1,500.00 600.00 150.00\nBeta 250.00")
  expect screen.contains("Alpha: allocated before 900.00, room 600.00")
  expect desk.press("\r").contains("· Office 3 of 4 600.00 150.00")
}

test "Enter looks back only at a closed period that's highlighted" {
  var desk = third_quarter()
  _ = desk.press(each("\t", "{down}", "{down}{down}"))
  expect not desk.press("\r").contains("Looking back")
}

test "r reopens the latest period as it stood, and u closes it again" {
  var desk = Desk.new(small())
  _ = desk.press("5cQ1\r{office_costs("1,000")}2{down}d5")
  changed = copy desk.app.ledger
  expect desk.press("r").contains("Everything entered since it was closed will be dropped.")
  expect not desk.press("n").contains("dropped") and desk.app.ledger == changed

  expect desk.press("ry").contains("Uncovered\n(open) 1,200.00 1,200.00 0.00")
  expect desk.press("2").contains("Alpha 900.00 1,500.00 900.00 0.00\nBeta 300.00")
  expect desk.press("5r").contains("There's no closed period to reopen.")
  expect desk.app.ledger.value == Ledger.new(small())

  expect desk.press("u").contains("Q1 1,200.00") and desk.app.ledger == changed
  expect desk.press("2").contains("Alpha 1,000.00 1,500.00 600.00 400.00\n\n")
}

test "only y reopens, and any other key does nothing but cancel" {
  var desk = third_quarter()
  before = copy desk.app.ledger
  _ = desk.press("r")
  screen = desk.press(each("n", "Y", "\r", " ", "r", "u", "q", "c", "1", "\t", escape, down))
  expect screen.contains("To date") and not screen.contains("dropped")
  expect desk.press("y") == screen and desk.app.ledger == before and not desk.session.has_quit()
}

test "it's the latest period that's reopened, whichever row is highlighted" {
  var desk = third_quarter()
  expect desk.press("{each(home, down, "\t")}r").contains("Reopen Q2?")
  expect desk.press("y").contains("Q1 1,200.00 1,200.00 0.00\n(open) 1,000.00 850.00 150.00")
}
