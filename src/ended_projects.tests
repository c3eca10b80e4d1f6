// What becomes of a project that's deleted, when its name is used again.
import ./file_format
import ./test_helpers/desks { Desk, clear, down, escape, home }
import ./test_helpers/plans { small }

fn restarted(desk: Desk) -> Desk {
  Desk.of(file_format.decode(file_format.encode(desk.app.ledger.value)))
}

// The small plan is closed as Q1, and Alpha has been deleted since.
fn without_alpha() -> Desk {
  var desk = Desk.new(small())
  _ = desk.press("5cQ1\r2d")
  desk
}

test "a grant that's deleted and added again comes back with its history" {
  var desk = restarted(without_alpha())
  expect desk.press("2aALPHA\t800\r").contains("The cap can't be below the 900.00 that")

  screen = desk.press("{clear}1,500\r")
  expect screen.contains("Beta 0.00 none 0.00 0.00\nALPHA 0.00 1,500.00 0.00 0.00")
  expect screen.contains("ALPHA: allocated before 900.00, room 600.00")
  expect screen.contains("ALPHA had ended, and is back with its history.")
  expect desk.press("3").contains("ALPHA project 0 ")
  expect desk.press("{down}\r3\r1e\t{clear}1,200\r2")
    .contains("ALPHA 900.00 1,500.00 600.00 300.00")

  if each(false, true) { desk = restarted(desk) }
  expect desk.press("5").contains("Uncovered\nALPHA 1,500.00 300.00\nBeta 600.00 0.00\n(total)")
  _ = desk.press("{home}\r")
  expect desk.exported().lines()[1] == "Q1,Alpha,900.00,0.00"
}

test "no project is renamed to an ended one's name, and a new name is a new grant" {
  var desk = without_alpha()
  expect desk.press("e{clear}alpha\r").contains("Alpha is an ended project's name.")
  _ = desk.press(escape)

  screen = desk.press("aAlpha 2028\t1,500\r")
  expect screen.contains("Alpha 2028: allocated before 0.00, room 1,500.00")
  expect not screen.contains("is back")
  expect desk.press("5").contains("Alpha (ended) 900.00 0.00\nBeta 300.00")
  expect not desk.press("2aAlpha\r5").contains("ended")
  expect desk.press("u5").contains("Alpha (ended) 900.00 0.00")
}

test "a grant that reached its cap has no room when it comes back, periods later" {
  var desk = Desk.new(small())
  costs = "1e\t{clear}1,200\r"
  _ = desk.press("5cQ1\r{costs}5cQ2\r2d{costs}5cQ3\r{costs}")
  expect desk.press("2aAlpha\t1,500\r3{down}\r3\r2").contains("Alpha 900.00 1,500.00 0.00 900.00")
}

test "a grant comes back under its last name, however often it's deleted" {
  var desk = Desk.new(small())
  _ = desk.press("5cQ1\r2e{clear}Gamma\rd")
  for _ in 0..3 {
    desk = restarted(desk)
    expect desk.press("2agamma\r").contains("gamma: allocated before 900.00, no cap")
    desk = restarted(desk)
    expect desk.press("2{down}d5").contains("gamma (ended) 900.00 0.00\nBeta 300.00 0.00\n(total)")
  }
}

test "a grant whose share was all uncovered comes back, and one that isn't listed doesn't" {
  var desk = Desk.new(small())
  _ = desk.press("2e\t{clear}0\raIdle\r5cQ1\r2{home}ddd")
  expect not desk.press("aIdle\r").contains("is back")
  expect desk.press("aAlpha\t0\r").contains("is back")
  expect desk.press("5").contains("Alpha 0.00 900.00\nBeta (ended) 300.00 0.00\nIdle 0.00 0.00")
}

test "a service can take an ended project's name, and keeps it from coming back until it's gone" {
  var desk = without_alpha()
  expect desk.press("1aalpha\t0\r").contains("2 alpha")
  expect desk.press("2aAlpha\r").contains("The name alpha is already in use.")
  _ = desk.press(escape)
  expect desk.press("1d2aAlpha\t1,500\r").contains("Alpha: allocated before 900.00, room 600.00")
}

test "reopening ends a grant that had come back since, and u brings it back again" {
  var desk = without_alpha()
  room = "Alpha: allocated before 900.00, room 100.00"
  expect desk.press("1e\t{clear}400\r5cQ2\r2aAlpha\t10% of 10,000\r").contains(room)
  expect desk.press("5ry").contains("Alpha (ended) 900.00 0.00\nBeta 700.00 0.00")
  expect desk.press("u2").contains(room)
}

// Earlier versions let Beta be renamed to the ended Alpha's name.
fn with_two_alphas() -> Desk {
  var desk = without_alpha()
  _ = desk.press("e{clear}Namesake\r1e\t{clear}1,000\r")
  Desk.of(
    file_format.decode(file_format.encode(desk.app.ledger.value).replace("Namesake", "Alpha"))
  )
}

test "a project that already has an ended one's name stays apart from it, and can be changed" {
  var desk = with_two_alphas()
  expect desk.press("5").contains("Alpha (ended) 900.00 0.00\nAlpha 1,300.00 0.00")
  expect desk.press("2aAlpha\r").contains("The name Alpha is already in use.")
  _ = desk.press(escape)
  expect desk.press("e{clear}ALPHA\t500\r").contains("ALPHA: allocated before 300.00, room 200.00")
  expect desk.press("5").contains("Alpha (ended) 900.00 0.00\nALPHA 500.00 800.00")
}

test "of two ended projects with one name, the last listed comes back" {
  var desk = with_two_alphas()
  _ = desk.press(each("2d", "2d5cQ2\r2"))
  expect desk.press("aalpha\r").contains("alpha: allocated before 300.00, no cap")
  expect restarted(desk).press("5").contains("Alpha (ended) 900.00 0.00\nalpha 300.00 0.00")
}
