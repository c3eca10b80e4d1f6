// Plan's claims say what each edit does. These tests check that the keys and forms make the edit
// that was asked for, to the row that was selected.
import random
import ./app { App }
import ./file_format
import ./test_helpers/desks { Desk, clear, click, down, escape, left, right, up }
import ./test_helpers/plans { Sketch, any_plan, office }
import ./stepdown { step_down }

// Any plan, with a kept order that its first and last pools have changed places since.
fn reordered_plan(edit rng: random.Rng) -> Plan {
  var plan = any_plan(edit rng, 8, 8, 999_999_999_999.99)
  _ = plan.keep_order()
  plan.swap_services(0, plan.services.size - 1)
  plan
}

test "a form that's entered as it was opened changes nothing" (sketch: Sketch) {
  plan = sketch.plan()
  ledger = Ledger.new(plan)
  for at in 0..plan.projects.size {
    expect Form.for_project(plan, at).applied_to(ledger) == ledger
  }

  for at in 0..plan.services.size {
    expect Form.for_service(plan, at).applied_to(ledger) == ledger
    for party in 0..plan.names().size {
      if party != at {
        expect Form.for_use(plan, at, party).applied_to(ledger) == ledger
      }
    }
  }
}

test "a change of name is made to the selected row, and moves no money in any order" (seed: u64) {
  var rng = random.new(seed)
  plan = reordered_plan(edit rng)
  service = rng.below(plan.services.size)
  project = rng.below(plan.projects.size)
  var desk = Desk.new(plan)
  _ = desk.press("{down.repeat(service)}e{clear}Wages\r2{down.repeat(project)}e{clear}Cells\r")

  var names = plan.names()
  names[service] = "Wages"
  names[plan.services.size + project] = "Cells"
  books = desk.app.books
  expect books.plan.names() == names and books.outcome == step_down(plan)
  expect books.kept_outcomes == [step_down(plan.in_kept_order(0))]
}

test "d deletes the selected row, and nothing else" (seed: u64) {
  var rng = random.new(seed)
  var plan = reordered_plan(edit rng)
  service = rng.below(plan.services.size)
  project = rng.below(plan.projects.size)
  var desk = Desk.new(plan)
  _ = desk.press("k{down.repeat(service)}d2{down.repeat(project)}d")

  _ = plan.keep_order()
  plan.remove_service(service)
  plan.remove_project(project)
  expect desk.app.books.plan == plan

  plan.remove_kept_order(plan.kept_orders.size - 1)
  _ = desk.press("4d")
  expect desk.app.books.plan == plan
}

test "a use is entered for the selected row and step, and a blank one is none" (seed: u64) {
  var rng = random.new(seed)
  var plan = reordered_plan(edit rng)
  service = rng.below(plan.services.size)
  users = (plan.projects.map(project => project.name) + plan.order()).filter(
    name => name != plan.services[service].name
  )
  row = rng.below(users.size)
  is_blank = rng.below(2) == 0

  var desk = Desk.new(plan)
  screen = desk.press("3{right.repeat(service)}{down.repeat(row)}\r")
  expect screen.contains("How much {users[row]} uses {plan.services[service].name} ")
  _ = desk.press("{clear}{if is_blank { "" } else { "2.5" }}\r")

  party = plan.names().find(users[row]) else panic("it's a party")
  plan.set_use(service, party, if is_blank { 0 } else { 2.5 })
  expect desk.app.books.plan == plan
}

test "whatever name and measure a form accepts are read back from the file" (
  name: Text,
  measure: Text,
) {
  var plan = office()
  _ = plan.keep_order()
  var form = Form.for_service(plan, 1)
  form.prompt.fields[0].typed = name
  form.prompt.fields[2].typed = measure
  changed = form.applied_to(Ledger.new(plan)) catch _ { return }
  expect file_format.decode(file_format.encode(changed)) == changed
}

test "d deletes nothing while the highlighted row is a project in the outcome" {
  var desk = Desk.new(office())
  _ = desk.press(each("k", "k4"))
  plan = copy desk.app.books.plan
  _ = desk.press("\t{down}d")
  expect desk.app.books.plan == plan
}

// How the row begins that a key has deleted, moved, opened or put to use, going by what changed.
fn row_acted_on(before: App, after: App) -> Text? {
  (was, now) = (before.books.plan, after.books.plan)
  cursor = before.cursor
  subject = after.form?.subject
  if subject is some(:use(_, party)) { return "{was.names()[party]} " }
  if before.tracing is some(earlier) and after.tracing is some(later) {
    depth = earlier.tree.rows.get(earlier.row)?.depth else 0
    level = if depth > 4 { "+{depth - 4} " } else { "" }
    if earlier.tree.rows.size < later.tree.rows.size { return "{level}▸ " }
    if earlier.tree.rows.size > later.tree.rows.size { return "{level}▾ " }
  }

  if subject is some(:project(_)) or now.projects != was.projects {
    return "{was.projects[cursor.project].name} "
  }

  if subject is none and now == was { return none }
  if cursor.screen is :compare { return "{cursor.kept_order + 1} " }
  "{cursor.service + 1} {was.services[cursor.service].name} "
}

test "wherever Tab and the mouse have been, a key only acts on the highlighted row" (seed: u64) {
  var rng = random.new(seed)
  var desk = Desk.new(reordered_plan(edit rng))
  desk.session.resize((120, 24))  // These plans' amounts need the room.
  _ = desk.press(["1", "2", "2\r", "3", "4"][rng.below(5)])
  for _ in 0..12 {
    moves: List<Text> = ["", "\t", up, down, click(rng.below(120), rng.below(24))]
    row = desk.row_after(moves[rng.below(moves.size)])
    before = copy desk.app
    _ = desk.press(["d", "e", "[", "]", "\r", left, right][rng.below(7)])
    if row_acted_on(before, desk.app) is some(start) { expect row.starts_with(start) }
    if desk.app.form is not none { _ = desk.press(escape) }
  }
}
