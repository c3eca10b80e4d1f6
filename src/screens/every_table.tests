// These tests read every table of drawn plans off a screen of 80 by 24, by row and by column.
import random
import ../books { Books }
import ../test_helpers/desks { Desk, clear, down, home, right }
import ../figures { Usd }
import ../ledger { Ledger }
import ../plan { Plan }
import ../test_helpers/plans { any_plan, drawn_plan }
import ../route_tree { RouteTree }
import ../stepdown { Charge, Outcome, step_down }

// README.md says that the screen is large enough for any plan whose costs add up to this.
const limit: figures.Amount = 999_999_999.99

// The figures of a plan are in the tens or in the hundreds of millions, or anywhere between.
fn plan_that_fits(edit rng: random.Rng) -> Plan {
  largest =
    Usd.units(limit.units / 10.pow(rng.weighted([4.0, 2.0, 2.0, 1.0, 0.0, 0.0, 0.0, 1.0]) else 0))
  any_plan(edit rng, 10, 20, largest)
}

// This doesn't use the program's own way of writing an amount.
fn money(amount: Usd) -> Text {
  "{(amount.units / 100).with_commas()}.{(amount.units % 100).zero_pad(2)}"
}

fn count(units: Int) -> Text {
  places = (10_000 + units % 10_000).zero_pad(5).trim_chars("0")[1..]
  "{(units / 10_000).with_commas()}{if places.is_empty() { "" } else { "." }}{places}"
}

// Words start where their column's title does, and figures end where it does. Only `long_words` may
// be cut short.
type Column = words(Text) | long_words(Text) | figures(Text)

fn Column.title(self) -> Str {
  match self {
    :words(title) | :long_words(title) | :figures(title) => title
  }
}

fn Column.shows(self, line: Str, title_at: Size, cell: Str) -> Bool {
  edge = if self is :figures(title) { title_at + title.size } else { title_at }
  (before, after) = (text_of(line.char_list()[..edge]), text_of(line.char_list()[edge..]))
  match self {
    :figures(_) => before.ends_with(" {cell}") and after.starts_with(" ")
    :words(_) => after.starts_with("{cell} ")
    :long_words(_) => after.starts_with("{cell} ")
      or (after.cut_text("…") is (start, some(_)) and cell.starts_with(start))
  }
}

fn text_of(chars: [Char]) -> Text { chars.map(char => "{char}").join("") }

type Table { columns: List<Column>, rows: List<List<Text>> = [] }

// Which of the rows the screen shows. They have to be in order, with each cell under its title.
fn Table.shown_on(self, screen: Str) -> (Size, Size) {
  lines = screen.replace("│", " ").replace("┃", " ").lines().map(line => copy line)
  heading = @columns.map(column => column.title()).join(" ")
  top = lines.find_where(line => line.words().list().join(" ") == heading)
    else panic("there's no table of {heading} in\n{screen}")

  var titles = List<Size>(), done = 0
  for column in @columns {
    titles.push(
      done + (lines[top][done..].find_bytes(column.title()) else panic("it has them all"))
    )
    done = titles[titles.size - 1] + column.title().size
  }

  below = lines[top + 1..]
  size = below.find_where(
    line => line.is_blank() or line.starts_with("╰") or line.contains(": allocated before ")
  ) else below.size
  for first in 0..=@rows.size - size {
    are_same = every at, line in below[..size] {
      every which, column in @columns {
        column.shows(line, titles[which], @rows[first + at][which])
      }
    }

    if size > 0 and are_same { return (first, first + size) }
  }

  panic("these aren't the rows of {heading}: {@rows}\n{screen}")
}

// Scrolls from the top of the table that has the focus to its end, and then goes back to the top.
fn Desk.expect_table(edit self, table: Table) {
  var seen = 0
  while seen < table.rows.size {
    (first, end) = table.shown_on(@draw_after(home + down.repeat(seen)))
    expect first <= seen < end
    seen = end
  }

  _ = @press(home)
}

fn Desk.expect_totals(edit self, plan: Plan) {
  whole = total(step_down(plan))
  costs = money(plan.services.sum(service => Usd(service.cost)))
  expect @press("").contains(
    "\nCosts {costs} = allocated {money(whole.allocated)} + uncovered {money(whole.uncovered)}\n"
  )
}

fn stranded(outcome: Outcome) -> Charge {
  Charge { allocated: 0, uncovered: outcome.steps.sum(step => step.stranded) }
}

fn total(outcome: Outcome) -> Charge {
  charges = outcome.charges + [stranded(outcome)]
  Charge {
    allocated: charges.sum(charge => charge.allocated),
    uncovered: charges.sum(charge => charge.uncovered),
  }
}

fn received_by(outcome: Outcome, party: Size) -> Usd {
  outcome.steps.sum(step => step.shares[party])
}

test "the Services screen has each pool's figures" (seed: u64) {
  var rng = random.new(seed)
  plan = plan_that_fits(edit rng)
  outcome = step_down(plan)
  var table = Table {
    columns: [
      :figures("Step"),
      :words("Service"),
      :words("Split by"),
      :figures("Own cost"),
      :figures("Received"),
      :figures("Passed on"),
    ],
  }

  for at, service in plan.services {
    step = outcome.steps[at]
    passed_on = if step.stranded > 0 { "no users" } else { money(step.shares.sum()) }
    table.rows.push([
      "{at + 1}",
      service.name,
      service.measure,
      money(service.cost),
      money(received_by(outcome, at)),
      passed_on,
    ])
  }

  var desk = Desk.new(plan)
  desk.expect_table(table)
  desk.expect_totals(plan)
}

test "the Projects screen has each charge, and the pools that nobody uses" (seed: u64) {
  var rng = random.new(seed)
  plan = plan_that_fits(edit rng)
  outcome = step_down(plan)
  var table = Table {
    columns: [
      :words("Project"),
      :figures("Share"),
      :figures("Cap"),
      :figures("Allocated"),
      :figures("Uncovered"),
    ],
  }

  for at, project in plan.projects {
    charge = outcome.charges[at]
    share = received_by(outcome, plan.services.size + at)
    cap = project.cap.map(known => money(known.limit())) else "none"
    table.rows.push([
      project.name,
      money(share),
      cap,
      money(charge.allocated),
      money(charge.uncovered),
    ])
  }

  var desk = Desk.new(plan)
  screen = desk.press("2").replace("\n", " ")
  desk.expect_table(table)
  desk.expect_totals(plan)

  var pools = List<Text>()
  for at, step in outcome.steps {
    if step.stranded > 0 {
      pools.push("{plan.services[at].name} {money(step.stranded)}")
    }
  }

  // There's room for six of them.
  expect screen.contains("no users left: {pools.first_items(6).join("; ")}") == not pools.is_empty()

  // An export has the same rows, and those pools' sum.
  var rows = table.rows.map(row => [row[0], row[3], row[4]])
  if not pools.is_empty() {
    rows.push(["(no users)", "0.00", money(stranded(outcome).uncovered)])
  }

  expect desk.exported().cut('\n').1
    == rows.map(row => "(open),{row.map(cell => cell.replace(",", "")).join(",")}\n").join("")
}

test "each step has every party's use, part and share" (seed: u64) {
  var rng = random.new(seed)
  plan = plan_that_fits(edit rng)
  outcome = step_down(plan)
  at = rng.below(plan.services.size)
  service = plan.services[at]
  names = plan.names()
  uses = names.map(name => (service.users.get(name) else 0).units)
  whole = uses[at + 1..].sum()

  var table = Table {
    columns: [:words("Used by"), :figures("Use"), :figures("Part"), :figures("Receives")],
  }

  for row in 0..names.size {
    party = (plan.services.size + row) % names.size
    if party == at { continue }
    part = if party < at or uses[party] == 0 {
      "-"
    } else {
      "{(F64(100 * uses[party]) / F64(whole)).to_fixed(1)}%"
    }

    table.rows.push([
      names[party],
      count(uses[party]),
      part,
      money(outcome.steps[at].shares[party]),
    ])
  }

  var desk = Desk.new(plan)
  screen = desk.press("3" + right.repeat(at))
  received = received_by(outcome, at)
  expect screen.contains("Step {at + 1} of {plan.services.size}: {service.name} ")
  expect screen.contains(
    "\nOwn cost {money(service.cost)} + received {money(received)} = pool {money(service.cost + received)}\n"
  )
  desk.expect_table(table)
  desk.expect_totals(plan)
}

test "a trace has each stop's figures, and where they began" (seed: u64) {
  var rng = random.new(seed)
  plan = plan_that_fits(edit rng)
  project = rng.below(plan.projects.size)
  charge = step_down(plan).charges[project]
  var desk = Desk.new(plan), tree = RouteTree.new(Frozen.of(Books.new(plan)), project)
  screen = desk.press("2{down.repeat(project)}\r")
  expect screen.contains("\n{plan.projects[project].name} (")
  expect screen.contains(
    "\nShare {money(charge.allocated + charge.uncovered)} = allocated {money(charge.allocated)} + uncovered {money(charge.uncovered)}\n"
  )
  if tree.rows.is_empty() { return }

  for _ in 0..6 {
    at = rng.below(tree.rows.size)
    if tree.rows[at].kind is :closed {
      tree.open(at)
    } else if tree.rows[at].kind is :open {
      tree.close(at)
    }

    _ = desk.press("{home}{down.repeat(at)}\r")
  }

  var stops = Table {
    columns: [
      :words("From"),
      :long_words("For using"),
      :figures("Allocated"),
      :figures("Uncovered"),
    ],
  }

  for row in tree.rows {
    (name, basis) = stop_words(plan, row)
    stops.rows.push([name, basis, money(row.charge().allocated), money(row.charge().uncovered)])
  }

  var origins = Table {
    columns: [:words("Own cost of"), :figures("Allocated"), :figures("Uncovered")],
  }

  for at, origin in tree.origins {
    origins.rows.push([plan.services[at].name, money(origin.allocated), money(origin.uncovered)])
  }

  desk.expect_table(stops)
  _ = desk.press("\t")
  desk.expect_table(origins)
  desk.expect_totals(plan)
}

test "a stop has its name at any depth, and its reason if the terminal is wide" (seed: u64) {
  var rng = random.new(seed)
  services = rng.between(2, 24)
  plan = drawn_plan(edit rng, services, 1, limit)
  is_wide = rng.below(2) == 0
  var desk = Desk.new(plan)
  if is_wide { desk.session.resize((120, 24)) }

  // Each stop's first source is its latest, so this takes a long route.
  var shown = desk.row_after("2\r")
  while desk.app.tracing is some(tracing) and tracing.tree.rows.get(tracing.row) is some(row) {
    (name, basis) = stop_words(plan, row)
    words = if is_wide and not basis.is_empty() { "{name.trim()} {basis}" } else { name.trim() }
    expect shown.contains("{words} ")
    if row.kind is :source { break }
    shown = desk.row_after(if row.kind is :own_cost { down } else { right })
  }
}

test "the widest amounts leave room for names of eleven letters deep in a trace" {
  var plan = Plan.new()
  for at in 10..17 {
    plan.add_service("Accounts {at}", if at < 12 { 400_000_000 } else { 0 }, "")
  }

  plan.add_project("Stars", :amount(400_000_000))
  for at in 0..7 { plan.set_use(at, at + 1, 1) }

  var desk = Desk.new(plan)
  expect desk.press("2\r" + right.repeat(11)).contains("""
    ▾ Accounts 12 1 of 1 400,000,000.00 400,000,000.00
    +1 ▾ Accounts 11 1 of 1 400,000,000.00 400,000,000.00
    +2 · its own cost 200,000,000.00 200,000,000.00
    +2 · Accounts 10 1 of 1 200,000,000.00 200,000,000.00
    """)
}

fn stop_words(plan: Plan, row: route_tree.Row) -> (Text, Text) {
  indent = if row.depth < 5 { "  ".repeat(row.depth) } else { "+{row.depth - 4} ".pad_start(8) }
  if row.kind is :own_cost { return ("{indent}· its own cost", "") }

  service = plan.services[row.stop.pool]
  uses = plan.names().map(name => (service.users.get(name) else 0).units)
  marker = match row.kind {
    :open => "▾"
    :closed => "▸"
    else => "·"
  }

  basis = "{count(uses[row.stop.to])} of {count(uses[row.stop.pool + 1..].sum())} {service.measure}"
  ("{indent}{marker} {service.name}", basis)
}

fn orders_table(kept: [Plan]) -> Table {
  var table = Table {
    columns: [:figures("#"), :long_words("Order"), :figures("Allocated"), :figures("Uncovered")],
  }

  for at, plan in kept {
    whole = total(step_down(plan))
    table.rows.push([
      "{at + 1}",
      plan.order().join(" → "),
      money(whole.allocated),
      money(whole.uncovered),
    ])
  }

  table
}

// Each project's charge in the two orders, and then the pools with no users and the totals.
fn side_by_side(plan: Plan, kept: Plan) -> List<(Text, Charge, Charge)> {
  (now, then) = (step_down(plan), step_down(kept))
  var rows = List.filled_by(
    plan.projects.size,
    at => (copy plan.projects[at].name, now.charges[at], then.charges[at]),
  )
  if stranded(now).uncovered + stranded(then).uncovered > 0 {
    rows.push(("(no users)", stranded(now), stranded(then)))
  }

  rows + [("(total)", total(now), total(then))]
}

fn outcome_table(plan: Plan) -> Table {
  Table {
    columns: [:words("Project"), :figures("Allocated"), :figures("Uncovered")],
    rows: side_by_side(plan, plan)
      .map(((name, now, _)) => [copy name, money(now.allocated), money(now.uncovered)]),
  }
}

fn comparison_table(plan: Plan, kept: Plan) -> Table {
  var table = Table {
    columns: [
      :words("Project"),
      :figures("Allocated"),
      :figures("in kept"),
      :figures("change"),
      :figures("Uncovered"),
      :figures("in kept"),
    ],
  }

  for (name, now, then) in side_by_side(plan, kept) {
    change = now.allocated - then.allocated
    shown = if change == 0 {
      "same"
    } else {
      "{if change > 0 { "+" } else { "-" }}{money(change.abs())}"
    }

    table.rows.push([
      name,
      money(now.allocated),
      money(then.allocated),
      shown,
      money(now.uncovered),
      money(then.uncovered),
    ])
  }

  table
}

// Amounts in the millions may leave no room for the kept order's allocated amount.
fn Desk.expect_comparison(edit self, plan: Plan, kept: Plan) {
  var table = comparison_table(plan, kept)
  if plan.services.sum(service => Usd(service.cost)) >= 1_000_000
      and @press("").contains("Allocated change") {
    table.columns.remove(2)
    for edit row in table.rows { row.remove(2) }
  }

  @expect_table(table)
}

test "orders are compared on the Services and Compare screens" (seed: u64) {
  var rng = random.new(seed)
  var plan = plan_that_fits(edit rng), kept = List<Plan>()
  var desk = Desk.new(plan)
  _ = desk.press("\t")
  desk.expect_table(outcome_table(plan))

  _ = desk.press("\t")
  for _ in 0..3 {
    if not kept.any(each => each.order() == plan.order()) { kept.push(plan) }
    at = rng.below(plan.services.size)
    moves = rng.below(plan.services.size - at)
    _ = desk.press("k{home}{down.repeat(at)}{"]".repeat(moves)}")
    for from in at..at + moves { plan.swap_services(from, from + 1) }
  }

  chosen = rng.below(kept.size)
  _ = desk.press("4")
  desk.expect_table(orders_table(kept))
  expect desk.press("{down.repeat(chosen)}\t").contains("beside kept order {chosen + 1} ")
  desk.expect_comparison(plan, kept[chosen])
  desk.expect_totals(plan)

  _ = desk.press("1\t")
  desk.expect_comparison(plan, kept[chosen])

  _ = desk.press("4\r")
  expect desk.app.books.plan.services == kept[chosen].services
  desk.expect_totals(kept[chosen])
}

test "the order of many services doesn't crowd out the comparison" {
  var rng = random.new(0)
  plan = drawn_plan(edit rng, 100, 2, 1000)
  var desk = Desk.new(plan)
  _ = desk.press("k4")
  desk.expect_table(orders_table([plan]))
  _ = desk.press("\t")
  desk.expect_comparison(plan, plan)
}

// In the kept order Legal's pool has no users, and in the other it all goes to Payroll. So every
// column has an amount in the hundreds of millions.
test "the widest amounts leave room for names of eleven letters" {
  var kept = Plan.new()
  kept.add_service("Payroll", 400_000_000, "staff hours")
  kept.add_service("Legal costs", limit - 400_000_000, "")
  kept.add_project("Star charts", :amount(700_000_000))
  kept.set_use(0, 2, 1)
  kept.set_use(1, 0, 1)
  var plan = copy kept
  plan.swap_services(0, 1)

  var desk = Desk.new(kept)
  expect desk.press("k]\t")
    .contains("Star charts 700,000,000.00 +300,000,000.00 299,999,999.99 0.00")
  desk.expect_comparison(plan, kept)
  expect desk.press("")
    .contains("1 Legal costs 599,999,999.99 0.00 599,999,999.99\n2 Payroll staff hours")
  expect desk.press("2")
    .contains("Star charts 999,999,999.99 700,000,000.00 700,000,000.00 299,999,999.99")

  // A wider terminal has room for every column.
  desk.session.resize((100, 24))
  _ = desk.press("4\t")
  desk.expect_table(comparison_table(plan, kept))
}

test "the Periods screen has each period's figures and each project's, to date" (seed: u64) {
  var rng = random.new(seed)
  periods = rng.between(1, 10)
  var plan = drawn_plan(edit rng, 3, rng.between(1, 20), Usd.units(limit.units / periods))
  if plan.services.all(service => service.cost == 0) { return }

  var ledger = Ledger.new(plan)
  for at in 1..periods {
    ledger.close("Quarter {at}")
    var next = ledger.open.plan
    for row, service in plan.services { next.change_service(row, service.name, service.cost, "") }
    ledger.enter(next)
  }

  outcomes = ledger.closed.map(period => period.books.outcome) + [ledger.open.outcome]
  costs = plan.services.sum(service => Usd(service.cost))
  var by_period = Table {
    columns: [:words("Period"), :figures("Costs"), :figures("Allocated"), :figures("Uncovered")],
  }

  for at, outcome in outcomes {
    name = if at + 1 < periods { "Quarter {at + 1}" } else { "(open)" }
    by_period.rows.push([name, money(costs)] + sums([total(outcome)]))
  }

  whole = sums(outcomes.map(outcome => total(outcome)))
  by_period.rows.push(["(total)", money(costs * periods)] + whole)

  var by_project = Table {
    columns: [:words("Project"), :figures("Allocated"), :figures("Uncovered")],
  }

  for at, project in plan.projects {
    by_project.rows.push([copy project.name] + sums(outcomes.map(outcome => outcome.charges[at])))
  }

  if stranded(outcomes[0]).uncovered > 0 {
    by_project.rows.push(["(no users)"] + sums(outcomes.map(outcome => stranded(outcome))))
  }

  by_project.rows.push(["(total)"] + whole)

  var desk = Desk.of(ledger)
  expect desk.press("5")
    .contains("\nTo date {money(costs * periods)} = allocated {whole[0]} + uncovered {whole[1]}\n")
  desk.expect_table(by_period)
  _ = desk.press("\t")
  desk.expect_table(by_project)
}

fn sums(charges: [Charge]) -> List<Text> {
  [money(charges.sum(charge => charge.allocated)), money(charges.sum(charge => charge.uncovered))]
}

test "the widest amounts leave room for a grant's room, and for the totals to date" {
  var plan = Plan.new()
  plan.add_service("Payroll", 400_000_000, "")
  plan.add_project("Star charts", :rate(figures.Rate { percent: 55.55, base: limit }))
  plan.set_use(0, 1, 1)

  var desk = Desk.new(plan)
  expect desk.press("5cSpring 2027\r1e\t{clear}599,999,999.99\r2")
    .contains("Star charts: allocated before 400,000,000.00, room 155,499,999.99")
  expect desk.press("\r")
    .contains("Star charts (cap 55.55% of 999,999,999.99, room 155,499,999.99)")
  screen = desk.press("5")
  expect screen.contains(
    "To date 999,999,999.99 = allocated 555,499,999.99 + uncovered 444,500,000.00"
  )
  expect screen.contains("Spring 2027 400,000,000.00 400,000,000.00 0.00")
  expect desk.press("2d5").contains("Star charts (ended) 400,000,000.00 0.00")
}
