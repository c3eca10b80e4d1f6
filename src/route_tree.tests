import random
import ./blend { Span }
import ./figures { Usage, Usd }
import ./plan { Plan }
import ./test_helpers/plans { Sketch, drawn_plan }

fn total(charges: [Charge]) -> Charge {
  Charge {
    allocated: charges.sum(charge => charge.allocated),
    uncovered: charges.sum(charge => charge.uncovered),
  }
}

// What the rows add up to that are parts of this one, or that are at the top.
fn RouteTree.total_under(self, parent: Size?) -> Charge {
  var parts = List<Charge>()
  for at, row in @rows {
    if @parent(at) == parent { parts.push(row.charge()) }
  }

  total(parts)
}

// All that the rows hold. They have no `==` of their own, since they have fields for proofs.
fn RouteTree.contents(self) -> List<(Size, Kind, Size, Size, List<Span>, List<Span>)> {
  @rows.map(row => {
    stop = row.stop
    (row.depth, row.kind, stop.pool, stop.to, copy stop.allocated.spans, copy stop.uncovered.spans)
  })
}

test "a tree adds up at every stop, and its ends add up to its origins" (sketch: Sketch) {
  books = Frozen.of(Books.new(sketch.plan()))
  for project, charge in books.outcome.charges {
    var tree = RouteTree.new(books, project)
    at_first = tree.contents()
    while tree.rows.find_where(row => row.kind is :closed) is some(at) { tree.open(at) }

    expect tree.total_under(none) == charge and total(tree.origins) == charge
    for at, row in tree.rows {
      if row.kind is :open { expect tree.total_under(at) == row.charge() }
    }

    for service, origin in tree.origins {
      ends = tree.rows.filter(row => row.kind is not :open and row.stop.pool == service)
      expect total(ends.map(row => row.charge())) == origin
    }

    while tree.rows.find_where(row => row.kind is :open) is some(at) { tree.close(at) }
    expect tree.contents() == at_first
  }
}

// What a calculator gives, from the costs and uses alone. Its amounts are in thousandths of a cent.
type Calculator { uses: List<List<i128>>, costs: List<i128> }

fn Calculator.new(plan: Plan) -> Calculator {
  names = plan.services.map(service => service.name) + plan.projects.map(project => project.name)
  uses = List.filled_by(plan.services.size, at => {
    List.filled_by(names.size, party => {
      if party > at {
        i128((plan.services[at].users.get(names[party]) else 0).units)
      } else {
        i128(0)
      }
    })
  })

  Calculator { uses, costs: plan.services.map(service => i128(service.cost.units) * 1000) }
}

// How much of an amount in a pool goes to a party.
fn Calculator.part(self, amount: i128, pool: Size, party: Size) -> i128 {
  if @uses[pool][party] == 0 { 0 } else { amount * @uses[pool][party] / @uses[pool].sum() }
}

// All that reaches each party, if the services have these costs.
fn Calculator.reaching(self, costs: [i128]) -> List<i128> {
  var held = copy costs
  held.grow_to(@uses[0].size, 0)
  for pool in 0..costs.size {
    for party in pool + 1..held.size { held[party] += @part(held[pool], pool, party) }
  }

  held
}

// How much of a row's money follows the whole of its route to the project.
fn Calculator.by_route(self, tree: RouteTree, at: Size, pools: [i128]) -> i128 {
  row = tree.rows[at]
  var amount = if row.kind is :own_cost { @costs[row.stop.pool] } else { pools[row.stop.pool] }
  var next: Size? = if row.kind is :own_cost { tree.parent(at) } else { at }
  while next is some(stop) {
    amount = @part(amount, tree.rows[stop].stop.pool, tree.rows[stop].stop.to)
    next = tree.parent(stop)
  }

  amount
}

// The cap divides `exact` as it does the project's whole charge.
fn expect_near(shown: Charge, exact: i128, whole: Charge, cents: Int) {
  allocated = exact * whole.allocated.units / whole.share().units
  expect (i128(shown.allocated.units) * 1000 - allocated).abs() <= cents * 1000
  expect (i128(shown.uncovered.units) * 1000 - (exact - allocated)).abs() <= cents * 1000
}

// Each service's step rounds a share to the cent, and a trace rounds each service's cost again.
// This is enough for the plans that are drawn here, but not for every plan, as the last test shows.
const cents_per_service = 2

// Opens up to 16 stops in each project's trace, which is all of them if there are 5 services.
fn expect_near_calculator(plan: Plan, edit rng: random.Rng) {
  services = plan.services.size
  if services == 0 { return }

  cents = cents_per_service * services
  books = Frozen.of(Books.new(plan))
  calculator = Calculator.new(plan)
  pools = calculator.reaching(calculator.costs)
  by_origin = List.filled_by(services, origin => {
    calculator.reaching(List.filled_by(services, at => if at == origin {
      calculator.costs[at]
    } else {
      i128(0)
    }))
  })

  for project, charge in books.outcome.charges {
    if charge.share() == 0 { continue }
    var tree = RouteTree.new(books, project)
    for _ in 0..16 {
      closed = List.filled_by(tree.rows.size, at => at).filter(at => tree.rows[at].kind is :closed)
      tree.open(rng.choice(closed) else break)
    }

    for at, row in tree.rows {
      expect_near(row.charge(), calculator.by_route(tree, at, pools), charge, cents)
    }

    for origin, begun in tree.origins {
      expect_near(begun, by_origin[origin][services + project], charge, cents)
    }
  }
}

test "every figure in a trace is within two cents for each service of the exact one" (
  sketch: Sketch,
) {
  var rng = random.new(0)
  expect_near_calculator(sketch.plan(), edit rng)
}

test "a trace stays that near on long routes through many services" (seed: u64) {
  var rng = random.new(seed)
  services = 6 + rng.below(19)
  expect_near_calculator(drawn_plan(edit rng, services, 3, 999_999_999_999.99), edit rng)
}

// Equal amounts all round the same way, and the large one takes up the difference.
test "a trace stays that near when many equal costs are blended with a large one" {
  var plan = Plan.new(), rng = random.new(0)
  for at in 0..40 {
    plan.add_service("service {at}", if at < 39 { 1000 } else { 10_000_000 }, "")
  }

  plan.add_project("Stars", :amount(each(1_234_567.89, 2_460_000, 4_000_000)))
  plan.add_project("Genes", none)
  for service in 0..40 {
    for party in service + 1..42 { plan.set_use(service, party, 1) }
  }

  expect_near_calculator(plan, edit rng)
}

// NOTES.md gives these figures to the owner. Many equal costs each take many small routes and one
// large one. The cap's part of each is rounded up on every small route, and the large one makes up
// for all of them.
test "a contrived plan's trace is further from the calculator, and still adds up" {
  (services, cents) = each((10, 7), (40, 162), (100, 1080))
  hub = services / 2 - 1
  var plan = Plan.new()
  for at in 0..services {
    plan.add_service("service {at}", if at < hub { 10_000 } else { 0 }, "")
  }

  plan.add_project("Stars", :amount(Usd.units(505_500 * hub)))
  for at in 0..hub { plan.set_use(at, hub, 1) }
  for at in hub + 1..services {
    plan.set_use(hub, at, Usage(if at < services - 1 { 1 } else { 10_000 - hub }))
    plan.set_use(at, services, 1)
  }

  books = Frozen.of(Books.new(plan))
  tree = RouteTree.new(books, 0)
  large = tree.rows[0].charge()
  expect large.share() == books.outcome.steps[services - 1].shares[services]
  expect large.share().units * 5055 / 10_000 - large.allocated.units == cents
  expect tree.total_under(none) == books.outcome.charges[0]
}
