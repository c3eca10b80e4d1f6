import ./test_helpers/plans { Sketch, office }

test "the office's pools step down as they do by hand" {
  outcome = step_down(office())
  expect outcome.steps.map(step => step.pool) == [1000, 600, 500]
  expect outcome.steps[0].shares == [0, 100, 100, 500, 300]

  // Payroll's 20 hours don't count, as its pool is already empty.
  expect outcome.steps[1].shares == [0, 0, 200, 400, 0]
  expect outcome.steps[2].shares == [0, 0, 0, 250, 250]
  expect outcome.charges[0] == Charge { allocated: 900, uncovered: 250 }
  expect outcome.charges[1] == Charge { allocated: 550, uncovered: 0 }
}

test "a cap of nothing leaves the whole share uncovered, and other projects as they were" {
  var plan = office()
  plan.change_project(0, "Stars", :amount(0))
  expect step_down(plan).charges
    == [Charge { allocated: 0, uncovered: 1150 }, Charge { allocated: 550, uncovered: 0 }]
}

test "a pool that only emptied pools use is uncovered" {
  var plan = office()
  plan.set_use(1, each(2, 3), 0)
  expect step_down(plan).steps[1].stranded == 0
  for party in 2..=3 { plan.set_use(1, party, 0) }
  outcome = step_down(plan)
  expect outcome.steps[1].stranded == 600
  expect outcome.allocated() == 1100 and outcome.uncovered() == 600
}

test "in a tie, the odd cent goes to whoever is listed first" {
  var plan = office()
  plan.change_service(2, "Books", 200.01, "entries")
  expect step_down(plan).steps[2].shares == [0, 0, 0, 250.01, 250]
}

test "in a tie with a project, the odd cent goes to a service that's left" {
  var plan = Plan.new()
  plan.add_service("Office", 100, "")
  plan.add_service("Post", 0, "")
  plan.add_project("Alpha", none)
  plan.add_project("Beta", none)
  for party in 1..=3 { plan.set_use(0, party, 1) }
  plan.set_use(1, 3, 1)
  expect step_down(plan).steps[1].pool == 33.34
  expect step_down(plan).charges.map(charge => charge.allocated) == [33.33, 66.67]

  plan.swap_services(0, 1)
  expect step_down(plan).charges.map(charge => charge.allocated) == [50, 50]
}

test "an empty plan has nothing to charge" {
  expect step_down(Plan.new()) == Outcome { steps: [], charges: [] }
}

// A slow version, in cents and by name. Returns what each party is left holding.
fn model(plan: Plan) -> Map<Text, i128> {
  var held = Map<Text, i128>()
  for service in plan.services { held[service.name] = service.cost.units }
  for project in plan.projects { held[project.name] = 0 }

  var left = held.keys()
  for service in plan.services {
    left.retain(name => name != service.name)
    uses = left.map(name => i128((service.users.get(name) else 0).units))
    whole = uses.sum()
    if whole == 0 { continue }

    pool = held[service.name]
    var lost = uses.map(use => pool * use % whole)
    for at, name in left {
      held[name] += pool * uses[at] / whole
      held[service.name] -= pool * uses[at] / whole
    }

    while held[service.name] > 0 {
      most = lost.find_where(loss => lost.all(other => other <= loss)) else panic("there's a user")
      lost[most] = -1
      held[left[most]] += 1
      held[service.name] -= 1
    }
  }

  held
}

test "the outcome matches a slow model" (sketch: Sketch) {
  plan = sketch.plan()
  outcome = step_down(plan)
  held = model(plan)
  for at, service in plan.services {
    expect outcome.steps[at].stranded.units == held[service.name]
  }

  for at, project in plan.projects {
    share = held[project.name]
    limit = match project.cap {
      none => share
      some(:amount(amount)) => i128(amount.units)
      some(:rate(rate)) => i128(rate.base.units) * rate.percent.units / 10_000
    }

    expect outcome.charges[at].allocated.units == min(share, limit)
    expect outcome.charges[at].uncovered.units == max(share - limit, 0)
  }
}
