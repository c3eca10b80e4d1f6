// The step-down method: each service's pool in turn is emptied into the services after it and the
// projects. Caps are applied only once every pool is empty, so a cap can't affect anyone's share.
import ./figures { Usd }
import ./plan { Plan, Service, brought_forward }

// What became of one service's pool.
pub data Step {
  // Its own cost, and all that it received from earlier steps.
  pool: Usd,
  // What it passed to each party.
  shares: List<Usd>,
  // The whole pool if nobody that's left uses the service, and otherwise nothing.
  stranded: Usd,
}

// A project's share of the pools, divided into what its grant pays and what its cap leaves over.
pub data Charge { allocated: Usd, uncovered: Usd }

pub fn Charge.share(self) -> Usd { @allocated + @uncovered }

// One of a charge's two amounts, for claims that hold of both.
pub type Column = allocated | uncovered

// There's a step for each service, and a charge for each project.
pub data Outcome { steps: List<Step>, charges: List<Charge> }

pub fn Outcome.allocated(self) -> Usd { @charges.sum(charge => charge.allocated) }

pub fn Outcome.stranded(self) -> Usd { @steps.sum(step => step.stranded) }

pub fn Outcome.uncovered(self) -> Usd { @charges.sum(charge => charge.uncovered) + @stranded() }

// All that these steps passed to one party.
pub spec fn received(steps: [Step], party: Int) -> Usd {
  steps.sum(step => step.shares.get(party) else 0)
}

// How much each party that's left after step `at` uses the service.
spec fn use_counts(service: Service, at: Int, names: [Text]) -> [Int] {
  range_list(0, names.size).map(party => {
    if party > at and service.users.get(names[party]) is some(usage) { usage.units } else { 0 }
  })
}

// Each share is less than a cent from its exact proportion of the pool, so no weight means no
// share. The pool is stranded only if there's no weight at all.
spec fn is_split_by(step: Step, weights: [Int]) -> Bool {
  whole = weights.sum()
  step.shares.size == weights.size
    and step.shares.sum() + step.stranded == step.pool
    and step.stranded == (if whole == 0 { step.pool } else { 0 })
    and every party, share in step.shares {
      share >= 0
        and (weights[party] > 0 or share == 0)
        and (whole == 0 or -whole < share.units * whole - step.pool.units * weights[party] < whole)
    }
}

pub fn step_down(plan: Plan) -> Outcome {
  spec services = plan.services.size
  claim result.steps.size == services and result.charges.size == plan.projects.size

  // **To the cent.** What's allocated and what's uncovered add up to the original costs.
  claim result.allocated() + result.uncovered() == plan.services.sum(service => service.cost)

  // **Emptied for good.** No step passes anything to its own pool or to an earlier one, and a pool
  // is emptied of all that it ever receives.
  claim every at, step in result.steps {
    step.shares.size == services + plan.projects.size
      and step.pool == plan.services[at].cost + received(result.steps, at)
      and every earlier in 0..=at { step.shares[earlier] == 0 }
  }

  // **By use.**
  claim every at, step in result.steps {
    is_split_by(step, use_counts(plan.services[at], at, plan.names()))
  }

  // **Within the cap,** counting what earlier periods allocated. An amount is left uncovered only
  // once the cap has been reached.
  claim every at, charge in result.charges {
    before = brought_forward(plan.projects[at], plan.accounts.value)
    charge.allocated >= 0 and charge.uncovered >= 0 and match plan.projects[at].cap {
      some(cap) => before + charge.allocated <= cap.limit()
        and (charge.uncovered == 0 or before + charge.allocated == cap.limit())
      none => charge.uncovered == 0
    }
  }

  // **Nothing is moved.** A project's two amounts are just what the pools passed to it.
  claim every at, charge in result.charges {
    charge.allocated + charge.uncovered == received(result.steps, services + at)
  }

  (steps, shares) = empty_pools(plan.services, plan.names())
  charges = List.filled_by(shares.size, at => charge_for(shares[at], plan.room(at)))
  Outcome { steps, charges }
}

// Whatever the other grants' caps and histories are, a project's charge is the same.
pub proof fn other_caps_are_ignored(a: Plan, b: Plan, project: Size) {
  require identical(a.services, b.services) and a.names() == b.names()
  require project < a.projects.size and project < b.projects.size
  require a.projects[project].cap == b.projects[project].cap
  require a.allocated_before(project) == b.allocated_before(project)

  claim step_down(a).charges[project] == step_down(b).charges[project]
}

// Returns the steps, and each project's share. `names` has every party's name.
fn empty_pools(services: [Service], names: [Text]) -> (List<Step>, List<Usd>) {
  require services.size <= names.size

  claim result.0.size == services.size and result.1.size == names.size - services.size
  claim result.1.sum() + result.0.sum(step => step.stranded)
    == services.sum(service => service.cost)
  claim every at, share in result.1 { 0 <= share == received(result.0, services.size + at) }
  claim every at, step in result.0 {
    step.pool == services[at].cost + received(result.0, at)
      and is_split_by(step, use_counts(services[at], at, names))
  }

  var balances = services.map(service => Usd(service.cost))
  balances.grow_to(names.size, 0)

  var steps = List<Step>()
  for at, service in services {
    invariant steps.size == at and balances.size == names.size
    invariant balances[at..].sum() + steps.sum(step => step.stranded)
      == services.sum(each => each.cost)
    invariant every party, balance in balances {
      0 <= balance == own_cost(services, party) + received(steps, party)
    }

    invariant every earlier, step in steps { step.pool == balances[earlier] }
    invariant every earlier, step in steps {
      is_split_by(step, use_counts(services[earlier], earlier, names))
    }

    step = empty_pool(balances[at], weights(service, at, names))
    balances = plus(balances, step.shares)
    steps.push(step)
  }

  (steps, copy balances[services.size..])
}

pub spec fn own_cost(services: [Service], party: Int) -> Usd { services.get(party)?.cost else 0 }

// Each party's use of the service that's emptied at step `at`. Use by an emptied pool doesn't
// count.
pub fn weights(service: Service, at: Size, names: [Text]) -> List<Int> {
  claim result == use_counts(service, at, names)

  List.filled_by(names.size, party => {
    if party <= at { 0 } else { service.use_by(names[party]).units }
  })
}

fn empty_pool(pool: Usd, weights: [Int]) -> Step {
  proved require pool >= 0 and every weight in weights { weight >= 0 }

  claim result.pool == pool and is_split_by(result, weights)

  match pool.split_by_weights(weights) {
    some(shares) => Step { pool, shares, stranded: 0 }
    none => Step { pool, shares: List.filled(weights.size, Usd(0)), stranded: pool }
  }
}

fn plus(balances: [Usd], shares: [Usd]) -> List<Usd> {
  require balances.size == shares.size

  claim result.size == balances.size and result.sum() == balances.sum() + shares.sum()
  claim every at, sum in result { sum == balances[at] + shares[at] }

  List.filled_by(balances.size, at => balances[at] + shares[at])
}

fn charge_for(share: Usd, room: Usd?) -> Charge {
  allocated = if room is some(known) { min(share, known) } else { share }
  Charge { allocated, uncovered: share - allocated }
}
