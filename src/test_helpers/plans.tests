// Plans for the other tests to use.
import random
import ../figures { Amount, Cap, Quantity, Usage, Usd }
import ../file_format
import ../ledger { Ledger }
import ../plan { Plan }

const sample_file: [u8] = embed "../../sample.json"

pub fn sample() -> Plan { read(sample_file) }

// The file that has this plan as its only period.
pub fn file_of(plan: Plan) -> Text { file_format.encode(Ledger.new(plan)) }

pub fn read(file: [u8]) -> Plan { file_format.decode(file).open.plan }

// The file on one line, where its parts are easier to find and replace.
pub fn without_spaces(file: Str) -> Text { file.words().list().join("") }

// Payroll serves everyone. Legal serves payroll, bookkeeping and Stars, and Books only the
// projects. It's small enough to work out by hand.
pub fn office() -> Plan {
  var plan = Plan.new()
  plan.add_service("Payroll", 1000, "staff")
  plan.add_service("Legal", 500, "hours")
  plan.add_service("Books", 200, "entries")
  plan.add_project("Stars", :amount(900))
  plan.add_project("Genes", none)

  uses: [[Usage; 5]; 3] = [[0, 1, 1, 5, 3], [20, 0, 10, 20, 0], [0, 0, 0, 1, 1]]
  for service, row in uses {
    for party, usage in row {
      if party != service { plan.set_use(service, party, usage) }
    }
  }

  plan
}

// One service, which a project with a cap uses three times as much as one with none.
pub fn small() -> Plan {
  var plan = Plan.new()
  plan.add_service("Office", 1200, "")
  plan.add_project("Alpha", :amount(1500))
  plan.add_project("Beta", none)
  plan.set_use(0, 1, 3)
  plan.set_use(0, 2, 1)
  plan
}

// Changes the small plan's one cost in the open period.
pub fn set_office_cost(edit ledger: Ledger, cost: Amount) {
  var plan = ledger.open.plan
  plan.change_service(0, "Office", cost, "")
  ledger.enter(plan)
}

// Small uses make ties and unused services likely, and large ones try the limits.
pub type AnyUse = small(SmallUse) | large(Usage)
pub type SmallUse = Int where 0 <= it <= 3

pub data Sketch { costs: Few<Amount>, caps: Few<Cap?>, uses: [[AnyUse; 10]; 5] }
pub type Few<T> = List<T> where it.size <= 5

pub fn Sketch.plan(self) -> Plan {
  var plan = Plan.new()
  for at, cost in @costs { plan.add_service("service {at}", cost, "") }
  for at, cap in @caps { plan.add_project("project {at}", cap) }
  for service in 0..@costs.size {
    for party in 0..@costs.size + @caps.size {
      usage: Usage = match @uses[service][party] {
        :small(count) => Usage(count)
        :large(amount) => amount
      }

      if party != service { plan.set_use(service, party, usage) }
    }
  }

  plan
}

// A drawn plan with at least one service and one project, and at most this many.
pub fn any_plan(
  edit rng: random.Rng,
  max_services: Size,
  max_projects: Size,
  limit: Amount,
) -> Plan {
  services = rng.between(1, max_services)
  projects = rng.between(1, max_projects)
  drawn_plan(edit rng, services, projects, limit)
}

// A plan of any size, with figures of every length. The costs add up to less than `limit`.
pub fn drawn_plan(edit rng: random.Rng, services: Size, projects: Size, limit: Amount) -> Plan {
  var plan = Plan.new()
  for at in 0..services {
    cost = Usd.units(any_length(edit rng, limit.units / services))
    plan.add_service("Service{at}", cost, "hours{at}")
  }

  for at in 0..projects {
    amount = Usd.units(any_length(edit rng, limit.units))
    plan.add_project("Project{at}", match rng.below(3) {
      0 => none
      1 => :amount(amount)
      else => :rate(figures.Rate { percent: 12.5, base: amount })
    })
  }

  for service in 0..services {
    // Some services have no users at all.
    if rng.below(8) == 0 { continue }
    for party in 0..services + projects {
      if party == service or rng.below(4) == 0 { continue }
      plan.set_use(service, party, Quantity.units(any_length(edit rng, 100_000_000)))
    }
  }

  plan
}

// A number below `limit`, which is about as long as that half of the time.
fn any_length(edit rng: random.Rng, limit: Int) -> Int {
  shorter_by = if rng.below(2) == 0 { 0 } else { rng.below("{limit}".size) }
  rng.below(limit) / 10.pow(shorter_by)
}
