// Plans for the other tests to use.
import ./figures { Amount, Cap, Usage }
import ./plan { Plan }

// Payroll serves everyone. Legal serves payroll, bookkeeping and Stars, and Books only the
// projects. It's small enough to work out by hand.
pub fn office() -> Plan {
  var plan = Plan.new()
  plan.add_service("Payroll", 1000, "staff")
  plan.add_service("Legal", 500, "hours")
  plan.add_service("Books", 200, "entries")
  plan.add_project("Stars", :amount(900))
  plan.add_project("Genes", none)

  uses: [[Usage; 5]; 3] = [[0, 1, 1, 5, 3], [20, 0, 10, 20, 0], [0, 0, 0, 1, 1]]
  for service, row in uses {
    for party, usage in row {
      if party != service { plan.set_use(service, party, usage) }
    }
  }

  plan
}

// Small uses make ties and unused services likely, and large ones try the limits.
pub type AnyUse = small(SmallUse) | large(Usage)
pub type SmallUse = Int where 0 <= it <= 3

pub data Sketch { costs: Few<Amount>, caps: Few<Cap?>, uses: [[AnyUse; 10]; 5] }
pub type Few<T> = List<T> where it.size <= 5

pub fn Sketch.plan(self) -> Plan {
  var plan = Plan.new()
  for at, cost in @costs { plan.add_service("service {at}", cost, "") }
  for at, cap in @caps { plan.add_project("project {at}", cap) }
  for service in 0..@costs.size {
    for party in 0..@costs.size + @caps.size {
      usage: Usage = match @uses[service][party] {
        :small(count) => Usage(count)
        :large(amount) => amount
      }

      if party != service { plan.set_use(service, party, usage) }
    }
  }

  plan
}
