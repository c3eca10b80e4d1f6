// A plan and its outcome. The screen is drawn several times for each key, so this works them out
// once for each change.
import ./figures { Usd }
import ./plan { Plan }
import ./stepdown { Outcome, step_down }

pub type Books {
  pub readonly plan: Plan,
  pub readonly outcome: Outcome,
  // What the same figures come to in each kept order.
  pub readonly kept_outcomes: List<Outcome>,
}
  // No outcome is ever out of date.
  claim @outcome == step_down(@plan)
  claim @kept_outcomes.size == @plan.kept_orders.size
  claim every at, kept in @kept_outcomes { kept == step_down(@plan.in_kept_order(at)) }

pub fn Books.new(take plan: Plan) -> Books {
  claim identical(result.plan, plan)

  outcome = step_down(plan)
  kept_outcomes = List.filled_by(plan.kept_orders.size, at => step_down(plan.in_kept_order(at)))
  Books { plan, outcome, kept_outcomes }
}

pub fn Books.costs(self) -> Usd { @plan.services.sum(service => service.cost) }
