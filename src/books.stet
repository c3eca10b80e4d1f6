// A plan and its outcome. The screen is drawn several times for each key, so this works them out
// once for each change.
import ./figures { Usd }
import ./plan { Plan, brought_forward, is_within }
import ./stepdown { Outcome, received, step_down }

pub type Books {
  pub readonly plan: Plan,
  pub readonly outcome: Outcome,
  // What the same figures come to in each kept order.
  pub readonly kept_outcomes: List<Outcome>,
}
  // No outcome is ever out of date.
  claim @outcome == step_down(@plan)
  claim @kept_outcomes.size == @plan.kept_orders.size
  claim every at, kept in @kept_outcomes { kept == step_down(@plan.in_kept_order(at)) }
  claim flows_downward(@plan, @outcome)
  // What the proofs about periods need to know of it.
  claim every at, project in @plan.projects {
    is_within(
      brought_forward(project, @plan.accounts.value) + @outcome.charges[at].allocated,
      project.cap,
    )
  }
  claim @outcome.charges.sum(charge => charge.allocated + charge.uncovered)
      + @outcome.steps.sum(step => step.stranded)
    == @plan.services.sum(service => service.cost)

// What the proofs about tracing need to know of an outcome.
spec fn flows_downward(plan: Plan, outcome: Outcome) -> Bool {
  steps = outcome.steps
  steps.size == plan.services.size
    and outcome.charges.size == plan.projects.size
    and every at, step in steps {
      step.shares.size == plan.services.size + plan.projects.size
        and step.shares.sum() <= plan.services[at].cost + received(steps[..at], at)
        and every party, share in step.shares { share >= 0 and (party > at or share == 0) }
    }
    and every at, charge in outcome.charges {
      charge.allocated >= 0
        and charge.uncovered >= 0
        and charge.allocated + charge.uncovered == received(steps, steps.size + at)
    }
}

pub fn Books.new(take plan: Plan) -> Books {
  claim identical(result.plan, plan)

  outcome = step_down(plan)
  prove every at in 0..outcome.steps.size { received(outcome.steps[at..], at) == 0 }
  kept_outcomes = List.filled_by(plan.kept_orders.size, at => step_down(plan.in_kept_order(at)))
  Books { plan, outcome, kept_outcomes }
}

pub fn Books.costs(self) -> Usd { @plan.services.sum(service => service.cost) }
