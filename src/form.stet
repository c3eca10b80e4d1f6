// The forms that figures are typed into, and what each does to the ledger.
import unicode
import ./figures { Amount, Cap, Usage, dollars }
import ./ledger { Ledger, NoCosts }
import ./plan { BadName, CapTooLow, Plan }
import ./prompt { Field, Mistake, Prompt }

// What a form is for. A position of none means a new one.
pub type Subject = service(Size?) | project(Size?) | use(service: Size, party: Size) | closing

pub data Form { subject: Subject, prompt: Prompt }

pub fn Form.for_service(plan: Plan, at: Size?) -> Form {
  var fields: List<Field> = [
    Field { label: "Name", hint: "such as Payroll" },
    Field { label: "Cost", hint: "in dollars, such as 48,000.00" },
    Field { label: "Measure", hint: "what its use is counted in, such as staff" },
  ]

  if at is some(position) {
    service = plan.services[position]
    fields[0].typed = service.name
    fields[1].typed = dollars(service.cost)
    fields[2].typed = service.measure
  }

  title = if at is none { "New service" } else { "Change the service" }
  Form { subject: :service(at), prompt: Prompt { title, fields } }
}

pub fn Form.for_project(plan: Plan, at: Size?) -> Form {
  var fields: List<Field> = [
    Field { label: "Name", hint: "the project or its grant" },
    Field { label: "Cap", hint: "5,000, or 10% of 80,000, or blank for no cap" },
  ]

  if at is some(position) {
    project = plan.projects[position]
    fields[0].typed = project.name
    fields[1].typed = project.cap?.text() else ""
  }

  title = if at is none { "New project" } else { "Change the project" }
  Form { subject: :project(at), prompt: Prompt { title, fields } }
}

pub fn Form.for_use(plan: Plan, at: Size, party: Size) -> Form {
  service = plan.services[at]
  user = plan.names()[party]
  usage = service.use_by(user)
  typed = if usage == 0 { "" } else { figures.quantity(usage) }
  prompt = Prompt {
    title: "How much {user} uses {service.name}",
    fields: [Field { label: "Use", hint: service.measure, typed }],
  }

  Form { subject: :use(at, party), prompt }
}

// If no name would do, it says so before one is typed.
pub fn Form.for_closing(ledger: Ledger) -> Form {
  prompt = Prompt {
    title: "Close the open period",
    fields: [Field { label: "Name", hint: "such as March 2027" }],
    mistake: if ledger.open.costs() == 0 {
      Mistake { field: 0, message: NoCosts {}.message() }
    } else {
      none
    },
  }

  Form { subject: :closing, prompt }
}

// Returns the ledger with the form's figures in it.
pub fn Form.applied_to(self, take ledger: Ledger) -> Ledger fails Mistake {
  claim if succeeds { (old ledger).closed.is_prefix_of(result.closed) }

  var plan = ledger.open.plan
  {
    match @subject {
      :service(none) => plan.add_service(@text(0), @cost(), @text(2))
      :service(some(at)) => plan.change_service(at, @text(0), @cost(), @text(2))
      :project(none) => plan.add_project(@text(0), @cap())
      :project(some(at)) => plan.change_project(at, @text(0), @cap())
      :use(service, party) => plan.set_use(service, party, @usage())
      :closing => {
        ledger.close(@text(0))
        return ledger
      }
    }
  } catch e {
    fail match e {
      BadName(problem) => Mistake { field: 0, message: problem.message() }
      CapTooLow(problem) => Mistake { field: 1, message: problem.message() }
      NoCosts(problem) => Mistake { field: 0, message: problem.message() }
      Mistake(mistake) => mistake
    }
  }

  ledger.enter(plan)
  ledger
}

fn Form.text(self, field: Size) -> Str { unicode.trim(@prompt.fields[field].typed) }

fn Form.cost(self) -> Amount {
  figures.read_amount(@text(1)) else fail Mistake {
    field: 1,
    message: "Enter dollars and cents, from 0 to 999,999,999,999.99.",
  }
}

fn Form.cap(self) -> Cap? {
  if @text(1).is_empty() { return none }
  cap = figures.read_cap(@text(1)) else fail Mistake {
    field: 1,
    message: "Enter dollars and cents, or a rate and its base, as in 10% of 80,000.",
  }

  cap
}

fn Form.usage(self) -> Usage {
  if @text(0).is_empty() { return 0 }
  figures.read_usage(@text(0))
    else fail Mistake { field: 0, message: "Enter a number from 0 to 999,999,999.9999." }
}
