// The forms that figures are typed into, and what each does to the plan.
import unicode
import ./figures { Amount, Cap, dollars }
import ./plan { BadName, Plan }

pub data Field { label: Text, hint: Text, typed: Text = "" }

// What a form adds or changes. A position of none means a new one.
pub type Subject = service(Size?) | project(Size?)

pub data Mistake { field: Size, message: Text }

pub data Form { title: Text, subject: Subject, fields: List<Field>, mistake: Mistake? = none }

pub fn Form.for_service(plan: Plan, at: Size?) -> Form {
  var fields: List<Field> = [
    Field { label: "Name", hint: "such as Payroll" },
    Field { label: "Cost", hint: "in dollars, such as 48,000.00" },
    Field { label: "Measure", hint: "what its use is counted in, such as staff" },
  ]

  if at is some(position) {
    service = plan.services[position]
    fields[0].typed = service.name
    fields[1].typed = dollars(service.cost)
    fields[2].typed = service.measure
  }

  title = if at is none { "New service" } else { "Change the service" }
  Form { title, subject: :service(at), fields }
}

pub fn Form.for_project(plan: Plan, at: Size?) -> Form {
  var fields: List<Field> = [
    Field { label: "Name", hint: "the project or its grant" },
    Field { label: "Cap", hint: "5,000, or 10% of 80,000, or blank for no cap" },
  ]

  if at is some(position) {
    project = plan.projects[position]
    fields[0].typed = project.name
    fields[1].typed = project.cap?.text() else ""
  }

  title = if at is none { "New project" } else { "Change the project" }
  Form { title, subject: :project(at), fields }
}

// Returns the plan with the form's figures in it.
pub fn Form.applied_to(self, take plan: Plan) -> Plan fails Mistake {
  {
    match @subject {
      :service(none) => plan.add_service(@text(0), @cost(), @text(2))
      :service(some(at)) => plan.change_service(at, @text(0), @cost(), @text(2))
      :project(none) => plan.add_project(@text(0), @cap())
      :project(some(at)) => plan.change_project(at, @text(0), @cap())
    }
  } catch BadName(problem) {
    fail Mistake { field: 0, message: problem.message() }
  }

  plan
}

fn Form.text(self, field: Size) -> Str { unicode.trim(@fields[field].typed) }

fn Form.cost(self) -> Amount {
  figures.read_amount(@text(1)) else fail Mistake {
    field: 1,
    message: "Enter dollars and cents, from 0 to 999,999,999,999.99.",
  }
}

fn Form.cap(self) -> Cap? {
  if @text(1).is_empty() { return none }
  cap = figures.read_cap(@text(1)) else fail Mistake {
    field: 1,
    message: "Enter dollars and cents, or a rate and its base, as in 10% of 80,000.",
  }

  cap
}
