// The state of the interface, and what the treasurer can do to it. It knows nothing of the
// terminal.
import ./form { Form }
import ./plan { Plan }

pub table Screen | title: Str {
  services       | "Services"
  projects       | "Projects"
}

pub data App {
  plan: Plan,
  screen: Screen = :services,
  // The selected row of each list.
  service: Size = 0,
  project: Size = 0,
  form: Form? = none,
}

pub fn App.new(take plan: Plan) -> App { App { plan } }

// Enters the open form's figures and closes it, or leaves it open with its mistake.
pub fn App.submit(edit self) {
  edit form = @form else return
  @plan = form.applied_to(copy @plan) catch mistake {
    form.mistake = mistake
    return
  }

  if form.subject is :service(none) { @service = @plan.services.size - 1 }
  if form.subject is :project(none) { @project = @plan.projects.size - 1 }
  @form = none
}
