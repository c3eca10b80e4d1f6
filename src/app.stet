// The state of the interface, and what the treasurer can do to it. It knows nothing of the
// terminal.
import ./form { Form }
import ./plan { Plan }

pub table Screen | title: Str {
  services       | "Services"
  projects       | "Projects"
  steps          | "Use and steps"
}

pub data App {
  plan: Plan,
  screen: Screen = :services,
  // The selected row of each list.
  service: Size = 0,
  project: Size = 0,
  user: Size = 0,
  form: Form? = none,
}

pub fn App.new(take plan: Plan) -> App { App { plan } }

// The parties that could use the selected service: the projects, and then the other services.
pub fn App.users(self) -> List<Size> {
  services = @plan.services.size
  parties: List<Size> = List.filled_by(services + @plan.projects.size, at => at)
  parties.filter(at => at >= services) + parties.filter(at => at < services and at != @service)
}

// Enters the open form's figures and closes it, or leaves it open with its mistake.
pub fn App.submit(edit self) {
  edit form = @form else return
  @plan = form.applied_to(copy @plan) catch mistake {
    form.mistake = mistake
    return
  }

  match form.subject {
    :service(at) => @service = at else @plan.services.size - 1
    :project(at) => @project = at else @plan.projects.size - 1
    // Uses are entered down a column, so this moves on to the next.
    :use(_, _) => if @user + 1 < @users().size { @user += 1 }
  }

  @form = none
}
