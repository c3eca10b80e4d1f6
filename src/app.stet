// The state of the interface, and what the treasurer can do to it. It knows nothing of the
// terminal.
import ./books { Books }
import ./form { Form }
import ./plan { Plan }

pub table Screen | title: Str {
  services       | "Services"
  projects       | "Projects"
  steps          | "Use and steps"
}

pub data App {
  // Frozen, since the whole App is copied for each key.
  books: Frozen<Books>,
  screen: Screen = :services,
  // The selected row of each list.
  service: Size = 0,
  project: Size = 0,
  user: Size = 0,
  form: Form? = none,
}

pub fn App.new(take plan: Plan) -> App { App { books: Frozen.of(Books.new(plan)) } }

// The parties that could use the selected service: the projects, and then the other services.
pub fn App.users(self) -> List<Size> {
  services = @books.plan.services.size
  parties: List<Size> = List.filled_by(services + @books.plan.projects.size, at => at)
  parties.filter(at => at >= services) + parties.filter(at => at < services and at != @service)
}

// Enters the open form's figures and closes it, or leaves it open with its mistake.
pub fn App.submit(edit self) {
  edit form = @form else return
  changed = form.applied_to(@books.plan) catch mistake {
    form.mistake = mistake
    return
  }

  subject = form.subject
  @form = none
  @enter(changed)
  match subject {
    :service(at) => @service = at else @books.plan.services.size - 1
    :project(at) => @project = at else @books.plan.projects.size - 1
    // Uses are entered down a column, so this moves on to the next.
    :use(_, _) => if @user + 1 < @users().size { @user += 1 }
  }
}

// Every change to the plan goes through here.
fn App.enter(edit self, take changed: Plan) { @books = Frozen.of(Books.new(changed)) }
