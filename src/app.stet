// The state of the interface, and what the treasurer can do to it. It knows nothing of the
// terminal.
import ./books { Books }
import ./form { Form }
import ./ledger { Ledger, open_period_name }
import ./plan { Plan, is_reordering }
import ./prompt { Prompt }
import ./route_tree { RouteTree }

pub table Screen | title: Str {
  services       | "Services"
  projects       | "Projects"
  steps          | "Use and steps"
  compare        | "Compare"
  periods        | "Periods"
}

// Where the treasurer is: the screen, and the selected row of each list.
pub data Cursor {
  screen: Screen = :services,
  service: Size = 0,
  project: Size = 0,
  user: Size = 0,
  kept_order: Size = 0,
  compared: Size = 0,
  period: Size = 0,
  standing: Size = 0,
}

// How things were before a change.
pub data Version { ledger: Frozen<Ledger>, cursor: Cursor }

// Which closed period is on the screen, and where the treasurer was before she looked back at it.
pub data Look { period: Size, cursor: Cursor }

// Whatever is large is Frozen, since the whole App is copied for each key.
pub type App {
  pub readonly ledger: Frozen<Ledger>,
  // The period that's on the screen.
  pub readonly books: Frozen<Books>,
  pub readonly look: Look? = none,
  pub readonly revision: Int = 0,
  pub save_problem: Text? = none,
  pub readonly earlier: List<Version> = [],
  pub cursor: Cursor = Cursor {},
  pub form: Form? = none,
  // Asks for an export's file name, until that file has been written.
  pub export_prompt: Prompt? = none,
  // Whether the warning about reopening a period is waiting for its answer.
  pub is_asking_to_reopen: Bool = false,
  // The trace of the selected project, while it takes the place of the Projects screen.
  pub tracing: Tracing? = none,
  // What the last key did, if that isn't plain to see.
  pub notice: Text = "",
}
  claim match @look {
    some(look) =>
      look.period < @ledger.closed.size and identical(@books, @ledger.closed[look.period].books)
    none => identical(@books, @ledger.open)
  }

  // Only reopening or an undo takes a closed period away, and nothing alters one.
  claim every pub method except [reopen, undo] { (old @ledger.closed).is_prefix_of(@ledger.closed) }

  // Nothing changes during a look back.
  claim every pub method { old @look is none or identical(@ledger, old @ledger) }

  // The revision goes up whenever the ledger changes, which is what has it saved.
  claim every method { identical(@ledger, old @ledger) or @revision > old @revision }

  // Every change can be undone, and nothing else is added to what undo goes back through.
  claim every pub method except [undo] {
    (identical(@ledger, old @ledger) and identical(@earlier, old @earlier))
      or (@earlier.size == old @earlier.size + 1
        and identical(@earlier[..@earlier.size - 1], old @earlier)
        and identical(@earlier[@earlier.size - 1].ledger, old @ledger))
  }

pub fn App.new(take ledger: Ledger) -> App { App { books: ledger.open, ledger: Frozen.of(ledger) } }

// The Periods screen ends a look back.
pub fn App.go_to(edit self, screen: Screen) {
  if screen is :periods and @look.take() is some(look) {
    @books = @ledger.open
    @cursor = look.cursor
  }

  @cursor.screen = screen
  @tracing = none
}

// Shows the selected period, from the top of each list, since its rows aren't the open period's.
pub fn App.look_back(edit self) {
  require @cursor.period < @ledger.closed.size

  @look = Look { period: @cursor.period, cursor: @cursor }
  @books = @ledger.closed[@cursor.period].books
  @cursor = Cursor {}
  @tracing = none
}

// The parties that could use the selected service: the projects, and then the other services.
pub fn App.users(self) -> List<Size> {
  services = @books.plan.services.size
  parties: List<Size> = List.filled_by(services + @books.plan.projects.size, at => at)
  parties.filter(at => at >= services)
    + parties.filter(at => at < services and at != @cursor.service)
}

// Enters the open form's figures and closes it, or leaves it open with its mistake.
pub fn App.submit(edit self) {
  edit form = @form else return
  changed = form.applied_to(@ledger.value) catch mistake {
    form.prompt.mistake = mistake
    return
  }

  subject = form.subject
  @form = none
  if changed != @ledger.value { @record(changed) }
  match subject {
    :service(at) => @cursor.service = at else @books.plan.services.size - 1
    :project(some(at)) => @cursor.project = at
    :project(none) => {
      @cursor.project = @books.plan.projects.size - 1
      added = @books.plan.projects[@cursor.project]
      if added.account is not none {
        @notice = "{added.name} had ended, and is back with its history. Press u to undo."
      }
    }
    // Uses are entered down a column, so this moves on to the next.
    :use(_, _) => if @cursor.user + 1 < @users().size { @cursor.user += 1 }
    :closing => @cursor.period = @ledger.closed.size - 1
  }
}

pub fn App.period_name(self) -> Str {
  if @look is some(look) { @ledger.closed[look.period].name } else { open_period_name }
}

// Empties the selected pool one step earlier (-1) or later (1), if there's such a step.
pub fn App.move_service(edit self, by: Int) {
  claim is_reordering(@books.plan, old @books.plan)

  spec from = old @cursor.service
  claim if 0 <= from + by < @books.plan.services.size {
    @books.plan.services == (old @books.plan.services).swapped(from, from + by)
      and @cursor.service == from + by
  } else {
    identical(@books, old @books)
  }

  to = @cursor.service + by
  if not 0 <= to < @books.plan.services.size { return }

  var plan = @books.plan
  plan.swap_services(@cursor.service, to)
  @enter(plan)
  @cursor.service = to
  direction = if by < 0 { "earlier" } else { "later" }
  @notice = "{plan.services[to].name} moved {direction}, to step {to + 1}. Press u to undo."
}

pub fn App.remove_service(edit self) {
  var plan = @books.plan
  @notice = "Removed {plan.services[@cursor.service].name}. Press u to undo."
  plan.remove_service(@cursor.service)
  @enter(plan)
  if @cursor.service == plan.services.size > 0 { @cursor.service -= 1 }
}

pub fn App.remove_project(edit self) {
  var plan = @books.plan
  @notice = "Removed {plan.projects[@cursor.project].name}. Press u to undo."
  plan.remove_project(@cursor.project)
  @enter(plan)
  if @cursor.project == plan.projects.size > 0 { @cursor.project -= 1 }
}

pub fn App.keep_order(edit self) {
  var plan = @books.plan
  at = plan.keep_order()
  @enter(plan)
  @cursor.kept_order = at
  @notice = "This is kept order {at + 1}. Move a pool with [ or ] to see what changes."
}

pub fn App.use_kept_order(edit self) {
  claim @books.plan.order() == (old @books.plan.kept_orders)[old @cursor.kept_order]
  claim is_reordering(@books.plan, old @books.plan)

  @enter(@books.plan.in_kept_order(@cursor.kept_order))
}

pub fn App.remove_kept_order(edit self) {
  var plan = @books.plan
  @notice = "Removed kept order {@cursor.kept_order + 1}. Press u to undo."
  plan.remove_kept_order(@cursor.kept_order)
  @enter(plan)
  if @cursor.kept_order == plan.kept_orders.size > 0 { @cursor.kept_order -= 1 }
}

// The selected rows may not be in the reopened period, so each list starts from its top.
pub fn App.reopen(edit self) {
  spec closed = old @ledger.closed
  claim identical(@ledger.closed, closed[..closed.size - 1])
  claim identical(@books, closed[closed.size - 1].books)

  var ledger = @ledger.value
  ledger.reopen()
  @notice = "Reopened. Press u to undo."
  @record(ledger)
  @cursor = Cursor { screen: :periods, period: @ledger.closed.size }
}

fn App.enter(edit self, take plan: Plan) {
  require @look is none
  proved require identical(plan.accounts, @books.plan.accounts)

  claim identical(@books.plan, plan) or (identical(self, old self) and plan == @books.plan)
  claim identical(@ledger.closed, old @ledger.closed) and @cursor == old @cursor

  if plan == @books.plan { return }
  var ledger = @ledger.value
  ledger.enter(plan)
  @record(ledger)
}

// Every change goes through here, so that it can be undone.
fn App.record(edit self, take changed: Ledger) {
  claim identical(@ledger.value, changed)

  @earlier.push(Version { ledger: @ledger, cursor: @cursor })
  @set_ledger(Frozen.of(changed))
}

fn App.set_ledger(edit self, take ledger: Frozen<Ledger>) {
  require @look is none

  // A trace doesn't outlast the figures that it was made from.
  claim @tracing is none

  @books = ledger.open
  @ledger = ledger
  @revision += 1
  @tracing = none
}

// This also goes back to where the change was made, so that it's seen to be undone.
pub fn App.undo(edit self) {
  claim match (old @earlier).last() {
    some(version) => identical(@ledger, version.ledger)
      and identical(@earlier, (old @earlier)[..old @earlier.size - 1])
    none => identical(@ledger, old @ledger)
  }

  version = @earlier.pop() else {
    @notice = "There's nothing to undo."
    return
  }

  @set_ledger(version.ledger)
  @cursor = version.cursor
  @notice = "Undone."
}

// A trace, and the selected row of each of its lists.
pub data Tracing { tree: RouteTree, row: Size = 0, origin: Size = 0 }

pub fn App.trace_project(edit self) {
  @tracing = Tracing { tree: RouteTree.new(@books, @cursor.project) }
}

pub fn Tracing.toggle(edit self) {
  match @tree.rows[@row].kind {
    :closed => @tree.open(@row)
    :open => @tree.close(@row)
    :source | :own_cost => {}
  }
}

// Opens the selected stop, or moves into it if it's open.
pub fn Tracing.go_deeper(edit self) {
  if @tree.rows[@row].kind is :open { @row += 1 } else { @toggle() }
}

// Closes the selected stop, or moves out to the one that it's part of.
pub fn Tracing.go_back(edit self) {
  if @tree.rows[@row].kind is :open { @toggle() } else { @row = @tree.parent(@row) else @row }
}
