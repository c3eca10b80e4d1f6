// What the plan's file holds, and the checks on it. It's the JSON of a SavedLedger, in which each
// Service, Project, Ended, Cap and Charge is written field by field. saved/ has a record of this
// layout, so `stet check` refuses a change that would leave an older file unreadable.
import format { Flat }
import json { Json }
import unicode
import ./accounts { Account }
import ./figures { Usd, dollars }
import ./ledger { Ledger, NoCosts, Period }
import ./plan {
  BadName, Ended, Order, Plan, Project, Service, are_users_known, brought_forward, has_each_once,
  have_distinct_names, have_own_accounts, is_within,
}
import ./stepdown { Charge }

// The open period is at the top level, where a plan was before there were periods.
data SavedLedger { open: Flat<SavedPlan>, closed_periods: List<SavedPeriod> = [] }
SavedLedger is Json { is_saved = true }

// The outcome is recorded so that an edit of the file can't change what was billed unnoticed.
data SavedPeriod { name: Text, figures: SavedPlan, charges: List<Charge>, stranded: Usd }

// This may have been edited by hand, so it only becomes a Plan once it's checked. The accounts
// aren't here, since they follow from the periods before this one.
data SavedPlan {
  services: List<Service>,
  projects: List<Project>,
  kept_orders: List<Order> = [],
  ended: List<Ended> = [],
}

SavedPlan is Json

pub fn encode(ledger: Ledger) -> Text {
  saved = SavedLedger {
    open: Flat(SavedPlan.of(ledger.open.plan)),
    closed_periods: ledger.closed.map(period => SavedPeriod.of(period)),
  }

  json.pretty(json.encode(saved)) + "\n"
}

fn SavedPeriod.of(period: Period) -> SavedPeriod {
  SavedPeriod {
    name: period.name,
    figures: SavedPlan.of(period.books.plan),
    charges: period.books.outcome.charges,
    stranded: period.books.outcome.stranded(),
  }
}

fn SavedPlan.of(plan: Plan) -> SavedPlan {
  SavedPlan {
    services: plan.services,
    projects: plan.projects,
    kept_orders: plan.kept_orders,
    ended: plan.ended,
  }
}

pub data Unreadable { reason: Text }

// Each period is closed again in turn, so a file is held to the same rules as the keys are.
pub fn decode(bytes: [u8]) -> Ledger fails Unreadable {
  saved = json.decode_saved<SavedLedger>(bytes) catch e { fail Unreadable { reason: "{e}" } }
  var ledger = Ledger.new(Plan.new())
  for period in saved.closed_periods {
    close_again(edit ledger, period) catch flaw {
      fail Unreadable { reason: "in the period {period.name}, {flaw.reason}" }
    }
  }

  ledger.enter(checked_plan(saved.open.value, ledger.open.plan.accounts))
  ledger
}

fn close_again(edit ledger: Ledger, period: SavedPeriod) fails Unreadable {
  ledger.enter(checked_plan(period.figures, ledger.open.plan.accounts))
  outcome = ledger.open.outcome
  if outcome.charges != period.charges or outcome.stranded() != period.stranded {
    fail Unreadable { reason: "the recorded outcome doesn't follow from the figures" }
  }

  ledger.close(period.name) catch e {
    fail Unreadable {
      reason: match e {
        NoCosts(_) => "the costs total 0"
        BadName(_) => "the name is blank or an earlier period's"
      },
    }
  }
}

fn checked_plan(take saved: SavedPlan, take accounts: Frozen<List<Account>>) -> Plan
    fails Unreadable {
  claim if succeeds { identical(result.accounts, accounts) }

  if saved.flaw() is some(reason) { fail Unreadable { reason } }
  if saved.flaw_in_accounts(accounts.value) is some(reason) { fail Unreadable { reason } }
  SavedPlan { services, projects, kept_orders, ended } = take saved
  Plan.of(services, projects, kept_orders, ended, accounts)
}

// Looks for anything that Plan's methods would never have let in.
fn SavedPlan.flaw(self) -> Text? {
  claim if result is none { have_distinct_names(@services, @projects) }
  claim if result is none { are_users_known(@services, @projects) }
  claim if result is none {
    every order in @kept_orders { has_each_once(order, @services) }
  }

  services = @services.map(service => service.name)
  names = services + @projects.map(project => project.name)
  if flaw_in_names(names) is some(reason) { return reason }
  prove every at, service in @services { names[at] == service.name }
  prove every at, project in @projects { names[@services.size + at] == project.name }
  prove have_distinct_names(@services, @projects)

  if flaw_in_users(@services, names) is some(reason) { return reason }

  in_order = services.sorted()
  if @kept_orders.any(order => order.sorted() != in_order) {
    return "a kept order doesn't have each service once"
  }

  none
}

fn SavedPlan.flaw_in_accounts(self, accounts: [Account]) -> Text? {
  claim if result is none { have_own_accounts(@projects, accounts.size) }
  claim if result is none {
    every project in @ended { project.account < accounts.size }
  }

  claim if result is none {
    every project in @projects { is_within(brought_forward(project, accounts), project.cap) }
  }

  var taken = Set<Size>()
  for project in @projects {
    number = project.account else continue
    account = accounts.get(number) else return "{project.name} has an unknown account"
    if not taken.add(number) { return "{project.name} has another project's account" }
    if project.cap is some(cap) and cap.limit() < account.allocated {
      return "{project.name}'s cap is below the {dollars(account.allocated)} that closed periods allocated"
    }
  }

  for project in @ended {
    if project.account >= accounts.size { return "{project.name} has an unknown account" }
    if not taken.add(project.account) { return "{project.name} has another project's account" }
    if unicode.name_key(project.name).is_empty() { return "a name is blank" }
  }

  none
}

fn flaw_in_names(names: [Text]) -> Text? {
  claim if result is none { names.all_distinct(name => unicode.name_key(name)) }

  var keys = Set<Text>()
  for at, name in names {
    invariant every earlier in 0..at { keys.has(unicode.name_key(names[earlier])) }

    key = unicode.name_key(name)
    if key.is_empty() { return "a name is blank" }
    if not keys.add(key) { return "the name {name} is used twice" }
  }

  none
}

fn flaw_in_users(services: [Service], names: [Text]) -> Text? {
  claim if result is none {
    every service in services {
      every user, _ in service.users { user != service.name and names.has(user) }
    }
  }

  known = Set.of(names)
  for service in services {
    for user, _ in service.users {
      if user == service.name { return "{user} is listed as its own user" }
      if not known.has(user) { return "{service.name} has an unknown user, {user}" }
    }
  }

  none
}
