// Which projects have ended, and under what names.
//
// A deleted project's last name is in one of two records. If it was deleted before the latest
// closing, that's its Account's name. The file doesn't hold the accounts, but works them out from
// the closed periods, which never change. So a project that's renamed and then deleted in the open
// period has a name that no account could get back after a restart. `Plan.ended` keeps that name,
// and is saved with the period. Closing moves it to the account.
import unicode
import ./plan { Ended, Plan, Project, are_distinct }

// What has become of an account's project. One that's deleted without ever having had a share is
// forgotten: it isn't listed, and doesn't come back.
pub type Status = current | ended(last_name: Text) | forgotten(last_name: Text)

// The status of each account that the period began with. The rest of the program goes by this.
pub fn statuses(plan: Plan) -> List<Status> {
  claim result.size == plan.accounts.size
  claim every number, status in result { is_status_of(plan, number, status) }

  var is_current = List.filled(plan.accounts.size, false)
  for at, project in plan.projects {
    invariant every number, is_taken in is_current {
      is_taken == plan.projects[..at].any(each => each.account == number)
    }

    if project.account is some(number) { is_current[number] = true }
  }

  var deleted_as = List<Str?>.filled(plan.accounts.size, none)
  for at, project in plan.ended {
    invariant every number, name in deleted_as { name == last_name(plan.ended[..at], number) }

    deleted_as[project.account] = project.name
  }

  List.filled_by(plan.accounts.size, number => {
    if is_current[number] { return :current }
    account = plan.accounts[number]
    name = deleted_as[number] else account.name
    if account.has_had_share() { :ended(name) } else { :forgotten(name) }
  })
}

// The last project that's listed as ended under this name, in any case.
pub fn find(plan: Plan, name: Str) -> Ended? {
  claim if result is some(found) { is_ended_as(plan, found.account, name) }
  claim every number in 0..plan.accounts.size {
    if is_ended_as(plan, number, name) { result is some(found) and number <= found.account }
  }

  key = unicode.name_key(name)
  for number, status in reverse statuses(plan) {
    if status is :ended(last) and unicode.name_key(last) == key {
      return Ended { name: last, account: number }
    }
  }

  none
}

// The rest is what the claims say of ended projects. It's kept apart from the code that it checks.

spec fn is_status_of(plan: Plan, number: Int, status: Status) -> Bool {
  account = plan.accounts.get(number) else return false
  is_deleted = plan.projects.all(project => project.account != number)
  last = last_name(plan.ended, number) else account.name
  match status {
    :current => not is_deleted
    :ended(name) => is_deleted and name == last and account.allocated + account.uncovered > 0
    :forgotten(name) => is_deleted and name == last and account.allocated + account.uncovered == 0
  }
}

// The account has had a share, no project has it now, and this was its last name, in any case.
pub spec fn is_ended_as(plan: Plan, number: Int, name: Str) -> Bool {
  account = plan.accounts.get(number) else return false
  account.allocated + account.uncovered > 0
    and plan.projects.all(project => project.account != number)
    and not are_distinct(last_name(plan.ended, number) else account.name, name)
}

pub spec fn last_name(ended: [Ended], number: Int) -> Text? {
  ended.last_where(project => project.account == number)?.name
}

pub spec fn has_ended(plan: Plan, name: Str) -> Bool {
  any number in 0..plan.accounts.size { is_ended_as(plan, number, name) }
}

pub spec fn had_its_name(plan: Plan, project: Project) -> Bool {
  plan.projects.any(
    was => was.account == project.account and not are_distinct(was.name, project.name)
  )
}

// If a grant has ended under this project's name, the project has the account of one that did.
pub spec fn is_no_namesake(plan: Plan, project: Project) -> Bool {
  if has_ended(plan, project.name) {
    project.account is some(number) and is_ended_as(plan, number, project.name)
  }
}
