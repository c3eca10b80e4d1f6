// What each project has been charged in the periods so far. A project gets an account when its
// first period is closed, and is known from then on by that account's number, whatever its name.
import ./ended_projects { last_name }
import ./figures { Usd }
import ./plan { Plan, brought_forward }
import ./stepdown { Charge, Column }

pub type Total = Usd where it >= 0

// The name is the one that the project had at the latest closing, or when it was deleted if that
// was earlier. It may have been renamed since.
pub data Account { name: Text, allocated: Total = 0, uncovered: Total = 0 }

pub fn Account.has_had_share(self) -> Bool { @allocated > 0 or @uncovered > 0 }

// The number of a project's account. Those that have none yet take the next ones.
pub spec fn number_of(plan: Plan, at: Int) -> Int {
  project = plan.projects.get(at) else return -1
  project.account else plan.accounts.size + plan.projects[..at].count(each => each.account is none)
}

pub spec fn count_after(plan: Plan) -> Int {
  plan.accounts.size + plan.projects.count(project => project.account is none)
}

pub fn numbers(plan: Plan) -> List<Size> {
  claim result.size == plan.projects.size and result.all_distinct(number => number)
  claim every at, number in result { number == number_of(plan, at) and number < count_after(plan) }

  var numbers = List<Size>(), next = plan.accounts.size
  for at, project in plan.projects {
    invariant numbers.size == at and numbers.all_distinct(number => number)
    invariant next == plan.accounts.size + plan.projects[..at].count(each => each.account is none)
    invariant every done, number in numbers { number == number_of(plan, done) and number < next }

    numbers.push(project.account else next)
    if project.account is none { next += 1 }
  }

  numbers
}

pub spec fn cents_in(accounts: [Account], number: Int, column: Column) -> Int {
  account = accounts.get(number) else return 0
  if column is :allocated { account.allocated.units } else { account.uncovered.units }
}

// What these charges, of the plan's first projects, put in one account.
pub spec fn cents_charged(plan: Plan, charges: [Charge], number: Int, column: Column) -> Int {
  range_list(0, charges.size).sum(at => {
    if number_of(plan, at) == number and charges.get(at) is some(charge) {
      if column is :allocated { charge.allocated.units } else { charge.uncovered.units }
    } else {
      0
    }
  })
}

pub spec fn total(accounts: [Account]) -> Usd {
  accounts.sum(account => account.allocated + account.uncovered)
}

// The accounts that the plan began with, once its projects' charges are added to them and their
// names are brought up to date.
pub fn after(plan: Plan, charges: [Charge]) -> List<Account> {
  require charges.size == plan.projects.size

  claim result.size == count_after(plan)
  claim total(result)
    == total(plan.accounts.value) + charges.sum(charge => charge.allocated + charge.uncovered)
  claim every number: Int {
    every column: Column {
      cents_in(result, number, column)
        == cents_in(plan.accounts.value, number, column)
          + cents_charged(plan, charges, number, column)
    }
  }

  claim every at, project in plan.projects {
    account = result[number_of(plan, at)]
    account.name == project.name
      and account.allocated == brought_forward(project, plan.accounts.value) + charges[at].allocated
  }

  claim every number, account in plan.accounts.value {
    if plan.projects.all(project => project.account != number) {
      result[number] == Account { ..account, name: last_name(plan.ended, number) else account.name }
    }
  }

  var accounts = copy plan.accounts.value
  for at, status in ended_projects.statuses(plan) {
    invariant accounts.size == plan.accounts.size and total(accounts) == total(plan.accounts.value)
    invariant every number, account in accounts {
      account.allocated == plan.accounts[number].allocated
        and account.uncovered == plan.accounts[number].uncovered
    }

    invariant every number in 0..at {
      if plan.projects.all(project => project.account != number) {
        accounts[number].name == (last_name(plan.ended, number) else plan.accounts[number].name)
      }
    }

    if status is :ended(name) | :forgotten(name) { accounts[at].name = name }
  }

  accounts.grow_by(plan.projects.count(project => project.account is none), Account { name: "" })
  owners = numbers(plan)
  for at, number in owners {
    invariant accounts.size == count_after(plan)
    invariant total(accounts)
      == total(plan.accounts.value)
        + charges[..at].sum(charge => charge.allocated + charge.uncovered)
    invariant every each: Int {
      every column: Column {
        cents_in(accounts, each, column)
          == cents_in(plan.accounts.value, each, column)
            + cents_charged(plan, charges[..at], each, column)
      }
    }

    invariant every other, project in plan.projects {
      accounts[owners[other]].allocated
          == brought_forward(project, plan.accounts.value)
            + (if other < at { charges[other].allocated } else { 0 })
        and (other >= at or accounts[owners[other]].name == project.name)
    }

    invariant every each, account in plan.accounts.value {
      if plan.projects.all(project => project.account != each) {
        accounts[each] == Account { ..account, name: last_name(plan.ended, each) else account.name }
      }
    }

    accounts[number] = Account {
      name: plan.projects[at].name,
      allocated: accounts[number].allocated + charges[at].allocated,
      uncovered: accounts[number].uncovered + charges[at].uncovered,
    }
  }

  accounts
}
