// What each project has been charged in the periods so far. A project gets an account when its
// first period is closed, and is known from then on by that account's number, whatever its name.
import ./figures { Usd }
import ./plan { Plan }
import ./stepdown { Charge }

pub type Total = Usd where it >= 0

// The name is the project's latest.
pub data Account { name: Text, allocated: Total = 0, uncovered: Total = 0 }

// The number of each project's account. Those that have none yet take the next ones.
pub fn numbers(plan: Plan) -> List<Size> {
  claim result.size == plan.projects.size and result.all_distinct(number => number)
  claim every at, project in plan.projects {
    if project.account is some(number) {
      result[at] == number
    } else {
      result[at] >= plan.accounts.size
    }
  }

  var numbers = List<Size>(), next = plan.accounts.size
  for project in plan.projects {
    numbers.push(project.account else next)
    if project.account is none { next += 1 }
  }

  numbers
}

// The accounts that the plan began with, once its projects' charges are added to them.
pub fn after(plan: Plan, charges: [Charge]) -> List<Account> {
  require charges.size == plan.projects.size

  var accounts = copy plan.accounts.value
  accounts.grow_by(plan.projects.count(project => project.account is none), Account { name: "" })
  for project in plan.ended { accounts[project.account].name = project.name }
  for at, number in numbers(plan) {
    accounts[number] = Account {
      name: plan.projects[at].name,
      allocated: accounts[number].allocated + charges[at].allocated,
      uncovered: accounts[number].uncovered + charges[at].uncovered,
    }
  }

  accounts
}
