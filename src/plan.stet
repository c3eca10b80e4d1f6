// Everything that the treasurer enters for one period. Its charges are worked out from that.
part plan/edits, plan/orders

import unicode
import ./accounts { Account }
import ./ended_projects { had_its_name, has_ended, is_ended_as, is_no_namesake }
import ./figures { Amount, Cap, Usage, Usd, dollars }
import ./stepdown { Charge }

pub data Service {
  name: Text,
  cost: Amount,
  // What its use is counted in, such as "staff" or "hours".
  measure: Text,
  // How much each project or other service uses it, by name. One that's left out doesn't use it.
  users: Map<Text, Usage> = Map(),
}

pub fn Service.use_by(self, name: Str) -> Usage { @users.get(name) else 0 }

// A project and the grant that pays for it. It has no account until it has been in a closed period.
pub data Project { name: Text, cap: Cap?, account: Size? = none }

// A project that had an account, under the name that it had when it was deleted.
pub data Ended { name: Text, account: Size }

// The names of the services, first to last.
pub type Order = List<Text>

pub type Plan {
  // In the order that their pools are emptied.
  pub readonly services: List<Service> = [],
  pub readonly projects: List<Project> = [],
  // Other orders to compare with.
  pub readonly kept_orders: List<Order> = [],
  // The projects that were deleted in this period, and haven't been brought back. For all that have
  // ended, ask `ended_projects.statuses`.
  pub readonly ended: List<Ended> = [],
  // What the earlier periods charged.
  pub readonly accounts: Frozen<List<Account>> = Frozen.of([]),
}
  claim have_distinct_names(@services, @projects)
  claim are_users_known(@services, @projects)
  claim every order in @kept_orders { has_each_once(order, @services) }
  claim have_own_accounts(@projects, @accounts.size)
  claim every project in @ended { project.account < @accounts.size }
  // No cap is below what has been allocated already.
  claim every project in @projects {
    is_within(brought_forward(project, @accounts.value), project.cap)
  }
  claim every method { identical(@accounts, old @accounts) }
  // **No fresh start.** A project only comes to have an ended grant's name by being that grant.
  claim every method {
    every project in @projects {
      had_its_name(old self, project) or is_no_namesake(old self, project)
    }
  }
  // A grant stays ended under its name until it's brought back.
  claim every method {
    every number in 0..@accounts.size {
      every name: Text {
        if is_ended_as(old self, number, name) {
          is_ended_as(self, number, name) or @projects.any(project => project.account == number)
        }
      }
    }
  }

pub spec fn have_own_accounts(projects: [Project], accounts: Int) -> Bool {
  every at, project in projects {
    if project.account is some(number) {
      number < accounts and every earlier in 0..at { projects[earlier].account != number }
    }
  }
}

pub spec fn brought_forward(project: Project, accounts: [Account]) -> Usd {
  if project.account is some(number) { accounts.get(number)?.allocated else 0 } else { 0 }
}

pub spec fn is_within(allocated: Usd, cap: Cap?) -> Bool {
  if cap is some(known) { allocated <= known.limit() }
}

// No two services or projects have the same name, even in different case.
pub spec fn have_distinct_names(services: [Service], projects: [Project]) -> Bool {
  services.all_distinct(service => unicode.name_key(service.name))
    and projects.all_distinct(project => unicode.name_key(project.name))
    and every service in services {
      every project in projects { are_distinct(service.name, project.name) }
    }
}

pub spec fn are_distinct(a: Str, b: Str) -> Bool { unicode.name_key(a) != unicode.name_key(b) }

// Every user of a service is a project or another service, so no use is passed over.
pub spec fn are_users_known(services: [Service], projects: [Project]) -> Bool {
  every service in services {
    every user, _ in service.users { user != service.name and is_party(user, services, projects) }
  }
}

spec fn is_party(name: Text, services: [Service], projects: [Project]) -> Bool {
  services.any(service => service.name == name) or projects.any(project => project.name == name)
}

pub spec fn has_each_once(order: [Text], services: [Service]) -> Bool {
  is_permutation(order, services.map(service => service.name))
}

pub fn Plan.new() -> Plan { Plan {} }

// A plan from parts that are known to keep its rules, such as those of a file that has been
// checked.
pub fn Plan.of(
  take services: List<Service>,
  take projects: List<Project>,
  take kept_orders: List<Order>,
  take ended: List<Ended>,
  take accounts: Frozen<List<Account>>,
) -> Plan {
  proved require have_distinct_names(services, projects) and are_users_known(services, projects)
  proved require every order in kept_orders { has_each_once(order, services) }
  proved require have_own_accounts(projects, accounts.size)
  proved require every project in ended { project.account < accounts.size }
  proved require every project in projects {
    is_within(brought_forward(project, accounts.value), project.cap)
  }

  claim identical(result.accounts, accounts)

  Plan { services, projects, kept_orders, ended, accounts }
}

// What the earlier periods allocated to a project.
pub fn Plan.allocated_before(self, at: Size) -> Usd {
  require at < @projects.size

  claim result == brought_forward(@projects[at], @accounts.value)

  if @projects[at].account is some(number) { @accounts[number].allocated } else { 0 }
}

// The most that a project's grant will pay in this period, if it has a cap.
pub fn Plan.room(self, at: Size) -> Usd? {
  require at < @projects.size

  @projects[at].cap.map(cap => cap.limit() - @allocated_before(at))
}

// How the next period opens, if this one is closed with these charges.
pub fn Plan.next_period(self, charges: [Charge]) -> Plan {
  proved require charges.size == @projects.size
  proved require every at, project in @projects {
    is_within(brought_forward(project, @accounts.value) + charges[at].allocated, project.cap)
  }

  claim result.accounts.value == accounts.after(self, charges)
  claim result.kept_orders == @kept_orders and result.ended.is_empty()
  claim result.services.size == @services.size and result.projects.size == @projects.size
  claim every at, service in result.services {
    identical(service, Service { ..@services[at], cost: 0 })
  }

  claim every at, project in result.projects {
    project.name == @projects[at].name
      and project.cap == @projects[at].cap
      and project.account == accounts.number_of(self, at)
  }

  claim every number in 0..@accounts.size {
    every name: Text {
      if is_ended_as(self, number, name) { is_ended_as(result, number, name) }
    }
  }

  numbers = accounts.numbers(self)
  Plan {
    services: @services.map(service => Service { ..service, cost: 0 }),
    projects: List.filled_by(numbers.size, at => Project { ..@projects[at], account: numbers[at] }),
    kept_orders: @kept_orders,
    accounts: Frozen.of(accounts.after(self, charges)),
  }
}

// A *party* is a service or a project. They're numbered in this order, with the services first.
pub fn Plan.names(self) -> List<Text> {
  claim result.size == @services.size + @projects.size
  claim every at, service in @services { result[at] == service.name }
  claim every at, project in @projects { result[@services.size + at] == project.name }

  @order() + @projects.map(project => project.name)
}

pub fn Plan.order(self) -> Order { @services.map(service => service.name) }
