// Everything that the treasurer enters for one period. Its charges are worked out from that.
import unicode
import ./accounts { Account }
import ./ended_projects { had_its_name, has_ended, is_ended_as, is_no_namesake }
import ./figures { Amount, Cap, Usage, Usd, dollars }
import ./stepdown { Charge }

pub data Service {
  name: Text,
  cost: Amount,
  // What its use is counted in, such as "staff" or "hours".
  measure: Text,
  // How much each project or other service uses it, by name. One that's left out doesn't use it.
  users: Map<Text, Usage> = Map(),
}

pub fn Service.use_by(self, name: Str) -> Usage { @users.get(name) else 0 }

// A project and the grant that pays for it. It has no account until it has been in a closed period.
pub data Project { name: Text, cap: Cap?, account: Size? = none }

// A project that had an account, under the name that it had when it was deleted.
pub data Ended { name: Text, account: Size }

// The names of the services, first to last.
pub type Order = List<Text>

pub type Plan {
  // In the order that their pools are emptied.
  pub readonly services: List<Service> = [],
  pub readonly projects: List<Project> = [],
  // Other orders to compare with.
  pub readonly kept_orders: List<Order> = [],
  // The projects that were deleted in this period, and haven't been brought back. For all that have
  // ended, ask `ended_projects.statuses`.
  pub readonly ended: List<Ended> = [],
  // What the earlier periods charged.
  pub readonly accounts: Frozen<List<Account>> = Frozen.of([]),
}
  claim have_distinct_names(@services, @projects)
  claim are_users_known(@services, @projects)
  claim every order in @kept_orders { has_each_once(order, @services) }
  claim have_own_accounts(@projects, @accounts.size)
  claim every project in @ended { project.account < @accounts.size }
  // No cap is below what has been allocated already.
  claim every project in @projects {
    is_within(brought_forward(project, @accounts.value), project.cap)
  }
  claim every method { identical(@accounts, old @accounts) }
  // **No fresh start.** A project only comes to have an ended grant's name by being that grant.
  claim every method {
    every project in @projects {
      had_its_name(old self, project) or is_no_namesake(old self, project)
    }
  }
  // A grant stays ended under its name until it's brought back.
  claim every method {
    every number in 0..@accounts.size {
      every name: Text {
        if is_ended_as(old self, number, name) {
          is_ended_as(self, number, name) or @projects.any(project => project.account == number)
        }
      }
    }
  }

pub spec fn have_own_accounts(projects: [Project], accounts: Int) -> Bool {
  every at, project in projects {
    if project.account is some(number) {
      number < accounts and every earlier in 0..at { projects[earlier].account != number }
    }
  }
}

pub spec fn brought_forward(project: Project, accounts: [Account]) -> Usd {
  if project.account is some(number) { accounts.get(number)?.allocated else 0 } else { 0 }
}

pub spec fn is_within(allocated: Usd, cap: Cap?) -> Bool {
  if cap is some(known) { allocated <= known.limit() }
}

// No two services or projects have the same name, even in different case.
pub spec fn have_distinct_names(services: [Service], projects: [Project]) -> Bool {
  services.all_distinct(service => unicode.name_key(service.name))
    and projects.all_distinct(project => unicode.name_key(project.name))
    and every service in services {
      every project in projects { are_distinct(service.name, project.name) }
    }
}

pub spec fn are_distinct(a: Str, b: Str) -> Bool { unicode.name_key(a) != unicode.name_key(b) }

// Every user of a service is a project or another service, so no use is passed over.
pub spec fn are_users_known(services: [Service], projects: [Project]) -> Bool {
  every service in services {
    every user, _ in service.users { user != service.name and is_party(user, services, projects) }
  }
}

spec fn is_party(name: Text, services: [Service], projects: [Project]) -> Bool {
  services.any(service => service.name == name) or projects.any(project => project.name == name)
}

pub spec fn has_each_once(order: [Text], services: [Service]) -> Bool {
  is_permutation(order, services.map(service => service.name))
}

pub type BadName = blank | taken(Text) | ended(Text)

pub fn BadName.message(self) -> Text {
  match self {
    :blank => "A name can't be blank."
    :taken(name) => "The name {name} is already in use."
    :ended(name) => "{name} is an ended project's name. A new grant needs a new name."
  }
}

// A cap is below what the earlier periods allocated, which is this much.
pub data CapTooLow { allocated: Usd }

pub fn CapTooLow.message(self) -> Text {
  "The cap can't be below the {dollars(@allocated)} that closed periods allocated."
}

pub fn Plan.new() -> Plan { Plan {} }

// A plan from parts that are known to keep its rules, such as those of a file that has been
// checked.
pub fn Plan.of(
  take services: List<Service>,
  take projects: List<Project>,
  take kept_orders: List<Order>,
  take ended: List<Ended>,
  take accounts: Frozen<List<Account>>,
) -> Plan {
  proved require have_distinct_names(services, projects) and are_users_known(services, projects)
  proved require every order in kept_orders { has_each_once(order, services) }
  proved require have_own_accounts(projects, accounts.size)
  proved require every project in ended { project.account < accounts.size }
  proved require every project in projects {
    is_within(brought_forward(project, accounts.value), project.cap)
  }

  claim identical(result.accounts, accounts)

  Plan { services, projects, kept_orders, ended, accounts }
}

// What the earlier periods allocated to a project.
pub fn Plan.allocated_before(self, at: Size) -> Usd {
  require at < @projects.size

  claim result == brought_forward(@projects[at], @accounts.value)

  if @projects[at].account is some(number) { @accounts[number].allocated } else { 0 }
}

// The most that a project's grant will pay in this period, if it has a cap.
pub fn Plan.room(self, at: Size) -> Usd? {
  require at < @projects.size

  @projects[at].cap.map(cap => cap.limit() - @allocated_before(at))
}

// How the next period opens, if this one is closed with these charges.
pub fn Plan.next_period(self, charges: [Charge]) -> Plan {
  proved require charges.size == @projects.size
  proved require every at, project in @projects {
    is_within(brought_forward(project, @accounts.value) + charges[at].allocated, project.cap)
  }

  claim result.accounts.value == accounts.after(self, charges)
  claim result.kept_orders == @kept_orders and result.ended.is_empty()
  claim result.services.size == @services.size and result.projects.size == @projects.size
  claim every at, service in result.services {
    identical(service, Service { ..@services[at], cost: 0 })
  }

  claim every at, project in result.projects {
    project.name == @projects[at].name
      and project.cap == @projects[at].cap
      and project.account == accounts.number_of(self, at)
  }

  claim every number in 0..@accounts.size {
    every name: Text {
      if is_ended_as(self, number, name) { is_ended_as(result, number, name) }
    }
  }

  numbers = accounts.numbers(self)
  Plan {
    services: @services.map(service => Service { ..service, cost: 0 }),
    projects: List.filled_by(numbers.size, at => Project { ..@projects[at], account: numbers[at] }),
    kept_orders: @kept_orders,
    accounts: Frozen.of(accounts.after(self, charges)),
  }
}

// A *party* is a service or a project. They're numbered in this order, with the services first.
pub fn Plan.names(self) -> List<Text> {
  claim result.size == @services.size + @projects.size
  claim every at, service in @services { result[at] == service.name }
  claim every at, project in @projects { result[@services.size + at] == project.name }

  @order() + @projects.map(project => project.name)
}

pub fn Plan.order(self) -> Order { @services.map(service => service.name) }

// How much a party uses a service, by their numbers, which a change of name doesn't affect.
spec fn use_of(plan: Plan, service: Int, party: Int) -> Usage {
  name = if party < plan.services.size {
    plan.services[party].name
  } else {
    plan.projects[party - plan.services.size].name
  }

  plan.services[service].users.get(name) else 0
}

spec fn party_count(plan: Plan) -> Int { plan.services.size + plan.projects.size }

spec fn have_same_uses(a: Plan, b: Plan) -> Bool {
  a.services.size == b.services.size
    and a.projects.size == b.projects.size
    and every service in 0..a.services.size {
      every party in 0..party_count(a) { use_of(a, service, party) == use_of(b, service, party) }
    }
}

// The two have the same name, cost and measure.
spec fn differ_only_in_users(a: Service, b: Service) -> Bool {
  a.name == b.name and a.cost == b.cost and a.measure == b.measure
}

// `name` isn't blank, and can be told from every name but the one that it replaces.
spec fn is_free(plan: Plan, name: Str, replaces: Str?) -> Bool {
  not unicode.name_key(name).is_empty()
    and plan.services.all(service => service.name == replaces or are_distinct(service.name, name))
    and plan.projects.all(project => project.name == replaces or are_distinct(project.name, name))
}

fn Plan.check_name(self, name: Str, replaces: Str? = none) {
  claim succeeds == is_free(self, name, replaces)

  key = unicode.name_key(name)
  if key.is_empty() { fail BadName.blank }
  for other in @names() {
    if other != replaces and unicode.name_key(other) == key { fail BadName.taken(other) }
  }
}

// A new service is emptied last, in the kept orders too.
pub fn Plan.add_service(edit self, name: Str, cost: Amount, measure: Str) {
  claim succeeds == is_free(old self, name, none)
  claim if fails { identical(self, old self) }
  claim identical(@projects, old @projects)
  claim if succeeds {
    @services.size == old @services.size + 1
      and identical(@services[..@services.size - 1], old @services)
      and @services[@services.size - 1] == Service { name, cost, measure }
  }

  claim if succeeds {
    @kept_orders == (old @kept_orders).map(order => order + [name])
  }

  // It doesn't inherit the uses of anyone who had its name.
  claim if succeeds {
    every service in @services { not service.users.has(name) }
  }

  @check_name(name)
  @services.push(Service { name, cost, measure })
  for edit order in @kept_orders { order.push(name) }

  // Without this step, the proof that users are still known takes a long search.
  prove every at, service in old @services { @services[at].name == service.name }
}

pub fn Plan.change_service(edit self, at: Size, name: Str, cost: Amount, measure: Str) {
  require at < @services.size

  claim succeeds == is_free(old self, name, (old @services)[at].name)
  claim if fails { identical(self, old self) }
  claim if succeeds {
    @services[at].name == name and @services[at].cost == cost and @services[at].measure == measure
  }

  claim if succeeds {
    @kept_orders == (old @kept_orders).map(order => renamed(order, (old @services)[at].name, name))
  }

  // Every use and cap is as it was, and so is each other service.
  claim have_same_uses(self, old self) and identical(@projects, old @projects)
  claim every other, service in @services {
    other == at or differ_only_in_users(service, (old @services)[other])
  }

  @check_name(name, replaces: @services[at].name)
  previous = copy @services[at].name
  rename_user(edit @services, previous, name)
  rename_in_orders(edit @kept_orders, previous, name)
  edit service = @services[at]
  service.name = name
  service.cost = cost
  service.measure = measure

  spec names = (old @services).map(each => each.name)
  prove @services.map(each => each.name) == renamed(names, previous, name)
  prove every order in old @kept_orders {
    is_permutation(renamed(order, previous, name), renamed(names, previous, name))
  } by {
    permutation_map(order, names, each => if each == previous { name } else { each })
  }
}

pub fn Plan.swap_services(edit self, a: Size, b: Size) {
  require a < @services.size and b < @services.size

  claim identical(@services, (old @services).swapped(a, b))
  claim is_reordering(self, old self)

  @services.swap(a, b)
}

pub fn Plan.remove_service(edit self, at: Size) {
  require at < @services.size

  spec removed = (old @services)[at].name
  claim @services.size == old @services.size - 1 and identical(@projects, old @projects)
  claim every left, service in @services {
    has_user_forgotten((old @services).without(at)[left], service, removed)
  }

  claim @kept_orders == (old @kept_orders).map(order => order.filter(name => name != removed))

  name = copy @services[at].name
  forget_user(edit @services, name)
  for edit order in @kept_orders { order.retain(other => other != name) }

  // Without this step, the proof that users are still known takes a long search.
  prove every service in @services {
    every user, _ in service.users {
      user != name and user != service.name and is_party(user, old @services, @projects)
    }
  }

  @services.remove(at)

  // Every other service is still there, so its uses still have a known user.
  prove every was, service in old @services {
    was == at or @services[if was < at { was } else { was - 1 }].name == service.name
  }
}

fn Plan.check_cap(self, project: Project) {
  claim succeeds == is_within(brought_forward(project, @accounts.value), project.cap)

  number = project.account else return
  allocated = @accounts[number].allocated
  if project.cap is some(cap) and cap.limit() < allocated { fail CapTooLow { allocated } }
}

// Under an ended project's name, this brings that one back.
pub fn Plan.add_project(edit self, name: Str, cap: Cap?) {
  spec added = Project { name, cap, account: ended_projects.find(old self, name)?.account }
  claim succeeds
    == (is_free(old self, name, none) and is_within(brought_forward(added, @accounts.value), cap))
  claim if fails { identical(self, old self) }
  claim if succeeds { @projects == old @projects + [added] }
  claim identical(@services, old @services) and @kept_orders == old @kept_orders

  // It doesn't inherit the uses of anyone who had its name.
  claim if succeeds {
    every service in @services { not service.users.has(name) }
  }

  @check_name(name)
  project = Project { name, cap, account: ended_projects.find(self, name)?.account }
  @check_cap(project)
  @ended.retain(ended => ended.account != project.account)
  @projects.push(project)
}

pub fn Plan.change_project(edit self, at: Size, name: Str, cap: Cap?) {
  require at < @projects.size

  spec was = (old @projects)[at]
  spec takes_ended_name = are_distinct(was.name, name) and has_ended(old self, name)
  claim succeeds
    == (is_free(old self, name, was.name)
      and not takes_ended_name
      and is_within(brought_forward(was, @accounts.value), cap))
  claim if fails { identical(self, old self) }
  claim if succeeds {
    @projects == (old @projects).with_item_at(at, Project { name, cap, account: was.account })
  }

  // Every use, service and kept order is as it was.
  claim have_same_uses(self, old self) and @kept_orders == old @kept_orders
  claim every each, service in @services { differ_only_in_users(service, (old @services)[each]) }

  @check_name(name, replaces: @projects[at].name)

  // In an older plan it may have an ended one's name already, and then it can keep that.
  is_renamed = unicode.name_key(name) != unicode.name_key(@projects[at].name)
  if is_renamed and ended_projects.find(self, name) is some(ended) {
    fail BadName.ended(ended.name)
  }

  changed = Project { ..@projects[at], name, cap }
  @check_cap(changed)
  rename_user(edit @services, @projects[at].name, name)
  @projects[at] = changed
}

pub fn Plan.remove_project(edit self, at: Size) {
  require at < @projects.size

  claim @ended == match (old @projects)[at].account {
    some(account) => old @ended + [Ended { name: (old @projects)[at].name, account }]
    none => old @ended
  }

  // If it has had a share, it can be brought back by this name.
  spec was = (old @projects)[at]
  claim if was.account is some(number) and @accounts[number].has_had_share() {
    is_ended_as(self, number, was.name)
  }

  claim @projects == (old @projects).without(at) and @kept_orders == old @kept_orders
  claim @services.size == old @services.size
  claim every each, service in @services {
    has_user_forgotten((old @services)[each], service, (old @projects)[at].name)
  }

  forget_user(edit @services, @projects[at].name)
  if @projects[at].account is some(account) {
    @ended.push(Ended { name: @projects[at].name, account })
  }

  @projects.remove(at)
}

// That one use is gone, and all else is as it was.
spec fn has_user_forgotten(was: Service, now: Service, name: Str) -> Bool {
  differ_only_in_users(was, now)
    and not now.users.has(name)
    and every user: Text { user == name or now.users.get(user) == was.users.get(user) }
}

fn forget_user(edit services: List<Service>, name: Str) {
  claim services.size == (old services).size
  claim every at, service in services { has_user_forgotten((old services)[at], service, name) }

  for edit service in services { _ = service.users.swap_remove(name) }
}

// That one use is under its new name, and all else is as it was.
spec fn has_user_renamed(was: Service, now: Service, from: Str, to: Str) -> Bool {
  differ_only_in_users(was, now)
    and now.users.get(to) == (was.users.get(from) else was.users.get(to))
    and (from == to or not now.users.has(from))
    and every user: Text {
      user == from or user == to or now.users.get(user) == was.users.get(user)
    }
}

fn rename_user(edit services: List<Service>, from: Str, to: Str) {
  claim services.size == (old services).size
  claim every at, service in services { has_user_renamed((old services)[at], service, from, to) }

  for edit service in services {
    if service.users.swap_remove(from) is some(usage) { service.users[to] = usage }
  }
}

fn rename_in_orders(edit orders: List<Order>, from: Str, to: Str) {
  claim orders.size == (old orders).size
  claim every at, order in orders { order == renamed((old orders)[at], from, to) }

  for edit order in orders {
    order = order.map(name => if name == from { copy to } else { copy name })
  }
}

spec fn renamed(names: [Text], from: Text, to: Text) -> [Text] {
  names.map(name => if name == from { to } else { name })
}

pub fn Plan.set_use(edit self, service: Size, party: Size, usage: Usage) {
  require service < @services.size and party < @services.size + @projects.size and party != service

  claim identical(@projects, old @projects) and @kept_orders == old @kept_orders
  claim @services.size == old @services.size
  claim every at, each in @services { differ_only_in_users(each, (old @services)[at]) }

  // Just that one use changes.
  claim every at in 0..@services.size {
    every user in 0..party_count(self) {
      use_of(self, at, user)
        == if at == service and user == party { usage } else { use_of(old self, at, user) }
    }
  }

  name = @names()[party]
  edit users = @services[service].users
  if usage == 0 { _ = users.swap_remove(name) } else { users[name] = usage }
}

// Keeps the present order, unless it's already kept, and returns its place among the kept orders.
pub fn Plan.keep_order(edit self) -> Size {
  claim identical(@services, old @services) and identical(@projects, old @projects)
  claim (old @kept_orders).is_prefix_of(@kept_orders) and @kept_orders[result] == @order()

  order = @order()
  if @kept_orders.find(order) is some(at) { return at }
  @kept_orders.push(order)
  @kept_orders.size - 1
}

pub fn Plan.remove_kept_order(edit self, at: Size) {
  require at < @kept_orders.size

  claim identical(self, Plan { ..old self, kept_orders: (old @kept_orders).without(at) })

  @kept_orders.remove(at)
}

// Every cost, use, cap and kept order is the same, and only the order of the pools may differ.
pub spec fn is_reordering(a: Plan, b: Plan) -> Bool {
  is_permutation(a.services, b.services)
    and a.projects == b.projects
    and a.kept_orders == b.kept_orders
    and a.ended == b.ended
    and identical(a.accounts, b.accounts)
}

// The same figures, with the pools in one of the kept orders.
pub fn Plan.in_kept_order(self, at: Size) -> Plan {
  require at < @kept_orders.size

  claim result.order() == @kept_orders[at]
  claim is_reordering(result, self)

  services = @kept_orders[at].map(name => {
    copy @services.first_where(service => service.name == name)
      else panic("a kept order names services")
  })

  prove services.map(service => service.name) == @kept_orders[at]
  proof same_names_same_services(services, @services)
  Plan {
    services,
    projects: @projects,
    kept_orders: @kept_orders,
    ended: @ended,
    accounts: @accounts,
  }
}

// Services are told apart by their names, so having each name once is having each service once.
proof fn same_names_same_services(chosen: [Service], all: [Service]) {
  require all.all_distinct(service => service.name)
  require every service in chosen { all.any(other => identical(other, service)) }
  require has_each_once(chosen.map(service => service.name), all)

  claim is_permutation(chosen, all)

  if all.is_empty() { return }
  permutation_map(
    chosen.map(service => service.name),
    all.map(service => service.name),
    name => service_named(all, name),
  )
  prove identical(all.map(service => service.name).map(name => service_named(all, name)), all)
  prove identical(chosen.map(service => service.name).map(name => service_named(all, name)), chosen)
}

spec fn service_named(services: [Service], name: Text) -> Service {
  require not services.is_empty()

  services.first_where(service => service.name == name) else services[0]
}
