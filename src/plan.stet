// Everything that the treasurer enters. The charges are worked out from it, and are never stored.
import json { Json }
import unicode
import ./figures { Amount, Cap, Usage }

pub data Service {
  name: Text,
  cost: Amount,
  // What its use is counted in, such as "staff" or "hours".
  measure: Text,
  // How much each project or other service uses it, by name. One that's left out doesn't use it.
  users: Map<Text, Usage> = Map(),
}

pub fn Service.use_by(self, name: Str) -> Usage { @users.get(name) else 0 }

// A project and the grant that pays for it.
pub data Project { name: Text, cap: Cap? }

// The names of the services, first to last.
pub type Order = List<Text>

pub type Plan {
  // In the order that their pools are emptied.
  pub readonly services: List<Service> = [],
  pub readonly projects: List<Project> = [],
  // Other orders to compare with. Each has every service's name once.
  pub readonly kept_orders: List<Order> = [],
}

pub type BadName = blank | taken(Text)

pub fn BadName.message(self) -> Text {
  match self {
    :blank => "A name can't be blank."
    :taken(name) => "The name {name} is already in use."
  }
}

pub fn Plan.new() -> Plan { Plan {} }

// A *party* is a service or a project. They're numbered in this order, with the services first.
pub fn Plan.names(self) -> List<Text> {
  claim result.size == @services.size + @projects.size
  claim every at, service in @services { result[at] == service.name }
  claim every at, project in @projects { result[@services.size + at] == project.name }

  @order() + @projects.map(project => project.name)
}

pub fn Plan.order(self) -> Order { @services.map(service => service.name) }

// Fails unless `name` can be told from every name but the one that it replaces.
fn Plan.check_name(self, name: Str, replaces: Str? = none) {
  key = unicode.name_key(name)
  if key.is_empty() { fail BadName.blank }
  for other in @names() {
    if other != replaces and unicode.name_key(other) == key { fail BadName.taken(other) }
  }
}

// A new service is emptied last, in the kept orders too.
pub fn Plan.add_service(edit self, name: Str, cost: Amount, measure: Str) {
  @check_name(name)
  @services.push(Service { name, cost, measure })
  for edit order in @kept_orders { order.push(name) }
}

pub fn Plan.change_service(edit self, at: Size, name: Str, cost: Amount, measure: Str) {
  require at < @services.size

  @check_name(name, replaces: @services[at].name)
  @rename(@services[at].name, name)
  edit service = @services[at]
  service.name = name
  service.cost = cost
  service.measure = measure
}

pub fn Plan.swap_services(edit self, a: Size, b: Size) {
  require a < @services.size and b < @services.size

  @services.swap(a, b)
}

pub fn Plan.remove_service(edit self, at: Size) {
  require at < @services.size

  @forget(@services[at].name)
  @services.remove(at)
}

pub fn Plan.add_project(edit self, name: Str, cap: Cap?) {
  @check_name(name)
  @projects.push(Project { name, cap })
}

pub fn Plan.change_project(edit self, at: Size, name: Str, cap: Cap?) {
  require at < @projects.size

  @check_name(name, replaces: @projects[at].name)
  @rename(@projects[at].name, name)
  @projects[at] = Project { name, cap }
}

pub fn Plan.remove_project(edit self, at: Size) {
  require at < @projects.size

  @forget(@projects[at].name)
  @projects.remove(at)
}

fn Plan.forget(edit self, name: Str) {
  for edit service in @services { _ = service.users.swap_remove(name) }
  for edit order in @kept_orders { order.retain(other => other != name) }
}

fn Plan.rename(edit self, from: Str, to: Str) {
  for edit service in @services {
    if service.users.swap_remove(from) is some(usage) { service.users[to] = usage }
  }

  for edit order in @kept_orders {
    if order.find_where(name => name == from) is some(at) { order[at] = to }
  }
}

pub fn Plan.set_use(edit self, service: Size, party: Size, usage: Usage) {
  require service < @services.size and party < @services.size + @projects.size and party != service

  name = @names()[party]
  edit users = @services[service].users
  if usage == 0 { _ = users.swap_remove(name) } else { users[name] = usage }
}

// Keeps the present order, unless it's already kept, and returns its place among the kept orders.
pub fn Plan.keep_order(edit self) -> Size {
  order = @order()
  if @kept_orders.find(order) is some(at) { return at }
  @kept_orders.push(order)
  @kept_orders.size - 1
}

pub fn Plan.remove_kept_order(edit self, at: Size) {
  require at < @kept_orders.size

  @kept_orders.remove(at)
}

// The same figures, with the pools in one of the kept orders.
pub fn Plan.in_kept_order(self, at: Size) -> Plan {
  require at < @kept_orders.size

  services = @kept_orders[at].map(name => {
    copy @services.first_where(service => service.name == name)
      else panic("a kept order names services")
  })

  Plan { services, projects: @projects, kept_orders: @kept_orders }
}

// The file's layout. It may have been edited by hand, so it only becomes a Plan once it's checked.
data Saved { services: List<Service>, projects: List<Project>, kept_orders: List<Order> = [] }
Saved is Json { is_saved = true }

pub data Unreadable { reason: Text }

pub fn Plan.to_json(self) -> Text {
  saved = Saved { services: @services, projects: @projects, kept_orders: @kept_orders }
  json.pretty(json.encode(saved)) + "\n"
}

pub fn Plan.from_json(bytes: [u8]) -> Plan fails Unreadable {
  Saved { services, projects, kept_orders } = json.decode_saved<Saved>(bytes) catch e {
    fail Unreadable { reason: "{e}" }
  }

  plan = Plan { services, projects, kept_orders }
  if plan.flaw() is some(reason) { fail Unreadable { reason } }
  plan
}

// Looks for anything that Plan's methods would never have let in.
fn Plan.flaw(self) -> Text? {
  names = Set.of(@names())
  var keys = Set<Text>()
  for name in @names() {
    key = unicode.name_key(name)
    if key.is_empty() { return "a name is blank" }
    if not keys.add(key) { return "the name {name} is used twice" }
  }

  for service in @services {
    for user, _ in service.users {
      if user == service.name { return "{user} is listed as its own user" }
      if not names.has(user) { return "{service.name} has an unknown user, {user}" }
    }
  }

  services = @order().sorted()
  if @kept_orders.any(order => order.sorted() != services) {
    return "a kept order doesn't have each service once"
  }

  none
}
