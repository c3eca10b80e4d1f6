// Everything that the treasurer enters. The charges are worked out from it, and are never stored.
import unicode
import ./figures { Amount, Cap, Usage }

pub data Service {
  name: Text,
  cost: Amount,
  // What its use is counted in, such as "staff" or "hours".
  measure: Text,
  // How much each project or other service uses it, by name. One that's left out doesn't use it.
  users: Map<Text, Usage> = Map(),
}

pub fn Service.use_by(self, name: Str) -> Usage { @users.get(name) else 0 }

// A project and the grant that pays for it.
pub data Project { name: Text, cap: Cap? }

pub type Plan {
  // In the order that their pools are emptied.
  pub readonly services: List<Service> = [],
  pub readonly projects: List<Project> = [],
}

pub type BadName = blank | taken(Text)

pub fn BadName.message(self) -> Text {
  match self {
    :blank => "A name can't be blank."
    :taken(name) => "The name {name} is already in use."
  }
}

pub fn Plan.new() -> Plan { Plan {} }

// A *party* is a service or a project. They're numbered in this order, with the services first.
pub fn Plan.names(self) -> List<Text> {
  @services.map(service => service.name) + @projects.map(project => project.name)
}

// Fails unless `name` can be told from every name but the one that it replaces.
fn Plan.check_name(self, name: Str, replaces: Str? = none) {
  key = unicode.name_key(name)
  if key.is_empty() { fail BadName.blank }
  for other in @names() {
    if other != replaces and unicode.name_key(other) == key { fail BadName.taken(other) }
  }
}

// A new service is emptied last.
pub fn Plan.add_service(edit self, name: Str, cost: Amount, measure: Str) {
  @check_name(name)
  @services.push(Service { name, cost, measure })
}

pub fn Plan.change_service(edit self, at: Size, name: Str, cost: Amount, measure: Str) {
  require at < @services.size

  @check_name(name, replaces: @services[at].name)
  @rename_user(@services[at].name, name)
  edit service = @services[at]
  service.name = name
  service.cost = cost
  service.measure = measure
}

pub fn Plan.swap_services(edit self, a: Size, b: Size) {
  require a < @services.size and b < @services.size

  @services.swap(a, b)
}

pub fn Plan.remove_service(edit self, at: Size) {
  require at < @services.size

  @forget_user(@services[at].name)
  @services.remove(at)
}

pub fn Plan.add_project(edit self, name: Str, cap: Cap?) {
  @check_name(name)
  @projects.push(Project { name, cap })
}

pub fn Plan.change_project(edit self, at: Size, name: Str, cap: Cap?) {
  require at < @projects.size

  @check_name(name, replaces: @projects[at].name)
  @rename_user(@projects[at].name, name)
  @projects[at] = Project { name, cap }
}

pub fn Plan.remove_project(edit self, at: Size) {
  require at < @projects.size

  @forget_user(@projects[at].name)
  @projects.remove(at)
}

fn Plan.forget_user(edit self, name: Str) {
  for edit service in @services { _ = service.users.swap_remove(name) }
}

fn Plan.rename_user(edit self, from: Str, to: Str) {
  for edit service in @services {
    if service.users.swap_remove(from) is some(usage) { service.users[to] = usage }
  }
}

pub fn Plan.set_use(edit self, service: Size, party: Size, usage: Usage) {
  require service < @services.size and party < @services.size + @projects.size and party != service

  name = @names()[party]
  edit users = @services[service].users
  if usage == 0 { _ = users.swap_remove(name) } else { users[name] = usage }
}
