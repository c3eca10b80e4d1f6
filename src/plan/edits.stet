// Adding, changing and deleting services and projects, and setting a use.
part of plan

pub type BadName = blank | taken(Text) | ended(Text)

pub fn BadName.message(self) -> Text {
  match self {
    :blank => "A name can't be blank."
    :taken(name) => "The name {name} is already in use."
    :ended(name) => "{name} is an ended project's name. A new grant needs a new name."
  }
}

// A cap is below what the earlier periods allocated, which is this much.
pub data CapTooLow { allocated: Usd }

pub fn CapTooLow.message(self) -> Text {
  "The cap can't be below the {dollars(@allocated)} that closed periods allocated."
}

// How much a party uses a service, by their numbers, which a change of name doesn't affect.
spec fn use_of(plan: Plan, service: Int, party: Int) -> Usage {
  name = if party < plan.services.size {
    plan.services[party].name
  } else {
    plan.projects[party - plan.services.size].name
  }

  plan.services[service].users.get(name) else 0
}

spec fn party_count(plan: Plan) -> Int { plan.services.size + plan.projects.size }

spec fn have_same_uses(a: Plan, b: Plan) -> Bool {
  a.services.size == b.services.size
    and a.projects.size == b.projects.size
    and every service in 0..a.services.size {
      every party in 0..party_count(a) { use_of(a, service, party) == use_of(b, service, party) }
    }
}

// The two have the same name, cost and measure.
spec fn differ_only_in_users(a: Service, b: Service) -> Bool {
  a.name == b.name and a.cost == b.cost and a.measure == b.measure
}

// `name` isn't blank, and can be told from every name but the one that it replaces.
spec fn is_free(plan: Plan, name: Str, replaces: Str?) -> Bool {
  not unicode.name_key(name).is_empty()
    and plan.services.all(service => service.name == replaces or are_distinct(service.name, name))
    and plan.projects.all(project => project.name == replaces or are_distinct(project.name, name))
}

fn Plan.check_name(self, name: Str, replaces: Str? = none) {
  claim succeeds == is_free(self, name, replaces)

  key = unicode.name_key(name)
  if key.is_empty() { fail BadName.blank }
  for other in @names() {
    if other != replaces and unicode.name_key(other) == key { fail BadName.taken(other) }
  }
}

// A new service is emptied last, in the kept orders too.
pub fn Plan.add_service(edit self, name: Str, cost: Amount, measure: Str) {
  claim succeeds == is_free(old self, name, none)
  claim if fails { identical(self, old self) }
  claim identical(@projects, old @projects)
  claim if succeeds {
    @services.size == old @services.size + 1
      and identical(@services[..@services.size - 1], old @services)
      and @services[@services.size - 1] == Service { name, cost, measure }
  }

  claim if succeeds {
    @kept_orders == (old @kept_orders).map(order => order + [name])
  }

  // It doesn't inherit the uses of anyone who had its name.
  claim if succeeds {
    every service in @services { not service.users.has(name) }
  }

  @check_name(name)
  @services.push(Service { name, cost, measure })
  for edit order in @kept_orders { order.push(name) }

  // Without this step, the proof that users are still known takes a long search.
  prove every at, service in old @services { @services[at].name == service.name }
}

pub fn Plan.change_service(edit self, at: Size, name: Str, cost: Amount, measure: Str) {
  require at < @services.size

  claim succeeds == is_free(old self, name, (old @services)[at].name)
  claim if fails { identical(self, old self) }
  claim if succeeds {
    @services[at].name == name and @services[at].cost == cost and @services[at].measure == measure
  }

  claim if succeeds {
    @kept_orders == (old @kept_orders).map(order => renamed(order, (old @services)[at].name, name))
  }

  // Every use and cap is as it was, and so is each other service.
  claim have_same_uses(self, old self) and identical(@projects, old @projects)
  claim every other, service in @services {
    other == at or differ_only_in_users(service, (old @services)[other])
  }

  @check_name(name, replaces: @services[at].name)
  previous = copy @services[at].name
  rename_user(edit @services, previous, name)
  rename_in_orders(edit @kept_orders, previous, name)
  edit service = @services[at]
  service.name = name
  service.cost = cost
  service.measure = measure

  spec names = (old @services).map(each => each.name)
  prove @services.map(each => each.name) == renamed(names, previous, name)
  prove every order in old @kept_orders {
    is_permutation(renamed(order, previous, name), renamed(names, previous, name))
  } by {
    permutation_map(order, names, each => if each == previous { name } else { each })
  }
}

pub fn Plan.remove_service(edit self, at: Size) {
  require at < @services.size

  spec removed = (old @services)[at].name
  claim @services.size == old @services.size - 1 and identical(@projects, old @projects)
  claim every left, service in @services {
    has_user_forgotten((old @services).without(at)[left], service, removed)
  }

  claim @kept_orders == (old @kept_orders).map(order => order.filter(name => name != removed))

  name = copy @services[at].name
  forget_user(edit @services, name)
  for edit order in @kept_orders { order.retain(other => other != name) }

  // Without this step, the proof that users are still known takes a long search.
  prove every service in @services {
    every user, _ in service.users {
      user != name and user != service.name and is_party(user, old @services, @projects)
    }
  }

  @services.remove(at)

  // Every other service is still there, so its uses still have a known user.
  prove every was, service in old @services {
    was == at or @services[if was < at { was } else { was - 1 }].name == service.name
  }
}

fn Plan.check_cap(self, project: Project) {
  claim succeeds == is_within(brought_forward(project, @accounts.value), project.cap)

  number = project.account else return
  allocated = @accounts[number].allocated
  if project.cap is some(cap) and cap.limit() < allocated { fail CapTooLow { allocated } }
}

// Under an ended project's name, this brings that one back.
pub fn Plan.add_project(edit self, name: Str, cap: Cap?) {
  spec added = Project { name, cap, account: ended_projects.find(old self, name)?.account }
  claim succeeds
    == (is_free(old self, name, none) and is_within(brought_forward(added, @accounts.value), cap))
  claim if fails { identical(self, old self) }
  claim if succeeds { @projects == old @projects + [added] }
  claim identical(@services, old @services) and @kept_orders == old @kept_orders

  // It doesn't inherit the uses of anyone who had its name.
  claim if succeeds {
    every service in @services { not service.users.has(name) }
  }

  @check_name(name)
  project = Project { name, cap, account: ended_projects.find(self, name)?.account }
  @check_cap(project)
  @ended.retain(ended => ended.account != project.account)
  @projects.push(project)
}

pub fn Plan.change_project(edit self, at: Size, name: Str, cap: Cap?) {
  require at < @projects.size

  spec was = (old @projects)[at]
  spec takes_ended_name = are_distinct(was.name, name) and has_ended(old self, name)
  claim succeeds
    == (is_free(old self, name, was.name)
      and not takes_ended_name
      and is_within(brought_forward(was, @accounts.value), cap))
  claim if fails { identical(self, old self) }
  claim if succeeds {
    @projects == (old @projects).with_item_at(at, Project { name, cap, account: was.account })
  }

  // Every use, service and kept order is as it was.
  claim have_same_uses(self, old self) and @kept_orders == old @kept_orders
  claim every each, service in @services { differ_only_in_users(service, (old @services)[each]) }

  @check_name(name, replaces: @projects[at].name)

  // In an older plan it may have an ended one's name already, and then it can keep that.
  is_renamed = unicode.name_key(name) != unicode.name_key(@projects[at].name)
  if is_renamed and ended_projects.find(self, name) is some(ended) {
    fail BadName.ended(ended.name)
  }

  changed = Project { ..@projects[at], name, cap }
  @check_cap(changed)
  rename_user(edit @services, @projects[at].name, name)
  @projects[at] = changed
}

pub fn Plan.remove_project(edit self, at: Size) {
  require at < @projects.size

  claim @ended == match (old @projects)[at].account {
    some(account) => old @ended + [Ended { name: (old @projects)[at].name, account }]
    none => old @ended
  }

  // If it has had a share, it can be brought back by this name.
  spec was = (old @projects)[at]
  claim if was.account is some(number) and @accounts[number].has_had_share() {
    is_ended_as(self, number, was.name)
  }

  claim @projects == (old @projects).without(at) and @kept_orders == old @kept_orders
  claim @services.size == old @services.size
  claim every each, service in @services {
    has_user_forgotten((old @services)[each], service, (old @projects)[at].name)
  }

  forget_user(edit @services, @projects[at].name)
  if @projects[at].account is some(account) {
    @ended.push(Ended { name: @projects[at].name, account })
  }

  @projects.remove(at)
}

// That one use is gone, and all else is as it was.
spec fn has_user_forgotten(was: Service, now: Service, name: Str) -> Bool {
  differ_only_in_users(was, now)
    and not now.users.has(name)
    and every user: Text { user == name or now.users.get(user) == was.users.get(user) }
}

fn forget_user(edit services: List<Service>, name: Str) {
  claim services.size == (old services).size
  claim every at, service in services { has_user_forgotten((old services)[at], service, name) }

  for edit service in services { _ = service.users.swap_remove(name) }
}

// That one use is under its new name, and all else is as it was.
spec fn has_user_renamed(was: Service, now: Service, from: Str, to: Str) -> Bool {
  differ_only_in_users(was, now)
    and now.users.get(to) == (was.users.get(from) else was.users.get(to))
    and (from == to or not now.users.has(from))
    and every user: Text {
      user == from or user == to or now.users.get(user) == was.users.get(user)
    }
}

fn rename_user(edit services: List<Service>, from: Str, to: Str) {
  claim services.size == (old services).size
  claim every at, service in services { has_user_renamed((old services)[at], service, from, to) }

  for edit service in services {
    if service.users.swap_remove(from) is some(usage) { service.users[to] = usage }
  }
}

fn rename_in_orders(edit orders: List<Order>, from: Str, to: Str) {
  claim orders.size == (old orders).size
  claim every at, order in orders { order == renamed((old orders)[at], from, to) }

  for edit order in orders {
    order = order.map(name => if name == from { copy to } else { copy name })
  }
}

spec fn renamed(names: [Text], from: Text, to: Text) -> [Text] {
  names.map(name => if name == from { to } else { name })
}

pub fn Plan.set_use(edit self, service: Size, party: Size, usage: Usage) {
  require service < @services.size and party < @services.size + @projects.size and party != service

  claim identical(@projects, old @projects) and @kept_orders == old @kept_orders
  claim @services.size == old @services.size
  claim every at, each in @services { differ_only_in_users(each, (old @services)[at]) }

  // Just that one use changes.
  claim every at in 0..@services.size {
    every user in 0..party_count(self) {
      use_of(self, at, user)
        == if at == service and user == party { usage } else { use_of(old self, at, user) }
    }
  }

  name = @names()[party]
  edit users = @services[service].users
  if usage == 0 { _ = users.swap_remove(name) } else { users[name] = usage }
}
