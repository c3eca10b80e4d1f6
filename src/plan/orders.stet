// Moving a pool, and the orders that are kept to compare with.
part of plan

pub fn Plan.swap_services(edit self, a: Size, b: Size) {
  require a < @services.size and b < @services.size

  claim identical(@services, (old @services).swapped(a, b))
  claim is_reordering(self, old self)

  @services.swap(a, b)
}

// Keeps the present order, unless it's already kept, and returns its place among the kept orders.
pub fn Plan.keep_order(edit self) -> Size {
  claim identical(@services, old @services) and identical(@projects, old @projects)
  claim (old @kept_orders).is_prefix_of(@kept_orders) and @kept_orders[result] == @order()

  order = @order()
  if @kept_orders.find(order) is some(at) { return at }
  @kept_orders.push(order)
  @kept_orders.size - 1
}

pub fn Plan.remove_kept_order(edit self, at: Size) {
  require at < @kept_orders.size

  claim identical(self, Plan { ..old self, kept_orders: (old @kept_orders).without(at) })

  @kept_orders.remove(at)
}

// Every cost, use, cap and kept order is the same, and only the order of the pools may differ.
pub spec fn is_reordering(a: Plan, b: Plan) -> Bool {
  is_permutation(a.services, b.services)
    and a.projects == b.projects
    and a.kept_orders == b.kept_orders
    and a.ended == b.ended
    and identical(a.accounts, b.accounts)
}

// The same figures, with the pools in one of the kept orders.
pub fn Plan.in_kept_order(self, at: Size) -> Plan {
  require at < @kept_orders.size

  claim result.order() == @kept_orders[at]
  claim is_reordering(result, self)

  services = @kept_orders[at].map(name => {
    copy @services.first_where(service => service.name == name)
      else panic("a kept order names services")
  })

  prove services.map(service => service.name) == @kept_orders[at]
  proof same_names_same_services(services, @services)
  Plan {
    services,
    projects: @projects,
    kept_orders: @kept_orders,
    ended: @ended,
    accounts: @accounts,
  }
}

// Services are told apart by their names, so having each name once is having each service once.
proof fn same_names_same_services(chosen: [Service], all: [Service]) {
  require all.all_distinct(service => service.name)
  require every service in chosen { all.any(other => identical(other, service)) }
  require has_each_once(chosen.map(service => service.name), all)

  claim is_permutation(chosen, all)

  if all.is_empty() { return }
  permutation_map(
    chosen.map(service => service.name),
    all.map(service => service.name),
    name => service_named(all, name),
  )
  prove identical(all.map(service => service.name).map(name => service_named(all, name)), all)
  prove identical(chosen.map(service => service.name).map(name => service_named(all, name)), chosen)
}

spec fn service_named(services: [Service], name: Text) -> Service {
  require not services.is_empty()

  services.first_where(service => service.name == name) else services[0]
}
