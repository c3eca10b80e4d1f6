// The lemmas behind the claims in parcels.stet.
part of parcels

proof fn transfer_is_within_pool(piles: [Int], shares: [Usd], party: Int, origin: Int) {
  require piles.all(pile => pile >= 0),
    shares.all(share => share >= 0),
    shares.sum().units <= piles.sum()
  require 0 <= party < shares.size, 0 <= origin < piles.size

  claim 0
    <= passed_before(piles, shares, party, origin)
    <= passed_before(piles, shares, party + 1, origin)
    <= piles[origin]
  claim if shares[party] == 0 { passed(piles, shares, party, origin) == 0 }

  blend.piles_keep_their_order(
    piles,
    origin,
    shared_before(shares, party),
    shared_before(shares, party + 1),
  )
}

proof fn held_after_next_step(done: Int, was: [List<Int>], now: [List<Int>], books: Books) {
  spec steps = books.outcome.steps

  require is_held_after(done, was, books), done < steps.size, now.size == was.size
  require every party in 0..was.size { is_passed_on(was, now, done, steps[done].shares, party) }

  claim is_held_after(done + 1, now, books)

  spec shares = steps[done].shares
  prove every party in 0..was.size {
    every origin in 0..steps.size {
      0 <= passed(was[done], shares, party, origin) <= was[done][origin]
        and (party > done or passed(was[done], shares, party, origin) == 0)
    }
  } by {
    transfer_is_within_pool(was[done], shares, party, origin)
  }

  prove every party in 0..=done { now[party] == was[party] }
  prove every party in 0..was.size {
    every origin in 0..steps.size {
      arrivals(now, steps, min(done + 1, party), party, origin)
        == arrivals(was, steps, min(done, party), party, origin)
          + if party > done { [passed(was[done], shares, party, origin)] } else { [] }
    }
  }

  prove every party in 0..was.size {
    received(steps[..done + 1], party) == received(steps[..done], party) + shares[party]
  }
}

proof fn pool_covers_its_shares(flows: Flows, pool: Int) {
  spec steps = flows.books.outcome.steps

  require 0 <= pool < steps.size

  claim steps[pool].shares.sum().units <= flows.held[pool].sum()
}

proof fn totals_follow_from_origins(parcel: Parcel, sources: [Parcel]) {
  require sources.all(source => source.spans.size == parcel.spans.size)
  require every origin in 0..parcel.spans.size {
    sources.sum(source => source.cents_from(origin))
      == if origin == parcel.holder { 0 } else { parcel.cents_from(origin) }
  }

  claim sources.sum(source => source.cents()) + parcel.cents_from(parcel.holder) == parcel.cents()

  spec origins = range_list(0, parcel.spans.size)
  sum_by_rows_or_columns(
    sources,
    origins,
    (source, origin) => source.cents_from(origin),
    source => source.cents(),
    origin => if origin == parcel.holder { 0 } else { parcel.cents_from(origin) },
  )
}

spec fn is_part_of_share(flows: Flows, route: [Size], part: Span) -> Bool {
  flows.is_route(route) and 0 <= part.start <= part.end <= flows.held[route[0]].sum()
}

proof fn routes_keep_order(flows: Flows, route: [Size], origin: Int, fewer: Int, more: Int) {
  spec steps = flows.books.outcome.steps

  require flows.is_route(route), 0 <= origin < steps.size
  require 0 <= fewer <= more <= flows.held[route[0]].sum()
  decreases route.size

  spec holder = route[route.size - 1]
  spec low = flows.followed(route, origin, fewer)
  spec high = flows.followed(route, origin, more)
  claim 0 <= low <= high <= flows.held[holder][origin]
  claim if route.size >= 2 and origin < route[route.size - 2] {
    to = route[route.size - 2]
    passed_before(flows.held[holder], steps[holder].shares, to, origin) <= low
      and high <= passed_before(flows.held[holder], steps[holder].shares, to + 1, origin)
  }

  if route.size == 1 {
    blend.piles_keep_their_order(flows.held[holder], origin, fewer, more)
  } else if origin < route[route.size - 2] {
    spec earlier = route[..route.size - 1]
    routes_keep_order(flows, earlier, origin, fewer, more)
    stop_keeps_order(
      flows,
      holder,
      route[route.size - 2],
      origin,
      flows.followed(earlier, origin, fewer),
      flows.followed(earlier, origin, more),
    )
  }
}

proof fn stop_keeps_order(flows: Flows, pool: Int, to: Int, origin: Int, fewer: Int, more: Int) {
  spec steps = flows.books.outcome.steps
  spec pools = min(steps.size, to)

  require 0 <= pool < pools, 0 <= origin < pools, to < flows.held.size
  require 0 <= fewer <= more <= flows.held[to][origin]

  spec piles = arrivals(flows.held, steps, pools, to, origin)
  claim 0
    <= from_pile(piles, pool, fewer)
    <= from_pile(piles, pool, more)
    <= passed(flows.held[pool], steps[pool].shares, to, origin)
  claim 0 <= passed_before(flows.held[pool], steps[pool].shares, to, origin)
  claim passed_before(flows.held[pool], steps[pool].shares, to + 1, origin)
    <= flows.held[pool][origin]

  pool_covers_its_shares(flows, pool)
  transfer_is_within_pool(flows.held[pool], steps[pool].shares, to, origin)
  prove every each in 0..pools { piles[each] >= 0 } by {
    transfer_is_within_pool(flows.held[each], steps[each].shares, to, origin)
  }

  blend.piles_keep_their_order(piles, pool, fewer, more)
}

proof fn transfers_keep_order(flows: Flows, pool: Int, first: Int, second: Int, origin: Int) {
  spec steps = flows.books.outcome.steps

  require 0 <= pool < steps.size, 0 <= origin < steps.size, 0 <= first < second < flows.held.size

  spec shares = steps[pool].shares
  claim passed_before(flows.held[pool], shares, first + 1, origin)
    <= passed_before(flows.held[pool], shares, second, origin)

  blend.piles_keep_their_order(
    flows.held[pool],
    origin,
    shared_before(shares, first + 1),
    shared_before(shares, second),
  )
}

// Routes that come to a pool from different parties are in different transfers. If they come from
// the same party, they were already apart there.
proof fn routes_stay_apart(
  flows: Flows,
  a: [Size],
  a_part: Span,
  b: [Size],
  b_part: Span,
  origin: Int,
) {
  require is_part_of_share(flows, a, a_part), is_part_of_share(flows, b, b_part)
  require a[a.size - 1] == b[b.size - 1], a != b or are_apart(a_part, b_part)
  require 0 <= origin < flows.books.plan.services.size
  decreases a.size

  claim flows.followed(a, origin, a_part.end) <= flows.followed(b, origin, b_part.start)
    or flows.followed(b, origin, b_part.end) <= flows.followed(a, origin, a_part.start)

  routes_keep_order(flows, a, origin, a_part.start, a_part.end)
  routes_keep_order(flows, b, origin, b_part.start, b_part.end)
  if a == b {
    if a_part.end <= b_part.start {
      routes_keep_order(flows, a, origin, a_part.end, b_part.start)
    }

    if b_part.end <= a_part.start {
      routes_keep_order(flows, a, origin, b_part.end, a_part.start)
    }

    return
  }

  spec pool = a[a.size - 1]
  spec a_to = a[a.size - 2]
  spec b_to = b[b.size - 2]
  if origin >= a_to or origin >= b_to { return }
  if a_to != b_to {
    transfers_keep_order(flows, pool, min(a_to, b_to), max(a_to, b_to), origin)
    return
  }

  spec a_earlier = a[..a.size - 1]
  spec b_earlier = b[..b.size - 1]
  routes_stay_apart(flows, a_earlier, a_part, b_earlier, b_part, origin)
  routes_keep_order(flows, a_earlier, origin, a_part.start, a_part.end)
  routes_keep_order(flows, b_earlier, origin, b_part.start, b_part.end)
  spec a_start = flows.followed(a_earlier, origin, a_part.start)
  spec a_end = flows.followed(a_earlier, origin, a_part.end)
  spec b_start = flows.followed(b_earlier, origin, b_part.start)
  spec b_end = flows.followed(b_earlier, origin, b_part.end)
  if a_end <= b_start {
    stop_keeps_order(flows, pool, a_to, origin, a_end, b_start)
  } else {
    stop_keeps_order(flows, pool, a_to, origin, b_end, a_start)
  }
}
