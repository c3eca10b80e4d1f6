// Follows money back from a project to the costs where it began.
//
// Rounding each route's share by itself would gain or lose cents, and there are too many routes to
// work them all out in advance. So the cents in each pool are numbered, in an even blend of what
// went into it, and each share is a span of those numbers. Any span can be followed back when it's
// asked for, and no two shares are ever followed back to the same cent.
part proofs/parcels

import ./blend { Span, are_apart, from_pile, unblend }
import ./books { Books }
import ./figures { Usd }
import ./stepdown { Step, own_cost, received }

// Some of the money that reached a party. For each service, it has a span of the cents that the
// party held of that service's own cost.
pub type Parcel {
  pub readonly holder: Size,
  pub readonly spans: List<Span>,
  // The project that it ended up with, and then each pool that it has been followed back to.
  pub readonly route: ProofOnly<List<Size>>,
  // The cents of the project's share that were followed back. The allocated ones come first.
  pub readonly part: ProofOnly<Span>,
}

pub spec fn Parcel.cents(self) -> Int { @spans.sum(span => span.end - span.start) }

pub spec fn Parcel.cents_from(self, origin: Int) -> Int {
  if @spans.get(origin) is some(span) { span.end - span.start } else { 0 }
}

pub fn Parcel.amount(self) -> Usd {
  claim result.units == @cents()

  Usd.units(@spans.sum(span => span.end - span.start))
}

// How much of it began as this service's own cost.
pub fn Parcel.begun_at(self, service: Size) -> Usd {
  claim result.units == @cents_from(service)

  Usd.units(@spans[service].size())
}

fn Parcel.back_at(self, pool: Size, take spans: List<Span>) -> Parcel {
  Parcel { holder: pool, spans, route: proof_only(@route + [pool]), part: @part }
}

// For each party, how many of the cents that reached it began as each service's own cost.
pub type Flows { pub readonly books: Frozen<Books>, held: List<List<Int>> }
  claim is_held_after(@books.plan.services.size, @held, @books)

// How many of a pool's cents went to the parties before this one.
spec fn shared_before(shares: [Usd], party: Int) -> Int {
  if 0 <= party <= shares.size { shares[..party].sum().units } else { 0 }
}

// How many of those began at `origin`.
spec fn passed_before(piles: [Int], shares: [Usd], party: Int, origin: Int) -> Int {
  from_pile(piles, origin, shared_before(shares, party))
}

spec fn passed(piles: [Int], shares: [Usd], party: Int, origin: Int) -> Int {
  passed_before(piles, shares, party + 1, origin) - passed_before(piles, shares, party, origin)
}

// How many cents that began at `origin` each of these steps passed to a party.
spec fn arrivals(held: [List<Int>], steps: [Step], pools: Int, party: Int, origin: Int) -> [Int] {
  range_list(0, pools).map(pool => {
    if held.get(pool) is some(piles) and steps.get(pool) is some(step) {
      passed(piles, step.shares, party, origin)
    } else {
      0
    }
  })
}

// After `done` steps, each party has its own cost and just what those steps passed to it.
spec fn is_held_after(done: Int, held: [List<Int>], books: Books) -> Bool {
  services = books.plan.services
  steps = books.outcome.steps
  0 <= done <= steps.size
    and held.size == services.size + books.plan.projects.size
    and every party, piles in held {
      piles.size == services.size
        and piles.sum() == (own_cost(services, party) + received(steps[..done], party)).units
        and every origin, pile in piles {
          pile >= 0
            and pile
              == if origin < party {
                arrivals(held, steps, min(done, party), party, origin).sum()
              } else if origin == party {
                services[origin].cost.units
              } else {
                0
              }
        }
    }
}

pub fn Flows.new(take books: Frozen<Books>) -> Flows {
  claim identical(result.books, books)

  services = books.plan.services
  var held = List.filled(services.size + books.plan.projects.size, List.filled(services.size, 0))
  for at, service in services { held[at][at] = service.cost.units }

  for at, step in books.outcome.steps {
    invariant is_held_after(at, held, books)

    spec before = held
    pass_on(edit held, at, step.shares)
    proof held_after_next_step(at, before, held, books)
  }

  Flows { books, held }
}

spec fn is_passed_on(
  was: [List<Int>],
  now: [List<Int>],
  pool: Int,
  shares: [Usd],
  party: Int,
) -> Bool {
  0 <= pool < was.size
    and 0 <= party < was.size
    and was.size == now.size == shares.size
    and now[party].size == was[party].size
    and now[party].sum() == was[party].sum() + shares[party].units
    and every origin, pile in now[party] {
      pile == was[party][origin] + passed(was[pool], shares, party, origin)
    }
}

// Adds each party's share of a pool to what it holds.
fn pass_on(edit held: List<List<Int>>, pool: Size, shares: [Usd]) {
  proved require pool < held.size == shares.size
    and held.all(piles => piles.size == held[pool].size)
  proved require held[pool].all(pile => pile >= 0)
  proved require shares.all(share => share >= 0) and shares.sum().units <= held[pool].sum()

  claim held.size == shares.size
  claim every party in 0..shares.size { is_passed_on(old held, held, pool, shares, party) }

  piles = copy held[pool]
  var start = 0
  for party, share in shares {
    invariant start == shared_before(shares, party) and held.size == shares.size
    invariant every done in 0..party { is_passed_on(old held, held, pool, shares, done) }
    invariant every later in party..shares.size { held[later] == (old held)[later] }

    if share == 0 { continue }
    add_sizes(edit held[party], unblend(piles, Span { start, end: start + share.units }))
    start += share.units
  }
}

fn add_sizes(edit piles: List<Int>, parts: [Span]) {
  proved require piles.size == parts.size

  claim piles.size == parts.size
    and piles.sum() == (old piles).sum() + parts.sum(part => part.end - part.start)
  claim every at, part in parts { piles[at] == (old piles)[at] + part.end - part.start }

  for at, part in parts { piles[at] += part.size() }
}

// A route starts at a project, and goes back to an earlier pool at each stop.
spec fn Flows.is_route(self, route: [Size]) -> Bool {
  services = @books.plan.services.size
  route.size > 0
    and services <= route[0] < @held.size
    and every at in 1..route.size { route[at] < min(route[at - 1], services) }
}

// Follows the first `count` cents of a project's share back along a route. Returns where they end,
// among the cents that the route's last stop held of the cost of `origin`.
spec fn Flows.followed(self, route: [Size], origin: Int, count: Int) -> Int {
  holder = route.last() else return 0
  piles = @held.get(holder) else return 0
  if route.size == 1 { return from_pile(piles, origin, count) }

  to = route[route.size - 2]
  steps = @books.outcome.steps
  step = steps.get(holder) else return 0
  if origin >= to { return 0 }
  passed_before(piles, step.shares, to, origin) + from_pile(
    arrivals(@held, steps, min(steps.size, to), to, origin),
    holder,
    @followed(route[..route.size - 1], origin, count),
  )
}

// The parcel has just the cents that its part of the project's share leads back to by its route.
pub spec fn Flows.leads_to(self, parcel: Parcel) -> Bool {
  @is_route(parcel.route)
    and parcel.holder == parcel.route[parcel.route.size - 1]
    and 0 <= parcel.part.start <= parcel.part.end <= @held[parcel.route[0]].sum()
    and parcel.spans.size == @books.plan.services.size
    and every origin, span in parcel.spans {
      span.start == @followed(parcel.route, origin, parcel.part.start)
        and span.end == @followed(parcel.route, origin, parcel.part.end)
        and 0 <= span.start <= span.end <= @held[parcel.holder][origin]
    }
}

// Two parcels at the same stop have no cent in common, unless they're the same cents of one
// project's share, followed back by the same route.
pub proof fn no_cent_takes_two_routes(flows: Flows, a: Parcel, b: Parcel) {
  require flows.leads_to(a), flows.leads_to(b), a.holder == b.holder
  require a.route != b.route or are_apart(a.part, b.part)

  claim every origin, span in a.spans { are_apart(span, b.spans[origin]) } by {
    routes_stay_apart(flows, a.route, a.part, b.route, b.part, origin)
  }
}

// What a project's grant pays, and what's left uncovered.
pub fn Flows.charge(self, project: Size) -> (Parcel, Parcel) {
  require project < @books.plan.projects.size

  spec owed = @books.outcome.charges[project]
  claim result.0.cents() == owed.allocated.units and result.1.cents() == owed.uncovered.units
  claim @leads_to(result.0) and @leads_to(result.1)
  claim result.0.route == [@books.plan.services.size + project] == result.1.route
  claim result.0.part.end == result.1.part.start

  charge = @books.outcome.charges[project]
  holder = @books.plan.services.size + project
  allocated = Span { start: 0, end: charge.allocated.units }
  uncovered = Span { start: allocated.end, end: charge.share().units }
  (@parcel_of(holder, allocated), @parcel_of(holder, uncovered))
}

fn Flows.parcel_of(self, holder: Size, part: Span) -> Parcel {
  proved require @books.plan.services.size <= holder < @held.size
  proved require 0 <= part.start <= part.end <= @held[holder].sum()

  claim @leads_to(result) and result.route == [holder] and result.part == part
  claim result.cents() == part.end - part.start

  spans = unblend(@held[holder], part)
  Parcel { holder, spans, route: proof_only([holder]), part: proof_only(part) }
}

// Returns the part of the parcel that came straight from each earlier pool. Whatever these leave
// out is the holder's own cost.
pub fn Flows.sources(self, parcel: Parcel) -> List<Parcel> {
  proved require @leads_to(parcel)

  claim result.size == min(parcel.holder, @books.plan.services.size)
  claim every pool, source in result {
    @leads_to(source)
      and source.holder == pool
      and source.route == parcel.route + [pool]
      and source.part == parcel.part
  }

  // **Every cent is accounted for,** and none changes which cost it began as.
  claim every origin in 0..@books.plan.services.size {
    result.sum(source => source.cents_from(origin))
      == if origin == parcel.holder { 0 } else { parcel.cents_from(origin) }
  }

  claim result.sum(source => source.cents()) + parcel.cents_from(parcel.holder) == parcel.cents()

  pools = min(parcel.holder, @books.plan.services.size)
  transfers = List.filled_by(pools, pool => @transfer(pool, parcel.holder))
  by_origin = List.filled_by(pools, origin => @spans_at_sources(parcel, origin, transfers))
  sources = List.filled_by(pools, pool => {
    parcel.back_at(pool, List.filled_by(parcel.spans.size, origin => {
      if origin < pools { by_origin[origin][pool] } else { Span { start: 0, end: 0 } }
    }))
  })

  prove every source in sources { source.route[..source.route.size - 1] == parcel.route }
  prove every origin in 0..pools {
    sources.map(source => source.spans[origin]) == by_origin[origin]
  }

  prove every origin in 0..parcel.spans.size {
    sources.sum(source => source.cents_from(origin))
      == if origin == parcel.holder { 0 } else { parcel.cents_from(origin) }
  }

  proof totals_follow_from_origins(parcel, sources)
  sources
}

// Which of each pool's cents are the parcel's, of those that began at `origin`.
fn Flows.spans_at_sources(
  self,
  parcel: Parcel,
  origin: Size,
  transfers: [List<Span>],
) -> List<Span> {
  proved require @leads_to(parcel)
  proved require origin < transfers.size == min(parcel.holder, @books.plan.services.size)
  proved require every pool, spans in transfers { @is_transfer(spans, pool, parcel.holder) }

  claim result.size == transfers.size
  claim result.sum(span => span.end - span.start) == parcel.cents_from(origin)
  claim every pool, span in result {
    span.start == @followed(parcel.route + [pool], origin, parcel.part.start)
      and span.end == @followed(parcel.route + [pool], origin, parcel.part.end)
      and 0 <= span.start <= span.end <= @held[pool][origin]
  }

  sizes = transfers.map(spans => spans[origin].size())
  prove sizes == arrivals(@held, @books.outcome.steps, transfers.size, parcel.holder, origin)

  parts = unblend(sizes, parcel.spans[origin])
  List.filled_by(parts.size, pool => {
    first = transfers[pool][origin].start
    Span { start: first + parts[pool].start, end: first + parts[pool].end }
  })
}

spec fn Flows.is_transfer(self, spans: [Span], pool: Int, party: Int) -> Bool {
  0 <= pool < spans.size == @books.plan.services.size and every origin, span in spans {
    span.start == passed_before(@held[pool], @books.outcome.steps[pool].shares, party, origin)
      and span.end
        == passed_before(@held[pool], @books.outcome.steps[pool].shares, party + 1, origin)
      and 0 <= span.start <= span.end <= @held[pool][origin]
  }
}

// Which of a pool's cents were passed to a party, by where they began.
fn Flows.transfer(self, pool: Size, party: Size) -> List<Span> {
  proved require pool < @books.plan.services.size and party < @held.size

  claim @is_transfer(result, pool, party)

  shares = @books.outcome.steps[pool].shares
  start = shares[..party].sum().units
  unblend(@held[pool], Span { start, end: start + shares[party].units })
}
