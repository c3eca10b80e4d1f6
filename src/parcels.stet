// Follows money back from a project to the costs where it began.
//
// Rounding each route's share by itself would gain or lose cents, and there are too many routes to
// work them all out in advance. So the cents in each pool are numbered, in an even blend of what
// went into it, and each share is a span of those numbers. Any span can be followed back when it's
// asked for, and no two shares are ever followed back to the same cent.
part proofs/parcels

import ./blend { Span, from_pile, unblend }
import ./books { Books }
import ./figures { Usd }
import ./stepdown { Step, own_cost, received }

// Some of the money that reached a party. For each service, it has a span of the cents that the
// party held of that service's own cost.
pub type Parcel { pub readonly holder: Size, spans: List<Span> }

pub fn Parcel.amount(self) -> Usd { Usd.units(@spans.sum(span => span.size())) }

// How much of it began as this service's own cost.
pub fn Parcel.begun_at(self, service: Size) -> Usd { Usd.units(@spans[service].size()) }

// For each party, how many of the cents that reached it began as each service's own cost.
pub type Flows { books: Frozen<Books>, held: List<List<Int>> }
  claim is_held_after(@books.plan.services.size, @held, @books)

// How many of a pool's cents went to the parties before this one.
spec fn shared_before(shares: [Usd], party: Int) -> Int {
  if 0 <= party <= shares.size { shares[..party].sum().units } else { 0 }
}

// How many of those began at `origin`.
spec fn passed_before(piles: [Int], shares: [Usd], party: Int, origin: Int) -> Int {
  from_pile(piles, origin, shared_before(shares, party))
}

spec fn passed(piles: [Int], shares: [Usd], party: Int, origin: Int) -> Int {
  passed_before(piles, shares, party + 1, origin) - passed_before(piles, shares, party, origin)
}

// How many cents that began at `origin` each of these steps passed to a party.
spec fn arrivals(held: [List<Int>], steps: [Step], pools: Int, party: Int, origin: Int) -> [Int] {
  range_list(0, pools).map(pool => {
    if held.get(pool) is some(piles) and steps.get(pool) is some(step) {
      passed(piles, step.shares, party, origin)
    } else {
      0
    }
  })
}

// After `done` steps, each party has its own cost and just what those steps passed to it.
spec fn is_held_after(done: Int, held: [List<Int>], books: Books) -> Bool {
  services = books.plan.services
  steps = books.outcome.steps
  0 <= done <= steps.size
    and held.size == services.size + books.plan.projects.size
    and every party, piles in held {
      piles.size == services.size
        and piles.sum() == (own_cost(services, party) + received(steps[..done], party)).units
        and every origin, pile in piles {
          pile >= 0
            and pile
              == if origin < party {
                arrivals(held, steps, min(done, party), party, origin).sum()
              } else if origin == party {
                services[origin].cost.units
              } else {
                0
              }
        }
    }
}

pub fn Flows.new(take books: Frozen<Books>) -> Flows {
  claim identical(result.books, books)

  services = books.plan.services
  var held = List.filled(services.size + books.plan.projects.size, List.filled(services.size, 0))
  for at, service in services {
    invariant held.size == services.size + books.plan.projects.size
    invariant every party, piles in held {
      piles.size == services.size
        and piles.sum() == (if party < at { services[party].cost.units } else { 0 })
        and every origin, pile in piles {
          pile == if origin == party < at { services[origin].cost.units } else { 0 }
        }
    }

    held[at][at] = service.cost.units
  }

  for at, step in books.outcome.steps {
    invariant is_held_after(at, held, books)

    spec before = held
    pass_on(edit held, at, step.shares)
    proof held_after_next_step(at, before, held, books)
  }

  Flows { books, held }
}

spec fn is_passed_on(
  was: [List<Int>],
  now: [List<Int>],
  pool: Int,
  shares: [Usd],
  party: Int,
) -> Bool {
  0 <= pool < was.size
    and 0 <= party < was.size
    and was.size == now.size == shares.size
    and now[party].size == was[party].size
    and now[party].sum() == was[party].sum() + shares[party].units
    and every origin, pile in now[party] {
      pile == was[party][origin] + passed(was[pool], shares, party, origin)
    }
}

// Adds each party's share of a pool to what it holds.
fn pass_on(edit held: List<List<Int>>, pool: Size, shares: [Usd]) {
  proved require pool < held.size == shares.size
    and held.all(piles => piles.size == held[pool].size)
  proved require held[pool].all(pile => pile >= 0)
  proved require shares.all(share => share >= 0) and shares.sum().units <= held[pool].sum()

  claim held.size == shares.size
  claim every party in 0..shares.size { is_passed_on(old held, held, pool, shares, party) }

  piles = copy held[pool]
  var start = 0
  for party, share in shares {
    invariant start == shared_before(shares, party) and held.size == shares.size
    invariant every done in 0..party { is_passed_on(old held, held, pool, shares, done) }
    invariant every later in party..shares.size { held[later] == (old held)[later] }

    if share == 0 { continue }
    add_sizes(edit held[party], unblend(piles, Span { start, end: start + share.units }))
    start += share.units
  }
}

fn add_sizes(edit piles: List<Int>, parts: [Span]) {
  proved require piles.size == parts.size

  claim piles.size == parts.size
    and piles.sum() == (old piles).sum() + parts.sum(part => part.end - part.start)
  claim every at, part in parts { piles[at] == (old piles)[at] + part.end - part.start }

  for at, part in parts { piles[at] += part.size() }
}

// What a project's grant pays, and what's left uncovered.
pub fn Flows.charge(self, project: Size) -> (Parcel, Parcel) {
  charge = @books.outcome.charges[project]
  holder = @books.plan.services.size + project
  allocated = Span { start: 0, end: charge.allocated.units }
  uncovered = Span { start: allocated.end, end: charge.share().units }
  (
    Parcel { holder, spans: unblend(@held[holder], allocated) },
    Parcel { holder, spans: unblend(@held[holder], uncovered) },
  )
}

// Returns the part of the parcel that came straight from each earlier pool. Whatever these leave
// out is the holder's own cost.
pub fn Flows.sources(self, parcel: Parcel) -> List<Parcel> {
  pools = min(parcel.holder, @books.plan.services.size)
  transfers = List.filled_by(pools, pool => @transfer(pool, parcel.holder))
  nothing = List.filled(parcel.spans.size, Span { start: 0, end: 0 })
  var sources = List.filled_by(pools, pool => Parcel { holder: pool, spans: nothing })

  for origin in 0..pools {
    parts = unblend(transfers.map(spans => spans[origin].size()), parcel.spans[origin])
    for pool, part in parts {
      first = transfers[pool][origin].start
      sources[pool].spans[origin] = Span { start: first + part.start, end: first + part.end }
    }
  }

  sources
}

// Which of a pool's cents were passed to a party, by where they began.
fn Flows.transfer(self, pool: Size, party: Size) -> List<Span> {
  shares = @books.outcome.steps[pool].shares
  start = shares[..party].sum().units
  unblend(@held[pool], Span { start, end: start + shares[party].units })
}
