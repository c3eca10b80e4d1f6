// Follows money back from a project to the costs where it began.
//
// Rounding each route's share by itself would gain or lose cents, and there are too many routes to
// work them all out in advance. So the cents in each pool are numbered, in an even blend of what
// went into it, and each share is a span of those numbers. Any span can be followed back when it's
// asked for, and no two shares are ever followed back to the same cent.
import ./blend { Span, unblend }
import ./books { Books }
import ./figures { Usd }

// Some of the money that reached a party. For each service, it has a span of the cents that the
// party held of that service's own cost.
pub type Parcel { pub readonly holder: Size, spans: List<Span> }

pub fn Parcel.amount(self) -> Usd { Usd.units(@spans.sum(span => span.size())) }

// How much of it began as this service's own cost.
pub fn Parcel.begun_at(self, service: Size) -> Usd { Usd.units(@spans[service].size()) }

// For each party, how many of the cents that reached it began as each service's own cost.
pub type Flows { books: Frozen<Books>, held: List<List<Int>> }

pub fn Flows.new(take books: Frozen<Books>) -> Flows {
  services = books.plan.services.size
  parties = services + books.plan.projects.size
  var held = List.filled(parties, List.filled(services, 0))
  for at, step in books.outcome.steps {
    held[at][at] = books.plan.services[at].cost.units

    var start = 0
    for party, share in step.shares {
      if share == 0 { continue }
      parts = unblend(held[at], Span { start, end: start + share.units })
      for origin, part in parts { held[party][origin] += part.size() }
      start += share.units
    }
  }

  Flows { books, held }
}

// What a project's grant pays, and what's left uncovered.
pub fn Flows.charge(self, project: Size) -> (Parcel, Parcel) {
  charge = @books.outcome.charges[project]
  holder = @books.plan.services.size + project
  allocated = Span { start: 0, end: charge.allocated.units }
  uncovered = Span { start: allocated.end, end: charge.share().units }
  (
    Parcel { holder, spans: unblend(@held[holder], allocated) },
    Parcel { holder, spans: unblend(@held[holder], uncovered) },
  )
}

// Returns the part of the parcel that came straight from each earlier pool. Whatever these leave
// out is the holder's own cost.
pub fn Flows.sources(self, parcel: Parcel) -> List<Parcel> {
  pools = min(parcel.holder, @books.plan.services.size)
  transfers = List.filled_by(pools, pool => @transfer(pool, parcel.holder))
  nothing = List.filled(parcel.spans.size, Span { start: 0, end: 0 })
  var sources = List.filled_by(pools, pool => Parcel { holder: pool, spans: nothing })

  for origin in 0..pools {
    parts = unblend(transfers.map(spans => spans[origin].size()), parcel.spans[origin])
    for pool, part in parts {
      first = transfers[pool][origin].start
      sources[pool].spans[origin] = Span { start: first + part.start, end: first + part.end }
    }
  }

  sources
}

// Which of a pool's cents were passed to a party, by where they began.
fn Flows.transfer(self, pool: Size, party: Size) -> List<Span> {
  shares = @books.outcome.steps[pool].shares
  start = shares[..party].sum().units
  unblend(@held[pool], Span { start, end: start + shares[party].units })
}
