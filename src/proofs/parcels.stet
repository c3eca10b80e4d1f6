// The lemmas behind the claims in parcels.stet.
part of parcels

proof fn transfer_is_within_pool(piles: [Int], shares: [Usd], party: Int, origin: Int) {
  require piles.all(pile => pile >= 0),
    shares.all(share => share >= 0),
    shares.sum().units <= piles.sum()
  require 0 <= party < shares.size, 0 <= origin < piles.size

  claim 0
    <= passed_before(piles, shares, party, origin)
    <= passed_before(piles, shares, party + 1, origin)
    <= piles[origin]
  claim if shares[party] == 0 { passed(piles, shares, party, origin) == 0 }

  blend.piles_keep_their_order(
    piles,
    origin,
    shared_before(shares, party),
    shared_before(shares, party + 1),
  )
}

proof fn held_after_next_step(done: Int, was: [List<Int>], now: [List<Int>], books: Books) {
  spec steps = books.outcome.steps

  require is_held_after(done, was, books), done < steps.size, now.size == was.size
  require every party in 0..was.size { is_passed_on(was, now, done, steps[done].shares, party) }

  claim is_held_after(done + 1, now, books)

  spec shares = steps[done].shares
  prove every party in 0..was.size {
    every origin in 0..steps.size {
      0 <= passed(was[done], shares, party, origin) <= was[done][origin]
        and (party > done or passed(was[done], shares, party, origin) == 0)
    }
  } by {
    transfer_is_within_pool(was[done], shares, party, origin)
  }

  prove every party in 0..=done { now[party] == was[party] }
  prove every party in 0..was.size {
    every origin in 0..steps.size {
      arrivals(now, steps, min(done + 1, party), party, origin)
        == arrivals(was, steps, min(done, party), party, origin)
          + if party > done { [passed(was[done], shares, party, origin)] } else { [] }
    }
  }

  prove every party in 0..was.size {
    received(steps[..done + 1], party) == received(steps[..done], party) + shares[party]
  }
}

proof fn pool_covers_its_shares(flows: Flows, pool: Int) {
  spec steps = flows.books.outcome.steps

  require 0 <= pool < steps.size

  claim steps[pool].shares.sum().units <= flows.held[pool].sum()

  prove received(steps[pool..], pool) == 0
}

proof fn totals_follow_from_origins(parcel: Parcel, sources: [Parcel]) {
  require sources.all(source => source.spans.size == parcel.spans.size)
  require every origin in 0..parcel.spans.size {
    sources.sum(source => source.cents_from(origin))
      == if origin == parcel.holder { 0 } else { parcel.cents_from(origin) }
  }

  claim sources.sum(source => source.cents()) + parcel.cents_from(parcel.holder) == parcel.cents()

  spec origins = range_list(0, parcel.spans.size)
  sum_by_rows_or_columns(
    sources,
    origins,
    (source, origin) => source.cents_from(origin),
    source => source.cents(),
    origin => if origin == parcel.holder { 0 } else { parcel.cents_from(origin) },
  )
}
