import ./plan { Plan }
import ./test_helpers/plans { Sketch, office }

fn flows_of(plan: Plan) -> Flows { Flows.new(Frozen.of(Books.new(plan))) }

test "a charge is followed back as it is by hand" {
  flows = flows_of(office())
  (genes, _) = flows.charge(1)

  // 300 comes straight from Payroll, and half of the 133.33 that reached Books. Stars has the odd
  // cent.
  expect [0, 1, 2].map(service => genes.begun_at(service)) == [366.66, 83.34, 100]

  // Half of Books' pool, which is 100 from Payroll, 200 from Legal and 200 of its own.
  sources = flows.sources(genes)
  expect sources.map(source => source.amount()) == [300, 0, 250]
  expect flows.sources(sources[2]).map(source => source.amount()) == [50, 100]
}

test "a cap leaves each service's cost uncovered in proportion" {
  var plan = office()
  plan.change_project(1, "Genes", :amount(165))
  (allocated, uncovered) = flows_of(plan).charge(1)
  expect [0, 1, 2].map(service => allocated.begun_at(service)) == [110, 25, 30]
  expect [0, 1, 2].map(service => uncovered.begun_at(service)) == [256.66, 58.34, 70]
}

// The totals of all the routes that have been followed.
type Tally {
  // By the pool and the party that it passed the money to.
  passed: Map<(Int, Int), Int> = Map(),
  // The cents of each service's own cost that a route ended at.
  ends: Map<Int, List<Span>> = Map(),
}

fn Tally.follow(edit self, flows: Flows, parcel: Parcel) {
  sources = flows.sources(parcel)
  own = parcel.spans.get(parcel.holder) else Span { start: 0, end: 0 }
  expect parcel.spans.all(span => span.size() >= 0)
  expect sources.sum(source => source.amount()) + Usd.units(own.size()) == parcel.amount()

  if own.size() > 0 { @ends.get_or_insert(parcel.holder, []).push(own) }
  for source in sources {
    @passed.get_or_insert((source.holder, parcel.holder), 0) += source.amount().units
    @follow(flows, source)
  }
}

test "all the routes together account for each cent of each cost and transfer once" (
  sketch: Sketch,
) {
  plan = sketch.plan()
  flows = flows_of(plan)
  outcome = flows.books.outcome
  var tally = Tally {}
  for project, charge in outcome.charges {
    (allocated, uncovered) = flows.charge(project)
    expect allocated.amount() == charge.allocated and uncovered.amount() == charge.uncovered
    tally.follow(flows, allocated)
    tally.follow(flows, uncovered)
  }

  for holder, step in outcome.steps {
    stranded = Span { start: 0, end: step.stranded.units }
    spans = unblend(flows.held[holder], stranded)
    tally.follow(flows, Parcel { holder, spans, route: proof_only([]), part: proof_only(stranded) })
  }

  for pool, step in outcome.steps {
    for party, share in step.shares {
      expect (tally.passed.get((pool, party)) else 0) == share.units
    }

    var next = 0
    for span in tally.ends.get_or_insert(pool, []).sorted_by(span => span.start) {
      expect span.start == next
      next = span.end
    }

    expect next == plan.services[pool].cost.units
  }
}
