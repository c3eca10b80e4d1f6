import ./blend { Span }
import ./plans { Sketch }

fn total(charges: [Charge]) -> Charge {
  Charge {
    allocated: charges.sum(charge => charge.allocated),
    uncovered: charges.sum(charge => charge.uncovered),
  }
}

// What the rows add up to that are parts of this one, or that are at the top.
fn RouteTree.total_under(self, parent: Size?) -> Charge {
  var parts = List<Charge>()
  for at, row in @rows {
    if @parent(at) == parent { parts.push(row.charge()) }
  }

  total(parts)
}

// All that the rows hold. They have no `==` of their own, since they have fields for proofs.
fn RouteTree.contents(self) -> List<(Size, Kind, Size, Size, List<Span>, List<Span>)> {
  @rows.map(row => {
    stop = row.stop
    (row.depth, row.kind, stop.pool, stop.to, copy stop.allocated.spans, copy stop.uncovered.spans)
  })
}

test "a tree adds up at every stop, and its ends add up to its origins" (sketch: Sketch) {
  books = Frozen.of(Books.new(sketch.plan()))
  for project, charge in books.outcome.charges {
    var tree = RouteTree.new(books, project)
    at_first = tree.contents()
    while tree.rows.find_where(row => row.kind is :closed) is some(at) { tree.open(at) }

    expect tree.total_under(none) == charge and total(tree.origins) == charge
    for at, row in tree.rows {
      if row.kind is :open { expect tree.total_under(at) == row.charge() }
    }

    for service, origin in tree.origins {
      ends = tree.rows.filter(row => row.kind is not :open and row.stop.pool == service)
      expect total(ends.map(row => row.charge())) == origin
    }

    while tree.rows.find_where(row => row.kind is :open) is some(at) { tree.close(at) }
    expect tree.contents() == at_first
  }
}
