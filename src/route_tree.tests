import ./plans { Sketch }

fn total(charges: [Charge]) -> Charge {
  Charge {
    allocated: charges.sum(charge => charge.allocated),
    uncovered: charges.sum(charge => charge.uncovered),
  }
}

// What the rows add up to that are parts of this one, or that are at the top.
fn RouteTree.total_under(self, parent: Size?) -> Charge {
  var parts = List<Charge>()
  for at, row in @rows {
    if @parent(at) == parent { parts.push(row.charge()) }
  }

  total(parts)
}

test "a tree adds up at every stop, and its ends add up to its origins" (sketch: Sketch) {
  books = Frozen.of(Books.new(sketch.plan()))
  for project, charge in books.outcome.charges {
    var tree = RouteTree.new(books, project)
    at_first = copy tree.rows
    while tree.rows.find_where(row => row.kind is :closed) is some(at) { tree.open(at) }

    expect tree.total_under(none) == charge and total(tree.origins) == charge
    for at, row in tree.rows {
      if row.kind is :open { expect tree.total_under(at) == row.charge() }
    }

    for service, origin in tree.origins {
      ends = tree.rows.filter(row => row.kind is not :open and row.stop.pool == service)
      expect total(ends.map(row => row.charge())) == origin
    }

    while tree.rows.find_where(row => row.kind is :open) is some(at) { tree.close(at) }
    expect tree.rows == at_first
  }
}
