// One project's charge as a tree of the pools that it passed through, opened a stop at a time.
import ./blend { are_apart }
import ./books { Books }
import ./outline { Line, adds_up }
import ./parcels { Flows, Parcel }
import ./stepdown { Charge, Column }

// Money that `pool` passed to the party `to`, and that ended up in the project's share.
pub data Stop { pool: Size, to: Size, allocated: Parcel, uncovered: Parcel }

pub fn Stop.charge(self) -> Charge {
  Charge { allocated: @allocated.amount(), uncovered: @uncovered.amount() }
}

// The part that was the pool's own cost.
pub fn Stop.own_cost(self) -> Charge { begun_at(@allocated, @uncovered, @pool) }

fn begun_at(allocated: Parcel, uncovered: Parcel, service: Size) -> Charge {
  Charge { allocated: allocated.begun_at(service), uncovered: uncovered.begun_at(service) }
}

// A `source` is a stop with nothing behind it but its own cost. An `own_cost` is that part of the
// open stop above it.
pub type Kind = closed | open | source | own_cost

pub data Row { depth: Size, kind: Kind, stop: Stop }

spec fn Row.cents(self, column: Column) -> Int {
  parcel = if column is :allocated { @stop.allocated } else { @stop.uncovered }
  if @kind is :own_cost { parcel.cents_from(@stop.pool) } else { parcel.cents() }
}

spec fn Row.line(self, column: Column) -> Line {
  Line { depth: @depth, is_open: @kind is :open, cents: @cents(column) }
}

spec fn lines(rows: [Frozen<Row>], column: Column) -> [Line] { rows.map(row => row.line(column)) }

spec fn cents_in(charge: Charge, column: Column) -> Int {
  if column is :allocated { charge.allocated.units } else { charge.uncovered.units }
}

pub fn Row.charge(self) -> Charge {
  claim every column: Column { cents_in(result, column) == @cents(column) }

  if @kind is :own_cost { @stop.own_cost() } else { @stop.charge() }
}

pub type RouteTree {
  flows: Frozen<Flows>,
  // How much of the charge began as each service's own cost.
  pub readonly origins: List<Charge>,
  // Each open row is followed by its parts, which are one level deeper.
  pub readonly rows: List<Frozen<Row>>,
  project: ProofOnly<Size>,
}
  // Each row has just the cents that the project's charge leads back to by one route.
  claim every row in @rows { is_on_route(row.stop, @flows, @project) }
  // **Every cent is accounted for,** at each open stop and in the whole trace.
  claim @project < @flows.books.outcome.charges.size
  claim every column: Column { adds_up(lines(@rows, column)) }
  claim every column: Column {
    outline.total(lines(@rows, column)) == cents_in(@flows.books.outcome.charges[@project], column)
  }
  claim @origins.sum(origin => origin.allocated) == @flows.books.outcome.charges[@project].allocated
  claim @origins.sum(origin => origin.uncovered) == @flows.books.outcome.charges[@project].uncovered
  claim every method { identical(@flows, old @flows) and @project == old @project }

spec fn is_on_route(stop: Stop, flows: Flows, project: Int) -> Bool {
  route = stop.allocated.route
  are_both_parts(stop.allocated, stop.uncovered, flows, project)
    and route.size >= 2
    and stop.pool == stop.allocated.holder
    and stop.to == route[route.size - 2]
}

spec fn are_both_parts(allocated: Parcel, uncovered: Parcel, flows: Flows, project: Int) -> Bool {
  flows.leads_to(allocated)
    and flows.leads_to(uncovered)
    and allocated.route == uncovered.route
    and allocated.route[0] == flows.books.plan.services.size + project
    and allocated.part.end == uncovered.part.start
}

pub fn RouteTree.new(books: Frozen<Books>, project: Size) -> RouteTree {
  claim identical(result.flows.value, Flows.new(books)) and result.project == project

  flows = Frozen.of(Flows.new(books))
  (allocated, uncovered) = flows.charge(project)
  origins = List.filled_by(books.plan.services.size, at => begun_at(allocated, uncovered, at))
  rows = stops_before(flows, allocated, uncovered, 0)
  prove every column: Column { adds_up(lines(rows, column)) } by {
    outline.flat_lines_add_up(lines(rows, column), 0)
  }

  RouteTree { flows, origins, rows, project: proof_only(project) }
}

// A row for each pool that these parcels came straight from, the latest first.
fn stops_before(
  flows: Flows,
  allocated: Parcel,
  uncovered: Parcel,
  depth: Size,
) -> List<Frozen<Row>> {
  spec project = (allocated.route.first() else 0) - flows.books.plan.services.size
  proved require are_both_parts(allocated, uncovered, flows, project)

  claim every row in result { is_on_route(row.stop, flows, project) }
  claim every row in result { row.depth == depth and row.kind is :source | :closed }
  claim result.sum(row => row.stop.allocated.cents())
    == allocated.cents() - allocated.cents_from(allocated.holder)
  claim result.sum(row => row.stop.uncovered.cents())
    == uncovered.cents() - uncovered.cents_from(uncovered.holder)

  // A stop can be opened unless it's all that pool's own cost.
  claim every row in result {
    (row.kind is :source)
      == (row.stop.allocated.cents_from(row.stop.pool) == row.stop.allocated.cents()
        and row.stop.uncovered.cents_from(row.stop.pool) == row.stop.uncovered.cents())
  }

  paid = flows.sources(allocated)
  unpaid = flows.sources(uncovered)
  var rows = List<Frozen<Row>>()
  for pool in reverse 0..paid.size {
    invariant rows.sum(row => row.stop.allocated.cents())
      == paid[pool..].sum(source => source.cents())
    invariant rows.sum(row => row.stop.uncovered.cents())
      == unpaid[pool..].sum(source => source.cents())

    stop = Stop { pool, to: allocated.holder, allocated: paid[pool], uncovered: unpaid[pool] }
    prove stop.allocated.cents() >= 0 and stop.uncovered.cents() >= 0
    if stop.charge().share() == 0 { continue }
    kind: Kind = if stop.own_cost() == stop.charge() { :source } else { :closed }
    rows.push(Frozen.of(Row { depth, kind, stop }))
  }

  rows
}

pub fn RouteTree.open(edit self, at: Size) {
  require at < @rows.size and @rows[at].kind is :closed

  Row { depth, stop, .. } = @rows[at].value
  var parts = stops_before(@flows, stop.allocated, stop.uncovered, depth + 1)
  prove stop.allocated.cents_from(stop.pool) >= 0 and stop.uncovered.cents_from(stop.pool) >= 0
  prove outline.total(lines(parts, :allocated)) == parts.sum(row => row.stop.allocated.cents())
  prove outline.total(lines(parts, :uncovered)) == parts.sum(row => row.stop.uncovered.cents())
  if stop.own_cost().share() > 0 {
    parts.insert(0, Frozen.of(Row { depth: depth + 1, kind: :own_cost, stop }))
  }

  prove outline.total(lines(parts, :allocated)) == stop.allocated.cents()
  prove outline.total(lines(parts, :uncovered)) == stop.uncovered.cents()
  spec was = @rows
  spec added = parts
  @rows[at].edit_value(row => row.kind = :open)
  spec head = @rows[at]
  below = @rows.split_off(at + 1)
  @rows.append(parts + below)
  prove every column: Column {
    adds_up(lines(@rows, column))
      and outline.total(lines(@rows, column)) == outline.total(lines(was, column))
  } by {
    spec before = lines(was, column)
    outline.opening_adds_up(before, at, head.line(column), lines(added, column))
    prove lines(@rows, column)
      == before[..at] + ([head.line(column)] + lines(added, column)) + before[at + 1..]
  }
}

pub fn RouteTree.close(edit self, at: Size) {
  require at < @rows.size and @rows[at].kind is :open

  var end = at + 1
  while end < @rows.size and @rows[end].depth > @rows[at].depth { end += 1 }

  spec was = @rows
  @rows.remove_range(at + 1, end)
  @rows[at].edit_value(row => row.kind = :closed)
  prove every column: Column {
    adds_up(lines(@rows, column))
      and outline.total(lines(@rows, column)) == outline.total(lines(was, column))
  } by {
    spec before = lines(was, column)
    outline.closing_adds_up(before, at, end, @rows[at].line(column))
  }
}

// The open row that this one is a part of.
pub fn RouteTree.parent(self, at: Size) -> Size? {
  require at < @rows.size

  @rows[..at].find_last_where(row => row.depth < @rows[at].depth)
}

// At any pool, no cent is both allocated and uncovered, or is in two projects' traces, or gets to
// one project by two routes. That holds whichever stops are open in each trace.
pub proof fn no_cent_is_shown_twice(mine: RouteTree, theirs: RouteTree, a: Size, b: Size) {
  require identical(mine.flows, theirs.flows), a < mine.rows.size, b < theirs.rows.size

  spec my = mine.rows[a].stop
  spec their = theirs.rows[b].stop

  require my.pool == their.pool

  claim have_no_cent_in_common(my.allocated, my.uncovered)
  claim if mine.project != theirs.project or my.allocated.route != their.allocated.route {
    have_no_cent_in_common(my.allocated, their.allocated)
      and have_no_cent_in_common(my.allocated, their.uncovered)
      and have_no_cent_in_common(my.uncovered, their.uncovered)
  }

  // The allocated and uncovered cents are different parts of one share.
  parcels.no_cent_takes_two_routes(mine.flows, my.allocated, my.uncovered)
  if mine.project != theirs.project or my.allocated.route != their.allocated.route {
    parcels.no_cent_takes_two_routes(mine.flows, my.allocated, their.allocated)
    parcels.no_cent_takes_two_routes(mine.flows, my.allocated, their.uncovered)
    parcels.no_cent_takes_two_routes(mine.flows, my.uncovered, their.uncovered)
  }
}

spec fn have_no_cent_in_common(a: Parcel, b: Parcel) -> Bool {
  a.spans.size == b.spans.size
    and every origin, span in a.spans { are_apart(span, b.spans[origin]) }
}
