// What it means for an indented list of amounts to add up. Only proofs use this.

// An open line is followed by its parts, which are deeper.
pub spec data Line { depth: Int, is_open: Bool, cents: Int }

// Open lines are left out, since their parts are counted.
pub spec fn total(lines: [Line]) -> Int {
  lines.sum(line => if line.is_open { 0 } else { line.cents })
}

// The line `at` and all that's under it come to an end at `end`.
pub spec fn is_branch(lines: [Line], at: Int, end: Int) -> Bool {
  0 <= at < end <= lines.size
    and (end == lines.size or lines[end].depth <= lines[at].depth)
    and every under in at + 1..end { lines[under].depth > lines[at].depth }
}

// Each open line is the total of what's under it, and any other line has nothing under it.
pub spec fn adds_up(lines: [Line]) -> Bool {
  every at in 0..lines.size {
    every end in 0..=lines.size {
      if is_branch(lines, at, end) { branch_adds_up(lines, at, end) }
    }
  }
}

spec fn branch_adds_up(lines: [Line], at: Int, end: Int) -> Bool {
  0 <= at < end <= lines.size
    and total(lines[at..end]) == lines[at].cents
    and (lines[at].is_open or end == at + 1)
}

pub proof fn flat_lines_add_up(lines: [Line], depth: Int) {
  require lines.all(line => line.depth == depth and not line.is_open)

  claim adds_up(lines)

  prove every at in 0..lines.size {
    every end in 0..=lines.size {
      if is_branch(lines, at, end) { branch_adds_up(lines, at, end) }
    }
  } by {
    prove if at + 1 < lines.size { lines[at + 1].depth == depth }
  }
}

pub proof fn opening_adds_up(was: [Line], at: Int, head: Line, parts: [Line]) {
  require adds_up(was), 0 <= at < was.size, not was[at].is_open
  require head.is_open, head.depth == was[at].depth, head.cents == was[at].cents
  require parts.all(part => part.depth == head.depth + 1 and not part.is_open),
    total(parts) == head.cents

  spec now = was[..at] + ([head] + parts) + was[at + 1..]
  claim adds_up(now) and total(now) == total(was)

  has_branch(was, at, at + 1)
  spec branch = [head] + parts
  prove every first in 0..branch.size {
    every end in 0..=branch.size {
      if is_branch(branch, first, end) { branch_adds_up(branch, first, end) }
    }
  } by {
    prove if first + 1 < branch.size { branch[first + 1].depth == head.depth + 1 }
  }

  replacing_adds_up(was, at, at + 1, branch)
}

pub proof fn closing_adds_up(was: [Line], at: Int, end: Int, head: Line) {
  require adds_up(was), is_branch(was, at, end)
  require not head.is_open, head.depth == was[at].depth, head.cents == was[at].cents

  spec now = was[..at] + [head] + was[end..]
  claim adds_up(now) and total(now) == total(was)

  flat_lines_add_up([head], head.depth)
  replacing_adds_up(was, at, end, [head])
}

proof fn has_branch(lines: [Line], at: Int, from: Int) {
  require 0 <= at < from <= lines.size,
    every under in at + 1..from { lines[under].depth > lines[at].depth }
  decreases lines.size - from

  claim any end in from..=lines.size { is_branch(lines, at, end) }

  if not is_branch(lines, at, from) { has_branch(lines, at, from + 1) }
}

spec fn can_replace(was: [Line], at: Int, end: Int, branch: [Line]) -> Bool {
  adds_up(was)
    and is_branch(was, at, end)
    and adds_up(branch)
    and is_branch(branch, 0, branch.size)
    and branch[0].depth == was[at].depth
    and branch[0].cents == was[at].cents
}

proof fn replacing_adds_up(was: [Line], at: Int, end: Int, branch: [Line]) {
  require can_replace(was, at, end, branch)

  spec now = was[..at] + branch + was[end..]
  claim adds_up(now) and total(now) == total(was)

  prove branch_adds_up(was, at, end) and branch_adds_up(branch, 0, branch.size)
  prove every first in 0..now.size {
    every last in 0..=now.size {
      if is_branch(now, first, last) { branch_adds_up(now, first, last) }
    }
  } by {
    replacing_keeps_branch(was, at, end, branch, now, first, last)
  }
}

// A branch of the new lines is before the replacement, around it, inside it or after it.
proof fn replacing_keeps_branch(
  was: [Line],
  at: Int,
  end: Int,
  branch: [Line],
  now: [Line],
  first: Int,
  last: Int,
) {
  require can_replace(was, at, end, branch),
    now == was[..at] + branch + was[end..],
    is_branch(now, first, last)

  claim branch_adds_up(now, first, last)

  spec after = at + branch.size
  spec growth = after - end
  prove every i in 0..at { was[i] == now[i] }
  prove every i in 0..branch.size { branch[i] == now[at + i] }
  prove every i in end..was.size { was[i] == now[i + growth] }
  prove now[at] == branch[0]
  if last <= at {
    prove is_branch(was, first, last)
    prove now[first..last] == was[first..last]
  } else if first < at {
    prove last >= after
    prove is_branch(was, first, last - growth)
    prove branch_adds_up(was, at, end) and branch_adds_up(branch, 0, branch.size)
    prove now[first..last] == was[first..at] + branch + was[end..last - growth]
    prove total(was[first..last - growth])
      == total(was[first..at]) + total(was[at..end]) + total(was[end..last - growth])
  } else if first < after {
    prove if after < now.size { now[after].depth <= now[first].depth }
    prove last <= after
    prove is_branch(branch, first - at, last - at)
    prove now[first..last] == branch[first - at..last - at]
  } else {
    prove is_branch(was, first - growth, last - growth)
    prove now[first..last] == was[first - growth..last - growth]
  }
}
