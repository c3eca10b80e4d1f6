// What it means for an indented list of amounts to add up. Only proofs use this.

// An open line is followed by its parts, which are deeper.
pub spec data Line { depth: Int, is_open: Bool, cents: Int }

// Open lines are left out, since their parts are counted.
pub spec fn total(lines: [Line]) -> Int {
  lines.sum(line => if line.is_open { 0 } else { line.cents })
}

// The line `at` and all that's under it come to an end at `end`.
pub spec fn is_branch(lines: [Line], at: Int, end: Int) -> Bool {
  0 <= at < end <= lines.size
    and (end == lines.size or lines[end].depth <= lines[at].depth)
    and every under in at + 1..end { lines[under].depth > lines[at].depth }
}

// Each open line is the total of what's under it, and any other line has nothing under it.
pub spec fn adds_up(lines: [Line]) -> Bool {
  every at in 0..lines.size {
    every end in 0..=lines.size {
      if is_branch(lines, at, end) { branch_adds_up(lines, at, end) }
    }
  }
}

spec fn branch_adds_up(lines: [Line], at: Int, end: Int) -> Bool {
  0 <= at < end <= lines.size
    and total(lines[at..end]) == lines[at].cents
    and (lines[at].is_open or end == at + 1)
}

pub proof fn flat_lines_add_up(lines: [Line], depth: Int) {
  require lines.all(line => line.depth == depth and not line.is_open)

  claim adds_up(lines)
}

pub proof fn opening_adds_up(was: [Line], at: Int, head: Line, parts: [Line]) {
  require adds_up(was), 0 <= at < was.size, not was[at].is_open
  require head.is_open, head.depth == was[at].depth, head.cents == was[at].cents
  require parts.all(part => part.depth == head.depth + 1 and not part.is_open),
    total(parts) == head.cents

  spec now = was[..at] + ([head] + parts) + was[at + 1..]
  claim adds_up(now) and total(now) == total(was)

  has_branch(was, at, at + 1)
  replacing_adds_up(was, at, at + 1, [head] + parts)
}

pub proof fn closing_adds_up(was: [Line], at: Int, end: Int, head: Line) {
  require adds_up(was), is_branch(was, at, end)
  require not head.is_open, head.depth == was[at].depth, head.cents == was[at].cents

  spec now = was[..at] + [head] + was[end..]
  claim adds_up(now) and total(now) == total(was)

  replacing_adds_up(was, at, end, [head])
}

proof fn has_branch(lines: [Line], at: Int, from: Int) {
  require 0 <= at < from <= lines.size,
    every under in at + 1..from { lines[under].depth > lines[at].depth }
  decreases lines.size - from

  claim any end in from..=lines.size { is_branch(lines, at, end) }

  if not is_branch(lines, at, from) { has_branch(lines, at, from + 1) }
}

spec fn can_replace(was: [Line], at: Int, end: Int, branch: [Line]) -> Bool {
  adds_up(was)
    and is_branch(was, at, end)
    and adds_up(branch)
    and is_branch(branch, 0, branch.size)
    and branch[0].depth == was[at].depth
    and branch[0].cents == was[at].cents
}

proof fn replacing_adds_up(was: [Line], at: Int, end: Int, branch: [Line]) {
  require can_replace(was, at, end, branch)

  spec now = was[..at] + branch + was[end..]
  claim adds_up(now) and total(now) == total(was)

  prove branch_adds_up(was, at, end) and branch_adds_up(branch, 0, branch.size)
  prove every first in 0..now.size {
    every last in 0..=now.size {
      if is_branch(now, first, last) { branch_adds_up(now, first, last) }
    }
  } by {
    replacing_keeps_branch(was, at, end, branch, now, first, last)
  }
}

// A branch of the new lines is before the replacement, around it, inside it or after it.
proof fn replacing_keeps_branch(
  was: [Line],
  at: Int,
  end: Int,
  branch: [Line],
  now: [Line],
  first: Int,
  last: Int,
) {
  require can_replace(was, at, end, branch),
    now == was[..at] + branch + was[end..],
    is_branch(now, first, last)

  claim branch_adds_up(now, first, last)

  prove now[at] == branch[0]

  // Only one that's around it has different lines, and they have the same total.
  if first < at < last {
    spec was_last = last - (at + branch.size - end)
    prove now[first..last] == was[first..at] + branch + was[end..was_last]
  }
}
