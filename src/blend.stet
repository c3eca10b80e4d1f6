// Piles of numbered cents, shuffled evenly into one blend whose cents are numbered too.

// The cents numbered from `start` up to, but not including, `end`.
pub data Span { start: Int, end: Int }

pub fn Span.size(self) -> Int { @end - @start }

// No cent is in both.
pub spec fn are_apart(a: Span, b: Span) -> Bool { a.end <= b.start or b.end <= a.start }

// A pile's portion of the first `count` cents of a blend of `whole` cents, to the nearest cent.
spec fn portion(pile: Int, whole: Int, count: Int) -> Int {
  if whole <= 0 { 0 } else { (2 * count * pile + whole) / (2 * whole) }
}

// How many of the blend's first `count` cents are left once the piles before `at` have their
// portions.
spec fn left_for(piles: [Int], at: Int, count: Int) -> Int {
  if at <= 0 or at > piles.size { return count }
  before = left_for(piles, at - 1, count)
  before - portion(piles[at - 1], piles[at - 1..].sum(), before)
}

// How many of the blend's first `count` cents are from the pile `at`.
pub spec fn from_pile(piles: [Int], at: Int, count: Int) -> Int {
  opaque

  if 0 <= at < piles.size {
    portion(piles[at], piles[at..].sum(), left_for(piles, at, count))
  } else {
    0
  }
}

// Blends piles of cents evenly, and returns which cents of each pile are in `span` of the blend.
pub fn unblend(piles: [Int], span: Span) -> List<Span> {
  proved require piles.all(pile => pile >= 0) and 0 <= span.start <= span.end <= piles.sum()

  claim result.size == piles.size
  claim result.sum(part => part.end - part.start) == span.end - span.start
  claim every at, part in result { 0 <= part.start <= part.end <= piles[at] }
  claim every at, part in result {
    part.start == from_pile(piles, at, span.start) and part.end == from_pile(piles, at, span.end)
  }

  var parts = List<Span>(), rest = span, left = piles.sum()
  for at, pile in piles {
    invariant parts.sum(part => part.end - part.start) + rest.end - rest.start
      == span.end - span.start
    invariant parts.size == at and left == piles[at..].sum()
    invariant rest.start == left_for(piles, at, span.start)
      and rest.end == left_for(piles, at, span.end)

    part = part_from(pile, left, rest)
    parts.push(part)
    rest = Span { start: rest.start - part.start, end: rest.end - part.end }
    left -= pile
  }

  parts
}

// Which of one pile's cents are in `span` of a blend of `whole` cents.
fn part_from(pile: Int, whole: Int, span: Span) -> Span {
  proved require 0 <= pile <= whole and 0 <= span.start <= span.end <= whole

  claim 0 <= result.start <= result.end <= pile
  claim 0 <= span.start - result.start <= span.end - result.end <= whole - pile
  claim result.start == portion(pile, whole, span.start)
  claim result.end == portion(pile, whole, span.end)

  if pile == 0 { return Span { start: 0, end: 0 } }
  Span {
    start: span.start.mul_div(pile, whole, :half_up) else never,
    end: span.end.mul_div(pile, whole, :half_up) else never,
  }
}

// A pile's cents come in order. So spans of the blend that don't overlap never have the same cent
// of a pile.
pub proof fn piles_keep_their_order(piles: [Int], at: Int, fewer: Int, more: Int) {
  require piles.all(pile => pile >= 0), 0 <= at < piles.size, 0 <= fewer <= more <= piles.sum()

  claim 0 <= from_pile(piles, at, fewer) <= from_pile(piles, at, more) <= piles[at]

  remainders_keep_their_order(piles, at, fewer, more)
}

proof fn remainders_keep_their_order(piles: [Int], at: Int, fewer: Int, more: Int) {
  require piles.all(pile => pile >= 0), 0 <= at <= piles.size, 0 <= fewer <= more <= piles.sum()

  claim 0 <= left_for(piles, at, fewer) <= left_for(piles, at, more) <= piles[at..].sum()

  if at > 0 {
    remainders_keep_their_order(piles, at - 1, fewer, more)
    portions_keep_their_order(
      piles[at - 1],
      piles[at - 1..].sum(),
      left_for(piles, at - 1, fewer),
      left_for(piles, at - 1, more),
    )
  }
}

proof fn portions_keep_their_order(pile: Int, whole: Int, fewer: Int, more: Int) {
  require 0 <= pile <= whole, 0 <= fewer <= more <= whole

  claim 0 <= portion(pile, whole, fewer) <= portion(pile, whole, more) <= pile
  claim 0
    <= fewer - portion(pile, whole, fewer)
    <= more - portion(pile, whole, more)
    <= whole - pile
}

// `count` is within this many half cents of `part` / `whole` of `total`.
spec fn is_near(count: Int, total: Int, part: Int, whole: Int, half_cents: Int) -> Bool {
  -half_cents * whole <= 2 * (count * whole - total * part) <= half_cents * whole
}

// A pile's portion is in proportion to its size, to within half a cent for itself and for each pile
// before it.
pub proof fn blend_is_even(piles: [Int], at: Int, count: Int) {
  require piles.all(pile => pile >= 0), 0 <= at < piles.size, 0 <= count <= piles.sum()

  claim is_near(from_pile(piles, at, count), count, piles[at], piles.sum(), at + 1)

  remainder_is_even(piles, at, count)
  remainders_keep_their_order(piles, at, count, count)
  one_more_rounding(
    piles[at],
    piles[at..].sum(),
    left_for(piles, at, count),
    count,
    piles.sum(),
    at,
  )
}

proof fn remainder_is_even(piles: [Int], at: Int, count: Int) {
  require piles.all(pile => pile >= 0), 0 <= at <= piles.size, 0 <= count <= piles.sum()

  claim is_near(left_for(piles, at, count), count, piles[at..].sum(), piles.sum(), at)

  if at > 0 {
    remainder_is_even(piles, at - 1, count)
    remainders_keep_their_order(piles, at - 1, count, count)
    one_more_rounding(
      piles[at - 1],
      piles[at - 1..].sum(),
      left_for(piles, at - 1, count),
      count,
      piles.sum(),
      at - 1,
    )
  }
}

proof fn one_more_rounding(pile: Int, left: Int, rest: Int, count: Int, whole: Int, error: Int) {
  require 0 <= pile <= left, 0 <= rest <= left, whole >= 0, error >= 0
  require is_near(rest, count, left, whole, error)

  spec taken = portion(pile, left, rest)
  claim is_near(taken, count, pile, whole, error + 1)
  claim is_near(rest - taken, count, left - pile, whole, error + 1)

  // The pile's portion and the remainder each have the earlier error and this rounding's.
  if left > 0 {
    errors_add_up(taken, pile, left, rest, count, whole, error)
    errors_add_up(rest - taken, left - pile, left, rest, count, whole, error)
  }
}

proof fn errors_add_up(
  taken: Int,
  part: Int,
  left: Int,
  rest: Int,
  count: Int,
  whole: Int,
  error: Int,
) {
  require 0 <= part <= left, left > 0, whole >= 0, error >= 0
  require is_near(rest, count, left, whole, error), is_near(taken, rest, part, left, 1)

  claim is_near(taken, count, part, whole, error + 1)
}
