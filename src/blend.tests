test "a blend is even, to within a cent for each pile" (piles: List<u32>, a: u16, b: u16) {
  cents = piles.map(pile => Int(pile))
  whole = cents.sum()
  if whole == 0 { return }

  span = Span { start: whole * min(a, b) / 65_535, end: whole * max(a, b) / 65_535 }
  for at, part in unblend(cents, span) {
    exact = F64(span.size()) * F64(cents[at]) / F64(whole)
    expect (F64(part.size()) - exact).abs() <= F64(piles.size)
  }
}
