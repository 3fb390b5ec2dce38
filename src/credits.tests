fn spread_over(dues: [Cents], cents: PositiveCents) -> List<(Int, Int)> {
  var lines =
    List.filled_by(dues.size, i => Creditable { id: i, campaign: "a", due_cents: dues[i] })
  lines.push(Creditable { id: dues.size, campaign: "b", due_cents: 1000 })
  spread(lines, "a", cents).map(part => (part.line_id, Int(part.cents)))
}

// An odd cent goes to the line that rounding cost the most, and in a tie to the earlier.
expect spread_over([100, 0, 200], 100) == [(0, 33), (2, 67)]
expect spread_over([100, 100, 100], 2) == [(0, 1), (1, 1)]
expect spread_over([499_999_999_999, 500_000_000_000], 1) == [(1, 1)]
expect spread_over([money.max_cents - 1, 1], money.max_cents) == [(0, money.max_cents - 1), (1, 1)]
expect spread_over([0, 0], 1) fails error.Error { status: 409, .. }
