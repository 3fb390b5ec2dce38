fn unpaid(amounts: [Cents]) -> List<Line> {
  List.filled_by(amounts.size, i => Line { id: i, fee_bps: 1500, billed_cents: amounts[i] })
}

fn amounts_of(lines: [Line]) -> List<Int> { lines.map(line => Int(line.collected_cents)) }

expect amounts_of(pay(unpaid([600, 300, 100]), 500)) == [300, 150, 50]
expect amounts_of(pay(unpaid([600, 300, 100]), 5000)) == [600, 300, 100]
expect amounts_of(pay(unpaid([600, 300, 100]), 0)) == [0, 0, 0]
expect pay(unpaid([]), 500).is_empty()

// An odd cent goes to the earlier of two equal lines.
expect amounts_of(pay(unpaid([100, 100, 100]), 101)) == [34, 34, 33]
expect amounts_of(pay(unpaid([max_cents - 1, 1]), max_cents - 1)) == [max_cents - 1, 0]

test "a held line takes nothing, and catches up first afterward" {
  var lines = unpaid([100, 100])
  lines[0].is_held = true
  lines = pay(lines, 60)
  expect amounts_of(lines) == [0, 60]

  lines[0].is_held = false
  expect amounts_of(pay(lines, 50)) == [50, 60]
  expect amounts_of(pay(lines, 80)) == [70, 70]
}
