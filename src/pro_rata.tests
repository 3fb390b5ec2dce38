fn unpaid(amounts: [Cents]) -> List<Line> {
  List.filled_by(amounts.size, i => Line { id: i, fee_bps: 1500, billed_cents: amounts[i] })
}

fn amounts_of(lines: [Line]) -> List<Int> { lines.map(line => Int(line.collected_cents)) }

expect amounts_of(pay(unpaid([600, 300, 100]), 500)) == [300, 150, 50]
expect amounts_of(pay(unpaid([600, 300, 100]), 5000)) == [600, 300, 100]
expect amounts_of(pay(unpaid([600, 300, 100]), 0)) == [0, 0, 0]
expect pay(unpaid([]), 500).is_empty()

// An odd cent goes to the earlier of two equal lines.
expect amounts_of(pay(unpaid([100, 100, 100]), 101)) == [34, 34, 33]
expect amounts_of(pay(unpaid([max_cents - 1, 1]), max_cents - 1)) == [max_cents - 1, 0]

// A cent leaves the larger line less paid, however little larger it is.
expect amounts_of(pay(unpaid([2_000_000, 2_000_001]), 1)) == [0, 1]
expect amounts_of(pay(unpaid([max_cents - 1, max_cents]), 1)) == [0, 1]
expect amounts_of(pay(unpaid([max_cents - 1, max_cents]), 3)) == [1, 2]

test "a held line takes nothing, and catches up first afterward" {
  var lines = unpaid([100, 100])
  lines[0].is_held = true
  lines = pay(lines, 60)
  expect amounts_of(lines) == [0, 60]

  lines[0].is_held = false
  expect amounts_of(pay(lines, 50)) == [50, 60]
  expect amounts_of(pay(lines, 80)) == [70, 70]
}

fn held(billed_cents: Cents, collected_cents: Cents, released_cents: Cents = 0) -> Line {
  Line { id: 0, fee_bps: 0, billed_cents, collected_cents, released_cents, is_held: true }
}

// The most paid line gives first, and of two equal lines the later.
expect amounts_of(drain(unpaid([50]) + [held(100, 90), held(200, 120)])) == [0, 53, 107]
expect amounts_of(drain(unpaid([1]) + [held(10, 8), held(10, 8)])) == [0, 8, 7]

// A line keeps its released cash, which after a credit is all that it has.
expect amounts_of(drain(unpaid([500]) + [held(100, 90, 70), held(50, 50, 80)])) == [0, 70, 50]
expect amounts_of(drain([held(100, 90)])) == [90]
expect drain([]).is_empty()

data Sample { billed: u8, collected: u8, is_held: Bool }

// The plain way to pay: each cent goes to the undisputed line for which it's the smallest fraction
// of what's due, and to the earliest of those.
fn pay_by_the_cent(lines: [Line], cents: Int) -> List<Line> {
  var paid = copy lines
  for _ in 0..cents {
    var best: Int? = none
    for i, line in paid {
      if line.is_held or line.collected_cents == line.billed_cents { continue }
      if best is some(at)
          and i128(paid[at].collected_cents + 1) * line.billed_cents
            <= i128(line.collected_cents + 1) * paid[at].billed_cents {
        continue
      }

      best = i
    }

    if best is some(at) { paid[at].collected_cents += 1 }
  }

  paid
}

test "payments are shared as if they came a cent at a time" (
  samples: List<Sample>,
  parts: List<u8>,
) {
  lines = samples.map(sample => Line {
    id: 0,
    fee_bps: 0,
    billed_cents: sample.billed,
    collected_cents: min(sample.collected, sample.billed),
    is_held: sample.is_held,
  })

  var paid = copy lines
  for part in parts { paid = pay(paid, part) }
  expect paid == pay_by_the_cent(lines, parts.sum(part => Int(part)))
}

// Lines that differ by a few cents in up to a trillion, where fractions are hardest to tell apart.
test "large lines that are nearly alike are shared as if a cent at a time" (
  billed: Cents,
  collected: Cents,
  samples: List<Sample>,
  cents: u8,
) {
  lines = samples.map(sample => {
    billed_cents = min(billed + sample.billed, max_cents)
    collected_cents = min(collected + sample.collected % 4, billed_cents)
    Line { id: 0, fee_bps: 0, billed_cents, collected_cents, is_held: sample.is_held }
  })

  expect pay(lines, cents) == pay_by_the_cent(lines, cents)
}

// The plain way to drain: each cent that's needed leaves the most paid of the held lines that have
// one unreleased, and the latest of those.
fn drain_by_the_cent(lines: [Line], needed: Int) -> List<Line> {
  var drained = copy lines
  for _ in 0..needed {
    var best: Int? = none
    for i, line in drained {
      if not line.is_held or line.collected_cents <= line.released_cents { continue }
      if best is some(at)
          and i128(drained[at].collected_cents) * line.billed_cents
            > i128(line.collected_cents) * drained[at].billed_cents {
        continue
      }

      best = i
    }

    if best is some(at) { drained[at].collected_cents -= 1 }
  }

  drained
}

test "held lines of any size give up cash as if a cent at a time" (
  base: Cents,
  samples: List<(u8, u8, u8)>,
  needed: u8,
) {
  lines = unpaid([Int(needed)]) + samples.map(((extra, short, unreleased)) => {
    billed = min(base + extra, max_cents)
    collected = max(billed - short, 0)
    held(billed, collected, max(collected - unreleased, 0))
  })

  expect drain(lines) == drain_by_the_cent(lines, needed)
}
