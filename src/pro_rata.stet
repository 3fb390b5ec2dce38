// Shares a payment among an invoice's lines.
//
// Rounding each payment's shares by itself would make the outcome depend on how the buyer split its
// payments, and rounding the running total by largest remainders can take a cent back from a line.
// So cash fills the lines as water fills connected vessels. A level is a fraction of what each line
// is due, and a payment raises the level until it's used up. A line that's behind, as after a
// dispute, catches up first.
import ./lines { Line }
import ./money { Cents, max_cents }

// The level at which every line is paid. Two lines' fractions can differ by as little as one part
// in max_cents squared, so it takes that many levels to tell which is less paid. A power of two is
// quick to divide by.
const full: i128 = 1 << 80

type Level = i128 where 0 <= it <= full

// Where a payment ran out: every line has reached `level`, and the first `ahead` of them the next.
data Mark { level: Level, ahead: Size } where level < full

fn Mark.level_of(self, index: Int) -> Level {
  if index < @ahead { @level + 1 } else { @level }
}

// Returns what the line has collected once cash has reached `level`.
fn filled(line: Line, level: Level) -> Cents {
  claim line.collected_cents <= result <= line.due_cents()

  if line.is_held { return line.collected_cents }
  max(line.collected_cents, Int(i128(line.due_cents()) * level / full))
}

fn total_at(lines: [Line], level: Level) -> Int { lines.sum(line => filled(line, level)) }

pub spec fn collected(lines: [Line]) -> Int { lines.sum(line => line.collected_cents) }
pub spec fn collectible(lines: [Line]) -> Int { lines.sum(line => line.collectible_cents()) }

spec fn total_at_mark(lines: [Line], level: Level, ahead: Int) -> Int {
  lines[..ahead].sum(line => filled(line, level + 1))
    + lines[ahead..].sum(line => filled(line, level))
}

fn find_mark(lines: [Line], cents: Cents) -> Mark {
  claim result.ahead <= lines.size
  claim total_at_mark(lines, result.level, result.ahead)
    == collected(lines) + min(cents, collectible(lines))

  goal = min(total_at(lines, 0) + cents, total_at(lines, full))
  prove goal == collected(lines) + min(cents, collectible(lines))

  var low: i128 = 0, high = full
  while high - low > 1 {
    invariant 0 <= low < high <= full
    invariant total_at(lines, low) <= goal <= total_at(lines, high)

    middle = (low + high) / 2
    if total_at(lines, middle) <= goal { low = middle } else { high = middle }
  }

  var total = total_at(lines, low), ahead = 0
  while total < goal {
    invariant 0 <= ahead <= lines.size and total <= goal
    invariant total == total_at_mark(lines, low, ahead)

    total += filled(lines[ahead], low + 1) - filled(lines[ahead], low)
    ahead += 1
  }

  Mark { level: low, ahead }
}

fn fill_to(lines: [Line], mark: Mark) -> List<Line> {
  require mark.ahead <= lines.size
  claim result.size == lines.size
  claim every i in 0..lines.size {
    result[i] == Line { ..lines[i], collected_cents: filled(lines[i], mark.level_of(i)) }
  }

  claim collected(result) == total_at_mark(lines, mark.level, mark.ahead)

  lines[..mark.ahead].map(line => Line { ..line, collected_cents: filled(line, mark.level + 1) })
    + lines[mark.ahead..].map(line => Line { ..line, collected_cents: filled(line, mark.level) })
}

// Returns the lines as they are once they've taken all that they can of `cents`.
pub fn pay(lines: [Line], cents: Cents) -> List<Line> {
  // No cent is made or lost, and cash is only left over if no undisputed line is owed any.
  claim collected(result) == collected(lines) + min(cents, collectible(lines))

  // A payment never takes from a line, gives nothing to a held one, and changes nothing else.
  claim result.size == lines.size
  claim every i in 0..lines.size {
    result[i] == Line { ..lines[i], collected_cents: result[i].collected_cents }
      and result[i].collected_cents >= lines[i].collected_cents
      and (if lines[i].is_held { result[i] == lines[i] })
  }

  // A line only takes a cent that leaves it less paid than that cent would have left any other
  // line, or as paid as a later one.
  claim every i in 0..lines.size {
    every j in 0..lines.size {
      if result[i].collected_cents > lines[i].collected_cents and not lines[j].is_held {
        comes_first(result[i], result[j], wins_ties: i < j)
      }
    }
  }

  mark = find_mark(lines, cents)
  paid = fill_to(lines, mark)
  prove every i in 0..lines.size {
    every j in 0..lines.size {
      if paid[i].collected_cents > lines[i].collected_cents and not lines[j].is_held {
        comes_first(paid[i], paid[j], wins_ties: i < j)
      }
    }
  } by {
    filled_fairly(lines[i], mark.level_of(i), lines[j], mark.level_of(j))
  }

  paid
}

// Whether the last cent of `taker` leaves it a smaller fraction paid than one more would `other`.
pub spec fn comes_first(taker: Line, other: Line, wins_ties: Bool) -> Bool {
  taken = taker.collected_cents * other.due_cents()
  passed_over = (other.collected_cents + 1) * taker.due_cents()
  taken < passed_over or (taken == passed_over and wins_ties)
}

proof fn filled_fairly(taker: Line, a: Level, other: Line, b: Level) {
  require filled(taker, a) > taker.collected_cents, not other.is_held, a <= b + 1
  claim comes_first(
    Line { ..taker, collected_cents: filled(taker, a) },
    Line { ..other, collected_cents: filled(other, b) },
    wins_ties: a > b,
  )

  levels_tell_apart(
    filled(taker, a),
    taker.due_cents(),
    a,
    filled(other, b) + 1,
    other.due_cents(),
    b,
  )
}

// One fraction is at most level `a`, and the other is above level `b`.
proof fn levels_tell_apart(cents: Int, due: Int, a: Int, other_cents: Int, other_due: Int, b: Int) {
  require 1 <= due <= max_cents, 0 <= other_due <= max_cents
  require cents * full <= due * a, other_due * b < other_cents * full
  claim if a <= b { cents * other_due < other_cents * due }
  claim if a <= b + 1 { cents * other_due <= other_cents * due }

  mul_monotonic(other_due * b + 1, other_cents * full, due)

  // This is why there are so many levels: one is no wider than the gap between unequal fractions.
  prove 0 <= due * other_due <= full
}

// Two part payments leave every line just as one payment of their sum does. That holds from any
// state, so it does for any number of parts, and whether or not they pay the invoice off.
pub proof fn parts_equal_whole(lines: [Line], first: Cents, second: Cents) {
  require first + second <= max_cents
  claim pay(pay(lines, first), second) == pay(lines, first + second)

  // Both ways fill the lines to some mark. So one has at least as much on every line as the other,
  // and since their totals are equal, so are they.
  first_mark = find_mark(lines, first)
  halfway = pay(lines, first)
  second_mark = find_mark(halfway, second)
  parts = pay(halfway, second)
  whole_mark = find_mark(lines, first + second)
  whole = pay(lines, first + second)
  parts_mark = if is_at_most(first_mark, second_mark) { second_mark } else { first_mark }

  prove every i in 0..lines.size {
    parts[i].collected_cents == filled(lines[i], parts_mark.level_of(i))
  } by {
    filling_twice(lines[i], first_mark.level_of(i), second_mark.level_of(i))
  }

  room_shrinks(lines, halfway)
  prove collected(parts) == collected(whole)  // Both ways take the same cash in all.
  if is_at_most(parts_mark, whole_mark) {
    prove every i in 0..lines.size { parts[i].collected_cents <= whole[i].collected_cents } by {
      filling_twice(lines[i], parts_mark.level_of(i), whole_mark.level_of(i))
    }
  } else {
    prove every i in 0..lines.size { whole[i].collected_cents <= parts[i].collected_cents } by {
      filling_twice(lines[i], whole_mark.level_of(i), parts_mark.level_of(i))
    }
  }
}

spec fn is_at_most(a: Mark, b: Mark) -> Bool {
  a.level < b.level or (a.level == b.level and a.ahead <= b.ahead)
}

proof fn filling_twice(line: Line, a: Level, b: Level) {
  claim if a <= b { filled(line, a) <= filled(line, b) }
  claim filled(Line { ..line, collected_cents: filled(line, a) }, b) == filled(line, max(a, b))
}

proof fn room_shrinks(before: [Line], after: [Line]) {
  require before.size == after.size
  require every i in 0..before.size {
    after[i].collected_cents + after[i].collectible_cents()
      == before[i].collected_cents + before[i].collectible_cents()
  }

  claim collected(after) + collectible(after) == collected(before) + collectible(before)
}
