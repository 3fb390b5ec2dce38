// Shares a payment among an invoice's lines, and chooses the held lines that cash leaves.
//
// Rounding each payment's shares by itself would make the outcome depend on how the buyer split its
// payments, and rounding the running total by largest remainders can take a cent back from a line.
// So cash fills the lines as water fills connected vessels. A level is a fraction of what each line
// is due, and a payment raises the level until it's used up. A line that's behind, as after a
// dispute, catches up first. Cash leaves held lines as the level falls again.
import ./lines { Line }
import ./money { Cents, max_cents }

// The level at which every line is paid. Two lines' fractions can differ by as little as one part
// in max_cents squared, so it takes that many levels to tell which is less paid. A power of two is
// quick to divide by.
const full: i128 = 1 << 80

type Level = i128 where 0 <= it <= full

// Where a payment ran out: every line has reached `level`, and the first `ahead` of them the next.
data Mark { level: Level, ahead: Size } where level < full

fn Mark.level_of(self, index: Int) -> Level {
  if index < @ahead { @level + 1 } else { @level }
}

// What's due on a line, and the least and the most that it may be left with.
data Vessel { due: Cents, least: Cents, most: Cents } where least <= most <= due

fn for_payment(line: Line) -> Vessel {
  most = line.collected_cents + line.collectible_cents()
  Vessel { due: line.due_cents(), least: line.collected_cents, most }
}

fn for_draining(line: Line) -> Vessel {
  least = line.collected_cents - line.movable_cents()
  Vessel { due: line.due_cents(), least, most: line.collected_cents }
}

// Returns what the vessel has once cash has reached `level`.
fn filled(vessel: Vessel, level: Level) -> Cents {
  claim vessel.least <= result <= vessel.most

  Int(i128(vessel.due) * level / full).clamp(vessel.least, vessel.most)
}

fn total_at(vessels: [Vessel], level: Level) -> Int { vessels.sum(each => filled(each, level)) }

pub spec fn collected(lines: [Line]) -> Int { lines.sum(line => line.collected_cents) }
pub spec fn collectible(lines: [Line]) -> Int { lines.sum(line => line.collectible_cents()) }
pub spec fn movable(lines: [Line]) -> Int { lines.sum(line => line.movable_cents()) }

spec fn total_at_mark(vessels: [Vessel], level: Level, ahead: Int) -> Int {
  vessels[..ahead].sum(each => filled(each, level + 1))
    + vessels[ahead..].sum(each => filled(each, level))
}

// Returns where `cents` run out, if each vessel starts with its least.
fn find_mark(vessels: [Vessel], cents: Int) -> Mark {
  require cents >= 0
  claim result.ahead <= vessels.size
  claim total_at_mark(vessels, result.level, result.ahead)
    == min(vessels.sum(each => each.least) + cents, vessels.sum(each => each.most))

  goal = min(total_at(vessels, 0) + cents, total_at(vessels, full))
  prove goal == min(vessels.sum(each => each.least) + cents, vessels.sum(each => each.most))

  var low: i128 = 0, high = full
  while high - low > 1 {
    invariant 0 <= low < high <= full
    invariant total_at(vessels, low) <= goal <= total_at(vessels, high)

    middle = (low + high) / 2
    if total_at(vessels, middle) <= goal { low = middle } else { high = middle }
  }

  var total = total_at(vessels, low), ahead = 0
  while total < goal {
    invariant 0 <= ahead <= vessels.size and total <= goal
    invariant total == total_at_mark(vessels, low, ahead)

    total += filled(vessels[ahead], low + 1) - filled(vessels[ahead], low)
    ahead += 1
  }

  Mark { level: low, ahead }
}

fn fill_to(lines: [Line], vessels: [Vessel], mark: Mark) -> List<Line> {
  require mark.ahead <= lines.size, vessels.size == lines.size
  claim result.size == lines.size
  claim every i in 0..lines.size {
    result[i] == Line { ..lines[i], collected_cents: filled(vessels[i], mark.level_of(i)) }
  }

  claim collected(result) == total_at_mark(vessels, mark.level, mark.ahead)

  List.filled_by(lines.size, i => Line {
    ..lines[i],
    collected_cents: filled(vessels[i], mark.level_of(i)),
  })
}

// Returns the lines as they are once they've taken all that they can of `cents`.
pub fn pay(lines: [Line], cents: Cents) -> List<Line> {
  // No cent is made or lost, and cash is only left over if no undisputed line is owed any.
  claim collected(result) == collected(lines) + min(cents, collectible(lines))

  // A payment never takes from a line, gives nothing to a held one, and changes nothing else.
  claim result.size == lines.size
  claim every i in 0..lines.size {
    result[i] == Line { ..lines[i], collected_cents: result[i].collected_cents }
      and result[i].collected_cents >= lines[i].collected_cents
      and (if lines[i].is_held { result[i] == lines[i] })
  }

  // A line only takes a cent that leaves it less paid than that cent would have left any other
  // line, or as paid as a later one.
  claim every i in 0..lines.size {
    every j in 0..lines.size {
      if result[i].collected_cents > lines[i].collected_cents and not lines[j].is_held {
        comes_first(result[i], result[j], wins_ties: i < j)
      }
    }
  }

  vessels = lines.map(for_payment)
  prove vessels.sum(each => each.least) == collected(lines)
  prove vessels.sum(each => each.most) == collected(lines) + collectible(lines)
  mark = find_mark(vessels, cents)
  paid = fill_to(lines, vessels, mark)
  prove every i in 0..lines.size {
    every j in 0..lines.size {
      if paid[i].collected_cents > lines[i].collected_cents and not lines[j].is_held {
        comes_first(paid[i], paid[j], wins_ties: i < j)
      }
    }
  } by {
    filled_fairly(paid[i], vessels[i], mark.level_of(i), paid[j], vessels[j], mark.level_of(j))
  }

  paid
}

// Returns the lines as they are once the held ones have given up all the unreleased cash that the
// undisputed ones can take.
pub fn drain(lines: [Line]) -> List<Line> {
  claim collected(result) == collected(lines) - min(movable(lines), collectible(lines))

  // Only a held line gives, it keeps its released cash, and nothing else changes.
  claim result.size == lines.size
  claim every i in 0..lines.size {
    result[i] == Line { ..lines[i], collected_cents: result[i].collected_cents }
      and result[i].collected_cents <= lines[i].collected_cents
      and result[i].collected_cents >= min(lines[i].collected_cents, lines[i].released_cents)
      and (if not lines[i].is_held { result[i] == lines[i] })
  }

  // A line only keeps an unreleased cent if it's less paid than any other was when that gave its
  // last, or as paid as a later one.
  claim every i in 0..lines.size {
    every j in 0..lines.size {
      if result[i].movable_cents() > 0 and result[j].collected_cents < lines[j].collected_cents {
        comes_first(result[i], result[j], wins_ties: i < j)
      }
    }
  }

  spare = lines.sum(line => line.movable_cents()) - lines.sum(line => line.collectible_cents())
  vessels = lines.map(for_draining)
  prove vessels.sum(each => each.least) == collected(lines) - movable(lines)
  prove vessels.sum(each => each.most) == collected(lines)
  mark = find_mark(vessels, max(spare, 0))
  drained = fill_to(lines, vessels, mark)
  prove every i in 0..lines.size {
    every j in 0..lines.size {
      if drained[i].movable_cents() > 0 and drained[j].collected_cents < lines[j].collected_cents {
        comes_first(drained[i], drained[j], wins_ties: i < j)
      }
    }
  } by {
    filled_fairly(
      drained[i],
      vessels[i],
      mark.level_of(i),
      drained[j],
      vessels[j],
      mark.level_of(j),
    )
  }

  drained
}

// Whether the last cent of `taker` leaves it a smaller fraction paid than one more would `other`.
pub spec fn comes_first(taker: Line, other: Line, wins_ties: Bool) -> Bool {
  taken = taker.collected_cents * other.due_cents()
  passed_over = (other.collected_cents + 1) * taker.due_cents()
  taken < passed_over or (taken == passed_over and wins_ties)
}

proof fn filled_fairly(
  taker: Line,
  first: Vessel,
  a: Level,
  other: Line,
  second: Vessel,
  b: Level,
) {
  require taker.collected_cents == filled(first, a), taker.due_cents() == first.due
  require other.collected_cents == filled(second, b), other.due_cents() == second.due
  require taker.collected_cents > first.least, a <= b + 1
  require other.collected_cents < second.most or second.most == second.due
  claim comes_first(taker, other, wins_ties: a > b)

  levels_tell_apart(taker.collected_cents, first.due, a, other.collected_cents + 1, second.due, b)
}

// One fraction is at most level `a`, and the other is above level `b`.
proof fn levels_tell_apart(cents: Int, due: Int, a: Int, other_cents: Int, other_due: Int, b: Int) {
  require 1 <= due <= max_cents, 0 <= other_due <= max_cents
  require cents * full <= due * a, other_due * b < other_cents * full
  claim if a <= b { cents * other_due < other_cents * due }
  claim if a <= b + 1 { cents * other_due <= other_cents * due }

  mul_monotonic(other_due * b + 1, other_cents * full, due)

  // This is why there are so many levels: one is no wider than the gap between unequal fractions.
  prove 0 <= due * other_due <= full
}

// Two part payments leave every line just as one payment of their sum does. That holds from any
// state, so it does for any number of parts, and whether or not they pay the invoice off.
pub proof fn parts_equal_whole(lines: [Line], first: Cents, second: Cents) {
  require first + second <= max_cents
  claim pay(pay(lines, first), second) == pay(lines, first + second)

  // Both ways fill the lines to some mark. So one has at least as much on every line as the other,
  // and since their totals are equal, so are they.
  vessels = lines.map(for_payment)
  first_mark = find_mark(vessels, first)
  halfway = pay(lines, first)
  second_mark = find_mark(halfway.map(for_payment), second)
  parts = pay(halfway, second)
  whole_mark = find_mark(vessels, first + second)
  whole = pay(lines, first + second)
  parts_mark = if is_at_most(first_mark, second_mark) { second_mark } else { first_mark }

  prove every i in 0..lines.size {
    parts[i].collected_cents == filled(vessels[i], parts_mark.level_of(i))
  } by {
    filling_twice(vessels[i], first_mark.level_of(i), second_mark.level_of(i))
  }

  room_shrinks(lines, halfway)
  prove collected(parts) == collected(whole)  // Both ways take the same cash in all.
  if is_at_most(parts_mark, whole_mark) {
    prove every i in 0..lines.size { parts[i].collected_cents <= whole[i].collected_cents } by {
      filling_twice(vessels[i], parts_mark.level_of(i), whole_mark.level_of(i))
    }
  } else {
    prove every i in 0..lines.size { whole[i].collected_cents <= parts[i].collected_cents } by {
      filling_twice(vessels[i], whole_mark.level_of(i), parts_mark.level_of(i))
    }
  }
}

spec fn is_at_most(a: Mark, b: Mark) -> Bool {
  a.level < b.level or (a.level == b.level and a.ahead <= b.ahead)
}

proof fn filling_twice(vessel: Vessel, a: Level, b: Level) {
  claim if a <= b { filled(vessel, a) <= filled(vessel, b) }
  claim filled(Vessel { ..vessel, least: filled(vessel, a) }, b) == filled(vessel, max(a, b))
}

proof fn room_shrinks(before: [Line], after: [Line]) {
  require before.size == after.size
  require every i in 0..before.size {
    after[i].collected_cents + after[i].collectible_cents()
      == before[i].collected_cents + before[i].collectible_cents()
  }

  claim collected(after) + collectible(after) == collected(before) + collectible(before)
}

// Paying the lines what `drain` took from them makes and loses no cent, and leaves no unreleased
// cash on a held line while an undisputed one is unpaid.
pub proof fn nothing_waits_after_a_move(lines: [Line], cents: Cents) {
  require cents == collected(lines) - collected(drain(lines))

  spec moved = pay(drain(lines), cents)
  claim collected(moved) == collected(lines)
  claim (every line in moved {
    not line.is_held or line.collected_cents <= line.released_cents
  }) or (every line in moved { line.is_held or line.collected_cents == line.due_cents() })

  drained = drain(lines)
  room_shrinks(drained, moved)
}
