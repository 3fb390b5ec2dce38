// Shares a payment among an invoice's lines.
//
// Rounding each payment's shares by itself would make the outcome depend on how the buyer split its
// payments, and rounding the running total by largest remainders can take a cent back from a line.
// So cash fills the lines as water fills connected vessels. A level is a fraction of what each line
// is due, and a payment raises the level until it's used up. A line that's behind, as after a
// dispute, catches up first.
import ./lines { Line }
import ./money { Cents, max_cents }

// The level at which every line is paid. No line is due more cents than there are levels, so one
// more level gives a line at most one more cent.
const full = max_cents

type Level = Int where 0 <= it <= full

// Where a payment ran out: every line has reached `level`, and the first `ahead` of them the next.
data Mark { level: Level, ahead: Size } where level < full

fn Mark.level_of(self, index: Int) -> Level {
  if index < @ahead { @level + 1 } else { @level }
}

// Returns what the line has collected once cash has reached `level`.
fn filled(line: Line, level: Level) -> Cents {
  claim line.collected_cents <= result <= line.due_cents()

  if line.is_held { return line.collected_cents }
  max(line.collected_cents, Int(i128(line.due_cents()) * level / full))
}

fn total_at(lines: [Line], level: Level) -> Int { lines.sum(line => filled(line, level)) }

pub spec fn collected(lines: [Line]) -> Int { lines.sum(line => line.collected_cents) }
pub spec fn collectible(lines: [Line]) -> Int { lines.sum(line => line.collectible_cents()) }

spec fn total_at_mark(lines: [Line], level: Level, ahead: Int) -> Int {
  lines[..ahead].sum(line => filled(line, level + 1))
    + lines[ahead..].sum(line => filled(line, level))
}

fn find_mark(lines: [Line], cents: Cents) -> Mark {
  claim result.ahead <= lines.size
  claim total_at_mark(lines, result.level, result.ahead)
    == collected(lines) + min(cents, collectible(lines))

  goal = min(total_at(lines, 0) + cents, total_at(lines, full))
  prove goal == collected(lines) + min(cents, collectible(lines))

  var low = 0, high = full
  while high - low > 1 {
    invariant 0 <= low < high <= full
    invariant total_at(lines, low) <= goal <= total_at(lines, high)

    middle = (low + high) / 2
    if total_at(lines, middle) <= goal { low = middle } else { high = middle }
  }

  var total = total_at(lines, low), ahead = 0
  while total < goal {
    invariant 0 <= ahead <= lines.size and total <= goal
    invariant total == total_at_mark(lines, low, ahead)

    total += filled(lines[ahead], low + 1) - filled(lines[ahead], low)
    ahead += 1
  }

  Mark { level: low, ahead }
}

fn fill_to(lines: [Line], mark: Mark) -> List<Line> {
  require mark.ahead <= lines.size
  claim result.size == lines.size
  claim every i in 0..lines.size {
    result[i] == Line { ..lines[i], collected_cents: filled(lines[i], mark.level_of(i)) }
  }

  claim collected(result) == total_at_mark(lines, mark.level, mark.ahead)

  lines[..mark.ahead].map(line => Line { ..line, collected_cents: filled(line, mark.level + 1) })
    + lines[mark.ahead..].map(line => Line { ..line, collected_cents: filled(line, mark.level) })
}

// Returns the lines as they are once they've taken all that they can of `cents`.
pub fn pay(lines: [Line], cents: Cents) -> List<Line> {
  // No cent is made or lost, and cash is only left over if no undisputed line is owed any.
  claim collected(result) == collected(lines) + min(cents, collectible(lines))

  // A payment never takes from a line, gives nothing to a held one, and changes nothing else.
  claim result.size == lines.size
  claim every i in 0..lines.size {
    result[i] == Line { ..lines[i], collected_cents: result[i].collected_cents }
      and result[i].collected_cents >= lines[i].collected_cents
      and (if lines[i].is_held { result[i] == lines[i] })
  }

  fill_to(lines, find_mark(lines, cents))
}
