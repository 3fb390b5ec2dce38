// Entries say which payment's cash went to which line, and how it was split there.
import sql { Row }
import ./lines { Line }
import ./money { Cents, Split, fee_of, share_of }
import ./pro_rata

// An amount of one payment's cash.
pub data Cash is Row { payment_id: Int, cents: Cents }

pub data Entry is Row {
  line_id: Int,
  payment_id: Int,
  split: Split,
  line_total_cents: Cents,  // What the line has collected, with this entry.
}

// All that some entries give to publishers and to the fee.
pub spec fn distributed(entries: [Entry]) -> Int {
  entries.sum(entry => entry.split.share_cents + entry.split.fee_cents)
}

// The shares and the fees that some entries give for one line. Its stored totals are these sums.
pub spec fn shares_for(entries: [Entry], line_id: Int) -> Int {
  entries.sum(entry => if entry.line_id == line_id { entry.split.share_cents } else { 0 })
}

pub spec fn fees_for(entries: [Entry], line_id: Int) -> Int {
  entries.sum(entry => if entry.line_id == line_id { entry.split.fee_cents } else { 0 })
}

// The share and the fee of all that the line with this id has collected, or 0 if there's none.
pub spec fn share_in(lines: [Line], id: Int) -> Int {
  lines.sum(line => if line.id == id { share_of(line.collected_cents, line.fee_bps) } else { 0 })
}

pub spec fn fee_in(lines: [Line], id: Int) -> Int {
  lines.sum(line => if line.id == id { fee_of(line.collected_cents, line.fee_bps) } else { 0 })
}

// Whether the entry is for the cash that a line took between `before` and `after`, at its own rate.
pub spec fn Entry.records(self, before: Line, after: Line) -> Bool {
  @line_id == before.id
    and after.collected_cents > before.collected_cents
    and @line_total_cents == after.collected_cents
    and @split.moves(before.collected_cents, after.collected_cents, before.fee_bps)
}

// Pays the lines from `cash`, and returns an entry for each line that took any. The rest of the
// cash stays unapplied.
pub fn apply(edit lines: List<Line>, cash: Cash) -> List<Entry> {
  claim lines == pro_rata.pay(old lines, cash.cents)
  claim distributed(result) == min(cash.cents, pro_rata.collectible(old lines))
  claim every entry in result {
    entry.payment_id == cash.payment_id
      and entry.split.share_cents >= 0
      and entry.split.fee_cents >= 0
  }

  claim every entry in result {
    any i in 0..lines.size { entry.records((old lines)[i], lines[i]) }
  }

  // No line is given another's cash, and none of its own is left out or entered twice.
  claim every id: Int {
    shares_for(result, id) == share_in(lines, id) - share_in(old lines, id)
  }

  claim every id: Int {
    fees_for(result, id) == fee_in(lines, id) - fee_in(old lines, id)
  }

  paid = pro_rata.pay(lines, cash.cents)
  var entries = List<Entry>()
  for i, line in lines {
    invariant distributed(entries) == pro_rata.collected(paid[..i]) - pro_rata.collected(lines[..i])
    invariant every entry in entries {
      any at in 0..i { entry.records(lines[at], paid[at]) }
    }

    invariant every id: Int {
      shares_for(entries, id) == share_in(paid[..i], id) - share_in(lines[..i], id)
    }

    invariant every id: Int {
      fees_for(entries, id) == fee_in(paid[..i], id) - fee_in(lines[..i], id)
    }

    total = paid[i].collected_cents
    if total > line.collected_cents { entries.push(entry_for(line, cash.payment_id, total)) }
  }

  lines = paid
  entries
}

// Nothing calls this. It proves that the entries of two part payments give each line the same share
// and fee as those of one payment of their sum. The lines end up alike too, so that holds for any
// number of parts.
pub fn parts_are_entered_as_whole(
  lines: [Line],
  first: Cash,
  second: Cash,
  whole: Cash,
) -> ProofOnly<Bool> {
  require first.cents + second.cents == whole.cents
  claim result

  var by_parts = copy lines, at_once = copy lines
  first_entries = apply(edit by_parts, first)
  second_entries = apply(edit by_parts, second)
  whole_entries = apply(edit at_once, whole)
  proof pro_rata.parts_equal_whole(lines, first.cents, second.cents)
  proof_only(
    by_parts == at_once and every id: Int {
      shares_for(first_entries, id) + shares_for(second_entries, id)
          == shares_for(whole_entries, id)
        and fees_for(first_entries, id) + fees_for(second_entries, id)
          == fees_for(whole_entries, id)
    }
  )
}

fn entry_for(line: Line, payment_id: Int, new_total: Cents) -> Entry {
  split = money.split(line.collected_cents, new_total, line.fee_bps)
  Entry { line_id: line.id, payment_id, split, line_total_cents: new_total }
}

// What the line had collected before this entry.
fn Entry.began_at(self) -> Int { @line_total_cents - @split.collected_cents }

// Whether `history` could be all of the line's entries, oldest first. Each begins where the last
// ended.
pub fn is_history_of(history: [Entry], line: Line) -> Bool {
  total_after(history, history.size) == line.collected_cents
    and every at, entry in history { entry.began_at() == total_after(history, at) }
}

fn total_after(history: [Entry], count: Size) -> Cents {
  if count == 0 { 0 } else { history[count - 1].line_total_cents }
}

// Number a line's cents in the order that they came. This is how many of those above `low` and up
// to `high` came from one payment. If a cent left and another took its place, only that one counts.
pub spec fn brought_by(history: [Entry], payment_id: Int, low: Int, high: Int) -> Int {
  claim if high <= low { result == 0 }

  last = history.last() else return 0
  began_at = last.line_total_cents - last.split.collected_cents
  overlap = max(min(last.line_total_cents, high) - max(began_at, low), 0)
  brought_by(history[..history.size - 1], payment_id, low, min(began_at, high))
    + if last.payment_id == payment_id { overlap } else { 0 }
}

// The cash that some entries take from one payment, less what they give back to it.
pub spec fn taken_from(entries: [Entry], payment_id: Int) -> Int {
  entries.sum(entry => if entry.payment_id == payment_id { entry.split.collected_cents } else { 0 })
}

// Whether `entries` give back just the cash that `line` has beyond `kept`, with its fee and share.
pub spec fn gives_back(entries: [Entry], line: Line, kept: Int, history: [Entry]) -> Bool {
  distributed(entries) == kept - line.collected_cents
    and shares_for(entries, line.id)
      == share_of(kept, line.fee_bps) - share_of(line.collected_cents, line.fee_bps)
    and (every entry in entries {
      entry.line_id == line.id
        and entry.split.share_cents <= 0
        and entry.split.fee_cents <= 0
        and entry.split.collected_cents < 0
        and entry.split.moves(
          entry.line_total_cents - entry.split.collected_cents,
          entry.line_total_cents,
          line.fee_bps,
        )
    })
    // Each payment gets back just the cents that it brought above the line's new total.
    and every id: Int {
      taken_from(entries, id) == -brought_by(history, id, kept, line.collected_cents)
    }
}

// Returns the entries that give back whatever a line has collected beyond `kept`. `history` is all
// of the line's entries, oldest first. The newest cash goes back first, so each payment gets back
// the very fee and share that it brought. With `joins_runs`, a payment's cents that are next to
// each other leave in one entry, even if they came in several.
pub fn take_back(edit line: Line, kept: Cents, history: [Entry], joins_runs: Bool) -> List<Entry> {
  require kept <= line.collected_cents
  require is_history_of(history, line)
  claim line == Line { ..old line, collected_cents: kept }
  claim gives_back(result, old line, kept, history)

  var entries = List<Entry>()
  spec start = line
  for at, earlier in reverse history {
    invariant kept <= line.collected_cents <= max(kept, total_after(history, at))
    invariant line == Line { ..start, collected_cents: line.collected_cents }
    invariant distributed(entries) == line.collected_cents - start.collected_cents
    invariant shares_for(entries, line.id)
      == share_of(line.collected_cents, line.fee_bps)
        - share_of(start.collected_cents, line.fee_bps)
    invariant every i, entry in entries {
      entry.line_total_cents
        == if i + 1 < entries.size { entries[i + 1].began_at() } else { line.collected_cents }
    }

    invariant every id: Int {
      taken_from(entries, id) - brought_by(history[..at], id, kept, line.collected_cents)
        == -brought_by(history, id, kept, start.collected_cents)
    }

    // An entry that was itself a reversal, or has been reversed, began at or above today's total.
    began_at = max(earlier.began_at(), kept)
    if began_at >= line.collected_cents { continue }
    if joins_runs and entries.last()?.payment_id == some(earlier.payment_id) {
      run = entries.pop() else panic("there's a last entry")
      line.collected_cents = run.began_at()
    }

    entries.push(entry_for(line, earlier.payment_id, began_at))
    line.collected_cents = began_at
  }

  entries
}

// Lowers what's due on a line, and takes back whatever it has collected beyond that.
pub fn credit(edit line: Line, cents: Cents, history: [Entry]) -> List<Entry> {
  require cents <= line.due_cents()
  claim line == Line {
    ..old line,
    credited_cents: old line.credited_cents + cents,
    collected_cents: min(old line.collected_cents, (old line).due_cents() - cents),
  }

  claim gives_back(result, old line, line.collected_cents, history)

  kept = min(line.collected_cents, line.due_cents() - cents)
  entries = take_back(edit line, kept, history, joins_runs: false)
  line.credited_cents += cents
  entries
}
