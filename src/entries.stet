// Entries say which payment's cash went to which line, and how it was split there.
import sql { Row }
import ./lines { Line }
import ./money { Cents, Split }
import ./pro_rata

// An amount of one payment's cash.
pub data Cash is Row { payment_id: Int, cents: Cents }

pub data Entry is Row {
  line_id: Int,
  payment_id: Int,
  split: Split,
  line_total_cents: Cents,  // What the line has collected, with this entry.
}

// All that some entries give to publishers and to the fee.
pub spec fn distributed(entries: [Entry]) -> Int {
  entries.sum(entry => entry.split.share_cents + entry.split.fee_cents)
}

// Pays the lines from `cash`, and returns an entry for each line that took any. The rest of the
// cash stays unapplied.
pub fn apply(edit lines: List<Line>, cash: Cash) -> List<Entry> {
  claim lines == pro_rata.pay(old lines, cash.cents)
  claim distributed(result) == min(cash.cents, pro_rata.collectible(old lines))
  claim every entry in result {
    entry.payment_id == cash.payment_id
      and entry.split.share_cents >= 0
      and entry.split.fee_cents >= 0
  }

  paid = pro_rata.pay(lines, cash.cents)
  var entries = List<Entry>()
  for i, line in lines {
    invariant distributed(entries) == pro_rata.collected(paid[..i]) - pro_rata.collected(lines[..i])

    total = paid[i].collected_cents
    if total > line.collected_cents { entries.push(entry_for(line, cash.payment_id, total)) }
  }

  lines = paid
  entries
}

fn entry_for(line: Line, payment_id: Int, new_total: Cents) -> Entry {
  split = money.split(line.collected_cents, new_total, line.fee_bps)
  Entry { line_id: line.id, payment_id, split, line_total_cents: new_total }
}

// Lowers what's due on a line, and returns the entries that give back whatever it has collected
// beyond that. `history` is all of the line's entries, oldest first. The newest cash goes back
// first, so each payment gets back the very fee and share that it brought.
pub fn credit(edit line: Line, cents: Cents, history: [Entry]) -> List<Entry> {
  require cents <= line.due_cents()
  claim line == Line {
    ..old line,
    credited_cents: old line.credited_cents + cents,
    collected_cents: min(old line.collected_cents, (old line).due_cents() - cents),
  }

  claim distributed(result) == line.collected_cents - old line.collected_cents
  claim every entry in result {
    entry.line_id == line.id and entry.split.share_cents <= 0 and entry.split.fee_cents <= 0
  }

  kept = min(line.collected_cents, line.due_cents() - cents)
  var entries = List<Entry>()
  for earlier in reverse history {
    // An entry that was itself a reversal, or has been reversed, began at or above today's total.
    began_at = max(earlier.line_total_cents - earlier.split.collected_cents, kept)
    if began_at < line.collected_cents {
      entries.push(entry_for(line, earlier.payment_id, began_at))
      line.collected_cents = began_at
    }
  }

  if line.collected_cents != kept { panic("a line's history accounts for all of its cash") }
  line.credited_cents += cents
  entries
}
