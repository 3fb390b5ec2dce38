// Entries say which payment's cash went to which line, and how it was split there.
import sql { Row }
import ./lines { Line }
import ./money { Cents, Split, fee_of, share_of }
import ./pro_rata

// An amount of one payment's cash.
pub data Cash is Row { payment_id: Int, cents: Cents }

pub data Entry is Row {
  line_id: Int,
  payment_id: Int,
  split: Split,
  line_total_cents: Cents,  // What the line has collected, with this entry.
  released_cents: Cents,    // How much of any cash that it takes from the line had been released.
}

// All that some entries give to publishers and to the fee.
pub spec fn distributed(entries: [Entry]) -> Int {
  entries.sum(entry => entry.split.share_cents + entry.split.fee_cents)
}

// The shares and the fees that some entries give for one line. Its stored totals are these sums.
pub spec fn shares_for(entries: [Entry], line_id: Int) -> Int {
  entries.sum(entry => if entry.line_id == line_id { entry.split.share_cents } else { 0 })
}

pub spec fn fees_for(entries: [Entry], line_id: Int) -> Int {
  entries.sum(entry => if entry.line_id == line_id { entry.split.fee_cents } else { 0 })
}

// The share and the fee of all that the line with this id has collected, or 0 if there's none.
pub spec fn share_in(lines: [Line], id: Int) -> Int {
  lines.sum(line => if line.id == id { share_of(line.collected_cents, line.fee_bps) } else { 0 })
}

pub spec fn fee_in(lines: [Line], id: Int) -> Int {
  lines.sum(line => if line.id == id { fee_of(line.collected_cents, line.fee_bps) } else { 0 })
}

// Whether the entry is for the cash that a line took between `before` and `after`, at its own rate.
pub spec fn Entry.records(self, before: Line, after: Line) -> Bool {
  @line_id == before.id
    and after.collected_cents > before.collected_cents
    and @line_total_cents == after.collected_cents
    and @split.moves(before.collected_cents, after.collected_cents, before.fee_bps)
}

// Pays the lines from `cash`, and returns an entry for each line that took any. The rest of the
// cash stays unapplied.
pub fn apply(edit lines: List<Line>, cash: Cash) -> List<Entry> {
  claim lines == pro_rata.pay(old lines, cash.cents)
  claim distributed(result) == min(cash.cents, pro_rata.collectible(old lines))
  claim every entry in result {
    entry.payment_id == cash.payment_id
      and entry.split.share_cents >= 0
      and entry.split.fee_cents >= 0
  }

  claim every entry in result {
    any i in 0..lines.size { entry.records((old lines)[i], lines[i]) }
  }

  // No line is given another's cash, and none of its own is left out or entered twice.
  claim every id: Int {
    shares_for(result, id) == share_in(lines, id) - share_in(old lines, id)
  }

  claim every id: Int {
    fees_for(result, id) == fee_in(lines, id) - fee_in(old lines, id)
  }

  paid = pro_rata.pay(lines, cash.cents)
  var entries = List<Entry>()
  for i, line in lines {
    invariant distributed(entries) == pro_rata.collected(paid[..i]) - pro_rata.collected(lines[..i])
    invariant every entry in entries {
      any at in 0..i { entry.records(lines[at], paid[at]) }
    }

    invariant every id: Int {
      shares_for(entries, id) == share_in(paid[..i], id) - share_in(lines[..i], id)
    }

    invariant every id: Int {
      fees_for(entries, id) == fee_in(paid[..i], id) - fee_in(lines[..i], id)
    }

    total = paid[i].collected_cents
    if total > line.collected_cents { entries.push(entry_for(line, cash.payment_id, total)) }
  }

  lines = paid
  entries
}

// Nothing calls this. It proves that the entries of two part payments give each line the same share
// and fee as those of one payment of their sum. The lines end up alike too, so that holds for any
// number of parts.
pub fn parts_are_entered_as_whole(
  lines: [Line],
  first: Cash,
  second: Cash,
  whole: Cash,
) -> ProofOnly<Bool> {
  require first.cents + second.cents == whole.cents
  claim result

  var by_parts = copy lines, at_once = copy lines
  first_entries = apply(edit by_parts, first)
  second_entries = apply(edit by_parts, second)
  whole_entries = apply(edit at_once, whole)
  proof pro_rata.parts_equal_whole(lines, first.cents, second.cents)
  proof_only(
    by_parts == at_once and every id: Int {
      shares_for(first_entries, id) + shares_for(second_entries, id)
          == shares_for(whole_entries, id)
        and fees_for(first_entries, id) + fees_for(second_entries, id)
          == fees_for(whole_entries, id)
    }
  )
}

fn entry_for(line: Line, payment_id: Int, new_total: Cents) -> Entry {
  split = money.split(line.collected_cents, new_total, line.fee_bps)
  released_cents = max(min(line.released_cents, line.collected_cents) - new_total, 0)
  Entry { line_id: line.id, payment_id, split, line_total_cents: new_total, released_cents }
}

// What the line had collected before this entry.
fn Entry.began_at(self) -> Int { @line_total_cents - @split.collected_cents }

// Whether `history` could be all of the line's entries, oldest first. Each begins where the last
// ended, and none gives a payment back more than it had on the line.
pub fn is_history_of(history: [Entry], line: Line) -> Bool {
  total_after(history, history.size) == line.collected_cents
    and layers_of(history).sum(layer => layer.cents) == line.collected_cents
    and every at, entry in history { entry.began_at() == total_after(history, at) }
}

fn total_after(history: [Entry], count: Size) -> Cents {
  if count == 0 { 0 } else { history[count - 1].line_total_cents }
}

// What's still on a line of the cash that one entry brought.
pub data Layer { payment_id: Int, cents: Int } where cents > 0

// How many cents these entries take from a line that their payment had brought before them. An
// entry always takes its own payment's newest cents, wherever among the line's those are.
pub spec fn taken_by(later: [Entry], payment_id: Int) -> Int {
  claim result >= 0

  first = later.first() else return 0
  rest = taken_by(later[1..], payment_id)
  if first.payment_id == payment_id { max(rest - first.split.collected_cents, 0) } else { rest }
}

// The cash that a line has after these entries, newest first.
pub spec fn left_by(history: [Entry]) -> [Layer] {
  first = history.first() else return []
  cents = first.split.collected_cents - taken_by(history[1..], first.payment_id)
  newer = left_by(history[1..])
  if cents > 0 { newer + [Layer { payment_id: first.payment_id, cents }] } else { newer }
}

fn layers_of(history: [Entry]) -> List<Layer> {
  claim result == left_by(history)

  var layers = List<Layer>(), taken = Map<Int, Int>()
  for at, entry in reverse history {
    invariant every id: Int { (taken.get(id) else 0) == taken_by(history[at..], id) }

    taken_later = taken.get(entry.payment_id) else 0
    cents = entry.split.collected_cents - taken_later
    if cents > 0 { layers.push(Layer { payment_id: entry.payment_id, cents }) }

    // A line may have thousands of payments, so those that nothing is taken from are left out.
    if taken_later > 0 or cents < 0 { taken[entry.payment_id] = max(-cents, 0) }
  }

  layers
}

// The cash that a line had at a cut-off.
pub data AtCutoff {
  total_cents: Cents,
  kept_cents: Cents,    // What has stayed on the line since.
  recalled_cents: Int,  // What has left it since, but had been released.
}

// Looks back from a line's total. `later` is its entries after the cut-off, oldest first.
pub fn at_cutoff(collected_cents: Cents, later: [Entry]) -> AtCutoff {
  claim result.total_cents == collected_cents - later.sum(entry => entry.split.collected_cents)
  claim result.kept_cents == collected_cents - cash_in(left_by(later))
  claim result.recalled_cents == later.sum(entry => entry.released_cents)
  claim if later.all(entry => entry.split.collected_cents > 0) {
    result.kept_cents == result.total_cents
  }

  proof new_cash_stays(later)
  AtCutoff {
    total_cents: collected_cents - later.sum(entry => entry.split.collected_cents),
    kept_cents: collected_cents - layers_of(later).sum(layer => layer.cents),
    recalled_cents: later.sum(entry => entry.released_cents),
  }
}

pub spec fn cash_in(layers: [Layer]) -> Int { layers.sum(layer => layer.cents) }

pub spec fn cash_from(layers: [Layer], payment_id: Int) -> Int {
  layers.sum(layer => if layer.payment_id == payment_id { layer.cents } else { 0 })
}

// How many of a line's `newest` cents came from one payment.
pub spec fn brought_by(layers: [Layer], payment_id: Int, newest: Int) -> Int {
  claim if newest <= 0 { result == 0 }

  oldest = layers.last() else return 0
  newer = layers[..layers.size - 1]
  overlap = max(min(oldest.cents, newest - cash_in(newer)), 0)
  brought_by(newer, payment_id, newest) + if oldest.payment_id == payment_id { overlap } else { 0 }
}

// The cash that some entries take from one payment, less what they give back to it.
pub spec fn taken_from(entries: [Entry], payment_id: Int) -> Int {
  entries.sum(entry => if entry.payment_id == payment_id { entry.split.collected_cents } else { 0 })
}

// How many of a line's released cents aren't among its oldest `kept`.
pub spec fn released_beyond(line: Line, kept: Int) -> Int {
  max(min(line.released_cents, line.collected_cents) - kept, 0)
}

// Whether `entries` give back just the cash that `line` has beyond `kept`, with its fee and share.
pub spec fn gives_back(entries: [Entry], line: Line, kept: Int, history: [Entry]) -> Bool {
  distributed(entries) == kept - line.collected_cents
    and shares_for(entries, line.id)
      == share_of(kept, line.fee_bps) - share_of(line.collected_cents, line.fee_bps)
    and (every entry in entries {
      entry.line_id == line.id
        and entry.split.share_cents <= 0
        and entry.split.fee_cents <= 0
        and entry.split.collected_cents < 0
        and entry.split.moves(
          entry.line_total_cents - entry.split.collected_cents,
          entry.line_total_cents,
          line.fee_bps,
        )
    })
    // Each payment gets back just the cents that it brought above the line's new total.
    and every id: Int {
      taken_from(entries, id) == -brought_by(left_by(history), id, line.collected_cents - kept)
    }
}

// Returns the entries that give back whatever a line has collected beyond `kept`. `history` is all
// of the line's entries, oldest first. The newest cash goes back first. With `joins_runs`, a
// payment's cents that are next to each other leave in one entry, even if they came in several.
pub fn take_back(edit line: Line, kept: Cents, history: [Entry], joins_runs: Bool) -> List<Entry> {
  require kept <= line.collected_cents
  require is_history_of(history, line)
  claim line == Line { ..old line, collected_cents: kept }
  claim gives_back(result, old line, kept, history)
  claim result.sum(entry => entry.released_cents) == released_beyond(old line, kept)

  layers = layers_of(history)
  var entries = List<Entry>()
  spec start = line
  for at, layer in layers {
    invariant line.collected_cents == max(start.collected_cents - cash_in(layers[..at]), kept)
    invariant line == Line { ..start, collected_cents: line.collected_cents }
    invariant distributed(entries) == line.collected_cents - start.collected_cents
    invariant entries.sum(entry => entry.released_cents)
      == released_beyond(start, line.collected_cents)
    invariant every entry in entries {
      entry.released_cents
        == max(min(start.released_cents, entry.began_at()) - entry.line_total_cents, 0)
    }

    invariant shares_for(entries, line.id)
      == share_of(line.collected_cents, line.fee_bps)
        - share_of(start.collected_cents, line.fee_bps)
    invariant every i, entry in entries {
      entry.line_total_cents
        == if i + 1 < entries.size { entries[i + 1].began_at() } else { line.collected_cents }
    }

    invariant every id: Int {
      taken_from(entries, id) == -brought_by(layers[..at], id, start.collected_cents - kept)
    }

    if line.collected_cents == kept { continue }
    below = max(line.collected_cents - layer.cents, kept)
    if joins_runs and entries.last()?.payment_id == some(layer.payment_id) {
      run = entries.pop() else panic("there's a last entry")
      line.collected_cents = run.began_at()
    }

    entries.push(entry_for(line, layer.payment_id, below))
    line.collected_cents = below
  }

  entries
}

// Lowers what's due on a line, and takes back whatever it has collected beyond that.
pub fn credit(edit line: Line, cents: Cents, history: [Entry]) -> List<Entry> {
  require cents <= line.due_cents()
  claim line == Line {
    ..old line,
    credited_cents: old line.credited_cents + cents,
    collected_cents: min(old line.collected_cents, (old line).due_cents() - cents),
  }

  claim gives_back(result, old line, line.collected_cents, history)
  claim result.sum(entry => entry.released_cents) == released_beyond(old line, line.collected_cents)

  kept = min(line.collected_cents, line.due_cents() - cents)
  entries = take_back(edit line, kept, history, joins_runs: false)
  line.credited_cents += cents
  entries
}

// Returns the entry that takes all of one payment's cash from a line that has some.
pub fn withdraw(edit line: Line, payment_id: Int, history: [Entry]) -> Entry {
  require is_history_of(history, line)
  spec start = old line
  spec unreleased = max(start.collected_cents - start.released_cents, 0)
  claim line
    == Line { ..start, collected_cents: line.collected_cents, released_cents: line.released_cents }

  claim line.collected_cents == start.collected_cents - cash_from(left_by(history), payment_id)
  claim result.line_id == line.id and result.payment_id == payment_id
  claim result.line_total_cents == line.collected_cents
  claim result.split.moves(start.collected_cents, line.collected_cents, line.fee_bps)

  // The line is left with none of that payment's cash, and with all the rest in the same order.
  claim left_by(history + [result]) == without(left_by(history), payment_id)

  // Each cent that stays is unreleased just if it was before.
  claim line.collected_cents - line.released_cents
    == unreleased - brought_by(left_by(history), payment_id, unreleased)

  // The entry says how much released cash left.
  claim result.released_cents
    == min(start.released_cents, start.collected_cents) - line.released_cents

  layers = layers_of(history)
  var below = Int(line.collected_cents), kept = 0, still_released = 0
  for at, layer in layers {
    invariant below == start.collected_cents - cash_in(layers[..at])
    invariant kept == cash_in(layers[..at]) - cash_from(layers[..at], payment_id)
    invariant kept - still_released
      == min(unreleased, cash_in(layers[..at])) - brought_by(layers[..at], payment_id, unreleased)

    below -= layer.cents
    if layer.payment_id == payment_id { continue }
    kept += layer.cents
    still_released += (line.released_cents - below).clamp(0, layer.cents)
  }

  released_cents = min(line.released_cents, line.collected_cents) - still_released
  entry = Entry { ..entry_for(line, payment_id, kept), released_cents }
  proof others_keep_their_order(history, entry)
  line = Line { ..line, collected_cents: kept, released_cents: still_released }
  entry
}

pub spec fn without(layers: [Layer], payment_id: Int) -> [Layer] {
  layers.filter(layer => layer.payment_id != payment_id)
}

proof fn others_keep_their_order(history: [Entry], last: Entry) {
  spec own = cash_from(left_by(history), last.payment_id)

  require own <= -last.split.collected_cents

  claim left_by(history + [last]) == without(left_by(history), last.payment_id)
  claim every id: Int {
    taken_by(history + [last], id)
      == taken_by(history, id)
        + if id == last.payment_id { -last.split.collected_cents - own } else { 0 }
  }

  if not history.is_empty() {
    prove (history + [last])[1..] == history[1..] + [last]
    others_keep_their_order(history[1..], last)
  }
}

// Cash that reaches a line is its newest, and leaves the rest as it was.
pub proof fn new_cash_is_newest(history: [Entry], last: Entry) {
  require last.split.collected_cents > 0
  claim left_by(history + [last])
    == [Layer { payment_id: last.payment_id, cents: last.split.collected_cents }] + left_by(history)
  claim every id: Int { taken_by(history + [last], id) == taken_by(history, id) }

  if not history.is_empty() { new_cash_is_newest(history[1..], last) }
}

proof fn new_cash_stays(history: [Entry]) {
  claim if history.all(entry => entry.split.collected_cents > 0) {
    cash_in(left_by(history)) == history.sum(entry => entry.split.collected_cents)
      and every id: Int { taken_by(history, id) == 0 }
  }

  if not history.is_empty() { new_cash_stays(history[1..]) }
}

// What's left of the cash from after a cut-off is a line's newest, whatever came before. So the
// cents that `at_cutoff` calls kept are its oldest, and none of them came later.
pub proof fn later_cash_is_newest(earlier: [Entry], later: [Entry]) {
  spec all_cash = left_by(earlier + later)
  claim left_by(later).size <= all_cash.size and all_cash[..left_by(later).size] == left_by(later)

  if not earlier.is_empty() { later_cash_is_newest(earlier[1..], later) }
}
