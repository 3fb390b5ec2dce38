// Saves and lists entries. Cash only moves between a payment and a line through this module.
import json { Json }
import sql { Row }
import server/db { Page, Tx }
import server/http
import server/row_ids { Id }
import server/verbs { Verbs }
import ./access { Bookkeeper, Corrections, Credits, Disputes, Finance, Invoices }
import ./entries { AtCutoff, Cash, Entry }
import ./fields { Paging }
import ./lines { Line }
import ./money { Cents, PositiveCents }
import ./pro_rata

pub fn add_routes(edit router: access.Router) { router.read("GET /entries", list_entries) }

// The credit, the dispute or the correction that an entry was made for, if it was for any.
pub data Cause is Row {
  credit_id: Id<Credits>? = none,
  dispute_id: Id<Disputes>? = none,
  correction_id: Id<Corrections>? = none,
}

// Pays an invoice's lines from each of `offers` in turn, and returns how much they took.
pub fn apply(
  keeper: Bookkeeper,
  edit tx: Tx,
  invoice_id: Id<Invoices>,
  offers: [Cash],
  cause: Cause = Cause {},
) -> Int {
  var invoice_lines = lines_of(keeper, edit tx, invoice_id), posted = Posted {}
  for cash in offers {
    if invoice_lines.all(line => line.collectible_cents() == 0) { break }
    posted.add(keeper, edit tx, entries.apply(edit invoice_lines, cash), cause)
  }

  posted.update_totals(keeper, edit tx)
  posted.cents_by_payment.values().sum()
}

// Offers an invoice the unapplied cash of the payments that name it, oldest first.
pub fn apply_waiting_cash(
  keeper: Bookkeeper,
  edit tx: Tx,
  invoice_id: Id<Invoices>,
  cause: Cause = Cause {},
) {
  waiting = tx.all<Cash>("""
    select id as payment_id, unapplied_cents as cents from {keeper.payments()}
    where invoice_id = {invoice_id} and unapplied_cents > 0 order by id
    """)
  _ = apply(keeper, edit tx, invoice_id, waiting, cause)
}

// Carries out a credit whose lines have been saved, and whose `amounts` are by line id. The cash
// that it frees was sent for this invoice, so the invoice's other lines are offered it first.
pub fn credit(
  keeper: Bookkeeper,
  edit tx: Tx,
  invoice_id: Id<Invoices>,
  credit_id: Id<Credits>,
  amounts: Map<Int, PositiveCents>,
) {
  cause = Cause { credit_id }
  named = lines_of(keeper, edit tx, invoice_id).filter(line => amounts.has(line.id))

  // The cash has to leave first, since a line may never have more than it's due.
  freed = free_cash(keeper, edit tx, named, cause, (line, history) => {
    cents = amounts.get(line.id) else panic("the line was chosen for having an amount")
    entries.credit(edit line, cents, history)
  })

  line_ids = amounts.keys()
  tx.execute("""
    update {keeper.lines()}
    set credited_cents =
      (select sum(cents) from {keeper.credit_lines()} where credit_line.line_id = line.id)
    where id = any({line_ids})
    """)

  _ = apply(keeper, edit tx, invoice_id, freed, cause)
}

pub data Applied is Row { invoice_id: Id<Invoices>, cents: PositiveCents }

// Returns how much of a payment's cash each invoice has, for those that have any, oldest first.
pub fn applied_from(keeper: Bookkeeper, edit tx: Tx, payment_id: Int) -> List<Applied> {
  tx.all<Applied>("""
    select invoice_id, sum(entry.collected_cents)::bigint as cents
    from {keeper.entries()} join {keeper.lines()} on line.id = entry.line_id
    where payment_id = {payment_id}
    group by invoice_id having sum(entry.collected_cents) > 0 order by invoice_id
    """)
}

// Takes all of a payment's cash from an invoice's lines, held or not, and leaves it unapplied.
pub fn withdraw(
  keeper: Bookkeeper,
  edit tx: Tx,
  invoice_id: Id<Invoices>,
  payment_id: Int,
  cause: Cause,
) {
  invoice_lines = lines_of(keeper, edit tx, invoice_id)
  line_ids = invoice_lines.map(line => line.id)
  with_cash = Set.of(tx.all<Int>("""
    select line_id from {keeper.entries()}
    where payment_id = {payment_id} and line_id = any({line_ids})
    group by line_id having sum(collected_cents) > 0
    """))
  givers = invoice_lines.filter(line => with_cash.has(line.id))
  var changed = List<Line>()
  _ = free_cash(keeper, edit tx, givers, cause, (line, history) => {
    entry = entries.withdraw(edit line, payment_id, history)
    changed.push(line)
    [entry]
  })

  limit_released(keeper, edit tx, changed.map(line => (line.id, line.released_cents)))
}

// Records that only so many of each line's oldest cents are released, whatever statements have of
// it.
pub fn limit_released(keeper: Bookkeeper, edit tx: Tx, limits: [(Int, Cents)]) {
  // Postgres searches the list for each line, so it's kept short.
  for batch in limits.chunks(250) {
    (ids, amounts) = (batch.map(((id, _)) => id), batch.map(((_, cents)) => Int(cents)))
    tx.execute("""
      update {keeper.lines()}
      set still_released_cents = ({amounts}::bigint[])[array_position({ids}::bigint[], id)]
      where id = any({ids})
      """)
  }
}

// Moves unreleased cash from an invoice's held lines to its undisputed ones, as far as those are
// unpaid.
pub fn move_held_cash(keeper: Bookkeeper, edit tx: Tx, invoice_id: Id<Invoices>, cause: Cause) {
  if not has_cash_to_move(keeper, edit tx, invoice_id) { return }

  invoice_lines = lines_of(keeper, edit tx, invoice_id)
  kept = Map.of(pro_rata.drain(invoice_lines), line => (line.id, line.collected_cents))
  givers = invoice_lines.filter(line => kept.get(line.id) != some(line.collected_cents))
  freed = free_cash(keeper, edit tx, givers, cause, (line, history) => {
    cents = kept.get(line.id) else panic("draining leaves no line out")
    entries.take_back(edit line, cents, history, joins_runs: true)
  })

  _ = apply(keeper, edit tx, invoice_id, freed, cause)
}

// A line's released cash is what its statements have of it, unless a correction or a cut-off has
// left it less.
const released_cents: Sql = "least(stated_cents, still_released_cents)"

// This is several times quicker than loading a large invoice's lines.
fn has_cash_to_move(keeper: Bookkeeper, edit tx: Tx, invoice_id: Id<Invoices>) -> Bool {
  tx.one<Int>("""
    select count(*) from {keeper.lines()} where invoice_id = {invoice_id}
    having bool_or(is_held and collected_cents > {released_cents})
      and bool_or(not is_held and unpaid_cents > 0)
    """)
    is not none
}

// Saves the entries that `take_back` makes from each line and its history. Returns the cash that
// they give back to each payment, oldest first.
fn free_cash(
  keeper: Bookkeeper,
  edit tx: Tx,
  givers: [Line],
  cause: Cause,
  take_back: fn(edit Line, [Entry]) -> List<Entry>,
) -> List<Cash> {
  var posted = Posted {}
  for batch in givers.chunks(lines_per_batch(keeper, edit tx, givers.map(line => line.id))) {
    histories = histories_of(keeper, edit tx, batch.map(line => line.id))
    var changed = copy batch, taken = List<Entry>()
    for edit line in changed {
      history = histories.get(line.id) else []
      taken.append(take_back(edit line, history))
    }

    posted.add(keeper, edit tx, taken, cause)
  }

  posted.update_totals(keeper, edit tx)
  freed = posted.cents_by_payment.map((payment_id, cents) => Cash { payment_id, cents: -cents })
  freed.sorted_by(cash => cash.payment_id)
}

// Returns each line's cash at a cut-off, given its id and what it has collected by now.
pub fn cash_at(
  keeper: Bookkeeper,
  edit tx: Tx,
  totals: [(Int, Cents)],
  cutoff: Moment,
) -> List<AtCutoff> {
  var found = List<AtCutoff>()
  for batch in totals.chunks(lines_per_batch(keeper, edit tx, totals.map(((id, _)) => id))) {
    // No entry counts before an earlier one of its line does, even if a clock was set back.
    line_ids = batch.map(((id, _)) => id)
    later = tx.all<Entry>("""
      select {entry_columns}
      from (
        select *, bool_or(posted_at > {cutoff}) over (partition by line_id order by id) as is_later
        from {keeper.entries()} where line_id = any({line_ids})) dated
      where is_later order by id
      """)
      .group_by(entry => entry.line_id)
    for (id, cents) in batch { found.push(entries.at_cutoff(cents, later.get(id) else [])) }
  }

  found
}

// Returns how many of these lines' histories a change can have in memory at once.
fn lines_per_batch(keeper: Bookkeeper, edit tx: Tx, line_ids: [Int]) -> Int {
  longest = tx.one<Int>("""
    select count(*) from {keeper.entries()} where line_id = any({line_ids})
    group by line_id order by count(*) desc limit 1
    """)
    else 1
  (100_000 / longest).clamp(1, 250)
}

// An entry from before cut-offs doesn't say what was released, so all that it took may have been.
const entry_columns: Sql = """
  line_id, payment_id, collected_cents, fee_cents, share_cents, line_total_cents,
  coalesce(released_cents, greatest(-collected_cents, 0)) as released_cents
  """

fn histories_of(keeper: Bookkeeper, edit tx: Tx, line_ids: [Int]) -> Map<Int, List<Entry>> {
  history = tx.all<Entry>("""
    select {entry_columns}
    from {keeper.entries()} where line_id = any({line_ids}) order by id
    """)
  history.group_by(entry => entry.line_id)
}

// The order decides which line gets an odd cent, so it has to be the same for each payment.
fn lines_of(keeper: Bookkeeper, edit tx: Tx, invoice_id: Id<Invoices>) -> List<Line> {
  tx.all<Line>("""
    select id, fee_bps, billed_cents, credited_cents, collected_cents, is_held,
      {released_cents} as released_cents
    from {keeper.lines()} where invoice_id = {invoice_id} order by id
    """)
}

data StoredEntry is Row { entry: Entry, cause: Cause }

// What a change's entries have touched so far. There can be one for each line and payment, which is
// too many to keep, so they're saved as they're made.
type Posted { line_ids: Set<Int> = Set(), cents_by_payment: Map<Int, Int> = Map() }

fn Posted.add(edit self, keeper: Bookkeeper, edit tx: Tx, new: [Entry], cause: Cause) {
  _ = tx.insert_all(keeper.entries(), new.map(entry => StoredEntry { entry, cause }))
  for entry in new {
    @line_ids.add(entry.line_id)
    @cents_by_payment.get_or_insert(entry.payment_id, 0) += entry.split.collected_cents
  }
}

fn Posted.update_totals(self, keeper: Bookkeeper, edit tx: Tx) {
  stored = keeper.entries()
  line_ids = @line_ids.keys()
  tx.execute("""
    update {keeper.lines()}
    set collected_cents = (select sum(entry.collected_cents) from {stored} where entry.line_id = line.id)
    where id = any({line_ids})
    """)

  payment_ids = @cents_by_payment.keys()
  tx.execute("""
    update {keeper.payments()}
    set unapplied_cents = cents - refunded_cents - reversed_cents
      - (select sum(entry.collected_cents) from {stored} where entry.payment_id = payment.id)
    where id = any({payment_ids})
    """)
}

data TracedEntry is Json, Row {
  id: Int,
  payment_id: Int,
  credit_id: Int?,
  dispute_id: Int?,
  correction_id: Int?,
  invoice_id: Int,
  line_id: Int,
  publisher_id: Int,
  campaign: Text,
  site: Text,
  collected_cents: Int,
  fee_cents: Int,
  share_cents: Int,
  posted_at: Moment,
}

data EntryFilter is http.Query {
  payment_id: Int? = none,
  credit_id: Int? = none,
  dispute_id: Int? = none,
  correction_id: Int? = none,
  line_id: Int? = none,
}

fn list_entries(staff: Finance, filter: EntryFilter, paging: Paging) -> Page<TracedEntry> {
  var rows: sql.Rows<TracedEntry> = """
    select entry.*, invoice_id, publisher_id, campaign, site
    from {access.entries(staff)} join {access.lines(staff)} on line.id = entry.line_id
    """
  if filter.payment_id is some(id) { rows = rows.where("payment_id = {id}") }
  if filter.credit_id is some(id) { rows = rows.where("credit_id = {id}") }
  if filter.dispute_id is some(id) { rows = rows.where("dispute_id = {id}") }
  if filter.correction_id is some(id) { rows = rows.where("correction_id = {id}") }
  if filter.line_id is some(id) { rows = rows.where("line_id = {id}") }
  db.page<TracedEntry>(rows, "id", paging.page())
}
