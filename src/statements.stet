// A publisher's numbered statements. Closing one releases the publisher's share of the cash that
// has come in since the last, and says how much to pay it.
import error
import json { Json }
import sql { Row }
import server/db { Page, Tx }
import server/http { Created }
import server/row
import server/row_ids { Id }
import server/verbs { Verbs }
import ./access { Bookkeeper, Finance, Publishers, Reader }
import ./fields { Paging }
import ./ledger
import ./money { Cents }
import ./payouts { Balance, Draft, Earning, Release }
import ./turns

pub fn add_routes(edit router: access.Router) {
  turns.change(edit router, "POST /publishers/:publisher_id/statements", close)
  router.query("GET /publishers/:publisher_id/statements", list_statements)
  router.query("GET /publishers/:publisher_id/statements/:number", show_statement)
  router.query("GET /publishers/:publisher_id/statements/:number/lines", list_lines)
}

data Statement is Json, Row {
  publisher_id: Int,
  number: Int,
  closed_at: Moment,
  through: Moment?,
  collected_cents: Int,
  fee_cents: Int,
  share_cents: Int,
  brought_forward_cents: Int,
  payout_cents: Int,
  carried_forward_cents: Balance,
}

data StoredLine is Row { publisher_id: Id<Publishers>, number: Int, release: Release }

// How many lines a statement has in memory at once.
const lines_per_batch = 1000

// Entries that were posted after `through` wait for a later statement.
data NewStatement is Json { through: Moment? }

fn close(
  keeper: Bookkeeper,
  edit tx: Tx,
  publisher_id: Id<Publishers>,
  body: http.Body,
  new: http.Later<NewStatement>,
) -> Created<Statement> {
  through = if body.bytes.is_empty() { none } else { new.read().through }
  if not access.has_publisher(edit tx, publisher_id) { fail error.not_found() }

  last = tx.one<Statement>("""
    select * from {keeper.statements()} where publisher_id = {publisher_id}
    order by number desc limit 1
    """)
  if through is some(cutoff) { check_cutoff(edit tx, cutoff, last) }

  number = (last?.number else 0) + 1
  var draft = Draft(last?.carried_forward_cents else 0), after = 0, has_lines = false
  loop {
    // A line whose totals agree may have had less at the cut-off, if a correction took released
    // cash.
    var earnings = tx.all<Earning>("""
      select id as line_id, fee_bps, collected_cents, stated_cents, is_held from {keeper.lines()}
      where publisher_id = {publisher_id} and id > {after}
        and (collected_cents <> stated_cents or ({through is not none} and still_released_cents is not null))
      order by id limit {lines_per_batch}
      """)
    after = earnings.last()?.line_id else break
    if through is some(cutoff) { cut_off(keeper, edit tx, edit earnings, cutoff) }
    releases = draft.add(earnings)
    if not releases.is_empty() { has_lines = true }
    save_lines(keeper, edit tx, releases.map(release => StoredLine {
      publisher_id,
      number,
      release,
    }))
  }

  if not has_lines {
    fail error.conflict("There's nothing new to put on a statement.", code: "nothing_to_state")
  }

  // This releases cash that replaced what a correction took, even on a line that isn't listed. With
  // a cut-off, `cut_off` has done that for the cash that it counts.
  if through is none {
    tx.execute("""
      update {keeper.lines()} set still_released_cents = null
      where publisher_id = {publisher_id} and still_released_cents is not null and not is_held
      """)
  }

  settlement = draft.settle()
  Created(row.required(tx.execute_one<Statement>("""
    insert into {keeper.statements()} (
      publisher_id, number, through, collected_cents, fee_cents, share_cents,
      brought_forward_cents, payout_cents, carried_forward_cents)
    values (
      {publisher_id}, {number}, {through}, {draft.total.collected_cents}, {draft.total.fee_cents},
      {draft.total.share_cents}, {draft.brought_forward}, {settlement.payout_cents},
      {settlement.carried_forward_cents})
    returning *
    """)))
}

fn check_cutoff(edit tx: Tx, cutoff: Moment, last: Statement?) {
  // It's the database's clock that dates entries.
  if cutoff > row.required(tx.one<Moment>("select clock_timestamp()")) {
    fail error.new(422, "That cut-off is still to come.", code: "cutoff_in_future")
  }

  if last is some(statement) and cutoff < (statement.through else statement.closed_at) {
    fail error.conflict("The last statement goes past that cut-off.", code: "cutoff_too_early")
  }
}

// Puts the lines back to the cut-off, and leaves the cash that has reached them since unreleased.
fn cut_off(keeper: Bookkeeper, edit tx: Tx, edit earnings: List<Earning>, cutoff: Moment) {
  totals = earnings.map(earning => (earning.line_id, earning.collected_cents))
  var undisputed = List<Int>(), short = List<(Int, Cents)>()
  for i, cash in ledger.cash_at(keeper, edit tx, totals, cutoff) {
    earning = earnings[i].as_of(cash)
    earnings[i] = earning
    if earning.is_held { continue }
    undisputed.push(earning.line_id)
    if cash.kept_cents < earning.collected_cents { short.push((earning.line_id, cash.kept_cents)) }
  }

  tx.execute("""
    update {keeper.lines()} set still_released_cents = null
    where id = any({undisputed}) and still_released_cents is not null
    """)
  ledger.limit_released(keeper, edit tx, short)
}

fn save_lines(keeper: Bookkeeper, edit tx: Tx, new: [StoredLine]) {
  stored = keeper.statement_lines()
  _ = tx.insert_all(stored, new)

  line_ids = new.map(line => line.release.line_id)
  tx.execute("""
    update {keeper.lines()}
    set stated_cents = (
      select sum(statement_line.collected_cents) from {stored} where statement_line.line_id = line.id)
    where id = any({line_ids})
    """)
}

fn list_statements(reader: Reader, edit tx: Tx, paging: Paging) -> Page<Statement> {
  tx.page<Statement>(reader.statements(), "number", paging.page())
}

fn show_statement(reader: Reader, edit tx: Tx, number: Int) -> Statement {
  error.found(tx.one<Statement>("select * from {reader.statements()} where number = {number}"))
}

data StatementLine is Json, Row {
  line_id: Int,
  buyer: Text,
  invoice_number: Text,
  campaign: Text,
  site: Text,
  collected_cents: Int,
  fee_cents: Int,
  share_cents: Int,
}

fn list_lines(reader: Reader, edit tx: Tx, number: Int, paging: Paging) -> Page<StatementLine> {
  _ = show_statement(reader, edit tx, number)
  rows: sql.Rows<StatementLine> = """
    select statement_line.*, buyer.name as buyer, invoice.number as invoice_number, campaign, site
    from {reader.statement_lines()}
    join {reader.lines()} on line.id = statement_line.line_id
    join {reader.invoices()} on invoice.id = line.invoice_id
    join {reader.buyers()} on buyer.id = invoice.buyer_id
    where statement_line.number = {number}
    """
  tx.page<StatementLine>(rows, "line_id", paging.page())
}
