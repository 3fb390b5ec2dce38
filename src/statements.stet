// A publisher's numbered statements. Closing one releases the publisher's share of the cash that
// has come in since the last, and says how much to pay it.
import error
import json { Json }
import sql { Row }
import server/db { Page, Tx }
import server/http { Created }
import server/row
import server/row_ids { Id }
import server/verbs { Verbs }
import ./access { Bookkeeper, Finance, Publishers, Reader }
import ./fields { Paging }
import ./payouts { Balance, Draft, Earning, Release }
import ./turns

pub fn add_routes(edit router: access.Router) {
  turns.change(edit router, "POST /publishers/:publisher_id/statements", close)
  router.query("GET /publishers/:publisher_id/statements", list_statements)
  router.query("GET /publishers/:publisher_id/statements/:number", show_statement)
  router.query("GET /publishers/:publisher_id/statements/:number/lines", list_lines)
}

data Statement is Json, Row {
  publisher_id: Int,
  number: Int,
  closed_at: Moment,
  collected_cents: Int,
  fee_cents: Int,
  share_cents: Int,
  brought_forward_cents: Int,
  payout_cents: Int,
  carried_forward_cents: Balance,
}

data StoredLine is Row { publisher_id: Id<Publishers>, number: Int, release: Release }

// How many lines a statement has in memory at once.
const lines_per_batch = 1000

fn close(keeper: Bookkeeper, edit tx: Tx, publisher_id: Id<Publishers>) -> Created<Statement> {
  if not access.has_publisher(edit tx, publisher_id) { fail error.not_found() }

  last = tx.one<Statement>("""
    select * from {keeper.statements()} where publisher_id = {publisher_id}
    order by number desc limit 1
    """)
  number = (last?.number else 0) + 1
  var draft = Draft(last?.carried_forward_cents else 0), after = 0, has_lines = false
  loop {
    earnings = tx.all<Earning>("""
      select id as line_id, fee_bps, collected_cents, stated_cents, is_held from {keeper.lines()}
      where publisher_id = {publisher_id} and collected_cents <> stated_cents and id > {after}
      order by id limit {lines_per_batch}
      """)
    after = earnings.last()?.line_id else break
    releases = draft.add(earnings)
    if not releases.is_empty() { has_lines = true }
    save_lines(keeper, edit tx, releases.map(release => StoredLine {
      publisher_id,
      number,
      release,
    }))
  }

  if not has_lines {
    fail error.conflict("There's nothing new to put on a statement.", code: "nothing_to_state")
  }

  // This releases cash that replaced what a correction took, even on a line that isn't listed.
  tx.execute("""
    update {keeper.lines()} set still_released_cents = null
    where publisher_id = {publisher_id} and still_released_cents is not null and not is_held
    """)

  settlement = draft.settle()
  Created(row.required(tx.execute_one<Statement>("""
    insert into {keeper.statements()} (
      publisher_id, number, collected_cents, fee_cents, share_cents,
      brought_forward_cents, payout_cents, carried_forward_cents)
    values (
      {publisher_id}, {number}, {draft.total.collected_cents}, {draft.total.fee_cents},
      {draft.total.share_cents}, {draft.brought_forward}, {settlement.payout_cents},
      {settlement.carried_forward_cents})
    returning *
    """)))
}

fn save_lines(keeper: Bookkeeper, edit tx: Tx, new: [StoredLine]) {
  stored = keeper.statement_lines()
  _ = tx.insert_all(stored, new)

  line_ids = new.map(line => line.release.line_id)
  tx.execute("""
    update {keeper.lines()}
    set stated_cents = (
      select sum(statement_line.collected_cents) from {stored} where statement_line.line_id = line.id)
    where id = any({line_ids})
    """)
}

fn list_statements(reader: Reader, edit tx: Tx, paging: Paging) -> Page<Statement> {
  tx.page<Statement>(reader.statements(), "number", paging.page())
}

fn show_statement(reader: Reader, edit tx: Tx, number: Int) -> Statement {
  error.found(tx.one<Statement>("select * from {reader.statements()} where number = {number}"))
}

data StatementLine is Json, Row {
  line_id: Int,
  buyer: Text,
  invoice_number: Text,
  campaign: Text,
  site: Text,
  collected_cents: Int,
  fee_cents: Int,
  share_cents: Int,
}

fn list_lines(reader: Reader, edit tx: Tx, number: Int, paging: Paging) -> Page<StatementLine> {
  _ = show_statement(reader, edit tx, number)
  rows: sql.Rows<StatementLine> = """
    select statement_line.*, buyer.name as buyer, invoice.number as invoice_number, campaign, site
    from {reader.statement_lines()}
    join {reader.lines()} on line.id = statement_line.line_id
    join {reader.invoices()} on invoice.id = line.invoice_id
    join {reader.buyers()} on buyer.id = invoice.buyer_id
    where statement_line.number = {number}
    """
  tx.page<StatementLine>(rows, "line_id", paging.page())
}
