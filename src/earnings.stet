// What a publisher sees of its earnings. Each amount here is its share, after the fee.
import json { Json }
import sql { Row }
import time { Date }
import server/db { Page, Tx }
import server/row
import server/verbs { Verbs }
import ./access { Reader }
import ./fields { Paging }

pub fn add_routes(edit router: access.Router) {
  router.query("GET /publishers/:publisher_id/balance", show_balance)
  router.query("GET /publishers/:publisher_id/uncollected", list_uncollected)
}

// The first is the sum of the others.
data Balance is Json, Row {
  earned_cents: Int,
  uncollected_cents: Int,
  held_cents: Int,     // Collected, but kept off statements by a dispute.
  payable_cents: Int,  // What a statement would pay now, or if it's negative, what's owed back.
  paid_cents: Int,
}

fn show_balance(reader: Reader, edit tx: Tx) -> Balance {
  row.required(tx.one<Balance>("""
    select (uncollected + collected)::bigint as earned_cents,
      uncollected::bigint as uncollected_cents,
      held::bigint as held_cents,
      (collected - held - paid)::bigint as payable_cents,
      paid::bigint as paid_cents
    from (
      select coalesce(sum(uncollected_share_cents), 0) as uncollected,
        coalesce(sum(share_cents), 0) as collected,
        coalesce(sum(greatest(share_cents - stated_share_cents, 0)) filter (where is_held), 0) as held
      from {reader.lines()}) on_lines,
      (select coalesce(sum(payout_cents), 0) as paid from {reader.statements()}) on_statements
    """))
}

data UncollectedLine is Json, Row {
  line_id: Int,
  buyer: Text,
  invoice_number: Text,
  due_on: Date,
  campaign: Text,
  site: Text,
  earned_cents: Int,
  uncollected_cents: Int,
  is_held: Bool,
}

fn list_uncollected(reader: Reader, edit tx: Tx, paging: Paging) -> Page<UncollectedLine> {
  rows: sql.Rows<UncollectedLine> = """
    select line.id as line_id, buyer.name as buyer, invoice.number as invoice_number, due_on,
      campaign, site, share_cents + uncollected_share_cents as earned_cents,
      uncollected_share_cents as uncollected_cents, is_held
    from {reader.lines()}
    join {reader.invoices()} on invoice.id = line.invoice_id
    join {reader.buyers()} on buyer.id = invoice.buyer_id
    where uncollected_share_cents > 0
    """
  tx.page<UncollectedLine>(rows, "line_id", paging.page())
}
