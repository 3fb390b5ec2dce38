// What finance staff see of the whole exchange.
import json { Json }
import sql { Row }
import time { Date }
import server/db { Page }
import server/row
import server/verbs { Verbs }
import ./access { Finance }
import ./fields { Paging }

pub fn add_routes(edit router: access.Router) {
  router.read("GET /reports/unpaid-invoices", list_unpaid)
  router.read("GET /reports/cash", show_cash)
  router.read("GET /reports/owed-back", list_owed_back)
}

data UnpaidInvoice is Json, Row {
  invoice_id: Int,
  number: Text,
  buyer_id: Int,
  buyer: Text,
  due_on: Date,
  unpaid_cents: Int,
  held_up_cents: Int,   // The publishers' share of what's unpaid.
  disputed_cents: Int,  // The part of that share that's on disputed lines.
  publishers_waiting: Int,
}

// The invoice that holds up the most of publishers' money comes first, and in a tie the newer.
fn list_unpaid(staff: Finance, paging: Paging) -> Page<UnpaidInvoice> {
  rows: sql.Rows<UnpaidInvoice> = """
    select total.*, number, buyer_id, buyer.name as buyer, due_on
    from (
      select invoice_id, sum(unpaid_cents)::bigint as unpaid_cents,
        sum(uncollected_share_cents)::bigint as held_up_cents,
        coalesce(sum(uncollected_share_cents) filter (where is_held), 0)::bigint as disputed_cents,
        count(distinct publisher_id) filter (where uncollected_share_cents > 0) as publishers_waiting
      from {access.lines(staff)} where unpaid_cents > 0 group by invoice_id) total
    join {access.invoices(staff)} on invoice.id = total.invoice_id
    join {access.buyers(staff)} on buyer.id = invoice.buyer_id
    """
  db.page<UnpaidInvoice>(rows, "held_up_cents desc, invoice_id desc", paging.page())
}

// The first leaves out cash that has gone again, and is the sum of the next three. It's read from
// the payments, and the shares from the lines.
data CashReport is Json, Row {
  received_cents: Int,
  share_cents: Int,
  fee_cents: Int,
  unapplied_cents: Int,
  paid_out_cents: Int,
  refunded_cents: Int,
  reversed_cents: Int,
}

fn show_cash(staff: Finance) -> CashReport {
  row.required(db.one<CashReport>("""
    select * from
      (select coalesce(sum(cents - refunded_cents - reversed_cents), 0)::bigint as received_cents,
        coalesce(sum(unapplied_cents), 0)::bigint as unapplied_cents,
        coalesce(sum(refunded_cents), 0)::bigint as refunded_cents,
        coalesce(sum(reversed_cents), 0)::bigint as reversed_cents
      from {access.payments(staff)}) on_payments,
      (select coalesce(sum(share_cents), 0)::bigint as share_cents,
        coalesce(sum(collected_cents - share_cents), 0)::bigint as fee_cents
      from {access.lines(staff)}) on_lines,
      (select coalesce(sum(payout_cents), 0)::bigint as paid_out_cents
      from {access.statements(staff)}) on_statements
    """))
}

data Debt is Json, Row { publisher_id: Int, name: Text, owed_cents: Int }

// Lists the publishers whose balance has a negative `payable_cents`. The largest debt comes first,
// and in a tie the newer publisher.
fn list_owed_back(staff: Finance, paging: Paging) -> Page<Debt> {
  rows: sql.Rows<Debt> = """
    select publisher_id, name, (paid - covered)::bigint as owed_cents
    from (
      select publisher_id, sum(payout_cents) as paid
      from {access.statements(staff)} group by publisher_id) on_statements
    join (
      select publisher_id,
        sum(case when is_held then least(share_cents, stated_share_cents) else share_cents end) as covered
      from {access.lines(staff)} group by publisher_id) on_lines using (publisher_id)
    join {access.publishers(staff)} on publisher.id = publisher_id
    where paid > covered
    """
  db.page<Debt>(rows, "owed_cents desc, publisher_id desc", paging.page())
}
