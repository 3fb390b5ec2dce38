// A buyer's invoices. Each line is one campaign's delivery on one publisher's site.
import error
import json { Json }
import sql { Row }
import time { Date }
import server/db { Page, Tx }
import server/http { Created }
import server/row_ids { Id }
import server/verbs { Verbs }
import ./access { Bookkeeper, Buyers, Finance, InvoiceLines, Invoices, Publishers }
import ./buyers
import ./fields { Name, Paging, max_lines }
import ./money { Cents, FeeRate, max_cents }
import ./turns

pub fn add_routes(edit router: access.Router) {
  turns.change(edit router, "POST /invoices", add_invoice)
  router.read("GET /invoices", list_invoices)
  router.query("GET /invoices/:id", show_invoice)
  router.query("GET /invoices/:id/lines", list_lines)
}

data Invoice is Json, Row {
  id: Id<Invoices>,
  buyer_id: Int,
  number: Text,
  due_on: Date,
  billed_cents: Int,
  credited_cents: Int,
  collected_cents: Int,
  unpaid_cents: Int,
}

fn with_totals(staff: Finance) -> sql.Rows<Invoice> {
  """
    select invoice.id, buyer_id, number, due_on, total.* from {access.invoices(staff)}
    cross join lateral (
      select coalesce(sum(billed_cents), 0)::bigint as billed_cents,
        coalesce(sum(credited_cents), 0)::bigint as credited_cents,
        coalesce(sum(collected_cents), 0)::bigint as collected_cents,
        coalesce(sum(unpaid_cents), 0)::bigint as unpaid_cents
      from {access.lines(staff)} where line.invoice_id = invoice.id) total
    """
}

type Impressions = Int where 0 <= it

data NewLine is Json, Row {
  publisher_id: Id<Publishers>,
  campaign: Name,
  site: Name,
  impressions: Impressions,
  billed_cents: Cents,
}

type NewLines = List<NewLine> where 1 <= it.size <= max_lines

data NewInvoice is Json { buyer_id: Id<Buyers>, number: Name, due_on: Date, lines: NewLines }
data StoredLine is Row { invoice_id: Id<Invoices>, fee_bps: FeeRate, line: NewLine }
data AgreedRate is Row { id: Id<Publishers>, fee_bps: FeeRate }

fn add_invoice(keeper: Bookkeeper, edit tx: Tx, new: NewInvoice) -> Created<Invoice> {
  if new.lines.sum(line => Int(line.billed_cents)) > max_cents {
    fail error.bad_request("An invoice can't be for more than {max_cents} cents.")
  }

  buyers.check_exists(keeper.staff, edit tx, new.buyer_id)
  id = tx.execute_one<Id<Invoices>>("""
    insert into {keeper.invoices()} (buyer_id, number, due_on)
    values ({new.buyer_id}, {new.number}, {new.due_on})
    on conflict (number) do nothing returning id
    """)
    else fail error.conflict("Another invoice has that number.", code: "number_taken")

  publisher_ids = new.lines.map(line => line.publisher_id)
  agreed = tx.all<AgreedRate>(
    "select id, fee_bps from {access.publishers(keeper.staff)} where id = any({publisher_ids})"
  )
  rates = Map.of(agreed, rate => (rate.id, rate.fee_bps))

  var stored = List<StoredLine>()
  for index, line in new.lines {
    fee_bps = rates.get(line.publisher_id)
      else fail error.new(422, "lines[{index}] names no publisher.", code: "unknown_publisher")
    stored.push(StoredLine { invoice_id: id, fee_bps, line })
  }

  _ = tx.insert_all(keeper.lines(), stored)
  Created(show_invoice(keeper.staff, edit tx, id))
}

data InvoiceFilter is http.Query { buyer_id: Int? = none }

fn list_invoices(staff: Finance, filter: InvoiceFilter, paging: Paging) -> Page<Invoice> {
  var rows = with_totals(staff)
  if filter.buyer_id is some(buyer_id) { rows = rows.where("buyer_id = {buyer_id}") }
  db.page<Invoice>(rows, "id", paging.page())
}

fn show_invoice(staff: Finance, edit tx: Tx, id: Id<Invoices>) -> Invoice {
  error.found(tx.find<Invoice>(with_totals(staff), id))
}

// Returns whose invoice it is, or none if there's no such invoice.
pub fn buyer_of(staff: Finance, edit tx: Tx, id: Id<Invoices>) -> Id<Buyers>? {
  tx.one<Id<Buyers>>("select buyer_id from {access.invoices(staff)} where id = {id}")
}

pub fn unknown_line() -> error.Error {
  error.new(422, "The invoice has no such line.", code: "unknown_line")
}

pub fn unknown_campaign() -> error.Error {
  error.new(422, "The invoice has no such campaign.", code: "unknown_campaign")
}

data InvoiceLine is Json, Row {
  id: Id<InvoiceLines>,
  publisher_id: Int,
  campaign: Text,
  site: Text,
  impressions: Int,
  fee_bps: Int,
  billed_cents: Int,
  credited_cents: Int,
  collected_cents: Int,
  unpaid_cents: Int,
  is_held: Bool,
}

fn list_lines(staff: Finance, edit tx: Tx, id: Id<Invoices>, paging: Paging) -> Page<InvoiceLine> {
  _ = error.found(buyer_of(staff, edit tx, id))
  tx.page<InvoiceLine>(access.lines(staff).where("invoice_id = {id}"), "id", paging.page())
}
