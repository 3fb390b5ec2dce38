// Saves and lists entries. Cash only moves between a payment and a line through this module.
import json { Json }
import sql { Row }
import server/db { Page, Tx }
import server/http
import server/row_ids { Id }
import server/verbs { Verbs }
import ./access { Finance, Invoices }
import ./entries { Cash, Entry }
import ./fields { Paging }
import ./lines { Line }

pub fn add_routes(edit router: http.Router<Text>) { router.read("GET /entries", list_entries) }

// Pays an invoice's lines from each of `offers` in turn, and returns how much they took.
pub fn apply(staff: Finance, edit tx: Tx, invoice_id: Id<Invoices>, offers: [Cash]) -> Int {
  var invoice_lines = lines_of(staff, edit tx, invoice_id), new = List<Entry>()
  for cash in offers { new.append(entries.apply(edit invoice_lines, cash)) }
  post(staff, edit tx, new)
  new.sum(entry => entry.split.collected_cents)
}

// The order decides which line gets an odd cent, so it has to be the same for each payment.
pub fn lines_of(staff: Finance, edit tx: Tx, invoice_id: Id<Invoices>) -> List<Line> {
  tx.all<Line>("""
    select id, fee_bps, billed_cents, credited_cents, collected_cents, is_held
    from {access.lines(staff)} where invoice_id = {invoice_id} order by id
    """)
}

// Saves entries, and brings the totals of their lines and payments up to date.
fn post(staff: Finance, edit tx: Tx, new: [Entry]) {
  stored = access.entries(staff)
  _ = tx.insert_all(stored, new)

  line_ids = Set.of(new.map(entry => entry.line_id)).keys()
  tx.execute("""
    update {access.lines(staff)}
    set collected_cents = (select sum(entry.collected_cents) from {stored} where entry.line_id = line.id)
    where id = any({line_ids})
    """)

  payment_ids = Set.of(new.map(entry => entry.payment_id)).keys()
  tx.execute("""
    update {access.payments(staff)}
    set unapplied_cents =
      cents - (select sum(entry.collected_cents) from {stored} where entry.payment_id = payment.id)
    where id = any({payment_ids})
    """)
}

data TracedEntry is Json, Row {
  id: Int,
  payment_id: Int,
  invoice_id: Int,
  line_id: Int,
  publisher_id: Int,
  campaign: Text,
  site: Text,
  collected_cents: Int,
  fee_cents: Int,
  share_cents: Int,
  posted_at: Moment,
}

data EntryFilter is http.Query { payment_id: Int? = none, line_id: Int? = none }

fn list_entries(staff: Finance, filter: EntryFilter, paging: Paging) -> Page<TracedEntry> {
  var rows: sql.Rows<TracedEntry> = """
    select entry.*, invoice_id, publisher_id, campaign, site
    from {access.entries(staff)} join {access.lines(staff)} on line.id = entry.line_id
    """
  if filter.payment_id is some(id) { rows = rows.where("payment_id = {id}") }
  if filter.line_id is some(id) { rows = rows.where("line_id = {id}") }
  db.page<TracedEntry>(rows, "id", paging.page())
}
