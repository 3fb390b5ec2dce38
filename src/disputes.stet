// A buyer's disputes. A line is held for as long as any open dispute names it.
import error
import json { Json }
import sql { Row }
import server/db { Page, Tx }
import server/http { Created }
import server/owned
import server/row_ids { Id }
import server/verbs { Verbs }
import ./access { Bookkeeper, Disputes, Finance, Invoices }
import ./fields { Name, Reason, max_lines }
import ./invoices
import ./ledger { Cause }
import ./turns

pub fn add_routes(edit router: access.Router) {
  turns.change(edit router, "POST /invoices/:invoice_id/disputes", open_dispute)
  turns.change(edit router, "POST /disputes/:id/resolve", resolve)
  router.read("GET /disputes", list_disputes)
  router.query("GET /disputes/:id", show_dispute)
}

data Dispute is Json, Row {
  id: Id<Disputes>,
  invoice_id: Id<Invoices>,
  reference: Text,
  reason: Text,
  opened_at: Moment,
  resolved_at: Moment?,
  line_ids: List<Int>,
}

fn with_lines(staff: Finance) -> sql.Rows<Dispute> {
  """
    select dispute.*, array(
      select line_id from {access.dispute_lines(staff)} where dispute_id = dispute.id
      order by line_id) as line_ids
    from {access.disputes(staff)}
    """
}

type Campaigns = List<Name> where it.size <= max_lines
type LineIds = List<Int> where it.size <= max_lines

// It names every line of `campaigns`, and each of `line_ids`.
data NewDispute is Json {
  reference: Name,
  reason: Reason,
  campaigns: Campaigns = [],
  line_ids: LineIds = [],
}

data NamedLine is Row { id: Int, campaign: Text }
data DisputeLine is Row { dispute_id: Id<Disputes>, line_id: Int }

fn open_dispute(
  keeper: Bookkeeper,
  edit tx: Tx,
  invoice_id: Id<Invoices>,
  new: NewDispute,
) -> Created<Dispute> {
  _ = error.found(invoices.buyer_of(keeper.staff, edit tx, invoice_id))
  if new.campaigns.is_empty() and new.line_ids.is_empty() {
    fail error.bad_request("A dispute has to name campaigns or line_ids.")
  }

  named = tx.all<NamedLine>("""
    select id, campaign from {keeper.lines()}
    where invoice_id = {invoice_id} and (campaign = any({new.campaigns}) or id = any({new.line_ids}))
    """)
  found_campaigns = Set.of(named.map(line => line.campaign))
  found_ids = Set.of(named.map(line => line.id))
  if not new.campaigns.all(name => found_campaigns.has(name)) { fail invoices.unknown_campaign() }
  if not new.line_ids.all(id => found_ids.has(id)) { fail invoices.unknown_line() }

  id = tx.execute_one<Id<Disputes>>("""
    insert into {keeper.disputes()} (invoice_id, reference, reason)
    values ({invoice_id}, {new.reference}, {new.reason})
    on conflict (invoice_id, reference) do nothing returning id
    """)
    else fail error.conflict("That dispute is already recorded.", code: "reference_taken")

  held = named.map(line => DisputeLine { dispute_id: id, line_id: line.id })
  _ = tx.insert_all(keeper.dispute_lines(), held)
  update_holds(keeper, edit tx, id)
  ledger.move_held_cash(keeper, edit tx, invoice_id, Cause { dispute_id: id })
  Created(show_dispute(keeper.staff, edit tx, id))
}

// Lifts the hold, and offers the lines any cash that was sent for the invoice in the meantime, and
// then any that other disputes hold. If the buyer was right, staff issue a credit first.
fn resolve(keeper: Bookkeeper, edit tx: Tx, id: Id<Disputes>) -> Dispute {
  dispute = show_dispute(keeper.staff, edit tx, id)
  if dispute.resolved_at is not none {
    fail error.conflict("That dispute is already resolved.", code: "already_resolved")
  }

  tx.must_change("update {keeper.disputes()} set resolved_at = clock_timestamp() where id = {id}")
  update_holds(keeper, edit tx, id)
  ledger.apply_waiting_cash(keeper, edit tx, dispute.invoice_id)
  ledger.move_held_cash(keeper, edit tx, dispute.invoice_id, Cause { dispute_id: id })
  show_dispute(keeper.staff, edit tx, id)
}

// Works out again whether each of a dispute's lines is held, since another may name it too.
fn update_holds(keeper: Bookkeeper, edit tx: Tx, id: Id<Disputes>) {
  named = keeper.dispute_lines()
  tx.execute("""
    update {keeper.lines()}
    set is_held = exists (
      select 1 from {named} join {keeper.disputes()} on dispute.id = dispute_line.dispute_id
      where dispute_line.line_id = line.id and dispute.resolved_at is null)
    where id in (select dispute_line.line_id from {named} where dispute_line.dispute_id = {id})
    """)
}

// Each dispute may list thousands of lines.
type ShortPaging = owned.Wanted<50>

data DisputeFilter is http.Query { invoice_id: Int? = none, is_open: Bool? = none }

fn list_disputes(staff: Finance, filter: DisputeFilter, paging: ShortPaging) -> Page<Dispute> {
  var rows = with_lines(staff)
  if filter.invoice_id is some(id) { rows = rows.where("invoice_id = {id}") }
  if filter.is_open is some(wanted) { rows = rows.where("(resolved_at is null) = {wanted}") }
  db.page<Dispute>(rows, "id", paging.page())
}

fn show_dispute(staff: Finance, edit tx: Tx, id: Id<Disputes>) -> Dispute {
  error.found(tx.find<Dispute>(with_lines(staff), id))
}
