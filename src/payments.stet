// Money that has come from a buyer. What no line takes stays with its payment, as unapplied cash.
import error
import json { Json }
import sql { Row }
import time { Date }
import server/db { Page, Tx }
import server/http { Created }
import server/row_ids { Id }
import server/verbs { Verbs }
import ./access { Bookkeeper, Buyers, Finance, Invoices, Payments }
import ./buyers
import ./entries { Cash }
import ./fields { Name, Paging }
import ./invoices
import ./ledger
import ./money { Cents, PositiveCents }
import ./turns

pub fn add_routes(edit router: access.Router) {
  turns.change(edit router, "POST /payments", add_payment)

  // An application has no reference, so only a key can tell a retry from a second one.
  turns.change(edit router, "POST /payments/:id/applications", apply_payment, key: :required)
  router.read("GET /payments", list_payments)
  router.query("GET /payments/:id", show_payment)
}

pub data Payment is Json, Row {
  id: Id<Payments>,
  buyer_id: Id<Buyers>,
  invoice_id: Int?,
  reference: Text,
  received_on: Date,
  cents: Int,
  unapplied_cents: Cents,
  refunded_cents: Cents,
  reversed_cents: Cents,
  is_reversed: Bool,
}

// Returns the `wanted` cents of its unapplied cash, or by default all of it. Fails if it has none,
// or too little.
pub fn Payment.unapplied_part(self, wanted: PositiveCents?) -> Cents {
  cents: Cents = wanted else @unapplied_cents
  if cents == 0 or cents > @unapplied_cents {
    fail error.conflict("Only {@unapplied_cents} cents are unapplied.", code: "not_enough_cash")
  }

  cents
}

data NewPayment is Json {
  buyer_id: Id<Buyers>,
  invoice_id: Id<Invoices>?,
  reference: Name,
  received_on: Date,
  cents: PositiveCents,
}

fn add_payment(keeper: Bookkeeper, edit tx: Tx, new: NewPayment) -> Created<Payment> {
  buyers.check_exists(keeper.staff, edit tx, new.buyer_id)
  if new.invoice_id is some(invoice_id) {
    check_invoice(keeper.staff, edit tx, invoice_id, new.buyer_id)
  }

  id = tx.execute_one<Id<Payments>>("""
    insert into {keeper.payments()}
      (buyer_id, invoice_id, reference, received_on, cents, unapplied_cents)
    values
      ({new.buyer_id}, {new.invoice_id}, {new.reference}, {new.received_on}, {new.cents}, {new.cents})
    on conflict (buyer_id, reference) do nothing returning id
    """)
    else fail error.conflict("That payment is already recorded.", code: "reference_taken")

  if new.invoice_id is some(invoice_id) {
    _ = ledger.apply(keeper, edit tx, invoice_id, [Cash { payment_id: id.value, cents: new.cents }])
  }

  Created(show_payment(keeper.staff, edit tx, id))
}

data NewApplication is Json { invoice_id: Id<Invoices>, cents: PositiveCents? }
data Application is Json { applied_cents: Int, unapplied_cents: Int }

// Offers an invoice some of a payment's unapplied cash, or by default all of it.
fn apply_payment(
  keeper: Bookkeeper,
  edit tx: Tx,
  id: Id<Payments>,
  new: NewApplication,
) -> Created<Application> {
  payment = show_payment(keeper.staff, edit tx, id)
  check_invoice(keeper.staff, edit tx, new.invoice_id, payment.buyer_id)
  cents = payment.unapplied_part(new.cents)
  applied_cents =
    ledger.apply(keeper, edit tx, new.invoice_id, [Cash { payment_id: id.value, cents }])
  if applied_cents == 0 {
    fail error.conflict(
      "Each of the invoice's lines is paid or disputed.",
      code: "nothing_to_collect",
    )
  }

  Created(Application { applied_cents, unapplied_cents: payment.unapplied_cents - applied_cents })
}

pub fn check_invoice(staff: Finance, edit tx: Tx, invoice_id: Id<Invoices>, buyer_id: Id<Buyers>) {
  if invoices.buyer_of(staff, edit tx, invoice_id) != some(buyer_id) {
    fail error.new(422, "The buyer has no such invoice.", code: "unknown_invoice")
  }
}

data PaymentFilter is http.Query { buyer_id: Int? = none, has_unapplied: Bool? = none }

fn list_payments(staff: Finance, filter: PaymentFilter, paging: Paging) -> Page<Payment> {
  var rows = access.payments(staff)
  if filter.buyer_id is some(id) { rows = rows.where("buyer_id = {id}") }
  if filter.has_unapplied is some(wanted) { rows = rows.where("(unapplied_cents > 0) = {wanted}") }
  db.page<Payment>(rows, "id", paging.page())
}

pub fn show_payment(staff: Finance, edit tx: Tx, id: Id<Payments>) -> Payment {
  error.found(tx.find<Payment>(access.payments(staff), id))
}
