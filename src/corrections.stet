// Corrections of a payment that bounced, went to the wrong invoice or was too much.
import error
import json { Json }
import sql { Row }
import server/db { Page, Tx }
import server/http { Created }
import server/row
import server/row_ids { Id }
import server/verbs { Verbs }
import ./access { Bookkeeper, Corrections, Finance, Invoices, Payments }
import ./fields { Name, Paging, Reason }
import ./ledger { Cause }
import ./money { Cents, PositiveCents }
import ./payments { Payment }
import ./turns

pub fn add_routes(edit router: access.Router) {
  turns.change(edit router, "POST /payments/:id/withdrawals", withdraw)
  turns.change(edit router, "POST /payments/:id/reversal", reverse_payment)
  turns.change(edit router, "POST /payments/:id/refunds", refund)
  router.read("GET /corrections", list_corrections)
}

type Kind = withdrawal | reversal | refund
Kind is Json
Kind is Row

data Correction is Json, Row {
  id: Id<Corrections>,
  payment_id: Int,
  kind: Kind,
  reference: Text,
  reason: Text,
  cents: Int,
  made_at: Moment,
}

data NewWithdrawal is Json { reference: Name, reason: Reason, invoice_id: Id<Invoices> }

// Makes all of a payment's cash on one invoice unapplied.
fn withdraw(
  keeper: Bookkeeper,
  edit tx: Tx,
  id: Id<Payments>,
  new: NewWithdrawal,
) -> Created<Correction> {
  payment = payments.show_payment(keeper.staff, edit tx, id)
  payments.check_invoice(keeper.staff, edit tx, new.invoice_id, payment.buyer_id)
  check_correctable(keeper, edit tx, payment, new.reference)
  applied = ledger.applied_from(keeper, edit tx, id.value)
  cents = applied.first_where(each => each.invoice_id == new.invoice_id)?.cents
    else fail error.conflict(
      "The payment has no cash on that invoice.",
      code: "nothing_to_withdraw",
    )

  correction = record(keeper, edit tx, id, :withdrawal, new.reference, new.reason, cents)
  cause = Cause { correction_id: correction.id }
  ledger.withdraw(keeper, edit tx, new.invoice_id, id.value, cause)

  // This has to come before the refill, or the invoice would be offered the same cash again.
  tx.execute(
    "update {keeper.payments()} set invoice_id = null where id = {id} and invoice_id = {new.invoice_id}"
  )
  refill(keeper, edit tx, new.invoice_id, cause)
  Created(correction)
}

data NewReversal is Json { reference: Name, reason: Reason }

// Cancels all of a payment that hasn't been refunded.
fn reverse_payment(
  keeper: Bookkeeper,
  edit tx: Tx,
  id: Id<Payments>,
  new: NewReversal,
) -> Created<Correction> {
  payment = payments.show_payment(keeper.staff, edit tx, id)
  check_correctable(keeper, edit tx, payment, new.reference)
  cents = payment.cents - payment.refunded_cents
  correction = record(keeper, edit tx, id, :reversal, new.reference, new.reason, cents)
  cause = Cause { correction_id: correction.id }
  applied = ledger.applied_from(keeper, edit tx, id.value)
  for each in applied {
    ledger.withdraw(keeper, edit tx, each.invoice_id, id.value, cause)
  }

  // This has to come before the refills, or an invoice would be offered the same cash again.
  tx.must_change("""
    update {keeper.payments()}
    set is_reversed = true, reversed_cents = {cents}, unapplied_cents = unapplied_cents - {cents}
    where id = {id}
    """)
  for each in applied { refill(keeper, edit tx, each.invoice_id, cause) }
  Created(correction)
}

data NewRefund is Json { reference: Name, reason: Reason, cents: PositiveCents? }

// Records that some of a payment's unapplied cash, or by default all of it, went back to the buyer.
fn refund(
  keeper: Bookkeeper,
  edit tx: Tx,
  id: Id<Payments>,
  new: NewRefund,
) -> Created<Correction> {
  payment = payments.show_payment(keeper.staff, edit tx, id)
  check_correctable(keeper, edit tx, payment, new.reference)
  cents = payment.unapplied_part(new.cents)
  tx.must_change("""
    update {keeper.payments()}
    set refunded_cents = refunded_cents + {cents}, unapplied_cents = unapplied_cents - {cents}
    where id = {id}
    """)
  Created(record(keeper, edit tx, id, :refund, new.reference, new.reason, cents))
}

// A repeat is told that it's one, even if the first left nothing more to correct.
fn check_correctable(keeper: Bookkeeper, edit tx: Tx, payment: Payment, reference: Str) {
  if tx.one<Int>("""
    select id from {keeper.corrections()}
    where payment_id = {payment.id} and reference = {reference}
    """)
      is not none {
    fail error.conflict("That correction is already recorded.", code: "reference_taken")
  }

  if payment.is_reversed {
    fail error.conflict("That payment has been reversed.", code: "already_reversed")
  }
}

fn record(
  keeper: Bookkeeper,
  edit tx: Tx,
  payment_id: Id<Payments>,
  kind: Kind,
  reference: Str,
  reason: Str,
  cents: Cents,
) -> Correction {
  row.required(tx.execute_one<Correction>("""
    insert into {keeper.corrections()} (payment_id, kind, reference, reason, cents)
    values ({payment_id}, {kind}, {reference}, {reason}, {cents}) returning *
    """))
}

// Treats an invoice that has lost cash as when a dispute is resolved.
fn refill(keeper: Bookkeeper, edit tx: Tx, invoice_id: Id<Invoices>, cause: Cause) {
  ledger.apply_waiting_cash(keeper, edit tx, invoice_id, cause)
  ledger.move_held_cash(keeper, edit tx, invoice_id, cause)
}

data CorrectionFilter is http.Query { payment_id: Int? = none }

fn list_corrections(staff: Finance, filter: CorrectionFilter, paging: Paging) -> Page<Correction> {
  var rows = access.corrections(staff)
  if filter.payment_id is some(id) { rows = rows.where("payment_id = {id}") }
  db.page<Correction>(rows, "id", paging.page())
}
