// Refunds, withdrawals and reversals. A case's number is the one that it had in its ticket.
import keys
import time
import server/scenarios
import ./exchange {
  SmallExchange, add_invoice, admin, apply_cash, collected, column, created, credit, dispute, pay,
  refund, refusal, resolve, spring_and_summer, with_server, withdraw,
}

with scenarios, Keys, keys.KeyChecks = exchange.test_keys()

fn amounts(path: Str, names: [Str]) -> List<Int> {
  reply = admin().get(path)
  names.map(name => reply.int_at("{name}_cents"))
}

fn second_invoice(ads: SmallExchange) -> Int {
  add_invoice(ads.buyer, "INV-2", [(ads.news, "spring", 60_000), (ads.blog, "summer", 40_000)])
}

// Returns the line, payment, cash, fee and share of each of a correction's entries.
fn entries_of(correction: Int) -> List<(Int, Int, Int, Int, Int)> {
  page = admin().get("/entries?correction_id={correction}")
  expect not page.contains("dispute_id")
  List.filled_by(page.int_at("items.size"), i => {
    expect page.int_at("items.{i}.correction_id") == correction
    fields = ["line_id", "payment_id", "collected_cents", "fee_cents", "share_cents"]
    entry = fields.map(name => page.int_at("items.{i}.{name}"))
    (entry[0], entry[1], entry[2], entry[3], entry[4])
  })
}

test "a refund takes some of a payment's unapplied cash, or all of it" {
  with_server(() => {
    ads = spring_and_summer()
    wire = created(pay(ads, "wire 1", 100_500))
    expect refusal(refund(wire, "R-1", 501)) == "409 not_enough_cash"
    expect refund(wire, "R-1", 0).status() == 400 and refund(99, "R-1").status() == 404

    first = refund(wire, "R-1", 200)
    expect created(first) == 1 and first.int_at("payment_id") == wire
    expect ["kind", "reference", "reason"].map(name => first.text_at(name))
      == ["refund", "R-1", "The bank says so"]
    expect time.parse(first.text_at("made_at")) is not none
    expect refund(wire, "R-2").int_at("cents") == 300
    expect refusal(refund(wire, "R-2")) == "409 reference_taken"
    expect refusal(refund(wire, "R-3")) == "409 not_enough_cash"
    expect collected(ads.invoice) == [60_000, 40_000]
    expect amounts("/reports/cash", ["received", "unapplied", "refunded"]) == [100_000, 0, 500]

    // Cash that a credit frees later doesn't bring the refunded cash back with it.
    _ = created(credit(ads.invoice, "CN-1", [(2, 70)]))
    expect amounts("/payments/{wire}", ["unapplied", "refunded"]) == [70, 500]
  })
}

test "corrections are listed oldest first, and each payment has its own references" {
  with_server(() => {
    ads = spring_and_summer()
    (first, second) = (created(pay(ads, "wire 1", 100_009)), created(pay(ads, "wire 2", 9)))
    reply = refund(second, "R-1", 3)
    _ = created(refund(first, "R-1", 2))
    _ = created(refund(second, "R-2", 1))
    expect admin().get("/corrections").json_at("items.0") == reply.body
    expect column("/corrections", "cents") == [3, 2, 1]

    path = "/corrections?payment_id={second}"
    expect column(path, "cents") == [3, 1]
    expect column("{path}&after={admin().get("{path}&limit=1").text_at("next")}", "cents") == [1]
  })
}

test "withdrawn cash is unapplied, and doesn't go back to its invoice by itself (case 4)" {
  with_server(() => {
    ads = spring_and_summer()
    other = second_invoice(ads)
    wire = created(pay(ads, "wire 1", 50_000))
    reply = withdraw(wire, ads.invoice, "W-1")
    expect reply.text_at("kind") == "withdrawal" and reply.int_at("cents") == 50_000
    expect entries_of(created(reply))
      == [(1, wire, -30_000, -6000, -24_000), (2, wire, -20_000, -2000, -18_000)]
    expect collected(ads.invoice) == [0, 0]
    expect amounts("/payments/{wire}", ["unapplied"]) == [50_000]
    expect not admin().get("/payments/{wire}").contains("invoice_id")

    expect resolve(created(dispute(ads.invoice, "D-1", campaigns: ["summer"]))).status() == 200
    expect collected(ads.invoice) == [0, 0]
    expect refusal(withdraw(wire, ads.invoice, "W-1")) == "409 reference_taken"
    expect refusal(withdraw(wire, ads.invoice, "W-2")) == "409 nothing_to_withdraw"

    expect apply_cash(wire, other, "first", 30_000).status() == 201
    expect apply_cash(wire, ads.invoice, "second").int_at("applied_cents") == 20_000
  })
}

test "a withdrawal leaves the payment's other invoices alone, and can't name another buyer's" {
  with_server(() => {
    ads = spring_and_summer()
    other = second_invoice(ads)
    foreign = add_invoice(exchange.add_buyer("Bolt"), "INV-3", [(ads.news, "spring", 50)])
    wire = created(pay(ads, "wire 1", 110_000))
    for key in ["first", "second"] { expect apply_cash(wire, other, key, 5000).status() == 201 }
    for invoice in [foreign, 99] {
      expect refusal(withdraw(wire, invoice, "W-1")) == "422 unknown_invoice"
    }

    expect entries_of(created(withdraw(wire, other, "W-1")))
      == [(3, wire, -6000, -1200, -4800), (4, wire, -4000, -400, -3600)]
    expect collected(ads.invoice) + collected(other) == [60_000, 40_000, 0, 0]
    expect admin().get("/payments/{wire}").int_at("invoice_id") == ads.invoice
    expect refusal(refund(wire, "W-1")) == "409 reference_taken"
  })
}

test "an invoice that lost cash is offered waiting cash first, and then held cash" {
  with_server(() => {
    ads = spring_and_summer()
    (first, second) = (created(pay(ads, "wire 1", 50_000)), created(pay(ads, "wire 2", 60_000)))
    _ = created(dispute(ads.invoice, "D-1", campaigns: ["summer"]))
    id = created(withdraw(first, ads.invoice, "W-1"))
    expect entries_of(id).map(entry => (entry.0, entry.1, entry.2)) == [
      (1, first, -30_000),
      (2, first, -20_000),
      (1, second, 10_000),
      (2, second, -20_000),
      (1, second, 20_000),
    ]

    expect admin().get("/entries").body.count("correction_id") == 5
    expect column("/payments", "unapplied_cents") == [50_000, 0]
  })
}
