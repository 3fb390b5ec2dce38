// Refunds, withdrawals and reversals. A case's number is the one that it had in its ticket.
import keys
import sql
import tasks
import time
import server/scenarios { Reply }
import ./exchange {
  SmallExchange, add_invoice, admin, apply_cash, balance, close, collected, column, created, credit,
  dispute, pay, refund, refusal, resolve, reverse_payment, spring_and_summer, with_server, withdraw,
}

with scenarios, Keys, keys.KeyChecks = exchange.test_keys()

fn amounts(path: Str, names: [Str]) -> List<Int> {
  reply = admin().get(path)
  names.map(name => reply.int_at("{name}_cents"))
}

fn settlement(statement: Reply) -> (Int, Int) {
  (statement.int_at("payout_cents"), statement.int_at("carried_forward_cents"))
}

// Returns each publisher that owes money back, and how much.
fn debts() -> List<(Int, Int)> {
  (ids, cents) =
    (column("/reports/owed-back", "publisher_id"), column("/reports/owed-back", "owed_cents"))
  List.filled_by(ids.size, i => (ids[i], cents[i]))
}

fn second_invoice(ads: SmallExchange) -> Int {
  add_invoice(ads.buyer, "INV-2", [(ads.news, "spring", 60_000), (ads.blog, "summer", 40_000)])
}

// Returns the line, payment, cash, fee and share of each of a correction's entries.
fn entries_of(correction: Int) -> List<(Int, Int, Int, Int, Int)> {
  page = admin().get("/entries?correction_id={correction}")
  expect not page.contains("dispute_id")
  List.filled_by(page.int_at("items.size"), i => {
    expect page.int_at("items.{i}.correction_id") == correction
    fields = ["line_id", "payment_id", "collected_cents", "fee_cents", "share_cents"]
    entry = fields.map(name => page.int_at("items.{i}.{name}"))
    (entry[0], entry[1], entry[2], entry[3], entry[4])
  })
}

test "a refund takes some of a payment's unapplied cash, or all of it" {
  with_server(() => {
    ads = spring_and_summer()
    wire = created(pay(ads, "wire 1", 100_500))
    expect refusal(refund(wire, "R-1", 501)) == "409 not_enough_cash"
    expect refund(wire, "R-1", 0).status() == 400 and refund(99, "R-1").status() == 404

    first = refund(wire, "R-1", 200)
    expect created(first) == 1 and first.int_at("payment_id") == wire
    expect ["kind", "reference", "reason"].map(name => first.text_at(name))
      == ["refund", "R-1", "The bank says so"]
    expect time.parse(first.text_at("made_at")) is not none
    expect refund(wire, "R-2").int_at("cents") == 300
    expect refusal(refund(wire, "R-2")) == "409 reference_taken"
    expect refusal(refund(wire, "R-3")) == "409 not_enough_cash"
    expect collected(ads.invoice) == [60_000, 40_000]
    expect amounts("/reports/cash", ["received", "unapplied", "refunded"]) == [100_000, 0, 500]

    // Cash that a credit frees later doesn't bring the refunded cash back with it.
    _ = created(credit(ads.invoice, "CN-1", [(2, 70)]))
    expect amounts("/payments/{wire}", ["unapplied", "refunded"]) == [70, 500]
  })
}

test "corrections are listed oldest first, and each payment has its own references" {
  with_server(() => {
    ads = spring_and_summer()
    (first, second) = (created(pay(ads, "wire 1", 100_009)), created(pay(ads, "wire 2", 9)))
    reply = refund(second, "R-1", 3)
    _ = created(refund(first, "R-1", 2))
    _ = created(refund(second, "R-2", 1))
    expect admin().get("/corrections").json_at("items.0") == reply.body
    expect column("/corrections", "cents") == [3, 2, 1]

    path = "/corrections?payment_id={second}"
    expect column(path, "cents") == [3, 1]
    expect column("{path}&after={admin().get("{path}&limit=1").text_at("next")}", "cents") == [1]
  })
}

test "withdrawn cash is unapplied, and doesn't go back to its invoice by itself (case 4)" {
  with_server(() => {
    ads = spring_and_summer()
    other = second_invoice(ads)
    wire = created(pay(ads, "wire 1", 50_000))
    reply = withdraw(wire, ads.invoice, "W-1")
    expect reply.text_at("kind") == "withdrawal" and reply.int_at("cents") == 50_000
    expect entries_of(created(reply))
      == [(1, wire, -30_000, -6000, -24_000), (2, wire, -20_000, -2000, -18_000)]
    expect collected(ads.invoice) == [0, 0]
    expect amounts("/payments/{wire}", ["unapplied"]) == [50_000]
    expect not admin().get("/payments/{wire}").contains("invoice_id")

    expect resolve(created(dispute(ads.invoice, "D-1", campaigns: ["summer"]))).status() == 200
    expect collected(ads.invoice) == [0, 0]
    expect refusal(withdraw(wire, ads.invoice, "W-1")) == "409 reference_taken"
    expect refusal(withdraw(wire, ads.invoice, "W-2")) == "409 nothing_to_withdraw"

    expect apply_cash(wire, other, "first", 30_000).status() == 201
    expect apply_cash(wire, ads.invoice, "second").int_at("applied_cents") == 20_000
    _ = created(reverse_payment(wire, "V-1"))
    expect collected(ads.invoice) + collected(other) == [0, 0, 0, 0]
    listed = admin().get("/corrections?payment_id={wire}")
    expect [0, 1].map(i => listed.text_at("items.{i}.kind")) == ["withdrawal", "reversal"]
    expect column("/corrections?payment_id={wire}", "cents") == [50_000, 50_000]
  })
}

test "a withdrawal leaves the payment's other invoices alone, and can't name another buyer's" {
  with_server(() => {
    ads = spring_and_summer()
    other = second_invoice(ads)
    foreign = add_invoice(exchange.add_buyer("Bolt"), "INV-3", [(ads.news, "spring", 50)])
    wire = created(pay(ads, "wire 1", 110_000))
    for key in ["first", "second"] { expect apply_cash(wire, other, key, 5000).status() == 201 }
    for invoice in [foreign, 99] {
      expect refusal(withdraw(wire, invoice, "W-1")) == "422 unknown_invoice"
    }

    expect entries_of(created(withdraw(wire, other, "W-1")))
      == [(3, wire, -6000, -1200, -4800), (4, wire, -4000, -400, -3600)]
    expect collected(ads.invoice) + collected(other) == [60_000, 40_000, 0, 0]
    expect admin().get("/payments/{wire}").int_at("invoice_id") == ads.invoice
    expect refusal(refund(wire, "W-1")) == "409 reference_taken"
  })
}

test "an invoice that lost cash is offered waiting cash first, and then held cash" {
  with_server(() => {
    ads = spring_and_summer()
    (first, second) = (created(pay(ads, "wire 1", 50_000)), created(pay(ads, "wire 2", 60_000)))
    _ = created(dispute(ads.invoice, "D-1", campaigns: ["summer"]))
    id = created(withdraw(first, ads.invoice, "W-1"))
    expect entries_of(id).map(entry => (entry.0, entry.1, entry.2)) == [
      (1, first, -30_000),
      (2, first, -20_000),
      (1, second, 10_000),
      (2, second, -20_000),
      (1, second, 20_000),
    ]

    expect admin().get("/entries").body.count("correction_id") == 5
    expect column("/payments", "unapplied_cents") == [50_000, 0]
  })
}

test "a reversed payment that publishers were paid from comes off their statements (case 1)" {
  with_server(() => {
    ads = spring_and_summer()
    wire = created(pay(ads, "wire 1", 100_000))
    first = close(ads.news)
    expect close(ads.blog).status() == 201
    reply = reverse_payment(wire, "V-1")
    expect reply.text_at("kind") == "reversal" and reply.int_at("cents") == 100_000
    expect entries_of(created(reply))
      == [(1, wire, -60_000, -12_000, -48_000), (2, wire, -40_000, -4000, -36_000)]
    expect column("/reports/unpaid-invoices", "unpaid_cents") == [100_000]
    expect debts() == [(ads.news, 48_000), (ads.blog, 36_000)]
    expect admin().get("/publishers/{ads.news}/statements/1").body == first.body
    expect settlement(close(ads.news)) == (0, -48_000)

    expect refusal(pay(ads, "wire 1", 100_000)) == "409 reference_taken"
    _ = created(pay(ads, "wire 2", 100_000))
    expect debts().is_empty()
    expect settlement(close(ads.news)) == (0, 0)
    expect refusal(close(ads.blog)) == "409 nothing_to_state"
  })
}

test "a second payment takes the place of a reversed one, which can't be used again (case 2)" {
  with_server(() => {
    ads = spring_and_summer()
    (first, second) = (created(pay(ads, "wire 1", 100_000)), created(pay(ads, "wire 2", 100_000)))
    id = created(reverse_payment(first, "V-1"))
    expect collected(ads.invoice) == [60_000, 40_000]
    expect column("/payments", "unapplied_cents") == [0, 0]
    expect entries_of(id).map(entry => entry.1) == [first, first, second, second]

    for (reference, code) in [("V-1", "reference_taken"), ("V-2", "already_reversed")] {
      expect refusal(reverse_payment(first, reference)) == "409 {code}"
      expect refusal(withdraw(first, ads.invoice, reference)) == "409 {code}"
      expect refusal(refund(first, reference)) == "409 {code}"
    }

    expect refusal(apply_cash(first, ads.invoice, "again")) == "409 not_enough_cash"
  })
}

test "a credit after a reversal gives back the other payments' cash, newest first (case 3)" {
  with_server(() => {
    ads = spring_and_summer()
    wires = [20_000, 30_000, 50_000].map(cents => created(pay(ads, "wire {cents}", cents)))
    _ = created(reverse_payment(wires[1], "V-1"))
    expect collected(ads.invoice) == [42_000, 28_000]
    _ = created(credit(ads.invoice, "CN-1", [(2, 40_000)]))
    expect collected(ads.invoice) == [60_000, 0]
    expect column("/payments", "unapplied_cents") == [0, 0, 10_000]

    expect refusal(refund(wires[2], "R-1", 10_001)) == "409 not_enough_cash"
    expect refund(wires[2], "R-1").int_at("cents") == 10_000
    fields = ["received", "share", "fee", "unapplied", "refunded", "reversed"]
    expect amounts("/reports/cash", fields) == [60_000, 48_000, 12_000, 0, 10_000, 30_000]
  })
}

test "a reversal leaves out refunds, and each line has the fee of its new total (case 8)" {
  with_server(() => {
    (buyer, news) = (exchange.add_buyer("Acme"), exchange.add_publisher("Daily News"))
    invoice = add_invoice(buyer, "INV-1", [(news, "spring", 10)])
    first = created(exchange.send_payment(buyer, invoice, "wire 1", 4))
    second = created(exchange.send_payment(buyer, invoice, "wire 2", 11))
    _ = created(refund(second, "R-1", 3))
    reply = reverse_payment(second, "V-1")
    expect reply.int_at("cents") == 8 and entries_of(created(reply)) == [(1, second, -6, -2, -4)]
    expect amounts("/payments/{second}", ["refunded", "reversed", "unapplied"]) == [3, 8, 0]

    _ = created(exchange.send_payment(buyer, invoice, "wire 3", 4))
    expect entries_of(created(reverse_payment(first, "V-1"))) == [(1, first, -4, -1, -3)]
    expect close(news).int_at("payout_cents") == 4
  })
}

test "a payment that was all refunded is reversed for nothing" {
  with_server(() => {
    ads = spring_and_summer()
    wire = created(exchange.send_payment(ads.buyer, none, "wire 1", 500))
    _ = created(refund(wire, "R-1"))
    expect admin().get("/payments/{wire}").json_at("is_reversed") == "false"
    expect reverse_payment(wire, "V-1").int_at("cents") == 0
    expect admin().get("/payments").json_at("items.0.is_reversed") == "true"
    expect refusal(reverse_payment(wire, "V-2")) == "409 already_reversed"
  })
}

test "a reversal takes released cash from a held line, and what's left of it moves (case 5)" {
  with_server(() => {
    ads = spring_and_summer()
    first = created(pay(ads, "wire 1", 30_000))
    expect close(ads.blog).int_at("payout_cents") == 10_800
    second = created(pay(ads, "wire 2", 70_000))
    held = created(dispute(ads.invoice, "D-1", campaigns: ["summer"]))
    expect collected(ads.invoice) == [60_000, 40_000]

    id = created(reverse_payment(first, "V-1"))
    expect entries_of(id).map(entry => (entry.0, entry.1, entry.2))
      == [(1, first, -18_000), (2, first, -12_000), (2, second, -18_000), (1, second, 18_000)]
    expect collected(ads.invoice) == [60_000, 10_000]
    expect column("/entries?dispute_id={held}", "id").is_empty()
    expect balance(ads.blog) == [36_000, 27_000, 0, -1800, 10_800]
    expect debts() == [(ads.blog, 1800)]
  })
}

test "cash that replaces reversed cash can move until a statement closes (case 6)" {
  closes_again = each(false, true)
  with_server(() => {
    ads = spring_and_summer()
    wire = created(pay(ads, "wire 1", 100_000))
    expect close(ads.blog).status() == 201
    _ = created(reverse_payment(wire, "V-1"))
    _ = created(pay(ads, "wire 2", 60_000))
    if closes_again { expect settlement(close(ads.blog)) == (0, -14_400) }
    _ = created(dispute(ads.invoice, "D-1", campaigns: ["summer"]))
    expect collected(ads.invoice) == if closes_again { [36_000, 24_000] } else { [60_000, 0] }
    expect debts() == [(ads.blog, if closes_again { 14_400 } else { 36_000 })]
  })
}

// Leaves summer with as much as its statement has, all of it from a later payment.
fn replace_released_cash(ads: SmallExchange) {
  wire = created(pay(ads, "wire 1", 50_000))
  expect close(ads.blog).status() == 201
  _ = created(reverse_payment(wire, "V-1"))
  _ = created(pay(ads, "wire 2", 50_000))
}

test "a statement releases the cash of a line that it doesn't list (case 7)" {
  with_server(() => {
    ads = spring_and_summer()
    other = second_invoice(ads)
    replace_released_cash(ads)
    _ = created(exchange.send_payment(ads.buyer, other, "wire 3", 10_000))
    expect close(ads.blog).int_at("payout_cents") == 3600
    expect column("/publishers/{ads.blog}/statements/2/lines", "line_id") == [4]
    _ = created(dispute(ads.invoice, "D-1", campaigns: ["summer"]))
    expect collected(ads.invoice) == [30_000, 20_000]
  })
}

test "a statement releases nothing if it's refused, or is another publisher's" {
  with_server(() => {
    ads = spring_and_summer()
    replace_released_cash(ads)
    expect refusal(close(ads.blog)) == "409 nothing_to_state" and close(ads.news).status() == 201
    _ = created(dispute(ads.invoice, "D-1", campaigns: ["summer"]))
    expect collected(ads.invoice) == [50_000, 0]
  })
}

test "a statement doesn't release a held line's cash" {
  with_server(() => {
    ads = spring_and_summer()
    other = second_invoice(ads)
    replace_released_cash(ads)
    both = created(dispute(ads.invoice, "D-1", campaigns: ["spring", "summer"]))
    _ = created(dispute(ads.invoice, "D-2", campaigns: ["summer"]))
    _ = created(exchange.send_payment(ads.buyer, other, "wire 3", 10_000))
    expect close(ads.blog).int_at("payout_cents") == 3600
    expect resolve(both).status() == 200
    expect collected(ads.invoice) == [50_000, 0]
  })
}

// Two lines of 100 with 30 on each, which a statement has released.
const older_books: Sql = """
  with publisher as (insert into publisher (name, fee_bps) values ('Daily News', 0)),
    buyer as (insert into buyer (name) values ('Acme')),
    invoice as (insert into invoice (buyer_id, number, due_on) values (1, 'INV-1', '2027-03-31')),
    lines as (
      insert into line (
        invoice_id, publisher_id, campaign, site, impressions, fee_bps, billed_cents,
        collected_cents, stated_cents)
      select 1, 1, 'spring', 'a.example', 1, 0, 100, 30, 30 from generate_series(1, 2)),
    payment as (
      insert into payment (buyer_id, invoice_id, reference, received_on, cents, unapplied_cents)
      values (1, 1, 'wire 1', '2027-02-01', 60, 0)),
    entries as (
      insert into entry (line_id, payment_id, collected_cents, fee_cents, share_cents, line_total_cents)
      select n, 1, 30, 0, 30, 30 from generate_series(1, 2) n),
    closed as (insert into statement values (1, 1, now(), 60, 0, 60, 0, 60, 0))
  insert into statement_line select 1, 1, n, 30, 0, 30 from generate_series(1, 2) n
  """

test "cash that was released before there were corrections stays so, until it's reversed" {
  steps_before_corrections = 42
  exchange.with_old_database(steps_before_corrections, [older_books], () => {
    _ = created(exchange.send_payment(1, 1, "wire 2", 20))
    _ = created(dispute(1, "D-1", line_ids: [2]))
    expect collected(1) == [50, 30]

    _ = created(withdraw(2, 1, "W-1"))
    expect collected(1) == [30, 30]
    expect reverse_payment(1, "V-1").int_at("cents") == 60
    expect settlement(close(1)) == (0, -60)
  })
}

test "corrections and a statement that arrive together use each cent once" {
  with_server(() => {
    ads = spring_and_summer()
    wire = created(pay(ads, "wire 1", 100_500))
    first = each(0..5)
    statuses = tasks.map_index(5, i => match (first + i) % 5 {
      0 => withdraw(wire, ads.invoice, "W-1").status()
      1 => refund(wire, "R-1").status()
      2 => close(ads.blog).status()
      else => reverse_payment(wire, "V-{i}").status()
    })

    expect statuses.all(status => status is 201 | 409)
    expect admin().get("/corrections").body.count("reversal") == 1
    expect amounts("/reports/cash", ["refunded", "reversed"]).sum() == 100_500
    expect amounts("/reports/cash", ["received", "share", "fee", "unapplied"]) == [0, 0, 0, 0]
    paid = column("/publishers/{ads.blog}/statements", "payout_cents")
    expect debts() == paid.map(cents => (ads.blog, cents))
  })
}
