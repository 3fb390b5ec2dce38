import keys
import tasks
import server/scenarios
import ./exchange {
  add_buyer, add_invoice, admin, apply_cash, collected, column, created, pay, refusal,
  small_exchange, with_server,
}

with scenarios, Keys, keys.KeyChecks = exchange.test_keys()

test "a part payment is traced to each line, with its fee" {
  with_server(() => {
    ads = small_exchange()
    payment = created(pay(ads, "wire 1", 500))
    expect collected(ads.invoice) == [300, 150, 50]

    trace_path = "/entries?payment_id={payment}"
    expect column(trace_path, "publisher_id") == [ads.news, ads.blog, ads.news]
    expect column(trace_path, "fee_cents") == [60, 15, 10]
    expect column(trace_path, "share_cents") == [240, 135, 40]
    expect admin().get("/invoices/{ads.invoice}").int_at("unpaid_cents") == 500
  })
}

test "part payments end in the same shares as one full payment" {
  with_server(() => {
    ads = small_exchange()
    for i, cents in [1, 7, 333, 2, 656, 1] { _ = created(pay(ads, "wire {i}", cents)) }
    shares = [1, 2, 3].map(line => column("/entries?line_id={line}", "share_cents").sum())
    expect shares == [480, 270, 80]
  })
}

test "an overpayment stays unapplied" {
  with_server(() => {
    ads = small_exchange()
    expect pay(ads, "wire 1", 900).int_at("unapplied_cents") == 0
    expect pay(ads, "wire 2", 250).int_at("unapplied_cents") == 150
    expect collected(ads.invoice) == [600, 300, 100]
    expect column("/payments?has_unapplied=true", "cents") == [250]
  })
}

test "a payment is refused if it's a repeat, is for nothing, or names another buyer's invoice" {
  with_server(() => {
    ads = small_exchange()
    _ = created(pay(ads, "wire 1", 100))
    expect refusal(pay(ads, "wire 1", 100)) == "409 reference_taken"
    expect pay(ads, "wire 2", 0).status() == 400

    other = add_invoice(add_buyer("Bolt"), "INV-2", [(ads.news, "spring", 50)])
    expect refusal(exchange.send_payment(ads.buyer, other, "wire 2", 50)) == "422 unknown_invoice"
    expect column("/payments", "cents") == [100]
  })
}

test "payments that arrive together collect no more than is owed" {
  with_server(() => {
    ads = small_exchange()
    statuses = tasks.map_index(4, i => pay(ads, "wire {i % 3}", 400).status())
    expect statuses.sorted() == [201, 201, 201, 409]
    expect collected(ads.invoice) == [600, 300, 100]
    expect column("/payments", "unapplied_cents").sum() == 200
  })
}

test "one payment can be applied to several of its buyer's invoices" {
  with_server(() => {
    ads = small_exchange()
    second = add_invoice(ads.buyer, "INV-2", [(ads.blog, "fall", 200)])
    foreign = add_invoice(add_buyer("Bolt"), "INV-3", [(ads.blog, "fall", 200)])
    wire = created(exchange.send_payment(ads.buyer, none, "wire 1", 800))
    expect collected(ads.invoice) == [0, 0, 0]

    expect apply_cash(wire, ads.invoice, "a", 500).int_at("unapplied_cents") == 300
    expect refusal(apply_cash(wire, second, "b", 301)) == "409 not_enough_cash"
    expect refusal(apply_cash(wire, foreign, "c")) == "422 unknown_invoice"
    expect apply_cash(wire, second, "d").int_at("applied_cents") == 200
    expect refusal(apply_cash(wire, second, "e")) == "409 nothing_to_collect"
    expect apply_cash(wire, ads.invoice, "f").int_at("unapplied_cents") == 0
    expect refusal(apply_cash(wire, ads.invoice, "g")) == "409 not_enough_cash"
    expect collected(ads.invoice) == [360, 180, 60] and collected(second) == [200]
  })
}

test "cash that's applied to two invoices at once is only spent once" {
  with_server(() => {
    ads = small_exchange()
    targets = [ads.invoice, add_invoice(ads.buyer, "INV-2", [(ads.blog, "fall", 900)])]
    wire = created(exchange.send_payment(ads.buyer, none, "wire 1", 800))
    statuses = tasks.map_index(2, i => apply_cash(wire, targets[i], "key {i}").status())
    expect statuses.sorted() == [201, 409]
    expect column("/invoices", "collected_cents").sum() == 800
  })
}

test "a retry doesn't apply cash twice, even if a reply is lost" {
  with_server(() => {
    ads = small_exchange()
    wire = created(exchange.send_payment(ads.buyer, none, "wire 1", 800))
    _ = simulate(only: [:lost_reply], () => apply_cash(wire, ads.invoice, "a", 100))
    expect apply_cash(wire, ads.invoice, "a", 100).int_at("unapplied_cents") == 700
    expect collected(ads.invoice) == [60, 30, 10]
  })
}

test "an application's key is forgotten after a day, and a payment's reference isn't" {
  with_server(() => {
    ads = small_exchange()
    wire = created(exchange.send_payment(ads.buyer, none, "wire 1", 800))
    for (hours, unapplied) in [(0, 700), (23, 700), (2, 600)] {
      scenarios.move_clock(1h * hours)
      expect apply_cash(wire, ads.invoice, "a", 100).int_at("unapplied_cents") == unapplied
    }

    expect refusal(exchange.send_payment(ads.buyer, none, "wire 1", 800)) == "409 reference_taken"
  })
}
