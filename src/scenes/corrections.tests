// Refunds, withdrawals and reversals. A case's number is the one that it had in its ticket.
import keys
import time
import server/scenarios
import ./exchange {
  admin, collected, column, created, credit, pay, refund, refusal, spring_and_summer, with_server,
}

with scenarios, Keys, keys.KeyChecks = exchange.test_keys()

fn amounts(path: Str, names: [Str]) -> List<Int> {
  reply = admin().get(path)
  names.map(name => reply.int_at("{name}_cents"))
}

test "a refund takes some of a payment's unapplied cash, or all of it" {
  with_server(() => {
    ads = spring_and_summer()
    wire = created(pay(ads, "wire 1", 100_500))
    expect refusal(refund(wire, "R-1", 501)) == "409 not_enough_cash"
    expect refund(wire, "R-1", 0).status() == 400 and refund(99, "R-1").status() == 404

    first = refund(wire, "R-1", 200)
    expect created(first) == 1 and first.int_at("payment_id") == wire
    expect ["kind", "reference", "reason"].map(name => first.text_at(name))
      == ["refund", "R-1", "The bank says so"]
    expect time.parse(first.text_at("made_at")) is not none
    expect refund(wire, "R-2").int_at("cents") == 300
    expect refusal(refund(wire, "R-2")) == "409 reference_taken"
    expect refusal(refund(wire, "R-3")) == "409 not_enough_cash"
    expect collected(ads.invoice) == [60_000, 40_000]
    expect amounts("/reports/cash", ["received", "unapplied", "refunded"]) == [100_000, 0, 500]

    // Cash that a credit frees later doesn't bring the refunded cash back with it.
    _ = created(credit(ads.invoice, "CN-1", [(2, 70)]))
    expect amounts("/payments/{wire}", ["unapplied", "refunded"]) == [70, 500]
  })
}

test "corrections are listed oldest first, and each payment has its own references" {
  with_server(() => {
    ads = spring_and_summer()
    (first, second) = (created(pay(ads, "wire 1", 100_009)), created(pay(ads, "wire 2", 9)))
    reply = refund(second, "R-1", 3)
    _ = created(refund(first, "R-1", 2))
    _ = created(refund(second, "R-2", 1))
    expect admin().get("/corrections").json_at("items.0") == reply.body
    expect column("/corrections", "cents") == [3, 2, 1]

    path = "/corrections?payment_id={second}"
    expect column(path, "cents") == [3, 1]
    expect column("{path}&after={admin().get("{path}&limit=1").text_at("next")}", "cents") == [1]
  })
}
