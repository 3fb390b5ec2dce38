import keys
import tasks
import server/scenarios
import ./exchange {
  add_invoice, admin, collected, column, created, dispute, pay, refusal, resolve, small_exchange,
  with_server,
}

with scenarios, Keys, keys.KeyChecks = exchange.test_keys()

test "a disputed campaign takes no cash, and the other lines are paid in full" {
  with_server(() => {
    ads = small_exchange()
    opened = dispute(ads.invoice, "D-1", campaigns: ["summer"])
    expect opened.json_at("line_ids") == "[3]"
    expect pay(ads, "wire 1", 900).int_at("unapplied_cents") == 0
    expect collected(ads.invoice) == [600, 300, 0]
  })
}

test "cash that waited for a dispute is applied when it's resolved" {
  with_server(() => {
    ads = small_exchange()
    id = created(dispute(ads.invoice, "D-1", campaigns: ["spring"]))
    expect pay(ads, "wire 1", 400).int_at("unapplied_cents") == 300
    expect column("/disputes?is_open=true", "id") == [id]

    expect resolve(id).status() == 200
    expect collected(ads.invoice) == [200, 100, 100]
    expect column("/payments", "unapplied_cents") == [0]
    expect column("/disputes?is_open=true", "id").is_empty()
    expect refusal(resolve(id)) == "409 already_resolved"
  })
}

test "resolving a dispute applies the oldest waiting cash, and none that named no invoice" {
  with_server(() => {
    ads = small_exchange()
    _ = created(exchange.send_payment(ads.buyer, none, "on account", 50))
    id = created(dispute(ads.invoice, "D-1", campaigns: ["summer"]))
    _ = created(pay(ads, "wire 1", 970))
    _ = created(pay(ads, "wire 2", 80))
    expect resolve(id).status() == 200
    expect column("/payments", "unapplied_cents") == [50, 0, 50]
  })
}

test "a line that two disputes name is held until both are resolved" {
  with_server(() => {
    ads = small_exchange()
    first = created(dispute(ads.invoice, "D-1", campaigns: ["summer"], line_ids: [2, 2]))
    second = created(dispute(ads.invoice, "D-2", line_ids: [2]))
    _ = created(pay(ads, "wire 1", 1000))
    _ = resolve(first)
    expect collected(ads.invoice) == [600, 0, 100]
    _ = resolve(second)
    expect collected(ads.invoice) == [600, 300, 100]
  })
}

test "two disputes of a line that are resolved at once leave it free" {
  with_server(() => {
    ads = small_exchange()
    ids = ["D-1", "D-2"].map(name => created(dispute(ads.invoice, name, line_ids: [2])))
    _ = created(pay(ads, "wire 1", 1000))
    expect tasks.map_index(2, i => resolve(ids[i]).status()) == [200, 200]
    expect collected(ads.invoice) == [600, 300, 100]
  })
}

test "a dispute reaches only its own invoice" {
  with_server(() => {
    ads = small_exchange()
    other = add_invoice(ads.buyer, "INV-2", [(ads.news, "spring", 50), (ads.news, "fall", 50)])
    expect refusal(dispute(ads.invoice, "D-1", line_ids: [1, 4])) == "422 unknown_line"
    expect refusal(dispute(ads.invoice, "D-1", campaigns: ["fall"])) == "422 unknown_campaign"
    expect dispute(ads.invoice, "D-1").status() == 400
    expect dispute(99, "D-1", line_ids: [1]).status() == 404

    _ = created(dispute(ads.invoice, "D-1", campaigns: ["spring"]))
    expect refusal(dispute(ads.invoice, "D-1", line_ids: [3])) == "409 reference_taken"
    _ = created(exchange.send_payment(ads.buyer, other, "wire 1", 100))
    expect collected(other) == [50, 50]
  })
}
