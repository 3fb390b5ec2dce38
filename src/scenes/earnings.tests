import keys
import server/scenarios
import ./exchange {
  balance, close, column, created, credit, dispute, pay, sign_in_to, small_exchange, with_server,
}

with scenarios, Keys, keys.KeyChecks = exchange.test_keys()

test "a balance follows earnings from uncollected to paid, and back" {
  with_server(() => {
    ads = small_exchange()
    expect balance(ads.news) == [560, 560, 0, 0, 0]
    _ = created(pay(ads, "wire 1", 950))
    expect balance(ads.news) == [560, 28, 0, 532, 0]
    _ = created(dispute(ads.invoice, "D-1", campaigns: ["summer"]))
    expect balance(ads.news) == [560, 40, 40, 480, 0]
    expect close(ads.news).int_at("payout_cents") == 480
    expect balance(ads.news) == [560, 40, 40, 0, 480]
    _ = created(credit(ads.invoice, "CN-1", [(1, 400)]))
    expect balance(ads.news) == [240, 40, 40, -320, 480]
  })
}

test "a publisher sees which of its own lines are uncollected" {
  with_server(() => {
    ads = small_exchange()
    path = "/publishers/{ads.news}/uncollected"
    expect column(path, "uncollected_cents") == [480, 80]

    _ = created(dispute(ads.invoice, "D-1", campaigns: ["summer"]))
    _ = created(pay(ads, "wire 1", 900))
    ann = sign_in_to(ads.news, "ann")
    expect ann.get(path).json_at("items")
      == `[{"line_id":3,"buyer":"Acme","invoice_number":"INV-1",`
        + `"due_on":"2027-03-31","campaign":"summer","site":"site1.example",`
        + `"earned_cents":80,"uncollected_cents":80,"is_held":true}]`
    expect ann.get("/publishers/{ads.blog}/uncollected").status() == 404
    expect ann.get("/publishers/{ads.blog}/balance").status() == 404
  })
}
