import keys
import server/scenarios
import ./exchange {
  add_invoice, add_publisher, admin, close, column, created, credit, dispute, pay, small_exchange,
  with_server,
}

with scenarios, Keys, keys.KeyChecks = exchange.test_keys()

test "unpaid invoices are ranked by the publishers' money that they hold up" {
  with_server(() => {
    ads = small_exchange()
    high_fee = add_publisher("Coupons", fee_bps: 9000)
    large = add_invoice(ads.buyer, "INV-2", [(high_fee, "fall", 4500)])
    small = add_invoice(ads.buyer, "INV-3", [(ads.blog, "fall", 500)])
    _ = created(dispute(ads.invoice, "D-1", campaigns: ["summer"]))

    path = "/reports/unpaid-invoices"
    expect column(path, "invoice_id") == [ads.invoice, small, large]
    expect column(path, "held_up_cents") == [830, 450, 450]
    expect column(path, "disputed_cents") == [80, 0, 0]
    expect column(path, "publishers_waiting") == [2, 1, 1]
    after = admin().get("{path}?limit=2").text_at("next")
    expect column("{path}?after={after}", "invoice_id") == [large]

    _ = created(pay(ads, "wire 1", 900))
    _ = created(exchange.send_payment(ads.buyer, small, "wire 2", 500))
    expect column(path, "invoice_id") == [large, ads.invoice]
  })
}

test "a publisher whose share of an unpaid line is nothing isn't waiting" {
  with_server(() => {
    (buyer, news) = (exchange.add_buyer("Acme"), add_publisher("Daily News"))
    house = add_publisher("House ads", fee_bps: 10_000)
    _ = add_invoice(buyer, "INV-1", [(news, "fall", 100), (house, "fall", 100)])
    expect column("/reports/unpaid-invoices", "publishers_waiting") == [1]
    expect column("/publishers/{house}/uncollected", "line_id").is_empty()
  })
}

test "the cash report accounts for every cent received" {
  with_server(() => {
    ads = small_exchange()
    expect admin().get("/reports/cash").int_at("received_cents") == 0
    _ = created(pay(ads, "wire 1", 1050))
    _ = created(credit(ads.invoice, "CN-1", [(3, 100)]))
    expect close(ads.blog).status() == 201
    expect admin().get("/reports/cash").body
      == `{"received_cents":1050,"share_cents":750,`
        + `"fee_cents":150,"unapplied_cents":150,"paid_out_cents":270,`
        + `"refunded_cents":0,"reversed_cents":0}`
  })
}

test "after a late credit, more can be paid out than was received, until it's recovered" {
  with_server(() => {
    (buyer, news, blog) =
      (exchange.add_buyer("Acme"), add_publisher("Daily News", 0), add_publisher("Food Blog", 0))
    invoice = add_invoice(buyer, "INV-1", [(news, "spring", 100), (blog, "spring", 100)])
    _ = created(exchange.send_payment(buyer, invoice, "wire 1", 100))
    expect close(news).int_at("payout_cents") == 50
    _ = created(credit(invoice, "CN-1", [(1, 100)]))
    expect close(blog).int_at("payout_cents") == 100

    cash = admin().get("/reports/cash")
    expect (cash.int_at("received_cents"), cash.int_at("paid_out_cents")) == (100, 150)
    expect exchange.balance(news) == [0, 0, 0, -50, 50]
  })
}

test "publishers that owe money back are ranked by how much, and in a tie the newer is first" {
  with_server(() => {
    buyer = exchange.add_buyer("Acme")
    publishers = ["A", "B", "C", "D"].map(name => add_publisher(name, 0))
    invoice = add_invoice(buyer, "INV-1", publishers.map(id => (id, "spring", 100)))
    _ = created(exchange.send_payment(buyer, invoice, "wire 1", 400))
    for id in publishers { expect close(id).status() == 201 }
    path = "/reports/owed-back"
    expect column(path, "publisher_id").is_empty()

    _ = created(credit(invoice, "CN-1", [(1, 10), (2, 30), (3, 10)]))
    expect close(2).int_at("carried_forward_cents") == -30
    expect admin().get(path).json_at("items.0") == `{"publisher_id":2,"name":"B","owed_cents":30}`
    expect column(path, "publisher_id") == [2, 3, 1]
    after = admin().get("{path}?limit=2").text_at("next")
    expect column("{path}?after={after}", "publisher_id") == [1]

    // New cash pays a debt off, unless it's held.
    later = add_invoice(buyer, "INV-2", [(2, "fall", 100), (3, "winter", 100)])
    _ = created(exchange.send_payment(buyer, later, "wire 2", 200))
    _ = created(dispute(later, "D-1", campaigns: ["winter"]))
    expect column(path, "publisher_id") == [3, 1]
  })
}
