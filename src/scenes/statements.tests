import keys
import tasks
import server/scenarios { day, kill, start, wait }
import ./exchange {
  add_invoice, admin, close, column, created, credit, dispute, pay, refusal, resolve, sign_in_to,
  small_exchange, with_server,
}

with scenarios, Keys, keys.KeyChecks = exchange.test_keys()

test "each statement pays the publisher's share of what has come in since the last" {
  with_server(() => {
    ads = small_exchange()
    expect refusal(close(ads.news)) == "409 nothing_to_state" and close(99).status() == 404
    _ = created(pay(ads, "wire 1", 250))
    expect close(ads.news).int_at("payout_cents") == 140
    _ = created(pay(ads, "wire 2", 750))
    expect close(ads.blog).int_at("number") == 1
    expect close(ads.news).int_at("number") == 2

    path = "/publishers/{ads.news}/statements"
    expect column(path, "payout_cents") == [140, 420]
    expect column("{path}/2/lines", "line_id") == [1, 3]
    expect column("{path}/2/lines", "fee_cents") == [90, 15]
    expect admin().get("{path}/3/lines").status() == 404

    ann = sign_in_to(ads.news, "ann")
    expect ann.get("{path}/1/lines").text_at("items.0.invoice_number") == "INV-1"
    expect ann.get("/publishers/{ads.blog}/statements/1").status() == 404
    expect ann.post(path, "").status() == 403
  })
}

test "a dispute keeps only its own lines' cash off a statement" {
  with_server(() => {
    ads = small_exchange()
    _ = created(pay(ads, "wire 1", 1000))
    id = created(dispute(ads.invoice, "D-1", campaigns: ["summer"]))
    expect close(ads.news).int_at("payout_cents") == 480
    expect refusal(close(ads.news)) == "409 nothing_to_state"
    _ = resolve(id)
    expect close(ads.news).int_at("payout_cents") == 80
  })
}

test "a credit months later leaves old statements alone, and comes off new ones" {
  with_server(() => {
    ads = small_exchange()
    _ = created(pay(ads, "wire 1", 1000))
    first = close(ads.news)
    kill()
    wait(day * 120)
    start([])

    _ = created(credit(ads.invoice, "CN-1", [(1, 500)]))
    second = close(ads.news)
    expect second.int_at("payout_cents") == 0 and second.int_at("carried_forward_cents") == -400
    expect admin().get("/publishers/{ads.news}/statements/1").body == first.body
    expect close(ads.blog).int_at("payout_cents") == 270

    later = add_invoice(ads.buyer, "INV-2", [(ads.news, "fall", 2000)])
    _ = created(exchange.send_payment(ads.buyer, later, "wire 2", 2000))
    expect close(ads.news).int_at("payout_cents") == 1200
  })
}

test "statements that are closed at once, beside a payment, pay each cent once" {
  with_server(() => {
    ads = small_exchange()
    _ = created(pay(ads, "wire 1", 500))
    statuses = tasks.map_index(4, i => {
      if i == 1 { pay(ads, "wire 2", 500).status() } else { close(ads.news).status() }
    })

    expect statuses[1] == 201 and statuses.all(status => status is 201 | 409)

    _ = close(ads.news)
    path = "/publishers/{ads.news}/statements"
    numbers = column(path, "number")
    expect numbers == [1] or numbers == [1, 2]
    expect column(path, "payout_cents").sum() == 560
  })
}

test "a statement that's closed again with the same key doesn't release newer cash" {
  with_server(() => {
    ads = small_exchange()
    path = "/publishers/{ads.news}/statements"
    clerk = admin().with_header("idempotency-key", "march")
    _ = created(pay(ads, "wire 1", 500))
    first = clerk.post(path, "")
    _ = created(pay(ads, "wire 2", 500))
    expect clerk.post(path, "").body == first.body
    expect column(path, "payout_cents") == [280]
  })
}

test "a statement of thousands of lines has each once, and takes off a credit on the last" {
  set_time_limit(120s)
  with_server(() => {
    (buyer, news) = (exchange.add_buyer("Acme"), exchange.add_publisher("Daily News"))
    lines = List.filled(1000, (news, "held", 10)) + List.filled(1001, (news, "free", 10))
    first = add_invoice(buyer, "INV-1", lines)
    last = add_invoice(buyer, "INV-2", [(news, "bots", 5000)])
    _ = created(exchange.send_payment(buyer, last, "wire 1", 5000))
    expect close(news).int_at("payout_cents") == 4000

    _ = created(exchange.send_payment(buyer, first, "wire 2", 20_010))
    id = created(dispute(first, "D-1", campaigns: ["held"]))
    _ = created(exchange.credit_campaign(last, "CN-1", "bots", 5000))
    expect close(news).int_at("payout_cents") == 8008 - 4000
    expect refusal(close(news)) == "409 nothing_to_state"
    _ = resolve(id)
    expect close(news).int_at("payout_cents") == 8000
    expect exchange.balance(news) == [16_008, 0, 0, 0, 16_008]
  })
}
