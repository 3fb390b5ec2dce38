// Publishers share invoices. Each of these plays a scene in two worlds that differ only in other
// publishers' affairs, and fails if any route answers Ann differently, even in a count or a
// refusal.
import keys
import server/scenarios { Reply, anonymous }
import server/two_worlds
import ./exchange {
  add_buyer, add_invoice, add_publisher, close, created, credit, credit_campaign, dispute, pay,
  resolve, send_payment, sign_in_to, small_exchange, with_server,
}

with scenarios, Keys, keys.KeyChecks = exchange.test_keys()

// A first page's cursor could give away a row that's hidden.
fn first_pages(publisher: Int) -> List<Text> {
  lists = ["uncollected", "statements", "statements/1/lines", "statements/2/lines"]
  lists.map(list => "/publishers/{publisher}/{list}?limit=1")
}

// Bills for Ann's two lines and two of Bo's, and collects half of each.
fn bill_and_collect_half(buyer: Int, news: Int, blog: Int, campaign: Str, cents: Int) -> Reply {
  invoice = add_invoice(buyer, "INV-1", [
    (blog, campaign, cents),
    (news, "spring", 600),
    (blog, "spring", 2 * cents),
    (news, "summer", 100),
  ])
  _ = created(send_payment(buyer, invoice, "wire 1", (700 + 3 * cents) / 2))
  close(blog)
}

test "a publisher can't tell what others are billed for or paid on its invoice" {
  set_time_limit(5m)
  two_worlds.run(with_server, worlds => {
    (buyer, news, blog) =
      (add_buyer("Acme"), add_publisher("Daily News"), add_publisher("Food Blog"))
    (ann, bo) = (sign_in_to(news, "ann"), sign_in_to(blog, "bo"))
    _ = worlds.secretly_either(
      owner: bo,
      outsiders: [ann, anonymous()],
      () => bill_and_collect_half(buyer, news, blog, "summer", 20),
      () => bill_and_collect_half(buyer, news, blog, "winter", 9_000_000),
    )

    expect close(news).int_at("payout_cents") == 280
    _ = created(dispute(1, "D-1", line_ids: [4]))
    _ = created(credit(1, "CN-1", [(2, 300)]))
    expect ann.get("/publishers/{news}/balance").int_at("uncollected_cents") == 40
    worlds.also_get(first_pages(news))
  })
}

test "a publisher can't tell of another's disputes, credits, fee or statements on its invoice" {
  set_time_limit(5m)
  two_worlds.run(with_server, worlds => {
    ads = small_exchange()
    (ann, bo) = (sign_in_to(ads.news, "ann"), sign_in_to(ads.blog, "bo"))
    _ = created(pay(ads, "wire 1", 500))
    expect close(ads.news).status() == 201

    // Ann's lines are held, so the cash that comes and goes here can't reach them.
    _ = created(dispute(ads.invoice, "D-1", line_ids: [1, 3]))
    _ = worlds.secretly(owner: bo, outsiders: [ann, anonymous()], () => {
      expect exchange.set_fee(ads.blog, 500).status() == 200
      expect resolve(created(dispute(ads.invoice, "D-2", line_ids: [2]))).status() == 200
      _ = created(exchange.reverse_payment(created(pay(ads, "bounced", 90)), "V-1"))
      _ = created(pay(ads, "wire 2", 170))
      expect close(ads.blog).status() == 201
      _ = created(credit(ads.invoice, "CN-1", [(2, 200)]))
      _ = created(dispute(ads.invoice, "D-3", line_ids: [2]))
      close(ads.blog)
    })

    _ = created(credit_campaign(ads.invoice, "CN-2", "summer", 70))
    expect close(ads.news).int_at("number") == 2
    worlds.also_get(first_pages(ads.news))
  })
}

test "a publisher can't tell of a publisher, a buyer or an invoice that it has no part in" {
  set_time_limit(5m)
  two_worlds.run(with_server, worlds => {
    ads = small_exchange()
    (ann, bo) = (sign_in_to(ads.news, "ann"), sign_in_to(ads.blog, "bo"))
    _ = created(pay(ads, "wire 1", 500))
    expect close(ads.news).status() == 201
    _ = worlds.secretly(owner: bo, outsiders: [ann, anonymous()], () => {
      coupons = add_publisher("Coupons")
      for buyer in [ads.buyer, add_buyer("Bolt")] {
        lines = [(ads.blog, "spring", 80), (coupons, "spring", 40)]
        _ = created(send_payment(buyer, add_invoice(buyer, "B-{buyer}", lines), "wire 2", 60))
      }

      close(coupons)
    })

    worlds.also_get(first_pages(ads.news))
  })
}
