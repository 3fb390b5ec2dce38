// Opening or resolving a dispute moves cash from an invoice's held lines to its unpaid ones.
import keys
import server/scenarios
import ./exchange {
  SmallExchange, add_buyer, add_invoice, add_publisher, close, collected, created, dispute, pay,
  with_server,
}

with scenarios, Keys, keys.KeyChecks = exchange.test_keys()

// One invoice, with spring for a publisher whose fee is 20%, and summer for one whose fee is 10%.
fn spring_and_summer() -> SmallExchange {
  buyer = add_buyer("Acme")
  news = add_publisher("Daily News", fee_bps: 2000)
  blog = add_publisher("Food Blog", fee_bps: 1000)
  invoice = add_invoice(buyer, "INV-1", [(news, "spring", 60_000), (blog, "summer", 40_000)])
  SmallExchange { buyer, news, blog, invoice }
}

test "a short payment that's recorded before its dispute pays the undisputed line in full" {
  with_server(() => {
    ads = spring_and_summer()
    _ = created(pay(ads, "wire 1", 60_000))
    expect collected(ads.invoice) == [36_000, 24_000]

    _ = created(dispute(ads.invoice, "D-1", campaigns: ["summer"]))
    expect close(ads.news).int_at("payout_cents") == 48_000
    expect collected(ads.invoice) == [60_000, 0]
  })
}
