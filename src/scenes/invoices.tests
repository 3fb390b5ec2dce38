import keys
import server/scenarios
import ./exchange {
  add_buyer, add_invoice, add_publisher, admin, column, created, refusal, send_invoice, with_server,
}

with scenarios, Keys, keys.KeyChecks = exchange.test_keys()

test "an invoice's lines keep the fee rate that they were invoiced at" {
  with_server(() => {
    (buyer, news) = (add_buyer("Acme"), add_publisher("Daily News", fee_bps: 2000))
    first = add_invoice(buyer, "INV-1", [(news, "spring", 600), (news, "summer", 400)])
    expect admin().put("/publishers/{news}/fee", `{"fee_bps":500}`).status() == 200
    second = add_invoice(add_buyer("Bolt"), "INV-2", [(news, "spring", 50)])

    expect column("/invoices/{first}/lines", "billed_cents") == [600, 400]
    expect column("/invoices/{first}/lines", "fee_bps") == [2000, 2000]
    expect column("/invoices/{second}/lines", "fee_bps") == [500]
    expect column("/invoices", "unpaid_cents") == [1000, 50]
    expect column("/invoices?buyer_id={buyer}", "id") == [first]
    expect admin().get("/invoices/99/lines").status() == 404
  })
}

test "a bad invoice is refused whole" {
  with_server(() => {
    (buyer, news) = (add_buyer("Acme"), add_publisher("Daily News"))
    good = (news, "spring", 600)
    expect refusal(send_invoice(99, "A", [good])) == "422 unknown_buyer"
    expect refusal(send_invoice(buyer, "A", [good, (99, "spring", 1)])) == "422 unknown_publisher"
    expect send_invoice(buyer, "A", []).status() == 400
    expect send_invoice(buyer, "A", [good, (news, "spring", -1)]).status() == 400
    expect send_invoice(buyer, "A", [good, (news, "spring", 1_000_000_000_000)]).status() == 400
    expect column("/invoices", "id").is_empty()

    _ = add_invoice(buyer, "A", [good])
    expect refusal(send_invoice(buyer, "A", [good])) == "409 number_taken"
  })
}

test "a reference only has to be new for its buyer or its invoice, and is compared exactly" {
  with_server(() => {
    news = add_publisher("Daily News")
    for name in ["Acme", "ACME"] {
      buyer = add_buyer(name)
      invoice = add_invoice(buyer, name, [(news, "spring", 600)])
      for reference in ["ref 1", "REF 1"] {
        _ = created(exchange.send_payment(buyer, invoice, reference, 10))
        _ = created(exchange.credit_campaign(invoice, reference, "spring", 5))
        _ = created(exchange.dispute(invoice, reference, campaigns: ["spring"]))
      }
    }

    expect refusal(admin().post("/buyers", `{"name":"Acme"}`)) == "409 name_taken"
    expect refusal(exchange.credit_campaign(1, "ref 2", "Spring", 5)) == "422 unknown_campaign"
  })
}
