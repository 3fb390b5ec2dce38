// These find each route by themselves, including any that's added later.
import keys
import server/access_test { Customer }
import server/request_search
import server/scenarios
import ./exchange { add_buyer, add_invoice, add_publisher, admin, created, with_server }

with scenarios, Keys, keys.KeyChecks = exchange.test_keys()

// A publisher with a statement, a dispute, a credit and earnings that are still uncollected.
fn set_up_publisher(name: Str) -> Customer {
  (publisher, buyer) = (add_publisher(name), add_buyer("buyer of {name}"))
  campaign = "campaign of {name}"
  invoice = add_invoice(buyer, "invoice of {name}", [
    (publisher, campaign, 600),
    (publisher, "other", 300),
    (publisher, "other", 100),
  ])
  _ = created(exchange.send_payment(buyer, invoice, "first wire", 100))
  expect exchange.close(publisher).status() == 201
  on_account = created(exchange.send_payment(buyer, none, "second wire", 300))
  _ = created(exchange.send_payment(buyer, invoice, "third wire", 50))
  expect exchange.close(publisher).status() == 201

  // The test has the admin revoke the first account's token.
  _ = exchange.add_finance("spare")
  clerk = exchange.add_finance("clerk")
  person = exchange.sign_in_to(publisher, name)
  for list in ["uncollected", "statements", "statements/1/lines"] {
    path = "/publishers/{publisher}/{list}"
    _ = person.get("{path}?after={person.get("{path}?limit=1").text_at("next")}")
  }

  // These only work once, so they come last, and the publisher's people try them first.
  line_ids = exchange.column("/invoices/{invoice}/lines", "id")
  expect exchange.apply_cash(on_account, invoice, name, 50).status() == 201
  mistaken = created(exchange.send_payment(buyer, invoice, "fourth wire", 40))
  _ = created(exchange.withdraw(mistaken, invoice, "W-1"))
  _ = created(exchange.refund(mistaken, "R-1", 10))
  _ = created(exchange.reverse_payment(mistaken, "V-1"))
  _ = created(exchange.dispute(invoice, "D-1", campaigns: [copy campaign, "other"]))
  _ = created(exchange.dispute(invoice, "D-2", line_ids: [line_ids[0], line_ids[1]]))
  _ = created(exchange.credit_campaign(invoice, "CN-1", campaign, 550))
  _ = created(exchange.credit(invoice, "CN-2", [(line_ids[2], 1), (line_ids[1], 1)]))
  expect exchange.close_through(publisher, exchange.note_time()).status() == 201

  Customer {
    people: [person],
    staff: [admin(), clerk],
    staff_only: [
      "/accounts/*",
      "/buyers/*",
      "/invoices/*",
      "/payments/*",
      "/entries",
      "/disputes/*",
      "/credits/*",
      "/corrections",
      "/reports/*",
      "GET POST /publishers",
      "PUT /publishers/:publisher_id/fee",
      "POST /publishers/:publisher_id/statements",
    ],
    refused: [(person, "POST PUT PATCH DELETE /*")],
  }
}

test "each route keeps publishers apart, and lets none of them write" {
  set_time_limit(5m)
  access_test.run(with_server, set_up_publisher)
}

test "no request breaks a rule of the database, panics or gets a 500" (seed: request_search.Seed) {
  set_time_limit(5m)
  request_search.run(with_server, seed, set_up_publisher)
}

// The search above can't repeat these, since each only works once.
test "a publisher can't issue a credit, apply cash or correct a payment" {
  with_server(() => {
    ann = exchange.sign_in_to(exchange.small_exchange().news, "ann")
      .with_header("idempotency-key", "k")
    credit = `{"reference":"CN-1","reason":"Bots","lines":[{"line_id":2,"cents":1}]}`
    expect ann.post("/invoices/1/credits", credit).status() == 403
    expect ann.post("/payments/1/applications", `{"invoice_id":1}`).status() == 403
    for kind in ["withdrawals", "reversal", "refunds"] {
      expect ann.post("/payments/1/{kind}", `{"reference":"C-1","reason":"Mine"}`).status() == 403
    }
  })
}
