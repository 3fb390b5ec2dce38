import keys
import tasks
import server/scenarios
import ./exchange {
  admin, collected, column, created, credit, credit_campaign, dispute, pay, refusal, resolve,
  small_exchange, with_server,
}

with scenarios, Keys, keys.KeyChecks = exchange.test_keys()

test "a credit on a paid line turns its share and fee into unapplied cash" {
  with_server(() => {
    ads = small_exchange()
    wires = [created(pay(ads, "wire 1", 900)), created(pay(ads, "wire 2", 100))]
    id = created(credit(ads.invoice, "CN-1", [(1, 100)]))
    expect collected(ads.invoice) == [500, 300, 100]
    expect column("/entries?credit_id={id}", "payment_id") == [wires[1], wires[0]]
    expect column("/entries?credit_id={id}", "share_cents") == [-48, -32]
    expect column("/payments", "unapplied_cents") == [40, 60]
  })
}

test "cash that a credit frees pays the invoice's other lines" {
  with_server(() => {
    ads = small_exchange()
    _ = created(pay(ads, "wire 1", 200))
    _ = created(credit(ads.invoice, "CN-1", [(1, 600)]))
    expect collected(ads.invoice) == [0, 150, 50]
    expect column("/payments", "unapplied_cents") == [0]
    expect admin().get("/invoices/{ads.invoice}").int_at("unpaid_cents") == 200
  })
}

test "a campaign's credit is spread over what's left of its lines" {
  with_server(() => {
    ads = small_exchange()
    first = created(credit_campaign(ads.invoice, "CN-1", "spring", 100))
    expect column("/credits/{first}/lines", "cents") == [67, 33]
    expect refusal(credit_campaign(ads.invoice, "CN-2", "spring", 801)) == "409 credit_too_large"
    _ = created(credit_campaign(ads.invoice, "CN-2", "spring", 800))
    expect column("/invoices/{ads.invoice}/lines", "credited_cents") == [600, 300, 0]
    expect column("/credits?invoice_id={ads.invoice}", "cents") == [100, 800]
  })
}

test "a dispute that the buyer wins ends in a credit" {
  with_server(() => {
    ads = small_exchange()
    id = created(dispute(ads.invoice, "D-1", line_ids: [2]))
    _ = created(pay(ads, "wire 1", 1000))
    _ = created(credit(ads.invoice, "CN-1", [(2, 120)]))
    _ = resolve(id)
    expect collected(ads.invoice) == [600, 180, 100]
    expect column("/payments", "unapplied_cents") == [120]
  })
}

test "a bad credit is refused whole" {
  with_server(() => {
    invoice = small_exchange().invoice
    expect refusal(credit(invoice, "CN-1", [(1, 5), (3, 101)])) == "409 credit_too_large"
    expect refusal(credit(invoice, "CN-1", [(1, 5), (4, 1)])) == "422 unknown_line"
    expect refusal(credit_campaign(invoice, "CN-1", "fall", 1)) == "422 unknown_campaign"
    expect credit(invoice, "CN-1", [(3, 60), (3, 60)]).status() == 400
    expect credit(invoice, "CN-1", [(3, 0)]).status() == 400
    expect credit(99, "CN-1", [(3, 1)]).status() == 404
    vague = `{"reference":"CN-1","reason":"Bots","cents":5}`
    expect admin().post("/invoices/{invoice}/credits", vague).status() == 400
    expect column("/invoices", "credited_cents") == [0]

    _ = created(credit(invoice, "CN-1", [(3, 100)]))
    expect refusal(credit(invoice, "CN-1", [(3, 100)])) == "409 reference_taken"
  })
}

test "credits and a payment that arrive together never credit a line beyond its bill" {
  with_server(() => {
    ads = small_exchange()
    statuses = tasks.map_index(3, i => {
      if i == 0 {
        pay(ads, "wire 1", 1000).status()
      } else {
        credit(ads.invoice, "CN-{i}", [(1, 400)]).status()
      }
    })

    expect statuses.sorted() == [201, 201, 409]
    expect collected(ads.invoice) == [200, 300, 100]
    expect column("/payments", "unapplied_cents") == [400]
  })
}
