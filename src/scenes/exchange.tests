// Steps that the scenes share. A scene runs the real server beside an empty database, on a
// simulated network and clock.
import json
import keys { FakeKeys }
import sql
import server/db { Schema }
import server/scenarios { Reply, TestClient, as_user, wait }
import server/test_db
import ../database
import ../main

const admin_token: Str = "the admin's token for tests"

// The test database accepts any client, so its password is empty.
pub fn test_keys() -> FakeKeys {
  FakeKeys.with_keys([("DATABASE_URL", "".bytes), ("ADMIN_TOKEN", admin_token.bytes)])
}

pub fn with_server(scene: fn()) { test_db.run(main.main, database.Migrations.steps, scene) }

// Starts the server on a database that has only run the first `steps`, and has these rows.
pub fn with_old_database(steps: Int, inserts: [Sql], scene: fn()) {
  test_db.run(main.main, database.Migrations.steps[..steps], inserts: inserts, scene)
}

pub fn with_token(name: Str, token: Str) -> TestClient {
  as_user(name).with_header("authorization", "Bearer {token}")
}

pub fn admin() -> TestClient { with_token("admin", admin_token) }

// Returns the id of what a request created.
pub fn created(reply: Reply) -> Int {
  expect reply.status() == 201
  reply.int_at("id")
}

// Returns a refusal's status and code, as in "409 name_taken".
pub fn refusal(reply: Reply) -> Text { "{reply.status()} {reply.text_at("code")}" }

pub fn add_publisher(name: Str, fee_bps: Int = 2000) -> Int {
  body = json.object().put("name", name).put("fee_bps", fee_bps).finish()
  created(admin().post("/publishers", body))
}

fn add_account(name: Str, body: Str) -> TestClient {
  id = created(admin().post("/accounts", body))
  with_token(name, admin().post("/accounts/{id}/token", "").text_at("token"))
}

pub fn add_finance(name: Str) -> TestClient {
  add_account(name, json.object().put("name", name).put("role", "finance").finish())
}

// Returns a new account of one of the publisher's people.
pub fn sign_in_to(publisher: Int, name: Str) -> TestClient {
  body = json.object().put("name", name).put("role", "publisher").put("publisher_id", publisher)
  add_account(name, body.finish())
}

pub fn set_fee(publisher: Int, fee_bps: Int) -> Reply {
  admin().put("/publishers/{publisher}/fee", json.object().put("fee_bps", fee_bps).finish())
}

pub fn add_buyer(name: Str) -> Int {
  created(admin().post("/buyers", json.object().put("name", name).finish()))
}

// A line's publisher, campaign and cents.
pub type Delivery = (Int, Str, Int)

pub fn send_invoice(buyer: Int, number: Str, lines: [Delivery]) -> Reply {
  items = lines.map(((publisher, campaign, cents)) => {
    json.object()
      .put("publisher_id", publisher)
      .put("campaign", campaign)
      .put("site", "site{publisher}.example")
      .put("impressions", 1000)
      .put("billed_cents", cents)
      .finish()
  })

  admin().post(
    "/invoices",
    """
      \{"buyer_id":{buyer},"number":"{number}","due_on":"2027-03-31","lines":[{items.join(",")}]}
      """,
  )
}

pub fn add_invoice(buyer: Int, number: Str, lines: [Delivery]) -> Int {
  created(send_invoice(buyer, number, lines))
}

// Returns one field of each item of a list.
pub fn column(path: Str, field: Str) -> List<Int> {
  page = admin().get(path)
  List.filled_by(page.int_at("items.size"), i => page.int_at("items.{i}.{field}"))
}

pub fn collected(invoice: Int) -> List<Int> {
  column("/invoices/{invoice}/lines", "collected_cents")
}

pub data SmallExchange { buyer: Int, news: Int, blog: Int, invoice: Int }

// One invoice for 1000 cents, whose lines have the ids 1 to 3.
pub fn small_exchange() -> SmallExchange {
  buyer = add_buyer("Acme")
  news = add_publisher("Daily News", fee_bps: 2000)
  blog = add_publisher("Food Blog", fee_bps: 1000)
  lines = [(news, "spring", 600), (blog, "spring", 300), (news, "summer", 100)]
  SmallExchange { buyer, news, blog, invoice: add_invoice(buyer, "INV-1", lines) }
}

// One invoice, with spring for a publisher whose fee is 20%, and summer for one whose fee is 10%.
pub fn spring_and_summer() -> SmallExchange {
  buyer = add_buyer("Acme")
  news = add_publisher("Daily News", fee_bps: 2000)
  blog = add_publisher("Food Blog", fee_bps: 1000)
  invoice = add_invoice(buyer, "INV-1", [(news, "spring", 60_000), (blog, "summer", 40_000)])
  SmallExchange { buyer, news, blog, invoice }
}

pub fn send_payment(buyer: Int, invoice: Int?, reference: Str, cents: Int) -> Reply {
  body = json.object()
    .put("buyer_id", buyer)
    .put("invoice_id", invoice)
    .put("reference", reference)
    .put("received_on", "2027-03-01")
    .put("cents", cents)
  admin().post("/payments", body.finish())
}

pub fn pay(ads: SmallExchange, reference: Str, cents: Int) -> Reply {
  send_payment(ads.buyer, ads.invoice, reference, cents)
}

pub fn apply_cash(payment: Int, invoice: Int, key: Str, cents: Int? = none) -> Reply {
  body = json.object().put("invoice_id", invoice).put("cents", cents).finish()
  admin().with_header("idempotency-key", key).post("/payments/{payment}/applications", body)
}

pub fn dispute(
  invoice: Int,
  reference: Str,
  campaigns: List<Text> = [],
  line_ids: List<Int> = [],
) -> Reply {
  body = json.object()
    .put("reference", reference)
    .put("reason", "Wrong region")
    .put("campaigns", campaigns)
    .put("line_ids", line_ids)
  admin().post("/invoices/{invoice}/disputes", body.finish())
}

pub fn resolve(dispute_id: Int) -> Reply { admin().post("/disputes/{dispute_id}/resolve", "") }

// Each of `lines` is a line's id and the cents to credit it.
pub fn credit(invoice: Int, reference: Str, lines: [(Int, Int)]) -> Reply {
  items = lines.map(((id, cents)) => json.object().put("line_id", id).put("cents", cents).finish())
  body = "\{\"reference\":\"{reference}\",\"reason\":\"Bots\",\"lines\":[{items.join(",")}]}"
  admin().post("/invoices/{invoice}/credits", body)
}

pub fn credit_campaign(invoice: Int, reference: Str, campaign: Str, cents: Int) -> Reply {
  body = json.object()
    .put("reference", reference)
    .put("reason", "Bots")
    .put("campaign", campaign)
    .put("cents", cents)
  admin().post("/invoices/{invoice}/credits", body.finish())
}

fn correction(reference: Str) -> json.Writer {
  json.object().put("reference", reference).put("reason", "The bank says so")
}

pub fn withdraw(payment: Int, invoice: Int, reference: Str) -> Reply {
  body = correction(reference).put("invoice_id", invoice).finish()
  admin().post("/payments/{payment}/withdrawals", body)
}

pub fn reverse_payment(payment: Int, reference: Str) -> Reply {
  admin().post("/payments/{payment}/reversal", correction(reference).finish())
}

pub fn refund(payment: Int, reference: Str, cents: Int? = none) -> Reply {
  admin().post("/payments/{payment}/refunds", correction(reference).put("cents", cents).finish())
}

pub fn close(publisher: Int) -> Reply { admin().post("/publishers/{publisher}/statements", "") }

pub fn close_through(publisher: Int, through: Str) -> Reply {
  admin().post("/publishers/{publisher}/statements", json.object().put("through", through).finish())
}

// Returns a moment between the step before and the step after.
pub fn note_time() -> Text {
  wait(10ms)
  moment = Clock.now()
  wait(10ms)
  "{moment}"
}

// Returns what the publisher has earned, and how much of it is uncollected, held, payable and paid.
pub fn balance(publisher: Int) -> List<Int> {
  reply = admin().get("/publishers/{publisher}/balance")
  ["earned", "uncollected", "held", "payable", "paid"].map(name => reply.int_at("{name}_cents"))
}
