// Statements with a cut-off. A case's number is the one that it had in its ticket.
import json
import keys
import sql
import tasks
import time
import server/scenarios { Reply }
import ./exchange {
  SmallExchange, add_invoice, admin, balance, close, close_through, collected, column, created,
  credit, dispute, note_time, pay, refusal, resolve, reverse_payment, send_payment,
  spring_and_summer, with_server,
}

with scenarios, Keys, keys.KeyChecks = exchange.test_keys()

fn amounts(statement: Reply, names: [Str]) -> List<Int> {
  expect statement.status() == 201
  names.map(name => statement.int_at("{name}_cents"))
}

fn second_invoice(ads: SmallExchange) -> Int {
  add_invoice(ads.buyer, "INV-2", [(ads.news, "spring", 60_000), (ads.blog, "summer", 40_000)])
}

test "cash that comes after a cut-off waits for a later statement (case 1)" {
  with_server(() => {
    ads = spring_and_summer()
    _ = created(pay(ads, "wire 1", 30_000))
    cutoff = note_time()
    _ = created(pay(ads, "wire 2", 70_000))

    first = close_through(ads.news, cutoff)
    expect amounts(first, ["collected", "fee", "payout"]) == [18_000, 3600, 14_400]
    expect first.text_at("through") == cutoff
    expect balance(ads.news) == [48_000, 0, 0, 33_600, 14_400]
    expect refusal(close_through(ads.news, cutoff)) == "409 nothing_to_state"

    second = close(ads.news)
    expect second.int_at("number") == 2 and second.int_at("payout_cents") == 33_600
    expect not second.contains("through")

    (ann, path) = (exchange.sign_in_to(ads.news, "ann"), "/publishers/{ads.news}/statements")
    expect ann.get("{path}/1").body == first.body and ann.get("{path}/2").body == second.body
    expect ann.get(path).json_at("items") == "[{first.body},{second.body}]"
  })
}

test "a cut-off goes by when an entry was posted, and includes that moment (case 2)" {
  with_server(() => {
    ads = spring_and_summer()
    body = `{"buyer_id":1,"reference":"wire 1","received_on":"2027-02-10","cents":50000}`
    wire = created(admin().post("/payments", body))
    cutoff = note_time()
    expect exchange.apply_cash(wire, ads.invoice, "key").status() == 201
    expect refusal(close_through(ads.news, cutoff)) == "409 nothing_to_state"

    posted_at = admin().get("/entries?line_id=1").text_at("items.0.posted_at")
    just_before = (time.parse(posted_at) else panic("the server writes RFC 3339")) - 1us
    expect refusal(close_through(ads.news, "{just_before}")) == "409 nothing_to_state"
    expect close_through(ads.news, posted_at).int_at("payout_cents") == 24_000
  })
}

test "a credit from before the cut-off is carried forward, in spite of later cash (case 3)" {
  with_server(() => {
    ads = spring_and_summer()
    other = second_invoice(ads)
    _ = created(pay(ads, "wire 1", 100_000))
    expect close(ads.news).int_at("payout_cents") == 48_000
    _ = created(credit(ads.invoice, "CN-1", [(1, 10_000)]))
    cutoff = note_time()
    _ = created(send_payment(ads.buyer, other, "wire 2", 100_000))

    expect amounts(close_through(ads.news, cutoff), ["payout", "carried_forward"]) == [0, -8000]
    expect column("/publishers/{ads.news}/statements/2/lines", "line_id") == [1]
    expect close(ads.news).int_at("payout_cents") == 40_000
  })
}

test "a dispute can move cash that was left for later (case 4)" {
  with_server(() => {
    ads = spring_and_summer()
    _ = created(pay(ads, "wire 1", 30_000))
    cutoff = note_time()
    _ = created(pay(ads, "wire 2", 30_000))
    expect close_through(ads.blog, cutoff).int_at("payout_cents") == 10_800

    _ = created(dispute(ads.invoice, "D-1", campaigns: ["summer"]))
    expect collected(ads.invoice) == [48_000, 12_000]
    expect balance(ads.blog) == [36_000, 25_200, 0, 0, 10_800]
  })
}

test "what's held goes by the disputes that are open when the statement closes (case 5)" {
  with_server(() => {
    ads = spring_and_summer()
    _ = created(pay(ads, "wire 1", 100_000))
    cutoff = note_time()
    id = created(dispute(ads.invoice, "D-1", campaigns: ["summer"]))
    expect refusal(close_through(ads.blog, cutoff)) == "409 nothing_to_state"
    expect resolve(id).status() == 200
    expect close_through(ads.blog, cutoff).int_at("payout_cents") == 36_000
  })
}

test "a cut-off is a moment from the last statement's until now (case 6)" {
  with_server(() => {
    ads = spring_and_summer()
    _ = created(pay(ads, "wire 1", 30_000))
    earlier = note_time()
    _ = created(pay(ads, "wire 2", 30_000))
    cutoff = note_time()
    _ = created(pay(ads, "wire 3", 10_000))

    with_zone = cutoff.replace("T09", "T11").replace("Z", "+02:00")
    first = close_through(ads.news, with_zone)
    expect first.int_at("payout_cents") == 28_800 and first.text_at("through") == cutoff
    expect refusal(close_through(ads.news, earlier)) == "409 cutoff_too_early"
    expect refusal(close_through(ads.news, "{Clock.now() + 24h}")) == "422 cutoff_in_future"
    expect close_through(ads.news, "2027-01-05").status() == 400

    second = close(ads.news)
    expect second.int_at("number") == 2 and second.int_at("payout_cents") == 4800
    expect refusal(close_through(ads.news, cutoff)) == "409 cutoff_too_early"
    expect refusal(close_through(ads.news, second.text_at("closed_at"))) == "409 nothing_to_state"
  })
}

test "a reversal counts even if later cash has made up for it (case 7)" {
  with_server(() => {
    ads = spring_and_summer()
    wire = created(pay(ads, "wire 1", 100_000))
    expect close(ads.blog).status() == 201
    _ = created(reverse_payment(wire, "V-1"))
    _ = created(pay(ads, "wire 2", 30_000))
    cutoff = note_time()
    _ = created(pay(ads, "wire 3", 70_000))

    expect amounts(close_through(ads.blog, cutoff), ["collected", "payout", "carried_forward"])
      == [-28_000, 0, -25_200]
    expect amounts(close(ads.blog), ["payout", "carried_forward"]) == [0, 0]
  })
}

test "the fee is that of a line's total at the cut-off (case 8)" {
  with_server(() => {
    (buyer, news) = (exchange.add_buyer("Acme"), exchange.add_publisher("Daily News"))
    invoice = add_invoice(buyer, "INV-1", [(news, "spring", 10)])
    _ = created(send_payment(buyer, invoice, "wire 1", 4))
    cutoff = note_time()
    _ = created(send_payment(buyer, invoice, "wire 2", 4))
    expect amounts(close_through(news, cutoff), ["fee", "payout"]) == [0, 4]
    expect amounts(close(news), ["fee", "payout"]) == [1, 3]
  })
}

test "a bad value or an unknown field closes nothing, and a body with no cut-off is as none" {
  with_server(() => {
    ads = spring_and_summer()
    path = "/publishers/{ads.news}/statements"
    _ = created(pay(ads, "wire 1", 100))
    for bad in [
      "", "2027-01-31T23:59:59", "2027-02-30T00:00:00Z", "2027-01-31T23:59Z", "yesterday",
    ] {
      expect close_through(ads.news, bad).status() == 400
    }

    for bad in [
      `{"through":1801439999}`,
      `{"through":[]}`,
      `{"thru":"2027-01-31T23:59:59Z"}`,
      "[]",
      "null",
      "\{",
    ] {
      expect admin().post(path, bad).status() == 400
    }

    expect refusal(close_through(ads.news, "0000-01-01T00:00:00Z")) == "409 nothing_to_state"
    expect refusal(close_through(ads.news, "9999-12-31T23:59:59Z")) == "422 cutoff_in_future"
    expect refusal(close_through(exchange.add_publisher("New"), "{Clock.now() + 1s}"))
      == "422 cutoff_in_future"
    expect close_through(99, note_time()).status() == 404

    for i, body in ["", `{}`, `{"through":null}`] {
      statement = admin().post(path, body)
      expect statement.int_at("payout_cents") == 48 and not statement.contains("through")
      _ = created(pay(ads, "more {i}", 100))
    }
  })
}

// ## Cash that leaves a line between a cut-off and its statement

type Loss = reversal | withdrawal | credit

// Takes all of the first payment's cash from a fully paid invoice.
fn Loss.happen(self, ads: SmallExchange) {
  _ = created(match self {
    :reversal => reverse_payment(1, "V-1")
    :withdrawal => exchange.withdraw(1, ads.invoice, "W-1")
    :credit => credit(ads.invoice, "CN-1", [(1, 60_000), (2, 40_000)])
  })
}

test "cash that has left since the cut-off isn't paid, and later cash doesn't stand in for it" {
  loss = each(Loss.all)
  with_server(() => {
    ads = spring_and_summer()
    _ = created(pay(ads, "wire 1", 100_000))
    cutoff = note_time()
    loss.happen(ads)
    expect refusal(close_through(ads.news, cutoff)) == "409 nothing_to_state"
    _ = created(pay(ads, "wire 2", 100_000))
    expect refusal(close_through(ads.news, cutoff)) == "409 nothing_to_state"
  })
}

test "taking back cash that an earlier statement paid waits, as any later entry does" {
  loss = each(Loss.all)
  with_server(() => {
    ads = spring_and_summer()
    _ = created(pay(ads, "wire 1", 100_000))
    expect close(ads.news).status() == 201
    _ = created(send_payment(ads.buyer, second_invoice(ads), "wire 2", 10_000))
    cutoff = note_time()
    loss.happen(ads)
    expect amounts(close_through(ads.news, cutoff), ["collected", "payout"]) == [6000, 4800]
    expect amounts(close(ads.news), ["collected", "carried_forward"]) == [-60_000, -48_000]
  })
}

test "a cent that has moved since the cut-off isn't paid to both publishers" {
  with_server(() => {
    ads = spring_and_summer()
    _ = created(pay(ads, "wire 1", 80_000))
    cutoff = note_time()
    expect resolve(created(dispute(ads.invoice, "D-1", campaigns: ["summer"]))).status() == 200
    expect close_through(ads.news, cutoff).int_at("collected_cents") == 48_000
    expect close_through(ads.blog, cutoff).int_at("collected_cents") == 20_000
    expect close(ads.news).int_at("collected_cents") == 12_000
    expect refusal(close(ads.blog)) == "409 nothing_to_state"
  })
}

test "a cut-off doesn't take a line's statements past the cash that it still has" {
  with_server(() => {
    ads = spring_and_summer()
    wire = created(pay(ads, "wire 1", 30_000))
    expect close(ads.news).int_at("collected_cents") == 18_000
    _ = created(pay(ads, "wire 2", 40_000))
    cutoff = note_time()
    _ = created(reverse_payment(wire, "V-1"))
    expect close_through(ads.news, cutoff).int_at("collected_cents") == 6000
    expect balance(ads.news) == [48_000, 28_800, 0, 0, 19_200]
  })
}

test "a payment that has bounced since the cut-off doesn't pay off a debt" {
  with_server(() => {
    ads = spring_and_summer()
    first = created(pay(ads, "wire 1", 100_000))
    expect close(ads.news).int_at("payout_cents") == 48_000
    _ = created(reverse_payment(first, "V-1"))
    second = created(pay(ads, "wire 2", 100_000))
    _ = created(send_payment(ads.buyer, second_invoice(ads), "wire 3", 100_000))
    cutoff = note_time()
    _ = created(reverse_payment(second, "V-1"))
    expect amounts(close_through(ads.news, cutoff), ["payout", "carried_forward"]) == [0, 0]
  })
}

test "of the cash that replaced a correction's, a cut-off releases just what came before it" {
  with_server(() => {
    ads = spring_and_summer()
    wire = created(pay(ads, "wire 1", 50_000))
    expect close(ads.blog).status() == 201
    _ = created(pay(ads, "wire 2", 20_000))
    _ = created(send_payment(ads.buyer, second_invoice(ads), "wire 3", 10_000))
    cutoff = note_time()
    _ = created(reverse_payment(wire, "V-1"))
    _ = created(pay(ads, "wire 4", 30_000))
    expect close_through(ads.blog, cutoff).int_at("collected_cents") == 4000

    expect collected(ads.invoice) == [30_000, 20_000]
    _ = created(dispute(ads.invoice, "D-1", campaigns: ["summer"]))
    expect collected(ads.invoice) == [42_000, 8000]
  })
}

test "a cut-off releases replacing cash on a line that it doesn't list, unless that's held" {
  is_held = each(false, true)
  with_server(() => {
    ads = spring_and_summer()
    wire = created(pay(ads, "wire 1", 50_000))
    expect close(ads.blog).status() == 201
    _ = created(reverse_payment(wire, "V-1"))
    _ = created(pay(ads, "wire 2", 50_000))
    _ = created(send_payment(ads.buyer, second_invoice(ads), "wire 3", 10_000))

    // Nothing moves while both lines are held.
    both = created(dispute(ads.invoice, "D-1", campaigns: ["spring", "summer"]))
    if not is_held { expect resolve(both).status() == 200 }
    expect close_through(ads.blog, note_time()).int_at("collected_cents") == 4000
    _ = created(dispute(ads.invoice, "D-2", campaigns: ["summer"]))
    if is_held { expect resolve(both).status() == 200 }
    expect collected(ads.invoice) == if is_held { [50_000, 0] } else { [30_000, 20_000] }
  })
}

// ## Races and older books

test "cut-offs that arrive together, beside a payment and a reversal, pay each cent once" {
  with_server(() => {
    ads = spring_and_summer()
    _ = created(pay(ads, "wire 1", 10_000))
    earlier = note_time()
    wire = created(pay(ads, "wire 2", 20_000))
    later = note_time()
    first = each(0..5)
    statuses = tasks.map_index(5, i => match (first + i) % 5 {
      0 => close_through(ads.news, earlier).status()
      1 => pay(ads, "wire 3", 40_000).status()
      2 => reverse_payment(wire, "V-1").status()
      else => close_through(ads.news, later).status()
    })

    path = "/publishers/{ads.news}/statements"
    expect statuses.all(status => status is 201 | 409)
    expect column(path, "collected_cents").sum() is 6000 | 18_000
    expect close(ads.news).status() == 201
    expect column(path, "collected_cents").sum() == 30_000
  })
}

// Line 1 had 30 when its statement closed on 1 February, and a credit on the 20th left it 10. Line
// 2 took 3 on the 2nd, 5 on the 10th, and then 4 that a slow clock dated the 4th.
const older_books: Sql = """
  with publisher as (insert into publisher (name, fee_bps) values ('Daily News', 0)),
    buyer as (insert into buyer (name) values ('Acme')),
    invoice as (insert into invoice (buyer_id, number, due_on) values (1, 'INV-1', '2027-03-31')),
    lines as (
      insert into line (
        invoice_id, publisher_id, campaign, site, impressions, fee_bps, billed_cents,
        collected_cents, stated_cents)
      values (1, 1, 'spring', 'a.example', 1, 0, 30, 30, 30), (1, 1, 'fall', 'a.example', 1, 0, 12, 0, 0)),
    payment as (
      insert into payment (buyer_id, invoice_id, reference, received_on, cents, unapplied_cents)
      values (1, 1, 'wire 1', '2027-01-01', 42, 12)),
    entries as (
      insert into entry (
        line_id, payment_id, collected_cents, fee_cents, share_cents, line_total_cents, posted_at)
      values (1, 1, 30, 0, 30, 30, '2027-01-01Z')),
    closed as (insert into statement values (1, 1, '2027-02-01Z', 30, 0, 30, 0, 30, 0))
  insert into statement_line values (1, 1, 1, 30, 0, 30)
  """

const older_changes: Sql = """
  with credit as (insert into credit (invoice_id, reference, reason, cents) values (1, 'CN-1', 'Bots', 20)),
    credited as (insert into credit_line values (1, 1, 20)),
    entries as (
      insert into entry (
        line_id, payment_id, collected_cents, fee_cents, share_cents, line_total_cents, posted_at,
        credit_id)
      values (2, 1, 3, 0, 3, 3, '2027-02-02Z', null), (2, 1, 5, 0, 5, 8, '2027-02-10Z', null),
        (2, 1, 4, 0, 4, 12, '2027-02-04Z', null), (1, 1, -20, 0, -20, 10, '2027-02-20Z', 1)),
    freed as (update payment set unapplied_cents = 20),
    first as (update line set credited_cents = 20, collected_cents = 10 where id = 1)
  update line set collected_cents = 12 where id = 2
  """

test "a cut-off can fall among entries from before there were any, even ones that are out of order" {
  steps_before_cutoffs = 56
  exchange.with_old_database(steps_before_cutoffs, [older_books, older_changes], () => {
    expect not admin().get("/publishers/1/statements/1").contains("through")
    expect refusal(close_through(1, "2027-01-31T23:59:59Z")) == "409 cutoff_too_early"
    expect close_through(1, "2027-02-05T00:00:00Z").int_at("collected_cents") == 3
    expect close_through(1, "2027-02-15T00:00:00Z").int_at("collected_cents") == 9
    expect close_through(1, "2027-02-25T00:00:00Z").int_at("collected_cents") == -20
    expect refusal(close(1)) == "409 nothing_to_state"
  })
}
