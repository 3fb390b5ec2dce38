// Opening or resolving a dispute moves cash from an invoice's held lines to its unpaid ones.
import keys
import random
import sql
import tasks
import server/scenarios
import ./exchange {
  SmallExchange, add_buyer, add_invoice, add_publisher, admin, balance, close, collected, column,
  created, credit, dispute, pay, refusal, resolve, send_payment, spring_and_summer, with_server,
}

with scenarios, Keys, keys.KeyChecks = exchange.test_keys()

// Returns the line, payment, cash, fee and share of each of a dispute's entries.
fn entries_of(dispute_id: Int) -> List<(Int, Int, Int, Int, Int)> {
  page = admin().get("/entries?dispute_id={dispute_id}")
  List.filled_by(page.int_at("items.size"), i => {
    expect page.int_at("items.{i}.dispute_id") == dispute_id
    fields = ["line_id", "payment_id", "collected_cents", "fee_cents", "share_cents"]
    entry = fields.map(name => page.int_at("items.{i}.{name}"))
    (entry[0], entry[1], entry[2], entry[3], entry[4])
  })
}

test "a short payment that's recorded before its dispute pays the undisputed line in full" {
  with_server(() => {
    ads = spring_and_summer()
    wire = created(pay(ads, "wire 1", 60_000))
    expect collected(ads.invoice) == [36_000, 24_000]

    id = created(dispute(ads.invoice, "D-1", campaigns: ["summer"]))
    expect close(ads.news).int_at("payout_cents") == 48_000
    expect collected(ads.invoice) == [60_000, 0]
    expect entries_of(id) == [(2, wire, -24_000, -2400, -21_600), (1, wire, 24_000, 4800, 19_200)]
    expect admin().get("/entries").body.count("dispute_id") == 2
    expect balance(ads.blog) == [36_000, 36_000, 0, 0, 0]

    fields = ["unpaid_cents", "held_up_cents", "disputed_cents", "publishers_waiting"]
    expect fields.flat_map(name => column("/reports/unpaid-invoices", name))
      == [40_000, 36_000, 36_000, 1]
  })
}

test "cash that the undisputed lines don't need stays held, and none goes back on resolving" {
  with_server(() => {
    ads = spring_and_summer()
    _ = created(pay(ads, "wire 1", 80_000))
    id = created(dispute(ads.invoice, "D-1", campaigns: ["summer"]))
    expect collected(ads.invoice) == [60_000, 20_000]
    expect balance(ads.blog) == [36_000, 18_000, 18_000, 0, 0]
    expect column("/payments", "unapplied_cents") == [0]

    expect resolve(id).status() == 200
    expect collected(ads.invoice) == [60_000, 20_000] and entries_of(id).size == 2
    _ = created(pay(ads, "wire 2", 20_000))
    expect close(ads.news).int_at("payout_cents") == 48_000
    expect close(ads.blog).int_at("payout_cents") == 36_000
  })
}

test "cash that a statement has released doesn't move" {
  with_server(() => {
    ads = spring_and_summer()
    _ = created(pay(ads, "wire 1", 30_000))
    expect close(ads.blog).int_at("payout_cents") == 10_800
    wire = created(pay(ads, "wire 2", 30_000))
    id = created(dispute(ads.invoice, "D-1", campaigns: ["summer"]))
    expect collected(ads.invoice) == [48_000, 12_000]
    expect entries_of(id) == [(2, wire, -12_000, -1200, -10_800), (1, wire, 12_000, 2400, 9600)]
    expect balance(ads.blog) == [36_000, 25_200, 0, 0, 10_800]
    expect refusal(close(ads.blog)) == "409 nothing_to_state"
  })
}

test "the newest cash leaves first, the oldest arrives first, and each stays its payment's" {
  with_server(() => {
    ads = spring_and_summer()
    (first, second) = (created(pay(ads, "wire 1", 50_000)), created(pay(ads, "wire 2", 25_000)))
    expect collected(ads.invoice) == [45_000, 30_000]
    id = created(dispute(ads.invoice, "D-1", campaigns: ["summer"]))
    expect collected(ads.invoice) == [60_000, 15_000]
    expect entries_of(id).map(entry => (entry.0, entry.1, entry.2))
      == [(2, second, -10_000), (2, first, -5000), (1, first, 5000), (1, second, 10_000)]

    _ = created(credit(ads.invoice, "CN-1", [(2, 40_000)]))
    expect column("/payments", "unapplied_cents") == [15_000, 0]
  })
}

fn three_lines(cents: Int) -> SmallExchange {
  (buyer, news, blog) = (add_buyer("Acme"), add_publisher("Daily News"), add_publisher("Food Blog"))
  lines = [(news, "spring", cents), (blog, "summer", cents), (blog, "summer", cents)]
  SmallExchange { buyer, news, blog, invoice: add_invoice(buyer, "INV-1", lines) }
}

test "of two held lines that are equally paid, the later gives up a cent first" {
  with_server(() => {
    ads = three_lines(10)
    _ = created(pay(ads, "wire 1", 25))
    expect collected(ads.invoice) == [9, 8, 8]
    _ = created(dispute(ads.invoice, "D-1", campaigns: ["summer"]))
    expect collected(ads.invoice) == [10, 8, 7]
  })
}

test "a line whose dispute is resolved takes cash from one that's still held" {
  with_server(() => {
    ads = three_lines(100)
    wire = created(pay(ads, "wire 1", 240))
    first = created(dispute(ads.invoice, "D-1", line_ids: [2]))
    expect collected(ads.invoice) == [100, 40, 100]
    second = created(dispute(ads.invoice, "D-2", line_ids: [3]))
    expect collected(ads.invoice) == [100, 40, 100]

    opening = entries_of(first)
    expect resolve(first).status() == 200
    expect collected(ads.invoice) == [100, 100, 40]
    expect entries_of(first) == opening + [(3, wire, -60, -12, -48), (2, wire, 60, 12, 48)]
    expect entries_of(second).is_empty()
  })
}

test "resolving applies waiting cash before held cash moves, and only the move names it" {
  with_server(() => {
    ads = three_lines(100)
    wire = created(pay(ads, "wire 1", 240))
    id = created(dispute(ads.invoice, "D-1", line_ids: [2]))
    _ = created(dispute(ads.invoice, "D-2", line_ids: [3]))
    expect pay(ads, "wire 2", 50).int_at("unapplied_cents") == 50

    opening = entries_of(id)
    expect resolve(id).status() == 200
    expect collected(ads.invoice) == [100, 100, 90]
    expect entries_of(id) == opening + [(3, wire, -10, -2, -8), (2, wire, 10, 2, 8)]
  })
}

test "nothing moves if every line is paid, or every line is held" {
  with_server(() => {
    ads = spring_and_summer()
    _ = created(pay(ads, "wire 1", 100_000))
    expect entries_of(created(dispute(ads.invoice, "D-1", campaigns: ["summer"]))).is_empty()
    expect balance(ads.blog) == [36_000, 0, 36_000, 0, 0]

    lines = [(ads.news, "spring", 60_000), (ads.blog, "summer", 40_000)]
    other = add_invoice(ads.buyer, "INV-2", lines)
    _ = created(send_payment(ads.buyer, other, "wire 2", 60_000))
    expect entries_of(created(dispute(other, "D-1", campaigns: ["spring", "summer"]))).is_empty()
    expect collected(other) == [36_000, 24_000]
  })
}

test "a dispute, a payment and a statement that arrive together move no released cash" {
  with_server(() => {
    ads = spring_and_summer()
    _ = created(pay(ads, "wire 1", 30_000))
    first = each(0..3)
    statuses = tasks.map_index(3, i => match (first + i) % 3 {
      0 => dispute(ads.invoice, "D-1", campaigns: ["summer"]).status()
      1 => pay(ads, "wire 2", 30_000).status()
      else => close(ads.blog).status()
    })

    expect statuses.count(status => status == 201) >= 2
    released = column("/publishers/{ads.blog}/statements", "collected_cents").sum()
    expect collected(ads.invoice) == [60_000 - released, released]
  })
}

// Three lines of 100 with 50 on each, and a dispute of the last that's from before cash moved.
const older_dispute: Sql = """
  with publisher as (insert into publisher (name, fee_bps) values ('Daily News', 0)),
    buyer as (insert into buyer (name) values ('Acme')),
    invoice as (insert into invoice (buyer_id, number, due_on) values (1, 'INV-1', '2027-03-31')),
    lines as (
      insert into line (
        invoice_id, publisher_id, campaign, site, impressions, fee_bps, billed_cents,
        collected_cents, is_held)
      select 1, 1, 'spring', 'a.example', 1, 0, 100, 50, n = 3 from generate_series(1, 3) n),
    payment as (
      insert into payment (buyer_id, invoice_id, reference, received_on, cents, unapplied_cents)
      values (1, 1, 'wire 1', '2027-02-01', 150, 0)),
    entries as (
      insert into entry (line_id, payment_id, collected_cents, fee_cents, share_cents, line_total_cents)
      select n, 1, 50, 0, 50, 50 from generate_series(1, 3) n),
    dispute as (insert into dispute (invoice_id, reference, reason) values (1, 'D-1', 'Late'))
  insert into dispute_line values (1, 3)
  """

test "an older dispute moves nothing until another is opened on its invoice" {
  steps_before_moves = 39
  exchange.with_old_database(steps_before_moves, [older_dispute], () => {
    _ = created(send_payment(1, 1, "wire 2", 20))
    _ = created(credit(1, "CN-1", [(1, 10)]))
    expect close(1).int_at("payout_cents") == 120
    expect collected(1) == [60, 60, 50]

    id = created(dispute(1, "D-2", line_ids: [2]))
    expect collected(1) == [90, 60, 20]
    expect entries_of(id) == [(3, 1, -30, 0, -30), (1, 1, 30, 0, 30)]
  })
}

// ## What must hold, whatever came before
// These judge the server by its own replies, and know nothing of how cash is shared.

fn lines_of(invoice: Int, field: Str) -> List<Int> { column("/invoices/{invoice}/lines", field) }

fn holds(invoice: Int) -> List<Bool> {
  page = admin().get("/invoices/{invoice}/lines")
  List.filled_by(page.int_at("items.size"), i => page.json_at("items.{i}.is_held") == "true")
}

// Each line has a publisher of its own. With no fee, a balance shows that line's released cash.
data Ads {
  buyer: Int,
  invoice: Int,
  publishers: List<Int>,
  open_disputes: List<Int> = [],
  moments: List<Text> = [],  // The time before each step.
}

fn Ads.new(name: Str, billed: [Int], fee_bps: Int = 0) -> Ads {
  buyer = add_buyer(name)
  publishers = List.filled_by(billed.size, i => add_publisher("{name} {i}", fee_bps))
  lines = List.filled_by(billed.size, i => (publishers[i], "spring", billed[i]))
  Ads { buyer, invoice: add_invoice(buyer, name, lines), publishers }
}

// A line, a dispute or a payment is given by its position.
type Step =
  | pay(Int)
  | dispute(List<Int>)
  | resolve(Int)
  | credit(Int, Int)
  | close(Int)
  | close_through(Int, steps_ago: Int)
  | correct(Correction, Int)

type Correction = withdrawal | reversal | refund

fn Ads.take_step(edit self, step: Step, reference: Str) {
  line_ids = lines_of(@invoice, "id")
  @moments.push(exchange.note_time())
  match step {
    :pay(cents) => _ = created(send_payment(@buyer, @invoice, reference, cents))
    :dispute(lines) => {
      named = lines.map(at => line_ids[at])
      @open_disputes.push(created(dispute(@invoice, reference, line_ids: named)))
    }
    :resolve(pick) => {
      if @open_disputes.is_empty() { return }
      expect resolve(@open_disputes.remove(pick % @open_disputes.size)).status() == 200
    }
    :credit(at, cents) => {
      reply = credit(@invoice, reference, [(line_ids[at], cents)])
      expect reply.status() == 201 or refusal(reply) == "409 credit_too_large"
    }
    :close(at) => {
      reply = close(@publishers[at])
      expect reply.status() == 201 or refusal(reply) == "409 nothing_to_state"
    }
    :close_through(at, steps_ago) => {
      reply =
        exchange.close_through(@publishers[at], @moments[max(@moments.size - 1 - steps_ago, 0)])
      expect reply.status() == 201
        or refusal(reply) is "409 nothing_to_state" | "409 cutoff_too_early"
    }
    :correct(kind, pick) => {
      payments = column("/payments?buyer_id={@buyer}", "id")
      if payments.is_empty() { return }
      payment = payments[pick % payments.size]
      reply = match kind {
        :withdrawal => exchange.withdraw(payment, @invoice, reference)
        :reversal => exchange.reverse_payment(payment, reference)
        :refund => exchange.refund(payment, reference)
      }

      expect reply.status() is 201 | 409
    }
  }
}

fn Ads.balances(self, name: Str) -> List<Int> {
  @publishers.map(id => admin().get("/publishers/{id}/balance").int_at("{name}_cents"))
}

fn draw_step(edit rng: random.Rng, lines: Int) -> Step {
  match rng.below(9) {
    0 | 1 => :dispute([rng.below(lines), rng.below(lines)])
    2 | 3 => :resolve(rng.below(4))
    4 => :credit(rng.below(lines), rng.between(1, 300))
    5 => :close(rng.below(lines))
    else => :pay(rng.between(1, 600))
  }
}

fn draw_step_or_correction(edit rng: random.Rng, lines: Int) -> Step {
  if rng.chance(0.3) { return :correct(Correction.all[rng.below(3)], rng.below(12)) }
  if rng.chance(0.2) { :close(rng.below(lines)) } else { draw_step(edit rng, lines) }
}

fn draw_step_or_cutoff(edit rng: random.Rng, lines: Int) -> Step {
  if rng.chance(0.35) { return :close_through(rng.below(lines), rng.below(6)) }
  draw_step_or_correction(edit rng, lines)
}

fn draw_bill(edit rng: random.Rng) -> List<Int> { List.filled_by(4, _ => rng.between(0, 1000)) }

test "no unreleased cash waits on a held line while an undisputed one is unpaid" (seed: u64) {
  set_time_limit(5m)
  with_server(() => {
    var rng = random.new(seed)
    var ads = Ads("Acme", draw_bill(edit rng))
    for i in 0..12 {
      step = draw_step(edit rng, 4)
      (before, paid) = (admin().get("/reports/cash"), ads.balances("paid"))
      owed_back = ads.balances("payable").map(cents => min(cents, 0))
      ads.take_step(step, "step {i}")

      (is_held, unpaid) = (holds(ads.invoice), lines_of(ads.invoice, "unpaid_cents"))
      is_short = [0, 1, 2, 3].any(at => not is_held[at] and unpaid[at] > 0)
      if is_short { expect ads.balances("held") == [0, 0, 0, 0] }
      if step is not (:dispute(_) | :resolve(_)) { continue }

      // No cent is made, lost or left unapplied, and no publisher has to give any back.
      after = admin().get("/reports/cash")
      applied = before.int_at("unapplied_cents") - after.int_at("unapplied_cents")
      expect if step is :dispute(_) { applied == 0 } else { applied >= 0 }
      expect collected(ads.invoice).sum() == before.int_at("share_cents") + applied
      expect ads.balances("paid") == paid
      expect ads.balances("payable").map(cents => min(cents, 0)) == owed_back
    }
  })
}

// What a correction must leave alone.
fn Ads.records(self) -> List<Text> {
  statements = @publishers.map(id => admin().get("/publishers/{id}/statements").body)
  statements + ["{lines_of(@invoice, "billed_cents")} {lines_of(@invoice, "credited_cents")}"]
}

test "whatever is corrected, every cent is accounted for, and none that left is paid out" (
  seed: u64,
) {
  set_time_limit(5m)
  with_server(() => {
    var rng = random.new(seed), gone = 0
    var ads = Ads("Acme", draw_bill(edit rng))
    for i in 0..20 {
      step = draw_step_or_correction(edit rng, 4)
      (records, paid) = (ads.records(), ads.balances("paid"))
      ads.take_step(step, "step {i}")
      if step is :correct(_, _) { expect ads.records() == records }

      (is_held, unpaid) = (holds(ads.invoice), lines_of(ads.invoice, "unpaid_cents"))
      is_short = [0, 1, 2, 3].any(at => not is_held[at] and unpaid[at] > 0)
      if is_short { expect ads.balances("held") == [0, 0, 0, 0] }

      // Cash that has gone never comes back, and a statement only pays from what a line has now.
      (cash, gone_before) = (collected(ads.invoice), gone)
      gone =
        column("/payments", "refunded_cents").sum() + column("/payments", "reversed_cents").sum()
      expect gone >= gone_before
      expect cash.sum() + column("/payments", "unapplied_cents").sum() + gone
        == column("/payments", "cents").sum()
      for at, total in ads.balances("paid") { expect total == paid[at] or total <= cash[at] }
    }
  })
}

// Returns the sum of one field over the statements of a line's publisher.
fn Ads.stated(self, at: Int, name: Str) -> Int {
  column("/publishers/{@publishers[at]}/statements", "{name}_cents").sum()
}

test "a cut-off loses no cent, moves none, and pays for none that has gone" (seed: u64) {
  set_time_limit(5m)
  with_server(() => {
    var rng = random.new(seed)
    var ads = Ads("Acme", draw_bill(edit rng), fee_bps: 3333)
    cash = ["/entries?limit=500", "/payments", "/invoices/{ads.invoice}/lines"]
    for i in 0..24 {
      step = draw_step_or_cutoff(edit rng, 4)
      (:close(at) | :close_through(at, _)) = step else {
        ads.take_step(step, "step {i}")
        continue
      }

      (before, stated_before) =
        (cash.map(path => admin().get(path).body), ads.stated(at, "collected"))
      ads.take_step(step, "step {i}")
      expect cash.map(path => admin().get(path).body) == before
      expect ads.stated(at, "collected") <= max(stated_before, collected(ads.invoice)[at])
    }

    for at, is_held in holds(ads.invoice) {
      ads.take_step(:close(at), "last")
      if is_held { continue }
      for name in ["collected", "fee", "share"] {
        expect ads.stated(at, name)
          == column("/entries?line_id={at + 1}&limit=500", "{name}_cents").sum()
      }
    }
  })
}

type History = plain | with_corrections | with_cutoffs

test "undisputed lines end alike whether a payment or a dispute is recorded first" (seed: u64) {
  set_time_limit(5m)
  history = each(History.all)
  with_server(() => {
    var rng = random.new(seed)
    billed = draw_bill(edit rng)
    earlier = match history {
      :plain => List.filled_by(rng.below(9), _ => draw_step(edit rng, 4))
      :with_corrections => List.filled_by(14, _ => draw_step_or_correction(edit rng, 4))
      :with_cutoffs => List.filled_by(18, _ => draw_step_or_cutoff(edit rng, 4))
    }

    payment = Step.pay(rng.between(1, 2000))
    objection = Step.dispute([rng.below(4), rng.below(4)])

    ends = [earlier + [payment, objection], earlier + [objection, payment]].map(steps => {
      var ads = Ads("Buyer {column("/buyers", "id").size}", billed)
      for i, step in steps { ads.take_step(step, "step {i}") }
      (is_held, cash) = (holds(ads.invoice), collected(ads.invoice))
      [0, 1, 2, 3].filter(at => not is_held[at]).map(at => (at, cash[at]))
    })

    expect ends[0] == ends[1]
  })
}
