// Opening or resolving a dispute moves cash from an invoice's held lines to its unpaid ones.
import keys
import random
import server/scenarios
import ./exchange {
  SmallExchange, add_buyer, add_invoice, add_publisher, admin, close, collected, column, created,
  credit, dispute, pay, refusal, resolve, send_payment, with_server,
}

with scenarios, Keys, keys.KeyChecks = exchange.test_keys()

// One invoice, with spring for a publisher whose fee is 20%, and summer for one whose fee is 10%.
fn spring_and_summer() -> SmallExchange {
  buyer = add_buyer("Acme")
  news = add_publisher("Daily News", fee_bps: 2000)
  blog = add_publisher("Food Blog", fee_bps: 1000)
  invoice = add_invoice(buyer, "INV-1", [(news, "spring", 60_000), (blog, "summer", 40_000)])
  SmallExchange { buyer, news, blog, invoice }
}

test "a short payment that's recorded before its dispute pays the undisputed line in full" {
  with_server(() => {
    ads = spring_and_summer()
    _ = created(pay(ads, "wire 1", 60_000))
    expect collected(ads.invoice) == [36_000, 24_000]

    _ = created(dispute(ads.invoice, "D-1", campaigns: ["summer"]))
    expect close(ads.news).int_at("payout_cents") == 48_000
    expect collected(ads.invoice) == [60_000, 0]
  })
}

// ## What must hold, whatever came before
// These judge the server by its own replies, and know nothing of how cash is shared.

fn lines_of(invoice: Int, field: Str) -> List<Int> { column("/invoices/{invoice}/lines", field) }

fn holds(invoice: Int) -> List<Bool> {
  page = admin().get("/invoices/{invoice}/lines")
  List.filled_by(page.int_at("items.size"), i => page.json_at("items.{i}.is_held") == "true")
}

// Each line has a publisher of its own with no fee, so a balance shows that line's released cash.
data Ads { buyer: Int, invoice: Int, publishers: List<Int>, open_disputes: List<Int> = [] }

fn Ads.new(name: Str, billed: [Int]) -> Ads {
  buyer = add_buyer(name)
  publishers = List.filled_by(billed.size, i => add_publisher("{name} {i}", fee_bps: 0))
  lines = List.filled_by(billed.size, i => (publishers[i], "spring", billed[i]))
  Ads { buyer, invoice: add_invoice(buyer, name, lines), publishers }
}

// A line or a dispute is given by its position.
type Step = pay(Int) | dispute(List<Int>) | resolve(Int) | credit(Int, Int) | close(Int)

fn Ads.take_step(edit self, step: Step, reference: Str) {
  line_ids = lines_of(@invoice, "id")
  match step {
    :pay(cents) => _ = created(send_payment(@buyer, @invoice, reference, cents))
    :dispute(lines) => {
      named = lines.map(at => line_ids[at])
      @open_disputes.push(created(dispute(@invoice, reference, line_ids: named)))
    }
    :resolve(pick) => {
      if @open_disputes.is_empty() { return }
      expect resolve(@open_disputes.remove(pick % @open_disputes.size)).status() == 200
    }
    :credit(at, cents) => {
      reply = credit(@invoice, reference, [(line_ids[at], cents)])
      expect reply.status() == 201 or refusal(reply) == "409 credit_too_large"
    }
    :close(at) => {
      reply = close(@publishers[at])
      expect reply.status() == 201 or refusal(reply) == "409 nothing_to_state"
    }
  }
}

fn Ads.balances(self, name: Str) -> List<Int> {
  @publishers.map(id => admin().get("/publishers/{id}/balance").int_at("{name}_cents"))
}

fn draw_step(edit rng: random.Rng, lines: Int) -> Step {
  match rng.below(9) {
    0 | 1 => :dispute([rng.below(lines), rng.below(lines)])
    2 | 3 => :resolve(rng.below(4))
    4 => :credit(rng.below(lines), rng.between(1, 300))
    5 => :close(rng.below(lines))
    else => :pay(rng.between(1, 600))
  }
}

fn draw_bill(edit rng: random.Rng) -> List<Int> { List.filled_by(4, _ => rng.between(0, 1000)) }

test "no unreleased cash waits on a held line while an undisputed one is unpaid" (seed: u64) {
  set_time_limit(5m)
  with_server(() => {
    var rng = random.new(seed)
    var ads = Ads("Acme", draw_bill(edit rng))
    for i in 0..12 {
      step = draw_step(edit rng, 4)
      (before, paid) = (admin().get("/reports/cash"), ads.balances("paid"))
      owed_back = ads.balances("payable").map(cents => min(cents, 0))
      ads.take_step(step, "step {i}")

      (is_held, unpaid) = (holds(ads.invoice), lines_of(ads.invoice, "unpaid_cents"))
      is_short = [0, 1, 2, 3].any(at => not is_held[at] and unpaid[at] > 0)
      if is_short { expect ads.balances("held") == [0, 0, 0, 0] }
      if step is not (:dispute(_) | :resolve(_)) { continue }

      // No cent is made, lost or left unapplied, and no publisher has to give any back.
      after = admin().get("/reports/cash")
      applied = before.int_at("unapplied_cents") - after.int_at("unapplied_cents")
      expect if step is :dispute(_) { applied == 0 } else { applied >= 0 }
      expect collected(ads.invoice).sum() == before.int_at("share_cents") + applied
      expect ads.balances("paid") == paid
      expect ads.balances("payable").map(cents => min(cents, 0)) == owed_back
    }
  })
}

test "undisputed lines end alike whether a payment or a dispute is recorded first" (seed: u64) {
  set_time_limit(5m)
  with_server(() => {
    var rng = random.new(seed)
    billed = draw_bill(edit rng)
    earlier = List.filled_by(rng.below(9), _ => draw_step(edit rng, 4))
    payment = Step.pay(rng.between(1, 2000))
    objection = Step.dispute([rng.below(4), rng.below(4)])

    ends = [earlier + [payment, objection], earlier + [objection, payment]].map(steps => {
      var ads = Ads("Buyer {column("/buyers", "id").size}", billed)
      for i, step in steps { ads.take_step(step, "step {i}") }
      (is_held, cash) = (holds(ads.invoice), collected(ads.invoice))
      [0, 1, 2, 3].filter(at => not is_held[at]).map(at => (at, cash[at]))
    })

    expect ends[0] == ends[1]
  })
}
