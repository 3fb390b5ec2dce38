// Compares the server with a plain model, which moves one cent at a time and remembers whose
// payment each came from. It's written from SPEC.md and NOTES.md, and calls none of the program.
import keys
import server/scenarios { Reply }
import ./exchange { add_buyer, add_invoice, add_publisher, admin, column, created, with_server }

with scenarios, Keys, keys.KeyChecks = exchange.test_keys()

// ## The model

// The server's ids are the model's positions plus one.
type OneOfTwo = Int where 0 <= it <= 1
type Campaign = spring | summer

data ModelLine {
  invoice: Int,
  publisher: Int,
  campaign: Campaign,
  fee_bps: Int,
  due: Int,
  cents: List<Int> = [],  // The payment that each collected cent came from.
  stated: Int = 0,
}

fn ModelLine.share_of(self, cents: Int) -> Int { cents - cents * @fee_bps / 10_000 }

data ModelPayment { buyer: Int, invoice: Int?, unapplied: Int }
data ModelDispute { invoice: Int, lines: List<Int>, is_open: Bool = true }

data Model {
  fee_bps: [Int; 2] = [3333, 1250],
  buyers: List<Int> = [],  // Whose each invoice is.
  lines: List<ModelLine> = [],
  payments: List<ModelPayment> = [],
  disputes: List<ModelDispute> = [],
  paid: [Int; 2] = [0, 0],
}

fn positions<T>(items: [T], is_wanted: fn(T) -> Bool) -> List<Int> {
  List.filled_by(items.size, i => Int(i)).filter(i => is_wanted(items[i]))
}

fn Model.lines_of(self, invoice: Int, campaigns: [Campaign] = [:spring, :summer]) -> List<Int> {
  positions(@lines, line => line.invoice == invoice and campaigns.has(line.campaign))
}

fn Model.is_held(self, line: Int) -> Bool {
  @disputes.any(each => each.is_open and each.lines.has(line))
}

// Returns how many cents the lines took.
fn Model.offer(edit self, payment: Int, invoice: Int, cents: Int) -> Int {
  for given in 0..cents {
    var best: Int? = none
    for i, line in @lines {
      if line.invoice != invoice or @is_held(i) or line.cents.size == line.due { continue }
      if best is some(at)
          and (@lines[at].cents.size + 1) * line.due <= (line.cents.size + 1) * @lines[at].due {
        continue
      }

      best = i
    }

    at = best else return given
    @lines[at].cents.push(payment)
    @payments[payment].unapplied -= 1
  }

  cents
}

// Each of `parts` is a line and the cents to credit it.
fn Model.credit(edit self, invoice: Int, parts: [(Int, Int)]) {
  var freed = List<Int>()
  for (at, cents) in parts {
    edit line = @lines[at]
    line.due -= cents
    freed.append(line.cents.split_off(min(line.due, line.cents.size)))
  }

  for payment in freed { @payments[payment].unapplied += 1 }
  for payment in freed.sorted() { _ = @offer(payment, invoice, 1) }
}

// Gives each cent to the line that's furthest short of its exact proportion.
fn Model.spread(self, lines: [Int], cents: Int) -> List<(Int, Int)> {
  left = lines.sum(at => @lines[at].due)
  var parts = lines.map(at => (at, 0))
  for _ in 0..cents {
    shortfalls = parts.map(((at, given)) => cents * @lines[at].due - given * left)
    parts[positions(shortfalls, each => some(each) == shortfalls.max())[0]].1 += 1
  }

  parts.filter(((_, given)) => given > 0)
}

// Returns the payout, or none if there's nothing to state.
fn Model.close(edit self, publisher: Int) -> Int? {
  var is_new = false, released = 0
  for i in 0..@lines.size {
    is_held = @is_held(i)
    edit line = @lines[i]
    if line.publisher != publisher { continue }
    if line.cents.size < line.stated or (line.cents.size > line.stated and not is_held) {
      line.stated = line.cents.size
      is_new = true
    }

    released += line.share_of(line.stated)
  }

  if not is_new { return none }
  payout = max(released - @paid[publisher], 0)
  @paid[publisher] += payout
  payout
}

// ## Actions

// Chooses one of the things that exist by then, and starts again after the last.
type Pick = Int where 0 <= it <= 11
type Amount = Int where 1 <= it <= 90
type Rate = Int where 0 <= it <= 10_000
type Billed = Int where 0 <= it <= 90
type Bill = List<(OneOfTwo, Campaign, Billed)> where 1 <= it.size <= 4
type Parts = List<(Pick, Amount)> where 1 <= it.size <= 3

type Action =
  | invoice(buyer: OneOfTwo, lines: Bill, is_large: Bool)
  | set_fee(publisher: OneOfTwo, rate: Rate)
  | pay(invoice: Pick, cents: Amount)
  | pay_on_account(buyer: OneOfTwo, cents: Amount)
  | apply(unapplied_payment: Pick, invoice: Pick, cents: Amount?)
  | dispute(invoice: Pick, campaigns: List<Campaign>, lines: List<Pick>)
  | resolve(open_dispute: Pick)
  | credit(invoice: Pick, parts: Parts)
  | credit_campaign(invoice: Pick, campaign: Campaign, cents: Amount)
  | close(publisher: OneOfTwo)

// What a large invoice adds to each line. Four of those are nearly the most that it can be for.
const large = 249_999_999_000

fn picked(choices: [Int], pick: Pick) -> Int { choices[pick % choices.size] }

// Takes the action in both the server and the model, and expects the same answer.
fn Model.act(edit self, action: Action, reference: Str) {
  match action {
    :invoice(buyer, bill, is_large) => {
      lines = bill.map(((publisher, campaign, cents)) => ModelLine {
        invoice: @buyers.size,
        publisher,
        campaign,
        fee_bps: @fee_bps[publisher],
        due: if is_large { large + cents } else { cents },
      })

      deliveries = lines.map(line => (line.publisher + 1, line.campaign.name, line.due))
      expect add_invoice(buyer + 1, reference, deliveries) == @buyers.size + 1
      @buyers.push(buyer)
      @lines.extend(lines)
    }
    :set_fee(publisher, rate) => {
      expect exchange.set_fee(publisher + 1, rate).status() == 200
      @fee_bps[publisher] = rate
    }
    :pay(pick, cents) => {
      invoice = pick % @buyers.size
      buyer = @buyers[invoice]
      @try_payment(ModelPayment { buyer, invoice, unapplied: cents }, reference)
    }
    :pay_on_account(buyer, cents) => {
      @try_payment(ModelPayment { buyer, invoice: none, unapplied: cents }, reference)
    }
    :apply(pick, invoice, cents) => {
      waiting = positions(@payments, each => each.unapplied > 0)
      if waiting.is_empty() { return }
      @try_application(picked(waiting, pick), invoice % @buyers.size, cents, reference)
    }
    :dispute(invoice, campaigns, lines) => {
      @try_dispute(invoice % @buyers.size, campaigns, lines, reference)
    }
    :resolve(pick) => {
      open = positions(@disputes, each => each.is_open)
      if not open.is_empty() { @try_resolving(picked(open, pick)) }
    }
    :credit(invoice, parts) => @try_credit(invoice % @buyers.size, parts, reference)
    :credit_campaign(invoice, campaign, cents) => {
      @try_campaign_credit(invoice % @buyers.size, campaign, cents, reference)
    }
    :close(publisher) => {
      reply = exchange.close(publisher + 1)
      payout = @close(publisher) else return expect_refusal(reply, "409 nothing_to_state")
      expect reply.int_at("payout_cents") == payout
    }
  }
}

fn expect_refusal(reply: Reply, refusal: Str) { expect exchange.refusal(reply) == refusal }

fn Model.try_payment(edit self, payment: ModelPayment, reference: Str) {
  ModelPayment { buyer, invoice, unapplied } = payment
  reply = exchange.send_payment(buyer + 1, invoice.map(at => at + 1), reference, unapplied)
  @payments.push(payment)
  expect created(reply) == @payments.size
  if invoice is some(at) { _ = @offer(@payments.size - 1, at, unapplied) }
}

fn Model.try_application(edit self, payment: Int, invoice: Int, cents: Amount?, key: Str) {
  reply = exchange.apply_cash(payment + 1, invoice + 1, key, cents)
  if @buyers[invoice] != @payments[payment].buyer {
    return expect_refusal(reply, "422 unknown_invoice")
  }

  offered: Int = cents else @payments[payment].unapplied
  if offered > @payments[payment].unapplied { return expect_refusal(reply, "409 not_enough_cash") }
  taken = @offer(payment, invoice, offered)
  if taken == 0 { return expect_refusal(reply, "409 nothing_to_collect") }
  expect reply.int_at("applied_cents") == taken
  expect reply.int_at("unapplied_cents") == @payments[payment].unapplied
}

fn Model.try_dispute(
  edit self,
  invoice: Int,
  campaigns: [Campaign],
  picks: [Pick],
  reference: Str,
) {
  named = picks.map(pick => picked(@lines_of(invoice), pick))
  names = campaigns.map(campaign => "{campaign.name}")
  reply = exchange.dispute(invoice + 1, reference, names, named.map(at => at + 1))
  if campaigns.any(campaign => @lines_of(invoice, [campaign]).is_empty()) {
    return expect_refusal(reply, "422 unknown_campaign")
  }

  lines = named + @lines_of(invoice, campaigns)
  expect reply.status() == if lines.is_empty() { 400 } else { 201 }
  if not lines.is_empty() { @disputes.push(ModelDispute { invoice, lines }) }
}

fn Model.try_resolving(edit self, dispute: Int) {
  expect exchange.resolve(dispute + 1).status() == 200
  @disputes[dispute].is_open = false
  invoice = @disputes[dispute].invoice
  for i in positions(@payments, payment => payment.invoice == invoice) {
    _ = @offer(i, invoice, @payments[i].unapplied)
  }
}

fn Model.try_credit(edit self, invoice: Int, picks: Parts, reference: Str) {
  parts = picks.map(((pick, cents)) => (picked(@lines_of(invoice), pick), Int(cents)))
  reply = exchange.credit(invoice + 1, reference, parts.map(((at, cents)) => (at + 1, cents)))
  if Set.of(parts.map(part => part.0)).size < parts.size {
    expect reply.status() == 400
  } else if parts.any(((at, cents)) => cents > @lines[at].due) {
    expect_refusal(reply, "409 credit_too_large")
  } else {
    expect reply.int_at("cents") == parts.sum(part => part.1)
    @credit(invoice, parts)
  }
}

fn Model.try_campaign_credit(
  edit self,
  invoice: Int,
  campaign: Campaign,
  cents: Int,
  reference: Str,
) {
  reply = exchange.credit_campaign(invoice + 1, reference, campaign.name, cents)
  lines = @lines_of(invoice, [campaign])
  if lines.is_empty() { return expect_refusal(reply, "422 unknown_campaign") }
  if cents > lines.sum(at => @lines[at].due) {
    return expect_refusal(reply, "409 credit_too_large")
  }

  parts = @spread(lines, cents)
  expect column("/credits/{created(reply)}/lines", "cents") == parts.map(part => part.1)
  @credit(invoice, parts)
}

// ## Comparing

fn Model.balance(self, publisher: Int) -> List<Int> {
  var earned = 0, collected = 0, held = 0
  for i, line in @lines {
    if line.publisher != publisher { continue }
    earned += line.share_of(line.due)
    collected += line.share_of(line.cents.size)
    if @is_held(i) {
      held += max(line.share_of(line.cents.size) - line.share_of(line.stated), 0)
    }
  }

  paid = @paid[publisher]
  [earned, earned - collected, held, collected - held - paid, paid]
}

fn Model.compare_cash(self) {
  for invoice in 0..@buyers.size {
    expect exchange.collected(invoice + 1)
      == @lines_of(invoice).map(at => Int(@lines[at].cents.size))
  }

  expect column("/payments", "unapplied_cents") == @payments.map(each => each.unapplied)
}

// Every run starts with two invoices of one buyer, and one of the other.
const opening: List<Action> = [
  :invoice(0, [(0, :spring, 70), (1, :spring, 33), (0, :summer, 7)], false),
  :invoice(0, [(0, :spring, 50), (1, :spring, 50)], false),
  :invoice(1, [(1, :summer, 20), (0, :spring, 11), (1, :spring, 45)], false),
]

fn compare(actions: [Action]) {
  with_server(() => {
    var model = Model {}
    for name in ["Acme", "Bolt"] { _ = add_buyer(name) }
    for i, rate in model.fee_bps { _ = add_publisher("Publisher {i}", rate) }
    for i, action in opening { model.act(action, "opening {i}") }
    for i, action in actions {
      model.act(action, "step {i}")
      model.compare_cash()
    }

    for publisher in 0..2 {
      expect exchange.balance(publisher + 1) == model.balance(publisher)
    }

    cash = admin().get("/reports/cash")
    expect cash.int_at("received_cents")
      == cash.int_at("share_cents") + cash.int_at("fee_cents") + cash.int_at("unapplied_cents")
  })
}

type Actions = List<Action> where it.size <= 24

test "the server agrees with the model" (actions: Actions) {
  set_time_limit(5m)
  compare(actions)
}

test "the server agrees with the model through a hold, a clawback and its recovery" {
  compare([
    :pay(0, 31),
    :dispute(0, [], [1]),
    :pay(0, 90),
    :close(0),
    :close(1),
    :credit(0, [(0, 45)]),
    :dispute(0, [], [0]),
    :close(0),
    :resolve(0),
    :close(1),
    :pay(1, 11),
    :apply(0, 1, none),
    :close(0),
    :credit(1, [(0, 49)]),
    :resolve(0),
    :apply(0, 1, none),
    :pay(1, 90),
    :close(0),
    :close(1),
  ])
}

test "the server agrees with the model through a new fee, cash on account and wide credits" {
  compare([
    :pay_on_account(1, 60),
    :apply(0, 0, 5),
    :apply(0, 2, 61),
    :apply(0, 2, 25),
    :set_fee(1, 5000),
    :invoice(1, [(0, :spring, 0), (1, :spring, 1), (1, :summer, 2)], true),
    :pay(3, 2),
    :apply(0, 3, 9),
    :dispute(2, [:summer], [1]),
    :pay(2, 40),
    :close(1),
    :credit_campaign(2, :spring, 31),
    :resolve(0),
    :credit(2, [(2, 9), (0, 13)]),
    :credit_campaign(3, :spring, 1),
    :close(0),
    :close(1),
  ])
}
