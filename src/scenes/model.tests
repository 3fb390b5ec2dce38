// Compares the server with a plain model, which moves one cent at a time and remembers whose
// payment each came from. It's written from SPEC.md and NOTES.md, and calls none of the program.
import json
import keys
import random
import server/scenarios { Reply }
import ./exchange { add_buyer, add_invoice, add_publisher, admin, column, created, with_server }

with scenarios, Keys, keys.KeyChecks = exchange.test_keys()

// ## The model

// The server's ids are the model's positions plus one.
type OneOfTwo = Int where 0 <= it <= 1
type Campaign = spring | summer

// The model's time is the number of actions that have finished. A cut-off at 3 follows the third.
data Cent { payment: Int, came_at: Int, is_released: Bool = false }
data FormerCent { cent: Cent, left_at: Int }

data ModelLine {
  invoice: Int,
  publisher: Int,
  campaign: Campaign,
  fee_bps: Int,
  due: Int,
  cents: List<Cent> = [],         // Oldest first.
  shares: Map<Int, Int> = Map(),  // What each payment has added to its share, or taken from it.
  stated: Int = 0,
  former_cents: List<FormerCent> = [],
}

fn ModelLine.share_of(self, cents: Int) -> Int { cents - cents * @fee_bps / 10_000 }

fn ModelLine.add(edit self, payment: Int, now: Int) {
  @shares.get_or_insert(payment, 0) += @share_of(@cents.size + 1) - @share_of(@cents.size)
  @cents.push(Cent { payment, came_at: now })
}

// Returns whose cent it was.
fn ModelLine.remove(edit self, at: Int, now: Int) -> Int {
  cent = @cents.remove(at)
  payment = cent.payment
  @former_cents.push(FormerCent { cent, left_at: now })
  @shares.get_or_insert(payment, 0) -= @share_of(@cents.size + 1) - @share_of(@cents.size)
  payment
}

// How many of the line's cents a statement through `cutoff` counts.
fn ModelLine.counted(self, cutoff: Int) -> Int {
  still_here = @cents.count(cent => cent.came_at < cutoff)
  recalled = @former_cents.count(each => {
    each.cent.is_released and each.cent.came_at < cutoff and each.left_at >= cutoff
  })

  if still_here + recalled <= @stated { still_here + recalled } else { max(still_here, @stated) }
}

data ModelPayment {
  buyer: Int,
  invoice: Int?,
  cents: Int,
  unapplied: Int,
  refunded: Int = 0,
  reversed: Int = 0,
  is_reversed: Bool = false,
}

// One cent of a payment, which came to a line or, if `cents` is -1, left it.
data Move { line: Int, payment: Int, cents: Int }
data ModelDispute { invoice: Int, lines: List<Int>, is_open: Bool = true, moves: List<Move> = [] }
data ModelCorrection { payment: Int, cents: Int, moves: List<Move> }

// Each of `lines` is a line's id, and its cash, fee and share.
data ModelStatement { publisher: Int, lines: List<List<Int>>, payout: Int, carried_forward: Int }

data Model {
  fee_bps: [Int; 2] = [3333, 1250],
  buyers: List<Int> = [],  // Whose each invoice is.
  lines: List<ModelLine> = [],
  payments: List<ModelPayment> = [],
  disputes: List<ModelDispute> = [],
  corrections: List<ModelCorrection> = [],
  statements: List<ModelStatement> = [],
  moments: List<Text> = [],  // The server's time after each action.
  earliest_cutoffs: [Int; 2] = [0, 0],
}

fn Model.now(self) -> Int { @moments.size }

fn Model.paid(self, publisher: Int) -> Int {
  @statements.filter(each => each.publisher == publisher).sum(each => each.payout)
}

fn positions<T>(items: [T], is_wanted: fn(T) -> Bool) -> List<Int> {
  List.filled_by(items.size, i => Int(i)).filter(i => is_wanted(items[i]))
}

fn Model.lines_of(self, invoice: Int, campaigns: [Campaign] = [:spring, :summer]) -> List<Int> {
  positions(@lines, line => line.invoice == invoice and campaigns.has(line.campaign))
}

fn Model.is_held(self, line: Int) -> Bool {
  @disputes.any(each => each.is_open and each.lines.has(line))
}

// Returns the cents that the lines took.
fn Model.offer(edit self, payment: Int, invoice: Int, cents: Int) -> List<Move> {
  var moves = List<Move>()
  for _ in 0..cents {
    var best: Int? = none
    for i, line in @lines {
      if line.invoice != invoice or @is_held(i) or line.cents.size == line.due { continue }
      if best is some(at)
          and (@lines[at].cents.size + 1) * line.due <= (line.cents.size + 1) * @lines[at].due {
        continue
      }

      best = i
    }

    line = best else break
    now = @now()
    @lines[line].add(payment, now)
    @payments[payment].unapplied -= 1
    moves.push(Move { line, payment, cents: 1 })
  }

  moves
}

fn Model.offer_waiting_cash(edit self, invoice: Int) -> List<Move> {
  var moves = List<Move>()
  for i in positions(@payments, payment => payment.invoice == invoice) {
    moves.append(@offer(i, invoice, @payments[i].unapplied))
  }

  moves
}

// Makes one of a line's cents unapplied.
fn Model.free(edit self, line: Int, at: Int) -> Move {
  now = @now()
  payment = @lines[line].remove(at, now)
  @payments[payment].unapplied += 1
  Move { line, payment, cents: -1 }
}

// Returns the most paid of the held lines that have unreleased cash, and in a tie the later.
fn Model.next_to_give(self, invoice: Int) -> Int? {
  var best: Int? = none
  for i, line in @lines {
    if line.invoice != invoice or not @is_held(i) or line.cents.all(cent => cent.is_released) {
      continue
    }

    if best is some(at) and @lines[at].cents.size * line.due > line.cents.size * @lines[at].due {
      continue
    }

    best = i
  }

  best
}

fn Model.undisputed_unpaid(self, invoice: Int) -> Int {
  @lines_of(invoice)
    .filter(at => not @is_held(at))
    .sum(at => @lines[at].due - @lines[at].cents.size)
}

fn Model.move_held_cash(edit self, invoice: Int) -> List<Move> {
  var moves = List<Move>()
  for _ in 0..@undisputed_unpaid(invoice) {
    line = @next_to_give(invoice) else break
    newest = @lines[line].cents.find_last_where(cent => not cent.is_released)
      else panic("it was chosen for having one")
    moves.push(@free(line, newest))
  }

  for payment in moves.map(move => move.payment).sorted() {
    taken = @offer(payment, invoice, 1)
    expect taken.size == 1
    moves.extend(taken)
  }

  moves
}

// Each of `parts` is a line and the cents to credit it.
fn Model.credit(edit self, invoice: Int, parts: [(Int, Int)]) {
  var freed = List<Int>()
  for (at, cents) in parts {
    @lines[at].due -= cents
    while @lines[at].cents.size > @lines[at].due {
      freed.push(@free(at, @lines[at].cents.size - 1).payment)
    }
  }

  for payment in freed.sorted() { _ = @offer(payment, invoice, 1) }
}

// Makes all of a payment's cents on these lines unapplied.
fn Model.withdraw(edit self, payment: Int, lines: [Int]) -> List<Move> {
  var moves = List<Move>()
  for line in lines {
    while @lines[line].cents.find_where(cent => cent.payment == payment) is some(at) {
      moves.push(@free(line, at))
    }
  }

  moves
}

// Refills each invoice that a correction has `taken` cash from, and records the correction.
fn Model.finish_correction(edit self, payment: Int, cents: Int, taken: [Move]) {
  var moves = copy taken
  for invoice in Set.of(taken.map(move => @lines[move.line].invoice)) {
    moves.append(@offer_waiting_cash(invoice))
    moves.append(@move_held_cash(invoice))
  }

  @corrections.push(ModelCorrection { payment, cents, moves })
}

// Gives each cent to the line that's furthest short of its exact proportion.
fn Model.spread(self, lines: [Int], cents: Int) -> List<(Int, Int)> {
  left = lines.sum(at => @lines[at].due)
  var parts = lines.map(at => (at, 0))
  for _ in 0..cents {
    shortfalls = parts.map(((at, given)) => cents * @lines[at].due - given * left)
    parts[positions(shortfalls, each => some(each) == shortfalls.max())[0]].1 += 1
  }

  parts.filter(((_, given)) => given > 0)
}

// Returns the payout, or none if there's nothing to state.
fn Model.close(edit self, publisher: Int, cutoff: Int) -> Int? {
  var lines = List<List<Int>>(), released = 0
  for i in 0..@lines.size {
    is_held = @is_held(i)
    edit line = @lines[i]
    if line.publisher != publisher { continue }
    counted = line.counted(cutoff)
    if counted < line.stated or (counted > line.stated and not is_held) {
      cash = counted - line.stated
      share = line.share_of(counted) - line.share_of(line.stated)
      lines.push([i + 1, cash, cash - share, share])
      line.stated = counted
    }

    released += line.share_of(line.stated)
  }

  if lines.is_empty() { return none }
  for at in positions(@lines, line => line.publisher == publisher).filter(at => not @is_held(at)) {
    for edit cent in @lines[at].cents {
      if cent.came_at < cutoff { cent.is_released = true }
    }
  }

  @earliest_cutoffs[publisher] = cutoff
  owed = released - @paid(publisher)
  payout = max(owed, 0)
  @statements.push(ModelStatement { publisher, lines, payout, carried_forward: owed - payout })
  payout
}

// ## Actions

// Chooses one of the things that exist by then, and starts again after the last.
type Pick = Int where 0 <= it <= 11
type Amount = Int where 1 <= it <= 90
type Rate = Int where 0 <= it <= 10_000
type Billed = Int where 0 <= it <= 90
type Bill = List<(OneOfTwo, Campaign, Billed)> where 1 <= it.size <= 4
type Parts = List<(Pick, Amount)> where 1 <= it.size <= 3

type Action =
  | invoice(buyer: OneOfTwo, lines: Bill, is_large: Bool)
  | set_fee(publisher: OneOfTwo, rate: Rate)
  | pay(invoice: Pick, cents: Amount)
  | pay_on_account(buyer: OneOfTwo, cents: Amount)
  | apply(unapplied_payment: Pick, invoice: Pick, cents: Amount?)
  | dispute(invoice: Pick, campaigns: List<Campaign>, lines: List<Pick>)
  | resolve(open_dispute: Pick)
  | credit(invoice: Pick, parts: Parts)
  | credit_campaign(invoice: Pick, campaign: Campaign, cents: Amount)
  | close(publisher: OneOfTwo)
  | close_through(publisher: OneOfTwo, actions_ago: Pick)
  | withdraw(payment: Pick, invoice: Pick)
  | reverse_payment(payment: Pick)
  | refund(payment: Pick, cents: Amount?)

// What a large invoice adds to each line. Four of those are nearly the most that it can be for.
const large = 249_999_999_000

fn picked(choices: [Int], pick: Pick) -> Int { choices[pick % choices.size] }

// Takes the action in both the server and the model, and expects the same answer.
fn Model.act(edit self, action: Action, reference: Str) {
  match action {
    :invoice(buyer, bill, is_large) => {
      lines = bill.map(((publisher, campaign, cents)) => ModelLine {
        invoice: @buyers.size,
        publisher,
        campaign,
        fee_bps: @fee_bps[publisher],
        due: if is_large { large + cents } else { cents },
      })

      deliveries = lines.map(line => (line.publisher + 1, line.campaign.name, line.due))
      expect add_invoice(buyer + 1, reference, deliveries) == @buyers.size + 1
      @buyers.push(buyer)
      @lines.extend(lines)
    }
    :set_fee(publisher, rate) => {
      expect exchange.set_fee(publisher + 1, rate).status() == 200
      @fee_bps[publisher] = rate
    }
    :pay(pick, cents) => {
      invoice = pick % @buyers.size
      buyer = @buyers[invoice]
      @try_payment(ModelPayment { buyer, invoice, cents, unapplied: cents }, reference)
    }
    :pay_on_account(buyer, cents) => {
      @try_payment(ModelPayment { buyer, invoice: none, cents, unapplied: cents }, reference)
    }
    :apply(pick, invoice, cents) => {
      waiting = positions(@payments, each => each.unapplied > 0)
      if waiting.is_empty() { return }
      @try_application(picked(waiting, pick), invoice % @buyers.size, cents, reference)
    }
    :dispute(invoice, campaigns, lines) => {
      @try_dispute(invoice % @buyers.size, campaigns, lines, reference)
    }
    :resolve(pick) => {
      open = positions(@disputes, each => each.is_open)
      if not open.is_empty() { @try_resolving(picked(open, pick)) }
    }
    :credit(invoice, parts) => @try_credit(invoice % @buyers.size, parts, reference)
    :credit_campaign(invoice, campaign, cents) => {
      @try_campaign_credit(invoice % @buyers.size, campaign, cents, reference)
    }
    :close(publisher) => {
      @expect_statement(exchange.close(publisher + 1), publisher, @now() + 1)
    }
    :close_through(publisher, actions_ago) => {
      cutoff = max(@now() - actions_ago, 1)
      reply = exchange.close_through(publisher + 1, @moments[cutoff - 1])
      if cutoff < @earliest_cutoffs[publisher] {
        return expect_refusal(reply, "409 cutoff_too_early")
      }

      @expect_statement(reply, publisher, cutoff)
    }
    :withdraw(pick, invoice) => if not @payments.is_empty() {
      @try_withdrawal(pick % @payments.size, invoice % @buyers.size, reference)
    }
    :reverse_payment(pick) => if not @payments.is_empty() {
      @try_reversal(pick % @payments.size, reference)
    }
    :refund(pick, cents) => if not @payments.is_empty() {
      @try_refund(pick % @payments.size, cents, reference)
    }
  }
}

fn expect_refusal(reply: Reply, refusal: Str) { expect exchange.refusal(reply) == refusal }

fn Model.expect_statement(edit self, reply: Reply, publisher: Int, cutoff: Int) {
  payout = @close(publisher, cutoff) else return expect_refusal(reply, "409 nothing_to_state")
  expect reply.int_at("payout_cents") == payout
}

fn Model.try_payment(edit self, payment: ModelPayment, reference: Str) {
  ModelPayment { buyer, invoice, cents, .. } = payment
  reply = exchange.send_payment(buyer + 1, invoice.map(at => at + 1), reference, cents)
  @payments.push(payment)
  expect created(reply) == @payments.size
  if invoice is some(at) { _ = @offer(@payments.size - 1, at, cents) }
}

fn Model.try_application(edit self, payment: Int, invoice: Int, cents: Amount?, key: Str) {
  reply = exchange.apply_cash(payment + 1, invoice + 1, key, cents)
  if @buyers[invoice] != @payments[payment].buyer {
    return expect_refusal(reply, "422 unknown_invoice")
  }

  offered: Int = cents else @payments[payment].unapplied
  if offered > @payments[payment].unapplied { return expect_refusal(reply, "409 not_enough_cash") }
  taken = @offer(payment, invoice, offered).size
  if taken == 0 { return expect_refusal(reply, "409 nothing_to_collect") }
  expect reply.int_at("applied_cents") == taken
  expect reply.int_at("unapplied_cents") == @payments[payment].unapplied
}

fn Model.try_dispute(
  edit self,
  invoice: Int,
  campaigns: [Campaign],
  picks: [Pick],
  reference: Str,
) {
  named = picks.map(pick => picked(@lines_of(invoice), pick))
  names = campaigns.map(campaign => "{campaign.name}")
  reply = exchange.dispute(invoice + 1, reference, names, named.map(at => at + 1))
  if campaigns.any(campaign => @lines_of(invoice, [campaign]).is_empty()) {
    return expect_refusal(reply, "422 unknown_campaign")
  }

  lines = named + @lines_of(invoice, campaigns)
  expect reply.status() == if lines.is_empty() { 400 } else { 201 }
  if lines.is_empty() { return }
  @disputes.push(ModelDispute { invoice, lines })
  moves = @move_held_cash(invoice)
  @disputes[@disputes.size - 1].moves = moves
}

fn Model.try_resolving(edit self, dispute: Int) {
  expect exchange.resolve(dispute + 1).status() == 200
  @disputes[dispute].is_open = false
  invoice = @disputes[dispute].invoice
  _ = @offer_waiting_cash(invoice)
  moves = @move_held_cash(invoice)
  @disputes[dispute].moves.append(moves)
}

fn Model.try_credit(edit self, invoice: Int, picks: Parts, reference: Str) {
  parts = picks.map(((pick, cents)) => (picked(@lines_of(invoice), pick), Int(cents)))
  reply = exchange.credit(invoice + 1, reference, parts.map(((at, cents)) => (at + 1, cents)))
  if Set.of(parts.map(part => part.0)).size < parts.size {
    expect reply.status() == 400
  } else if parts.any(((at, cents)) => cents > @lines[at].due) {
    expect_refusal(reply, "409 credit_too_large")
  } else {
    expect reply.int_at("cents") == parts.sum(part => part.1)
    @credit(invoice, parts)
  }
}

fn Model.try_campaign_credit(
  edit self,
  invoice: Int,
  campaign: Campaign,
  cents: Int,
  reference: Str,
) {
  reply = exchange.credit_campaign(invoice + 1, reference, campaign.name, cents)
  lines = @lines_of(invoice, [campaign])
  if lines.is_empty() { return expect_refusal(reply, "422 unknown_campaign") }
  if cents > lines.sum(at => @lines[at].due) {
    return expect_refusal(reply, "409 credit_too_large")
  }

  parts = @spread(lines, cents)
  expect column("/credits/{created(reply)}/lines", "cents") == parts.map(part => part.1)
  @credit(invoice, parts)
}

fn Model.try_withdrawal(edit self, payment: Int, invoice: Int, reference: Str) {
  reply = exchange.withdraw(payment + 1, invoice + 1, reference)
  if @buyers[invoice] != @payments[payment].buyer {
    return expect_refusal(reply, "422 unknown_invoice")
  }

  if @payments[payment].is_reversed { return expect_refusal(reply, "409 already_reversed") }
  taken = @withdraw(payment, @lines_of(invoice))
  if taken.is_empty() { return expect_refusal(reply, "409 nothing_to_withdraw") }
  expect reply.int_at("cents") == taken.size
  if @payments[payment].invoice == invoice { @payments[payment].invoice = none }
  @finish_correction(payment, taken.size, taken)
}

fn Model.try_reversal(edit self, payment: Int, reference: Str) {
  reply = exchange.reverse_payment(payment + 1, reference)
  if @payments[payment].is_reversed { return expect_refusal(reply, "409 already_reversed") }
  taken = @withdraw(payment, positions(@lines, _ => true))
  cents = replace(edit @payments[payment].unapplied, 0)
  expect reply.int_at("cents") == cents
  @payments[payment].reversed = cents
  @payments[payment].is_reversed = true
  @finish_correction(payment, cents, taken)
}

fn Model.try_refund(edit self, payment: Int, wanted: Amount?, reference: Str) {
  reply = exchange.refund(payment + 1, reference, wanted)
  edit refunded = @payments[payment]
  if refunded.is_reversed { return expect_refusal(reply, "409 already_reversed") }
  cents: Int = wanted else refunded.unapplied
  if not (1 <= cents <= refunded.unapplied) { return expect_refusal(reply, "409 not_enough_cash") }
  expect reply.int_at("cents") == cents
  refunded.unapplied -= cents
  refunded.refunded += cents
  @finish_correction(payment, cents, [])
}

// ## Comparing

// Returns some fields of each item of a list, with a Bool as 0 or 1. Its pages are short, so that
// one which loses or repeats an item is noticed too.
fn rows(path: Str, fields: [Str], filter: Str = "") -> List<List<Int>> {
  var found = List<List<Int>>(), after = ""
  loop {
    page = json.parse(admin().get("{path}?{filter}limit=5&after={after}").body)
    for item in page.at("items").items() {
      found.push(fields.map(name => item.at(name).as_int() else Int(item.at(name).bool())))
    }

    after = page.at("next").opt_text() else return found
  }
}

fn ModelLine.uncollected(self) -> Int { @share_of(@due) - @share_of(@cents.size) }

fn Model.balance(self, publisher: Int) -> List<Int> {
  var earned = 0, collected = 0, held = 0
  for i, line in @lines {
    if line.publisher != publisher { continue }
    earned += line.share_of(line.due)
    collected += line.share_of(line.cents.size)
    if @is_held(i) {
      held += max(line.share_of(line.cents.size) - line.share_of(line.stated), 0)
    }
  }

  paid = @paid(publisher)
  [earned, earned - collected, held, collected - held - paid, paid]
}

fn Model.compare_cash(self) {
  for invoice in 0..@buyers.size {
    expect exchange.collected(invoice + 1)
      == @lines_of(invoice).map(at => Int(@lines[at].cents.size))

    // No unreleased cash waits on a held line beside an unpaid one.
    expect @undisputed_unpaid(invoice) == 0 or @next_to_give(invoice) is none
  }

  expect column("/payments", "unapplied_cents") == @payments.map(each => each.unapplied)
}

// Each payment has on each line just the cents that the model has, with their fee and share.
fn Model.compare_entries(self) {
  entries = rows("/entries", ["line_id", "payment_id", "collected_cents", "share_cents"])
  for at, line in @lines {
    for payment in 0..@payments.size {
      own = entries.filter(entry => entry[0] == at + 1 and entry[1] == payment + 1)
      expect own.sum(entry => entry[2]) == line.cents.count(cent => cent.payment == payment)
      expect own.sum(entry => entry[3]) == (line.shares.get(payment) else 0)
    }
  }
}

// The entries of a dispute or a correction have just the cents that it moved, on both sides.
fn compare_moves(cause: Str, id: Int, moves: [Move]) {
  listed = rows("/entries", [cause, "line_id", "payment_id", "collected_cents"], "{cause}={id}&")
  by_the_cent = listed.flat_map(entry => {
    List.filled(entry[3].abs(), (entry[0], entry[1], entry[2], entry[3].sign()))
  })

  expect by_the_cent.sorted()
    == moves.map(move => (id, move.line + 1, move.payment + 1, move.cents)).sorted()
}

fn Model.compare_corrections(self) {
  expect rows("/corrections", ["payment_id", "cents"])
    == @corrections.map(each => copy [each.payment + 1, each.cents][..])
  expect rows("/payments", ["refunded_cents", "reversed_cents", "is_reversed"])
    == @payments.map(each => copy [each.refunded, each.reversed, Int(each.is_reversed)][..])
  for i, correction in @corrections { compare_moves("correction_id", i + 1, correction.moves) }

  debts = [0, 1].map(publisher => copy [-@balance(publisher)[3], publisher + 1][..])
  expect rows("/reports/owed-back", ["owed_cents", "publisher_id"])
    == debts.filter(debt => debt[0] > 0).sorted().reversed()
}

fn Model.compare_publisher(self, publisher: Int) {
  expect exchange.balance(publisher + 1) == @balance(publisher)

  path = "/publishers/{publisher + 1}"
  waiting = positions(@lines, line => line.publisher == publisher and line.uncollected() > 0)
  expect rows("{path}/uncollected", ["line_id", "earned_cents", "uncollected_cents", "is_held"])
    == waiting.map(at => {
      line = @lines[at]
      row: List<Int> = [at + 1, line.share_of(line.due), line.uncollected(), Int(@is_held(at))]
      row
    })

  // These are read long after they were closed, so they also show that none has changed.
  statements = @statements.filter(each => each.publisher == publisher)
  split = ["collected_cents", "fee_cents", "share_cents"]
  totals = rows(
    "{path}/statements",
    ["number"] + split + ["brought_forward_cents", "payout_cents", "carried_forward_cents"],
  )
  expect totals.size == statements.size
  for i, each in statements {
    expect rows("{path}/statements/{i + 1}/lines", ["line_id"] + split) == each.lines
    sums = [1, 2, 3].map(field => each.lines.sum(line => line[field]))
    brought_forward = if i == 0 { 0 } else { statements[i - 1].carried_forward }
    expect totals[i] == [i + 1] + sums + [brought_forward, each.payout, each.carried_forward]
  }
}

fn Model.compare_unpaid_invoices(self) {
  var unpaid = List<List<Int>>()
  for invoice, buyer in @buyers {
    lines = @lines.filter(line => line.invoice == invoice)
    cents = lines.sum(line => line.due - line.cents.size)
    if cents == 0 { continue }
    held_up = lines.sum(line => line.uncollected())
    disputed = @lines_of(invoice).filter(at => @is_held(at)).sum(at => @lines[at].uncollected())
    waiting = Set.of(lines.filter(line => line.uncollected() > 0).map(line => line.publisher))
    unpaid.push([held_up, invoice + 1, buyer + 1, cents, disputed, waiting.size])
  }

  fields = [
    "held_up_cents", "invoice_id", "buyer_id", "unpaid_cents", "disputed_cents",
    "publishers_waiting",
  ]
  expect rows("/reports/unpaid-invoices", fields) == unpaid.sorted().reversed()
}

fn Model.compare_reports(self) {
  @compare_entries()
  for i, dispute in @disputes { compare_moves("dispute_id", i + 1, dispute.moves) }
  @compare_corrections()
  for publisher in 0..2 { @compare_publisher(publisher) }
  @compare_unpaid_invoices()

  cash = admin().get("/reports/cash")
  expect cash.int_at("received_cents")
    == cash.int_at("share_cents") + cash.int_at("fee_cents") + cash.int_at("unapplied_cents")
  expect cash.int_at("received_cents")
    == @payments.sum(each => each.cents - each.refunded - each.reversed)
  expect cash.int_at("refunded_cents") == @payments.sum(each => each.refunded)
  expect cash.int_at("reversed_cents") == @payments.sum(each => each.reversed)
  expect cash.int_at("unapplied_cents") == @payments.sum(each => each.unapplied)
  expect cash.int_at("share_cents") == @lines.sum(line => line.share_of(line.cents.size))
  expect cash.int_at("paid_out_cents") == @statements.sum(each => each.payout)
}

// Every run starts with two invoices of one buyer, and one of the other.
const opening: List<Action> = [
  :invoice(0, [(0, :spring, 70), (1, :spring, 33), (0, :summer, 7)], false),
  :invoice(0, [(0, :spring, 50), (1, :spring, 50)], false),
  :invoice(1, [(1, :summer, 20), (0, :spring, 11), (1, :spring, 45)], false),
]

fn compare(actions: [Action]) {
  with_server(() => {
    var model = Model {}
    for name in ["Acme", "Bolt"] { _ = add_buyer(name) }
    for i, rate in model.fee_bps { _ = add_publisher("Publisher {i}", rate) }
    for i, action in opening {
      model.act(action, "opening {i}")
      model.moments.push(exchange.note_time())
    }

    for i, action in actions {
      model.act(action, "step {i}")
      model.moments.push(exchange.note_time())
      model.compare_cash()
      if i % 6 == 5 { model.compare_reports() }
    }

    model.compare_reports()
  })
}

type Actions = List<Action> where it.size <= 24

test "the server agrees with the model" (actions: Actions) {
  set_time_limit(5m)
  compare(actions)
}

// Generated lists are mostly short, and lean to small numbers. These runs are long and even, with
// enough cash to pay lines off.
fn draw_action(edit rng: random.Rng) -> Action {
  (pick, other) = (rng.below(12), rng.below(12))
  (cents, few_cents) = (rng.between(1, 90), rng.between(1, 20))
  party = rng.below(2)
  campaign = Campaign.all[rng.below(2)]
  match rng.below(16) {
    0 => :invoice(party, [(0, campaign, cents), (1, :spring, few_cents)], rng.chance(0.3))
    1 => :set_fee(party, rng.between(0, 10_000))
    2 => :pay_on_account(party, cents)
    3 => :apply(pick, other, none)
    4 => :apply(pick, other, few_cents)
    5 => :dispute(pick, [campaign], [])
    6 => :dispute(pick, [], [other, rng.below(12)])
    7 | 8 => :resolve(pick)
    9 => :credit(pick, [(other, few_cents), (rng.below(12), rng.between(1, 20))])
    10 => :credit_campaign(pick, campaign, few_cents)
    11 | 12 => :close(party)
    else => :pay(pick, cents)
  }
}

test "the server agrees with the model over a long run" (seed: u64) {
  set_time_limit(5m)
  var rng = random.new(seed), actions = List<Action>()
  for _ in 0..36 { actions.push(draw_action(edit rng)) }
  compare(actions)
}

// These keep to the first buyer, and mostly to one invoice, so that corrections meet statements and
// disputes on the same lines.
fn draw_near_corrections(edit rng: random.Rng) -> Action {
  (pick, other, cents) = (rng.below(12), rng.below(12), rng.between(1, 50))
  invoice = Int(rng.chance(0.15))
  match rng.below(20) {
    0 | 1 => :withdraw(pick, invoice)
    2 | 3 | 4 => :reverse_payment(pick)
    5 => :refund(pick, if rng.chance(0.5) { rng.between(1, 9) } else { none })
    6 => :apply(pick, invoice, none)
    7 | 8 => :dispute(invoice, [], [other])
    9 | 10 => :resolve(pick)
    11 => :credit(invoice, [(other, rng.between(1, 20))])
    12 | 13 | 14 => :close(rng.below(2))
    else => :pay(invoice, cents)
  }
}

test "the server agrees with the model over a long run with corrections" (seed: u64) {
  set_time_limit(5m)
  var rng = random.new(seed), actions = List<Action>()
  for _ in 0..48 { actions.push(draw_near_corrections(edit rng)) }
  compare(actions)
}

test "the server agrees with the model over a long run with cut-offs" (seed: u64) {
  set_time_limit(5m)
  var rng = random.new(seed), actions = List<Action>()
  for _ in 0..48 {
    action = draw_near_corrections(edit rng)
    if rng.chance(0.15) or (action is :close(_) and rng.chance(0.7)) {
      actions.push(:close_through(rng.below(2), rng.below(7)))
    } else {
      actions.push(action)
    }
  }

  compare(actions)
}

test "the server agrees with the model through a hold, a clawback and its recovery" {
  compare([
    :pay(0, 31),
    :dispute(0, [], [1]),
    :pay(0, 90),
    :close(0),
    :close(1),
    :credit(0, [(0, 45)]),
    :dispute(0, [], [0]),
    :close(0),
    :resolve(0),
    :close(1),
    :pay(1, 11),
    :apply(0, 1, none),
    :close(0),
    :credit(1, [(0, 49)]),
    :resolve(0),
    :apply(0, 1, none),
    :pay(1, 90),
    :close(0),
    :close(1),
  ])
}

test "the server agrees with the model through a new fee, cash on account and wide credits" {
  compare([
    :pay_on_account(1, 60),
    :apply(0, 0, 5),
    :apply(0, 2, 61),
    :apply(0, 2, 25),
    :set_fee(1, 5000),
    :invoice(1, [(0, :spring, 0), (1, :spring, 1), (1, :summer, 2)], true),
    :pay(3, 2),
    :apply(0, 3, 9),
    :dispute(2, [:summer], [1]),
    :pay(2, 40),
    :close(1),
    :credit_campaign(2, :spring, 31),
    :resolve(0),
    :credit(2, [(2, 9), (0, 13)]),
    :credit_campaign(3, :spring, 1),
    :close(0),
    :close(1),
  ])
}

test "the server agrees with the model as cash leaves lines, comes back and is credited" {
  compare([
    :pay(0, 30),
    :close(1),
    :pay(0, 25),
    :pay(0, 35),
    :dispute(0, [], [1, 2]),
    :dispute(0, [], [0]),
    :resolve(0),
    :close(1),
    :pay(0, 9),
    :resolve(0),
    :pay(0, 6),
    :credit(0, [(1, 20)]),
    :dispute(0, [:spring], []),
    :credit(0, [(0, 65), (2, 5)]),
    :close(0),
    :close(1),
  ])
}

test "the server agrees with the model as payments leave from among released cash" {
  compare([
    :pay(0, 20),
    :pay(0, 25),
    :pay(0, 15),
    :close(0),
    :close(1),
    :pay(0, 90),
    :apply(0, 1, 30),
    :dispute(0, [], [1]),
    :withdraw(1, 0),
    :apply(0, 0, 12),
    :refund(1, 5),
    :reverse_payment(3),
    :close(1),
    :resolve(0),
    :pay(0, 40),
    :reverse_payment(0),
    :dispute(0, [], [0]),
    :credit(0, [(1, 25)]),
    :reverse_payment(1),
    :close(0),
    :close(1),
  ])
}

test "the server agrees with the model as cash comes and goes on both sides of cut-offs" {
  compare([
    :pay(0, 20),
    :pay(0, 25),
    :close(0),
    :close(1),
    :reverse_payment(0),
    :pay(0, 30),
    :pay(1, 40),
    :reverse_payment(1),
    :pay(0, 35),
    :close_through(0, 2),
    :dispute(0, [], [1]),
    :withdraw(2, 0),
    :close_through(1, 5),
    :close_through(0, 7),
    :resolve(0),
    :apply(0, 0, none),
    :credit(0, [(0, 60)]),
    :close_through(0, 1),
    :dispute(0, [], [0]),
    :close_through(1, 3),
    :close(0),
    :close(1),
  ])
}
