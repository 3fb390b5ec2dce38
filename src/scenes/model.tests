// Compares the server with a plain model, which moves one cent at a time and remembers whose
// payment each came from. It's written from SPEC.md and NOTES.md, and calls none of the program.
import keys
import server/scenarios
import ./exchange { add_buyer, add_invoice, add_publisher, admin, column, with_server }

with scenarios, Keys, keys.KeyChecks = exchange.test_keys()

// The server's ids are these positions plus one.
type OneOfTwo = Int where 0 <= it <= 1
type LineAt = Int where 0 <= it <= 4
type Amount = Int where 1 <= it <= 90

type Action =
  | pay(invoice: OneOfTwo, cents: Amount)
  | apply_oldest_unapplied(invoice: OneOfTwo)
  | dispute(LineAt)
  | resolve_oldest
  | credit(LineAt, Amount)
  | close(publisher: OneOfTwo)

type Actions = List<Action> where it.size <= 16

const fee_bps = [3333, 1250]

data ModelLine {
  invoice: Int,
  publisher: Int,
  due: Int,
  cents: List<Int> = [],  // The payment that each collected cent came from.
  stated: Int = 0,
}

fn ModelLine.share_of(self, cents: Int) -> Int { cents - cents * fee_bps[@publisher] / 10_000 }

data ModelPayment { invoice: Int, unapplied: Int }
data ModelDispute { line: Int, is_open: Bool }

data Model {
  lines: List<ModelLine> = [
    ModelLine { invoice: 0, publisher: 0, due: 70 },
    ModelLine { invoice: 0, publisher: 1, due: 33 },
    ModelLine { invoice: 0, publisher: 0, due: 7 },
    ModelLine { invoice: 1, publisher: 0, due: 50 },
    ModelLine { invoice: 1, publisher: 1, due: 50 },
  ],
  payments: List<ModelPayment> = [],
  disputes: List<ModelDispute> = [],
  paid: [Int; 2] = [0, 0],
}

fn Model.is_held(self, line: Int) -> Bool {
  @disputes.any(each => each.is_open and each.line == line)
}

// Returns whether any line took a cent.
fn Model.offer(edit self, payment: Int, invoice: Int, cents: Int) -> Bool {
  for given in 0..cents {
    var best: Int? = none
    for i, line in @lines {
      if line.invoice != invoice or @is_held(i) or line.cents.size == line.due { continue }
      if best is some(at)
          and (@lines[at].cents.size + 1) * line.due <= (line.cents.size + 1) * @lines[at].due {
        continue
      }

      best = i
    }

    at = best else return given > 0
    @lines[at].cents.push(payment)
    @payments[payment].unapplied -= 1
  }

  true
}

fn Model.credit(edit self, at: Int, cents: Int) {
  @lines[at].due -= cents
  freed = @lines[at].cents.split_off(min(@lines[at].due, @lines[at].cents.size))
  for payment in freed { @payments[payment].unapplied += 1 }
  for payment in freed.sorted() { _ = @offer(payment, @lines[at].invoice, 1) }
}

// Returns the payout, or none if there's nothing to state.
fn Model.close(edit self, publisher: Int) -> Int? {
  var is_new = false, released = 0
  for i in 0..@lines.size {
    is_held = @is_held(i)
    edit line = @lines[i]
    if line.publisher != publisher { continue }
    if line.cents.size < line.stated or (line.cents.size > line.stated and not is_held) {
      line.stated = line.cents.size
      is_new = true
    }

    released += line.share_of(line.stated)
  }

  if not is_new { return none }
  payout = max(released - @paid[publisher], 0)
  @paid[publisher] += payout
  payout
}

// Takes the action in both the server and the model.
fn Model.act(edit self, action: Action, reference: Str) {
  match action {
    :pay(invoice, cents) => {
      expect exchange.send_payment(1, invoice + 1, reference, cents).status() == 201
      @payments.push(ModelPayment { invoice, unapplied: cents })
      _ = @offer(@payments.size - 1, invoice, cents)
    }
    :apply_oldest_unapplied(invoice) => {
      payment = @payments.find_where(each => each.unapplied > 0) else return
      status = exchange.apply_cash(payment + 1, invoice + 1, reference).status()
      expect status
        == if @offer(payment, invoice, @payments[payment].unapplied) { 201 } else { 409 }
    }
    :dispute(line) => {
      expect exchange.dispute(@lines[line].invoice + 1, reference, line_ids: [line + 1]).status()
        == 201
      @disputes.push(ModelDispute { line, is_open: true })
    }
    :resolve_oldest => {
      at = @disputes.find_where(each => each.is_open) else return
      expect exchange.resolve(at + 1).status() == 200
      @disputes[at].is_open = false
      invoice = @lines[@disputes[at].line].invoice
      for i in 0..@payments.size {
        if @payments[i].invoice == invoice { _ = @offer(i, invoice, @payments[i].unapplied) }
      }
    }
    :credit(line, cents) => {
      status = exchange.credit(@lines[line].invoice + 1, reference, [(line + 1, cents)]).status()
      expect status == if cents <= @lines[line].due { 201 } else { 409 }
      if status == 201 { @credit(line, cents) }
    }
    :close(publisher) => {
      reply = exchange.close(publisher + 1)
      payout = @close(publisher)
      expect reply.status() == if payout is none { 409 } else { 201 }
      if payout is some(cents) { expect reply.int_at("payout_cents") == cents }
    }
  }
}

fn Model.balance(self, publisher: Int) -> List<Int> {
  var earned = 0, collected = 0, held = 0
  for i, line in @lines {
    if line.publisher != publisher { continue }
    earned += line.share_of(line.due)
    collected += line.share_of(line.cents.size)
    if @is_held(i) {
      held += max(line.share_of(line.cents.size) - line.share_of(line.stated), 0)
    }
  }

  paid = @paid[publisher]
  [earned, earned - collected, held, collected - held - paid, paid]
}

fn compare(actions: [Action]) {
  with_server(() => {
    var model = Model {}
    buyer = add_buyer("Acme")
    for i, rate in fee_bps { _ = add_publisher("Publisher {i}", rate) }
    for invoice in 0..2 {
      lines = model.lines.filter(line => line.invoice == invoice)
      _ = add_invoice(
        buyer,
        "INV-{invoice}",
        lines.map(line => (line.publisher + 1, "ads", line.due)),
      )
    }

    for i, action in actions {
      model.act(action, "step {i}")
      expect exchange.collected(1) + exchange.collected(2)
        == model.lines.map(line => Int(line.cents.size))
      expect column("/payments", "unapplied_cents") == model.payments.map(each => each.unapplied)
    }

    for publisher in 0..2 {
      expect exchange.balance(publisher + 1) == model.balance(publisher)
    }

    cash = admin().get("/reports/cash")
    expect cash.int_at("received_cents")
      == cash.int_at("share_cents") + cash.int_at("fee_cents") + cash.int_at("unapplied_cents")
  })
}

test "the server agrees with the model" (actions: Actions) {
  set_time_limit(5m)
  compare(actions)
}

test "the server agrees with the model through a hold, a clawback and its recovery" {
  compare([
    :pay(0, 31),
    :dispute(1),
    :pay(0, 90),
    :close(0),
    :close(1),
    :credit(0, 45),
    :dispute(0),
    :close(0),
    :resolve_oldest,
    :close(1),
    :pay(1, 11),
    :apply_oldest_unapplied(1),
    :close(0),
    :credit(3, 49),
    :resolve_oldest,
    :apply_oldest_unapplied(1),
    :pay(1, 90),
    :close(0),
    :close(1),
  ])
}
