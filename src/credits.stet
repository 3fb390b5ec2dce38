// Credits to a buyer, as for invalid traffic. One may come long after its lines were paid.
import error
import json { Json }
import sql { Row }
import server/db { Page, Tx }
import server/http { Created }
import server/row
import server/row_ids { Id }
import server/verbs { Verbs }
import ./access { Bookkeeper, Credits, Finance, Invoices }
import ./fields { Name, Paging, Reason, max_lines }
import ./invoices
import ./ledger
import ./money { Cents, PositiveCents }
import ./turns

pub fn add_routes(edit router: access.Router) {
  turns.change(edit router, "POST /invoices/:invoice_id/credits", add_credit)
  router.read("GET /credits", list_credits)
  router.query("GET /credits/:id/lines", list_lines)
}

data Credit is Json, Row {
  id: Id<Credits>,
  invoice_id: Int,
  reference: Text,
  reason: Text,
  cents: Int,
  issued_at: Moment,
}

data CreditLine is Json, Row { line_id: Int, cents: PositiveCents }
type NamedLines = List<CreditLine> where 1 <= it.size <= max_lines

// It has either `lines`, or a `campaign` and the `cents` to spread over that campaign's lines.
data NewCredit is Json {
  reference: Name,
  reason: Reason,
  lines: NamedLines?,
  campaign: Name?,
  cents: PositiveCents?,
}

data StoredLine is Row { credit_id: Id<Credits>, line: CreditLine }

fn add_credit(
  keeper: Bookkeeper,
  edit tx: Tx,
  invoice_id: Id<Invoices>,
  new: NewCredit,
) -> Created<Credit> {
  _ = error.found(invoices.buyer_of(keeper.staff, edit tx, invoice_id))

  // A repeat is told that it's one, even if the first left nothing more to credit.
  if tx.one<Int>("""
    select id from {keeper.credits()}
    where invoice_id = {invoice_id} and reference = {new.reference}
    """)
      is not none {
    fail error.conflict("That credit is already recorded.", code: "reference_taken")
  }

  creditable = tx.all<Creditable>("""
    select id, campaign, billed_cents - credited_cents as due_cents from {keeper.lines()}
    where invoice_id = {invoice_id} order by id
    """)
  parts = match (new.lines, new.campaign, new.cents) {
    (some(named), none, none) => check_named(creditable, named)
    (none, some(campaign), some(cents)) => spread(creditable, campaign, cents)
    else => fail error.bad_request("A credit has either lines, or a campaign and cents.")
  }

  total = parts.sum(part => Int(part.cents))
  credit = row.required(tx.execute_one<Credit>("""
    insert into {keeper.credits()} (invoice_id, reference, reason, cents)
    values ({invoice_id}, {new.reference}, {new.reason}, {total}) returning *
    """))

  stored = parts.map(line => StoredLine { credit_id: credit.id, line })
  _ = tx.insert_all(keeper.credit_lines(), stored)
  ledger.credit(
    keeper,
    edit tx,
    invoice_id,
    credit.id,
    Map.of(parts, part => (part.line_id, part.cents)),
  )
  Created(credit)
}

data Creditable is Row { id: Int, campaign: Text, due_cents: Cents }

fn too_large() -> error.Error {
  error.conflict("That's more than is left to credit.", code: "credit_too_large")
}

fn check_named(creditable: [Creditable], named: [CreditLine]) -> List<CreditLine> {
  claim if succeeds { result == named }

  // A credit that names each line once, for no more than is left on it, is accepted.
  claim if fails {
    (any i in 0..named.size {
      any j in 0..i { named[j].line_id == named[i].line_id }
    })
      or (any part in named { creditable.all(line => line.id != part.line_id) })
      or (any part in named {
        any line in creditable { line.id == part.line_id and part.cents > line.due_cents }
      })
  }

  claim if succeeds {
    every i in 0..named.size {
      every j in 0..i { named[j].line_id != named[i].line_id }
    }
  }

  claim if succeeds {
    every part in named {
      any line in creditable { line.id == part.line_id and part.cents <= line.due_cents }
    }
  }

  if Set.of(named.map(part => part.line_id)).size != named.size {
    fail error.bad_request("A credit can only name a line once.")
  }

  due = Map.of(creditable, line => (line.id, line.due_cents))
  for part in named {
    most = due.get(part.line_id) else fail invoices.unknown_line()
    if part.cents > most { fail too_large() }
  }

  copy named
}

type Amount = Decimal(2)

spec fn left_to_credit(creditable: [Creditable], campaign: Str) -> Int {
  creditable.sum(line => if line.campaign == campaign { line.due_cents } else { 0 })
}

// Whether `part` is for this line, and less than a cent from its exact proportion of `cents`.
spec fn is_fair(part: CreditLine, line: Creditable, cents: Int, left: Int) -> Bool {
  part.line_id == line.id
    and (part.cents - 1) * left < cents * line.due_cents < (part.cents + 1) * left
}

spec fn credited_to(parts: [CreditLine], id: Int) -> Int {
  parts.sum(part => if part.line_id == id { part.cents } else { 0 })
}

spec fn due_on(lines: [Creditable], id: Int) -> Int {
  lines.sum(line => if line.id == id { line.due_cents } else { 0 })
}

// Shares `cents` among a campaign's lines, in proportion to what's left to credit on each.
fn spread(creditable: [Creditable], campaign: Str, cents: PositiveCents) -> List<CreditLine> {
  spec left = left_to_credit(creditable, campaign)
  claim succeeds == (cents <= left)
  claim if succeeds { result.sum(part => part.cents) == cents }
  claim if succeeds {
    every id: Int { credited_to(result, id) <= due_on(creditable, id) }
  }

  claim if succeeds {
    every part in result {
      any line in creditable {
        line.campaign == campaign and is_fair(part, line, cents, left)
      }
    }
  }

  // No line of the campaign is passed over, unless its exact proportion is under a cent.
  claim if succeeds {
    every line in creditable {
      if line.campaign == campaign and cents * line.due_cents >= left {
        any part in result { is_fair(part, line, cents, left) }
      }
    }
  }

  // Nor does one get two parts.
  claim if succeeds {
    every id: Int {
      result.count(part => part.line_id == id) <= creditable.count(line => line.id == id)
    }
  }

  named = creditable.filter(line => line.campaign == campaign)
  if named.is_empty() { fail invoices.unknown_campaign() }

  weights = named.map(line => Int(line.due_cents))
  if cents > weights.sum() { fail too_large() }
  shares = Amount.units(cents).split_by_weights(weights) else panic("some weight is positive")
  prove weights.sum() == left
  prove every i in 0..named.size { 0 <= shares[i].units <= named[i].due_cents }

  var parts = List<CreditLine>()
  for i, share in shares {
    invariant parts.sum(part => part.cents) == shares[..i].sum(each => each.units)
    invariant every id: Int { credited_to(parts, id) <= due_on(named[..i], id) }
    invariant every id: Int {
      parts.count(part => part.line_id == id) <= named[..i].count(line => line.id == id)
    }

    invariant every line in named[..i] {
      if cents * line.due_cents >= left {
        any part in parts { is_fair(part, line, cents, left) }
      }
    }

    if share.units > 0 {
      parts.push(CreditLine { line_id: named[i].id, cents: share.units })
    }
  }

  parts
}

data CreditFilter is http.Query { invoice_id: Int? = none }

fn list_credits(staff: Finance, filter: CreditFilter, paging: Paging) -> Page<Credit> {
  var rows = access.credits(staff)
  if filter.invoice_id is some(id) { rows = rows.where("invoice_id = {id}") }
  db.page<Credit>(rows, "id", paging.page())
}

fn list_lines(staff: Finance, edit tx: Tx, id: Id<Credits>, paging: Paging) -> Page<CreditLine> {
  _ = error.found(tx.find<Credit>(access.credits(staff), id))
  tx.page<CreditLine>(
    access.credit_lines(staff).where("credit_id = {id}"),
    "line_id",
    paging.page(),
  )
}
