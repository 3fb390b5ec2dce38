// Who is calling, and which rows they may reach. A statement can only take a table from one of
// these functions, and each of them asks for a caller who has been let in.

import error
import json { Json }
import keys
import sql { Row }
import server/auth
import server/db { Tx }
import server/http { SignedIn, Staff }
import server/row
import server/row_ids { Id }
import server/tables
import server/verbs

// ## Callers

// In order of rank, since the library knows a role by its number.
pub type Role = publisher | finance | admin
pub Role is Json
pub Role is Row

// Who sent a request, and for an account, with which token.
pub type Identity = admin | account(id: Int, token_hash: List<u8>)
pub type Router = http.Router<Identity>

// Finance staff, or the admin.
pub type Finance = Staff<Identity>

pub type Admin = verbs.HasRole<Identity, 2>
expect Int(Role.admin) == 2

// Staff whose request has the books to itself until it commits, across all copies of the server.
// Only a Bookkeeper can write a table that has money in it, so what one has read stays true.
//
// Serializable transactions would do that too, but a long one, such as a large publisher's
// statement, can lose to shorter ones on every try.
pub check Bookkeeper { pub readonly staff: Finance }

// Waits until no other change has the books. That can take minutes, so it then checks the caller's
// token again. It doesn't lock the account, since revoking a token mustn't have to wait.
pub fn take_books(take staff: Finance, edit tx: Tx) -> Bookkeeper {
  _ = row.required(tx.one<Int>("select id from {Books.rows()} for update"))
  if staff.id is :account(id, token_hash)
      and tx.one<Int>(
        "select id from {Accounts.rows()} where id = {id} and token_hash = {token_hash}"
      ) is none {
    fail error.new(401, "That token no longer works.")
  }

  Bookkeeper { staff }
}

// Someone who may read the records of the publisher in the path: its own people, and staff.
pub check Reader { publisher_id: Id<Publishers> }

data InPublisher { publisher_id: Id<Publishers> }

// Another publisher gets 404, as if this one didn't exist.
pub Reader is verbs.Caller<Identity> {
  checks = ["staff_or_own_publisher"]

  fn admit(take by: SignedIn<Identity>, given: InPublisher, edit tx: Tx) -> Reader {
    is_allowed = if by.role >= Int(Role.finance) {
      has_publisher(edit tx, given.publisher_id)
    } else {
      :account(account_id, _) = by.id else panic("the admin counts as staff")
      tx.one<Int>("""
        select id from {Accounts.rows()}
        where id = {account_id} and publisher_id = {given.publisher_id}
        """)
        is not none
    }

    if not is_allowed { fail error.not_found() }
    Reader { publisher_id: given.publisher_id }
  }
}

data TokenOwner is Row { id: Int, role: Role }

// The admin's token is a setting. Every other is stored, as its hash.
pub fn sign_in(request: http.SignInRequest, admin_token: keys.Key) -> auth.SignIn<Identity> {
  proof = auth.verify_key("ADMIN_TOKEN", request.bearer(), admin_token) catch e {
    return auth.key_unavailable(e)
  }

  if proof is not none {
    return auth.by_proof_lookup_with_id(proof, _ => :found(Identity.admin, Int(Role.admin)), id_of)
  }

  auth.by_hash_with_id(request.bearer(), find_account, id_of)
}

fn find_account(take hash: [u8; 32]) -> auth.LookupResult<Identity> {
  owner = Accounts.whole().find_by_token<TokenOwner>("token_hash", hash) else return :unknown
  :found(:account(owner.id, copy hash[..]), Int(owner.role))
}

// The log and idempotency keys go by this, so it outlasts a token.
fn id_of(identity: Identity) -> Text {
  if identity is :account(id, _) { "{id}" } else { "ADMIN_TOKEN" }
}

// ## Tables

pub type Table<T> = sql.Writable<T, sql.Everyone>

type Books {}
Books is tables.Shared { name = "books" }

pub type Publishers {}
Publishers is tables.Shared { name = "publisher" }

pub Publishers is row_ids.Table {
  Key = Int
  fn column() -> row_ids.Column { Publishers.whole().ids_in("id") }
}

pub type Accounts {}
Accounts is tables.Shared { name = "account" }

pub Accounts is row_ids.Table {
  Key = Int
  fn column() -> row_ids.Column { Accounts.whole().ids_in("id") }
}

pub type Buyers {}
Buyers is tables.Shared { name = "buyer" }

pub Buyers is row_ids.Table {
  Key = Int
  fn column() -> row_ids.Column { Buyers.whole().ids_in("id") }
}

pub type Invoices {}

Invoices is tables.Shared {
  name = "invoice"
  fixed = ["buyer_id"]
}

pub Invoices is row_ids.Table {
  Key = Int
  fn column() -> row_ids.Column { Invoices.whole().ids_in("id") }
}

pub type InvoiceLines {}

InvoiceLines is tables.Shared {
  name = "line"
  fixed = ["invoice_id", "publisher_id", "fee_bps", "billed_cents"]
}

pub InvoiceLines is row_ids.Table {
  Key = Int
  fn column() -> row_ids.Column { InvoiceLines.whole().ids_in("id") }
}

pub type Payments {}

Payments is tables.Shared {
  name = "payment"
  fixed = ["buyer_id", "cents"]
}

pub Payments is row_ids.Table {
  Key = Int
  fn column() -> row_ids.Column { Payments.whole().ids_in("id") }
}

pub type Entries {}
Entries is tables.Shared { name = "entry" }

pub type Disputes {}

Disputes is tables.Shared {
  name = "dispute"
  fixed = ["invoice_id"]
}

pub Disputes is row_ids.Table {
  Key = Int
  fn column() -> row_ids.Column { Disputes.whole().ids_in("id") }
}

pub type DisputeLines {}
DisputeLines is tables.Shared { name = "dispute_line" }

pub type Credits {}
Credits is tables.Shared { name = "credit" }

pub Credits is row_ids.Table {
  Key = Int
  fn column() -> row_ids.Column { Credits.whole().ids_in("id") }
}

pub type CreditLines {}
CreditLines is tables.Shared { name = "credit_line" }

pub type Corrections {}
Corrections is tables.Shared { name = "correction" }

pub Corrections is row_ids.Table {
  Key = Int
  fn column() -> row_ids.Column { Corrections.whole().ids_in("id") }
}

pub type Statements {}
Statements is tables.Shared { name = "statement" }

pub type StatementLines {}
StatementLines is tables.Shared { name = "statement_line" }

// ## What staff reach

pub fn accounts(_: Admin) -> Table<Accounts> { Accounts.rows() }
pub fn publishers(_: Finance) -> Table<Publishers> { Publishers.rows() }
pub fn buyers(_: Finance) -> Table<Buyers> { Buyers.rows() }
pub fn invoices(_: Finance) -> sql.Rows<Invoices> { Invoices.rows().read_only() }
pub fn lines(_: Finance) -> sql.Rows<InvoiceLines> { InvoiceLines.rows().read_only() }
pub fn payments(_: Finance) -> sql.Rows<Payments> { Payments.rows().read_only() }
pub fn entries(_: Finance) -> sql.Rows<Entries> { Entries.rows().read_only() }
pub fn disputes(_: Finance) -> sql.Rows<Disputes> { Disputes.rows().read_only() }
pub fn dispute_lines(_: Finance) -> sql.Rows<DisputeLines> { DisputeLines.rows().read_only() }
pub fn credits(_: Finance) -> sql.Rows<Credits> { Credits.rows().read_only() }
pub fn credit_lines(_: Finance) -> sql.Rows<CreditLines> { CreditLines.rows().read_only() }
pub fn corrections(_: Finance) -> sql.Rows<Corrections> { Corrections.rows().read_only() }
pub fn statements(_: Finance) -> sql.Rows<Statements> { Statements.rows().read_only() }

pub fn has_publisher(edit tx: Tx, id: Id<Publishers>) -> Bool {
  tx.one<Int>("select id from {Publishers.rows()} where id = {id}") is not none
}

// ## What a bookkeeper may write

pub fn Bookkeeper.invoices(self) -> Table<Invoices> { Invoices.rows() }
pub fn Bookkeeper.lines(self) -> Table<InvoiceLines> { InvoiceLines.rows() }
pub fn Bookkeeper.payments(self) -> Table<Payments> { Payments.rows() }
pub fn Bookkeeper.entries(self) -> Table<Entries> { Entries.rows() }
pub fn Bookkeeper.disputes(self) -> Table<Disputes> { Disputes.rows() }
pub fn Bookkeeper.dispute_lines(self) -> Table<DisputeLines> { DisputeLines.rows() }
pub fn Bookkeeper.credits(self) -> Table<Credits> { Credits.rows() }
pub fn Bookkeeper.credit_lines(self) -> Table<CreditLines> { CreditLines.rows() }
pub fn Bookkeeper.corrections(self) -> Table<Corrections> { Corrections.rows() }
pub fn Bookkeeper.statements(self) -> Table<Statements> { Statements.rows() }
pub fn Bookkeeper.statement_lines(self) -> Table<StatementLines> { StatementLines.rows() }

// ## What a publisher reaches

pub fn Reader.publisher(self) -> sql.Rows<Publishers> {
  Publishers.rows().where("id = {@publisher_id}").read_only()
}

pub fn Reader.lines(self) -> sql.Rows<InvoiceLines> {
  InvoiceLines.rows().where("publisher_id = {@publisher_id}").read_only()
}

// An invoice's row has no amounts, so it tells nothing of other publishers' lines.
pub fn Reader.invoices(self) -> sql.Rows<Invoices> {
  Invoices.rows().where("id in (select line.invoice_id from {@lines()})").read_only()
}

pub fn Reader.buyers(self) -> sql.Rows<Buyers> {
  Buyers.rows().where("id in (select invoice.buyer_id from {@invoices()})").read_only()
}

pub fn Reader.statements(self) -> sql.Rows<Statements> {
  Statements.rows().where("publisher_id = {@publisher_id}").read_only()
}

pub fn Reader.statement_lines(self) -> sql.Rows<StatementLines> {
  StatementLines.rows().where("publisher_id = {@publisher_id}").read_only()
}
