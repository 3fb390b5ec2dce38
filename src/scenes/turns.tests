// Changes of money take turns, and one may wait minutes for its own.
import keys
import tasks
import time
import server/db { Db }
import server/scenarios { Reply, TestClient }
import server/test_db
import ./exchange {
  SmallExchange, admin, collected, created, pay, sign_in_to, small_exchange, with_server,
}

with scenarios, Keys, keys.KeyChecks = exchange.test_keys()

const busy_time = 3s

// Holds the books, as a long change on another copy of the server would.
fn keep_books_busy() {
  until = Clock.now() + busy_time
  with db.Pool = db.new_pool(), Db = test_db.of_scene() {
    db.transaction(tx => {
      while Clock.now() < until { _ = tx.one<Int>("select id from books for update") }
    })
  }
}

// Calls `send` once the books are busy, and `meanwhile` as it waits. Returns what `send` does.
fn while_busy<T: Owned>(send: concurrent fn() -> T, meanwhile: concurrent fn()) -> T {
  (_, sent, _) = tasks.all(
    keep_books_busy,
    () => {
      _ = tasks.sleep(200ms)
      send()
    },
    () => {
      _ = tasks.sleep(1s)
      meanwhile()
    },
  )
  sent
}

test "a publisher can read its balance while a day's payments wait for their turn" {
  with_server(() => {
    ads = small_exchange()
    ann = sign_in_to(ads.news, "ann").with_timeout(1s)
    statuses = while_busy(
      () => tasks.map_index(20, i => pay(ads, "wire {i}", 50).status()),
      () => {
        expect ann.get("/publishers/{ads.news}/balance").end is :status(200)
      },
    )

    expect statuses.all(status => status == 201)
    expect collected(ads.invoice) == [600, 300, 100]
  })
}

type Change =
  | invoice
  | payment
  | application
  | dispute
  | resolution
  | credit
  | statement
  | withdrawal
  | reversal
  | refund

// An exchange in which each kind of change would be accepted.
fn set_up() -> SmallExchange {
  ads = small_exchange()
  _ = created(exchange.send_payment(ads.buyer, none, "on account", 100))
  _ = created(pay(ads, "wire 1", 500))
  _ = created(exchange.dispute(ads.invoice, "D-1", line_ids: [2]))
  ads
}

fn Change.send(self, by: TestClient) -> Reply {
  (path, body): (Str, Str) = match self {
    :invoice => (
      "/invoices",
      `{"buyer_id":1,"number":"INV-2","due_on":"2027-03-31","lines":[{"publisher_id":1,"campaign":"fall","site":"a.example","impressions":1,"billed_cents":5}]}`,
    )
    :payment => (
      "/payments",
      `{"buyer_id":1,"invoice_id":1,"reference":"wire 2","received_on":"2027-03-01","cents":5}`,
    )
    :application => ("/payments/1/applications", `{"invoice_id":1}`)
    :dispute => ("/invoices/1/disputes", `{"reference":"D-2","reason":"Late","line_ids":[1]}`)
    :resolution => ("/disputes/1/resolve", "")
    :credit => (
      "/invoices/1/credits",
      `{"reference":"CN-1","reason":"Bots","campaign":"spring","cents":800}`,
    )
    :statement => ("/publishers/1/statements", "")
    :withdrawal => ("/payments/2/withdrawals", `{"reference":"W-1","reason":"Typo","invoice_id":1}`)
    :reversal => ("/payments/2/reversal", `{"reference":"V-1","reason":"Bounced"}`)
    :refund => ("/payments/1/refunds", `{"reference":"R-1","reason":"Too much"}`)
  }

  by.with_header("idempotency-key", "{Random.below(1 << 40)}").post(path, body)
}

test "changes that wait for their turn hold up nothing but each other" {
  change = each(Change.all)
  with_server(() => {
    ads = set_up()
    ann = sign_in_to(ads.news, "ann").with_timeout(500ms)
    staff = admin().with_timeout(500ms)
    statuses = while_busy(
      () => tasks.map_index(20, _ => change.send(admin()).status()),
      () => {
        for page in ["balance", "uncollected", "statements"] {
          expect ann.get("/publishers/{ads.news}/{page}").end is :status(200)
        }

        for path in ["/invoices/1", "/payments", "/reports/cash"] {
          expect staff.get(path).end is :status(200)
        }

        expect staff.post("/buyers", `{"name":"Bolt"}`).end is :status(201)
        expect staff.put("/publishers/1/fee", `{"fee_bps":5}`).end is :status(200)
        expect staff.delete("/accounts/1/token").end is :status(204)
      },
    )

    // Each got its turn in the end, and only the first had anything to do.
    expect statuses.count(status => status is 200 | 201) == 1
    expect statuses.count(status => status == 409) == 19
  })
}

test "a payment that's waiting isn't recorded once its sender's token is revoked" {
  with_server(() => {
    ads = small_exchange()
    fay = exchange.add_finance("fay")
    reply = while_busy(
      () => Change.payment.send(fay),
      () => { expect admin().delete("/accounts/1/token").status() == 204 },
    )

    expect reply.status() == 401
    expect collected(ads.invoice) == [0, 0, 0]
  })
}

fn books() -> List<Text> {
  paths = [
    "/invoices", "/payments", "/disputes", "/credits", "/corrections", "/entries",
    "/publishers/1/statements",
  ]
  paths.map(path => admin().get(path).body)
}

type Meanwhile = revoked | replaced | other_revoked

test "a change is made just if its token still works when its turn comes" {
  (change, meanwhile) = (each(Change.all), each(Meanwhile.all))
  with_server(() => {
    _ = set_up()
    (fay, _) = (exchange.add_finance("fay"), exchange.add_finance("gus"))
    before = books()
    reply = while_busy(
      () => change.send(fay),
      () => {
        done = match meanwhile {
          :revoked => admin().delete("/accounts/1/token")
          :replaced => admin().post("/accounts/1/token", "")
          :other_revoked => admin().delete("/accounts/2/token")
        }

        expect done.status() is 201 | 204
      },
    )

    if meanwhile is :other_revoked {
      expect reply.status() is 200 | 201 and books() != before
    } else {
      expect reply.status() == 401 and books() == before
    }
  })
}

fn time_at(reply: Reply, path: Str) -> Moment {
  time.parse(reply.text_at(path)) else panic("the server writes RFC 3339")
}

test "a statement that waited for its turn is dated when it closed" {
  with_server(() => {
    ads = set_up()
    free_at = Clock.now() + busy_time
    statement = while_busy(() => exchange.close(ads.news), () => {})
    expect time_at(statement, "closed_at") >= free_at
  })
}

test "a cut-off that passes while its statement waits for its turn is allowed" {
  with_server(() => {
    ads = set_up()
    cutoff = Clock.now() + 2s
    statement = while_busy(() => exchange.close_through(ads.news, "{cutoff}"), () => {})
    expect time_at(statement, "through") == cutoff
  })
}

// Returns every time that's in the books, in milliseconds.
fn recorded_times() -> List<Int> {
  rows = test_db.rows("""
    select floor(extract(epoch from at) * 1000) from (
      select posted_at as at from entry union all select closed_at from statement
      union all select issued_at from credit union all select made_at from correction
      union all select opened_at from dispute union all select resolved_at from dispute) times
    where at is not null order by at
    """)
  rows.map(row => row[0]?.to_int() else panic("it's a whole number"))
}

test "whatever a change records is dated in its turn, so times are in the order of the books" {
  change = each(Change.all)
  with_server(() => {
    _ = set_up()
    earlier = recorded_times()
    free_at = Clock.now() + busy_time
    expect while_busy(() => change.send(admin()), () => {}).status() is 200 | 201

    added = recorded_times().split_off(earlier.size)
    expect added.is_empty() == (change is :invoice)
    expect added.all(ms => free_at.ms() <= ms <= Clock.now().ms())
  })
}
