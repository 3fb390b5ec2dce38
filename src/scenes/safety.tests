// What holds when something outside the handlers goes wrong.
import keys
import sql
import server/db { Db }
import server/scenarios
import server/test_db
import ./exchange {
  close, collected, column, created, credit, dispute, pay, small_exchange, with_server,
}

with scenarios, Keys, keys.KeyChecks = exchange.test_keys()

test "whatever fails, a payment, a credit and a statement that are sent again each count once" {
  set_time_limit(5m)
  with_server(() => {
    ads = small_exchange()
    simulate(() => {
      _ = pay(ads, "wire 1", 1000)
      _ = credit(ads.invoice, "CN-1", [(1, 100)])
      _ = close(ads.news)
    })

    expect pay(ads, "wire 1", 1000).status() is 201 | 409
    expect credit(ads.invoice, "CN-1", [(1, 100)]).status() is 201 | 409
    expect close(ads.news).status() is 201 | 409
    expect collected(ads.invoice) == [500, 300, 100]
    expect column("/payments", "unapplied_cents") == [100]
    expect column("/publishers/{ads.news}/statements", "share_cents").sum() == 480
  })
}

test "whatever fails, a refund and a reversal that are sent again each count once" {
  set_time_limit(5m)
  with_server(() => {
    ads = small_exchange()
    (first, second) = (created(pay(ads, "wire 1", 1000)), created(pay(ads, "wire 2", 1150)))
    simulate(() => {
      _ = exchange.refund(second, "R-1", 100)
      _ = exchange.reverse_payment(first, "V-1")
    })

    expect exchange.refund(second, "R-1", 100).status() is 201 | 409
    expect exchange.reverse_payment(first, "V-1").status() is 201 | 409
    expect column("/corrections", "cents").sorted() == [100, 1000]
    expect collected(ads.invoice) == [600, 300, 100]
    expect column("/payments", "unapplied_cents") == [0, 50]
  })
}

test "whatever fails, a statement that's sent again keeps to its cut-off, and counts once" {
  set_time_limit(5m)
  with_server(() => {
    ads = small_exchange()
    _ = created(pay(ads, "wire 1", 500))
    cutoff = exchange.note_time()
    _ = created(pay(ads, "wire 2", 500))
    simulate(() => _ = exchange.close_through(ads.news, cutoff))

    expect exchange.close_through(ads.news, cutoff).status() is 201 | 409
    expect column("/publishers/{ads.news}/statements", "payout_cents") == [280]
  })
}

// Returns the database's reason for refusing a write that no handler sends.
fn refusal_of(write: Sql) -> Text {
  with db.Pool = db.new_pool(), Db = test_db.of_scene() {
    db.transaction(tx => tx.execute(db.unchecked(copy write))) catch e { return "{e.detail()}" }
  }

  "it was saved"
}

test "the database refuses a write that would break a rule" {
  with_server(() => {
    ads = small_exchange()
    _ = exchange.add_invoice(ads.buyer, "INV-2", [(ads.news, "fall", 50)])
    _ = created(pay(ads, "wire 1", 850))
    _ = created(exchange.send_payment(exchange.add_buyer("Bolt"), none, "wire 2", 500))
    _ = created(dispute(ads.invoice, "D-1", line_ids: [2]))
    expect close(ads.news).status() == 201
    expect collected(ads.invoice) == [600, 150, 100]

    cases: List<(Sql, Str)> = [
      ("update payment set unapplied_cents = 1 where id = 1", "payment_adds_up"),
      ("update line set collected_cents = 301 where id = 1", "line_adds_up"),
      ("update line set collected_cents = 601 where id = 1", "line_unpaid_cents_check"),
      ("update line set credited_cents = 1 where id = 4", "credits_add_up"),
      ("update line set is_held = true where id = 1", "only_disputed_lines_are_held"),
      ("update line set stated_cents = 0 where id = 1", "releases_add_up"),
      ("insert into entry values (9, 1, 1, -10, -2, -8, 590)", "entry_check1"),
      ("update entry set posted_at = now()", "entry_never_changes"),
      ("update statement set closed_at = now()", "statement_never_changes"),
      ("update statement_line set number = 1", "statement_line_never_changes"),
      (
        "insert into statement_line values (1, 1, 2, 0, 0, 0)",
        "statement_line_publisher_id_line_id_fkey",
      ),
      (
        """
          with added as (insert into entry values (9, 4, 2, 5, 1, 4, 5)),
            taken as (update payment set unapplied_cents = 495 where id = 2)
          update line set collected_cents = 5 where id = 4
          """,
        "cash_stays_with_its_buyer",
      ),
      (
        """
          with added as (insert into entry values (9, 2, 1, 10, 1, 9, 160)),
            taken as (update payment set cents = 860 where id = 1)
          update line set collected_cents = 160 where id = 2
          """,
        "held_line_takes_no_cash",
      ),
      (
        """
          with closed as (insert into statement values (2, 1, now(), 150, 15, 135, 0, 135, 0)),
            added as (insert into statement_line values (2, 1, 2, 150, 15, 135))
          update line set stated_cents = 150 where id = 2
          """,
        "only_free_collected_cash_is_released",
      ),
      (
        """
          with closed as (insert into statement values (1, 3, now(), 0, 0, 0, 0, 0, 0))
          insert into statement_line values (1, 3, 1, 0, 0, 0)
          """,
        "statement_follows_the_last",
      ),
      ("insert into statement values (1, 2, now(), 5, 0, 5, 0, 5, 0)", "statement_adds_up"),
    ]

    for (write, rule) in cases { expect refusal_of(write).contains(rule) }
  })
}

test "the database refuses to lose a record, or to add to a closed statement" {
  with_server(() => {
    ads = small_exchange()
    _ = exchange.add_invoice(ads.buyer, "INV-2", [(ads.news, "fall", 50)])
    _ = created(pay(ads, "wire 1", 1000))
    _ = created(exchange.send_payment(ads.buyer, none, "wire 2", 500))
    expect close(ads.news).status() == 201

    // Each of these leaves every total adding up.
    cases: List<(Sql, Str)> = [
      ("delete from payment where id = 2", "payment_is_kept"),
      ("delete from line where id = 4", "line_is_kept"),
      (
        """
          with removed as (delete from entry where line_id = 2),
            freed as (update payment set unapplied_cents = 300 where id = 1)
          update line set collected_cents = 0 where id = 2
          """,
        "entry_is_kept",
      ),
      (
        """
          with removed as (delete from statement_line), gone as (delete from statement)
          update line set stated_cents = 0
          """,
        "statement_line_is_kept",
      ),
      ("insert into statement_line values (1, 1, 4, 0, 0, 0)", "closed_statement_gains_no_line"),
    ]

    for (write, rule) in cases { expect refusal_of(write).contains(rule) }
  })
}

test "the database refuses a statement or a credit that leaves something out" {
  with_server(() => {
    ads = small_exchange()
    _ = created(pay(ads, "wire 1", 1000))
    only_first_line: Sql = """
      with closed as (insert into statement values (1, 1, now(), 600, 120, 480, 0, 480, 0)),
        added as (insert into statement_line values (1, 1, 1, 600, 120, 480))
      update line set stated_cents = 600 where id = 1
      """
    expect refusal_of(only_first_line).contains("statement_leaves_no_line_out")

    // Now line 4 has new cash, and line 3 is held and has a credit to take off.
    later = exchange.add_invoice(ads.buyer, "INV-2", [(ads.news, "fall", 50)])
    expect close(ads.news).status() == 201
    _ = created(exchange.send_payment(ads.buyer, later, "wire 2", 50))
    _ = created(dispute(ads.invoice, "D-1", line_ids: [3]))
    _ = created(credit(ads.invoice, "CN-1", [(3, 100)]))
    expect refusal_of("""
      with closed as (insert into statement values (1, 2, now(), 50, 10, 40, 0, 40, 0)),
        added as (insert into statement_line values (1, 2, 4, 50, 10, 40))
      update line set stated_cents = 50 where id = 4
      """)
      .contains("statement_leaves_no_line_out")

    expect refusal_of("insert into credit values (9, 1, 'CN-2', 'Bots', 5)")
      .contains("credit_equals_its_lines")
  })
}

// Writes the blog's next statement, which has `cents` of line 2, and whose fee is a tenth.
fn blog_statement(number: Int, cents: Int, through: Moment) -> Sql {
  (fee, share) = (cents / 10, cents - cents / 10)
  """
    with closed as (
        insert into statement values (
          2, {number}, clock_timestamp(), {cents}, {fee}, {share}, 0, {share}, 0, now(), {through})),
      added as (insert into statement_line values (2, {number}, 2, {cents}, {fee}, {share}))
    update line set stated_cents = stated_cents + {cents} where id = 2
    """
}

test "the database refuses a statement that doesn't keep to its cut-off" {
  with_server(() => {
    ads = small_exchange()
    _ = created(pay(ads, "wire 1", 500))
    cutoff = Clock.now()
    _ = created(pay(ads, "wire 2", 500))
    for cents in [140, 160, 300] {
      expect refusal_of(blog_statement(1, cents, cutoff)).contains("statement_keeps_to_its_cutoff")
    }

    expect refusal_of(blog_statement(1, 300, Clock.now() + 1h)).contains("cutoff_follows_the_last")
    expect refusal_of(blog_statement(1, 150, cutoff)) == "it was saved"
    expect refusal_of(blog_statement(2, 0, cutoff - 1us)).contains("cutoff_follows_the_last")
  })
}

test "the database refuses to undo a correction, or to use cash that has gone" {
  with_server(() => {
    ads = small_exchange()
    _ = created(exchange.reverse_payment(created(pay(ads, "wire 1", 500)), "V-1"))
    _ = created(
      exchange.refund(created(exchange.send_payment(ads.buyer, none, "wire 2", 9)), "R-1")
    )

    cases: List<(Sql, Str)> = [
      ("update correction set reason = 'Other'", "correction_never_changes"),
      (
        """
          with removed as (delete from correction where payment_id = 2)
          update payment set refunded_cents = 0, unapplied_cents = 9 where id = 2
          """,
        "correction_is_kept",
      ),
      (
        "update payment set refunded_cents = 0, unapplied_cents = 9 where id = 2",
        "corrections_add_up",
      ),
      ("update payment set is_reversed = false where id = 1", "corrections_add_up"),
      ("insert into correction values (9, 1, 'reversal', 'V-2', 'Again', 0)", "corrections_add_up"),
      ("update payment set unapplied_cents = 1 where id = 1", "reversed_payment_is_empty"),
      ("update payment set unapplied_cents = 1 where id = 2", "payment_adds_up"),
      (
        """
          with added as (insert into entry values (99, 1, 1, 5, 1, 4, 5))
          update line set collected_cents = 5 where id = 1
          """,
        "payment_adds_up",
      ),
    ]

    for (write, rule) in cases { expect refusal_of(write).contains(rule) }
  })
}
