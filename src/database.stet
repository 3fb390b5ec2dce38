// The tables, and the rules that Postgres checks before each commit, whichever route wrote.
import server/db
import server/db_rules
import server/idempotency_sql

pub type Migrations {}

// At startup the server runs any of these that it hasn't run before. To change a table, add a step
// at the end, and never edit one that has run.
pub Migrations is db.Schema {
  steps = [
    db.app_id("892cc1ee6a39da46"),
    idempotency_sql.create_table,
    db.step(
      "create_publisher",
      """
        create table publisher (
          id bigserial primary key,
          name text not null unique,
          fee_bps bigint not null check (fee_bps between 0 and 10000))
        """,
    ),
    db.step(
      "create_account",
      """
        create table account (
          id bigserial primary key,
          name text not null,
          role text not null check (role in ('finance', 'publisher')),
          publisher_id bigint references publisher,
          token_hash bytea unique,
          check ((role = 'publisher') = (publisher_id is not null)))
        """,
    ),
    db.step(
      "create_invoice",
      """
        create table buyer (id bigserial primary key, name text not null unique);

        create table invoice (
          id bigserial primary key,
          buyer_id bigint not null references buyer,
          number text not null unique,
          due_on date not null);
        create index on invoice (buyer_id, id);

        create table line (
          id bigserial primary key,
          invoice_id bigint not null references invoice,
          publisher_id bigint not null references publisher,
          campaign text not null,
          site text not null,
          impressions bigint not null check (impressions >= 0),
          fee_bps bigint not null check (fee_bps between 0 and 10000),
          billed_cents bigint not null,
          credited_cents bigint not null default 0 check (credited_cents >= 0),
          collected_cents bigint not null default 0 check (collected_cents >= 0),
          is_held boolean not null default false,
          unpaid_cents bigint not null check (unpaid_cents >= 0)
            generated always as (billed_cents - credited_cents - collected_cents) stored,
          share_cents bigint not null
            generated always as (collected_cents - collected_cents * fee_bps / 10000) stored);
        create index on line (invoice_id, id);
        create unique index on line (publisher_id, id)
        """,
    ),
    db.step(
      "create_payment",
      """
        create table payment (
          id bigserial primary key,
          buyer_id bigint not null references buyer,
          invoice_id bigint references invoice,
          reference text not null,
          received_on date not null,
          cents bigint not null check (cents > 0),
          unapplied_cents bigint not null check (unapplied_cents between 0 and cents),
          unique (buyer_id, reference));
        create index on payment (invoice_id);

        create table entry (
          id bigserial primary key,
          line_id bigint not null references line,
          payment_id bigint not null references payment,
          collected_cents bigint not null check (collected_cents <> 0),
          fee_cents bigint not null,
          share_cents bigint not null,
          line_total_cents bigint not null,
          posted_at timestamptz not null default now(),
          check (collected_cents = fee_cents + share_cents));
        create index on entry (line_id, id);
        create index on entry (payment_id, id)
        """,
    ),
    db_rules.always(
      "payment_adds_up",
      "payment",
      """
        cents - unapplied_cents
          = (select coalesce(sum(fee_cents + share_cents), 0) from entry where payment_id = payment.id)
        """,
    ),
    db_rules.always(
      "line_adds_up",
      "line",
      """
        (collected_cents, share_cents) = (
          select coalesce(sum(collected_cents), 0), coalesce(sum(share_cents), 0)
          from entry where line_id = line.id)
        """,
    ),
    db_rules.on_insert(
      "cash_stays_with_its_buyer",
      "entry",
      """
        (select buyer_id from payment where payment.id = new.payment_id) = (
          select invoice.buyer_id from line join invoice on invoice.id = line.invoice_id
          where line.id = new.line_id)
        """,
    ),
    db_rules.on_update("entry_never_changes", "entry", "false"),
    db_rules.on_delete("entry_is_kept", "entry", "false"),
    db.step(
      "create_dispute",
      """
        create table dispute (
          id bigserial primary key,
          invoice_id bigint not null references invoice,
          reference text not null,
          reason text not null,
          opened_at timestamptz not null default now(),
          resolved_at timestamptz,
          unique (invoice_id, reference));

        create table dispute_line (
          dispute_id bigint not null references dispute,
          line_id bigint not null references line,
          primary key (dispute_id, line_id));
        create index on dispute_line (line_id)
        """,
    ),
    db_rules.always(
      "only_disputed_lines_are_held",
      "line",
      """
        is_held = exists (
          select 1 from dispute_line join dispute on dispute.id = dispute_line.dispute_id
          where dispute_line.line_id = line.id and dispute.resolved_at is null)
        """,
    ),
    db_rules.on_update(
      "held_line_takes_no_cash",
      "line",
      "not old.is_held or new.collected_cents <= old.collected_cents",
    ),
    db.step(
      "create_credit",
      """
        create table credit (
          id bigserial primary key,
          invoice_id bigint not null references invoice,
          reference text not null,
          reason text not null,
          cents bigint not null check (cents > 0),
          issued_at timestamptz not null default now(),
          unique (invoice_id, reference));

        create table credit_line (
          credit_id bigint not null references credit,
          line_id bigint not null references line,
          cents bigint not null check (cents > 0),
          primary key (credit_id, line_id));
        create index on credit_line (line_id);

        alter table entry
          add credit_id bigint references credit,
          add check (collected_cents > 0 or credit_id is not null);
        create index on entry (credit_id, id) where credit_id is not null
        """,
    ),
    db_rules.always(
      "credits_add_up",
      "line",
      """
        credited_cents = (select coalesce(sum(cents), 0) from credit_line where line_id = line.id)
        """,
    ),
    db.step(
      "create_statement",
      """
        create table statement (
          publisher_id bigint not null references publisher,
          number bigint not null,
          closed_at timestamptz not null default now(),
          collected_cents bigint not null,
          fee_cents bigint not null,
          share_cents bigint not null,
          brought_forward_cents bigint not null,
          payout_cents bigint not null,
          carried_forward_cents bigint not null,
          primary key (publisher_id, number),
          check (payout_cents = greatest(brought_forward_cents + share_cents, 0)),
          check (carried_forward_cents = least(brought_forward_cents + share_cents, 0)));

        alter table line
          add stated_cents bigint not null default 0 check (stated_cents >= 0),
          add stated_share_cents bigint not null
            generated always as (stated_cents - stated_cents * fee_bps / 10000) stored;

        create table statement_line (
          publisher_id bigint not null,
          number bigint not null,
          line_id bigint not null,
          collected_cents bigint not null,
          fee_cents bigint not null,
          share_cents bigint not null,
          primary key (publisher_id, number, line_id),
          foreign key (publisher_id, number) references statement,
          foreign key (publisher_id, line_id) references line (publisher_id, id),
          check (collected_cents = fee_cents + share_cents));
        create index on statement_line (line_id)
        """,
    ),
    db_rules.on_insert(
      "statement_follows_the_last",
      "statement",
      """
        (new.number = 1 and new.brought_forward_cents = 0) or exists (
          select 1 from statement
          where publisher_id = new.publisher_id and number = new.number - 1
            and carried_forward_cents = new.brought_forward_cents)
        """,
    ),
    db_rules.always(
      "statement_adds_up",
      "statement",
      """
        (collected_cents, fee_cents, share_cents) = (
          select sum(collected_cents), sum(fee_cents), sum(share_cents) from statement_line
          where publisher_id = statement.publisher_id and number = statement.number)
        """,
    ),
    db_rules.always(
      "releases_add_up",
      "line",
      """
        (stated_cents, stated_share_cents) = (
          select coalesce(sum(collected_cents), 0), coalesce(sum(share_cents), 0)
          from statement_line where line_id = line.id)
        """,
    ),
    db_rules.on_update(
      "only_free_collected_cash_is_released",
      "line",
      """
        new.stated_cents <= old.stated_cents
          or (new.stated_cents <= new.collected_cents and not new.is_held)
        """,
    ),
    db_rules.on_update("statement_never_changes", "statement", "false"),
    db_rules.on_update("statement_line_never_changes", "statement_line", "false"),
    db_rules.on_delete("statement_line_is_kept", "statement_line", "false"),
    db.step(
      "add_uncollected_share",
      """
        alter table line add uncollected_share_cents bigint not null generated always as (
          (billed_cents - credited_cents) - (billed_cents - credited_cents) * fee_bps / 10000
            - (collected_cents - collected_cents * fee_bps / 10000)) stored
        """,
    ),
    db.step(
      "create_books",
      """
        -- Its one row is the lock that each change of money takes.
        create table books (id bigint primary key check (id = 1));
        insert into books values (1)
        """,
    ),
    db_rules.on_delete("payment_is_kept", "payment", "false"),
    db_rules.on_delete("line_is_kept", "line", "false"),
    // now() is when the transaction began, so only the one that closes a statement can add to it.
    db_rules.on_insert(
      "closed_statement_gains_no_line",
      "statement_line",
      """
        now() = (
          select closed_at from statement
          where publisher_id = new.publisher_id and number = new.number)
        """,
    ),
    // A transaction begins before it has the books, so now() is too early to date a change by.
    db.step("date_entry", "alter table entry alter posted_at set default clock_timestamp()"),
    db.step("date_dispute", "alter table dispute alter opened_at set default clock_timestamp()"),
    db.step("date_credit", "alter table credit alter issued_at set default clock_timestamp()"),
    db.step(
      "add_began_at",
      "alter table statement add began_at timestamptz not null default now()",
    ),
    db_rules.on_insert(
      "closed_statement_gains_no_line_2",
      "statement_line",
      """
        now() = (
          select began_at from statement
          where publisher_id = new.publisher_id and number = new.number)
        """,
    ),
    db_rules.drop("closed_statement_gains_no_line"),
    db.step(
      "date_statement",
      "alter table statement alter closed_at set default clock_timestamp()",
    ),
    // A statement's lines are saved before it is, since its totals are only known after the last.
    db.step(
      "defer_statement_key",
      """
        alter table statement_line
          alter constraint statement_line_publisher_id_number_fkey deferrable initially deferred
        """,
    ),
    db_rules.on_insert(
      "statement_leaves_no_line_out",
      "statement",
      """
        not exists (
          select 1 from line
          where publisher_id = new.publisher_id
            and (collected_cents < stated_cents or (collected_cents > stated_cents and not is_held)))
        """,
    ),
    db_rules.on_insert(
      "credit_equals_its_lines",
      "credit",
      "new.cents = (select sum(cents) from credit_line where credit_id = new.id)",
    ),
    // The table may be large and in use, so its rows are checked and indexed in steps of their own.
    db.step(
      "add_entry_dispute",
      """
        alter table entry
          add dispute_id bigint,
          add constraint entry_dispute_id_fkey foreign key (dispute_id) references dispute not valid,
          drop constraint entry_check1,
          add constraint entry_check1
            check (collected_cents > 0 or credit_id is not null or dispute_id is not null) not valid
        """,
    ),
    db.step(
      "validate_entry_dispute",
      "alter table entry validate constraint entry_dispute_id_fkey, validate constraint entry_check1",
    ),
    db.step(
      "index_entry_by_dispute",
      """
        create index concurrently if not exists entry_by_dispute
        on entry (dispute_id, id) where dispute_id is not null
        """,
    ),
    db.step(
      "create_correction",
      """
        create table correction (
          id bigserial primary key,
          payment_id bigint not null references payment,
          kind text not null check (kind in ('withdrawal', 'reversal', 'refund')),
          reference text not null,
          reason text not null,
          cents bigint not null check (cents > 0 or (cents = 0 and kind = 'reversal')),
          made_at timestamptz not null default clock_timestamp(),
          unique (payment_id, reference))
        """,
    ),
    db_rules.on_update("correction_never_changes", "correction", "false"),
    db_rules.on_delete("correction_is_kept", "correction", "false"),
    // An older build would count cash that has gone as received, so it must not start.
    db.step(
      "add_payment_corrections",
      """
        alter table payment
          add refunded_cents bigint not null default 0,
          add reversed_cents bigint not null default 0,
          add is_reversed boolean not null default false
        """,
    ).block_rollback(),
    db_rules.always(
      "payment_adds_up_2",
      "payment",
      """
        cents - unapplied_cents - refunded_cents - reversed_cents
          = (select coalesce(sum(fee_cents + share_cents), 0) from entry where payment_id = payment.id)
        """,
    ),
    db_rules.drop("payment_adds_up"),
    db_rules.always(
      "corrections_add_up",
      "payment",
      """
        (refunded_cents, reversed_cents, is_reversed::int) = (
          select coalesce(sum(cents) filter (where kind = 'refund'), 0),
            coalesce(sum(cents) filter (where kind = 'reversal'), 0),
            count(*) filter (where kind = 'reversal')
          from correction where payment_id = payment.id)
        """,
    ),
    db.step(
      "add_entry_correction",
      """
        alter table entry
          add correction_id bigint,
          add constraint entry_correction_id_fkey
            foreign key (correction_id) references correction not valid,
          drop constraint entry_check1,
          add constraint entry_check1
            check (collected_cents > 0 or num_nonnulls(credit_id, dispute_id, correction_id) > 0)
            not valid
        """,
    ),
    db.step(
      "validate_entry_correction",
      "alter table entry validate constraint entry_correction_id_fkey, validate constraint entry_check1",
    ),
    db.step(
      "index_entry_by_correction",
      """
        create index concurrently if not exists entry_by_correction
        on entry (correction_id, id) where correction_id is not null
        """,
    ),
    db.step(
      "check_reversed_payment",
      """
        alter table payment add constraint reversed_payment_is_empty
          check (not is_reversed or (refunded_cents + reversed_cents = cents and unapplied_cents = 0))
          not valid
        """,
    ),
    db.step(
      "validate_reversed_payment",
      "alter table payment validate constraint reversed_payment_is_empty",
    ),
    // The released cash that a correction left on a line. Statements may have more of the line than
    // that, but cash that replaces the rest isn't released until the next closes. That clears this.
    db.step("add_still_released", "alter table line add still_released_cents bigint"),
    db.step(
      "index_line_by_still_released",
      """
        create index concurrently if not exists line_by_still_released
        on line (publisher_id) where still_released_cents is not null
        """,
    ),
    // A statement with a cut-off may leave still_released_cents set, so that later cash can move.
    db.step("add_statement_through", "alter table statement add through timestamptz"),
    db_rules.on_insert(
      "statement_leaves_no_line_out_2",
      "statement",
      """
        new.through is not null or not exists (
          select 1 from line
          where publisher_id = new.publisher_id
            and (collected_cents < stated_cents or (collected_cents > stated_cents and not is_held)))
        """,
    ),
    // Statements have no more of a line than it had at the cut-off. Unless it's held, they have at
    // least what it has now, less all that has reached it since.
    db_rules.on_insert(
      "statement_keeps_to_its_cutoff",
      "statement",
      """
        new.through is null or not exists (
          select 1 from line
          where publisher_id = new.publisher_id
            and (collected_cents <> stated_cents or still_released_cents is not null or exists (
              select 1 from statement_line where line_id = line.id and number = new.number))
            and (
              select line.stated_cents > line.collected_cents - coalesce(sum(dated.cents), 0)
                or (not line.is_held and line.stated_cents
                  < line.collected_cents - coalesce(sum(greatest(dated.cents, 0)), 0))
              from (
                select entry.collected_cents as cents,
                  bool_or(entry.posted_at > new.through) over (order by entry.id) as is_later
                from entry where entry.line_id = line.id) dated
              where dated.is_later))
        """,
    ),
    db_rules.drop("statement_leaves_no_line_out"),
    db_rules.on_insert(
      "cutoff_follows_the_last",
      "statement",
      """
        new.through is null or (new.through <= new.closed_at and not exists (
          select 1 from statement
          where publisher_id = new.publisher_id and number = new.number - 1
            and coalesce(through, closed_at) > new.through))
        """,
    ),
    db.step("add_entry_released", "alter table entry add released_cents bigint"),
  ]
}
