// The tables, and the rules that Postgres checks before each commit, whichever route wrote.
import server/db
import server/idempotency_sql

pub type Migrations {}

// At startup the server runs any of these that it hasn't run before. To change a table, add a step
// at the end, and never edit one that has run.
pub Migrations is db.Schema {
  steps = [
    db.app_id("892cc1ee6a39da46"),
    idempotency_sql.create_table,
    db.step(
      "create_publisher",
      """
        create table publisher (
          id bigserial primary key,
          name text not null unique,
          fee_bps bigint not null check (fee_bps between 0 and 10000))
        """,
    ),
    db.step(
      "create_account",
      """
        create table account (
          id bigserial primary key,
          name text not null,
          role text not null check (role in ('finance', 'publisher')),
          publisher_id bigint references publisher,
          token_hash bytea unique,
          check ((role = 'publisher') = (publisher_id is not null)))
        """,
    ),
    db.step(
      "create_invoice",
      """
        create table buyer (id bigserial primary key, name text not null unique);

        create table invoice (
          id bigserial primary key,
          buyer_id bigint not null references buyer,
          number text not null unique,
          due_on date not null);
        create index on invoice (buyer_id, id);

        create table line (
          id bigserial primary key,
          invoice_id bigint not null references invoice,
          publisher_id bigint not null references publisher,
          campaign text not null,
          site text not null,
          impressions bigint not null check (impressions >= 0),
          fee_bps bigint not null check (fee_bps between 0 and 10000),
          billed_cents bigint not null,
          credited_cents bigint not null default 0 check (credited_cents >= 0),
          collected_cents bigint not null default 0 check (collected_cents >= 0),
          is_held boolean not null default false,
          unpaid_cents bigint not null check (unpaid_cents >= 0)
            generated always as (billed_cents - credited_cents - collected_cents) stored);
        create index on line (invoice_id, id);
        create index on line (publisher_id, id)
        """,
    ),
  ]
}
