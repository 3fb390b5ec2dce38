// The tables, and the rules that Postgres checks before each commit, whichever route wrote.
import server/db
import server/idempotency_sql

pub type Migrations {}

// At startup the server runs any of these that it hasn't run before. To change a table, add a step
// at the end, and never edit one that has run.
pub Migrations is db.Schema {
  steps = [
    db.app_id("892cc1ee6a39da46"),
    idempotency_sql.create_table,
    db.step(
      "create_publisher",
      """
        create table publisher (
          id bigserial primary key,
          name text not null unique,
          fee_bps bigint not null check (fee_bps between 0 and 10000))
        """,
    ),
    db.step(
      "create_account",
      """
        create table account (
          id bigserial primary key,
          name text not null,
          role text not null check (role in ('finance', 'publisher')),
          publisher_id bigint references publisher,
          token_hash bytea unique,
          check ((role = 'publisher') = (publisher_id is not null)))
        """,
    ),
  ]
}
