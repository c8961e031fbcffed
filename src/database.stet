// The tables, and the rules that the database keeps whichever route or program writes to it.
import server/db
import server/idempotency_sql

pub type Migrations {}

// At startup the server runs any of these that it hasn't run before. To change a table, add a step
// at the end, and never edit one that has run.
pub Migrations is db.Schema {
  steps = [
    // Another app has another id, so neither starts on the other's database. Only change it if you
    // copy this project to begin a new app.
    db.app_id("f317e72ac32ca96d"),
    idempotency_sql.create_table,
    db.step(
      "create_account",
      """
        create table account (
          id bigserial primary key,
          name text not null,
          role text not null,
          token_hash bytea unique);
        insert into account (name, role) values ('admin', 'manager')
        """,
    ),
    db.step("create_bin", "create table bin (code text primary key, name text not null)"),
    db.step(
      "create_lot",
      """
        create table lot (
          code text primary key,
          ingredient text not null,
          supplier text not null,
          grams bigint not null check (grams between 1 and 1000000000))
        """,
    ),
    db.step("create_batch", "create table batch (code text primary key, product text not null)"),
  ]
}
