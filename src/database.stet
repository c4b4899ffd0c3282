// The tables, and the rules that the database keeps whichever route or program writes to them.
import server/db
import server/idempotency_sql

pub type Migrations {}

// At startup the server runs any of these that it hasn't run before. To change a table, add a step
// at the end, and never edit one that has run.
pub Migrations is db.Schema {
  steps = [
    db.app_id("c639c1e592754cef"),
    idempotency_sql.create_table,
    // Owner 1 is the foundry, and the others are its customers.
    db.step(
      "create_owner",
      """
        create table owner (id bigserial primary key, name text not null unique);
        insert into owner (name) values ('Foundry')
        """,
    ),
    db.step(
      "create_account",
      """
        create table account (
          id bigserial primary key,
          name text not null,
          role text not null check (role in ('customer', 'storekeeper', 'manager')),
          owner_id bigint not null references owner,
          token_hash bytea unique,
          constraint staff_belong_to_foundry check ((role = 'customer') = (owner_id <> 1)));
        insert into account (name, role, owner_id) values ('admin', 'manager', 1)
        """,
    ),
  ]
}
