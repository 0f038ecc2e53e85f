// The tables, and the rules that the database itself keeps.
import server/db
import server/idempotency_sql

pub type Migrations {}

// At startup the server runs any of these that it hasn't run before. To change a table, add a step
// at the end, and never edit one that has run.
pub Migrations is db.Schema {
  steps = [
    db.app_id("ab275f7149b17555"),
    idempotency_sql.create_table,
    db.step(
      "create_account",
      """
        create table account (
          id bigserial primary key,
          name text not null,
          role text not null,
          token_hash bytea unique);
        insert into account (name, role) values ('owner', 'owner')
        """,
    ),
    db.step(
      "create_design",
      """
        create type stage as enum ('pressing', 'first_firing', 'painting', 'second_firing');
        create table design (id bigserial primary key, name text not null unique);
        create table design_stage (
          design_id bigint not null references design,
          stage stage not null,
          allowance_percent numeric(5, 2) not null check (allowance_percent between 0 and 100),
          primary key (design_id, stage))
        """,
    ),
  ]
}
