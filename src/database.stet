// The tables, and the rules that the database itself keeps.
import server/db
import server/idempotency_sql

pub type Migrations {}

// At startup the server runs any of these that it hasn't run before. To change a table, add a step
// at the end, and never edit one that has run.
pub Migrations is db.Schema {
  steps = [
    db.app_id("ab275f7149b17555"),
    idempotency_sql.create_table,
    db.step(
      "create_account",
      """
        create table account (
          id bigserial primary key,
          name text not null,
          role text not null,
          token_hash bytea unique);
        insert into account (name, role) values ('owner', 'owner')
        """,
    ),
    db.step(
      "create_design",
      """
        create type stage as enum ('pressing', 'first_firing', 'painting', 'second_firing');
        create table design (id bigserial primary key, name text not null unique);
        create table design_stage (
          design_id bigint not null references design,
          stage stage not null,
          allowance_percent numeric(5, 2) not null check (allowance_percent between 0 and 100),
          primary key (design_id, stage))
        """,
    ),
    db.step(
      "create_entry",
      """
        create table entry (
          id bigserial primary key,
          design_id bigint not null,
          kind text not null,
          day date not null,
          stage stage not null,
          to_stage stage check (to_stage > stage),
          tiles bigint not null check (tiles >= 0),
          percent_done integer check (percent_done between 0 and 100),
          note text,
          recorded_by bigint not null references account,
          voided_by bigint references account,
          foreign key (design_id, stage) references design_stage,
          foreign key (design_id, to_stage) references design_stage);
        create index entry_by_design on entry (design_id, id);
        create index entry_by_day on entry (day)
        """,
    ),
    db.step("add_piles", "alter table entry add column piles jsonb"),
    db.step(
      "create_cost",
      """
        create table cost (
          id bigserial primary key,
          design_id bigint not null,
          day date not null,
          stage stage not null,
          kind text not null,
          amount numeric(19, 2) not null check (amount > 0),
          note text,
          recorded_by bigint not null references account,
          voided_by bigint references account,
          foreign key (design_id, stage) references design_stage);
        create index cost_by_design on cost (design_id, id);
        create index cost_by_day on cost (day)
        """,
    ),
    db.step(
      "add_month",
      """
        alter table entry add column month date not null
          generated always as (date_trunc('month', day::timestamp)::date) stored;
        alter table cost add column month date not null
          generated always as (date_trunc('month', day::timestamp)::date) stored
        """,
    ),
  ]
}
