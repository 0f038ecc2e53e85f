// The tables, and the rules that the database itself keeps.
import server/db
import server/db_rules
import server/idempotency_sql

pub type Migrations {}

// At startup the server runs any of these that it hasn't run before. To change a table, add a step
// at the end, and never edit one that has run.
pub Migrations is db.Schema {
  steps = [
    db.app_id("ab275f7149b17555"),
    idempotency_sql.create_table,
    db.step(
      "create_account",
      """
        create table account (
          id bigserial primary key,
          name text not null,
          role text not null,
          token_hash bytea unique);
        insert into account (name, role) values ('owner', 'owner')
        """,
    ),
    db.step(
      "create_design",
      """
        create type stage as enum ('pressing', 'first_firing', 'painting', 'second_firing');
        create table design (id bigserial primary key, name text not null unique);
        create table design_stage (
          design_id bigint not null references design,
          stage stage not null,
          allowance_percent numeric(5, 2) not null check (allowance_percent between 0 and 100),
          primary key (design_id, stage))
        """,
    ),
    db.step(
      "create_entry",
      """
        create table entry (
          id bigserial primary key,
          design_id bigint not null,
          kind text not null,
          day date not null,
          stage stage not null,
          to_stage stage check (to_stage > stage),
          tiles bigint not null check (tiles >= 0),
          percent_done integer check (percent_done between 0 and 100),
          note text,
          recorded_by bigint not null references account,
          voided_by bigint references account,
          foreign key (design_id, stage) references design_stage,
          foreign key (design_id, to_stage) references design_stage);
        create index entry_by_design on entry (design_id, id);
        create index entry_by_day on entry (day)
        """,
    ),
    db.step("add_piles", "alter table entry add column piles jsonb"),
    db.step(
      "create_cost",
      """
        create table cost (
          id bigserial primary key,
          design_id bigint not null,
          day date not null,
          stage stage not null,
          kind text not null,
          amount numeric(19, 2) not null check (amount > 0),
          note text,
          recorded_by bigint not null references account,
          voided_by bigint references account,
          foreign key (design_id, stage) references design_stage);
        create index cost_by_design on cost (design_id, id);
        create index cost_by_day on cost (day)
        """,
    ),
    db.step(
      "add_month",
      """
        alter table entry add column month date not null
          generated always as (date_trunc('month', day::timestamp)::date) stored;
        alter table cost add column month date not null
          generated always as (date_trunc('month', day::timestamp)::date) stored
        """,
    ),
    db.step(
      "create_closed_month",
      """
        create table closed_month (
          month date primary key,
          closed_by bigint not null references account,
          closed_at timestamptz not null default now());
        create table closed_design (
          month date not null references closed_month on delete cascade,
          design_id bigint not null references design,
          opening numeric(19, 2) not null,
          new_costs numeric(19, 2) not null,
          finished_goods numeric(19, 2) not null,
          unfinished_work numeric(19, 2) not null,
          unusual_loss numeric(19, 2) not null,
          primary key (month, design_id),
          constraint design_balances
            check (opening + new_costs = finished_goods + unfinished_work + unusual_loss));
        create table closed_stage (
          month date not null,
          design_id bigint not null,
          stage stage not null,
          allowance_percent numeric(5, 2) not null,
          opening bigint not null,
          received bigint not null,
          passed_on bigint not null,
          ordinary_breakage bigint not null,
          unusual_loss bigint not null,
          unfinished bigint not null,
          unfinished_equivalent numeric(19, 2) not null,
          repainted bigint not null,
          primary key (month, design_id, stage),
          foreign key (month, design_id) references closed_design on delete cascade,
          constraint tiles_balance
            check (opening + received = passed_on + ordinary_breakage + unusual_loss + unfinished));
        create table closed_line (
          month date not null,
          design_id bigint not null,
          stage stage not null,
          spent_in stage not null,
          kind text not null,
          equivalent_tiles numeric(19, 2) not null,
          opening numeric(19, 2) not null,
          added numeric(19, 2) not null,
          passed_on numeric(19, 2) not null,
          unfinished numeric(19, 2) not null,
          unusual_loss numeric(19, 2) not null,
          ordinary_breakage numeric(19, 2) not null,
          repainting numeric(19, 2) not null,
          primary key (month, design_id, stage, spent_in, kind),
          foreign key (month, design_id, stage) references closed_stage on delete cascade,
          constraint line_balances check (opening + added = passed_on + unfinished + unusual_loss),
          constraint cost_only_moves_forward check (spent_in <= stage))
        """,
    ),
    db_rules.on_insert(
      "month_opens_with_what_was_left",
      "closed_month",
      """
        (select coalesce(sum(opening), 0) from closed_design where month = new.month)
          = (select coalesce(sum(unfinished_work), 0) from closed_design
             where month = (new.month - interval '1 month')::date)
        """,
    ),
    db_rules.on_insert(
      "month_has_all_its_costs",
      "closed_month",
      """
        (select coalesce(sum(new_costs), 0) from closed_design where month = new.month)
          = (select coalesce(sum(amount), 0) from cost where month = new.month and voided_by is null)
        """,
    ),

    // This is a plain trigger, because as one of db_rules it would make all entries take turns to
    // commit. So it's only safe from a race with a close if the writer is serializable, as ours is.
    db.step(
      "month_is_open",
      """
        create function check_month_is_open() returns trigger language plpgsql as $$
        begin
          if exists (select 1 from closed_month where month >= least(old.month, new.month)) then
            raise check_violation using constraint = 'month_is_open', message = 'that month is closed';
          end if;
          return null;
        end $$;
        create trigger month_is_open after insert or update or delete on entry
          for each row execute function check_month_is_open();
        create trigger month_is_open after insert or update or delete on cost
          for each row execute function check_month_is_open()
        """,
    ),

    // A month's sheets are saved as it closes, and only go when it's reopened.
    db_rules.on_insert(
      "month_closes_in_order",
      "closed_month",
      """
        coalesce(
          (select max(month) from closed_month where month <> new.month)
            = (new.month - interval '1 month')::date,
          true)
        """,
    ),
    db_rules.on_update("closed_month_stays", "closed_month", "false"),
    db_rules.on_delete(
      "last_month_reopens_first",
      "closed_month",
      "not exists (select 1 from closed_month where month > old.month)",
    ),
    db_rules.on_insert(
      "design_is_added_at_close",
      "closed_design",
      "exists (select 1 from closed_month where month = new.month and closed_at = now())",
    ),
    db_rules.on_update("closed_design_stays", "closed_design", "false"),
    db_rules.on_update("closed_stage_stays", "closed_stage", "false"),
    db_rules.on_update("closed_line_stays", "closed_line", "false"),

    // Every stored design and stage has lines, so this keeps their rows too.
    db_rules.on_delete(
      "line_goes_with_its_month",
      "closed_line",
      "not exists (select 1 from closed_month where month = old.month)",
    ),

    // Tiles that were repainted may have left on the same day. A handler asks stock.stet first, so
    // that its refusal can name the stage and the day.
    db_rules.always(
      "stage_is_never_short",
      "design",
      """
        not exists (
          select 1 from (
            select
              sum(sum(move.arrived - move.gone)) over (partition by move.stage order by daily.day) as held,
              sum(move.gone) as gone,
              max(move.repainted) as repainted
            from (
              select day, stage, to_stage, kind, sum(tiles) as tiles, max(tiles) as most from entry
              where design_id = design.id and voided_by is null group by day, stage, to_stage, kind
            ) daily
            cross join lateral (values
              (daily.stage,
                case when daily.kind = 'start' then daily.tiles else 0 end,
                case when daily.kind in ('transfer', 'breakage') then daily.tiles else 0 end,
                case when daily.kind = 'repainting' then daily.most else 0 end),
              (daily.to_stage, daily.tiles, 0, 0)
            ) move (stage, arrived, gone, repainted)
            group by move.stage, daily.day
          ) days
          where days.held < 0 or days.repainted > days.held + days.gone)
        """,
    ),
    db_rules.on_insert(
      "stage_is_added_at_close",
      "closed_stage",
      "exists (select 1 from closed_month where month = new.month and closed_at = now())",
    ),
    db_rules.on_insert(
      "line_is_added_at_close",
      "closed_line",
      "exists (select 1 from closed_month where month = new.month and closed_at = now())",
    ),

    // TRUNCATE skips the trigger month_is_open, but it's refused on a table that has this rule.
    db_rules.on_delete(
      "closed_cost_stays",
      "cost",
      "not exists (select 1 from closed_month where month >= old.month)",
    ),
    db.step(
      "add_weight",
      """
        alter table design_stage
          add column weight numeric(6, 2) not null default 1 check (weight between 0.01 and 1000)
        """,
    ),
    db.step(
      "add_closed_weight",
      "alter table closed_stage add column weight numeric(6, 2) not null default 1",
    ),

    // An older build would leave bills out of its figures, so it must not start.
    db.step(
      "create_bill",
      """
        create table bill (
          id bigserial primary key,
          day date not null,
          stages stage[] not null check (cardinality(stages) > 0),
          designs bigint[] check (cardinality(designs) > 0),
          kind text not null,
          amount numeric(19, 2) not null check (amount > 0),
          note text,
          recorded_by bigint not null references account,
          voided_by bigint references account,
          month date not null generated always as (date_trunc('month', day::timestamp)::date) stored,
          unique (month, id));
        create trigger month_is_open after insert or update or delete on bill
          for each row execute function check_month_is_open()
        """,
    ).block_rollback(),
    db_rules.on_delete(
      "closed_bill_stays",
      "bill",
      "not exists (select 1 from closed_month where month >= old.month)",
    ),
    db.step(
      "create_closed_share",
      """
        create table closed_share (
          month date not null,
          bill_id bigint not null,
          design_id bigint not null,
          stage stage not null,
          work numeric(19, 2) not null check (work > 0),
          weight numeric(6, 2) not null,
          amount numeric(19, 2) not null check (amount >= 0),
          primary key (month, bill_id, design_id, stage),
          foreign key (month) references closed_month on delete cascade,
          foreign key (month, bill_id) references bill (month, id))
        """,
    ),
    db_rules.on_insert(
      "share_is_added_at_close",
      "closed_share",
      "exists (select 1 from closed_month where month = new.month and closed_at = now())",
    ),
    db_rules.on_update("closed_share_stays", "closed_share", "false"),
    db_rules.on_delete(
      "share_goes_with_its_month",
      "closed_share",
      "not exists (select 1 from closed_month where month = old.month)",
    ),
    db_rules.on_insert(
      "month_has_its_costs_and_bills",
      "closed_month",
      """
        (select coalesce(sum(new_costs), 0) from closed_design where month = new.month)
          = (select coalesce(sum(amount), 0) from cost where month = new.month and voided_by is null)
            + (select coalesce(sum(amount), 0) from bill where month = new.month and voided_by is null)
        """,
    ),
    db_rules.drop("month_has_all_its_costs"),
    db_rules.on_insert(
      "shares_add_up_to_their_bill",
      "closed_month",
      """
        not exists (
          select 1 from bill where month = new.month
            and (case when voided_by is null then amount else 0 end)
              <> (select coalesce(sum(amount), 0) from closed_share
                  where month = new.month and bill_id = bill.id))
        """,
    ),
  ]
}
