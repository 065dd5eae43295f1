// The tables. `stet test` checks every statement in the program against them.
import server/db
import server/db_rules

pub type Migrations {}

// At startup the server runs any of these that it hasn't run before. To change a table, add a step
// at the end, and never edit one that has run. For a rule that spans rows, such as a total, add a
// step from server/db_rules (`stet doc SQL-RULES.checked`).
pub Migrations is db.Schema {
  steps = [
    // Another app has another id, so neither starts on the other's database. Only change it if you
    // copy this project to begin a new app.
    db.app_id("e44664f83efcabd4"),
    db.step(
      "create_account",
      """
        create table account (
          id bigserial primary key,
          name text not null unique,
          role text not null,
          token_hash bytea unique);
        insert into account (name, role) values ('admin', 'analyst')
        """,
    ),
    db.step(
      "create_terms",
      """
        create table terms (
          publisher_id bigint not null references account,
          from_month text collate "C" not null,
          tiers jsonb not null,
          primary key (publisher_id, from_month))
        """,
    ),
    db.step(
      "create_orders",
      """
        create table orders (
          id text primary key,
          publisher_id bigint references account,
          placed_at timestamptz not null,
          month text collate "C" not null,
          return_days integer not null,
          report text not null);
        create index orders_by_publisher on orders (publisher_id, month, id);

        create table line (
          order_id text not null references orders,
          id text not null,
          sku text not null,
          quantity integer not null,
          price numeric(10, 2) not null,
          primary key (order_id, id));

        create table unit (
          order_id text not null,
          number integer not null,
          ordered_line text not null,
          ordered_price numeric(10, 2) not null,
          line text not null,
          value numeric(10, 2) not null check (value between 0 and ordered_price),
          state text not null,
          since timestamptz not null,
          shipment text,
          payable_at timestamptz,
          primary key (order_id, number),
          foreign key (order_id, line) references line)
        """,
    ),
    db_rules.on_update("referral_is_final", "orders", "old.publisher_id is null"),
    db.step(
      "create_event",
      """
        create table event (
          order_id text not null references orders,
          kind text not null,
          id text not null,
          at timestamptz not null,
          report text not null,
          primary key (order_id, kind, id))
        """,
    ),
    db.step(
      "create_statement",
      """
        alter table unit add stated numeric(10, 2) not null default 0;

        create table statement (
          publisher_id bigint not null references account,
          month text collate "C" not null,
          closed_at timestamptz not null,
          released numeric(19, 2) not null,
          recovered numeric(19, 2) not null,
          rate_changes numeric(19, 2) not null,
          total numeric(19, 2) not null check (total = released + recovered + rate_changes),
          debt_before numeric(19, 2) not null,
          due numeric(19, 2) not null,
          debt_after numeric(19, 2) not null,
          primary key (publisher_id, month));

        create table standing (
          publisher_id bigint not null,
          month text collate "C" not null,
          sale_month text collate "C" not null,
          volume numeric(19, 2) not null,
          rate numeric(5, 4) not null,
          commission numeric(19, 2) not null,
          primary key (publisher_id, sale_month, month),
          foreign key (publisher_id, month) references statement);

        create table entry (
          publisher_id bigint not null,
          month text collate "C" not null,
          number integer not null,
          sale_month text collate "C" not null,
          kind text not null,
          order_id text,
          line text,
          quantity integer,
          volume numeric(19, 2) not null,
          rate numeric(5, 4) not null,
          amount numeric(19, 2) not null,
          primary key (publisher_id, month, number),
          foreign key (publisher_id, month) references statement)
        """,
    ),
    db_rules.always(
      "statement_adds_up",
      "statement",
      """
        total = (select coalesce(sum(amount), 0) from entry
          where publisher_id = statement.publisher_id and month = statement.month)
        """,
    ),
    db_rules.on_update("statement_is_fixed", "statement", "false"),
    db_rules.on_delete("statement_is_kept", "statement", "false"),
    db_rules.on_update("standing_is_fixed", "standing", "false"),
    db_rules.on_delete("standing_is_kept", "standing", "false"),
    db_rules.on_update("entry_is_fixed", "entry", "false"),
    db_rules.on_delete("entry_is_kept", "entry", "false"),
    db.step(
      "create_query",
      """
        create table query (
          id bigserial primary key,
          publisher_id bigint not null references account,
          order_id text not null,
          note text not null,
          asked_at timestamptz not null,
          status text not null,
          answer text,
          answered_at timestamptz);
        create unique index query_open_once on query (publisher_id, order_id) where status = 'open';
        create index query_by_publisher on query (publisher_id, id);
        create index query_by_status on query (status, id)
        """,
    ),
    db.step(
      "check_payout",
      """
        alter table statement add constraint statement_pays_out check (
          due = greatest(total - debt_before, 0) and debt_after = greatest(debt_before - total, 0))
        """,
    ),
    db_rules.always(
      "statement_carries_debt",
      "statement",
      """
        debt_before = coalesce(
          (select earlier.debt_after from statement earlier
            where earlier.publisher_id = statement.publisher_id and earlier.month < statement.month
            order by earlier.month desc limit 1),
          0)
        """,
    ),
    db_rules.on_insert(
      "statement_is_next",
      "statement",
      """
        coalesce(
          (select (max(other.month) || '-01')::date + interval '1 month' = (new.month || '-01')::date
            from statement other
            where other.publisher_id = new.publisher_id and other.month <> new.month),
          true)
        """,
    ),
    db_rules.on_insert(
      "terms_start_after_closes",
      "terms",
      """
        not exists (select 1 from statement
          where publisher_id = new.publisher_id and month >= new.from_month)
        """,
    ),
    db_rules.on_update(
      "closed_terms_are_fixed",
      "terms",
      """
        new.publisher_id = old.publisher_id and new.from_month = old.from_month
          and not exists (select 1 from statement
            where publisher_id = new.publisher_id and month >= new.from_month)
        """,
    ),
    db_rules.on_delete("terms_are_kept", "terms", "false"),

    // A statement says how many entries and standings it has, so none can be added later. Its rule
    // against updates is lifted just to fill those in.
    db_rules.drop("statement_is_fixed"),
    db.step(
      "count_statement_rows",
      """
        alter table statement
          add entry_count integer not null default 0, add standing_count integer not null default 0;
        update statement set
          entry_count = (select count(*) from entry
            where publisher_id = statement.publisher_id and month = statement.month),
          standing_count = (select count(*) from standing
            where publisher_id = statement.publisher_id and month = statement.month)
        """,
    ),
    db_rules.on_update("statement_never_changes", "statement", "false"),
    db_rules.always(
      "statement_has_its_standings",
      "statement",
      """
        standing_count = (select count(*) from standing
          where publisher_id = statement.publisher_id and month = statement.month)
        """,
    ),

    // Each rule on `entry` slows a large close, so this one takes in statement_adds_up.
    db_rules.always(
      "statement_has_its_entries",
      "statement",
      """
        (entry_count, total, released, recovered, rate_changes) = (
          select count(*), coalesce(sum(amount), 0),
            coalesce(sum(amount) filter (where kind = 'release'), 0),
            coalesce(sum(amount) filter (where kind = 'recovery'), 0),
            coalesce(sum(amount) filter (where kind = 'rate_change'), 0)
          from entry where publisher_id = statement.publisher_id and month = statement.month)
        """,
    ),
    db_rules.drop("statement_adds_up"),

    // A query's id is now random, so lists go by when it was asked.
    db.step(
      "index_query_by_time",
      """
        create index query_by_time on query (asked_at, id);
        create index query_by_publisher_and_time on query (publisher_id, asked_at, id);
        create index query_by_status_and_time on query (status, asked_at, id);
        drop index query_by_publisher, query_by_status
        """,
    ),

    // The admin's token is a setting, so a stored one would be a second.
    db.step(
      "admin_has_no_stored_token",
      """
        update account set token_hash = null where id = 1;
        alter table account add constraint admin_has_no_stored_token
          check (id <> 1 or token_hash is null)
        """,
    ),

    // An older build would pay for declined orders, so it mustn't start.
    db.step(
      "create_decision",
      """
        alter table orders add declined boolean not null default false;

        create table decision (
          order_id text not null references orders,
          id text not null,
          action text not null,
          publisher_id bigint references account,
          reason text not null,
          at timestamptz not null,
          analyst_id bigint not null references account,
          previous_publisher_id bigint references account,
          primary key (order_id, id),
          unique (order_id, at));

        create table lost_unit (
          publisher_id bigint not null references account,
          order_id text not null,
          number integer not null,
          month text collate "C" not null,
          ordered_line text not null,
          stated numeric(10, 2) not null check (stated > 0),
          primary key (publisher_id, order_id, number))
        """,
    ).block_rollback(),
    db_rules.on_update("decision_is_fixed", "decision", "false"),
    db_rules.on_delete("decision_is_kept", "decision", "false"),

    // Once an order has a publisher, the only update is the one that its last decision calls for.
    db_rules.on_update(
      "only_a_decision_moves_an_order",
      "orders",
      """
        (old.publisher_id is null and not new.declined) or (
          (new.id, new.placed_at, new.month, new.return_days, new.report)
            = (old.id, old.placed_at, old.month, old.return_days, old.report)
          and (new.publisher_id, new.declined) <> (old.publisher_id, old.declined)
          and (old.publisher_id, new.publisher_id, new.declined) = (
            select previous_publisher_id, coalesce(publisher_id, previous_publisher_id),
              action = 'decline'
            from decision where order_id = new.id order by at desc limit 1))
        """,
    ),
    db_rules.drop("referral_is_final"),
    db.step(
      "index_decision_by_publisher",
      """
        create index decision_by_publisher on decision (publisher_id, at, order_id);
        create index decision_by_previous on decision (previous_publisher_id, at, order_id)
        """,
    ),

    // It's null in the entries that are already closed, since their units may have changed again.
    db.step("add_entry_causes", "alter table entry add causes jsonb").ignorable(),
  ]
}
