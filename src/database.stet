// The tables, and the rules that the database itself keeps.
import server/db
import server/db_rules
import server/idempotency_sql

pub type Migrations {}

// At startup the server runs any of these that it hasn't run before. To change a table, add a step
// at the end, and never edit one that has run.
pub Migrations is db.Schema {
  steps = [
    db.app_id("c05eb21da1d9a35e"),
    idempotency_sql.create_table,
    db.step(
      "create_provider",
      "create table provider (id bigserial primary key, name text not null unique)",
    ),
    db.step(
      "create_account",
      """
        create table account (
          id bigserial primary key,
          name text not null,
          provider_id bigint references provider,
          token_hash bytea unique)
        """,
    ),
    // Writers lock this one row. See `access.Turn`.
    db.step(
      "create_turn",
      """
        create table turn (id bigint primary key);
        insert into turn values (1)
        """,
    ),
    db.step(
      "create_contract",
      """
        create extension if not exists btree_gist;
        create table contract (
          id bigserial primary key,
          provider_id bigint not null references provider,
          service text not null,
          starts_on date not null,
          ends_on date check (ends_on >= starts_on),
          hourly_rate numeric(7, 2) not null,
          rounding text not null,
          step_minutes bigint not null,
          constraint one_contract_at_a_time exclude using gist (
            provider_id with =, service with =, daterange(starts_on, ends_on, '[]') with &&))
        """,
    ),
    db.step(
      "create_roster",
      """
        create table roster (
          provider_id bigint not null references provider,
          worker text not null,
          name text not null,
          starts_on date not null,
          ends_on date check (ends_on >= starts_on),
          primary key (provider_id, worker))
        """,
    ),
    db.step(
      "create_order",
      """
        create table resident (id bigserial primary key, name text not null, address text not null);
        create table service_order (
          id bigserial primary key,
          resident_id bigint not null references resident,
          provider_id bigint not null references provider,
          service text not null,
          starts_on date not null,
          ends_on date check (ends_on >= starts_on),
          constraint one_order_a_week exclude using gist (
            resident_id with =,
            service with =,
            daterange(date_trunc('week', starts_on::timestamp)::date, ends_on, '[]') with &&));
        create index order_by_resident on service_order (resident_id);
        create index order_by_provider on service_order (provider_id, id);
        create table order_amount (
          order_id bigint not null references service_order on delete cascade,
          monday date not null,
          weekly_minutes bigint not null,
          carry_limit_minutes bigint not null,
          primary key (order_id, monday))
        """,
    ),
    db.step(
      "create_pause",
      """
        create table pause (
          id bigserial primary key,
          resident_id bigint not null references resident,
          service text,
          starts_on date not null,
          ends_on date check (ends_on >= starts_on),
          reason text not null);
        create index pause_by_resident on pause (resident_id, id)
        """,
    ),
    // A claim is a line as it was sent, and has a claim_day for each day that it touches. A
    // claim_day has no order_id if the claim didn't name one of its provider's orders.
    db.step(
      "create_claim",
      """
        create table batch (
          id bigserial primary key,
          provider_id bigint not null references provider,
          month text not null,
          received_at timestamptz not null);
        create index batch_by_provider on batch (provider_id, id);
        create table claim (
          id bigserial primary key,
          provider_id bigint not null references provider,
          batch_id bigint not null references batch,
          reference text not null,
          order_id bigint not null,
          worker text not null,
          starts_at timestamptz not null,
          ends_at timestamptz not null,
          unique (provider_id, reference));
        create index claim_by_provider on claim (provider_id, id);
        create index claim_by_batch on claim (batch_id, id);
        create index claim_by_order on claim (order_id, id);
        create index claim_by_worker on claim (worker, id);
        create table claim_day (
          claim_id bigint not null references claim,
          day date not null,
          provider_id bigint not null,
          order_id bigint references service_order,
          worker text not null,
          start_minute bigint not null,
          end_minute bigint not null,
          primary key (claim_id, day));
        create index claim_day_by_order on claim_day (order_id, day);
        create index claim_day_by_worker on claim_day (worker, day)
        """,
    ),
    db.step(
      "add_decisions",
      """
        alter table claim_day
          add worked int8multirange not null default int8multirange(),
          add worked_minutes bigint not null default 0,
          add loss text,
          add rounded_minutes bigint not null default 0,
          add paid_minutes bigint not null default 0,
          add amount numeric(12, 2) not null default 0,
          add minutes_left bigint,
          add constraint one_home_at_a_time exclude using gist (worker with =, worked with &&)
            where (worked_minutes > 0) deferrable initially deferred
        """,
    ),
    db.step(
      "add_corrections",
      """
        alter table claim add replaces text, add state text not null default 'standing'
        """,
    ),
    db_rules.always(
      "only_standing_claims_have_days",
      "claim",
      "(state = 'standing') = exists (select 1 from claim_day where claim_id = claim.id)",
    ),
    // A check constraint would also be tested between settlement's two passes.
    db_rules.always("no_pay_without_work", "claim_day", "worked_minutes > 0 or amount = 0"),
    db.step(
      "create_ledger",
      """
        create table ledger (
          id bigserial primary key,
          provider_id bigint not null,
          claim_id bigint not null references claim,
          amount numeric(12, 2) not null,
          cause text not null,
          posted_at timestamptz not null,
          month text not null);
        create index ledger_by_claim on ledger (claim_id);
        create index ledger_by_month on ledger (provider_id, month, id)
        """,
    ),
    db_rules.on_update("ledger_is_never_altered", "ledger", "false"),
    db_rules.on_delete("ledger_is_never_erased", "ledger", "false"),
    db_rules.always(
      "ledger_adds_up",
      "claim",
      """
        (select coalesce(sum(amount), 0) from ledger where claim_id = claim.id)
          = (select coalesce(sum(amount), 0) from claim_day where claim_id = claim.id)
        """,
    ),
    db.step("index_days", "create index claim_day_by_day on claim_day (day)"),
    db.step(
      "add_roster_periods",
      """
        alter table roster
          drop constraint roster_pkey,
          add primary key (provider_id, worker, starts_on),
          add constraint one_period_at_a_time exclude using gist (
            provider_id with =, worker with =, daterange(starts_on, ends_on, '[]') with &&)
        """,
    ),
    db.step("add_void_reason", "alter table claim add void_reason text"),
    db.step(
      "create_agency_zone",
      """
        create table agency_zone (id bigint primary key, name text);
        insert into agency_zone values (1, null)
        """,
    ),
    db.step(
      "create_alert",
      """
        create table alert (
          id bigserial primary key,
          provider_id bigint not null,
          order_id bigint not null references service_order,
          day date not null,
          kind text not null,
          state text not null,
          note text not null,
          is_from_provider boolean not null,
          outcome_note text,
          unique (order_id, day, kind));
        create index alert_by_provider on alert (provider_id, id);
        create index alert_by_state on alert (state, id)
        """,
    ),
    db.step("add_minimum", "alter table contract add minimum_minutes bigint not null default 0"),
    db.step(
      "add_added_minutes",
      "alter table claim_day add added_minutes bigint not null default 0",
    ),
  ]
}
