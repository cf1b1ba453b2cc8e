// The tables. `stet test` checks every statement in the program against them.
import server/db
import server/idempotency_sql

pub type Migrations {}

// At startup the server runs any of these that it hasn't run before. To change a table, add a step
// at the end, and never edit one that has run. For a rule that spans rows, such as a total, add a
// step from server/db_rules (`stet doc SQL-RULES.checked`).
pub Migrations is db.Schema {
  steps = [
    // Another app has another id, so neither starts on the other's database. Only change it if you
    // copy this project to begin a new app.
    db.app_id("4e3d083a6ef38ebb"),
    idempotency_sql.create_table,
    db.step(
      "create_user",
      """
        create table app_user (
          id bigserial primary key,
          name text not null,
          role text not null check (role in ('holder', 'staff')),
          token_hash bytea unique);
        insert into app_user (name, role) values ('admin', 'staff')
        """,
    ),
    db.step(
      "create_account",
      """
        create table account (
          id bigserial primary key,
          name text not null,
          refusal_days integer not null check (refusal_days > 0));
        alter table app_user
          add column account_id bigint references account,
          add check ((role = 'holder') = (account_id is not null))
        """,
    ),
    db.step(
      "create_contract",
      """
        create table contract (
          id bigserial primary key,
          account_id bigint not null references account,
          starts_at timestamptz,
          transport_base numeric(16, 2) not null,
          transport_per_kg numeric(16, 2) not null,
          dangerous_goods numeric(16, 2) not null,
          dry_ice numeric(16, 2) not null,
          oversize numeric(16, 2) not null,
          saturday_delivery numeric(16, 2) not null,
          unique (account_id, id))
        """,
    ),
    db.step(
      "create_authorization",
      """
        create table standing_authorization (
          id bigserial primary key,
          account_id bigint not null references account,
          kind text not null,
          sender_id bigint references account,
          granted_at timestamptz not null,
          granted_by bigint not null references app_user,
          revoked_at timestamptz,
          unique (account_id, id));
        create index on standing_authorization (account_id, granted_at);
        create index on standing_authorization (account_id, kind, sender_id)
        """,
    ),
    db.step(
      "create_shipment",
      """
        create table shipment (
          id bigserial primary key,
          tracking_number text not null unique,
          sender_id bigint not null references account,
          receiver_id bigint references account,
          transport_payer_id bigint not null references account,
          duty_payer_id bigint not null references account,
          handling_payer_id bigint not null references account,
          weight_grams integer not null,
          shipped_at timestamptz not null)
        """,
    ),
  ]
}
