// The tables, with their constraints and indexes. A table is its `create` step as the ones below it
// have altered it. These are migrations, which database.stet puts in order, so don't edit them.
import server/db

// ## Users and accounts

pub const create_user = db.step(
  "create_user",
  """
    create table app_user (
      id bigserial primary key,
      name text not null,
      role text not null check (role in ('holder', 'staff')),
      token_hash bytea unique);
    insert into app_user (name, role) values ('admin', 'staff')
    """,
)

pub const create_account = db.step(
  "create_account",
  """
    create table account (
      id bigserial primary key,
      name text not null,
      refusal_days integer not null check (refusal_days > 0));
    alter table app_user
      add column account_id bigint references account,
      add check ((role = 'holder') = (account_id is not null))
    """,
)

pub const key_user_by_account =
  db.step("key_user_by_account", "alter table app_user add unique (account_id, id)")

// The foreign key also makes adding a user conflict with revoking its clerk's token, since
// `token_hash` is a key. So no user turns up after its clerk has been shut out.
pub const record_added_by = db.step(
  "record_added_by",
  """
    alter table app_user add column added_by bigint references app_user;
    create index on app_user (added_by, id)
    """,
)

// ## Contracts and authorizations

pub const create_contract = db.step(
  "create_contract",
  """
    create table contract (
      id bigserial primary key,
      account_id bigint not null references account,
      starts_at timestamptz,
      transport_base numeric(16, 2) not null,
      transport_per_kg numeric(16, 2) not null,
      dangerous_goods numeric(16, 2) not null,
      dry_ice numeric(16, 2) not null,
      oversize numeric(16, 2) not null,
      saturday_delivery numeric(16, 2) not null,
      unique (account_id, id))
    """,
)

pub const create_authorization = db.step(
  "create_authorization",
  """
    create table standing_authorization (
      id bigserial primary key,
      account_id bigint not null references account,
      kind text not null,
      sender_id bigint references account,
      granted_at timestamptz not null,
      granted_by bigint not null references app_user,
      revoked_at timestamptz,
      unique (account_id, id));
    create index on standing_authorization (account_id, granted_at);
    create index on standing_authorization (account_id, kind, sender_id)
    """,
)

pub const granted_by_own_holder = db.step(
  "granted_by_own_holder",
  """
    alter table standing_authorization add constraint granted_by_own_holder
      foreign key (account_id, granted_by) references app_user (account_id, id)
    """,
)

// ## Shipments

pub const create_shipment = db.step(
  "create_shipment",
  """
    create table shipment (
      id bigserial primary key,
      tracking_number text not null unique,
      sender_id bigint not null references account,
      receiver_id bigint references account,
      transport_payer_id bigint not null references account,
      duty_payer_id bigint not null references account,
      handling_payer_id bigint not null references account,
      weight_grams integer not null,
      shipped_at timestamptz not null)
    """,
)

// This is for `rules.check_revocation`.
pub const index_ship_times = db.step(
  "index_ship_times",
  "create index concurrently if not exists shipment_by_time on shipment (shipped_at)",
)

// ## Charges, their lines and invoices

// The line's statuses, `live_once` and `never_returns` are no longer as they are here. Today's are
// in `withdraw_lines` and `reprice_lines`.
pub const create_charge = db.step(
  "create_charge",
  """
    create table charge (
      id bigserial primary key,
      shipment_id bigint not null references shipment,
      kind text not null check (kind in ('transport', 'duty', 'handling')),
      duty_paid numeric(16, 2) check ((kind = 'duty') = (duty_paid is not null)),
      customs_entry text check ((kind = 'duty') = (customs_entry is not null)),
      service text check ((kind = 'handling') = (service is not null)));
    create unique index charged_once
      on charge (shipment_id, kind, coalesce(customs_entry, service, ''));

    create table line (
      id bigserial primary key,
      charge_id bigint not null references charge,
      account_id bigint not null references account,
      role text not null check (role in ('sender', 'receiver', 'third_party')),
      contract_id bigint not null,
      authorization_id bigint,
      amount numeric(16, 2) not null check (amount >= 0),
      is_rebill boolean not null,
      status text not null check (status in ('pending', 'invoiced', 'credited')),
      constraint never_returns unique (charge_id, account_id),
      constraint sender_is_never_released check (role <> 'sender' or status <> 'credited'),
      constraint own_contract foreign key (account_id, contract_id)
        references contract (account_id, id),
      constraint own_authorization foreign key (account_id, authorization_id)
        references standing_authorization (account_id, id));
    create unique index live_once on line (charge_id) where status <> 'credited'
    """,
)

// `withdraw_lines` has since replaced this check, which Postgres named `line_check`.
pub const create_invoice = db.step(
  "create_invoice",
  """
    create table invoice (
      id bigserial primary key,
      account_id bigint not null references account,
      issued_at timestamptz not null,
      refuse_by timestamptz not null,
      total numeric(16, 2) not null,
      unique (account_id, id));
    alter table line
      add column invoice_id bigint,
      add check ((status = 'pending') = (invoice_id is null)),
      add constraint own_invoice foreign key (account_id, invoice_id)
        references invoice (account_id, id);
    create index on line (invoice_id, id) where invoice_id is not null;
    create index on line (account_id, id) where status = 'pending'
    """,
)

pub const index_worklist = db.step(
  "index_worklist",
  """
    create index line_seeking_payer on line (charge_id)
      where status = 'pending'
        or status = 'invoiced' and is_rebill and role <> 'sender' and authorization_id is null;
    create index on refusal (charge_id)
    """,
)

pub const withdraw_lines = db.step(
  "withdraw_lines",
  """
    alter table line
      drop constraint line_status_check,
      add constraint line_status_check
        check (status in ('pending', 'invoiced', 'credited', 'withdrawn')),
      drop constraint line_check,
      add constraint line_check
        check (status = 'withdrawn' or (status = 'pending') = (invoice_id is null));
    drop index live_once;
    create unique index live_once on line (charge_id) where status in ('pending', 'invoiced')
    """,
)

// A line from before this has no `priced_grams`, and was priced by its waybill's weight.
pub const reprice_lines = db.step(
  "reprice_lines",
  """
    alter table line
      add column priced_grams integer,
      add column replaces bigint references line,
      add unique (charge_id, id),
      drop constraint never_returns;
    create unique index never_returns on line (charge_id, account_id) where status <> 'withdrawn'
    """,
)

// ## Refusals

pub const create_refusal = db.step(
  "create_refusal",
  """
    create table refusal (
      id bigserial primary key,
      line_id bigint not null unique references line,
      charge_id bigint not null references charge,
      account_id bigint not null references account,
      invoice_id bigint not null references invoice,
      reason text not null,
      verdict text not null,
      credit numeric(16, 2) not null check (verdict = 'upheld' or credit = 0),
      refused_at timestamptz not null,
      refused_by bigint not null references app_user);
    create index on refusal (account_id, id);
    create index on refusal (invoice_id)
    """,
)

pub const refused_by_own_holder = db.step(
  "refused_by_own_holder",
  """
    alter table refusal add constraint refused_by_own_holder
      foreign key (account_id, refused_by) references app_user (account_id, id)
    """,
)

// ## Corrections

// `record_restores` has since replaced `one_figure_or_void`. An older build would leave these
// credits off its invoices, so it mustn't start.
pub const create_correction = db.step(
  "create_correction",
  """
    create table correction (
      id bigserial primary key,
      charge_id bigint not null references charge,
      reason text not null,
      void boolean not null,
      duty_paid numeric(16, 2),
      weight_grams integer,
      corrected_at timestamptz not null,
      corrected_by bigint not null references app_user,
      line_id bigint not null references line,
      account_id bigint not null references account,
      withdrew boolean not null,
      credit numeric(16, 2) not null,
      invoice_id bigint references invoice,
      constraint one_figure_or_void
        check (num_nonnulls(duty_paid, weight_grams) = case when void then 0 else 1 end),
      constraint credits_only_what_it_withdrew
        check (withdrew or credit = 0 and invoice_id is null));
    create unique index withdrawn_once on correction (line_id) where withdrew;
    create index on correction (charge_id, id);
    create index on correction (account_id, id);
    create index on correction (invoice_id) where invoice_id is not null
    """,
).block_rollback()

// An older build would take a restore for a correction that has lost its figure, so it mustn't
// start. This also stops `rules.check_new_figure` from running for a restore.
pub const record_restores = db.step(
  "record_restores",
  """
    alter table correction
      add column restored boolean not null default false,
      drop constraint one_figure_or_void,
      add constraint one_figure_or_void
        check (num_nonnulls(duty_paid, weight_grams) = case when void or restored then 0 else 1 end),
      add constraint restore_withdraws_nothing check (not (restored and (void or withdrew)));
    drop trigger check_new_figure on correction;
    create constraint trigger check_new_figure after insert on correction
      deferrable initially deferred for each row when (not (new.void or new.restored))
      execute function check_new_figure()
    """,
).block_rollback()
