// The tables. `stet test` checks every statement in the program against them.
import server/db
import server/db_rules
import server/idempotency_sql

pub type Migrations {}

// At startup the server runs any of these that it hasn't run before. To change a table, add a step
// at the end, and never edit one that has run. For a rule that spans rows, such as a total, add a
// step from server/db_rules (`stet doc SQL-RULES.checked`).
pub Migrations is db.Schema {
  steps = [
    // Another app has another id, so neither starts on the other's database. Only change it if you
    // copy this project to begin a new app.
    db.app_id("4e3d083a6ef38ebb"),
    idempotency_sql.create_table,
    db.step(
      "create_user",
      """
        create table app_user (
          id bigserial primary key,
          name text not null,
          role text not null check (role in ('holder', 'staff')),
          token_hash bytea unique);
        insert into app_user (name, role) values ('admin', 'staff')
        """,
    ),
    db.step(
      "create_account",
      """
        create table account (
          id bigserial primary key,
          name text not null,
          refusal_days integer not null check (refusal_days > 0));
        alter table app_user
          add column account_id bigint references account,
          add check ((role = 'holder') = (account_id is not null))
        """,
    ),
    db.step(
      "create_contract",
      """
        create table contract (
          id bigserial primary key,
          account_id bigint not null references account,
          starts_at timestamptz,
          transport_base numeric(16, 2) not null,
          transport_per_kg numeric(16, 2) not null,
          dangerous_goods numeric(16, 2) not null,
          dry_ice numeric(16, 2) not null,
          oversize numeric(16, 2) not null,
          saturday_delivery numeric(16, 2) not null,
          unique (account_id, id))
        """,
    ),
    db.step(
      "create_authorization",
      """
        create table standing_authorization (
          id bigserial primary key,
          account_id bigint not null references account,
          kind text not null,
          sender_id bigint references account,
          granted_at timestamptz not null,
          granted_by bigint not null references app_user,
          revoked_at timestamptz,
          unique (account_id, id));
        create index on standing_authorization (account_id, granted_at);
        create index on standing_authorization (account_id, kind, sender_id)
        """,
    ),
    db.step(
      "create_shipment",
      """
        create table shipment (
          id bigserial primary key,
          tracking_number text not null unique,
          sender_id bigint not null references account,
          receiver_id bigint references account,
          transport_payer_id bigint not null references account,
          duty_payer_id bigint not null references account,
          handling_payer_id bigint not null references account,
          weight_grams integer not null,
          shipped_at timestamptz not null)
        """,
    ),
    db.step(
      "create_charge",
      """
        create table charge (
          id bigserial primary key,
          shipment_id bigint not null references shipment,
          kind text not null check (kind in ('transport', 'duty', 'handling')),
          duty_paid numeric(16, 2) check ((kind = 'duty') = (duty_paid is not null)),
          customs_entry text check ((kind = 'duty') = (customs_entry is not null)),
          service text check ((kind = 'handling') = (service is not null)));
        create unique index charged_once
          on charge (shipment_id, kind, coalesce(customs_entry, service, ''));

        create table line (
          id bigserial primary key,
          charge_id bigint not null references charge,
          account_id bigint not null references account,
          role text not null check (role in ('sender', 'receiver', 'third_party')),
          contract_id bigint not null,
          authorization_id bigint,
          amount numeric(16, 2) not null check (amount >= 0),
          is_rebill boolean not null,
          status text not null check (status in ('pending', 'invoiced', 'credited')),
          constraint never_returns unique (charge_id, account_id),
          constraint sender_is_never_released check (role <> 'sender' or status <> 'credited'),
          constraint own_contract foreign key (account_id, contract_id)
            references contract (account_id, id),
          constraint own_authorization foreign key (account_id, authorization_id)
            references standing_authorization (account_id, id));
        create unique index live_once on line (charge_id) where status <> 'credited'
        """,
    ),
    db_rules.always(
      "charge_has_payer",
      "charge",
      "exists (select 1 from line where charge_id = charge.id and status <> 'credited')",
    ),
    db_rules.always(
      "duty_passes_through",
      "charge",
      "not exists (select 1 from line where charge_id = charge.id and amount <> charge.duty_paid)",
    ),
    db.step(
      "create_invoice",
      """
        create table invoice (
          id bigserial primary key,
          account_id bigint not null references account,
          issued_at timestamptz not null,
          refuse_by timestamptz not null,
          total numeric(16, 2) not null,
          unique (account_id, id));
        alter table line
          add column invoice_id bigint,
          add check ((status = 'pending') = (invoice_id is null)),
          add constraint own_invoice foreign key (account_id, invoice_id)
            references invoice (account_id, id);
        create index on line (invoice_id, id) where invoice_id is not null;
        create index on line (account_id, id) where status = 'pending'
        """,
    ),
    db_rules.always(
      "invoice_adds_up",
      "invoice",
      "total = (select sum(amount) from line where invoice_id = invoice.id)",
    ),
    db_rules.on_update(
      "line_only_moves_on",
      "line",
      """
        (new.charge_id, new.account_id, new.role, new.amount)
          = (old.charge_id, old.account_id, old.role, old.amount)
        and (old.status = 'pending' and new.status = 'invoiced'
          or new.status = 'credited' and new.invoice_id = old.invoice_id)
        """,
    ),
    db_rules.on_delete("line_is_kept", "line", "false"),
    db.step(
      "create_refusal",
      """
        create table refusal (
          id bigserial primary key,
          line_id bigint not null unique references line,
          charge_id bigint not null references charge,
          account_id bigint not null references account,
          invoice_id bigint not null references invoice,
          reason text not null,
          verdict text not null,
          credit numeric(16, 2) not null check (verdict = 'upheld' or credit = 0),
          refused_at timestamptz not null,
          refused_by bigint not null references app_user);
        create index on refusal (account_id, id);
        create index on refusal (invoice_id)
        """,
    ),
    db_rules.always(
      "credited_in_full_if_upheld",
      "line",
      """
        (status = 'credited') = exists (
          select 1 from refusal where line_id = line.id and verdict = 'upheld')
        and not exists (
          select 1 from refusal where line_id = line.id and verdict = 'upheld'
            and (credit <> line.amount or invoice_id <> line.invoice_id))
        """,
    ),
    db.step(
      "index_worklist",
      """
        create index line_seeking_payer on line (charge_id)
          where status = 'pending'
            or status = 'invoiced' and is_rebill and role <> 'sender' and authorization_id is null;
        create index on refusal (charge_id)
        """,
    ),

    // Most rules from here on check a row once, as it's added, and then keep it and the rows that
    // it was checked against from changing. That costs less than `always`, which would also look
    // for lines to check at each new waybill and contract.

    // ## Who is billed
    db_rules.on_insert(
      "role_matches_waybill",
      "line",
      """
        new.role = (
          select case new.account_id
            when shipment.sender_id then 'sender'
            when shipment.receiver_id then 'receiver'
            else 'third_party' end
          from charge join shipment on shipment.id = charge.shipment_id
          where charge.id = new.charge_id)
        """,
    ),
    db_rules.on_insert(
      "payer_is_next_in_turn",
      "line",
      """
        (new.account_id, new.is_rebill) = (
          select payer.id, payer.turn > 1
          from charge join shipment on shipment.id = charge.shipment_id, lateral (values
            (1, case charge.kind
              when 'transport' then shipment.transport_payer_id
              when 'duty' then shipment.duty_payer_id
              when 'handling' then shipment.handling_payer_id end),
            (2, case when charge.kind = 'duty' or exists (
              select 1 from standing_authorization given
              where given.account_id = shipment.receiver_id and given.kind = charge.kind
                and (given.sender_id is null or given.sender_id = shipment.sender_id)
                and given.granted_at <= shipment.shipped_at
                and (given.revoked_at is null or shipment.shipped_at < given.revoked_at)
            ) then shipment.receiver_id end),
            (3, shipment.sender_id)
          ) payer (turn, id)
          where charge.id = new.charge_id and payer.id is not null and not exists (
            select 1 from line
            where line.charge_id = new.charge_id and line.account_id = payer.id
              and line.id < new.id and line.status = 'credited')
          order by payer.turn limit 1)
        """,
    ),
    db_rules.on_update("shipment_is_final", "shipment", "false"),
    db_rules.on_delete("shipment_is_kept", "shipment", "false"),
    db_rules.on_update("charge_is_final", "charge", "false"),
    db_rules.on_delete("charge_is_kept", "charge", "false"),

    // ## At what price
    db_rules.on_insert(
      "priced_by_contract_in_force",
      "line",
      """
        (new.contract_id, new.amount) = (
          select contract.id, case coalesce(charge.service, charge.kind)
            when 'transport' then contract.transport_base
              + contract.transport_per_kg * ceil(shipment.weight_grams / 1000.0)
            when 'duty' then charge.duty_paid
            when 'dangerous_goods' then contract.dangerous_goods
            when 'dry_ice' then contract.dry_ice
            when 'oversize' then contract.oversize
            when 'saturday_delivery' then contract.saturday_delivery end
          from charge join shipment on shipment.id = charge.shipment_id, contract
          where charge.id = new.charge_id and contract.account_id = new.account_id
            and (contract.starts_at is null or contract.starts_at <= shipment.shipped_at)
          order by contract.starts_at desc nulls last, contract.id desc limit 1)
        """,
    ),
    db_rules.on_update(
      "line_keeps_its_terms",
      "line",
      """
        (new.id, new.contract_id, new.authorization_id, new.is_rebill)
          is not distinct from (old.id, old.contract_id, old.authorization_id, old.is_rebill)
        """,
    ),
    db_rules.on_update("contract_is_final", "contract", "false"),
    db_rules.on_delete("contract_is_kept", "contract", "false"),
    db_rules.always(
      "one_opening_contract",
      "account",
      "(select count(*) from contract where account_id = account.id and starts_at is null) = 1",
    ),

    // ## What was authorized
    db_rules.on_insert(
      "authorized_as_shipped",
      "line",
      """
        new.authorization_id is not distinct from (
          select min(given.id)
          from charge join shipment on shipment.id = charge.shipment_id, standing_authorization given
          where charge.id = new.charge_id
            and given.account_id = new.account_id and given.kind = charge.kind
            and (given.sender_id is null or given.sender_id = shipment.sender_id)
            and given.granted_at <= shipment.shipped_at
            and (given.revoked_at is null or shipment.shipped_at < given.revoked_at))
        """,
    ),
    db_rules.on_update(
      "authorization_only_ends",
      "standing_authorization",
      """
        (new.id, new.account_id, new.kind, new.sender_id, new.granted_at, new.granted_by)
          is not distinct from
            (old.id, old.account_id, old.kind, old.sender_id, old.granted_at, old.granted_by)
        and (old.revoked_at is null or new.revoked_at = old.revoked_at)
        """,
    ),
    db_rules.on_delete("authorization_is_kept", "standing_authorization", "false"),
    db.step("key_user_by_account", "alter table app_user add unique (account_id, id)"),
    db.step(
      "granted_by_own_holder",
      """
        alter table standing_authorization add constraint granted_by_own_holder
          foreign key (account_id, granted_by) references app_user (account_id, id)
        """,
    ),

    // ## The trail of refusals
    db_rules.on_insert(
      "deadline_is_the_accounts",
      "invoice",
      """
        new.refuse_by = new.issued_at
          + interval '24 hours' * (select refusal_days from account where id = new.account_id)
        """,
    ),
    db_rules.on_update("invoice_is_final", "invoice", "false"),
    db_rules.on_delete("invoice_is_kept", "invoice", "false"),
    db_rules.on_insert(
      "refusal_matches_line",
      "refusal",
      """
        (new.charge_id, new.account_id, new.invoice_id)
          = (select charge_id, account_id, invoice_id from line where id = new.line_id)
        """,
    ),
    db.step(
      "refused_by_own_holder",
      """
        alter table refusal add constraint refused_by_own_holder
          foreign key (account_id, refused_by) references app_user (account_id, id)
        """,
    ),
    // This asks the waybill who the sender is, since an older line's role was never checked.
    db_rules.on_insert(
      "verdict_follows_from_facts",
      "refusal",
      """
        new.verdict = (
          select case
            when line.account_id = shipment.sender_id then 'last_resort'
            when line.authorization_id is not null then 'authorized'
            when new.refused_at > invoice.refuse_by then 'too_late'
            else 'upheld' end
          from line
            join invoice on invoice.id = line.invoice_id
            join charge on charge.id = line.charge_id
            join shipment on shipment.id = charge.shipment_id
          where line.id = new.line_id)
        """,
    ),
    db_rules.on_update("refusal_is_final", "refusal", "false"),
    db_rules.on_delete("refusal_is_kept", "refusal", "false"),
  ]
}
