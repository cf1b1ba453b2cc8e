// The tables. `stet test` checks every statement in the program against them.
import server/db
import server/db_rules
import server/idempotency_sql

pub type Migrations {}

// At startup the server runs any of these that it hasn't run before. To change a table, add a step
// at the end, and never edit one that has run. For a rule that spans rows, such as a total, add a
// step from server/db_rules (`stet doc SQL-RULES.checked`).
pub Migrations is db.Schema {
  steps = [
    // Another app has another id, so neither starts on the other's database. Only change it if you
    // copy this project to begin a new app.
    db.app_id("4e3d083a6ef38ebb"),
    idempotency_sql.create_table,
    db.step(
      "create_user",
      """
        create table app_user (
          id bigserial primary key,
          name text not null,
          role text not null check (role in ('holder', 'staff')),
          token_hash bytea unique);
        insert into app_user (name, role) values ('admin', 'staff')
        """,
    ),
    db.step(
      "create_account",
      """
        create table account (
          id bigserial primary key,
          name text not null,
          refusal_days integer not null check (refusal_days > 0));
        alter table app_user
          add column account_id bigint references account,
          add check ((role = 'holder') = (account_id is not null))
        """,
    ),
    db.step(
      "create_contract",
      """
        create table contract (
          id bigserial primary key,
          account_id bigint not null references account,
          starts_at timestamptz,
          transport_base numeric(16, 2) not null,
          transport_per_kg numeric(16, 2) not null,
          dangerous_goods numeric(16, 2) not null,
          dry_ice numeric(16, 2) not null,
          oversize numeric(16, 2) not null,
          saturday_delivery numeric(16, 2) not null,
          unique (account_id, id))
        """,
    ),
    db.step(
      "create_authorization",
      """
        create table standing_authorization (
          id bigserial primary key,
          account_id bigint not null references account,
          kind text not null,
          sender_id bigint references account,
          granted_at timestamptz not null,
          granted_by bigint not null references app_user,
          revoked_at timestamptz,
          unique (account_id, id));
        create index on standing_authorization (account_id, granted_at);
        create index on standing_authorization (account_id, kind, sender_id)
        """,
    ),
    db.step(
      "create_shipment",
      """
        create table shipment (
          id bigserial primary key,
          tracking_number text not null unique,
          sender_id bigint not null references account,
          receiver_id bigint references account,
          transport_payer_id bigint not null references account,
          duty_payer_id bigint not null references account,
          handling_payer_id bigint not null references account,
          weight_grams integer not null,
          shipped_at timestamptz not null)
        """,
    ),
    db.step(
      "create_charge",
      """
        create table charge (
          id bigserial primary key,
          shipment_id bigint not null references shipment,
          kind text not null check (kind in ('transport', 'duty', 'handling')),
          duty_paid numeric(16, 2) check ((kind = 'duty') = (duty_paid is not null)),
          customs_entry text check ((kind = 'duty') = (customs_entry is not null)),
          service text check ((kind = 'handling') = (service is not null)));
        create unique index charged_once
          on charge (shipment_id, kind, coalesce(customs_entry, service, ''));

        create table line (
          id bigserial primary key,
          charge_id bigint not null references charge,
          account_id bigint not null references account,
          role text not null check (role in ('sender', 'receiver', 'third_party')),
          contract_id bigint not null,
          authorization_id bigint,
          amount numeric(16, 2) not null check (amount >= 0),
          is_rebill boolean not null,
          status text not null check (status in ('pending', 'invoiced', 'credited')),
          constraint never_returns unique (charge_id, account_id),
          constraint sender_is_never_released check (role <> 'sender' or status <> 'credited'),
          constraint own_contract foreign key (account_id, contract_id)
            references contract (account_id, id),
          constraint own_authorization foreign key (account_id, authorization_id)
            references standing_authorization (account_id, id));
        create unique index live_once on line (charge_id) where status <> 'credited'
        """,
    ),
    db_rules.always(
      "charge_has_payer",
      "charge",
      "exists (select 1 from line where charge_id = charge.id and status <> 'credited')",
    ),
    db_rules.always(
      "duty_passes_through",
      "charge",
      "not exists (select 1 from line where charge_id = charge.id and amount <> charge.duty_paid)",
    ),
    db.step(
      "create_invoice",
      """
        create table invoice (
          id bigserial primary key,
          account_id bigint not null references account,
          issued_at timestamptz not null,
          refuse_by timestamptz not null,
          total numeric(16, 2) not null,
          unique (account_id, id));
        alter table line
          add column invoice_id bigint,
          add check ((status = 'pending') = (invoice_id is null)),
          add constraint own_invoice foreign key (account_id, invoice_id)
            references invoice (account_id, id);
        create index on line (invoice_id, id) where invoice_id is not null;
        create index on line (account_id, id) where status = 'pending'
        """,
    ),
    db_rules.always(
      "invoice_adds_up",
      "invoice",
      "total = (select sum(amount) from line where invoice_id = invoice.id)",
    ),
    db_rules.on_update(
      "line_only_moves_on",
      "line",
      """
        (new.charge_id, new.account_id, new.role, new.amount)
          = (old.charge_id, old.account_id, old.role, old.amount)
        and (old.status = 'pending' and new.status = 'invoiced'
          or new.status = 'credited' and new.invoice_id = old.invoice_id)
        """,
    ),
    db_rules.on_delete("line_is_kept", "line", "false"),
    db.step(
      "create_refusal",
      """
        create table refusal (
          id bigserial primary key,
          line_id bigint not null unique references line,
          charge_id bigint not null references charge,
          account_id bigint not null references account,
          invoice_id bigint not null references invoice,
          reason text not null,
          verdict text not null,
          credit numeric(16, 2) not null check (verdict = 'upheld' or credit = 0),
          refused_at timestamptz not null,
          refused_by bigint not null references app_user);
        create index on refusal (account_id, id);
        create index on refusal (invoice_id)
        """,
    ),
    db_rules.always(
      "credited_in_full_if_upheld",
      "line",
      """
        (status = 'credited') = exists (
          select 1 from refusal where line_id = line.id and verdict = 'upheld')
        and not exists (
          select 1 from refusal where line_id = line.id and verdict = 'upheld'
            and (credit <> line.amount or invoice_id <> line.invoice_id))
        """,
    ),
    db.step(
      "index_worklist",
      """
        create index line_seeking_payer on line (charge_id)
          where status = 'pending'
            or status = 'invoiced' and is_rebill and role <> 'sender' and authorization_id is null;
        create index on refusal (charge_id)
        """,
    ),

    // ## What lines and refusals rest on
    // The triggers below check each of those just once, so none of this may change afterward.
    db_rules.on_update("shipment_is_final", "shipment", "false"),
    db_rules.on_delete("shipment_is_kept", "shipment", "false"),
    db_rules.on_update("charge_is_final", "charge", "false"),
    db_rules.on_delete("charge_is_kept", "charge", "false"),

    db_rules.on_update(
      "line_keeps_its_terms",
      "line",
      """
        (new.id, new.contract_id, new.authorization_id, new.is_rebill)
          is not distinct from (old.id, old.contract_id, old.authorization_id, old.is_rebill)
        """,
    ),
    db_rules.on_update("contract_is_final", "contract", "false"),
    db_rules.on_delete("contract_is_kept", "contract", "false"),
    db_rules.always(
      "one_opening_contract",
      "account",
      "(select count(*) from contract where account_id = account.id and starts_at is null) = 1",
    ),

    db_rules.on_update(
      "authorization_only_ends",
      "standing_authorization",
      """
        (new.id, new.account_id, new.kind, new.sender_id, new.granted_at, new.granted_by)
          is not distinct from
            (old.id, old.account_id, old.kind, old.sender_id, old.granted_at, old.granted_by)
        and (old.revoked_at is null or new.revoked_at = old.revoked_at)
        """,
    ),
    db_rules.on_delete("authorization_is_kept", "standing_authorization", "false"),
    db.step("key_user_by_account", "alter table app_user add unique (account_id, id)"),
    db.step(
      "granted_by_own_holder",
      """
        alter table standing_authorization add constraint granted_by_own_holder
          foreign key (account_id, granted_by) references app_user (account_id, id)
        """,
    ),

    db_rules.on_insert(
      "deadline_is_the_accounts",
      "invoice",
      """
        new.refuse_by = new.issued_at
          + interval '24 hours' * (select refusal_days from account where id = new.account_id)
        """,
    ),
    db_rules.on_update("invoice_is_final", "invoice", "false"),
    db_rules.on_delete("invoice_is_kept", "invoice", "false"),
    db_rules.on_insert(
      "refusal_matches_line",
      "refusal",
      """
        (new.charge_id, new.account_id, new.invoice_id)
          = (select charge_id, account_id, invoice_id from line where id = new.line_id)
        """,
    ),
    db.step(
      "refused_by_own_holder",
      """
        alter table refusal add constraint refused_by_own_holder
          foreign key (account_id, refused_by) references app_user (account_id, id)
        """,
    ),
    db_rules.on_update("refusal_is_final", "refusal", "false"),
    db_rules.on_delete("refusal_is_kept", "refusal", "false"),

    // ## Each new line and verdict, worked out again from the saved rows
    // These are plain triggers, because db_rules has all writers take turns if a rule joins one
    // table through another. A connection keeps its plans, so the settings stop it from planning a
    // scan while the tables are small.
    // They raise db_rules' own code, so that a bug of ours gets a 500 and isn't blamed on the
    // caller.
    db.step(
      "check_new_line",
      """
        create function check_new_line() returns trigger language plpgsql
          set search_path from current set enable_seqscan = off set jit = off
        as $$
        declare
          item charge;
          waybill shipment;
          terms contract;
          named_id bigint;
          payer_id bigint;
          released bigint[];
          own_authorization bigint;
          receiver_authorized boolean;
          broken text;
        begin
          select * into strict item from charge where id = new.charge_id;
          select * into strict waybill from shipment where id = item.shipment_id;
          select * into strict terms from contract
            where account_id = new.account_id and (starts_at is null or starts_at <= waybill.shipped_at)
            order by starts_at desc nulls last, id desc limit 1;
          select min(id) filter (where account_id = new.account_id),
              bool_or(account_id = waybill.receiver_id)
            into own_authorization, receiver_authorized from standing_authorization
            where account_id in (new.account_id, waybill.receiver_id) and kind = item.kind
              and (sender_id is null or sender_id = waybill.sender_id)
              and granted_at <= waybill.shipped_at
              and (revoked_at is null or waybill.shipped_at < revoked_at);
          released := array(
            select account_id from line
            where charge_id = new.charge_id and status = 'credited' and id < new.id);

          named_id := case item.kind
            when 'transport' then waybill.transport_payer_id
            when 'duty' then waybill.duty_payer_id
            when 'handling' then waybill.handling_payer_id end;
          payer_id := case
            when named_id <> all(released) then named_id
            when waybill.receiver_id <> all(released) and (item.kind = 'duty' or receiver_authorized)
              then waybill.receiver_id
            else waybill.sender_id end;

          broken := case
            when new.role <> case new.account_id
                when waybill.sender_id then 'sender'
                when waybill.receiver_id then 'receiver'
                else 'third_party' end
              then 'role_matches_waybill'
            when (new.account_id, new.is_rebill) <> (payer_id, cardinality(released) > 0)
              then 'payer_is_next_in_turn'
            when new.authorization_id is distinct from own_authorization
              then 'authorized_as_shipped'
            when (new.contract_id, new.amount) is distinct from (terms.id,
              case coalesce(item.service, item.kind)
                when 'transport'
                  then terms.transport_base + terms.transport_per_kg * ceil(waybill.weight_grams / 1000.0)
                when 'duty' then item.duty_paid
                when 'dangerous_goods' then terms.dangerous_goods
                when 'dry_ice' then terms.dry_ice
                when 'oversize' then terms.oversize
                when 'saturday_delivery' then terms.saturday_delivery end)
              then 'priced_by_contract_in_force' end;
          if broken is not null then raise sqlstate '23R01' using constraint = broken; end if;
          return null;
        end $$;
        create constraint trigger check_new_line after insert on line
          deferrable initially deferred for each row execute function check_new_line()
        """,
    ),
    // This asks the waybill who the sender is, since an older line's role was never checked.
    db.step(
      "check_new_verdict",
      """
        create function check_new_verdict() returns trigger language plpgsql
          set search_path from current set enable_seqscan = off set jit = off
        as $$ begin
          if new.verdict is distinct from (
            select case
              when line.account_id = shipment.sender_id then 'last_resort'
              when line.authorization_id is not null then 'authorized'
              when new.refused_at > invoice.refuse_by then 'too_late'
              else 'upheld' end
            from line
              join invoice on invoice.id = line.invoice_id
              join charge on charge.id = line.charge_id
              join shipment on shipment.id = charge.shipment_id
            where line.id = new.line_id)
          then raise sqlstate '23R01' using constraint = 'verdict_follows_from_facts'; end if;
          return null;
        end $$;
        create constraint trigger check_new_verdict after insert on refusal
          deferrable initially deferred for each row execute function check_new_verdict()
        """,
    ),

    // ## Who added each user
    // The foreign key also makes adding a user conflict with revoking its clerk's token, since
    // `token_hash` is a key. So no user turns up after its clerk has been shut out.
    db.step(
      "record_added_by",
      """
        alter table app_user add column added_by bigint references app_user;
        create index on app_user (added_by, id)
        """,
    ),

    // ## Corrections, and the lines that they withdraw
    // An older build would leave their credits off its invoices, so it mustn't start.
    db.step(
      "create_correction",
      """
        create table correction (
          id bigserial primary key,
          charge_id bigint not null references charge,
          reason text not null,
          void boolean not null,
          duty_paid numeric(16, 2),
          weight_grams integer,
          corrected_at timestamptz not null,
          corrected_by bigint not null references app_user,
          line_id bigint not null references line,
          account_id bigint not null references account,
          withdrew boolean not null,
          credit numeric(16, 2) not null,
          invoice_id bigint references invoice,
          constraint one_figure_or_void
            check (num_nonnulls(duty_paid, weight_grams) = case when void then 0 else 1 end),
          constraint credits_only_what_it_withdrew
            check (withdrew or credit = 0 and invoice_id is null));
        create unique index withdrawn_once on correction (line_id) where withdrew;
        create index on correction (charge_id, id);
        create index on correction (account_id, id);
        create index on correction (invoice_id) where invoice_id is not null
        """,
    ).block_rollback(),
    db_rules.on_update("correction_is_final", "correction", "false"),
    db_rules.on_delete("correction_is_kept", "correction", "false"),

    db.step(
      "withdraw_lines",
      """
        alter table line
          drop constraint line_status_check,
          add constraint line_status_check
            check (status in ('pending', 'invoiced', 'credited', 'withdrawn')),
          drop constraint line_check,
          add constraint line_check
            check (status = 'withdrawn' or (status = 'pending') = (invoice_id is null));
        drop index live_once;
        create unique index live_once on line (charge_id) where status in ('pending', 'invoiced')
        """,
    ),
    db_rules.on_update(
      "line_only_moves_on_or_out",
      "line",
      """
        (new.charge_id, new.account_id, new.role, new.amount)
          = (old.charge_id, old.account_id, old.role, old.amount)
        and (old.status = 'pending' and new.status = 'invoiced'
          or old.status in ('pending', 'invoiced') and new.status in ('credited', 'withdrawn')
            and new.invoice_id is not distinct from old.invoice_id)
        """,
    ),
    db_rules.drop("line_only_moves_on"),
    db_rules.always(
      "charge_has_payer_unless_void",
      "charge",
      """
        exists (select 1 from line where charge_id = charge.id and status in ('pending', 'invoiced'))
          <> exists (select 1 from correction where charge_id = charge.id and void)
        """,
    ),
    db_rules.drop("charge_has_payer"),

    // These are plain triggers, because db_rules would also run for each line of a new invoice.
    db.step(
      "check_withdrawal",
      """
        create function check_withdrawal() returns trigger language plpgsql
          set search_path from current set enable_seqscan = off set jit = off
        as $$ begin
          if not exists (
            select 1 from correction
            where line_id = new.id and withdrew and invoice_id is not distinct from new.invoice_id
              and credit = case when new.invoice_id is null then 0 else new.amount end)
          then raise sqlstate '23R01' using constraint = 'credited_in_full_if_withdrawn'; end if;
          return null;
        end $$;
        create constraint trigger check_withdrawal after insert or update on line
          deferrable initially deferred for each row when (new.status = 'withdrawn')
          execute function check_withdrawal()
        """,
    ),
    db.step(
      "check_new_correction",
      """
        create function check_new_correction() returns trigger language plpgsql
          set search_path from current set enable_seqscan = off set jit = off
        as $$
        declare
          present record;
          broken text;
        begin
          select * into strict present from line where id = new.line_id;
          broken := case
            when (new.charge_id, new.account_id, new.withdrew)
                <> (present.charge_id, present.account_id, present.status = 'withdrawn')
                or present.status = 'credited'
              then 'correction_matches_line'
            when (select role from app_user where id = new.corrected_by) <> 'staff'
              then 'corrected_by_staff' end;
          if broken is not null then raise sqlstate '23R01' using constraint = broken; end if;
          return null;
        end $$;
        create constraint trigger check_new_correction after insert on correction
          deferrable initially deferred for each row execute function check_new_correction()
        """,
    ),

    // ## Lines at a corrected figure
    // An older line has no `priced_grams`, and was priced by its waybill's weight.
    db.step(
      "reprice_lines",
      """
        alter table line
          add column priced_grams integer,
          add column replaces bigint references line,
          add unique (charge_id, id),
          drop constraint never_returns;
        create unique index never_returns on line (charge_id, account_id) where status <> 'withdrawn'
        """,
    ),
    db_rules.on_update(
      "line_keeps_its_terms_as_priced",
      "line",
      """
        (new.id, new.contract_id, new.authorization_id, new.is_rebill, new.priced_grams, new.replaces)
          is not distinct from
            (old.id, old.contract_id, old.authorization_id, old.is_rebill, old.priced_grams, old.replaces)
        """,
    ),
    db_rules.drop("line_keeps_its_terms"),

    // These find the latest figure in an array, since `limit 1` could have Postgres walk the whole
    // table in order of id. This goes by the newest line, and not by the live one, because a rule
    // that reads `status` runs for each line of a new invoice.
    db_rules.always(
      "duty_passes_through_as_corrected",
      "charge",
      """
        kind <> 'duty'
          or (select (array_agg(amount order by id desc))[1] from line where charge_id = charge.id)
            = coalesce(
              (select (array_agg(duty_paid order by id desc))[1] from correction
                where charge_id = charge.id and not void),
              duty_paid)
        """,
    ),
    db_rules.drop("duty_passes_through"),
    db.step(
      "check_new_line_as_corrected",
      """
        create or replace function check_new_line() returns trigger language plpgsql
          set search_path from current set enable_seqscan = off set jit = off
        as $$
        declare
          item charge;
          waybill shipment;
          terms contract;
          duty numeric;
          grams integer;
          named_id bigint;
          payer_id bigint;
          released bigint[];
          unreleased_id bigint;
          last_invoiced bigint;
          own_authorization bigint;
          receiver_authorized boolean;
          broken text;
        begin
          select * into strict item from charge where id = new.charge_id;
          select * into strict waybill from shipment where id = item.shipment_id;
          select * into strict terms from contract
            where account_id = new.account_id and (starts_at is null or starts_at <= waybill.shipped_at)
            order by starts_at desc nulls last, id desc limit 1;
          select min(id) filter (where account_id = new.account_id),
              bool_or(account_id = waybill.receiver_id)
            into own_authorization, receiver_authorized from standing_authorization
            where account_id in (new.account_id, waybill.receiver_id) and kind = item.kind
              and (sender_id is null or sender_id = waybill.sender_id)
              and granted_at <= waybill.shipped_at
              and (revoked_at is null or waybill.shipped_at < revoked_at);
          released := array(
            select account_id from line
            where charge_id = new.charge_id and status = 'credited' and id < new.id);
          select min(account_id) filter (where account_id <> all(released)),
              max(id) filter (where account_id = new.account_id and invoice_id is not null)
            into unreleased_id, last_invoiced from line where charge_id = new.charge_id and id < new.id;
          select coalesce((array_agg(duty_paid order by id desc))[1], item.duty_paid),
              coalesce((array_agg(weight_grams order by id desc))[1], waybill.weight_grams)
            into duty, grams from correction where charge_id = new.charge_id;

          named_id := case item.kind
            when 'transport' then waybill.transport_payer_id
            when 'duty' then waybill.duty_payer_id
            when 'handling' then waybill.handling_payer_id end;
          payer_id := case
            when unreleased_id is not null then unreleased_id
            when named_id <> all(released) then named_id
            when waybill.receiver_id <> all(released) and (item.kind = 'duty' or receiver_authorized)
              then waybill.receiver_id
            else waybill.sender_id end;

          broken := case
            when new.role <> case new.account_id
                when waybill.sender_id then 'sender'
                when waybill.receiver_id then 'receiver'
                else 'third_party' end
              then 'role_matches_waybill'
            when (new.account_id, new.is_rebill) <> (payer_id, cardinality(released) > 0)
              then 'payer_is_next_in_turn'
            when new.authorization_id is distinct from own_authorization
              then 'authorized_as_shipped'
            when (new.contract_id, new.amount) is distinct from (terms.id,
              case coalesce(item.service, item.kind)
                when 'transport'
                  then terms.transport_base + terms.transport_per_kg * ceil(grams / 1000.0)
                when 'duty' then duty
                when 'dangerous_goods' then terms.dangerous_goods
                when 'dry_ice' then terms.dry_ice
                when 'oversize' then terms.oversize
                when 'saturday_delivery' then terms.saturday_delivery end)
              then 'priced_by_contract_in_force'
            when coalesce(new.priced_grams, waybill.weight_grams) <> grams then 'shows_its_weight'
            when new.replaces is distinct from last_invoiced then 'replaces_last_invoiced' end;
          if broken is not null then raise sqlstate '23R01' using constraint = broken; end if;
          return null;
        end $$
        """,
    ),

    // If the correction adds a line, `check_new_line` prices that. If not, the old one has to be
    // right.
    db.step(
      "check_new_figure",
      """
        create function check_new_figure() returns trigger language plpgsql
          set search_path from current set enable_seqscan = off set jit = off
        as $$
        declare
          item charge;
          terms contract;
          broken text;
        begin
          select * into strict item from charge where id = new.charge_id;
          select * into strict terms from contract
            where account_id = new.account_id and (starts_at is null
              or starts_at <= (select shipped_at from shipment where id = item.shipment_id))
            order by starts_at desc nulls last, id desc limit 1;
          broken := case
            when item.kind <> case when new.duty_paid is null then 'transport' else 'duty' end
              then 'figure_suits_charge'
            when not new.withdrew and (select amount from line where id = new.line_id) <> coalesce(
                new.duty_paid,
                terms.transport_base + terms.transport_per_kg * ceil(new.weight_grams / 1000.0))
              then 'kept_line_has_same_price' end;
          if broken is not null then raise sqlstate '23R01' using constraint = broken; end if;
          return null;
        end $$;
        create constraint trigger check_new_figure after insert on correction
          deferrable initially deferred for each row when (not new.void)
          execute function check_new_figure()
        """,
    ),

    // ## Restoring a void charge
    // An older build would take a restore for a correction that has lost its figure, so it mustn't
    // start.
    db.step(
      "record_restores",
      """
        alter table correction
          add column restored boolean not null default false,
          drop constraint one_figure_or_void,
          add constraint one_figure_or_void
            check (num_nonnulls(duty_paid, weight_grams) = case when void or restored then 0 else 1 end),
          add constraint restore_withdraws_nothing check (not (restored and (void or withdrew)));
        drop trigger check_new_figure on correction;
        create constraint trigger check_new_figure after insert on correction
          deferrable initially deferred for each row when (not (new.void or new.restored))
          execute function check_new_figure()
        """,
    ).block_rollback(),

    // A charge has at most one live line, so this also makes its voids and restores alternate.
    db_rules.always(
      "charge_has_payer_unless_void_now",
      "charge",
      """
        exists (select 1 from line where charge_id = charge.id and status in ('pending', 'invoiced'))::int
          = 1 + (select count(*) filter (where restored) - count(*) filter (where void)
            from correction where charge_id = charge.id)
        """,
    ),
    db_rules.drop("charge_has_payer_unless_void"),

    // These two only differ from those that they replace in how they find the latest figure.
    db_rules.always(
      "duty_passes_through_as_restored",
      "charge",
      """
        kind <> 'duty'
          or (select (array_agg(amount order by id desc))[1] from line where charge_id = charge.id)
            = coalesce(
              (select (array_agg(duty_paid order by id desc))[1] from correction
                where charge_id = charge.id and not (void or restored)),
              duty_paid)
        """,
    ),
    db_rules.drop("duty_passes_through_as_corrected"),
    db.step(
      "check_new_line_as_restored",
      """
        create or replace function check_new_line() returns trigger language plpgsql
          set search_path from current set enable_seqscan = off set jit = off
        as $$
        declare
          item charge;
          waybill shipment;
          terms contract;
          duty numeric;
          grams integer;
          named_id bigint;
          payer_id bigint;
          released bigint[];
          unreleased_id bigint;
          last_invoiced bigint;
          own_authorization bigint;
          receiver_authorized boolean;
          broken text;
        begin
          select * into strict item from charge where id = new.charge_id;
          select * into strict waybill from shipment where id = item.shipment_id;
          select * into strict terms from contract
            where account_id = new.account_id and (starts_at is null or starts_at <= waybill.shipped_at)
            order by starts_at desc nulls last, id desc limit 1;
          select min(id) filter (where account_id = new.account_id),
              bool_or(account_id = waybill.receiver_id)
            into own_authorization, receiver_authorized from standing_authorization
            where account_id in (new.account_id, waybill.receiver_id) and kind = item.kind
              and (sender_id is null or sender_id = waybill.sender_id)
              and granted_at <= waybill.shipped_at
              and (revoked_at is null or waybill.shipped_at < revoked_at);
          released := array(
            select account_id from line
            where charge_id = new.charge_id and status = 'credited' and id < new.id);
          select min(account_id) filter (where account_id <> all(released)),
              max(id) filter (where account_id = new.account_id and invoice_id is not null)
            into unreleased_id, last_invoiced from line where charge_id = new.charge_id and id < new.id;
          select coalesce((array_agg(duty_paid order by id desc))[1], item.duty_paid),
              coalesce((array_agg(weight_grams order by id desc))[1], waybill.weight_grams)
            into duty, grams from correction where charge_id = new.charge_id and not (void or restored);

          named_id := case item.kind
            when 'transport' then waybill.transport_payer_id
            when 'duty' then waybill.duty_payer_id
            when 'handling' then waybill.handling_payer_id end;
          payer_id := case
            when unreleased_id is not null then unreleased_id
            when named_id <> all(released) then named_id
            when waybill.receiver_id <> all(released) and (item.kind = 'duty' or receiver_authorized)
              then waybill.receiver_id
            else waybill.sender_id end;

          broken := case
            when new.role <> case new.account_id
                when waybill.sender_id then 'sender'
                when waybill.receiver_id then 'receiver'
                else 'third_party' end
              then 'role_matches_waybill'
            when (new.account_id, new.is_rebill) <> (payer_id, cardinality(released) > 0)
              then 'payer_is_next_in_turn'
            when new.authorization_id is distinct from own_authorization
              then 'authorized_as_shipped'
            when (new.contract_id, new.amount) is distinct from (terms.id,
              case coalesce(item.service, item.kind)
                when 'transport'
                  then terms.transport_base + terms.transport_per_kg * ceil(grams / 1000.0)
                when 'duty' then duty
                when 'dangerous_goods' then terms.dangerous_goods
                when 'dry_ice' then terms.dry_ice
                when 'oversize' then terms.oversize
                when 'saturday_delivery' then terms.saturday_delivery end)
              then 'priced_by_contract_in_force'
            when coalesce(new.priced_grams, waybill.weight_grams) <> grams then 'shows_its_weight'
            when new.replaces is distinct from last_invoiced then 'replaces_last_invoiced' end;
          if broken is not null then raise sqlstate '23R01' using constraint = broken; end if;
          return null;
        end $$
        """,
    ),

    // ## A revocation comes after every parcel that its grant has covered
    // `check_new_line` keeps that rule if the line is saved second, and this if the revocation is.
    // If they overlap, each reads what the other writes, so one is run again. This raises the code
    // for such a conflict too, since running again gives the revocation a later date.
    db.step(
      "index_ship_times",
      "create index concurrently if not exists shipment_by_time on shipment (shipped_at)",
    ),
    db.step(
      "check_revocation",
      """
        create function check_revocation() returns trigger language plpgsql
          set search_path from current set enable_seqscan = off set jit = off
        as $$
        declare
          later bigint;
        begin
          for later in
            select id from charge
            where shipment_id = any(array(select id from shipment where shipped_at >= new.revoked_at))
          loop
            if new.id = any(array(select authorization_id from line where charge_id = later))
            then raise serialization_failure using message = 'revoked_after_its_parcels'; end if;
          end loop;
          return null;
        end $$;
        create constraint trigger check_revocation after update on standing_authorization
          deferrable initially deferred for each row
          when (old.revoked_at is null and new.revoked_at is not null)
          execute function check_revocation()
        """,
    ),
  ]
}
