// History. Each of these rules was replaced by one in rules.stet. They stay because a migration
// that has run can't be edited or removed, and a new database still passes through them.
import server/db
import server/db_rules

// ## Replaced by `rules.charge_has_payer_unless_void_now`

// This didn't know of voids.
pub const charge_has_payer = db_rules.always(
  "charge_has_payer",
  "charge",
  "exists (select 1 from line where charge_id = charge.id and status <> 'credited')",
)

// This took a void to be final.
pub const charge_has_payer_unless_void = db_rules.always(
  "charge_has_payer_unless_void",
  "charge",
  """
    exists (select 1 from line where charge_id = charge.id and status in ('pending', 'invoiced'))
      <> exists (select 1 from correction where charge_id = charge.id and void)
    """,
)

// ## Replaced by `rules.duty_passes_through_as_restored`

// This didn't know of corrections.
pub const duty_passes_through = db_rules.always(
  "duty_passes_through",
  "charge",
  "not exists (select 1 from line where charge_id = charge.id and amount <> charge.duty_paid)",
)

// This would have taken a restore for a new figure.
pub const duty_passes_through_as_corrected = db_rules.always(
  "duty_passes_through_as_corrected",
  "charge",
  """
    kind <> 'duty'
      or (select (array_agg(amount order by id desc))[1] from line where charge_id = charge.id)
        = coalesce(
          (select (array_agg(duty_paid order by id desc))[1] from correction
            where charge_id = charge.id and not void),
          duty_paid)
    """,
)

// ## Replaced by `rules.line_only_moves_on_or_out` and `rules.line_keeps_its_terms_as_priced`

// This didn't let a line be withdrawn.
pub const line_only_moves_on = db_rules.on_update(
  "line_only_moves_on",
  "line",
  """
    (new.charge_id, new.account_id, new.role, new.amount)
      = (old.charge_id, old.account_id, old.role, old.amount)
    and (old.status = 'pending' and new.status = 'invoiced'
      or new.status = 'credited' and new.invoice_id = old.invoice_id)
    """,
)

// This didn't cover `priced_grams` or `replaces`.
pub const line_keeps_its_terms = db_rules.on_update(
  "line_keeps_its_terms",
  "line",
  """
    (new.id, new.contract_id, new.authorization_id, new.is_rebill)
      is not distinct from (old.id, old.contract_id, old.authorization_id, old.is_rebill)
    """,
)

// ## Replaced by `rules.check_new_line_as_restored`

// This function didn't know of corrections. The trigger at the end is still in use, and now runs
// today's function of the same name.
pub const check_new_line = db.step(
  "check_new_line",
  """
    create function check_new_line() returns trigger language plpgsql
      set search_path from current set enable_seqscan = off set jit = off
    as $$
    declare
      item charge;
      waybill shipment;
      terms contract;
      named_id bigint;
      payer_id bigint;
      released bigint[];
      own_authorization bigint;
      receiver_authorized boolean;
      broken text;
    begin
      select * into strict item from charge where id = new.charge_id;
      select * into strict waybill from shipment where id = item.shipment_id;
      select * into strict terms from contract
        where account_id = new.account_id and (starts_at is null or starts_at <= waybill.shipped_at)
        order by starts_at desc nulls last, id desc limit 1;
      select min(id) filter (where account_id = new.account_id),
          bool_or(account_id = waybill.receiver_id)
        into own_authorization, receiver_authorized from standing_authorization
        where account_id in (new.account_id, waybill.receiver_id) and kind = item.kind
          and (sender_id is null or sender_id = waybill.sender_id)
          and granted_at <= waybill.shipped_at
          and (revoked_at is null or waybill.shipped_at < revoked_at);
      released := array(
        select account_id from line
        where charge_id = new.charge_id and status = 'credited' and id < new.id);

      named_id := case item.kind
        when 'transport' then waybill.transport_payer_id
        when 'duty' then waybill.duty_payer_id
        when 'handling' then waybill.handling_payer_id end;
      payer_id := case
        when named_id <> all(released) then named_id
        when waybill.receiver_id <> all(released) and (item.kind = 'duty' or receiver_authorized)
          then waybill.receiver_id
        else waybill.sender_id end;

      broken := case
        when new.role <> case new.account_id
            when waybill.sender_id then 'sender'
            when waybill.receiver_id then 'receiver'
            else 'third_party' end
          then 'role_matches_waybill'
        when (new.account_id, new.is_rebill) <> (payer_id, cardinality(released) > 0)
          then 'payer_is_next_in_turn'
        when new.authorization_id is distinct from own_authorization
          then 'authorized_as_shipped'
        when (new.contract_id, new.amount) is distinct from (terms.id,
          case coalesce(item.service, item.kind)
            when 'transport'
              then terms.transport_base + terms.transport_per_kg * ceil(waybill.weight_grams / 1000.0)
            when 'duty' then item.duty_paid
            when 'dangerous_goods' then terms.dangerous_goods
            when 'dry_ice' then terms.dry_ice
            when 'oversize' then terms.oversize
            when 'saturday_delivery' then terms.saturday_delivery end)
          then 'priced_by_contract_in_force' end;
      if broken is not null then raise sqlstate '23R01' using constraint = broken; end if;
      return null;
    end $$;
    create constraint trigger check_new_line after insert on line
      deferrable initially deferred for each row execute function check_new_line()
    """,
)

// This would have taken a void or a restore for a new figure.
pub const check_new_line_as_corrected = db.step(
  "check_new_line_as_corrected",
  """
    create or replace function check_new_line() returns trigger language plpgsql
      set search_path from current set enable_seqscan = off set jit = off
    as $$
    declare
      item charge;
      waybill shipment;
      terms contract;
      duty numeric;
      grams integer;
      named_id bigint;
      payer_id bigint;
      released bigint[];
      unreleased_id bigint;
      last_invoiced bigint;
      own_authorization bigint;
      receiver_authorized boolean;
      broken text;
    begin
      select * into strict item from charge where id = new.charge_id;
      select * into strict waybill from shipment where id = item.shipment_id;
      select * into strict terms from contract
        where account_id = new.account_id and (starts_at is null or starts_at <= waybill.shipped_at)
        order by starts_at desc nulls last, id desc limit 1;
      select min(id) filter (where account_id = new.account_id),
          bool_or(account_id = waybill.receiver_id)
        into own_authorization, receiver_authorized from standing_authorization
        where account_id in (new.account_id, waybill.receiver_id) and kind = item.kind
          and (sender_id is null or sender_id = waybill.sender_id)
          and granted_at <= waybill.shipped_at
          and (revoked_at is null or waybill.shipped_at < revoked_at);
      released := array(
        select account_id from line
        where charge_id = new.charge_id and status = 'credited' and id < new.id);
      select min(account_id) filter (where account_id <> all(released)),
          max(id) filter (where account_id = new.account_id and invoice_id is not null)
        into unreleased_id, last_invoiced from line where charge_id = new.charge_id and id < new.id;
      select coalesce((array_agg(duty_paid order by id desc))[1], item.duty_paid),
          coalesce((array_agg(weight_grams order by id desc))[1], waybill.weight_grams)
        into duty, grams from correction where charge_id = new.charge_id;

      named_id := case item.kind
        when 'transport' then waybill.transport_payer_id
        when 'duty' then waybill.duty_payer_id
        when 'handling' then waybill.handling_payer_id end;
      payer_id := case
        when unreleased_id is not null then unreleased_id
        when named_id <> all(released) then named_id
        when waybill.receiver_id <> all(released) and (item.kind = 'duty' or receiver_authorized)
          then waybill.receiver_id
        else waybill.sender_id end;

      broken := case
        when new.role <> case new.account_id
            when waybill.sender_id then 'sender'
            when waybill.receiver_id then 'receiver'
            else 'third_party' end
          then 'role_matches_waybill'
        when (new.account_id, new.is_rebill) <> (payer_id, cardinality(released) > 0)
          then 'payer_is_next_in_turn'
        when new.authorization_id is distinct from own_authorization
          then 'authorized_as_shipped'
        when (new.contract_id, new.amount) is distinct from (terms.id,
          case coalesce(item.service, item.kind)
            when 'transport'
              then terms.transport_base + terms.transport_per_kg * ceil(grams / 1000.0)
            when 'duty' then duty
            when 'dangerous_goods' then terms.dangerous_goods
            when 'dry_ice' then terms.dry_ice
            when 'oversize' then terms.oversize
            when 'saturday_delivery' then terms.saturday_delivery end)
          then 'priced_by_contract_in_force'
        when coalesce(new.priced_grams, waybill.weight_grams) <> grams then 'shows_its_weight'
        when new.replaces is distinct from last_invoiced then 'replaces_last_invoiced' end;
      if broken is not null then raise sqlstate '23R01' using constraint = broken; end if;
      return null;
    end $$
    """,
)
