// The rules that Postgres checks today, beyond the constraints in schema.stet. All of these are in
// force. They're migrations, which database.stet puts in order, so don't edit them. A name that
// ends in a few more words, such as `_as_restored`, took over from a rule in replaced.stet.
//
// Those named `check_` are plain triggers. A connection keeps its plans, so their settings stop it
// from planning a scan while the tables are small. They raise db_rules' own code, so that a bug of
// ours gets a 500 and isn't blamed on the caller.
import server/db
import server/db_rules

// ## What a charge and an invoice add up to

// A charge has at most one live line, so this also makes its voids and restores alternate.
pub const charge_has_payer_unless_void_now = db_rules.always(
  "charge_has_payer_unless_void_now",
  "charge",
  """
    exists (select 1 from line where charge_id = charge.id and status in ('pending', 'invoiced'))::int
      = 1 + (select count(*) filter (where restored) - count(*) filter (where void)
        from correction where charge_id = charge.id)
    """,
)

// This goes by the newest line, and not by the live one, because a rule that reads `status` runs
// for each line of a new invoice. Like `check_new_line`, it finds the latest row in an array, since
// `limit 1` could have Postgres walk the whole table in order of id.
pub const duty_passes_through_as_restored = db_rules.always(
  "duty_passes_through_as_restored",
  "charge",
  """
    kind <> 'duty'
      or (select (array_agg(amount order by id desc))[1] from line where charge_id = charge.id)
        = coalesce(
          (select (array_agg(duty_paid order by id desc))[1] from correction
            where charge_id = charge.id and not (void or restored)),
          duty_paid)
    """,
)

pub const invoice_adds_up = db_rules.always(
  "invoice_adds_up",
  "invoice",
  "total = (select sum(amount) from line where invoice_id = invoice.id)",
)

// ## Lines

// The trigger `check_new_line` runs this, to work out each new line again from the saved rows.
// `replaced.check_new_line` created that trigger. It isn't a db_rules rule, because those have all
// writers take turns if they join one table through another.
pub const check_new_line_as_restored = db.step(
  "check_new_line_as_restored",
  """
    create or replace function check_new_line() returns trigger language plpgsql
      set search_path from current set enable_seqscan = off set jit = off
    as $$
    declare
      item charge;
      waybill shipment;
      terms contract;
      duty numeric;
      grams integer;
      named_id bigint;
      payer_id bigint;
      released bigint[];
      unreleased_id bigint;
      last_invoiced bigint;
      own_authorization bigint;
      receiver_authorized boolean;
      broken text;
    begin
      select * into strict item from charge where id = new.charge_id;
      select * into strict waybill from shipment where id = item.shipment_id;
      select * into strict terms from contract
        where account_id = new.account_id and (starts_at is null or starts_at <= waybill.shipped_at)
        order by starts_at desc nulls last, id desc limit 1;
      select min(id) filter (where account_id = new.account_id),
          bool_or(account_id = waybill.receiver_id)
        into own_authorization, receiver_authorized from standing_authorization
        where account_id in (new.account_id, waybill.receiver_id) and kind = item.kind
          and (sender_id is null or sender_id = waybill.sender_id)
          and granted_at <= waybill.shipped_at
          and (revoked_at is null or waybill.shipped_at < revoked_at);
      released := array(
        select account_id from line
        where charge_id = new.charge_id and status = 'credited' and id < new.id);
      select min(account_id) filter (where account_id <> all(released)),
          max(id) filter (where account_id = new.account_id and invoice_id is not null)
        into unreleased_id, last_invoiced from line where charge_id = new.charge_id and id < new.id;
      select coalesce((array_agg(duty_paid order by id desc))[1], item.duty_paid),
          coalesce((array_agg(weight_grams order by id desc))[1], waybill.weight_grams)
        into duty, grams from correction where charge_id = new.charge_id and not (void or restored);

      named_id := case item.kind
        when 'transport' then waybill.transport_payer_id
        when 'duty' then waybill.duty_payer_id
        when 'handling' then waybill.handling_payer_id end;
      payer_id := case
        when unreleased_id is not null then unreleased_id
        when named_id <> all(released) then named_id
        when waybill.receiver_id <> all(released) and (item.kind = 'duty' or receiver_authorized)
          then waybill.receiver_id
        else waybill.sender_id end;

      broken := case
        when new.role <> case new.account_id
            when waybill.sender_id then 'sender'
            when waybill.receiver_id then 'receiver'
            else 'third_party' end
          then 'role_matches_waybill'
        when (new.account_id, new.is_rebill) <> (payer_id, cardinality(released) > 0)
          then 'payer_is_next_in_turn'
        when new.authorization_id is distinct from own_authorization
          then 'authorized_as_shipped'
        when (new.contract_id, new.amount) is distinct from (terms.id,
          case coalesce(item.service, item.kind)
            when 'transport'
              then terms.transport_base + terms.transport_per_kg * ceil(grams / 1000.0)
            when 'duty' then duty
            when 'dangerous_goods' then terms.dangerous_goods
            when 'dry_ice' then terms.dry_ice
            when 'oversize' then terms.oversize
            when 'saturday_delivery' then terms.saturday_delivery end)
          then 'priced_by_contract_in_force'
        when coalesce(new.priced_grams, waybill.weight_grams) <> grams then 'shows_its_weight'
        when new.replaces is distinct from last_invoiced then 'replaces_last_invoiced' end;
      if broken is not null then raise sqlstate '23R01' using constraint = broken; end if;
      return null;
    end $$
    """,
)

pub const line_only_moves_on_or_out = db_rules.on_update(
  "line_only_moves_on_or_out",
  "line",
  """
    (new.charge_id, new.account_id, new.role, new.amount)
      = (old.charge_id, old.account_id, old.role, old.amount)
    and (old.status = 'pending' and new.status = 'invoiced'
      or old.status in ('pending', 'invoiced') and new.status in ('credited', 'withdrawn')
        and new.invoice_id is not distinct from old.invoice_id)
    """,
)

pub const line_keeps_its_terms_as_priced = db_rules.on_update(
  "line_keeps_its_terms_as_priced",
  "line",
  """
    (new.id, new.contract_id, new.authorization_id, new.is_rebill, new.priced_grams, new.replaces)
      is not distinct from
        (old.id, old.contract_id, old.authorization_id, old.is_rebill, old.priced_grams, old.replaces)
    """,
)

// ## Refusals

pub const deadline_is_the_accounts = db_rules.on_insert(
  "deadline_is_the_accounts",
  "invoice",
  """
    new.refuse_by = new.issued_at
      + interval '24 hours' * (select refusal_days from account where id = new.account_id)
    """,
)

pub const refusal_matches_line = db_rules.on_insert(
  "refusal_matches_line",
  "refusal",
  """
    (new.charge_id, new.account_id, new.invoice_id)
      = (select charge_id, account_id, invoice_id from line where id = new.line_id)
    """,
)

// This asks the waybill who the sender is, since an older line's role was never checked.
pub const check_new_verdict = db.step(
  "check_new_verdict",
  """
    create function check_new_verdict() returns trigger language plpgsql
      set search_path from current set enable_seqscan = off set jit = off
    as $$ begin
      if new.verdict is distinct from (
        select case
          when line.account_id = shipment.sender_id then 'last_resort'
          when line.authorization_id is not null then 'authorized'
          when new.refused_at > invoice.refuse_by then 'too_late'
          else 'upheld' end
        from line
          join invoice on invoice.id = line.invoice_id
          join charge on charge.id = line.charge_id
          join shipment on shipment.id = charge.shipment_id
        where line.id = new.line_id)
      then raise sqlstate '23R01' using constraint = 'verdict_follows_from_facts'; end if;
      return null;
    end $$;
    create constraint trigger check_new_verdict after insert on refusal
      deferrable initially deferred for each row execute function check_new_verdict()
    """,
)

pub const credited_in_full_if_upheld = db_rules.always(
  "credited_in_full_if_upheld",
  "line",
  """
    (status = 'credited') = exists (
      select 1 from refusal where line_id = line.id and verdict = 'upheld')
    and not exists (
      select 1 from refusal where line_id = line.id and verdict = 'upheld'
        and (credit <> line.amount or invoice_id <> line.invoice_id))
    """,
)

// ## Corrections
// These aren't db_rules rules, because those would also run for each line of a new invoice.

pub const check_withdrawal = db.step(
  "check_withdrawal",
  """
    create function check_withdrawal() returns trigger language plpgsql
      set search_path from current set enable_seqscan = off set jit = off
    as $$ begin
      if not exists (
        select 1 from correction
        where line_id = new.id and withdrew and invoice_id is not distinct from new.invoice_id
          and credit = case when new.invoice_id is null then 0 else new.amount end)
      then raise sqlstate '23R01' using constraint = 'credited_in_full_if_withdrawn'; end if;
      return null;
    end $$;
    create constraint trigger check_withdrawal after insert or update on line
      deferrable initially deferred for each row when (new.status = 'withdrawn')
      execute function check_withdrawal()
    """,
)

pub const check_new_correction = db.step(
  "check_new_correction",
  """
    create function check_new_correction() returns trigger language plpgsql
      set search_path from current set enable_seqscan = off set jit = off
    as $$
    declare
      present record;
      broken text;
    begin
      select * into strict present from line where id = new.line_id;
      broken := case
        when (new.charge_id, new.account_id, new.withdrew)
            <> (present.charge_id, present.account_id, present.status = 'withdrawn')
            or present.status = 'credited'
          then 'correction_matches_line'
        when (select role from app_user where id = new.corrected_by) <> 'staff'
          then 'corrected_by_staff' end;
      if broken is not null then raise sqlstate '23R01' using constraint = broken; end if;
      return null;
    end $$;
    create constraint trigger check_new_correction after insert on correction
      deferrable initially deferred for each row execute function check_new_correction()
    """,
)

// If the correction adds a line, `check_new_line` prices that. If not, the old one has to be right.
// `schema.record_restores` has since made the trigger skip restores, as well as voids.
pub const check_new_figure = db.step(
  "check_new_figure",
  """
    create function check_new_figure() returns trigger language plpgsql
      set search_path from current set enable_seqscan = off set jit = off
    as $$
    declare
      item charge;
      terms contract;
      broken text;
    begin
      select * into strict item from charge where id = new.charge_id;
      select * into strict terms from contract
        where account_id = new.account_id and (starts_at is null
          or starts_at <= (select shipped_at from shipment where id = item.shipment_id))
        order by starts_at desc nulls last, id desc limit 1;
      broken := case
        when item.kind <> case when new.duty_paid is null then 'transport' else 'duty' end
          then 'figure_suits_charge'
        when not new.withdrew and (select amount from line where id = new.line_id) <> coalesce(
            new.duty_paid,
            terms.transport_base + terms.transport_per_kg * ceil(new.weight_grams / 1000.0))
          then 'kept_line_has_same_price' end;
      if broken is not null then raise sqlstate '23R01' using constraint = broken; end if;
      return null;
    end $$;
    create constraint trigger check_new_figure after insert on correction
      deferrable initially deferred for each row when (not new.void)
      execute function check_new_figure()
    """,
)

// ## Contracts and authorizations

pub const one_opening_contract = db_rules.always(
  "one_opening_contract",
  "account",
  "(select count(*) from contract where account_id = account.id and starts_at is null) = 1",
)

pub const authorization_only_ends = db_rules.on_update(
  "authorization_only_ends",
  "standing_authorization",
  """
    (new.id, new.account_id, new.kind, new.sender_id, new.granted_at, new.granted_by)
      is not distinct from
        (old.id, old.account_id, old.kind, old.sender_id, old.granted_at, old.granted_by)
    and (old.revoked_at is null or new.revoked_at = old.revoked_at)
    """,
)

// A revocation comes after every parcel that its grant has covered. `check_new_line` keeps that
// rule if the line is saved second, and this if the revocation is. If they overlap, each reads what
// the other writes, so one is run again. This raises the code for such a conflict too, since
// running again gives the revocation a later date.
pub const check_revocation = db.step(
  "check_revocation",
  """
    create function check_revocation() returns trigger language plpgsql
      set search_path from current set enable_seqscan = off set jit = off
    as $$
    declare
      later bigint;
    begin
      for later in
        select id from charge
        where shipment_id = any(array(select id from shipment where shipped_at >= new.revoked_at))
      loop
        if new.id = any(array(select authorization_id from line where charge_id = later))
        then raise serialization_failure using message = 'revoked_after_its_parcels'; end if;
      end loop;
      return null;
    end $$;
    create constraint trigger check_revocation after update on standing_authorization
      deferrable initially deferred for each row
      when (old.revoked_at is null and new.revoked_at is not null)
      execute function check_revocation()
    """,
)

// ## What can't be changed or deleted
// The triggers above check each new row just once, so nothing that they read may change afterward.

pub const shipment_is_final = db_rules.on_update("shipment_is_final", "shipment", "false")
pub const shipment_is_kept = db_rules.on_delete("shipment_is_kept", "shipment", "false")
pub const charge_is_final = db_rules.on_update("charge_is_final", "charge", "false")
pub const charge_is_kept = db_rules.on_delete("charge_is_kept", "charge", "false")
pub const contract_is_final = db_rules.on_update("contract_is_final", "contract", "false")
pub const contract_is_kept = db_rules.on_delete("contract_is_kept", "contract", "false")
pub const invoice_is_final = db_rules.on_update("invoice_is_final", "invoice", "false")
pub const invoice_is_kept = db_rules.on_delete("invoice_is_kept", "invoice", "false")
pub const refusal_is_final = db_rules.on_update("refusal_is_final", "refusal", "false")
pub const refusal_is_kept = db_rules.on_delete("refusal_is_kept", "refusal", "false")
pub const correction_is_final = db_rules.on_update("correction_is_final", "correction", "false")
pub const correction_is_kept = db_rules.on_delete("correction_is_kept", "correction", "false")
pub const line_is_kept = db_rules.on_delete("line_is_kept", "line", "false")

pub const authorization_is_kept =
  db_rules.on_delete("authorization_is_kept", "standing_authorization", "false")
