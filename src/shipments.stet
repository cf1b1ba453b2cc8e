// Waybills, which say who a parcel's parties are and who's to be billed for each kind of charge.
import error
import json { Json }
import sql { Row }
import time
import server/db { Page, Tx }
import server/http { Created }
import server/verbs { Verbs }
import ./access { AccountId, Requester, ShipmentId, Staff }
import ./accounts
import ./inputs { Paging, Reference }
import ./pricing { Grams, Kind }

pub fn add_routes(edit router: http.Router<Requester>) {
  router.change("POST /shipments", add_shipment)
  router.query("GET /shipments", list_shipments)
}

pub data BillTo is Json { transport: AccountId, duty: AccountId, handling: AccountId }

pub BillTo is Row {
  transport as "transport_payer_id"
  duty as "duty_payer_id"
  handling as "handling_payer_id"
}

pub fn BillTo.account_for(self, kind: Kind) -> AccountId {
  match kind {
    :transport => @transport
    :duty => @duty
    :handling => @handling
  }
}

pub data Shipment is Json, Row {
  id: ShipmentId,
  tracking_number: Text,
  sender_id: AccountId,
  receiver_id: AccountId?,  // A receiver needn't have an account, and then can't be billed.
  bill_to: BillTo,
  weight_grams: Grams,
  shipped_at: Moment,
}

// The sender is billed for any kind that's left out.
data NamedPayers {
  transport: AccountId? = none,
  duty: AccountId? = none,
  handling: AccountId? = none,
}

data NewShipment is Json {
  tracking_number: Reference,
  sender_id: AccountId,
  receiver_id: AccountId?,
  bill_to: NamedPayers = NamedPayers {},
  weight_grams: Grams,
  shipped_at: time.Timestamp?,
}

const max_age_days = 180

fn check_ship_time(shipped_at: Moment, now: Moment) {
  claim succeeds == (0s <= now - shipped_at <= 24h * 180)

  // Until a parcel is shipped, the contracts and authorizations that apply to it can still change.
  error.check(shipped_at <= now, "a parcel is recorded once it's shipped", code: "not_yet_shipped")

  // A waybill can't be corrected, so a mistyped year has to be caught here.
  error.check(
    now - shipped_at <= 24h * max_age_days,
    "a parcel is recorded within {max_age_days} days of being shipped",
    code: "too_old",
  )
}

fn add_shipment(staff: Staff, edit tx: Tx, new: NewShipment) -> Created<Shipment> {
  // A parcel is only recorded with a ship time in the last 180 days.
  claim if succeeds and new.shipped_at is some(given) {
    any Clock.now returned recorded_at { 0s <= recorded_at - given.moment() <= 24h * 180 }
  }

  now = Clock.now()
  shipped_at = new.shipped_at?.moment() else now
  check_ship_time(shipped_at, now)

  transport = new.bill_to.transport else new.sender_id
  duty = new.bill_to.duty else new.sender_id
  handling = new.bill_to.handling else new.sender_id
  var parties = Set.of([new.sender_id, transport, duty, handling])
  if new.receiver_id is some(id) { parties.add(id) }
  for id in parties { _ = accounts.find(staff, edit tx, id) }

  shipment = tx.execute_one<Shipment>("""
    insert into {access.shipments(staff)} (
      tracking_number, sender_id, receiver_id,
      transport_payer_id, duty_payer_id, handling_payer_id, weight_grams, shipped_at)
    values (
      {new.tracking_number}, {new.sender_id}, {new.receiver_id},
      {transport}, {duty}, {handling}, {new.weight_grams}, {shipped_at})
    on conflict (tracking_number) do nothing returning *
    """)
    else fail error.conflict("that parcel is already recorded", code: "duplicate_shipment")

  Created(shipment)
}

data Filter is http.Query { tracking_number: Reference? }

fn list_shipments(
  staff: Staff,
  edit tx: Tx,
  filter: Filter,
  paging: Paging,
  request: http.Request,
) -> Page<Shipment> {
  var rows = access.shipments(staff)
  if filter.tracking_number is some(number) { rows = rows.where("tracking_number = {number}") }
  tx.page<Shipment>(rows, "id", paging.page(filter, request))
}
