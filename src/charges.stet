// Staff record what a parcel is charged for, and follow each charge from payer to payer.
import error
import format
import json { Json }
import sql { Row }
import server/db { Page, Tx }
import server/http { Created }
import server/row_ids
import server/verbs { Verbs }
import ./access { AccountId, ChargeId, Corrections, Requester, ShipmentId, Staff }
import ./billing { PayerRole }
import ./corrections { Correction }
import ./inputs { NoFilter, Only, Paging, Reference }
import ./ledger
import ./pricing { DutyPaid, Grams, Item, Kind, Money, Service }
import ./refusals { Refusal }
import ./shipments { Shipment }

pub fn add_routes(edit router: http.Router<Requester>) {
  router.change("POST /shipments/:id/charges", add_charge)
  router.query("GET /shipments/:id/charges", list_charges)
  router.query("GET /charges/:id", show_charge)
}

pub data Charge is Json, Row {
  id: ChargeId,
  shipment_id: ShipmentId,
  kind: Kind,
  duty_paid: DutyPaid?,
  customs_entry: Text?,
  service: Service?,
}

// What staff can correct. Duty has just the first, transport just the second, and handling neither.
pub data Figure is Json, Row { duty_paid: DutyPaid? = none, weight_grams: Grams? = none }

pub fn Charge.item(self, figure: Figure) -> Item {
  match @kind {
    :transport => :transport
    :duty => :duty(figure.duty_paid else panic("constraints give duty an amount"))
    :handling => :handling(@service else panic("a constraint gives handling a service"))
  }
}

// The charge's row and its waybill never change, so they have the figure before any correction.
fn Charge.first_figure(self, shipment: Shipment) -> Figure {
  if @kind == :transport { return Figure { weight_grams: shipment.weight_grams } }
  Figure { duty_paid: @duty_paid }
}

pub fn latest_figure(
  edit tx: Tx,
  corrections: sql.Rows<Corrections>,
  charge: Charge,
  shipment: Shipment,
) -> Figure {
  // It's the last correction that was found, or else what the charge and its waybill say.
  claim if succeeds {
    any Tx.all<Figure> returned found {
      if found.last() is some(latest) {
        result == latest
      } else if charge.kind == :transport {
        result.weight_grams == some(shipment.weight_grams)
      } else {
        result.duty_paid == charge.duty_paid and result.weight_grams is none
      }
    }
  }

  // Asking Postgres for just the last would let it walk the whole table in that order.
  corrected = tx.all<Figure>("""
    select duty_paid, weight_grams from {corrections}
    where charge_id = {charge.id} and not (void or restored) order by id
    """)
  corrected.last() else charge.first_figure(shipment)
}

// A pending line waits for its account's next invoice. A credited one's refusal was upheld. Staff
// took back a withdrawn one, before or after it was invoiced, and that releases nobody.
pub type LineStatus = pending | invoiced | credited | withdrawn
pub LineStatus is Json
pub LineStatus is Row

// A charge gets a line each time that it's billed to an account, repriced or restored.
pub data Line is Row {
  id: Int,
  charge_id: ChargeId,
  account_id: AccountId,
  role: PayerRole,
  contract_id: Int,
  authorization_id: Int?,
  amount: Money,
  status: LineStatus,
  invoice_id: Int?,
  replaces: Int?,  // The account's latest earlier line for this charge that was invoiced.
  is_rebill: Bool = false,
}

pub Line is Json { skip is_rebill }
pub Line is row_ids.Searchable

// A charge at its latest figure, and all that has happened to it, oldest first. Unless it's void,
// the last line is its present payer's.
pub data Trail is Json {
  charge: format.Flat<Charge>,
  weight_grams: Grams?,
  void: Bool,
  shipment: Shipment,
  lines: List<Line>,
  refusals: List<Refusal>,
  corrections: List<Correction>,
}

pub fn trails(staff: Staff, edit tx: Tx, charges: [Charge]) -> List<Trail> {
  ids = charges.map(charge => charge.id)
  lines =
    tx.all<Line>("select * from {access.lines(staff)} where charge_id = any({ids}) order by id")
  refusals = tx.all<Refusal>(
    "select * from {access.refusals(staff)} where charge_id = any({ids}) order by id"
  )

  corrections = tx.all<Correction>(
    "select * from {access.corrections(staff)} where charge_id = any({ids}) order by id"
  )

  shipment_ids = charges.map(charge => charge.shipment_id)
  parcels =
    tx.all<Shipment>("select * from {access.shipments(staff)} where id = any({shipment_ids})")

  charges.map(charge => {
    shipment = parcels.first_where(parcel => parcel.id == charge.shipment_id)
      else panic("a foreign key gives each charge a shipment")
    own = corrections.filter(correction => correction.charge_id == charge.id)
    figure = own.last_where(
      correction => not (correction.void or correction.restored)
    )?.figure.value else charge.first_figure(shipment)
    Trail {
      charge: format.Flat(Charge { ..charge, duty_paid: figure.duty_paid }),
      weight_grams: figure.weight_grams,
      void: own.count(correction => correction.void) > own.count(correction => correction.restored),
      shipment,
      lines: lines.filter(line => line.charge_id == charge.id),
      refusals: refusals.filter(refusal => refusal.charge_id == charge.id),
      corrections: own,
    }
  })
}

data NewDuty { duty_paid: DutyPaid, customs_entry: Reference }
data NewHandling { service: Service }
type NewCharge = transport | duty(NewDuty) | handling(NewHandling)
NewCharge is Json { tag = :member("kind") }

data Columns { kind: Kind, duty: NewDuty? = none, service: Service? = none }

fn add_charge(staff: Staff, edit tx: Tx, id: ShipmentId, new: NewCharge) -> Created<Trail> {
  shipment = error.found(tx.find<Shipment>(access.shipments(staff), id))
  Columns { kind, duty, service } = match new {
    :transport => Columns { kind: :transport }
    :duty(paid) => Columns { kind: :duty, duty: paid }
    :handling(handling) => Columns { kind: :handling, service: handling.service }
  }

  charge = tx.execute_one<Charge>("""
    insert into {access.charges(staff)} (shipment_id, kind, duty_paid, customs_entry, service)
    values ({shipment.id}, {kind}, {duty?.duty_paid}, {duty?.customs_entry}, {service})
    on conflict do nothing returning *
    """)
    else fail error.conflict("the parcel already has that charge", code: "duplicate_charge")

  ledger.place(edit tx, charge.id)
  Created(trails(staff, edit tx, [charge])[0])
}

fn list_charges(
  staff: Staff,
  edit tx: Tx,
  id: ShipmentId,
  paging: Paging,
  _: Only<NoFilter>,
) -> Page<Trail> {
  shipment = error.found(tx.find<Shipment>(access.shipments(staff), id))
  rows = access.charges(staff).where("shipment_id = {shipment.id}")
  page = tx.page<Charge>(rows, "id", paging.page())
  Page { items: trails(staff, edit tx, page.items), next: page.next }
}

fn show_charge(staff: Staff, edit tx: Tx, id: ChargeId) -> Trail {
  charge = error.found(tx.find<Charge>(access.charges(staff), id))
  trails(staff, edit tx, [charge])[0]
}
