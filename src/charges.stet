// Staff record what a parcel is charged for, and follow each charge from payer to payer.
import error
import json { Json }
import sql { Row }
import server/db { Page, Tx }
import server/http { Created }
import server/row_ids
import server/verbs { Verbs }
import ./access { AccountId, ChargeId, Requester, ShipmentId, Staff }
import ./billing { PayerRole }
import ./inputs { NoFilter, Paging, Reference }
import ./ledger
import ./pricing { DutyPaid, Grams, Item, Kind, Money, Service }
import ./shipments { Shipment }
import ./trails { Trail }

pub fn add_routes(edit router: http.Router<Requester>) {
  router.change("POST /shipments/:id/charges", add_charge)
  router.query("GET /shipments/:id/charges", list_charges)
  router.query("GET /charges/:id", show_charge)
}

pub data Charge is Json, Row {
  id: ChargeId,
  shipment_id: ShipmentId,
  kind: Kind,
  duty_paid: DutyPaid?,
  customs_entry: Text?,
  service: Service?,
}

// What staff can correct. Duty has just the first, transport just the second, and handling neither.
pub data Figure is Json, Row { duty_paid: DutyPaid? = none, weight_grams: Grams? = none }

pub fn Charge.item(self, figure: Figure) -> Item {
  match @kind {
    :transport => :transport
    :duty => :duty(figure.duty_paid else panic("constraints give duty an amount"))
    :handling => :handling(@service else panic("a constraint gives handling a service"))
  }
}

// A pending line waits for its account's next invoice. A credited one's refusal was upheld. Staff
// took back a withdrawn one, before or after it was invoiced, and that releases nobody.
pub type LineStatus = pending | invoiced | credited | withdrawn
pub LineStatus is Json
pub LineStatus is Row

// A charge gets a line each time that it's billed to an account, repriced or restored.
pub data Line is Row {
  id: Int,
  charge_id: ChargeId,
  account_id: AccountId,
  role: PayerRole,
  contract_id: Int,
  authorization_id: Int?,
  amount: Money,
  status: LineStatus,
  invoice_id: Int?,
  replaces: Int?,  // The account's latest earlier line for this charge that was invoiced.
  is_rebill: Bool = false,
}

pub Line is Json { skip is_rebill }
pub Line is row_ids.Searchable

data NewDuty { duty_paid: DutyPaid, customs_entry: Reference }
data NewHandling { service: Service }
type NewCharge = transport | duty(NewDuty) | handling(NewHandling)
NewCharge is Json { tag = :member("kind") }

data Columns { kind: Kind, duty: NewDuty? = none, service: Service? = none }

fn add_charge(staff: Staff, edit tx: Tx, id: ShipmentId, new: NewCharge) -> Created<Trail> {
  shipment = error.found(tx.find<Shipment>(access.shipments(staff), id))
  Columns { kind, duty, service } = match new {
    :transport => Columns { kind: :transport }
    :duty(paid) => Columns { kind: :duty, duty: paid }
    :handling(handling) => Columns { kind: :handling, service: handling.service }
  }

  charge = tx.execute_one<Charge>("""
    insert into {access.charges(staff)} (shipment_id, kind, duty_paid, customs_entry, service)
    values ({shipment.id}, {kind}, {duty?.duty_paid}, {duty?.customs_entry}, {service})
    on conflict do nothing returning *
    """)
    else fail error.conflict("the parcel already has that charge", code: "duplicate_charge")

  ledger.place(edit tx, charge.id)
  Created(trails.of(staff, edit tx, charge))
}

fn list_charges(
  staff: Staff,
  edit tx: Tx,
  id: ShipmentId,
  paging: Paging,
  request: http.Request,
) -> Page<Trail> {
  wanted = paging.page(NoFilter {}, request)
  shipment = error.found(tx.find<Shipment>(access.shipments(staff), id))
  rows = access.charges(staff).where("shipment_id = {shipment.id}")
  page = tx.page<Charge>(rows, "id", wanted)
  Page { items: trails.of_each(staff, edit tx, page.items), next: page.next }
}

fn show_charge(staff: Staff, edit tx: Tx, id: ChargeId) -> Trail {
  charge = error.found(tx.find<Charge>(access.charges(staff), id))
  trails.of(staff, edit tx, charge)
}
