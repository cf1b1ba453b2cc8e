// What staff are shown of a charge: where it stands, and all that has happened to it.
import format
import json { Json }
import server/db { Tx }
import ./access { Staff }
import ./charge_state
import ./charges { Charge, Line }
import ./corrections { Correction }
import ./pricing { Grams }
import ./refusals { Refusal }
import ./shipments { Shipment }

// The charge is at its latest figure, and each list is oldest first.
pub data Trail is Json {
  charge: format.Flat<Charge>,
  weight_grams: Grams?,
  void: Bool,
  shipment: Shipment,
  lines: List<Line>,
  refusals: List<Refusal>,
  corrections: List<Correction>,
}

pub fn of(staff: Staff, edit tx: Tx, charge: Charge) -> Trail {
  of_each(staff, edit tx, [charge])[0]
}

pub fn of_each(staff: Staff, edit tx: Tx, charges: [Charge]) -> List<Trail> {
  records = load(staff, edit tx, charges)
  charges.map(charge => records.trail(charge))
}

// The rows behind the trails of several charges.
data Records {
  lines: List<Line>,
  refusals: List<Refusal>,
  corrections: List<Correction>,
  shipments: List<Shipment>,
}

fn load(staff: Staff, edit tx: Tx, charges: [Charge]) -> Records {
  ids = charges.map(charge => charge.id)
  shipment_ids = charges.map(charge => charge.shipment_id)
  Records {
    lines: tx.all<Line>(
      "select * from {access.lines(staff)} where charge_id = any({ids}) order by id"
    ),
    refusals: tx.all<Refusal>(
      "select * from {access.refusals(staff)} where charge_id = any({ids}) order by id"
    ),
    corrections: tx.all<Correction>(
      "select * from {access.corrections(staff)} where charge_id = any({ids}) order by id"
    ),
    shipments: tx.all<Shipment>(
      "select * from {access.shipments(staff)} where id = any({shipment_ids})"
    ),
  }
}

fn Records.trail(self, charge: Charge) -> Trail {
  shipment = @shipments.first_where(parcel => parcel.id == charge.shipment_id)
    else panic("a foreign key gives each charge a shipment")
  lines = @lines.filter(line => line.charge_id == charge.id)
  last_line = lines.last() else panic("a charge is recorded with its first line")
  corrections = @corrections.filter(correction => correction.charge_id == charge.id)
  changes = corrections.map(correction => correction.change.value)
  figure = charge_state.latest_figure(charge, shipment, changes)
  Trail {
    charge: format.Flat(Charge { ..charge, duty_paid: figure.duty_paid }),
    weight_grams: figure.weight_grams,
    void: charge_state.status(last_line) is :void(_),
    shipment,
    lines,
    refusals: @refusals.filter(refusal => refusal.charge_id == charge.id),
    corrections,
  }
}
