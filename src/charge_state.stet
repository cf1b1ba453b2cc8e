// Where a charge stands, given its lines and corrections. Billing, correcting and the trail all ask
// here, so they can't disagree.
import format
import json { Json }
import sql { Row }
import ./charges { Charge, Figure, Line }
import ./shipments { Shipment }

// ## What a correction did

pub type Change = figure(Figure) | void | restore

// How a Change is spelled in the table of corrections, and in a reply. Only the two functions below
// know what the flags mean.
pub data SavedChange is Json, Row { void: Bool, restored: Bool, figure: format.Flat<Figure> }

pub fn Change.saved(self) -> SavedChange {
  claim result.change() == self

  figure = if self is :figure(given) { given } else { Figure {} }
  SavedChange { void: self is :void, restored: self is :restore, figure: format.Flat(figure) }
}

pub fn SavedChange.change(self) -> Change {
  if @void { return :void }
  if @restored { :restore } else { :figure(@figure.value) }
}

// ## Its latest figure

// `saved` has the charge's changes, oldest first.
pub fn latest_figure(charge: Charge, shipment: Shipment, saved: [SavedChange]) -> Figure {
  // It's the last figure that staff gave, or else what the charge and its waybill say.
  claim every at in 0..saved.size {
    if saved[at].change() is :figure(given) and has_no_figure(saved[at + 1..]) { result == given }
  }

  claim if has_no_figure(saved) {
    if charge.kind == :transport {
      result.weight_grams == some(shipment.weight_grams)
    } else {
      result.duty_paid == charge.duty_paid and result.weight_grams is none
    }
  }

  for made in reverse saved {
    if made.change() is :figure(given) { return given }
  }

  if charge.kind == :transport { return Figure { weight_grams: shipment.weight_grams } }
  Figure { duty_paid: charge.duty_paid }
}

spec fn has_no_figure(saved: [SavedChange]) -> Bool {
  every made in saved { made.change() is :void | :restore }
}

// ## Whether it's void

// A live charge has its present payer's line, and a void one the line that the void withdrew.
pub type Status = live(Line) | void(Line)

// An upheld refusal or a new price follows the line that it ends with another, and only a void
// doesn't. So a charge's last line says which it is.
pub fn status(last_line: Line) -> Status {
  if last_line.status == :withdrawn { :void(last_line) } else { :live(last_line) }
}
