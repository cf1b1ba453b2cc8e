// Staff put a charge right, cancel it or bring it back. Every correction and line is kept.
import error
import format
import json { Json }
import sql { Row }
import server/db { Page, Tx }
import server/http { Created }
import server/verbs { Verbs }
import ./access { AccountId, ChargeId, CorrectionId, Requester, Staff, Viewer }
import ./charge_state { Change, SavedChange, Status }
import ./charges { Charge, Figure, Line }
import ./inputs { OfAccount, Paging, Reason }
import ./ledger
import ./pricing { DutyPaid, Grams, Kind, Money }
import ./trails { Trail }

pub fn add_routes(edit router: http.Router<Requester>) {
  router.change("POST /charges/:id/corrections", correct_charge)
  router.change("POST /charges/:id/void", void_charge)
  router.change("POST /charges/:id/restore", restore_charge)
  router.query("GET /corrections", list_corrections)
}

// `line_id` and `account_id` are those of the line that was present, or that a restore added.
pub data Correction is Json, Row {
  id: CorrectionId,
  charge_id: ChargeId,
  reason: Text,
  change: format.Flat<SavedChange>,
  corrected_at: Moment,
  corrected_by: Int,
  line_id: Int,
  account_id: AccountId,
  credit: Money,     // What this took off the invoice.
  invoice_id: Int?,  // Only if this withdrew an invoiced line.
}

data NewCorrection is Json { reason: Reason, duty_paid: DutyPaid?, weight_grams: Grams? }

table takes(kind: Kind, duty_paid: DutyPaid?, weight_grams: Grams?) -> Bool {
  :duty      | some(_) | none    => true
  :transport | none    | some(_) => true
  _          | _       | _       => false
}

fn correct_charge(staff: Staff, edit tx: Tx, id: ChargeId, new: NewCorrection) -> Created<Trail> {
  // The figure that was sent prices the present line, and the record says what became of that line.
  claim if succeeds { record returned _ }
  claim before record(_, _, recorded, _, saved, was_withdrawn) {
    saved is :figure(given)
      and given == Figure { duty_paid: new.duty_paid, weight_grams: new.weight_grams }
      and (any present_line returned present { recorded == present })
      and any ledger.reprice(_, repriced, _, priced_by) returned outcome {
        (repriced, priced_by) == (recorded, given)
          and outcome == if was_withdrawn { :replaced } else { :same_price }
      }
  }

  charge = error.found(tx.find<Charge>(access.charges(staff), id))
  error.check(
    takes(charge.kind, new.duty_paid, new.weight_grams),
    "duty takes just duty_paid, transport takes just weight_grams, and handling can only be voided",
  )

  line = present_line(staff, edit tx, id)
  figure = Figure { duty_paid: new.duty_paid, weight_grams: new.weight_grams }
  withdrew = match ledger.reprice(edit tx, line, charge, figure) {
    :same_figure => fail error.conflict("the charge already has that figure", code: "unchanged")
    :same_price => false
    :replaced => true
  }

  record(staff, edit tx, line, new.reason, :figure(figure), withdrew)
  Created(trails.of(staff, edit tx, charge))
}

data JustReason is Json { reason: Reason }

fn void_charge(staff: Staff, edit tx: Tx, id: ChargeId, new: JustReason) -> Created<Trail> {
  charge = error.found(tx.find<Charge>(access.charges(staff), id))
  line = present_line(staff, edit tx, id)
  ledger.withdraw(edit tx, line)
  record(staff, edit tx, line, new.reason, change: :void, withdrew: true)
  Created(trails.of(staff, edit tx, charge))
}

fn restore_charge(staff: Staff, edit tx: Tx, id: ChargeId, new: JustReason) -> Created<Trail> {
  // A charge is only billed again if its last line was withdrawn, and then from that line.
  claim if succeeds { ledger.reinstate.calls.size == 1 }
  claim before ledger.reinstate(_, from, _) {
    from.status == :withdrawn and any Tx.one<Line> returned some(last_line) { from == last_line }
  }

  charge = error.found(tx.find<Charge>(access.charges(staff), id))
  :void(withdrawn) = status_of(staff, edit tx, id)
    else fail error.conflict("that charge isn't void", code: "not_void")

  ledger.reinstate(edit tx, withdrawn, charge)
  added = present_line(staff, edit tx, id)
  record(staff, edit tx, added, new.reason, change: :restore, withdrew: false)
  Created(trails.of(staff, edit tx, charge))
}

// Saves the correction, and with it any credit.
fn record(staff: Staff, edit tx: Tx, line: Line, reason: Str, change: Change, withdrew: Bool) {
  SavedChange { void, restored, figure } = change.saved()
  invoice_id = if withdrew { line.invoice_id } else { none }
  credit: Money = if invoice_id is none { 0 } else { line.amount }
  tx.execute("""
    insert into {access.corrections(staff)} (
      charge_id, reason, void, restored, duty_paid, weight_grams, corrected_at, corrected_by,
      line_id, account_id, withdrew, credit, invoice_id)
    values (
      {line.charge_id}, {reason}, {void}, {restored},
      {figure.value.duty_paid}, {figure.value.weight_grams}, {Clock.now()}, {staff.user_id},
      {line.id}, {line.account_id}, {withdrew}, {credit}, {invoice_id})
    """)
}

fn status_of(staff: Staff, edit tx: Tx, id: ChargeId) -> Status {
  // With `=`, Postgres would drop charge_id from the order, and could walk the whole table by id.
  last_line = tx.one<Line>("""
    select * from {access.lines(staff)} where charge_id between {id} and {id}
    order by charge_id desc, id desc limit 1
    """)
    else panic("a charge is recorded with its first line")
  charge_state.status(last_line)
}

fn present_line(staff: Staff, edit tx: Tx, id: ChargeId) -> Line {
  :live(line) =
    status_of(staff, edit tx, id) else fail error.conflict("that charge is void", code: "void")
  line
}

fn list_corrections(
  viewer: Viewer,
  edit tx: Tx,
  filter: OfAccount,
  paging: Paging,
  request: http.Request,
) -> Page<Correction> {
  filter.list(edit tx, viewer.corrections(), paging, request)
}
