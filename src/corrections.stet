// Staff put a charge right, or cancel it. Every correction is kept, and so is every line.
import error
import json { Json }
import sql { Row }
import server/db { Page, Tx }
import server/http { Created }
import server/verbs { Verbs }
import ./access { AccountId, ChargeId, CorrectionId, Staff, Viewer }
import ./charges { Charge, Line, Trail }
import ./inputs { OfAccount, Paging, Reason }
import ./pricing { Money }

pub fn add_routes(edit router: http.Router<Text>) {
  router.change("POST /charges/:id/void", void_charge)
  router.query("GET /corrections", list_corrections)
}

// `line_id` and `account_id` are those of the line that was present.
pub data Correction is Json, Row {
  id: CorrectionId,
  charge_id: ChargeId,
  reason: Text,
  void: Bool,
  corrected_at: Moment,
  corrected_by: Int,
  line_id: Int,
  account_id: AccountId,
  credit: Money,     // What this took off the invoice.
  invoice_id: Int?,  // Only if this withdrew an invoiced line.
}

data NewVoid is Json { reason: Reason }

fn void_charge(staff: Staff, edit tx: Tx, id: ChargeId, new: NewVoid) -> Created<Trail> {
  charge = error.found(tx.find<Charge>(access.charges(staff), id))
  line = present_line(staff, edit tx, id)
  credit: Money = if line.invoice_id is none { 0 } else { line.amount }

  tx.must_change("update {access.lines(staff)} set status = 'withdrawn' where id = {line.id}")
  tx.execute("""
    insert into {access.corrections(staff)} (
      charge_id, reason, void, corrected_at, corrected_by,
      line_id, account_id, withdrew, credit, invoice_id)
    values (
      {id}, {new.reason}, true, {Clock.now()}, {staff.user_id},
      {line.id}, {line.account_id}, true, {credit}, {line.invoice_id})
    """)

  Created(charges.trails(staff, edit tx, [charge])[0])
}

// A rule of the database's gives a charge a live line exactly when it isn't void.
fn present_line(staff: Staff, edit tx: Tx, id: ChargeId) -> Line {
  tx.one<Line>("""
    select * from {access.lines(staff)} where charge_id = {id} and status in ('pending', 'invoiced')
    """)
    else fail error.conflict("that charge is void", code: "void")
}

fn list_corrections(
  viewer: Viewer,
  edit tx: Tx,
  filter: OfAccount,
  paging: Paging,
) -> Page<Correction> {
  var rows = viewer.corrections()
  if filter.account_id is some(id) { rows = rows.where("account_id = {id}") }
  tx.page<Correction>(rows, "id", paging.page())
}
