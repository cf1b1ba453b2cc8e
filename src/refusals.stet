// A holder refuses a line of its invoice. Every refusal is kept, whether or not it's upheld.
import error
import json { Json }
import sql { Row }
import server/db { Page, Tx }
import server/http { Created }
import server/row
import server/verbs { Verbs }
import ./access { AccountId, ChargeId, Holder, RefusalId, Requester, Viewer }
import ./billing { Verdict }
import ./charges { Line }
import ./inputs { OfAccount, Paging, Reason }
import ./ledger
import ./pricing { Money }

pub fn add_routes(edit router: http.Router<Requester>) {
  router.change("POST /lines/:id/refusal", refuse_line)
  router.query("GET /refusals", list_refusals)
}

pub data Refusal is Json, Row {
  id: RefusalId,
  line_id: Int,
  charge_id: ChargeId,
  account_id: AccountId,
  invoice_id: Int,
  reason: Text,
  verdict: Verdict,
  credit: Money,  // What this took off the invoice.
  refused_at: Moment,
  refused_by: Int,
}

data NewRefusal is Json { reason: Reason }

// The verdict, the credit and the next payer's line are saved together or not at all.
fn refuse_line(holder: Holder, edit tx: Tx, id: Int, new: NewRefusal) -> Created<Refusal> {
  // Each refusal is judged, by the line and the deadline that were read, and as of its arrival.
  claim if succeeds { billing.judge returned _ }
  claim before billing.judge(role, is_authorized, deadline, refused_at) {
    (any Tx.find<Line> returned some(saved) {
      role == saved.role and is_authorized == (saved.authorization_id is not none)
    })
      and (any Tx.one<Moment> returned some(saved) { deadline == saved })
      and refused_at == holder.received_at
  }

  // A withdrawn line has had its credit, so no refusal of it is judged.
  claim before billing.judge(_, _, _, _) {
    any Tx.find<Line> returned some(saved) { saved.status != :withdrawn }
  }

  // The charge goes to another payer exactly when the refusal is upheld.
  claim before ledger.place(_, _) { billing.judge returned :upheld }
  claim if succeeds {
    after billing.judge(_, _, _, _) returned :upheld { ledger.place returned _ }
  }

  line = error.found(tx.find<Line>(holder.lines(), id))
  invoice_id = error.found(line.invoice_id)  // A holder isn't shown a line until it's invoiced.
  if line.status == :withdrawn {
    fail error.conflict("that line has been withdrawn, and credited", code: "withdrawn")
  }

  refuse_by = row.required(
    tx.one<Moment>("select refuse_by from {holder.invoices()} where id = {invoice_id}")
  )

  verdict =
    billing.judge(line.role, line.authorization_id is not none, refuse_by, holder.received_at)
  credit: Money = if verdict == :upheld { line.amount } else { 0 }

  // Nothing could turn a verdict in the holder's favor, so a line is only refused once.
  refusal = tx.execute_one<Refusal>("""
    insert into {holder.refusals()} (
      line_id, charge_id, account_id, invoice_id, reason, verdict, credit, refused_at, refused_by)
    values (
      {line.id}, {line.charge_id}, {line.account_id}, {invoice_id},
      {new.reason}, {verdict}, {credit}, {holder.received_at}, {holder.user_id})
    on conflict (line_id) do nothing returning *
    """)
    else fail error.conflict("that line has been refused before", code: "already_refused")

  if verdict == :upheld {
    tx.must_change("update {holder.lines()} set status = 'credited' where id = {line.id}")
    ledger.place(edit tx, line.charge_id)
  }

  Created(refusal)
}

fn list_refusals(
  viewer: Viewer,
  edit tx: Tx,
  filter: OfAccount,
  paging: Paging,
  request: http.Request,
) -> Page<Refusal> {
  filter.list(edit tx, viewer.refusals(), paging, request)
}
