// Staff put an account's pending lines on an invoice, which starts the time for refusing them.
import error
import format
import json { Json }
import sql { Row }
import server/db { Page, Tx }
import server/http { Created }
import server/row
import server/verbs { Verbs }
import ./access { AccountId, Requester, Staff, Viewer }
import ./accounts
import ./charges { Line }
import ./inputs { NoFilter, NoQuery, OfAccount, Paging }
import ./pricing { Kind, Money, Service }

pub fn add_routes(edit router: http.Router<Requester>) {
  router.change("POST /accounts/:id/invoices", issue_invoice)
  router.query("GET /invoices", list_invoices)
  router.query("GET /invoices/:id", show_invoice)
  router.query("GET /invoices/:id/lines", list_lines)
}

data Invoice is Json, Row {
  id: Int,
  account_id: AccountId,
  issued_at: Moment,
  refuse_by: Moment,
  total: Money,  // As issued. A credit doesn't change it.
  credited: Money,
  balance: Money,
}

fn with_credits(viewer: Viewer) -> sql.Rows<Invoice> {
  """
    select invoice.*, credited, total - credited as balance
    from {viewer.invoices()}, lateral (
      select coalesce(sum(credit), 0) as credited from (
        select credit from {viewer.refusals()} where refusal.invoice_id = invoice.id
        union all
        select credit from {viewer.corrections()} where correction.invoice_id = invoice.id) given
      ) credits
    """
}

// Any more wait for the next invoice, so that no backlog is too large to bill.
const max_lines = 10_000

data NoFields is Json {}

// An invoice can't be undone, so this refuses any option that a clerk might think that it has.
// The body may be empty, which isn't JSON. So it's taken as bytes, and only read as `fields` if
// there are any. That names an unknown field in the 400, as other routes do.
fn issue_invoice(
  staff: Staff,
  edit tx: Tx,
  id: AccountId,
  _: NoQuery,
  body: http.Body,
  fields: http.Later<NoFields>,
) -> Created<Invoice> {
  if not body.bytes.is_empty() { _ = fields.read() }

  account = accounts.find(staff, edit tx, id)
  lines = tx.all<Line>("""
    select * from {access.lines(staff)} where account_id = {id} and status = 'pending'
    order by id limit {max_lines}
    """)
  if lines.is_empty() {
    fail error.conflict("the account has no pending lines", code: "nothing_to_invoice")
  }

  now = Clock.now()
  invoice = row.required(tx.execute_one<Invoice>("""
    insert into {access.invoices(staff)} (account_id, issued_at, refuse_by, total)
    values ({id}, {now}, {now + 24h * account.refusal_days}, {lines.sum(line => line.amount)})
    returning *, 0 as credited, total as balance
    """))

  tx.must_change("""
    update {access.lines(staff)} set status = 'invoiced', invoice_id = {invoice.id}
    where id = any({lines.map(line => line.id)})
    """)

  Created(invoice)
}

fn list_invoices(
  viewer: Viewer,
  edit tx: Tx,
  filter: OfAccount,
  paging: Paging,
  request: http.Request,
) -> Page<Invoice> {
  filter.list(edit tx, with_credits(viewer), paging, request)
}

fn show_invoice(viewer: Viewer, edit tx: Tx, id: Int) -> Invoice {
  error.found(tx.find<Invoice>(with_credits(viewer), id))
}

// What a holder needs to recognize a charge. It says nothing of who else was billed for it.
data Description is Json, Row {
  tracking_number: Text,
  sender_id: AccountId,
  shipped_at: Moment,
  weight_grams: Int,  // For transport, the one that the line was priced by.
  kind: Kind,
  customs_entry: Text?,
  service: Service?,
}

data DescribedLine is Json, Row { line: format.Flat<Line>, description: Description }

fn list_lines(
  viewer: Viewer,
  edit tx: Tx,
  id: Int,
  paging: Paging,
  request: http.Request,
) -> Page<DescribedLine> {
  wanted = paging.page(NoFilter {}, request)
  invoice = show_invoice(viewer, edit tx, id)
  rows: sql.Rows<DescribedLine> = """
    select line.*, tracking_number, sender_id, shipped_at, kind, customs_entry, service,
      coalesce(line.priced_grams, shipment.weight_grams) as weight_grams
    from {viewer.lines()}
      join {viewer.charges()} on charge.id = line.charge_id
      join {viewer.shipments()} on shipment.id = charge.shipment_id
    where line.invoice_id = {invoice.id}
    """
  tx.page<DescribedLine>(rows, "id", wanted)
}
