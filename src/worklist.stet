// Billing staff's list of the charges that are still looking for a payer.
import server/db { Page, Tx }
import server/http
import server/verbs { Verbs }
import ./access { AccountId, Requester, Staff }
import ./charges { Charge, Line }
import ./inputs { Paging }
import ./trails { Trail }

pub fn add_routes(edit router: http.Router<Requester>) {
  router.query("GET /charges/seeking-payer", list_seeking_payer)
}

// `account_id` is the present payer's. `rebilled` asks whether a refusal has been upheld.
data Filter is http.Query { account_id: AccountId?, rebilled: Bool? }

// Lists the charges that are on no invoice, and those that were rebilled to someone whose refusal
// `billing.judge` would uphold now. The index line_seeking_payer has to match this condition.
fn list_seeking_payer(
  staff: Staff,
  edit tx: Tx,
  filter: Filter,
  paging: Paging,
  request: http.Request,
) -> Page<Trail> {
  var lines = access.lines(staff).read_only().where("""
    status = 'pending'
    or (status = 'invoiced' and is_rebill and role <> 'sender' and authorization_id is null
      and {Clock.now()} <= (
        select refuse_by from {access.invoices(staff)} issued where issued.id = line.invoice_id))
    """)
  if filter.account_id is some(id) { lines = lines.where("account_id = {id}") }
  if filter.rebilled is some(is_rebill) { lines = lines.where("is_rebill = {is_rebill}") }

  // A charge has one live line, so this order is unique.
  page = tx.page<Line>(lines, "charge_id", paging.page(filter, request))
  ids = page.items.map(line => line.charge_id)
  found = tx.all<Charge>("select * from {access.charges(staff)} where id = any({ids}) order by id")
  Page { items: trails.of_each(staff, edit tx, found), next: page.next }
}
