// Moves a charge from payer to payer, and from price to price. One customer's refusal bills
// another, so this module alone reaches every account's rows whoever is calling. It returns none of
// them.
import server/db { Tx }
import server/row
import ./access { AccountId, ChargeId }
import ./billing { Bill, Party }
import ./charge_state { SavedChange }
import ./charges { Charge, Figure, Line }
import ./contracts { Contract }
import ./pricing { Grams, Item, Kind, Money, Rates }
import ./shipments { Shipment }

// ## Three ways to bill
// Only `place` chooses a payer. The other two keep the one that the charge has.

// Prices the charge for its next payer, and holds it for that account's next invoice.
pub fn place(edit tx: Tx, id: ChargeId) {
  claim before billing.next_bill(given, _) {
    any Tx.find<Charge> returned some(saved) {
      any look_up returned latest { describes(given, saved, latest.figure, latest.shipment) }
    }
  }

  books = access.books()
  basis = look_up(edit tx, row.required(tx.find<Charge>(books.charges(), id)))
  released = tx.all<AccountId>(
    "select account_id from {books.lines()} where charge_id = {id} and status = 'credited'"
  )

  Basis { charge, shipment, .. } = basis
  facts = billing.Charge {
    item: basis.item(),
    weight: basis.weight(),
    named: party(edit tx, basis, shipment.bill_to.account_for(charge.kind)),
    sender: party(edit tx, basis, shipment.sender_id),
    receiver: shipment.receiver_id.map(account_id => party(edit tx, basis, account_id)),
  }

  bill = billing.next_bill(facts, released)

  // Everyone who was billed before has been released, so this replaces no line of its account's.
  add_line(edit tx, basis, bill, is_rebill: not released.is_empty(), replaces: none)
}

// The charge already had that figure, or it costs this payer the same, or the line was replaced.
pub type Repricing = same_figure | same_price | replaced

// Bills the line's account at a new figure, in place of that line, if the price differs.
pub fn reprice(edit tx: Tx, line: Line, charge: Charge, figure: Figure) -> Repricing {
  // The payer stays, and pays its own price at the new figure, by a new line or by the old one.
  claim before add_line(_, basis, bill, is_rebill, _) {
    basis.charge == charge
      and keeps_payer(line, bill, is_rebill)
      and is_price_at(bill.amount, charge.kind, figure, bill.payer.rates)
      and bill.amount != line.amount
  }

  claim if succeeds and result == :same_price {
    any party returned found {
      found.account_id == line.account_id
        and is_price_at(line.amount, charge.kind, figure, found.rates)
    }
  }

  claim if succeeds {
    any look_up returned latest { (result == :same_figure) == (figure == latest.figure) }
  }

  // Nobody is billed twice, or let off: one line goes and one comes, or neither.
  claim before withdraw(_, withdrawn) { withdrawn == line }
  claim if succeeds {
    withdraw.calls.size == add_line.calls.size
      and add_line.calls.size == if result == :replaced { 1 } else { 0 }
  }

  latest = look_up(edit tx, charge)
  if figure == latest.figure { return :same_figure }

  corrected = Basis { ..latest, figure }
  bill = bill_same_payer(edit tx, corrected, line)
  if bill.amount == line.amount { return :same_price }

  withdraw(edit tx, line)
  add_line_after(edit tx, line, corrected, bill)
  :replaced
}

// Bills a void charge again at its latest figure. `line` is the one that the void withdrew.
pub fn reinstate(edit tx: Tx, line: Line, charge: Charge) {
  // The payer stays, and pays its own price at the latest figure.
  claim before add_line(_, basis, bill, is_rebill, _) {
    basis.charge == charge
      and keeps_payer(line, bill, is_rebill)
      and (any look_up returned latest {
        is_price_at(bill.amount, charge.kind, latest.figure, bill.payer.rates)
      })
      and if charge.kind == :handling and charge.service is some(service) {
        pricing.is_contract_price(bill.amount, :handling(service), basis.weight(), bill.payer.rates)
      }
  }

  // Nobody is billed twice, or let off: one line comes, and none goes.
  claim if succeeds { add_line.calls.size == 1 }
  claim withdraw never called

  latest = look_up(edit tx, charge)
  add_line_after(edit tx, line, latest, bill_same_payer(edit tx, latest, line))
}

// ## Pricing

// A charge at one figure, with its waybill. That's all that a price depends on, but for the payer.
data Basis { charge: Charge, shipment: Shipment, figure: Figure }

fn Basis.item(self) -> Item { @charge.item(@figure) }

// Only transport has a weight in its figure. Any other line shows the declared one.
fn Basis.weight(self) -> Grams { @figure.weight_grams else @shipment.weight_grams }

// Finds the charge's waybill, and its latest figure.
fn look_up(edit tx: Tx, charge: Charge) -> Basis {
  claim if succeeds {
    result.charge == charge
      and (any Tx.find<Shipment> returned some(waybill) { result.shipment == waybill })
      and any Tx.all<SavedChange> returned found {
        result.figure == charge_state.latest_figure(charge, result.shipment, found)
      }
  }

  books = access.books()
  shipment = row.required(tx.find<Shipment>(books.shipments(), charge.shipment_id))

  // Reading those that have no figure would only cost time.
  changes = tx.all<SavedChange>("""
    select void, restored, duty_paid, weight_grams from {books.corrections()}
    where charge_id = {charge.id} and num_nonnulls(duty_paid, weight_grams) > 0 order by id
    """)
  Basis { charge, shipment, figure: charge_state.latest_figure(charge, shipment, changes) }
}

// The payer isn't chosen again, since a grant that was saved late could change the choice.
fn bill_same_payer(edit tx: Tx, basis: Basis, line: Line) -> Bill {
  payer = party(edit tx, basis, line.account_id)
  Bill { payer, role: line.role, amount: pricing.price(basis.item(), basis.weight(), payer.rates) }
}

// Finds the account's terms as they stood when the parcel was shipped.
fn party(edit tx: Tx, basis: Basis, account_id: AccountId) -> Party {
  (books, shipment) = (access.books(), basis.shipment)
  contract = tx.one<Contract>("""
    select * from {books.contracts()}
    where account_id = {account_id} and (starts_at is null or starts_at <= {shipment.shipped_at})
    order by starts_at desc nulls last, id desc limit 1
    """)
    else panic("every account opens with a contract that has no start")

  // Asking Postgres for just the lowest id would let it walk the whole table in that order.
  authorization_ids = tx.all<Int>("""
    select id from {books.authorizations()}
    where account_id = {account_id} and kind = {basis.charge.kind}
      and (sender_id is null or sender_id = {shipment.sender_id})
      and granted_at <= {shipment.shipped_at}
      and (revoked_at is null or {shipment.shipped_at} < revoked_at)
    """)

  authorization_id = authorization_ids.min()
  Party { account_id, contract_id: contract.id, rates: contract.rates, authorization_id }
}

// ## Saving lines

pub fn withdraw(edit tx: Tx, line: Line) {
  tx.must_change("update {access.books().lines()} set status = 'withdrawn' where id = {line.id}")
}

// Adds the line that follows a withdrawn one of the same account's.
fn add_line_after(edit tx: Tx, withdrawn: Line, basis: Basis, bill: Bill) {
  last_invoiced = if withdrawn.invoice_id is none { withdrawn.replaces } else { some(withdrawn.id) }
  add_line(edit tx, basis, bill, withdrawn.is_rebill, replaces: last_invoiced)
}

fn add_line(edit tx: Tx, basis: Basis, bill: Bill, is_rebill: Bool, replaces: Int?) {
  // If another transaction has just added the charge's line, `on conflict` has this one run again.
  // Without it, that would depend on which index Postgres had chosen for their reads.
  tx.must_change("""
    insert into {access.books().lines()} (
      charge_id, account_id, role, contract_id, authorization_id, amount, priced_grams,
      is_rebill, replaces, status)
    values (
      {basis.charge.id}, {bill.payer.account_id}, {bill.role}, {bill.payer.contract_id},
      {bill.payer.authorization_id}, {bill.amount}, {basis.weight()},
      {is_rebill}, {replaces}, 'pending')
    on conflict do nothing
    """)
}

// ## Terms for the claims
// These don't share the code's helpers, so that one slip can't change both.

// Whether `facts` has this charge's item at this figure, and the parties that are on its waybill.
spec fn describes(
  facts: billing.Charge,
  charge: Charge,
  figure: Figure,
  shipment: Shipment,
) -> Bool {
  named = facts.named.account_id
  facts.weight == (figure.weight_grams else shipment.weight_grams)
    and facts.sender.account_id == shipment.sender_id
    and facts.receiver?.account_id == shipment.receiver_id
    and match facts.item {
      :transport => charge.kind == :transport and named == shipment.bill_to.transport
      :duty(paid) =>
        charge.kind == :duty and figure.duty_paid == some(paid) and named == shipment.bill_to.duty
      :handling(service) => charge.kind == :handling
        and charge.service == some(service)
        and named == shipment.bill_to.handling
    }
}

// Whether `amount` is what a charge of this kind costs at this figure, under these rates.
spec fn is_price_at(amount: Money, kind: Kind, figure: Figure, rates: Rates) -> Bool {
  (if kind == :duty { figure.duty_paid == some(amount) })
    and if kind == :transport and figure.weight_grams is some(grams) {
      pricing.is_contract_price(amount, :transport, grams, rates)
    }
}

// Whether the bill is for this line's account, in the same role, on the terms that were found.
spec fn keeps_payer(line: Line, bill: Bill, is_rebill: Bool) -> Bool {
  (bill.payer.account_id, bill.role, is_rebill) == (line.account_id, line.role, line.is_rebill)
    and any party returned found { bill.payer == found }
}
