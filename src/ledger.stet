// Moves a charge from payer to payer, and from price to price. One customer's refusal bills
// another, so this module alone reaches every account's rows whoever is calling. It returns none of
// them.
import server/db { Tx }
import server/row
import ./access { AccountId, ChargeId }
import ./billing { Bill, Party }
import ./charge_state { SavedChange }
import ./charges { Charge, Figure, Line }
import ./contracts { Contract }
import ./pricing { Grams, Kind, Money, Rates }
import ./shipments { Shipment }

// Whether `facts` has this charge's item at this figure, and the parties that are on its waybill.
spec fn describes(
  facts: billing.Charge,
  charge: Charge,
  figure: Figure,
  shipment: Shipment,
) -> Bool {
  named = facts.named.account_id
  facts.weight == (figure.weight_grams else shipment.weight_grams)
    and facts.sender.account_id == shipment.sender_id
    and facts.receiver?.account_id == shipment.receiver_id
    and match facts.item {
      :transport => charge.kind == :transport and named == shipment.bill_to.transport
      :duty(paid) =>
        charge.kind == :duty and figure.duty_paid == some(paid) and named == shipment.bill_to.duty
      :handling(service) => charge.kind == :handling
        and charge.service == some(service)
        and named == shipment.bill_to.handling
    }
}

// Prices the charge for its next payer, and holds it for that account's next invoice.
pub fn place(edit tx: Tx, id: ChargeId) {
  claim before billing.next_bill(given, _) {
    any Tx.find<Charge> returned some(saved) {
      any Tx.find<Shipment> returned some(waybill) {
        any latest_figure returned latest { describes(given, saved, latest, waybill) }
      }
    }
  }

  books = access.books()
  charge = row.required(tx.find<Charge>(books.charges(), id))
  shipment = row.required(tx.find<Shipment>(books.shipments(), charge.shipment_id))
  figure = latest_figure(edit tx, charge, shipment)
  released = tx.all<AccountId>(
    "select account_id from {books.lines()} where charge_id = {id} and status = 'credited'"
  )

  named = party(edit tx, shipment, charge.kind, shipment.bill_to.account_for(charge.kind))
  sender = party(edit tx, shipment, charge.kind, shipment.sender_id)
  receiver =
    shipment.receiver_id.map(account_id => party(edit tx, shipment, charge.kind, account_id))
  facts = billing.Charge {
    item: charge.item(figure),
    weight: figure.weight_grams else shipment.weight_grams,
    named,
    receiver,
    sender,
  }

  bill = billing.next_bill(facts, released)

  // Everyone who was billed before has been released, so this replaces no line of its account's.
  add_line(edit tx, id, bill, facts.weight, is_rebill: not released.is_empty(), replaces: none)
}

// Whether `amount` is what a charge of this kind costs at this figure, under these rates.
spec fn is_price_at(amount: Money, kind: Kind, figure: Figure, rates: Rates) -> Bool {
  (if kind == :duty { figure.duty_paid == some(amount) })
    and if kind == :transport and figure.weight_grams is some(grams) {
      pricing.is_contract_price(amount, :transport, grams, rates)
    }
}

// Bills the line's account at the new figure, in place of that line. If the price would be the
// same, it does nothing and returns false.
pub fn reprice(
  edit tx: Tx,
  line: Line,
  charge: Charge,
  shipment: Shipment,
  figure: Figure,
) -> Bool {
  // The payer stays, and pays its own price at the new figure, by a new line or by the old one.
  claim before add_line(_, id, bill, _, is_rebill, _) {
    id == charge.id
      and (bill.payer.account_id, bill.role, is_rebill)
        == (line.account_id, line.role, line.is_rebill)
      and (any party returned found { bill.payer == found })
      and is_price_at(bill.amount, charge.kind, figure, bill.payer.rates)
      and bill.amount != line.amount
  }

  claim if succeeds and not result {
    any party returned found {
      found.account_id == line.account_id
        and is_price_at(line.amount, charge.kind, figure, found.rates)
    }
  }

  // Nobody is billed twice, or let off: one line goes and one comes, or neither.
  claim before withdraw(_, withdrawn) { withdrawn == line }
  claim if succeeds {
    withdraw.calls.size == add_line.calls.size and add_line.calls.size == if result { 1 } else { 0 }
  }

  // The payer isn't chosen again, since a grant that was saved late could change the choice.
  payer = party(edit tx, shipment, charge.kind, line.account_id)
  weight = figure.weight_grams else shipment.weight_grams
  amount = pricing.price(charge.item(figure), weight, payer.rates)
  if amount == line.amount { return false }

  withdraw(edit tx, line)
  bill = Bill { payer, role: line.role, amount }
  add_line(edit tx, charge.id, bill, weight, line.is_rebill, last_invoiced(line))
  true
}

// Bills a void charge again at its latest figure. `line` is the one that the void withdrew.
pub fn reinstate(edit tx: Tx, line: Line, charge: Charge) {
  // The payer stays, and pays its own price at the latest figure.
  claim before add_line(_, id, bill, weight, is_rebill, _) {
    id == charge.id
      and (bill.payer.account_id, bill.role, is_rebill)
        == (line.account_id, line.role, line.is_rebill)
      and (any party returned found { bill.payer == found })
      and (any latest_figure returned latest {
        is_price_at(bill.amount, charge.kind, latest, bill.payer.rates)
      })
      and if charge.kind == :handling and charge.service is some(service) {
        pricing.is_contract_price(bill.amount, :handling(service), weight, bill.payer.rates)
      }
  }

  // Nobody is billed twice, or let off: one line comes, and none goes.
  claim if succeeds { add_line.calls.size == 1 }
  claim withdraw never called

  books = access.books()
  shipment = row.required(tx.find<Shipment>(books.shipments(), charge.shipment_id))
  figure = latest_figure(edit tx, charge, shipment)

  // This is the account that the waybill names, unless its refusal was upheld. A restore mustn't
  // undo that.
  payer = party(edit tx, shipment, charge.kind, line.account_id)
  weight = figure.weight_grams else shipment.weight_grams
  amount = pricing.price(charge.item(figure), weight, payer.rates)
  bill = Bill { payer, role: line.role, amount }
  add_line(edit tx, charge.id, bill, weight, line.is_rebill, last_invoiced(line))
}

pub fn latest_figure(edit tx: Tx, charge: Charge, shipment: Shipment) -> Figure {
  claim if succeeds {
    any Tx.all<SavedChange> returned found {
      result == charge_state.latest_figure(charge, shipment, found)
    }
  }

  changes = tx.all<SavedChange>("""
    select void, restored, duty_paid, weight_grams from {access.books().corrections()}
    where charge_id = {charge.id} order by id
    """)
  charge_state.latest_figure(charge, shipment, changes)
}

// What the account's next line for this charge `replaces`.
fn last_invoiced(line: Line) -> Int? {
  if line.invoice_id is none { line.replaces } else { some(line.id) }
}

pub fn withdraw(edit tx: Tx, line: Line) {
  tx.must_change("update {access.books().lines()} set status = 'withdrawn' where id = {line.id}")
}

fn add_line(edit tx: Tx, id: ChargeId, bill: Bill, weight: Grams, is_rebill: Bool, replaces: Int?) {
  // If another transaction has just added the charge's line, `on conflict` has this one run again.
  // Without it, that would depend on which index Postgres had chosen for their reads.
  tx.must_change("""
    insert into {access.books().lines()} (
      charge_id, account_id, role, contract_id, authorization_id, amount, priced_grams,
      is_rebill, replaces, status)
    values (
      {id}, {bill.payer.account_id}, {bill.role}, {bill.payer.contract_id},
      {bill.payer.authorization_id}, {bill.amount}, {weight}, {is_rebill}, {replaces}, 'pending')
    on conflict do nothing
    """)
}

// Finds the account's terms as they stood when the parcel was shipped.
fn party(edit tx: Tx, shipment: Shipment, kind: Kind, account_id: AccountId) -> Party {
  books = access.books()
  contract = tx.one<Contract>("""
    select * from {books.contracts()}
    where account_id = {account_id} and (starts_at is null or starts_at <= {shipment.shipped_at})
    order by starts_at desc nulls last, id desc limit 1
    """)
    else panic("every account opens with a contract that has no start")

  // Asking Postgres for just the lowest id would let it walk the whole table in that order.
  authorization_ids = tx.all<Int>("""
    select id from {books.authorizations()}
    where account_id = {account_id} and kind = {kind}
      and (sender_id is null or sender_id = {shipment.sender_id})
      and granted_at <= {shipment.shipped_at}
      and (revoked_at is null or {shipment.shipped_at} < revoked_at)
    """)

  authorization_id = authorization_ids.min()
  Party { account_id, contract_id: contract.id, rates: contract.rates, authorization_id }
}
