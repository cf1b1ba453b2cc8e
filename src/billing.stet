// The decisions: who is billed for a charge, for how much, and whether a refusal is upheld. These
// only see plain values, which ledger.stet and refusals.stet look up.
import json { Json }
import sql { Row }
import ./access { AccountId }
import ./pricing { Grams, Item, Money, Rates }

// An account, with its terms as they stood when the parcel was shipped.
pub data Party {
  account_id: AccountId,
  contract_id: Int,
  rates: Rates,
  authorization_id: Int?,  // One that covers this kind of charge from this sender.
}

// `named` is whoever the waybill names for this kind of charge. One account may be in several
// places, as when the waybill names the receiver.
pub data Charge { item: Item, weight: Grams, named: Party, receiver: Party?, sender: Party }

pub type PayerRole = sender | receiver | third_party
pub PayerRole is Json
pub PayerRole is Row

pub data Bill { payer: Party, role: PayerRole, amount: Money }

// An account that sends a parcel to itself is its sender.
fn Charge.role_of(self, account_id: AccountId) -> PayerRole {
  if account_id == @sender.account_id { return :sender }
  if @receiver?.account_id == some(account_id) { :receiver } else { :third_party }
}

// The importer answers for duty. For anything else, a receiver has to have agreed.
fn receiver_is_responsible(item: Item, receiver: Party) -> Bool {
  item is :duty(_) or receiver.authorization_id is not none
}

fn next_payer(charge: Charge, released: [AccountId]) -> Party {
  if not released.has(charge.named.account_id) { return charge.named }
  if charge.receiver is some(receiver) and not released.has(receiver.account_id) {
    if receiver_is_responsible(charge.item, receiver) { return receiver }
  }

  charge.sender
}

// `released` has the accounts whose refusals of this charge were upheld.
pub fn next_bill(charge: Charge, released: [AccountId]) -> Bill {
  require not released.has(charge.sender.account_id)

  // There's always a payer, who is a party to the parcel and hasn't been released.
  claim never panics
  claim result.payer == charge.named
    or charge.receiver == some(result.payer)
    or result.payer == charge.sender
  claim not released.has(result.payer.account_id)

  // The order is the named account, a responsible receiver, and only then the sender.
  claim if not released.has(charge.named.account_id) {
    result.payer == charge.named
  } else if charge.receiver is some(receiver)
      and not released.has(receiver.account_id)
      and (charge.item is :duty(_) or receiver.authorization_id is not none) {
    result.payer == receiver
  } else {
    result.payer == charge.sender
  }

  claim (result.role == :sender) == (result.payer.account_id == charge.sender.account_id)
  claim (result.role == :receiver)
    == (result.role != :sender and charge.receiver?.account_id == some(result.payer.account_id))

  claim if charge.item is :duty(paid) { result.amount == paid }
  claim pricing.is_contract_price(result.amount, charge.item, charge.weight, result.payer.rates)

  payer = next_payer(charge, released)
  amount = pricing.price(charge.item, charge.weight, payer.rates)
  Bill { payer, role: charge.role_of(payer.account_id), amount }
}

// Once an account has been released, its rates make no difference to anyone's bill.
pub proof fn refusers_rates_never_count(charge: Charge, released: [AccountId], rates: Rates) {
  require not released.has(charge.sender.account_id)

  spec bill = next_bill(charge, released)
  claim if released.has(charge.named.account_id) {
    next_bill(Charge { ..charge, named: Party { ..charge.named, rates } }, released) == bill
  }

  claim if charge.receiver is some(receiver) and released.has(receiver.account_id) {
    next_bill(Charge { ..charge, receiver: Party { ..receiver, rates } }, released) == bill
  }
}

pub type Verdict = upheld | last_resort | authorized | too_late
pub Verdict is Json
pub Verdict is Row

pub fn judge(role: PayerRole, is_authorized: Bool, refuse_by: Moment, now: Moment) -> Verdict {
  claim (result == :upheld) == (role != :sender and not is_authorized and now <= refuse_by)

  // A holder who is turned down is given a reason that's true.
  claim if result == :last_resort { role == :sender }
  claim if result == :authorized { is_authorized }
  claim if result == :too_late { now > refuse_by }

  if role == :sender { return :last_resort }
  if is_authorized { return :authorized }
  if now > refuse_by { :too_late } else { :upheld }
}

// An upheld refusal never strands a charge. The sender still isn't released, which is all that
// `next_bill` requires.
pub proof fn upheld_refusal_moves_on(
  charge: Charge,
  released: [AccountId],
  refuse_by: Moment,
  now: Moment,
) {
  require not released.has(charge.sender.account_id)

  spec bill = next_bill(charge, released)
  claim if judge(bill.role, bill.payer.authorization_id is not none, refuse_by, now) == :upheld {
    not (released + [bill.payer.account_id]).has(charge.sender.account_id)
  }
}
