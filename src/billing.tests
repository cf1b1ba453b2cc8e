// Account n's transport costs n times 10.00, whatever the weight.
fn party(n: Int, authorization_id: Int? = none) -> Party {
  rates = Rates {
    transport_base: Money.units(n * 1000),
    transport_per_kg: 0,
    dangerous_goods: 0,
    dry_ice: 0,
    oversize: 0,
    saturday_delivery: 0,
  }

  Party { account_id: AccountId(n), contract_id: n, rates, authorization_id }
}

// Account 1 sends the parcel, and names account 3.
fn third_party_charge(item: Item, receiver: Party?) -> Charge {
  Charge { item, weight: 500, named: party(3), receiver, sender: party(1) }
}

test "duty goes to the third party, the receiver and the sender, at one amount" {
  duty = third_party_charge(:duty(17.43), party(2))
  expect next_bill(duty, []) == Bill { payer: party(3), role: :third_party, amount: 17.43 }
  expect next_bill(duty, [AccountId(3)]) == Bill { payer: party(2), role: :receiver, amount: 17.43 }
  expect next_bill(duty, [AccountId(2), AccountId(3)])
    == Bill { payer: party(1), role: :sender, amount: 17.43 }
}

test "refused transport goes to a receiver who authorized it" {
  receiver = party(2, authorization_id: 7)
  bill = next_bill(third_party_charge(:transport, receiver), [AccountId(3)])
  expect bill == Bill { payer: receiver, role: :receiver, amount: 20.00 }
}

test "refused transport passes over any other receiver" {
  for receiver in [some(party(2)), some(party(3, authorization_id: 7)), none] {
    bill = next_bill(third_party_charge(:transport, receiver), [AccountId(3)])
    expect bill == Bill { payer: party(1), role: :sender, amount: 10.00 }
  }
}

test "a refusal is in time up to the deadline itself" {
  deadline = Moment.epoch() + 720h
  expect judge(:receiver, false, deadline, deadline) == :upheld
  expect judge(:receiver, false, deadline, deadline + 1ms) == :too_late
}

test "a refusal that could never have been upheld isn't called late" {
  deadline = Moment.epoch()
  expect judge(:sender, true, deadline, deadline + 1h) == :last_resort
  expect judge(:third_party, true, deadline, deadline + 1h) == :authorized
}
