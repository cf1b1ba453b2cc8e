// Customers are kept apart, by every route and in every reply.
import keys { KeyChecks }
import server/access_test
import server/scenarios { Reply }
import server/two_worlds
import ./scene {
  Customer, authorize, charge, issue, open_account, refuse, ship, staff, with_server,
}

with scenarios
with Keys, KeyChecks = scene.fake_keys()

// ## Every route, as another customer

fn set_up_customer(name: Str) -> access_test.Customer {
  (customer, sender) = (open_account(name), open_account("{name}'s supplier"))
  _ = (authorize(customer, :handling), authorize(customer, :handling, sender_id: sender.id))
  _ = scene.change_rates(customer, 11)
  _ = ship(sender, named: customer)  // This one can still be charged for transport.
  parcel = ship(sender, named: customer)
  for body in [scene.transport, scene.duty, scene.dry_ice] {
    id = charge(parcel, body)
    _ = (charge(ship(sender, named: customer)), issue(customer), refuse(customer, id))
  }

  voided = charge(ship(sender, named: customer))
  _ = (issue(customer), scene.reweigh(voided, 9000), issue(customer), scene.void(voided))
  _ = (scene.restore(voided), scene.void(voided))

  access_test.Customer {
    people: [customer.holder],
    staff: [staff()],
    staff_only: ["/staff", "/users/*", "/accounts/:id/*", "/shipments/*", "/charges/*"],
    refused: [(customer.holder, "POST /accounts")],
  }
}

// This finds each route by itself, including any that's added later.
test "each route keeps customers apart" {
  set_time_limit(10m)
  access_test.run(with_server, set_up_customer, [
    :shared_input("POST /authorizations", "sender_id"),  // A holder may authorize any sender.
  ])
}

// ## Secrets
// Each scene is played with two versions of a secret, and others have to get the same replies in
// both.

// Bills a parcel to the third party, who refuses it all. Its duty ends up on the receiver's
// invoice, and the rest on the sender's. Returns the third party's refusals.
fn pass_through(third_party: Customer, sender: Customer, receiver: Customer) -> Reply {
  parcel = ship(sender, named: third_party, receiver_id: receiver.id)
  ids = [scene.transport, scene.duty, scene.dry_ice].map(body => charge(parcel, body))
  _ = issue(third_party)
  for id in ids {
    expect refuse(third_party, id).text_at("verdict") == "upheld"
  }

  _ = (issue(sender), issue(receiver))
  third_party.holder.get("/refusals")
}

test "the next payers can't tell what the one who refused was charged" {
  set_time_limit(5m)
  two_worlds.run(with_server, worlds => {
    (ann, bo, cy) = (open_account("ann"), open_account("bo"), open_account("cy"))
    _ = worlds.secretly_either(
      cy.holder,
      [ann.holder, bo.holder],
      () => scene.change_rates(cy, 5),
      () => scene.change_rates(cy, 70),
    )
    _ = pass_through(cy, ann, bo)
  })
}

test "the next payers can't tell who was billed before them" {
  set_time_limit(5m)
  two_worlds.run(with_server, worlds => {
    (ann, bo) = (open_account("ann"), open_account("bo"))
    (cy, di) = (open_account("cy"), open_account("di"))
    _ = worlds.secretly_either(
      cy.holder,
      [ann.holder, bo.holder],
      () => pass_through(cy, ann, bo),
      () => pass_through(di, ann, bo),
    )
  })
}

test "those who paid before or after can't tell how a payer's line was corrected, or why" {
  set_time_limit(5m)
  two_worlds.run(with_server, worlds => {
    (ann, bo, cy) = (open_account("ann"), open_account("bo"), open_account("cy"))
    id = charge(ship(ann, named: cy, receiver_id: bo.id), scene.duty)
    _ = (issue(cy), refuse(cy, id), issue(bo))

    path = "/charges/{id}/corrections"
    _ = worlds.secretly_either(
      bo.holder,
      [ann.holder, cy.holder],
      () => staff().post(path, `{"reason":"Undervalued","duty_paid":900}`),
      () => staff().post(path, `{"reason":"Refunded","duty_paid":3}`),
    )
    _ = (scene.correct_duty(id, 20.00), issue(bo), refuse(bo, id), issue(ann))
  })
}

test "no holder can tell why a charge was restored, not even its payer" {
  set_time_limit(5m)
  two_worlds.run(with_server, worlds => {
    (ann, cy) = (open_account("ann"), open_account("cy"))
    id = charge(ship(ann, named: cy))
    _ = (issue(cy), scene.void(id))

    path = "/charges/{id}/restore"
    _ = worlds.secretly_either(
      staff(),
      [ann.holder, cy.holder],
      () => staff().post(path, `{"reason":"Meant another charge"}`),
      () => staff().post(path, `{"reason":"It did fly"}`),
    )
    for holder in [ann.holder, cy.holder] {
      _ = holder.post("/charges/{id}/corrections", `{"reason":"No","weight_grams":1}`)
    }

    _ = (issue(cy), refuse(cy, id), issue(ann))
  })
}
