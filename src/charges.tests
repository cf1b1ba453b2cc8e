import keys { KeyChecks }
import server/scenarios { wait }
import ./scene {
  authorize, change_rates, open_account, post_charge, ship, staff, time_at, with_server,
}

with scenarios
with Keys, KeyChecks = scene.fake_keys()

test "a parcel's transport, duty and handling can each go to a different account" {
  with_server(() => {
    (ann, bo, cy) = (open_account("ann", 10), open_account("bo", 20), open_account("cy", 30))
    bill_to = json.object().put("transport", cy.id).put("duty", bo.id)
    waybill = json.object()
      .put("tracking_number", "A1")
      .put("weight_grams", 2001)
      .put("sender_id", ann.id)
      .put("receiver_id", bo.id)
      .object("bill_to", bill_to)
    parcel = staff().post("/shipments", waybill.finish()).int_at("id")
    for body in [scene.transport, scene.duty, scene.dry_ice] { _ = post_charge(parcel, body) }

    expect staff().get("/shipments/{parcel}/charges").int_at("items.size") == 3
    expect scene.history(1) == ["{cy.id} third_party 33.00 pending"]
    expect scene.history(2) == ["{bo.id} receiver 17.43 pending"]
    expect scene.history(3) == ["{ann.id} sender 1.00 pending"]
  })
}

test "a parcel isn't charged twice for one thing" {
  with_server(() => {
    ann = open_account("ann")
    parcel = ship(ann, named: ann)
    bodies = [
      scene.transport,
      scene.duty,
      scene.dry_ice,
      `{"kind":"duty","duty_paid":2.00,"customs_entry":"SECOND"}`,
      `{"kind":"handling","service":"oversize"}`,
    ]

    for body in bodies {
      expect post_charge(parcel, body).status() == 201
      expect post_charge(parcel, body).text_at("code") == "duplicate_charge"
    }
  })
}

// The test in access.tests can't find a working request for every kind by itself.
test "a holder can't record a charge of any kind, even on its own parcel" {
  with_server(() => {
    ann = open_account("ann")
    parcel = ship(ann, named: ann)
    for body in [scene.transport, scene.duty, scene.dry_ice] {
      expect ann.holder.post("/shipments/{parcel}/charges", body).status() == 403
      expect post_charge(parcel, body).status() == 201
    }
  })
}

test "duty that can't be billed exactly is refused, and not rounded" {
  with_server(() => {
    ann = open_account("ann")
    parcel = ship(ann, named: ann)
    for amount in ["17.435", "0", "-1", "100000000.01", "null"] {
      expect post_charge(parcel, scene.duty.replace("17.43", amount)).status() == 400
    }
  })
}

test "a charge is priced by the contract in force when its parcel was shipped" {
  with_server(() => {
    ann = open_account("ann", 10)
    changed_at = Clock.now() + 1h
    _ = change_rates(ann, 70, changed_at + 1h)
    _ = change_rates(ann, 99, changed_at)
    _ = change_rates(ann, 50, changed_at)  // This corrects the one before.
    wait(3h)

    for (offset, amount) in [(-1ms, "12.00"), (0s, "52.00"), (1h, "72.00")] {
      parcel = ship(ann, named: ann, at: changed_at + offset)
      expect post_charge(parcel, scene.transport).json_at("lines.0.amount") == amount
    }
  })
}

fn is_covered(parcel: Int, body: Str = scene.transport) -> Bool {
  post_charge(parcel, body).json_at("lines.0").contains("authorization_id")
}

test "an authorization covers one account's charges of one kind, from its sender or any" {
  with_server(() => {
    (ann, bo, cy) = (open_account("ann"), open_account("bo"), open_account("cy"))
    _ = (authorize(cy, :transport, sender_id: ann.id), authorize(cy, :handling))
    expect is_covered(ship(ann, named: cy))
    expect is_covered(ship(bo, named: cy), scene.dry_ice)
    expect not is_covered(ship(ann, named: cy), scene.duty)
    expect not is_covered(ship(bo, named: cy))
    expect not is_covered(ship(ann, named: bo))
  })
}

test "an authorization covers just the parcels that were shipped while it stood" {
  with_server(() => {
    (ann, cy) = (open_account("ann"), open_account("cy"))
    id = authorize(cy, :transport)
    wait(1m)
    _ = cy.holder.delete("/authorizations/{id}")

    listed = cy.holder.get("/authorizations")
    granted_at = time_at(listed, "items.0.granted_at")
    revoked_at = time_at(listed, "items.0.revoked_at")
    expect not is_covered(ship(ann, named: cy, at: granted_at - 1ms))
    expect is_covered(ship(ann, named: cy, at: granted_at))
    expect is_covered(ship(ann, named: cy, at: revoked_at - 1ms))
    expect not is_covered(ship(ann, named: cy, at: revoked_at))
  })
}
