import keys { KeyChecks }
import server/scenarios { Reply, day }
import ./scene {
  Customer, acme_and_cobalt, charge, correct_duty, history, issue, refuse, refuse_line, restore,
  reweigh, ship, skip, staff, time_at, void, with_server,
}

with scenarios
with Keys, KeyChecks = scene.fake_keys()

fn parcel(sender: Customer, named: Customer) -> Int { ship(sender, named, grams: 2500) }

// Returns the invoice's total, credited and balance, as its holder sees them.
fn sums(customer: Customer, invoice_id: Int) -> List<Text> {
  invoice = customer.holder.get("/invoices/{invoice_id}")
  ["total", "credited", "balance"].map(name => invoice.json_at(name))
}

fn conflict(reply: Reply) -> Text {
  expect reply.status() == 409
  reply.text_at("code")
}

fn lines_of(customer: Customer, invoice_id: Int) -> Reply {
  customer.holder.get("/invoices/{invoice_id}/lines")
}

// ## Correcting

test "mistyped duty is credited once, and billed at its latest figure" {
  with_server(() => {
    (acme, cobalt) = acme_and_cobalt()
    shipped = parcel(acme, named: cobalt)
    (_, id) = (charge(shipped), charge(shipped, scene.duty.replace("17.43", "1743.00")))
    _ = (issue(cobalt), correct_duty(id, 20.00))

    trail = correct_duty(id, 17.43)
    expect trail.status() == 201 and trail.body == staff().get("/charges/{id}").body
    expect trail.json_at("duty_paid") == "17.43" and trail.json_at("void") == "false"
    expect sums(cobalt, 1) == ["1761.00", "1743.00", "18.00"]
    expect history(id) == [
      "{cobalt.id} third_party 1743.00 withdrawn",
      "{cobalt.id} third_party 20.00 withdrawn",
      "{cobalt.id} third_party 17.43 pending",
    ]

    next = lines_of(cobalt, issue(cobalt).int_at("id"))
    expect next.int_at("items.size") == 1 and next.json_at("items.0.amount") == "17.43"
    expect next.int_at("items.0.replaces") == trail.int_at("lines.0.id")

    listed = staff().get("/corrections")
    expect listed.json_at("items") == trail.json_at("corrections")
    expect [0, 1].map(at => listed.json_at("items.{at}.credit")) == ["1743.00", "0.00"]
    expect [0, 1].map(at => listed.json_at("items.{at}.duty_paid")) == ["20.00", "17.43"]
    expect scene.corrections(staff()) == [1, 2] and scene.corrections(cobalt.holder) == [1]
  })
}

test "a line that's corrected while it's pending is never seen by its holder" {
  with_server(() => {
    (acme, cobalt) = acme_and_cobalt()
    shipped = parcel(acme, named: cobalt)
    trail = reweigh(charge(shipped), 4200)
    expect trail.int_at("weight_grams") == 4200 and trail.int_at("shipment.weight_grams") == 2500

    lines = lines_of(cobalt, issue(cobalt).int_at("id"))
    expect lines.int_at("items.size") == 1 and lines.json_at("items.0.amount") == "22.00"
    expect lines.int_at("items.0.description.weight_grams") == 4200
    expect not lines.contains("replaces")
    expect scene.corrections(cobalt.holder).is_empty()
    expect refuse_line(cobalt.holder, 1).status() == 404
    expect staff().get("/shipments").int_at("items.0.weight_grams") == 2500

    // The new weight is the transport charge's alone.
    _ = charge(shipped, scene.duty)
    duty = lines_of(cobalt, issue(cobalt).int_at("id"))
    expect duty.int_at("items.0.description.weight_grams") == 2500
  })
}

test "a rebilled charge is corrected at its payer's old rates, and the refuser sees nothing" {
  with_server(() => {
    (acme, cobalt) = acme_and_cobalt()
    id = charge(parcel(acme, named: cobalt))
    _ = (issue(cobalt), refuse(cobalt, id), issue(acme), scene.change_rates(acme, 50))
    before = (cobalt.holder.get("/invoices/1").body, lines_of(cobalt, 1).body)

    _ = reweigh(id, 900)
    expect sums(acme, 2) == ["26.00", "26.00", "0.00"]
    expect history(id)[1..]
      == ["{acme.id} sender 26.00 withdrawn", "{acme.id} sender 22.00 pending"]
    expect scene.seeking_payer("rebilled=true") == [id]
    expect (cobalt.holder.get("/invoices/1").body, lines_of(cobalt, 1).body) == before
    expect lines_of(cobalt, 1).int_at("items.0.description.weight_grams") == 2500
    expect scene.corrections(cobalt.holder).is_empty()
  })
}

test "a weight that costs the payer the same leaves its line, and counts for the next payer" {
  with_server(() => {
    (acme, delta) = (acme_and_cobalt().0, scene.open_account("Delta", 25, per_kg: 0))
    id = charge(parcel(acme, named: delta))
    _ = issue(delta)

    trail = reweigh(id, 4200)
    expect trail.json_at("corrections.0.credit") == "0.00"
    expect not trail.json_at("corrections.0").contains("invoice_id")
    expect history(id) == ["{delta.id} third_party 25.00 invoiced"]
    expect lines_of(delta, 1).int_at("items.0.description.weight_grams") == 2500
    expect conflict(issue(delta)) == "nothing_to_invoice"
    expect scene.corrections(delta.holder).is_empty()
    expect conflict(reweigh(id, 4200)) == "unchanged"

    expect refuse(delta, id).json_at("credit") == "25.00"
    expect history(id)[1..] == ["{acme.id} sender 30.00 pending"]
    rebilled = lines_of(acme, issue(acme).int_at("id"))
    expect rebilled.int_at("items.0.description.weight_grams") == 4200
  })
}

test "a weight can be corrected back to the declared one, and a null duty counts as left out" {
  with_server(() => {
    (acme, cobalt) = acme_and_cobalt()
    id = charge(parcel(acme, named: cobalt))
    heavier = `{"reason":"Reweighed","weight_grams":4200,"duty_paid":null}`
    expect staff().post("/charges/{id}/corrections", heavier).status() == 201

    trail = reweigh(id, 2500)
    expect trail.status() == 201 and trail.int_at("weight_grams") == 2500
    expect history(id) == [
      "{cobalt.id} third_party 18.00 withdrawn",
      "{cobalt.id} third_party 22.00 withdrawn",
      "{cobalt.id} third_party 18.00 pending",
    ]
  })
}

test "a corrected line can be refused by its own deadline, though the old one was missed" {
  with_server(() => {
    (acme, cobalt) = acme_and_cobalt()
    id = charge(parcel(acme, named: cobalt))
    _ = issue(cobalt)
    skip(day * 31)
    expect refuse(cobalt, id).text_at("verdict") == "too_late"

    _ = reweigh(id, 4200)
    expect sums(cobalt, 1) == ["18.00", "18.00", "0.00"]
    expect scene.seeking_payer("rebilled=false") == [id]
    expect scene.seeking_payer("rebilled=true").is_empty()
    expect conflict(refuse_line(cobalt.holder, 1)) == "withdrawn"

    expect issue(cobalt).json_at("total") == "22.00"
    expect refuse(cobalt, id).text_at("verdict") == "upheld"
    expect history(id)[2..] == ["{acme.id} sender 30.00 pending"]
  })
}

test "a correction that's refused changes nothing" {
  with_server(() => {
    (acme, cobalt) = acme_and_cobalt()
    shipped = parcel(acme, named: cobalt)
    (transport, duty) = (charge(shipped), charge(shipped, scene.duty))
    handling = charge(shipped, scene.dry_ice)
    voided = charge(shipped, scene.duty.replace("E1", "E2"))
    _ = (issue(cobalt), void(voided))
    before = staff().get("/shipments/{shipped}/charges").body

    both = `{"reason":"No","duty_paid":1,"weight_grams":1}`
    for id in [transport, duty, handling] {
      for body in [both, `{"reason":"No"}`, `{"reason":"No","duty_paid":null}`] {
        expect staff().post("/charges/{id}/corrections", body).status() == 400
      }
    }

    for id in [duty, handling, voided] { expect reweigh(id, 4200).status() == 400 }
    for id in [transport, handling] { expect correct_duty(id, 1.00).status() == 400 }
    for grams in [0, 5_000_001] { expect reweigh(transport, grams).status() == 400 }
    (path, good) = ("/charges/{duty}/corrections", `{"reason":"No","duty_paid":1}`)
    for (part, bad) in [("1", "0"), ("1", "1.005"), ("1", "100000000.01"), ("No", "")] {
      expect staff().post(path, good.replace(part, bad)).status() == 400
    }

    expect staff().post(path, good.replace("No", "x".repeat(2001))).status() == 400
    expect conflict(reweigh(transport, 2500)) == "unchanged"
    expect conflict(correct_duty(duty, 17.43)) == "unchanged"
    expect conflict(correct_duty(voided, 1.00)) == "void"
    expect conflict(correct_duty(voided, 17.43)) == "void"
    expect reweigh(99, 4200).status() == 404
    expect cobalt.holder.post(path, good).status() == 403
    expect staff().get("/shipments/{shipped}/charges").body == before
  })
}

// ## Voiding

test "a void charge is credited or never invoiced, and stays void" {
  with_server(() => {
    (acme, _) = acme_and_cobalt()
    own = parcel(acme, named: acme)
    saturday = scene.dry_ice.replace("dry_ice", "saturday_delivery")
    invoiced = charge(own, saturday)
    invoice_id = issue(acme).int_at("id")
    pending = charge(own, scene.dry_ice)
    expect staff().get("/charges/{pending}").json_at("void") == "false"

    for id in [invoiced, pending] {
      trail = void(id)
      expect trail.status() == 201 and trail.json_at("void") == "true"
      expect trail.body == staff().get("/charges/{id}").body
    }

    expect sums(acme, invoice_id) == ["16.00", "16.00", "0.00"]
    expect history(invoiced) == ["{acme.id} sender 16.00 withdrawn"]
    expect history(pending) == ["{acme.id} sender 2.00 withdrawn"]
    expect conflict(issue(acme)) == "nothing_to_invoice"
    expect scene.seeking_payer().is_empty()
    for id in [invoiced, pending] { expect conflict(void(id)) == "void" }
    for body in [saturday, scene.dry_ice] {
      expect conflict(scene.post_charge(own, body)) == "duplicate_charge"
    }
  })
}

test "a void at any age credits the present payer, and leaves an earlier one alone" {
  with_server(() => {
    (acme, cobalt) = acme_and_cobalt()
    id = charge(parcel(acme, named: cobalt))
    _ = (issue(cobalt), refuse(cobalt, id), issue(acme), refuse(acme, id))
    skip(day * 400)

    began = Clock.now()
    trail = void(id)
    expect began <= time_at(trail, "corrections.0.corrected_at") <= Clock.now()
    expect trail.json_at("corrections").replace(trail.json_at("corrections.0.corrected_at"), "0")
      == `[{"id":1,"charge_id":1,"reason":"Never happened","void":true,"restored":false,`
        + `"corrected_at":0,"corrected_by":1,"line_id":2,"account_id":1,"credit":26.00,"invoice_id":2}]`

    expect history(id)
      == ["{cobalt.id} third_party 18.00 credited", "{acme.id} sender 26.00 withdrawn"]
    expect sums(cobalt, 1) == ["18.00", "18.00", "0.00"]
    expect sums(acme, 2) == ["26.00", "26.00", "0.00"]
    expect conflict(refuse(cobalt, id)) == "already_refused"
    expect conflict(refuse(acme, id)) == "withdrawn"
  })
}

test "only staff can void a charge, and only with a reason" {
  with_server(() => {
    (acme, _) = acme_and_cobalt()
    path = "/charges/{charge(parcel(acme, named: acme))}/void"
    expect acme.holder.post(path, `{"reason":"No"}`).status() == 403
    expect void(99).status() == 404
    for body in [`{}`, `{"reason":"No","weight_grams":1}`] {
      expect staff().post(path, body).status() == 400
    }

    for (size, status) in [(0, 400), (2001, 400), (2000, 201)] {
      body = json.object().put("reason", "x".repeat(size)).finish()
      expect staff().post(path, body).status() == status
    }
  })
}

// ## Restoring

test "a restored charge is billed on a new line, and the old invoice keeps its credit" {
  with_server(() => {
    (acme, cobalt) = acme_and_cobalt()
    id = charge(parcel(acme, named: cobalt))
    _ = (issue(cobalt), void(id))
    before = (cobalt.holder.get("/invoices/1").body, lines_of(cobalt, 1).body)

    trail = restore(id)
    expect trail.status() == 201 and trail.body == staff().get("/charges/{id}").body
    expect trail.json_at("void") == "false"
    expect sums(cobalt, 1) == ["18.00", "18.00", "0.00"]
    expect (cobalt.holder.get("/invoices/1").body, lines_of(cobalt, 1).body) == before
    expect history(id)
      == ["{cobalt.id} third_party 18.00 withdrawn", "{cobalt.id} third_party 18.00 pending"]

    next = lines_of(cobalt, issue(cobalt).int_at("id"))
    expect next.int_at("items.size") == 1 and next.json_at("items.0.amount") == "18.00"
    expect (next.int_at("items.0.id"), next.int_at("items.0.replaces")) == (2, 1)

    listed = staff().get("/corrections")
    expect listed.json_at("items") == trail.json_at("corrections")
    expect ["void", "restored", "credit"].map(name => listed.json_at("items.0.{name}"))
      == ["true", "false", "18.00"]
    expect listed.json_at("items.1").replace(listed.json_at("items.1.corrected_at"), "0")
      == `{"id":2,"charge_id":1,"reason":"Wrong charge","void":false,"restored":true,`
        + `"corrected_at":0,"corrected_by":1,"line_id":2,"account_id":2,"credit":0.00}`
    expect scene.corrections(staff()) == [1, 2] and scene.corrections(cobalt.holder) == [1]
  })
}

test "restored duty is at its latest figure, and can be corrected again" {
  with_server(() => {
    (acme, cobalt) = acme_and_cobalt()
    id = charge(parcel(acme, named: cobalt), scene.duty.replace("17.43", "1743.00"))
    _ = (correct_duty(id, 17.43), void(id))

    trail = restore(id)
    expect trail.json_at("duty_paid") == "17.43" and not trail.contains("replaces")
    expect history(id)[2..] == ["{cobalt.id} third_party 17.43 pending"]
    expect scene.seeking_payer("rebilled=false") == [id]

    expect conflict(correct_duty(id, 17.43)) == "unchanged"
    expect correct_duty(id, 20.00).status() == 201
    expect history(id).filter(line => not line.ends_with("withdrawn"))
      == ["{cobalt.id} third_party 20.00 pending"]
  })
}

test "restored transport is at its latest weight, under the contract that it was shipped by" {
  with_server(() => {
    (acme, cobalt) = acme_and_cobalt()
    id = charge(parcel(acme, named: cobalt))
    _ = (reweigh(id, 4200), void(id), scene.change_rates(cobalt, 50))
    expect restore(id).int_at("weight_grams") == 4200

    lines = lines_of(cobalt, issue(cobalt).int_at("id"))
    expect lines.int_at("items.size") == 1 and lines.json_at("items.0.amount") == "22.00"
    expect lines.int_at("items.0.description.weight_grams") == 4200

    // The next payer's line is at that weight too.
    _ = refuse(cobalt, id)
    expect history(id)[3..] == ["{acme.id} sender 30.00 pending"]
  })
}

test "a weight that left its line standing outlasts a void and a restore" {
  with_server(() => {
    (acme, delta) = (acme_and_cobalt().0, scene.open_account("Delta", 25, per_kg: 0))
    id = charge(parcel(acme, named: delta))
    _ = (issue(delta), reweigh(id, 4200))

    trail = void(id)
    expect trail.json_at("void") == "true" and trail.int_at("weight_grams") == 4200
    expect trail.int_at("corrections.size") == 2
    expect [0, 1].map(at => trail.json_at("corrections.{at}.credit")) == ["0.00", "25.00"]
    expect restore(id).json_at("void") == "false"

    lines = lines_of(delta, issue(delta).int_at("id"))
    expect lines.int_at("items.size") == 1 and lines.json_at("items.0.amount") == "25.00"
    expect lines.int_at("items.0.description.weight_grams") == 4200
    expect lines.int_at("items.0.replaces") == trail.int_at("lines.0.id")
    expect conflict(reweigh(id, 4200)) == "unchanged"
  })
}

test "a corrected and restored charge is still covered by the grant that it was shipped under" {
  with_server(() => {
    (acme, cobalt) = acme_and_cobalt()
    granted = scene.authorize(cobalt, :transport)
    id = charge(parcel(acme, named: cobalt))
    expect cobalt.holder.delete("/authorizations/{granted}").status() == 204
    _ = (reweigh(id, 4200), void(id), restore(id))

    expect issue(cobalt).json_at("total") == "22.00"
    refusal = refuse(cobalt, id)
    expect refusal.text_at("verdict") == "authorized" and refusal.json_at("credit") == "0.00"
  })
}

test "a void that's repeated under its key after a restore gets its first reply, and does nothing" {
  with_server(() => {
    (acme, cobalt) = acme_and_cobalt()
    id = charge(parcel(acme, named: cobalt))
    _ = issue(cobalt)

    (path, body) = ("/charges/{id}/void", `{"reason":"Never happened"}`)
    clerk = staff().with_header("idempotency-key", "k")
    first = clerk.post(path, body)
    _ = restore(id)
    repeat = clerk.post(path, body)
    expect repeat.status() == 201 and repeat.body == first.body

    trail = staff().get("/charges/{id}")
    expect trail.json_at("void") == "false" and trail.int_at("corrections.size") == 2
    expect history(id)[1..] == ["{cobalt.id} third_party 18.00 pending"]
    expect sums(cobalt, 1) == ["18.00", "18.00", "0.00"]
  })
}

test "a charge that's restored at any age can be refused by its new invoice's deadline" {
  with_server(() => {
    (acme, cobalt) = acme_and_cobalt()
    id = charge(parcel(acme, named: cobalt))
    _ = (issue(cobalt), void(id))
    skip(day * 400)

    expect restore(id).status() == 201
    expect conflict(refuse_line(cobalt.holder, 1)) == "withdrawn"
    expect issue(cobalt).json_at("total") == "18.00"
    expect refuse(cobalt, id).text_at("verdict") == "upheld"
    for invoice_id in [1, 2] {
      expect sums(cobalt, invoice_id) == ["18.00", "18.00", "0.00"]
    }

    expect history(id)[2..] == ["{acme.id} sender 26.00 pending"]
  })
}

test "a charge that's voided and restored again and again is billed once" {
  with_server(() => {
    (acme, _) = acme_and_cobalt()
    id = charge(parcel(acme, named: acme), scene.dry_ice.replace("dry_ice", "saturday_delivery"))
    for _ in 0..2 {
      _ = issue(acme)
      expect void(id).json_at("void") == "true" and restore(id).json_at("void") == "false"
    }

    for invoice_id in [1, 2] { expect sums(acme, invoice_id) == ["16.00", "16.00", "0.00"] }
    expect history(id)
      == ["withdrawn", "withdrawn", "pending"].map(status => "{acme.id} sender 16.00 {status}")
    (trail, invoiced) = (staff().get("/charges/{id}"), lines_of(acme, 2).int_at("items.0.id"))
    expect trail.int_at("lines.2.replaces") == invoiced and trail.int_at("corrections.size") == 4

    // A line that never reached an invoice isn't the one that's replaced.
    _ = void(id)
    expect restore(id).int_at("lines.3.replaces") == invoiced
  })
}

test "a restored charge doesn't return to an account whose refusal was upheld" {
  receiver_refuses = each(false, true)
  with_server(() => {
    (acme, cobalt) = acme_and_cobalt()
    delta = scene.open_account("Delta")
    id = charge(ship(acme, named: cobalt, receiver_id: delta.id), scene.duty)
    _ = (issue(cobalt), refuse(cobalt, id))
    if receiver_refuses { _ = (issue(delta), refuse(delta, id)) }
    (payer, role) = if receiver_refuses { (acme, "sender") } else { (delta, "receiver") }
    _ = (issue(payer), void(id))
    before = history(id)

    trail = restore(id)
    expect history(id) == before + ["{payer.id} {role} 17.43 pending"]
    expect trail.int_at("lines.{before.size}.replaces") == before.size
    expect trail.int_at("corrections.1.account_id") == payer.id
    expect scene.seeking_payer("rebilled=true") == [id]
    expect conflict(issue(cobalt)) == "nothing_to_invoice" and scene.balance(cobalt) == 0
  })
}

test "a restore that's refused changes nothing" {
  with_server(() => {
    (acme, cobalt) = acme_and_cobalt()
    shipped = parcel(acme, named: cobalt)
    (restored, voided) = (charge(shipped), charge(shipped, scene.dry_ice))
    corrected = charge(shipped, scene.duty)
    untouched = charge(shipped, scene.duty.replace("E1", "E2"))
    _ = (issue(cobalt), void(restored), restore(restored), void(voided))
    _ = correct_duty(corrected, 5.00)
    before = staff().get("/shipments/{shipped}/charges").body

    for id in [untouched, corrected, restored] { expect conflict(restore(id)) == "not_void" }
    (path, good) = ("/charges/{voided}/restore", `{"reason":"No"}`)
    for body in [`{}`, `{"reason":""}`, `{"reason":"No","weight_grams":1}`] {
      expect staff().post(path, body).status() == 400
    }

    expect staff().post(path, good.replace("No", "x".repeat(2001))).status() == 400
    expect cobalt.holder.post(path, good).status() == 403
    expect restore(99).status() == 404
    expect conflict(scene.post_charge(shipped, scene.transport)) == "duplicate_charge"
    expect staff().get("/shipments/{shipped}/charges").body == before
    expect staff().post(path, good.replace("No", "x".repeat(2000))).status() == 201
  })
}

// ## The list

test "staff list every correction, and a holder those that withdrew a line of its invoices" {
  with_server(() => {
    (acme, cobalt) = acme_and_cobalt()
    ids = List.filled_by(2, _ => charge(parcel(acme, named: cobalt)))
    _ = (issue(cobalt), refuse(cobalt, ids[0]), issue(acme))
    pending = charge(parcel(acme, named: cobalt))
    trails = [void(ids[0]), void(ids[1]), void(pending)]

    expect scene.corrections(staff()) == [1, 2, 3]
    expect scene.corrections(acme.holder) == [1] and scene.corrections(cobalt.holder) == [2]
    expect acme.holder.get("/corrections").json_at("items") == trails[0].json_at("corrections")

    expect scene.corrections(staff(), "account_id={cobalt.id}") == [2, 3]
    expect scene.corrections(cobalt.holder, "account_id={cobalt.id}") == [2]
    expect scene.corrections(acme.holder, "account_id={cobalt.id}").is_empty()

    expect scene.corrections(staff(), "limit=2") == [1, 2]
    next = staff().get("/corrections?limit=2").text_at("next")
    expect scene.corrections(staff(), "after={next}") == [3]
  })
}
