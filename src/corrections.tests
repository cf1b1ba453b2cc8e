import keys { KeyChecks }
import server/scenarios { Reply, day }
import ./scene {
  Customer, acme_and_cobalt, charge, history, issue, refuse, ship, skip, staff, void, with_server,
}

with scenarios
with Keys, KeyChecks = scene.fake_keys()

fn parcel(sender: Customer, named: Customer) -> Int { ship(sender, named, grams: 2500) }

// Returns the invoice's total, credited and balance, as its holder sees them.
fn sums(customer: Customer, invoice_id: Int) -> List<Text> {
  invoice = customer.holder.get("/invoices/{invoice_id}")
  ["total", "credited", "balance"].map(name => invoice.json_at(name))
}

fn conflict(reply: Reply) -> Text {
  expect reply.status() == 409
  reply.text_at("code")
}

// ## Voiding

test "a void charge is credited or never invoiced, and stays void" {
  with_server(() => {
    (acme, _) = acme_and_cobalt()
    own = parcel(acme, named: acme)
    saturday = scene.dry_ice.replace("dry_ice", "saturday_delivery")
    invoiced = charge(own, saturday)
    invoice_id = issue(acme).int_at("id")
    pending = charge(own, scene.dry_ice)
    expect staff().get("/charges/{pending}").json_at("void") == "false"

    for id in [invoiced, pending] {
      trail = void(id)
      expect trail.status() == 201 and trail.json_at("void") == "true"
      expect trail.body == staff().get("/charges/{id}").body
    }

    expect sums(acme, invoice_id) == ["16.00", "16.00", "0.00"]
    expect history(invoiced) == ["{acme.id} sender 16.00 withdrawn"]
    expect history(pending) == ["{acme.id} sender 2.00 withdrawn"]
    expect conflict(issue(acme)) == "nothing_to_invoice"
    expect scene.seeking_payer().is_empty()
    for id in [invoiced, pending] { expect conflict(void(id)) == "void" }
    for body in [saturday, scene.dry_ice] {
      expect conflict(scene.post_charge(own, body)) == "duplicate_charge"
    }
  })
}

test "a void at any age credits the present payer, and leaves an earlier one alone" {
  with_server(() => {
    (acme, cobalt) = acme_and_cobalt()
    id = charge(parcel(acme, named: cobalt))
    _ = (issue(cobalt), refuse(cobalt, id), issue(acme), refuse(acme, id))
    skip(day * 400)

    began = Clock.now()
    trail = void(id)
    at = trail.json_at("corrections.0.corrected_at")
    expect began <= json.decode<Moment>(at) <= Clock.now()
    expect trail.json_at("corrections").replace(at, "0")
      == `[{"id":1,"charge_id":1,"reason":"Never happened","void":true,"corrected_at":0,`
        + `"corrected_by":1,"line_id":2,"account_id":1,"credit":26.00,"invoice_id":2}]`

    expect history(id)
      == ["{cobalt.id} third_party 18.00 credited", "{acme.id} sender 26.00 withdrawn"]
    expect sums(cobalt, 1) == ["18.00", "18.00", "0.00"]
    expect sums(acme, 2) == ["26.00", "26.00", "0.00"]
    expect conflict(refuse(cobalt, id)) == "already_refused"
    expect conflict(refuse(acme, id)) == "withdrawn"
  })
}

test "only staff can void a charge, and only with a reason" {
  with_server(() => {
    (acme, _) = acme_and_cobalt()
    path = "/charges/{charge(parcel(acme, named: acme))}/void"
    expect acme.holder.post(path, `{"reason":"No"}`).status() == 403
    expect void(99).status() == 404
    for body in [`{}`, `{"reason":"No","weight_grams":1}`] {
      expect staff().post(path, body).status() == 400
    }

    for (size, status) in [(0, 400), (2001, 400), (2000, 201)] {
      body = json.object().put("reason", "x".repeat(size)).finish()
      expect staff().post(path, body).status() == status
    }
  })
}

// ## The list

test "staff list every correction, and a holder those that withdrew a line of its invoices" {
  with_server(() => {
    (acme, cobalt) = acme_and_cobalt()
    ids = List.filled_by(2, _ => charge(parcel(acme, named: cobalt)))
    _ = (issue(cobalt), refuse(cobalt, ids[0]), issue(acme))
    pending = charge(parcel(acme, named: cobalt))
    trails = [void(ids[0]), void(ids[1]), void(pending)]

    expect scene.corrections(staff()) == [1, 2, 3]
    expect scene.corrections(acme.holder) == [1] and scene.corrections(cobalt.holder) == [2]
    expect acme.holder.get("/corrections").json_at("items") == trails[0].json_at("corrections")

    expect scene.corrections(staff(), "account_id={cobalt.id}") == [2, 3]
    expect scene.corrections(cobalt.holder, "account_id={cobalt.id}") == [2]
    expect scene.corrections(acme.holder, "account_id={cobalt.id}").is_empty()

    expect scene.corrections(staff(), "limit=2") == [1, 2]
    next = staff().get("/corrections?limit=2").text_at("next")
    expect scene.corrections(staff(), "after={next}") == [3]
  })
}
