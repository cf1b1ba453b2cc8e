import keys { KeyChecks }
import sim
import tasks
import server/scenarios
import ./scene { charge, issue, open_account, ship, staff, with_server }

with scenarios
with Keys, KeyChecks = scene.fake_keys()

test "an invoice has all of its account's pending lines, and no others" {
  with_server(() => {
    (ann, cy) = (open_account("ann", 10), open_account("cy", 30))
    parcel = ship(ann, named: cy)
    _ = (charge(parcel), charge(parcel, scene.duty), charge(ship(ann, named: ann)))

    invoice = issue(cy)
    expect invoice.json_at("total") == "49.43"
    expect issue(cy).text_at("code") == "nothing_to_invoice"

    lines = cy.holder.get("/invoices/{invoice.int_at("id")}/lines")
    expect lines.int_at("items.size") == 2
    expect lines.text_at("items.1.status") == "invoiced"
    expect lines.text_at("items.1.description.customs_entry") == "E1"

    _ = charge(parcel, scene.dry_ice)
    expect issue(cy).json_at("total") == "3.00"
  })
}

test "not even the sender sees another account's invoice" {
  with_server(() => {
    (ann, cy) = (open_account("ann"), open_account("cy"))
    _ = charge(ship(ann, named: cy))
    id = issue(cy).int_at("id")
    expect ann.holder.get("/invoices/{id}").status() == 404
    expect ann.holder.get("/invoices/{id}/lines").status() == 404
    expect ann.holder.get("/invoices?account_id={cy.id}").int_at("items.size") == 0
    expect staff().get("/invoices?account_id={cy.id}").int_at("items.0.id") == id
  })
}

test "when several clerks invoice an account at once, one invoice is issued" {
  with_server(() => {
    ann = open_account("ann")
    _ = charge(ship(ann, named: ann))
    expect tasks.map_index(3, _ => issue(ann).status()).sorted() == [201, 409, 409]
    expect ann.holder.get("/invoices").int_at("items.size") == 1
  })
}

test "an invoice that's asked for with a field or a parameter is refused, and bills nothing" {
  with_server(() => {
    (acme, cobalt) = scene.acme_and_cobalt()
    ids = List.filled_by(2, _ => charge(ship(acme, named: cobalt, grams: 2500)))
    path = "/accounts/{cobalt.id}/invoices"

    for (query, body, field) in [
      ("", `{"line_ids":[1]}`, "line_ids"),
      ("?dry_run=true", "", "dry_run"),
    ] {
      refused = staff().post("{path}{query}", body)
      expect refused.status() == 400 and refused.text_at("field") == field
      expect cobalt.holder.post("{path}{query}", body).status() == 403
    }

    for body in ["nonsense", "[]"] {
      expect staff().post(path, body).status() == 400
      expect cobalt.holder.post(path, body).status() == 403
    }

    expect staff().get("/invoices").int_at("items.size") == 0 and scene.seeking_payer() == ids
    expect staff().post(path, "\{\}").json_at("total") == "36.00"
    _ = charge(ship(acme, named: cobalt, grams: 2500))
    expect staff().post(path, "").json_at("total") == "18.00"
  })
}

test "an invoice is only issued for no body or an empty object, with no query" (_seed: sim.Seed) {
  set_time_limit(2m)
  pieces = [
    "",
    "\{\}",
    "\{ \}",
    " ",
    "\n",
    "[]",
    "null",
    "0",
    `""`,
    `{"a":null}`,
    `{"":1}`,
    "a=1",
    "\{",
  ]
  with_server(() => {
    ann = open_account("ann")
    for _ in 0..20 {
      if scene.seeking_payer().is_empty() { _ = charge(ship(ann, named: ann)) }
      body = sim.one_of(pieces) + sim.one_of(["", sim.one_of(pieces)])
      query = sim.one_of(["", "", "", "?", "?a", "?a=", "?limit=1", "?after=", "?=1"])
      body_type = sim.one_of([scenarios.BodyType.json, :form, :text])
      reply = staff().post("/accounts/{ann.id}/invoices{query}", body, body_type)

      is_plain = query.size <= 1 and (body == "" or body.trim() is "\{\}" | "\{ \}")
      expect reply.status() == if is_plain { 201 } else { 400 }
      expect scene.seeking_payer().is_empty() == is_plain
    }
  })
}
