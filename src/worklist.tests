import keys { KeyChecks }
import server/scenarios { day }
import ./scene { authorize, charge, issue, open_account, refuse, ship, skip, staff, with_server }

with scenarios
with Keys, KeyChecks = scene.fake_keys()

test "staff see a refused charge and its trail until it reaches someone who has to pay" {
  with_server(() => {
    (ann, bo, cy) = (open_account("ann"), open_account("bo"), open_account("cy"))
    id = charge(ship(ann, named: cy, receiver_id: bo.id), scene.duty)
    expect scene.seeking_payer() == [id]
    _ = issue(cy)
    expect scene.seeking_payer().is_empty()

    _ = (refuse(cy, id), issue(bo))
    expect scene.seeking_payer() == [id]  // The receiver could refuse it too.

    _ = refuse(bo, id)
    listed = staff().get("/charges/seeking-payer")
    expect listed.int_at("items.0.refusals.0.account_id") == cy.id
    expect listed.int_at("items.0.refusals.1.account_id") == bo.id
    expect listed.text_at("items.0.refusals.1.reason") == "Not ours"
    expect ann.holder.get("/charges/seeking-payer").status() == 403

    _ = issue(ann)
    expect scene.seeking_payer().is_empty()
  })
}

test "a rebilled charge has found its payer if that authorized it, or lets the deadline pass" {
  with_server(() => {
    (ann, bo, cy) = (open_account("ann"), open_account("bo"), open_account("cy"))
    _ = authorize(bo, :transport)
    parcel = ship(ann, named: cy, receiver_id: bo.id)
    (transport, duty) = (charge(parcel), charge(parcel, scene.duty))
    _ = (issue(cy), refuse(cy, transport), refuse(cy, duty), issue(bo))
    expect scene.seeking_payer() == [duty]
    skip(day * 30 + 1m)
    expect scene.seeking_payer().is_empty()
  })
}

test "the list can be narrowed and paged" {
  with_server(() => {
    (ann, cy) = (open_account("ann"), open_account("cy"))
    refused = charge(ship(ann, named: cy))
    _ = issue(cy)
    fresh = charge(ship(ann, named: cy))
    _ = refuse(cy, refused)
    expect scene.seeking_payer("rebilled=true") == [refused]
    expect scene.seeking_payer("rebilled=false") == [fresh]
    expect scene.seeking_payer("account_id={cy.id}") == [fresh]

    expect scene.seeking_payer("limit=1") == [refused]
    next = staff().get("/charges/seeking-payer?limit=1").text_at("next")
    expect scene.seeking_payer("after={next}") == [fresh]
  })
}

test "a charge has to match both filters" {
  with_server(() => {
    (acme, cobalt) = scene.acme_and_cobalt()
    refused = charge(ship(acme, named: cobalt))
    _ = (issue(cobalt), refuse(cobalt, refused))
    (own, _) = (charge(ship(acme, named: acme)), charge(ship(acme, named: cobalt)))

    expect scene.seeking_payer("account_id={acme.id}&rebilled=true") == [refused]
    expect scene.seeking_payer("account_id={acme.id}&rebilled=false") == [own]
    expect scene.seeking_payer("account_id={cobalt.id}&rebilled=true").is_empty()
  })
}
