// A charge keeps one payer through races, retries and crashes.
import keys { KeyChecks }
import tasks
import server/scenarios
import ./scene { charge, history, issue, open_account, ship, with_server }

with scenarios
with Keys, KeyChecks = scene.fake_keys()

const refusal: Str = `{"reason":"Not ours"}`

test "a line that's refused three times at once, as the sender is invoiced, moves once" {
  with_server(() => {
    (ann, cy) = (open_account("ann", 10), open_account("cy", 30))
    id = charge(ship(ann, named: cy))
    _ = (issue(cy), charge(ship(ann, named: ann), scene.dry_ice))

    statuses = tasks.map_index(4, at => {
      if at == 1 {
        issue(ann).status()
      } else {
        cy.holder.post("/lines/1/refusal", refusal).status()
      }
    })

    expect statuses[1] == 201 and statuses.sorted() == [201, 201, 409, 409]

    _ = issue(ann)  // The rebilled line may have missed the first invoice.
    expect history(id) == ["{cy.id} third_party 32.00 credited", "{ann.id} sender 12.00 invoiced"]
    expect scene.balance(cy) == 0 and scene.balance(ann) == 13.00
  })
}

test "a refusal is credited and rebilled once, whatever fails" {
  set_time_limit(5m)
  with_server(() => {
    (ann, cy) = (open_account("ann", 10), open_account("cy", 30))
    id = charge(ship(ann, named: cy))
    _ = issue(cy)

    holder = cy.holder.with_header("idempotency-key", "k")
    _ = simulate(() => holder.post("/lines/1/refusal", refusal))
    expect holder.post("/lines/1/refusal", refusal).text_at("verdict") == "upheld"
    expect history(id) == ["{cy.id} third_party 32.00 credited", "{ann.id} sender 12.00 pending"]
    expect scene.balance(cy) == 0
  })
}
