import keys { KeyChecks }
import tasks
import server/scenarios { Reply, day, wait }
import server/test_db
import ./scene {
  Customer, authorize, change_rates, charge, history, issue, open_account, refuse, ship, skip,
  staff, time_at, with_server,
}

with scenarios
with Keys, KeyChecks = scene.fake_keys()

test "an upheld refusal credits the first invoice, and rebills at the next payer's rates" {
  with_server(() => {
    (ann, cy) = (open_account("ann", 10), open_account("cy", 30))
    parcel = ship(ann, named: cy)
    (id, _) = (charge(parcel), charge(parcel, scene.dry_ice))
    first = issue(cy).int_at("id")
    _ = change_rates(ann, 90, Clock.now() + 1h)  // This comes too late for the parcel.
    skip(day)

    refusal = refuse(cy, id)
    expect refusal.text_at("verdict") == "upheld" and refusal.json_at("credit") == "32.00"
    invoice = cy.holder.get("/invoices/{first}")
    expect ["total", "credited", "balance"].map(name => invoice.json_at(name))
      == ["35.00", "32.00", "3.00"]

    expect issue(ann).json_at("balance") == "12.00"
    expect history(id) == ["{cy.id} third_party 32.00 credited", "{ann.id} sender 12.00 invoiced"]
    expect cy.holder.get("/refusals").json_at("items.0") == refusal.body
    expect ann.holder.get("/refusals").int_at("items.size") == 0
  })
}

test "a free line is invoiced, and can be refused like any other" {
  with_server(() => {
    (acme, delta) = (scene.acme_and_cobalt().0, open_account("Delta", 0, per_kg: 0))
    id = charge(ship(acme, named: delta, grams: 2500))
    invoice = issue(delta)
    expect invoice.status() == 201 and invoice.json_at("total") == "0.00"

    refusal = refuse(delta, id)
    expect refusal.text_at("verdict") == "upheld" and refusal.json_at("credit") == "0.00"
    expect history(id)[1..] == ["{acme.id} sender 26.00 pending"]
  })
}

test "duty passes unchanged from third party to receiver to sender, and stays there" {
  with_server(() => {
    (ann, bo, cy) = (open_account("ann", 10), open_account("bo", 20), open_account("cy", 30))
    id = charge(ship(ann, named: cy, receiver_id: bo.id), scene.duty)
    for (payer, verdict) in [(cy, "upheld"), (bo, "upheld"), (ann, "last_resort")] {
      expect issue(payer).json_at("total") == "17.43"
      expect refuse(payer, id).text_at("verdict") == verdict
      expect refuse(payer, id).text_at("code") == "already_refused"
    }

    expect history(id) == [
      "{cy.id} third_party 17.43 credited",
      "{bo.id} receiver 17.43 credited",
      "{ann.id} sender 17.43 invoiced",
    ]
  })
}

test "duty that a named receiver refuses doesn't come back to it as the importer" {
  with_server(() => {
    (ann, bo) = (open_account("ann"), open_account("bo"))
    id = charge(ship(ann, named: bo, receiver_id: bo.id), scene.duty)
    _ = (issue(bo), refuse(bo, id))
    expect history(id) == ["{bo.id} receiver 17.43 credited", "{ann.id} sender 17.43 pending"]
  })
}

test "a receiver is held to the authorization that stood when the parcel was shipped" {
  with_server(() => {
    (ann, bo, cy) = (open_account("ann", 10), open_account("bo", 20), open_account("cy", 30))
    granted = authorize(bo, :handling)
    id = charge(ship(ann, named: cy, receiver_id: bo.id), scene.dry_ice)
    skip(1m)
    _ = bo.holder.delete("/authorizations/{granted}")

    _ = (issue(cy), refuse(cy, id), issue(bo))
    refusal = refuse(bo, id)
    expect refusal.text_at("verdict") == "authorized" and refusal.json_at("credit") == "0.00"
    expect history(id) == ["{cy.id} third_party 3.00 credited", "{bo.id} receiver 2.00 invoiced"]
  })
}

test "each payer's deadline runs from its own invoice" {
  with_server(() => {
    (ann, bo, cy) = (open_account("ann"), open_account("bo", refusal_days: 5), open_account("cy"))
    ids = List.filled_by(3, _ => charge(ship(ann, named: cy, receiver_id: bo.id), scene.duty))
    skip(day * 100)
    _ = issue(cy)
    skip(day * 30 - 1m)
    for id in ids[..2] { expect refuse(cy, id).text_at("verdict") == "upheld" }
    skip(2m)
    expect refuse(cy, ids[2]).text_at("verdict") == "too_late"
    expect history(ids[2]) == ["{cy.id} third_party 17.43 invoiced"]

    _ = issue(bo)
    skip(day * 5 - 1m)
    expect refuse(bo, ids[0]).text_at("verdict") == "upheld"
    skip(2m)
    expect refuse(bo, ids[1]).text_at("verdict") == "too_late"
  })
}

test "a line is refused only by its own holder, and only once it's invoiced" {
  with_server(() => {
    (ann, cy) = (open_account("ann"), open_account("cy"))
    id = charge(ship(ann, named: cy))
    expect refuse(cy, id).status() == 404

    _ = issue(cy)
    expect scene.refuse_line(ann.holder, 1).status() == 404
    expect scene.refuse_line(staff(), 1).status() == 403
    expect scene.refuse_line(cy.holder, 1).status() == 201
  })
}

// ## Refusing while the service is busy

// Invoices Cobalt 18.00 for a parcel of Acme's, and returns the deadline once it's 10 s away.
fn near_deadline(acme: Customer, cobalt: Customer) -> Moment {
  _ = charge(ship(acme, named: cobalt, grams: 2500))
  refuse_by = time_at(issue(cobalt), "refuse_by")
  skip(refuse_by - 10s - Clock.now())
  refuse_by
}

// The body comes just after the headers, as many clients send it.
fn refuse_at(time: Moment, customer: Customer) -> Reply {
  wait(time - Clock.now())
  scene.refuse_line(customer.holder.with_slow_body(20ms), 1)
}

test "a refusal that arrives in time is upheld, though the database keeps it until too late" {
  with_server(() => {
    (acme, cobalt) = scene.acme_and_cobalt()
    refuse_by = near_deadline(acme, cobalt)
    wait(refuse_by - 1100ms - Clock.now())
    (_, refusal) = tasks.all(
      () => scene.hold("lock table invoice", 2100ms),
      () => refuse_at(refuse_by - 1s, cobalt),
    )

    expect refusal.text_at("verdict") == "upheld" and refusal.json_at("credit") == "18.00"
    expect time_at(refusal, "refused_at") <= refuse_by
    expect scene.balance(cobalt) == 0 and history(1)[1] == "{acme.id} sender 26.00 pending"
  })
}

// In the order that a refusal meets them.
type Obstacle = token | line | deadline | verdict | credit | commit

fn Obstacle.lock(self) -> Sql {
  match self {
    :token => "lock table app_user"
    :line => "lock table line"
    :deadline => "lock table invoice"
    :verdict => "lock table refusal"
    :credit => "select id from line for no key update"
    :commit => scene.commit_lock("refusal")
  }
}

// The library looks a token up again once its request has waited for 3 s. test/crowded.py has a
// refusal wait behind other requests.
test "a refusal is dated and judged as it arrives, whatever it then waits for" {
  set_time_limit(5m)
  obstacle = each(Obstacle.all)
  (lead, delay) = each((1s, 2s), (100ms, 5s), (-1s, 2s))
  with_server(() => {
    (acme, cobalt) = scene.acme_and_cobalt()
    lock = obstacle.lock()
    sent_at = near_deadline(acme, cobalt) - lead
    wait(sent_at - 100ms - Clock.now())
    (_, (refusal, answered_at)) = tasks.all(
      () => scene.hold(lock, 100ms + delay),
      () => (refuse_at(sent_at, cobalt), Clock.now()),
    )

    expect sent_at <= time_at(refusal, "refused_at") <= sent_at + 50ms
    if lead > 0s {
      expect answered_at >= sent_at + delay
      expect refusal.text_at("verdict") == "upheld" and scene.balance(cobalt) == 0
      expect history(1)[1] == "{acme.id} sender 26.00 pending"
    } else {
      expect refusal.text_at("verdict") == "too_late" and refusal.json_at("credit") == "0.00"
      expect scene.balance(cobalt) == 18.00
    }
  })
}

test "a refusal is dated as it arrives, though its token has to be looked up again" {
  with_server(() => {
    (acme, cobalt) = scene.acme_and_cobalt()
    refuse_by = near_deadline(acme, cobalt)
    wait(refuse_by - 1100ms - Clock.now())
    (_, refusal, _) = tasks.all(
      () => scene.hold("lock table app_user", 2100ms),
      () => refuse_at(refuse_by - 1s, cobalt),
      () => {
        wait(1500ms)
        _ = test_db.rows("""
          select pg_terminate_backend(pid) from pg_stat_activity
          where datname = current_database() and wait_event_type = 'Lock'
          """)
      },
    )

    expect refusal.text_at("verdict") == "upheld"
  })
}
