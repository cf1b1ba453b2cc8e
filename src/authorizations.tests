import json
import keys { KeyChecks }
import sim
import tasks
import server/scenarios { Reply, wait }
import server/test_db
import ./charges
import ./scene {
  Customer, acme_and_cobalt, authorize, charge, issue, open_account, refuse, ship, staff, time_at,
  with_server,
}

with scenarios
with Keys, KeyChecks = scene.fake_keys()

test "only an account's holder grants or revokes its authorizations" {
  with_server(() => {
    (ann, bo) = (open_account("ann"), open_account("bo"))
    expect staff().post("/authorizations", `{"kind":"duty","sender_id":null}`).status() == 403

    id = authorize(ann, :duty, sender_id: bo.id)
    expect bo.holder.delete("/authorizations/{id}").status() == 404
    expect staff().delete("/authorizations/{id}").status() == 403
    expect not staff().get("/authorizations?account_id={ann.id}").contains("revoked_at")
  })
}

test "revoking again doesn't move an authorization's end" {
  with_server(() => {
    ann = open_account("ann")
    id = authorize(ann, :duty)
    expect ann.holder.delete("/authorizations/{id}").status() == 204
    ended = ann.holder.get("/authorizations").text_at("items.0.revoked_at")

    wait(1m)
    expect ann.holder.delete("/authorizations/{id}").status() == 204
    expect ann.holder.get("/authorizations").text_at("items.0.revoked_at") == ended
  })
}

test "an authorization has to say which sender it's for" {
  with_server(() => {
    ann = open_account("ann")
    expect ann.holder.post("/authorizations", `{"kind":"duty"}`).status() == 400
    expect ann.holder.post("/authorizations", `{"kind":"duty","sender_id":99}`).status() == 404
  })
}

test "an account's grants have a daily quota" {
  with_server(() => {
    (ann, bo) = (open_account("ann"), open_account("bo"))
    scene.add_grants(ann, senders: 9999, times: 1)

    _ = authorize(ann, :duty)
    expect ann.holder.post("/authorizations", `{"kind":"duty","sender_id":null}`).status() == 429
    _ = authorize(bo, :duty)
  })
}

test "an account can only grant the same thing ten times a day" {
  with_server(() => {
    (ann, bo) = (open_account("ann"), open_account("bo"))
    for _ in 0..10 {
      _ = ann.holder.delete("/authorizations/{authorize(ann, :duty)}")
    }

    expect ann.holder.post("/authorizations", `{"kind":"duty","sender_id":null}`).status() == 429

    _ = (authorize(ann, :handling), authorize(ann, :duty, sender_id: bo.id), authorize(bo, :duty))
    scene.skip(24h)
    _ = authorize(ann, :duty)
  })
}

test "revoking again under a new idempotency key stores nothing" {
  with_server(() => {
    ann = open_account("ann")
    id = authorize(ann, :duty)
    for key in ["a", "b"] {
      holder = ann.holder.with_header("idempotency-key", key)
      expect holder.delete("/authorizations/{id}").status() == 204
    }

    expect test_db.rows("select key from acted_once").size == 0
  })
}

// ## Revoking a grant that has others like it

// Returns every account's, oldest first.
fn grants() -> List<Authorization> {
  json.decode<List<Authorization>>(staff().get("/authorizations").json_at("items"))
}

fn revoke_as(customer: Customer, id: Int) {
  expect customer.holder.delete("/authorizations/{id}").status() == 204
}

fn verdict_on_next_parcel(sender: Customer, payer: Customer) -> Text {
  id = charge(ship(sender, named: payer, grams: 2500))
  _ = issue(payer)
  refuse(payer, id).text_at("verdict")
}

test "revoking one of two like grants ends both, for parcels that are shipped afterward" {
  with_server(() => {
    (acme, cobalt) = acme_and_cobalt()
    colleague = scene.add_holder(cobalt.id, "Cy")
    _ = authorize(cobalt, :transport, sender_id: acme.id)
    second = authorize(colleague, :transport, sender_id: acme.id)
    before = ship(acme, named: cobalt, grams: 2500)

    revoke_as(cobalt, second)
    ends = grants().map(listed => listed.revoked_at)
    expect ends[0] is not none and ends[0] == ends[1]

    after = ship(acme, named: cobalt, grams: 2500)
    (covered, uncovered) = (charge(before), charge(after))
    _ = issue(cobalt)
    expect refuse(cobalt, covered).text_at("verdict") == "authorized"
    refusal = refuse(cobalt, uncovered)
    expect refusal.text_at("verdict") == "upheld" and refusal.json_at("credit") == "18.00"
    expect scene.history(uncovered)
      == ["{cobalt.id} third_party 18.00 credited", "{acme.id} sender 26.00 pending"]
  })
}

test "revoking leaves the grants of another kind, sender or account standing" {
  with_server(() => {
    (acme, cobalt) = acme_and_cobalt()
    _ = authorize(cobalt, :transport, sender_id: acme.id)
    like = [authorize(cobalt, :transport), authorize(cobalt, :transport)]
    _ = (authorize(cobalt, :duty), authorize(open_account("Delta"), :transport))

    revoke_as(cobalt, like[0])
    expect grants().map(listed => listed.revoked_at is not none)
      == [false, true, true, false, false]
    expect verdict_on_next_parcel(acme, cobalt) == "authorized"
  })
}

test "a late retry of a revocation doesn't end a newer grant" {
  with_server(() => {
    (acme, cobalt) = acme_and_cobalt()
    first = authorize(cobalt, :transport, sender_id: acme.id)
    revoke_as(cobalt, first)
    _ = authorize(cobalt, :transport, sender_id: acme.id)
    before = grants()

    wait(1m)
    revoke_as(cobalt, first)
    expect grants() == before
    expect before.map(listed => listed.revoked_at is none) == [false, true]
    expect verdict_on_next_parcel(acme, cobalt) == "authorized"
  })
}

fn Authorization.is_like(self, other: Authorization) -> Bool {
  (@account_id, @kind, @sender_id) == (other.account_id, other.kind, other.sender_id)
}

// Charges the parcel, and returns the authorization that its payer is held to.
fn held_to(parcel: Int, kind: Kind) -> Int? {
  added = scene.post_charge(parcel, if kind == :duty { scene.duty } else { scene.transport })
  json.decode<charges.Line>(added.json_at("lines.0")).authorization_id
}

fn check_revoking(chosen: Authorization, payer: Customer, sender: Customer) {
  covered_by = held_to(ship(sender, named: payer), chosen.kind)
  (earlier_parcel, before, began) = (ship(sender, named: payer), grants(), Clock.now())
  revoke_as(payer, chosen.id)
  after = grants()

  // Nothing changes for a parcel that had already left.
  expect held_to(earlier_parcel, chosen.kind) == covered_by
  if chosen.revoked_at is not none {
    expect after == before
    return
  }

  // No later parcel is held to a grant like the one that the holder ended.
  if held_to(ship(sender, named: payer), chosen.kind) is some(id) {
    expect not after[id - 1].is_like(chosen)
  }

  // Those that stood end at one moment, and no other grant is touched.
  ended_at = after[chosen.id - 1].revoked_at else panic("the grant still stands")
  expect began <= ended_at <= Clock.now()
  for at, was in before {
    ends = was.is_like(chosen) and was.revoked_at is none
    expect after[at] == if ends { Authorization { ..was, revoked_at: ended_at } } else { was }
  }
}

test "whatever was granted, revoking frees later parcels and changes nothing else" (
  _seed: sim.Seed,
) {
  set_time_limit(2m)
  with_server(() => {
    customers = [open_account("ann"), open_account("bo")]
    for _ in 0..8 {
      for customer in customers {
        for kind in [Kind.transport, Kind.duty] {
          for sender_id in [none, some(customers[0].id), some(customers[1].id)] {
            if Sim.below(3) == 0 { _ = authorize(customer, kind, sender_id) }
          }
        }
      }

      if grants().is_empty() { continue }
      chosen = sim.one_of(grants())
      sender_id = chosen.sender_id?.value else sim.one_of(customers).id
      check_revoking(chosen, customers[chosen.account_id.value - 1], customers[sender_id - 1])
    }
  })
}

// Granting counts the last day's grants anyway, so an older one is the harder case.
test "a grant that races a revocation is either ended by it or dated after it" (_seed: sim.Seed) {
  set_time_limit(2m)
  with_server(() => {
    ann = open_account("ann")
    colleague = scene.add_holder(ann.id, "al")
    ids = Kind.all.map(kind => authorize(ann, kind))
    scene.skip(sim.one_of([48h, 0s]))

    for at, kind in Kind.all {
      (_, raced) = tasks.all(() => revoke_as(ann, ids[at]), () => authorize(colleague, kind))
      listed = grants()
      ended_at = listed[at].revoked_at else panic("the grant still stands")
      new = listed.first_where(row => row.id == raced) else panic("the grant was lost")
      expect new.revoked_at == if new.granted_at <= ended_at { some(ended_at) } else { none }
    }
  })
}

// ## Revoking as a parcel is shipped

test "a parcel that's shipped while a revocation is held up is judged by the recorded times" {
  is_at_commit = each(false, true)
  with_server(() => {
    (acme, cobalt) = acme_and_cobalt()
    id = authorize(cobalt, :transport)
    before = charge(ship(acme, named: cobalt, grams: 2500))
    lock: Sql = if is_at_commit {
      scene.commit_lock("standing_authorization")
    } else {
      "select id from standing_authorization for no key update"
    }

    (_, _, during) = tasks.all(
      () => scene.hold(lock, 2100ms),
      () => {
        wait(100ms)
        revoke_as(cobalt, id)
      },
      () => {
        wait(400ms)
        charge(ship(acme, named: cobalt, grams: 2500))
      },
    )

    expect verdict_on_next_parcel(acme, cobalt) == "upheld"
    expect refuse(cobalt, before).text_at("verdict") == "authorized"

    shipped_at = time_at(staff().get("/charges/{during}"), "shipment.shipped_at")
    is_covered = shipped_at < time_at(staff().get("/authorizations"), "items.0.revoked_at")
    expect refuse(cobalt, during).text_at("verdict")
      == if is_covered { "authorized" } else { "upheld" }
    expect scene.history(during).has("{acme.id} sender 26.00 pending") == not is_covered
  })
}

// Bo has authorized transport, as the named payer or as a receiver who's next in turn.
type Billing = first | rebilled | corrected | restored

// Ships a parcel, and ends by giving its charge a new line in this way.
fn Billing.bill(self, ann: Customer, bo: Customer, cy: Customer) -> Int {
  id = charge(ship(ann, named: if self == :rebilled { cy } else { bo }, receiver_id: bo.id))
  match self {
    :first => {}
    :rebilled => _ = (issue(cy), refuse(cy, id))
    :corrected => _ = scene.reweigh(id, 9000)
    :restored => _ = (scene.void(id), scene.restore(id))
  }

  id
}

test "however billing overlaps a revocation, just the parcels shipped before revoked_at are covered" (
  _seed: sim.Seed,
) {
  set_time_limit(2m)
  with_server(() => {
    (ann, bo, cy) = (open_account("ann"), open_account("bo"), open_account("cy"))
    sender_id = sim.one_of([none, some(ann.id)])
    like = List.filled_by(1 + Sim.below(2), _ => authorize(bo, :transport, sender_id))
    lock: Sql = match Sim.below(6) {
      0 => "lock table app_user"
      1 => "lock table standing_authorization in share mode"
      2 => "select id from standing_authorization for no key update"
      3 => "select id from standing_authorization for update"
      4 => scene.commit_lock("standing_authorization")
      else => scene.commit_lock("line")
    }

    (_, (sent_at, answered_at), ids) = tasks.all(
      () => scene.hold(lock, 10ms * Sim.below(40)),
      () => {
        wait(10ms * Sim.below(10))
        began = Clock.now()
        revoke_as(bo, sim.one_of(like))
        (began, Clock.now())
      },
      () => List.filled_by(3, _ => {
        wait(10ms * Sim.below(10))
        sim.one_of(Billing.all).bill(ann, bo, cy)
      }),
    )

    revoked_at = time_at(staff().get("/authorizations"), "items.0.revoked_at")
    expect sent_at <= revoked_at <= answered_at
    for id in ids {
      trail = staff().get("/charges/{id}")
      lines = json.decode<List<charges.Line>>(trail.json_at("lines"))
      if time_at(trail, "shipment.shipped_at") < revoked_at {
        expect lines.last()?.authorization_id == some(like[0])
      } else {
        expect lines.all(line => line.authorization_id is none)
      }
    }
  })
}
