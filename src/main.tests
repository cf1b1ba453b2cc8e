// Tests of the whole service, against a plain model and for keeping customers apart.
import json
import keys { KeyChecks }
import sql
import tasks
import server/access_test
import server/request_search
import server/scenarios {
  PeerResponse, Reply, TestClient, anonymous, served_routes, set_peer, wait,
}
import server/test_db
import server/two_worlds
import ./pricing { Kind, Money }
import ./scene {
  Customer, authorize, charge, issue, open_account, refuse, ship, staff, with_server,
}

with scenarios
with Keys, KeyChecks = scene.fake_keys()

// ## A model
// It follows README.md, and calls none of the service's code. Ann sends every parcel.

table Who | transport: Money | dry_ice: Money {
  ann     | 12.00            | 1.00
  bo      | 22.00            | 2.00
  cy      | 32.00            | 3.00
}

data Case { kind: Kind, named: Who, receiver: Who?, authorizers: List<Who> }

fn Case.amount(self, who: Who) -> Money {
  match @kind {
    :transport => who.transport
    :duty => 17.43
    :handling => who.dry_ice
  }
}

// Returns those who are billed, in order, if everyone refuses in time.
fn Case.payers(self) -> List<Who> {
  var order: List<Who> = [@named]
  if @receiver is some(who) and (@kind == :duty or @authorizers.has(who)) { order.push_unique(who) }
  order.push_unique(:ann)
  last = order.find_where(who => who == :ann or @authorizers.has(who)) else panic("Ann is there")
  copy order[..last + 1]
}

fn Case.history(self, customers: [Customer]) -> List<Text> {
  payers = @payers()
  payers.map(who => {
    role = if who == :ann {
      "sender"
    } else if @receiver == who {
      "receiver"
    } else {
      "third_party"
    }

    status = if payers.last() == who { "invoiced" } else { "credited" }
    "{customers[Int(who)].id} {role} {@amount(who)} {status}"
  })
}

fn Case.record(self, customers: [Customer]) -> Int {
  parcel = ship(customers[0], customers[Int(@named)], @receiver.map(who => customers[Int(who)].id))
  charge(parcel, match @kind {
    :transport => scene.transport
    :duty => scene.duty
    :handling => scene.dry_ice
  })
}

test "if everyone refuses everything, every waybill's charges end where the model says" {
  set_time_limit(5m)
  authorizers = Who.all.filter(_ => each(false, true))
  var cases = List<Case>()
  for kind in Kind.all {
    for named in Who.all {
      for receiver in [none, some(Who.ann), some(Who.bo)] {
        cases.push(Case { kind, named, receiver, authorizers })
      }
    }
  }

  with_server(() => {
    customers = [open_account("ann", 10), open_account("bo", 20), open_account("cy", 30)]
    for who in authorizers {
      for kind in Kind.all { _ = authorize(customers[Int(who)], kind) }
    }

    ids = cases.map(case => case.record(customers))
    for round in 0..3 {
      for customer in customers { _ = issue(customer) }
      for at, case in cases {
        if case.payers().get(round) is some(who) {
          expect refuse(customers[Int(who)], ids[at]).status() == 201
        }
      }
    }

    for at, case in cases { expect scene.history(ids[at]) == case.history(customers) }
    for who in Who.all {
      owed = cases.filter(case => case.payers().last() == who).sum(case => case.amount(who))
      expect scene.balance(customers[Int(who)]) == owed
    }

    expect scene.seeking_payer().is_empty()
  })
}

// ## Limits
// test/largest.py sends the largest values that are allowed.

test "a value just past a limit is refused" {
  with_server(() => {
    ann = open_account("ann", refusal_days: 3650)
    _ = (charge(ship(ann, named: ann)), issue(ann))

    rates = ann.holder.get("/contracts").json_at("items.0.rates")
    account = `{"name":"Bo","refusal_days":7,"rates":` + rates + "\}"
    waybill = `{"tracking_number":"A1","sender_id":1,"weight_grams":900}`
    limits: List<(Text, Text, Text, List<Text>)> = [
      ("/accounts", account, "Bo", ["", "x".repeat(201)]),
      ("/accounts", account, "7", ["0", "3651"]),
      ("/accounts", account, "10.00", ["-0.01", "100000.01"]),
      ("/shipments", waybill, "900", ["0", "5000001"]),
      ("/shipments", waybill, "A1", ["", "A".repeat(41)]),
    ]

    for (path, body, good, bad_values) in limits {
      for bad in bad_values {
        expect staff().post(path, body.replace(good, bad)).status() == 400
      }
    }

    expect staff().post("/accounts", account.replace("10.00", "10.005")).status() == 400
    expect staff().post("/accounts", account).status() == 201
    expect staff().post("/shipments", waybill).status() == 201

    for (size, status) in [(0, 400), (2001, 400), (2000, 201)] {
      refusal = json.object().put("reason", "x".repeat(size)).finish()
      expect ann.holder.post("/lines/1/refusal", refusal).status() == status
    }
  })
}

fn with_new_key(customer: Customer) -> TestClient {
  customer.holder.with_header("idempotency-key", "{Random.below(1 << 60)}")
}

fn row_counts() -> List<List<Text?>> {
  test_db.rows("""
    select tablename, query_to_xml('select count(*) from ' || tablename, false, true, '')
    from pg_tables where schemaname = current_schema() order by tablename
    """)
}

// This finds each route by itself. One that's added for holders needs a body here that it accepts.
test "a holder who keeps repeating a write soon stops adding rows to any table" {
  set_time_limit(2m)
  bodies = Map.of_pairs([
    ("/authorizations", `{"kind":"duty","sender_id":null}`),
    ("/lines/:id/refusal", `{"reason":"Not ours"}`),
  ])

  with_server(() => {
    (ann, bo) = (open_account("ann"), open_account("bo"))
    _ = (charge(ship(ann, named: bo)), issue(bo), authorize(bo, :handling))
    var growing = List<Text>()
    for (method, pattern) in served_routes() {
      if method == "GET" { continue }
      path = pattern.replace(":id", "1")
      body = bodies.get(pattern) else ""
      status = with_new_key(bo).call(method, path, body).status()
      if status == 403 { continue }
      expect status < 300

      for _ in 0..20 { _ = with_new_key(bo).call(method, path, body) }
      before = row_counts()
      _ = with_new_key(bo).call(method, path, body)
      if row_counts() != before { growing.push("{method} {pattern}") }
    }

    expect growing == []
  })
}

// ## Access

fn set_up_customer(name: Str) -> access_test.Customer {
  (customer, sender) = (open_account(name), open_account("{name}'s supplier"))
  _ = (authorize(customer, :handling), authorize(customer, :handling, sender_id: sender.id))
  _ = scene.change_rates(customer, 11)
  _ = ship(sender, named: customer)  // This one can still be charged for transport.
  parcel = ship(sender, named: customer)
  for body in [scene.transport, scene.duty, scene.dry_ice] {
    id = charge(parcel, body)
    _ = (charge(ship(sender, named: customer)), issue(customer), refuse(customer, id))
  }

  voided = charge(ship(sender, named: customer))
  _ = (issue(customer), scene.reweigh(voided, 9000), issue(customer), scene.void(voided))
  _ = (scene.restore(voided), scene.void(voided))

  access_test.Customer {
    people: [customer.holder],
    staff: [staff()],
    staff_only: ["/staff", "/users/*", "/accounts/:id/*", "/shipments/*", "/charges/*"],
    refused: [(customer.holder, "POST /accounts")],
  }
}

// This finds each route by itself, including any that's added later.
test "each route keeps customers apart" {
  set_time_limit(10m)
  access_test.run(with_server, set_up_customer, [
    :shared_input("POST /authorizations", "sender_id"),  // A holder may authorize any sender.
  ])
}

// The search only sends requests as `people`, and most writes are for staff.
fn set_up_search(name: Str) -> access_test.Customer {
  (customer, sender) = (open_account(name), open_account("{name}'s supplier"))
  parcel = ship(sender, named: customer, receiver_id: customer.id)
  id = charge(parcel, scene.duty)
  _ = (charge(parcel), authorize(customer, :handling), issue(customer), refuse(customer, id))
  reweighed = charge(ship(sender, named: customer))
  _ = (issue(customer), scene.reweigh(reweighed, 9000), scene.correct_duty(id, 5.00))
  _ = (scene.void(reweighed), scene.void(id), scene.restore(id))
  access_test.Customer { people: [staff(), customer.holder, sender.holder] }
}

test "no request breaks a rule of the database's, or gets a 500" (seed: request_search.Seed) {
  set_time_limit(10m)
  request_search.run(with_server, seed, set_up_search, requests: 150)
}

// ## Secrets
// Each scene is played with two versions of a secret, and others have to get the same replies in
// both.

// Bills a parcel to the third party, who refuses it all. Its duty ends up on the receiver's
// invoice, and the rest on the sender's. Returns the third party's refusals.
fn pass_through(third_party: Customer, sender: Customer, receiver: Customer) -> Reply {
  parcel = ship(sender, named: third_party, receiver_id: receiver.id)
  ids = [scene.transport, scene.duty, scene.dry_ice].map(body => charge(parcel, body))
  _ = issue(third_party)
  for id in ids {
    expect refuse(third_party, id).text_at("verdict") == "upheld"
  }

  _ = (issue(sender), issue(receiver))
  third_party.holder.get("/refusals")
}

test "the next payers can't tell what the one who refused was charged" {
  set_time_limit(5m)
  two_worlds.run(with_server, worlds => {
    (ann, bo, cy) = (open_account("ann"), open_account("bo"), open_account("cy"))
    _ = worlds.secretly_either(
      cy.holder,
      [ann.holder, bo.holder],
      () => scene.change_rates(cy, 5),
      () => scene.change_rates(cy, 70),
    )
    _ = pass_through(cy, ann, bo)
  })
}

test "the next payers can't tell who was billed before them" {
  set_time_limit(5m)
  two_worlds.run(with_server, worlds => {
    (ann, bo) = (open_account("ann"), open_account("bo"))
    (cy, di) = (open_account("cy"), open_account("di"))
    _ = worlds.secretly_either(
      cy.holder,
      [ann.holder, bo.holder],
      () => pass_through(cy, ann, bo),
      () => pass_through(di, ann, bo),
    )
  })
}

test "those who paid before or after can't tell how a payer's line was corrected, or why" {
  set_time_limit(5m)
  two_worlds.run(with_server, worlds => {
    (ann, bo, cy) = (open_account("ann"), open_account("bo"), open_account("cy"))
    id = charge(ship(ann, named: cy, receiver_id: bo.id), scene.duty)
    _ = (issue(cy), refuse(cy, id), issue(bo))

    path = "/charges/{id}/corrections"
    _ = worlds.secretly_either(
      bo.holder,
      [ann.holder, cy.holder],
      () => staff().post(path, `{"reason":"Undervalued","duty_paid":900}`),
      () => staff().post(path, `{"reason":"Refunded","duty_paid":3}`),
    )
    _ = (scene.correct_duty(id, 20.00), issue(bo), refuse(bo, id), issue(ann))
  })
}

test "no holder can tell why a charge was restored, not even its payer" {
  set_time_limit(5m)
  two_worlds.run(with_server, worlds => {
    (ann, cy) = (open_account("ann"), open_account("cy"))
    id = charge(ship(ann, named: cy))
    _ = (issue(cy), scene.void(id))

    path = "/charges/{id}/restore"
    _ = worlds.secretly_either(
      staff(),
      [ann.holder, cy.holder],
      () => staff().post(path, `{"reason":"Meant another charge"}`),
      () => staff().post(path, `{"reason":"It did fly"}`),
    )
    for holder in [ann.holder, cy.holder] {
      _ = holder.post("/charges/{id}/corrections", `{"reason":"No","weight_grams":1}`)
    }

    _ = (issue(cy), refuse(cy, id), issue(ann))
  })
}

// ## Health

test "the health check fails while the database is stopped, and says no more" {
  with_server(() => {
    expect anonymous().get("/healthz").body == "ok"

    set_peer("sql", :down)
    wait(5s)
    reply = anonymous().get("/healthz")
    expect reply.status() == 503 and reply.body == `{"error":"it can't be done now"}`

    set_peer("sql", :ok)
    wait(5s)
    expect anonymous().get("/healthz").body == "ok"
  })
}

// Asks for this long, and expects that status from 5 s on, and a reply within 5 s throughout.
fn expect_health(status: Int, time: Duration) {
  began = Clock.now()
  while Clock.now() < began + time {
    asked_at = Clock.now()
    reply = anonymous().get("/healthz")
    expect Clock.now() < asked_at + 5s
    if Clock.now() >= began + 5s { expect reply.status() == status }
    wait(300ms)
  }
}

test "the health check follows the database within 5 s, however it's lost and for however long" {
  set_time_limit(2m)
  loss = each(PeerResponse.down, PeerResponse.stall, PeerResponse.drop)
  time = each(6s, 40s)
  with_server(() => {
    for _ in 0..2 {
      // This leaves many connections open, for the loss to spoil.
      expect tasks
        .map_index(16, _ => staff().get("/accounts").status())
        .all(status => status == 200)
      set_peer("sql", loss)
      expect_health(503, time)
      set_peer("sql", :ok)
      expect_health(200, 7s)
    }
  })
}

test "the health check passes while requests hold every connection that they can" {
  lock: Sql = if each(false, true) { "lock table app_user" } else { "lock table account" }
  with_server(() => {
    ann = open_account("ann")
    _ = tasks.all(
      () => scene.hold(lock, 4s),
      () => {
        wait(100ms)
        tasks.each_index(40, _ => _ = ann.holder.get("/accounts"))
      },
      () => for _ in 0..4 {
        wait(500ms)
        expect anonymous().get("/healthz").body == "ok"
      },
    )
  })
}

test "the health check passes within 5 s of a failover that leaves the old connections silent" {
  with_server(() => {
    _ = tasks.map_index(16, _ => staff().get("/accounts"))
    expect anonymous().get("/healthz").body == "ok"
    scenarios.silence_connections("sql")
    expect_health(200, 7s)
  })
}
