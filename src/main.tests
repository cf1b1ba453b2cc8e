// What has to be true of every route. These tests find the routes by themselves, so they also cover
// any that's added later.
import keys { KeyChecks }
import server/access_test
import server/request_search
import server/scenarios { TestClient, served_routes }
import server/test_db
import ./scene {
  Customer, authorize, charge, issue, open_account, refuse, ship, staff, with_server,
}

with scenarios
with Keys, KeyChecks = scene.fake_keys()

fn with_new_key(customer: Customer) -> TestClient {
  customer.holder.with_header("idempotency-key", "{Random.below(1 << 60)}")
}

fn row_counts() -> List<List<Text?>> {
  test_db.rows("""
    select tablename, query_to_xml('select count(*) from ' || tablename, false, true, '')
    from pg_tables where schemaname = current_schema() order by tablename
    """)
}

// A route that's added for holders needs a body here that it accepts.
test "a holder who keeps repeating a write soon stops adding rows to any table" {
  set_time_limit(2m)
  bodies = Map.of_pairs([
    ("/authorizations", `{"kind":"duty","sender_id":null}`),
    ("/lines/:id/refusal", `{"reason":"Not ours"}`),
  ])

  with_server(() => {
    (ann, bo) = (open_account("ann"), open_account("bo"))
    _ = (charge(ship(ann, named: bo)), issue(bo), authorize(bo, :handling))
    var growing = List<Text>()
    for (method, pattern) in served_routes() {
      if method == "GET" { continue }
      path = pattern.replace(":id", "1")
      body = bodies.get(pattern) else ""
      status = with_new_key(bo).call(method, path, body).status()
      if status == 403 { continue }
      expect status < 300

      for _ in 0..20 { _ = with_new_key(bo).call(method, path, body) }
      before = row_counts()
      _ = with_new_key(bo).call(method, path, body)
      if row_counts() != before { growing.push("{method} {pattern}") }
    }

    expect growing == []
  })
}

// The search only sends requests as `people`, and most writes are for staff.
fn set_up_search(name: Str) -> access_test.Customer {
  (customer, sender) = (open_account(name), open_account("{name}'s supplier"))
  parcel = ship(sender, named: customer, receiver_id: customer.id)
  id = charge(parcel, scene.duty)
  _ = (charge(parcel), authorize(customer, :handling), issue(customer), refuse(customer, id))
  reweighed = charge(ship(sender, named: customer))
  _ = (issue(customer), scene.reweigh(reweighed, 9000), scene.correct_duty(id, 5.00))
  _ = (scene.void(reweighed), scene.void(id), scene.restore(id))
  access_test.Customer { people: [staff(), customer.holder, sender.holder] }
}

test "no request breaks a rule of the database's, or gets a 500" (seed: request_search.Seed) {
  set_time_limit(10m)
  request_search.run(with_server, seed, set_up_search, requests: 150)
}
