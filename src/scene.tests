// Helpers for scenes, which run the real server beside an empty database, on a simulated network
// and clock.
import json
import keys { FakeKeys }
import sql
import tasks
import server/db { Schema }
import server/scenarios { Reply, TestClient, as_user, kill, start, wait }
import server/test_db
import ./database
import ./main
import ./pricing { Kind, Money, Rates }

const admin_token: Str = "the admin's token for tests"

// The test database accepts any client, so its password is empty.
pub fn fake_keys() -> FakeKeys {
  FakeKeys.with_keys([("DATABASE_URL", "".bytes), ("ADMIN_TOKEN", admin_token.bytes)])
}

pub fn with_server(scene: fn()) { test_db.run(main.main, database.Migrations.steps, scene) }

// Starts the server on a database from before this release, which has these rows.
pub fn with_upgrade(release: database.Release, older_rows: Sql, scene: fn()) {
  earlier = database.Release.all[..Int(release)].flat_map(shipped => shipped.steps())
  test_db.run(main.main, earlier, inserts: [older_rows], scene)
}

// Writes to the database behind the server's back.
pub fn execute(statement: Sql) {
  with db.Pool = db.new_pool(), db.Db = test_db.of_scene() {
    db.transaction(tx => tx.execute(db.unchecked(statement)))
  }
}

// Keeps the lock that the statement takes, for this long.
pub fn hold(lock: Sql, time: Duration) {
  until = Clock.now() + time
  with db.Pool = db.new_pool(), db.Db = test_db.of_scene() {
    db.transaction(tx => {
      tx.execute(db.unchecked(lock))
      while Clock.now() < until { _ = tx.one<Int>(db.unchecked("select 1")) }
    })
  }
}

// Returns a lock that stops any change to the table just before it's committed.
pub fn commit_lock(table: Sql) -> Sql {
  execute("""
    create function wait_for_test() returns trigger language plpgsql
      as $$ begin perform pg_advisory_xact_lock_shared(1); return null; end $$
    """)
  execute("""
    create constraint trigger wait_for_test after insert or update on {table}
      deferrable initially deferred for each row execute function wait_for_test()
    """)
  "select pg_advisory_xact_lock(1)"
}

pub fn with_token(name: Str, token: Str) -> TestClient {
  as_user(name).with_header("authorization", "Bearer {token}")
}

pub fn staff() -> TestClient { with_token("admin", admin_token) }

pub fn time_at(reply: Reply, path: Str) -> Moment { json.decode<Moment>(reply.json_at(path)) }

// Returns the id of each item in a page of a list.
fn ids_in(listed: Reply) -> List<Int> {
  List.filled_by(listed.int_at("items.size"), at => listed.int_at("items.{at}.id"))
}

pub data Customer { id: Int, holder: TestClient }

// Transport costs `base` and `per_kg` a kilogram. Dry ice costs a tenth of `base`.
pub fn rates(base: Int, per_kg: Money = 1.00) -> Rates {
  Rates {
    transport_base: Money.units(base * 100),
    transport_per_kg: per_kg,
    dangerous_goods: 40.00,
    dry_ice: Money.units(base * 10),
    oversize: 30.00,
    saturday_delivery: 16.00,
  }
}

pub fn open_account(
  name: Str,
  base: Int = 10,
  refusal_days: Int? = none,
  per_kg: Money = 1.00,
) -> Customer {
  var terms = json.object().put("name", name).put("rates", rates(base, per_kg))
  if refusal_days is some(days) { terms = terms.put("refusal_days", days) }
  add_holder(staff().post("/accounts", terms.finish()).int_at("id"), name)
}

pub fn add_holder(account_id: Int, name: Str) -> Customer {
  added = staff().post("/accounts/{account_id}/holders", json.object().put("name", name).finish())
  Customer { id: account_id, holder: with_token(name, added.text_at("token")) }
}

// The customers of README.md's example. Transport of 2,500 g costs Acme 26.00, and Cobalt 18.00.
pub fn acme_and_cobalt() -> (Customer, Customer) {
  (open_account("Acme", 20, per_kg: 2.00), open_account("Cobalt", 12, per_kg: 2.00))
}

pub fn change_rates(customer: Customer, base: Int, starts_at: Moment? = none) -> Reply {
  body = json.object().put("starts_at", starts_at).put("rates", rates(base))
  staff().post("/accounts/{customer.id}/contracts", body.finish())
}

pub fn authorize(customer: Customer, kind: Kind, sender_id: Int? = none) -> Int {
  body = json.object().put("kind", kind).put("sender_id", sender_id)
  customer.holder.post("/authorizations", body.finish()).int_at("id")
}

// Opens that many accounts, and has the customer authorize each one's duty that many times.
pub fn add_grants(customer: Customer, senders: Int, times: Int) {
  execute("""
    with sender as (
      insert into account (name, refusal_days)
      select 'sender', 30 from generate_series(1, {senders}::int) returning id),
    opening as (
      insert into contract (
        account_id, transport_base, transport_per_kg,
        dangerous_goods, dry_ice, oversize, saturday_delivery)
      select id, 1, 1, 1, 1, 1, 1 from sender)
    insert into standing_authorization (account_id, kind, sender_id, granted_at, granted_by)
    select account_id, 'duty', sender.id, now(), app_user.id
    from app_user, sender, generate_series(1, {times}::int)
    where account_id = {customer.id}
    """)
}

// Records a parcel whose waybill names one account for every kind of charge.
pub fn ship(
  sender: Customer,
  named: Customer,
  receiver_id: Int? = none,
  at: Moment? = none,
  grams: Int = 1500,
) -> Int {
  bill_to = json.object().put("transport", named.id).put("duty", named.id).put("handling", named.id)
  waybill = json.object()
    .put("tracking_number", "T{test_db.rows("select id from shipment").size}")
    .put("sender_id", sender.id)
    .put("receiver_id", receiver_id)
    .object("bill_to", bill_to)
    .put("weight_grams", grams)
    .put("shipped_at", at)
  staff().post("/shipments", waybill.finish()).int_at("id")
}

pub const transport: Str = `{"kind":"transport"}`
pub const duty: Str = `{"kind":"duty","duty_paid":17.43,"customs_entry":"E1"}`
pub const dry_ice: Str = `{"kind":"handling","service":"dry_ice"}`

pub fn post_charge(parcel: Int, body: Str) -> Reply {
  staff().post("/shipments/{parcel}/charges", body)
}

// Returns the account, role, amount and status of each of the charge's lines, oldest first.
pub fn history(charge_id: Int) -> List<Text> {
  trail = staff().get("/charges/{charge_id}")
  List.filled_by(trail.int_at("lines.size"), at => {
    fields = ["account_id", "role", "amount", "status"]
    fields.map(field => trail.json_at("lines.{at}.{field}").replace(`"`, "")).join(" ")
  })
}

pub fn charge(parcel: Int, body: Str = transport) -> Int { post_charge(parcel, body).int_at("id") }

pub fn issue(customer: Customer) -> Reply { staff().post("/accounts/{customer.id}/invoices", "") }

pub fn refuse_line(client: TestClient, line_id: Int) -> Reply {
  client.post("/lines/{line_id}/refusal", `{"reason":"Not ours"}`)
}

// Has the customer refuse its own latest line of the charge.
pub fn refuse(customer: Customer, charge_id: Int) -> Reply {
  trail = staff().get("/charges/{charge_id}")
  for at in reverse 0..trail.int_at("lines.size") {
    if trail.int_at("lines.{at}.account_id") == customer.id {
      return refuse_line(customer.holder, trail.int_at("lines.{at}.id"))
    }
  }

  panic("the charge was never billed to that customer")
}

pub fn correct_duty(charge_id: Int, paid: Money) -> Reply {
  body = json.object().put("reason", "Mistyped").put("duty_paid", paid)
  staff().post("/charges/{charge_id}/corrections", body.finish())
}

pub fn reweigh(charge_id: Int, grams: Int) -> Reply {
  body = json.object().put("reason", "Reweighed").put("weight_grams", grams)
  staff().post("/charges/{charge_id}/corrections", body.finish())
}

pub fn void(charge_id: Int) -> Reply {
  staff().post("/charges/{charge_id}/void", `{"reason":"Never happened"}`)
}

pub fn restore(charge_id: Int) -> Reply {
  staff().post("/charges/{charge_id}/restore", `{"reason":"Wrong charge"}`)
}

// Returns what the customer owes on all of its invoices.
pub fn balance(customer: Customer) -> Money {
  listed = customer.holder.get("/invoices")
  var sum: Money = 0
  for at in 0..listed.int_at("items.size") {
    sum += json.decode<Money>(listed.json_at("items.{at}.balance"))
  }

  sum
}

// Returns the ids of the charges that are still looking for a payer.
pub fn seeking_payer(query: Str = "") -> List<Int> {
  ids_in(staff().get("/charges/seeking-payer?{query}"))
}

// Returns the ids of the corrections that the client is shown.
pub fn corrections(client: TestClient, query: Str = "") -> List<Int> {
  ids_in(client.get("/corrections?{query}"))
}

// Time passes quickest while the server is off.
pub fn skip(time: Duration) {
  kill()
  wait(time)
  start([])
}
