// A charge keeps one payer through races, retries and crashes, and costs little to bill.
import keys { KeyChecks }
import tasks
import server/db
import server/row
import server/scenarios { Reply, wait }
import server/test_db
import ./scene {
  Customer, charge, history, issue, open_account, refuse_line, ship, staff, with_server,
}

with scenarios
with Keys, KeyChecks = scene.fake_keys()

test "a line that's refused three times at once, as the sender is invoiced, moves once" {
  with_server(() => {
    (ann, cy) = (open_account("ann", 10), open_account("cy", 30))
    id = charge(ship(ann, named: cy))
    _ = (issue(cy), charge(ship(ann, named: ann), scene.dry_ice))

    statuses = tasks.map_index(4, at => {
      if at == 1 { issue(ann).status() } else { refuse_line(cy.holder, 1).status() }
    })

    expect statuses[1] == 201 and statuses.sorted() == [201, 201, 409, 409]

    _ = issue(ann)  // The rebilled line may have missed the first invoice.
    expect history(id) == ["{cy.id} third_party 32.00 credited", "{ann.id} sender 12.00 invoiced"]
    expect scene.balance(cy) == 0 and scene.balance(ann) == 13.00
  })
}

// A write goes on after its client is cut off, so this waits until it has to have ended.
fn with_faults(send: fn() -> Reply) -> Reply {
  reply = simulate(() => send())
  if reply.end is not :status(201) { wait(1m) }
  reply
}

test "a refusal is credited and rebilled once, whatever fails" {
  set_time_limit(5m)
  with_server(() => {
    (ann, cy) = (open_account("ann", 10), open_account("cy", 30))
    id = charge(ship(ann, named: cy))
    _ = issue(cy)

    holder = cy.holder.with_header("idempotency-key", "k")
    first_try = with_faults(() => refuse_line(holder, 1))
    if holder.get("/refusals").int_at("items.size") == 0 {
      expect first_try.end is not :status(201)
      expect history(id) == ["{cy.id} third_party 32.00 invoiced"]
    }

    expect refuse_line(holder, 1).text_at("verdict") == "upheld"
    expect history(id) == ["{cy.id} third_party 32.00 credited", "{ann.id} sender 12.00 pending"]
    expect scene.balance(cy) == 0
  })
}

test "a charge is recorded once, and never without its payer, whatever fails" {
  set_time_limit(5m)
  with_server(() => {
    (ann, cy) = (open_account("ann", 10), open_account("cy", 30))
    path = "/shipments/{ship(ann, named: cy)}/charges"
    billed: List<Text> = ["{cy.id} third_party 17.43 pending"]

    clerk = staff().with_header("idempotency-key", "k")
    first_try = with_faults(() => clerk.post(path, scene.duty))
    saved = staff().get(path)
    if first_try.end is :status(201) or saved.int_at("items.size") > 0 {
      expect history(saved.int_at("items.0.id")) == billed
    }

    id = clerk.post(path, scene.duty).int_at("id")
    expect history(id) == billed and scene.seeking_payer() == [id]
  })
}

test "an invoice is issued once, with all of its lines or not at all, whatever fails" {
  set_time_limit(5m)
  with_server(() => {
    ann = open_account("ann", 10)
    parcel = ship(ann, named: ann)
    ids: List<Int> = [charge(parcel), charge(parcel, scene.duty)]
    path = "/accounts/{ann.id}/invoices"

    clerk = staff().with_header("idempotency-key", "k")
    first_try = with_faults(() => clerk.post(path, ""))
    was_issued = ann.holder.get("/invoices").int_at("items.size") > 0
    if was_issued {
      expect scene.seeking_payer().is_empty() and scene.balance(ann) == 29.43
    } else {
      expect scene.seeking_payer() == ids and first_try.end is not :status(201)
    }

    // This gives the retry something to put on a second invoice, if it's taken for a new request.
    latecomer = charge(parcel, scene.dry_ice)
    expect clerk.post(path, "").json_at("total") == if was_issued { "29.43" } else { "30.43" }
    expect ann.holder.get("/invoices").int_at("items.size") == 1
    expect scene.seeking_payer().has(latecomer) == was_issued
  })
}

test "a charge and a rebill that race two invoices each end up on just one" {
  set_time_limit(5m)
  with_server(() => {
    (ann, cy) = (open_account("ann", 10), open_account("cy", 30))
    _ = (charge(ship(ann, named: cy)), issue(cy))
    parcel = ship(ann, named: ann)
    _ = charge(parcel, scene.dry_ice)

    replies = simulate(only: [], () => tasks.map_index(4, at => match at {
      0 => refuse_line(cy.holder, 1)
      1 => scene.post_charge(parcel, scene.duty)
      else => issue(ann)
    }))

    expect replies[0].text_at("verdict") == "upheld" and replies[1].status() == 201

    var billed = List<Text>()
    for invoice in [replies[2], replies[3], issue(ann)] {
      if invoice.contains("nothing_to_invoice") { continue }
      lines = ann.holder.get("/invoices/{invoice.int_at("id")}/lines")
      for at in 0..lines.int_at("items.size") { billed.push(lines.json_at("items.{at}.amount")) }
    }

    expect billed.sorted() == ["1.00", "12.00", "17.43"]
    expect scene.balance(cy) == 0 and scene.balance(ann) == 30.43
  })
}

// ## Corrections among other writes

test "a line that's refused as it's corrected is credited once, and one payer has the new price" {
  set_time_limit(5m)
  with_server(() => {
    (acme, cobalt) = scene.acme_and_cobalt()
    id = charge(ship(acme, named: cobalt, grams: 2500))
    _ = issue(cobalt)

    (refused, corrected) = simulate(
      only: [],
      () => tasks.all(() => refuse_line(cobalt.holder, 1), () => scene.reweigh(id, 4200)),
    )

    expect corrected.status() == 201
    expect cobalt.holder.get("/invoices/1").json_at("credited") == "18.00"
    pending = history(id).filter(line => line.ends_with("pending"))
    if refused.status() == 201 {
      expect refused.text_at("verdict") == "upheld"
        and pending == ["{acme.id} sender 30.00 pending"]
    } else {
      expect refused.status() == 409 and refused.text_at("code") == "withdrawn"
      expect pending == ["{cobalt.id} third_party 22.00 pending"]
    }
  })
}

// This correction changes no line, so only what the two read can put them in an order.
test "a rebill doesn't miss a new weight that left the refuser's price the same" {
  set_time_limit(5m)
  with_server(() => {
    (ann, cy) = (open_account("ann", 10), open_account("cy", 30, per_kg: 0))
    id = charge(ship(ann, named: cy))
    _ = issue(cy)

    (refused, corrected) = simulate(
      only: [],
      () => tasks.all(() => refuse_line(cy.holder, 1), () => scene.reweigh(id, 4200)),
    )

    expect refused.text_at("verdict") == "upheld" and corrected.status() == 201
    expect issue(ann).json_at("total") == "15.00" and scene.balance(cy) == 0
  })
}

test "clerks who correct or void a charge as it's invoiced leave it billed as the last one said" {
  set_time_limit(5m)
  voids = each(false, true)
  with_server(() => {
    ann = open_account("ann")
    id = charge(ship(ann, named: ann), scene.duty)
    replies = simulate(only: [], () => tasks.map_index(3, at => match at {
      0 => issue(ann)
      1 => scene.correct_duty(id, 5.00)
      else => if voids { scene.void(id) } else { scene.correct_duty(id, 7.00) }
    }))

    expect replies[0].status() == 201
      or voids and replies[0].text_at("code") == "nothing_to_invoice"
    expect replies[1].status() == 201 or voids and replies[1].text_at("code") == "void"
    expect replies[2].status() == 201

    _ = issue(ann)
    trail = staff().get("/charges/{id}")
    saved = trail.int_at("corrections.size")
    expect saved == replies[1..].count(reply => reply.status() == 201)
    expect scene.balance(ann).text()
      == if voids { "0.00" } else { trail.json_at("corrections.{saved - 1}.duty_paid") }
  })
}

test "a correction is credited and billed again once, whatever fails" {
  set_time_limit(5m)
  with_server(() => {
    ann = open_account("ann")
    id = charge(ship(ann, named: ann), scene.duty)
    _ = issue(ann)

    (path, body) = ("/charges/{id}/corrections", `{"reason":"Refunded","duty_paid":5}`)
    clerk = staff().with_header("idempotency-key", "k")
    first_try = with_faults(() => clerk.post(path, body))
    if scene.corrections(staff()).is_empty() {
      expect first_try.end is not :status(201)
      expect history(id) == ["{ann.id} sender 17.43 invoiced"]
    }

    expect clerk.post(path, body).int_at("corrections.size") == 1
    expect history(id) == ["{ann.id} sender 17.43 withdrawn", "{ann.id} sender 5.00 pending"]
    expect scene.balance(ann) == 0
  })
}

test "a correction doesn't move a charge to a receiver whose grant was saved after the rebill" {
  with_server(() => {
    (ann, bo, cy) = (open_account("ann"), open_account("bo"), open_account("cy"))
    id = charge(ship(ann, named: cy, receiver_id: bo.id))
    _ = (issue(cy), scene.refuse(cy, id))
    scene.execute("""
      insert into standing_authorization (account_id, kind, granted_at, granted_by)
      select account_id, 'transport', now() - {1h}, id from app_user where account_id = {bo.id}
      """)

    expect scene.reweigh(id, 4200).status() == 201
    expect history(id)[1..] == ["{ann.id} sender 12.00 withdrawn", "{ann.id} sender 15.00 pending"]

    // Nor does a restore.
    _ = (scene.void(id), scene.restore(id))
    expect history(id)[2..] == ["{ann.id} sender 15.00 withdrawn", "{ann.id} sender 15.00 pending"]
  })
}

// ## Restores among other writes

test "of two clerks who restore a charge at once, one is told that it isn't void" {
  set_time_limit(5m)
  with_server(() => {
    (acme, cobalt) = scene.acme_and_cobalt()
    id = charge(ship(acme, named: cobalt, grams: 2500))
    _ = scene.void(id)

    replies = simulate(only: [], () => tasks.map_index(2, _ => scene.restore(id)))
    expect replies.map(reply => reply.status()).sorted() == [201, 409]
    expect replies.all(reply => reply.status() == 201 or reply.text_at("code") == "not_void")
    expect scene.corrections(staff()) == [1, 2]
    expect history(id)[1..] == ["{cobalt.id} third_party 18.00 pending"]
  })
}

test "a restore that races a void, a correction and an invoice leaves one bill, or none if it's void" {
  set_time_limit(5m)
  with_server(() => {
    ann = open_account("ann")
    id = charge(ship(ann, named: ann), scene.duty)
    _ = (issue(ann), scene.void(id))
    replies = simulate(only: [], () => tasks.map_index(4, at => match at {
      0 => scene.restore(id)
      1 => issue(ann)
      2 => scene.correct_duty(id, 5.00)
      else => scene.void(id)
    }))

    expect replies[0].status() == 201
    expect replies[1].status() == 201 or replies[1].text_at("code") == "nothing_to_invoice"
    expect replies[2..].all(reply => reply.status() == 201 or reply.text_at("code") == "void")

    _ = issue(ann)
    (is_corrected, is_void) = (replies[2].status() == 201, replies[3].status() == 201)
    expect staff().get("/charges/{id}").json_at("void") == "{is_void}"
    expect scene.balance(ann) == if is_void { 0 } else if is_corrected { 5.00 } else { 17.43 }
    expect ann.holder.get("/invoices/1").json_at("credited") == "17.43"
  })
}

test "a restore bills its charge once, whatever fails" {
  set_time_limit(5m)
  with_server(() => {
    ann = open_account("ann")
    id = charge(ship(ann, named: ann), scene.duty)
    _ = (issue(ann), scene.void(id))

    (path, body) = ("/charges/{id}/restore", `{"reason":"Wrong charge"}`)
    clerk = staff().with_header("idempotency-key", "k")
    first_try = with_faults(() => clerk.post(path, body))
    if scene.corrections(staff()) == [1] {
      expect first_try.end is not :status(201)
      expect history(id) == ["{ann.id} sender 17.43 withdrawn"]
    }

    expect clerk.post(path, body).int_at("corrections.size") == 2
    expect history(id) == ["{ann.id} sender 17.43 withdrawn", "{ann.id} sender 17.43 pending"]
    expect scene.balance(ann) == 0
  })
}

// ## What billing costs
// A statement takes no time in a scene, so these count rows.

fn rows_read(edit tx: Tx) -> Int {
  row.required(
    tx.one<Int>(
      db.unchecked(
        "select sum(seq_tup_read + coalesce(idx_tup_fetch, 0))::bigint from pg_stat_xact_user_tables"
      )
    )
  )
}

// Returns the most rows that Postgres reads to bill one of the parcel's charges, with its own
// checks. It bills ten, since a statement may get a new plan once it has run five times.
fn rows_to_bill(parcel: Int) -> Int {
  scene.execute("analyze")
  var most = 0
  with db.Pool = db.new_pool(), db.Db = test_db.of_scene() {
    for entry in 0..10 {
      most = max(most, db.transaction(tx => {
        id = row.required(tx.execute_one<ChargeId>(db.unchecked("""
          insert into charge (shipment_id, kind, duty_paid, customs_entry)
          values ({parcel}, 'duty', 17.43, 'E' || {entry}) returning id
          """)))
        before = rows_read(edit tx)
        place(edit tx, id)
        tx.execute(db.unchecked("set constraints all immediate"))
        rows_read(edit tx) - before
      }))
    }
  }

  most
}

test "a day of one account's grants doesn't slow the billing of others" {
  with_server(() => {
    (ann, bo, cy) = (open_account("ann"), open_account("bo"), open_account("cy"))
    scene.execute("""
      insert into standing_authorization (account_id, kind, granted_at, granted_by)
      select account_id, 'duty', now(), id from app_user, generate_series(1, 10000)
      where account_id = {cy.id}
      """)

    expect rows_to_bill(ship(ann, named: bo)) < 500
  })
}

// Bills the customer for 1,000 parcels of its own.
fn add_parcels(customer: Customer) {
  scene.execute("""
    with own as (select account_id as id, id as contract_id from contract where account_id = {customer.id}),
    parcel as (
      insert into shipment (
        tracking_number, sender_id, transport_payer_id, duty_payer_id, handling_payer_id,
        weight_grams, shipped_at)
      select 'P' || n, id, id, id, id, 1, now() from own, generate_series(1, 1000) n returning id),
    duty as (
      insert into charge (shipment_id, kind, duty_paid, customs_entry)
      select id, 'duty', 1, 'E' from parcel returning id)
    insert into line (charge_id, account_id, role, contract_id, amount, is_rebill, status)
    select duty.id, own.id, 'sender', contract_id, 1, false, 'pending' from own, duty
    """)
}

test "billing a charge reads few rows, however many there are about other parcels and senders" {
  set_time_limit(2m)
  (senders, is_payers_own) = (each(1, 30, 1000), each(false, true))
  with_server(() => {
    (ann, bo, cy) = (open_account("ann"), open_account("bo"), open_account("cy"))
    add_parcels(cy)
    scene.add_grants(cy, senders, times: 3000 / senders)
    parcel = ship(ann, named: if is_payers_own { cy } else { bo }, receiver_id: bo.id)
    expect rows_to_bill(parcel) < 500
  })
}

test "a charge that's been corrected a thousand times doesn't slow the billing of others" {
  set_time_limit(2m)
  with_server(() => {
    (ann, bo) = (open_account("ann"), open_account("bo"))
    id = charge(ship(ann, named: ann))
    scene.execute("""
      insert into correction (
        charge_id, reason, void, weight_grams, corrected_at, corrected_by,
        line_id, account_id, withdrew, credit)
      select {id}, 'Reweighed', false, 1000 + n, now(), 1, 1, {ann.id}, false, 0
      from generate_series(1, 1000) n
      """)

    expect rows_to_bill(ship(ann, named: bo)) < 500
  })
}
