// The database keeps the rules itself, so that they hold for any route that's added later.
import error
import keys { KeyChecks }
import sql
import server/scenarios { wait }
import server/test_db
import ./billing { Verdict }
import ./pricing { Kind, Money, Service }
import ./scene {
  Customer, authorize, change_rates, charge, issue, open_account, refuse, ship, time_at,
  with_server,
}

with scenarios
with Keys, KeyChecks = scene.fake_keys()

// Returns the name of the rule or constraint that stopped the statement, or none if it was saved.
fn broken_rule(statement: Sql) -> Text? {
  scene.execute(statement) catch e {
    // It ends in "the rule NAME" or "(violates NAME)".
    message = e.operator_message()
    return message.words().last().map(word => "{word.trim_suffix(")")}")
  }

  none
}

fn expect_each_breaks(writes: List<(Text, Sql)>) {
  for (rule, statement) in writes { expect broken_rule(statement) == rule }
}

// ## Writing as a careless route might
// Most tests below spoil a good write in one way at a time, and end by saving the good one.

// Account n has contract n, and pays n times 1.00 for dry ice. The last is on no waybill.
fn open_accounts() -> (Customer, Customer, Customer, Customer) {
  (open_account("ann", 10), open_account("bo", 20), open_account("cy", 30), open_account("di", 40))
}

data NewLine {
  account_id: Int,
  role: Text,
  contract_id: Int,
  amount: Money,
  authorization_id: Int? = none,
  is_rebill: Bool = false,
  priced_grams: Int? = none,
  replaces: Int? = none,
  status: Text = "pending",
  invoice_id: Int? = none,
}

fn dry_ice_line(payer: Customer, role: Str, is_rebill: Bool = false) -> NewLine {
  amount = Money.units(payer.id * 100)
  NewLine { account_id: payer.id, role, contract_id: payer.id, amount, is_rebill }
}

const first_charge: Sql = "(select 1 as charge_id) given"

// Adds this line for the `charge_id` of each row in `source`. With no id, it takes the next.
fn NewLine.insert(self, source: Sql = first_charge, id: Int? = none) -> Sql {
  """
    insert into line (
      id, charge_id, account_id, role, contract_id, amount, authorization_id,
      is_rebill, priced_grams, replaces, status, invoice_id)
    select coalesce({id}, nextval('line_id_seq')), charge_id,
      {@account_id}, {@role}, {@contract_id}, {@amount}, {@authorization_id},
      {@is_rebill}, {@priced_grams}, {@replaces}, {@status}, {@invoice_id}
    from {source}
    """
}

// Adds a charge to the parcel, with this as its first line. With no service, it's for transport.
fn NewLine.bill(self, parcel: Int, service: Service? = :dry_ice) -> Sql {
  kind: Kind = if service is none { :transport } else { :handling }
  """
    with added as (
      insert into charge (shipment_id, kind, service) values ({parcel}, {kind}, {service})
      returning id as charge_id)
    {@insert("added")}
    """
}

// Upholds a refusal of the other line, and adds this one in its place.
fn NewLine.rebill(self, line_id: Int) -> Sql {
  """
    with credited as (update line set status = 'credited' where id = {line_id} returning *),
    refused as (
      insert into refusal (
        line_id, charge_id, account_id, invoice_id, reason, verdict, credit, refused_at, refused_by)
      select credited.id, charge_id, account_id, invoice_id, 'No', 'upheld', amount, now(), app_user.id
      from credited join app_user using (account_id))
    {@insert("credited")}
    """
}

// ## The basic rules

test "the database refuses a write that breaks a rule" {
  with_server(() => {
    // Line 1 is credited on cy's invoice 1, and line 2 is live on ann's invoice 2.
    (ann, bo, cy) = (open_account("ann"), open_account("bo"), open_account("cy"))
    id = charge(ship(ann, named: cy), scene.duty)
    _ = (issue(cy), refuse(cy, id), issue(ann))
    _ = charge(ship(ann, named: ann))  // Charge 2 has line 3, which is pending.

    to_bo = NewLine { ..dry_ice_line(bo, "third_party", is_rebill: true), amount: 17.43 }
    to_cy = NewLine { ..to_bo, account_id: cy.id, contract_id: cy.id }
    expect_each_breaks([
      ("live_once", to_bo.insert()),
      ("never_returns", NewLine { ..to_cy, status: "credited", invoice_id: 1 }.insert()),
      ("sender_is_never_released", "update line set status = 'credited' where id = 2"),
      (
        "charge_has_payer_unless_void_now",
        "insert into charge (shipment_id, kind) values (1, 'transport')",
      ),
      ("charge_is_final", "update charge set duty_paid = 17.44 where id = 1"),
      ("own_contract", "update line set contract_id = 3 where id = 2"),
      ("own_invoice", "update line set invoice_id = 1 where id = 2"),
      ("line_only_moves_on_or_out", "update line set role = 'receiver' where id = 2"),
      ("line_is_kept", "with x as (delete from line where id = 3) delete from charge where id = 2"),
      ("invoice_adds_up", "update invoice set total = 1 where id = 2"),
      ("credited_in_full_if_upheld", "update refusal set credit = 17.42"),
      ("credited_in_full_if_upheld", "delete from refusal"),
    ])
  })
}

// ## Who is billed

test "a charge's first line is for the named account, in the role that the waybill gives it" {
  with_server(() => {
    (ann, bo, cy, di) = open_accounts()
    prepaid = ship(ann, named: ann, receiver_id: bo.id)
    collect = ship(ann, named: bo, receiver_id: bo.id)
    on_cy = ship(ann, named: cy, receiver_id: bo.id)
    to_itself = ship(ann, named: ann, receiver_id: ann.id)

    expect_each_breaks([
      ("role_matches_waybill", dry_ice_line(ann, "third_party").bill(prepaid)),
      ("role_matches_waybill", dry_ice_line(ann, "receiver").bill(to_itself)),
      ("role_matches_waybill", dry_ice_line(bo, "third_party").bill(collect)),
      ("role_matches_waybill", dry_ice_line(cy, "sender").bill(on_cy)),
      ("role_matches_waybill", dry_ice_line(di, "sender").bill(prepaid)),
      ("payer_is_next_in_turn", dry_ice_line(di, "third_party").bill(on_cy)),
      ("payer_is_next_in_turn", dry_ice_line(ann, "sender").bill(on_cy)),
      ("payer_is_next_in_turn", dry_ice_line(ann, "sender", is_rebill: true).bill(prepaid)),
    ])

    scene.execute(dry_ice_line(ann, "sender").bill(prepaid))
    scene.execute(dry_ice_line(ann, "sender").bill(to_itself))
    scene.execute(dry_ice_line(bo, "receiver").bill(collect))
    scene.execute(dry_ice_line(cy, "third_party").bill(on_cy))
  })
}

test "a refused charge can only move to the next responsible party" {
  with_server(() => {
    (ann, bo, cy, di) = open_accounts()
    _ = charge(ship(ann, named: cy, receiver_id: bo.id), scene.dry_ice)  // Line 1
    authorization_id = authorize(bo, :handling)
    _ = charge(ship(ann, named: cy, receiver_id: bo.id), scene.dry_ice)  // Line 2
    _ = issue(cy)

    to_sender = dry_ice_line(ann, "sender", is_rebill: true)
    to_receiver = dry_ice_line(bo, "receiver", is_rebill: true)
    expect_each_breaks([
      ("payer_is_next_in_turn", to_receiver.rebill(1)),
      ("payer_is_next_in_turn", to_sender.rebill(2)),
      ("payer_is_next_in_turn", dry_ice_line(di, "third_party", is_rebill: true).rebill(1)),
      ("payer_is_next_in_turn", NewLine { ..to_sender, is_rebill: false }.rebill(1)),
    ])

    scene.execute(to_sender.rebill(1))
    scene.execute(NewLine { ..to_receiver, authorization_id }.rebill(2))
  })
}

// A foreign key lets a row be deleted if one with its id is added in the same statement.
test "a waybill or a charge can't be changed under its lines" {
  with_server(() => {
    (ann, _, cy, _) = open_accounts()
    _ = charge(ship(ann, named: cy), scene.dry_ice)
    expect_each_breaks([
      ("shipment_is_final", "update shipment set sender_id = {cy.id}"),
      ("shipment_is_final", "update shipment set weight_grams = 1"),
      (
        "shipment_is_kept",
        "with x as (delete from shipment returning *) insert into shipment table x",
      ),
      ("charge_is_final", "update charge set service = 'oversize'"),
      ("charge_is_kept", "with x as (delete from charge returning *) insert into charge table x"),
    ])
  })
}

// ## At what price

test "a line can't be a cent off its contract's price" {
  with_server(() => {
    (ann, bo, _, _) = open_accounts()
    parcel = ship(ann, named: bo)
    prices: List<(Service?, Money)> = [
      (none, 22.00),
      (:dangerous_goods, 40.00),
      (:dry_ice, 2.00),
      (:oversize, 30.00),
      (:saturday_delivery, 16.00),
    ]

    for (service, price) in prices {
      line = NewLine { account_id: bo.id, role: "third_party", contract_id: bo.id, amount: price }
      for amount in [price - 0.01, price + 0.01, 0, 999.00] {
        expect broken_rule(NewLine { ..line, amount }.bill(parcel, service))
          == "priced_by_contract_in_force"
      }

      scene.execute(line.bill(parcel, service))
    }
  })
}

test "a wrong price or verdict is the server's fault, and not the caller's" {
  with_server(() => {
    (ann, _, cy, _) = open_accounts()
    overpriced = NewLine { ..dry_ice_line(ann, "sender"), amount: 999.00 }
    expect scene.execute(overpriced.bill(ship(ann, named: ann))) fails error.Error {
      status: 500,
      ..,
    }

    expect scene.execute(last_moment_refusal(ann, cy, :too_late).save()) fails error.Error {
      status: 500,
      ..,
    }
  })
}

test "a rebilled line is at the new payer's rates, as they were when the parcel was shipped" {
  with_server(() => {
    (ann, _, cy, _) = open_accounts()
    shipped_at = Clock.now() + 1m
    corrected = change_rates(ann, 50, shipped_at).int_at("id")
    in_force = change_rates(ann, 60, shipped_at).int_at("id")
    later = change_rates(ann, 70, shipped_at + 1ms).int_at("id")
    wait(2m)
    _ = (charge(ship(ann, named: cy, at: shipped_at), scene.dry_ice), issue(cy))

    line = dry_ice_line(ann, "sender", is_rebill: true)
    wrong_terms: List<(Int, Money)> = [
      (line.contract_id, 1.00),
      (corrected, 5.00),
      (later, 7.00),
      (in_force, 3.00),
    ]
    for (contract_id, amount) in wrong_terms {
      expect broken_rule(NewLine { ..line, contract_id, amount }.rebill(1))
        == "priced_by_contract_in_force"
    }

    scene.execute(NewLine { ..line, contract_id: in_force, amount: 6.00 }.rebill(1))
  })
}

test "a contract can't be edited, or swapped for another under its lines" {
  with_server(() => {
    ann = open_account("ann")
    _ = (charge(ship(ann, named: ann), scene.dry_ice), change_rates(ann, 50, Clock.now() + 1h))
    expect_each_breaks([
      ("contract_is_final", "update contract set dry_ice = 999 where id = 1"),
      ("contract_is_final", "update contract set starts_at = '2020-01-01' where id = 2"),
      ("contract_is_kept", "delete from contract where id = 2"),
      ("one_opening_contract", "insert into account (name, refusal_days) values ('Bo', 30)"),
      ("one_opening_contract", "insert into contract values (3, 1, null, 9, 9, 9, 9, 9, 9)"),
      (
        "line_keeps_its_terms_as_priced",
        """
          with issued as (insert into invoice values (1, 1, now(), now() + {720h}, 1.00))
          update line set status = 'invoiced', invoice_id = 1, contract_id = 2
          """,
      ),
    ])
  })
}

// ## What was authorized

test "a line names an authorization exactly when one covered its charge" {
  with_server(() => {
    (ann, bo, cy, _) = open_accounts()
    revoked = authorize(cy, :handling)
    _ = cy.holder.delete("/authorizations/{revoked}")
    (other_kind, other_sender) = (authorize(cy, :duty), authorize(cy, :handling, sender_id: bo.id))
    uncovered = ship(ann, named: cy)
    wait(1s)
    granted = authorize(cy, :handling, sender_id: ann.id)
    covered = ship(ann, named: cy)

    line = dry_ice_line(cy, "third_party")
    for authorization_id in [revoked, other_kind, other_sender, granted] {
      expect broken_rule(NewLine { ..line, authorization_id }.bill(uncovered))
        == "authorized_as_shipped"
    }

    expect broken_rule(line.bill(covered)) == "authorized_as_shipped"
    scene.execute(line.bill(uncovered))
    scene.execute(NewLine { ..line, authorization_id: granted }.bill(covered))
  })
}

test "an authorization is its own holder's, and can only be ended" {
  with_server(() => {
    (ann, bo) = (open_account("ann"), open_account("bo"))  // Their holders are users 2 and 3.
    _ = ann.holder.delete("/authorizations/{authorize(ann, :duty, sender_id: bo.id)}")
    expect_each_breaks([
      ("authorization_only_ends", "update standing_authorization set sender_id = null"),
      ("authorization_only_ends", "update standing_authorization set kind = 'transport'"),
      ("authorization_only_ends", "update standing_authorization set granted_at = '2020-01-01'"),
      ("authorization_only_ends", "update standing_authorization set revoked_at = null"),
      ("authorization_is_kept", "delete from standing_authorization"),
    ])

    for user_id in [1, 3] {
      expect broken_rule("""
        insert into standing_authorization (account_id, kind, granted_at, granted_by)
        values ({ann.id}, 'duty', now(), {user_id})
        """)
        == "granted_by_own_holder"
    }
  })
}

test "a grant can't end at or before the ship time of a parcel that it covered" {
  with_server(() => {
    (ann, bo) = (open_account("ann"), open_account("bo"))
    _ = (authorize(bo, :transport), authorize(bo, :duty))
    _ = charge(ship(ann, named: bo))
    for (kind, lead, is_saved) in [
      (Kind.transport, 1ms, false),
      (Kind.transport, 0s, false),
      (Kind.transport, -1us, true),
      (Kind.duty, 1ms, true),
    ] {
      broken = broken_rule("""
        update standing_authorization set revoked_at = (select shipped_at from shipment) - {lead}
        where kind = {kind}
        """)
      expect (broken is none) == is_saved
    }
  })
}

// ## The trail of refusals

data NewRefusal {
  line_id: Int,
  charge_id: Int,
  account_id: Int,
  invoice_id: Int,
  verdict: Verdict,
  refused_at: Moment,
  refused_by: Int,
}

// Invoices the payer for the dry ice on a parcel of Ann's, and returns a refusal of that line at
// the very moment of its deadline.
fn last_moment_refusal(ann: Customer, payer: Customer, verdict: Verdict) -> NewRefusal {
  added = scene.post_charge(ship(ann, named: payer), scene.dry_ice)
  invoice = issue(payer)
  NewRefusal {
    line_id: added.int_at("lines.0.id"),
    charge_id: added.int_at("id"),
    account_id: payer.id,
    invoice_id: invoice.int_at("id"),
    verdict,
    refused_at: time_at(invoice, "refuse_by"),
    refused_by: payer.id + 1,  // User 1 is the admin.
  }
}

// If it's upheld, this also credits the line and rebills Ann.
fn NewRefusal.save(self) -> Sql {
  is_upheld = @verdict == :upheld
  to_ann = NewLine { account_id: 1, role: "sender", contract_id: 1, amount: 1.00, is_rebill: true }
  """
    with credited as (
      update line set status = 'credited' where id = {@line_id} and {is_upheld} returning *),
    rebilled as ({to_ann.insert("credited")})
    insert into refusal (
      line_id, charge_id, account_id, invoice_id, reason, verdict, credit, refused_at, refused_by)
    values (
      {@line_id}, {@charge_id}, {@account_id}, {@invoice_id}, 'No', {@verdict},
      (select coalesce(sum(amount), 0) from credited), {@refused_at}, {@refused_by})
    """
}

test "a refusal can only have the verdict that its waybill, authorization and deadline give" {
  with_server(() => {
    (ann, bo, cy, _) = open_accounts()
    _ = authorize(bo, :handling)
    var late = last_moment_refusal(ann, cy, :too_late)
    late.refused_at += 1us
    refusals = [
      last_moment_refusal(ann, ann, :last_resort),
      last_moment_refusal(ann, bo, :authorized),
      last_moment_refusal(ann, cy, :upheld),
      late,
    ]

    for refusal in refusals {
      for verdict in Verdict.all.filter(other => other != refusal.verdict) {
        releases_sender = refusal.account_id == ann.id and verdict == :upheld
        rule = if releases_sender {
          "sender_is_never_released"
        } else {
          "verdict_follows_from_facts"
        }

        expect broken_rule(NewRefusal { ..refusal, verdict }.save()) == rule
      }

      scene.execute(refusal.save())
    }
  })
}

test "a refusal is of its own line's charge and invoice, by its own account's holder" {
  with_server(() => {
    (ann, _, cy, _) = open_accounts()
    own = last_moment_refusal(ann, ann, :last_resort)
    NewRefusal { charge_id, account_id, invoice_id, refused_by, .. } =
      last_moment_refusal(ann, cy, :upheld)
    expect_each_breaks([
      ("refusal_matches_line", NewRefusal { ..own, account_id, refused_by }.save()),
      ("refusal_matches_line", NewRefusal { ..own, charge_id }.save()),
      ("refusal_matches_line", NewRefusal { ..own, invoice_id }.save()),
      ("refused_by_own_holder", NewRefusal { ..own, refused_by }.save()),
      ("refused_by_own_holder", NewRefusal { ..own, refused_by: 1 }.save()),
    ])

    scene.execute(own.save())
  })
}

test "neither a refusal nor the deadline that it was judged by can be changed or removed" {
  with_server(() => {
    (ann, cy) = (open_account("ann"), open_account("cy"))
    id = charge(ship(ann, named: cy))
    _ = (issue(cy), refuse(cy, id), issue(ann), refuse(ann, id))
    _ = charge(ship(ann, named: ann), scene.dry_ice)  // Line 3 is pending.
    expect_each_breaks([
      ("refusal_is_kept", "delete from refusal where verdict <> 'upheld'"),
      ("refusal_is_final", "update refusal set refused_at = '2099-01-01' where verdict = 'upheld'"),
      ("refusal_is_final", "update refusal set account_id = 1, refused_by = 2 where id = 1"),
      ("refusal_is_final", "update refusal set reason = 'Never mind'"),
      ("invoice_is_final", "update invoice set refuse_by = issued_at"),
      (
        "invoice_is_kept",
        "with x as (delete from invoice returning *) insert into invoice table x",
      ),
    ])

    for time_to_refuse in [720h - 1us, 720h + 1us] {
      expect broken_rule("""
        with issued as (insert into invoice values (3, 1, now(), now() + {time_to_refuse}, 1.00))
        update line set status = 'invoiced', invoice_id = 3 where id = 3
        """)
        == "deadline_is_the_accounts"
    }
  })
}

// ## Corrections

// As it stands, this voids Cy's dry ice, which is charge 1 and line 1 of invoice 1.
data NewCorrection {
  charge_id: Int = 1,
  line_id: Int = 1,
  account_id: Int = 3,
  invoice_id: Int? = 1,
  credit: Money = 3.00,
  void: Bool = true,
  restored: Bool = false,
  duty_paid: Money? = none,
  weight_grams: Int? = none,
  withdrew: Bool = true,
  corrected_by: Int = 1,
}

fn NewCorrection.insert(self) -> Sql {
  """
    insert into correction (
      charge_id, line_id, account_id, invoice_id, credit, void, duty_paid, weight_grams, withdrew,
      restored, corrected_by, corrected_at, reason)
    values (
      {@charge_id}, {@line_id}, {@account_id}, {@invoice_id}, {@credit}, {@void}, {@duty_paid},
      {@weight_grams}, {@withdrew}, {@restored}, {@corrected_by}, now(), 'Wrong')
    """
}

fn NewCorrection.withdraw(self) -> Sql {
  "with x as (update line set status = 'withdrawn' where id = {@line_id}) {@insert()}"
}

test "a line is only withdrawn by staff's correction of it, which credits just what was invoiced" {
  with_server(() => {
    (ann, _, cy, _) = open_accounts()
    _ = (charge(ship(ann, named: cy), scene.dry_ice), issue(cy))
    _ = charge(ship(ann, named: cy), scene.dry_ice)

    invoiced = NewCorrection {}
    pending = NewCorrection { charge_id: 2, line_id: 2, invoice_id: none, credit: 0 }
    expect_each_breaks([
      ("credited_in_full_if_withdrawn", "update line set status = 'withdrawn' where id = 1"),
      ("credited_in_full_if_withdrawn", NewCorrection { credit: 2.99 }.withdraw()),
      ("credited_in_full_if_withdrawn", NewCorrection { invoice_id: none }.withdraw()),
      ("credited_in_full_if_withdrawn", NewCorrection { ..pending, credit: 3.00 }.withdraw()),
      ("credited_in_full_if_withdrawn", NewCorrection { ..pending, invoice_id: 1 }.withdraw()),
      ("credits_only_what_it_withdrew", NewCorrection { withdrew: false }.insert()),
      ("correction_matches_line", invoiced.insert()),
      ("correction_matches_line", NewCorrection { account_id: ann.id }.withdraw()),
      ("correction_matches_line", NewCorrection { charge_id: 2 }.withdraw()),
      ("corrected_by_staff", NewCorrection { corrected_by: 2 }.withdraw()),
      ("one_figure_or_void", NewCorrection { void: false }.withdraw()),
      ("one_figure_or_void", NewCorrection { weight_grams: 1 }.withdraw()),
      ("charge_has_payer_unless_void_now", NewCorrection { ..pending, withdrew: false }.insert()),
    ])

    scene.execute(invoiced.withdraw())
    scene.execute(pending.withdraw())
  })
}

test "a line is never credited twice, or brought back, and a correction is kept as it is" {
  with_server(() => {
    (ann, _, cy, _) = open_accounts()
    ids = List.filled_by(2, _ => charge(ship(ann, named: cy), scene.dry_ice))
    _ = (issue(cy), scene.void(ids[0]), refuse(cy, ids[1]))

    expect_each_breaks([
      ("withdrawn_once", NewCorrection {}.insert()),
      ("credited_in_full_if_upheld", NewCorrection { charge_id: 2, line_id: 2 }.withdraw()),
      ("correction_matches_line", NewCorrection { charge_id: 2, line_id: 2 }.insert()),
      ("credited_in_full_if_upheld", "update line set status = 'credited' where id = 1"),
      ("line_only_moves_on_or_out", "update line set status = 'withdrawn' where id = 1"),
      (
        "credited_in_full_if_upheld",
        "insert into refusal values (default, 1, 1, 3, 1, 'No', 'upheld', 3.00, now(), 4)",
      ),
      ("line_only_moves_on_or_out", "update line set status = 'invoiced' where id = 1"),
      ("correction_is_final", "update correction set credit = 0"),
      (
        "correction_is_kept",
        "with x as (delete from correction returning *) insert into correction table x",
      ),
    ])
  })
}

// Saves the correction, and adds this line in place of the one that it withdraws.
fn NewLine.reprice(self, correction: NewCorrection) -> Sql {
  """
    with old as (update line set status = 'withdrawn' where id = {correction.line_id} returning *),
    corrected as ({correction.insert()})
    {@insert("old")}
    """
}

test "a corrected line is the same payer's, at the new weight, and names the line it replaces" {
  with_server(() => {
    (ann, _, cy, _) = open_accounts()
    _ = (charge(ship(ann, named: cy)), issue(cy))  // 1,500 g costs Cy 32.00.

    heavier = NewCorrection { credit: 32.00, void: false, weight_grams: 2001 }
    line = NewLine {
      ..dry_ice_line(cy, "third_party"),
      amount: 33.00,
      priced_grams: 2001,
      replaces: 1,
    }

    to_sender = NewLine {
      ..line,
      account_id: ann.id,
      role: "sender",
      contract_id: 1,
      amount: 13.00,
    }

    unbilled = NewCorrection { ..heavier, withdrew: false, credit: 0, invoice_id: none }
    expect_each_breaks([
      ("charge_has_payer_unless_void_now", heavier.withdraw()),
      ("kept_line_has_same_price", unbilled.insert()),
      ("payer_is_next_in_turn", to_sender.reprice(heavier)),
      ("payer_is_next_in_turn", NewLine { ..line, is_rebill: true }.reprice(heavier)),
      ("priced_by_contract_in_force", NewLine { ..line, amount: 32.00 }.reprice(heavier)),
      ("shows_its_weight", NewLine { ..line, priced_grams: none }.reprice(heavier)),
      ("shows_its_weight", NewLine { ..line, priced_grams: 2002 }.reprice(heavier)),
      ("replaces_last_invoiced", NewLine { ..line, replaces: none }.reprice(heavier)),
      (
        "figure_suits_charge",
        NewCorrection { ..unbilled, weight_grams: none, duty_paid: 32.00 }.insert(),
      ),
      (
        "line_keeps_its_terms_as_priced",
        """
          with x as (update line set status = 'withdrawn', priced_grams = 1)
          {NewCorrection { credit: 32.00 }.insert()}
          """,
      ),
    ])

    scene.execute(NewCorrection { ..unbilled, weight_grams: 2000 }.insert())
    scene.execute(line.reprice(heavier))
  })
}

test "a corrected duty line is for exactly the new figure" {
  with_server(() => {
    (ann, _, cy, _) = open_accounts()
    _ = charge(ship(ann, named: cy), scene.duty)

    refund = NewCorrection { invoice_id: none, credit: 0, void: false, duty_paid: 5.00 }
    line = NewLine { ..dry_ice_line(cy, "third_party"), amount: 5.00 }
    expect_each_breaks([
      ("kept_line_has_same_price", NewCorrection { ..refund, withdrew: false }.insert()),
      ("duty_passes_through_as_restored", NewLine { ..line, amount: 17.43 }.reprice(refund)),
      ("replaces_last_invoiced", NewLine { ..line, replaces: 1 }.reprice(refund)),
      (
        "figure_suits_charge",
        NewCorrection { ..refund, withdrew: false, duty_paid: none, weight_grams: 1500 }.insert(),
      ),
    ])

    scene.execute(line.reprice(refund))
  })
}

// A connection then looks up the types of its triggers' variables again, by name, and Postgres has
// a type of its own called `line`.
test "a correction is still checked and saved after the table of lines has been analyzed" {
  with_server(() => {
    (ann, _, cy, _) = open_accounts()
    _ = charge(ship(ann, named: cy))
    with db.Pool = db.new_pool(), db.Db = test_db.of_scene() {
      db.transaction(tx => {
        for weight_grams in [1501, 1502] {
          same_price = NewCorrection {
            invoice_id: none,
            credit: 0,
            void: false,
            withdrew: false,
            weight_grams,
          }

          tx.execute(db.unchecked(same_price.insert()))
          tx.execute(db.unchecked("set constraints all immediate"))
          tx.execute(db.unchecked("analyze line"))
        }
      })
    }

    expect scene.corrections(scene.staff()) == [1, 2]
  })
}

// ## Restores

// This is for Cy's charge 1, and names the line that's added with it.
fn restore_with(line_id: Int) -> NewCorrection {
  NewCorrection {
    line_id,
    invoice_id: none,
    credit: 0,
    void: false,
    restored: true,
    withdrew: false,
  }
}

// Saves the restore, and adds this line to charge 1 with that id.
fn NewLine.restore(self, id: Int, correction: NewCorrection) -> Sql {
  "with added as ({@insert(id: id)}) {correction.insert()}"
}

test "only a void charge is restored, once, with one new line and no credit" {
  with_server(() => {
    (ann, _, cy, _) = open_accounts()
    id = charge(ship(ann, named: cy), scene.dry_ice)
    _ = issue(cy)
    expect broken_rule(restore_with(1).insert()) == "charge_has_payer_unless_void_now"
    _ = scene.void(id)

    (line, good) = (NewLine { ..dry_ice_line(cy, "third_party"), replaces: 1 }, restore_with(2))
    expect_each_breaks([
      ("charge_has_payer_unless_void_now", line.insert(id: 2)),
      ("correction_matches_line", restore_with(1).insert()),
      ("correction_matches_line", line.restore(2, restore_with(1))),
      ("correction_matches_line", line.restore(2, NewCorrection { ..good, account_id: ann.id })),
      ("restore_withdraws_nothing", line.restore(2, NewCorrection { ..good, void: true })),
      ("restore_withdraws_nothing", line.restore(2, NewCorrection { ..good, withdrew: true })),
      ("credits_only_what_it_withdrew", line.restore(2, NewCorrection { ..good, credit: -3.00 })),
      ("credits_only_what_it_withdrew", line.restore(2, NewCorrection { ..good, invoice_id: 1 })),
      ("one_figure_or_void", line.restore(2, NewCorrection { ..good, weight_grams: 1 })),
      ("corrected_by_staff", line.restore(2, NewCorrection { ..good, corrected_by: 2 })),
      ("replaces_last_invoiced", NewLine { ..line, replaces: none }.restore(2, good)),
    ])

    scene.execute(line.restore(2, good))
    expect_each_breaks([
      ("charge_has_payer_unless_void_now", good.insert()),
      ("live_once", line.restore(3, restore_with(3))),
    ])
  })
}

test "a restored line is at the latest figure, and never a released account's" {
  is_duty = each(false, true)
  with_server(() => {
    (ann, _, cy, _) = open_accounts()
    id = charge(ship(ann, named: cy), if is_duty { scene.duty } else { scene.transport })
    _ = (issue(cy), refuse(cy, id))
    _ = if is_duty { scene.correct_duty(id, 13.00) } else { scene.reweigh(id, 2001) }
    _ = scene.void(id)

    restore = NewCorrection { ..restore_with(4), account_id: ann.id }
    line = NewLine {
      ..dry_ice_line(ann, "sender", is_rebill: true),
      amount: 13.00,
      priced_grams: if is_duty { 1500 } else { 2001 },
    }

    uncorrected = NewLine { ..line, amount: if is_duty { 17.43 } else { 12.00 } }
    to_named = NewLine { ..line, account_id: cy.id, role: "third_party", contract_id: cy.id }
    expect_each_breaks([
      (
        if is_duty { "duty_passes_through_as_restored" } else { "priced_by_contract_in_force" },
        uncorrected.restore(4, restore),
      ),
      ("never_returns", to_named.restore(4, restore_with(4))),
      ("payer_is_next_in_turn", NewLine { ..line, is_rebill: false }.restore(4, restore)),
    ])

    scene.execute(line.restore(4, restore))
  })
}

// ## A database from before these rules

// Ann sent the parcel. Line 1 is Cy's, and line 2 is Ann's but marks her as a third party.
const older_rows: Sql = """
  insert into account (name, refusal_days) values ('Ann', 30), ('Cy', 30);
  insert into app_user (name, role, account_id) values ('Ann', 'holder', 1);
  insert into contract values
    (default, 1, null, 9, 9, 9, 1, 9, 9), (default, 2, null, 9, 9, 9, 2, 9, 9);
  insert into shipment values (default, 'T0', 1, null, 1, 2, 1, 1500, now());
  with charged as (insert into charge values
    (default, 1, 'duty', 17.43, 'E1', null), (default, 1, 'handling', null, null, 'dry_ice')),
  issued as (insert into invoice values
    (default, 2, now(), now() + interval '720 hours', 17.43),
    (default, 1, now(), now() + interval '720 hours', 1.00))
  insert into line (charge_id, account_id, role, contract_id, amount, is_rebill, status, invoice_id)
  values
    (1, 2, 'third_party', 2, 17.43, false, 'invoiced', 1),
    (2, 1, 'third_party', 1, 1.00, false, 'invoiced', 2)
  """

test "after an upgrade, an older line can be refused, but not a sender's with the wrong role" {
  scene.with_upgrade(:checked_rows, older_rows, () => {
    token = scene.staff().post("/accounts/2/holders", `{"name":"Cy"}`).text_at("token")
    cy = Customer { id: 2, holder: scene.with_token("cy", token) }
    expect refuse(cy, 1).text_at("verdict") == "upheld"
    expect scene.history(1) == ["2 third_party 17.43 credited", "1 sender 17.43 pending"]

    expect broken_rule("""
      with credited as (update line set status = 'credited' where id = 2)
      insert into refusal values (default, 2, 2, 1, 2, 'No', 'upheld', 1.00, now(), 2)
      """)
      == "verdict_follows_from_facts"
  })
}

test "after an upgrade, an older line shows its waybill's weight, and can be corrected or voided" {
  scene.with_upgrade(:checked_rows, older_rows, () => {
    expect scene.staff().get("/invoices/1/lines").int_at("items.0.description.weight_grams") == 1500
    expect scene.correct_duty(1, 5.00).int_at("lines.1.replaces") == 1
    expect scene.history(1) == ["2 third_party 17.43 withdrawn", "2 third_party 5.00 pending"]
    expect scene.void(2).json_at("corrections.0.credit") == "1.00"
    for id in [1, 2] {
      expect scene.staff().get("/invoices/{id}").json_at("balance") == "0.00"
    }
  })
}

// Cy's duty of 5.00 was invoiced, and then voided.
const older_void: Sql = """
  with account as (insert into account (name, refusal_days) values ('Ann', 30), ('Cy', 30))
  insert into contract values
    (default, 1, null, 9, 9, 9, 1, 9, 9), (default, 2, null, 9, 9, 9, 2, 9, 9);
  insert into shipment values (default, 'T0', 1, null, 1, 2, 1, 1500, now());
  with charged as (insert into charge values (default, 1, 'duty', 5.00, 'E1', null)),
  issued as (insert into invoice values (default, 2, now(), now() + interval '720 hours', 5.00))
  insert into line (charge_id, account_id, role, contract_id, amount, is_rebill, status, invoice_id)
  values (1, 2, 'third_party', 2, 5.00, false, 'invoiced', 1);
  with withdrawn as (update line set status = 'withdrawn')
  insert into correction values (default, 1, 'No', true, null, null, now(), 1, 1, 2, true, 5.00, 1)
  """

test "after an upgrade, an older void still stands, and can be restored" {
  scene.with_upgrade(:restores, older_void, () => {
    trail = scene.staff().get("/charges/1")
    expect trail.json_at("void") == "true" and trail.json_at("corrections.0.restored") == "false"
    expect scene.restore(1).int_at("lines.1.replaces") == 1
    expect scene.history(1) == ["2 third_party 5.00 withdrawn", "2 third_party 5.00 pending"]
    expect scene.staff().get("/invoices/1").json_at("balance") == "0.00"
  })
}
