// The database keeps the rules itself, so that they hold for any route that's added later.
import keys { KeyChecks }
import sql
import server/scenarios
import ./scene { charge, issue, open_account, refuse, ship, with_server }

with scenarios
with Keys, KeyChecks = scene.fake_keys()

fn refusal_of(statement: Sql) -> Text {
  scene.execute(statement) catch e { return e.operator_message() }
  "it was saved"
}

// Account n's contract is number n.
fn add_line(account_id: Int, status: Str, invoice_id: Int?) -> Sql {
  """
    insert into line (charge_id, account_id, role, contract_id, amount, is_rebill, status, invoice_id)
    values (1, {account_id}, 'third_party', {account_id}, 17.43, true, {status}, {invoice_id})
    """
}

test "the database refuses a write that breaks a rule" {
  with_server(() => {
    // Line 1 is credited on cy's invoice 1, and line 2 is live on ann's invoice 2.
    (ann, bo, cy) = (open_account("ann"), open_account("bo"), open_account("cy"))
    id = charge(ship(ann, named: cy), scene.duty)
    _ = (issue(cy), refuse(cy, id), issue(ann))
    _ = charge(ship(ann, named: ann))  // Charge 2 has line 3, which is pending.

    writes: List<(Text, Sql)> = [
      ("live_once", add_line(bo.id, "pending", none)),
      ("never_returns", add_line(cy.id, "credited", 1)),
      ("sender_is_never_released", "update line set status = 'credited' where id = 2"),
      ("charge_has_payer", "insert into charge (shipment_id, kind) values (1, 'transport')"),
      ("duty_passes_through", "update charge set duty_paid = 17.44 where id = 1"),
      ("own_contract", "update line set contract_id = 3 where id = 2"),
      ("own_invoice", "update line set invoice_id = 1 where id = 2"),
      ("line_only_moves_on", "update line set role = 'receiver' where id = 2"),
      ("line_is_kept", "with x as (delete from line where id = 3) delete from charge where id = 2"),
      ("invoice_adds_up", "update invoice set total = 1 where id = 2"),
      ("credited_in_full_if_upheld", "update refusal set credit = 17.42"),
      ("credited_in_full_if_upheld", "delete from refusal"),
    ]

    for (rule, statement) in writes { expect refusal_of(statement).contains(rule) }
  })
}
