// The order of the migrations. `stet test` checks every statement in the program against them.
// - database/schema.stet has the tables, with their constraints and indexes.
// - database/rules.stet has the other rules that are in force.
// - database/replaced.stet has those that no longer are.
//
// At startup the server runs any step that it hasn't run before. To change the database, add a
// release at the end, and never edit a step that has run. For a rule that spans rows, use
// server/db_rules (`stet doc SQL-RULES.checked`). When you replace a rule, move it to
// replaced.stet.
import server/db
import server/db_rules
import server/idempotency_sql
import ./database/replaced
import ./database/rules
import ./database/schema

pub type Migrations {}
pub Migrations is db.Schema { steps = Release.all.flat_map(release => release.steps()) }

// The releases that changed the database, oldest first. Most are named for what they added.
pub type Release = first | checked_rows | added_by | corrections | restores | revocations

pub fn Release.steps(self) -> List<db.Step> {
  match self {
    :first => [
      // Another app has another id, so neither starts on the other's database. Only change it if
      // you copy this project to begin a new app.
      db.app_id("4e3d083a6ef38ebb"),
      idempotency_sql.create_table,
      schema.create_user,
      schema.create_account,
      schema.create_contract,
      schema.create_authorization,
      schema.create_shipment,
      schema.create_charge,
      replaced.charge_has_payer,
      replaced.duty_passes_through,
      schema.create_invoice,
      rules.invoice_adds_up,
      replaced.line_only_moves_on,
      rules.line_is_kept,
      schema.create_refusal,
      rules.credited_in_full_if_upheld,
      schema.index_worklist,
    ]
    :checked_rows => [
      rules.shipment_is_final,
      rules.shipment_is_kept,
      rules.charge_is_final,
      rules.charge_is_kept,
      replaced.line_keeps_its_terms,
      rules.contract_is_final,
      rules.contract_is_kept,
      rules.one_opening_contract,
      rules.authorization_only_ends,
      rules.authorization_is_kept,
      schema.key_user_by_account,
      schema.granted_by_own_holder,
      rules.deadline_is_the_accounts,
      rules.invoice_is_final,
      rules.invoice_is_kept,
      rules.refusal_matches_line,
      schema.refused_by_own_holder,
      rules.refusal_is_final,
      rules.refusal_is_kept,
      replaced.check_new_line,
      rules.check_new_verdict,
    ]
    :added_by => [schema.record_added_by]
    :corrections => [
      schema.create_correction,
      rules.correction_is_final,
      rules.correction_is_kept,
      schema.withdraw_lines,
      rules.line_only_moves_on_or_out,
      db_rules.drop("line_only_moves_on"),
      replaced.charge_has_payer_unless_void,
      db_rules.drop("charge_has_payer"),
      rules.check_withdrawal,
      rules.check_new_correction,
      schema.reprice_lines,
      rules.line_keeps_its_terms_as_priced,
      db_rules.drop("line_keeps_its_terms"),
      replaced.duty_passes_through_as_corrected,
      db_rules.drop("duty_passes_through"),
      replaced.check_new_line_as_corrected,
      rules.check_new_figure,
    ]
    :restores => [
      schema.record_restores,
      rules.charge_has_payer_unless_void_now,
      db_rules.drop("charge_has_payer_unless_void"),
      rules.duty_passes_through_as_restored,
      db_rules.drop("duty_passes_through_as_corrected"),
      rules.check_new_line_as_restored,
    ]
    :revocations => [schema.index_ship_times, rules.check_revocation]
  }
}
