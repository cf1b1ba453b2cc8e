// Standing authorizations, by which a holder agrees ahead of time to pay one kind of charge.
import error
import json { Json }
import sql { Row }
import server/db { Page, Tx }
import server/http { Created }
import server/row
import server/verbs { Verbs }
import ./access { AccountId, Authorizations, Holder, Requester, Viewer }
import ./inputs { OfAccount, Paging }
import ./pricing { Kind }

pub fn add_routes(edit router: http.Router<Requester>) {
  router.change("POST /authorizations", grant)

  // It's safe to repeat anyway, and would otherwise store as many keys as a holder cared to send.
  router.change("DELETE /authorizations/:id", revoke, key: :ignored)
  router.query("GET /authorizations", list_authorizations)
}

data Authorization is Json, Row {
  id: Int,
  account_id: AccountId,
  kind: Kind,
  sender_id: AccountId?,  // With none, it's for every sender's parcels.
  granted_at: Moment,
  granted_by: Int,
  revoked_at: Moment?,
}

// `sender_id` may be null but not missing, so that nobody authorizes every sender by oversight.
data NewAuthorization is Json { kind: Kind, sender_id: AccountId?? }

// These are the only rows that a customer can add at will, and they're kept for good.
const max_grants_a_day = 10_000

// Billing a charge reads every grant that its parties have made for its kind and sender.
const max_same_grants_a_day = 10

data RecentGrants is Row { total: Int, same: Int }

fn grant(holder: Holder, edit tx: Tx, new: NewAuthorization) -> Created<Authorization> {
  sender_id = error.check_field("sender_id", new.sender_id, "is needed, and is null for any sender")
  if sender_id is some(id) and not access.has_account(edit tx, id) {
    fail error.not_found("there's no account {id.value}")
  }

  now = Clock.now()
  recent = row.required(tx.one<RecentGrants>("""
    select count(*) as total,
      count(*) filter (where kind = {new.kind} and sender_id is not distinct from {sender_id}) as same
    from {holder.authorizations()} where granted_at > {now - 24h}
    """))
  if recent.total >= max_grants_a_day {
    fail error.new(429, "an account can grant {max_grants_a_day} a day", code: "quota")
  }

  if recent.same >= max_same_grants_a_day {
    fail error.new(
      429,
      "the same one can be granted {max_same_grants_a_day} times a day",
      code: "quota",
    )
  }

  // Reading what a revocation would end makes the two conflict if they overlap, so one is run
  // again. Otherwise this grant could be dated before the revocation, and still be missed by it.
  _ = tx.one<Int>("select count(*) from {standing(holder, new.kind, sender_id)}")

  Created(row.required(tx.execute_one<Authorization>("""
    insert into {holder.authorizations()} (account_id, kind, sender_id, granted_at, granted_by)
    values ({holder.account_id}, {new.kind}, {sender_id}, {now}, {holder.user_id}) returning *
    """)))
}

// The account's grants of this kind and sender that haven't ended, whichever holder made them.
fn standing(
  holder: Holder,
  kind: Kind,
  sender_id: AccountId?,
) -> sql.Writable<Authorizations, sql.Everyone> {
  rows = holder.authorizations().where("kind = {kind} and revoked_at is null")

  // `is not distinct from` couldn't use the index.
  if sender_id is some(id) {
    rows.where("sender_id = {id}")
  } else {
    rows.where("sender_id is null")
  }
}

// Ends the grant and those like it. The rows stay, since they still cover the parcels that were
// shipped while they stood. If a later parcel is billed under one meanwhile, the trigger
// `check_revocation` has this run again, or that billing.
fn revoke(holder: Holder, edit tx: Tx, id: Int) {
  chosen = error.found(tx.find<Authorization>(holder.authorizations(), id))
  if chosen.revoked_at is not none { return }  // A late retry mustn't end a newer grant.
  tx.execute(
    "update {standing(holder, chosen.kind, chosen.sender_id)} set revoked_at = {Clock.now()}"
  )
}

fn list_authorizations(
  viewer: Viewer,
  edit tx: Tx,
  filter: OfAccount,
  paging: Paging,
  request: http.Request,
) -> Page<Authorization> {
  filter.list(edit tx, viewer.authorizations(), paging, request)
}
