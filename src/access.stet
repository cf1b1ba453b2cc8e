// Who is calling, and which rows they may reach. A statement takes each table from one of these
// functions, so a handler can't forget whose rows they are.

import error
import json { Json }
import keys
import serving
import sql { Row }
import server/auth
import server/db { Tx }
import server/http
import server/row_ids { Id }
import server/tables
import server/verbs

// ## Callers

// In order of rank, since the library knows a role by its number.
pub type Role = holder | staff
pub Role is Json
pub Role is Row

// Whose token a request has, and when the service received that request.
pub type Requester { user_id: Int, received_at: Moment }

fn Requester.name(self) -> Text { "{@user_id}" }

// A member of the carrier's billing staff.
pub check Staff { pub user_id: Int }

pub Staff is verbs.Caller<Requester> {
  checks = ["staff"]
  fn admit(take by: http.Staff<Requester>, _given: (), edit tx: Tx) -> Staff {
    Staff { user_id: signed_in_user(by.id, edit tx).id }
  }
}

// Anyone who's signed in. Staff see every account's rows, and a holder only those of its own.
pub check Viewer { only_account: AccountId? }

pub Viewer is verbs.Caller<Requester> {
  checks = ["own account"]
  may_write = false
  fn admit(take by: http.SignedIn<Requester>, _given: (), edit tx: Tx) -> Viewer {
    Viewer { only_account: signed_in_user(by.id, edit tx).account_id }
  }
}

// Returns all of the rows for staff. For a holder, `is_own` picks out those of its account.
fn Viewer.narrow<T>(
  self,
  rows: sql.Writable<T, sql.Everyone>,
  is_own: fn(AccountId) -> sql.Where<T>,
) -> sql.Rows<T> {
  account_id = @only_account else return rows.read_only()
  rows.read_only().where(is_own(account_id))
}

// Someone who acts for a customer's account. A staff token is refused, though staff do see the
// token of a holder whom they add. `received_at` is from before the request waited for anything.
pub check Holder { pub user_id: Int, pub account_id: AccountId, pub received_at: Moment }

pub Holder is verbs.Caller<Requester> {
  checks = ["holder"]
  fn admit(take by: http.SignedIn<Requester>, _given: (), edit tx: Tx) -> Holder {
    user = signed_in_user(by.id, edit tx)
    account_id = user.account_id else fail error.forbidden("only an account's holder can do that")
    Holder { user_id: user.id, account_id, received_at: by.id.received_at }
  }
}

// A constraint sees to it that only staff have no account.
data SignedInUser is Row { id: Int, account_id: AccountId? }

// `sign_in` ran when the headers arrived, and the token may have been revoked since. This looks
// again, in the route's own transaction.
fn signed_in_user(requester: Requester, edit tx: Tx) -> SignedInUser {
  current = Users.rows().where("not ({is_revoked()})")
  tx.find<SignedInUser>(current, requester.user_id) else fail error.new(401, code: "token_revoked")
}

// The first migration adds this user, who is staff.
const admin_id = 1

// The admin has no stored token, and can't be revoked.
pub fn is_revoked() -> sql.Fragment<Users> { "token_hash is null and id <> {admin_id}" }

// A note is a number that the runtime keeps for each request. This one is when the request arrived,
// in microseconds since 1970.
const arrival_micros = serving.Note.new(:request)

// What a note holds until it's set.
const unset = 0

// `sign_in` is the first of our code to see a request. It may run again after a wait, so only its
// first run reads the clock.
fn arrival_time() -> Moment {
  if arrival_micros.get() == unset { arrival_micros.set(Clock.now().micros()) }
  Moment.checked_from_micros(arrival_micros.get()) else panic("the note was set from the clock")
}

data TokenOwner is Row { id: Int, role: Role }

// The admin's token is a setting. Every other is stored, as its hash.
pub fn sign_in(request: http.SignInRequest, admin_token: keys.Key) -> auth.SignIn<Requester> {
  received_at = arrival_time()
  proof = auth.verify_key("ADMIN_TOKEN", request.bearer(), admin_token) catch e {
    return auth.key_unavailable(e)
  }

  if proof is not none {
    return auth.by_proof_lookup_with_id(
      proof,
      _ => :found(Requester { user_id: admin_id, received_at }, Int(Role.staff)),
      found => found.name(),
    )
  }

  auth.by_hash_with_id(
    request.bearer(),
    hash => {
      owner = Users.whole().find_by_token<TokenOwner>("token_hash", hash) else return :unknown
      :found(Requester { user_id: owner.id, received_at }, Int(owner.role))
    },
    found => found.name(),
  )
}

// ## Users

pub type Users {}
Users is tables.Shared { name = "app_user" }

pub fn users(_: Staff) -> sql.Writable<Users, sql.Everyone> { Users.rows() }

// ## Accounts

pub type Accounts {}
Accounts is tables.Shared { name = "account" }
pub type AccountId = Id<Accounts>

pub Accounts is row_ids.Table {
  Key = Int
  fn column() -> row_ids.Column { Accounts.whole().ids_in("id") }
}

pub fn accounts(_: Staff) -> sql.Writable<Accounts, sql.Everyone> { Accounts.rows() }

pub fn Viewer.accounts(self) -> sql.Rows<Accounts> { @narrow(Accounts.rows(), id => "id = {id}") }

// Account numbers aren't secret, since customers give them to each other for waybills.
pub fn has_account(edit tx: Tx, id: AccountId) -> Bool {
  tx.one<Int>("select id from {Accounts.rows()} where id = {id}") is not none
}

// ## Contracts

pub type Contracts {}
Contracts is tables.Shared { name = "contract" }

pub fn contracts(_: Staff) -> sql.Writable<Contracts, sql.Everyone> { Contracts.rows() }

pub fn Viewer.contracts(self) -> sql.Rows<Contracts> {
  @narrow(Contracts.rows(), id => "account_id = {id}")
}

// ## Standing authorizations

pub type Authorizations {}
Authorizations is tables.Shared { name = "standing_authorization" }

pub fn Holder.authorizations(self) -> sql.Writable<Authorizations, sql.Everyone> {
  Authorizations.rows().restrict_to("account_id = {@account_id}")
}

pub fn Viewer.authorizations(self) -> sql.Rows<Authorizations> {
  @narrow(Authorizations.rows(), id => "account_id = {id}")
}

// ## Shipments

pub type Shipments {}
Shipments is tables.Shared { name = "shipment" }
pub type ShipmentId = Id<Shipments>

pub Shipments is row_ids.Table {
  Key = Int
  fn column() -> row_ids.Column { Shipments.whole().ids_in("id") }
}

pub fn shipments(_: Staff) -> sql.Writable<Shipments, sql.Everyone> { Shipments.rows() }

// ## Charges and their lines

pub type Charges {}
Charges is tables.Shared { name = "charge" }
pub type ChargeId = Id<Charges>

pub Charges is row_ids.Table {
  Key = Int
  fn column() -> row_ids.Column { Charges.whole().ids_in("id") }
}

pub type Lines {}
Lines is tables.Shared { name = "line" }

pub fn charges(_: Staff) -> sql.Writable<Charges, sql.Everyone> { Charges.rows() }
pub fn lines(_: Staff) -> sql.Writable<Lines, sql.Everyone> { Lines.rows() }

pub fn Holder.lines(self) -> sql.Writable<Lines, sql.Everyone> {
  Lines.rows().restrict_to("account_id = {@account_id}")
}

pub fn Viewer.lines(self) -> sql.Rows<Lines> { @narrow(Lines.rows(), id => "account_id = {id}") }

// A holder reaches a charge, and its shipment, only by having been billed for it.
pub fn Viewer.charges(self) -> sql.Rows<Charges> {
  Charges.rows()
    .read_only()
    .where("exists (select 1 from {@lines()} billed where billed.charge_id = charge.id)")
}

pub fn Viewer.shipments(self) -> sql.Rows<Shipments> {
  Shipments.rows()
    .read_only()
    .where("exists (select 1 from {@charges()} seen where seen.shipment_id = shipment.id)")
}

// ## Invoices

pub type Invoices {}
Invoices is tables.Shared { name = "invoice" }

pub fn invoices(_: Staff) -> sql.Writable<Invoices, sql.Everyone> { Invoices.rows() }

pub fn Holder.invoices(self) -> sql.Rows<Invoices> {
  Invoices.rows().read_only().where("account_id = {@account_id}")
}

pub fn Viewer.invoices(self) -> sql.Rows<Invoices> {
  @narrow(Invoices.rows(), id => "account_id = {id}")
}

// ## Refusals

pub type Refusals {}
Refusals is tables.Shared { name = "refusal" }
pub type RefusalId = Id<Refusals>

pub Refusals is row_ids.Table {
  Key = Int
  fn column() -> row_ids.Column { Refusals.whole().ids_in("id") }
}

pub fn refusals(_: Staff) -> sql.Rows<Refusals> { Refusals.rows().read_only() }

pub fn Holder.refusals(self) -> sql.Writable<Refusals, sql.Everyone> {
  Refusals.rows().restrict_to("account_id = {@account_id}")
}

pub fn Viewer.refusals(self) -> sql.Rows<Refusals> {
  @narrow(Refusals.rows(), id => "account_id = {id}")
}

// ## Corrections

pub type Corrections {}
Corrections is tables.Shared { name = "correction" }
pub type CorrectionId = Id<Corrections>

pub Corrections is row_ids.Table {
  Key = Int
  fn column() -> row_ids.Column { Corrections.whole().ids_in("id") }
}

pub fn corrections(_: Staff) -> sql.Writable<Corrections, sql.Everyone> { Corrections.rows() }

// A holder sees only those that withdrew a line from its own invoices.
pub fn Viewer.corrections(self) -> sql.Rows<Corrections> {
  @narrow(Corrections.rows(), id => "account_id = {id} and invoice_id is not null")
}

// ## The carrier's books
// Every account's rows, with no caller. package.stet lets only ledger.stet have them.

pub check Books {}

pub fn books() -> Books { Books {} }
pub fn Books.contracts(self) -> sql.Rows<Contracts> { Contracts.rows().read_only() }
pub fn Books.authorizations(self) -> sql.Rows<Authorizations> { Authorizations.rows().read_only() }
pub fn Books.shipments(self) -> sql.Rows<Shipments> { Shipments.rows().read_only() }
pub fn Books.charges(self) -> sql.Rows<Charges> { Charges.rows().read_only() }
pub fn Books.lines(self) -> sql.Writable<Lines, sql.Everyone> { Lines.rows() }
pub fn Books.corrections(self) -> sql.Rows<Corrections> { Corrections.rows().read_only() }
