// The people who may call the service, and their tokens.
import json { Json }
import sql { Row }
import server/auth
import server/db { Page, Tx }
import server/http
import server/row
import server/verbs { Verbs }
import ./access { AccountId, Requester, Role, Staff }
import ./accounts
import ./inputs { Name, Paging }

pub fn add_routes(edit router: http.Router<Requester>) {
  router.change("POST /staff", add_staff)
  router.change("POST /accounts/:id/holders", add_holder)
  router.query("GET /users", list_users)
  router.change("DELETE /users/:id/token", revoke_token)
}

data NewUser is Json { name: Name }

fn add_staff(staff: Staff, edit tx: Tx, new: NewUser) -> http.Response {
  add_user(staff, edit tx, new.name, :staff, none)
}

fn add_holder(staff: Staff, edit tx: Tx, id: AccountId, new: NewUser) -> http.Response {
  account = accounts.find(staff, edit tx, id)
  add_user(staff, edit tx, new.name, :holder, account.id)
}

fn add_user(
  staff: Staff,
  edit tx: Tx,
  name: Str,
  role: Role,
  account_id: AccountId?,
) -> http.Response {
  token = auth.new_token()
  id = row.required(tx.execute_one<Int>("""
    insert into {access.users(staff)} (name, role, account_id, token_hash, added_by)
    values ({name}, {role}, {account_id}, {token.hash}, {staff.user_id}) returning id
    """))

  http.json(201, json.object().put("id", id).finish()).with_token("token", token)
}

data User is Json, Row {
  id: Int,
  name: Text,
  role: Role,
  account_id: AccountId?,
  revoked: Bool,
  added_by: Int?,  // It's none for the admin, and for users from before this was recorded.
}

data Filter is http.Query { added_by: Int? }

fn list_users(
  staff: Staff,
  edit tx: Tx,
  filter: Filter,
  paging: Paging,
  request: http.Request,
) -> Page<User> {
  var rows: sql.Rows<User> = """
    select id, name, role, account_id, {access.is_revoked()} as revoked, added_by
    from {access.users(staff)}
    """
  if filter.added_by is some(id) { rows = rows.where("added_by = {id}") }
  tx.page<User>(rows, "id", paging.page(filter, request))
}

// The user stays, since records say who made them.
fn revoke_token(staff: Staff, edit tx: Tx, id: Int) {
  tx.must_change(
    "update {access.users(staff)} set token_hash = null where id = {id} and token_hash is not null"
  )
}
