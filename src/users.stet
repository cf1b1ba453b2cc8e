// The people who may call the service, and their tokens.
import json { Json }
import server/auth
import server/db { Tx }
import server/http
import server/row
import server/verbs { Verbs }
import ./access { Staff }

pub fn add_routes(edit router: http.Router<Text>) { router.change("POST /staff", add_staff) }

pub type Name = Text where 1 <= it.char_count() <= 200

data NewUser is Json { name: Name }

fn add_staff(staff: Staff, edit tx: Tx, new: NewUser) -> http.Response {
  token = auth.new_token()
  id = row.required(tx.execute_one<Int>("""
    insert into {access.users(staff)} (name, role, token_hash)
    values ({new.name}, 'staff', {token.hash}) returning id
    """))

  http.json(201, json.object().put("id", id).finish()).with_token("token", token)
}
