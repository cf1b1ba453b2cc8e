import keys { KeyChecks }
import tasks
import server/scenarios { Reply, anonymous, served_routes, wait }
import ./scene { open_account, staff, with_server, with_token }

with scenarios
with Keys, KeyChecks = scene.fake_keys()

test "staff add more staff, and strangers can't" {
  with_server(() => {
    clerk = with_token("clerk", staff().post("/staff", `{"name":"Clerk"}`).text_at("token"))
    expect clerk.post("/staff", `{"name":"Another"}`).status() == 201
    expect anonymous().post("/staff", `{"name":"Eve"}`).status() == 401
    expect with_token("eve", "a guess at a token").post("/staff", `{"name":"Eve"}`).status() == 401
  })
}

test "a holder can't add users, and is shut out once its token is revoked" {
  with_server(() => {
    ann = open_account("ann")
    expect ann.holder.post("/staff", `{"name":"Eve"}`).status() == 403
    expect ann.holder.post("/accounts/{ann.id}/holders", `{"name":"Eve"}`).status() == 403

    user_id = staff().get("/users").int_at("items.1.id")
    expect staff().delete("/users/{user_id}/token").status() == 204
    expect ann.holder.get("/accounts").status() == 401
  })
}

// Returns the status of the user's request, whose body is still arriving when staff revoke its
// token.
fn status_if_revoked_midway(user: Reply, method: Str, path: Str) -> Int {
  client = with_token("leaver", user.text_at("token")).with_slow_body(1s)
  (reply, _) = tasks.all(
    () => client.call(method, path, `{"name":"Eve"}`),
    () => {
      wait(200ms)
      expect staff().delete("/users/{user.int_at("id")}/token").status() == 204
    },
  )

  reply.status()
}

test "a dismissed clerk can't make a new token by finishing a request that it began earlier" {
  with_server(() => {
    clerk = staff().post("/staff", `{"name":"Clerk"}`)
    expect status_if_revoked_midway(clerk, "POST", "/staff") == 401
    expect staff().get("/users").int_at("items.size") == 2
  })
}

// This finds each route by itself, including any that's added later.
test "no route serves a caller whose token was revoked while its request was arriving" {
  set_time_limit(2m)
  adds_user = each("/staff", "/accounts/1/holders")
  with_server(() => {
    _ = open_account("ann")
    var served = List<Text>()
    for (method, pattern) in served_routes() {
      if pattern == "/healthz" { continue }
      path = pattern.replace(":id", "1")
      added = staff().post(adds_user, `{"name":"Leaver"}`)
      leaver = with_token("leaver", added.text_at("token"))
      if leaver.call(method, path, "").status() == 403 { continue }  // It's for the other role.

      status = status_if_revoked_midway(added, method, path)
      if status != 401 { served.push("{method} {pattern}: {status}") }
    }

    expect served == []
  })
}
