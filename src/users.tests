import keys { KeyChecks }
import tasks
import server/scenarios { TestClient, anonymous, served_routes, wait }
import ./scene { open_account, staff, with_server, with_token }

with scenarios
with Keys, KeyChecks = scene.fake_keys()

test "staff add more staff, and strangers can't" {
  with_server(() => {
    clerk = with_token("clerk", staff().post("/staff", `{"name":"Clerk"}`).text_at("token"))
    expect clerk.post("/staff", `{"name":"Another"}`).status() == 201
    expect anonymous().post("/staff", `{"name":"Eve"}`).status() == 401
    expect with_token("eve", "a guess at a token").post("/staff", `{"name":"Eve"}`).status() == 401
  })
}

test "a holder can't add users, and is shut out once its token is revoked" {
  with_server(() => {
    ann = open_account("ann")
    expect ann.holder.post("/staff", `{"name":"Eve"}`).status() == 403
    expect ann.holder.post("/accounts/{ann.id}/holders", `{"name":"Eve"}`).status() == 403

    user_id = staff().get("/users").int_at("items.1.id")
    expect staff().delete("/users/{user_id}/token").status() == 204
    expect ann.holder.get("/accounts").status() == 401
  })
}

test "a dismissed clerk can't make a new token by finishing a request that it began earlier" {
  with_server(() => {
    added = staff().post("/staff", `{"name":"Clerk"}`)
    clerk = with_token("clerk", added.text_at("token"))
    (reply, _) = tasks.all(
      () => clerk.with_slow_body(1s).post("/staff", `{"name":"Clerk again"}`),
      () => {
        wait(200ms)
        expect staff().delete("/users/{added.int_at("id")}/token").status() == 204
      },
    )

    expect reply.status() == 401
    expect staff().get("/users").int_at("items.size") == 2
  })
}

// Returns the status of a request whose body is still arriving when `meanwhile` runs.
fn status_of_slow(client: TestClient, method: Str, path: Str, meanwhile: concurrent fn()) -> Int {
  (reply, _) = tasks.all(
    () => client.with_slow_body(1s).call(method, path, `{"name":"Eve"}`),
    () => {
      wait(200ms)
      meanwhile()
    },
  )

  reply.status()
}

// This finds each route by itself, including any that's added later.
test "no route serves a caller whose token was revoked while its request was arriving" {
  set_time_limit(2m)
  adds_user = each("/staff", "/accounts/1/holders")
  with_server(() => {
    _ = open_account("ann")
    var served = List<Text>()
    for (method, pattern) in served_routes() {
      if pattern == "/healthz" { continue }
      path = pattern.replace(":id", "1")
      added = staff().post(adds_user, `{"name":"Leaver"}`)
      leaver = with_token("leaver", added.text_at("token"))
      if leaver.call(method, path, "").status() == 403 { continue }  // It's for the other role.

      status = status_of_slow(leaver, method, path, () => {
        expect staff().delete("/users/{added.int_at("id")}/token").status() == 204
      })

      if status != 401 { served.push("{method} {pattern}: {status}") }
    }

    expect served == []
  })
}
