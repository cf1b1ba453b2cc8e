import keys { KeyChecks }
import server/scenarios { anonymous }
import ./scene { open_account, staff, with_server, with_token }

with scenarios
with Keys, KeyChecks = scene.fake_keys()

test "staff add more staff, and strangers can't" {
  with_server(() => {
    clerk = with_token("clerk", staff().post("/staff", `{"name":"Clerk"}`).text_at("token"))
    expect clerk.post("/staff", `{"name":"Another"}`).status() == 201
    expect anonymous().post("/staff", `{"name":"Eve"}`).status() == 401
    expect with_token("eve", "a guess at a token").post("/staff", `{"name":"Eve"}`).status() == 401
  })
}

test "a holder can't add users, and is shut out once its token is revoked" {
  with_server(() => {
    ann = open_account("ann")
    expect ann.holder.post("/staff", `{"name":"Eve"}`).status() == 403
    expect ann.holder.post("/accounts/{ann.id}/holders", `{"name":"Eve"}`).status() == 403

    user_id = staff().get("/users").int_at("items.1.id")
    expect staff().delete("/users/{user_id}/token").status() == 204
    expect ann.holder.get("/accounts").status() == 401
  })
}
