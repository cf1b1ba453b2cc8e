import keys
import server/scenarios { anonymous }
import ./scene { staff, with_server, with_token }

with scenarios
with Keys, keys.KeyChecks = scene.fake_keys()

test "staff add more staff, and strangers can't" {
  with_server(() => {
    clerk = with_token("clerk", staff().post("/staff", `{"name":"Clerk"}`).text_at("token"))
    expect clerk.post("/staff", `{"name":"Another"}`).status() == 201
    expect anonymous().post("/staff", `{"name":"Eve"}`).status() == 401
    expect with_token("eve", "a guess at a token").post("/staff", `{"name":"Eve"}`).status() == 401
  })
}
