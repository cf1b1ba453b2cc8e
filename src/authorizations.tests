import keys { KeyChecks }
import server/scenarios { wait }
import server/test_db
import ./scene { authorize, open_account, staff, with_server }

with scenarios
with Keys, KeyChecks = scene.fake_keys()

test "only an account's holder grants or revokes its authorizations" {
  with_server(() => {
    (ann, bo) = (open_account("ann"), open_account("bo"))
    expect staff().post("/authorizations", `{"kind":"duty","sender_id":null}`).status() == 403

    id = authorize(ann, :duty, sender_id: bo.id)
    expect bo.holder.delete("/authorizations/{id}").status() == 404
    expect staff().delete("/authorizations/{id}").status() == 403
    expect not staff().get("/authorizations?account_id={ann.id}").contains("revoked_at")
  })
}

test "revoking again doesn't move an authorization's end" {
  with_server(() => {
    ann = open_account("ann")
    id = authorize(ann, :duty)
    expect ann.holder.delete("/authorizations/{id}").status() == 204
    ended = ann.holder.get("/authorizations").text_at("items.0.revoked_at")

    wait(1m)
    expect ann.holder.delete("/authorizations/{id}").status() == 204
    expect ann.holder.get("/authorizations").text_at("items.0.revoked_at") == ended
  })
}

test "an authorization has to say which sender it's for" {
  with_server(() => {
    ann = open_account("ann")
    expect ann.holder.post("/authorizations", `{"kind":"duty"}`).status() == 400
    expect ann.holder.post("/authorizations", `{"kind":"duty","sender_id":99}`).status() == 404
  })
}

test "an account's grants have a daily quota" {
  with_server(() => {
    (ann, bo) = (open_account("ann"), open_account("bo"))
    scene.add_grants(ann, senders: 9999, times: 1)

    _ = authorize(ann, :duty)
    expect ann.holder.post("/authorizations", `{"kind":"duty","sender_id":null}`).status() == 429
    _ = authorize(bo, :duty)
  })
}

test "an account can only grant the same thing ten times a day" {
  with_server(() => {
    (ann, bo) = (open_account("ann"), open_account("bo"))
    for _ in 0..10 {
      _ = ann.holder.delete("/authorizations/{authorize(ann, :duty)}")
    }

    expect ann.holder.post("/authorizations", `{"kind":"duty","sender_id":null}`).status() == 429

    _ = (authorize(ann, :handling), authorize(ann, :duty, sender_id: bo.id), authorize(bo, :duty))
    scene.skip(24h)
    _ = authorize(ann, :duty)
  })
}

test "revoking again under a new idempotency key stores nothing" {
  with_server(() => {
    ann = open_account("ann")
    id = authorize(ann, :duty)
    for key in ["a", "b"] {
      holder = ann.holder.with_header("idempotency-key", key)
      expect holder.delete("/authorizations/{id}").status() == 204
    }

    expect test_db.rows("select key from acted_once").size == 0
  })
}
