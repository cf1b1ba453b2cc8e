import keys { KeyChecks }
import server/scenarios
import ./scene { open_account, staff, with_server }

with scenarios
with Keys, KeyChecks = scene.fake_keys()

test "staff see every account, and a holder only its own" {
  with_server(() => {
    (ann, bo) = (open_account("ann"), open_account("bo"))
    expect staff().get("/accounts").int_at("items.size") == 2
    for customer in [ann, bo] {
      listed = customer.holder.get("/accounts")
      expect listed.int_at("items.size") == 1 and listed.int_at("items.0.id") == customer.id
    }
  })
}
