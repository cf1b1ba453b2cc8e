import keys { KeyChecks }
import time
import server/scenarios
import ./scene { change_rates, open_account, staff, with_server }

with scenarios
with Keys, KeyChecks = scene.fake_keys()

test "an account opens with a contract, which no other customer sees" {
  with_server(() => {
    (ann, bo) = (open_account("ann", base: 10), open_account("bo", base: 20))
    expect ann.holder.get("/contracts").json_at("items.0.rates.transport_base") == "10.00"
    expect ann.holder.get("/contracts?account_id={bo.id}").int_at("items.size") == 0
    expect staff().get("/contracts?account_id={bo.id}").int_at("items.size") == 1
  })
}

test "a later contract can't be backdated" {
  with_server(() => {
    ann = open_account("ann")
    expect change_rates(ann, 12, Clock.now() - 1s).text_at("code") == "backdated"
    expect change_rates(ann, 12, Clock.now() + 1h).status() == 201
    expect change_rates(ann, 11).status() == 201
    expect ann.holder.get("/contracts").int_at("items.size") == 3
  })
}

test "a start that RFC 3339 can't write in UTC is refused" {
  with_server(() => {
    ann = open_account("ann")
    last = time.parse("9999-12-31T23:59:59.999999Z") else panic("that's RFC 3339")
    expect change_rates(ann, 12, last + 1us).status() == 400
    expect change_rates(ann, 12, last).text_at("starts_at") == "9999-12-31T23:59:59.999999Z"
  })
}
