import json
import keys { KeyChecks }
import server/scenarios
import ./scene { open_account, staff, with_server }

with scenarios
with Keys, KeyChecks = scene.fake_keys()

table Named | path: Str             | list: Str {
  account   | "/accounts"           | "/accounts"
  clerk     | "/staff"              | "/users"
  holder    | "/accounts/1/holders" | "/users"
}

// Returns the last name in the list if this one is saved, or none if it's refused for its field.
fn Named.try_name(self, name: Str) -> Text? {
  var body = json.object().put("name", name)
  if self == :account { body = body.put("rates", scene.rates(10)) }
  before = staff().get(@list).int_at("items.size")
  reply = staff().post(@path, body.finish())
  listed = staff().get(@list)
  if reply.status() == 201 { return listed.text_at("items.{before}.name") }

  expect reply.status() == 400 and reply.text_at("field") == "name"
  expect listed.int_at("items.size") == before
  none
}

test "a blank or garbled name is refused, and others list exactly as they were sent" {
  named = each(Named.all)
  with_server(() => {
    _ = open_account("ann")
    for name in [" ", "\u{a0}", "A\nB", "A\u{1b}", "A\u{0}"] { expect named.try_name(name) is none }
    for name in [" Acme ", "Åland Frakt 株式会社"] { expect named.try_name(name) == name }
  })
}

test "blank and garbled names that are already saved still list" {
  with_server(() => {
    _ = open_account("ann")
    for name in [" ", "A\n\u{1b}"] {
      scene.execute("update account set name = {name}")
      scene.execute("update app_user set name = {name}")
      for named in Named.all {
        expect staff().get(named.list).text_at("items.0.name") == name
      }
    }
  })
}
