import json
import keys { KeyChecks }
import sim
import server/scenarios { Reply, anonymous, served_routes }
import ./scene { Customer, charge, issue, open_account, ship, staff, with_server }

with scenarios
with Keys, KeyChecks = scene.fake_keys()

// ## Names

table Named | path: Str             | list: Str {
  account   | "/accounts"           | "/accounts"
  clerk     | "/staff"              | "/users"
  holder    | "/accounts/1/holders" | "/users"
}

// Returns the last name in the list if this one is saved, or none if it's refused for its field.
fn Named.try_name(self, name: Str) -> Text? {
  var body = json.object().put("name", name)
  if self == :account { body = body.put("rates", scene.rates(10)) }
  before = staff().get(@list).int_at("items.size")
  reply = staff().post(@path, body.finish())
  listed = staff().get(@list)
  if reply.status() == 201 { return listed.text_at("items.{before}.name") }

  expect reply.status() == 400 and reply.text_at("field") == "name"
  expect listed.int_at("items.size") == before
  none
}

test "a blank or garbled name is refused, and others list exactly as they were sent" {
  named = each(Named.all)
  with_server(() => {
    _ = open_account("ann")
    for name in [" ", "\u{a0}", "A\nB", "A\u{1b}", "A\u{0}"] { expect named.try_name(name) is none }
    for name in [" Acme ", "Åland Frakt 株式会社"] { expect named.try_name(name) == name }
  })
}

test "blank and garbled names that are already saved still list" {
  with_server(() => {
    _ = open_account("ann")
    for name in [" ", "A\n\u{1b}"] {
      scene.execute("update account set name = {name}")
      scene.execute("update app_user set name = {name}")
      for named in Named.all {
        expect staff().get(named.list).text_at("items.0.name") == name
      }
    }
  })
}

// Unicode's White_Space. The zero-width characters aren't in it.
fn is_white_space(code: Int) -> Bool {
  code is 0x09..=0x0d | 0x20 | 0x85 | 0xa0 | 0x1680 | 0x2000..=0x200a | 0x2028 | 0x2029 | 0x202f
    | 0x205f | 0x3000
}

test "a name may have any character but a control, and needs one that isn't white space" {
  set_time_limit(2m)
  for code in 0..=0x10ffff {
    char = Char.of(u32(code)) else continue
    is_printable = 0x20 <= code <= 0x7e or code >= 0xa0
    for among_letters in ["{char}A", "A{char}B", "A{char}"] {
      expect (Name.of(among_letters) is not none) == is_printable
    }

    for alone in ["{char}", " {char}\u{3000}"] {
      expect (Name.of(alone) is not none) == (is_printable and not is_white_space(code))
    }
  }
}

test "every route saves just the names that the type allows, unchanged" (
  named: Named,
  _seed: sim.Seed,
) {
  set_time_limit(2m)
  pieces = [
    "A",
    " ",
    "\u{a0}",
    "\u{200b}",
    "\u{2028}",
    "e\u{301}",
    "📦",
    "\"",
    "\\",
    "\t",
    "\u{9f}",
  ]
  with_server(() => {
    _ = open_account("ann")
    for _ in 0..10 {
      name = List.filled_by(Sim.below(4), _ => sim.one_of(pieces)).join("")
      expect named.try_name(name) == if Name.of(name) is none { none } else { some(name) }
    }
  })
}

// ## Limits
// test/largest.py sends the largest values that are allowed.

test "a value just past a limit is refused" {
  with_server(() => {
    ann = open_account("ann", refusal_days: 3650)
    _ = (charge(ship(ann, named: ann)), issue(ann))

    rates = ann.holder.get("/contracts").json_at("items.0.rates")
    account = `{"name":"Bo","refusal_days":7,"rates":` + rates + "\}"
    waybill = `{"tracking_number":"A1","sender_id":1,"weight_grams":900}`
    limits: List<(Text, Text, Text, List<Text>)> = [
      ("/accounts", account, "Bo", ["", "x".repeat(201)]),
      ("/accounts", account, "7", ["0", "3651"]),
      ("/accounts", account, "10.00", ["-0.01", "100000.01"]),
      ("/shipments", waybill, "900", ["0", "5000001"]),
      ("/shipments", waybill, "A1", ["", "A".repeat(41)]),
    ]

    for (path, body, good, bad_values) in limits {
      for bad in bad_values {
        expect staff().post(path, body.replace(good, bad)).status() == 400
      }
    }

    expect staff().post("/accounts", account.replace("10.00", "10.005")).status() == 400
    expect staff().post("/accounts", account).status() == 201
    expect staff().post("/shipments", waybill).status() == 201

    for (size, status) in [(0, 400), (2001, 400), (2000, 201)] {
      refusal = json.object().put("reason", "x".repeat(size)).finish()
      expect ann.holder.post("/lines/1/refusal", refusal).status() == status
    }
  })
}

// ## Queries

// Gives Acme and Cobalt an invoice each, and returns Cobalt.
fn invoice_both() -> Customer {
  (acme, cobalt) = scene.acme_and_cobalt()
  for payer in [acme, cobalt] { _ = (charge(ship(acme, named: payer)), issue(payer)) }

  cobalt
}

fn is_refused_for(reply: Reply, field: Str) -> Bool {
  reply.status() == 400 and reply.text_at("field") == field
}

test "a list refuses a misspelt or empty filter" {
  with_server(() => {
    cobalt = invoice_both()
    for (path, field) in [
      ("/invoices?acount_id=2", "acount_id"),
      ("/invoices?account_id=", "account_id"),
      ("/users?account_id=2", "account_id"),
      ("/accounts?account_id=2", "account_id"),
      ("/invoices/1/lines?kind=duty", "kind"),
      ("/shipments?tracking_number=", "tracking_number"),
      ("/charges/seeking-payer?rebilled=", "rebilled"),
    ] {
      expect is_refused_for(staff().get(path), field)
    }

    // That comes before a 404.
    for path in ["/invoices/99/lines", "/shipments/99/charges"] {
      expect is_refused_for(staff().get("{path}?kind=duty"), "kind")
    }

    expect is_refused_for(cobalt.holder.get("/refusals?acount_id=2"), "acount_id")
    expect cobalt.holder.get("/users?account_id=2").status() == 403

    for path in ["/invoices", "/invoices?after="] {
      expect staff().get(path).int_at("items.size") == 2
    }

    own = staff().get("/invoices?account_id={cobalt.id}&limit=1")
    expect own.int_at("items.size") == 1 and own.int_at("items.0.account_id") == cobalt.id
  })
}

test "a list refuses a repeated or garbled filter, and an empty limit" {
  with_server(() => {
    _ = invoice_both()
    for query in ["account_id=1&account_id=2", "account_id=x"] {
      expect is_refused_for(staff().get("/invoices?{query}"), "account_id")
    }

    expect is_refused_for(staff().get("/invoices?limit="), "limit")
  })
}

// From README.md, with a value that no row has. Any other list has no filters.
const filters: List<(Text, Text, Text)> = [
  ("/users", "added_by", "99"),
  ("/shipments", "tracking_number", "NONE"),
  ("/charges/seeking-payer", "account_id", "99"),
  ("/charges/seeking-payer", "rebilled", "true"),
  ("/contracts", "account_id", "99"),
  ("/authorizations", "account_id", "99"),
  ("/invoices", "account_id", "99"),
  ("/refusals", "account_id", "99"),
  ("/corrections", "account_id", "99"),
]

// This finds each list by itself, including any that's added later.
test "every list applies its own filters, and refuses any other or an empty one" {
  set_time_limit(2m)
  names = Set.of(filters.map(filter => copy filter.1) + ["id", "Limit", "account_id[]", "é"])
  with_server(() => {
    cobalt = invoice_both()
    _ = (scene.authorize(cobalt, :duty), scene.refuse(cobalt, 2), scene.void(2))
    _ = charge(1, scene.duty)

    var lists = 0
    for (method, pattern) in served_routes() {
      path = pattern.replace(":id", "1")
      if method != "GET" { continue }
      whole = staff().get(path)
      if not whole.body.starts_with(`{"items":`) { continue }
      lists += 1
      expect whole.int_at("items.size") > 0
      expect staff().get("{path}?after=&limit=100&").body == whole.body
      expect staff().get("{path}?=1").status() == 400

      for name in names {
        own = filters.first_where(filter => filter.0 == pattern and filter.1 == name)
        named = "{path}?limit=5&{name.percent_encode().replace("_", "%5F")}"
        reply = staff().get("{named}={own?.2 else "1"}")
        expect if own is none {
          is_refused_for(reply, name)
        } else {
          reply.json_at("items") == "[]"
        }

        for empty in [named, "{named}="] { expect is_refused_for(staff().get(empty), name) }
      }

      for client in [anonymous(), cobalt.holder] {
        status = client.get(path).status()
        expect client.get("{path}?bad=1").status() == if status is 401 | 403 { status } else { 400 }
      }
    }

    expect lists >= 11
  })
}
