import json
import keys { KeyChecks }
import server/scenarios { Reply, day }
import ./scene { charge, issue, open_account, refuse, ship, staff, with_server }

with scenarios
with Keys, KeyChecks = scene.fake_keys()

// The sender is the first account that was opened.
fn post_waybill(fields: Str) -> Reply {
  staff().post("/shipments", `{"sender_id":1,"weight_grams":900,` + fields + "\}")
}

test "the sender is billed for whatever the waybill names nobody for" {
  with_server(() => {
    _ = (open_account("ann"), open_account("bo"))
    added = post_waybill(`"tracking_number":"A1","bill_to":{"duty":2}`)
    expect added.json_at("bill_to") == `{"transport":1,"duty":2,"handling":1}`
    expect staff().get("/shipments?tracking_number=A1").json_at("items.0") == added.body
    expect staff().get("/shipments?tracking_number=A2").int_at("items.size") == 0
  })
}

test "a parcel is recorded once, however it's spelled" {
  with_server(() => {
    _ = open_account("ann")
    expect post_waybill(`"tracking_number":"A1"`).status() == 201
    expect post_waybill(`"tracking_number":"A1"`).text_at("code") == "duplicate_shipment"
    for other in [`"a1"`, `"A-1"`, `"A1 "`, `""`] {
      expect post_waybill(`"tracking_number":` + other).status() == 400
    }
  })
}

test "a waybill can't name an unknown account, or a time to come" {
  with_server(() => {
    _ = open_account("ann")
    expect post_waybill(`"tracking_number":"A1","receiver_id":9`).status() == 404
    expect post_waybill(`"tracking_number":"A1","bill_to":{"handling":9}`).status() == 404
    future = post_waybill(`"tracking_number":"A1","shipped_at":"9999-01-01T00:00:00Z"`)
    expect future.text_at("code") == "not_yet_shipped"
  })
}

test "a ship time that RFC 3339 can't write in UTC is refused" {
  with_server(() => {
    _ = open_account("ann")
    too_early = post_waybill(`"tracking_number":"A1","shipped_at":"0000-01-01T00:00:00+23:59"`)
    expect too_early.status() == 400 and too_early.text_at("field") == "shipped_at"
    earliest = post_waybill(`"tracking_number":"A1","shipped_at":"0000-01-01T01:00:00+01:00"`)
    expect earliest.text_at("code") == "too_old"
    with_offset = post_waybill(`"tracking_number":"A1","shipped_at":"2027-01-01T01:00:00+01:00"`)
    expect with_offset.text_at("shipped_at") == "2027-01-01T00:00:00.000Z"
  })
}

// ## A parcel's age

fn post_shipped_at(shipped_at: Moment) -> Reply {
  post_waybill(`"tracking_number":"A1","shipped_at":` + json.encode(shipped_at))
}

test "a parcel that's over 180 days old is refused, and can then be recorded with today's date" {
  age = each(day * 180 + 1s, day * 365)
  with_server(() => {
    _ = open_account("ann")
    refused = post_shipped_at(Clock.now() - age)
    expect refused.status() == 400 and refused.text_at("code") == "too_old"
    expect staff().get("/shipments").int_at("items.size") == 0
    expect post_shipped_at(Clock.now()).status() == 201
  })
}

test "a parcel that's 180 days old can be recorded" {
  with_server(() => {
    _ = open_account("ann")
    expect post_shipped_at(Clock.now() - day * 180 + 1s).status() == 201  // The request takes time.
  })
}

test "the limit is exactly 180 days of 24 hours" {
  now = time.Timestamp.parse("2027-03-01T09:00:00Z").moment()
  oldest = time.Timestamp.parse("2026-09-02T09:00:00Z").moment()
  check_ship_time(oldest, now)
  for excess in [1us, 1s] {
    expect check_ship_time(oldest - excess, now) fails error.Error { status: 400, .. }
  }
}

test "a recorded parcel can be charged, invoiced, refused and rebilled 400 days later" {
  with_server(() => {
    (acme, cobalt) = scene.acme_and_cobalt()
    parcel = ship(acme, named: cobalt, grams: 2500)
    scene.skip(day * 400)

    id = charge(parcel)
    _ = issue(cobalt)
    expect refuse(cobalt, id).text_at("verdict") == "upheld"
    expect scene.history(id)
      == ["{cobalt.id} third_party 18.00 credited", "{acme.id} sender 26.00 pending"]
  })
}
