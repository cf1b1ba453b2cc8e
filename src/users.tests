import json { Json }
import keys { KeyChecks }
import sim
import tasks
import server/scenarios { Reply, TestClient, anonymous, served_routes, wait }
import ./scene { open_account, staff, with_server, with_token }

with scenarios
with Keys, KeyChecks = scene.fake_keys()

test "staff add more staff, and strangers can't" {
  with_server(() => {
    clerk = with_token("clerk", staff().post("/staff", `{"name":"Clerk"}`).text_at("token"))
    expect clerk.post("/staff", `{"name":"Another"}`).status() == 201
    expect anonymous().post("/staff", `{"name":"Eve"}`).status() == 401
    expect with_token("eve", "a guess at a token").post("/staff", `{"name":"Eve"}`).status() == 401
  })
}

test "a holder can't add users, and is shut out once its token is revoked" {
  with_server(() => {
    ann = open_account("ann")
    expect ann.holder.post("/staff", `{"name":"Eve"}`).status() == 403
    expect ann.holder.post("/accounts/{ann.id}/holders", `{"name":"Eve"}`).status() == 403

    user_id = staff().get("/users").int_at("items.1.id")
    expect staff().delete("/users/{user_id}/token").status() == 204
    expect ann.holder.get("/accounts").status() == 401
  })
}

test "the admin's token can't be revoked, and another's only once" {
  with_server(() => {
    clerk = client_of(staff().post("/staff", `{"name":"Clerk"}`))
    expect clerk.delete("/users/1/token").status() == 404
    expect staff().get("/users").json_at("items.0.revoked") == "false"
    for status in [204, 404] { expect staff().delete("/users/2/token").status() == status }
  })
}

// Returns the status of the user's request, whose body is still arriving when staff revoke its
// token.
fn status_if_revoked_midway(user: Reply, method: Str, path: Str) -> Int {
  client = with_token("leaver", user.text_at("token")).with_slow_body(1s)
  (reply, _) = tasks.all(
    () => client.call(method, path, `{"name":"Eve"}`),
    () => {
      wait(200ms)
      expect staff().delete("/users/{user.int_at("id")}/token").status() == 204
    },
  )

  reply.status()
}

test "a dismissed clerk can't make a new token by finishing a request that it began earlier" {
  with_server(() => {
    clerk = staff().post("/staff", `{"name":"Clerk"}`)
    expect status_if_revoked_midway(clerk, "POST", "/staff") == 401
    expect staff().get("/users").int_at("items.size") == 2
  })
}

// This finds each route by itself, including any that's added later.
test "no route serves a caller whose token was revoked while its request was arriving" {
  set_time_limit(2m)
  adds_user = each("/staff", "/accounts/1/holders")
  with_server(() => {
    _ = open_account("ann")
    var served = List<Text>()
    for (method, pattern) in served_routes() {
      if pattern == "/healthz" { continue }
      path = pattern.replace(":id", "1")
      added = staff().post(adds_user, `{"name":"Leaver"}`)
      leaver = with_token("leaver", added.text_at("token"))
      if leaver.call(method, path, "").status() == 403 { continue }  // It's for the other role.

      status = status_if_revoked_midway(added, method, path)
      if status != 401 { served.push("{method} {pattern}: {status}") }
    }

    expect served == []
  })
}

// ## Who added whom, and who's shut out

fn client_of(added: Reply) -> TestClient {
  with_token("user {added.int_at("id")}", added.text_at("token"))
}

test "staff see that a dismissed clerk is shut out, and the users that it added" {
  with_server(() => {
    (_, cobalt) = scene.acme_and_cobalt()  // Their holders are users 2 and 3.
    kim = client_of(staff().post("/staff", `{"name":"Kim"}`))
    clerk = client_of(kim.post("/staff", `{"name":"Kim"}`))
    holder = client_of(kim.post("/accounts/{cobalt.id}/holders", `{"name":"Cy"}`))
    expect staff().delete("/users/4/token").status() == 204

    listed = staff().get("/users")
    expect listed.json_at("items.0") == `{"id":1,"name":"admin","role":"staff","revoked":false}`
    expect listed.json_at("items.3")
      == `{"id":4,"name":"Kim","role":"staff","revoked":true,"added_by":1}`

    by_kim = staff().get("/users?added_by=4")
    expect by_kim.int_at("items.size") == 2
    expect by_kim.json_at("items.0")
      == `{"id":5,"name":"Kim","role":"staff","revoked":false,"added_by":4}`
    expect by_kim.json_at("items.1")
      == `{"id":6,"name":"Cy","role":"holder","account_id":2,"revoked":false,"added_by":4}`
    expect [kim, clerk, holder].map(user => user.get("/accounts").status()) == [401, 200, 200]
    expect holder.get("/users").status() == 403 and holder.get("/users?added_by=4").status() == 403

    for unknown in [0, -1, 99, Int.max_value()] {
      expect staff().get("/users?added_by={unknown}").json_at("items") == "[]"
    }
  })
}

data Listed is Json { id: Int, revoked: Bool, added_by: Int? }

fn listed_users(query: Str = "") -> List<Listed> {
  json.decode<List<Listed>>(staff().get("/users?{query}").json_at("items"))
}

data Person { id: Int, client: TestClient, added_by: Int? }

test "whoever adds and revokes whom, the list says who added each user and whose token fails" (
  _seed: sim.Seed,
) {
  set_time_limit(2m)
  with_server(() => {
    ann = open_account("ann")
    var people: List<Person> = [
      Person { id: 1, client: staff(), added_by: none },
      Person { id: 2, client: ann.holder, added_by: 1 },
    ]
    var revoked = Set<Int>()
    for _ in 0..20 {
      actor = sim.one_of(people)
      if Sim.below(4) == 0 {
        id = sim.one_of(people).id
        if actor.client.delete("/users/{id}/token").status() == 204 { revoked.add(id) }
      } else {
        added = actor.client.post(
          sim.one_of(["/staff", "/staff", "/accounts/1/holders"]),
          `{"name":"Kim"}`,
        )
        if added.status() != 201 { continue }
        people.push(Person { id: added.int_at("id"), client: client_of(added), added_by: actor.id })
      }
    }

    expected = people.map(person => Listed {
      id: person.id,
      revoked: revoked.has(person.id),
      added_by: person.added_by,
    })

    expect listed_users() == expected
    for person in people {
      expect person.client.get("/accounts").status()
        == if revoked.has(person.id) { 401 } else { 200 }
      expect listed_users("added_by={person.id}")
        == expected.filter(user => user.added_by == person.id)
    }
  })
}

test "once a clerk is shut out, the list has every user that it was still adding" (
  _seed: sim.Seed,
) {
  set_time_limit(2m)
  with_server(() => {
    kim = client_of(staff().post("/staff", `{"name":"Kim"}`))
    (statuses, seen) = tasks.all(
      () => tasks.map_index(3, _ => kim.post("/staff", `{"name":"Kim"}`).status()),
      () => {
        expect staff().delete("/users/2/token").status() == 204
        listed_users("added_by=2")
      },
    )

    expect statuses.all(status => status is 201 | 401)
    expect seen.size == statuses.count(status => status == 201)
  })
}

test "a user that the database was still adding isn't saved after its clerk is shut out" {
  with_server(() => {
    ann = open_account("ann")
    kim = client_of(staff().post("/staff", `{"name":"Kim"}`))

    // While the table is small, Postgres takes any two writes to it for a conflict.
    scene.execute(
      "insert into app_user (name, role) select 'Lee', 'staff' from generate_series(1, 2000)"
    )
    scene.execute("analyze")

    (_, status, _) = tasks.all(
      // This lock holds up Kim's insert, which comes after the check of the token.
      () => scene.hold("select id from account for update", 600ms),
      () => {
        wait(200ms)
        kim.post("/accounts/{ann.id}/holders", `{"name":"Eve"}`).status()
      },
      () => {
        wait(400ms)
        expect staff().delete("/users/3/token").status() == 204
      },
    )

    expect status == 401 and listed_users("added_by=3") == []
  })
}

const older_users: Sql = """
  insert into app_user (name, role, token_hash) values ('Kim', 'staff', null), ('Lee', 'staff', 'hash')
  """

test "users from before the upgrade list as revoked or not, with no added_by" {
  scene.with_upgrade(:added_by, older_users, () => {
    listed = staff().get("/users")
    expect listed.json_at("items.1") == `{"id":2,"name":"Kim","role":"staff","revoked":true}`
    expect listed.json_at("items.2") == `{"id":3,"name":"Lee","role":"staff","revoked":false}`
    expect staff().get("/users?added_by=1").json_at("items") == "[]"
  })
}
