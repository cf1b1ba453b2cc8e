// `GET /healthz` follows the database, and nothing else.
import keys { KeyChecks }
import sql
import tasks
import server/scenarios { PeerResponse, anonymous, set_peer, wait }
import ./scene { open_account, staff, with_server }

with scenarios
with Keys, KeyChecks = scene.fake_keys()

test "the health check fails while the database is stopped, and says no more" {
  with_server(() => {
    expect anonymous().get("/healthz").body == "ok"

    set_peer("sql", :down)
    wait(5s)
    reply = anonymous().get("/healthz")
    expect reply.status() == 503 and reply.body == `{"error":"it can't be done now"}`

    set_peer("sql", :ok)
    wait(5s)
    expect anonymous().get("/healthz").body == "ok"
  })
}

// Asks for this long, and expects that status from 5 s on, and a reply within 5 s throughout.
fn expect_health(status: Int, time: Duration) {
  began = Clock.now()
  while Clock.now() < began + time {
    asked_at = Clock.now()
    reply = anonymous().get("/healthz")
    expect Clock.now() < asked_at + 5s
    if Clock.now() >= began + 5s { expect reply.status() == status }
    wait(300ms)
  }
}

test "the health check follows the database within 5 s, however it's lost and for however long" {
  set_time_limit(2m)
  loss = each(PeerResponse.down, PeerResponse.stall, PeerResponse.drop)
  time = each(6s, 40s)
  with_server(() => {
    for _ in 0..2 {
      // This leaves many connections open, for the loss to spoil.
      expect tasks
        .map_index(16, _ => staff().get("/accounts").status())
        .all(status => status == 200)
      set_peer("sql", loss)
      expect_health(503, time)
      set_peer("sql", :ok)
      expect_health(200, 7s)
    }
  })
}

test "the health check passes while requests hold every connection that they can" {
  lock: Sql = if each(false, true) { "lock table app_user" } else { "lock table account" }
  with_server(() => {
    ann = open_account("ann")
    _ = tasks.all(
      () => scene.hold(lock, 4s),
      () => {
        wait(100ms)
        tasks.each_index(40, _ => _ = ann.holder.get("/accounts"))
      },
      () => for _ in 0..4 {
        wait(500ms)
        expect anonymous().get("/healthz").body == "ok"
      },
    )
  })
}

test "the health check passes within 5 s of a failover that leaves the old connections silent" {
  with_server(() => {
    _ = tasks.map_index(16, _ => staff().get("/accounts"))
    expect anonymous().get("/healthz").body == "ok"
    scenarios.silence_connections("sql")
    expect_health(200, 7s)
  })
}
