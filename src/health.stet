// The check behind `GET /healthz`.
import tasks
import server/db { Db }

// This makes a connection of its own, so it doesn't wait behind requests, or have to try each of
// theirs after a failover. The library reuses its answer for 250 ms.
pub fn can_reach(opened: db.Database) -> Bool {
  with db.Pool = db.new_pool(), Db = opened {
    _ = tasks.limit_waits(3s, () => db.one<Int>("select 1")) catch _ { return false }
  }

  true
}
