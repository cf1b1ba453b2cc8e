// What several routes read from a request.
import server/http
import server/owned
import ./access { AccountId }

// A list's `after` and `limit`, from the query string.
pub type Paging = owned.Wanted<100>

pub data OfAccount is http.Query { account_id: AccountId? }

pub type Name = Text where 1 <= it.char_count() <= 200
