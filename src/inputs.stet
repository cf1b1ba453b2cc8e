// What several routes read from a request.
import error
import format
import sql { Row }
import url
import server/db { Page, Tx }
import server/http
import server/owned
import ./access { AccountId }

// ## Query strings
// The library skips unknown and empty parameters, so these look at the request for themselves.

pub data NoFilter is http.Query {}
pub data OfAccount is http.Query { account_id: AccountId? }

// A list's `after` and `limit`.
pub type Paging = distinct Wanted
type Wanted = owned.Wanted<100>

const names<Q: http.Query>: List<Str> = format.names_of<Q, http.InQuery>()

// Returns the page that's wanted. Fails if the request has an empty filter, or a parameter that's
// neither paging nor a field of this filter.
pub fn Paging.page<F: http.Query>(self, _filter: F, request: http.Request) -> db.PageRequest {
  for sent in parameters(request) {
    if names<Wanted>.has(sent.name) { continue }
    if not names<F>.has(sent.name) { fail unknown(sent) }
    if sent.value.is_empty() {
      fail error.with_field(error.bad_request("it can't be empty"), sent.name)
    }
  }

  @value.page()
}

// Returns a page of those rows that match the filter, in order of id.
pub inline fn OfAccount.list<R: Row + Owned, T: sql.Named>(
  self,
  edit tx: Tx,
  rows: sql.Rows<T>,
  paging: Paging,
  request: http.Request,
) -> Page<R> {
  matching = if @account_id is some(id) { rows.where("account_id = {id}") } else { rows }
  tx.page<R>(matching, "id", paging.page(self, request))
}

// Refuses any query parameter.
pub type NoQuery {}

pub NoQuery is http.Input {
  source = :request
  fn read(request: http.Request, _name: Str) -> NoQuery {
    if parameters(request).first() is some(sent) { fail unknown(sent) }
    NoQuery {}
  }
}

fn parameters(request: http.Request) -> List<url.Param> {
  (_, query) = request.target().cut('?')
  url.parse_query(query else "")
}

fn unknown(sent: url.Param) -> error.Error {
  error.with_field(error.bad_request("there's no such parameter"), sent.name)
}

// ## Text

// A new account's or user's name. Saved ones are read as Text, since older ones may not fit.
pub type Name = Text
  where 1 <= it.char_count() <= 200,
    is_legible(it), "can't be all white space, or have a control character"

// `is_blank` would also refuse zero-width characters, which aren't white space.
fn is_legible(name: Str) -> Bool {
  chars = name.char_list()
  chars.any(char => not char.is_space())
    and not chars.any(char => Int(char) is 0..=0x1f | 0x7f..=0x9f)
}

// Why a line is refused, or a charge is corrected, voided or restored.
pub type Reason = Text where 1 <= it.char_count() <= 2000

// A tracking number or a customs entry. Each has one spelling, so that a unique key stops a repeat.
pub type Reference = Text where is_reference(it), "must be 1 to 40 capital letters and digits"

fn is_reference(text: Str) -> Bool {
  1 <= text.size <= 40 and text.bytes.all(byte => byte is 'A'..='Z' | '0'..='9')
}
