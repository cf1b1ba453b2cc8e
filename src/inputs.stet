// What several routes read from a request.
import server/http
import server/owned
import ./access { AccountId }

// A list's `after` and `limit`, from the query string.
pub type Paging = owned.Wanted<100>

pub data OfAccount is http.Query { account_id: AccountId? }

// A new account's or user's name. Saved ones are read as Text, since older ones may not fit.
pub type Name = Text
  where 1 <= it.char_count() <= 200,
    is_legible(it), "can't be all white space, or have a control character"

// `is_blank` would also refuse zero-width characters, which aren't white space.
fn is_legible(name: Str) -> Bool {
  chars = name.char_list()
  chars.any(char => not char.is_space())
    and not chars.any(char => Int(char) is 0..=0x1f | 0x7f..=0x9f)
}

// Why a line is refused, or a charge is corrected, voided or restored.
pub type Reason = Text where 1 <= it.char_count() <= 2000

// A tracking number or a customs entry. Each has one spelling, so that a unique key stops a repeat.
pub type Reference = Text where is_reference(it), "must be 1 to 40 capital letters and digits"

fn is_reference(text: Str) -> Bool {
  1 <= text.size <= 40 and text.bytes.all(byte => byte is 'A'..='Z' | '0'..='9')
}
