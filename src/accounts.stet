// The carrier's customers, any of whom can be a parcel's sender, its receiver or a third party.
import error
import json { Json }
import sql { Row }
import server/db { Page, Tx }
import server/http { Created }
import server/row
import server/verbs { Verbs }
import ./access { AccountId, Requester, Staff, Viewer }
import ./contracts
import ./inputs { Name, NoFilter, Paging }
import ./pricing { Rates }

pub fn add_routes(edit router: http.Router<Requester>) {
  router.change("POST /accounts", add_account)
  router.query("GET /accounts", list_accounts)
}

pub data Account is Json, Row { id: AccountId, name: Text, refusal_days: Int }

// Fails with 404 if there's no such account.
pub fn find(staff: Staff, edit tx: Tx, id: AccountId) -> Account {
  tx.find<Account>(access.accounts(staff), id)
    else fail error.not_found("there's no account {id.value}")
}

type RefusalDays = Int where 1 <= it <= 3650
data NewAccount is Json { name: Name, rates: Rates, refusal_days: RefusalDays = 30 }

fn add_account(staff: Staff, edit tx: Tx, new: NewAccount) -> Created<Account> {
  account = row.required(tx.execute_one<Account>("""
    insert into {access.accounts(staff)} (name, refusal_days)
    values ({new.name}, {new.refusal_days}) returning *
    """))

  _ = contracts.add(staff, edit tx, account.id, none, new.rates)
  Created(account)
}

fn list_accounts(
  viewer: Viewer,
  edit tx: Tx,
  paging: Paging,
  request: http.Request,
) -> Page<Account> {
  tx.page<Account>(viewer.accounts(), "id", paging.page(NoFilter {}, request))
}
