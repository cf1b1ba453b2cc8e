// Each account's rates. A contract is never edited: a later one takes over from it.
import error
import json { Json }
import sql { Row }
import time
import server/db { Page, Tx }
import server/http { Created }
import server/row
import server/verbs { Verbs }
import ./access { AccountId, Requester, Staff, Viewer }
import ./accounts
import ./inputs { OfAccount, Paging }
import ./pricing { Rates }

pub fn add_routes(edit router: http.Router<Requester>) {
  router.change("POST /accounts/:id/contracts", add_later_contract)
  router.query("GET /contracts", list_contracts)
}

// An account's opening contract has no start, so there's a price for a parcel of any date.
pub data Contract is Json, Row { id: Int, account_id: AccountId, starts_at: Moment?, rates: Rates }

pub fn add(
  staff: Staff,
  edit tx: Tx,
  account_id: AccountId,
  starts_at: Moment?,
  rates: Rates,
) -> Contract {
  row.required(tx.execute_one<Contract>("""
    insert into {access.contracts(staff)} (
      account_id, starts_at, transport_base, transport_per_kg,
      dangerous_goods, dry_ice, oversize, saturday_delivery)
    values (
      {account_id}, {starts_at}, {rates.transport_base}, {rates.transport_per_kg},
      {rates.dangerous_goods}, {rates.dry_ice}, {rates.oversize}, {rates.saturday_delivery})
    returning *
    """))
}

data NewContract is Json { starts_at: time.Timestamp?, rates: Rates }

fn add_later_contract(
  staff: Staff,
  edit tx: Tx,
  id: AccountId,
  new: NewContract,
) -> Created<Contract> {
  account = accounts.find(staff, edit tx, id)
  now = Clock.now()
  starts_at = new.starts_at?.moment() else now
  error.check(starts_at >= now, "a contract can't start in the past", code: "backdated")
  Created(add(staff, edit tx, account.id, starts_at, new.rates))
}

fn list_contracts(
  viewer: Viewer,
  edit tx: Tx,
  filter: OfAccount,
  paging: Paging,
  request: http.Request,
) -> Page<Contract> {
  filter.list(edit tx, viewer.contracts(), paging, request)
}
