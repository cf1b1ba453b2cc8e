// What a parcel can be charged for, and what that costs under a contract.
import json { Json }
import sql { Row }

// All amounts are in the carrier's one currency.
pub type Money = Decimal(2)
pub type Rate = Money where 0 <= it <= 100_000
pub type DutyPaid = Money where 0 < it <= 100_000_000
pub type Grams = Int where 1 <= it <= 5_000_000

// Each kind can be billed to a different account, and is authorized separately.
pub type Kind = transport | duty | handling
pub Kind is Json
pub Kind is Row

pub type Service = dangerous_goods | dry_ice | oversize | saturday_delivery
pub Service is Json
pub Service is Row

pub type Item = transport | duty(DutyPaid) | handling(Service)

pub data Rates is Json, Row {
  transport_base: Rate,
  transport_per_kg: Rate,
  dangerous_goods: Rate,
  dry_ice: Rate,
  oversize: Rate,
  saturday_delivery: Rate,
}

fn Rates.fee(self, service: Service) -> Rate {
  match service {
    :dangerous_goods => @dangerous_goods
    :dry_ice => @dry_ice
    :oversize => @oversize
    :saturday_delivery => @saturday_delivery
  }
}

// Each kilogram that's begun is billed.
fn billable_kg(weight: Grams) -> Int {
  claim (result - 1) * 1000 < weight <= result * 1000

  weight.ceil_div(1000)
}

// The tariff as README.md gives it. It calls none of the code, so that one slip can't change both.
pub spec fn is_contract_price(amount: Money, item: Item, weight: Grams, rates: Rates) -> Bool {
  match item {
    :transport => amount == rates.transport_base + rates.transport_per_kg * ((weight + 999) / 1000)
    :duty(paid) => amount == paid
    :handling(:dangerous_goods) => amount == rates.dangerous_goods
    :handling(:dry_ice) => amount == rates.dry_ice
    :handling(:oversize) => amount == rates.oversize
    :handling(:saturday_delivery) => amount == rates.saturday_delivery
  }
}

pub fn price(item: Item, weight: Grams, rates: Rates) -> Money {
  claim is_contract_price(result, item, weight, rates)
  claim if item is :duty(paid) { result == paid }
  claim result >= 0
  claim never panics

  match item {
    :transport => rates.transport_base + rates.transport_per_kg * billable_kg(weight)
    :duty(paid) => paid
    :handling(service) => rates.fee(service)
  }
}
