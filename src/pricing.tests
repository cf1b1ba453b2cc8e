const rates = Rates {
  transport_base: 10.00,
  transport_per_kg: 2.25,
  dangerous_goods: 40.00,
  dry_ice: 5.00,
  oversize: 30.00,
  saturday_delivery: 16.00,
}

test "transport is the base and each kilogram that's begun" {
  expect price(:transport, 1, rates) == 12.25
  expect price(:transport, 1000, rates) == 12.25
  expect price(:transport, 1001, rates) == 14.50
}

test "each handling service has its own flat fee" {
  fees = Service.all.map(service => price(:handling(service), 2500, rates).text())
  expect fees == ["40.00", "5.00", "30.00", "16.00"]
}

expect price(:duty(17.43), 2500, rates) == 17.43
