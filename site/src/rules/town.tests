import ./samples { bare_town, give, set_cash }

test "a price counts works, cash and holdings, less the loan" {
  var town = bare_town()
  set_cash(edit town, :bakery, 2_000)
  set_cash(edit town, :ladders, -3_000)
  give(edit town, :company(:ladders), 51, :bakery)
  expect town.price(:bakery) == 100
  expect town.assets(:ladders) == 6_000 + 5_100
  expect town.price(:ladders) == 81
  expect town.spare(:company(:ladders)) == 5_550 - 3_000
}

test "a crash cuts the value of works, but not of cash or of loans" {
  var town = bare_town()
  set_cash(edit town, :bakery, 2_000)
  set_cash(edit town, :laundry, -4_000)
  town.weather = :crash
  expect town.price(:bakery) == 52 + 20
  expect town.price(:laundry) == 65 - 40
  expect town.spare(:company(:laundry)) == -750
}

test "a company that owes more than it has still has a price" {
  var town = bare_town()
  set_cash(edit town, :laundry, -50_000)
  expect town.price(:laundry) == 20
}
