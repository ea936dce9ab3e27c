import ./samples { bare_town, give }

// By what they earn the Ladder Factory, the order is the Hotel (-$20), the Power Station ($90) and
// the Bakery ($204). By size, by price or by profit for each share, it would be different.
fn town_with_three_holdings() -> Town {
  var town = bare_town()
  for (count, company, profit) in [
    (51, Company.bakery, 400),
    (2, :hotel, -1_000),
    (3, :power, 3_000),
  ] {
    give(edit town, :company(:ladders), count, company)
    town.profits[Int(company)] = profit
  }

  town
}

fn sales_to_raise(short: Int) -> List<(Company, Int)> {
  var town = town_with_three_holdings()
  raise_cash(edit town, :ladders, short).map(sale => (sale.company, sale.count))
}

test "the least profitable holding goes first, and no more of it than is needed" {
  // In a fire sale, a share of the Hotel fetches $224, and one of the Power Station $320.
  expect sales_to_raise(0) == []
  expect sales_to_raise(224) == [(:hotel, 1)]
  expect sales_to_raise(225) == [(:hotel, 2)]
  expect sales_to_raise(449) == [(:hotel, 2), (:power, 1)]
  expect sales_to_raise(448 + 960 + 1) == [(:hotel, 2), (:power, 3), (:bakery, 1)]
}

test "a company that can't raise enough sells all that it holds" {
  var town = town_with_three_holdings()
  _ = raise_cash(edit town, :ladders, 1_000_000)
  expect town.holdings(:company(:ladders)) == []
  expect town.cash(:company(:ladders)) == 448 + 960 + 51 * 64
}

test "of two holdings that earn the same, the smaller company goes first" {
  var town = bare_town()
  give(edit town, :company(:ladders), 5, :power)
  give(edit town, :company(:ladders), 5, :dairy)
  expect selling_order(town, :company(:ladders)) == [:dairy, :power]
}
