import ./control { empire }
import ./distress { selling_order }
import ./samples { bare_town, give, set_cash }
import ./town { Payout }

fn ladder_of_two() -> Town {
  var town = bare_town()
  give(edit town, :company(:ladders), 51, :dairy)
  town
}

test "a dividend comes down the whole ladder in one year, and thins as it comes" {
  var town = ladder_of_two()
  town.payouts.fill(:whole)
  _ = close_books(edit town, :fair)

  // The Dairy makes $1,800, and the Ladder Factory $660 of its own.
  expect town.dividend(:dairy) == 18
  expect town.profit(:ladders) == 660 + 51 * 18
  expect town.cash(:tycoon(:you)) == 51 * 15
}

test "each policy pays what it says" {
  for (payout, per_share) in [(Payout.nothing, 0), (:half, 9), (:whole, 18), (:strip, 68)] {
    var town = bare_town()
    set_cash(edit town, :dairy, 5_000)
    town.payouts[Int(Company.dairy)] = payout
    _ = close_books(edit town, :fair)
    expect town.dividend(:dairy) == per_share
    expect town.cash(:company(:dairy)) == 6_800 - 100 * per_share
  }
}

test "interest comes out of profit, and a loss pays no dividend" {
  var town = bare_town()
  set_cash(edit town, :hotel, -1_000)
  _ = close_books(edit town, :slump)
  expect town.profit(:hotel) == -2_240 - 70
  expect town.dividend(:hotel) == 0
}

test "a crash breaks a ladder that was built on loans" {
  var town = ladder_of_two()
  set_cash(edit town, :ladders, -6_000)
  sales = close_books(edit town, :crash).settlements.flat_map(it => it.sales)

  // The Dairy pays $3 a share, and is then worth $133 a share. The Ladder Factory owes
  // 6,000 + 420 + 360 - 153, and may only owe half of 3,900 + 51 * 133.
  expect sales == [Sale { seller: :ladders, company: :dairy, count: 13, price: 106, short: 1_286 }]
  expect empire(town.register, :you) == [:ladders]
}

test "cash that's stripped from above can save the rung below" {
  for (payout, companies) in [(Payout.nothing, 1), (:strip, 2)] {
    var town = ladder_of_two()
    set_cash(edit town, :ladders, -7_500)
    set_cash(edit town, :dairy, 6_000)
    town.payouts[Int(Company.dairy)] = payout
    _ = close_books(edit town, :crash)
    expect empire(town.register, :you).size == companies
  }
}

test "what's least profitable goes by the year that's ending, and not the one before" {
  var town = bare_town()
  give(edit town, :company(:ladders), 10, :bakery)
  give(edit town, :company(:ladders), 10, :hotel)
  _ = close_books(edit town, :boom)
  expect selling_order(town, :company(:ladders)) == [:bakery, :hotel]

  set_cash(edit town, :ladders, -3_000)
  sales = close_books(edit town, :crash).settlements.flat_map(it => it.sales)
  expect sales.map(sale => sale.company) == [:hotel]
}

test "any company sells if it's short of cash, and no other does" {
  debtor = each(Company.all)
  var town = Town {}
  held = if debtor == :bakery { Company.dairy } else { :bakery }
  for company in Company.all {
    if company != held { give(edit town, :company(company), 2, held) }
  }

  set_cash(edit town, debtor, -debtor.works)
  settlements = close_books(edit town, :fair).settlements
  expect settlements.flat_map(it => it.sales).map(sale => (sale.seller, sale.company, sale.count))
    == [(debtor, held, 2)]
  expect town.held(:townsfolk, held) == 80
}

test "a company that's right at its limit sells nothing, and one dollar over sells a share" {
  // After a slump it may owe half of 4,800 + 10 * 68. It makes $60, and pays $183 of interest.
  for (loan, count) in [(2_617, 0), (2_618, 1)] {
    var town = bare_town()
    give(edit town, :company(:ladders), 10, :bakery)
    town.payouts.fill(:nothing)
    set_cash(edit town, :ladders, -loan)
    expect close_books(edit town, :slump).settlements.sum(it => it.sales.sum(sale => sale.count))
      == count
  }
}
