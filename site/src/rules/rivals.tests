import ./samples { bare_town, give, set_cash }

// Your Ladder Factory holds `count` shares of the Power Station, and Mrs. Vane's Hatters is rich.
fn town_at_risk(count: Int) -> Town {
  var town = bare_town()
  give(edit town, :company(:ladders), count, :power)
  give(edit town, :tycoon(:vane), 51, :hatters)
  set_cash(edit town, :hatters, 40_000)
  town
}

const raid = Plan { tycoon: :vane, buyer: :company(:hatters), company: :power }

test "Mrs. Vane goes for a company that you hold thinly" {
  town = town_at_risk(51)
  expect make_plans(town) == [raid]
  expect raid.deal(town)?.count == 51
}

test "sixty-one shares foil a raid, and turn her to a company that's free" {
  expect raid.deal(town_at_risk(59)) is not none
  town = town_at_risk(61)
  expect raid.deal(town) is none
  expect make_plans(town) == [Plan { ..raid, company: :tramway }]
  expect make_plans(town)[0].deal(town)?.count == 61
}

test "a rival with no money has no plan" {
  var town = town_at_risk(51)
  set_cash(edit town, :hatters, -6_000)
  expect make_plans(town) == []
}

test "other boards pay off their loans first, and yours does as it's told" {
  var town = town_at_risk(51)
  town.payouts.fill(:strip)
  set_cash(edit town, :bakery, -1)
  set_other_payouts(edit town)
  expect [Company.power, :hatters, :bakery].map(it => town.payout(it)) == [:strip, :half, :nothing]
}
