import ./samples { bare_town, give, set_cash, tangled_town }

// Your Ladder Factory holds `count` shares of the Power Station, and Mrs. Vane's Hatters is rich.
fn town_at_risk(count: Int) -> Town {
  var town = bare_town()
  give(edit town, :company(:ladders), count, :power)
  give(edit town, :tycoon(:vane), 51, :hatters)
  set_cash(edit town, :hatters, 40_000)
  town
}

const raid = Plan { tycoon: :vane, buyer: :company(:hatters), company: :power }

test "Mrs. Vane goes for a company that you hold thinly" {
  town = town_at_risk(51)
  expect make_plans(town) == [raid]
  expect raid.deal(town)?.count == 51
}

test "sixty-one shares foil a raid, and turn her to a company that's free" {
  expect raid.deal(town_at_risk(59)) is not none
  town = town_at_risk(61)
  expect raid.deal(town) is none
  expect make_plans(town) == [Plan { ..raid, company: :tramway }]
  expect make_plans(town)[0].deal(town)?.count == 61
}

test "a rival with no money has no plan" {
  var town = town_at_risk(51)
  set_cash(edit town, :hatters, -6_000)
  expect make_plans(town) == []
}

test "other boards pay off their loans first, and yours does as it's told" {
  var town = town_at_risk(51)
  town.payouts.fill(:strip)
  set_cash(edit town, :bakery, -1)
  set_other_payouts(edit town)
  expect [Company.power, :hatters, :bakery].map(it => town.payout(it)) == [:strip, :half, :nothing]
}

test "left alone, each bid wins its company, spares the other rival, and is within its nerve" (
  seed: Int,
) {
  var town = tangled_town(seed)
  for plan in make_plans(town) {
    (friend, nerve) = if plan.tycoon == :vane { (Tycoon.grubb, 60) } else { (:vane, 100) }
    after = plan.outcome(town) else panic("a bid was foiled with nobody in its way")
    expect controller(town.register, plan.company) != plan.tycoon
    expect controller(after.register, plan.company) == plan.tycoon
    expect commanded(after, friend) >= commanded(town, friend)
    expect after.loan(plan.buyer) * 100 <= after.credit_limit(plan.buyer) * nerve
    town = after
  }
}

test "a bid is foiled once its buyer has changed hands" {
  var town = town_at_risk(51)
  town.register.transfer(:hatters, :tycoon(:vane), :townsfolk, 1)
  expect raid.deal(town) is none
}

test "Mrs. Vane would sooner take a company from you than get a larger one that's free" {
  var town = bare_town()
  give(edit town, :company(:ladders), 51, :foundry)
  give(edit town, :tycoon(:vane), 51, :hatters)
  set_cash(edit town, :hatters, 40_000)
  expect best_plan(town, :vane)?.company == Company.foundry

  // Col. Grubb bears no grudge.
  town.register.transfer(:hatters, :tycoon(:vane), :tycoon(:grubb), 51)
  expect best_plan(town, :grubb)?.company == Company.power
}
