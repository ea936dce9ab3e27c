import ./control { agents, controller, controls, votes }
import ./samples { bare_town, give, set_cash, tangled_town }

fn by_ladders(count: Count, company: Company) -> Deal {
  Deal { holder: :company(:ladders), company, count }
}

// Mrs. Vane holds 51 shares of the Hatters, which holds `count` of the Bakery.
fn town_with_rival(count: Int) -> Town {
  var town = bare_town()
  set_cash(edit town, :ladders, 50_000)
  give(edit town, :tycoon(:vane), 51, :hatters)
  give(edit town, :company(:hatters), count, :bakery)
  town
}

test "a company spends its cash, and then borrows" {
  var town = bare_town()
  set_cash(edit town, :ladders, 1_000)
  expect buy(edit town, :you, by_ladders(51, :bakery))
    == Quote { price: 80, cost: 4_080, pried: none }
  expect town.loan(:company(:ladders)) == 3_080
  expect controller(town.register, :bakery) == :you
}

test "the bank lends up to half of the assets, counting the new shares, and not a dollar more" {
  var town = bare_town()
  expect quote(town, :you, by_ladders(60, :laundry)).cost == 6_000
  set_cash(edit town, :ladders, -1)
  expect quote(town, :you, by_ladders(60, :laundry)) fails Refusal.too_dear(:company(:ladders), 1)
}

test "the bank lends nothing to a person" {
  deal = Deal { holder: :tycoon(:you), company: :bakery, count: 1 }
  expect quote(bare_town(), :you, deal) fails Refusal.too_dear(:tycoon(:you), 80)
}

test "you can't deal for a company that you don't control" {
  var town = town_with_rival(51)
  deal = Deal { holder: :company(:hatters), company: :bakery, count: 1 }
  expect buy(edit town, :you, deal) fails Refusal.not_yours(:company(:hatters))
  expect sell(edit town, :you, deal) fails Refusal.not_yours(:company(:hatters))
}

test "fifty votes don't let you deal for a company, and fifty-one do" {
  var town = bare_town()
  give(edit town, :company(:ladders), 50, :dairy)
  give(edit town, :company(:dairy), 5, :bakery)
  deal = Deal { holder: :company(:dairy), company: :bakery, count: 1 }
  expect buy(edit town, :you, deal) fails Refusal.not_yours(:company(:dairy))
  expect sell(edit town, :you, deal) fails Refusal.not_yours(:company(:dairy))

  give(edit town, :tycoon(:you), 1, :dairy)
  expect buy(edit town, :you, deal) succeeds
  expect sell(edit town, :you, deal) succeeds
}

test "a circle is refused, however much money there is" {
  var town = bare_town()
  give(edit town, :company(:ladders), 51, :bakery)
  set_cash(edit town, :bakery, 50_000)
  deal = Deal { holder: :company(:bakery), company: :ladders, count: 1 }
  expect buy(edit town, :you, deal) fails Refusal.circular(:company(:bakery), :ladders)
}

test "a circle through all twelve companies is refused, even where it would take a raid" {
  var town = bare_town()
  for at in 1..Company.all.size {
    give(edit town, :company(Company.all[at - 1]), 51, Company.all[at])
  }

  give(edit town, :tycoon(:vane), 49, :ladders)
  before = copy town
  for company in Company.all {
    deal = Deal { holder: :company(:power), company, count: 1 }
    expect buy(edit town, :you, deal) fails Refusal.circular(:company(:power), _)
  }

  expect town == before
}

test "a raid pays half as much again for every share, and pays those that it takes them from" {
  var town = town_with_rival(51)
  expect quote(town, :you, by_ladders(49, :bakery)).price == 80
  terms = buy(edit town, :you, by_ladders(51, :bakery))
  expect terms
    == Quote { price: 120, cost: 6_120, pried: Pried { from: :company(:hatters), count: 2 } }
  expect town.cash(:company(:hatters)) == 240
  expect controller(town.register, :bakery) == :you
}

test "sixty-one shares are too many for one raid, but sixty aren't" {
  expect quote(town_with_rival(61), :you, by_ladders(51, :bakery)) fails Refusal.too_few(
    :bakery,
    49,
  )
  expect quote(town_with_rival(60), :you, by_ladders(50, :bakery)).pried?.count == 10
}

test "a tycoon's own shares are safe until they're down to one company" {
  expect quote(town_with_rival(51), :you, by_ladders(51, :hatters)) fails Refusal.too_few(
    :hatters,
    49,
  )
  expect quote(town_with_rival(50), :you, by_ladders(51, :hatters)).pried?.from
    == Holder.tycoon(:vane)
}

test "you can't raid your own companies" {
  var town = bare_town()
  give(edit town, :company(:ladders), 100, :bakery)
  expect quote(town, :you, Deal {
    holder: :tycoon(:you),
    company: :bakery,
    count: 1,
  }) fails Refusal.too_few(:bakery, 0)
}

test "a sale brings in the usual price" {
  var town = bare_town()
  give(edit town, :company(:ladders), 51, :bakery)
  expect sell(edit town, :you, by_ladders(52, :bakery)) fails Refusal.more_than_held(51)
  sell(edit town, :you, by_ladders(1, :bakery))
  expect town.cash(:company(:ladders)) == 80
  expect controller(town.register, :bakery) is none
}

test "a raid pries from the largest holder, and from nobody else" {
  var town = town_with_rival(30)
  give(edit town, :company(:hotel), 45, :bakery)
  expect quote(town, :you, by_ladders(35, :bakery)).pried
    == Pried { from: :company(:hotel), count: 10 }
  expect quote(town, :you, by_ladders(36, :bakery)) fails Refusal.too_few(:bakery, 35)
}

test "no purchase leaves its buyer over the loan limit, or breaks a stake of sixty-one" (
  seed: Int,
  tycoon: Tycoon,
  count: Count,
) {
  before = tangled_town(seed)
  for holder in agents(before.register, tycoon) {
    for company in Company.all {
      var town = copy before
      _ = buy(edit town, tycoon, Deal { holder, company, count }) catch _ { continue }
      expect town.spare(holder) >= 0
      for other in Tycoon.all {
        if votes(before.register, other, company) >= 61 {
          expect controls(town.register, other, company)
        }
      }
    }
  }
}
