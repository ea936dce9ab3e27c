import ./cast { Company }
import ./control { agents, controls, votes }
import ./deals { Count }
import ./distress { Sale }
import ./game { Game, Move }
import ./outlook { Outlook }
import ./samples {
  bare_town, give, indebted_town, inside_sale, lends, played, set_cash, two_stakes,
}

const you = Holder.tycoon(:you)

// The Ladder Factory has sold the Dairy all of its Bakery.
fn restacked() -> Game {
  played(two_stakes() + [inside_sale(:ladders, 61, :bakery, :dairy)])
}

fn cash_and_limit(game: Game, company: Company) -> (Int, Int) {
  (game.town.cash(:company(company)), game.town.credit_limit(:company(company)))
}

// What `company` was forced to sell in the last year that ended.
fn forced_sales(game: Game, company: Company) -> List<Sale> {
  game.reports[game.reports.size - 1].items.flat_map(item => {
    if item.news is :sold(seller, _, sales) and seller == company { sales } else { [] }
  })
}

test "an inside sale pays off the seller's loan, takes a purchase, and changes no price" {
  before = played(two_stakes())
  expect before.town.loan(:company(:ladders)) == 19_866 and Outlook(before).forecasts[0].kept == 2
  expect before.after(inside_sale(:ladders, 62, :bakery, :dairy)) fails Refusal.more_than_held(61)
  game = restacked()
  expect cash_and_limit(game, :ladders) == (-9_374, 16_084)
  expect cash_and_limit(game, :dairy) == (12_408, 15_246)
  for town in [before.town, game.town] {
    expect [Company.ladders, :dairy, :bakery].map(it => town.price(it)) == [227, 429, 172]
    expect town.held(:townsfolk, :bakery) == 39
  }

  expect game.town.held(:company(:dairy), :bakery) == 61 and Outlook(game).forecasts[0].kept == 3
  expect game.purchases_left == 1 and game.undone() == before
}

test "a stake on the right rung comes through the slump" {
  saved = restacked().after(:end_year).after(:end_year)
  expect [Company.ladders, :dairy, :bakery].all(it => forced_sales(saved, it).is_empty())
  expect saved.town.loan(:company(:ladders)) == 8_987
  expect saved.town.cash(:company(:dairy)) == 14_374

  left = played(two_stakes()).after(:end_year).after(:end_year)
  expect forced_sales(left, :ladders).map(it => (it.company, it.count)) == [(Company.bakery, 6)]
  expect left.town.loan(:company(:ladders)) == 19_687
}

test "the buyer borrows within its limit, and a slump can then make it sell" {
  var game = played(two_stakes()).after(:end_year)
  expect game.play(inside_sale(:ladders, 61, :dairy, :bakery)) fails Refusal.too_dear(
    :company(:bakery),
    35,
  )
  game.play(inside_sale(:ladders, 60, :dairy, :bakery))
  expect game.town.cash(:company(:ladders)) == 8_559
  expect cash_and_limit(game, :bakery) == (-18_500, 18_700)
  game.play(:end_year)
  expect forced_sales(game, :bakery).map(it => (it.company, it.count, it.price))
    == [(Company.dairy, 12, 324)]
  expect not controls(game.town.register, :you, :dairy)
}

test "you buy with your own cash and sell in your own name, until the purchases run out" {
  var game = restacked().after(:end_year)
  one = Deal { holder: :company(:dairy), company: :bakery, count: 1 }
  expect game.town.cash(you) == 204
  expect game.play(:sell_inside(Deal { ..one, count: 2 }, you)) fails Refusal.too_dear(
    :tycoon(:you),
    174,
  )
  game.play(:sell_inside(one, you))
  expect game.town.cash(you) == 15
  game.play(:sell_inside(Deal { ..one, holder: you }, :company(:ladders)))
  expect game.town.cash(you) == 204 and game.town.loan(:company(:ladders)) == 8_987

  expect game.play(inside_sale(:dairy, 1, :bakery, :ladders)) fails Refusal.no_purchases_left
  game.play(:sell(one))
  expect game.town.cash(:company(:dairy)) == 14_030
}

test "part of a stake is sold to a lender, and the IOU stays as it is" {
  game = played(
    two_stakes() + [lends(:dairy, 5_000, :ladders), inside_sale(:ladders, 30, :bakery, :dairy)]
  )
  both = [Holder.company(:ladders), :company(:dairy)]
  expect both.map(it => game.town.cash(it)) == [-9_706, 12_740]
  expect both.map(it => game.town.held(it, :bakery)) == [31, 30]
  expect game.town.ious.owed(:company(:dairy), :ladders) == 5_000
  expect controls(game.town.register, :you, :bakery)
}

test "the seller and the buyer are two holders on your side, and make no circle" {
  game = restacked()
  one = Deal { holder: :company(:dairy), company: :bakery, count: 1 }
  for buyer in [Holder.townsfolk, :tycoon(:vane), :company(:hatters), :company(:power)] {
    expect game.after(:sell_inside(one, buyer)) fails Refusal.not_yours(buyer)
  }

  hers = Deal { holder: :tycoon(:vane), company: :hatters, count: 1 }
  expect game.after(:sell_inside(hers, :company(:dairy))) fails Refusal.not_yours(:tycoon(:vane))
  expect game.after(:sell_inside(one, one.holder)) fails Refusal.sells_to_itself
  for buyer in [Company.ladders, :dairy, :bakery] {
    flagship = Deal { holder: you, company: :ladders, count: 1 }
    expect game.after(:sell_inside(flagship, :company(buyer))) fails Refusal.circular(
      :company(buyer),
      :ladders,
    )
  }
}

test "it's no raid when the townsfolk have none, and the bank lends not a dollar too much" {
  var town = bare_town()
  give(edit town, :company(:ladders), 51, :bakery)
  give(edit town, :company(:ladders), 100, :laundry)
  deal = Deal { holder: :company(:ladders), company: :laundry, count: 80 }
  set_cash(edit town, :bakery, -1)
  expect sell_inside(edit town, deal, :company(:bakery)) fails Refusal.too_dear(
    :company(:bakery),
    1,
  )
  set_cash(edit town, :bakery, 0)
  sell_inside(edit town, deal, :company(:bakery))
  expect town.loan(:company(:bakery)) == 8_000 and town.cash(:company(:ladders)) == 8_000
}

// A slow model of "Selling to your own side" in README.md. It gives the town after a sale, or none
// if that's refused. Unlike the code, it makes the sale first, and only then asks the bank.
fn sold_by_hand(before: Town, deal: Deal, buyer: Holder) -> Town? {
  if buyer == deal.holder { return none }
  var town = copy before
  town.register.transfer(deal.company, deal.holder, buyer, deal.count) catch _ { return none }
  town.pay(buyer, deal.holder, deal.count * before.price(deal.company))
  if town.spare(buyer) >= 0 { town } else { none }
}

test "in any town, a sale matches one made by hand, and changes no price or vote" (
  seed: Int,
  wanted: Count,
) {
  set_time_limit(120s)
  before = indebted_town(seed)
  yours = agents(before.register, :you)
  for seller in yours {
    for company in before.holdings(seller) {
      deal = Deal { holder: seller, company, count: min(wanted, before.held(seller, company)) }
      for buyer in yours {
        var town = copy before
        sell_inside(edit town, deal, buyer) catch _ {
          expect sold_by_hand(before, deal, buyer) is none and town == before
          continue
        }

        expect sold_by_hand(before, deal, buyer) == town
        for it in Company.all {
          expect town.price(it) == before.price(it)
          expect votes(town.register, :you, it) == votes(before.register, :you, it)
        }
      }
    }
  }
}
