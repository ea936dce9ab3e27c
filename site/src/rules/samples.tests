// Small towns for the tests of the rules, whose figures can be worked out by hand.
import random
import ./cast { Company, Holder, Tycoon }
import ./control { agents }
import ./deals { Count, Deal }
import ./founding { first_town }
import ./game { Game, Move }
import ./ious { Amount, Iou }
import ./town { Payout, Town }

// Nobody has any money, and you hold 51 shares of the Ladder Factory.
pub fn bare_town() -> Town {
  var town = Town {}
  give(edit town, :tycoon(:you), 51, :ladders)
  town
}

pub fn give(edit town: Town, holder: Holder, count: Int, company: Company) {
  town.register.transfer(company, :townsfolk, holder, count)
}

pub fn set_cash(edit town: Town, company: Company, dollars: Int) {
  town.purses[Holder.company(company).seat()] = dollars
}

// A town that no game would reach so soon: it has tall ladders, crossed holdings and heavy loans.
pub fn tangled_town(seed: Int) -> Town {
  var dice = random.new(seed), town = Town {}
  var holders = Tycoon.all.map(tycoon => Holder.tycoon(tycoon))
  for company in dice.sample(Company.all, 12) {
    // Each is held only by those that came before it, so there are no circles.
    for holder in dice.sample(holders, 3) {
      wanted = [1, 10, 25, 26, 50, 51, 51, 61][dice.below(8)]
      count = min(wanted, town.held(:townsfolk, company))
      if count > 0 { give(edit town, holder, count, company) }
    }

    town.pay(:townsfolk, :company(company), dice.between(-company.works * 3 / 2, company.works))
    town.payouts[Int(company)] = Payout.all[dice.below(4)]
    holders.push(:company(company))
  }

  town
}

// A tangled town with up to sixteen IOUs, which is as many as a game can have. Most are between
// holders that are yours, if there are any.
pub fn indebted_town(seed: Int) -> Town {
  var dice = random.stream(seed, 1), town = tangled_town(seed)
  yours = agents(town.register, :you)
  holders = yours + yours + yours + Company.all.map(it => Holder.company(it))
  for _ in 0..16 {
    (lender, debtor) = (holders[dice.below(holders.size)], holders[dice.below(holders.size)])
    :company(borrower) = debtor else continue
    if lender == debtor { continue }
    if lender is :company(it) and town.ious.owed(debtor, it) > 0 { continue }
    town.ious.add(Iou { lender, borrower, amount: dice.between(1, 20_000) })
  }

  town
}

pub fn purchase(buyer: Company, count: Count, company: Company) -> Move {
  :buy(Deal { holder: :company(buyer), company, count })
}

pub fn lends(lender: Company, amount: Amount, borrower: Company) -> Move {
  :lend(Iou { lender: :company(lender), borrower, amount })
}

pub fn repays(borrower: Company, amount: Amount, lender: Company) -> Move {
  :repay(Iou { lender: :company(lender), borrower, amount })
}

pub fn inside_sale(seller: Company, count: Count, company: Company, buyer: Company) -> Move {
  :sell_inside(Deal { holder: :company(seller), company, count }, :company(buyer))
}

// That many years end, with no other move.
pub fn idle_years(count: Size) -> List<Move> { List.filled(count, Move.end_year) }

pub fn played(moves: [Move]) -> Game {
  var game = Game(first_town)
  for move in moves { game.play(move) }
  game
}

// An opening that leaves the Ladder Factory with two stakes and a heavy loan, in 1923.
pub fn two_stakes() -> List<Move> {
  [purchase(:ladders, 61, :dairy), purchase(:ladders, 61, :bakery), :end_year]
}

// The Ladder Factory borrows nearly all that it can to buy 90 of the Dairy, and then `years` go by.
pub fn overstretched(years: Size) -> List<Move> {
  [purchase(:ladders, 90, :dairy)] + idle_years(years)
}

// In 1925, a fair year would make the Ladder Factory sell the Bakery, and the crash wouldn't.
pub fn fair_weather_trap() -> List<Move> {
  [
    purchase(:ladders, 51, :laundry), purchase(:laundry, 51, :hotel), :end_year,
    purchase(:ladders, 51, :brewery), :end_year, purchase(:ladders, 61, :bakery), :end_year,
  ]
}

// In 1923, fifty shares of the Brewery would then leave the Ladder Factory worse off in a boom than
// in the crash.
pub fn before_boom_trap() -> List<Move> {
  [
    purchase(:ladders, 51, :dairy), lends(:dairy, 22_000, :ladders), :end_year,
    purchase(:ladders, 51, :bakery),
  ]
}

fn set_payouts(payout: Payout, companies: [Company]) -> List<Move> {
  companies.map(company => Move.set_payout(company, payout))
}

// A way to win all of the first town, which a search found.
pub fn winning_moves() -> List<Move> {
  small = [Company.bakery, :laundry, :hatters, :pickles, :foundry]
  years: List<(List<Move>, List<Move>)> = [
    (
      [purchase(:ladders, 61, :dairy), purchase(:dairy, 51, :power)],
      set_payouts(:nothing, [:ladders, :dairy, :power]),
    ),
    (
      [purchase(:power, 61, :tramway), purchase(:tramway, 61, :brewery)],
      set_payouts(:nothing, [:brewery, :tramway]),
    ),
    ([purchase(:brewery, 51, :pickles)], set_payouts(:nothing, [:pickles])),
    (
      [purchase(:tramway, 51, :cinema), purchase(:laundry, 10, :pickles)],
      set_payouts(:nothing, [:laundry, :hotel]),
    ),
    (
      [purchase(:brewery, 51, :hatters), purchase(:pickles, 51, :bakery)],
      set_payouts(:nothing, [:bakery, :hatters]),
    ),
    ([purchase(:hotel, 51, :foundry), purchase(:power, 10, :hatters)], set_payouts(:strip, small)),
    ([purchase(:ladders, 10, :foundry)], set_payouts(:nothing, small)),
    ([], []),
  ]

  years.flat_map(((purchases, payouts)) => purchases + payouts + [Move.end_year])
}
