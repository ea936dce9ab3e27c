import ./deals { Deal }
import ./distress { Sale }
import ./game { Game }
import ./ious { Amount }
import ./report { News }
import ./samples { bare_town, give, lends, played, purchase, repays, set_cash }
import ./year { close_books }

// The Ladder Factory has bought 51 shares of the Dairy, which has lent it `amount`.
fn propped_up(amount: Amount) -> Game {
  played([purchase(:ladders, 51, :dairy), lends(:dairy, amount, :ladders)])
}

fn of_both(figure: fn(Company) -> Int) -> (Int, Int) { (figure(:ladders), figure(:dairy)) }

fn owed_to_dairy(game: Game) -> Int { game.town.ious.owed(:company(:dairy), :ladders) }

test "lending pays off the loan first, takes a purchase, and changes no price or limit" {
  var game = played([purchase(:ladders, 51, :dairy)])
  before = copy game
  expect Amount.of(0) is none
  expect game.play(lends(:dairy, 22_001, :ladders)) fails Refusal.more_than_cash(
    :company(:dairy),
    22_000,
  )
  game.play(lends(:dairy, 10_000, :ladders))
  expect of_both(it => game.town.cash(:company(it))) == (4_580, 12_000)
  expect of_both(it => game.town.price(it)) == (220, 420)
  expect of_both(it => game.town.credit_limit(:company(it))) == (13_710, 10_000)
  expect game.play(lends(:dairy, 1, :ladders)) fails Refusal.no_purchases_left
  expect game.undone() == before and before.town.loan(:company(:ladders)) == 5_420
}

test "repaying takes no purchase, and leaves the town as if nothing had been lent" {
  var game = propped_up(10_000)
  expect game.play(repays(:ladders, 10_001, :dairy)) fails Refusal.more_than_owed(
    :company(:dairy),
    :ladders,
    10_000,
  )
  game.play(repays(:ladders, 6_000, :dairy))
  expect of_both(it => game.town.cash(:company(it))) == (-1_420, 18_000)
  expect owed_to_dairy(game) == 4_000
  game.play(repays(:ladders, 4_000, :dairy))
  expect game.town == played([purchase(:ladders, 51, :dairy)]).town
  game.play(:end_year)
  expect game.town.dividend(:ladders) == 3 and game.town.loan(:company(:ladders)) == 4_980
}

// The Ladder Factory holds the Dairy, which holds the Bakery. Each has $1,000, and so do you.
fn ladder_of_three() -> Town {
  var town = bare_town()
  give(edit town, :company(:ladders), 51, :dairy)
  give(edit town, :company(:dairy), 51, :bakery)
  for company in Company.all { set_cash(edit town, company, 1_000) }
  town.pay(:townsfolk, :tycoon(:you), 1_000)
  town
}

fn iou(lender: Company, amount: Amount, borrower: Company) -> Iou {
  Iou { lender: :company(lender), borrower, amount }
}

test "both sides have to be yours, and can't be the same company" {
  var town = ladder_of_three()
  town.pay(:townsfolk, :tycoon(:vane), 1_000)
  give(edit town, :company(:ladders), 50, :hotel)
  expect lend(edit town, iou(:hotel, 1, :ladders)) fails Refusal.side_not_yours
  expect lend(edit town, iou(:ladders, 1, :hotel)) fails Refusal.side_not_yours
  expect lend(edit town, iou(:dairy, 1, :dairy)) fails Refusal.lends_to_itself
  for lender in [Holder.tycoon(:vane), :townsfolk] {
    expect lend(edit town, Iou { lender, borrower: :dairy, amount: 1 }) fails Refusal.side_not_yours
  }
}

test "lending again adds to the IOU, and nobody borrows from the bank to lend" {
  var town = ladder_of_three()
  lend(edit town, iou(:ladders, 400, :bakery))
  lend(edit town, iou(:ladders, 600, :bakery))
  expect town.ious.all == [iou(:ladders, 1_000, :bakery)]
  expect lend(edit town, iou(:ladders, 1, :bakery)) fails Refusal.more_than_cash(
    :company(:ladders),
    0,
  )
}

test "a company can't lend to one that it owes, but IOUs make no circle" {
  var town = ladder_of_three()
  lend(edit town, iou(:ladders, 100, :dairy))
  expect lend(edit town, iou(:dairy, 1, :ladders)) fails Refusal.owes_borrower(
    :company(:dairy),
    :ladders,
  )
  lend(edit town, iou(:dairy, 200, :bakery))
  lend(edit town, iou(:bakery, 300, :ladders))
  expect [Company.ladders, :dairy, :bakery].map(it => town.ious.balance(:company(it)))
    == [-200, 100, 100]
}

test "an IOU counts against a share's price only down to the floor" {
  var town = ladder_of_three()
  set_cash(edit town, :dairy, 50_000)
  lend(edit town, iou(:dairy, 50_000, :bakery))
  set_cash(edit town, :bakery, 45_000)
  expect town.price(:bakery) == 80 + 450 - 500
  set_cash(edit town, :bakery, 0)
  expect town.price(:bakery) == 16
}

test "a lender that you've let go can still be repaid, but a borrower can't repay" {
  var game = propped_up(10_000)
  game.play(:sell(Deal { holder: :company(:ladders), company: :dairy, count: 1 }))
  game.play(repays(:ladders, 1, :dairy))
  game.play(:sell(Deal { holder: :tycoon(:you), company: :ladders, count: 1 }))
  expect game.play(repays(:ladders, 1, :dairy)) fails Refusal.side_not_yours
}

// Ends the year, and gives the news of its calls and of the Ladder Factory's forced sale.
fn end_year(edit game: Game) -> List<News> {
  game.play(:end_year)
  game.reports[game.reports.size - 1].items
    .map(item => item.news)
    .filter(news => news is :called(_) | :sold(:ladders, _, _))
}

test "an IOU pays interest, stops its borrower's dividend, and is called when its lender is raided" {
  var game = propped_up(10_000)
  expect end_year(edit game) == []
  expect of_both(it => game.town.profit(it)) == (721, 2_300)
  expect of_both(it => game.town.dividend(it)) == (0, 11) and game.town.payout(:ladders) == :half
  expect of_both(it => game.town.cash(:company(it))) == (5_301, 13_200)
  expect of_both(it => game.town.price(it)) == (233, 432) and owed_to_dairy(game) == 10_000
  expect game.play(lends(:ladders, 1, :dairy)) fails Refusal.owes_borrower(
    :company(:ladders),
    :dairy,
  )

  expect end_year(edit game) == [News.called(iou(:dairy, 10_000, :ladders))]
  expect of_both(it => game.town.cash(:company(it))) == (-2_866, 24_600)
  expect game.town.profit(:ladders) == 1_037 and game.town.dividend(:ladders) == 5
  expect game.town.cash(:tycoon(:you)) == 255 and game.town.ious.all == []
}

test "a repayment stops at the loan limit, but a call goes past it and forces a sale" {
  var game = propped_up(22_000)
  game.play(:end_year)
  game.play(purchase(:ladders, 61, :brewery))
  expect game.town.loan(:company(:ladders)) == 11_755
  expect game.town.credit_limit(:company(:ladders)) == 28_397
  expect game.after(repays(:ladders, 16_642, :dairy)).town.loan(:company(:ladders)) == 28_397
  expect game.play(repays(:ladders, 16_643, :dairy)) fails Refusal.beyond_limit(:ladders, 16_642)

  sale = Sale { seller: :ladders, company: :dairy, count: 1, price: 385, short: 290 }
  expect end_year(edit game)
    == [News.called(iou(:dairy, 22_000, :ladders)), :sold(:ladders, 290, [sale])]
  expect controls(game.town.register, :you, :brewery)
  expect game.town.loan(:company(:ladders)) == 31_115
}

fn eve_of_the_slump() -> Game {
  played([purchase(:ladders, 90, :dairy), :end_year, :end_year])
}

test "just enough money saves the bottom rung from a sale, and a dollar less doesn't" {
  var game = eve_of_the_slump().after(lends(:dairy, 1_799, :ladders))
  expect end_year(edit game) == []
  expect game.town.loan(:company(:ladders)) == 20_670
  expect game.town.credit_limit(:company(:ladders)) == 20_670

  game = eve_of_the_slump().after(lends(:dairy, 1_798, :ladders))
  expect end_year(edit game) is [:sold(_, _, [Sale { company: :dairy, count: 1, price: 324, .. }])]
}

test "you can lend from your own pocket, and a forced sale leaves the IOUs standing" {
  var game = eve_of_the_slump()
  yours = Iou { lender: :tycoon(:you), borrower: :ladders, amount: 51 }
  expect game.play(:lend(Iou { ..yours, amount: 52 })) fails Refusal.more_than_cash(
    :tycoon(:you),
    51,
  )
  game.play(:lend(yours))
  game.play(lends(:dairy, 1_000, :ladders))
  expect end_year(edit game) is [:sold(_, _, [Sale { company: :dairy, count: 3, .. }])]
  expect game.town.cash(:tycoon(:you)) == 2 and game.town.loan(:company(:ladders)) == 20_462
  expect game.town.ious.all == [yours, iou(:dairy, 1_000, :ladders)]
}

test "interest is rounded down on the whole IOU, and not on each sum that was lent" {
  var town = ladder_of_three()
  for _ in 0..2 { lend(edit town, iou(:dairy, 19, :bakery)) }
  pay_interest(edit town)
  expect (town.profit(:dairy), town.profit(:bakery)) == (1, -1)
}

test "control that's lost in a forced sale brings the call a year later, unless it's won back" {
  wins_it_back = each(false, true)
  var town = ladder_of_three()
  lend(edit town, iou(:ladders, 1_000, :bakery))

  // The Ladder Factory is short, and sells shares of the Dairy since it can't call the IOU in.
  set_cash(edit town, :ladders, -10_000)
  expect close_books(edit town, :slump).calls == []
  expect not controls(town.register, :you, :bakery) and town.ious.all.size == 1

  if wins_it_back {
    give(edit town, :tycoon(:you), 51 - town.held(:company(:ladders), :dairy), :dairy)
  }

  expect close_books(edit town, :fair).calls.map(call => call.iou)
    == (if wins_it_back { [] } else { [iou(:ladders, 1_000, :bakery)] })
}
