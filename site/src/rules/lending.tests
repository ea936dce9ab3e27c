import ./deals { Deal }
import ./founding { first_town }
import ./game { Game, Move }
import ./ious { Amount }
import ./samples { bare_town, give, lends, purchase, repays, set_cash }

fn played(moves: [Move]) -> Game {
  var game = Game(first_town)
  for move in moves { game.play(move) }
  game
}

// The Ladder Factory has bought 51 shares of the Dairy, which has lent it `amount`.
fn propped_up(amount: Amount) -> Game {
  played([purchase(:ladders, 51, :dairy), lends(:dairy, amount, :ladders)])
}

fn of_both(figure: fn(Company) -> Int) -> (Int, Int) { (figure(:ladders), figure(:dairy)) }

fn owed_to_dairy(game: Game) -> Int { game.town.ious.owed(:company(:dairy), :ladders) }

test "lending pays off the loan first, takes a purchase, and changes no price or limit" {
  var game = played([purchase(:ladders, 51, :dairy)])
  before = copy game
  expect Amount.of(0) is none
  expect game.play(lends(:dairy, 22_001, :ladders)) fails Refusal.more_than_cash
  game.play(lends(:dairy, 10_000, :ladders))
  expect of_both(it => game.town.cash(:company(it))) == (4_580, 12_000)
  expect of_both(it => game.town.price(it)) == (220, 420)
  expect of_both(it => game.town.credit_limit(:company(it))) == (13_710, 10_000)
  expect game.play(lends(:dairy, 1, :ladders)) fails Refusal.no_deals_left
  expect game.undone() == before and before.town.loan(:company(:ladders)) == 5_420
}

test "repaying takes no purchase, and leaves the town as if nothing had been lent" {
  var game = propped_up(10_000)
  expect game.play(repays(:ladders, 10_001, :dairy)) fails Refusal.more_than_owed
  game.play(repays(:ladders, 6_000, :dairy))
  expect of_both(it => game.town.cash(:company(it))) == (-1_420, 18_000)
  expect owed_to_dairy(game) == 4_000
  game.play(repays(:ladders, 4_000, :dairy))
  expect game.town == played([purchase(:ladders, 51, :dairy)]).town
  game.play(:end_year)
  expect game.town.dividend(:ladders) == 3 and game.town.loan(:company(:ladders)) == 4_980
}

// The Ladder Factory holds the Dairy, which holds the Bakery. Each has $1,000, and so do you.
fn ladder_of_three() -> Town {
  var town = bare_town()
  give(edit town, :company(:ladders), 51, :dairy)
  give(edit town, :company(:dairy), 51, :bakery)
  for company in Company.all { set_cash(edit town, company, 1_000) }
  town.pay(:townsfolk, :tycoon(:you), 1_000)
  town
}

fn iou(lender: Company, amount: Amount, borrower: Company) -> Iou {
  Iou { lender: :company(lender), borrower, amount }
}

test "both sides have to be yours, and can't be the same company" {
  var town = ladder_of_three()
  town.pay(:townsfolk, :tycoon(:vane), 1_000)
  give(edit town, :company(:ladders), 50, :hotel)
  expect lend(edit town, iou(:hotel, 1, :ladders)) fails Refusal.not_yours
  expect lend(edit town, iou(:ladders, 1, :hotel)) fails Refusal.not_yours
  expect lend(edit town, iou(:dairy, 1, :dairy)) fails Refusal.lends_to_itself
  for lender in [Holder.tycoon(:vane), :townsfolk] {
    expect lend(edit town, Iou { lender, borrower: :dairy, amount: 1 }) fails Refusal.not_yours
  }
}

test "lending again adds to the IOU, and nobody borrows from the bank to lend" {
  var town = ladder_of_three()
  lend(edit town, iou(:ladders, 400, :bakery))
  lend(edit town, iou(:ladders, 600, :bakery))
  expect town.ious.all == [iou(:ladders, 1_000, :bakery)]
  expect lend(edit town, iou(:ladders, 1, :bakery)) fails Refusal.more_than_cash
}

test "a company can't lend to one that it owes, but IOUs make no circle" {
  var town = ladder_of_three()
  lend(edit town, iou(:ladders, 100, :dairy))
  expect lend(edit town, iou(:dairy, 1, :ladders)) fails Refusal.owes_borrower
  lend(edit town, iou(:dairy, 200, :bakery))
  lend(edit town, iou(:bakery, 300, :ladders))
  expect [Company.ladders, :dairy, :bakery].map(it => town.ious.balance(:company(it)))
    == [-200, 100, 100]
}

test "an IOU counts against a share's price only down to the floor" {
  var town = ladder_of_three()
  set_cash(edit town, :dairy, 50_000)
  lend(edit town, iou(:dairy, 50_000, :bakery))
  set_cash(edit town, :bakery, 45_000)
  expect town.price(:bakery) == 80 + 450 - 500
  set_cash(edit town, :bakery, 0)
  expect town.price(:bakery) == 16
}

test "a lender that you've let go can still be repaid, but a borrower can't repay" {
  var game = propped_up(10_000)
  game.play(:sell(Deal { holder: :company(:ladders), company: :dairy, count: 1 }))
  game.play(repays(:ladders, 1, :dairy))
  game.play(:sell(Deal { holder: :tycoon(:you), company: :ladders, count: 1 }))
  expect game.play(repays(:ladders, 1, :dairy)) fails Refusal.not_yours
}
