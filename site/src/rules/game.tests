import random
import ./cast { Holder, Tycoon, all_holders }
import ./control { agents, empire, ownership, votes }
import ./deals { Count }
import ./founding { first_town }
import ./ious { Amount }
import ./samples { purchase, winning_moves }

test "the whole of the first town can be won, and kept through the crash" {
  var game = Game(first_town)
  for move in winning_moves() { game.play(move) }
  expect game.is_over() and empire(game.town.register, :you) == Company.all
  expect game.play(:end_year) fails Refusal.game_over
}

test "there are two purchases a year, and a refused one isn't counted" {
  var game = Game(first_town)
  expect game.play(purchase(:ladders, 100, :power)) fails Refusal.too_dear(_, _)
  game.play(purchase(:ladders, 51, :bakery))
  game.play(purchase(:bakery, 1, :dairy))
  expect game.play(purchase(:bakery, 1, :dairy)) fails Refusal.no_purchases_left
  game.play(:sell(Deal { holder: :company(:bakery), company: :dairy, count: 1 }))
  game.play(:end_year)
  expect game.purchases_left == 2 and game.year() == 1923
}

test "only your own companies' dividends can be set" {
  var game = Game(first_town)
  expect game.play(:set_payout(:hatters, :strip)) fails Refusal.not_yours(:company(:hatters))
}

test "a company's dividend can be set with fifty-one votes, and not with one or with fifty" {
  for count in [1, 50] {
    var game = Game(first_town)
    game.play(purchase(:ladders, count, :bakery))
    expect game.play(:set_payout(:bakery, :strip)) fails Refusal.not_yours(:company(:bakery))
  }

  game = replay(first_town, [purchase(:ladders, 51, :bakery), :set_payout(:bakery, :strip)])
  expect Company.all.filter(it => game.town.payout(it) == :strip) == [:bakery]
}

test "a circular purchase is refused, and doesn't use up a purchase" {
  var game = Game(first_town)
  game.play(purchase(:ladders, 51, :bakery))
  expect game.play(purchase(:bakery, 1, :ladders)) fails Refusal.circular(
    :company(:bakery),
    :ladders,
  )
  expect game.play(purchase(:bakery, 1, :bakery)) fails Refusal.circular(:company(:bakery), :bakery)
  expect game.purchases_left == 1
}

test "every town has one slump from 1924 to 1926, and a crash in 1929" (number: Int) {
  almanac = write_almanac(number)
  expect almanac.size == 8 and almanac[7] == :crash
  expect almanac.count(it => it.is_bad()) == 2 and almanac[2..5].has(:slump)
}

// A generated step is turned into a move that's likely to be allowed.
type Step =
  | take_over(u8, Company)
  | nibble(u8, Company, Count)
  | drop(u8, Count)
  | pay(Company, Payout)
  | wait
  | prop_up(u8, u8, Count)
  | pay_off(u8, Count)
  | hand_over(u8, u8, Count)

fn move_for(game: Game, step: Step) -> Move? {
  register = game.town.register
  yours = agents(register, :you)
  match step {
    :take_over(who, company) => {
      count = try Count.of(51 - votes(register, :you, company))
      Move.buy(Deal { holder: yours[Int(who) % yours.size], company, count })
    }
    :nibble(who, company, count) =>
      Move.buy(Deal { holder: yours[Int(who) % yours.size], company, count })
    :drop(who, count) => {
      holder = yours[Int(who) % yours.size]
      Move.sell(Deal { holder, company: try game.town.holdings(holder).last(), count })
    }
    :pay(company, payout) => Move.set_payout(company, payout)
    :wait => Move.end_year
    :prop_up(who, whom, percent) => {
      lender = yours[Int(who) % yours.size]
      :company(borrower) = yours[Int(whom) % yours.size] else return none
      Move.lend(Iou {
        lender,
        borrower,
        amount: try Amount.of(game.town.cash(lender) * percent / 100),
      })
    }
    :pay_off(which, percent) => {
      ious = game.town.ious.all
      if ious.is_empty() { return none }
      iou = ious[Int(which) % ious.size]
      Move.repay(Iou { ..iou, amount: try Amount.of(iou.amount * percent / 100) })
    }
    :hand_over(who, whom, wanted) => {
      holder = yours[Int(who) % yours.size]
      company = try game.town.holdings(holder).last()
      count = min(wanted, game.town.held(holder, company))
      Move.sell_inside(Deal { holder, company, count }, yours[Int(whom) % yours.size])
    }
  }
}

fn expect_sound(town: Town) {
  expect town.purses.sum() == 0
  for tycoon in Tycoon.all { expect town.cash(:tycoon(tycoon)) >= 0 }
  for company in Company.all {
    expect all_holders.sum(holder => town.held(holder, company)) == 100
    expect Tycoon.all.sum(tycoon => ownership(town.register, tycoon, company)) < 1.000001
  }
}

// Ends the year, and checks each thing that was reported.
fn end_year_and_check(edit game: Game) {
  game.play(:end_year)
  report = game.reports[game.reports.size - 1]
  for item in report.items {
    expect_sound(item.town)
    if item.news is :sold(seller, short, sales) {
      expect item.town.dividend(seller) == 0
      expect sales.sum(it => it.count * it.price) >= short
        or item.town.holdings(:company(seller)) == []
    }
  }
}

test "any game keeps its books straight to the end" (number: u16, steps: List<Step>) {
  set_time_limit(120s)
  var game = Game(number)
  for step in steps {
    move = move_for(game, step) else continue
    if game.is_over() { break }
    if move == :end_year {
      end_year_and_check(edit game)
      continue
    }

    before = copy game
    game.play(move) catch _ { expect game == before }
    expect_sound(game.town)
  }

  while not game.is_over() { end_year_and_check(edit game) }
}

test "undoing, going back a year and loading each give the game just as it was" (
  number: u16,
  steps: List<Step>,
) {
  set_time_limit(120s)
  var game = Game(number), new_years: List<Game> = [Game(number)]
  for step in steps {
    move = move_for(game, step) else continue
    before = copy game
    game.play(move) catch _ { continue }
    expect game.can_undo() == (move != :end_year)
    if game.can_undo() { expect game.undone() == before } else { new_years.push(game) }
  }

  expect replay(number, game.moves) == game
  for at, earlier in new_years { expect game.rewound(1922 + at) == earlier }
}

test "a rehearsal is what the year would really be, and doesn't give away when the slump is" (
  number: u16,
) {
  set_time_limit(120s)
  var game = Game(number)
  for weather in write_almanac(number) {
    has_slumped = game.reports.any(report => report.weather == :slump)
    expect game.threats() == (if has_slumped { [Weather.crash] } else { [Weather.slump, :crash] })
    rehearsal = game.rehearse(weather)
    game.play(:end_year)
    expect game.reports.last() == rehearsal
  }

  expect game.threats() == [] and game.plans == []
}

test "every town starts you with just over half of the Ladder Factory, and each rival with two companies" (
  number: Int,
) {
  town = found_town(number)
  expect town.holdings(:tycoon(:you)) == [:ladders] and town.held(:tycoon(:you), :ladders) == 51
  expect Tycoon.all.map(tycoon => empire(town.register, tycoon).size) == [1, 2, 2]
  expect Company.all.count(company => town.held(:townsfolk, company) == 49) == 5
  for company in Company.all[1..] {
    expect company.works / 2 <= town.cash(:company(company)) <= company.works * 6 / 5
  }
}

test "someone who has lost every company can buy one back from their own pocket" {
  var game = Game(first_town)
  game.play(:set_payout(:ladders, :strip))
  game.play(:end_year)
  deal = Deal { holder: :tycoon(:you), company: :ladders, count: 51 }
  game.play(:sell(deal))
  expect empire(game.town.register, :you) == []
  game.play(:buy(deal))
  expect empire(game.town.register, :you) == [:ladders] and game.town.cash(:tycoon(:you)) == 8_466
}

// These figures were recorded, and not worked out. If they change, so does every game that's been
// saved.
test "the same moves still give the same game" {
  won = replay(first_town, winning_moves())
  expect Company.all.map(it => won.town.cash(:company(it)))
    == [-15_884, 1_120, 920, 516, 2_057, 1_462, -1_818, -363, -14_772, 15_621, 6_808, -8_104]

  idle = replay(4_321, List.filled(8, Move.end_year))
  expect idle.almanac == [:fair, :boom, :slump, :fair, :boom, :boom, :boom, :crash]
  expect Company.all.map(it => idle.town.cash(:company(it))) == [
    18_420, 12_780, 10_900, 14_200, -4_274, -11_901, 25_100, 11_990, 2_361, 29_095, 13_214, 15_609,
  ]
}

test "in any town, the Ladder Factory can afford to take over the Dairy" (number: Int) {
  _ = Game(number).after(purchase(:ladders, 51, :dairy))
}

// Plays a game of random moves, none of which lends, and boils down every year of it to one number.
fn fingerprint(number: Int) -> Int {
  var dice = random.new(number), game = Game(number), digest = 0
  while not game.is_over() {
    (who, company) = (u8(dice.below(12)), Company.all[dice.below(12)])
    step = match dice.below(8) {
      0 => Step.wait
      1 => Step.pay(company, Payout.all[dice.below(4)])
      2 => Step.drop(who, 3)
      else => Step.take_over(who, company)
    }

    game.play(move_for(game, step) else continue) catch _ { continue }
  }

  for report in game.reports {
    for item in report.items {
      for it in Company.all {
        town = item.town
        figures = [town.cash(:company(it)), town.price(it), town.profit(it), town.dividend(it)]
        for figure in figures { digest = (digest * 31 + figure).floor_mod(1_000_000_007) }
      }
    }
  }

  digest
}

// This was recorded before companies could lend, or sell to one another.
test "forty games with no IOUs play out as they always did" {
  set_time_limit(120s)
  expect List.filled_by(40, number => fingerprint(number)).sum() == 18_715_675_174
}
