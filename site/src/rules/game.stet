// One game: a town, eight years, and the moves that you've made.
import ./cast { Company, Holder }
import ./control { answers_to, controls, say }
import ./deals { Deal, buy, may_buy, may_sell, sell, was_bought, was_sold }
import ./founding { first_year, found_town, last_year, write_almanac }
import ./inside { may_sell_inside, sell_inside, was_sold_inside }
import ./ious { Iou }
import ./lending { lend, may_lend, may_repay, only_lent, repay }
import ./refusal { Refusal }
import ./report { Report }
import ./rivals { Plan, make_plans }
import ./town { Payout, Town, books_balance }
import ./weather { Weather }

pub const purchases_a_year = 2

pub type Move =
  | buy(Deal)
  | sell(Deal)
  | set_payout(Company, Payout)
  | end_year
  | lend(Iou)
  | repay(Iou)
  | sell_inside(deal: Deal, buyer: Holder)

fn Move.takes_a_purchase(self) -> Bool { self is :buy(_) | :lend(_) | :sell_inside(_, _) }

pub type Game {
  pub readonly number: Int,
  pub readonly town: Town,
  pub readonly purchases_left: Int = purchases_a_year,
  pub readonly plans: List<Plan>,
  pub readonly reports: List<Report> = [],
  pub readonly moves: List<Move> = [],
  almanac: List<Weather>,
}
  // You have made no more than two purchases since the last year ended. Lending takes one, and so
  // does an inside sale.
  claim 0 <= @purchases_left == 2 - purchases_this_year(@moves)
  claim @almanac.size == 8 and @almanac[7] == :crash and @reports.size <= 8
  claim books_balance(@town)
  claim every plan in @plans { plan.tycoon != :you }

spec fn purchases_this_year(moves: [Move]) -> Int {
  last = moves.last() else return 0
  if last == :end_year { return 0 }
  is_purchase = last is :buy(_) | :lend(_) | :sell_inside(_, _)
  purchases_this_year(moves[..moves.size - 1]) + (if is_purchase { 1 } else { 0 })
}

// The rule of moves.
spec fn Game.allows(self, move: Move) -> Bool {
  @reports.size < 8 and match move {
    :buy(deal) => purchases_this_year(@moves) < 2 and may_buy(@town, :you, deal)
    :sell(deal) => may_sell(@town, :you, deal)
    :set_payout(company, _) => say(@town.register, :you, company) >= 51
    :end_year => true
    :lend(iou) => purchases_this_year(@moves) < 2 and may_lend(@town, iou)
    :repay(iou) => may_repay(@town, iou)
    :sell_inside(deal, buyer) =>
      purchases_this_year(@moves) < 2 and may_sell_inside(@town, deal, buyer)
  }
}

// One more year has been played out by the rule, in the weather that the almanac had for it, and
// just as a rehearsal of that weather would have it.
spec fn Game.is_a_year_after(self, before: Game) -> Bool {
  years = before.reports.size
  years < 8
    and @reports.size == years + 1
    and identical(@reports[..years], before.reports[..])
    and @reports[years].follows(before.town, before.plans)
    and @reports[years].weather == before.almanac[years]
    and identical(@reports[years], before.rehearse(before.almanac[years]))
    and identical(@town, @reports[years].town)
    and @number == before.number
    and @almanac == before.almanac
}

// One company's dividend has been set, and nothing else has happened.
spec fn was_set(before: Town, after: Town, company: Company, payout: Payout) -> Bool {
  identical(after, Town { ..before, payouts: after.payouts }) and every other: Company {
    after.payout(other) == (if other == company { payout } else { before.payout(other) })
  }
}

pub fn Game.new(number: Int) -> Game {
  town = found_town(number)
  Game { number, plans: make_plans(town), town, almanac: write_almanac(number) }
}

// Plays a town again from its start, as far as the first move that's refused.
pub fn replay(number: Int, moves: [Move]) -> Game {
  var game = Game(number)
  for move in moves {
    game.play(move) catch _ { break }
  }

  game
}

// Only this year's moves can be taken back.
pub fn Game.can_undo(self) -> Bool { @moves.last() is some(move) and move != :end_year }

pub fn Game.undone(self) -> Game {
  require @can_undo()

  replay(@number, @moves[..@moves.size - 1])
}

// The game as it was at the start of an earlier year.
pub fn Game.rewound(self, year: Int) -> Game {
  var earlier = Game(@number)
  for move in @moves {
    if earlier.year() == year { break }
    earlier.play(move) catch _ { panic("a move that was allowed once is allowed again") }
  }

  earlier
}

pub fn Game.year(self) -> Int { first_year + @reports.size }

pub fn Game.is_over(self) -> Bool { @year() > last_year }

pub fn Game.play(edit self, move: Move) {
  spec before = old self
  claim succeeds == before.allows(move)
  claim if fails { identical(self, before) } else { @moves == before.moves + [move] }
  claim if succeeds {
    match move {
      :buy(deal) => was_bought(before.town, @town, :you, deal)
      :sell(deal) => was_sold(before.town, @town, deal)
      :set_payout(company, payout) => was_set(before.town, @town, company, payout)
      :end_year => @is_a_year_after(before)
      :lend(iou) => only_lent(before.town, @town, iou, iou.amount)
      :repay(iou) => only_lent(before.town, @town, iou, -iou.amount)
      :sell_inside(deal, buyer) => was_sold_inside(before.town, @town, deal, buyer)
    }
  }

  // The rivals keep to the bids that they announced, and only the year's end moves time on.
  claim move == :end_year or identical(self, Game {
    ..before,
    town: @town,
    moves: @moves,
    purchases_left: @purchases_left,
  })

  // If a circle is all that's wrong with a purchase, that's the reason that's given.
  claim if move is :buy(deal) and before.town.register.closes_a_circle(deal.holder, deal.company) {
    if before.reports.size < 8
        and before.purchases_left > 0
        and answers_to(before.town.register, :you, deal.holder) {
      fails :circular(_, _)
    }
  }

  // No move can panic or hang, unless a sum is too large for an Int. `trade` is listed only because
  // its own claim covers it.
  claim terminates
  claim never panics except [
    deals.trade,
    register.Register.lift,
    Town.pay,
    Town.loan,
    Town.assets,
    Town.price,
    Town.credit_limit,
    Town.spare,
    ious.Ious.add,
    ious.Ious.balance,
    deals.price_up,
    distress.cents_earned,
    lending.pay_interest,
    year.do_business,
    year.pay_dividend,
    report.your_dividends,
    rivals.appraise,
    prelude.Slice.sum,
    "deep recursion",
  ]

  if @is_over() { fail Refusal.game_over }
  purchases = if move.takes_a_purchase() { 1 } else { 0 }
  if purchases > @purchases_left { fail Refusal.no_purchases_left }
  match move {
    :buy(deal) => _ = buy(edit @town, :you, deal)
    :sell(deal) => sell(edit @town, :you, deal)
    :set_payout(company, payout) => {
      if not controls(@town.register, :you, company) { fail Refusal.not_yours(:company(company)) }
      @town.payouts[Int(company)] = payout
    }
    :end_year => @end_year()
    :lend(iou) => lend(edit @town, iou)
    :repay(iou) => repay(edit @town, iou)
    :sell_inside(deal, buyer) => sell_inside(edit @town, deal, buyer)
  }

  @purchases_left = if move == :end_year { purchases_a_year } else { @purchases_left - purchases }
  @moves.push(move)
}

// The game as it would be after a move.
pub fn Game.after(self, move: Move) -> Game {
  claim succeeds == @allows(move)
  claim if succeeds { result.number == @number and result.moves == @moves + [move] }
  claim if succeeds and move == :end_year { result.is_a_year_after(self) }

  var next = copy self
  next.play(move)
  next
}

fn Game.end_year(edit self) {
  require not @is_over()

  report = @rehearse(@almanac[@reports.size])
  @town = report.town
  @reports.push(report)
  @plans = if @is_over() { [] } else { make_plans(@town) }
}

// The bad years that are still to come, in order. This doesn't give away when the slump will be.
pub fn Game.threats(self) -> List<Weather> {
  @almanac[@reports.size..].filter(weather => weather.is_bad())
}

// How this year would end if it turned out to have this weather.
pub fn Game.rehearse(self, weather: Weather) -> Report { Report(@town, @plans, @year(), weather) }
