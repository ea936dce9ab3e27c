// One game: a town, eight years, and the moves that you've made.
import ./cast { Company }
import ./control { controls }
import ./deals { Deal, Refusal, buy, sell }
import ./founding { first_year, found_town, last_year, write_almanac }
import ./report { Report }
import ./rivals { Plan, make_plans }
import ./town { Payout, Town }
import ./weather { Weather }

pub const purchases_a_year = 2

pub type Move = buy(Deal) | sell(Deal) | set_payout(Company, Payout) | end_year

pub type Game {
  pub readonly number: Int,
  pub readonly town: Town,
  pub readonly purchases_left: Int = purchases_a_year,
  pub readonly plans: List<Plan>,
  pub readonly reports: List<Report> = [],
  pub readonly moves: List<Move> = [],
  almanac: List<Weather>,
}

pub fn Game.new(number: Int) -> Game {
  town = found_town(number)
  Game { number, plans: make_plans(town), town, almanac: write_almanac(number) }
}

// Plays a town again from its start, as far as the first move that's refused.
pub fn replay(number: Int, moves: [Move]) -> Game {
  var game = Game(number)
  for move in moves {
    game.play(move) catch _ { break }
  }

  game
}

// Only this year's moves can be taken back.
pub fn Game.can_undo(self) -> Bool { @moves.last() is some(move) and move != :end_year }

pub fn Game.undone(self) -> Game {
  require @can_undo()

  replay(@number, @moves[..@moves.size - 1])
}

// The game as it was at the start of an earlier year.
pub fn Game.rewound(self, year: Int) -> Game {
  var earlier = Game(@number)
  for move in @moves {
    if earlier.year() == year { break }
    earlier.play(move) catch _ { panic("a move that was allowed once is allowed again") }
  }

  earlier
}

pub fn Game.year(self) -> Int { first_year + @reports.size }

pub fn Game.is_over(self) -> Bool { @year() > last_year }

pub fn Game.play(edit self, move: Move) {
  if @is_over() { fail Refusal.game_over }
  match move {
    :buy(deal) => {
      if @purchases_left == 0 { fail Refusal.no_deals_left }
      _ = buy(edit @town, :you, deal)
      @purchases_left -= 1
    }
    :sell(deal) => sell(edit @town, :you, deal)
    :set_payout(company, payout) => {
      if not controls(@town.register, :you, company) { fail Refusal.not_yours }
      @town.payouts[Int(company)] = payout
    }
    :end_year => @end_year()
  }

  @moves.push(move)
}

// The game as it would be after a move.
pub fn Game.after(self, move: Move) -> Game {
  var next = copy self
  next.play(move)
  next
}

fn Game.end_year(edit self) {
  report = @rehearse(@almanac[@reports.size])
  @town = report.town
  @reports.push(report)
  @purchases_left = purchases_a_year
  @plans = if @is_over() { [] } else { make_plans(@town) }
}

// The bad years that are still to come, in order. This doesn't give away when the slump will be.
pub fn Game.threats(self) -> List<Weather> {
  @almanac[@reports.size..].filter(weather => weather.is_bad())
}

// How this year would end if it turned out to have this weather.
pub fn Game.rehearse(self, weather: Weather) -> Report { Report(@town, @plans, @year(), weather) }
