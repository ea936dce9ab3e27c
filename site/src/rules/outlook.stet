// What's coming, if you end the year as things stand. It's all read from rehearsals of the real
// thing.
import ./cast { Company, Tycoon }
import ./control { controls, empire, say }
import ./game { Game }
import ./ious { Iou }
import ./report { Item, News, Report }
import ./rivals { Plan }
import ./town { Town }
import ./weather { Weather }

// A rival's plan, and what would come of it. `you_have_second` is whether you have a second company
// now, though an earlier bid may take it before this one is made.
pub data Bid { plan: Plan, outcome: Item, you_have_second: Bool }

// A bad year, and how many of the companies that you have now would still be yours after it.
pub data Trial { key weather: Weather, report: Report, kept: Int, at_stake: Int }

pub data Outlook { bids: List<Bid> = [], trials: List<Trial> = [] }

// How many of the companies that were yours `before` are still yours `after`.
spec fn still_yours(before: Town, after: Town) -> Int {
  Company.all
    .filter(company => say(before.register, :you, company) >= 51)
    .count(company => say(after.register, :you, company) >= 51)
}

pub fn Outlook.new(game: Game) -> Outlook {
  // Ending a year never leaves you fewer of the companies that you had than the worst forecast
  // said.
  claim if game.after(:end_year) returns next {
    any trial in result.trials { trial.kept <= still_yours(game.town, next.town) }
  }

  trials = game.threats().map(weather => Trial(game, weather))
  first = trials.first() else return Outlook {}

  // A report begins with an item for each plan, whatever the weather turns out to be.
  bids = List.filled_by(game.plans.size, at => Bid {
    plan: game.plans[at],
    outcome: first.report.items[at],
    you_have_second: first.at_stake > 1,
  })

  Outlook { bids, trials }
}

fn Trial.new(game: Game, weather: Weather) -> Trial {
  report = game.rehearse(weather)
  yours = empire(game.town.register, :you)
  kept = yours.count(company => controls(report.town.register, :you, company))
  Trial { weather, report, kept, at_stake: yours.size }
}

pub fn Bid.is_foiled(self) -> Bool { @outcome.news is :foiled(_) }

// The companies that this bid would take from you.
pub fn Bid.your_losses(self) -> List<Company> {
  @outcome.losses.filter(loss => loss.tycoon == :you).map(loss => loss.company)
}

pub fn Outlook.bidders(self, company: Company) -> List<Tycoon> {
  @bids
    .filter(bid => bid.plan.company == company and not bid.is_foiled())
    .map(bid => bid.plan.tycoon)
}

// The IOUs that will be called this year. That's settled by the bids, whatever the weather.
pub fn Outlook.calls(self) -> List<Iou> {
  trial = @trials.first() else return []
  trial.report.items.filter_map(item => if item.news is :called(iou) { iou } else { none })
}

// The first of the coming bad years that would force `company` to sell, and the news of it.
pub fn Outlook.forced_sale(self, company: Company) -> (Weather, News)? {
  for trial in @trials {
    for item in trial.report.items {
      if item.news is :sold(seller, _, _) and seller == company {
        return (trial.weather, item.news)
      }
    }
  }

  none
}
