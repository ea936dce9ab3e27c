// What's coming, if you end the year as things stand. It's all read from rehearsals of the real
// thing.
import ./cast { Company, Tycoon }
import ./control { controls, empire, say }
import ./founding { last_year }
import ./game { Game }
import ./ious { Iou }
import ./report { Item, News, Report }
import ./rivals { Plan }
import ./town { Town }
import ./weather { Weather }

// A rival's plan, and what would come of it. `you_have_second` is whether you have a second company
// now, though an earlier bid may take it before this one is made.
pub data Bid { plan: Plan, outcome: Item, you_have_second: Bool }

// A kind of year, and how many of the companies that you have now would still be yours after it.
pub data Forecast { key weather: Weather, report: Report, kept: Int, at_stake: Int }

pub data Outlook { bids: List<Bid> = [], forecasts: List<Forecast> = [] }

// How many of the companies that were yours `before` are still yours `after`.
spec fn still_yours(before: Town, after: Town) -> Int {
  Company.all
    .filter(company => say(before.register, :you, company) >= 51)
    .count(company => say(after.register, :you, company) >= 51)
}

pub fn Outlook.new(game: Game) -> Outlook {
  // Ending a year never leaves you fewer of the companies that you had than the worst forecast
  // said.
  claim if game.after(:end_year) returns next {
    any forecast in result.forecasts { forecast.kept <= still_yours(game.town, next.town) }
  }

  claim identical(result.forecasts, make_forecasts(game))

  forecasts = make_forecasts(game)
  first = forecasts.first() else return Outlook {}

  // A report begins with an item for each plan, whatever the weather turns out to be.
  bids = List.filled_by(game.plans.size, at => Bid {
    plan: game.plans[at],
    outcome: first.report.items[at],
    you_have_second: first.at_stake > 1,
  })

  Outlook { bids, forecasts }
}

// How many of your companies you'd keep if this year had that weather.
spec fn would_keep(game: Game, weather: Weather) -> Int {
  still_yours(game.town, game.rehearse(weather).town)
}

// The rule of forecasts. Each bad year to come has one. Before 1929, so does a good year that would
// leave you fewer companies than all of those, whether or not it could be this year's weather.
spec fn has_forecast(game: Game, weather: Weather) -> Bool {
  if weather is :slump | :crash { return game.threats().has(weather) }
  game.year() < 1929
    and every threat in game.threats() { would_keep(game, weather) < would_keep(game, threat) }
}

// They run from the best weather to the worst.
fn make_forecasts(game: Game) -> List<Forecast> {
  claim every weather: Weather {
    result.any(forecast => forecast.weather == weather) == has_forecast(game, weather)
  }

  claim every forecast in result { forecast.kept == would_keep(game, forecast.weather) }

  bad = game.threats().map(weather => Forecast(game, weather))
  if game.year() >= last_year { return bad }
  good = [Forecast(game, :boom), Forecast(game, :fair)]
  good.filter(forecast => bad.all(threat => forecast.kept < threat.kept)) + bad
}

fn Forecast.new(game: Game, weather: Weather) -> Forecast {
  claim result.weather == weather and result.kept == would_keep(game, weather)

  report = game.rehearse(weather)
  yours = empire(game.town.register, :you)
  kept = yours.count(company => controls(report.town.register, :you, company))
  Forecast { weather, report, kept, at_stake: yours.size }
}

pub fn Bid.is_foiled(self) -> Bool { @outcome.news is :foiled(_) }

// The companies that this bid would take from you.
pub fn Bid.your_losses(self) -> List<Company> {
  @outcome.losses.filter(loss => loss.tycoon == :you).map(loss => loss.company)
}

pub fn Outlook.bidders(self, company: Company) -> List<Tycoon> {
  @bids
    .filter(bid => bid.plan.company == company and not bid.is_foiled())
    .map(bid => bid.plan.tycoon)
}

// The IOUs that will be called this year. That's settled by the bids, whatever the weather.
pub fn Outlook.calls(self) -> List<Iou> {
  forecast = @forecasts.first() else return []
  forecast.report.items.filter_map(item => if item.news is :called(iou) { iou } else { none })
}

// The news of what `company` would be forced to sell: in each good year that has a forecast, and in
// the first of the bad years that would make it sell.
pub fn Outlook.forced_sales(self, company: Company) -> List<(Weather, News)> {
  var sales = List<(Weather, News)>()
  for forecast in @forecasts {
    item = forecast.report.items.first_where(
      it => it.news is :sold(seller, _, _) and seller == company
    ) else continue
    sales.push((forecast.weather, item.news))
    if forecast.weather.is_bad() { break }
  }

  sales
}
