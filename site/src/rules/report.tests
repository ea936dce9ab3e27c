import ./cast { Holder, all_holders }
import ./control { controls }
import ./rivals { make_plans }
import ./samples { tangled_town }
import ./town { Payout }

// A slow model of a year's end, written from the rules on the page. It sells one share at a time.
data Model {
  weather: Weather,
  shares: Map<(Holder, Company), Int> = Map(),
  cash: Map<Holder, Int> = Map(),
  profits: Map<Company, Int> = Map(),
  dividends: Map<Company, Int> = Map(),
  sales: List<(Company, Int, List<(Company, Int, Int)>)> = [],
}

fn Model.holdings(self, company: Company) -> List<Company> {
  Company.all.filter(it => @shares[(:company(company), it)] > 0)
}

fn Model.assets(self, company: Company) -> Int {
  company.works * [115, 100, 80, 65][Int(@weather)] / 100
    + @holdings(company).sum(it => @shares[(:company(company), it)] * @price(it))
}

fn Model.price(self, company: Company) -> Int {
  max((@assets(company) + @cash[:company(company)]) / 100, company.works / 500)
}

fn Model.settle(edit self, company: Company, payout: Payout) {
  (purse, profit) = (Holder.company(company), @profits[company])
  spare = @cash[purse] + @assets(company) / 2
  wanted = [0, profit / 2, profit, max(profit, @cash[purse])][Int(payout)]
  per_share = max(0, min(wanted, spare)) / 100
  @dividends[company] = per_share
  @cash[purse] -= 100 * per_share
  for holder in all_holders {
    dollars = per_share * @shares[(holder, company)]
    @cash[holder] += dollars
    if holder is :company(parent) { @profits[parent] += dollars }
  }

  var missing = -spare, lots = List<(Company, Int, Int)>()
  for held in @holdings(company).sorted_by(it => (@shares[(purse, it)] * @profits[it], it.works)) {
    price = @price(held) * 8 / 10
    var count = 0
    while missing > 0 and @shares[(purse, held)] > 0 {
      @shares[(purse, held)] -= 1
      @shares[(:townsfolk, held)] += 1
      @cash[purse] += price
      @cash[:townsfolk] -= price
      missing -= price
      count += 1
    }

    if count > 0 { lots.push((held, count, price)) }
  }

  if not lots.is_empty() { @sales.push((company, -spare, lots)) }
}

fn model_year(town: Town, weather: Weather) -> Model {
  var model = Model { weather }
  for holder in all_holders {
    model.cash[holder] = town.cash(holder)
    for company in Company.all { model.shares[(holder, company)] = town.held(holder, company) }
  }

  // Steady, ordinary and fickle trades, in a boom, a fair year, a slump and the crash.
  margins = [[11, 9, 6, 3], [15, 11, 1, -6], [22, 14, -8, -18]]
  for company in Company.all {
    interest = max(0, -town.cash(:company(company))) * 7 / 100
    profit = company.works * margins[Int(company.temper)][Int(weather)] / 100 - interest
    model.profits[company] = profit
    model.cash[:company(company)] += profit
    model.cash[:townsfolk] -= profit
  }

  // A company settles once all that it holds have.
  while Company.all.last_where(it => {
    not model.dividends.has(it) and model.holdings(it).all(held => model.dividends.has(held))
  }) is some(company) {
    usual = if town.cash(:company(company)) < 0 { Payout.nothing } else { :half }
    model.settle(
      company,
      if controls(town.register, :you, company) { town.payout(company) } else { usual },
    )
  }

  model
}

fn expect_same(town: Town, model: Model) {
  for holder in all_holders {
    expect town.cash(holder) == model.cash[holder]
    for company in Company.all {
      expect town.held(holder, company) == model.shares[(holder, company)]
    }
  }

  for company in Company.all {
    expect town.profit(company) == model.profits[company]
    expect town.dividend(company) == model.dividends[company]
    expect town.price(company) == model.price(company)
  }
}

test "a year's end, and the news of it, match a slow model" (seed: Int, weather: Weather) {
  town = tangled_town(seed)
  report = Report(town, [], 1925, weather)
  model = model_year(town, weather)
  expect_same(report.town, model)

  sales = report.items.filter_map(item => {
    :sold(seller, short, lots) = item.news else return none
    (seller, short, lots.map(lot => (lot.company, lot.count, lot.price)))
  })

  expect sales.sorted_by(it => Int(it.0)) == model.sales.sorted_by(it => Int(it.0))
  expect report.items.size == sales.size + 2 and report.items[0].news == :weather(weather)
  expect report.items.last()?.news
    == News.dividends(model.cash[:tycoon(:you)] - town.cash(:tycoon(:you)))
}

test "in the tangled towns, every company is sometimes made to sell several holdings" {
  var sellers = Set<Company>()
  for seed in 0..100 {
    for item in Report(tangled_town(seed), [], 1929, :crash).items {
      if item.news is :sold(seller, _, lots) and lots.size > 1 { _ = sellers.add(seller) }
    }
  }

  expect sellers.size == 12
}

test "each item shows the shares that it says were dealt, and who lost control by it" (
  seed: Int,
  weather: Weather,
) {
  var before = tangled_town(seed)
  report = Report(before, make_plans(before), 1925, weather)
  for item in report.items {
    for company in Company.all {
      gained = item.town.held(:townsfolk, company) - before.held(:townsfolk, company)
      expect gained == match item.news {
        :sold(_, _, lots) => lots.filter(lot => lot.company == company).sum(lot => lot.count)
        :bought(_, deal, terms) if deal.company == company =>
          (terms.pried?.count else 0) - deal.count
        else => 0
      }

      for tycoon in Tycoon.all {
        is_lost = controls(before.register, tycoon, company)
          and not controls(item.town.register, tycoon, company)
        expect item.losses.count(it => it == Loss { tycoon, company })
          == (if is_lost { 1 } else { 0 })
      }
    }

    before = item.town
  }

  expect before == report.town
}
