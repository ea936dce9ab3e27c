import ./cast { Holder, all_holders }
import ./control { controls }
import ./rivals { make_plans }
import ./samples { indebted_town, tangled_town }
import ./town { Payout }

// A slow model of a year's end, written from the rules on the page. It sells one share at a time.
data Model {
  weather: Weather,
  shares: Map<(Holder, Company), Int> = Map(),
  cash: Map<Holder, Int> = Map(),
  owed: Map<(Holder, Company), Int> = Map(),
  profits: Map<Company, Int> = Map(),
  dividends: Map<Company, Int> = Map(),
  calls: List<(Holder, Company, Int)> = [],
  sales: List<(Company, Int, List<(Company, Int, Int)>)> = [],
}

fn Model.holdings(self, company: Company) -> List<Company> {
  Company.all.filter(it => @shares[(:company(company), it)] > 0)
}

fn Model.assets(self, company: Company) -> Int {
  company.works * [115, 100, 80, 65][Int(@weather)] / 100
    + @holdings(company).sum(it => @shares[(:company(company), it)] * @price(it))
}

fn Model.price(self, company: Company) -> Int {
  lent = Company.all.sum(borrower => @owed[(:company(company), borrower)])
  worth = @assets(company) + @cash[:company(company)] + lent - @debts(company)
  max(worth / 100, company.works / 500)
}

fn Model.debts(self, company: Company) -> Int {
  all_holders.sum(lender => @owed[(lender, company)])
}

fn Model.serve(edit self, lender: Holder, borrower: Company, is_called: Bool) {
  owed = copy @owed[(lender, borrower)]
  interest = owed / 20
  @profits[borrower] -= interest
  if lender is :company(company) { @profits[company] += interest }
  due = interest + (if is_called { owed } else { 0 })
  @cash[:company(borrower)] -= due
  @cash[lender] += due
  if is_called and owed > 0 {
    @owed[(lender, borrower)] = 0
    @calls.push((lender, borrower, owed))
  }
}

fn Model.settle(edit self, company: Company, payout: Payout) {
  (purse, profit) = (Holder.company(company), @profits[company])
  spare = @cash[purse] + @assets(company) / 2
  wanted = [0, profit / 2, profit, max(profit, @cash[purse])][Int(payout)]
  per_share = if @debts(company) > 0 { 0 } else { max(0, min(wanted, spare)) / 100 }
  @dividends[company] = per_share
  @cash[purse] -= 100 * per_share
  for holder in all_holders {
    dollars = per_share * @shares[(holder, company)]
    @cash[holder] += dollars
    if holder is :company(parent) { @profits[parent] += dollars }
  }

  var missing = -spare, lots = List<(Company, Int, Int)>()
  for held in @holdings(company).sorted_by(it => (@shares[(purse, it)] * @profits[it], it.works)) {
    price = @price(held) * 8 / 10
    var count = 0
    while missing > 0 and @shares[(purse, held)] > 0 {
      @shares[(purse, held)] -= 1
      @shares[(:townsfolk, held)] += 1
      @cash[purse] += price
      @cash[:townsfolk] -= price
      missing -= price
      count += 1
    }

    if count > 0 { lots.push((held, count, price)) }
  }

  if not lots.is_empty() { @sales.push((company, -spare, lots)) }
}

fn model_year(town: Town, weather: Weather) -> Model {
  var model = Model { weather }
  for holder in all_holders {
    model.cash[holder] = town.cash(holder)
    for company in Company.all {
      model.shares[(holder, company)] = town.held(holder, company)
      model.owed[(holder, company)] = town.ious.owed(holder, company)
    }
  }

  // Steady, ordinary and fickle trades, in a boom, a fair year, a slump and the crash.
  margins = [[11, 9, 6, 3], [15, 11, 1, -6], [22, 14, -8, -18]]
  for company in Company.all {
    interest = max(0, -town.cash(:company(company))) * 7 / 100
    profit = company.works * margins[Int(company.temper)][Int(weather)] / 100 - interest
    model.profits[company] = profit
    model.cash[:company(company)] += profit
    model.cash[:townsfolk] -= profit
  }

  yours = [Holder.tycoon(:you)]
    + Company.all.filter(it => controls(town.register, :you, it)).map(it => Holder.company(it))
  for lender in all_holders {
    for borrower in Company.all {
      model.serve(lender, borrower, not yours.has(lender) or not yours.has(:company(borrower)))
    }
  }

  // A company settles once all that it holds have.
  while Company.all.last_where(it => {
    not model.dividends.has(it) and model.holdings(it).all(held => model.dividends.has(held))
  }) is some(company) {
    usual = if town.cash(:company(company)) < 0 { Payout.nothing } else { :half }
    model.settle(
      company,
      if controls(town.register, :you, company) { town.payout(company) } else { usual },
    )
  }

  model
}

fn expect_same(town: Town, model: Model) {
  for holder in all_holders {
    expect town.cash(holder) == model.cash[holder]
    for company in Company.all {
      expect town.held(holder, company) == model.shares[(holder, company)]
      expect town.ious.owed(holder, company) == model.owed[(holder, company)]
    }
  }

  for company in Company.all {
    expect town.profit(company) == model.profits[company]
    expect town.dividend(company) == model.dividends[company]
    expect town.price(company) == model.price(company)
  }
}

test "a year's end, and the news of it, match a slow model" (seed: Int, weather: Weather) {
  town = each(tangled_town(seed), indebted_town(seed))
  report = Report(town, [], 1925, weather)
  model = model_year(town, weather)
  expect_same(report.town, model)

  sales = report.items.filter_map(item => {
    :sold(seller, short, lots) = item.news else return none
    (seller, short, lots.map(lot => (lot.company, lot.count, lot.price)))
  })

  expect sales.sorted_by(it => Int(it.0)) == model.sales.sorted_by(it => Int(it.0))
  for at, item in report.items[1..1 + model.calls.size] {
    :called(iou) = item.news else panic("the calls come straight after the weather")
    expect model.calls.has((iou.lender, iou.borrower, iou.amount))
    expect item.town.ious.owed(iou.lender, iou.borrower) == 0
    expect item.town.ious.all.size == town.ious.all.size - at - 1
  }

  expect report.items.size == model.calls.size + sales.size + 2
  expect report.items[0].news == :weather(weather)
  you = Holder.tycoon(:you)
  from_ious = Company.all.sum(it => town.ious.owed(you, it) * 21 / 20 - model.owed[(you, it)])
  expect report.items.last()?.news == News.dividends(model.cash[you] - town.cash(you) - from_ious)
}

test "in the indebted towns, some IOUs are called and some stand, both yours and a company's" {
  var kinds = Set<(Bool, Bool)>()
  for seed in 0..20 {
    town = indebted_town(seed)
    after = Report(town, [], 1925, :fair).town
    for iou in town.ious.all {
      _ = kinds.add((iou.lender is :company(_), after.ious.all.has(iou)))
    }
  }

  expect kinds.size == 4
}

test "in the tangled towns, every company is sometimes made to sell several holdings" {
  var sellers = Set<Company>()
  for seed in 0..100 {
    for item in Report(tangled_town(seed), [], 1929, :crash).items {
      if item.news is :sold(seller, _, lots) and lots.size > 1 { _ = sellers.add(seller) }
    }
  }

  expect sellers.size == 12
}

test "each item shows the shares that it says were dealt, and who lost control by it" (
  seed: Int,
  weather: Weather,
) {
  var before = each(tangled_town(seed), indebted_town(seed))
  report = Report(before, make_plans(before), 1925, weather)
  for item in report.items {
    for company in Company.all {
      gained = item.town.held(:townsfolk, company) - before.held(:townsfolk, company)
      expect gained == match item.news {
        :sold(_, _, lots) => lots.filter(lot => lot.company == company).sum(lot => lot.count)
        :bought(_, deal, terms) if deal.company == company =>
          (terms.pried?.count else 0) - deal.count
        else => 0
      }

      for tycoon in Tycoon.all {
        is_lost = controls(before.register, tycoon, company)
          and not controls(item.town.register, tycoon, company)
        expect item.losses.count(it => it == Loss { tycoon, company })
          == (if is_lost { 1 } else { 0 })
      }
    }

    before = item.town
  }

  expect before == report.town
}
