// The end of a year, told as a series of news items.
import ./cast { Company, Tycoon }
import ./control { controller }
import ./deals { Deal, Quote, buy, may_buy, was_bought }
import ./ious { Iou }
import ./rivals { Plan, only_others_chose, set_other_payouts }
import ./town { Town, books_balance }
import ./weather { Weather }
import ./year { Closing, books_were_closed, close_books, closing_does_no_harm }
import ./distress { Sale }

pub type News =
  | bought(tycoon: Tycoon, deal: Deal, terms: Quote)
  | foiled(Plan)
  | weather(Weather)
  | called(Iou)
  | sold(seller: Company, short: Int, sales: List<Sale>)
  | dividends(to_you: Int)

pub data Loss { tycoon: Tycoon, company: Company }

// `town` is the town just after the news, and `losses` says who lost control of what by it.
pub data Item { news: News, losses: List<Loss>, town: Town }

// `town` is the town as the year left it.
pub data Report { year: Int, weather: Weather, items: List<Item> = [], town: Town }

// A bid changes nothing, or it's the purchase that was announced, and keeps the rules that yours
// do. The news gives what it really cost.
spec fn tells_of_bid(item: Item, before: Town, plan: Plan) -> Bool {
  opaque
  match item.news {
    :foiled(foiled) => foiled == plan and identical(item.town, before)
    :bought(tycoon, deal, terms) => may_buy(before, tycoon, deal)
      and plan == Plan { tycoon, buyer: deal.holder, company: deal.company }
      and was_bought(before, item.town, tycoon, deal)
      and terms.cost == before.cash(deal.holder) - item.town.cash(deal.holder)
    else => false
  }
}

// The town after the first `count` items.
spec fn town_after(start: Town, items: [Item], count: Int) -> Town {
  require 0 <= count <= items.size

  if count == 0 { start } else { items[count - 1].town }
}

spec fn begins_with_bids(items: [Item], start: Town, plans: [Plan]) -> Bool {
  items.size >= plans.size and every at in 0..plans.size {
    tells_of_bid(items[at], town_after(start, items, at), plans[at])
  }
}

// The rule of a year. The rivals make their bids, the other boards choose their dividends, and then
// the books are closed.
pub spec fn Report.follows(self, start: Town, plans: [Plan]) -> Bool {
  opaque
  begins_with_bids(@items, start, plans) and any ready: Town {
    only_others_chose(town_after(start, @items, plans.size), ready)
      and books_were_closed(ready, @town, @weather)
  }
}

pub fn Report.new(town: Town, plans: [Plan], year: Int, weather: Weather) -> Report {
  claim result.year == year and result.weather == weather and result.follows(town, plans)
  claim if books_balance(town) { books_balance(result.town) }

  var report = Report { year, weather, town }
  for at, plan in plans {
    invariant report.year == year and report.weather == weather and report.items.size == at
    invariant begins_with_bids(report.items, town, plans[..at])
    invariant identical(report.town, town_after(town, report.items, at))

    report.carry_out(plan)
  }

  var closed = copy report.town
  set_other_payouts(edit closed)
  spec ready = closed
  Closing { calls, settlements } = close_books(edit closed, weather)
  proof closing_does_no_harm(ready, closed, weather)
  report.add(:weather(weather), Town { ..report.town, weather })
  for it in calls { report.add(:called(it.iou), it.town) }
  for it in settlements {
    if not it.sales.is_empty() { report.add(:sold(it.company, it.short, it.sales), it.town) }
  }

  report.add(:dividends(your_dividends(closed)), closed)
  prove only_others_chose(town_after(town, report.items, plans.size), ready)
    and books_were_closed(ready, report.town, weather)
  report
}

fn your_dividends(town: Town) -> Int {
  Company.all.sum(it => town.dividend(it) * town.held(:tycoon(:you), it))
}

fn Report.carry_out(edit self, plan: Plan) {
  spec before = old self
  claim @items.size == before.items.size + 1
    and identical(self, Report { ..before, items: @items, town: @town })
  claim every at in 0..before.items.size { identical(@items[at], before.items[at]) }
  claim tells_of_bid(@items[before.items.size], before.town, plan)
    and identical(@items[before.items.size].town, @town)
  claim if books_balance(before.town) { books_balance(@town) }

  var town = copy @town
  deal = plan.deal(town) else return @add(:foiled(plan), town)
  terms = buy(edit town, plan.tycoon, deal) catch _ { panic("a plan's deal has been quoted") }
  @add(:bought(plan.tycoon, deal, terms), town)
}

fn Report.add(edit self, take news: News, take town: Town) {
  @items.push(Item { news, losses: losses_between(@town, town), town })
  @town = town
}

// The town after the rivals' bids, and before anyone had been forced to sell.
pub fn Report.before_weather(self) -> read Town {
  item =
    @items.first_where(it => it.news is :weather(_)) else panic("every report gives the weather")
  item.town
}

pub fn losses_between(before: Town, after: Town) -> List<Loss> {
  Company.all.filter_map(company => {
    tycoon = try controller(before.register, company)
    if controller(after.register, company) == tycoon { none } else { Loss { tycoon, company } }
  })
}
