// The end of a year, told as a series of news items.
import ./cast { Company, Tycoon }
import ./control { controller }
import ./deals { Deal, Quote, buy }
import ./rivals { Plan, set_other_payouts }
import ./town { Town }
import ./weather { Weather }
import ./year { Settlement, close_books }
import ./distress { Sale }

pub type News =
  | bought(tycoon: Tycoon, deal: Deal, terms: Quote)
  | foiled(Plan)
  | weather(Weather)
  | sold(seller: Company, short: Int, sales: List<Sale>)
  | dividends(to_you: Int)

pub data Loss { tycoon: Tycoon, company: Company }

// `town` is the town just after the news, and `losses` says who lost control of what by it.
pub data Item { news: News, losses: List<Loss>, town: Town }

// `town` is the town as the year left it.
pub data Report { year: Int, weather: Weather, items: List<Item> = [], town: Town }

// The rivals make their bids, and then the books are closed.
pub fn Report.new(town: Town, plans: [Plan], year: Int, weather: Weather) -> Report {
  var report = Report { year, weather, town }
  for plan in plans { report.carry_out(plan) }

  var closed = copy report.town
  set_other_payouts(edit closed)
  settlements = close_books(edit closed, weather)
  report.add(:weather(weather), Town { ..report.town, weather })
  for it in settlements {
    if not it.sales.is_empty() { report.add(:sold(it.company, it.short, it.sales), it.town) }
  }

  your_dividends = Company.all.sum(it => closed.dividend(it) * closed.held(:tycoon(:you), it))
  report.add(:dividends(your_dividends), closed)
  report
}

fn Report.carry_out(edit self, plan: Plan) {
  var town = copy @town
  deal = plan.deal(town) else return @add(:foiled(plan), town)
  terms = buy(edit town, plan.tycoon, deal) catch _ { panic("a plan's deal has been quoted") }
  @add(:bought(plan.tycoon, deal, terms), town)
}

fn Report.add(edit self, take news: News, take town: Town) {
  @items.push(Item { news, losses: losses_between(@town, town), town })
  @town = town
}

// The town after the rivals' bids, and before anyone had been forced to sell.
pub fn Report.before_weather(self) -> read Town {
  item =
    @items.first_where(it => it.news is :weather(_)) else panic("every report gives the weather")
  item.town
}

pub fn losses_between(before: Town, after: Town) -> List<Loss> {
  Company.all.filter_map(company => {
    tycoon = try controller(before.register, company)
    if controller(after.register, company) == tycoon { none } else { Loss { tycoon, company } }
  })
}
