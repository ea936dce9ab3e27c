// Closing the books at the end of a year.
import ./cast { Company, Holder }
import ./distress { Sale, raise_cash }
import ./register { shares_issued }
import ./town { Town, shortfall }
import ./weather { Weather }

pub const interest_percent = 7

// How the year ended for one company. `short` is what it had to raise, and `town` is the town just
// after it had settled up.
pub data Settlement { company: Company, short: Int, sales: List<Sale>, town: Town }

// The top of each ladder settles first, so that its dividend is in time to help the rung below.
pub fn close_books(edit town: Town, weather: Weather) -> List<Settlement> {
  town.weather = weather
  for company in Company.all { do_business(edit town, company) }

  var settlements = List<Settlement>()
  for company in Company.all.sorted_by(it => -town.register.height(it)) {
    settlements.push(settle(edit town, company))
  }

  settlements
}

fn do_business(edit town: Town, company: Company) {
  interest = town.loan(:company(company)) * interest_percent / 100
  profit = town.weather.trade(company) - interest
  town.profits[Int(company)] = profit
  town.pay(:townsfolk, :company(company), profit)
}

fn settle(edit town: Town, company: Company) -> Settlement {
  short = max(0, -town.spare(:company(company)))
  per_share = dividend(town, company)
  pay_dividend(edit town, company, per_share)
  sales = raise_cash(edit town, company, short)
  Settlement { company, short, sales, town }
}

// What a company will pay on each share, in whole dollars.
fn dividend(town: Town, company: Company) -> Int {
  claim result >= 0

  // A dividend never leaves a company short of cash.
  claim result == 0 or result * 100 <= -shortfall(town, company)

  profit = town.profit(company)
  wanted = match town.payout(company) {
    :nothing => 0
    :half => profit / 2
    :whole => profit
    :strip => max(profit, town.cash(:company(company)))
  }

  max(0, min(wanted, town.spare(:company(company)))) / shares_issued
}

// Every share of `company` has been paid the same, out of its own purse. To a company that holds
// them, that's profit.
spec fn paid_dividend(before: Town, after: Town, company: Company) -> Bool {
  per_share = after.dividend(company)
  identical(after.register, before.register)
    and after.purses.sum() == before.purses.sum()
    and after.cash(:company(company)) == before.cash(:company(company)) - 100 * per_share
    and every holder: Holder {
      holder == :company(company)
        or after.cash(holder) == before.cash(holder) + per_share * before.held(holder, company)
    }
    and every parent: Company {
      after.profit(parent)
        == before.profit(parent) + per_share * before.held(:company(parent), company)
    }
}

fn pay_dividend(edit town: Town, company: Company, per_share: Int) {
  spec before = old town
  claim town.dividend(company) == per_share and paid_dividend(before, town, company)
  claim town.weather == before.weather and town.payouts == before.payouts
  claim every other: Company {
    other == company or town.dividend(other) == before.dividend(other)
  }

  town.dividends[Int(company)] = per_share
  holders = town.register.holders(company)
  for at, holder in holders {
    invariant identical(town.register, before.register)
      and town.weather == before.weather
      and town.payouts == before.payouts
    invariant town.purses.sum() == before.purses.sum()
    invariant every other: Company {
      town.dividend(other) == (if other == company { per_share } else { before.dividend(other) })
    }

    invariant town.cash(:company(company))
      == before.cash(:company(company))
        - per_share * holders[..at].sum(it => before.register.held(it, company))
    invariant every other: Holder {
      other == :company(company)
        or town.cash(other)
          == before.cash(other)
            + (if holders[..at].has(other) { per_share * before.held(other, company) } else { 0 })
    }

    invariant every parent: Company {
      town.profit(parent)
        == before.profit(parent)
          + (if holders[..at].has(:company(parent)) {
            per_share * before.held(:company(parent), company)
          } else {
            0
          })
    }

    dollars = per_share * town.held(holder, company)
    town.pay(:company(company), holder, dollars)
    if holder is :company(parent) { town.profits[Int(parent)] += dollars }
  }
}
