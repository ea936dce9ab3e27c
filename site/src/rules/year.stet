// Closing the books at the end of a year.
part harm

import ./cast { Company, Holder, Tycoon }
import ./distress { Sale, raise_cash, raising_takes_a_sale, same_sale, sold_to_raise }
import ./control { answers_to }
import ./lending { Call, call_ious, paid_interest, pay_interest, tycoons_only_gain, were_called }
import ./register { holdings_climb, shares_issued }
import ./town { Town, funds, higher_than, shortfall, worth_comes_from_above }
import ./weather { Weather }

pub const interest_percent = 7

// How the year ended for one company. `short` is what it had to raise, and `town` is the town just
// after it had settled up.
pub data Settlement { company: Company, short: Int, sales: List<Sale>, town: Town }

pub data Closing { calls: List<Call>, settlements: List<Settlement> }

// The rule of a year's trade. Each company has made its profit, less 7% of its loan, and no share
// has moved.
spec fn has_traded(before: Town, after: Town, weather: Weather) -> Bool {
  identical(after, Town { ..before, weather, purses: after.purses, profits: after.profits })
    and after.purses.sum() == before.purses.sum()
    and every tycoon: Tycoon { after.cash(:tycoon(tycoon)) == before.cash(:tycoon(tycoon)) }
    and every company: Company { did_business(before, after, company) }
}

spec fn did_business(before: Town, after: Town, company: Company) -> Bool {
  cash = before.cash(:company(company))
  after.profit(company) == after.weather.trade(company) - max(0, -cash) * 7 / 100
    and after.cash(:company(company)) == cash + after.profit(company)
}

// The rule of settling up. A company that's short of cash pays no dividend, and sells to raise what
// it lacks. Any other sells nothing, and its dividend doesn't leave it short. One that
// owes an IOU pays none.
spec fn has_settled(before: Town, after: Town, company: Company) -> Bool {
  opaque
  short = shortfall(before, company)
  after.weather == before.weather
    and after.payouts == before.payouts
    and identical(after.ious, before.ious)
    and (after.dividend(company) == 0 or not before.ious.is_debtor(company))
    and if short > 0 {
      after.dividend(company) == 0
        and after.profits == before.profits
        and sold_to_raise(before, after, company, short)
    } else {
      0 <= after.dividend(company) * 100 <= -short and paid_dividend(before, after, company)
    }
}

// The town after the first `count` settlements.
spec fn town_after(traded: Town, settlements: [Settlement], count: Int) -> Town {
  require 0 <= count <= settlements.size

  if count == 0 { traded } else { settlements[count - 1].town }
}

// Each settlement keeps the rule, and starts from the town that the last one left.
spec fn settled_in_turn(traded: Town, settlements: [Settlement]) -> Bool {
  every at in 0..settlements.size {
    has_settled(town_after(traded, settlements, at), settlements[at].town, settlements[at].company)
  }
}

// Every company comes once, and after all those that it holds shares in.
spec fn is_top_down(town: Town, order: [Company]) -> Bool {
  every company: Company { order.has(company) } and every later in 0..order.size {
    every earlier in 0..later {
      order[earlier] != order[later] and town.held(:company(order[earlier]), order[later]) == 0
    }
  }
}

spec fn all_settled(traded: Town, settlements: [Settlement], closed: Town) -> Bool {
  is_top_down(traded, settlements.map(it => it.company))
    and settled_in_turn(traded, settlements)
    and identical(closed, town_after(traded, settlements, settlements.size))
}

// The rule of a year's end. Every company trades, the IOUs pay interest, those that are due are
// called, each company settles up in turn, and nothing else happens.
pub spec fn books_were_closed(before: Town, closed: Town, weather: Weather) -> Bool {
  opaque
  any traded: Town, paid: Town, called: Town, settlements: List<Settlement> {
    has_traded(before, traded, weather)
      and paid_interest(traded, paid, traded.ious.all)
      and were_called(paid, called)
      and all_settled(called, settlements, closed)
  }
}

pub fn close_books(edit town: Town, weather: Weather) -> Closing {
  claim books_were_closed(old town, town, weather)

  do_business(edit town, weather)
  pay_interest(edit town)
  calls = call_ious(edit town)
  Closing { calls, settlements: settle_all(edit town) }
}

fn do_business(edit town: Town, weather: Weather) {
  spec before = old town
  claim has_traded(before, town, weather)

  town.weather = weather
  for at, company in Company.all {
    invariant every other: Company {
      if Int(other) < at {
        did_business(before, town, other)
      } else {
        town.cash(:company(other)) == before.cash(:company(other))
      }
    }

    interest = town.loan(:company(company)) * interest_percent / 100
    profit = weather.trade(company) - interest
    town.profits[Int(company)] = profit
    town.pay(:townsfolk, :company(company), profit)
  }
}

// The top of each ladder settles first, so that its dividend is in time to help the rung below.
fn settling_order(town: Town) -> List<Company> {
  claim is_top_down(town, result)

  order = Company.all.sorted_by(it => -town.register.height(it))

  prove every later in 0..order.size {
    every earlier in 0..later { order[earlier] != order[later] }
  }

  prove every later in 0..order.size {
    every earlier in 0..later { town.held(:company(order[earlier]), order[later]) == 0 }
  } by {
    holdings_climb(town.register, order[earlier], order[later])
  }

  order
}

fn settle_all(edit town: Town) -> List<Settlement> {
  spec traded = old town
  claim all_settled(traded, result, town)

  var settlements = List<Settlement>()
  order = settling_order(town)
  for at, company in order {
    // Those that have had their turn kept the rule, and the town is as the last of them left it.
    invariant settlements.map(it => it.company) == order[..at]
      and settled_in_turn(traded, settlements)
      and identical(town, town_after(traded, settlements, settlements.size))

    settlements.push(settle(edit town, company))
  }

  settlements
}

fn settle(edit town: Town, company: Company) -> Settlement {
  spec before = old town
  claim has_settled(before, town, company)
  claim result.company == company and identical(result.town, town)
  claim result.short == max(0, shortfall(before, company))

  short = max(0, -town.spare(:company(company)))
  per_share = dividend(town, company)
  pay_dividend(edit town, company, per_share)
  spec paid = town
  sales = raise_cash(edit town, company, short)

  // A company that's short has paid nothing, so the sale began from the town as it was.
  proof if short > 0 { same_sale(before, paid, town, company, short) }
  Settlement { company, short, sales, town }
}

// What a company will pay on each share, in whole dollars.
fn dividend(town: Town, company: Company) -> Int {
  claim result >= 0

  // A dividend never leaves a company short of cash.
  claim result == 0 or result * 100 <= -shortfall(town, company)
  claim result == 0 or not town.ious.is_debtor(company)

  if town.ious.is_debtor(company) { return 0 }
  profit = town.profit(company)
  wanted = match town.payout(company) {
    :nothing => 0
    :half => profit / 2
    :whole => profit
    :strip => max(profit, town.cash(:company(company)))
  }

  max(0, min(wanted, town.spare(:company(company)))) / shares_issued
}

// Every share of `company` has been paid the same, out of its own purse. To a company that holds
// them, that's profit.
spec fn paid_dividend(before: Town, after: Town, company: Company) -> Bool {
  per_share = after.dividend(company)
  identical(after.register, before.register)
    and identical(after.ious, before.ious)
    and after.purses.sum() == before.purses.sum()
    and after.cash(:company(company)) == before.cash(:company(company)) - 100 * per_share
    and every holder: Holder {
      holder == :company(company)
        or after.cash(holder) == before.cash(holder) + per_share * before.held(holder, company)
    }
    and every parent: Company {
      after.profit(parent)
        == before.profit(parent) + per_share * before.held(:company(parent), company)
    }
}

fn pay_dividend(edit town: Town, company: Company, per_share: Int) {
  spec before = old town
  claim town.dividend(company) == per_share and paid_dividend(before, town, company)
  claim town.weather == before.weather and town.payouts == before.payouts
  claim every other: Company {
    other == company or town.dividend(other) == before.dividend(other)
  }

  town.dividends[Int(company)] = per_share
  holders = town.register.holders(company)
  for at, holder in holders {
    invariant identical(town.register, before.register)
      and identical(town.ious, before.ious)
      and town.weather == before.weather
      and town.payouts == before.payouts
    invariant town.purses.sum() == before.purses.sum()
    invariant every other: Company {
      town.dividend(other) == (if other == company { per_share } else { before.dividend(other) })
    }

    invariant town.cash(:company(company))
      == before.cash(:company(company))
        - per_share * holders[..at].sum(it => before.register.held(it, company))
    invariant every other: Holder {
      other == :company(company)
        or town.cash(other)
          == before.cash(other)
            + (if holders[..at].has(other) { per_share * before.held(other, company) } else { 0 })
    }

    invariant every parent: Company {
      town.profit(parent)
        == before.profit(parent)
          + (if holders[..at].has(:company(parent)) {
            per_share * before.held(:company(parent), company)
          } else {
            0
          })
    }

    dollars = per_share * town.held(holder, company)
    town.pay(:company(company), holder, dollars)
    if holder is :company(parent) { town.profits[Int(parent)] += dollars }
  }
}
