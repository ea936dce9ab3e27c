// The town at one moment: its shares, its money, and what things are worth.
import ./cast { Company, Holder, Tycoon, company_count, holder_count }
import ./ious { Ious }
import ./register { Register, shares_issued }
import ./weather { Weather }

// The bank lends a company up to this percentage of the value of its works and its holdings.
pub const loan_limit_percent = 50

// How much a company pays out at the end of a year. `strip` is all of its cash, and not just
// profit.
pub table Payout | title: Str {
  nothing        | "Nothing"
  half           | "Half"
  whole          | "All"
  strip          | "Strip it"
}

// `purses` has each holder's money by their seat, and a company's is negative while it has a loan.
// `weather`, `profits` and `dividends` are those of the last year that ended.
pub data Town {
  register: Register = Register(),
  purses: [Int; holder_count] = [0; holder_count],
  ious: Ious = Ious(),
  profits: [Int; company_count] = [0; company_count],
  dividends: [Int; company_count] = [0; company_count],
  payouts: [Payout; company_count] = [Payout.half; company_count],
  weather: Weather = :fair,
}

pub fn Town.held(self, holder: Holder, company: Company) -> Int { @register.held(holder, company) }

pub fn Town.cash(self, holder: Holder) -> Int { @purses[holder.seat()] }

pub fn Town.loan(self, holder: Holder) -> Int { max(0, -@cash(holder)) }

pub fn Town.profit(self, company: Company) -> Int { @profits[Int(company)] }

// What each share was last paid.
pub fn Town.dividend(self, company: Company) -> Int { @dividends[Int(company)] }

pub fn Town.payout(self, company: Company) -> Payout { @payouts[Int(company)] }

pub fn Town.pay(edit self, from: Holder, to: Holder, dollars: Int) {
  claim identical(self, Town { ..old self, purses: @purses })
  claim @purses.sum() == old @purses.sum()
  claim every holder: Holder {
    @cash(holder)
      == (old self).cash(holder)
        + (if holder == to { dollars } else { 0 })
        - (if holder == from { dollars } else { 0 })
  }

  @purses[from.seat()] -= dollars
  @purses[to.seat()] += dollars
}

// Every dollar that someone has came from someone else, and no tycoon is in debt.
pub spec fn books_balance(town: Town) -> Bool {
  town.purses.sum() == 0 and every tycoon: Tycoon { town.cash(:tycoon(tycoon)) >= 0 }
}

pub fn Town.holdings(self, holder: Holder) -> List<Company> {
  claim every company: Company { result.has(company) == (@held(holder, company) > 0) }
  claim every later in 0..result.size {
    every earlier in 0..later { result[earlier].works != result[later].works }
  }

  Company.all.filter(company => @held(holder, company) > 0)
}

// A holder's cash and what it's owed, less its loan and what it owes.
pub spec fn funds(town: Town, holder: Holder) -> Int {
  town.cash(holder) + town.ious.worth_to(holder)
}

// The rule of prices. A share is worth a hundredth of a company's works, holdings and funds, and
// never less than a fifth of its part of the works in a fair year.
pub spec fn share_value(town: Town, company: Company) -> Int {
  claim result >= company.works / 500
  decreases (town.register.room_above(company), company_count + 1)

  worth = assets_among(town, company, company_count) + funds(town, :company(company))
  max(worth / 100, company.works / 500)
}

// The value of a company's works, and of its shares in the first `counted` companies.
pub spec fn assets_among(town: Town, company: Company, counted: Int) -> Int {
  require 0 <= counted <= company_count
  claim result >= 0
  decreases (town.register.room_above(company), counted)

  if counted == 0 { return company.works * town.weather.prices / 100 }
  other = Company.all[counted - 1]
  shares = town.held(:company(company), other)
  assets_among(town, company, counted - 1)
    + (if shares > 0 { shares * share_value(town, other) } else { 0 })
}

// The rule of loans. A company may owe half of the value of its works and its holdings, counting
// any that it's buying, and a person may owe nothing.
pub spec fn loan_limit(town: Town, holder: Holder, bought: Int) -> Int {
  :company(company) = holder else return 0
  (assets_among(town, company, company_count) + bought) / 2
}

// How far a company's loan is over its limit. It's short of cash if this is more than nothing.
pub spec fn shortfall(town: Town, company: Company) -> Int {
  -town.cash(:company(company)) - loan_limit(town, :company(company), 0)
}

// The value of a company's works and of the shares that it holds, which is what the bank lends on.
pub fn Town.assets(self, company: Company) -> Int {
  claim terminates
  claim result == assets_among(self, company, company_count)
  decreases (@register.room_above(company), 0)

  var total = @weather.works_value(company)
  for other in Company.all {
    shares = @held(:company(company), other)
    if shares > 0 { total += shares * @price(other) }
  }

  total
}

// However deep a company's debt, someone will still pay a little for a share.
pub fn Town.price(self, company: Company) -> Int {
  claim terminates
  claim 10 <= result <= Int.max_value() / 100
  claim result == share_value(self, company)
  decreases (@register.room_above(company), 1)

  worth = @assets(company) + @cash(:company(company)) + @ious.balance(:company(company))
  max(worth, company.works / 5) / shares_issued
}

// The most that the bank will lend `holder`, once it has bought shares that are worth `bought`.
// It lends nothing to people.
pub fn Town.credit_limit(self, holder: Holder, bought: Int = 0) -> Int {
  claim result == loan_limit(self, holder, bought)

  :company(company) = holder else return 0
  (@assets(company) + bought) * loan_limit_percent / 100
}

// The cash that `holder` has or can still borrow. If this is negative, it's short of cash.
pub fn Town.spare(self, holder: Holder) -> Int {
  claim if holder is :company(company) { result == -shortfall(self, company) }

  @cash(holder) + @credit_limit(holder)
}

// `company` has the same holdings in two towns, and they're all among `upper`.
pub spec fn holds_alike(one: Town, other: Town, upper: [Company], company: Company) -> Bool {
  every held: Company {
    one.held(:company(company), held) == other.held(:company(company), held)
      and (one.held(:company(company), held) == 0 or upper.has(held))
  }
}

// `upper` is the top part of some ladders, and it's worth the same in two towns.
pub spec fn agree_on(one: Town, other: Town, upper: [Company]) -> Bool {
  one.weather == other.weather and every company: Company {
    if upper.has(company) {
      funds(one, :company(company)) == funds(other, :company(company))
        and holds_alike(one, other, upper, company)
    }
  }
}

pub spec fn higher_than(town: Town, company: Company) -> [Company] {
  opaque

  claim every other: Company {
    result.has(other) == (town.register.height(other) > town.register.height(company))
  }

  Company.all.filter(it => town.register.height(it) > town.register.height(company))
}

// Nothing that happens lower down a ladder changes a company's price or its loan limit.
pub proof fn worth_comes_from_above(one: Town, other: Town, upper: [Company], company: Company) {
  require agree_on(one, other, upper) and holds_alike(one, other, upper, company)
  claim loan_limit(one, :company(company), 0) == loan_limit(other, :company(company), 0)
  claim if upper.has(company) { share_value(one, company) == share_value(other, company) }

  assets_agree(one, other, upper, company, company_count)
}

proof fn assets_agree(one: Town, other: Town, upper: [Company], company: Company, counted: Int) {
  require agree_on(one, other, upper) and holds_alike(one, other, upper, company)
  require 0 <= counted <= company_count
  claim assets_among(one, company, counted) == assets_among(other, company, counted)
  decreases (one.register.room_above(company), counted)

  if counted > 0 {
    assets_agree(one, other, upper, company, counted - 1)
    held = Company.all[counted - 1]
    if one.held(:company(company), held) > 0 {
      assets_agree(one, other, upper, held, company_count)
    }
  }
}
