// The town at one moment: its shares, its money, and what things are worth.
import ./cast { Company, Holder, company_count, holder_count }
import ./register { Register, shares_issued }
import ./weather { Weather }

// The bank lends a company up to this percentage of the value of its works and its holdings.
pub const lending_percent = 50

// How much a company pays out at the end of a year. `strip` is all of its cash, and not just
// profit.
pub table Payout | title: Str {
  nothing        | "Nothing"
  half           | "Half"
  whole          | "All"
  strip          | "Strip it"
}

// `purses` has each holder's money by their seat, and a company's is negative while it's in debt.
// `weather`, `profits` and `dividends` are those of the last year that ended.
pub data Town {
  register: Register = Register(),
  purses: [Int; holder_count] = [0; holder_count],
  profits: [Int; company_count] = [0; company_count],
  dividends: [Int; company_count] = [0; company_count],
  payouts: [Payout; company_count] = [Payout.half; company_count],
  weather: Weather = :fair,
}

pub fn Town.held(self, holder: Holder, company: Company) -> Int { @register.held(holder, company) }

pub fn Town.cash(self, holder: Holder) -> Int { @purses[holder.seat()] }

pub fn Town.loan(self, holder: Holder) -> Int { max(0, -@cash(holder)) }

pub fn Town.profit(self, company: Company) -> Int { @profits[Int(company)] }

// What each share was last paid.
pub fn Town.dividend(self, company: Company) -> Int { @dividends[Int(company)] }

pub fn Town.payout(self, company: Company) -> Payout { @payouts[Int(company)] }

pub fn Town.pay(edit self, from: Holder, to: Holder, dollars: Int) {
  @purses[from.seat()] -= dollars
  @purses[to.seat()] += dollars
}

pub fn Town.holdings(self, holder: Holder) -> List<Company> {
  Company.all.filter(company => @held(holder, company) > 0)
}

// The value of a company's works and of the shares that it holds, which is what the bank lends on.
pub fn Town.assets(self, company: Company) -> Int {
  claim terminates
  decreases (@register.room_above(company), 0)

  var total = @weather.works_value(company)
  for other in Company.all {
    shares = @held(:company(company), other)
    if shares > 0 { total += shares * @price(other) }
  }

  total
}

// One share is worth a hundredth of a company's assets and cash, less its loan. However deep the
// debt, someone will still pay a little for it.
pub fn Town.price(self, company: Company) -> Int {
  claim terminates
  claim result >= 10
  decreases (@register.room_above(company), 1)

  worth = @assets(company) + @cash(:company(company))
  max(worth, company.works / 5) / shares_issued
}

// The most that the bank will lend `holder`, once it has bought shares that are worth `bought`.
// It lends nothing to people.
pub fn Town.credit_limit(self, holder: Holder, bought: Int = 0) -> Int {
  :company(company) = holder else return 0
  (@assets(company) + bought) * lending_percent / 100
}

// The cash that `holder` has or can still borrow. If this is negative, it's short of cash.
pub fn Town.spare(self, holder: Holder) -> Int { @cash(holder) + @credit_limit(holder) }
