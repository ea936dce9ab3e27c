// Setting up a town. The same number always gives the same town and the same years.
import random
import ./cast { Company, Holder, Tycoon }
import ./control { majority }
import ./town { Town, books_balance }
import ./weather { Weather }

pub const first_year = 1922
pub const last_year = 1929

// There's one slump, in one of these years, and the last year is always a crash.
pub const earliest_slump = 1924
pub const latest_slump = 1926

// Everyone's first game is in this town, where it's possible to win all twelve companies.
pub const first_town = 12

const ladder_factory_cash = 16_000

pub fn found_town(number: Int) -> Town {
  claim books_balance(result)

  var dice = random.stream(number, 0), town = Town {}
  for company in Company.all {
    // A company has saved from 50% to 120% of the value of its works.
    cash = company.works / 100 * 5 * dice.between(10, 24)
    town.pay(
      :townsfolk,
      :company(company),
      if company == :ladders { ladder_factory_cash } else { cash },
    )
    town.profits[Int(company)] = town.weather.trade(company)
  }

  for tycoon in Tycoon.all { grant(edit town, :tycoon(tycoon), tycoon.flagship) }

  // The rivals were here first, and each has a second company already.
  seconds = dice.sample([Company.laundry, :pickles, :cinema], 2)
  grant(edit town, :company(Tycoon.vane.flagship), seconds[0])
  grant(edit town, :company(Tycoon.grubb.flagship), seconds[1])
  town
}

fn grant(edit town: Town, holder: Holder, company: Company) {
  town.register.transfer(company, :townsfolk, holder, majority) catch _ {
    panic("a new town's shares are all for sale")
  }
}

// The weather of each year, from the first to the last.
pub fn write_almanac(number: Int) -> List<Weather> {
  claim result.size == 8 and result[7] == :crash

  var dice = random.stream(number, 1), almanac = List<Weather>()
  slump_year = dice.between(earliest_slump, latest_slump)
  for year in first_year..=last_year {
    almanac.push(fated(year, slump_year) else if dice.chance(0.5) { :boom } else { :fair })
  }

  almanac
}

// The weather of a year that isn't left to chance.
fn fated(year: Int, slump_year: Int) -> Weather? {
  if year == last_year { return Weather.crash }
  if year == last_year - 1 { return Weather.boom }
  if year == slump_year { return Weather.slump }
  if year == first_year or year == slump_year + 1 { return Weather.fair }
  none
}
