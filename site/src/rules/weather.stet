// The kinds of year, and what each does to prices and to trade.
import ./cast { Company, Temper }

// `prices` is what works are valued at after such a year, as a percentage of their fair value.
pub table Weather | title: Str | prices: Int {
  boom            | "Boom"     | 115
  fair            | "Fair"     | 100
  slump           | "Slump"    | 80
  crash           | "Crash"    | 65
}

pub fn Weather.is_bad(self) -> Bool { self == :slump or self == :crash }

// A year's profit from trade, as a percentage of the works' fair value.
table margin(weather: Weather, temper: Temper) -> Int {
  :boom  | :steady   => 11
  :boom  | :ordinary => 15
  :boom  | :fickle   => 22
  :fair  | :steady   => 9
  :fair  | :ordinary => 11
  :fair  | :fickle   => 14
  :slump | :steady   => 6
  :slump | :ordinary => 1
  :slump | :fickle   => -8
  :crash | :steady   => 3
  :crash | :ordinary => -6
  :crash | :fickle   => -18
}

pub fn Weather.trade(self, company: Company) -> Int {
  company.works * margin(self, company.temper) / 100
}

// What works that are worth `dollars` in a fair year are valued at.
pub fn Weather.revalue(self, dollars: Int) -> Int { dollars * @prices / 100 }

pub fn Weather.works_value(self, company: Company) -> Int { @revalue(company.works) }
