// Who and what is in the town of Little Teetering.

// How much a business feels the times. People buy bread in any year, but hats can wait.
pub type Temper = steady | ordinary | fickle

// `works` is what a company's buildings and machines are worth in a fair year, in dollars.
pub table Company | title: Str       | works: Int | temper: Temper {
  ladders         | "Ladder Factory" | 6_000      | :ordinary
  bakery          | "Bakery"         | 8_000      | :steady
  laundry         | "Laundry"        | 10_000     | :ordinary
  hatters         | "Hatters"        | 12_000     | :fickle
  pickles         | "Pickle Works"   | 14_000     | :steady
  foundry         | "Foundry"        | 16_000     | :ordinary
  cinema          | "Picture House"  | 18_000     | :fickle
  dairy           | "Dairy"          | 20_000     | :steady
  brewery         | "Brewery"        | 24_000     | :ordinary
  hotel           | "Grand Hotel"    | 28_000     | :fickle
  tramway         | "Tramway"        | 34_000     | :ordinary
  power           | "Power Station"  | 40_000     | :steady
}

pub const company_count = 12

// A tycoon's flagship is the company that they start with, and hold in their own name.
pub table Tycoon | title: Str   | flagship: Company {
  you            | "You"        | :ladders
  vane           | "Mrs. Vane"  | :hatters
  grubb          | "Col. Grubb" | :foundry
}

// Anyone who can hold shares. The townsfolk are many small savers, who never vote together.
pub type Holder = townsfolk | tycoon(Tycoon) | company(Company)

pub const holder_count = 16

pub const all_holders: List<Holder> = Tycoon.all.map(tycoon => Holder.tycoon(tycoon))
  + Company.all.map(company => Holder.company(company))
  + [Holder.townsfolk]

// Each holder has a place of their own in a list of `holder_count` items.
pub fn Holder.seat(self) -> Int {
  match self {
    :company(company) => Int(company)
    :tycoon(tycoon) => company_count + Int(tycoon)
    :townsfolk => holder_count - 1
  }
}
