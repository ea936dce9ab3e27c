// How figures and names are written on the page.
import ./rules/cast { Company, Holder, Tycoon }
import ./rules/weather { Weather }

pub fn dollars(amount: Int) -> Text {
  if amount < 0 { "−${amount.abs().with_commas()}" } else { "${amount.with_commas()}" }
}

// `part` is from 0 to 1. A thin slice keeps enough digits to show that it's there.
pub fn percent(part: F64) -> Text {
  points = part * 100.0
  if points == 0.0 { return "0%" }
  if points < 0.01 { return "<0.01%" }
  digits = if points < 0.995 { 2 } else if points < 9.95 { 1 } else { 0 }
  "{points.to_fixed(digits)}%"
}

pub fn shares(count: Int) -> Text { count.with_noun("share", "shares") }

// These two word the same figure, a holder's cash, which is negative while it has a loan. The first
// follows a name in a list, and the second goes in a sentence.
pub fn with_or_owing(cash: Int) -> Text {
  if cash < 0 { "owing {dollars(-cash)}" } else { "with {dollars(cash)}" }
}

pub fn cash_or_loan(cash: Int) -> Text {
  if cash < 0 { "a loan of {dollars(-cash)}" } else { "{dollars(cash)} in cash" }
}

pub fn name_of(holder: Holder) -> Str {
  match holder {
    :townsfolk => "Townsfolk"
    :tycoon(tycoon) => tycoon.title
    :company(company) => company.title
  }
}

// A holder's name in the middle of a sentence.
pub fn the(holder: Holder) -> Text {
  match holder {
    :townsfolk => "the townsfolk"
    :tycoon(:you) => "you"
    :tycoon(rival) => rival.title
    :company(company) => "the {company.title}"
  }
}

pub fn list_of(companies: [Company]) -> Text {
  names = companies.map(company => the(:company(company)))
  if names.size <= 1 { return names.join("") }
  "{names[..names.size - 1].join(", ")} and {names[names.size - 1]}"
}

pub table kind_of_year(weather: Weather) -> Str {
  :boom  => "a boom"
  :fair  => "a fair year"
  :slump => "a slump"
  :crash => "the crash"
}

pub table owns(tycoon: Tycoon) -> Str {
  :you   => "you own"
  :vane  => "she owns"
  :grubb => "he owns"
}

expect dollars(1_234_567) == "$1,234,567" and dollars(-50) == "−$50"

expect [0.0, 0.00001, 0.0046, 0.0677, 0.0999, 0.51].map(percent)
  == ["0%", "<0.01%", "0.46%", "6.8%", "10%", "51%"]

expect [-50, 0].map(with_or_owing) == ["owing $50", "with $0"]
expect [-50, 0].map(cash_or_loan) == ["a loan of $50", "$0 in cash"]

expect list_of([:bakery, :dairy, :hotel]) == "the Bakery, the Dairy and the Grand Hotel"
