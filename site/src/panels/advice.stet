// What the deal forms suggest, and how they explain a refusal.
import ../rules/cast { Company, Holder }
import ../rules/control { agents, majority, votes }
import ../rules/deals { Count, Deal, quote }
import ../rules/ious { Amount }
import ../rules/refusal { Refusal }
import ../rules/rivals { safe_majority }
import ../rules/town { Town }
import ../words { dollars, shares, the }

// How many more shares would bring your votes up to `aim`.
pub fn shares_to_reach(town: Town, company: Company, aim: Int) -> Count? {
  Count.of(aim - votes(town.register, :you, company))
}

pub fn suggested_count(town: Town, company: Company) -> Count {
  shares_to_reach(town, company, majority) else shares_to_reach(town, company, safe_majority) else 1
}

// Of the buyers that can make the deal, this prefers the one that would borrow least. If none can,
// it's the one that comes nearest.
pub fn suggested_buyer(town: Town, company: Company, count: Count) -> Holder {
  buyers =
    agents(town.register, :you).filter(it => not town.register.would_be_circular(it, company))
  able = buyers.filter(holder => is_allowed(town, Deal { holder, company, count }))
  able.max_by(it => town.cash(it)) else buyers.max_by(it => town.spare(it)) else :tycoon(:you)
}

fn is_allowed(town: Town, deal: Deal) -> Bool {
  _ = quote(town, :you, deal) catch _ { return false }
  true
}

// Of those that may lend to `borrower`, the one with the most cash.
pub fn suggested_lender(town: Town, borrower: Company) -> Holder {
  lenders = agents(town.register, :you).filter(holder => {
    :company(it) = holder else return true
    it != borrower and town.ious.owed(:company(borrower), it) == 0
  })

  lenders.max_by(it => town.cash(it)) else :tycoon(:you)
}

// Enough to pay off the borrower's loan, or else a round sum, as far as the lender's cash goes.
pub fn suggested_amount(town: Town, lender: Holder, borrower: Company) -> Amount {
  wanted = Amount.of(town.loan(:company(borrower))) else 1_000
  Amount.of(min(wanted, town.cash(lender))) else wanted
}

pub fn most_to_repay(town: Town, lender: Holder, borrower: Company) -> Amount? {
  Amount.of(min(town.ious.owed(lender, borrower), town.spare(:company(borrower))))
}

pub fn explain(refusal: Refusal) -> Text {
  match refusal {
    :game_over => "The game is over."
    :no_purchases_left => "You've made both of this year's purchases. End the year to make more."
    :not_yours(holder) => "You don't control {the(holder)}."
    :circular(buyer, company) if buyer == :company(company) =>
      "Refused: a company can't buy its own shares."
    :circular(buyer, company) => "Refused: that would be a circle, since the {company.title} already owns a piece of {the(buyer)}."
    :too_few(company, 0) => "No shares of the {company.title} can be had."
    :too_few(_, most) => "Only {shares(most)} can be had in one purchase."
    :too_dear(:tycoon(_), missing) =>
      "You're {dollars(missing)} short, and the bank lends only to companies."
    :too_dear(buyer, missing) =>
      "Even with all that the bank will lend, {the(buyer)} is {dollars(missing)} short."
    :more_than_held(held) => ask_for_count(held)
    :sells_to_itself => "Refused: the seller can't be the buyer too."
    :side_not_yours => "You have to control both sides."
    :lends_to_itself => "Refused: a company can't lend to itself."
    :owes_borrower(lender, borrower) =>
      "Refused: {the(lender)} owes the {borrower.title}, and so can't lend to it."
    :more_than_cash(_, cash) if cash <= 0 =>
      "There's no cash to lend, and nobody borrows from the bank to lend."
    :more_than_cash(lender, cash) => "The most that {the(lender)} can lend is {dollars(cash)}."
    :more_than_owed(lender, borrower, owed) =>
      "The {borrower.title} owes {the(lender)} only {dollars(owed)}."
    :beyond_limit(borrower, spare) if spare <= 0 =>
      "The {borrower.title} has no cash, and the bank will lend it no more."
    :beyond_limit(borrower, spare) =>
      "Even with all that the bank will lend, the {borrower.title} can repay only {dollars(spare)}."
  }
}

pub fn ask_for_count(most: Int) -> Text { "Choose from 1 to {shares(most)}." }
