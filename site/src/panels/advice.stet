// What the deal forms suggest, and how they explain a refusal.
import ../rules/cast { Company, Holder }
import ../rules/control { agents, majority, votes }
import ../rules/deals { Count, Deal, Refusal, quote }
import ../rules/rivals { safe_majority }
import ../rules/town { Town }
import ../words { dollars, shares, the }

// How many more shares would bring your votes up to `aim`.
pub fn shares_to_reach(town: Town, company: Company, aim: Int) -> Count? {
  Count.of(aim - votes(town.register, :you, company))
}

pub fn suggested_count(town: Town, company: Company) -> Count {
  shares_to_reach(town, company, majority) else shares_to_reach(town, company, safe_majority) else 1
}

// Of the buyers that can make the deal, this prefers the one that would borrow least. If none can,
// it's the one that comes nearest.
pub fn suggested_buyer(town: Town, company: Company, count: Count) -> Holder {
  buyers =
    agents(town.register, :you).filter(it => not town.register.would_be_circular(it, company))
  able = buyers.filter(holder => is_allowed(town, Deal { holder, company, count }))
  able.max_by(it => town.cash(it)) else buyers.max_by(it => town.spare(it)) else :tycoon(:you)
}

fn is_allowed(town: Town, deal: Deal) -> Bool {
  _ = quote(town, :you, deal) catch _ { return false }
  true
}

pub fn explain(refusal: Refusal, deal: Deal) -> Text {
  (buyer, company) = (deal.holder, deal.company.title)
  match refusal {
    :not_yours => "You don't control {the(buyer)}."
    :circular if buyer == :company(deal.company) => "Refused: a company can't buy its own shares."
    :circular =>
      "Refused: that would be a circle, since the {company} already owns a piece of {the(buyer)}."
    :too_few(0) => "No shares of the {company} can be had."
    :too_few(most) => "Only {shares(most)} can be had in one purchase."
    :too_dear(missing) if buyer is :tycoon(_) =>
      "You're {dollars(missing)} short, and the bank lends only to companies."
    :too_dear(missing) =>
      "Even with all that the bank will lend, {the(buyer)} is {dollars(missing)} short."
    :no_deals_left => "You've made both of this year's purchases. End the year to make more."
    :game_over => "The game is over."
    :lends_to_itself | :owes_borrower | :more_than_cash | :more_than_owed | :beyond_limit =>
      panic("only an IOU is refused for that")
  }
}
