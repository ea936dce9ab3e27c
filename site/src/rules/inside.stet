// An inside sale, in which shares go from one holder on your side to another.
import ./cast { Company, Holder, company_count }
import ./control { answers_to, directs, say, say_among }
import ./deals { Deal, may_sell, only_traded, price_up, trade }
import ./refusal { Refusal }
import ./town { Town, assets_among, loan_limit, share_value, shortfall }

// The rule of inside sales. What the townsfolk hold has no part in it.
pub spec fn may_sell_inside(town: Town, deal: Deal, buyer: Holder) -> Bool {
  cost = share_value(town, deal.company) * deal.count
  may_sell(town, :you, deal)
    and answers_to(town.register, :you, buyer)
    and buyer != deal.holder
    and not town.register.closes_a_circle(buyer, deal.company)
    and cost <= town.cash(buyer) + loan_limit(town, buyer, cost)
}

// Just those shares have gone from the seller to the buyer, at the usual price.
pub spec fn was_sold_inside(before: Town, after: Town, deal: Deal, buyer: Holder) -> Bool {
  Deal { holder: seller, company, count } = deal
  only_traded(before, after, company, share_value(before, company)) and every holder: Holder {
    after.held(holder, company)
      == before.held(holder, company)
        + (if holder == buyer { count } else { 0 })
        - (if holder == seller { count } else { 0 })
  }
}

pub fn sell_inside(edit town: Town, deal: Deal, buyer: Holder) {
  spec before = old town
  claim succeeds == may_sell_inside(before, deal, buyer)
  claim if fails { identical(town, before) } else { was_sold_inside(before, town, deal, buyer) }

  Deal { holder: seller, company, count } = deal
  if not directs(town.register, :you, seller) { fail Refusal.not_yours(seller) }
  if not directs(town.register, :you, buyer) { fail Refusal.not_yours(buyer) }
  if buyer == seller { fail Refusal.sells_to_itself }
  if town.register.would_be_circular(buyer, company) { fail Refusal.circular(buyer, company) }
  held = town.held(seller, company)
  if held < count { fail Refusal.more_than_held(held) }
  terms = price_up(town, Deal { ..deal, holder: buyer }, none)
  trade(edit town, company, seller, buyer, count, terms.price)
}

// An inside sale changes no share price, and costs you no vote. It leaves the buyer within its loan
// limit, and every other company with as much room under its own as it had.
pub proof fn inside_sale_does_no_harm(
  before: Town,
  after: Town,
  deal: Deal,
  buyer: Holder,
  company: Company,
) {
  require may_sell_inside(before, deal, buyer) and was_sold_inside(before, after, deal, buyer)
  claim share_value(after, company) == share_value(before, company)
  claim say(after.register, :you, company) == say(before.register, :you, company)
  claim shortfall(after, company)
    <= (if buyer == :company(company) { 0 } else { shortfall(before, company) })

  assets_follow_shares(before, after, deal.company, company, company_count)
  votes_follow_shares(before, after, deal, buyer, company, company_count)
}

// In a trade at the usual price, what a company's holdings gain is just what its purse loses.
proof fn assets_follow_shares(
  before: Town,
  after: Town,
  traded: Company,
  company: Company,
  counted: Int,
) {
  require only_traded(before, after, traded, share_value(before, traded))
  require 0 <= counted <= company_count

  spec paid = before.cash(:company(company)) - after.cash(:company(company))
  claim assets_among(after, company, counted)
    == assets_among(before, company, counted) + (if Int(traded) < counted { paid } else { 0 })

  decreases (after.register.room_above(company), counted)

  if counted > 0 {
    assets_follow_shares(before, after, traded, company, counted - 1)
    held = Company.all[counted - 1]
    if after.held(:company(company), held) > 0 {
      assets_follow_shares(before, after, traded, held, company_count)
    }
  }
}

// The votes of the shares that were sold, if `holder` is you or one of the first `counted`
// companies.
spec fn votes_sold(deal: Deal, holder: Holder, counted: Int) -> Int {
  if holder is :company(it) and Int(it) >= counted { 0 } else { deal.count }
}

// The buyer votes the shares for you, as the seller did.
proof fn votes_follow_shares(
  before: Town,
  after: Town,
  deal: Deal,
  buyer: Holder,
  company: Company,
  counted: Int,
) {
  require answers_to(before.register, :you, deal.holder)
    and answers_to(before.register, :you, buyer)
  require was_sold_inside(before, after, deal, buyer) and 0 <= counted <= company_count

  spec gained = votes_sold(deal, buyer, counted) - votes_sold(deal, deal.holder, counted)
  claim say_among(after.register, :you, company, counted)
    == say_among(before.register, :you, company, counted)
      + (if company == deal.company { gained } else { 0 })

  decreases (after.register.height(company), counted)

  if counted > 0 {
    votes_follow_shares(before, after, deal, buyer, company, counted - 1)
    holder = Company.all[counted - 1]
    if after.held(:company(holder), company) > 0 {
      votes_follow_shares(before, after, deal, buyer, holder, company_count)
    }
  }
}
