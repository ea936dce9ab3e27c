// An inside sale, in which shares go from one holder on your side to another.
import ./cast { Holder }
import ./control { answers_to, directs }
import ./deals { Deal, Refusal, may_sell, only_traded, price_up, trade }
import ./town { Town, loan_limit, share_value }

// The rule of inside sales. What the townsfolk hold has no part in it.
pub spec fn may_sell_inside(town: Town, deal: Deal, buyer: Holder) -> Bool {
  cost = share_value(town, deal.company) * deal.count
  may_sell(town, :you, deal)
    and answers_to(town.register, :you, buyer)
    and buyer != deal.holder
    and not town.register.closes_a_circle(buyer, deal.company)
    and cost <= town.cash(buyer) + loan_limit(town, buyer, cost)
}

// Just those shares have gone from the seller to the buyer, at the usual price.
pub spec fn was_sold_inside(before: Town, after: Town, deal: Deal, buyer: Holder) -> Bool {
  Deal { holder: seller, company, count } = deal
  only_traded(before, after, company, share_value(before, company)) and every holder: Holder {
    after.held(holder, company)
      == before.held(holder, company)
        + (if holder == buyer { count } else { 0 })
        - (if holder == seller { count } else { 0 })
  }
}

pub fn sell_inside(edit town: Town, deal: Deal, buyer: Holder) {
  spec before = old town
  claim succeeds == may_sell_inside(before, deal, buyer)
  claim if fails { identical(town, before) } else { was_sold_inside(before, town, deal, buyer) }

  Deal { holder: seller, company, count } = deal
  if not directs(town.register, :you, seller) or not directs(town.register, :you, buyer) {
    fail Refusal.not_yours
  }

  if buyer == seller { fail Refusal.sells_to_itself }
  if town.register.would_be_circular(buyer, company) { fail Refusal.circular }
  held = town.held(seller, company)
  if held < count { fail Refusal.too_few(held) }
  terms = price_up(town, Deal { ..deal, holder: buyer }, none)
  trade(edit town, company, seller, buyer, count, terms.price)
}
