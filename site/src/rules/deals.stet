// Buying and selling shares.
import ./cast { Company, Holder, Tycoon }
import ./control { answers_to, directs, empire, say }
import ./refusal { Refusal }
import ./register { Register, shares_issued }
import ./town { Town, loan_limit, share_value }

// Once the townsfolk have no more to sell, a raid can pry this many shares from one other holder.
pub const raid_limit = 10

// Every share in a raid costs this percentage of the usual price.
pub const raid_percent = 150

pub type Count = Int where 1 <= it <= shares_issued, "Choose from 1 to 100 shares."

// `holder` is the buyer in a purchase, and the seller in a sale.
pub data Deal { holder: Holder, company: Company, count: Count }

// Shares that their holder has no wish to sell.
pub data Pried { from: Holder, count: Int }

pub data Quote { price: Int, cost: Int, pried: Pried? }

// The rule of raids. Nobody raids their own side, and a tycoon's own shares can't be pried loose
// while they have a second company to lean on.
spec fn is_exposed(town: Town, raider: Tycoon, holder: Holder) -> Bool {
  if holder == :townsfolk or answers_to(town.register, raider, holder) { return false }
  :tycoon(owner) = holder else return true
  Company.all.count(company => say(town.register, owner, company) >= 51) < 2
}

fn is_cornered(town: Town, tycoon: Tycoon) -> Bool { empire(town.register, tycoon).size <= 1 }

fn can_be_raided(town: Town, raider: Tycoon, holder: Holder) -> Bool {
  claim result == is_exposed(town, raider, holder)

  match holder {
    :townsfolk => false
    :tycoon(tycoon) => tycoon != raider and is_cornered(town, tycoon)
    :company(_) => not directs(town.register, raider, holder)
  }
}

// Whether the townsfolk have enough shares, or one holder can be raided for up to ten more.
spec fn can_be_had(town: Town, tycoon: Tycoon, deal: Deal) -> Bool {
  lacking = deal.count - town.held(:townsfolk, deal.company)
  lacking <= 0
    or (lacking <= 10 and any holder: Holder {
      is_exposed(town, tycoon, holder) and town.held(holder, deal.company) >= lacking
    })
}

// What each share costs. In a raid it's half as much again.
spec fn asking_price(town: Town, deal: Deal) -> Int {
  usual = share_value(town, deal.company)
  if deal.count <= town.held(:townsfolk, deal.company) { usual } else { usual * 3 / 2 }
}

spec fn can_afford(town: Town, deal: Deal) -> Bool {
  asking_price(town, deal) * deal.count
    <= town.cash(deal.holder)
      + loan_limit(town, deal.holder, share_value(town, deal.company) * deal.count)
}

// The rule of purchases.
pub spec fn may_buy(town: Town, tycoon: Tycoon, deal: Deal) -> Bool {
  answers_to(town.register, tycoon, deal.holder)
    and not town.register.closes_a_circle(deal.holder, deal.company)
    and can_be_had(town, tycoon, deal)
    and can_afford(town, deal)
}

// The rule of sales.
pub spec fn may_sell(town: Town, tycoon: Tycoon, deal: Deal) -> Bool {
  answers_to(town.register, tycoon, deal.holder)
    and deal.count <= town.held(deal.holder, deal.company)
}

// Shares of `company` have changed hands at `price`, and nothing else has happened.
pub spec fn only_traded(before: Town, after: Town, company: Company, price: Int) -> Bool {
  identical(after, Town { ..before, register: after.register, purses: after.purses })
    and after.purses.sum() == before.purses.sum()
    and every holder: Holder {
      after.cash(holder)
        == before.cash(holder)
          + (before.held(holder, company) - after.held(holder, company)) * price
    }
    and every holder: Holder, other: Company {
      other == company or after.held(holder, other) == before.held(holder, other)
    }
}

// The seller has sold the townsfolk just those shares, at the usual price.
pub spec fn was_sold(before: Town, after: Town, deal: Deal) -> Bool {
  only_traded(before, after, deal.company, share_value(before, deal.company))
    and every holder: Holder {
      holder == :townsfolk
        or after.held(holder, deal.company)
          == before.held(holder, deal.company)
            - (if holder == deal.holder { deal.count } else { 0 })
    }
}

// The buyer has gained just those shares, at the asking price. Nobody but the townsfolk has lost
// any, unless the townsfolk ran out, and then it's no more than ten, from one holder who's open to
// a raid.
pub spec fn was_bought(before: Town, after: Town, tycoon: Tycoon, deal: Deal) -> Bool {
  Deal { holder: buyer, company, count } = deal
  only_traded(before, after, company, asking_price(before, deal))
    and after.held(buyer, company) == before.held(buyer, company) + count
    and every holder: Holder {
      lost = before.held(holder, company) - after.held(holder, company)
      holder == buyer
        or holder == :townsfolk
        or lost == 0
        or (0 < lost <= 10
          and after.held(:townsfolk, company) == 0
          and lost == count - before.held(:townsfolk, company)
          and is_exposed(before, tycoon, holder))
    }
}

// The most that a raid could pry loose, which comes from the largest holder that's open to one.
fn raidable(town: Town, raider: Tycoon, company: Company) -> Pried? {
  claim if result is some(pried) {
    is_exposed(town, raider, pried.from)
      and 0 < pried.count == min(10, town.held(pried.from, company))
  }

  claim every holder: Holder {
    if is_exposed(town, raider, holder) and town.held(holder, company) > 0 {
      result is some(pried) and town.held(holder, company) <= town.held(pried.from, company)
    }
  }

  holders = town.register.holders(company).filter(holder => can_be_raided(town, raider, holder))
  from = try holders.max_by(holder => town.held(holder, company))
  Pried { from, count: min(raid_limit, town.held(from, company)) }
}

// What a purchase would cost, or why it would be refused.
pub fn quote(town: Town, tycoon: Tycoon, deal: Deal) -> Quote {
  spec is_theirs = answers_to(town.register, tycoon, deal.holder)
  claim (fails :not_yours(_)) == not is_theirs
  claim (fails :circular(_, _))
    == (is_theirs and town.register.closes_a_circle(deal.holder, deal.company))
  claim succeeds == may_buy(town, tycoon, deal)
  claim if succeeds {
    result.price == asking_price(town, deal) and result.cost == result.price * deal.count
  }

  if not directs(town.register, tycoon, deal.holder) { fail Refusal.not_yours(deal.holder) }
  if town.register.would_be_circular(deal.holder, deal.company) {
    fail Refusal.circular(deal.holder, deal.company)
  }

  price_up(town, deal, to_pry(town, tycoon, deal))
}

// This is apart from `quote` since its sums could overflow, and a circle must never get this far.
pub fn price_up(town: Town, deal: Deal, pried: Pried?) -> Quote {
  proved require not town.register.closes_a_circle(deal.holder, deal.company)

  usual_price = town.price(deal.company)
  price = if pried is none { usual_price } else { usual_price * raid_percent / 100 }
  cost = price * deal.count
  funds = town.cash(deal.holder) + town.credit_limit(deal.holder, bought: usual_price * deal.count)
  if cost > funds { fail Refusal.too_dear(deal.holder, cost - funds) }
  Quote { price, cost, pried }
}

fn to_pry(town: Town, tycoon: Tycoon, deal: Deal) -> Pried? {
  claim if succeeds and result is some(pried) { 0 < pried.count <= deal.count }

  offered = town.held(:townsfolk, deal.company)
  if deal.count <= offered { return none }
  most = raidable(town, tycoon, deal.company) else fail Refusal.too_few(deal.company, offered)
  if deal.count > offered + most.count { fail Refusal.too_few(deal.company, offered + most.count) }
  Pried { from: most.from, count: deal.count - offered }
}

pub fn buy(edit town: Town, tycoon: Tycoon, deal: Deal) -> Quote {
  spec before = old town
  claim succeeds == may_buy(before, tycoon, deal)
  claim if fails { identical(town, before) }
  claim if succeeds {
    was_bought(before, town, tycoon, deal)
      and result.cost == before.cash(deal.holder) - town.cash(deal.holder)
  }

  // A purchase is refused if the buyer isn't the tycoon's, or else if it would close a circle.
  spec is_theirs = answers_to(before.register, tycoon, deal.holder)
  claim (fails :not_yours(_)) == not is_theirs
  claim (fails :circular(_, _))
    == (is_theirs and before.register.closes_a_circle(deal.holder, deal.company))

  // The refusal does come back, since nothing can panic but a sum that's too large for an Int.
  // `trade` is listed only because its own claim covers it.
  claim terminates
  claim never panics except [
    trade,
    price_up,
    Town.assets,
    Town.price,
    Town.credit_limit,
    ious.Ious.balance,
    Town.pay,
    Register.lift,
    "deep recursion",
  ]

  terms = quote(town, tycoon, deal)
  Deal { holder: buyer, company, count } = deal
  var offered: Int = count
  if terms.pried is some(pried) {
    trade(edit town, company, pried.from, buyer, pried.count, terms.price)
    offered -= pried.count
  }

  trade(edit town, company, :townsfolk, buyer, offered, terms.price)
  terms
}

// The townsfolk will always buy, at the usual price.
pub fn sell(edit town: Town, tycoon: Tycoon, deal: Deal) {
  spec before = old town
  claim succeeds == may_sell(before, tycoon, deal)
  claim if fails { identical(town, before) } else { was_sold(before, town, deal) }

  if not directs(town.register, tycoon, deal.holder) { fail Refusal.not_yours(deal.holder) }
  held = town.held(deal.holder, deal.company)
  if held < deal.count { fail Refusal.more_than_held(held) }
  trade(edit town, deal.company, deal.holder, :townsfolk, deal.count, town.price(deal.company))
}

// Shares go one way, and money goes the other.
pub fn trade(
  edit town: Town,
  company: Company,
  seller: Holder,
  buyer: Holder,
  count: Int,
  price: Int,
) {
  // Every caller has to show that the register will accept the trade.
  proved require seller != buyer and 0 <= count <= town.held(seller, company)
  proved require not town.register.closes_a_circle(buyer, company)
  proved require 0 <= count * price <= Int.max_value()

  claim never panics except [Town.pay, Register.lift, "deep recursion"]
  claim only_traded(old town, town, company, price)
  claim every holder: Holder {
    town.held(holder, company)
      == (old town).held(holder, company)
        + (if holder == buyer { count } else if holder == seller { -count } else { 0 })
  }

  if count == 0 { return }
  town.register.transfer(company, seller, buyer, count) catch _ {
    panic("a trade is checked before it's made")
  }

  town.pay(buyer, seller, count * price)
}
