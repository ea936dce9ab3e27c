// What a company does when it's short of cash.
import ./cast { Company, Holder }
import ./deals { trade }
import ./town { Town }

// A company that has to sell gets this percentage of the usual price.
pub const fire_sale_percent = 80

// `short` is how much the seller still had to find before this sale.
pub data Sale { seller: Company, company: Company, count: Int, price: Int, short: Int }

// How profitable a holding is: its shares' part of the profit that the company last made. It's in
// cents, since a share is a hundredth.
pub fn cents_earned(town: Town, holder: Holder, company: Company) -> Int {
  claim result == earned(town, holder, company)

  town.held(holder, company) * town.profit(company)
}

// A holder's holdings, from the least profitable. Of two that tie, the smaller company comes first.
pub fn selling_order(town: Town, holder: Holder) -> List<Company> {
  claim every company: Company { result.has(company) == (town.held(holder, company) > 0) }
  claim every later in 0..result.size {
    every earlier in 0..later {
      earned(town, holder, result[earlier]) <= earned(town, holder, result[later])
    }
  }

  town.holdings(holder).sorted_by(company => cents_earned(town, holder, company))
}

spec fn earned(town: Town, holder: Holder, company: Company) -> Int {
  opaque
  town.held(holder, company) * town.profit(company)
}

// No share of a holding has been sold while any is left of one that was less profitable.
spec fn sold_worst_first(before: Town, after: Town, holder: Holder) -> Bool {
  every sold: Company, kept: Company {
    if after.held(holder, sold) < before.held(holder, sold) and after.held(holder, kept) > 0 {
      earned(before, holder, sold) <= earned(before, holder, kept)
    }
  }
}

// Sells holdings until `short` dollars have been raised, or there are none left.
pub fn raise_cash(edit town: Town, seller: Company, short: Int) -> List<Sale> {
  spec before = old town
  spec holder = Holder.company(seller)
  claim sold_worst_first(before, town, holder)

  // It doesn't stop while it's short and has something to sell.
  claim town.cash(holder) >= before.cash(holder) + short
    or every company: Company { town.held(holder, company) == 0 }

  // A company that isn't short sells nothing.
  claim if short <= 0 { identical(town, before) }

  var sales = List<Sale>(), missing = short
  order = selling_order(town, :company(seller))
  for at, company in order {
    // The rule holds after each sale, since a holding is only reached once those before it are
    // gone.
    invariant sold_worst_first(before, town, holder)
    invariant town.cash(holder) == before.cash(holder) + short - missing
    invariant every other: Company { 0 <= town.held(holder, other) <= before.held(holder, other) }
    invariant if missing > 0 {
      every done in 0..at { town.held(holder, order[done]) == 0 }
    }

    if missing <= 0 { break }
    prove every kept: Company {
      if town.held(holder, kept) > 0 {
        earned(before, holder, company) <= earned(before, holder, kept)
      }
    }

    sale = plan_sale(town, seller, company, missing)
    trade(edit town, company, :company(seller), :townsfolk, sale.count, sale.price)
    missing -= sale.count * sale.price
    sales.push(sale)
  }

  sales
}

// Chooses the fewest shares that would raise `short`, or all of them if that isn't enough.
fn plan_sale(town: Town, seller: Company, company: Company, short: Int) -> Sale {
  require short > 0
  spec held = town.held(:company(seller), company)
  claim 0 <= result.count <= held
  claim result.count * result.price >= short or result.count == held
  claim (result.count - 1) * result.price < short

  price = town.price(company) * fire_sale_percent / 100
  count = min(short.ceil_div(price), town.held(:company(seller), company))
  Sale { seller, company, count, price, short }
}
