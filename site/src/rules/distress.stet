// What a company does when it's short of cash.
import ./cast { Company, Holder, company_count }
import ./deals { trade }
import ./town { Town, higher_than, share_value, worth_comes_from_above }

// A company that has to sell gets this percentage of the usual price.
pub const fire_sale_percent = 80

// `short` is how much the seller still had to find before this sale.
pub data Sale { seller: Company, company: Company, count: Int, price: Int, short: Int }

// How profitable a holding is: its shares' part of the profit that the company last made. It's in
// cents, since a share is a hundredth.
pub fn cents_earned(town: Town, holder: Holder, company: Company) -> Int {
  claim result == earned(town, holder, company)

  town.held(holder, company) * town.profit(company)
}

// A holder's holdings, in the order that they'd be sold.
pub fn selling_order(town: Town, holder: Holder) -> List<Company> {
  claim every company: Company { result.has(company) == (town.held(holder, company) > 0) }
  claim every later in 0..result.size {
    every earlier in 0..later { goes_before(town, holder, result[earlier], result[later]) }
  }

  town.holdings(holder).sorted_by(company => (cents_earned(town, holder, company), company.works))
}

spec fn earned(town: Town, holder: Holder, company: Company) -> Int {
  opaque
  town.held(holder, company) * town.profit(company)
}

// The less profitable of two holdings is sold first. If they tie, the smaller company is.
spec fn goes_before(town: Town, holder: Holder, one: Company, other: Company) -> Bool {
  earned(town, holder, one) < earned(town, holder, other)
    or (earned(town, holder, one) == earned(town, holder, other) and one.works < other.works)
}

// No share of a holding has been sold while any is left of one that goes before it.
spec fn sold_worst_first(before: Town, after: Town, holder: Holder) -> Bool {
  every sold: Company, kept: Company {
    if after.held(holder, sold) < before.held(holder, sold) and after.held(holder, kept) > 0 {
      not goes_before(before, holder, kept, sold)
    }
  }
}

spec fn fire_price(town: Town, company: Company) -> Int {
  opaque
  share_value(town, company) * 4 / 5
}

// What the shares that `holder` has parted with, of the first `counted` companies, fetch in a fire
// sale.
spec fn proceeds(before: Town, after: Town, holder: Holder, counted: Int) -> Int {
  opaque

  require 0 <= counted <= company_count

  if counted == 0 { return 0 }
  company = Company.all[counted - 1]
  sold = before.held(holder, company) - after.held(holder, company)
  proceeds(before, after, holder, counted - 1) + sold * fire_price(before, company)
}

// Without the last share that it sold, `holder` would still be short.
spec fn needed_every_share(before: Town, after: Town, holder: Holder, short: Int) -> Bool {
  every last: Company {
    if after.held(holder, last) < before.held(holder, last) {
      after.cash(holder) - before.cash(holder) - fire_price(before, last) < short
        or any later: Company {
          after.held(holder, later) < before.held(holder, later)
            and goes_before(before, holder, last, later)
        }
    }
  }
}

// Shares have gone only from `seller` to the townsfolk, and money only the other way.
pub spec fn only_sold(before: Town, after: Town, seller: Holder) -> Bool {
  after.purses.sum() == before.purses.sum()
    and every company: Company { after.held(seller, company) <= before.held(seller, company) }
    and every other: Holder {
      other == seller
        or other == :townsfolk
        or (after.cash(other) == before.cash(other)
          and every company: Company { after.held(other, company) == before.held(other, company) })
    }
}

// The rule of a forced sale. The seller sells from its least profitable holding up, at four fifths
// of the price, and stops just when it has raised `short` or has nothing left.
pub spec fn sold_to_raise(before: Town, after: Town, seller: Company, short: Int) -> Bool {
  holder = Holder.company(seller)
  raised = after.cash(holder) - before.cash(holder)
  only_sold(before, after, holder)
    and sold_worst_first(before, after, holder)
    and raised == proceeds(before, after, holder, company_count)
    and (raised >= short or every company: Company { after.held(holder, company) == 0 })
    and needed_every_share(before, after, holder, short)
}

// Sells holdings until `short` dollars have been raised, or there are none left.
pub fn raise_cash(edit town: Town, seller: Company, short: Int) -> List<Sale> {
  spec before = old town
  spec holder = Holder.company(seller)
  claim sold_to_raise(before, town, seller, short)
  claim identical(town, Town { ..before, register: town.register, purses: town.purses })

  // A company that isn't short sells nothing.
  claim if short <= 0 { identical(town, before) }

  var sales = List<Sale>(), missing = short
  order = selling_order(town, :company(seller))
  prove every counted in 0..=company_count { proceeds(before, town, holder, counted) == 0 }
  for at, company in order {
    // The rule holds after each sale, since a holding is only reached once those before it are
    // gone.
    invariant sold_worst_first(before, town, holder)
    invariant town.cash(holder) == before.cash(holder) + short - missing
    invariant only_sold(before, town, holder)

    // All that's been raised so far came from those sales.
    invariant short - missing == proceeds(before, town, holder, company_count)
    invariant needed_every_share(before, town, holder, short)
    invariant every later in at..order.size {
      town.held(holder, order[later]) == before.held(holder, order[later])
    }

    invariant if missing > 0 {
      every done in 0..at { town.held(holder, order[done]) == 0 }
    }

    if missing <= 0 { break }
    prove every kept: Company {
      if town.held(holder, kept) > 0 { not goes_before(before, holder, kept, company) }
    }

    // The sales so far haven't moved the price.
    proof worth_comes_from_above(before, town, higher_than(before, seller), company)
    sale = plan_sale(town, seller, company, missing)
    prove sale.price == fire_price(before, company)
    spec unsold = town
    trade(edit town, company, :company(seller), :townsfolk, sale.count, sale.price)
    proof proceeds_add_up(before, unsold, town, holder, company, company_count)
    missing -= sale.count * sale.price
    sales.push(sale)
  }

  sales
}

// Chooses the fewest shares that would raise `short`, or all of them if that isn't enough.
fn plan_sale(town: Town, seller: Company, company: Company, short: Int) -> Sale {
  require short > 0
  spec held = town.held(:company(seller), company)
  claim 0 <= result.count <= held
  claim result.price == fire_price(town, company)
  claim result.count * result.price >= short or result.count == held
  claim (result.count - 1) * result.price < short

  price = town.price(company) * fire_sale_percent / 100
  count = min(short.ceil_div(price), town.held(:company(seller), company))
  Sale { seller, company, count, price, short }
}

proof fn proceeds_add_up(
  before: Town,
  unsold: Town,
  after: Town,
  holder: Holder,
  company: Company,
  counted: Int,
) {
  require 0 <= counted <= company_count
  require every other: Company {
    other == company or after.held(holder, other) == unsold.held(holder, other)
  }

  spec sold = unsold.held(holder, company) - after.held(holder, company)
  claim proceeds(before, after, holder, counted)
    == proceeds(before, unsold, holder, counted)
      + (if Int(company) < counted { sold * fire_price(before, company) } else { 0 })

  if counted > 0 {
    proceeds_add_up(before, unsold, after, holder, company, counted - 1)
  }
}

// A forced sale depends only on the shares, the money, the IOUs, the profits and the weather.
pub proof fn same_sale(one: Town, other: Town, after: Town, seller: Company, short: Int) {
  require identical(one.register, other.register) and one.weather == other.weather
  require one.purses.sum() == other.purses.sum() and identical(one.ious, other.ious)
  require every holder: Holder { one.cash(holder) == other.cash(holder) }
  require every company: Company { one.profit(company) == other.profit(company) }
  require sold_to_raise(other, after, seller, short)
  claim sold_to_raise(one, after, seller, short)

  holder = Holder.company(seller)
  prove every company: Company { fire_price(one, company) == fire_price(other, company) } by {
    worth_comes_from_above(one, other, Company.all, company)
  }

  prove every company: Company {
    earned(one, holder, company) == earned(other, holder, company)
  }

  prove every counted in 0..=company_count {
    proceeds(one, after, holder, counted) == proceeds(other, after, holder, counted)
  }
}

// Money is never raised without selling something.
pub proof fn raising_takes_a_sale(before: Town, after: Town, seller: Company, short: Int) {
  require short > 0 and sold_to_raise(before, after, seller, short)
  require every held: Company {
    after.held(:company(seller), held) == before.held(:company(seller), held)
  }

  claim every held: Company { after.held(:company(seller), held) == 0 }
}
