// The town's share register, which says who holds what. Only `transfer` can change it.
import ./cast { Company, Holder, Tycoon, all_holders, company_count, holder_count }

pub const shares_issued = 100

// How many of one company's shares each holder has, by their `seat`.
type Book { counts: List<Int> }
  claim @counts.size == holder_count
  claim @counts.sum() == 100
  claim every count in @counts { count >= 0 }

fn Book.new() -> Book {
  var counts = List.filled(holder_count, 0)
  counts[Holder.townsfolk.seat()] = shares_issued
  Book { counts }
}

fn Book.held_by(self, holder: Holder) -> Int { @counts[holder.seat()] }

fn Book.transfer(edit self, from: Holder, to: Holder, count: Int) {
  require 0 < count <= @held_by(from)

  @counts[from.seat()] -= count
  @counts[to.seat()] += count
}

// A company's height is greater than that of every company that holds shares in it. So a chain of
// holdings only ever climbs, and can't come round in a circle.
pub type Register { books: [Book; company_count], heights: List<Int> }
  claim @heights.size == company_count
  claim every height in @heights { height >= 0 }
  claim every holder: Company, held: Company {
    if @books[Int(held)].held_by(:company(holder)) > 0 {
      @heights[Int(holder)] < @heights[Int(held)]
    }
  }

pub type TransferError = too_few_shares | circular

// The townsfolk begin with every share.
pub fn Register.new() -> Register {
  Register { books: [Book(); company_count], heights: List.filled(company_count, 0) }
}

pub fn Register.held(self, holder: Holder, company: Company) -> Int {
  claim 0 <= result <= 100

  @books[Int(company)].held_by(holder)
}

pub fn Register.height(self, company: Company) -> Int { @heights[Int(company)] }

// How far a company is below the highest one. It shrinks along every holding, so it shows that a
// walk up the holdings comes to an end.
pub spec fn Register.room_above(self, company: Company) -> Int {
  claim result >= 0

  (@heights.max() else 0) - @height(company)
}

pub fn Register.holders(self, company: Company) -> List<Holder> {
  claim every holder in result { @held(holder, company) > 0 }
  claim result.sum(holder => @held(holder, company)) == 100
  claim every later in 0..result.size {
    every earlier in 0..later { result[earlier] != result[later] }
  }

  claim every holder: Holder { result.has(holder) == (@held(holder, company) > 0) }

  proof has_a_hundred_shares(self, company)
  prove all_holders.sum(holder => @held(holder, company)) == 100
  all_holders.filter(holder => @held(holder, company) > 0)
}

// Whether `upper` is `lower` itself, or is at the end of a chain of holdings that starts there.
pub spec fn Register.is_above(self, upper: Company, lower: Company) -> Bool {
  claim if result { @height(lower) <= @height(upper) }
  decreases @height(upper)

  upper == lower or any holder: Company {
    @held(:company(holder), upper) > 0 and @is_above(holder, lower)
  }
}

// The rule of circles: `holder` would own a piece of itself if it had shares in `company`.
pub spec fn Register.closes_a_circle(self, holder: Holder, company: Company) -> Bool {
  holder is :company(buyer) and @is_above(buyer, company)
}

pub fn Register.rests_on(self, upper: Company, lower: Company) -> Bool {
  claim terminates
  claim result == @is_above(upper, lower)
  decreases @height(upper)

  if upper == lower { return true }
  for holder in Company.all {
    if @held(:company(holder), upper) > 0 and @rests_on(holder, lower) { return true }
  }

  false
}

pub fn Register.would_be_circular(self, holder: Holder, company: Company) -> Bool {
  claim result == @closes_a_circle(holder, company)

  holder is :company(buyer) and @rests_on(buyer, company)
}

pub fn Register.transfer(edit self, company: Company, from: Holder, to: Holder, count: Int) {
  require count > 0 and from != to
  claim never panics except [Register.lift, "deep recursion"]
  claim succeeds == (count <= old @held(from, company) and not old @closes_a_circle(to, company))
  claim if fails { identical(self, old self) }
  claim if succeeds {
    @held(from, company) == old @held(from, company) - count
      and @held(to, company) == old @held(to, company) + count
  }

  claim every holder: Holder, other: Company {
    (other == company and (holder == from or holder == to))
      or @held(holder, other) == (old self).held(holder, other)
  }

  if @held(from, company) < count { fail TransferError.too_few_shares }
  if @would_be_circular(to, company) { fail TransferError.circular }
  if to is :company(buyer) { @lift(company, above: buyer) }
  @books[Int(company)].transfer(from, to, count)
}

// Raises `company`, and all that rests on it, until it's higher than `above`.
fn Register.lift(edit self, company: Company, above: Company) {
  proved require not @is_above(above, company)
  claim identical(@books, old @books)
  claim @height(company) > @height(above)

  rise = max(0, @height(above) + 1 - @height(company))
  is_lifted = Company.all.map(other => @rests_on(other, company))
  prove every holder: Company, held: Company {
    if @held(:company(holder), held) > 0 and is_lifted[Int(holder)] { is_lifted[Int(held)] }
  }

  @heights =
    List.filled_by(company_count, at => @heights[at] + (if is_lifted[at] { rise } else { 0 }))
}

// The townsfolk, the tycoons and the companies hold exactly a hundred shares between them.
pub proof fn has_a_hundred_shares(register: Register, company: Company) {
  claim every holder: Holder { register.held(holder, company) >= 0 }
  claim register.held(:townsfolk, company)
      + Tycoon.all.sum(tycoon => register.held(:tycoon(tycoon), company))
      + Company.all.sum(holder => register.held(:company(holder), company))
    == 100
}

pub proof fn holdings_climb(register: Register, holder: Company, held: Company) {
  claim register.height(holder) < register.height(held)
    or register.held(:company(holder), held) == 0
}

// Nothing can own a piece of itself, however long the chain.
pub proof fn has_no_circles(register: Register, chain: [Company]) {
  require chain.size >= 2
  require every i in 1..chain.size { register.held(:company(chain[i - 1]), chain[i]) > 0 }
  claim chain[0] != chain[chain.size - 1]

  prove every i in 1..chain.size { register.height(chain[0]) < register.height(chain[i]) }
}

// The last company in a chain of holdings would close a circle by buying into the first.
pub proof fn any_chain_counts(register: Register, chain: [Company]) {
  require chain.size >= 1
  require every i in 1..chain.size { register.held(:company(chain[i - 1]), chain[i]) > 0 }
  claim register.closes_a_circle(:company(chain[chain.size - 1]), chain[0])

  if chain.size > 1 { any_chain_counts(register, chain[..chain.size - 1]) }
}
