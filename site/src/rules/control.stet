// What a tycoon commands, and how little of it they own.
import ./cast { Company, Holder, Tycoon, all_holders, company_count }
import ./register { Register, has_a_hundred_shares, shares_issued }

pub const majority = 51

// The rule of control. A tycoon has a say in a company for each share that they hold, and for each
// that's held by a company in which they have a say of at least fifty-one.
pub spec fn say(register: Register, tycoon: Tycoon, company: Company) -> Int {
  say_among(register, tycoon, company, company_count)
}

// The same, but counting only the first `counted` companies as its holders.
pub spec fn say_among(register: Register, tycoon: Tycoon, company: Company, counted: Int) -> Int {
  require 0 <= counted <= company_count
  claim 0 <= result <= 100 * (counted + 1)
  decreases (register.height(company), counted)

  if counted == 0 { return register.held(:tycoon(tycoon), company) }
  holder = Company.all[counted - 1]
  shares = register.held(:company(holder), company)
  is_voted = shares > 0 and say_among(register, tycoon, holder, company_count) >= 51
  say_among(register, tycoon, company, counted - 1) + (if is_voted { shares } else { 0 })
}

// The rule of who may deal for whom. Claims use this and not `directs`, so that a slip in the code
// can't loosen them.
pub spec fn answers_to(register: Register, tycoon: Tycoon, holder: Holder) -> Bool {
  holder == :tycoon(tycoon)
    or (holder is :company(company) and say(register, tycoon, company) >= 51)
}

// The shares in `company` that `tycoon` can vote.
pub fn votes(register: Register, tycoon: Tycoon, company: Company) -> Int {
  claim terminates
  claim result == say(register, tycoon, company)
  decreases register.height(company)

  var total = register.held(:tycoon(tycoon), company)
  for holder in Company.all {
    shares = register.held(:company(holder), company)
    if shares > 0 and votes(register, tycoon, holder) >= majority { total += shares }
  }

  total
}

pub fn controls(register: Register, tycoon: Tycoon, company: Company) -> Bool {
  claim result == (say(register, tycoon, company) >= 51)

  votes(register, tycoon, company) >= majority
}

pub fn controller(register: Register, company: Company) -> Tycoon? {
  claim every tycoon: Tycoon { (result == tycoon) == (say(register, tycoon, company) >= 51) }

  proof {
    has_one_master(register, :you, :vane, company)
    has_one_master(register, :you, :grubb, company)
    has_one_master(register, :vane, :grubb, company)
  }

  Tycoon.all.first_where(tycoon => controls(register, tycoon, company))
}

pub fn empire(register: Register, tycoon: Tycoon) -> List<Company> {
  claim result == Company.all.filter(company => say(register, tycoon, company) >= 51)

  Company.all.filter(company => controls(register, tycoon, company))
}

// Whether `tycoon` decides what `holder` does with its money and its votes.
pub fn directs(register: Register, tycoon: Tycoon, holder: Holder) -> Bool {
  claim result == answers_to(register, tycoon, holder)

  match holder {
    :townsfolk => false
    :tycoon(person) => person == tycoon
    :company(company) => controls(register, tycoon, company)
  }
}

// Everyone who deals as `tycoon` says: the tycoon in person, and then their companies.
pub fn agents(register: Register, tycoon: Tycoon) -> List<Holder> {
  claim every holder: Holder { result.has(holder) == answers_to(register, tycoon, holder) }

  all_holders.filter(holder => directs(register, tycoon, holder))
}

// The part of a company's profit, from 0 to 1, that would reach `tycoon` if every company paid out
// all that it got. It's thinned at every rung, whoever controls that rung.
pub fn ownership(register: Register, tycoon: Tycoon, company: Company) -> F64 {
  claim terminates
  decreases register.height(company)

  var shares = F64(register.held(:tycoon(tycoon), company))
  for holder in Company.all {
    held = register.held(:company(holder), company)
    if held > 0 { shares += F64(held) * ownership(register, tycoon, holder) }
  }

  shares / F64(shares_issued)
}

// No share is voted twice, so two tycoons can never both control a company.
pub proof fn has_one_master(register: Register, one: Tycoon, other: Tycoon, company: Company) {
  require one != other
  claim say(register, one, company) + say(register, other, company) <= 100

  has_a_hundred_shares(register, company)
  votes_are_apart(register, one, other, company, company_count)
}

proof fn votes_are_apart(
  register: Register,
  one: Tycoon,
  other: Tycoon,
  company: Company,
  counted: Int,
) {
  require one != other and 0 <= counted <= company_count
  claim say_among(register, one, company, counted) + say_among(register, other, company, counted)
    <= Tycoon.all.sum(tycoon => register.held(:tycoon(tycoon), company))
      + Company.all[..counted].sum(holder => register.held(:company(holder), company))
  decreases (register.height(company), counted)

  if counted > 0 {
    votes_are_apart(register, one, other, company, counted - 1)
    holder = Company.all[counted - 1]
    if register.held(:company(holder), company) > 0 {
      has_a_hundred_shares(register, holder)
      votes_are_apart(register, one, other, holder, company_count)
    }
  }
}
