import ./samples { tangled_town }

// You hold 51 shares of the Ladder Factory, and each of `holdings` says that one company holds so
// many shares of another.
fn with_holdings(holdings: [(Company, Int, Company)]) -> Register {
  var register = Register()
  register.transfer(:ladders, :townsfolk, :tycoon(:you), 51)
  for (holder, count, company) in holdings {
    register.transfer(company, :townsfolk, :company(holder), count)
  }

  register
}

test "control passes down a chain, while ownership thins" {
  register = with_holdings([(:ladders, 51, :power), (:power, 51, :bakery)])
  expect empire(register, :you) == [:ladders, :bakery, :power]
  expect ownership(register, :you, :power).to_fixed(6) == "0.260100"
  expect ownership(register, :you, :bakery).to_fixed(6) == "0.132651"
}

test "fifty shares aren't control, and the chain is broken from there on" {
  register = with_holdings([(:ladders, 50, :power), (:power, 100, :bakery)])
  expect empire(register, :you) == [:ladders]
  expect controller(register, :bakery) is none
  expect ownership(register, :you, :bakery).to_fixed(6) == "0.255000"
}

test "your own shares and your companies' are counted together" {
  var register =
    with_holdings([(:ladders, 51, :bakery), (:ladders, 20, :hotel), (:bakery, 30, :hotel)])
  expect votes(register, :you, :hotel) == 50 and not controls(register, :you, :hotel)
  register.transfer(:hotel, :townsfolk, :tycoon(:you), 1)
  expect controller(register, :hotel) == :you
}

type Count = Int where 1 <= it <= 60

// A slow model. It marks companies as controlled, over and over, until there are no more to mark.
fn model_empire(register: Register, tycoon: Tycoon) -> List<Company> {
  var marked = List<Company>()
  for _ in Company.all {
    marked = Company.all.filter(company => {
      register.held(:tycoon(tycoon), company)
          + marked.sum(it => register.held(:company(it), company))
        > 50
    })
  }

  marked
}

// A slow model. It gathers all that `start` holds, and all that those hold.
fn model_reach(register: Register, start: Company) -> List<Company> {
  var reached: List<Company> = [start]
  for _ in Company.all {
    reached = Company.all.filter(company => {
      reached.any(it => it == company or register.held(:company(it), company) > 0)
    })
  }

  reached
}

test "control and circles match slow models" (purchases: List<(Holder, Count, Company)>) {
  var register = with_holdings([(:ladders, 51, :bakery), (:bakery, 51, :laundry)])
  for (buyer, count, company) in purchases {
    if buyer == :townsfolk { continue }
    is_circular = buyer is :company(it) and model_reach(register, company).has(it)
    expect register.would_be_circular(buyer, company) == is_circular
    if not is_circular and count <= register.held(:townsfolk, company) {
      register.transfer(company, :townsfolk, buyer, count)
    }
  }

  for tycoon in Tycoon.all {
    expect empire(register, tycoon) == model_empire(register, tycoon)
  }
}

// A slow model. A dollar of `start`'s profit is paid out, and paid on, until no company has any of
// it.
fn model_ownership(register: Register, tycoon: Tycoon, start: Company) -> F64 {
  var parts = Company.all.map(company => if company == start { 1.0 } else { 0.0 }), received = 0.0
  for _ in Company.all {
    received += Company.all.sum(
      it => parts[Int(it)] * F64(register.held(:tycoon(tycoon), it)) / 100.0
    )
    parts = Company.all.map(holder => {
      Company.all.sum(it => parts[Int(it)] * F64(register.held(:company(holder), it)) / 100.0)
    })
  }

  received
}

test "what a tycoon owns and commands in a tangled town matches slow models" (
  seed: Int,
  tycoon: Tycoon,
) {
  register = tangled_town(seed).register
  expect empire(register, tycoon) == model_empire(register, tycoon)
  for company in Company.all {
    expect (ownership(register, tycoon, company) - model_ownership(register, tycoon, company)).abs()
      < 1e-12
  }
}
