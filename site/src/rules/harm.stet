// What must never come of a year's end. It's proved from the rule and not from the code, so it
// would also show a mistake in the rule.
part of year

// No money is made or lost, and no dividend policy changes. A tycoon loses no money, and none of
// their own shares. No company gains a share.
pub spec fn did_no_harm(before: Town, after: Town) -> Bool {
  after.purses.sum() == before.purses.sum()
    and after.payouts == before.payouts
    and every tycoon: Tycoon { after.cash(:tycoon(tycoon)) >= before.cash(:tycoon(tycoon)) }
    and every tycoon: Tycoon, company: Company {
      after.held(:tycoon(tycoon), company) == before.held(:tycoon(tycoon), company)
    }
    and every holder: Company, company: Company {
      after.held(:company(holder), company) <= before.held(:company(holder), company)
    }
}

// `company` is over its loan limit, and has something to sell, but has sold nothing.
pub spec fn was_let_off(before: Town, after: Town, company: Company) -> Bool {
  shortfall(after, company) > 0
    and any held: Company { after.held(:company(company), held) > 0 }
    and every held: Company {
      after.held(:company(company), held) == before.held(:company(company), held)
    }
}

// No IOU has been made, and each stands whole or is gone. None is gone while both sides are yours,
// and a tycoon has had every dollar of any that is.
pub spec fn kept_faith(before: Town, after: Town) -> Bool {
  every lender: Holder, borrower: Company {
    owed = after.ious.owed(lender, borrower)
    is_yours = answers_to(before.register, :you, lender)
      and answers_to(before.register, :you, :company(borrower))
    owed == before.ious.owed(lender, borrower) or (owed == 0 and not is_yours)
  }
    and every tycoon: Tycoon {
      funds(after, :tycoon(tycoon)) >= funds(before, :tycoon(tycoon))
    }
}

pub proof fn closing_does_no_harm(before: Town, closed: Town, weather: Weather) {
  require books_were_closed(before, closed, weather)
  claim did_no_harm(before, closed) and kept_faith(before, closed)
  claim every company: Company { not was_let_off(before, closed, company) }

  prove every traded: Town, paid: Town, called: Town, settlements: List<Settlement> {
    if has_traded(before, traded, weather)
        and paid_interest(traded, paid, traded.ious.all)
        and were_called(paid, called)
        and all_settled(called, settlements, closed) {
      did_no_harm(before, closed)
        and kept_faith(before, closed)
        and every company: Company { not was_let_off(before, closed, company) }
    }
  } by {
    prove every tycoon: Tycoon {
      called.cash(:tycoon(tycoon)) >= traded.cash(:tycoon(tycoon))
        and funds(called, :tycoon(tycoon)) >= funds(traded, :tycoon(tycoon))
    } by {
      tycoons_only_gain(traded, paid, called, tycoon)
    }

    turns_do_no_harm(called, settlements, settlements.size)
    prove every company: Company { not was_let_off(called, closed, company) }
  }
}

proof fn turns_do_no_harm(traded: Town, settlements: [Settlement], count: Int) {
  spec order = settlements.map(it => it.company)

  require 0 <= count <= settlements.size
  require is_top_down(traded, order) and settled_in_turn(traded, settlements)

  spec after = town_after(traded, settlements, count)
  claim did_no_harm(traded, after) and identical(after.ious, traded.ious)
  claim every done in 0..count { not was_let_off(traded, after, order[done]) }

  if count == 0 { return }
  before = town_after(traded, settlements, count - 1)
  turns_do_no_harm(traded, settlements, count - 1)
  settling_does_no_harm(before, after, order[count - 1])
  prove every done in 0..count - 1 { not was_let_off(traded, after, order[done]) } by {
    stays_settled(traded, before, after, order, count - 1, done)
  }
}

proof fn settling_does_no_harm(before: Town, after: Town, company: Company) {
  require has_settled(before, after, company)
  claim did_no_harm(before, after) and not was_let_off(before, after, company)
  claim identical(after.ious, before.ious)

  short = shortfall(before, company)
  if short <= 0 {
    worth_comes_from_above(before, after, higher_than(before, company), company)
  } else if was_let_off(before, after, company) {
    raising_takes_a_sale(before, after, company, short)
  }
}

// A company's turn changes nothing for those that have had theirs.
proof fn stays_settled(
  traded: Town,
  before: Town,
  after: Town,
  order: [Company],
  at: Int,
  done: Int,
) {
  require 0 <= done < at < order.size and is_top_down(traded, order)
  require did_no_harm(traded, before) and has_settled(before, after, order[at])
  claim was_let_off(traded, after, order[done]) == was_let_off(traded, before, order[done])

  upper = order[..at]
  prove every company: Company, held: Company {
    if upper.has(company) and before.held(:company(company), held) > 0 { upper.has(held) }
  }

  prove not upper.has(order[at])
  worth_comes_from_above(before, after, upper, order[done])
}
