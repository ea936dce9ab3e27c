// Lending to one of your companies, repaying, and what comes of IOUs at a year's end.
import ./cast { Company, Holder, Tycoon }
import ./control { answers_to, controls, directs, say }
import ./ious { Iou }
import ./refusal { Refusal }
import ./town { Town, funds, loan_limit, share_value, worth_comes_from_above }

// An IOU pays its lender this percentage a year.
pub const iou_percent = 5

// The rule of lending.
pub spec fn may_lend(town: Town, iou: Iou) -> Bool {
  answers_to(town.register, :you, iou.lender)
    and say(town.register, :you, iou.borrower) >= 51
    and iou.lender != :company(iou.borrower)
    and 1 <= iou.amount <= town.cash(iou.lender)
    and not (iou.lender is :company(lender) and town.ious.owed(:company(iou.borrower), lender) > 0)
}

// The rule of repaying. The lender needn't be yours any longer.
pub spec fn may_repay(town: Town, iou: Iou) -> Bool {
  borrower = Holder.company(iou.borrower)
  say(town.register, :you, iou.borrower) >= 51
    and 1 <= iou.amount <= town.ious.owed(iou.lender, iou.borrower)
    and iou.amount <= town.cash(borrower) + loan_limit(town, borrower, 0)
}

// `dollars` have gone from the lender to the borrower and onto their IOU, and nothing else has
// happened. In a repayment they're negative.
pub spec fn only_lent(before: Town, after: Town, iou: Iou, dollars: Int) -> Bool {
  identical(after, Town { ..before, purses: after.purses, ious: after.ious })
    and after.purses.sum() == before.purses.sum()
    and after.ious.differs_from(before.ious, iou, dollars)
    and every holder: Holder {
      after.cash(holder) == before.cash(holder) - iou.counted_for(holder, dollars)
    }
}

pub fn lend(edit town: Town, iou: Iou) {
  spec before = old town
  claim succeeds == may_lend(before, iou)
  claim if fails { identical(town, before) } else { only_lent(before, town, iou, iou.amount) }

  borrower = Holder.company(iou.borrower)
  if not directs(town.register, :you, iou.lender) or not directs(town.register, :you, borrower) {
    fail Refusal.side_not_yours
  }

  if iou.lender == borrower { fail Refusal.lends_to_itself }
  if iou.lender is :company(lender) and town.ious.owed(borrower, lender) > 0 {
    fail Refusal.owes_borrower(iou.lender, iou.borrower)
  }

  cash = town.cash(iou.lender)
  if iou.amount > cash { fail Refusal.more_than_cash(iou.lender, cash) }
  town.pay(iou.lender, borrower, iou.amount)
  town.ious.add(iou)
}

pub fn repay(edit town: Town, iou: Iou) {
  spec before = old town
  claim succeeds == may_repay(before, iou)
  claim if fails { identical(town, before) } else { only_lent(before, town, iou, -iou.amount) }

  if not controls(town.register, :you, iou.borrower) { fail Refusal.side_not_yours }
  owed = town.ious.owed(iou.lender, iou.borrower)
  if iou.amount > owed { fail Refusal.more_than_owed(iou.lender, iou.borrower, owed) }
  spare = town.spare(:company(iou.borrower))
  if iou.amount > spare { fail Refusal.beyond_limit(iou.borrower, spare) }
  pay_back(edit town, iou)
}

// The only way for an IOU to shrink. The borrower's loan covers what it lacks.
fn pay_back(edit town: Town, iou: Iou) {
  proved require iou.amount <= town.ious.owed(iou.lender, iou.borrower)
  claim only_lent(old town, town, iou, -iou.amount)

  town.pay(:company(iou.borrower), iou.lender, iou.amount)
  town.ious.subtract(iou)
}

// Lending or repaying changes no share price, loan limit or vote.
pub proof fn lending_does_no_harm(
  before: Town,
  after: Town,
  iou: Iou,
  dollars: Int,
  company: Company,
) {
  require only_lent(before, after, iou, dollars)
  claim share_value(after, company) == share_value(before, company)
  claim loan_limit(after, :company(company), 0) == loan_limit(before, :company(company), 0)
  claim every tycoon: Tycoon {
    say(after.register, tycoon, company) == say(before.register, tycoon, company)
  }

  worth_comes_from_above(before, after, Company.all, company)
}

// The interest that `holder` gets on some IOUs, less what it pays.
spec fn net_interest(ious: [Iou], holder: Holder) -> Int {
  ious.sum(iou => iou.counted_for(holder, iou.amount * 5 / 100))
}

// The rule of interest. Each of `ious` has paid its lender 5%, rounded down, which counts in both
// companies' profits.
pub spec fn paid_interest(before: Town, after: Town, ious: [Iou]) -> Bool {
  identical(after, Town { ..before, purses: after.purses, profits: after.profits })
    and after.purses.sum() == before.purses.sum()
    and every holder: Holder {
      after.cash(holder) == before.cash(holder) + net_interest(ious, holder)
    }
    and every company: Company {
      after.profit(company) == before.profit(company) + net_interest(ious, :company(company))
    }
}

pub fn pay_interest(edit town: Town) {
  spec before = old town
  claim paid_interest(before, town, before.ious.all)

  for at, iou in copy town.ious.all {
    invariant paid_interest(before, town, before.ious.all[..at])

    interest = iou.amount * iou_percent / 100
    town.pay(:company(iou.borrower), iou.lender, interest)
    town.profits[Int(iou.borrower)] -= interest
    if iou.lender is :company(lender) { town.profits[Int(lender)] += interest }
  }
}

// An IOU that was called, and the town just after it had been paid.
pub data Call { iou: Iou, town: Town }

// The lender or the borrower is a company that you don't control.
pub spec fn is_due(town: Town, lender: Holder, borrower: Company) -> Bool {
  say(town.register, :you, borrower) < 51
    or (lender is :company(company) and say(town.register, :you, company) < 51)
}

// The rule of calls. Each IOU that's due is gone, and the rest are as they were.
pub spec fn were_called(before: Town, after: Town) -> Bool {
  paid_if_due(before, after, before.ious.all) and every lender: Holder, borrower: Company {
    after.ious.owed(lender, borrower)
      == (if is_due(before, lender, borrower) { 0 } else { before.ious.owed(lender, borrower) })
  }
}

// What `holder` is owed on those of `ious` that are due, less what it owes on them.
spec fn net_due(town: Town, ious: [Iou], holder: Holder) -> Int {
  ious.sum(iou => if is_due(town, iou.lender, iou.borrower) {
    iou.counted_for(holder, iou.amount)
  } else {
    0
  })
}

// Every dollar of each of `ious` that's due has gone from its borrower to its lender. Counting what
// they owe and are owed, that has left nobody richer or poorer.
spec fn paid_if_due(before: Town, after: Town, ious: [Iou]) -> Bool {
  identical(after, Town { ..before, purses: after.purses, ious: after.ious })
    and after.purses.sum() == before.purses.sum()
    and every holder: Holder {
      after.cash(holder) == before.cash(holder) + net_due(before, ious, holder)
    }
    and every holder: Holder { funds(after, holder) == funds(before, holder) }
}

pub fn call_ious(edit town: Town) -> List<Call> {
  spec before = old town
  claim were_called(before, town)

  var calls = List<Call>()
  for at, iou in copy town.ious.all {
    invariant paid_if_due(before, town, before.ious.all[..at])
    invariant every lender: Holder, borrower: Company {
      is_gone = is_due(before, lender, borrower)
        and before.ious.all[..at].any(it => it.is_between(lender, borrower))
      town.ious.owed(lender, borrower)
        == (if is_gone { 0 } else { before.ious.owed(lender, borrower) })
    }

    has_lost_lender = iou.lender is :company(lender) and not controls(town.register, :you, lender)
    if has_lost_lender or not controls(town.register, :you, iou.borrower) {
      pay_back(edit town, iou)
      calls.push(Call { iou, town })
    }
  }

  calls
}

// Interest and calls take nothing from a tycoon, who can only be a lender.
pub proof fn tycoons_only_gain(before: Town, paid: Town, called: Town, tycoon: Tycoon) {
  require paid_interest(before, paid, before.ious.all) and were_called(paid, called)
  claim called.cash(:tycoon(tycoon)) >= before.cash(:tycoon(tycoon))
  claim funds(called, :tycoon(tycoon)) >= funds(before, :tycoon(tycoon))
}
