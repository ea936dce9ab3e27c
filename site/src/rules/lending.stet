// Lending to one of your companies, and repaying.
import ./cast { Company, Holder, Tycoon }
import ./control { answers_to, controls, directs, say }
import ./deals { Refusal }
import ./ious { Iou }
import ./town { Town, loan_limit, share_value, worth_comes_from_above }

// The rule of lending.
pub spec fn may_lend(town: Town, iou: Iou) -> Bool {
  answers_to(town.register, :you, iou.lender)
    and say(town.register, :you, iou.borrower) >= 51
    and iou.lender != :company(iou.borrower)
    and 1 <= iou.amount <= town.cash(iou.lender)
    and not (iou.lender is :company(lender) and town.ious.owed(:company(iou.borrower), lender) > 0)
}

// The rule of repaying. The lender needn't be yours any longer.
pub spec fn may_repay(town: Town, iou: Iou) -> Bool {
  borrower = Holder.company(iou.borrower)
  say(town.register, :you, iou.borrower) >= 51
    and 1 <= iou.amount <= town.ious.owed(iou.lender, iou.borrower)
    and iou.amount <= town.cash(borrower) + loan_limit(town, borrower, 0)
}

// `dollars` have gone from the lender to the borrower and onto their IOU, and nothing else has
// happened. In a repayment they're negative.
pub spec fn only_lent(before: Town, after: Town, iou: Iou, dollars: Int) -> Bool {
  identical(after, Town { ..before, purses: after.purses, ious: after.ious })
    and after.purses.sum() == before.purses.sum()
    and after.ious.differs_from(before.ious, iou, dollars)
    and every holder: Holder {
      after.cash(holder) == before.cash(holder) - iou.counted_for(holder, dollars)
    }
}

pub fn lend(edit town: Town, iou: Iou) {
  spec before = old town
  claim succeeds == may_lend(before, iou)
  claim if fails { identical(town, before) } else { only_lent(before, town, iou, iou.amount) }

  borrower = Holder.company(iou.borrower)
  if not directs(town.register, :you, iou.lender) or not directs(town.register, :you, borrower) {
    fail Refusal.not_yours
  }

  if iou.lender == borrower { fail Refusal.lends_to_itself }
  if iou.lender is :company(lender) and town.ious.owed(borrower, lender) > 0 {
    fail Refusal.owes_borrower
  }

  if iou.amount > town.cash(iou.lender) { fail Refusal.more_than_cash }
  town.pay(iou.lender, borrower, iou.amount)
  town.ious.add(iou)
}

pub fn repay(edit town: Town, iou: Iou) {
  spec before = old town
  claim succeeds == may_repay(before, iou)
  claim if fails { identical(town, before) } else { only_lent(before, town, iou, -iou.amount) }

  if not controls(town.register, :you, iou.borrower) { fail Refusal.not_yours }
  if iou.amount > town.ious.owed(iou.lender, iou.borrower) { fail Refusal.more_than_owed }
  if iou.amount > town.spare(:company(iou.borrower)) { fail Refusal.beyond_limit }
  pay_back(edit town, iou)
}

// The only way for an IOU to shrink. The borrower's loan covers what it lacks.
fn pay_back(edit town: Town, iou: Iou) {
  proved require iou.amount <= town.ious.owed(iou.lender, iou.borrower)
  claim only_lent(old town, town, iou, -iou.amount)

  town.pay(:company(iou.borrower), iou.lender, iou.amount)
  town.ious.subtract(iou)
}

// Lending or repaying changes no share price, loan limit or vote.
pub proof fn lending_does_no_harm(
  before: Town,
  after: Town,
  iou: Iou,
  dollars: Int,
  company: Company,
) {
  require only_lent(before, after, iou, dollars)
  claim share_value(after, company) == share_value(before, company)
  claim loan_limit(after, :company(company), 0) == loan_limit(before, :company(company), 0)
  claim every tycoon: Tycoon {
    say(after.register, tycoon, company) == say(before.register, tycoon, company)
  }

  worth_comes_from_above(before, after, Company.all, company)
}
