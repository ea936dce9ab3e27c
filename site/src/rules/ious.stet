// The book of IOUs, which says who owes what to whom. The bank's loans aren't in it.
import ./cast { Company, Holder }

pub type Amount = Int where it >= 1, "Choose whole dollars, from $1 up."

// In a move, `amount` is what's lent or repaid. In the book, it's all that's owed.
pub data Iou { lender: Holder, borrower: Company, amount: Amount }

pub fn Iou.is_between(self, lender: Holder, borrower: Company) -> Bool {
  @lender == lender and @borrower == borrower
}

// What tells one IOU in the book from another, whatever its amount.
pub fn Iou.sides(self) -> (Holder, Company) { (@lender, @borrower) }

pub fn Iou.involves(self, company: Company) -> Bool {
  @borrower == company or @lender == :company(company)
}

// `dollars` count for an IOU's lender, and against its borrower.
pub spec fn Iou.counted_for(self, holder: Holder, dollars: Int) -> Int {
  (if holder == @lender { dollars } else { 0 })
    - (if holder == :company(@borrower) { dollars } else { 0 })
}

// There's at most one IOU from each borrower to each lender.
pub type Ious { pub readonly all: List<Iou> }
  claim every later in 0..@all.size {
    every earlier in 0..later {
      not @all[earlier].is_between(@all[later].lender, @all[later].borrower)
    }
  }

pub fn Ious.new() -> Ious { Ious { all: [] } }

pub fn Ious.owed(self, lender: Holder, borrower: Company) -> Int {
  claim result >= 0
  claim every iou in @all { not iou.is_between(lender, borrower) or iou.amount == result }
  claim result == 0 or any iou in @all { iou.is_between(lender, borrower) }

  @all.first_where(it => it.is_between(lender, borrower))?.amount else 0
}

pub fn Ious.is_debtor(self, company: Company) -> Bool {
  claim result == any lender: Holder { @owed(lender, company) > 0 }

  @all.any(iou => iou.borrower == company)
}

// What `holder` is owed, less what it owes.
pub spec fn Ious.worth_to(self, holder: Holder) -> Int {
  @all.sum(iou => iou.counted_for(holder, iou.amount))
}

pub fn Ious.balance(self, holder: Holder) -> Int {
  claim result == @worth_to(holder)

  var total = 0
  for iou in @all {
    if holder == iou.lender { total += iou.amount }
    if holder == :company(iou.borrower) { total -= iou.amount }
  }

  total
}

// Just one IOU has changed, by `dollars`.
pub spec fn Ious.differs_from(self, before: Ious, iou: Iou, dollars: Int) -> Bool {
  every lender: Holder, borrower: Company {
    @owed(lender, borrower)
      == before.owed(lender, borrower)
        + (if iou.is_between(lender, borrower) { dollars } else { 0 })
  }
    and every holder: Holder {
      @worth_to(holder) == before.worth_to(holder) + iou.counted_for(holder, dollars)
    }
}

pub fn Ious.add(edit self, lent: Iou) {
  claim @differs_from(old self, lent, lent.amount)

  if @all.find_where(it => it.is_between(lent.lender, lent.borrower)) is some(at) {
    @all[at].amount += lent.amount
  } else {
    @all.push(lent)
  }
}

pub fn Ious.subtract(edit self, repaid: Iou) {
  proved require repaid.amount <= @owed(repaid.lender, repaid.borrower)
  claim @differs_from(old self, repaid, -repaid.amount)

  at = @all.find_where(it => it.is_between(repaid.lender, repaid.borrower)) else {
    panic("only what's owed is repaid")
  }

  if @all[at].amount == repaid.amount {
    _ = @all.remove(at)
  } else {
    @all[at].amount -= repaid.amount
  }
}
