// The forms for borrowing on an IOU and for repaying one, which say beforehand what would come of
// it.
import ../rules/cast { Company, Holder }
import ../rules/control { agents }
import ../rules/game { Game }
import ../rules/ious { Amount, Iou }
import ../rules/lending { iou_percent }
import ../rules/outlook { Outlook }
import ../words { dollars, name_of, the }
import ./advice { explain, means, most_to_repay, purse, suggested_amount, suggested_lender }
import ./fields { AmountField, HolderField }
import ./warnings { Verdict }

type Prospect = allowed(iou: Iou, after: Game) | refused(reason: Text)

fn weigh(
  game: Game,
  lender: Holder,
  borrower: Company,
  typed: Amount?,
  is_repaying: Bool,
) -> Prospect {
  amount = typed else return :refused("Choose whole dollars, from $1 up.")
  iou = Iou { lender, borrower, amount }
  after = game.after(if is_repaying { :repay(iou) } else { :lend(iou) }) catch refusal {
    return :refused(explain(refusal))
  }

  :allowed(iou, after)
}

pub view BorrowForm(game: Game, company: Company, on.borrow: Iou) {
  var lender = suggested_lender(game.town, company)
  var amount: Amount? = suggested_amount(game.town, suggested_lender(game.town, company), company)
  live prospect = weigh(game, @lender, company, @amount, false)

  <form class="deal" on.submit={if @prospect is :allowed(iou, _) { on.borrow(iou) }}>
    <HolderField
      label="Lender"
      holders={agents(game.town.register, :you).filter(it => it != :company(company))}
      chosen={@lender}
      on.choose={@lender = value}
    >
      view describe(holder) { "{name_of(holder)}, {means(game.town, holder)}" }
    </HolderField>
    <AmountField amount={edit @amount} most={Amount.of(game.town.cash(@lender))}/>
    <Decision verb="Borrow" prospect={@prospect}>
      "It takes a purchase, and the IOU pays {iou_percent}% a year."
    </Decision>
  </form>
}

pub view RepayForm(game: Game, company: Company, on.repay: Iou) {
  live lenders = game.town.ious.all.filter(it => it.borrower == company).map(it => it.lender)

  if @lenders.is_empty() {
    <p class="prospect">"The {company.title} owes no IOU."</p>
  } else {
    <Repayment game={game} company={company} lenders={@lenders} on.repay={on.repay(value)}/>
  }
}

view Repayment(game: Game, company: Company, lenders: [Holder], on.repay: Iou) {
  var lender = lenders[0]
  var amount: Amount? = most_to_repay(game.town, lenders[0], company) else 1
  live prospect = weigh(game, @lender, company, @amount, true)

  <form class="deal" on.submit={if @prospect is :allowed(iou, _) { on.repay(iou) }}>
    <HolderField label="Lender" holders={lenders} chosen={@lender} on.choose={@lender = value}>
      view describe(holder) {
        "{name_of(holder)}, owed {dollars(game.town.ious.owed(holder, company))}"
      }
    </HolderField>
    <AmountField amount={edit @amount} most={most_to_repay(game.town, @lender, company)}/>
    <Decision verb="Repay" prospect={@prospect}>"Repaying doesn't use up a purchase."</Decision>
  </form>
}

// `children` say what the move costs.
view Decision(verb: Str, prospect: Prospect, children: view()) {
  <div class="prospect" role="status">
    match prospect {
      :allowed(iou, after) => <Outcome iou={iou} after={after}>children()</Outcome>
      :refused(reason) => <p class="refusal">{reason}</p>
    }
  </div>
  if prospect is :allowed(iou, _) {
    <button id="iou" class="primary">"{verb} {dollars(iou.amount)}"</button>
  } else {
    <button id="iou" class="primary" disabled>{verb}</button>
  }
}

view Outcome(iou: Iou, after: Game, children: view()) {
  live outlook = Outlook(after)
  live owed = after.town.ious.owed(iou.lender, iou.borrower)
  live is_called = @outlook.calls().any(it => it.is_between(iou.lender, iou.borrower))

  <p>
    "The {iou.borrower.title} would have {purse(after.town, :company(iou.borrower))}, and "
    "{the(iou.lender)} {purse(after.town, iou.lender)}. "
    if @owed > 0 { "The IOU would be {dollars(@owed)}. " } else { "The IOU would be paid off. " }
    children()
    if @is_called {
      <b class="refusal">" As things stand, the IOU would be called at this year's end."</b>
    } else if @owed > 0 {
      " The {iou.borrower.title} pays no dividend while it owes."
    }
  </p>
  <Verdict trials={@outlook.trials}/>
}
