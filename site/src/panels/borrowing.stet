// The forms for borrowing on an IOU and for repaying one.
import ../rules/cast { Company, Holder }
import ../rules/control { agents }
import ../rules/game { Game, Move }
import ../rules/ious { Amount, Iou }
import ../rules/lending { iou_percent }
import ../words { cash_or_loan, dollars, name_of, the, with_or_owing }
import ./advice { most_to_repay, suggested_amount, suggested_lender }
import ./fields { AmountField, HolderField }
import ./form { MoveForm, Preview }

const ask_for_amount = "Choose whole dollars, from $1 up."

pub view BorrowForm(game: Game, company: Company, on.play: Move) {
  var lender = suggested_lender(game.town, company)
  var amount: Amount? = suggested_amount(game.town, suggested_lender(game.town, company), company)

  <MoveForm
    game={game}
    entry={@amount.map(amount => Iou { lender: @lender, borrower: company, amount })}
    to_move={iou => Move.lend(iou)}
    hint={ask_for_amount}
    button_id="iou"
    verb="Borrow"
    on.play={on.play(value)}
  >
    <HolderField
      label="Lender"
      holders={agents(game.town.register, :you).filter(it => it != :company(company))}
      chosen={@lender}
      on.choose={@lender = value}
    >
      view describe(holder) { "{name_of(holder)}, {with_or_owing(game.town.cash(holder))}" }
    </HolderField>
    <AmountField amount={edit @amount} most={Amount.of(game.town.cash(@lender))}/>
    view outcome(iou, after) {
      <Debt iou={iou} after={after}>
        "It takes a purchase, and the IOU pays {iou_percent}% a year."
      </Debt>
    }
    view offer(iou, _) { "Borrow {dollars(iou.amount)}" }
  </MoveForm>
}

pub view RepayForm(game: Game, company: Company, on.play: Move) {
  live lenders = game.town.ious.all.filter(it => it.borrower == company).map(it => it.lender)

  if @lenders.is_empty() {
    <p class="prospect">"The {company.title} owes no IOU."</p>
  } else {
    <Repayment game={game} company={company} lenders={@lenders} on.play={on.play(value)}/>
  }
}

view Repayment(game: Game, company: Company, lenders: [Holder], on.play: Move) {
  var lender = lenders[0]
  var amount: Amount? = most_to_repay(game.town, lenders[0], company) else 1

  <MoveForm
    game={game}
    entry={@amount.map(amount => Iou { lender: @lender, borrower: company, amount })}
    to_move={iou => Move.repay(iou)}
    hint={ask_for_amount}
    button_id="iou"
    verb="Repay"
    on.play={on.play(value)}
  >
    <HolderField label="Lender" holders={lenders} chosen={@lender} on.choose={@lender = value}>
      view describe(holder) {
        "{name_of(holder)}, owed {dollars(game.town.ious.owed(holder, company))}"
      }
    </HolderField>
    <AmountField amount={edit @amount} most={most_to_repay(game.town, @lender, company)}/>
    view outcome(iou, after) {
      <Debt iou={iou} after={after}>"Repaying doesn't use up a purchase."</Debt>
    }
    view offer(iou, _) { "Repay {dollars(iou.amount)}" }
  </MoveForm>
}

// How the two sides and their IOU would stand. `children` say what the move costs.
view Debt(iou: Iou, after: Preview, children: view()) {
  live owed = after.town.ious.owed(iou.lender, iou.borrower)
  live is_called = after.outlook.calls().any(it => it.is_between(iou.lender, iou.borrower))

  "The {iou.borrower.title} would have {cash_or_loan(after.town.cash(:company(iou.borrower)))}, and "
  "{the(iou.lender)} {cash_or_loan(after.town.cash(iou.lender))}. "
  if @owed > 0 { "The IOU would be {dollars(@owed)}. " } else { "The IOU would be paid off. " }
  children()
  if @is_called {
    <b class="refusal">" As things stand, the IOU would be called at this year's end."</b>
  } else if @owed > 0 {
    " The {iou.borrower.title} pays no dividend while it owes."
  }
}
