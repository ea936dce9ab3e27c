// Why a move isn't allowed. Each reason has the names and figures that it takes to explain it.
import ./cast { Company, Holder }

pub type Refusal =
  // Any move.
  | game_over
  | no_purchases_left
  | not_yours(Holder)
  // Buying and selling shares.
  | circular(buyer: Holder, company: Company)
  | too_few(company: Company, available: Int)
  | too_dear(buyer: Holder, missing: Int)
  | more_than_held(held: Int)
  | sells_to_itself
  // Lending and repaying.
  | side_not_yours
  | lends_to_itself
  | owes_borrower(lender: Holder, borrower: Company)
  | more_than_cash(lender: Holder, cash: Int)
  | more_than_owed(lender: Holder, borrower: Company, owed: Int)
  | beyond_limit(borrower: Company, spare: Int)
