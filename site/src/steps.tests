// Steps that the page tests share.
import json
import test_tabs { BrowserTab, css, open_blank_tab }
import ./rules/cast { Company, Holder }
import ./rules/deals { Count, Deal }
import ./rules/founding { first_town }
import ./rules/game { Move }
import ./rules/ious { Iou }
import ./rules/samples { purchase }
import ./save { SavedGame }

// Selects a company, wherever its building is. After a move the buildings fly across one another,
// so a pointer that was aimed at one could hit the next.
pub fn pick(tab: BrowserTab, company: Company) {
  tab.fire_event(css("[data-company={company.name}]"), "click")
}

// Presses a company's sign with the pointer, in a picture that's at rest.
pub fn press_sign(tab: BrowserTab, company: Company) {
  tab.click(css(".company .name", text: company.title))
}

pub fn choose(tab: BrowserTab, field: Str, holder: Holder) { tab.type(field, "{holder.seat()}") }

pub fn buy(tab: BrowserTab, buyer: Company, count: Count, company: Company) {
  make_move(tab, purchase(buyer, count, company))
}

pub fn open_form(tab: BrowserTab, company: Company, side: Str) {
  pick(tab, company)
  tab.click(css("[role=tab]", text: side))
}

// Fills in the form for a sale, and doesn't make it.
pub fn offer(tab: BrowserTab, seller: Holder, count: Int, company: Company, buyer: Holder) {
  open_form(tab, company, "Sell shares")
  choose(tab, "Seller", seller)
  choose(tab, "Buyer", buyer)
  tab.type("Shares", "{count}")
}

// The open card has each of these figures, which are written with their labels: "Cash $16,000".
pub fn expect_figures(tab: BrowserTab, figures: [Str]) {
  shown = tab.texts(css(".books > div"))
  for figure in figures { expect shown.has(figure) }
}

// The IOUs on the open card.
pub fn listed_ious(tab: BrowserTab) -> List<Text> { tab.texts(css(".ious li")) }

// What the open form says would come of its deal.
pub fn prospect(tab: BrowserTab) -> Text { tab.texts(css(".prospect > p")).join(" ") }

// The companies that the picture shows on your ladder, from the smallest.
pub fn yours(tab: BrowserTab) -> List<Text> { tab.texts(css(".company.camp-you .name")) }

pub fn end_year(tab: BrowserTab) {
  tab.click(css("#end-year"))
  tab.click("Skip ahead")
  tab.click(css("#go-on"))
}

pub fn stories(tab: BrowserTab) -> List<Text> { tab.texts(css(".gazette li")) }

// The key is written out, so that the tests fail if the page would no longer find people's games.
const save_key = "game"

// Opens the page at a low frame rate, so that a test that waits has little to draw. `saved` is in
// storage before it opens.
pub fn open_game(saved: Str? = none) -> BrowserTab {
  tab = open_blank_tab()
  if saved is some(text) { load_text(tab, text) }
  tab.visit("/")
  tab.set_frame_rate(1)
  tab
}

// Gives the page a game, as another tab would.
pub fn load(tab: BrowserTab, moves: [Move], town: Int = first_town) {
  load_text(tab, saved_text(moves, town: town))
}

// The same, for a save that's damaged or written out. A frozen tab wouldn't hear of it.
pub fn load_text(tab: BrowserTab, text: Str, is_heard: Bool = true) {
  tab.store(:local, save_key, text, is_heard: is_heard)
}

// The text that a game is saved as.
pub fn saved_text(moves: [Move], town: Int = first_town) -> Text {
  json.encode(SavedGame { number: town, moves })
}

// The text that's in storage now.
pub fn stored_text(tab: BrowserTab) -> Text? { tab.stored(:local, save_key) }

// Agrees to give up whatever couldn't be restored of the saved game.
pub fn give_up(tab: BrowserTab) {
  tab.click("Play on from here")
  tab.click("Give it up")
}

// Opens the page in a window of this size, with reduced motion, so that everything is in its place.
pub fn open_at_rest(width: Int, height: Int) -> BrowserTab {
  tab = open_blank_tab()
  tab.resize(width, height)
  tab.set_reduced_motion(true)
  tab.visit("/")
  tab
}

// Makes a move with the page's own controls.
pub fn make_move(tab: BrowserTab, move: Move) {
  match move {
    :buy(deal) => {
      open_form(tab, deal.company, "Buy shares")
      choose(tab, "Buyer", deal.holder)
      tab.type("Shares", "{deal.count}")
      tab.click(css("#buy"))
    }
    :sell(deal) => submit_sale(tab, deal, :townsfolk)
    :sell_inside(deal, buyer) => submit_sale(tab, deal, buyer)
    :lend(iou) => submit_iou(tab, "Borrow", iou)
    :repay(iou) => submit_iou(tab, "Repay", iou)
    :set_payout(company, payout) => {
      pick(tab, company)
      tab.click(payout.title)
    }
    :end_year => end_year(tab)
  }
}

fn submit_sale(tab: BrowserTab, deal: Deal, buyer: Holder) {
  offer(tab, deal.holder, deal.count, deal.company, buyer)
  tab.click(css("#sell"))
}

fn submit_iou(tab: BrowserTab, side: Str, iou: Iou) {
  open_form(tab, iou.borrower, side)
  choose(tab, "Lender", iou.lender)
  tab.type("Dollars", "{iou.amount}")
  tab.click(css("#iou"))
}
