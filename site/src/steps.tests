// Steps that the page tests share.
import json { Json }
import test_tabs { BrowserTab, css, open_blank_tab, open_tab }
import ./rules/cast { Company, Holder }
import ./rules/deals { Deal }
import ./rules/game { Move }

pub fn pick(tab: BrowserTab, company: Company) {
  tab.click(css(".company .name", text: company.title))
}

pub fn choose(tab: BrowserTab, field: Str, holder: Holder) { tab.type(field, "{holder.seat()}") }

pub fn buy(tab: BrowserTab, buyer: Company, count: Int, company: Company) {
  pick(tab, company)
  choose(tab, "Buyer", :company(buyer))
  tab.type("Shares", "{count}")
  tab.click(css("#buy"))
}

pub fn open_form(tab: BrowserTab, company: Company, side: Str) {
  pick(tab, company)
  tab.click(css("[role=tab]", text: side))
}

// A card's share price, cash or loan, loan limit and IOUs.
pub fn books(tab: BrowserTab, company: Company) -> List<Text> {
  pick(tab, company)
  figures = tab.texts(css(".books > div"))
  [figures[0], figures[3], figures[4]] + tab.texts(css(".ious li"))
}

// What the open form says would come of its deal.
pub fn prospect(tab: BrowserTab) -> Text { tab.texts(css(".prospect > p")).join(" ") }

// The companies that the picture shows on your ladder, from the smallest.
pub fn yours(tab: BrowserTab) -> List<Text> { tab.texts(css(".company.camp-you .name")) }

pub fn end_year(tab: BrowserTab) {
  tab.click(css("#end-year"))
  tab.click("Skip ahead")
  tab.click(css("#go-on"))
}

pub fn stories(tab: BrowserTab) -> List<Text> { tab.texts(css(".gazette li")) }

// Opens the page at a low frame rate, so that a test that waits has little to draw.
pub fn open_game() -> BrowserTab {
  tab = open_tab("/")
  tab.set_frame_rate(1)
  tab
}

data Loaded { number: Int, moves: List<Move> }
Loaded is Json

pub fn saved_text(number: Int, moves: [Move]) -> Text { json.encode(Loaded { number, moves }) }

// Gives the page a game in the first town, as another tab would.
pub fn load(tab: BrowserTab, moves: [Move]) { tab.store(:local, "game", saved_text(12, moves)) }

// Agrees to give up whatever couldn't be restored of the saved game.
pub fn give_up(tab: BrowserTab) {
  tab.click("Play on from here")
  tab.click("Give it up")
}

// Opens the page in a window of this size, with reduced motion, so that everything is in its place.
pub fn open_at_rest(width: Int, height: Int) -> BrowserTab {
  tab = open_blank_tab()
  tab.resize(width, height)
  tab.set_reduced_motion(true)
  tab.visit("/")
  tab
}

pub fn make_move(tab: BrowserTab, move: Move) {
  match move {
    :buy(Deal { holder: :company(buyer), company, count }) => buy(tab, buyer, count, company)
    :set_payout(company, payout) => {
      pick(tab, company)
      tab.click(payout.title)
    }
    :end_year => end_year(tab)
    else => panic("no test makes that move")
  }
}
