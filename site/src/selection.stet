// The company whose card is on the desk.
import ./narrator
import ./rules/cast { Company }
import ./save

// The Ladder Factory can afford this in any town, so a game opens with a purchase that's ready to
// make.
const first_pick = Company.dairy

pub var company = first_pick

// Whether its card has taken the reckoning's place, in a game that's over.
pub var shows_closed_books = false
tested claim if @shows_closed_books { save.game.is_over() and narrator.telling is none }

// On a narrow screen the card is under the picture, so the page scrolls to it.
pub fn select(picked: Company) {
  claim never uses Storage.set

  @company = picked
  if save.game.is_over() and narrator.telling is none {
    @shows_closed_books = true
    Window.focus("close-books")
  }

  Window.scroll_into_view("desk")
}

pub fn select_first_pick() { @company = first_pick }

pub fn close_books() { @shows_closed_books = false }

pub fn back_to_the_reckoning() {
  close_books()
  Window.focus("reckoning")
  Window.scroll_into_view("desk")
}
