// What the player can do to the game: move, undo, rehearse, go back or leave.
import ./narrator
import ./questions { Question, Request }
import ./rules/founding { first_town }
import ./rules/game { Game, Move }
import ./rules/outlook { Outlook }
import ./rules/weather { Weather }
import ./save
import ./selection

pub live outlook = Outlook(save.game)

// The controls offer only moves that the rules allow. Returns whether the move was made.
pub fn play(move: Move) -> ignorable Bool {
  if not check_save_or_ask() { return false }
  switch_to(save.game.after(move) catch _ { panic("a move was offered that the rules refuse") })
  if move is not :set_payout(_, _) { show_the_picture() }
  true
}

pub fn undo() {
  if check_save_or_ask() { switch_to(save.game.undone()) }
}

// Returns whether the save is whole. If it's damaged, this asks the player to give up the rest.
fn check_save_or_ask() -> Bool {
  finding = save.check()
  if finding == :damaged { ask_to(:give_up_the_rest) }
  finding == :whole
}

pub fn close_year() {
  if play(:end_year) { narrator.tell_last_year() }
}

pub fn shake(weather: Weather) {
  narrator.tell_rehearsal(save.game.rehearse(weather))
  show_the_picture()
}

// On a narrow screen the desk is under the picture, which has just changed.
fn show_the_picture() { Window.scroll_into_view("stage") }

// Each request loses something for good, so it's carried out only after a yes.
pub action ask_to(request: Request) {
  skip if running

  if not await save.ask_to_lose(Question(request, save.damage is not none)) { return }
  match request {
    :go_back_to(year) => rewind(year)
    :start_again => start(save.game.number)
    :leave_town => start(100 + Random.below(9_900))
    :leave_for_first_town => start(first_town)
    :give_up_the_rest => give_up_the_rest()
  }
}

fn rewind(year: Int) { switch_to(save.game.rewound(year)) }

fn start(number: Int) {
  switch_to(Game(number))
  selection.select_first_pick()
}

fn give_up_the_rest() { switch_to(save.game) }

fn switch_to(game: Game) {
  save.write(game)
  clear_the_desk()
}

pub fn follow_other_tab() {
  clear_the_desk()
  withdraw_question()
}

pub fn withdraw_question() { ask_to.stop() }

// A report that's being told, or books that are open, were about the game as it used to be.
fn clear_the_desk() {
  narrator.stop()
  selection.close_books()
}
