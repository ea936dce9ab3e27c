// The game that's being played, and what the player is looking at.
import json { Json }
import storage
import widgets/dialog
import ./rules/cast { Company }
import ./rules/founding { first_town }
import ./rules/game { Game, Move, replay }
import ./rules/outlook { Outlook }
import ./rules/weather { Weather }
import ./telling { Telling }

const time_to_read = 1.9s
const save_key = "game"

// The Ladder Factory can afford this in any town, so a game opens with a purchase that's ready to
// make.
const first_pick = Company.dairy

// Only the moves are saved, and the game is played again from them. So nothing that's in storage
// can make a town that breaks the rules.
pub data SavedGame { number: Int = first_town, moves: List<Move> = [] }
SavedGame is Json

// Without its list of moves, a save would pass for a game that has none.
data WithMoves is Json { moves: List<Move> }

fn read_save(text: Str) -> SavedGame? {
  _ = try json.try_decode<WithMoves>(text)
  json.try_decode<SavedGame>(text)
}

live saved =
  storage.slot(save_key, SavedGame {}, from_text: read_save, on.outside_change: follow_other_tab())

pub live game = replay(@saved.value.number, @saved.value.moves)

// Why the game isn't all that was saved.
pub type Damage = unreadable | stops_in(year: Int)

pub live damage: Damage? = if @saved.is_unreadable {
  :unreadable
} else if @saved.value.moves != @game.moves {
  :stops_in(@game.year())
} else {
  none
}

pub var selected = first_pick
pub live outlook = Outlook(@game)

// Whether the selected company's card has taken the reckoning's place, in a game that's over.
pub var shows_closed_books = false
tested claim if @shows_closed_books { @game.is_over() and @telling is none }

// While a year is being told, the game has already moved on to the next.
pub var telling: Telling? = none
pub live shown_town = if @telling is some(telling) { telling.latest().town } else { @game.town }
pub live shown_year = @telling?.report.year else @game.year()

pub live back_issues = @game.reports.filter(report => report.year < @shown_year)

// The weather of each year that the player has been told about.
pub live known_weather = @game.reports
  .filter(report => report.year < @shown_year or (@telling?.knows_weather() else false))
  .map(report => report.weather)

// A report that's being told, or books or a question that are open, were about the game as it used
// to be.
fn follow_other_tab() {
  @telling = none
  @shows_closed_books = false
  start_over.stop()
}

// The slot doesn't count a save that it can't read as a change.
live other_tabs = storage.watch(save_key, on.outside_change: follow_unreadable_save())

fn follow_unreadable_save() {
  @saved.read_again()
  if @saved.is_unreadable { start_over.stop() }
}

// Takes in any save that this tab has missed, and returns whether there was none.
fn was_up_to_date() -> Bool {
  known = (copy @saved.value, @saved.is_unreadable)
  @saved.read_again()
  known == (@saved.value, @saved.is_unreadable)
}

// Whether the game that's shown is all that's saved, so that saving over it loses nothing. If some
// couldn't be restored, the player is asked to give that up.
fn may_move() -> Bool {
  if not was_up_to_date() { return false }
  if @damage is none { return true }
  start_over(:as_restored)
  false
}

// On a narrow screen the card is under the picture, so the page scrolls to whichever has changed.
pub fn select(company: Company) {
  claim never uses Storage.set

  @selected = company
  if @game.is_over() and @telling is none {
    @shows_closed_books = true
    Window.focus("close-books")
  }

  Window.scroll_into_view("desk")
}

pub fn close_books() {
  @shows_closed_books = false
  Window.focus("reckoning")
  Window.scroll_into_view("desk")
}

fn show_the_picture() { Window.scroll_into_view("stage") }

// The controls offer only moves that the rules allow. Returns whether the move was made.
pub fn play(move: Move) -> ignorable Bool {
  if not may_move() { return false }
  resume(@game.after(move) catch _ { panic("a move was offered that the rules refuse") })
  if move is not :set_payout(_, _) { show_the_picture() }
  true
}

pub fn undo() {
  if may_move() { resume(@game.undone()) }
}

pub fn close_year() {
  if not play(:end_year) { return }
  @telling = @game.reports.last().map(report => Telling { report })
}

pub fn shake(weather: Weather) {
  @telling = Telling { report: @game.rehearse(weather), is_rehearsal: true }
  show_the_picture()
}

task tell_the_year {
  run while not (@telling?.is_finished() else true)

  loop {
    await sleep(time_to_read)
    if edit @telling is some(telling) { telling.told += 1 }
  }
}

// Skips to the end of the report, or puts it away if that has been reached.
pub fn go_on() {
  if edit @telling is some(telling) and not telling.is_finished() {
    telling.told = telling.report.items.size
  } else {
    @telling = none
    Window.focus("end-year")
    if @game.is_over() { Window.scroll_into_view("desk") }
  }
}

fn resume(game: Game) {
  next = SavedGame { number: game.number, moves: game.moves }

  // The slot would leave text that it can't read in place, if its own value were unchanged or
  // storage were full.
  if @saved.is_unreadable {
    _ = Storage.set(:local, save_key, none)
    @saved.read_again()
  }

  @saved.set(next)
  @telling = none
  @shows_closed_books = false
}

pub type FreshStart = back_to(year: Int) | this_town | another_town | first_town | as_restored

// Each of these loses something for good, so the player is asked first.
pub action start_over(choice: FreshStart) {
  skip if running

  (question, detail, accept) = question_for(choice)
  is_damaged = @damage is not none
  asked_about = Storage.get(:local, save_key)
  if not await dialog.confirm(
    question,
    detail: detail,
    accept: accept,
    is_destructive: is_damaged,
  ) {
    return
  }

  // To the slot, all saves that it can't read are alike, so the text is compared too.
  if not was_up_to_date() or Storage.get(:local, save_key) != asked_about { return }
  match choice {
    :back_to(year) => rewind(year)
    :this_town => start(@game.number)
    :another_town => start(100 + Random.below(9_900))
    :first_town => start(first_town)
    :as_restored => give_up_the_rest()
  }
}

fn question_for(choice: FreshStart) -> (Text, Text, Text) {
  also = if @damage is none { "" } else { " So will all that couldn't be restored." }
  match choice {
    :back_to(year) => (
      "Go back to the start of {year}?",
      "Every move that you've made since then will be forgotten.{also}",
      "Go back",
    )
    :this_town => ("Start this town again?", "This game will be lost.{also}", "Start again")
    :another_town => (
      "Leave this town?",
      "This game will be lost.{also} The next town has other savings, and other years.",
      "Leave town",
    )
    :first_town => (
      "Leave for the first town?",
      "This game will be lost.{also} The first town, no. {first_town}, can be won outright.",
      "Leave town",
    )
    :as_restored => (
      "Give up what couldn't be restored?",
      "That much of your saved game will be lost for good, and you'll play on from what's shown.",
      "Give it up",
    )
  }
}

fn give_up_the_rest() { resume(@game) }

fn rewind(year: Int) { resume(@game.rewound(year)) }

fn start(number: Int) {
  resume(Game(number))
  @selected = first_pick
}
