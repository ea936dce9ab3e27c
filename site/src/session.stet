// The game that's being played, and what the player is looking at.
import json { Json }
import storage
import widgets/dialog
import ./rules/cast { Company }
import ./rules/founding { first_town }
import ./rules/game { Game, Move, replay }
import ./rules/outlook { Outlook }
import ./rules/weather { Weather }
import ./telling { Telling }

const time_to_read = 1.9s

// The Ladder Factory can afford this in any town, so a game opens with a purchase that's ready to
// make.
const first_pick = Company.dairy

// Only the moves are saved, and the game is played again from them. So nothing that's in storage
// can make a town that breaks the rules.
data SavedGame { number: Int = first_town, moves: List<Move> = [] }
SavedGame is Json

live saved = storage.slot("game", SavedGame {}, on.outside_change: follow_other_tab())
pub live game = replay(@saved.value.number, @saved.value.moves)
pub var selected = first_pick
pub live outlook = Outlook(@game)

// Whether the selected company's card has taken the reckoning's place, in a game that's over.
pub var shows_closed_books = false
tested claim if @shows_closed_books { @game.is_over() and @telling is none }

// While a year is being told, the game has already moved on to the next.
pub var telling: Telling? = none
pub live shown_town = if @telling is some(telling) { telling.latest().town } else { @game.town }
pub live shown_year = @telling?.report.year else @game.year()

pub live back_issues = @game.reports.filter(report => report.year < @shown_year)

// The weather of each year that the player has been told about.
pub live known_weather = @game.reports
  .filter(report => report.year < @shown_year or (@telling?.knows_weather() else false))
  .map(report => report.weather)

// A report that's being told, or books or a question that are open, were about the game as it used
// to be.
fn follow_other_tab() {
  @telling = none
  @shows_closed_books = false
  start_over.stop()
}

// On a narrow screen the card is under the picture, so the page scrolls to whichever has changed.
pub fn select(company: Company) {
  claim never uses Storage.set

  @selected = company
  if @game.is_over() and @telling is none {
    @shows_closed_books = true
    Window.focus("close-books")
  }

  Window.scroll_into_view("desk")
}

pub fn close_books() {
  @shows_closed_books = false
  Window.focus("reckoning")
  Window.scroll_into_view("desk")
}

fn show_the_picture() { Window.scroll_into_view("stage") }

// The controls offer only moves that are allowed.
pub fn play(move: Move) {
  resume(@game.after(move) catch _ { panic("a move was offered that the rules refuse") })
  if move is not :set_payout(_, _) { show_the_picture() }
}

pub fn undo() { resume(@game.undone()) }

pub fn close_year() {
  play(:end_year)
  @telling = @game.reports.last().map(report => Telling { report })
}

pub fn shake(weather: Weather) {
  @telling = Telling { report: @game.rehearse(weather), is_rehearsal: true }
  show_the_picture()
}

task tell_the_year {
  run while not (@telling?.is_finished() else true)

  loop {
    await sleep(time_to_read)
    if edit @telling is some(telling) { telling.told += 1 }
  }
}

// Skips to the end of the report, or puts it away if that has been reached.
pub fn go_on() {
  if edit @telling is some(telling) and not telling.is_finished() {
    telling.told = telling.report.items.size
  } else {
    @telling = none
    Window.focus("end-year")
    if @game.is_over() { Window.scroll_into_view("desk") }
  }
}

fn resume(game: Game) {
  @saved.set(SavedGame { number: game.number, moves: game.moves })
  @telling = none
  @shows_closed_books = false
}

pub type FreshStart = back_to(year: Int) | this_town | another_town | first_town

// Each of these loses something for good, so the player is asked first.
pub action start_over(choice: FreshStart) {
  skip if running

  (question, detail, accept) = question_for(choice)
  if not await dialog.confirm(question, detail: detail, accept: accept) { return }
  match choice {
    :back_to(year) => rewind(year)
    :this_town => start(@game.number)
    :another_town => start(100 + Random.below(9_900))
    :first_town => start(first_town)
  }
}

fn question_for(choice: FreshStart) -> (Text, Text, Text) {
  match choice {
    :back_to(year) => (
      "Go back to the start of {year}?",
      "Every move that you've made since then will be forgotten.",
      "Go back",
    )
    :this_town => ("Start this town again?", "This game will be lost.", "Start again")
    :another_town => (
      "Leave this town?",
      "This game will be lost. The next town has other savings, and other years.",
      "Leave town",
    )
    :first_town => (
      "Leave for the first town?",
      "This game will be lost. The first town, no. {first_town}, can be won outright.",
      "Leave town",
    )
  }
}

fn rewind(year: Int) { resume(@game.rewound(year)) }

fn start(number: Int) {
  resume(Game(number))
  @selected = first_pick
}
