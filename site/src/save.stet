// The saved game, which every tab shares. Only `write` changes it, and that's safe in two cases:
//
// - `check` has just found it `:whole`, so the game that's shown is all that there is to lose.
// - `ask_to_lose` has just returned true, so the player has agreed to lose what's there.
//
// app.stet claims that there's no third.
import json { Json }
import storage
import widgets/dialog
import ./questions { Question }
import ./rules/founding { first_town }
import ./rules/game { Game, Move, replay }
import ./session

const save_key = "game"

// Only the moves are saved, and the game is played again from them. So nothing that's in storage
// can make a town that breaks the rules.
pub data SavedGame { number: Int = first_town, moves: List<Move> = [] }
SavedGame is Json

// Without its list of moves, a save would pass for a game that has none.
data WithMoves is Json { moves: List<Move> }

fn decode(text: Str) -> SavedGame? {
  _ = try json.try_decode<WithMoves>(text)
  json.try_decode<SavedGame>(text)
}

live slot = storage.slot(
  save_key,
  SavedGame {},
  from_text: decode,
  on.outside_change: session.follow_other_tab(),
)

// The slot doesn't report a save that it can't read, since it keeps the game that it had. But a
// question that's open was about the save before that one.
live other_tabs = storage.watch(save_key, on.outside_change: notice_unreadable_save())

fn notice_unreadable_save() {
  @slot.read_again()
  if @slot.is_unreadable { session.withdraw_question() }
}

// As much of the saved game as could be restored.
pub live game = replay(@slot.value.number, @slot.value.moves)

// Why the game isn't all that was saved.
pub type Damage = unreadable | stops_in(year: Int)

pub live damage: Damage? = if @slot.is_unreadable {
  :unreadable
} else if @slot.value.moves != @game.moves {
  :stops_in(@game.year())
} else {
  none
}

// `missed` means that another tab had saved without this one hearing, as happens to a frozen tab.
pub type Finding = whole | damaged | missed

// Reads the save again, so that this tab catches up with any that it has missed.
pub fn check() -> Finding {
  known = (copy @slot.value, @slot.is_unreadable)
  @slot.read_again()
  if known != (@slot.value, @slot.is_unreadable) { return :missed }
  if @damage is none { :whole } else { :damaged }
}

// Returns whether the player said yes, and the save is still the one that they were asked about.
pub fn ask_to_lose(question: Question) -> Bool {
  asked_about = Storage.get(:local, save_key)
  is_agreed = await dialog.confirm(
    question.title,
    detail: question.detail,
    accept: question.accept,
    is_destructive: @damage is not none,
  )

  // To `check`, all saves that can't be read are alike, so the text is compared too.
  is_agreed and check() != :missed and Storage.get(:local, save_key) == asked_about
}

pub fn write(game: Game) {
  next = SavedGame { number: game.number, moves: game.moves }

  // The slot would leave text that it can't read in place, if its own value were unchanged or
  // storage were full.
  if @slot.is_unreadable {
    _ = Storage.set(:local, save_key, none)
    @slot.read_again()
  }

  @slot.set(next)
}
