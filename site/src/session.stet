// The game that's being played, and what the player is looking at.
import ./rules/cast { Company }
import ./rules/founding { first_town }
import ./rules/game { Game, Move }

pub var game = Game(first_town)
pub var selected = Company.dairy

pub fn select(company: Company) { @selected = company }

// The controls offer only moves that are allowed.
pub fn play(move: Move) {
  @game.play(move) catch _ { panic("a move was offered that the rules refuse") }
}

pub fn undo() { @game = @game.undone() }
