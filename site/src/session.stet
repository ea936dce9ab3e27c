// The game that's being played, and what the player is looking at.
import ./rules/cast { Company }
import ./rules/founding { first_town }
import ./rules/game { Game }

pub var game = Game(first_town)
pub var selected = Company.dairy

pub fn select(company: Company) { @selected = company }
