// Small towns for the tests of the rules, whose figures can be worked out by hand.
import ./cast { Company, Holder }
import ./town { Town }

// Nobody has any money, and you hold 51 shares of the Ladder Factory.
pub fn bare_town() -> Town {
  var town = Town {}
  give(edit town, :tycoon(:you), 51, :ladders)
  town
}

pub fn give(edit town: Town, holder: Holder, count: Int, company: Company) {
  town.register.transfer(company, :townsfolk, holder, count)
}

pub fn set_cash(edit town: Town, company: Company, dollars: Int) {
  town.purses[Holder.company(company).seat()] = dollars
}
