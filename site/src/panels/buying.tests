import test_tabs { css }
import ../steps { buy, choose, end_year, open_game, pick, prospect, yours }

with test_tabs

test "the first screen is one press away from a second company" {
  tab = open_game()

  // The Dairy is $420 a share, and the Ladder Factory has $16,000.
  expect prospect(tab) == "You'd command it with 51 votes, and own 26%. It takes a loan of $5,420."
  tab.click("Buy for $21,420")
  expect yours(tab) == ["Ladder Factory", "Dairy"]
  expect tab.texts(css(".holders li")) == ["Ladder Factory 51", "Townsfolk 49"]
  expect prospect(tab) == "You'd command it with 61 votes, and own 31%. It takes a loan of $4,200."
  pick(tab, :ladders)
  expect tab.texts(css(".owing")) == ["Loan $5,420"]
}

test "a company that was just bought buys the next, and your part thins" {
  tab = open_game()
  tab.click(css("#buy"))
  pick(tab, :brewery)
  tab.click(css("#buy"))
  expect tab.texts(css(".camp-you .caption")) == ["you own 51%", "you own 26%", "you own 13%"]

  // You own 3,060 + 0.2601 * 20,000 + 0.132651 * 24,000.
  expect tab.texts(css(".gauge strong")) == ["22%", "5.0%"]
  expect tab.texts(css(".gauge small"))
    == ["3 of 12 companies, with works of $50,000", "$11,446 of works, so each $1 commands $4.37"]
}

test "fifty shares are a stake, and one more is control" {
  tab = open_game()
  pick(tab, :bakery)
  tab.type("Shares", "50")
  expect prospect(tab) == "You'd have 50 of the 51 votes that you need, and own 26%."
  tab.click("Buy for $8,400")
  expect yours(tab) == ["Ladder Factory"]
  tab.click("Buy for $168")
  expect yours(tab) == ["Ladder Factory", "Bakery"]
}

test "a circle is refused, with the reason" {
  tab = open_game()
  buy(tab, :ladders, 51, :bakery)
  pick(tab, :ladders)
  choose(tab, "Buyer", :company(:bakery))
  expect prospect(tab)
    == "Refused: that would be a circle, since the Ladder Factory already owns a piece of the Bakery."
  expect tab.is_disabled("Buy")
  choose(tab, "Buyer", :company(:ladders))
  expect prospect(tab) == "Refused: a company can't buy its own shares."
}

test "a raid takes a company from a rival" {
  tab = open_game()
  pick(tab, :pickles)
  expect prospect(tab).contains("This pries 2 from the Foundry, so each share costs $357.")
  tab.click("Raid for $18,207")
  expect tab.texts(css(".holders li")) == ["Ladder Factory 51", "Foundry 49"]
}

test "a count that's blank, too large or too dear buys nothing" {
  tab = open_game()
  pick(tab, :tramway)
  for typed in ["", "0", "101", "2.5"] {
    tab.type("Shares", typed)
    expect prospect(tab) == "Choose from 1 to 100 shares." and tab.is_disabled("Buy")
  }

  // 51 shares cost $38,148, and the bank would lend half of that and of $6,000.
  tab.click("Control: 51")
  expect prospect(tab) == "Even with all that the bank will lend, the Ladder Factory is $74 short."
  tab.press_in("Shares", "enter")
  expect yours(tab) == ["Ladder Factory"]
}

test "a raid is refused for asking too many shares before it's refused for its cost" {
  tab = open_game()
  end_year(tab)
  pick(tab, :hotel)
  choose(tab, "Buyer", :company(:ladders))
  tab.type("Shares", "50")
  expect prospect(tab) == "Only 49 shares can be had in one purchase." and tab.is_disabled("Buy")
  tab.type("Shares", "49")
  expect prospect(tab)
    == "Even with all that the bank will lend, the Ladder Factory is $9,060 short."
  expect tab.is_disabled("Buy")
}

test "a third purchase has to wait for next year" {
  tab = open_game()
  buy(tab, :ladders, 1, :bakery)
  buy(tab, :ladders, 1, :bakery)
  expect prospect(tab) == "You've made both of this year's purchases. End the year to make more."
}

test "a double click makes one purchase" {
  tab = open_game()
  pick(tab, :bakery)
  tab.double_click(css("#buy"))
  expect tab.texts(css(".holders li")) == ["Ladder Factory 51", "Townsfolk 49"]
}
