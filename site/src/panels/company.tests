import test_tabs { css }
import ../rules/samples { bare_town, set_cash }
import ../steps { buy, end_year, open_game, pick, stories }

test "a loan that's exactly at its limit isn't over it, and one of a dollar more is" {
  var town = bare_town()
  set_cash(edit town, :ladders, -3_000)
  expect excess_loan(town, :ladders) is none
  set_cash(edit town, :ladders, -3_001)
  expect excess_loan(town, :ladders) == 1
}

test "a card says how far a loan is still over its limit after a forced sale" with test_tabs {
  tab = open_game()
  buy(tab, :ladders, 90, :dairy)
  for _ in 0..2 { end_year(tab) }
  tab.click("End 1924")
  tab.click("Skip ahead")
  expect stories(tab).has("The Ladder Factory is $1,836 short, and sells 6 shares of the Dairy.")
  tab.click("On to 1925")
  pick(tab, :ladders)
  expect tab.texts(css(".books dd"))[3..5] == ["$20,562", "$19,452"]
  expect tab.texts(css(".over-limit"))
    == ["Its loan is $1,110 over its limit. The bank will look again at the year's end."]

  tab.click("End 1925")
  tab.click("Skip ahead")
  expect not stories(tab).any(story => story.starts_with("The Ladder Factory is"))
  tab.click("On to 1926")
  expect tab.texts(css(".books dd"))[3..5] == ["$20,585", "$22,110"]
  expect tab.count(css(".over-limit")) == 0
}

test "the card says so for a company that isn't yours, too" with test_tabs {
  tab = open_game()
  buy(tab, :ladders, 90, :dairy)
  for _ in 0..3 { end_year(tab) }
  pick(tab, :ladders)
  tab.click("Sell shares")
  tab.type("Shares", "1")
  tab.click(css("#sell"))
  expect tab.texts(css(".allegiance")) == ["Independent"]
  expect tab.texts(css(".over-limit"))
    == ["Its loan is $1,110 over its limit. The bank will look again at the year's end."]
}
