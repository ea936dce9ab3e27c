import test_tabs { css }
import ../steps { buy, open_game }

with test_tabs

test "the coach talks you through two purchases, and then goes" {
  tab = open_game()
  expect tab.texts(css(".coach b"))
    == ["Command the whole town, and keep it through the crash of 1929."]
  buy(tab, :ladders, 51, :dairy)
  expect tab.texts(css(".coach b")) == ["Now the Dairy's $22,000 is yours to spend too."]
  buy(tab, :dairy, 51, :brewery)
  expect tab.count(css(".coach")) == 0
}

test "the rules open and close, and leave a half-filled form alone" {
  tab = open_game()
  tab.type("Shares", "7")
  tab.click("How to play")
  expect tab.texts(css(".help dt")) == [
    "Control", "Buying", "Loans", "Dividends", "Raids", "Bad years", "IOUs", "Interest and calls",
    "Selling to your side", "Forecasts",
  ]
  tab.press("escape")
  expect tab.count(css(".help dt")) == 0 and tab.value("Shares") == "7"
}

// What "How to play" says under a title.
fn rule(title: Str) -> Text {
  tab = open_game()
  tab.click("How to play")
  at = tab.texts(css(".help dt")).find(title) else panic("no rule has the title {title}")
  tab.texts(css(".help dd"))[at]
}

test "the rules say where a forced sale stops" {
  expect rule("Bad years").ends_with(
    "It sells just enough to raise its shortfall. Selling lowers its limit too, and if it's still "
      + "over, the bank waits until the next year's end."
  )
}

test "the rules say what an IOU costs, and when it's called" {
  expect rule("Interest and calls")
    .contains("an IOU pays its lender 5%. If you no longer control both sides, it's called")
}

test "the rules say what it costs to sell to your own side" {
  expect rule("Selling to your side")
    .contains("It takes a purchase. The buyer pays the usual price")
}

test "the rules say when a good year has a forecast" {
  expect rule("Forecasts").contains(
    "Before 1929, a fair year or a boom is shown too, in red, whenever it would leave you fewer "
      + "than every bad year that's shown."
  )
}
