import test_tabs { css }
import ../steps { buy, open_game }

with test_tabs

test "the coach talks you through two purchases, and then goes" {
  tab = open_game()
  expect tab.texts(css(".coach b"))
    == ["Command the whole town, and keep it through the crash of 1929."]
  buy(tab, :ladders, 51, :dairy)
  expect tab.texts(css(".coach b")) == ["Now the Dairy's $22,000 is yours to spend too."]
  buy(tab, :dairy, 51, :brewery)
  expect tab.count(css(".coach")) == 0
}

test "the rules open and close, and leave a half-filled form alone" {
  tab = open_game()
  tab.type("Shares", "7")
  tab.click("How to play")
  expect tab.count(css(".help dt")) == 10
  tab.press("escape")
  expect tab.count(css(".help dt")) == 0 and tab.value("Shares") == "7"
}

test "the rules say where a forced sale stops" {
  tab = open_game()
  tab.click("How to play")
  expect tab.texts(css(".help dd"))[5].ends_with(
    "It sells just enough to raise its shortfall. Selling lowers its limit too, and if it's still "
      + "over, the bank waits until the next year's end."
  )
}

test "the rules say what an IOU costs, and when it's called" {
  tab = open_game()
  tab.click("How to play")
  expect tab.texts(css(".help dt"))[6..8] == ["IOUs", "Interest and calls"]
  expect tab.texts(css(".help dd"))[7]
    .contains("an IOU pays its lender 5%. If you no longer control both sides, it's called")
}

test "the rules say what it costs to sell to your own side" {
  tab = open_game()
  tab.click("How to play")
  expect tab.texts(css(".help dt"))[8] == "Selling to your side"
  expect tab.texts(css(".help dd"))[8]
    .contains("It takes a purchase. The buyer pays the usual price")
}

test "the rules say when a good year has a forecast" {
  tab = open_game()
  tab.click("How to play")
  expect tab.texts(css(".help dt"))[9] == "Forecasts"
  expect tab.texts(css(".help dd"))[9].contains(
    "Before 1929, a fair year or a boom is shown too, in red, whenever it would leave you fewer "
      + "than every bad year that's shown."
  )
}
