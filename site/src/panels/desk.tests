import test_tabs { css }
import ../steps { buy, open_game, pick, yours }

with test_tabs

test "Undo gives back the money and the purchase" {
  tab = open_game()
  expect tab.is_disabled("Undo")
  buy(tab, :ladders, 51, :dairy)
  tab.click("Undo")
  expect yours(tab) == ["Ladder Factory"]
  expect tab.is_visible("2 purchases left") and tab.is_disabled("Undo")
  pick(tab, :ladders)
  expect tab.texts(css(".books dd"))[3] == "$16,000"
}

test "a dividend is set only for your own company, and leaves a half-filled form alone" {
  tab = open_game()
  expect tab.count(css(".dividend")) == 0
  pick(tab, :ladders)
  tab.type("Shares", "7")
  tab.click("Strip it")
  expect tab.texts(css(".dividend [aria-pressed=true]")) == ["Strip it"]
  expect tab.value("Shares") == "7"
}
