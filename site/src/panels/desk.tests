import test_tabs { css }
import ../steps { buy, open_game, pick, yours }

with test_tabs

test "Undo gives back the money and the purchase" {
  tab = open_game()
  expect tab.is_disabled("Undo")
  buy(tab, :ladders, 51, :dairy)
  tab.click("Undo")
  expect yours(tab) == ["Ladder Factory"]
  expect tab.is_visible("2 purchases left") and tab.is_disabled("Undo")
  pick(tab, :ladders)
  expect tab.texts(css(".books dd"))[3] == "$16,000"
}

test "a dividend is set only for your own company, and leaves a half-filled form alone" {
  tab = open_game()
  expect tab.count(css(".dividend")) == 0
  pick(tab, :ladders)
  tab.type("Shares", "7")
  tab.click("Strip it")
  expect tab.texts(css(".dividend [aria-pressed=true]")) == ["Strip it"]
  expect tab.value("Shares") == "7"
}

test "a company with fifty votes isn't yours to deal for or set a dividend in, and with one more it is" {
  tab = open_game()
  buy(tab, :ladders, 50, :bakery)
  expect tab.texts(css(".allegiance")) == ["Independent"] and tab.count(css(".dividend")) == 0
  expect tab.texts(css("#holder option")) == ["You, with $0", "Ladder Factory, with $7,600"]
  buy(tab, :ladders, 1, :bakery)
  expect tab.texts(css(".allegiance")) == ["Yours"] and tab.count(css(".dividend")) == 1
  expect tab.texts(css("#holder option"))
    == ["You, with $0", "Ladder Factory, with $7,432", "Bakery, with $8,800"]
}
