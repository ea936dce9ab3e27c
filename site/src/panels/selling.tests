import test_tabs { css }
import ../steps { buy, choose, end_year, open_game, pick, prospect, yours }

with test_tabs

test "spare shares can be sold without losing control" {
  tab = open_game()
  buy(tab, :ladders, 61, :bakery)
  tab.click("Sell shares")
  tab.click("Spare: 10")
  expect prospect(tab) == "A sale doesn't use up a purchase."
  tab.click("Sell for $1,680")
  expect tab.texts(css(".holders li")) == ["Ladder Factory 51", "Townsfolk 49"]
  expect tab.is_visible("1 purchase left")
}

test "what's spare counts the votes of all your companies, and not just the seller's" {
  tab = open_game()
  buy(tab, :ladders, 51, :bakery)
  buy(tab, :bakery, 25, :laundry)
  end_year(tab)
  buy(tab, :ladders, 40, :laundry)
  expect tab.texts(css(".ledger tbody tr:nth-child(3) :is(td, th)"))[7] == "65"
  tab.click("Sell shares")
  choose(tab, "Seller", :company(:bakery))
  tab.click("Spare: 14")
  tab.click(css("#sell"))
  expect yours(tab) == ["Ladder Factory", "Bakery", "Laundry"]
}

test "a sale warns of all that would fall with it, and can be undone" {
  tab = open_game()
  buy(tab, :ladders, 51, :bakery)
  buy(tab, :bakery, 51, :laundry)
  pick(tab, :bakery)
  tab.click("Sell shares")
  expect prospect(tab).ends_with("You'd lose control of the Bakery and the Laundry.")
  tab.click(css("#sell"))
  expect yours(tab) == ["Ladder Factory"]
  tab.click("Undo")
  expect yours(tab) == ["Ladder Factory", "Bakery", "Laundry"]
}

test "you can't sell shares that you don't have" {
  tab = open_game()
  tab.click("Sell shares")
  expect tab.is_visible("Neither you nor your companies hold any shares of the Dairy.")
  pick(tab, :ladders)
  tab.click("Sell shares")
  tab.type("Shares", "52")
  expect prospect(tab) == "Choose from 1 to 51 shares." and tab.is_disabled("Sell")
}

test "the seller that you choose is the one that sells" {
  tab = open_game()
  buy(tab, :ladders, 51, :bakery)
  buy(tab, :bakery, 21, :laundry)
  end_year(tab)
  buy(tab, :ladders, 30, :laundry)
  tab.click("Sell shares")
  choose(tab, "Seller", :company(:bakery))
  tab.click("All: 21")
  expect tab.texts(css(".verdict b")) == ["2 of 2", "2 of 2"]
  tab.click(css("#sell"))
  expect tab.texts(css(".holders li")) == ["Ladder Factory 30", "Townsfolk 70"]
}

test "a tab that hears of an undo and a new purchase together offers the new holder's shares" {
  tab = open_game()
  buy(tab, :ladders, 51, :bakery)
  buy(tab, :bakery, 5, :dairy)
  tab.click("Sell shares")
  saved = tab.stored(:local, "game") else panic("the game is saved")
  tab.store(:local, "game", saved.replace(`{"company":"bakery"}`, `{"company":"ladders"}`))
  expect tab.texts(css("#holder option")) == ["Ladder Factory, with 5 shares"]
  expect prospect(tab) == "A sale doesn't use up a purchase."
  tab.click("Sell for $420")
  expect tab.texts(css(".holders li")) == ["Ladder Factory 4", "Townsfolk 96"]
}
