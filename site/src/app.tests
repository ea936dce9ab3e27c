import test_tabs { becomes_true, css, wait }
import ./rules/cast { Holder }
import ./steps { buy, expect_figures, open_game, pick, press_sign, prospect, stories, yours }

with test_tabs

test "the first picture has each tycoon's ladder, and the rest of the town in the street" {
  tab = open_game()
  expect tab.texts(css(".camp-you .name")) == ["Ladder Factory"]
  expect tab.texts(css(".camp-you .caption")) == ["you own 51%"]
  expect tab.texts(css(".camp-vane .caption")) == ["she owns 51%", "she owns 26%"]
  expect tab.count(css(".company.camp-none")) == 7

  // The Bakery has works of $8,000, and $8,800 in cash.
  expect tab.texts(css("[data-company=bakery] .caption")) == ["$168 a share"]
}

test "the first year in README.md plays as it's shown there" {
  tab = open_game()
  tab.click("Raid-proof: 61")
  expect prospect(tab) == "You'd command it with 61 votes, and own 31%. It takes a loan of $9,620."
  tab.click("Buy for $25,620")
  expect_figures(tab, ["Cash $22,000"])

  pick(tab, :brewery)
  expect tab.value("Buyer") == "{Holder.company(:dairy).seat()}"
  tab.click("Raid-proof: 61")
  tab.click("Buy for $27,816")
  expect tab.texts(css(".gauge strong")) == ["22%", "6.0%"]
  expect tab.texts(css(".notice p"))
    == ["Mrs. Vane wants the Grand Hotel", "Col. Grubb wants the Power Station"]
  expect tab.texts(css(".forecasts button")) == ["Slump: 3 of 3", "Crash: 3 of 3"]

  tab.click("End 1922")
  wait(10s)
  expect tab.texts(css(".gazette h2")) == ["A fair year for trade"]
  expect stories(tab) == [
    "Mrs. Vane's Picture House buys 61 shares of the Grand Hotel for $34,160.",
    "Col. Grubb's Foundry buys 51 shares of the Power Station for $32,640.",
    "Works are now valued at 100% of their fair worth.",
    "Dividends come down the ladder, and $102 reaches your pocket.",
  ]

  tab.click("On to 1923")
  expect yours(tab) == ["Ladder Factory", "Dairy", "Brewery"]
}

test "the scoreboard sets what you command against what you own" {
  tab = open_game()

  // The Ladder Factory is $6,000 of the town's $230,000.
  expect tab.texts(css(".gauge strong")) == ["2.6%", "1.3%"]
  expect tab.texts(css(".gauge small"))
    == ["1 of 12 companies, with works of $6,000", "$3,060 of works, so each $1 commands $1.96"]
}

test "through the other lens, a building's area is your part of it" {
  tab = open_game()
  tab.click(css(".gauge.own"))
  expect tab.texts(css("[data-company=hatters] .caption")) == ["you own 0%"]
  expect (tab.attribute(css("[data-company=ladders] .solid"), "style") else "").contains(
    "scale: 0.714"
  )
  tab.click(css(".gauge.command"))
  expect tab.texts(css("[data-company=hatters] .caption")) == ["she owns 51%"]
}

test "picking a building opens its books" {
  tab = open_game()
  press_sign(tab, :hatters)
  expect tab.texts(css(".allegiance")) == ["Mrs. Vane's"]
  expect tab.texts(css(".holders li")) == ["Mrs. Vane 51", "Townsfolk 49"]
  expect tab.count(css(".shares i")) == 100 and tab.count(css(".shares .camp-vane")) == 51

  // It has works of $12,000, $14,400 in cash, and 51 shares of the Picture House at $369.
  expect tab.texts(css(".books > div")) == [
    "A share $452", "Works $12,000", "Last profit $1,680", "Cash $14,400", "Loan limit $15,409",
    "You own 0%",
  ]
  expect tab.texts(css(".holdings li")) == ["51 of the Picture House earned $1,285"]
}

test "a building can be picked from the keyboard" {
  tab = open_game()
  tab.press_in(css("[data-company=power]"), "enter")
  expect tab.texts(css(".company-card h2")) == ["Power Station"]
}

test "on a phone, nothing runs off the side, and the street has two rows" {
  tab = open_game()
  tab.resize(360, 740)
  expect becomes_true(2s, () => tab.attribute(css(".stage svg"), "viewBox") == "0 0 510 790")
  expect not tab.overflows_horizontally(css("html"))
  tab.click("End 1922")
  tab.click("Skip ahead")
  expect not tab.overflows_horizontally(css("html"))
}

test "pressing things at random never breaks the page" {
  set_time_limit(120s)
  open_game().run_random_steps(80)
}

test "a company's holdings are listed from the least profitable" {
  tab = open_game()
  buy(tab, :ladders, 51, :bakery)
  buy(tab, :ladders, 2, :power)
  pick(tab, :ladders)
  expect tab.texts(css(".holdings li"))
    == ["2 of the Power Station earned $72", "51 of the Bakery earned $367"]
}
