import test_tabs { css, wait }
import ../steps { buy, end_year, open_game, pick, stories, yours }

with test_tabs

test "the year is told an item at a time, and the picture keeps pace" {
  tab = open_game()
  tab.click("End 1922")
  expect stories(tab)
    == ["Mrs. Vane's Picture House buys 61 shares of the Grand Hotel for $34,160."]
  expect tab.count(css(".company.camp-vane")) == 3 and tab.count(css(".company.camp-grubb")) == 2
  expect tab.texts(css(".timeline li"))[0] == "1922 ·"
  wait(10s)

  // The Ladder Factory makes $660, and pays $3 on each share.
  expect stories(tab)[1..] == [
    "Col. Grubb's Foundry buys 51 shares of the Power Station for $32,640.",
    "Works are now valued at 100% of their fair worth.",
    "Dividends come down the ladder, and $153 reaches your pocket.",
  ]
  expect tab.texts(css(".timeline li"))[0] == "1922 Fair"
  tab.click("On to 1923")
  expect tab.texts(css(".timeline [aria-current=step] b")) == ["1923"]
  expect tab.is_disabled("Undo") and tab.is_visible("2 purchases left")
}

test "a dividend that you set is the one that's paid" {
  tab = open_game()
  pick(tab, :ladders)
  tab.click("Strip it")
  tab.click("End 1922")
  tab.click("Skip ahead")

  // It pays out $16,660, which is $166 a share.
  expect stories(tab).last() == "Dividends come down the ladder, and $8,466 reaches your pocket."
}

test "a slump makes a borrower sell, and all that stood on that rung falls" {
  tab = open_game()
  buy(tab, :ladders, 51, :power)
  buy(tab, :power, 61, :tramway)
  end_year(tab)
  end_year(tab)
  buy(tab, :ladders, 10, :power)
  tab.click("End 1924")
  tab.click("Skip ahead")
  expect tab.texts(css(".gazette h2")) == ["Slump! Bank calls in loans"]
  expect tab.texts(css(".timeline span")) == ["Fair", "Boom", "Slump", "·", "·", "·", "·", "Crash!"]

  // It owes $25,243, on assets of $40,973. A share fetches $474, so ten aren't quite enough.
  expect stories(tab).has(
    "The Ladder Factory is $4,757 short, and sells 11 shares of the Power Station."
      + " You lose the Tramway and the Power Station."
  )
  expect yours(tab) == ["Ladder Factory"]
  expect tab.texts(css(".gauge.command small")) == ["1 of 12 companies, with works of $4,800"]
}

test "a double click ends one year" {
  tab = open_game()
  tab.double_click("End 1922")
  wait(10s)
  expect tab.is_visible("On to 1923")
}
