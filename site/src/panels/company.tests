import test_tabs { css }
import ../rules/game { Move }
import ../rules/ious { Iou }
import ../rules/samples { bare_town, idle_years, lends, overstretched, purchase, set_cash }
import ../steps { buy, end_year, expect_figures, listed_ious, load, open_game, pick, stories }

test "a loan that's exactly at its limit isn't over it, and one of a dollar more is" {
  var town = bare_town()
  set_cash(edit town, :ladders, -3_000)
  expect excess_loan(town, :ladders) is none
  set_cash(edit town, :ladders, -3_001)
  expect excess_loan(town, :ladders) == 1
}

test "a card says how far a loan is still over its limit after a forced sale" with test_tabs {
  tab = open_game()
  buy(tab, :ladders, 90, :dairy)
  for _ in 0..2 { end_year(tab) }
  tab.click("End 1924")
  tab.click("Skip ahead")
  expect stories(tab).has("The Ladder Factory is $1,836 short, and sells 6 shares of the Dairy.")
  tab.click("On to 1925")
  pick(tab, :ladders)
  expect_figures(tab, ["Loan $20,562", "Loan limit $19,452"])
  expect tab.texts(css(".over-limit"))
    == ["Its loan is $1,110 over its limit. The bank will look again at the year's end."]

  tab.click("End 1925")
  tab.click("Skip ahead")
  expect not stories(tab).any(story => story.starts_with("The Ladder Factory is"))
  tab.click("On to 1926")
  expect_figures(tab, ["Loan $20,585", "Loan limit $22,110"])
  expect tab.count(css(".over-limit")) == 0
}

test "the card says so for a company that isn't yours, too" with test_tabs {
  tab = open_game()
  buy(tab, :ladders, 90, :dairy)
  for _ in 0..3 { end_year(tab) }
  pick(tab, :ladders)
  tab.click("Sell shares")
  tab.type("Shares", "1")
  tab.click(css("#sell"))
  expect tab.texts(css(".allegiance")) == ["Independent"]
  expect tab.texts(css(".over-limit"))
    == ["Its loan is $1,110 over its limit. The bank will look again at the year's end."]
}

test "both cards list an IOU, and the borrower's says why it won't pay" with test_tabs {
  tab = open_game()
  load(tab, [purchase(:ladders, 51, :dairy), lends(:dairy, 10_000, :ladders), :end_year])
  expect listed_ious(tab) == ["The Ladder Factory owes it $10,000"]
  expect_figures(tab, [
    "A share $432", "Works $20,000", "Last profit $2,300", "Cash $13,200", "Loan limit $10,000",
  ])
  expect tab.texts(css(".dividend small")) == ["Half of its profit goes to its shareholders."]
  pick(tab, :ladders)
  expect listed_ious(tab) == ["It owes the Dairy $10,000"]
  expect_figures(tab, ["A share $233", "Works $6,000", "Last profit $721", "Cash $5,301"])
  expect tab.texts(css(".dividend small"))
    == ["It pays no dividend while it owes an IOU. Its setting is kept."]
  expect tab.texts(css(".dividend [aria-pressed=true]")) == ["Half"]
}

test "both cards warn of a call, and the Gazette reports it" with test_tabs {
  news = "An IOU of $10,000 is called, and the Ladder Factory repays the Dairy."
  tab = open_game()
  load(tab, [purchase(:ladders, 51, :dairy), lends(:dairy, 10_000, :ladders)])
  expect tab.count(css(".call")) == 0
  end_year(tab)
  for company in [Company.hotel, :dairy, :ladders] {
    pick(tab, company)
    expect tab.texts(css(".call"))
      == (if company == :hotel { [] } else { ["At the year's end: {news}"] })
  }

  tab.click("End 1923")
  tab.click("Skip ahead")
  expect stories(tab).has(news)
  tab.click("On to 1924")
  expect tab.count(css(".ious, .call")) == 0 and tab.texts(css(".owing")) == ["Loan $2,866"]
}

test "a card lists debts first, and keeps the IOUs that stand after 1929" with test_tabs {
  tab = open_game()
  yours = Move.lend(Iou { lender: :tycoon(:you), borrower: :dairy, amount: 51 })
  load(tab, overstretched(2) + [lends(:dairy, 9_000, :ladders), yours] + idle_years(6))
  pick(tab, :dairy)
  expect tab.is_visible("New Year's Day 1930")
  expect listed_ious(tab) == ["It owes you $51", "The Ladder Factory owes it $9,000"]
  expect tab.count(css(".call, .dividend")) == 0
}
