import test_tabs { BrowserTab, css }
import ../steps { buy, end_year, open_game }

with test_tabs

fn row(tab: BrowserTab, number: Int) -> List<Text> {
  tab.texts(css(".ledger tbody tr :is(td, th)"))[(number - 1) * 9..number * 9]
}

test "the ledger has each company's figures" {
  tab = open_game()
  buy(tab, :ladders, 61, :dairy)
  end_year(tab)

  // The Dairy makes $1,800 and pays out half. The Ladder Factory makes $660, gets $549 of that
  // dividend, pays $673 of interest on its $9,620, and pays $2 a share.
  expect row(tab, 8) == ["Dairy", "You", "$429", "$20,000", "$22,900", "$1,800", "$9", "61", "31%"]
  expect row(tab, 1)
    == ["Ladder Factory", "You", "$228", "$6,000", "−$9,284", "$536", "$2", "51", "51%"]
}

test "the ledger sorts by amount, and opens a company's card" {
  tab = open_game()
  tab.click(css(".ledger th button", text: "Cash"))
  expect tab.texts(css(".ledger tbody button"))[..3] == ["Bakery", "Pickle Works", "Foundry"]
  tab.click(css(".ledger tbody button", text: "Tramway"))
  expect tab.texts(css(".company-card h2")) == ["Tramway"]
}

test "a back issue appears once its year has been told" {
  tab = open_game()
  end_year(tab)
  tab.click("End 1923")
  expect tab.texts(css("summary")) == ["1922: A fair year for trade"]
  tab.click("Skip ahead")
  tab.click("On to 1924")
  expect tab.texts(css("summary"))
    == ["1923: Everybody is getting rich", "1922: A fair year for trade"]
}
