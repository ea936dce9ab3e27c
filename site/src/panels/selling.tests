import test_tabs { BrowserTab, css }
import ../rules/samples { inside_sale, lends, purchase, two_stakes }
import ../steps {
  buy, choose, end_year, expect_figures, listed_ious, load, load_text, offer, open_at_rest,
  open_game, pick, prospect, yours,
}

with test_tabs

test "spare shares can be sold without losing control" {
  tab = open_game()
  buy(tab, :ladders, 61, :bakery)
  tab.click("Sell shares")
  tab.click("Spare: 10")
  expect prospect(tab) == "A sale doesn't use up a purchase."
  tab.click("Sell for $1,680")
  expect tab.texts(css(".holders li")) == ["Ladder Factory 51", "Townsfolk 49"]
  expect tab.is_visible("1 purchase left")
}

test "what's spare counts the votes of all your companies, and not just the seller's" {
  tab = open_game()
  buy(tab, :ladders, 51, :bakery)
  buy(tab, :bakery, 25, :laundry)
  end_year(tab)
  buy(tab, :ladders, 40, :laundry)
  expect tab.texts(css(".ledger tbody tr:nth-child(3) :is(td, th)"))[7] == "65"
  tab.click("Sell shares")
  choose(tab, "Seller", :company(:bakery))
  tab.click("Spare: 14")
  tab.click(css("#sell"))
  expect yours(tab) == ["Ladder Factory", "Bakery", "Laundry"]
}

test "a sale warns of all that would fall with it, and can be undone" {
  tab = open_game()
  buy(tab, :ladders, 51, :bakery)
  buy(tab, :bakery, 51, :laundry)
  pick(tab, :bakery)
  tab.click("Sell shares")
  expect prospect(tab).ends_with("You'd lose control of the Bakery and the Laundry.")
  tab.click(css("#sell"))
  expect yours(tab) == ["Ladder Factory"]
  tab.click("Undo")
  expect yours(tab) == ["Ladder Factory", "Bakery", "Laundry"]
}

test "you can't sell shares that you don't have" {
  tab = open_game()
  tab.click("Sell shares")
  expect tab.is_visible("Neither you nor your companies hold any shares of the Dairy.")
  pick(tab, :ladders)
  tab.click("Sell shares")
  tab.type("Shares", "52")
  expect prospect(tab) == "Choose from 1 to 51 shares." and tab.is_disabled("Sell")
}

test "the seller that you choose is the one that sells" {
  tab = open_game()
  buy(tab, :ladders, 51, :bakery)
  buy(tab, :bakery, 21, :laundry)
  end_year(tab)
  buy(tab, :ladders, 30, :laundry)
  tab.click("Sell shares")
  choose(tab, "Seller", :company(:bakery))
  tab.click("All: 21")
  expect tab.texts(css(".deal-forecasts b")) == ["2 of 2", "2 of 2"]
  tab.click(css("#sell"))
  expect tab.texts(css(".holders li")) == ["Ladder Factory 30", "Townsfolk 70"]
}

test "a tab that hears of an undo and a new purchase together offers the new holder's shares" {
  tab = open_game()
  buy(tab, :ladders, 51, :bakery)
  buy(tab, :bakery, 5, :dairy)
  tab.click("Sell shares")
  load(tab, [purchase(:ladders, 51, :bakery), purchase(:ladders, 5, :dairy)])
  expect tab.texts(css("#holder option")) == ["Ladder Factory, with 5 shares"]
  expect prospect(tab) == "A sale doesn't use up a purchase."
  tab.click("Sell for $420")
  expect tab.texts(css(".holders li")) == ["Ladder Factory 4", "Townsfolk 96"]
}

fn stands_on(tab: BrowserTab, company: Company, support: Company) -> Bool {
  tab.attribute(css(".ladder[data-to={company.name}]"), "data-from")
    == "{Holder.company(support).seat()}"
}

test "the Bakery is sold to the Dairy, which outlasts a reload and can be undone" {
  tab = open_game()
  load(tab, two_stakes())
  expect tab.texts(css(".forecasts button"))[0] == "Slump: 2 of 3"
  offer(tab, :company(:ladders), 62, :bakery, :company(:dairy))
  expect prospect(tab) == "Choose from 1 to 61 shares." and tab.is_disabled("Sell")
  tab.click("All: 61")
  expect prospect(tab)
    == "This would leave the Ladder Factory with a loan of $9,374, and the Dairy with $12,408 in "
      + "cash. It takes a purchase."
  expect tab.texts(css(".deal-forecasts li"))[0] == "In a slump you'd keep 3 of 3"
  tab.click("Sell for $10,492")
  for _ in 0..2 {
    pick(tab, :ladders)
    expect_figures(tab, ["A share $227", "Loan $9,374", "Loan limit $16,084"])
    expect listed_ious(tab) == []
    pick(tab, :dairy)
    expect_figures(tab, ["A share $429", "Cash $12,408", "Loan limit $15,246"])
    expect listed_ious(tab) == []
    pick(tab, :bakery)
    expect_figures(tab, ["A share $172", "You own 19%"])
    expect tab.texts(css(".holders li")) == ["Dairy 61", "Townsfolk 39"]
    expect stands_on(tab, :bakery, :dairy) and tab.is_visible("1 purchase left")
    expect tab.texts(css(".forecasts button"))[0] == "Slump: 3 of 3"
    expect tab.count(css("[data-company=ladders] .shaky")) == 0
    tab.reload()
  }

  tab.click("Undo")
  pick(tab, :ladders)
  expect_figures(tab, ["Loan $19,866"])
  expect tab.is_visible("2 purchases left")
  expect stands_on(tab, :bakery, :ladders) and tab.count(css("[data-company=ladders] .shaky")) == 1
}

test "the buyer starts at the townsfolk, and is never the seller" {
  tab = open_game()
  load(tab, two_stakes() + [lends(:dairy, 5_000, :ladders)])
  offer(tab, :company(:ladders), 30, :bakery, :company(:dairy))
  tab.click("Sell for $5,160")
  expect tab.value("Buyer") == "{Holder.townsfolk.seat()}"
  expect tab.texts(css("#buyer option"))
    == ["Townsfolk", "You, with $0", "Bakery, with $9,220", "Dairy, with $12,740"]
  choose(tab, "Buyer", :company(:dairy))
  choose(tab, "Seller", :company(:dairy))
  expect tab.texts(css("#buyer option"))[2..]
    == ["Ladder Factory, owing $9,706", "Bakery, with $9,220"]
  expect tab.value("Buyer") == "{Holder.townsfolk.seat()}"
  expect prospect(tab) == "A sale doesn't use up a purchase."

  // Any other buyer stays chosen when the seller changes.
  choose(tab, "Buyer", :tycoon(:you))
  choose(tab, "Seller", :company(:ladders))
  expect tab.value("Buyer") == "{Holder.tycoon(:you).seat()}"
  pick(tab, :ladders)
  expect listed_ious(tab) == ["It owes the Dairy $5,000"] and yours(tab).has("Bakery")
}

test "the form says why a buyer is refused, and what a slump would do to one that borrows" {
  tab = open_game()
  load(tab, two_stakes() + [Move.end_year])
  offer(tab, :tycoon(:you), 1, :ladders, :company(:dairy))
  expect prospect(tab)
    == "Refused: that would be a circle, since the Ladder Factory already owns a piece of the Dairy."
  offer(tab, :company(:ladders), 61, :dairy, :company(:dairy))
  expect prospect(tab) == "Refused: a company can't buy its own shares."
  choose(tab, "Buyer", :company(:bakery))
  expect prospect(tab) == "Even with all that the bank will lend, the Bakery is $35 short."
  expect tab.is_disabled("Sell")
  tab.type("Shares", "60")
  expect prospect(tab).starts_with(
    "This would leave the Ladder Factory with $8,559 in cash, and the Bakery with a loan of $18,500."
  )
  expect tab.texts(css(".deal-forecasts li"))[0] == "In a slump you'd keep 2 of 3"
  tab.click("Sell for $28,200")
  end_year(tab)
  expect yours(tab) == ["Ladder Factory", "Bakery"]
}

test "you buy a share and sell it on, and then only the townsfolk can buy" {
  tab = open_game()
  load(tab, two_stakes() + [inside_sale(:ladders, 61, :bakery, :dairy), :end_year])
  offer(tab, :company(:dairy), 2, :bakery, :tycoon(:you))
  expect prospect(tab) == "You're $174 short, and the bank lends only to companies."
  tab.type("Shares", "1")
  expect prospect(tab).ends_with("and you with $15 in cash. It takes a purchase.")
  tab.click("Sell for $189")
  offer(tab, :tycoon(:you), 1, :bakery, :company(:ladders))
  expect prospect(tab).starts_with(
    "This would leave you with $204 in cash, and the Ladder Factory with a loan of $8,987."
  )
  tab.click("Sell for $189")

  offer(tab, :company(:dairy), 1, :bakery, :company(:ladders))
  expect prospect(tab) == "You've made both of this year's purchases. End the year to make more."
  expect tab.is_disabled("Sell")
  choose(tab, "Buyer", :townsfolk)
  tab.click("Sell for $189")
  pick(tab, :dairy)
  expect_figures(tab, ["Cash $14,030"])

  // Going back keeps the sale of the year before, and forgets this year's.
  end_year(tab)
  tab.click("Go back to 1924")
  tab.click("Go back")
  pick(tab, :bakery)
  expect tab.texts(css(".holders li")) == ["Dairy 61", "Townsfolk 39"]
}

test "on a phone and by keyboard, a stake is sold to the Dairy" {
  tab = open_at_rest(each(360, 390), 800)
  load(tab, two_stakes())
  tab.press_in(css("[data-company=bakery]"), "enter")
  tab.press_in("Buy shares", "right")
  while not tab.is_focused("Seller") { tab.press("tab") }
  for key in ["tab", "down", "down", "down", "tab", "tab", "tab", "space", "tab"] { tab.press(key) }
  expect tab.is_focused("Sell for $10,492")
  expect not tab.overflows_horizontally(css("html, .deal"))
  tab.press("enter")
  expect stands_on(tab, :bakery, :dairy)
}

// The text is written out, so that this fails if games that people have saved can no longer be
// read.
test "a saved game has its inside sales, as far as the rules allow" {
  moves = [
    `{"buy":{"holder":{"company":"ladders"},"company":"dairy","count":61}}`,
    `{"buy":{"holder":{"company":"ladders"},"company":"bakery","count":61}}`,
    `"end_year"`,
    `{"sell":{"holder":{"company":"ladders"},"company":"bakery","count":1}}`,
    `{"sell_inside":[{"holder":{"company":"ladders"},"company":"bakery","count":20},{"company":"dairy"}]}`,
    `{"sell_inside":[{"holder":{"company":"ladders"},"company":"bakery","count":1},{"company":"hatters"}]}`,
  ]

  tab = open_game()
  load_text(tab, `{"number":12,"moves":[` + moves.join(",") + "]}")
  pick(tab, :bakery)
  expect tab.texts(css(".holders li")) == ["Ladder Factory 40", "Dairy 20", "Townsfolk 40"]
}
