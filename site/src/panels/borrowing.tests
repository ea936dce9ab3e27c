import test_tabs { BrowserTab, css }
import ../rules/game { Move }
import ../rules/samples { lends, overstretched, purchase }
import ../steps {
  buy, choose, end_year, expect_figures, listed_ious, load, load_text, open_at_rest, open_form,
  open_game, pick, prospect, stories,
}

with test_tabs

fn refusal_of(tab: BrowserTab, typed: Str) -> Text {
  tab.type("Dollars", typed)
  expect tab.is_disabled(css("#iou"))
  prospect(tab)
}

test "the Dairy lends to the Ladder Factory, which outlasts a reload and can be undone" {
  tab = open_game()
  buy(tab, :ladders, 51, :dairy)
  open_form(tab, :ladders, "Borrow")
  expect tab.texts(css("#holder option")) == ["You, with $0", "Dairy, with $22,000"]
  expect tab.value("Dollars") == "5420"
  for typed in ["", "0", "-5", "2.5"] {
    expect refusal_of(tab, typed) == "Choose whole dollars, from $1 up."
  }

  for typed in ["22001", "9223372036854775807"] {
    expect refusal_of(tab, typed) == "The most that the Dairy can lend is $22,000."
  }

  tab.type("Dollars", "10000")
  expect prospect(tab)
    == "The Ladder Factory would have $4,580 in cash, and the Dairy $12,000 in cash. "
      + "The IOU would be $10,000. It takes a purchase, and the IOU pays 5% a year. "
      + "The Ladder Factory pays no dividend while it owes."
  tab.click("Borrow $10,000")
  for _ in 0..2 {
    pick(tab, :dairy)
    expect_figures(tab, ["A share $420", "Cash $12,000", "Loan limit $10,000"])
    expect listed_ious(tab) == ["The Ladder Factory owes it $10,000"]
    pick(tab, :ladders)
    expect_figures(tab, ["A share $220", "Cash $4,580", "Loan limit $13,710"])
    expect listed_ious(tab) == ["It owes the Dairy $10,000"]
    open_form(tab, :ladders, "Borrow")
    expect refusal_of(tab, "1")
      == "You've made both of this year's purchases. End the year to make more."
    tab.reload()
  }

  tab.click("Undo")
  pick(tab, :ladders)
  expect_figures(tab, ["A share $220", "Loan $5,420", "Loan limit $13,710"])
  expect listed_ious(tab) == [] and tab.is_visible("1 purchase left")
}

test "only a company that you control can borrow or repay" {
  tab = open_game()
  expect tab.texts(css("[role=tab]")) == ["Buy shares", "Sell shares"]
  open_form(tab, :ladders, "Repay")
  expect tab.texts(css(".prospect")) == ["The Ladder Factory owes no IOU."]
  open_form(tab, :ladders, "Borrow")
  expect prospect(tab) == "There's no cash to lend, and nobody borrows from the bank to lend."
}

test "the form warns of a call, and refuses a lender that owes the borrower" {
  tab = open_game()
  load(tab, [purchase(:ladders, 51, :dairy), lends(:dairy, 10_000, :ladders), :end_year])
  open_form(tab, :dairy, "Borrow")
  choose(tab, "Lender", :company(:ladders))
  expect refusal_of(tab, "1")
    == "Refused: the Ladder Factory owes the Dairy, and so can't lend to it."

  warning: List<Text> = ["As things stand, the IOU would be called at this year's end."]
  open_form(tab, :ladders, "Borrow")
  expect prospect(tab).contains("The IOU would be $11,000.")
  expect tab.texts(css(".prospect .refusal")) == warning
  open_form(tab, :ladders, "Repay")
  expect tab.value("Dollars") == "10000" and tab.count(css(".prospect .refusal")) == 0
  tab.type("Dollars", "9999")
  expect tab.texts(css(".prospect .refusal")) == warning
}

test "an IOU is repaid in parts, with no purchases left" {
  tab = open_game()
  load(tab, [purchase(:ladders, 51, :dairy), lends(:dairy, 10_000, :ladders)])
  open_form(tab, :ladders, "Repay")
  expect refusal_of(tab, "10001") == "The Ladder Factory owes the Dairy only $10,000."
  tab.type("Dollars", "6000")
  expect prospect(tab).starts_with(
    "The Ladder Factory would have a loan of $1,420, and the Dairy $18,000 in cash. The IOU would be $4,000."
  )
  tab.click("Repay $6,000")
  expect tab.texts(css("#holder option")) == ["Dairy, owed $4,000"]
  expect prospect(tab).ends_with("The IOU would be paid off. Repaying doesn't use up a purchase.")
  tab.click("Repay $4,000")
  end_year(tab)
  pick(tab, :ladders)
  expect_figures(tab, ["Loan $4,980"])
  expect tab.count(css(".ious")) == 0
}

// In 1924, the Ladder Factory has a heavy loan, and owes both you and the Dairy.
fn two_lenders() -> List<Move> {
  overstretched(2) + [
    :lend(Iou { lender: :tycoon(:you), borrower: :ladders, amount: 51 }),
    lends(:dairy, 1_000, :ladders),
  ]
}

test "choosing another lender to repay keeps the amount, and changes the most that's offered" {
  tab = open_game()
  load(tab, two_lenders())
  open_form(tab, :ladders, "Repay")
  expect tab.texts(css("#holder option")) == ["You, owed $51", "Dairy, owed $1,000"]
  expect tab.value("Dollars") == "51"
  choose(tab, "Lender", :company(:dairy))
  expect tab.value("Dollars") == "51" and prospect(tab).contains("The IOU would be $949.")
  tab.click("Most: $1,000")
  expect prospect(tab).starts_with(
    "The Ladder Factory would have a loan of $21,544, and the Dairy $24,000 in cash. The IOU would be paid off."
  )
}

test "a company that's over its limit can repay nothing" {
  tab = open_game()
  load(tab, two_lenders() + [Move.end_year])
  open_form(tab, :ladders, "Repay")
  expect tab.texts(css(".over-limit b")) == ["Its loan is $401 over its limit."]
  expect tab.value("Dollars") == "1" and tab.count(css(".counts button")) == 0
  expect prospect(tab) == "The Ladder Factory has no cash, and the bank will lend it no more."
  expect tab.is_disabled(css("#iou"))
}

test "a repayment stops at the loan limit, and shaking the ladder rehearses the call" {
  tab = open_game()
  load(tab, [
    purchase(:ladders, 51, :dairy),
    lends(:dairy, 22_000, :ladders),
    :end_year,
    purchase(:ladders, 61, :brewery),
  ])

  open_form(tab, :ladders, "Repay")
  expect refusal_of(tab, "16643")
    == "Even with all that the bank will lend, the Ladder Factory can repay only $16,642."
  tab.click("Most: $16,642")
  expect tab.is_enabled("Repay $16,642")
  tab.click(css(".forecasts button", showing: "Slump"))
  tab.click("Skip ahead")
  expect stories(tab).has("An IOU of $22,000 is called, and the Ladder Factory repays the Dairy.")
  tab.click("Back to 1923")
  end_year(tab)
  pick(tab, :ladders)
  expect_figures(tab, ["Loan $31,115"])
  tab.click("Go back to 1923")
  tab.click("Go back")
  expect listed_ious(tab) == ["It owes the Dairy $22,000"]
}

test "on a phone and by keyboard, borrowing just enough ends the warning of a slump" {
  tab = open_at_rest(each(360, 390), 800)
  load(tab, overstretched(2))
  tab.press_in(css("[data-company=ladders]"), "enter")
  expect tab.texts(css(".peril b")) == ["In a slump:"]
  tab.press_in("Buy shares", "right")
  for key in ["right", "tab"] { tab.press(key) }
  while not tab.is_focused("Dollars") { tab.press("tab") }
  tab.type("Dollars", "1799")
  expect tab.texts(css(".deal-forecasts li"))[0] == "In a slump you'd keep 2 of 2"
  expect not tab.overflows_horizontally(css("html, [role=tablist], .deal"))
  tab.press("enter")
  expect tab.texts(css(".peril b")) == ["In the crash:"]

  tab.press_in(css("[role=tab]", text: "Borrow"), "right")
  tab.press_in("Dollars", "enter")
  expect tab.texts(css(".peril b")) == ["In a slump:"]
}

// The text is written out, so that this fails if games that people have saved can no longer be
// read.
test "a saved game has its IOUs, as far as the rules allow" {
  moves = [
    `{"buy":{"holder":{"company":"ladders"},"company":"dairy","count":90}}`,
    `"end_year","end_year"`,
    `{"lend":{"lender":{"tycoon":"you"},"borrower":"ladders","amount":51}}`,
    `{"lend":{"lender":{"company":"dairy"},"borrower":"ladders","amount":1200}}`,
    `{"repay":{"lender":{"company":"dairy"},"borrower":"ladders","amount":200}}`,
    `"end_year"`,
    `{"lend":{"lender":{"company":"hatters"},"borrower":"ladders","amount":1}}`,
  ]

  tab = open_game()
  load_text(tab, `{"number":12,"moves":[` + moves.join(",") + "]}")
  pick(tab, :ladders)
  expect listed_ious(tab) == ["It owes you $51", "It owes the Dairy $1,000"]
  expect_figures(tab, ["Loan $20,462"])
  expect tab.is_visible("2 purchases left")
}
