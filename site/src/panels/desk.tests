import test_tabs { BrowserTab, css, wait }
import ../rules/samples { idle_years, overstretched, purchase }
import ../steps {
  buy, end_year, expect_figures, load, open_at_rest, open_game, pick, saved_text, stored_text,
  yours,
}

with test_tabs

test "Undo gives back the money and the purchase" {
  tab = open_game()
  expect tab.is_disabled("Undo")
  buy(tab, :ladders, 51, :dairy)
  tab.click("Undo")
  expect yours(tab) == ["Ladder Factory"]
  expect tab.is_visible("2 purchases left") and tab.is_disabled("Undo")
  pick(tab, :ladders)
  expect_figures(tab, ["Cash $16,000"])
}

test "a dividend is set only for your own company, and leaves a half-filled form alone" {
  tab = open_game()
  expect tab.count(css(".dividend")) == 0
  pick(tab, :ladders)
  tab.type("Shares", "7")
  tab.click("Strip it")
  expect tab.texts(css(".dividend [aria-pressed=true]")) == ["Strip it"]
  expect tab.value("Shares") == "7"
}

test "a company with fifty votes isn't yours to deal for or set a dividend in, and with one more it is" {
  tab = open_game()
  buy(tab, :ladders, 50, :bakery)
  expect tab.texts(css(".allegiance")) == ["Independent"] and tab.count(css(".dividend")) == 0
  expect tab.texts(css("#holder option")) == ["You, with $0", "Ladder Factory, with $7,600"]
  buy(tab, :ladders, 1, :bakery)
  expect tab.texts(css(".allegiance")) == ["Yours"] and tab.count(css(".dividend")) == 1
  expect tab.texts(css("#holder option"))
    == ["You, with $0", "Ladder Factory, with $7,432", "Bakery, with $8,800"]
}

fn shows_reckoning(tab: BrowserTab) -> Bool {
  tab.is_visible(css(".reckoning")) and not tab.is_visible(css(".company-card"))
}

fn desk_controls(tab: BrowserTab) -> List<Text> {
  tab.texts(css("#desk :is(button, input, select, a)"))
}

test "once the game is over, a building or the ledger opens a card that offers no move" {
  tab = open_game()
  load(tab, overstretched(3))
  for _ in 0..5 { end_year(tab) }
  expect shows_reckoning(tab)

  pick(tab, :dairy)
  expect tab.texts(css(".holders li")) == ["Ladder Factory 77", "Townsfolk 23"]
  expect_figures(tab, ["A share $419", "Cash $28,900", "You own 39%"])
  expect desk_controls(tab) == ["Back to the reckoning"]

  tab.click(css(".ledger tbody button", text: "Ladder Factory"))
  expect tab.texts(css(".holdings li"))[0].starts_with("77 of the Dairy")
  expect_figures(tab, ["Loan $19,296", "Loan limit $18,081"])
  expect tab.texts(css(".over-limit")) == ["Its loan is $1,215 over its limit."]
  expect desk_controls(tab) == ["Back to the reckoning"]
  expect tab.count(css(".peril, .holdings small")) == 0

  tab.click("Back to the reckoning")
  expect shows_reckoning(tab) and stored_text(tab) == saved_text(overstretched(8))
}

test "from the keyboard, one press opens the books and one brings the reckoning back" {
  target = each(css("[data-company=dairy]"), css(".ledger tbody button", text: "Dairy"))
  key = each("enter", "space")
  tab = open_at_rest(1280, 800)
  load(tab, overstretched(8))
  tab.press_in(target, key)
  wait(1s)
  expect tab.texts(css(".company-card h2")) == ["Dairy"]
  tab.press(key)
  expect shows_reckoning(tab) and tab.is_focused(css(".reckoning"))
}

test "the reckoning shows first after a reload, and after 1929 is played again" {
  tab = open_game()
  load(tab, overstretched(8))
  pick(tab, :dairy)
  tab.reload()
  expect shows_reckoning(tab)

  pick(tab, :dairy)
  tab.click("Go back to 1929")
  tab.click("Go back")
  end_year(tab)
  expect shows_reckoning(tab)
}

test "a building that's pressed during the news of the crash doesn't displace the reckoning" {
  tab = open_game()
  load(tab, overstretched(7))
  tab.click("End 1929")
  pick(tab, :dairy)
  tab.click("Skip ahead")
  pick(tab, :ladders)
  tab.click("The reckoning")
  expect shows_reckoning(tab)
}

test "a game that another tab has finished shows its reckoning, though a card was open" {
  tab = open_game()
  load(tab, overstretched(each(7, 8)))
  pick(tab, :dairy)
  load(tab, [purchase(:ladders, 89, :dairy)] + idle_years(8))
  expect shows_reckoning(tab)
}
