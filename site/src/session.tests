import test_tabs { BrowserTab, css, wait }
import ./rules/samples { idle_years, lends, purchase }
import ./steps {
  choose, end_year, expect_figures, load, load_text, open_at_rest, open_game, pick, saved_text,
  stored_text,
}

with test_tabs

test "going back in one tab doesn't erase a game that another tab began while it was asking" {
  (one, other) = (open_game(), open_game())
  end_year(one)
  one.click("Go back to 1922")
  wait(1s)
  other.click("New town")
  other.click("Leave town")
  end_year(other)
  wait(1s)
  if one.is_visible("Go back") { one.click("Go back") }
  wait(1s)
  expect other.is_visible("End 1923")
}

test "a yes counts only for the game that it was asked about" {
  (button, yes) = each(
    ("Go back to 1922", "Go back"),
    ("New town", "Leave town"),
    ("This town again", "Start again"),
    ("Another town", "Leave town"),
  )

  asked = saved_text(idle_years(8))
  meanwhile = each(
    asked,
    saved_text(idle_years(8), town: 345),
    saved_text([:end_year, :set_payout(:ladders, :strip)]),
  )

  tab = open_game()
  load_text(tab, asked)
  tab.click(button)
  load_text(tab, meanwhile)
  wait(1s)
  if tab.is_visible(yes) { tab.click(yes) }
  expect (stored_text(tab) == meanwhile) == (meanwhile != asked)
}

test "whatever game another tab leaves, the forms show just what a newly opened tab's would" {
  side = each("Buy shares", "Sell shares")
  bakery = purchase(:ladders, 51, :bakery)
  first = [bakery, purchase(:bakery, 5, :dairy)]
  second = each(
    saved_text(first, town: 345),
    saved_text([bakery]),
    saved_text([bakery, :end_year]),
    saved_text([bakery, purchase(:ladders, 7, :dairy)]),
    saved_text([purchase(:ladders, 20, :dairy), purchase(:ladders, 20, :dairy)]),
  )

  tab = open_game()
  load(tab, first)
  tab.click(side)
  choose(tab, if side == "Buy shares" { "Buyer" } else { "Seller" }, :company(:bakery))
  tab.type("Shares", "3")
  load_text(tab, second)

  fresh = open_game()
  fresh.click(side)
  expect tab.texts(css(".forms")) == fresh.texts(css(".forms"))
}

test "the forms for IOUs follow whatever game another tab leaves, too" {
  side = each("Borrow", "Repay")
  dairy = purchase(:ladders, 51, :dairy)
  second: List<Move> = each([], [dairy], [dairy, lends(:dairy, 700, :ladders)])
  tab = open_game()
  load(tab, [
    purchase(:ladders, 51, :bakery), :end_year, purchase(:bakery, 51, :dairy),
    lends(:ladders, 9, :dairy),
  ])

  tab.click(css("[role=tab]", text: side))
  tab.type("Dollars", "3")
  load(tab, second)

  fresh = open_game()
  if not second.is_empty() { fresh.click(css("[role=tab]", text: side)) }
  expect tab.texts(css(".forms")) == fresh.texts(css(".forms"))
}

test "starting a town again keeps to that town, and not the first" {
  tab = open_game()
  load(tab, idle_years(8), town: 345)
  tab.click("This town again")
  tab.click("Start again")
  expect stored_text(tab) == saved_text([], town: 345)
}

const first_town_button = "Go to the first town It can be won outright"

fn expect_first_morning(tab: BrowserTab) {
  expect stored_text(tab) == `{"number":12,"moves":[]}`
  expect tab.is_visible("End 1922") and tab.is_visible("2 purchases left")
  pick(tab, :ladders)
  expect_figures(tab, ["Cash $16,000"])
  pick(tab, :power)
  expect_figures(tab, ["A share $640"])
}

test "the first town can be chosen from another, and the page asks first" {
  tab = open_game()
  tab.click("New town")
  tab.click("Leave town")
  end_year(tab)
  before = (stored_text(tab), tab.screen())
  tab.click(first_town_button)
  expect tab.is_visible("This game will be lost. The first town, no. 12, can be won outright.")
  tab.click("Cancel")
  expect (stored_text(tab), tab.screen()) == before

  tab.click(first_town_button)
  tab.click("Leave town")
  expect_first_morning(tab)
  tab.reload()
  expect_first_morning(tab)
}

test "on a phone, the first town can be chosen at the reckoning" {
  button = each(first_town_button, "Play the first town")
  finished = saved_text(idle_years(8), town: 345)
  tab = open_at_rest(390, 800)
  load_text(tab, finished)
  expect tab.is_visible("Play the first town, no. 12. It can be won outright.")
  expect not tab.overflows_horizontally(css("html"))
  tab.click(button)
  expect tab.is_visible("Leave for the first town?") and stored_text(tab) == finished
  tab.click("Leave town")
  expect_first_morning(tab)
}

test "the first town isn't offered to someone who's in it" {
  tab = open_game()
  expect not tab.is_visible(first_town_button)
  load(tab, idle_years(8))
  expect tab.is_visible("This town again") and not tab.is_visible("Play the first town")
}

test "a yes to the first town doesn't erase a game that another tab has moved on" {
  meanwhile = saved_text([:end_year], town: 345)
  tab = open_game()
  load(tab, [], town: 345)
  tab.click(first_town_button)
  expect tab.is_visible("Leave town")
  load_text(tab, meanwhile)
  wait(1s)
  expect not tab.is_visible("Leave town") and stored_text(tab) == meanwhile
}
