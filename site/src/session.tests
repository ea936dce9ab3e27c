import test_tabs { BrowserTab, css, wait }
import ./rules/deals { Deal }
import ./rules/samples { idle_years, inside_sale, lends, purchase, repays }
import ./steps {
  buy, choose, end_year, expect_figures, give_up, load, load_text, make_move, open_at_rest,
  open_game, pick, saved_text, stored_text, yours,
}

with test_tabs

test "a game is still there after a reload, with its dividends and its Undo" {
  tab = open_game()
  buy(tab, :ladders, 61, :bakery)
  end_year(tab)
  buy(tab, :bakery, 51, :laundry)
  tab.click("Nothing")
  tab.reload()
  expect yours(tab) == ["Ladder Factory", "Bakery", "Laundry"] and tab.is_visible("End 1923")
  pick(tab, :laundry)
  expect tab.texts(css(".dividend [aria-pressed=true]")) == ["Nothing"]
  tab.click("Undo")
  tab.click("Undo")
  expect yours(tab) == ["Ladder Factory", "Bakery"]
}

test "a new town is another one, and is still there after a reload" {
  tab = open_game()
  first = tab.texts(css(".ledger tbody tr"))
  tab.click("New town")
  tab.click("Leave town")
  second = tab.texts(css(".ledger tbody tr"))
  expect second.size == 12 and second != first
  tab.reload()
  expect tab.texts(css(".ledger tbody tr")) == second
}

test "a reload while the year is being told doesn't take the year back" {
  tab = open_game()
  tab.click("End 1922")
  tab.reload()
  expect tab.is_visible("End 1923")
}

test "two tabs play the same game, and a move in one ends a rehearsal in the other" {
  (one, other) = (open_game(), open_game())
  other.click("Crash: 1 of 1")
  buy(one, :ladders, 51, :bakery)
  wait(1s)
  buy(other, :bakery, 51, :laundry)
  wait(1s)
  expect yours(one) == ["Ladder Factory", "Bakery", "Laundry"]
    and one.is_visible("0 purchases left")
}

test "a saved game is played only as far as the rules allow" {
  tab = open_game()
  load(tab, [purchase(:ladders, 51, :bakery), purchase(:bakery, 1, :ladders), :end_year])
  tab.reload()
  expect yours(tab) == ["Ladder Factory", "Bakery"] and tab.is_visible("1 purchase left")
  give_up(tab)
  buy(tab, :bakery, 51, :laundry)
  expect yours(tab) == ["Ladder Factory", "Bakery", "Laundry"]
}

// The text is written out, so that this fails if games that people have saved can no longer be
// read.
test "a saved game can't set the dividend of a company that a sale has let go" {
  moves = [
    `{"buy":{"holder":{"company":"ladders"},"company":"bakery","count":51}}`,
    `{"set_payout":["bakery","nothing"]}`,
    `{"sell":{"holder":{"company":"ladders"},"company":"bakery","count":1}}`,
    `{"set_payout":["bakery","strip"]}`,
    `"end_year"`,
  ]

  tab = open_game()
  load_text(tab, `{"number":12,"moves":[` + moves.join(",") + "]}")
  tab.reload()
  expect yours(tab) == ["Ladder Factory"] and tab.is_visible("End 1922")
  give_up(tab)
  buy(tab, :ladders, 1, :bakery)
  expect tab.texts(css(".dividend [aria-pressed=true]")) == ["Nothing"]
}

// The text is written out, so that this fails if a tab that's still on an older build could no
// longer read what this one saves.
test "each kind of move can be made with the controls, and is saved as it always was" {
  tab = open_game()
  for move in [
    purchase(:ladders, 61, :dairy),
    purchase(:ladders, 61, :bakery),
    :set_payout(:bakery, :nothing),
    :end_year,
    :sell(Deal { holder: :company(:ladders), company: :bakery, count: 2 }),
    inside_sale(:ladders, 20, :bakery, :dairy),
    lends(:dairy, 500, :ladders),
    repays(:ladders, 200, :dairy),
  ] {
    make_move(tab, move)
  }

  moves = [
    `{"buy":{"holder":{"company":"ladders"},"company":"dairy","count":61}}`,
    `{"buy":{"holder":{"company":"ladders"},"company":"bakery","count":61}}`,
    `{"set_payout":["bakery","nothing"]}`,
    `"end_year"`,
    `{"sell":{"holder":{"company":"ladders"},"company":"bakery","count":2}}`,
    `{"sell_inside":[{"holder":{"company":"ladders"},"company":"bakery","count":20},{"company":"dairy"}]}`,
    `{"lend":{"lender":{"company":"dairy"},"borrower":"ladders","amount":500}}`,
    `{"repay":{"lender":{"company":"dairy"},"borrower":"ladders","amount":200}}`,
  ]

  expect stored_text(tab) == `{"number":12,"moves":[` + moves.join(",") + "]}"
}

test "storage that's damaged or full doesn't stop the game" {
  tab = open_game()
  load_text(tab, "not a game")
  tab.reload()
  tab.set_storage_full(true)
  give_up(tab)
  buy(tab, :ladders, 51, :bakery)
  expect yours(tab) == ["Ladder Factory", "Bakery"]
}

test "going back in one tab doesn't erase a game that another tab began while it was asking" {
  (one, other) = (open_game(), open_game())
  end_year(one)
  one.click("Go back to 1922")
  wait(1s)
  other.click("New town")
  other.click("Leave town")
  end_year(other)
  wait(1s)
  if one.is_visible("Go back") { one.click("Go back") }
  wait(1s)
  expect other.is_visible("End 1923")
}

test "a yes counts only for the game that it was asked about" {
  (button, yes) = each(
    ("Go back to 1922", "Go back"),
    ("New town", "Leave town"),
    ("This town again", "Start again"),
    ("Another town", "Leave town"),
  )

  asked = saved_text(idle_years(8))
  meanwhile = each(
    asked,
    saved_text(idle_years(8), town: 345),
    saved_text([:end_year, :set_payout(:ladders, :strip)]),
  )

  tab = open_game()
  load_text(tab, asked)
  tab.click(button)
  load_text(tab, meanwhile)
  wait(1s)
  if tab.is_visible(yes) { tab.click(yes) }
  expect (stored_text(tab) == meanwhile) == (meanwhile != asked)
}

test "whatever game another tab leaves, the forms show just what a newly opened tab's would" {
  side = each("Buy shares", "Sell shares")
  bakery = purchase(:ladders, 51, :bakery)
  first = [bakery, purchase(:bakery, 5, :dairy)]
  second = each(
    saved_text(first, town: 345),
    saved_text([bakery]),
    saved_text([bakery, :end_year]),
    saved_text([bakery, purchase(:ladders, 7, :dairy)]),
    saved_text([purchase(:ladders, 20, :dairy), purchase(:ladders, 20, :dairy)]),
  )

  tab = open_game()
  load(tab, first)
  tab.click(side)
  choose(tab, if side == "Buy shares" { "Buyer" } else { "Seller" }, :company(:bakery))
  tab.type("Shares", "3")
  load_text(tab, second)

  fresh = open_game()
  fresh.click(side)
  expect tab.texts(css(".forms")) == fresh.texts(css(".forms"))
}

test "the forms for IOUs follow whatever game another tab leaves, too" {
  side = each("Borrow", "Repay")
  dairy = purchase(:ladders, 51, :dairy)
  second: List<Move> = each([], [dairy], [dairy, lends(:dairy, 700, :ladders)])
  tab = open_game()
  load(tab, [
    purchase(:ladders, 51, :bakery), :end_year, purchase(:bakery, 51, :dairy),
    lends(:ladders, 9, :dairy),
  ])

  tab.click(css("[role=tab]", text: side))
  tab.type("Dollars", "3")
  load(tab, second)

  fresh = open_game()
  if not second.is_empty() { fresh.click(css("[role=tab]", text: side)) }
  expect tab.texts(css(".forms")) == fresh.texts(css(".forms"))
}

test "starting a town again keeps to that town, and not the first" {
  tab = open_game()
  load(tab, idle_years(8), town: 345)
  tab.click("This town again")
  tab.click("Start again")
  expect stored_text(tab) == saved_text([], town: 345)
}

const first_town_button = "Go to the first town It can be won outright"

fn expect_first_morning(tab: BrowserTab) {
  expect stored_text(tab) == `{"number":12,"moves":[]}`
  expect tab.is_visible("End 1922") and tab.is_visible("2 purchases left")
  pick(tab, :ladders)
  expect_figures(tab, ["Cash $16,000"])
  pick(tab, :power)
  expect_figures(tab, ["A share $640"])
}

test "the first town can be chosen from another, and the page asks first" {
  tab = open_game()
  tab.click("New town")
  tab.click("Leave town")
  end_year(tab)
  before = (stored_text(tab), tab.screen())
  tab.click(first_town_button)
  expect tab.is_visible("This game will be lost. The first town, no. 12, can be won outright.")
  tab.click("Cancel")
  expect (stored_text(tab), tab.screen()) == before

  tab.click(first_town_button)
  tab.click("Leave town")
  expect_first_morning(tab)
  tab.reload()
  expect_first_morning(tab)
}

test "on a phone, the first town can be chosen at the reckoning" {
  button = each(first_town_button, "Play the first town")
  finished = saved_text(idle_years(8), town: 345)
  tab = open_at_rest(390, 800)
  load_text(tab, finished)
  expect tab.is_visible("Play the first town, no. 12. It can be won outright.")
  expect not tab.overflows_horizontally(css("html"))
  tab.click(button)
  expect tab.is_visible("Leave for the first town?") and stored_text(tab) == finished
  tab.click("Leave town")
  expect_first_morning(tab)
}

test "the first town isn't offered to someone who's in it" {
  tab = open_game()
  expect not tab.is_visible(first_town_button)
  load(tab, idle_years(8))
  expect tab.is_visible("This town again") and not tab.is_visible("Play the first town")
}

test "a yes to the first town doesn't erase a game that another tab has moved on" {
  meanwhile = saved_text([:end_year], town: 345)
  tab = open_game()
  load(tab, [], town: 345)
  tab.click(first_town_button)
  expect tab.is_visible("Leave town")
  load_text(tab, meanwhile)
  wait(1s)
  expect not tab.is_visible("Leave town") and stored_text(tab) == meanwhile
}
