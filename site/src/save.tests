import test_tabs { css, wait }
import ./rules/deals { Deal }
import ./rules/samples { inside_sale, lends, purchase, repays }
import ./steps {
  buy, end_year, give_up, load, load_text, make_move, open_game, pick, stored_text, yours,
}

with test_tabs

test "a game is still there after a reload, with its dividends and its Undo" {
  tab = open_game()
  buy(tab, :ladders, 61, :bakery)
  end_year(tab)
  buy(tab, :bakery, 51, :laundry)
  tab.click("Nothing")
  tab.reload()
  expect yours(tab) == ["Ladder Factory", "Bakery", "Laundry"] and tab.is_visible("End 1923")
  pick(tab, :laundry)
  expect tab.texts(css(".dividend [aria-pressed=true]")) == ["Nothing"]
  tab.click("Undo")
  tab.click("Undo")
  expect yours(tab) == ["Ladder Factory", "Bakery"]
}

test "a new town is another one, and is still there after a reload" {
  tab = open_game()
  first = tab.texts(css(".ledger tbody tr"))
  tab.click("New town")
  tab.click("Leave town")
  second = tab.texts(css(".ledger tbody tr"))
  expect second.size == 12 and second != first
  tab.reload()
  expect tab.texts(css(".ledger tbody tr")) == second
}

test "a reload while the year is being told doesn't take the year back" {
  tab = open_game()
  tab.click("End 1922")
  tab.reload()
  expect tab.is_visible("End 1923")
}

test "two tabs play the same game, and a move in one ends a rehearsal in the other" {
  (one, other) = (open_game(), open_game())
  other.click("Crash: 1 of 1")
  buy(one, :ladders, 51, :bakery)
  wait(1s)
  buy(other, :bakery, 51, :laundry)
  wait(1s)
  expect yours(one) == ["Ladder Factory", "Bakery", "Laundry"]
    and one.is_visible("0 purchases left")
}

test "a saved game is played only as far as the rules allow" {
  tab = open_game()
  load(tab, [purchase(:ladders, 51, :bakery), purchase(:bakery, 1, :ladders), :end_year])
  tab.reload()
  expect yours(tab) == ["Ladder Factory", "Bakery"] and tab.is_visible("1 purchase left")
  give_up(tab)
  buy(tab, :bakery, 51, :laundry)
  expect yours(tab) == ["Ladder Factory", "Bakery", "Laundry"]
}

// The text is written out, so that this fails if games that people have saved can no longer be
// read.
test "a saved game can't set the dividend of a company that a sale has let go" {
  moves = [
    `{"buy":{"holder":{"company":"ladders"},"company":"bakery","count":51}}`,
    `{"set_payout":["bakery","nothing"]}`,
    `{"sell":{"holder":{"company":"ladders"},"company":"bakery","count":1}}`,
    `{"set_payout":["bakery","strip"]}`,
    `"end_year"`,
  ]

  tab = open_game()
  load_text(tab, `{"number":12,"moves":[` + moves.join(",") + "]}")
  tab.reload()
  expect yours(tab) == ["Ladder Factory"] and tab.is_visible("End 1922")
  give_up(tab)
  buy(tab, :ladders, 1, :bakery)
  expect tab.texts(css(".dividend [aria-pressed=true]")) == ["Nothing"]
}

// The text is written out, so that this fails if a tab that's still on an older build could no
// longer read what this one saves.
test "each kind of move can be made with the controls, and is saved as it always was" {
  tab = open_game()
  for move in [
    purchase(:ladders, 61, :dairy),
    purchase(:ladders, 61, :bakery),
    :set_payout(:bakery, :nothing),
    :end_year,
    :sell(Deal { holder: :company(:ladders), company: :bakery, count: 2 }),
    inside_sale(:ladders, 20, :bakery, :dairy),
    lends(:dairy, 500, :ladders),
    repays(:ladders, 200, :dairy),
  ] {
    make_move(tab, move)
  }

  moves = [
    `{"buy":{"holder":{"company":"ladders"},"company":"dairy","count":61}}`,
    `{"buy":{"holder":{"company":"ladders"},"company":"bakery","count":61}}`,
    `{"set_payout":["bakery","nothing"]}`,
    `"end_year"`,
    `{"sell":{"holder":{"company":"ladders"},"company":"bakery","count":2}}`,
    `{"sell_inside":[{"holder":{"company":"ladders"},"company":"bakery","count":20},{"company":"dairy"}]}`,
    `{"lend":{"lender":{"company":"dairy"},"borrower":"ladders","amount":500}}`,
    `{"repay":{"lender":{"company":"dairy"},"borrower":"ladders","amount":200}}`,
  ]

  expect stored_text(tab) == `{"number":12,"moves":[` + moves.join(",") + "]}"
}

test "storage that's damaged or full doesn't stop the game" {
  tab = open_game()
  load_text(tab, "not a game")
  tab.reload()
  tab.set_storage_full(true)
  give_up(tab)
  buy(tab, :ladders, 51, :bakery)
  expect yours(tab) == ["Ladder Factory", "Bakery"]
}
