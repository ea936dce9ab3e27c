import test_tabs { css, wait }
import ../rules/samples { bare_town, give, idle_years, winning_moves }
import ../steps { buy, end_year, load, make_move, open_game, yours }

test "each ending has its words" {
  expect epitaph(12, 12, true) == "The whole town, and it stood"
  expect epitaph(5, 0, false) == "Nothing to lean on"
  expect epitaph(8, 4, true) == "The ladder came down"
  expect epitaph(12, 11, true) == "Shaken, but standing"
  expect epitaph(7, 7, true) == "First citizen of Little Teetering"
  expect epitaph(2, 2, false) == "A short ladder, but a sound one"
}

test "you're first only if you command more than each rival" {
  // The Ladder Factory and the Bakery together have as much in works as the Pickle Works.
  var town = bare_town()
  give(edit town, :company(:ladders), 51, :bakery)
  give(edit town, :tycoon(:vane), 51, :hatters)
  expect leads(town)
  give(edit town, :tycoon(:grubb), 51, :pickles)
  expect not leads(town)
}

test "the whole town can be won with the page's own controls" with test_tabs {
  set_time_limit(120s)
  tab = open_game()
  for move in winning_moves() { make_move(tab, move) }
  expect tab.texts(css(".reckoning h2")) == ["The whole town, and it stood"]
  expect tab.texts(css(".league li"))
    == ["You 12 companies, 100%", "Mrs. Vane 0 companies, 0%", "Col. Grubb 0 companies, 0%"]

  // In 1922 you own 3,060 + 0.3111 * 20,000 + 0.158661 * 40,000, and command $66,000.
  first_year = css(".reckoning svg g:first-of-type")
  expect tab.attribute(first_year, "aria-label") == "1922: commanded 29%, owned 6.8%"
  expect tab.attribute(css(".reckoning g:last-of-type .commanded"), "height") == "110"
  expect (tab.attribute(css(".reckoning g:first-of-type .owned"), "height") else "").starts_with(
    "7.47"
  )

  tab.click("This town again")
  tab.click("Start again")
  expect yours(tab) == ["Ladder Factory"] and tab.is_visible("End 1922")
}

test "someone who does nothing loses the Ladder Factory, and can still play to the end"
    with test_tabs {
  tab = open_game()
  for _ in 0..8 { end_year(tab) }
  expect tab.texts(css(".reckoning h2")) == ["Nothing to lean on"]
  tab.click("Another town")
  tab.click("Leave town")
  expect yours(tab) == ["Ladder Factory"] and tab.is_visible("End 1922")
}

test "going back to a year asks first, and keeps what came before it" with test_tabs {
  tab = open_game()
  buy(tab, :ladders, 61, :bakery)
  end_year(tab)
  buy(tab, :bakery, 51, :laundry)
  end_year(tab)
  tab.click("Go back to 1923")
  tab.click("Cancel")
  expect tab.is_visible("End 1924")
  tab.click("Go back to 1923")
  tab.click("Go back")
  expect yours(tab) == ["Ladder Factory", "Bakery"] and tab.is_visible("End 1923")
}

test "leaving for a new town asks first, even while a year is being told" with test_tabs {
  tab = open_game()
  buy(tab, :ladders, 61, :bakery)
  tab.click("End 1922")
  tab.click("New town")
  tab.click("Cancel")
  expect yours(tab) == ["Ladder Factory", "Bakery"]
  tab.click("New town")
  tab.click("Leave town")
  expect yours(tab) == ["Ladder Factory"] and tab.is_visible("End 1922")
}

test "the reckoning counts what you had on either side of the crash" with test_tabs {
  set_time_limit(120s)
  tab = open_game()
  moves = winning_moves()
  for move in moves[..moves.size - 1] { make_move(tab, move) }

  // One reckless loan at the bottom of the ladder, in the last year, is enough.
  buy(tab, :ladders, 25, :power)
  end_year(tab)
  expect tab.texts(css(".reckoning h2")) == ["The ladder came down"]
  expect tab.texts(css(".summary"))[0]
    .starts_with("You went into the crash with 12 companies, and came out with 1.")
}

test "leaving asks first while the crash is still being told" with test_tabs {
  tab = open_game()
  for _ in 0..7 { end_year(tab) }
  tab.click("End 1929")
  tab.click("New town")
  expect tab.is_visible("Leave this town?")
  tab.click("Cancel")
  expect tab.texts(css(".gazette .dateline span"))[0] == "31 December 1929"
}

test "after the Gazette, the focus is on the button that takes its place" with test_tabs {
  tab = open_game()
  load(tab, idle_years(6))
  end_year(tab)
  expect tab.is_focused("End 1929")
  end_year(tab)
  expect tab.is_focused("Another town")
}

test "one Enter too many at the end of a game doesn't erase it" with test_tabs {
  tab = open_game()
  for _ in 0..7 { end_year(tab) }
  tab.focus("End 1929")

  // The first three end the year, skip ahead and open the reckoning.
  for _ in 0..5 {
    tab.press("enter")
    wait(1s)
  }

  expect tab.texts(css(".reckoning .dateline")) == ["Town no. 12, New Year's Day 1930"]
}

test "starting a finished game again asks first, as going back to 1922 does" with test_tabs {
  tab = open_game()
  for _ in 0..8 { end_year(tab) }
  tab.click("This town again")
  expect tab.is_visible("Cancel")
  tab.click("Cancel")
  expect tab.texts(css(".reckoning .dateline")) == ["Town no. 12, New Year's Day 1930"]
}
