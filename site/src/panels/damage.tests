import test_tabs { BrowserTab, css, wait }
import ../rules/samples { idle_years, purchase, two_stakes, winning_moves }
import ../steps {
  end_year, give_up, load, load_text, open_at_rest, open_game, pick, press_sign, saved_text,
  stored_text, yours,
}

with test_tabs

// The third move isn't allowed.
fn stops_in_1923() -> Text {
  saved_text([
    purchase(:ladders, 61, :dairy), :end_year, purchase(:ladders, 100, :power), :end_year,
    :end_year, :end_year,
  ])
}

test "a move doesn't write over a save that couldn't be restored" {
  saved =
    each(stops_in_1923(), `{"number":12,"moves":["end_year",{"future":1}]}`, `{"number":12,"mov`)

  tab = open_game(saved: saved)
  tab.click(css("#end-year"))
  expect stored_text(tab) == saved
}

const cut_off = "The page couldn't restore all of your saved game."
const unread = "The page couldn't read your saved game."

fn notices(tab: BrowserTab) -> List<Text> { tab.texts(css(".damage b")) }

test "a save that stops early says where, and is kept until the rest is given up" {
  tab = open_game(saved: stops_in_1923())
  expect yours(tab) == ["Ladder Factory", "Dairy"] and notices(tab) == [cut_off]
  expect tab.has_text(css(".damage"), "It stopped in 1923")

  pick(tab, :power)
  tab.click(css(".forecasts button", showing: "Crash"))
  tab.click("Skip ahead")
  tab.click("Back to 1923")
  tab.click("End 1923")
  expect tab.is_visible("Give up what couldn't be restored?") and tab.is_focused("Cancel")
  tab.click("Cancel")
  expect stored_text(tab) == stops_in_1923() and tab.is_visible("End 1923")
  tab.reload()
  expect notices(tab) == [cut_off]

  give_up(tab)
  expect notices(tab) == []
  end_year(tab)
  expect stored_text(tab) == saved_text([purchase(:ladders, 61, :dairy), :end_year, :end_year])
  tab.reload()
  expect tab.is_visible("End 1924") and notices(tab) == []
}

test "a save that can't be read says so, and is kept until it's given up" {
  set_time_limit(120s)
  saved = each(
    `{"number":12,"moves":["end_year",{"future":1}]}`,
    `{"number":12,"mov`,
    `{"number":12,"turns":["end_year"]}`,
    "",
  )

  tab = open_game(saved: saved)
  expect tab.is_visible("End 1922") and notices(tab) == [unread]
  tab.reload()
  expect stored_text(tab) == saved and notices(tab) == [unread]
  give_up(tab)
  if each(false, true) { tab.reload() }
  expect notices(tab) == []
  end_year(tab)
  tab.reload()
  expect tab.is_visible("End 1923") and notices(tab) == []
}

test "a yes to the question that a move brings gives up the rest, and doesn't make the move" {
  tab = open_game(saved: stops_in_1923())
  tab.click("End 1923")
  tab.click("Give it up")
  expect stored_text(tab) == saved_text([purchase(:ladders, 61, :dairy), :end_year])
  expect tab.is_visible("End 1923") and notices(tab) == []
}

test "a whole save, or none, brings no notice and no question" {
  tab = open_game()
  if each(false, true) { load(tab, two_stakes()) }
  tab.reload()
  expect notices(tab) == []
  tab.click(css("#end-year"))
  expect tab.count(css("dialog")) == 0 and tab.is_visible("Skip ahead")
}

test "another tab's save brings the notice, and its yes takes it away" {
  (saved, notice) = each((stops_in_1923(), cut_off), (Text("not a game"), unread))
  (one, other) = (open_game(saved: saved_text([:end_year])), open_game())
  load_text(one, saved)
  wait(1s)
  expect notices(one) == [notice] and notices(other) == [notice] and one.is_visible("End 1923")
  give_up(other)
  wait(1s)
  expect notices(one) == [] and one.is_visible("End 1923")
  one.reload()
  expect notices(one) == [] and one.is_visible("End 1923")
}

test "a yes gives up only the save that it was asked about" {
  set_time_limit(120s)
  (asked, button, yes) = each(
    (stops_in_1923(), "Play on from here", "Give it up"),
    (Text("not a game"), "Play on from here", "Give it up"),
    (saved_text([]), "New town", "Leave town"),
  )

  meanwhile = each(Text("a newer game"), saved_text(idle_years(9), town: 345))
  is_heard = each(true, false)
  tab = open_game(saved: asked)
  tab.click(button)
  load_text(tab, meanwhile, is_heard: is_heard)
  wait(1s)
  expect tab.is_visible(yes) != is_heard
  if not is_heard { tab.click(yes) }
  expect stored_text(tab) == meanwhile and notices(tab).size == 1
}

test "going back or leaving town says that what couldn't be restored will go too" {
  (button, yes) = each(("Go back to 1922", "Go back"), ("New town", "Leave town"))
  tab = open_game(saved: stops_in_1923())
  tab.click(button)
  expect tab.has_text(css("dialog"), "So will all that couldn't be restored.")
  tab.click(yes)
  tab.reload()
  expect tab.is_visible("End 1922") and notices(tab) == []
}

test "a save with a move after the game's end shows the reckoning, and is kept until it's given up" {
  nine_years = saved_text(idle_years(9))
  tab = open_game(saved: nine_years)
  expect tab.texts(css(".reckoning h2")) == ["Nothing to lean on"]
  expect tab.has_text(css(".damage"), "It stopped in 1930")
  tab.click("This town again")
  expect tab.has_text(css("dialog"), "So will all that couldn't be restored.")
  tab.click("Cancel")
  expect stored_text(tab) == nine_years

  give_up(tab)
  expect stored_text(tab) == saved_text(idle_years(8))
  tab.reload()
  expect tab.texts(css(".reckoning h2")) == ["Nothing to lean on"] and notices(tab) == []
}

test "on a phone, the notice is whole and in view, wherever the page had been scrolled to" {
  tab = open_at_rest(360, 640)
  press_sign(tab, :power)
  load_text(tab, stops_in_1923())
  if each(false, true) {
    press_sign(tab, :dairy)
    tab.reload()
  }

  wait(100ms)
  box = tab.bounding_box(css(".damage"))
  expect box.y > -1.0 and box.y + box.height <= tab.bounding_box(css(".desk-actions")).y
  expect not tab.overflows_horizontally(css("html"))
}

type Flaw = refused_move | unknown_move | cut_short | misspelled

// The winning game, with a flaw in it that `place` picks the place of.
fn flawed_save(flaw: Flaw, place: u16) -> Text {
  moves = winning_moves()
  (whole, at) = (saved_text(moves), Int(place) % (moves.size + 1))
  refused = saved_text(moves[..at] + [purchase(:ladders, 1, :ladders)] + moves[at..])
  match flaw {
    :refused_move => refused
    :unknown_move => refused.replace(`"company":"ladders","count":1`, `"future":1`)
    :cut_short => whole.first_bytes(Int(place) % whole.size)
    :misspelled => whole.replace("moves", "mover")
  }
}

// Whether a save is there when the page opens, or comes from another tab, heard of or not.
type Arrival = on_opening | heard | unheard

table Press | selector: Str {
  end_year  | ":is(#end-year, #another-town)"
  undo      | ".desk-actions button:first-of-type"
  deal      | ".deal .primary"
  dividend  | ".dividend button:last-child"
  go_back   | ".timeline li:first-child button"
  new_town  | ".masthead nav button:last-child"
  rehearse  | ".forecasts button:last-child"
}

type Presses = List<Press> where 1 <= it.size <= 4

// Presses a control if it's offered, and says no to any question.
fn press_without_agreeing(tab: BrowserTab, press: Press) {
  control = css("{press.selector}:enabled")
  if tab.count(control) == 1 { tab.click(control) }
  wait(1s)
  if tab.count(css("dialog")) > 0 { tab.press("escape") }
  wait(1s)
}

test "whatever is wrong with a save, and whatever is pressed, it stays until the player agrees" (
  flaw: Flaw,
  place: u16,
  arrival: Arrival,
  presses: Presses,
) {
  set_time_limit(120s)
  saved = flawed_save(flaw, place)
  tab = open_game(
    saved: if arrival == :on_opening { saved } else { saved_text(winning_moves()[..7]) }
  )
  pick(tab, :ladders)
  load_text(tab, saved, is_heard: arrival != :unheard)
  for press in presses {
    press_without_agreeing(tab, press)
    expect stored_text(tab) == saved
  }
}

test "a tab that has missed another's moves doesn't erase them" {
  press = each(Press.all)
  tab = open_game(saved: saved_text(winning_moves()[..7]))
  pick(tab, :ladders)
  later = saved_text(winning_moves()[..14])
  load_text(tab, later, is_heard: false)
  press_without_agreeing(tab, press)
  expect stored_text(tab) == later
}
