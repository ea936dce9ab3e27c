import test_tabs { BrowserTab, css, open_blank_tab, wait }
import ../rules/samples { purchase, winning_moves }
import ../steps { pick, saved_text }

with test_tabs

fn open_with(saved: Str) -> BrowserTab {
  tab = open_blank_tab()
  tab.store(:local, "game", saved)
  tab.visit("/")
  tab.set_frame_rate(1)
  tab
}

// The third move isn't allowed.
fn stops_in_1923() -> Text {
  saved_text(12, [
    purchase(:ladders, 61, :dairy), :end_year, purchase(:ladders, 100, :power), :end_year,
    :end_year, :end_year,
  ])
}

test "a move doesn't write over a save that couldn't be restored" {
  saved =
    each(stops_in_1923(), `{"number":12,"moves":["end_year",{"future":1}]}`, `{"number":12,"mov`)

  tab = open_with(saved)
  tab.click(css("#end-year"))
  expect tab.stored(:local, "game") == saved
}

type Flaw = refused_move | unknown_move | cut_short | misspelled

// The winning game, with a flaw in it that `place` picks the place of.
fn flawed_save(flaw: Flaw, place: u16) -> Text {
  moves = winning_moves()
  (whole, at) = (saved_text(12, moves), Int(place) % (moves.size + 1))
  refused = saved_text(12, moves[..at] + [purchase(:ladders, 1, :ladders)] + moves[at..])
  match flaw {
    :refused_move => refused
    :unknown_move => refused.replace(`"company":"ladders","count":1`, `"future":1`)
    :cut_short => whole.first_bytes(Int(place) % whole.size)
    :misspelled => whole.replace("moves", "mover")
  }
}

// Whether a save is there when the page opens, or comes from another tab, heard of or not.
type Arrival = on_opening | heard | unheard

table Press | selector: Str {
  end_year  | "#end-year"
  undo      | ".desk-actions button:first-of-type"
  deal      | ".deal .primary"
  dividend  | ".dividend button:last-child"
  go_back   | ".timeline li:first-child button"
  new_town  | ".masthead nav button:last-child"
  rehearse  | ".trials button:last-child"
}

type Presses = List<Press> where 1 <= it.size <= 4

// Presses a control if it's offered, and says no to any question.
fn press_without_agreeing(tab: BrowserTab, press: Press) {
  control = css("{press.selector}:enabled")
  if tab.count(control) == 1 { tab.click(control) }
  wait(1s)
  if tab.count(css("dialog")) > 0 { tab.press("escape") }
  wait(1s)
}

test "whatever is wrong with a save, and whatever is pressed, it stays until the player agrees" (
  flaw: Flaw,
  place: u16,
  arrival: Arrival,
  presses: Presses,
) {
  set_time_limit(120s)
  saved = flawed_save(flaw, place)
  tab = open_with(if arrival == :on_opening { saved } else { saved_text(12, winning_moves()[..7]) })
  pick(tab, :ladders)
  tab.store(:local, "game", saved, is_heard: arrival != :unheard)
  for press in presses {
    press_without_agreeing(tab, press)
    expect tab.stored(:local, "game") == saved
  }
}

test "a tab that has missed another's moves doesn't erase them" {
  press = each(Press.all)
  tab = open_with(saved_text(12, winning_moves()[..7]))
  pick(tab, :ladders)
  later = saved_text(12, winning_moves()[..14])
  tab.store(:local, "game", later, is_heard: false)
  press_without_agreeing(tab, press)
  expect tab.stored(:local, "game") == later
}
