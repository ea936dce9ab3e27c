import test_tabs { BrowserTab, css, open_blank_tab }
import ../rules/samples { purchase }
import ../steps { saved_text }

with test_tabs

fn open_with(saved: Str) -> BrowserTab {
  tab = open_blank_tab()
  tab.store(:local, "game", saved)
  tab.visit("/")
  tab.set_frame_rate(1)
  tab
}

// The third move isn't allowed.
fn stops_in_1923() -> Text {
  saved_text(12, [
    purchase(:ladders, 61, :dairy), :end_year, purchase(:ladders, 100, :power), :end_year,
    :end_year, :end_year,
  ])
}

test "a move doesn't write over a save that couldn't be restored" {
  saved =
    each(stops_in_1923(), `{"number":12,"moves":["end_year",{"future":1}]}`, `{"number":12,"mov`)

  tab = open_with(saved)
  tab.click(css("#end-year"))
  expect tab.stored(:local, "game") == saved
}
