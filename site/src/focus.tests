import random
import test_tabs { BrowserTab, css, wait }
import ./rules/cast { Company }
import ./rules/samples { idle_years, two_stakes }
import ./steps { load, open_at_rest, open_form, press_sign }

with test_tabs

test "Tab brings the Buy button out from behind the bar" {
  tab = open_at_rest(1024, 768)
  for _ in 0..27 { tab.press("tab") }
  expect tab.is_focused("Buy for $21,420")
  (button, bar) = (tab.bounding_box(css("#buy")), tab.bounding_box(css(".desk-actions")))
  expect button.y >= 0.0 and button.y + button.height <= bar.y
}

// How much of a length, from `start`, lies between `low` and `high`.
fn part_within(start: F64, length: F64, low: F64, high: F64) -> F64 {
  max(0.0, min(start + length, high) - max(start, low))
}

// Whatever has the focus shows whole, or else fills the room that there is, to within a pixel.
fn expect_focus_in_view(tab: BrowserTab, height: Int) {
  if tab.count(css(".page :focus")) == 0 { return }
  (box, bar) = (tab.bounding_box(css(":focus")), tab.bounding_box(css(".desk-actions")))
  var left = 0.0, right = tab.bounding_box(css("html")).width, bottom = F64(height)
  if tab.count(css(".desk-actions :focus")) == 0 and box.x + box.width > bar.x + 1.0 {
    bottom = min(bottom, bar.y)
  }

  // The ledger's other columns slide under its first.
  if tab.count(css(".ledger th:not(:first-child) :focus")) > 0 {
    names = tab.bounding_box(css(".ledger thead th:first-child"))
    ledger = tab.bounding_box(css(".ledger .data-table"))
    (left, right) = (names.x + names.width, ledger.x + ledger.width)
  }

  expect part_within(box.y, box.height, 0.0, bottom) > min(box.height, bottom) - 1.0
  expect part_within(box.x, box.width, left, right) > min(box.width, right - left) - 1.0
}

test "through the whole page by Tab, and back by Shift+Tab, each control shows whole" {
  set_time_limit(5m)
  (width, height) = each((640, 400), (390, 664), (768, 1024), (1050, 400))
  tab = open_at_rest(width, height)
  load(tab, two_stakes())
  open_form(tab, :bakery, "Sell shares")
  (first, last) = (css(".timeline button"), css(".back-issues summary"))
  tab.focus(first)
  for (key, goal) in [("tab", last), ("shift+tab", first)] {
    while not tab.is_focused(goal) {
      tab.press(key)
      expect_focus_in_view(tab, height)
    }
  }
}

type Desk = buying | borrowing | gazette | reckoning | closed_books

table Start | selector: Str {
  masthead  | ".masthead nav button:last-child"
  street    | "[data-company=hotel]"
  bar       | ".desk-actions .ink"
  headings  | ".ledger thead th:last-child button"
  names     | ".ledger tbody tr:last-child button"
}

test "in any window, and whatever is on the desk, all that Tab reaches comes into view" {
  set_time_limit(5m)
  (desk, start) = (each(Desk.all), each(Start.all))

  // Each run takes seconds, so there's just one window for each, drawn at random.
  var dice = random.stream(Int(desk), Int(start))
  (width, height) = (dice.between(320, 1400), dice.between(256, 900))
  tab = open_at_rest(width, height)
  load(tab, if desk is :reckoning | :closed_books { idle_years(8) } else { two_stakes() })
  match desk {
    :buying | :closed_books => press_sign(tab, :laundry)
    :borrowing => open_form(tab, :ladders, "Borrow")
    :gazette => {
      tab.click("End 1923")
      tab.click("Skip ahead")
    }
    :reckoning => {}
  }

  tab.focus(css(start.selector))
  for key in List.filled(8, "shift+tab") + List.filled(12, "tab") {
    tab.press(key)
    expect_focus_in_view(tab, height)
  }
}

fn is_behind_the_bar(tab: BrowserTab) -> Bool {
  wait(100ms)
  tab.bounding_box(css(":focus")).overlaps(tab.bounding_box(css(".desk-actions")))
}

// Opens the Ladder Factory's card, and goes by Tab to its last dividend, just above the bar.
fn open_with_focus_near_the_bar() -> BrowserTab {
  tab = open_at_rest(640, 600)
  press_sign(tab, :ladders)
  tab.focus("How to play")
  while not tab.is_focused("Strip it") { tab.press("tab") }
  tab
}

test "the bar doesn't come to hide the focus when the window shrinks" {
  tab = open_with_focus_near_the_bar()
  box = tab.bounding_box(css(":focus"))
  tab.resize(640, (box.y + box.height).to_int_clamped(0, 600))
  expect not is_behind_the_bar(tab)
}

test "the bar doesn't come to hide the focus when a name in the ledger scrolls to its card" {
  tab = open_at_rest(768, 1024)
  for company in Company.all {
    tab.press_in(css(".ledger tbody button", text: company.title), "enter")
    expect not is_behind_the_bar(tab)
  }
}

test "the page can still be scrolled by hand, though that puts the focus behind the bar" {
  set_time_limit(120s)
  by_wheel = each(true, false)
  tab = open_with_focus_near_the_bar()
  var has_passed_behind = false
  for _ in 0..12 {
    if by_wheel { tab.scroll_by(css(".desk-actions"), 0.0, -40.0) } else { tab.press("up") }
    if is_behind_the_bar(tab) { has_passed_behind = true }
  }

  expect has_passed_behind and tab.bounding_box(css(":focus")).y > 600.0
}

test "a building at the picture's edge takes the focus without shifting the picture in its frame" {
  tab = open_at_rest(1280, 800)
  before = tab.bounding_box(css("#stage > svg"))
  tab.press_in(css("[data-company=tramway]"), "tab")
  expect tab.is_focused(css("[data-company=power]"))
  expect tab.bounding_box(css("#stage > svg")) == before
}
