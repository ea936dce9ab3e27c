import test_tabs { BoundingBox, BrowserTab, css, open_blank_tab, open_tab, wait }
import ../rules/deals { Deal }
import ../rules/samples { overstretched, purchase, winning_moves }
import ../steps { buy, load, make_move, open_at_rest, open_game, press_sign }

with test_tabs

// A building's transform begins "translate(X Y)".
fn position(tab: BrowserTab, company: Company) -> (F64, F64) {
  transform =
    tab.attribute(css("[data-company={company.name}]"), "transform") else panic("no transform")
  numbers =
    transform.replace("(", " ").replace(")", " ").split(' ').list().filter_map(it => it.to_float())
  (numbers[0], numbers[1])
}

test "a company that's bought rises from the street, and then sways" {
  tab = open_tab("/")
  tab.resize(1366, 720)
  wait(5s)
  expect position(tab, :dairy) == (725.0, 579.0)
  tab.click(css("#buy"))
  wait(3s)
  (x, y) = position(tab, :dairy)
  expect y < position(tab, :ladders).1 - 100.0
  wait(1s)
  expect (position(tab, :dairy).0 - x).abs() > 1.0
  expect position(tab, :bakery) == (145.0, 579.0)
}

test "for someone who asks for less motion, it goes straight there and keeps still" {
  tab = open_blank_tab()
  tab.set_reduced_motion(true)
  tab.visit("/")
  tab.click(css("#buy"))
  before = position(tab, :dairy)
  wait(1s)
  expect position(tab, :dairy) == before and before.1 < 450.0
}

test "a ladder joins a company to its support, and a thread joins it to any other holder" {
  tab = open_game()
  buy(tab, :ladders, 53, :pickles)
  expect tab.attribute(css(".ladder[data-to=pickles]"), "data-from")
    == "{Holder.company(:ladders).seat()}"
  expect tab.texts(css(".tag[data-to=pickles]")) == ["53"]
  expect tab.attribute(css(".thread[data-to=pickles]"), "data-from")
    == "{Holder.company(:foundry).seat()}"
  expect tab.count(css(".thread")) == 1 and tab.count(css(".ladder")) == 5
}

test "coins roll down only the ladders of companies that pay" {
  tab = open_game()
  buy(tab, :ladders, 51, :bakery)
  tab.click("Nothing")
  tab.click("End 1922")
  expect tab.count(css(".coins")) == 0
  tab.click("Skip ahead")
  expect tab.count(css("[data-to=ladders] .rims")) == 1
    and tab.count(css("[data-to=bakery] .rims")) == 0
}

test "a building is gold, and a gauge is full, as far as the figures say" {
  tab = open_game()
  buy(tab, :ladders, 50, :bakery)
  style = tab.attribute(css("[data-company=bakery] .gold"), "style") else ""
  expect style.contains("inset(74.5%")

  // You command $6,000 of the town's $230,000, and own 3,060 + 0.255 * 8,000.
  expect (tab.attribute(css(".command .track span"), "style") else "").contains("width: 2.60")
  expect (tab.attribute(css(".own .track span"), "style") else "").contains("width: 2.21")
}

fn is_inside(inner: BoundingBox, outer: BoundingBox) -> Bool {
  outer.x <= inner.x
    and inner.x + inner.width <= outer.x + outer.width
    and outer.y <= inner.y
    and inner.y + inner.height <= outer.y + outer.height
}

// Every sign is inside the picture, holds its lettering, and is clear of the others.
fn expect_whole_signs(tab: BrowserTab) {
  picture = tab.bounding_box(css("#stage"))
  signs = tab.bounding_boxes(css(".sign rect"))
  lines = tab.bounding_boxes(css(".sign text"))
  expect signs.size == 12 and lines.size == 24
  for at, sign in signs {
    expect is_inside(sign, picture)
    expect is_inside(lines[2 * at], sign) and is_inside(lines[2 * at + 1], sign)
    expect signs.count(other => other.overlaps(sign)) == 1
  }
}

test "every sign in the street is whole, even at either end" {
  (width, height) = each((1280, 800), (1366, 720), (900, 800), (390, 800))
  tab = open_at_rest(width, height)
  press_sign(tab, :power)
  expect_whole_signs(tab)

  // Selling one share puts the Ladder Factory, which has the longest name, on the first lot.
  press_sign(tab, :ladders)
  tab.click("Sell shares")
  tab.type("Shares", "1")
  tab.click(css("#sell"))
  expect tab.is_visible(css("[data-company=ladders].camp-none"))
  expect_whole_signs(tab)
}

test "no sign covers a warning triangle, in any year" {
  set_time_limit(120s)
  (width, height) = each((1280, 800), (1366, 720), (390, 800))
  tab = open_at_rest(width, height)
  for years in 0..8 {
    // In 1925 the Hatters' sign ends just short of the Ladder Factory.
    load(tab, overstretched(years))
    if years == 3 { expect tab.count(css("[data-company=ladders] .shaky")) == 1 }
    picture = tab.bounding_box(css("#stage"))
    others = tab.bounding_boxes(css(".sign rect, .tag text"))
    for triangle in tab.bounding_boxes(css(".shaky")) {
      expect is_inside(triangle, picture) and not others.any(it => it.overlaps(triangle))
    }
  }
}

test "the count under the Tramway is clear of the Power Station's chimney" {
  (width, height) = each((1280, 800), (1366, 720), (390, 800))
  tab = open_at_rest(width, height)
  load(tab, [
    purchase(:ladders, 51, :power),
    purchase(:power, 61, :tramway),
    :end_year,
    purchase(:tramway, 51, :cinema),
    purchase(:cinema, 51, :brewery),
  ])

  expect tab.texts(css(".tag[data-to=tramway]")) == ["61"]

  // Digits fill only the middle of their line, since they have no accents or tails.
  line = tab.bounding_box(css(".tag[data-to=tramway] text"))
  digits = BoundingBox { ..line, y: line.y + line.height / 6.0, height: line.height * 2.0 / 3.0 }
  expect not tab.bounding_boxes(css(".walls, .plank, .sign rect")).any(it => it.overlaps(digits))

  // No building is drawn after a count, so not even a pennant can hide one.
  expect tab.count(css(".company ~ .tag")) == 9 and tab.count(css(".tag ~ .company")) == 0
}

fn expect_readable(tab: BrowserTab) {
  expect_whole_signs(tab)
  signs = tab.bounding_boxes(css(".sign rect"))
  counts = tab.bounding_boxes(css(".tag text"))
  for sign in signs {
    // A sign is 31 units high, and its smaller lettering is 11.
    expect sign.height * 11.0 / 31.0 >= 8.0
    expect not counts.any(count => count.overlaps(sign))
  }

  expect counts.all(count => counts.count(other => other.overlaps(count)) == 1)
  expect tab.texts(css(".figure text")) == ["You", "Mrs. Vane", "Col. Grubb"]
  picture = tab.bounding_box(css("#stage"))
  figures = tab.bounding_boxes(css(".figure"))
  for figure in figures {
    expect is_inside(figure, picture) and not signs.any(sign => sign.overlaps(figure))
    expect figures.count(other => other.overlaps(figure)) == 1
  }
}

test "on a phone, every year of the winning game can be read without pinching" {
  set_time_limit(180s)
  tab = open_at_rest(390, 800)
  moves = winning_moves()
  for move in moves[..moves.size - 1] {
    match move {
      :end_year => expect_readable(tab)
      :buy(Deal { company, .. }) | :set_payout(company, _) => {
        press_sign(tab, company)
        expect tab.texts(css(".company-card h2")) == [company.title]
      }
      else => {}
    }

    make_move(tab, move)
  }

  expect_readable(tab)

  // From the top of the page, ending the year shows the whole ladder and the news under it.
  tab.hover("How to play")
  tab.click("End 1929")
  wait(1s)
  screen = BoundingBox {
    x: 0.0,
    y: -1.0,
    width: 390.0,
    height: tab.bounding_box(css(".desk-actions")).y + 2.0,
  }

  expect is_inside(tab.bounding_box(css("#stage")), screen)
  expect is_inside(tab.bounding_box(css(".ticker")), screen)
}
