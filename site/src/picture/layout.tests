import ../rules/founding { first_town }
import ../rules/game { Game }
import ../rules/samples { bare_town, give, tangled_town, winning_moves }

// Every raised building is inside the frame, above its support, and clear of the others.
fn expect_tidy(town: Town, frame: Frame) {
  layout = Layout(town, frame)
  if frame != :tall { expect (layout.top, layout.bottom) == (0.0, frame.height) }
  for rung in layout.rungs {
    spot = layout.spot(:company(rung.company))
    expect 34.0 * spot.scale < spot.x < frame.width - 47.0 * spot.scale
    expect layout.top + 50.0 * spot.scale < spot.y < layout.spot(rung.support).y
    for other in layout.rungs {
      if other == rung { continue }
      there = layout.spot(:company(other.company))
      expect (there.x - spot.x).abs() > (frame.slot - 1.0) * spot.scale
        or (there.y - spot.y).abs() > (frame.rung - 1.0) * spot.scale
    }
  }
}

test "a whole game fits the frame" (frame: Frame) {
  var game = Game(first_town)
  for move in winning_moves() {
    game.play(move)
    expect_tidy(game.town, frame)
  }
}

test "the tallest ladder and the widest one fit too" (frame: Frame) {
  var tallest = bare_town(), widest = bare_town()
  for at in 1..company_count {
    give(edit tallest, :company(Company.all[at - 1]), 51, Company.all[at])
    give(edit widest, :company(:ladders), 51, Company.all[at])
  }

  expect_tidy(tallest, frame)
  expect_tidy(widest, frame)
}

test "a company stands on the largest holder that its master directs" {
  var town = bare_town()
  give(edit town, :company(:ladders), 51, :bakery)
  give(edit town, :company(:ladders), 25, :hotel)
  give(edit town, :company(:bakery), 26, :hotel)
  give(edit town, :company(:power), 49, :hotel)
  layout = Layout(town, :wide)
  expect layout.rung(:hotel)
    == Rung { company: :hotel, master: :you, support: :company(:bakery), level: 3 }
  expect layout.rung(:power) is none
}

test "on a phone, any town is tidy, and one that's up to five wide has lettering of 8 px" (
  seed: Int,
) {
  town = tangled_town(seed)
  expect_tidy(town, :tall)
  layout = Layout(town, :tall)
  tops =
    layout.rungs.count(rung => not layout.rungs.any(it => it.support == :company(rung.company)))
  for company in Company.all {
    spot = layout.spot(:company(company))
    expect spot.y + 35.0 * spot.scale < layout.bottom
    if tops <= 5 { expect 11.0 * spot.scale * 390.0 / Frame.tall.width >= 8.0 }
  }

  // A figure is 34 across, and a name ends up to 93 to the right of its middle.
  [vane, you, grubb] = left_to_right.map(it => layout.spot(:tycoon(it)).x) else {
    panic("there are three tycoons")
  }

  expect 17.0 <= vane and vane + 110.0 <= you and you + 70.0 <= grubb and grubb + 93.0 <= 510.0
}

test "a picture that has grown leaves out only the rows of the street that are empty" {
  var town = bare_town()
  chain = [Company.ladders, :cinema, :dairy, :brewery, :hotel, :tramway, :power]
  for at in 1..6 { give(edit town, :company(chain[at - 1]), 51, chain[at]) }
  expect Layout(town, :tall).top < 0.0 and Layout(town, :tall).bottom == 790.0
  give(edit town, :company(:tramway), 51, :power)
  expect Layout(town, :tall).bottom == 696.0
}
