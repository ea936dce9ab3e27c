import ../rules/founding { first_town }
import ../rules/game { Game }
import ../rules/samples { bare_town, give, winning_moves }

// Every raised building is inside the frame, above its support, and clear of the others.
fn expect_tidy(town: Town, frame: Frame) {
  layout = Layout(town, frame)
  for rung in layout.rungs {
    spot = layout.spots[Holder.company(rung.company).seat()]
    expect 34.0 * spot.scale < spot.x < frame.width - 47.0 * spot.scale
    expect 50.0 * spot.scale < spot.y < layout.spots[rung.support.seat()].y
    for other in layout.rungs {
      if other == rung { continue }
      there = layout.spots[Holder.company(other.company).seat()]
      expect (there.x - spot.x).abs() > (frame.slot - 1.0) * spot.scale
        or (there.y - spot.y).abs() > (frame.rung - 1.0) * spot.scale
    }
  }
}

test "a whole game fits the frame" (frame: Frame) {
  var game = Game(first_town)
  for move in winning_moves() {
    game.play(move)
    expect_tidy(game.town, frame)
  }
}

test "the tallest ladder and the widest one fit too" (frame: Frame) {
  var tallest = bare_town(), widest = bare_town()
  for at in 1..company_count {
    give(edit tallest, :company(Company.all[at - 1]), 51, Company.all[at])
    give(edit widest, :company(:ladders), 51, Company.all[at])
  }

  expect_tidy(tallest, frame)
  expect_tidy(widest, frame)
}

test "a company stands on the largest holder that its master directs" {
  var town = bare_town()
  give(edit town, :company(:ladders), 51, :bakery)
  give(edit town, :company(:ladders), 25, :hotel)
  give(edit town, :company(:bakery), 26, :hotel)
  give(edit town, :company(:power), 49, :hotel)
  layout = Layout(town, :wide)
  expect layout.rung(:hotel)
    == Rung { company: :hotel, master: :you, support: :company(:bakery), level: 3 }
  expect layout.rung(:power) is none
}
