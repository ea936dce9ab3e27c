import ../rules/samples { bare_town, set_cash }

test "a ladder sways more as it nears its loan limit, and most in a storm" {
  var town = bare_town()
  expect sways(town, false)[0] == calm_sway
  set_cash(edit town, :ladders, -1_500)
  expect strain(town, :you) == 0.5
  set_cash(edit town, :ladders, -9_000)
  expect sways(town, false)[0] == strained_sway and sways(town, true)[0] > strained_sway
}

test "a building comes to rest on its lot, even at twenty frames a second" {
  var body = Body { spot: Spot { x: 900.0, y: 20.0, scale: 0.6 } }
  lot = Frame.wide.lot(:bakery)
  for _ in 0..80 { body.chase(Body { spot: lot }, 0.05) }
  expect (body.spot.x - lot.x).abs() < 0.1 and (body.spot.y - lot.y).abs() < 0.1
  expect body.tilt.abs() < 0.1 and (body.spot.scale - lot.scale).abs() < 0.01
}
