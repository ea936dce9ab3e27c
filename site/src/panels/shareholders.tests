import ../rules/samples { bare_town, give }

test "shares are drawn for a tycoon only if they can vote them, and the largest camp comes first" {
  var town = bare_town()
  give(edit town, :company(:ladders), 50, :bakery)
  give(edit town, :tycoon(:vane), 51, :hatters)
  give(edit town, :company(:bakery), 30, :hotel)
  give(edit town, :company(:hatters), 25, :hotel)
  give(edit town, :company(:ladders), 20, :hotel)
  give(edit town, :tycoon(:you), 10, :hotel)
  expect blocks(town, :hotel) == [
    Block { holder: :company(:ladders), camp: :you, count: 20 },
    Block { holder: :tycoon(:you), camp: :you, count: 10 },
    Block { holder: :company(:hatters), camp: :vane, count: 25 },
    Block { holder: :company(:bakery), camp: none, count: 30 },
    Block { holder: :townsfolk, camp: none, count: 15 },
  ]
}
