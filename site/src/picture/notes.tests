import test_tabs { css }
import ../rules/founding { first_town }
import ../rules/game { Game, Move }
import ../rules/samples { indebted_town, lends, purchase, winning_moves }
import ../steps { load, open_at_rest, open_game }

test "an IOU is a note on a cord, and neither a ladder nor a thread" with test_tabs {
  tab = open_game()
  load(tab, [purchase(:ladders, 51, :dairy)])
  holdings = tab.count(css(".ladder, .thread"))
  expect tab.count(css(".note, .cord")) == 0
  load(tab, [purchase(:ladders, 51, :dairy), lends(:dairy, 10_000, :ladders)])
  expect tab.texts(css(".note text")) == ["IOU", "$10,000"]
  expect tab.name_of(css(".note")) == "The Ladder Factory owes the Dairy $10,000"
  expect tab.attribute(css(".cord[data-to=ladders]"), "data-from")
    == "{Holder.company(:dairy).seat()}"
  expect tab.count(css(".ladder, .thread")) == holdings
}

test "in any town, every note finds a clear place" (seed: Int, frame: Frame) {
  town = indebted_town(seed)
  layout = Layout(town, frame)
  rooms =
    hang_notes(town.ious.all, layout, frame).map(it => room_for_note(it.middle(at_rest(layout))))
  taken = obstacles(layout, frame) + rooms
  expect rooms.size == town.ious.all.size
  for room in rooms { expect taken.count(it => it.overlaps(room)) == 1 }
}

// The winning game as far as the crash, with each purchase that it leaves spent on an IOU.
fn winning_with_ious() -> List<Move> {
  var game = Game(first_town)
  var spare: List<Move> = [
    lends(:tramway, 100, :power),
    lends(:hotel, 12_000, :dairy),
    lends(:hotel, 2_000, :brewery),
    lends(:tramway, 100, :ladders),
  ]

  for move in winning_moves() {
    while move == :end_year and game.purchases_left > 0 and spare.pop() is some(lent) {
      game.play(lent)
    }

    if not spare.is_empty() { game.play(move) }
  }

  game.moves
}

test "on a full ladder, each note is whole and covers nothing" with test_tabs {
  tab = open_at_rest(each(1280, 390), 800)
  load(tab, winning_with_ious())
  notes = tab.bounding_boxes(css(".note rect"))
  others = tab.bounding_boxes(css(".note rect, .sign rect, .walls, .tag text, .figure, .shaky"))
  expect notes.size == 4
  for note in notes { expect others.count(it => it.overlaps(note)) == 1 }
}
