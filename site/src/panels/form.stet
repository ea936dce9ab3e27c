// What the forms for buying, selling, borrowing and repaying have in common. Each says what would
// come of its move before it's made, or why it would be refused.
import ../rules/game { Game, Move }
import ../rules/outlook { Outlook }
import ../rules/town { Town }
import ./advice { explain }
import ./warnings { DealForecasts }

// The town as a move would leave it, and what would then be coming at the year's end.
pub data Preview { town: Town, outlook: Outlook }

type Prospect<T> = allowed(entry: T, after: Preview) | refused(reason: Text)

fn weigh<T: Copy + Owned>(game: Game, entry: T, move: Move) -> Prospect<T> {
  after = game.after(move) catch refusal { return :refused(explain(refusal)) }
  :allowed(entry, Preview { town: after.town, outlook: Outlook(after) })
}

// `children` are the fields, and `entry` is the deal or the IOU that they describe. While their
// number isn't valid that's none, and the form says `hint`. If the move is allowed, it says
// `outcome`, and its button says `offer`. If not, the button is disabled, and says just `verb`.
pub view MoveForm<T: Copy + Owned>(
  game: Game,
  entry: T?,
  to_move: fn(T) -> Move,
  hint: Str,
  button_id: Literal,
  verb: Str,
  on.play: Move,
  children: view(),
  outcome: view(T, Preview),
  offer: view(T, Preview),
) {
  live prospect: Prospect<T> = if entry is some(it) {
    weigh(game, it, to_move(it))
  } else {
    :refused(hint)
  }

  <form class="deal" on.submit={if @prospect is :allowed(it, _) { on.play(to_move(it)) }}>
    children()
    <div class="prospect" role="status">
      match @prospect {
        :allowed(it, after) => {
          <p>outcome(it, after)</p>
          <DealForecasts forecasts={after.outlook.forecasts}/>
        }
        :refused(reason) => <p class="refusal">{reason}</p>
      }
    </div>
    if @prospect is :allowed(it, after) {
      <button id={button_id} class="primary">offer(it, after)</button>
    } else {
      <button id={button_id} class="primary" disabled>{verb}</button>
    }
  </form>
}
