import widgets/dialog
import widgets/tooltips
import ./focus
import ./panels/damage { DamageNotice }
import ./panels/desk { ClosedBooks, Dealing }
import ./panels/gazette { Gazette }
import ./panels/headlines { bulletin }
import ./panels/help { Coach }
import ./panels/masthead { Masthead }
import ./panels/reckoning { Reckoning }
import ./panels/records { Records }
import ./panels/scoreboard { Scoreboard }
import ./panels/warnings { Warnings }
import ./picture/lens { Lens }
import ./picture/stage { Mood, Stage }
import ./rules/outlook { Outlook }
import ./session
import ./telling { Telling }

// Apart from Undo, nothing drops a move or leaves a town unless the player has said yes.
claim before session.start(_) { dialog.confirm returned true }
claim before session.rewind(_) { dialog.confirm returned true }
claim before session.give_up_the_rest() { dialog.confirm returned true }

claim never uses Storage.set except [
  session.play,
  session.undo,
  session.start,
  session.rewind,
  session.give_up_the_rest,
]

// Without a yes, nothing is saved until `may_move` has found that all of the last save is shown.
claim before session.resume(_) {
  dialog.confirm returned true or session.may_move returned true
}

claim never uses Storage.set except [session.resume]

view Page() {
  var lens = Lens.command
  live town = session.shown_town

  <div class="page light">
    <Masthead/>
    <main>
      <section class="outlook" aria-label="The town">
        <div>
          if session.damage is some(damage) {
            <DamageNotice damage={damage} on.give_up={session.start_over(:as_restored)}/>
          }
          <Scoreboard town={@town} lens={edit @lens}/>
        </div>
        <Stage
          town={@town}
          outlook={if session.telling is none { session.outlook } else { Outlook {} }}
          mood={mood_of(session.telling, session.game.is_over())}
          lens={@lens}
          selected={session.selected}
          on.select={session.select(value)}
        >
          if session.telling is none { <Coach game={session.game}/> }
        </Stage>
        <div class="strip">
          if session.telling is some(telling) {
            <p class="ticker" aria-hidden="true">{bulletin(telling.latest())}</p>
          } else if session.game.is_over() {
            <p class="ticker">"The dust has settled on Little Teetering."</p>
          } else {
            <Warnings
              outlook={session.outlook}
              on.select={session.select(value)}
              on.shake={session.shake(value)}
            />
          }
        </div>
      </section>
      <aside id="desk" class="desk" aria-label="Your desk">
        if session.telling is some(telling) {
          <Gazette telling={telling}/>
        } else if session.shows_closed_books {
          <ClosedBooks game={session.game}/>
        } else if session.game.is_over() {
          <Reckoning game={session.game}/>
        } else {
          <Dealing game={session.game}/>
        }
      </aside>
      <Records town={@town} reports={session.back_issues} on.select={session.select(value)}/>
    </main>
    <dialog.ConfirmDialog/>
    <tooltips.Tooltips/>
  </div>
}

fn mood_of(telling: Telling?, is_over: Bool) -> Mood {
  some(it) = telling else return if is_over { :dawn } else { :calm }
  if it.is_finished() { return :payday }
  if it.knows_weather() and it.report.weather.is_bad() { :storm } else { :calm }
}
