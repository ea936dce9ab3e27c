import widgets/dialog
import widgets/tooltips
import ./focus
import ./narrator
import ./panels/damage { DamageNotice }
import ./panels/desk { ClosedBooks, Dealing }
import ./panels/gazette { Gazette }
import ./panels/headlines { bulletin }
import ./panels/help { Coach }
import ./panels/masthead { Masthead }
import ./panels/reckoning { Reckoning }
import ./panels/records { Records }
import ./panels/scoreboard { Scoreboard }
import ./panels/warnings { Warnings }
import ./picture/lens { Lens }
import ./picture/stage { Mood, Stage }
import ./rules/outlook { Outlook }
import ./save
import ./selection
import ./session
import ./telling { Telling }

// Every write to storage goes through one function.
claim never uses Storage.set except [save.write]

// Only these may call that function, so nothing else on the page can change the game.
claim never uses save.write except [
  session.play,
  session.undo,
  session.start,
  session.rewind,
  session.give_up_the_rest,
]

// Apart from Undo, nothing drops a move or leaves a town unless the player has said yes.
claim before session.start(_) { dialog.confirm returned true }
claim before session.rewind(_) { dialog.confirm returned true }
claim before session.give_up_the_rest() { dialog.confirm returned true }

// Every write is one of the two that save.stet says are safe.
claim before save.write(_) {
  save.check returned :whole or (dialog.confirm returned true and save.ask_to_lose returned true)
}

view Page() {
  var lens = Lens.command
  live town = narrator.shown_town

  <div class="page light">
    <Masthead/>
    <main>
      <section class="outlook" aria-label="The town">
        <div>
          if save.damage is some(damage) {
            <DamageNotice damage={damage} on.give_up={session.ask_to(:give_up_the_rest)}/>
          }
          <Scoreboard town={@town} lens={edit @lens}/>
        </div>
        <Stage
          town={@town}
          outlook={if narrator.telling is none { session.outlook } else { Outlook {} }}
          mood={mood_of(narrator.telling, save.game.is_over())}
          lens={@lens}
          selected={selection.company}
          on.select={selection.select(value)}
        >
          if narrator.telling is none { <Coach game={save.game}/> }
        </Stage>
        <div class="strip">
          if narrator.telling is some(telling) {
            <p class="ticker" aria-hidden="true">{bulletin(telling.latest())}</p>
          } else if save.game.is_over() {
            <p class="ticker">"The dust has settled on Little Teetering."</p>
          } else {
            <Warnings
              outlook={session.outlook}
              on.select={selection.select(value)}
              on.shake={session.shake(value)}
            />
          }
        </div>
      </section>
      <aside id="desk" class="desk" aria-label="Your desk">
        if narrator.telling is some(telling) {
          <Gazette telling={telling}/>
        } else if selection.shows_closed_books {
          <ClosedBooks game={save.game}/>
        } else if save.game.is_over() {
          <Reckoning game={save.game}/>
        } else {
          <Dealing game={save.game}/>
        }
      </aside>
      <Records town={@town} reports={narrator.back_issues} on.select={selection.select(value)}/>
    </main>
    <dialog.ConfirmDialog/>
    <tooltips.Tooltips/>
  </div>
}

fn mood_of(telling: Telling?, is_over: Bool) -> Mood {
  some(it) = telling else return if is_over { :dawn } else { :calm }
  if it.is_finished() { return :payday }
  if it.knows_weather() and it.report.weather.is_bad() { :storm } else { :calm }
}
