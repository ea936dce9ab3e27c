import ./panels/desk { Dealing }
import ./panels/scoreboard { Scoreboard }
import ./picture/lens { Lens }
import ./picture/stage { Stage }
import ./session

view Page() {
  var lens = Lens.command
  live town = session.game.town

  <div class="page light">
    <header class="masthead"><h1>"Nothing to Lean On"</h1></header>
    <main>
      <section class="outlook" aria-label="The town">
        <Scoreboard town={@town} lens={edit @lens}/>
        <Stage
          town={@town}
          frame={:wide}
          lens={@lens}
          selected={session.selected}
          on.select={session.select(value)}
        />
      </section>
      <aside class="desk" aria-label="Your desk">
        <Dealing game={session.game}/>
      </aside>
    </main>
  </div>
}
