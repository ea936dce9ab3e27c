import ./picture/stage { Stage }
import ./rules/founding { first_town }
import ./rules/game { Game }

view Page() {
  live game = Game(first_town)

  <main class="light">
    <h1>"Nothing to Lean On"</h1>
    <div style.height="700px"><Stage town={@game.town} frame={:wide}/></div>
  </main>
}
