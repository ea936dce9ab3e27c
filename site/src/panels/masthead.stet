// The bar along the top of the page.
import ../narrator
import ../rules/founding { first_town }
import ../save
import ../session
import ./help { Help }
import ./timeline { Timeline }

pub view Masthead() {
  var shows_help = false

  <header class="masthead">
    <h1>"Nothing to Lean On"</h1>
    <Timeline
      past={narrator.known_weather}
      this_year={narrator.shown_year}
      on.rewind={session.ask_to(:go_back_to(value))}
    />
    if save.game.number != first_town {
      <button class="first-town" on.click={session.ask_to(:leave_for_first_town)}>
        "Go to the first town " <small>"It can be won outright"</small>
      </button>
    }
    <nav aria-label="Game">
      <button on.click={@shows_help = true}>"How to play"</button>
      <button on.click={session.ask_to(:leave_town)}>"New town"</button>
    </nav>
  </header>
  if @shows_help { <Help on.close={@shows_help = false}/> }
}
