// The bar along the top of the page.
import widgets/dialog
import ../session
import ./help { Help }
import ./timeline { Timeline }

pub view Masthead() {
  var shows_help = false

  <header class="masthead">
    <h1>"Nothing to Lean On"</h1>
    <Timeline
      past={session.known_weather}
      this_year={session.shown_year}
      on.rewind={await go_back(value)}
    />
    <nav aria-label="Game">
      <button on.click={@shows_help = true}>"How to play"</button>
      <button on.click={await leave_town()}>"New town"</button>
    </nav>
  </header>
  if @shows_help { <Help on.close={@shows_help = false}/> }
}

fn go_back(year: Int) {
  detail = "Every move that you've made since then will be forgotten."
  if await dialog.confirm("Go back to the start of {year}?", detail: detail, accept: "Go back") {
    session.rewind(year)
  }
}

fn leave_town() {
  if not session.game.moves.is_empty() and not session.game.is_over() {
    detail = "This game will be lost. The next town has other savings, and other years."
    if not await dialog.confirm("Leave this town?", detail: detail, accept: "Leave town") { return }
  }

  session.start_elsewhere()
}
