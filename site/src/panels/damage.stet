// The notice that a saved game couldn't be restored.
import ../save { Damage }

pub view DamageNotice(damage: Damage, on.give_up) {
  // After a reload, the browser scrolls back to where the page was.
  task come_into_view {
    _ = await Window.next_frame()
    Window.scroll_into_view("damage")
  }

  <div id="damage" class="damage" role="alert" tabindex="-1" autofocus>
    <p>
      match damage {
        :stops_in(year) => {
          <b>"The page couldn't restore all of your saved game. "</b>
          "It stopped in {year}, at a move that isn't allowed. The save stays as it is until you agree to "
          "give up the rest."
        }
        :unreadable => {
          <b>"The page couldn't read your saved game. "</b>
          "The save stays as it is until you agree to give it up."
        }
      }
    </p>
    <button class="ink" on.click={on.give_up()}>"Play on from here"</button>
  </div>
}
