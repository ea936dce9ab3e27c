// The town's newspaper, which tells how a year ended.
import ../narrator
import ../rules/cast { Tycoon }
import ../rules/report { Item }
import ../save
import ../telling { Telling }
import ./headlines { casualties, headline, story }

pub view Gazette(telling: Telling) {
  live report = telling.report

  <article class="gazette">
    <header>
      if telling.is_rehearsal { <p class="stamp">"Only a rehearsal"</p> }
      <p class="nameplate">"The Teetering Gazette"</p>
      <p class="dateline"><span>"31 December {@report.year}"</span><span>"Two cents"</span></p>
      <h2>
        if telling.knows_weather() {
          {headline(@report.weather)}
        } else {
          "The rivals make their moves"
        }
      </h2>
    </header>
    <div class="column"><Stories items={telling.items()} aria-live="polite"/></div>
  </article>
  <footer class="desk-actions">
    <button id="go-on" class="ink" autofocus on.click={narrator.go_on()}>
      {next_step(telling, save.game.is_over())}
    </button>
  </footer>
}

fn next_step(telling: Telling, is_over: Bool) -> Text {
  if not telling.is_finished() { return "Skip ahead" }
  if telling.is_rehearsal { return "Back to {telling.report.year}" }
  if is_over { "The reckoning" } else { "On to {telling.report.year + 1}" }
}

pub view Stories(items: [Item], ...ol) {
  <ol class="stories" ...>
    for at, item in items key at {
      <li>
        <span>{story(item.news)}</span>
        for tycoon in Tycoon.all {
          text = casualties(item.losses, tycoon) else continue
          <strong class="camp-{tycoon.name}">" {text}"</strong>
        }
      </li>
    }
  </ol>
}
