// The end of the game: whether the ladder stood, and how it got there.
import ../rules/cast { Tycoon, company_count }
import ../rules/control { empire }
import ../rules/founding { first_town }
import ../rules/game { Game }
import ../rules/report { Report }
import ../rules/standing { Standing }
import ../rules/town { Town }
import ../session
import ../words { dollars, percent }

// `before` and `after` are how many companies you had on either side of the crash.
pub fn epitaph(before: Int, after: Int, is_first: Bool) -> Str {
  if after == company_count { return "The whole town, and it stood" }
  if after == 0 { return "Nothing to lean on" }
  if after * 2 <= before { return "The ladder came down" }
  if after < before { return "Shaken, but standing" }
  if is_first { "First citizen of Little Teetering" } else { "A short ladder, but a sound one" }
}

// Whether you command more than each of the rivals. A tie isn't a lead.
fn leads(town: Town) -> Bool {
  [Tycoon.vane, :grubb].all(
    rival => Standing(town, rival).commanded < Standing(town, :you).commanded
  )
}

pub view Reckoning(game: Game) {
  live yours = Standing(game.town, :you)
  live league = Tycoon.all.map(it => (it, Standing(game.town, it))).sorted_by(it => -it.1.commanded)
  live before =
    game.reports.last().map(crash => empire(crash.before_weather().register, :you).size) else 0

  <article id="reckoning" class="reckoning" tabindex="-1">
    <p class="dateline">"Town no. {game.number}, New Year's Day 1930"</p>
    <h2>{epitaph(@before, @yours.empire.size, leads(game.town))}</h2>
    <p class="summary">
      "You went into the crash with {@before.with_noun("company", "companies")}, and came out with "
      "{@yours.empire.size}. You command {percent(@yours.commanded_part())} of the town and own "
      "{percent(@yours.owned_part())} of it, with {dollars(game.town.cash(:tycoon(:you)))} in your pocket."
    </p>
    <History reports={game.reports}/>
    <ol class="league" aria-label="Who commands the town">
      for (tycoon, standing) in @league key tycoon {
        <li class="camp-{tycoon.name}">
          <b>"{tycoon.title} "</b>
          <span>"{standing.empire.size.with_noun("company", "companies")}, "</span>
          <span>{percent(standing.commanded_part())}</span>
        </li>
      }
    </ol>
    <p class="hint">
      "Press a building to see its books. "
      "To try again from partway through, press a year at the top of the page."
    </p>
    if game.number != first_town {
      <p>
        <button class="link" on.click={session.ask_to(:leave_for_first_town)}>
          "Play the first town"
        </button>
        ", no. {first_town}. It can be won outright."
      </p>
    }
  </article>
  <footer class="desk-actions">
    <button on.click={session.ask_to(:start_again)}>"This town again"</button>
    <button id="another-town" class="ink" on.click={session.ask_to(:leave_town)}>
      "Another town"
    </button>
  </footer>
}

const bar_height = 110.0

// A bar for what you commanded at the end of each year, and a narrower one for what you owned.
view History(reports: [Report]) {
  <figure>
    <svg viewBox="0 -16 336 144" role="list" aria-label="Year by year">
      for at, report in reports key at {
        standing = Standing(report.town, :you)
        (commanded, owned) = (standing.commanded_part(), standing.owned_part())
        <g
          role="listitem"
          aria-label="{report.year}: commanded {percent(commanded)}, owned {percent(owned)}"
          transform="translate({at * 42} {bar_height})"
        >
          if report.weather.is_bad() { <rect class="bad" y="-126" width="42" height="144"/> }
          <rect
            class="commanded"
            x="5"
            width="32"
            y={-bar_height * commanded}
            height={bar_height * commanded}
          />
          <rect
            class="owned"
            x="12"
            width="18"
            y={-bar_height * owned}
            height={bar_height * owned}
          />
          <text x="21" y={-bar_height * max(commanded, owned) - 4.0}>{percent(commanded)}</text>
          <text x="21" y="14">"{report.year}"</text>
        </g>
      }
    </svg>
    <figcaption>
      <span class="commanded">"Commanded"</span>
      <span class="owned">"Owned"</span>
      <span class="bad">"A bad year"</span>
    </figcaption>
  </figure>
}
