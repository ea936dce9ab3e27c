// The eight years: what those that are over were like, and what's feared of the rest.
import ../rules/founding { earliest_slump, first_year, last_year, latest_slump }
import ../rules/weather { Weather }

// `past` has the weather of each year that's known.
pub view Timeline(past: [Weather], this_year: Int) {
  <ol class="timeline" aria-label="The years">
    for year in first_year..=last_year {
      weather = past.get(year - first_year)
      <li
        class={weather?.name else "future"}
        aria-current={if year == this_year { "step" } else { "false" }}
      >
        <b>"{year} "</b>
        <span>{weather?.title else forecast(past, year)}</span>
      </li>
    }
  </ol>
}

fn forecast(past: [Weather], year: Int) -> Str {
  if year == last_year { return "Crash!" }
  if earliest_slump <= year <= latest_slump and not past.has(:slump) { "Slump?" } else { "·" }
}
