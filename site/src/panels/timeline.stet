// The eight years: what those that are over were like, and what's feared of the rest.
import ../rules/founding { earliest_slump, first_year, last_year, latest_slump }
import ../rules/weather { Weather }

// `past` has the weather of each year that's known.
pub view Timeline(past: [Weather], this_year: Int, on.rewind: Int) {
  <ol class="timeline" aria-label="The years">
    for year in first_year..=last_year {
      weather = past.get(year - first_year)
      note = weather?.title else what_is_feared(past, year)
      <li
        class={weather?.name else "future"}
        aria-current={if year == this_year { "step" } else { "false" }}
      >
        if year < this_year {
          <button
            class="plain"
            aria-label="Go back to {year}"
            data-tip="Go back to {year}"
            on.click={on.rewind(year)}
          >
            <Year year={year} note={note}/>
          </button>
        } else {
          <Year year={year} note={note}/>
        }
      </li>
    }
  </ol>
}

view Year(year: Int, note: Str) {
  <b>"{year} "</b>
  <span>{note}</span>
}

fn what_is_feared(past: [Weather], year: Int) -> Str {
  if year == last_year { return "Crash!" }
  if earliest_slump <= year <= latest_slump and not past.has(:slump) { "Slump?" } else { "·" }
}
