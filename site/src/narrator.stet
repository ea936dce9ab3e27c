// Tells a year's report one item at a time, and keeps the rest of the page from running ahead of
// it.
import ./rules/report { Report }
import ./save
import ./telling { Telling }

const time_to_read = 1.9s

// While a year is being told, the game has already moved on to the next.
pub var telling: Telling? = none
pub live shown_town = if @telling is some(telling) { telling.latest().town } else { save.game.town }
pub live shown_year = @telling?.report.year else save.game.year()

pub live back_issues = save.game.reports.filter(report => report.year < @shown_year)

// The weather of each year that the player has been told about.
pub live known_weather = save.game.reports
  .filter(report => report.year < @shown_year or (@telling?.knows_weather() else false))
  .map(report => report.weather)

pub fn tell_last_year() {
  @telling = save.game.reports.last().map(report => Telling { report })
}

pub fn tell_rehearsal(take report: Report) { @telling = Telling { report, is_rehearsal: true } }

pub fn stop() { @telling = none }

task keep_telling {
  run while not (@telling?.is_finished() else true)

  loop {
    await sleep(time_to_read)
    if edit @telling is some(telling) { telling.told += 1 }
  }
}

// Skips to the end of the report, or puts it away if that has been reached.
pub fn go_on() {
  if edit @telling is some(telling) and not telling.is_finished() {
    telling.told = telling.report.items.size
  } else {
    stop()

    // The focus goes to whichever button takes the place of the Gazette's.
    if save.game.is_over() {
      Window.focus("another-town")
      Window.scroll_into_view("desk")
    } else {
      Window.focus("end-year")
    }
  }
}
