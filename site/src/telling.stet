// A year's report, while it's being told one item at a time.
import ./rules/report { Item, Report }

// `told` is how many items are showing. A rehearsal is a year that hasn't really happened.
pub data Telling { report: Report, is_rehearsal: Bool = false, told: Int = 1 }
  where 1 <= told <= report.items.size

pub fn Telling.items(self) -> [Item] { @report.items[..@told] }

pub fn Telling.latest(self) -> read Item { @report.items[@told - 1] }

pub fn Telling.is_finished(self) -> Bool { @told == @report.items.size }

pub fn Telling.knows_weather(self) -> Bool { @items().any(item => item.news is :weather(_)) }
