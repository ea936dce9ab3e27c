// How the Gazette puts each piece of news.
import ../rules/cast { Tycoon }
import ../rules/deals { Deal, Quote }
import ../rules/report { Item, Loss, News }
import ../rules/weather { Weather }
import ../words { dollars, list_of, shares, the }

pub table headline(weather: Weather) -> Str {
  :boom  => "Everybody is getting rich"
  :fair  => "A fair year for trade"
  :slump => "Slump! Bank calls in loans"
  :crash => "Crash! Panic in the High Street"
}

pub fn story(news: News) -> Text {
  match news {
    :bought(tycoon, deal, terms) => purchase_story(tycoon, deal, terms)
    :foiled(plan) => "{plan.tycoon.title}'s bid for the {plan.company.title} is foiled."
    :weather(weather) => "Works are now valued at {weather.prices}% of their fair worth."
    :called(iou) => "An IOU of {dollars(iou.amount)} is called, and the {iou.borrower.title} repays {the(iou.lender)}."
    :sold(seller, short, sales) => {
      lots = sales.map(sale => "{shares(sale.count)} of the {sale.company.title}")
      "The {seller.title} is {dollars(short)} short, and sells {lots.join(", then ")}."
    }
    :dividends(0) => "No dividend reaches your pocket."
    :dividends(amount) =>
      "Dividends come down the ladder, and {dollars(amount)} reaches your pocket."
  }
}

fn purchase_story(tycoon: Tycoon, deal: Deal, terms: Quote) -> Text {
  buyer = if deal.holder is :company(it) { "{tycoon.title}'s {it.title}" } else { tycoon.title }
  bought = "{buyer} buys {shares(deal.count)} of the {deal.company.title} for {dollars(terms.cost)}"
  pried = terms.pried else return "{bought}."
  "{bought}, prying {pried.count} from {the(pried.from)}."
}

// What a piece of news cost one tycoon, if anything.
pub fn casualties(losses: [Loss], tycoon: Tycoon) -> Text? {
  lost = losses.filter(loss => loss.tycoon == tycoon).map(loss => loss.company)
  if lost.is_empty() { return none }
  "{tycoon.title} {if tycoon == :you { "lose" } else { "loses" }} {list_of(lost)}."
}

// An item in one line, to go under the picture.
pub fn bulletin(item: Item) -> Text {
  if item.news is :weather(weather) { return headline(weather) }
  loss = casualties(item.losses, :you) else return story(item.news)
  "{story(item.news)} {loss}"
}
