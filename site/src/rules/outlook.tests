import ./game { replay }
import ./founding { first_town }
import ./report { Loss }
import ./samples { bare_town, purchase }

test "only your own losses are blamed on a bid" {
  plan = Plan { tycoon: :vane, buyer: :company(:hatters), company: :power }
  losses = [Loss { tycoon: :grubb, company: :hotel }, Loss { tycoon: :you, company: :power }]
  outcome = Item { news: :foiled(plan), losses, town: bare_town() }
  bid = Bid { plan, outcome, you_have_second: false }
  expect bid.your_losses() == [:power]
}

test "a company is warned of its own forced sale, and of no other's" {
  outlook = Outlook(replay(first_town, [purchase(:ladders, 51, :power)]))
  expect outlook.forced_sales(:ladders) is [(:slump, :sold(:ladders, 146, _))]
  for company in Company.all {
    for (_, news) in outlook.forced_sales(company) {
      expect news is :sold(seller, _, _) and seller == company
    }
  }

  expect outlook.forced_sales(:power).is_empty()
}

// These forecasts are made up, so that each company sells in a different set of years.
test "a company is warned of each good year that has a forecast, and of just one bad year" {
  selling: List<(Weather, List<Company>)> = [
    (:boom, [:dairy, :ladders]),
    (:fair, [:ladders]),
    (:slump, [:ladders]),
    (:crash, [:bakery, :ladders]),
  ]

  town = bare_town()
  outlook = Outlook {
    forecasts: selling.map(((weather, sellers)) => {
      items = sellers.map(seller => Item { news: :sold(seller, 1, []), losses: [], town })
      Forecast {
        weather,
        report: Report { year: 1923, weather, items, town },
        kept: 0,
        at_stake: 1,
      }
    }),
  }

  expect outlook.forced_sales(:ladders).map(it => it.0) == [:boom, :fair, :slump]
  expect outlook.forced_sales(:dairy).map(it => it.0) == [:boom]
  expect outlook.forced_sales(:bakery).map(it => it.0) == [:crash]
}

test "a fair year has its forecast in 1928 too, though that's always a boom" {
  game = replay(18_627, [
    purchase(:ladders, 51, :brewery), :end_year, :end_year, purchase(:ladders, 61, :bakery),
    :end_year, :end_year, :end_year, :end_year, purchase(:ladders, 51, :laundry),
  ])

  expect game.year() == 1928
  expect Outlook(game).forecasts.map(it => (it.weather, it.kept))
    == [(Weather.fair, 2), (:crash, 3)]
}
