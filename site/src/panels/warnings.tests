import random
import test_tabs { becomes_true, css, wait }
import ../rules/control { agents, directs, empire }
import ../rules/deals { Deal }
import ../rules/game { Game }
import ../rules/report { Report }
import ../rules/samples { before_boom_trap, fair_weather_trap, purchase, two_stakes }
import ../rules/town { Town }
import ../steps {
  buy, choose, end_year, load, open_at_rest, open_form, open_game, pick, stored_text, stories,
  yours,
}

with test_tabs

test "the rivals announce their bids, and getting in first foils one" {
  tab = open_game()
  expect tab.texts(css(".notice p"))
    == ["Mrs. Vane wants the Grand Hotel", "Col. Grubb wants the Power Station"]
  expect tab.count(css("[data-company=power] .pennant.camp-grubb")) == 1
  tab.click(css(".notice button", text: "Power Station"))
  tab.click("Buy for $32,640")
  expect tab.texts(css(".notice.camp-grubb small")) == ["As things stand, that bid is foiled."]
  expect tab.count(css("[data-company=power] .pennant")) == 0
  tab.click("End 1922")
  tab.click("Skip ahead")
  expect stories(tab).has("Col. Grubb's bid for the Power Station is foiled.")
}

test "a raid is announced, and happens unless you thicken your stake" {
  defends = each(false, true)
  tab = open_game()
  buy(tab, :ladders, 51, :dairy)
  end_year(tab)
  expect tab.texts(css(".notice .alarm")) == ["Thicken your stake, or you'll lose the Dairy."]
  if defends {
    tab.click("Raid-proof: 10")
    tab.click(css("#buy"))
    expect tab.count(css(".notice .alarm")) == 0
  }

  end_year(tab)
  expect yours(tab).has("Dairy") == defends
}

test "a warning names two companies that you'd lose, and counts three" {
  tab = open_game()
  load(tab, [purchase(:ladders, 51, :dairy), purchase(:dairy, 61, :brewery), :end_year])
  wants: List<Text> = ["Mrs. Vane wants the Dairy", "Col. Grubb wants the Tramway"]
  harmless = "At the year's end, the Power Station will buy 51 shares, unless you get in first."
  expect tab.texts(css(".notice p")) == wants
  expect tab.texts(css(".notice small"))
    == ["Thicken your stake, or you'll lose the Dairy and the Brewery.", harmless]
  buy(tab, :brewery, 61, :bakery)
  expect tab.texts(css(".notice p")) == wants
  expect tab.texts(css(".notice small"))
    == ["Thicken your stake, or you'll lose 3 companies.", harmless]
}

test "a rival who has no bid to make is lying low" {
  tab = open_game()
  load(tab, fair_weather_trap())
  expect tab.texts(css(".notice.camp-grubb > *"))
    == ["Col. Grubb is lying low", "There will be no bid this year."]
}

test "shaking the ladder shows the crash, and changes nothing" {
  tab = open_game()
  pick(tab, :power)
  expect tab.texts(css(".deal-forecasts li"))
    == ["In a slump you'd keep 1 of 2", "In the crash you'd keep 1 of 2"]
  tab.click(css("#buy"))
  expect tab.count(css("[data-company=ladders] .shaky")) == 1

  // In a slump it would owe 16,640 + 1,164 - 60 - 612, on assets of 4,800 + 51 * 572.
  pick(tab, :ladders)
  expect tab.texts(css(".peril"))
    == ["In a slump: The Ladder Factory is $146 short, and sells 1 share of the Power Station."]

  // In the crash it would owe 16,640 + 1,164 + 360 - 306, on assets of 3,900 + 51 * 506.
  tab.click("Crash: 1 of 2")
  expect becomes_true(20s, () => tab.texts(css(".ticker")) == ["Crash! Panic in the High Street"])
  expect tab.count(css(".stage.crash.storm")) == 1
  expect becomes_true(20s, () => tab.has_text(css(".ticker"), "You lose the Power Station."))
  wait(20s)
  expect stories(tab)
    .any(it => it.starts_with("The Ladder Factory is $3,005 short, and sells 8 shares"))
  expect tab.is_visible("Only a rehearsal") and yours(tab) == ["Ladder Factory"]
  expect tab.texts(css(".timeline li"))[0] == "1922 ·"
  tab.click("Back to 1922")
  expect yours(tab) == ["Ladder Factory", "Power Station"] and tab.is_visible("1 purchase left")
}

test "a larger dividend from above steadies the rung below" {
  tab = open_game()
  buy(tab, :ladders, 51, :power)
  expect tab.texts(css(".forecasts button")) == ["Slump: 1 of 2", "Crash: 1 of 2"]
  tab.click("Strip it")
  expect tab.texts(css(".forecasts button")) == ["Slump: 2 of 2", "Crash: 2 of 2"]
  expect tab.count(css("[data-company=ladders] .shaky")) == 0
}

test "a fair year that would cost you more than the crash has a forecast, in red" {
  tab = open_game()
  load(tab, fair_weather_trap())
  expect yours(tab) == ["Ladder Factory", "Bakery"]
  expect tab.texts(css(".forecasts button")) == ["Fair year: 1 of 2", "Crash: 2 of 2"]
  expect tab.texts(css(".forecasts .alarm")) == ["Fair year: 1 of 2"]
  end_year(tab)
  expect yours(tab) == ["Ladder Factory"]
}

test "a fair year's sale is on the card, and can be rehearsed, which changes nothing" {
  tab = open_game()
  load(tab, fair_weather_trap())
  pick(tab, :ladders)
  perils = tab.texts(css(".peril"))
  sale = "The Ladder Factory is $3,076 short, and sells 21 shares of the Bakery."
  expect perils.size == 2 and perils[0] == "In a fair year: {sale}"
  expect perils[1].starts_with("In the crash: ")
    and perils[1].ends_with("and sells 28 shares of the Brewery.")
  expect tab.count(css("[data-company=ladders] .shaky")) == 1

  before = (stored_text(tab), tab.screen())
  tab.click("Fair year: 1 of 2")
  tab.click("Skip ahead")
  expect tab.is_visible("Only a rehearsal")
  expect tab.texts(css(".gazette h2")) == ["A fair year for trade"]
  expect stories(tab).has("{sale} You lose the Bakery.")
  expect tab.texts(css(".timeline li"))[3] == "1925 ·"
  tab.click("Back to 1925")
  expect (stored_text(tab), tab.screen()) == before
}

test "a form gives a fair year's forecast for just as long as that's worse than the crash's" {
  tab = open_game()
  load(tab, fair_weather_trap())
  open_form(tab, :brewery, "Sell shares")
  tab.type("Shares", "7")
  expect tab.texts(css(".deal-forecasts li"))
    == ["In a fair year you'd keep 1 of 2", "In the crash you'd keep 2 of 2"]
  expect tab.texts(css(".deal-forecasts .alarm")) == ["In a fair year you'd keep 1 of 2"]
  tab.type("Shares", "8")
  expect tab.texts(css(".deal-forecasts li")) == ["In the crash you'd keep 2 of 2"]
  tab.click("Sell for $3,520")
  expect tab.texts(css(".forecasts button")) == ["Crash: 2 of 2"]

  // A fair year would still force a sale, but it no longer has a forecast.
  pick(tab, :ladders)
  expect tab.texts(css(".peril b")) == ["In the crash:"]
  tab.click("End 1925")
  tab.click("Skip ahead")
  expect stories(tab).has("The Ladder Factory is $1,421 short, and sells 10 shares of the Bakery.")
  expect yours(tab) == ["Ladder Factory", "Bakery"]
}

test "a fair year has its forecast in the year of the slump too, and all three fit" {
  width = each(320, 390, 1280)
  tab = open_at_rest(width, 800)
  load(tab, [
    purchase(:ladders, 51, :brewery), :end_year, :end_year, purchase(:ladders, 51, :laundry),
    purchase(:ladders, 51, :bakery),
  ])

  forecasts: List<Text> = ["Fair year: 1 of 3", "Slump: 2 of 3", "Crash: 2 of 3"]
  expect tab.texts(css(".forecasts button")) == forecasts
  strip = tab.bounding_box(css(".strip"))
  for forecast in forecasts {
    box = tab.bounding_box(forecast)
    expect 0.0 <= box.x and box.x + box.width <= F64(width)
    expect box.y + box.height <= strip.y + strip.height and not tab.overflows_horizontally(forecast)
  }

  expect not tab.overflows_horizontally(css("html"))
  end_year(tab)
  expect tab.texts(css(".timeline li"))[2] == "1924 Slump"
}

test "a boom has a forecast once it's worse than every bad year, and all four fit on a phone" {
  tab = open_at_rest(390, 800)
  load(tab, before_boom_trap())
  pick(tab, :brewery)
  choose(tab, "Buyer", :company(:ladders))
  others: List<Text> = [
    "In a fair year you'd keep 1 of 3",
    "In a slump you'd keep 2 of 3",
    "In the crash you'd keep 2 of 3",
  ]

  tab.type("Shares", "40")
  expect tab.texts(css(".deal-forecasts li")) == others
  tab.type("Shares", "41")
  expect tab.texts(css(".deal-forecasts li")) == [Text("In a boom you'd keep 1 of 3")] + others
  tab.type("Shares", "50")
  tab.click("Buy for $23,450")
  forecasts: List<Text> = ["Boom: 1 of 3", "Fair year: 1 of 3", "Slump: 2 of 3", "Crash: 2 of 3"]
  expect tab.texts(css(".forecasts button")) == forecasts
  expect tab.texts(css(".forecasts .alarm")) == forecasts
  expect not tab.overflows_horizontally(css("html"))
}

test "a boom's sale is on the card, and is the one that the boom brings" {
  tab = open_game()
  load(tab, before_boom_trap() + [purchase(:ladders, 50, :brewery)])
  pick(tab, :ladders)
  sale = "The Ladder Factory is $2,207 short, and sells 15 shares of the Bakery."
  expect tab.texts(css(".peril")) == [
    "In a boom: {sale}",
    "In a fair year: The Ladder Factory is $5,436 short, and sells 39 shares of the Bakery.",
    "In a slump: The Ladder Factory is $10,421 short, and sells 31 shares of the Brewery.",
  ]

  tab.click("End 1923")
  tab.click("Skip ahead")
  expect tab.texts(css(".timeline li"))[1] == "1923 Boom"
  expect stories(tab).any(it => it.starts_with("Mrs. Vane") and it.ends_with("You lose the Dairy."))
  expect stories(tab).has("An IOU of $22,000 is called, and the Ladder Factory repays the Dairy.")
  expect stories(tab).has("{sale} You lose the Bakery.")
  expect yours(tab) == ["Ladder Factory"]
}

test "a good year that's no worse than the bad ones has no forecast" {
  tab = open_game()
  expect tab.texts(css(".forecasts button")) == ["Slump: 1 of 1", "Crash: 1 of 1"]
  load(tab, two_stakes())
  expect tab.texts(css(".forecasts button")) == ["Slump: 2 of 3", "Crash: 2 of 3"]
}

test "with only one company, even your own shares are in danger, until you get a second" {
  tab = open_game()
  for _ in 0..3 { end_year(tab) }
  expect tab.texts(css(".notice .alarm"))
    == ["Get a second company, or you'll lose the Ladder Factory."]
  buy(tab, :ladders, 61, :bakery)
  expect tab.count(css(".notice .alarm")) == 0
}

test "if one bid would leave you open to the next, you're told to keep a second company" {
  tab = open_game()
  for _ in 0..2 { end_year(tab) }
  buy(tab, :ladders, 51, :bakery)
  buy(tab, :ladders, 51, :dairy)
  end_year(tab)
  expect yours(tab) == ["Ladder Factory", "Bakery"]
  expect tab.texts(css(".notice .alarm")) == [
    "Thicken your stake, or you'll lose the Bakery.",
    "Keep a second company, or you'll lose the Ladder Factory.",
  ]
}

// Whether the last of these bids would take a company from you.
fn last_bid_hurts(town: Town, bids: [Bid]) -> Bool {
  report = Report(town, bids.map(bid => bid.plan), 1925, :fair)
  report.items[bids.size - 1].losses.any(loss => loss.tycoon == :you)
}

// The town with ten more shares of `company` on your side, or as many as there are.
fn thickened(town: Town, company: Company) -> Town {
  var after = copy town
  for _ in 0..10 {
    from = after.register.holders(company).last_where(it => not directs(town.register, :you, it))
    after.register.transfer(company, from else break, :tycoon(:you), 1)
  }

  after
}

// Checks the advice about each bid that would hurt you, and returns the first word of each.
fn check_advice(game: Game) -> List<Text> {
  (town, bids) = (game.town, Outlook(game).bids)
  companies = empire(town.register, :you).size
  var verbs = List<Text>()
  for at, bid in bids {
    if not last_bid_hurts(town, bids[..at + 1]) { continue }
    advice = prospects(bid).cut(',').0
    match advice {
      "Get a second company" => expect companies == 1
      "Keep a second company" => expect companies > 1 and not last_bid_hurts(town, [bid])
      "Thicken your stake" =>
        expect not last_bid_hurts(thickened(town, bid.plan.company), bids[..at + 1])
      else => panic("a bid that would hurt you comes with no advice")
    }

    verbs.push(advice.cut(' ').0)
  }

  verbs
}

test "in games of bare majorities, each warning's advice fits the town as it stands" {
  set_time_limit(120s)
  var verbs = Set<Text>()
  for number in 0..60 {
    var dice = random.new(number), game = Game(number)
    while not game.is_over() {
      for company in dice.sample(Company.all, 2) {
        holder = dice.sample(agents(game.town.register, :you), 1)[0]
        game.play(:buy(Deal { holder, company, count: 51 })) catch _ { continue }
      }

      for verb in check_advice(game) { _ = verbs.add(verb) }
      game.play(:end_year)
    }
  }

  expect verbs.size == 3
}
