// The strip under the picture, which warns of the rivals' bids and of what the weather could do.
import icons { Icon }
import ../rules/cast { Company, Holder, Tycoon }
import ../rules/outlook { Bid, Outlook, Forecast }
import ../rules/weather { Weather }
import ../words { kind_of_year, list_of, shares, the }

pub view Warnings(outlook: Outlook, on.select: Company, on.shake: Weather) {
  for rival in [Tycoon.vane, :grubb] {
    <div class="notice camp-{rival.name}">
      if outlook.bids.first_where(bid => bid.plan.tycoon == rival) is some(bid) {
        <p>
          <b>{rival.title}</b>
          " wants the "
          <button class="link" on.click={on.select(bid.plan.company)}>
            {bid.plan.company.title}
          </button>
        </p>
        <small class.alarm={not bid.your_losses().is_empty()}>{prospects(bid)}</small>
      } else {
        <p><b>{rival.title}</b>" is lying low"</p>
        <small>"There will be no bid this year."</small>
      }
    </div>
  }
  <div class="forecasts" role="group" aria-labelledby="forecasts-label">
    <p id="forecasts-label"><b>"Shake the ladder."</b>" If it hit now, you'd keep:"</p>
    for forecast in outlook.forecasts {
      <button
        class="small"
        class.alarm={forecast.kept < forecast.at_stake}
        on.click={on.shake(forecast.weather)}
      >
        <Icon
          name={match forecast.weather {
            :boom => icons.sun
            :fair => icons.cloud_sun
            :slump => icons.cloud_rain
            :crash => icons.cloud_lightning
          }}
        />
        "{label(forecast.weather)}: {forecast.kept} of {forecast.at_stake}"
      </button>
    }
  </div>
}

// "Fair" by itself would read as a verdict on the ladder.
fn label(weather: Weather) -> Str {
  if weather == :fair { "Fair year" } else { weather.title }
}

fn prospects(bid: Bid) -> Text {
  :bought(_, deal, terms) = bid.outcome.news else return "As things stand, that bid is foiled."
  lost = bid.your_losses()
  if lost.is_empty() {
    return "At the year's end, {the(deal.holder)} will buy {shares(deal.count)}, unless you get in first."
  }

  remedy = if terms.pried?.from == Holder.tycoon(:you) {
    if bid.you_have_second { "Keep a second company" } else { "Get a second company" }
  } else {
    "Thicken your stake"
  }

  "{remedy}, or you'll lose {if lost.size > 2 { "{lost.size} companies" } else { list_of(lost) }}."
}

// A form's forecasts, which are for the town as its deal would leave it.
pub view DealForecasts(forecasts: [Forecast]) {
  <ul class="deal-forecasts" aria-label="After this deal">
    for forecast in forecasts {
      <li class.alarm={forecast.kept < forecast.at_stake}>
        "In {kind_of_year(forecast.weather)} you'd keep "
        <b>"{forecast.kept} of {forecast.at_stake}"</b>
      </li>
    }
  </ul>
}
