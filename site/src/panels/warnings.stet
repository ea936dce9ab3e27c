// The strip under the picture, which warns of the rivals' bids and of what the weather could do.
import icons { Icon }
import ../rules/cast { Company, Holder, Tycoon }
import ../rules/outlook { Bid, Outlook, Trial }
import ../rules/weather { Weather }
import ../words { kind_of_year, list_of, shares, the }

pub view Warnings(outlook: Outlook, on.select: Company, on.shake: Weather) {
  for rival in [Tycoon.vane, :grubb] {
    <div class="notice camp-{rival.name}">
      if outlook.bids.first_where(bid => bid.plan.tycoon == rival) is some(bid) {
        <p>
          <b>{rival.title}</b>
          " wants the "
          <button class="link" on.click={on.select(bid.plan.company)}>
            {bid.plan.company.title}
          </button>
        </p>
        <small class.alarm={not bid.your_losses().is_empty()}>{prospects(bid)}</small>
      } else {
        <p><b>{rival.title}</b>" is lying low"</p>
        <small>"There will be no bid this year."</small>
      }
    </div>
  }
  <div class="trials" role="group" aria-labelledby="trials-label">
    <p id="trials-label"><b>"Shake the ladder."</b>" If it hit now, you'd keep:"</p>
    for trial in outlook.trials {
      <button
        class="small"
        class.alarm={trial.kept < trial.at_stake}
        on.click={on.shake(trial.weather)}
      >
        <Icon
          name={match trial.weather {
            :boom => icons.sun
            :fair => icons.cloud_sun
            :slump => icons.cloud_rain
            :crash => icons.cloud_lightning
          }}
        />
        "{label(trial.weather)}: {trial.kept} of {trial.at_stake}"
      </button>
    }
  </div>
}

// "Fair" by itself would read as a verdict on the ladder.
fn label(weather: Weather) -> Str {
  if weather == :fair { "Fair year" } else { weather.title }
}

fn prospects(bid: Bid) -> Text {
  :bought(_, deal, terms) = bid.outcome.news else return "As things stand, that bid is foiled."
  lost = bid.your_losses()
  if lost.is_empty() {
    return "At the year's end, {the(deal.holder)} will buy {shares(deal.count)}, unless you get in first."
  }

  remedy = if terms.pried?.from == Holder.tycoon(:you) {
    if bid.you_have_second { "Keep a second company" } else { "Get a second company" }
  } else {
    "Thicken your stake"
  }

  "{remedy}, or you'll lose {if lost.size > 2 { "{lost.size} companies" } else { list_of(lost) }}."
}

// How your ladder would fare after a deal.
pub view Verdict(trials: [Trial]) {
  <ul class="verdict" aria-label="After this deal">
    for trial in trials {
      <li class.alarm={trial.kept < trial.at_stake}>
        "In {kind_of_year(trial.weather)} you'd keep " <b>"{trial.kept} of {trial.at_stake}"</b>
      </li>
    }
  </ul>
}
