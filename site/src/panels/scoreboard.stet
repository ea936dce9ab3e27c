// What you command, set against what you own.
import ../picture/lens { Lens }
import ../rules/cast { company_count }
import ../rules/standing { Standing }
import ../rules/town { Town }
import ../words { dollars, percent }

pub view Scoreboard(town: Town, edit lens: Lens) {
  live standing = Standing(town, :you)

  <div class="scoreboard" role="group" aria-label="Your standing">
    <Gauge
      label="You command"
      part={@standing.commanded_part()}
      lens={:command}
      chosen={edit @lens}
    >
      "{@standing.empire.size} of {company_count} companies, with works of {dollars(town.weather.revalue(@standing.commanded))}"
    </Gauge>
    <Gauge label="You own" part={@standing.owned_part()} lens={:own} chosen={edit @lens}>
      "{dollars(town.weather.revalue(@standing.owned_dollars()))} of works"
      if @standing.reach() > 1.0 { ", so each $1 commands ${@standing.reach().to_fixed(2)}" }
    </Gauge>
  </div>
}

// Pressing a gauge makes the picture show what it measures.
view Gauge(label: Str, part: F64, lens: Lens, edit chosen: Lens, children: view()) {
  <button class="plain gauge {lens.name}" aria-pressed={@chosen == lens} on.click={@chosen = lens}>
    <span class="heading">
      <span class="label">"{label} "</span>
      <strong>{percent(part)}</strong>
      <span class="of">" of the town"</span>
      <span class="hint" aria-hidden="true">
        if @chosen == lens { "Shown" } else { "Show" }
      </span>
    </span>
    <span class="track"><span style.width="{part * 100.0}%"></span></span>
    <small>children()</small>
  </button>
}
