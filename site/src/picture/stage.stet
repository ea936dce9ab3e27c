// The ownership diagram.
import ../rules/cast { Company, Holder, Tycoon }
import ../rules/town { Town }
import ./art { art_of, bulk, roof_height }
import ./building { Building }
import ./layout { Frame, Layout, Spot, tycoon_height }
import ./lens { Lens }
import ./props { Figure, Ladder, Point }
import ./scenery { Scenery }

pub view Stage(town: Town, frame: Frame, lens: Lens, selected: Company, on.select: Company) {
  live layout = Layout(town, frame)
  live spots = @layout.spots

  <div class="stage {town.weather.name}">
    <svg
      viewBox="0 0 {frame.width} {frame.height}"
      preserveAspectRatio="xMidYMax meet"
      role="group"
      aria-label="Who controls what"
    >
      <Scenery frame={frame} weather={town.weather}/>
      for company in Company.all {
        lot = frame.lot(company)
        if @layout.rung(company) is not none {
          <path
            class="vacant"
            transform="translate({lot.x} {lot.y}) scale({bulk(company)})"
            d={art_of(company).walls}
          />
        }
      }
      for rung in @layout.rungs {
        top = @spots[Holder.company(rung.company).seat()]
        <g class="ladder" data-to={rung.company.name}>
          <Ladder
            foot={top_of(rung.support, @spots[rung.support.seat()])}
            top={Point { x: top.x, y: top.y }}
            scale={top.scale}
            shares={town.held(rung.support, rung.company)}
          />
        </g>
      }
      for tycoon in Tycoon.all {
        spot = @spots[Holder.tycoon(tycoon).seat()]
        <g class="camp-{tycoon.name}" transform="translate({spot.x} {spot.y})">
          <Figure tycoon={tycoon} is_holding={@layout.rungs.any(it => it.master == tycoon)}/>
        </g>
      }
      for company in Company.all {
        spot = @spots[Holder.company(company).seat()]
        <g
          class="company camp-{@layout.rung(company)?.master.name else "none"}"
          class.selected={company == selected}
          data-company={company.name}
          role="button"
          tabindex="0"
          aria-pressed={company == selected}
          on.click={on.select(company)}
          on.keydown.enter={on.select(company)}
          on.keydown.space.prevent={on.select(company)}
          transform="translate({spot.x} {spot.y}) scale({spot.scale})"
        >
          <Building town={town} company={company} lens={lens} has_side_sign={frame == :wide}/>
        </g>
      }
    </svg>
  </div>
}

// Where a ladder stands on a holder, which is on a building's roof or in a tycoon's hands.
fn top_of(holder: Holder, spot: Spot) -> Point {
  height = if holder is :company(company) { roof_height(company) } else { tycoon_height }
  Point { x: spot.x, y: spot.y - height * spot.scale }
}
