// The holdings, drawn between the buildings: a ladder for each one that a company stands on, and a
// thread for each of the rest.
import math { pi }
import ../rules/cast { Company, Holder }
import ../rules/town { Town }
import ./art { chimney_height, roof_height }
import ./layout { Frame, Layout, Rung, Spot, tycoon_height }
import ./motion { Body, at_rest, body_of }

// Where a ladder stands on a holder, which is on a building's roof or in a tycoon's hands.
pub fn top_of(holder: Holder, bodies: [Body]) -> Spot {
  Body { spot, tilt, .. } = body_of(bodies, holder)
  height =
    spot.scale * (if holder is :company(company) { roof_height(company) } else { tycoon_height })
  Spot { ..spot, x: spot.x + height * (tilt * pi / 180.0).sin(), y: spot.y - height }
}

pub fn along(from: Spot, to: Spot, part: F64) -> Spot {
  Spot { ..to, x: from.x + (to.x - from.x) * part, y: from.y + (to.y - from.y) * part }
}

// A share count and its pale edge reach this far above and below their middle.
const tag_reach = 5.5

// How far up a ladder its number of shares is written, which is always above the chimneys below.
pub fn tag_height(frame: Frame, layout: Layout, rung: Rung) -> F64 {
  usual = if frame.has_side_signs() { 0.5 } else { 0.25 }
  :company(below) = rung.support else return usual
  foot = top_of(rung.support, at_rest(layout))
  top = layout.spot(:company(rung.company))
  clearance = (chimney_height(below) - roof_height(below) + tag_reach) * foot.scale
  max(usual, clearance / (foot.y - top.y))
}

pub view Ladders(town: Town, layout: Layout, bodies: [Body], is_payday: Bool) {
  for rung in layout.rungs {
    <g class="ladder" data-from={rung.support.seat()} data-to={rung.company.name}>
      <Ladder
        foot={top_of(rung.support, bodies)}
        top={body_of(bodies, :company(rung.company)).spot}
        is_paying={is_payday and town.dividend(rung.company) > 0}
      />
    </g>
  }
}

// It's drawn lying along the x axis, and then turned to reach from `foot` to `top`.
view Ladder(foot: Spot, top: Spot, is_paying: Bool) {
  live across = top.x - foot.x
  live up = top.y - foot.y
  live length = (@across.hypot(@up) / top.scale).round()

  <g transform="translate({foot.x} {foot.y}) rotate({@up.atan2(@across) * 180.0 / pi}) scale({top.scale})">
    <path class="rungs" d="M0 0H{@length}"/>
    <path class="rails" d="M0-5H{@length}M0 5H{@length}"/>
    if is_paying {
      <path class="coins rims" d="M0 0H{@length}"/>
      <path class="coins" d="M0 0H{@length}"/>
    }
  </g>
}

// Each ladder's number of shares. These are drawn last, so that nothing can hide them.
pub view Tags(frame: Frame, town: Town, layout: Layout, bodies: [Body]) {
  for rung in layout.rungs {
    height = tag_height(frame, layout, rung)
    top = body_of(bodies, :company(rung.company)).spot
    spot = along(top_of(rung.support, bodies), top, height)
    <g
      class="tag"
      data-to={rung.company.name}
      transform="translate({spot.x} {spot.y}) scale({spot.scale})"
    >
      <text x="-17" y="4">"{town.held(rung.support, rung.company)}"</text>
    </g>
  }
}

data Stake { holder: Holder, company: Company }

fn loose_stakes(town: Town, layout: Layout) -> List<Stake> {
  Company.all.flat_map(company => {
    town.register.holders(company)
      .filter(holder => holder != :townsfolk and holder != layout.rung(company)?.support)
      .map(holder => Stake { holder, company })
  })
}

pub view Threads(town: Town, layout: Layout, bodies: [Body], selected: Company) {
  live stakes = loose_stakes(town, layout)

  for stake in @stakes key (stake.holder, stake.company) {
    from = top_of(stake.holder, bodies)
    to = top_of(:company(stake.company), bodies)
    <path
      class="thread"
      class.picked={stake.company == selected or stake.holder == :company(selected)}
      data-from={stake.holder.seat()}
      data-to={stake.company.name}
      d="M{from.x} {from.y + 14.0}Q{(from.x + to.x) / 2.0} {(from.y + to.y) / 2.0 + 70.0} {to.x} {to.y + 14.0}"
    />
  }
}
