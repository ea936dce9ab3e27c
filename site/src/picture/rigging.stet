// The holdings, drawn between the buildings: a ladder for each one that a company stands on, and a
// thread for each of the rest.
import math { pi }
import ../rules/cast { Company, Holder }
import ../rules/town { Town }
import ./art { roof_height }
import ./layout { Frame, Layout, Spot, tycoon_height }
import ./motion { Body }

// Where a ladder stands on a holder, which is on a building's roof or in a tycoon's hands.
pub fn top_of(holder: Holder, bodies: [Body]) -> Spot {
  Body { spot, tilt, .. } = bodies[holder.seat()]
  height =
    spot.scale * (if holder is :company(company) { roof_height(company) } else { tycoon_height })
  Spot { ..spot, x: spot.x + height * (tilt * pi / 180.0).sin(), y: spot.y - height }
}

// How far up a ladder its number of shares is written.
pub fn tag_height(frame: Frame) -> F64 {
  if frame.has_side_signs() { 0.5 } else { 0.25 }
}

pub view Ladders(frame: Frame, town: Town, layout: Layout, bodies: [Body], is_payday: Bool) {
  for rung in layout.rungs {
    <g class="ladder" data-from={rung.support.seat()} data-to={rung.company.name}>
      <Ladder
        foot={top_of(rung.support, bodies)}
        top={bodies[Holder.company(rung.company).seat()].spot}
        shares={town.held(rung.support, rung.company)}
        tag_at={tag_height(frame)}
        is_paying={is_payday and town.dividend(rung.company) > 0}
      />
    </g>
  }
}

// It's drawn lying along the x axis, and then turned to reach from `foot` to `top`. `tag_at` is how
// far up it the number of shares is written.
view Ladder(foot: Spot, top: Spot, shares: Int, tag_at: F64, is_paying: Bool) {
  live across = top.x - foot.x
  live up = top.y - foot.y
  live length = (@across.hypot(@up) / top.scale).round()

  <g transform="translate({foot.x} {foot.y}) rotate({@up.atan2(@across) * 180.0 / pi}) scale({top.scale})">
    <path class="rungs" d="M0 0H{@length}"/>
    <path class="rails" d="M0-5H{@length}M0 5H{@length}"/>
    if is_paying {
      <path class="coins rims" d="M0 0H{@length}"/>
      <path class="coins" d="M0 0H{@length}"/>
    }
  </g>
  <g
    class="tag"
    transform="translate({foot.x + @across * tag_at} {foot.y + @up * tag_at}) scale({top.scale})"
  >
    <text x="-17" y="4">"{shares}"</text>
  </g>
}

data Stake { holder: Holder, company: Company }

fn loose_stakes(town: Town, layout: Layout) -> List<Stake> {
  Company.all.flat_map(company => {
    town.register.holders(company)
      .filter(holder => holder != :townsfolk and holder != layout.rung(company)?.support)
      .map(holder => Stake { holder, company })
  })
}

pub view Threads(town: Town, layout: Layout, bodies: [Body], selected: Company) {
  live stakes = loose_stakes(town, layout)

  for stake in @stakes key (stake.holder.seat(), stake.company) {
    from = top_of(stake.holder, bodies)
    to = top_of(:company(stake.company), bodies)
    <path
      class="thread"
      class.picked={stake.company == selected or stake.holder == :company(selected)}
      data-from={stake.holder.seat()}
      data-to={stake.company.name}
      d="M{from.x} {from.y + 14.0}Q{(from.x + to.x) / 2.0} {(from.y + to.y) / 2.0 + 70.0} {to.x} {to.y + 14.0}"
    />
  }
}
