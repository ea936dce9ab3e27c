// How the picture moves. Each building is on a spring that pulls it toward its place in the layout,
// and the wind moves those places from side to side.
import ../rules/cast { Company, Holder, Tycoon }
import ../rules/control { empire }
import ../rules/town { Town }
import ./layout { Frame, Layout, Spot }

// Distances are in the frame's units, speeds are in units a second, and `tilt` is in degrees.
pub data Body { spot: Spot, speed_x: F64 = 0.0, speed_y: F64 = 0.0, tilt: F64 = 0.0 }

const stiffness = 26.0
const damping = 7.0

// How far the top of a ladder that's as tall as the frame would sway, without loans and at the
// limit.
const calm_sway = 9.0
const strained_sway = 34.0

// How near the most indebted of a tycoon's companies is to its limit, from 0 to 1.
pub fn strain(town: Town, tycoon: Tycoon) -> F64 {
  ratios = empire(town.register, tycoon).map(company => {
    F64(town.loan(:company(company))) / F64(town.credit_limit(:company(company)))
  })

  min(1.0, ratios.max() else 0.0)
}

// How widely each tycoon's ladder sways.
pub fn sways(town: Town, is_storm: Bool) -> List<F64> {
  Tycoon.all.map(tycoon => {
    sway = calm_sway + (strained_sway - calm_sway) * strain(town, tycoon)
    if is_storm { sway * 2.2 + 18.0 } else { sway }
  })
}

// There's a body for each holder, in the order of the layout's spots.
pub fn at_rest(layout: Layout) -> List<Body> { layout.spots.map(spot => Body { spot }) }

pub fn body_of(bodies: [Body], holder: Holder) -> edit Body { bodies[holder.seat()] }

// Where the wind would have each holder be, `seconds` after the page opened.
pub fn blown(layout: Layout, frame: Frame, sways: [F64], seconds: F64) -> List<Body> {
  var targets = at_rest(layout)
  for rung in layout.rungs {
    edit target = body_of(edit targets, :company(rung.company))
    height = (frame.ground - target.spot.y) / (frame.ground - layout.top)

    // A wave runs up each ladder, and the three ladders keep different time.
    tempo = 1.25 + 0.17 * F64(Int(rung.master))
    lean = sways[Int(rung.master)] * (seconds * tempo - 2.2 * height).sin()
    target.spot.x += lean * height
    target.tilt = lean * (0.04 + 0.1 * height)
  }

  targets
}

pub fn Body.chase(edit self, target: Body, seconds: F64) {
  @speed_x += ((target.spot.x - @spot.x) * stiffness - @speed_x * damping) * seconds
  @speed_y += ((target.spot.y - @spot.y) * stiffness - @speed_y * damping) * seconds
  @spot.x += @speed_x * seconds
  @spot.y += @speed_y * seconds

  // A building tips over as it falls.
  tumble = max(0.0, @speed_y) * (if @speed_x < 0.0 { -0.07 } else { 0.07 })
  ease = min(1.0, 7.0 * seconds)
  @tilt += (target.tilt + tumble - @tilt) * ease
  @spot.scale += (target.spot.scale - @spot.scale) * ease
}
