// Where everything stands in the picture. A company that somebody controls is up their ladder, and
// the rest are on their lots in the street.
import ../rules/cast { Company, Holder, Tycoon, company_count, holder_count }
import ../rules/control { agents, controller }
import ../rules/town { Town }

// There's a frame for each shape of screen. `ground` is where the tycoons stand, and the street has
// `rows` rows. A building and its sign need `slot` across and `rung` up.
pub table Frame | width: F64 | height: F64 | ground: F64 | rows: Int | slot: F64 | rung: F64 {
  low           | 1160.0     | 620.0       | 512.0       | 1         | 170.0     | 66.0
  wide          | 1080.0     | 670.0       | 563.0       | 1         | 170.0     | 66.0
  tall          | 510.0      | 790.0       | 592.0       | 2         | 98.0      | 110.0
}

// A sign hangs beside its building if there's room, and otherwise under it.
pub fn Frame.has_side_signs(self) -> Bool { self != :tall }

// A phone's frame is too narrow to shrink a town much, so it makes what room it can.
fn Frame.makes_room(self) -> Bool { self == :tall }

// How wide a lot is, in the units that its building is drawn in.
pub const frontage = 86.0

const street_depth = 94.0
pub const tycoon_height = 40.0
const name_width = 100.0
const elbow_room = 20.0
const top_margin = 16.0
const largest_scale = 1.35
const longest_rung = 150.0
const left_to_right = [Tycoon.vane, :you, :grubb]

// The middle of the foot of a building or a tycoon, and how large it's drawn.
pub data Spot { x: F64 = 0.0, y: F64 = 0.0, scale: F64 = 1.0 }

// A company's place on `master`'s ladder, where it stands on `support`. The lowest is at level 1.
pub data Rung { key company: Company, master: Tycoon, support: Holder, level: Int }

// `spots` has a place for each holder, by their seat. The picture runs from `top` down to `bottom`,
// and `top` is negative if it has grown above the frame.
pub data Layout { rungs: List<Rung>, spots: List<Spot>, top: F64, bottom: F64 }

pub fn Layout.spot(self, holder: Holder) -> edit Spot { @spots[holder.seat()] }

pub fn Layout.rung(self, company: Company) -> Rung? {
  @rungs.first_where(it => it.company == company)
}

// How far down the frame a row of the street is.
pub fn Frame.curb(self, row: Int) -> F64 { @ground + 67.0 + F64(row) * street_depth }

pub fn Frame.lot(self, company: Company) -> Spot {
  lots_per_row = company_count / @rows
  lot_width = @width / F64(lots_per_row)
  Spot {
    x: (F64(Int(company) % lots_per_row) + 0.5) * lot_width,
    y: @curb(Int(company) / lots_per_row),
    scale: lot_width / frontage,
  }
}

pub fn Layout.new(town: Town, frame: Frame) -> Layout {
  rungs = Company.all.filter_map(company => rung_of(town, company))
  levels = F64(rungs.map(it => it.level).max() else 1)
  is_crowded = frame.makes_room()
    and frame.step(Tycoon.all.sum(tycoon => breadth(rungs, :tycoon(tycoon)))) < frame.slot
  step = frame.step(Tycoon.all.sum(tycoon => slots_for(rungs, tycoon, is_crowded)))

  // The picture grows until the buildings are full size, or as large as its width allows.
  sky = frame.ground - tycoon_height - top_margin
  needed = (levels + 0.15) * frame.rung * min(1.0, step / frame.slot)
  growth = if frame.makes_room() and needed > sky { (needed - sky).ceil() } else { 0.0 }
  rise = min(longest_rung, (sky + growth) / (levels + 0.15))
  scale = min(largest_scale, min(rise / frame.rung, step / frame.slot))

  var layout = Layout {
    rungs,
    spots: List.filled(holder_count, Spot {}),
    top: 0.0 - growth,
    bottom: frame.height - (if growth > 0.0 { empty_street(rungs, frame) } else { 0.0 }),
  }

  for company in Company.all { layout.spot(:company(company)) = frame.lot(company) }

  // Signs hang to the right, so the ladders stand left of their slots' middles.
  var left = 0.2 * step - (if frame.has_side_signs() { 44.0 * scale } else { 0.0 })
  for tycoon in left_to_right {
    slots = slots_for(rungs, tycoon, is_crowded)
    layout.place(:tycoon(tycoon), left, slots, Grid { frame, step, rise, scale })
    left += slots * step
  }

  if is_crowded { layout.part_the_tycoons(frame) }
  layout
}

// How far apart the slots are, if there are this many.
fn Frame.step(self, slots: F64) -> F64 { @width / (slots + 0.4) }

// In a crowded picture, a tycoon who holds nothing up gives their slot to the others.
fn slots_for(rungs: [Rung], tycoon: Tycoon, is_crowded: Bool) -> F64 {
  if is_crowded and not rungs.any(it => it.master == tycoon) { return 0.0 }
  breadth(rungs, :tycoon(tycoon))
}

// Moves the tycoons just far enough for each one's name to be whole.
fn Layout.part_the_tycoons(edit self, frame: Frame) {
  var least = elbow_room, most = frame.width - name_width
  for tycoon in left_to_right {
    edit spot = @spot(:tycoon(tycoon))
    spot.x = max(spot.x, least)
    least = spot.x + name_width + elbow_room
  }

  for tycoon in reverse left_to_right {
    edit spot = @spot(:tycoon(tycoon))
    spot.x = min(spot.x, most)
    most = spot.x - name_width - elbow_room
  }
}

// How much of the bottom of the frame is rows of the street in which nothing stands.
fn empty_street(rungs: [Rung], frame: Frame) -> F64 {
  in_street = Company.all.filter(company => not rungs.any(it => it.company == company))
  lowest = in_street.map(company => frame.lot(company).y).max() else frame.curb(-1)
  frame.curb(frame.rows - 1) - lowest
}

// A company stands on whichever of its master's holders has the most shares in it.
fn rung_of(town: Town, company: Company) -> Rung? {
  claim terminates
  decreases town.register.height(company)

  master = try controller(town.register, company)
  support = try agents(town.register, master).max_by(holder => town.held(holder, company))
  below = if support is :company(lower) and town.held(support, company) > 0 {
    rung_of(town, lower)
  } else {
    none
  }

  Rung { company, master, support, level: (below?.level else 0) + 1 }
}

// How many slots a holder needs across, for all that stands on it.
// allow(may-not-terminate): Each rung is a level above its support.
fn breadth(rungs: [Rung], holder: Holder) -> F64 {
  max(1.0, rungs.filter(it => it.support == holder).sum(it => breadth(rungs, :company(it.company))))
}

data Grid { frame: Frame, step: F64, rise: F64, scale: F64 }

// Places `holder`, and all that stands on it, in the `slots` slots that begin at `left`.
// allow(may-not-terminate): Each rung is a level above its support.
fn Layout.place(edit self, holder: Holder, left: F64, slots: F64, grid: Grid) {
  middle = left + slots * grid.step / 2.0
  @spot(holder) = if holder is :company(company) and @rung(company) is some(rung) {
    grid.spot(middle, rung.level)
  } else {
    Spot { x: min(middle, grid.frame.width - name_width), y: grid.frame.ground }
  }

  var next = left
  for rung in @rungs.filter(it => it.support == holder) {
    its_slots = breadth(@rungs, :company(rung.company))
    @place(:company(rung.company), next, its_slots, grid)
    next += its_slots * grid.step
  }
}

// The levels step left and right in turn, so that even a single chain looks as if it might topple.
fn Grid.spot(self, middle: F64, level: Int) -> Spot {
  stagger = if level % 2 == 0 { 9.0 } else { -9.0 }

  // The building takes the top of its level, and the rest is for its ladder.
  headroom = if @frame.has_side_signs() { min(0.68 * @rise, 70.0 * @scale) } else { 46.0 * @scale }
  Spot {
    x: middle + stagger * @scale,
    y: @frame.ground - tycoon_height - F64(level) * @rise + headroom,
    scale: @scale,
  }
}
