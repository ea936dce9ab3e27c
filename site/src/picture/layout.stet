// Where everything stands in the picture. A company that somebody controls is up their ladder, and
// the rest are on their lots in the street.
import ../rules/cast { Company, Holder, Tycoon, company_count, holder_count }
import ../rules/control { agents, controller }
import ../rules/town { Town }

// There's a frame for each shape of screen. `ground` is where the tycoons stand, and the street has
// `rows` rows. A building and its sign need `slot` across and `rung` up.
pub table Frame | width: F64 | height: F64 | ground: F64 | rows: Int | slot: F64 | rung: F64 {
  low           | 1160.0     | 620.0       | 512.0       | 1         | 170.0     | 66.0
  wide          | 1080.0     | 670.0       | 563.0       | 1         | 170.0     | 66.0
  tall          | 510.0      | 790.0       | 592.0       | 2         | 98.0      | 98.0
}

// A sign hangs beside its building if there's room, and otherwise under it.
pub fn Frame.has_side_signs(self) -> Bool { self != :tall }

// How wide a lot is, in the units that its building is drawn in.
pub const frontage = 86.0

const street_depth = 94.0
pub const tycoon_height = 40.0
const name_width = 100.0
const top_margin = 16.0
const largest_scale = 1.35
const longest_rung = 150.0

// The middle of the foot of a building or a tycoon, and how large it's drawn.
pub data Spot { x: F64 = 0.0, y: F64 = 0.0, scale: F64 = 1.0 }

// A company's place on `master`'s ladder, where it stands on `support`. The lowest is at level 1.
pub data Rung { key company: Company, master: Tycoon, support: Holder, level: Int }

// `spots` has a place for each holder, by their seat.
pub data Layout { rungs: List<Rung>, spots: List<Spot> }

pub fn Layout.rung(self, company: Company) -> Rung? {
  @rungs.first_where(it => it.company == company)
}

// How far down the frame a row of the street is.
pub fn Frame.curb(self, row: Int) -> F64 { @ground + 67.0 + F64(row) * street_depth }

pub fn Frame.lot(self, company: Company) -> Spot {
  lots_per_row = company_count / @rows
  lot_width = @width / F64(lots_per_row)
  Spot {
    x: (F64(Int(company) % lots_per_row) + 0.5) * lot_width,
    y: @curb(Int(company) / lots_per_row),
    scale: lot_width / frontage,
  }
}

pub fn Layout.new(town: Town, frame: Frame) -> Layout {
  rungs = Company.all.filter_map(company => rung_of(town, company))
  levels = F64(rungs.map(it => it.level).max() else 1)
  slots = Tycoon.all.sum(tycoon => breadth(rungs, :tycoon(tycoon)))
  rise = min(longest_rung, (frame.ground - tycoon_height - top_margin) / (levels + 0.15))
  step = frame.width / (slots + 0.4)
  scale = min(largest_scale, min(rise / frame.rung, step / frame.slot))

  var layout = Layout { rungs, spots: List.filled(holder_count, Spot {}) }
  for company in Company.all {
    layout.spots[Holder.company(company).seat()] = frame.lot(company)
  }

  // Signs hang to the right, so the ladders stand left of their slots' middles.
  var left = 0.2 * step - (if frame.has_side_signs() { 44.0 * scale } else { 0.0 })
  for tycoon in [Tycoon.vane, :you, :grubb] {
    layout.place(:tycoon(tycoon), left, Grid { frame, step, rise, scale })
    left += breadth(rungs, :tycoon(tycoon)) * step
  }

  layout
}

// A company stands on whichever of its master's holders has the most shares in it.
fn rung_of(town: Town, company: Company) -> Rung? {
  claim terminates
  decreases town.register.height(company)

  master = try controller(town.register, company)
  support = try agents(town.register, master).max_by(holder => town.held(holder, company))
  below = if support is :company(lower) and town.held(support, company) > 0 {
    rung_of(town, lower)
  } else {
    none
  }

  Rung { company, master, support, level: (below?.level else 0) + 1 }
}

// How many slots a holder needs across, for all that stands on it.
// allow(may-not-terminate): Each rung is a level above its support.
fn breadth(rungs: [Rung], holder: Holder) -> F64 {
  max(1.0, rungs.filter(it => it.support == holder).sum(it => breadth(rungs, :company(it.company))))
}

data Grid { frame: Frame, step: F64, rise: F64, scale: F64 }

// Places `holder`, and all that stands on it, in the slots that begin at `left`.
// allow(may-not-terminate): Each rung is a level above its support.
fn Layout.place(edit self, holder: Holder, left: F64, grid: Grid) {
  middle = left + breadth(@rungs, holder) * grid.step / 2.0
  @spots[holder.seat()] = if holder is :company(company) and @rung(company) is some(rung) {
    grid.spot(middle, rung.level)
  } else {
    Spot { x: min(middle, grid.frame.width - name_width), y: grid.frame.ground }
  }

  var next = left
  for rung in @rungs.filter(it => it.support == holder) {
    @place(:company(rung.company), next, grid)
    next += breadth(@rungs, :company(rung.company)) * grid.step
  }
}

// The levels step left and right in turn, so that even a single chain looks as if it might topple.
fn Grid.spot(self, middle: F64, level: Int) -> Spot {
  stagger = if level % 2 == 0 { 9.0 } else { -9.0 }

  // The building takes the top of its level, and the rest is for its ladder.
  headroom = if @frame.has_side_signs() { min(0.68 * @rise, 70.0 * @scale) } else { 46.0 * @scale }
  Spot {
    x: middle + stagger * @scale,
    y: @frame.ground - tycoon_height - F64(level) * @rise + headroom,
    scale: @scale,
  }
}
