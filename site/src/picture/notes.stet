// The IOUs. Each is a blue note on a cord, whose arrows run the way that the money went.
import math { pi }
import ../rules/cast { Company, Holder, Tycoon }
import ../rules/ious { Iou }
import ../rules/town { Town }
import ../words { dollars, the }
import ./layout { Frame, Layout, Spot, tycoon_height }
import ./motion { Body, at_rest, body_of }
import ./rigging { along, tag_height, top_of }
import ./sign { sign_height, sign_slide, sign_top, sign_width }

const note_width = 56.0
const note_height = 28.0

data Area { left: F64, top: F64, right: F64, bottom: F64 }

// The edges are measured from `spot`, in the units that it's drawn in.
fn area(spot: Spot, left: F64, top: F64, right: F64, bottom: F64) -> Area {
  Area {
    left: spot.x + left * spot.scale,
    top: spot.y + top * spot.scale,
    right: spot.x + right * spot.scale,
    bottom: spot.y + bottom * spot.scale,
  }
}

fn Area.overlaps(self, other: Area) -> Bool {
  @left < other.right and other.left < @right and @top < other.bottom and other.top < @bottom
}

fn room_for_note(middle: Spot) -> Area {
  (across, down) = (note_width / 2.0 + 5.0, note_height / 2.0 + 5.0)
  area(Spot { ..middle, scale: 1.0 }, -across, -down, across, down)
}

// A sign in the street is a little narrower than this.
fn room_for_sign(building: Spot, is_beside: Bool) -> Area {
  (across, down) = sign_slide(is_beside)
  (left, top) = (across - sign_width / 2.0, down + sign_top)
  area(building, left, top, left + sign_width, top + sign_height)
}

// What a note has to keep clear of: buildings, signs, tycoons, ladders and share counts.
fn obstacles(layout: Layout, frame: Frame) -> List<Area> {
  var taken = Tycoon.all.map(it => area(layout.spot(:tycoon(it)), -17.0, -tycoon_height, 95.0, 3.0))
  for company in Company.all {
    spot = layout.spot(:company(company))
    taken.push(area(spot, -39.0, -52.0, 34.0, 4.0))
    taken.push(room_for_sign(spot, frame.has_side_signs() and layout.rung(company) is not none))
  }

  bodies = at_rest(layout)
  for rung in layout.rungs {
    (foot, top) = (top_of(rung.support, bodies), layout.spot(:company(rung.company)))
    taken.push(area(along(foot, top, tag_height(frame, layout, rung)), -28.0, -8.0, -6.0, 8.0))
    for step in 1..6 {
      taken.push(area(along(foot, top, F64(step) / 6.0), -6.0, -6.0, 6.0, 6.0))
    }
  }

  taken
}

// A cord is tied to the middle of a building or a tycoon.
fn knot(holder: Holder, bodies: [Body]) -> Spot {
  along(body_of(bodies, holder).spot, top_of(holder, bodies), 0.5)
}

fn halfway(iou: Iou, bodies: [Body]) -> Spot {
  along(knot(iou.lender, bodies), knot(:company(iou.borrower), bodies), 0.5)
}

// A note hangs this far from halfway between its lender and its borrower, and sways with them.
data Note { iou: Iou, across: F64, down: F64 }

fn Note.middle(self, bodies: [Body]) -> Spot {
  start = halfway(@iou, bodies)
  Spot { x: start.x + @across, y: start.y + @down }
}

fn hang_notes(ious: [Iou], layout: Layout, frame: Frame) -> List<Note> {
  if ious.is_empty() { return [] }
  bodies = at_rest(layout)
  var taken = obstacles(layout, frame), notes = List<Note>()
  for iou in ious {
    // In a picture that's full, it's better to be partly hidden than left out.
    note = nearest_clear(iou, bodies, taken, Area {
      left: 0.0,
      top: layout.top,
      right: frame.width,
      bottom: layout.bottom,
    }) else Note { iou, across: 0.0, down: 0.0 }

    taken.push(room_for_note(note.middle(bodies)))
    notes.push(note)
  }

  notes
}

// Looks in ever wider rings for a place in `picture` that isn't taken.
fn nearest_clear(iou: Iou, bodies: [Body], taken: [Area], picture: Area) -> Note? {
  for ring in 3..100 {
    for turn in 0..32 {
      (radius, angle) = (F64(ring) * 12.0, F64(turn) * pi / 16.0)
      note = Note { iou, across: radius * angle.cos(), down: radius * angle.sin() }
      room = room_for_note(note.middle(bodies))
      is_inside = picture.left <= room.left
        and room.right <= picture.right
        and picture.top <= room.top
        and room.bottom <= picture.bottom
      if is_inside and not taken.any(it => it.overlaps(room)) { return note }
    }
  }

  none
}

pub view Notes(frame: Frame, town: Town, layout: Layout, bodies: [Body]) {
  live notes = hang_notes(town.ious.all, layout, frame)

  for note in @notes key note.iou.sides() {
    <g class="cord" data-from={note.iou.lender.seat()} data-to={note.iou.borrower.name}>
      <Cord
        from={knot(note.iou.lender, bodies)}
        through={note.middle(bodies)}
        to={knot(:company(note.iou.borrower), bodies)}
      />
    </g>
  }
  for note in @notes key note.iou.sides() {
    (iou, middle) = (note.iou, note.middle(bodies))
    <g class="note" role="img" transform="translate({middle.x} {middle.y})">
      <title>"The {iou.borrower.title} owes {the(iou.lender)} {dollars(iou.amount)}"</title>
      <rect x={-note_width / 2.0} y={-note_height / 2.0} width={note_width} height={note_height}/>
      <text y="-2">"IOU"</text>
      <text y="10">{dollars(iou.amount)}</text>
    </g>
  }
}

view Cord(from: Spot, through: Spot, to: Spot) {
  // A curve goes only half of the way to the point that pulls it.
  live pull = along(along(from, to, 0.5), through, 2.0)

  <path class="line" d="M{from.x} {from.y}Q{@pull.x} {@pull.y} {to.x} {to.y}"/>
  for at, part in [0.2, 0.8] key at {
    (behind, ahead) = (along(from, @pull, part), along(@pull, to, part))
    tip = along(behind, ahead, part)
    heading = (ahead.y - behind.y).atan2(ahead.x - behind.x) * 180.0 / pi
    <path class="arrow" transform="translate({tip.x} {tip.y}) rotate({heading})" d="M6 0L-5-5V5Z"/>
  }
}
