// A sign's size and place, measured from the middle of its building's foot. building.stet draws it
// from these, and notes.stet keeps clear of it by them. A larger sign would also need more room in
// layout.stet's `Frame`.
import ./layout { frontage }

pub const sign_width = 94.0
pub const sign_height = 31.0

// In the street, a sign and its border keep within their lot.
pub const street_sign_width = frontage - 2.0

// A sign hangs this far under its building.
pub const sign_top = 4.0

// How far it slides across and down from there, to hang beside the building instead.
pub fn sign_slide(is_beside: Bool) -> (F64, F64) {
  if is_beside { (83.0, -35.0) } else { (0.0, 0.0) }
}
