// The two ways of looking at the town. Through `own`, each building shrinks to your part of it.
pub type Lens = command | own

// How large to draw a building of which you own `part`. It's the area that's in proportion.
pub fn Lens.size(self, part: F64) -> F64 {
  if self == :own { part.sqrt() } else { 1.0 }
}
