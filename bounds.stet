// Bounding boxes.
import ./geometry { Point, Triangle }

// A box, by its lowest and highest corners. It includes its boundary.
pub data Bounds { low: Point, high: Point }

pub fn Bounds.around(t: Triangle) -> Bounds {
  Bounds { low: least(t.a, least(t.b, t.c)), high: most(t.a, most(t.b, t.c)) }
}

pub fn Bounds.joined(self, other: Bounds) -> Bounds {
  Bounds { low: least(@low, other.low), high: most(@high, other.high) }
}

// The box that's common to both. If they're apart, its low corner isn't below its high one.
pub fn Bounds.common(self, other: Bounds) -> Bounds {
  Bounds { low: most(@low, other.low), high: least(@high, other.high) }
}

// This has no branches, since a search couldn't predict them.
pub fn Bounds.contains(self, other: Bounds) -> Bool {
  claim result == (is_below(@low, other.low) and is_below(other.high, @high))

  min(least_rise(@low, other.low), least_rise(other.high, @high)) >= 0
}

// A box has six sides: the low ones along x, y and z, and then the high ones.
pub type Side = Int where 0 <= it < 6

// How far in one side is. A box contains another just when none of its sides is further in.
// The high sides count downward. `~n` is -n - 1, which reverses their order as `-n` would, but
// doesn't overflow at the least i32.
pub fn Bounds.inset(self, side: Side) -> i32 {
  [@low.x, @low.y, @low.z, ~@high.x, ~@high.y, ~@high.z][side]
}

fn least(p: Point, q: Point) -> Point {
  Point { x: min(p.x, q.x), y: min(p.y, q.y), z: min(p.z, q.z) }
}

fn most(p: Point, q: Point) -> Point {
  Point { x: max(p.x, q.x), y: max(p.y, q.y), z: max(p.z, q.z) }
}

fn least_rise(p: Point, q: Point) -> Int {
  min(Int(q.x) - p.x, min(Int(q.y) - p.y, Int(q.z) - p.z))
}

// The claims above are written in terms of these definitions.

spec fn is_below(p: Point, q: Point) -> Bool { p.x <= q.x and p.y <= q.y and p.z <= q.z }

pub spec fn Bounds.holds(self, other: Bounds) -> Bool { @contains(other) and self != other }
