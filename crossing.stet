// Counts where the ray down the middle of a column crosses a triangle.
//
// Seen from above, the ray is a point, and a triangle's count is how often its edges wind around
// that point. Each edge is counted alone, and counts for the opposite when it's walked the other
// way. So whatever one triangle gains on a shared edge its neighbor loses, even in a tie.
import ./geometry { CubeSize, Index, Point, Triangle }

// It's 1 where a ray going down enters a solid, -1 where it leaves, and 0 if there's no crossing.
pub type Sign = Int where -1 <= it <= 1

// Where a ray is, in halves of the mesh's unit, since an odd cube's middle is between whole units.
pub data Ray { x: Int, y: Int }

// The ray down the middle of a column.
pub fn Ray.new(x: Index, y: Index, size: CubeSize) -> Ray {
  Ray { x: (2 * x + 1) * size, y: (2 * y + 1) * size }
}

// A triangle faces the side from which its corners go counterclockwise, and the solid is behind it.
pub fn Ray.crossing(self, triangle: Triangle) -> Sign {
  Triangle { a, b, c } = triangle
  @turn(a, b) + @turn(b, c) + @turn(c, a)
}

// It's 1 for an edge that passes the ray's -y side toward +x, and -1 for one that comes back there.
fn Ray.turn(self, from: Point, to: Point) -> Sign {
  Int(@is_passed_by(from, to)) - Int(@is_passed_by(to, from))
}

// An edge includes its left end and not its right, so only one of two edges in a chain can pass.
fn Ray.is_passed_by(self, left: Point, right: Point) -> Bool {
  if not 2 * Int(left.x) <= @x < 2 * Int(right.x) { return false }
  width = i128(right.x) - left.x
  rise = i128(right.y) - left.y
  width * (i128(@y) - 2 * i128(left.y)) >= rise * (i128(@x) - 2 * i128(left.x))
}
