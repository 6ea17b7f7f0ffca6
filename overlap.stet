// Finds the cubes that a triangle touches.
//
// A triangle misses a cube exactly when their shadows on one of 13 axes lie apart. Those are the
// grid's three axes, the triangle's normal, and each edge crossed with each of the grid's axes.
// That holds for a triangle with no area too, since an axis of length zero separates nothing.
//
// Along a line of cubes, those that one axis doesn't separate are consecutive. So rather than try
// each cube, this solves for the ends of that span, and a tall wall costs no more than a low one.

part proofs/overlap

import ./geometry { CubeSize, Index, Point, Span, Triangle, first_index, is_in_space, last_index }
import ./proofs/octant {
  Face, Layer, edge_excludes, may_all_meet, normal, plane_excludes, sum_excludes,
}
import ./rules { Weights, is_in_cube, is_in_layer, layers_touched, touches, work_of }

// A triangle that's ready to be tested against cubes of one size.
pub type Outline {
  size: CubeSize,
  // The cubes that touch the triangle's bounding box.
  pub readonly xs: Span,
  ys: Span,
  zs: Span,
  plane: Slab,
  // The edges, as they're seen along each of the grid's axes.
  along_x: [Slab; 3],
  along_y: [Slab; 3],
  along_z: [Slab; 3],
}
  claim is_in_space(@xs.first, @size) and is_in_space(@xs.last, @size)
  claim is_in_space(@ys.first, @size) and is_in_space(@ys.last, @size)

// These ranges show that nothing overflows. An offset is the difference of two points, an axis is
// at most a product of two offsets, and a shadow is the product of an axis and a point.
type Difference = Int where -0xffff_ffff <= it <= 0xffff_ffff
type Component = i128 where -max_component <= it <= max_component
type Shadow = i128 where -max_shadow <= it <= max_shadow

// How far a shadow moves from one cube to the next. Its product with an Index only just fits.
type Step = i128 where -max_step <= it <= max_step

// A number of cubes along one axis.
type Width = Int where 1 <= it <= last_index - first_index + 1

const max_component: i128 = 1 << 65
const max_shadow: i128 = 1 << 100
const max_step: i128 = max_component * 0x7fff_ffff

// The way from one end of an edge to the other.
data Offset { x: Difference, y: Difference, z: Difference }
data Axis { x: Component, y: Component, z: Component }

// The axis fails to separate a cube from the triangle exactly when its dot product with the cube's
// lowest corner is from low to high.
data Slab { axis: Axis, low: Shadow, high: Shadow }

// The values of x at which a triangle touches any cubes.
pub fn rows(triangle: Triangle, size: CubeSize) -> Span {
  cubes_touching(triangle.a.x, triangle.b.x, triangle.c.x, size)
}

// The number of columns that each triangle's bounding box touches, added up.
pub fn work(triangles: [Triangle], size: CubeSize) -> i128 {
  claim result == work_of(triangles, size)

  triangles.sum(t => i128(width(t.a.x, t.b.x, t.c.x, size)) * width(t.a.y, t.b.y, t.c.y, size))
}

fn width(a: i32, b: i32, c: i32, size: CubeSize) -> Width {
  claim result == layers_touched(a, b, c, size)

  span = cubes_touching(a, b, c, size)
  proof a_span_is_counted(span, last_index + 1)
  proof count_same(
    range_list(first_index, last_index + 1),
    n => span.first <= n <= span.last,
    n => n * size <= max(a, max(b, c)) and min(a, min(b, c)) <= (n + 1) * size,
  )
  span.last - span.first + 1
}

pub fn Outline.new(triangle: Triangle, size: CubeSize) -> Outline {
  // The spans that it gives have exactly the cubes that the triangle touches.
  claim every x: Index, y: Index, z: Index {
    (result.has_column(x, y) and result.has_cube(x, y, z)) == touches(triangle, size, x, y, z)
  } by {
    the_axes_decide(triangle, size, x, y, z)
  }

  claim result.xs == rows(triangle, size)

  Triangle { a, b, c } = triangle
  (ab, bc, ca) = (offset(a, b), offset(b, c), offset(c, a))
  Outline {
    size,
    xs: rows(triangle, size),
    ys: cubes_touching(a.y, b.y, c.y, size),
    zs: cubes_touching(a.z, b.z, c.z, size),
    plane: Slab(cross(ab, bc), triangle, size),
    along_x: slabs([cross_x(ab), cross_x(bc), cross_x(ca)], triangle, size),
    along_y: slabs([cross_y(ab), cross_y(bc), cross_y(ca)], triangle, size),
    along_z: slabs([cross_z(ab), cross_z(bc), cross_z(ca)], triangle, size),
  }
}

// The columns at this x that no level axis separates from the triangle.
pub fn Outline.columns_at(self, x: Index) -> Span? {
  claim every y: Index { is_in_span(result, y) == @has_column(x, y) }

  if not @xs.first <= x <= @xs.last { return none }
  var ys = @ys
  for slab in @along_z {
    ys = try slab.narrow(ys, slab.axis.x * (x * @size), slab.axis.y * @size)
  }

  ys
}

// The cubes of one of those columns that no other axis separates from it.
pub fn Outline.cubes_at(self, x: Index, y: Index) -> Span? {
  proved require is_in_space(x, @size) and is_in_space(y, @size)
  claim every z: Index { is_in_span(result, z) == @has_cube(x, y, z) }

  // The plane goes first, since it usually leaves the edges nothing to cut.
  var zs = try @plane.narrow_column(@zs, x, y, @size)
  for slab in @along_x { zs = try slab.narrow_column(zs, x, y, @size) }
  for slab in @along_y { zs = try slab.narrow_column(zs, x, y, @size) }
  zs
}

// The cubes along one axis that touch the stretch from the least of three numbers to the greatest.
fn cubes_touching(a: i32, b: i32, c: i32, size: CubeSize) -> Span {
  claim every n: Index {
    is_in_span(result, n) == not are_apart(a, b, c, n * size, (n + 1) * size)
  }

  Span {
    first: (Int(min(a, min(b, c))) - 1).floor_div(size),
    last: Int(max(a, max(b, c))).floor_div(size),
  }
}

fn slabs(axes: [Axis; 3], triangle: Triangle, size: CubeSize) -> [Slab; 3] {
  [Slab(axes[0], triangle, size), Slab(axes[1], triangle, size), Slab(axes[2], triangle, size)]
}

fn Slab.new(axis: Axis, triangle: Triangle, size: CubeSize) -> Slab {
  claim result.axis == axis
  claim every x: Index, y: Index, z: Index {
    result.has(x, y, z, size) == not separates(axis.x, axis.y, axis.z, triangle, size, x, y, z)
  }

  a = dot(axis, triangle.a)
  b = dot(axis, triangle.b)
  c = dot(axis, triangle.c)

  // How far a cube's shadow reaches on each side of its lowest corner's.
  ahead = (max(axis.x, 0) + max(axis.y, 0) + max(axis.z, 0)) * size
  behind = (min(axis.x, 0) + min(axis.y, 0) + min(axis.z, 0)) * size
  Slab { axis, low: min(a, min(b, c)) - ahead, high: max(a, max(b, c)) - behind }
}

fn Slab.narrow_column(self, zs: Span, x: Index, y: Index, size: CubeSize) -> Span? {
  proved require is_in_space(x, size) and is_in_space(y, size)
  claim every z: Index {
    is_in_span(result, z) == (is_in_span(zs, z) and @has(x, y, z, size))
  }

  prove -(1 << 32) <= x * size <= 1 << 32 and -(1 << 32) <= y * size <= 1 << 32
  prove -(1 << 97) <= @axis.x * (x * size) <= 1 << 97
  prove -(1 << 97) <= @axis.y * (y * size) <= 1 << 97  // So their sum is a Shadow.
  @narrow(zs, @axis.x * (x * size) + @axis.y * (y * size), @axis.z * size)
}

// Keeps each n of the span for which start + step * n is in the slab.
fn Slab.narrow(self, span: Span, start: Shadow, step: Step) -> Span? {
  claim every n: Index {
    is_in_span(result, n) == (is_in_span(span, n) and @low <= start + step * n <= @high)
  }

  if step >= 0 {
    multiples_between(span, step, @low - start, @high - start)
  } else {
    multiples_between(span, -step, start - @high, start - @low)
  }
}

// Keeps each n of the span for which step * n is from low to high. It only divides to move an end.
fn multiples_between(span: Span, step: Step, low: i128, high: i128) -> Span? {
  require step >= 0
  claim every n: Index {
    is_in_span(result, n) == (is_in_span(span, n) and low <= step * n <= high)
  }

  least = step * span.first
  most = step * span.last
  if most < low or least > high { return none }
  first = if least < low { Int((low - 1).floor_div(step)) + 1 } else { span.first }
  last = if most > high { Int(high.floor_div(step)) } else { span.last }
  if first <= last { Span { first, last } } else { none }
}

fn offset(from: Point, to: Point) -> Offset {
  Offset { x: Int(to.x) - from.x, y: Int(to.y) - from.y, z: Int(to.z) - from.z }
}

fn cross(u: Offset, v: Offset) -> Axis {
  Axis { x: u.y * v.z - u.z * v.y, y: u.z * v.x - u.x * v.z, z: u.x * v.y - u.y * v.x }
}

// These cross an edge with each of the grid's axes.
fn cross_x(u: Offset) -> Axis { Axis { x: 0, y: u.z, z: -u.y } }
fn cross_y(u: Offset) -> Axis { Axis { x: -u.z, y: 0, z: u.x } }
fn cross_z(u: Offset) -> Axis { Axis { x: u.y, y: -u.x, z: 0 } }

fn dot(axis: Axis, point: Point) -> i128 { axis.x * point.x + axis.y * point.y + axis.z * point.z }

// The claims above are written in terms of these definitions.

spec fn is_in_span(span: Span?, n: Int) -> Bool { span is some(s) and s.first <= n <= s.last }

spec fn Slab.has(self, x: Int, y: Int, z: Int, size: Int) -> Bool {
  @low <= (@axis.x * x + @axis.y * y + @axis.z * z) * size <= @high
}

pub spec fn Outline.has_column(self, x: Int, y: Int) -> Bool {
  is_in_span(@xs, x) and is_in_span(@ys, y) and every slab in @along_z { slab.has(x, y, 0, @size) }
}

pub spec fn Outline.has_cube(self, x: Int, y: Int, z: Int) -> Bool {
  is_in_span(@zs, z)
    and @plane.has(x, y, z, @size)
    and (every slab in @along_x { slab.has(x, y, z, @size) })
    and every slab in @along_y { slab.has(x, y, z, @size) }
}

// Whether its spans have exactly the cubes that this triangle touches.
pub spec fn Outline.is_of(self, triangle: Triangle, size: Int) -> Bool {
  opaque
  every x: Index, y: Index, z: Index {
    (@has_column(x, y) and @has_cube(x, y, z)) == touches(triangle, size, x, y, z)
  }
}

spec fn are_apart(a: Int, b: Int, c: Int, low: Int, high: Int) -> Bool {
  (a < low and b < low and c < low) or (a > high and b > high and c > high)
}

// Whether the shadows of a triangle and cube (x, y, z) on the axis (u, v, w) lie apart.
spec fn separates(u: Int, v: Int, w: Int, t: Triangle, size: Int, x: Int, y: Int, z: Int) -> Bool {
  are_apart(
    u * t.a.x + v * t.a.y + w * t.a.z,
    u * t.b.x + v * t.b.y + w * t.b.z,
    u * t.c.x + v * t.c.y + w * t.c.z,
    (u * x + v * y + w * z + min(u, 0) + min(v, 0) + min(w, 0)) * size,
    (u * x + v * y + w * z + max(u, 0) + max(v, 0) + max(w, 0)) * size,
  )
}

spec fn edge_separates(p: Point, q: Point, t: Triangle, size: Int, x: Int, y: Int, z: Int) -> Bool {
  separates(0, q.z - p.z, p.y - q.y, t, size, x, y, z)
    or separates(p.z - q.z, 0, q.x - p.x, t, size, x, y, z)
    or separates(q.y - p.y, p.x - q.x, 0, t, size, x, y, z)
}

// Whether any of the 13 axes separates a triangle from cube (x, y, z).
spec fn is_separated(t: Triangle, size: Int, x: Int, y: Int, z: Int) -> Bool {
  Triangle { a, b, c } = t
  separates(1, 0, 0, t, size, x, y, z)
    or separates(0, 1, 0, t, size, x, y, z)
    or separates(0, 0, 1, t, size, x, y, z)
    or separates(
      (b.y - a.y) * (c.z - b.z) - (b.z - a.z) * (c.y - b.y),
      (b.z - a.z) * (c.x - b.x) - (b.x - a.x) * (c.z - b.z),
      (b.x - a.x) * (c.y - b.y) - (b.y - a.y) * (c.x - b.x),
      t,
      size,
      x,
      y,
      z,
    )
    or edge_separates(a, b, t, size, x, y, z)
    or edge_separates(b, c, t, size, x, y, z)
    or edge_separates(c, a, t, size, x, y, z)
}
