// Why two untouched cubes that share a face have the same count, if the mesh is closed.
//
// Slide a ray from the middle of one column to that of the next. A triangle's sign only changes as
// the ray passes one of its edges. That happens above the cubes or below them, and the triangle on
// the other side of the edge agrees about which. So the changes above the cubes cancel.
import ../crossing { Ray, is_closed, shared_edges_cancel, side }
import ../geometry { CubeSize, Index, Point, Triangle }
import ../rules {
  Weights, is_in_cube, is_surface, meeting, meets_above, ray_down, sign_of, touches, winding,
}
import ./octant { Layer }

pub proof fn neighbors_count_the_same(
  triangles: [Triangle],
  size: CubeSize,
  a: [Index; 3],
  b: [Index; 3],
) {
  require is_closed(triangles), (a[0] - b[0]).abs() + (a[1] - b[1]).abs() + (a[2] - b[2]).abs() == 1

  spec is_touched =
    is_surface(triangles, size, a[0], a[1], a[2]) or is_surface(triangles, size, b[0], b[1], b[2])
  claim is_touched
    or winding(triangles, size, a[0], a[1], a[2]) == winding(triangles, size, b[0], b[1], b[2])

  if is_touched { return }
  if a[2] != b[2] {
    nothing_is_crossed_between(triangles, size, a[0], a[1], max(a[2], b[2]))
  } else {
    if a[0] + a[1] < b[0] + b[1] {
      sliding_keeps_the_count(triangles, Pair {
        size,
        x: a[0],
        y: a[1],
        z: a[2],
        next_x: b[0],
        next_y: b[1],
      })
    } else {
      sliding_keeps_the_count(triangles, Pair {
        size,
        x: b[0],
        y: b[1],
        z: a[2],
        next_x: a[0],
        next_y: a[1],
      })
    }
  }
}

proof fn nothing_is_crossed_between(
  triangles: [Triangle],
  size: CubeSize,
  x: Index,
  y: Index,
  z: Index,
) {
  require not is_surface(triangles, size, x, y, z)
  claim winding(triangles, size, x, y, z) == winding(triangles, size, x, y, z - 1)

  prove every t in triangles {
    if sign_of(t, size, x, y) != 0 {
      meets_above(t, size, x, y, z) == meets_above(t, size, x, y, z - 1)
    }
  } by {
    prove not is_in_cube(meeting(ray_down(size, x, y), t), t, size, x, y, z)
  }
}

// Two cubes at the same height, side by side.
spec data Pair { size: CubeSize, x: Index, y: Index, z: Index, next_x: Index, next_y: Index }
  where (next_x == x + 1 and next_y == y) or (next_x == x and next_y == y + 1)

spec fn Pair.start(self) -> Ray { ray_down(@size, @x, @y) }
spec fn Pair.end(self) -> Ray { ray_down(@size, @next_x, @next_y) }

spec fn Pair.misses(self, t: Triangle) -> Bool {
  not touches(t, @size, @x, @y, @z) and not touches(t, @size, @next_x, @next_y, @z)
}

// The point (x / w, y / w, z / w).
spec data Spot { x: Int, y: Int, z: Int, w: Int }

spec fn spot_of(p: Weights, t: Triangle) -> Spot {
  opaque
  Spot {
    x: p.a * t.a.x + p.b * t.b.x + p.c * t.c.x,
    y: p.a * t.a.y + p.b * t.b.y + p.c * t.c.y,
    z: p.a * t.a.z + p.b * t.b.z + p.c * t.c.z,
    w: p.total(),
  }
}

// Whether a ray goes through it, while sliding from start to end.
spec fn Spot.is_between(self, start: Ray, end: Ray) -> Bool {
  opaque
  start.x * @w <= 2 * @x <= end.x * @w and start.y * @w <= 2 * @y <= end.y * @w
}

spec fn Pair.sweeps(self, p: Weights, t: Triangle) -> Bool {
  p.is_valid() and spot_of(p, t).is_between(@start(), @end())
}

spec fn Pair.is_below(self, spot: Spot) -> Bool {
  opaque
  spot.z > (@z + 1) * @size * spot.w
}

spec fn Pair.is_under(self, t: Triangle) -> Bool {
  opaque
  any p: Weights { @sweeps(p, t) and @is_below(spot_of(p, t)) }
}

// A triangle can't get from above the two cubes to below them without touching one.
proof fn it_stays_on_one_side(pair: Pair, t: Triangle, q: Weights) {
  require pair.misses(t), pair.sweeps(q, t)
  claim pair.is_below(spot_of(q, t)) == pair.is_under(t)

  prove every p: Weights {
    if pair.sweeps(p, t) and pair.is_below(spot_of(p, t)) { pair.is_below(spot_of(q, t)) }
  } by {
    both_are_above(pair, t, p, q)
  }
}

spec fn Pair.xs(self, t: Triangle) -> Layer {
  Layer { a: t.a.x, b: t.b.x, c: t.c.x, low: @x * @size, high: (@next_x + 1) * @size }
}

spec fn Pair.ys(self, t: Triangle) -> Layer {
  Layer { a: t.a.y, b: t.b.y, c: t.c.y, low: @y * @size, high: (@next_y + 1) * @size }
}

spec fn Pair.zs(self, t: Triangle) -> Layer {
  Layer { a: t.a.z, b: t.b.z, c: t.c.z, low: @z * @size, high: (@z + 1) * @size }
}

proof fn both_are_above(pair: Pair, t: Triangle, p: Weights, q: Weights) {
  require pair.misses(t), pair.sweeps(p, t), pair.sweeps(q, t), pair.is_below(spot_of(p, t))
  claim pair.is_below(spot_of(q, t))

  if pair.is_below(spot_of(q, t)) { return }
  is_in_the_columns(pair, t, p)
  is_in_the_columns(pair, t, q)
  is_in_neither_cube(pair, t, pair.zs(t).between(p, q))
}

proof fn is_in_the_columns(pair: Pair, t: Triangle, p: Weights) {
  require pair.sweeps(p, t)
  claim pair.xs(t).has(p) and pair.ys(t).has(p)
  claim pair.zs(t).half(if pair.is_below(spot_of(p, t)) { :low } else { :high }).has(p)

  prove pair.size * p.total() > 0
}

proof fn is_in_neither_cube(pair: Pair, t: Triangle, p: Weights) {
  require pair.misses(t)
  claim not (pair.xs(t).has(p) and pair.ys(t).has(p) and pair.zs(t).has(p))

  prove not is_in_cube(p, t, pair.size, pair.x, pair.y, pair.z)
  prove not is_in_cube(p, t, pair.size, pair.next_x, pair.next_y, pair.z)

  cases pair.next_x == pair.x
}

// The sign with which the sliding ray passes an edge. An edge's turn also changes when the ray goes
// by one of its ends, on the +y side, and that's taken out here.
spec fn passing(start: Ray, end: Ray, from: Point, to: Point) -> Int {
  opaque
  end.turn(from, to) - start.turn(from, to) + goes_by(start, end, to) - goes_by(start, end, from)
}

spec fn goes_by(start: Ray, end: Ray, p: Point) -> Int {
  Int(start.x < 2 * p.x <= end.x and 2 * p.y <= start.y)
}

// The weight that one end of an edge has at the place where it's passed, given the other end.
spec fn weight(start: Ray, end: Ray, other: Point) -> Int {
  opaque

  claim result >= 0

  gap = if start.x == end.x { 2 * other.x - start.x } else { 2 * other.y - start.y }
  max(gap, -gap)
}

spec fn passed_spot(start: Ray, end: Ray, from: Point, to: Point) -> Spot {
  opaque
  (m, n) = (weight(start, end, to), weight(start, end, from))
  Spot { x: m * from.x + n * to.x, y: m * from.y + n * to.y, z: m * from.z + n * to.z, w: m + n }
}

proof fn a_passed_edge_is_met(start: Ray, end: Ray, from: Point, to: Point) {
  require start.x <= end.x, start.y <= end.y, start.x == end.x or start.y == end.y
  require passing(start, end, from, to) != 0
  claim weight(start, end, from) + weight(start, end, to) > 0
  claim passed_spot(start, end, from, to).is_between(start, end)

  if start.x == end.x {
    (left, right) = if from.x < to.x { (from, to) } else { (to, from) }
    met_going_along_y(start, end, left, right)
  } else {
    (near, far) = if from.y < to.y { (from, to) } else { (to, from) }
    prove (2 * from.y <= start.y) != (2 * to.y <= start.y)
    met_going_along_x(start, end, near, far)
  }
}

proof fn met_going_along_y(start: Ray, end: Ray, left: Point, right: Point) {
  require start.x == end.x, 2 * left.x <= start.x < 2 * right.x
  require side(start, left, right) <= 0 <= side(end, left, right)

  spec spot = passed_spot(start, end, left, right)
  claim spot.is_between(start, end)

  prove spot.w == 2 * (right.x - left.x)
}

proof fn met_going_along_x(start: Ray, end: Ray, near: Point, far: Point) {
  require start.x < end.x, start.y == end.y, 2 * near.y <= start.y < 2 * far.y
  require side(end, near, far) <= 0 <= side(start, near, far)

  spec spot = passed_spot(start, end, near, far)
  claim spot.is_between(start, end)

  prove spot.w == 2 * (far.y - near.y)
  prove spot.y == start.y * (far.y - near.y)  // So it's level with the rays in y.
}

// What passing an edge does to the count above the cubes.
spec fn Pair.change(self, from: Point, to: Point) -> Int {
  opaque
  (start, end) = (@start(), @end())
  if @is_below(passed_spot(start, end, from, to)) { passing(start, end, from, to) } else { 0 }
}

proof fn an_edge_is_with_its_triangle(pair: Pair, t: Triangle, from: Point, to: Point, p: Weights) {
  spec start = pair.start()
  spec end = pair.end()

  require pair.misses(t),
    p.a >= 0,
    p.b >= 0,
    p.c >= 0,
    spot_of(p, t) == passed_spot(start, end, from, to)

  claim pair.change(from, to) == if pair.is_under(t) { passing(start, end, from, to) } else { 0 }

  if passing(start, end, from, to) == 0 { return }
  a_passed_edge_is_met(start, end, from, to)
  it_stays_on_one_side(pair, t, p)
}

spec fn Pair.count(self, t: Triangle, x: Index, y: Index) -> Int {
  if meets_above(t, @size, x, y, @z) { sign_of(t, @size, x, y) } else { 0 }
}

proof fn a_crossing_is_with_its_triangle(pair: Pair, t: Triangle, x: Index, y: Index) {
  require pair.misses(t), (x, y) == (pair.x, pair.y) or (x, y) == (pair.next_x, pair.next_y)
  claim pair.count(t, x, y) == if pair.is_under(t) { sign_of(t, pair.size, x, y) } else { 0 }

  if sign_of(t, pair.size, x, y) == 0 { return }
  p = meeting(ray_down(pair.size, x, y), t)
  prove pair.size * p.total() > 0
  it_stays_on_one_side(pair, t, p)

  // The crossing is above the cube just when that point of the triangle is.
  prove meets_above(t, pair.size, x, y, pair.z) == pair.is_below(spot_of(p, t))
}

proof fn signs_change_at_edges(start: Ray, end: Ray, t: Triangle) {
  claim end.crossing(t) - start.crossing(t)
    == passing(start, end, t.a, t.b) + passing(start, end, t.b, t.c) + passing(start, end, t.c, t.a)
}

proof fn counts_change_at_edges(pair: Pair, t: Triangle) {
  require pair.misses(t)
  claim pair.count(t, pair.next_x, pair.next_y) - pair.count(t, pair.x, pair.y)
    == pair.change(t.a, t.b) + pair.change(t.b, t.c) + pair.change(t.c, t.a)

  (start, end) = (pair.start(), pair.end())
  (a, b, c) = (weight(start, end, t.a), weight(start, end, t.b), weight(start, end, t.c))
  an_edge_is_with_its_triangle(pair, t, t.a, t.b, Weights { a: b, b: a, c: 0 })
  an_edge_is_with_its_triangle(pair, t, t.b, t.c, Weights { a: 0, b: c, c: b })
  an_edge_is_with_its_triangle(pair, t, t.c, t.a, Weights { a: c, b: 0, c: a })
  a_crossing_is_with_its_triangle(pair, t, pair.x, pair.y)            // Before the slide.
  a_crossing_is_with_its_triangle(pair, t, pair.next_x, pair.next_y)  // After it.
  signs_change_at_edges(start, end, t)
}

proof fn sliding_keeps_the_count(triangles: [Triangle], pair: Pair) {
  require is_closed(triangles), every t in triangles { pair.misses(t) }
  claim winding(triangles, pair.size, pair.x, pair.y, pair.z)
    == winding(triangles, pair.size, pair.next_x, pair.next_y, pair.z)

  shared_edges_cancel(triangles, (from, to) => pair.change(from, to))
  prove every t in triangles {
    pair.count(t, pair.next_x, pair.next_y) - pair.count(t, pair.x, pair.y)
      == pair.change(t.a, t.b) + pair.change(t.b, t.c) + pair.change(t.c, t.a)
  } by {
    counts_change_at_edges(pair, t)
  }
}
