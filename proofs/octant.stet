// Finds a point that a triangle shares with three half-spaces, such as those that meet at a corner
// of a cube. There is one, unless a face, an edge or the triangle's plane keeps them apart.
import ../rules { Weights }

// A half-space, given by how deep each of the triangle's corners is in it. It includes its
// boundary.
pub spec data Half { a: Int, b: Int, c: Int }

pub spec fn Half.depth(self, p: Weights) -> Int {
  opaque
  p.a * @a + p.b * @b + p.c * @c
}

pub spec fn Half.has(self, p: Weights) -> Bool { p.is_valid() and @depth(p) >= 0 }

// Walks from a point in the half-space toward another point, and stops at its boundary.
pub spec fn Half.walk(self, from: Weights, to: Weights) -> Weights {
  opaque

  require @has(from), to.is_valid()
  claim @has(result) and (result == to or @depth(result) == 0)

  // It stays in any half-space that has both ends, and in any plane that does.
  claim every other: Half {
    if other.has(from) and other.has(to) { other.has(result) }
  }

  claim every other: Half {
    if other.depth(from) == 0 and other.depth(to) == 0 { other.depth(result) == 0 }
  }

  if @has(to) { return to }
  (m, n) = (-@depth(to), @depth(from))
  stop = mix(m, from, n, to)
  prove every other: Half {
    other.depth(stop) == m * other.depth(from) + n * other.depth(to)
  } by {
    depth_of_mix(other, m, from, n, to)
  }

  stop
}

spec fn mix(m: Int, p: Weights, n: Int, q: Weights) -> Weights {
  Weights { a: m * p.a + n * q.a, b: m * p.b + n * q.b, c: m * p.c + n * q.c }
}

proof fn depth_of_mix(f: Half, m: Int, p: Weights, n: Int, q: Weights) {
  claim f.depth(mix(m, p, n, q)) == m * f.depth(p) + n * f.depth(q)
}

pub spec fn face_excludes(f: Half) -> Bool { f.a < 0 and f.b < 0 and f.c < 0 }

// Whether a plane through one of the triangle's edges keeps it from what two half-spaces share.
pub spec fn edge_excludes(f: Half, g: Half) -> Bool {
  opaque
  sum_excludes(g.b - g.a, f, f.a - f.b, g)
    or sum_excludes(g.c - g.b, f, f.b - f.c, g)
    or sum_excludes(g.a - g.c, f, f.c - f.a, g)
}

pub spec fn sum_excludes(u: Int, f: Half, v: Int, g: Half) -> Bool {
  (a, b, c) = (u * f.a + v * g.a, u * f.b + v * g.b, u * f.c + v * g.c)
  (u > 0 and v > 0 and a < 0 and b < 0 and c < 0) or (u < 0 and v < 0 and a > 0 and b > 0 and c > 0)
}

spec fn may_meet(f: Half, g: Half) -> Bool {
  not (face_excludes(f) or face_excludes(g) or edge_excludes(f, g))
}

// A point in two half-spaces. It's a corner, or the place where an edge leaves the first.
spec fn in_both(f: Half, g: Half) -> Weights {
  opaque

  require may_meet(f, g)
  claim f.has(result) and g.has(result)

  if f.a >= 0 and g.a >= 0 { return Weights { a: 1, b: 0, c: 0 } }
  if f.b >= 0 and g.b >= 0 { return Weights { a: 0, b: 1, c: 0 } }
  if f.c >= 0 and g.c >= 0 { return Weights { a: 0, b: 0, c: 1 } }
  if f.b < 0 <= f.a and f.a * g.b >= f.b * g.a { return Weights { a: -f.b, b: f.a, c: 0 } }
  if f.a < 0 <= f.b and f.b * g.a >= f.a * g.b { return Weights { a: f.b, b: -f.a, c: 0 } }
  if f.c < 0 <= f.b and f.b * g.c >= f.c * g.b { return Weights { a: 0, b: -f.c, c: f.b } }
  if f.b < 0 <= f.c and f.c * g.b >= f.b * g.c { return Weights { a: 0, b: f.c, c: -f.b } }
  if f.a < 0 <= f.c and f.c * g.a >= f.a * g.c { return Weights { a: f.c, b: 0, c: -f.a } }
  prove f.c < 0 <= f.a and f.a * g.c >= f.c * g.a by { unfold edge_excludes(f, g) }
  Weights { a: -f.c, b: 0, c: f.a }
}

// A point that's in all three, or else on the line where the last two's boundaries meet.
spec fn inside_or_on_line(f: Half, g: Half, h: Half) -> Weights {
  opaque

  require may_meet(f, g), may_meet(g, h), may_meet(h, f)
  claim g.has(result) and h.has(result)
  claim f.has(result) or (g.depth(result) == 0 and h.depth(result) == 0)

  corner = in_both(h, f)
  if g.has(corner) { return corner }
  h.walk(g.walk(in_both(g, h), corner), g.walk(in_both(f, g), corner))
}

// The part of the triangle's normal that's along the line where two boundaries meet.
pub spec fn normal(g: Half, h: Half) -> Int {
  opaque
  (g.b - g.a) * (h.c - h.b) - (h.b - h.a) * (g.c - g.b)
}

// How far the triangle's plane is along that normal, from where the three boundaries meet.
pub spec fn offset(f: Half, g: Half, h: Half) -> Int {
  opaque
  normal(g, h) * f.a + normal(h, f) * g.a + normal(f, g) * h.a
}

pub spec fn plane_excludes(f: Half, g: Half, h: Half) -> Bool {
  (u, v, w, d) = (normal(g, h), normal(h, f), normal(f, g), offset(f, g, h))
  (u > 0 and v > 0 and w > 0 and d < 0) or (u < 0 and v < 0 and w < 0 and d > 0)
}

pub spec fn may_all_meet(f: Half, g: Half, h: Half) -> Bool {
  opaque
  may_meet(f, g) and may_meet(g, h) and may_meet(h, f) and not plane_excludes(f, g, h)
}

// A point in three half-spaces.
spec fn in_all(f: Half, g: Half, h: Half) -> Weights {
  opaque

  require may_all_meet(f, g, h)
  claim f.has(result) and g.has(result) and h.has(result)

  p = inside_or_on_line(f, g, h)
  if f.has(p) { return p }
  q = inside_or_on_line(g, h, f)
  if g.has(q) { return q }
  r = inside_or_on_line(h, f, g)
  proof if not h.has(r) { plane_cuts_off(f, g, h, p, q, r) }
  r
}

// A plane that meets all three of those lines outside the half-spaces misses what they share.
proof fn plane_cuts_off(f: Half, g: Half, h: Half, p: Weights, q: Weights, r: Weights) {
  require p.is_valid(), f.depth(p) < 0, g.depth(p) == 0, h.depth(p) == 0
  require q.is_valid(), f.depth(q) == 0, g.depth(q) < 0, h.depth(q) == 0
  require r.is_valid(), f.depth(r) == 0, g.depth(r) == 0, h.depth(r) < 0
  claim plane_excludes(f, g, h)

  // The plane doesn't go through the point where the boundaries meet, so its offset isn't zero.
  determinants_multiply(f, g, h, p, q, r)
  diagonal_is_negative(f.at(p, q, r), g.at(p, q, r), h.at(p, q, r))
  prove normal(g, h) * f.depth(p) == offset(f, g, h) * p.total() by { is_in_plane(f, g, h, p) }
  prove normal(h, f) * g.depth(q) == offset(f, g, h) * q.total() by { is_in_plane(f, g, h, q) }
  prove normal(f, g) * h.depth(r) == offset(f, g, h) * r.total() by { is_in_plane(f, g, h, r) }
  signs_differ(normal(g, h), f.depth(p), offset(f, g, h), p.total())  // The sign at p.
  signs_differ(normal(h, f), g.depth(q), offset(f, g, h), q.total())  // At q.
  signs_differ(normal(f, g), h.depth(r), offset(f, g, h), r.total())  // So all three signs agree.
}

// The same half-space, for the triangle whose corners are p, q and r.
spec fn Half.at(self, p: Weights, q: Weights, r: Weights) -> Half {
  Half { a: @depth(p), b: @depth(q), c: @depth(r) }
}

proof fn determinants_multiply(f: Half, g: Half, h: Half, p: Weights, q: Weights, r: Weights) {
  claim offset(f.at(p, q, r), g.at(p, q, r), h.at(p, q, r))
    == offset(f, g, h) * (
      p.a * (q.b * r.c - q.c * r.b) + p.b * (q.c * r.a - q.a * r.c) + p.c * (q.a * r.b - q.b * r.a)
    )
}

proof fn diagonal_is_negative(f: Half, g: Half, h: Half) {
  require f.a < 0, f.b == 0, f.c == 0, g.a == 0, g.b < 0, g.c == 0, h.a == 0, h.b == 0, h.c < 0
  claim offset(f, g, h) < 0
}

proof fn is_in_plane(f: Half, g: Half, h: Half, p: Weights) {
  claim normal(g, h) * f.depth(p) + normal(h, f) * g.depth(p) + normal(f, g) * h.depth(p)
    == offset(f, g, h) * p.total()
}

proof fn signs_differ(a: Int, negative: Int, b: Int, positive: Int) {
  require negative < 0 < positive, a * negative == b * positive, b != 0
  claim a < 0 < b or b < 0 < a
}

// The space from low to high along an axis on which the triangle's corners are at a, b and c.
pub spec data Layer { a: Int, b: Int, c: Int, low: Int, high: Int }

pub spec type Face = low | high

// Depths behind the high face are measured the other way along the axis.
pub spec fn Face.signed(self, n: Int) -> Int {
  if self is :low { n } else { -n }
}

// The half-space that's behind one of its faces.
pub spec fn Layer.half(self, face: Face) -> Half {
  match face {
    :low => Half { a: @a - @low, b: @b - @low, c: @c - @low }
    :high => Half { a: @high - @a, b: @high - @b, c: @high - @c }
  }
}

pub spec fn Layer.has(self, p: Weights) -> Bool { @half(:low).has(p) and @half(:high).has(p) }

// A point in the layer, between one that isn't below it and one that isn't above it.
pub spec fn Layer.between(self, p: Weights, q: Weights) -> Weights {
  opaque

  require @low <= @high, @half(:low).has(p), @half(:high).has(q)
  claim @has(result)
  claim every other: Half {
    if other.has(p) and other.has(q) { other.has(result) }
  }

  stop = @half(:low).walk(p, q)
  prove @half(:low).depth(stop) + @half(:high).depth(stop) == (@high - @low) * stop.total()
  stop
}

// If a triangle meets the octant behind each of a box's eight corners, then it meets the box.
pub spec fn in_three_layers(xs: Layer, ys: Layer, zs: Layer) -> Weights {
  opaque

  require xs.low <= xs.high, ys.low <= ys.high, zs.low <= zs.high
  require every i: Face, j: Face, k: Face { may_all_meet(xs.half(i), ys.half(j), zs.half(k)) }
  claim xs.has(result) and ys.has(result) and zs.has(result)

  zs.between(in_two_layers(xs, ys, zs.half(:low)), in_two_layers(xs, ys, zs.half(:high)))
}

spec fn in_two_layers(xs: Layer, ys: Layer, h: Half) -> Weights {
  opaque

  require xs.low <= xs.high, ys.low <= ys.high
  require every i: Face, j: Face { may_all_meet(xs.half(i), ys.half(j), h) }
  claim xs.has(result) and ys.has(result) and h.has(result)

  ys.between(in_one_layer(xs, ys.half(:low), h), in_one_layer(xs, ys.half(:high), h))
}

spec fn in_one_layer(xs: Layer, g: Half, h: Half) -> Weights {
  opaque

  require xs.low <= xs.high, every i: Face { may_all_meet(xs.half(i), g, h) }
  claim xs.has(result) and g.has(result) and h.has(result)

  xs.between(in_all(xs.half(:low), g, h), in_all(xs.half(:high), g, h))
}
