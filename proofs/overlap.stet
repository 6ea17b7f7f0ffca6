// Why the 13 axes are the right test.

part of overlap

proof fn the_axes_decide(t: Triangle, size: Int, x: Int, y: Int, z: Int) {
  require size > 0
  claim touches(t, size, x, y, z) == not is_separated(t, size, x, y, z)

  if is_separated(t, size, x, y, z) {
    // The surface has no gaps: by no_axis_separates, a cube that's ruled out has no point.
    prove every p: Weights { not is_in_cube(p, t, size, x, y, z) }
  } else {
    prove is_in_cube(shared_point(t, size, x, y, z), t, size, x, y, z)
  }
}

pub proof fn touched_cubes_are_in_space(t: Triangle, size: CubeSize, x: Index, y: Index, z: Index) {
  require touches(t, size, x, y, z)
  claim is_in_space(x, size) and is_in_space(y, size) and is_in_space(z, size)

  the_axes_decide(t, size, x, y, z)
}

// Along any axis at all, the point's shadow is in both the triangle's and the cube's.
proof fn no_axis_separates(
  u: Int,
  v: Int,
  w: Int,
  p: Weights,
  t: Triangle,
  size: Int,
  x: Int,
  y: Int,
  z: Int,
) {
  about separates(u, v, w, t, size, x, y, z), is_in_cube(p, t, size, x, y, z)

  require is_in_cube(p, t, size, x, y, z)

  claim not separates(u, v, w, t, size, x, y, z)

  layer_shadow(u, p, t.a.x, t.b.x, t.c.x, size, x)
  layer_shadow(v, p, t.a.y, t.b.y, t.c.y, size, y)
  layer_shadow(w, p, t.a.z, t.b.z, t.c.z, size, z)
  mean_is_between(
    p,
    u * t.a.x + v * t.a.y + w * t.a.z,
    u * t.b.x + v * t.b.y + w * t.b.z,
    u * t.c.x + v * t.c.y + w * t.c.z,
    (u * x + v * y + w * z + min(u, 0) + min(v, 0) + min(w, 0)) * size,
    (u * x + v * y + w * z + max(u, 0) + max(v, 0) + max(w, 0)) * size,
  )
}

proof fn layer_shadow(u: Int, p: Weights, a: Int, b: Int, c: Int, size: Int, n: Int) {
  require is_in_layer(p, a, b, c, size, n)

  spec total = p.a + p.b + p.c
  claim (u * n + min(u, 0)) * size * total
    <= u * (p.a * a + p.b * b + p.c * c)
    <= (u * n + max(u, 0)) * size * total
}

proof fn mean_is_between(p: Weights, a: Int, b: Int, c: Int, low: Int, high: Int) {
  spec total = p.a + p.b + p.c

  require p.a >= 0, p.b >= 0, p.c >= 0, total > 0
  require low * total <= p.a * a + p.b * b + p.c * c <= high * total

  claim not are_apart(a, b, c, low, high)
}

// A point of the triangle in a cube that no axis separates from it.
spec fn shared_point(t: Triangle, size: Int, x: Int, y: Int, z: Int) -> Weights {
  opaque

  require size > 0, not is_separated(t, size, x, y, z)
  claim is_in_cube(result, t, size, x, y, z)

  (xs, ys, zs) = layers(t, size, x, y, z)
  prove every i: Face, j: Face, k: Face { may_all_meet(xs.half(i), ys.half(j), zs.half(k)) } by {
    no_corner_is_excluded(t, size, x, y, z, i, j, k)
  }

  point = octant.in_three_layers(xs, ys, zs)
  proof is_between_faces(point, t.a.x, t.b.x, t.c.x, size, x)
  proof is_between_faces(point, t.a.y, t.b.y, t.c.y, size, y)
  proof is_between_faces(point, t.a.z, t.b.z, t.c.z, size, z)
  point
}

spec fn layer(a: Int, b: Int, c: Int, size: Int, n: Int) -> Layer {
  Layer { a, b, c, low: n * size, high: (n + 1) * size }
}

spec fn layers(t: Triangle, size: Int, x: Int, y: Int, z: Int) -> (Layer, Layer, Layer) {
  (
    layer(t.a.x, t.b.x, t.c.x, size, x),
    layer(t.a.y, t.b.y, t.c.y, size, y),
    layer(t.a.z, t.b.z, t.c.z, size, z),
  )
}

proof fn is_between_faces(p: Weights, a: Int, b: Int, c: Int, size: Int, n: Int) {
  require layer(a, b, c, size, n).has(p)
  claim p.is_valid() and is_in_layer(p, a, b, c, size, n)
}

// Whatever kept the triangle from the octant behind a corner of the cube would be one of the 13
// axes.
proof fn no_corner_is_excluded(
  t: Triangle,
  size: Int,
  x: Int,
  y: Int,
  z: Int,
  i: Face,
  j: Face,
  k: Face,
) {
  require not is_separated(t, size, x, y, z)

  spec f = layers(t, size, x, y, z).0.half(i)
  spec g = layers(t, size, x, y, z).1.half(j)
  spec h = layers(t, size, x, y, z).2.half(k)
  claim may_all_meet(f, g, h)

  (xs, ys, zs) = layers(t, size, x, y, z)
  prove not edges_part(xs, ys) and not edges_part(ys, zs) and not edges_part(zs, xs) by {
    no_edges_part(t, size, x, y, z)
  }

  no_edge_excludes(xs, ys, i, j)  // As it's seen along z.
  no_edge_excludes(ys, zs, j, k)  // Along x.
  no_edge_excludes(zs, xs, k, i)  // Along y.
  Triangle { a, b, c } = t
  u = (b.y - a.y) * (c.z - b.z) - (b.z - a.z) * (c.y - b.y)
  v = (b.z - a.z) * (c.x - b.x) - (b.x - a.x) * (c.z - b.z)
  w = (b.x - a.x) * (c.y - b.y) - (b.y - a.y) * (c.x - b.x)
  prove u == normal(ys.half(:low), zs.half(:low))
  prove v == normal(zs.half(:low), xs.half(:low))  // The two tests use the same normal.
  prove w == normal(xs.half(:low), ys.half(:low))  // In all three components.
  separates_layers(u, v, w, t, size, x, y, z)
  no_plane_excludes(xs, ys, zs, i, j, k)
}

// `separates`, in terms of the cube's layers, so that one lemma serves for any two of them.
spec fn parts(u: Int, xs: Layer, v: Int, ys: Layer, w: Int, zs: Layer) -> Bool {
  opaque
  are_apart(
    u * xs.a + v * ys.a + w * zs.a,
    u * xs.b + v * ys.b + w * zs.b,
    u * xs.c + v * ys.c + w * zs.c,
    least(u, xs) + least(v, ys) + least(w, zs),
    -(least(-u, xs) + least(-v, ys) + least(-w, zs)),
  )
}

spec fn least(u: Int, xs: Layer) -> Int {
  if u >= 0 { u * xs.low } else { u * xs.high }
}

// The same for an axis that's square to the third layer's.
spec fn parts_pair(u: Int, xs: Layer, v: Int, ys: Layer) -> Bool {
  opaque
  parts(u, xs, v, ys, 0, ys)
}

spec fn edges_part(xs: Layer, ys: Layer) -> Bool {
  parts_pair(ys.b - ys.a, xs, xs.a - xs.b, ys)
    or parts_pair(ys.c - ys.b, xs, xs.b - xs.c, ys)
    or parts_pair(ys.a - ys.c, xs, xs.c - xs.a, ys)
}

proof fn separates_layers(u: Int, v: Int, w: Int, t: Triangle, size: Int, x: Int, y: Int, z: Int) {
  spec all = layers(t, size, x, y, z)
  claim separates(u, v, w, t, size, x, y, z) == parts(u, all.0, v, all.1, w, all.2)
}

proof fn separates_pairs(u: Int, v: Int, t: Triangle, size: Int, x: Int, y: Int, z: Int) {
  spec all = layers(t, size, x, y, z)
  claim separates(u, v, 0, t, size, x, y, z) == parts_pair(u, all.0, v, all.1)
  claim separates(0, u, v, t, size, x, y, z) == parts_pair(u, all.1, v, all.2)
  claim separates(v, 0, u, t, size, x, y, z) == parts_pair(u, all.2, v, all.0)

  separates_layers(u, v, 0, t, size, x, y, z)
  separates_layers(0, u, v, t, size, x, y, z)
  separates_layers(v, 0, u, t, size, x, y, z)
}

proof fn no_edges_part(t: Triangle, size: Int, x: Int, y: Int, z: Int) {
  require not is_separated(t, size, x, y, z)

  spec all = layers(t, size, x, y, z)
  claim not edges_part(all.0, all.1)
    and not edges_part(all.1, all.2)
    and not edges_part(all.2, all.0)

  prove every u: Int, v: Int {
    separates(u, v, 0, t, size, x, y, z) == parts_pair(u, all.0, v, all.1)
      and separates(0, u, v, t, size, x, y, z) == parts_pair(u, all.1, v, all.2)
      and separates(v, 0, u, t, size, x, y, z) == parts_pair(u, all.2, v, all.0)
  } by {
    separates_pairs(u, v, t, size, x, y, z)
  }
}

proof fn no_edge_excludes(xs: Layer, ys: Layer, i: Face, j: Face) {
  require not edges_part(xs, ys)
  claim not edge_excludes(xs.half(i), ys.half(j))

  (f, g) = (xs.half(i), ys.half(j))
  prove not sum_excludes(g.b - g.a, f, f.a - f.b, g) by {
    no_sum_excludes(ys.b - ys.a, xs, xs.a - xs.b, ys, i, j)
  }

  prove not sum_excludes(g.c - g.b, f, f.b - f.c, g) by {
    no_sum_excludes(ys.c - ys.b, xs, xs.b - xs.c, ys, i, j)
  }

  prove not sum_excludes(g.a - g.c, f, f.c - f.a, g) by {
    no_sum_excludes(ys.a - ys.c, xs, xs.c - xs.a, ys, i, j)
  }
}

proof fn no_sum_excludes(u: Int, xs: Layer, v: Int, ys: Layer, i: Face, j: Face) {
  require not parts_pair(u, xs, v, ys)
  claim not sum_excludes(j.signed(u), xs.half(i), i.signed(v), ys.half(j))
}

proof fn no_plane_excludes(xs: Layer, ys: Layer, zs: Layer, i: Face, j: Face, k: Face) {
  spec u = normal(ys.half(:low), zs.half(:low))
  spec v = normal(zs.half(:low), xs.half(:low))
  spec w = normal(xs.half(:low), ys.half(:low))

  require not parts(u, xs, v, ys, w, zs)

  claim not plane_excludes(xs.half(i), ys.half(j), zs.half(k))

  normal_flips(ys, zs, j, k)
  normal_flips(zs, xs, k, i)
  normal_flips(xs, ys, i, j)
  prove u * xs.a + v * ys.a + w * zs.a == u * xs.b + v * ys.b + w * zs.b
  prove u * xs.a + v * ys.a + w * zs.a == u * xs.c + v * ys.c + w * zs.c
}

proof fn normal_flips(xs: Layer, ys: Layer, i: Face, j: Face) {
  claim normal(xs.half(i), ys.half(j)) == i.signed(j.signed(normal(xs.half(:low), ys.half(:low))))
}

proof fn a_span_is_counted(span: Span, end: Int) {
  require first_index <= end
  decreases end - first_index
  claim range_list(first_index, end).count(n => span.first <= n <= span.last)
    == max(min(end, span.last + 1) - span.first, 0)

  if end > first_index { a_span_is_counted(span, end - 1) }
}
