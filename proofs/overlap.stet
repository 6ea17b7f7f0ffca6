// Why the 13 axes are the right test.

part of overlap

// The surface has no gaps: a cube that holds any point of a triangle is never ruled out.
pub proof fn no_touched_cube_is_missed(p: Weights, t: Triangle, size: Int, x: Int, y: Int, z: Int) {
  require is_in_cube(p, t, size, x, y, z)
  claim not is_separated(t, size, x, y, z)
}

// Along any axis at all, the point's shadow is in both the triangle's and the cube's.
proof fn no_axis_separates(
  u: Int,
  v: Int,
  w: Int,
  p: Weights,
  t: Triangle,
  size: Int,
  x: Int,
  y: Int,
  z: Int,
) {
  about separates(u, v, w, t, size, x, y, z), is_in_cube(p, t, size, x, y, z)

  require is_in_cube(p, t, size, x, y, z)

  claim not separates(u, v, w, t, size, x, y, z)

  layer_shadow(u, p, t.a.x, t.b.x, t.c.x, size, x)
  layer_shadow(v, p, t.a.y, t.b.y, t.c.y, size, y)
  layer_shadow(w, p, t.a.z, t.b.z, t.c.z, size, z)
  mean_is_between(
    p,
    u * t.a.x + v * t.a.y + w * t.a.z,
    u * t.b.x + v * t.b.y + w * t.b.z,
    u * t.c.x + v * t.c.y + w * t.c.z,
    (u * x + v * y + w * z + min(u, 0) + min(v, 0) + min(w, 0)) * size,
    (u * x + v * y + w * z + max(u, 0) + max(v, 0) + max(w, 0)) * size,
  )
}

proof fn layer_shadow(u: Int, p: Weights, a: Int, b: Int, c: Int, size: Int, n: Int) {
  require is_in_layer(p, a, b, c, size, n)

  spec total = p.a + p.b + p.c
  claim (u * n + min(u, 0)) * size * total
    <= u * (p.a * a + p.b * b + p.c * c)
    <= (u * n + max(u, 0)) * size * total
}

proof fn mean_is_between(p: Weights, a: Int, b: Int, c: Int, low: Int, high: Int) {
  spec total = p.a + p.b + p.c

  require p.a >= 0, p.b >= 0, p.c >= 0, total > 0
  require low * total <= p.a * a + p.b * b + p.c * c <= high * total

  claim not are_apart(a, b, c, low, high)
}
