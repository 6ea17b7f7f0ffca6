// What the claims mean by the spec's words. Nothing here is built, or knows of axes, rows or runs.
import ./geometry { Triangle }

// A point of a triangle, as the weighted mean of its corners.
pub spec data Weights { a: Int, b: Int, c: Int }

pub spec fn Weights.total(self) -> Int { @a + @b + @c }

pub spec fn Weights.is_valid(self) -> Bool { @a >= 0 and @b >= 0 and @c >= 0 and @total() > 0 }

// Whether that point is in cube (x, y, z).
pub spec fn is_in_cube(p: Weights, t: Triangle, size: Int, x: Int, y: Int, z: Int) -> Bool {
  p.is_valid()
    and is_in_layer(p, t.a.x, t.b.x, t.c.x, size, x)
    and is_in_layer(p, t.a.y, t.b.y, t.c.y, size, y)
    and is_in_layer(p, t.a.z, t.b.z, t.c.z, size, z)
}

// The same along one axis, on which the corners are at a, b and c.
pub spec fn is_in_layer(p: Weights, a: Int, b: Int, c: Int, size: Int, n: Int) -> Bool {
  n * size * p.total() <= p.a * a + p.b * b + p.c * c <= (n + 1) * size * p.total()
}

// Whether some point of a triangle is in cube (x, y, z).
pub spec fn touches(t: Triangle, size: Int, x: Int, y: Int, z: Int) -> Bool {
  opaque
  any p: Weights { is_in_cube(p, t, size, x, y, z) }
}
