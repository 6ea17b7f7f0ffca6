// This file is only here for its proofs, which tie the crossings to the overlap test.
import ./crossing { Ray, side }
import ./geometry { CubeSize, Index, Triangle }
import ./rules { Weights, is_in_cube }

// The sweep only tries a ray in the columns that a triangle touches, and takes a crossing to be
// among the cubes that it touches there. This shows that the point where the ray meets the triangle
// is in such a cube.
pub proof fn no_crossing_is_lost(t: Triangle, size: CubeSize, x: Index, y: Index) {
  spec ray = Ray(x, y, size)

  require ray.crossing(t) != 0

  spec point = meeting(ray, t)
  spec z = layer_of(point, t, size)
  claim is_in_cube(point, t, size, x, y, z)
  claim -0x8000_0001 <= z <= 0x7fff_ffff  // It's an Index, as the overlap test's claims need.

  spec total = point.a + point.b + point.c
  prove point.a >= 0 and point.b >= 0 and point.c >= 0 and total > 0
  prove 2 * (point.a * t.a.x + point.b * t.b.x + point.c * t.c.x) == ray.x * total
  prove 2 * (point.a * t.a.y + point.b * t.b.y + point.c * t.c.y) == ray.y * total
}

// The point where a ray meets a triangle that it crosses.
spec fn meeting(ray: Ray, t: Triangle) -> Weights {
  (a, b, c) = (side(ray, t.b, t.c), side(ray, t.c, t.a), side(ray, t.a, t.b))
  if a + b + c > 0 { Weights { a, b, c } } else { Weights { a: -a, b: -b, c: -c } }
}

spec fn layer_of(p: Weights, t: Triangle, size: Int) -> Int {
  scale = (p.a + p.b + p.c) * size
  if scale > 0 { (p.a * t.a.z + p.b * t.b.z + p.c * t.c.z).floor_div(scale) } else { 0 }
}
