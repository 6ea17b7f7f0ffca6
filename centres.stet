// Finds the cubes whose centres are inside a mesh.

import ./crossing { Ray }
import ./geometry { CubeSize, Index, Point, Triangle }

// The lowest cube whose centre isn't below the point where a ray crosses a triangle. So a centre
// that's on the triangle counts as above it.
fn level(ray: Ray, t: Triangle, size: CubeSize) -> Index {
  proved require ray.crossing(t) != 0

  // That point is the mean of the corners, each weighted by the area across the ray from it.
  (a, b, c) = (area(ray, t.b, t.c), area(ray, t.c, t.a), area(ray, t.a, t.b))
  (height, total) = (a * t.a.z + b * t.b.z + c * t.c.z, a + b + c)
  Int((2 * height + size * total - 1).floor_div(2 * size * total))
}

// Four times the area between a ray and an edge, as they're seen from above.
fn area(ray: Ray, p: Point, q: Point) -> i128 {
  (width, rise) = (i128(q.x) - p.x, i128(q.y) - p.y)
  (width * (i128(ray.y) - 2 * i128(p.y)) - rise * (i128(ray.x) - 2 * i128(p.x))).abs()
}
