// Slow, plain answers for the tests to compare with. They call none of the package's code.
import ./geometry { Triangle }

// The condition that u * self.u + v * self.v <= self.most.
data Limit { u: i128, v: i128, most: i128 }

// Whether some point of the triangle is in the cube, decided with no separating axes.
//
// The triangle's points are a + u * (b - a) + v * (c - a). Its three sides and the cube's six faces
// each limit u and v, and if any point meets all nine limits, then one does where two of them
// cross.
pub fn touches(triangle: Triangle, size: Int, x: Int, y: Int, z: Int) -> Bool {
  Triangle { a, b, c } = triangle
  var limits: List<Limit> = [
    Limit { u: -1, v: 0, most: 0 },
    Limit { u: 0, v: -1, most: 0 },
    Limit { u: 1, v: 1, most: 1 },
  ]

  for (at_a, at_b, at_c, index) in [(a.x, b.x, c.x, x), (a.y, b.y, c.y, y), (a.z, b.z, c.z, z)] {
    u = Int(at_b) - at_a
    v = Int(at_c) - at_a
    limits.push(Limit { u, v, most: (index + 1) * size - at_a })
    limits.push(Limit { u: -u, v: -v, most: at_a - index * size })
  }

  limits.any(p => limits.any(q => {
    // Each pair comes up in both orders, and one of them has a positive divisor.
    divisor = p.u * q.v - p.v * q.u
    u = p.most * q.v - p.v * q.most
    v = p.u * q.most - p.most * q.u
    divisor > 0 and limits.all(limit => limit.u * u + limit.v * v <= limit.most * divisor)
  }))
}

// The sign with which the ray down a column crosses a triangle whose coordinates are under 1,000.
//
// It has no rule for ties. Instead it magnifies the triangle, and really moves the ray a little
// toward +y and far less toward +x, after which the ray can't meet an edge.
pub fn crossing(triangle: Triangle, size: Int, x: Int, y: Int) -> Int {
  scale = 100_000_000
  ray_x = (2 * x + 1) * size * (scale / 2) + 1
  ray_y = (2 * y + 1) * size * (scale / 2) + 10_000
  Triangle { a, b, c } = triangle
  sides = [(a, b), (b, c), (c, a)].map(((from, to)) => {
    (Int(to.x) - from.x) * (ray_y - scale * from.y)
      - (Int(to.y) - from.y) * (ray_x - scale * from.x)
  })

  if sides.all(side => side > 0) { 1 } else if sides.all(side => side < 0) { -1 } else { 0 }
}
