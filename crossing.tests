import ./model
import ./shapes { SmallPoint, SmallSize, at, high_end, low_end, triangle }

test "a ray enters a triangle that faces up, and leaves by one that faces down" {
  (a, b, c) = (at(0, 0, 0), at(9, 0, 3), at(0, 9, 5))
  expect Ray(0, 0, 2).crossing(triangle(a, b, c)) == 1
  expect Ray(0, 0, 2).crossing(triangle(a, c, b)) == -1
  expect Ray(3, 3, 2).crossing(triangle(a, b, c)) == 0
}

test "a ray that runs down a wall doesn't cross it" {
  wall = each(
    triangle(at(-4, 1, 0), at(4, 1, 0), at(0, 1, 9)),
    triangle(at(1, -4, 0), at(1, 4, 0), at(1, 0, 9)),
    triangle(at(1, 1, 0), at(4, 4, 0), at(1, 1, 9)),
  )

  expect Ray(0, 0, 2).crossing(wall) == 0
}

test "a ray through a shared edge or vertex crosses just one triangle of a fan" {
  // The rays go through the hub, through each of the eight spokes, and between the spokes.
  ray = Ray(each(-2..=2), each(-2..=2), 2)
  rim = [(9, 1), (9, 9), (1, 9), (-7, 9), (-7, 1), (-7, -7), (1, -7), (9, -7)].map(
    ((x, y)) => at(i32(x), i32(y), 0)
  )
  signs = List.filled_by(8, i => ray.crossing(triangle(at(1, 1, 5), rim[i], rim[(i + 1) % 8])))
  expect signs.sorted() == [0, 0, 0, 0, 0, 0, 0, 1]
}

test "the largest triangle's edge is exact to half a unit" {
  half = triangle(at(low_end, low_end, 0), at(high_end, low_end, 0), at(high_end, high_end, 0))
  expect Ray(0x7fff_fffe, 0x7fff_fffd, 1).crossing(half) == 1
  expect Ray(0x7fff_fffd, 0x7fff_fffe, 1).crossing(half) == 0
}

test "crossings agree with a ray that's really moved" (points: [SmallPoint; 3], size: SmallSize) {
  shape = triangle(points[0].point(), points[1].point(), points[2].point())
  for x in -6..=5 {
    for y in -6..=5 {
      expect Ray(x, y, size).crossing(shape) == model.crossing(shape, size, x, y)
    }
  }
}
