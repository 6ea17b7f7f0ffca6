import ./model
import ./shapes { SmallPoint, SmallSize, at, high_end, low_end, triangle }

fn level_of_floor(z: i32, size: CubeSize) -> Index {
  level(triangle(at(0, 0, z), at(99, 0, z), at(0, 99, z)), size, 0, 0)
}

test "a centre that's on a face counts as above it" {
  expect [4, 5, 6].map(z => level_of_floor(i32(z), 10)) == [0, 0, 1]
  expect [-6, -5, -4].map(z => level_of_floor(i32(z), 10)) == [-1, -1, 0]
}

test "an odd cube's centre is between whole units" {
  expect [-2, -1, 1, 2].map(z => level_of_floor(i32(z), 3)) == [-1, 0, 0, 1]
}

test "the largest triangle's height is exact" {
  (a, b) = each(
    (at(high_end, low_end, low_end), at(low_end, high_end, high_end)),
    (at(low_end, high_end, high_end), at(high_end, low_end, low_end)),
  )
  y = each(-0x8000_0000, -1, 0, 0x7fff_fffd)

  // This is in the plane z = y, so it goes through a centre in every column.
  expect level(triangle(at(low_end, low_end, low_end), a, b), 1, low_end, y) == y
}

test "levels agree with a centre that's really moved" (points: [SmallPoint; 3], size: SmallSize) {
  shape = triangle(points[0].point(), points[1].point(), points[2].point())
  for x in -6..=5 {
    for y in -6..=5 {
      if model.crossing(shape, size, x, y) == 0 { continue }
      z = level(shape, size, x, y)
      expect model.centre_winding([shape], size, x, y, z - 1) != 0
      expect model.centre_winding([shape], size, x, y, z) == 0
    }
  }
}
