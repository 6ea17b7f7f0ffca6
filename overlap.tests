import ./model
import ./shapes { SmallPoint, SmallSize, at, triangle }

// Calls visit with the y of each column at this x that the triangle touches, and with the cubes
// that it touches there.
fn Outline.each_column(self, x: Index, visit: fn(Index, Span)) {
  ys = @columns_at(x) else return
  for y in ys.first..=ys.last {
    if @cubes_at(x, y) is some(zs) { visit(y, zs) }
  }
}

fn touched(shape: Triangle, size: CubeSize) -> List<(Int, Int, Int)> {
  outline = Outline(shape, size)
  var cubes = List<(Int, Int, Int)>()
  for x in outline.xs.first..=outline.xs.last {
    outline.each_column(x, (y, zs) => {
      for z in zs.first..=zs.last { cubes.push((x, y, z)) }
    })
  }

  cubes
}

// What the model says of each cube that's at most `reach` cubes from the origin.
fn touched_in_model(shape: Triangle, size: Int, reach: Int) -> List<(Int, Int, Int)> {
  var cubes = List<(Int, Int, Int)>()
  for x in -reach - 1..=reach {
    for y in -reach - 1..=reach {
      for z in -reach - 1..=reach {
        if model.touches(shape, size, x, y, z) { cubes.push((x, y, z)) }
      }
    }
  }

  cubes
}

test "a point touches one cube, or all those that share the face, edge or corner that it's on" {
  (point, count) = each((at(1, 1, 1), 1), (at(0, 1, 1), 2), (at(0, -2, 1), 4), (at(2, 0, -2), 8))
  expect touched(triangle(point, point, point), 2).size == count
}

test "a triangle that grazes a corner touches the cube, and one a unit away doesn't" {
  expect touched(triangle(at(30, 0, 0), at(0, 30, 0), at(0, 0, 30)), 10).has((0, 0, 0))
  expect not touched(triangle(at(31, 0, 0), at(0, 30, 0), at(0, 0, 30)), 10).has((0, 0, 0))
}

test "a segment touches only the cubes along it" {
  segment = triangle(at(1, 1, 1), at(25, 13, 1), at(13, 7, 1))
  expect touched(segment, 10) == [(0, 0, 0), (1, 0, 0), (1, 1, 0), (2, 1, 0)]
}

test "a row or a column that the triangle misses has no cubes" {
  outline = Outline(triangle(at(1, 1, 1), at(38, 1, 38), at(1, 38, 5)), 10)
  outline.each_column(each(-1, 4), (_, _) => { expect false })
  expect outline.cubes_at(9, 0) is none
}

test "a wall of the greatest height is one span" {
  wall = triangle(at(0, 0, -0x8000_0000), at(0, 0, 0x7fff_ffff), at(1, 0, 0))
  expect Outline(wall, 1).cubes_at(0, 0) == Span { first: -0x8000_0001, last: 0x7fff_ffff }
}

test "small triangles touch the model's cubes" (points: [SmallPoint; 3], size: SmallSize) {
  shape = triangle(points[0].point(), points[1].point(), points[2].point())
  expect touched(shape, size) == touched_in_model(shape, size, 5 / size)
}

type HugeSize = Int where 0x3000_0000 <= it <= 0x7fff_ffff

test "huge triangles touch the model's cubes" (shape: Triangle, size: HugeSize) {
  expect touched(shape, size) == touched_in_model(shape, size, 0x8000_0000 / size)
}

test "a span ends where the model's does, at any scale" (shape: Triangle, size: CubeSize) {
  outline = Outline(shape, size)
  x = (outline.xs.first + outline.xs.last) / 2
  ys = outline.columns_at(x) else panic("a triangle touches each row between its ends")
  for y in [ys.first, (ys.first + ys.last) / 2, ys.last] {
    zs = outline.cubes_at(x, y) else panic("a triangle touches each column in its shadow")
    for z in [zs.first - 1, zs.first, zs.last, zs.last + 1] {
      expect model.touches(shape, size, x, y, z) == (zs.first <= z <= zs.last)
    }
  }
}
