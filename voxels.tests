import random
import ./model
import ./shapes { at, box, cube, fat_corners, inside_out, joined, tetrahedron }

// A column as text, from z = -1 up to z = 9: # is surface, o is interior and . is empty.
fn Voxels.drawn(self, x: Int, y: Int) -> Text {
  List
    .filled_by(11, i => match @kind_at(x, y, i - 1) {
      some(:surface) => "#"
      some(:interior) => "o"
      none => "."
    })
    .join("")
}

test "a box has a shell of surface around its interior" {
  voxels = voxelize(cube(5, 45), 10)
  expect voxels.runs.filter(run => run.x == 1 and run.y <= 1) == [
    Run { x: 1, y: 0, bottom: 0, top: 4, kind: :surface },
    Run { x: 1, y: 1, bottom: 0, top: 0, kind: :surface },
    Run { x: 1, y: 1, bottom: 1, top: 3, kind: :interior },
    Run { x: 1, y: 1, bottom: 4, top: 4, kind: :surface },
  ]

  expect voxels.runs.size == 16 + 9 * 3 and voxels.unbalanced.is_empty()
  expect voxels.drawn(5, 2) == "..........."
}

test "a face in a grid plane marks the cubes on both sides" {
  voxels = voxelize(cube(0, 50), 10)
  expect voxels.drawn(2, 2) == "##ooo##...."
  expect voxels.drawn(-1, 5) == "#######...."
}

test "a box that's inside out fills the same" {
  expect voxelize(inside_out(cube(5, 45)), 10).runs == voxelize(cube(5, 45), 10).runs
}

test "boxes that overlap, nest or coincide fill as their union" {
  expect voxelize(joined([cube(5, 55), cube(25, 85)]), 10).drawn(3, 3) == ".#o#oo#oo#."
  expect voxelize(joined([cube(5, 85), cube(25, 65)]), 10).drawn(4, 4) == ".#o#ooo#o#."
  expect voxelize(joined([cube(5, 45), cube(5, 45)]), 10).drawn(2, 2) == ".#ooo#....."
}

test "a cavity that faces inward stays empty" {
  expect voxelize(joined([cube(5, 85), inside_out(cube(25, 65))]), 10).drawn(4, 4) == ".#o#...#o#."
}

test "the columns under a hole are reported and left unfilled, and the rest are filled" {
  var mesh = cube(2, 48)
  _ = mesh.faces.pop()
  voxels = voxelize(mesh, 10)
  expect voxels.unbalanced.size == 15 and voxels.unbalanced.all(column => column.y >= column.x)
  expect voxels.drawn(1, 3) == ".#........."
  expect voxels.drawn(2, 2) == ".#...#....."
  expect voxels.drawn(3, 1) == ".#ooo#....."
}

test "the columns under a flipped face are reported" {
  var mesh = cube(2, 48)
  mesh.faces[11] = inside_out(mesh).faces[11]
  voxels = voxelize(mesh, 10)
  expect voxels.unbalanced.size == 15 and voxels.drawn(1, 3) == ".#...#....."
}

test "parts at opposite corners of space cost no more than their columns" {
  voxels = voxelize(joined([cube(0x7fff_fffb, 0x7fff_ffff), cube(-0x8000_0000, -0x7fff_fffc)]), 1)
  expect voxels.runs.size == 2 * (32 + 4 * 3)
  expect voxels.kind_at(-0x8000_0001, -0x8000_0001, -0x8000_0001) == :surface
  expect voxels.kind_at(0x7fff_fffd, 0x7fff_fffd, 0x7fff_fffd) == :interior
  expect voxels.kind_at(Int.min_value(), 0, 0) is none
  expect voxels.kind_at(Int.max_value(), 0, 0) is none
}

test "a tower of the greatest height has three runs down its middle" {
  voxels = voxelize(box(at(0, 0, -0x8000_0000), at(3, 3, 0x7fff_ffff)), 1)
  expect voxels.runs.filter(run => run.x == 1 and run.y == 1).map(run => (run.bottom, run.top))
    == [(-0x8000_0001, -0x8000_0000), (-0x7fff_ffff, 0x7fff_fffd), (0x7fff_fffe, 0x7fff_ffff)]
}

test "a box's volume is between that of its interior and that of all its cubes" {
  voxels = voxelize(cube(5, 45), 10)
  expect voxels.count(:interior) == 27 and voxels.count(:surface) == 98
  expect voxels.volume() == VolumeBounds { lower: 27_000, upper: 125_000 }
}

test "a box with no lid has no lower bound, and keeps its upper one" {
  var mesh = cube(5, 45)
  mesh.faces.truncate(10)
  expect voxelize(mesh, 10).volume() == VolumeBounds { lower: 0, upper: 125_000 }
}

test "the volume of all of space is exact" {
  volume = voxelize(cube(-0x8000_0000, 0x7fff_ffff), 0x7fff_ffff).volume()
  width = i128(4 * 0x7fff_ffff)
  expect volume.upper == width * width * width
}

test "a tetrahedron's true volume is within the bounds, at any scale" (seed: u64) {
  var rng = random.new(seed)
  size = [1, 2, 7, 0x0800_0000][rng.below(4)]
  [a, b, c, d] = fat_corners(edit rng, 12 * size)
  volume = voxelize(tetrahedron([a, b, c, d]), size).volume()
  expect 0 < 6 * volume.lower <= model.six_volumes(a, b, c, d).abs() <= 6 * volume.upper
}

test "a mesh with no faces has no cubes" {
  voxels = voxelize(Mesh { vertices: [at(1, 2, 3)], faces: [] }, 1)
  expect voxels.runs.is_empty() and voxels.unbalanced.is_empty()
  expect voxels.volume() == VolumeBounds { lower: 0, upper: 0 }
}

test "a cube size that's out of range is refused" {
  size = each(0, -1, 0x8000_0000)
  expect voxelize(cube(0, 9), size) fails :bad_cube_size(size)
}

test "a face that uses a missing vertex is refused" {
  vertex = each(-1, 8)
  var mesh = cube(0, 9)
  mesh.faces[5][each(0..3)] = vertex
  expect voxelize(mesh, 1) fails :no_such_vertex(5, vertex)
}

test "a problem says what to mend" {
  expect "{Problem.bad_cube_size(0)}" == "the cube size is 0, but has to be from 1 to 2147483647"
  expect "{Problem.no_such_vertex(5, 8)}" == "face 5 uses vertex 8, which doesn't exist"
}
