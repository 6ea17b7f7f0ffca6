// Tests the cubes that voxelize finds.
import ./shapes { at, box, cube, cup, inside_out, joined, tetrahedron, tube }

// A column as text, from z = -1 up to z = 9: # is surface, o is interior and . is empty.
fn Voxels.drawn(self, x: Int, y: Int) -> Text {
  List
    .filled_by(11, i => match @kind_at(x, y, i - 1) {
      some(:surface) => "#"
      some(:interior) => "o"
      none => "."
    })
    .join("")
}

test "a box has a shell of surface around its interior" {
  voxels = voxelize(cube(5, 45), 10)
  expect voxels.runs.filter(run => run.x == 1 and run.y <= 1) == [
    Run { x: 1, y: 0, bottom: 0, top: 4, kind: :surface },
    Run { x: 1, y: 1, bottom: 0, top: 0, kind: :surface },
    Run { x: 1, y: 1, bottom: 1, top: 3, kind: :interior },
    Run { x: 1, y: 1, bottom: 4, top: 4, kind: :surface },
  ]

  expect voxels.runs.size == 16 + 9 * 3 and voxels.unbalanced.is_empty()
  expect voxels.drawn(5, 2) == "..........."
}

test "a face in a grid plane marks the cubes on both sides" {
  voxels = voxelize(cube(0, 50), 10)
  expect voxels.drawn(2, 2) == "##ooo##...."
  expect voxels.drawn(-1, 5) == "#######...."
}

test "a box that's inside out fills the same" {
  expect voxelize(inside_out(cube(5, 45)), 10).runs == voxelize(cube(5, 45), 10).runs
}

test "boxes that overlap, nest or coincide fill as their union" {
  expect voxelize(joined([cube(5, 55), cube(25, 85)]), 10).drawn(3, 3) == ".#o#oo#oo#."
  expect voxelize(joined([cube(5, 85), cube(25, 65)]), 10).drawn(4, 4) == ".#o#ooo#o#."
  expect voxelize(joined([cube(5, 45), cube(5, 45)]), 10).drawn(2, 2) == ".#ooo#....."
}

test "a cavity that faces inward stays empty" {
  expect voxelize(joined([cube(5, 85), inside_out(cube(25, 65))]), 10).drawn(4, 4) == ".#o#...#o#."
}

test "parts that face opposite ways fill their overlap, as they do when one is turned round" {
  part = box(at(5, 5, 5), at(45, 45, 65))
  mirrored = Mesh { vertices: part.vertices.map(p => at(p.x, p.y, 90 - p.z)), faces: part.faces }
  voxels = voxelize(joined([part, mirrored]), 10)
  expect voxels.drawn(2, 2) == ".#o#ooo#o#." and voxels.unbalanced.is_empty()
  expect voxelize(joined([part, inside_out(mirrored)]), 10).drawn(2, 2) == ".#o#ooo#o#."
}

test "a cavity is filled where it's in a second cavity, in a second part or in no part" {
  solid = cube(-25, 115)
  cavity = inside_out(cube(5, 65))
  expect voxelize(joined([solid, cavity, inside_out(cube(25, 85))]), 10).drawn(4, 4)
    == "o#.#ooo#.#o"
  expect voxelize(joined([solid, cube(-45, 135), cavity]), 10).drawn(4, 4) == "o#ooooo#ooo"

  // This solid's bounding box holds the cavity, but its slanted face cuts through it.
  slanted =
    tetrahedron([at(-25, -25, -25), at(115, -25, -25), at(-25, 115, -25), at(-25, -25, 115)])
  expect voxelize(joined([slanted, inside_out(box(at(5, 5, -5), at(65, 65, 85)))]), 10).drawn(1, 1)
    == "#..###ooo#."
}

test "an inside-out part that sticks out of another's bounding box is a solid" {
  expect voxelize(joined([cube(-25, 35), inside_out(cube(5, 65))]), 10).drawn(1, 1) == "o#oo#oo#..."
}

test "holes that are right above each other balance, but their edges are listed" {
  var cap = box(at(5, 5, 65), at(35, 35, 85))
  cap.faces.remove_range(0, 2)
  (mesh, drawing) = each((tube(5, 45), "..........."), (joined([cup(5, 35), cap]), ".#ooooooo#."))
  voxels = voxelize(mesh, 10)
  expect voxels.drawn(2, 2) == drawing and voxels.unbalanced.is_empty()
  expect voxels.open_edges.size == 8
}

test "the columns under a hole are reported and left unfilled, and the rest are filled" {
  var mesh = cube(2, 48)
  _ = mesh.faces.pop()
  voxels = voxelize(mesh, 10)
  expect voxels.unbalanced.size == 15 and voxels.unbalanced.all(column => column.y >= column.x)
  expect voxels.drawn(1, 3) == ".#........."
  expect voxels.drawn(2, 2) == ".#...#....."
  expect voxels.drawn(3, 1) == ".#ooo#....."
}

test "the columns under a flipped face are reported" {
  var mesh = cube(2, 48)
  mesh.faces[11] = inside_out(mesh).faces[11]
  voxels = voxelize(mesh, 10)
  expect voxels.unbalanced.size == 15 and voxels.drawn(1, 3) == ".#...#....."
}

test "parts at opposite corners of space cost no more than their columns" {
  voxels = voxelize(joined([cube(0x7fff_fffb, 0x7fff_ffff), cube(-0x8000_0000, -0x7fff_fffc)]), 1)
  expect voxels.runs.size == 2 * (32 + 4 * 3)
  expect voxels.kind_at(-0x8000_0001, -0x8000_0001, -0x8000_0001) == :surface
  expect voxels.kind_at(0x7fff_fffd, 0x7fff_fffd, 0x7fff_fffd) == :interior
  expect voxels.kind_at(Int.min_value(), 0, 0) is none
  expect voxels.kind_at(Int.max_value(), 0, 0) is none
}

test "a tower of the greatest height has three runs down its middle" {
  voxels = voxelize(box(at(0, 0, -0x8000_0000), at(3, 3, 0x7fff_ffff)), 1)
  expect voxels.runs.filter(run => run.x == 1 and run.y == 1).map(run => (run.bottom, run.top))
    == [(-0x8000_0001, -0x8000_0000), (-0x7fff_ffff, 0x7fff_fffd), (0x7fff_fffe, 0x7fff_ffff)]
}

test "a mesh with no faces has no cubes" {
  voxels = voxelize(Mesh { vertices: [at(1, 2, 3)], faces: [] }, 1)
  expect voxels.runs.is_empty() and voxels.unbalanced.is_empty()
  expect voxels.volume() == VolumeBounds { lower: 0, upper: 0 }
}
