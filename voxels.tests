import random
import ./model { Block }
import ./shapes { at, box, cube, cup, fat_corners, inside_out, joined, tetrahedron, tube }

// A column as text, from z = -1 up to z = 9: # is surface, o is interior and . is empty.
fn Voxels.drawn(self, x: Int, y: Int) -> Text {
  List
    .filled_by(11, i => match @kind_at(x, y, i - 1) {
      some(:surface) => "#"
      some(:interior) => "o"
      none => "."
    })
    .join("")
}

test "a box has a shell of surface around its interior" {
  voxels = voxelize(cube(5, 45), 10)
  expect voxels.runs.filter(run => run.x == 1 and run.y <= 1) == [
    Run { x: 1, y: 0, bottom: 0, top: 4, kind: :surface },
    Run { x: 1, y: 1, bottom: 0, top: 0, kind: :surface },
    Run { x: 1, y: 1, bottom: 1, top: 3, kind: :interior },
    Run { x: 1, y: 1, bottom: 4, top: 4, kind: :surface },
  ]

  expect voxels.runs.size == 16 + 9 * 3 and voxels.unbalanced.is_empty()
  expect voxels.drawn(5, 2) == "..........."
}

test "a face in a grid plane marks the cubes on both sides" {
  voxels = voxelize(cube(0, 50), 10)
  expect voxels.drawn(2, 2) == "##ooo##...."
  expect voxels.drawn(-1, 5) == "#######...."
}

test "a box that's inside out fills the same" {
  expect voxelize(inside_out(cube(5, 45)), 10).runs == voxelize(cube(5, 45), 10).runs
}

test "boxes that overlap, nest or coincide fill as their union" {
  expect voxelize(joined([cube(5, 55), cube(25, 85)]), 10).drawn(3, 3) == ".#o#oo#oo#."
  expect voxelize(joined([cube(5, 85), cube(25, 65)]), 10).drawn(4, 4) == ".#o#ooo#o#."
  expect voxelize(joined([cube(5, 45), cube(5, 45)]), 10).drawn(2, 2) == ".#ooo#....."
}

test "a cavity that faces inward stays empty" {
  expect voxelize(joined([cube(5, 85), inside_out(cube(25, 65))]), 10).drawn(4, 4) == ".#o#...#o#."
}

test "parts that face opposite ways fill their overlap, as they do when one is turned round" {
  part = box(at(5, 5, 5), at(45, 45, 65))
  mirrored = Mesh { vertices: part.vertices.map(p => at(p.x, p.y, 90 - p.z)), faces: part.faces }
  voxels = voxelize(joined([part, mirrored]), 10)
  expect voxels.drawn(2, 2) == ".#o#ooo#o#." and voxels.unbalanced.is_empty()
  expect voxelize(joined([part, inside_out(mirrored)]), 10).drawn(2, 2) == ".#o#ooo#o#."
}

test "a cavity is filled where it's in a second cavity, in a second part or in no part" {
  solid = cube(-25, 115)
  cavity = inside_out(cube(5, 65))
  expect voxelize(joined([solid, cavity, inside_out(cube(25, 85))]), 10).drawn(4, 4)
    == "o#.#ooo#.#o"
  expect voxelize(joined([solid, cube(-45, 135), cavity]), 10).drawn(4, 4) == "o#ooooo#ooo"

  // This solid's bounding box holds the cavity, but its slanted face cuts through it.
  slanted =
    tetrahedron([at(-25, -25, -25), at(115, -25, -25), at(-25, 115, -25), at(-25, -25, 115)])
  expect voxelize(joined([slanted, inside_out(box(at(5, 5, -5), at(65, 65, 85)))]), 10).drawn(1, 1)
    == "#..###ooo#."
}

test "an inside-out part that sticks out of another's bounding box is a solid" {
  expect voxelize(joined([cube(-25, 35), inside_out(cube(5, 65))]), 10).drawn(1, 1) == "o#oo#oo#..."
}

test "holes that are right above each other balance, but their edges are listed" {
  var cap = box(at(5, 5, 65), at(35, 35, 85))
  cap.faces.remove_range(0, 2)
  (mesh, drawing) = each((tube(5, 45), "..........."), (joined([cup(5, 35), cap]), ".#ooooooo#."))
  voxels = voxelize(mesh, 10)
  expect voxels.drawn(2, 2) == drawing and voxels.unbalanced.is_empty()
  expect voxels.open_edges.size == 8
}

test "the columns under a hole are reported and left unfilled, and the rest are filled" {
  var mesh = cube(2, 48)
  _ = mesh.faces.pop()
  voxels = voxelize(mesh, 10)
  expect voxels.unbalanced.size == 15 and voxels.unbalanced.all(column => column.y >= column.x)
  expect voxels.drawn(1, 3) == ".#........."
  expect voxels.drawn(2, 2) == ".#...#....."
  expect voxels.drawn(3, 1) == ".#ooo#....."
}

test "the columns under a flipped face are reported" {
  var mesh = cube(2, 48)
  mesh.faces[11] = inside_out(mesh).faces[11]
  voxels = voxelize(mesh, 10)
  expect voxels.unbalanced.size == 15 and voxels.drawn(1, 3) == ".#...#....."
}

test "parts at opposite corners of space cost no more than their columns" {
  voxels = voxelize(joined([cube(0x7fff_fffb, 0x7fff_ffff), cube(-0x8000_0000, -0x7fff_fffc)]), 1)
  expect voxels.runs.size == 2 * (32 + 4 * 3)
  expect voxels.kind_at(-0x8000_0001, -0x8000_0001, -0x8000_0001) == :surface
  expect voxels.kind_at(0x7fff_fffd, 0x7fff_fffd, 0x7fff_fffd) == :interior
  expect voxels.kind_at(Int.min_value(), 0, 0) is none
  expect voxels.kind_at(Int.max_value(), 0, 0) is none
}

test "a tower of the greatest height has three runs down its middle" {
  voxels = voxelize(box(at(0, 0, -0x8000_0000), at(3, 3, 0x7fff_ffff)), 1)
  expect voxels.runs.filter(run => run.x == 1 and run.y == 1).map(run => (run.bottom, run.top))
    == [(-0x8000_0001, -0x8000_0000), (-0x7fff_ffff, 0x7fff_fffd), (0x7fff_fffe, 0x7fff_ffff)]
}

test "a box's volume is between that of its interior and that of all its cubes" {
  voxels = voxelize(cube(5, 45), 10)
  expect voxels.count(:interior) == 27 and voxels.count(:surface) == 98
  expect voxels.volume() == VolumeBounds { lower: 27_000, upper: 125_000 }
}

test "a box with no lid has no lower bound, and keeps its upper one" {
  expect voxelize(cup(5, 45), 10).volume() == VolumeBounds { lower: 0, upper: 125_000 }
}

test "the volume of all of space is exact" {
  volume = voxelize(cube(-0x8000_0000, 0x7fff_ffff), 0x7fff_ffff).volume()
  width = i128(4 * 0x7fff_ffff)
  expect volume.upper == width * width * width
}

test "a tetrahedron's true volume is within the bounds, at any scale" (seed: u64) {
  var rng = random.new(seed)
  size = [1, 2, 7, 0x0800_0000][rng.below(4)]
  [a, b, c, d] = fat_corners(edit rng, 12 * size)
  volume = voxelize(tetrahedron([a, b, c, d]), size).volume()
  expect 0 < 6 * volume.lower <= model.six_volumes(a, b, c, d).abs() <= 6 * volume.upper
}

// A block that starts from `from` to `to` along each axis, and is from `least` to `most` long.
fn random_block(edit rng: random.Rng, from: Int, to: Int, least: Int, most: Int) -> Block {
  low = List.filled_by(3, _ => i32(from + rng.below(to - from + 1)))
  high = low.map(start => i32(start + least + rng.below(most - least + 1)))
  Block { low: at(low[0], low[1], low[2]), high: at(high[0], high[1], high[2]) }
}

// Moves each face of each block outward, or inward if the distance is negative.
fn grown(blocks: [Block], distance: Int) -> List<Block> {
  by = i32(distance)
  blocks.map(b => Block {
    low: at(b.low.x - by, b.low.y - by, b.low.z - by),
    high: at(b.high.x + by, b.high.y + by, b.high.z + by),
  })
}

test "the true volume of overlapping parts is within the bounds, which are close" (seed: u64) {
  var rng = random.new(seed)
  size = [1, 2, 7, 0x0400_0000][rng.below(4)]
  parts = 2 + rng.below(3)
  blocks = List.filled_by(parts, _ => random_block(edit rng, -9 * size, 0, 10 * size, 24 * size))
  volume = voxelize(joined(blocks.map(b => box(b.low, b.high))), size).volume()
  expect volume.lower <= model.union_volume(blocks) <= volume.upper

  // A surface cube reaches at most its own size to either side of a face.
  expect volume.upper <= model.union_volume(grown(blocks, size))
  expect volume.upper - volume.lower
    <= blocks.sum(b => model.union_volume(grown([b], size)) - model.union_volume(grown([b], -size)))
}

test "the true volume of a solid with a cavity is within the bounds" (seed: u64) {
  set_time_limit(120s)
  var rng = random.new(seed)
  size = [1, 2, 7, 0x0400_0000][rng.below(4)]
  outer = random_block(edit rng, -22 * size, -20 * size, 42 * size, 44 * size)
  hollow = random_block(edit rng, -17 * size, -15 * size, 30 * size, 32 * size)
  mesh = joined([box(outer.low, outer.high), inside_out(box(hollow.low, hollow.high))])
  volume = voxelize(mesh, size).volume()
  whole = model.union_volume([outer])
  expect 0 < volume.lower <= whole - model.union_volume([hollow]) <= volume.upper < whole
}

test "the true volume of a solid with a slanted cavity is within the bounds" (seed: u64) {
  var rng = random.new(seed)
  size = [1, 2, 7, 0x0200_0000][rng.below(4)]
  corners = fat_corners(edit rng, 30 * size)
  reach = i32(30 * size + 1)
  volume = voxelize(joined([cube(-reach, reach), inside_out(tetrahedron(corners))]), size).volume()
  width = 2 * i128(reach)
  [a, b, c, d] = corners
  exact = 6 * width * width * width - model.six_volumes(a, b, c, d).abs()
  expect 0 < 6 * volume.lower <= exact <= 6 * volume.upper
}

test "an unbalanced column counts once at the whole model's height, whichever part sets that" {
  // The lone triangle is in two columns, and only the ray of the first crosses it.
  lone = Mesh { vertices: [at(101, 1, 5), at(113, 1, 5), at(104, 9, 5)], faces: [[0, 1, 2]] }
  voxels = voxelize(joined([lone, box(at(5, 5, -25), at(25, 25, 75))]), 10)
  expect voxels.unbalanced == [Column { x: 10, y: 0 }]
  expect voxels.volume() == VolumeBounds { lower: 9 * 1000, upper: (9 * 11 + 11 + 1) * 1000 }
}

test "the volume of all of space is exact, even if it has no lid" {
  width = i128(4 * 0x7fff_ffff)
  expect voxelize(cup(-0x8000_0000, 0x7fff_ffff), 0x7fff_ffff).volume()
    == VolumeBounds { lower: 0, upper: width * width * width }
}

test "a mesh with no faces has no cubes" {
  voxels = voxelize(Mesh { vertices: [at(1, 2, 3)], faces: [] }, 1)
  expect voxels.runs.is_empty() and voxels.unbalanced.is_empty()
  expect voxels.volume() == VolumeBounds { lower: 0, upper: 0 }
}

test "a cube size that's out of range is refused" {
  size = each(0, -1, 0x8000_0000)
  expect voxelize(cube(0, 9), size) fails :bad_cube_size(size)
}

test "a face that uses a missing vertex is refused" {
  vertex = each(-1, 8)
  var mesh = cube(0, 9)
  mesh.faces[5][each(0..3)] = vertex
  expect voxelize(mesh, 1) fails :no_such_vertex(5, vertex)
}

test "a problem says what to mend" {
  expect "{Problem.bad_cube_size(0)}" == "the cube size is 0, but has to be from 1 to 2147483647"
  expect "{Problem.no_such_vertex(5, 8)}" == "face 5 uses vertex 8, which doesn't exist"
  expect "{Problem.too_much_work(288, 287)}" == "the mesh's work is 288, but the limit is 287"
}
