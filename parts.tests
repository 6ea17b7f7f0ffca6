import random
import ./cube_finder { CubeFinder }
import ./edges { Tally }
import ./geometry { Point }
import ./model
import ./sample_blocks { closed_blocks }
import ./shapes {
  Faces, at, bow, box, cube, fat_corners, high_end, inside_out, joined, low_end, mirrored, on_cube,
  overlapping_boxes, tetrahedron, triangles_of, unshared,
}
import ./sweep { sweep }
import ./voxels { Kind, Mesh, VolumeBounds, Voxels, blocks_of, voxelize }

test "faces have one label just when the model puts them in one part" (faces: Faces) {
  triangles = triangles_of(on_cube(faces, 0, 1))
  labels = label(Tally(triangles).numbers)

  // Copies of a face that's a single point share a label. They have no volume, so that never shows.
  firsts = model.parts(triangles).map(first => triangles.find(triangles[first]))
  expect labels.map(each => labels.find(each)) == firsts
}

// Voxelizes a closed mesh at size 10, and expects these numbers of cubes.
fn expect_cubes(mesh: Mesh, surface: Int, interior: Int) -> Voxels {
  found = voxelize(mesh, 10)
  expect found.open_edges.is_empty() and found.unbalanced.is_empty()
  expect found.count(:surface) == surface
  expect found.count(:interior) == interior
  found
}

test "a box and an inside-out one fill as their union, whether or not faces share vertices" {
  mesh = joined([cube(5, 105), inside_out(box(at(55, 5, 5), at(155, 105, 105)))])
  found = expect_cubes(each(mesh, unshared(mesh)), 964, 972)
  expect found.volume() == VolumeBounds { lower: 972_000, upper: 1_936_000 }
  expect found.kind_at(7, 5, 5) == :interior
}

test "one stray face leaves a mesh open, and then no part is turned" {
  mesh = joined([cube(5, 105), inside_out(box(at(55, 5, 5), at(155, 105, 105)))])
  expect closed_blocks(mesh).count() == 1500

  stray = Mesh { vertices: [at(501, 1, 1), at(501, 9, 1), at(501, 1, 9)], faces: [[0, 1, 2]] }
  (found, blocks) = (voxelize(joined([mesh, stray]), 10), blocks_of(joined([mesh, stray]), 10))
  expect found.open_edges.size == 3 and found.unbalanced.is_empty()
  expect found.count(:surface) == 965 and found.count(:interior) == 648
  expect blocks.count() == 1000 and blocks.unbalanced.is_empty() and not blocks.is_closed
}

test "a box that has every face in both windings has no interior" {
  mesh = joined([cube(5, 105), inside_out(cube(5, 105))])
  expect expect_cubes(mesh, 602, 0).volume() == VolumeBounds { lower: 0, upper: 602_000 }
  expect closed_blocks(mesh).runs.is_empty()
}

test "a mirrored part makes a cavity of one that it holds, though they don't touch" {
  rod = tetrahedron([at(-200, 150, 10), at(-200, 152, 10), at(-198, 150, 12), at(150, -200, 150)])
  (part, interior, blocks) = each((rod, 537, 1072), (inside_out(rod), 362, 784))
  mesh = joined([cube(5, 105), box(at(25, 25, 25), at(85, 85, 125)), part])
  _ = expect_cubes(mesh, 1040, interior)
  expect closed_blocks(mesh).count() == blocks
}

test "a hundred hollow boxes keep their cavities, even if every other one is inside out" {
  are_half_turned = each(false, true)
  mesh = joined(List.filled_by(100, i => {
    x = i32(100 * i)
    cavity = inside_out(box(at(x + 25, 25, 25), at(x + 55, 55, 55)))
    hollow = joined([box(at(x + 5, 5, 5), at(x + 75, 75, 75)), cavity])
    if are_half_turned and i % 2 == 1 { inside_out(hollow) } else { hollow }
  }))

  _ = expect_cubes(mesh, 35_200, 15_200)
  blocks = closed_blocks(mesh)
  expect blocks.count() == 31_600 and blocks.runs.size == 5800
}

test "a hollow box and its mirror image fill their overlap, and keep their cavities" {
  hollow =
    joined([box(at(-25, 5, 5), at(105, 105, 105)), inside_out(box(at(45, 25, 25), at(85, 85, 85)))])
  found = expect_cubes(joined([hollow, mirrored(hollow)]), 1544, 968)
  expect found.kind_at(0, 5, 5) == :interior
  expect found.kind_at(6, 5, 5) is none and found.kind_at(-7, 5, 5) is none
}

test "mirroring half of a hollow model fills the original's cavity, unless corners are swapped" {
  half = joined([cube(0, 1000), inside_out(cube(105, 895))])
  wrong = voxelize(joined([half, mirrored(half)]), 10)
  expect wrong.open_edges.is_empty() and wrong.unbalanced.is_empty()
  expect wrong.volume() == VolumeBounds { lower: 1_332_936_000, upper: 1_627_056_000 }
  expect wrong.kind_at(50, 50, 50) == :interior and wrong.kind_at(-51, 50, 50) is none

  // The true volume is 1,013,922,000.
  right = voxelize(joined([half, inside_out(mirrored(half))]), 10)
  expect right.volume() == VolumeBounds { lower: 858_384_000, upper: 1_152_504_000 }
  expect right.kind_at(50, 50, 50) is none and right.kind_at(-51, 50, 50) is none
}

test "a cavity may reach its solid's boundary, and is a solid once it's past that" {
  flush = joined([cube(5, 105), inside_out(box(at(45, 25, 25), at(105, 85, 85)))])
  expect expect_cubes(flush, 771, 435).kind_at(6, 5, 5) is none
  past = joined([cube(5, 105), inside_out(box(at(45, 25, 25), at(106, 85, 85)))])
  expect expect_cubes(past, 771, 560).kind_at(6, 5, 5) == :interior
}

test "the overlap of two cavities is filled" {
  cavities = joined(overlapping_boxes())
  found = expect_cubes(joined([cube(5, 105), inside_out(cavities)]), 918, 313)
  expect found.kind_at(5, 5, 5) == :interior
  expect found.kind_at(3, 5, 5) is none and found.kind_at(7, 5, 5) is none
}

test "outer parts fill as they would if each faced outward, at any scale" (
  seed: u64,
  is_reversed: [Bool; 3],
) {
  var rng = random.new(seed)
  size = [3, 10, 0x1000_0000][rng.below(3)]

  // Each reaches furthest along an axis of its own, so none holds another. Their corners differ in
  // x by other than a multiple of three, so they share no edge.
  solids = List.filled_by(3, axis => {
    var corners = fat_corners(edit rng, 5 * size)
    (Point { x, y, z }, far) = (corners[0], i32(7 * size))
    corners[0] = [at(far, y, z), at(x, far, z), at(x, y, far)][axis]
    for edit p in corners { p.x = i32(p.x - p.x % 3 + axis) }
    tetrahedron(corners)
  })

  var mesh =
    joined(List.filled_by(3, i => if is_reversed[i] { inside_out(solids[i]) } else { solids[i] }))
  rng.shuffle(edit mesh.faces)
  expect voxelize(mesh, size) == voxelize(joined(solids), size)
}

// A box that faces either way. Its coordinates are few, so boxes often nest, tie or share an edge.
fn random_box(edit rng: random.Rng) -> Mesh {
  ends = List.filled_by(6, _ => i32(3 * rng.below(3)))
  mesh = box(at(-ends[0], -ends[1], -ends[2]), at(ends[3], 3 + ends[4], 3 + ends[5]))
  if rng.below(2) == 0 { inside_out(mesh) } else { mesh }
}

test "any boxes, wound any way, are counted as the model winds them" (seed: u64) {
  var rng = random.new(seed)
  count = 2 + rng.below(5)
  var mesh = joined(List.filled_by(count, _ => random_box(edit rng)))
  rng.shuffle(edit mesh.faces)
  if rng.below(8) == 0 { _ = mesh.faces.pop() }
  found = voxelize(mesh, 1)
  expected = sweep(CubeFinder(), model.oriented(triangles_of(mesh)), 1)
  expect found.runs == expected.runs and found.unbalanced == expected.unbalanced
}

test "parts with the same bounding box are both outer" {
  inner = tetrahedron([at(5, 15, 15), at(95, 105, 15), at(105, 25, 105), at(15, 95, 95)])
  found = voxelize(joined([box(at(5, 15, 15), at(105, 105, 105)), inside_out(inner)]), 10)
  expect found.kind_at(5, 5, 5) == :interior
}

test "a mirror image is a part of its own if it shares only a point, but not if it shares an edge" {
  (second, overlap) = each<(Point, Kind?)>((at(1, 0, 200), :interior), (at(0, 0, 200), none))
  var part = tetrahedron([at(0, 0, 0), second, at(-90, 200, 100), at(110, 200, 100)])

  // This face has no area, and two corners at the shared point.
  part.faces.push([0, 0, 2])
  expect voxelize(joined([part, mirrored(part)]), 10).kind_at(0, 10, 10) == overlap
}

test "a part with no volume holds nothing, and is counted as given" {
  far = cube(205, 235)
  expect voxelize(joined([bow(), inside_out(cube(15, 45)), far]), 10).kind_at(2, 2, 2) == :interior

  // An inside-out box around it is only turned round if another outer part is wound against it.
  around = inside_out(cube(-15, 125))
  alike = voxelize(joined([bow(), around]), 10)
  expect alike.kind_at(2, 2, 2) is none and alike.kind_at(7, 7, 2) == :interior
  mixed = voxelize(joined([bow(), around, far]), 10)
  expect mixed.kind_at(2, 2, 2) == :interior and mixed.kind_at(7, 7, 2) is none
}

test "an island in a mirrored part's cavity is a solid" {
  part = inside_out(joined([cube(5, 135), inside_out(cube(25, 115)), cube(45, 95)]))
  found = voxelize(joined([part, cube(205, 235)]), 10)
  expect found.kind_at(1, 6, 6) == :interior and found.kind_at(3, 6, 6) is none
  expect found.kind_at(6, 6, 6) == :interior
}

test "a part's winding is exact for the least and the greatest volumes, at the ends of space" {
  part = each(cube(low_end, high_end), cube(low_end, low_end + 1), cube(high_end - 1, high_end))
  expect winding_of(triangles_of(part)) == 1 and winding_of(triangles_of(inside_out(part))) == -1
}
