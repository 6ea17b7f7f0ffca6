import random
import ./edges { Tally }
import ./geometry { Point }
import ./model
import ./shapes {
  at, box, cube, fat_corners, inside_out, joined, tetrahedron, triangle, triangles_of, unshared,
}
import ./sweep
import ./voxels { Mesh, VolumeBounds, Voxels, voxelize }

// With eight places for a vertex, faces often share an edge or a point, repeat or have no area.
type Corner = Int where 0 <= it < 8
type Faces = List<[Corner; 3]> where it.size <= 12

test "faces have one label just when the model puts them in one part" (faces: Faces) {
  points = cube(0, 1).vertices
  triangles = faces.map(([a, b, c]) => triangle(points[a], points[b], points[c]))
  labels = label(Tally(triangles).numbers)

  // Copies of a face that's a single point share a label. They have no volume, so that never shows.
  firsts = model.parts(triangles).map(first => triangles.find(triangles[first]))
  expect labels.map(each => labels.find(each)) == firsts
}

// Voxelizes a closed mesh at size 10, and expects these numbers of cubes.
fn expect_cubes(mesh: Mesh, surface: Int, interior: Int) -> Voxels {
  found = voxelize(mesh, 10)
  expect found.open_edges.is_empty() and found.unbalanced.is_empty()
  expect found.count(:surface) == surface
  expect found.count(:interior) == interior
  found
}

test "a box and an inside-out one fill as their union, whether or not faces share vertices" {
  mesh = joined([cube(5, 105), inside_out(box(at(55, 5, 5), at(155, 105, 105)))])
  found = expect_cubes(each(mesh, unshared(mesh)), 964, 972)
  expect found.volume() == VolumeBounds { lower: 972_000, upper: 1_936_000 }
  expect found.kind_at(7, 5, 5) == :interior
}

test "a hollow box and its mirror image fill their overlap, and keep their cavities" {
  hollow =
    joined([box(at(-25, 5, 5), at(105, 105, 105)), inside_out(box(at(45, 25, 25), at(85, 85, 85)))])
  mirrored = Mesh { vertices: hollow.vertices.map(p => at(-p.x, p.y, p.z)), faces: hollow.faces }
  found = expect_cubes(joined([hollow, mirrored]), 1544, 968)
  expect found.kind_at(0, 5, 5) == :interior
  expect found.kind_at(6, 5, 5) is none and found.kind_at(-7, 5, 5) is none
}

test "a cavity may reach its solid's boundary, and is a solid once it's past that" {
  flush = joined([cube(5, 105), inside_out(box(at(45, 25, 25), at(105, 85, 85)))])
  expect expect_cubes(flush, 771, 435).kind_at(6, 5, 5) is none
  past = joined([cube(5, 105), inside_out(box(at(45, 25, 25), at(106, 85, 85)))])
  expect expect_cubes(past, 771, 560).kind_at(6, 5, 5) == :interior
}

test "the overlap of two cavities is filled" {
  cavities = joined([box(at(15, 25, 25), at(65, 85, 85)), box(at(45, 25, 25), at(95, 85, 85))])
  found = expect_cubes(joined([cube(5, 105), inside_out(cavities)]), 918, 313)
  expect found.kind_at(5, 5, 5) == :interior
  expect found.kind_at(3, 5, 5) is none and found.kind_at(7, 5, 5) is none
}

test "outer parts fill as they would if each faced outward, at any scale" (
  seed: u64,
  is_reversed: [Bool; 3],
) {
  var rng = random.new(seed)
  size = [3, 10, 0x1000_0000][rng.below(3)]

  // Each reaches furthest along an axis of its own, so none holds another. Their corners differ in
  // x by other than a multiple of three, so they share no edge.
  solids = List.filled_by(3, axis => {
    var corners = fat_corners(edit rng, 5 * size)
    (Point { x, y, z }, far) = (corners[0], i32(7 * size))
    corners[0] = [at(far, y, z), at(x, far, z), at(x, y, far)][axis]
    for edit p in corners { p.x = i32(p.x - p.x % 3 + axis) }
    tetrahedron(corners)
  })

  var mesh =
    joined(List.filled_by(3, i => if is_reversed[i] { inside_out(solids[i]) } else { solids[i] }))
  rng.shuffle(edit mesh.faces)
  expect voxelize(mesh, size) == voxelize(joined(solids), size)
}

// A box that faces either way. Its coordinates are few, so boxes often nest, tie or share an edge.
fn random_box(edit rng: random.Rng) -> Mesh {
  ends = List.filled_by(6, _ => i32(3 * rng.below(3)))
  mesh = box(at(-ends[0], -ends[1], -ends[2]), at(ends[3], 3 + ends[4], 3 + ends[5]))
  if rng.below(2) == 0 { inside_out(mesh) } else { mesh }
}

test "any boxes, wound any way, are counted as the model winds them" (seed: u64) {
  var rng = random.new(seed)
  count = 2 + rng.below(5)
  var mesh = joined(List.filled_by(count, _ => random_box(edit rng)))
  rng.shuffle(edit mesh.faces)
  if rng.below(8) == 0 { _ = mesh.faces.pop() }
  found = voxelize(mesh, 1)
  expected = sweep.sweep(model.oriented(triangles_of(mesh)), 1)
  expect found.runs == expected.runs and found.unbalanced == expected.unbalanced
}
