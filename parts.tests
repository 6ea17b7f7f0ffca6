import ./edges { Tally }
import ./model
import ./shapes { at, box, cube, inside_out, joined, triangle, unshared }
import ./voxels { Mesh, VolumeBounds, Voxels, voxelize }

// With eight places for a vertex, faces often share an edge or a point, repeat or have no area.
type Corner = Int where 0 <= it < 8
type Faces = List<[Corner; 3]> where it.size <= 12

test "faces have one label just when the model puts them in one part" (faces: Faces) {
  points = cube(0, 1).vertices
  triangles = faces.map(([a, b, c]) => triangle(points[a], points[b], points[c]))
  labels = label(Tally(triangles).numbers)

  // Copies of a face that's a single point share a label. They have no volume, so that never shows.
  firsts = model.parts(triangles).map(first => triangles.find(triangles[first]))
  expect labels.map(each => labels.find(each)) == firsts
}

// Voxelizes a closed mesh at size 10, and expects these numbers of cubes.
fn expect_cubes(mesh: Mesh, surface: Int, interior: Int) -> Voxels {
  found = voxelize(mesh, 10)
  expect found.open_edges.is_empty() and found.unbalanced.is_empty()
  expect found.count(:surface) == surface
  expect found.count(:interior) == interior
  found
}

test "a box and an inside-out one fill as their union, whether or not faces share vertices" {
  mesh = joined([cube(5, 105), inside_out(box(at(55, 5, 5), at(155, 105, 105)))])
  found = expect_cubes(each(mesh, unshared(mesh)), 964, 972)
  expect found.volume() == VolumeBounds { lower: 972_000, upper: 1_936_000 }
  expect found.kind_at(7, 5, 5) == :interior
}

test "a hollow box and its mirror image fill their overlap, and keep their cavities" {
  hollow =
    joined([box(at(-25, 5, 5), at(105, 105, 105)), inside_out(box(at(45, 25, 25), at(85, 85, 85)))])
  mirrored = Mesh { vertices: hollow.vertices.map(p => at(-p.x, p.y, p.z)), faces: hollow.faces }
  found = expect_cubes(joined([hollow, mirrored]), 1544, 968)
  expect found.kind_at(0, 5, 5) == :interior
  expect found.kind_at(6, 5, 5) is none and found.kind_at(-7, 5, 5) is none
}

test "a cavity may reach its solid's boundary, and is a solid once it's past that" {
  flush = joined([cube(5, 105), inside_out(box(at(45, 25, 25), at(105, 85, 85)))])
  expect expect_cubes(flush, 771, 435).kind_at(6, 5, 5) is none
  past = joined([cube(5, 105), inside_out(box(at(45, 25, 25), at(106, 85, 85)))])
  expect expect_cubes(past, 771, 560).kind_at(6, 5, 5) == :interior
}

test "the overlap of two cavities is filled" {
  cavities = joined([box(at(15, 25, 25), at(65, 85, 85)), box(at(45, 25, 25), at(95, 85, 85))])
  found = expect_cubes(joined([cube(5, 105), inside_out(cavities)]), 918, 313)
  expect found.kind_at(5, 5, 5) == :interior
  expect found.kind_at(3, 5, 5) is none and found.kind_at(7, 5, 5) is none
}
