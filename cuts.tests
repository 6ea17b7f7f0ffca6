// Cuts solids into pieces, often through centres, and checks that the pieces share out the blocks.
import random
import ./model
import ./shapes {
  at, box, cube, fat_corners, inside_out, joined, reflected, tetrahedron, triangles_of, wedge,
}
import ./voxels { Blocks, Mesh, Point, blocks_of }

// If the pieces make up the whole and their counts add up to its count, no two share a block.
fn expect_shared_out(whole: Blocks, pieces: [Blocks]) {
  var all = copy pieces[0]
  for piece in pieces { all = all.union(piece) }
  expect all == whole and all.is_closed
  expect pieces.sum(piece => piece.count()) == whole.count()
}

test "centres on a slanted cut go to the upper piece, and on an upright one to the +y side" {
  upper = wedge()
  lower = reflected(upper, p => at(p.x, p.z, p.y))
  far = reflected(reflected(upper, p => at(p.y, p.x, p.z)), p => at(p.x, p.z, p.y))
  near = reflected(far, p => at(p.y, p.x, p.z))
  meshes = each([upper, lower], [far, near])
  (winner, loser) = (blocks_of(meshes[0], 10), blocks_of(meshes[1], 10))
  expect winner.count() == 40 and winner.has(1, 1, 1) and loser.count() == 24
  expect winner.intersection(loser).runs.is_empty() and winner.union(loser).runs.size == 16
  expect_shared_out(blocks_of(cube(0, 40), 10), [winner, loser])
}

// Cuts a tetrahedron in two through the middle of an edge, and each half again, `times` deep.
fn halved(edit rng: random.Rng, corners: [Point; 4], times: Int) -> List<Mesh> {
  if times == 0 { return [tetrahedron(corners)] }
  var shuffled = corners
  rng.shuffle(edit shuffled)
  [a, b, c, d] = shuffled
  middle = at((a.x + b.x) / 2, (a.y + b.y) / 2, (a.z + b.z) / 2)
  first = halved(edit rng, [a, middle, c, d], times - 1)
  first + halved(edit rng, [middle, b, c, d], times - 1)
}

test "the pieces of a tetrahedron share out its blocks, and each has the centres in it" (
  seed: u64,
) {
  var rng = random.new(seed)

  // With multiples of eight, each of three cuts is exact.
  var corners = fat_corners(edit rng, 3)
  for edit p in corners { p = at(8 * p.x, 8 * p.y, 8 * p.z) }
  size = [4, 5, 8, 16][rng.below(4)]
  meshes = halved(edit rng, corners, 3)
  pieces =
    meshes.map(mesh => blocks_of(if rng.below(2) == 0 { mesh } else { inside_out(mesh) }, size))
  expect_shared_out(blocks_of(tetrahedron(corners), size), pieces)

  // This uses no ray.
  for i, mesh in meshes {
    faces = triangles_of(mesh)
    expect pieces[i].runs
      == model.block_runs(24 / size, (x, y, z) => faces.all(t => model.is_behind(t, size, x, y, z)))
  }
}

// The part of a hollow box that's between two heights, which both go through its cavity or its
// ends.
fn slice_of_hollow(bottom: i32, top: i32) -> Mesh {
  cavity = box(at(3, 3, max(bottom, 3)), at(9, 9, min(top, 9)))
  joined([box(at(0, 0, bottom), at(12, 12, top)), inside_out(cavity)])
}

test "the pieces of a hollow box share out its blocks, wherever its cavity is cut" {
  (z, size) = (i32(each(3..=9)), each(1..=4))
  pieces = [slice_of_hollow(0, z), slice_of_hollow(z, 12)].map(mesh => blocks_of(mesh, size))
  expect_shared_out(blocks_of(slice_of_hollow(0, 12), size), pieces)
}
