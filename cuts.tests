// Cuts solids into pieces, often through centres, and checks that the pieces share out the blocks.
import random
import ./model { Cuboid }
import ./shapes {
  at, box, cube, fat_corners, inside_out, joined, reflected, tetrahedron, triangles_of, wedge,
}
import ./voxels { Blocks, Mesh, Point, blocks_of }

// If the pieces make up the whole and their counts add up to its count, no two share a block.
fn expect_shared_out(whole: Blocks, pieces: [Blocks]) {
  var all = copy pieces[0]
  for piece in pieces { all = all.union(piece) }
  expect all == whole and all.is_closed
  expect pieces.sum(piece => piece.count()) == whole.count()
}

test "centres on a slanted cut go to the upper piece, and on an upright one to the +y side" {
  upper = wedge()
  lower = reflected(upper, p => at(p.x, p.z, p.y))
  far = reflected(reflected(upper, p => at(p.y, p.x, p.z)), p => at(p.x, p.z, p.y))
  near = reflected(far, p => at(p.y, p.x, p.z))
  meshes = each([upper, lower], [far, near])
  (winner, loser) = (blocks_of(meshes[0], 10), blocks_of(meshes[1], 10))
  expect winner.count() == 40 and winner.has(1, 1, 1) and loser.count() == 24
  expect winner.intersection(loser).runs.is_empty() and winner.union(loser).runs.size == 16
  expect_shared_out(blocks_of(cube(0, 40), 10), [winner, loser])
}

// Cuts a tetrahedron in two through the middle of an edge, and each half again, `times` deep.
fn halved(edit rng: random.Rng, corners: [Point; 4], times: Int) -> List<Mesh> {
  if times == 0 { return [tetrahedron(corners)] }
  var shuffled = corners
  rng.shuffle(edit shuffled)
  [a, b, c, d] = shuffled
  middle = at((a.x + b.x) / 2, (a.y + b.y) / 2, (a.z + b.z) / 2)
  first = halved(edit rng, [a, middle, c, d], times - 1)
  first + halved(edit rng, [middle, b, c, d], times - 1)
}

test "the pieces of a tetrahedron share out its blocks, and each has the centres in it" (
  seed: u64,
) {
  var rng = random.new(seed)

  // With multiples of eight, each of three cuts is exact.
  var corners = fat_corners(edit rng, 3)
  for edit p in corners { p = at(8 * p.x, 8 * p.y, 8 * p.z) }
  size = [4, 5, 8, 16][rng.below(4)]
  meshes = halved(edit rng, corners, 3)
  pieces =
    meshes.map(mesh => blocks_of(if rng.below(2) == 0 { mesh } else { inside_out(mesh) }, size))
  expect_shared_out(blocks_of(tetrahedron(corners), size), pieces)

  // This uses no ray.
  for i, mesh in meshes {
    faces = triangles_of(mesh)
    expect pieces[i].runs
      == model.block_runs(24 / size, (x, y, z) => faces.all(t => model.is_behind(t, size, x, y, z)))
  }
}

// The part of a hollow box that's between two heights, which both go through its cavity or its
// ends.
fn slice_of_hollow(bottom: i32, top: i32) -> Mesh {
  cavity = box(at(3, 3, max(bottom, 3)), at(9, 9, min(top, 9)))
  joined([box(at(0, 0, bottom), at(12, 12, top)), inside_out(cavity)])
}

test "the pieces of a hollow box share out its blocks, wherever its cavity is cut" {
  (z, size) = (i32(each(3..=9)), each(1..=4))
  pieces = [slice_of_hollow(0, z), slice_of_hollow(z, 12)].map(mesh => blocks_of(mesh, size))
  expect_shared_out(blocks_of(slice_of_hollow(0, 12), size), pieces)
}

// Boxes that face outward, or are inside out.
data Wound { cuboid: Cuboid, is_inside_out: Bool }

fn mesh_of(boxes: [Wound]) -> Mesh {
  joined(boxes.map(each => {
    mesh = box(each.cuboid.low, each.cuboid.high)
    if each.is_inside_out { inside_out(mesh) } else { mesh }
  }))
}

// What's left of each box between two heights, wound as it was.
fn between(boxes: [Wound], bottom: i32, top: i32) -> List<Wound> {
  var pieces = copy boxes
  for edit each in pieces {
    each.cuboid.low.z = max(each.cuboid.low.z, bottom)
    each.cuboid.high.z = min(each.cuboid.high.z, top)
  }

  pieces.filter(each => each.cuboid.low.z < each.cuboid.high.z)
}

test "a mirrored pin is a solid in the whole and a cavity in a piece, which loses its blocks" {
  boxes = [
    Wound { cuboid: Cuboid { low: at(0, 0, 0), high: at(100, 100, 100) }, is_inside_out: false },
    Wound { cuboid: Cuboid { low: at(20, 20, 20), high: at(80, 80, 150) }, is_inside_out: true },
  ]

  expect blocks_of(mesh_of(boxes), 10).count() == 1180
  expect blocks_of(mesh_of(between(boxes, 0, 60)), 10).count() == 456
  expect blocks_of(mesh_of(between(boxes, 60, 150)), 10).count() == 580
}

test "a cavity in the whole is a solid in a piece that it sticks out of, which gains blocks" {
  (top, cavity) = (at(0, 0, 300), Cuboid { low: at(10, 10, 50), high: at(250, 250, 150) })
  whole = tetrahedron([at(0, 0, 0), at(300, 0, 0), at(0, 300, 0), top])
  upper = tetrahedron([at(0, 0, 100), at(200, 0, 100), at(0, 200, 100), top])
  boxes = [Wound { cuboid: cavity, is_inside_out: true }]
  expect not blocks_of(joined([whole, mesh_of(boxes)]), 10).has(2, 2, 12)
  expect blocks_of(joined([upper, mesh_of(between(boxes, 100, 300))]), 10).has(2, 2, 12)
}

// Each box, and whether the model counts it negatively in a mesh of them all.
fn as_counted(boxes: [Wound]) -> List<Wound> {
  given = triangles_of(mesh_of(boxes))
  counted = model.oriented(given)
  List.filled_by(boxes.size, i => Wound {
    cuboid: boxes[i].cuboid,
    is_inside_out: boxes[i].is_inside_out == (counted[12 * i] == given[12 * i]),
  })
}

// Whether each box that has this centre is inside out. One on a box's low side is in it.
fn windings_at(boxes: [Wound], centre: Point) -> List<Bool> {
  around = Cuboid { low: centre, high: at(centre.x + 1, centre.y + 1, centre.z + 1) }
  boxes.filter(each => each.cuboid.holds(around)).map(each => each.is_inside_out)
}

test "any boxes share out their blocks, except inside two that a piece winds differently" (
  seed: u64,
) {
  var rng = random.new(seed)
  boxes = List.filled_by(2 + rng.below(3), _ => {
    ends = List.filled_by(6, _ => i32(1 + rng.below(5)))
    cuboid = Cuboid { low: at(-ends[0], -ends[1], -ends[2]), high: at(ends[3], ends[4], ends[5]) }
    Wound { cuboid, is_inside_out: rng.below(2) == 0 }
  })

  cut = i32(rng.below(7) - 3)
  pieces = [between(boxes, -5, cut), between(boxes, cut, 5)]
  (whole, shares) =
    (blocks_of(mesh_of(boxes), 2), pieces.map(piece => blocks_of(mesh_of(piece), 2)))
  (in_whole, in_pieces) = (as_counted(boxes), pieces.flat_map(as_counted))
  for x in -3..3 {
    for y in -3..3 {
      for z in -3..3 {
        centre = at(i32(2 * x + 1), i32(2 * y + 1), i32(2 * z + 1))
        (before, after) = (windings_at(in_whole, centre), windings_at(in_pieces, centre))
        if after == before or after == before.map(each => not each) {
          expect shares.count(share => share.has(x, y, z)) == Int(whole.has(x, y, z))
        }
      }
    }
  }
}
