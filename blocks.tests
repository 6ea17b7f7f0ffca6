import random
import ./model
import ./shapes {
  at, bow, box, cube, high_end, inside_out, joined, low_end, overlapping_boxes, tetrahedron, tube,
}
import ./voxels {
  BlockRun, Blocks, Choice, Column, DifferentSizes, Mesh, Point, blocks_of, voxelize,
}

// The blocks of a closed mesh.
fn closed_blocks(mesh: Mesh, size: Int = 10) -> Blocks {
  blocks = blocks_of(mesh, size)
  expect blocks.cube_size == size and blocks.is_closed and blocks.unbalanced.is_empty()
  blocks
}

// The blocks that are made from a closed mesh's cubes.
fn chosen_blocks(mesh: Mesh, choice: Choice, size: Int = 10) -> Blocks {
  blocks = voxelize(mesh, size).blocks(choice)
  expect blocks.cube_size == size and blocks.is_closed and blocks.unbalanced.is_empty()
  blocks
}

// The runs of all the cubes from one to another, including both.
fn runs_between(low: Point, high: Point) -> List<BlockRun> {
  var runs = List<BlockRun>()
  for x in low.x..=high.x {
    for y in low.y..=high.y { runs.push(BlockRun { x, y, bottom: low.z, top: high.z }) }
  }

  runs
}

// The box from 5 to 105, without half of its lid.
fn holed_box() -> Mesh {
  var mesh = cube(5, 105)
  _ = mesh.faces.remove(10)
  mesh
}

fn under_the_hole() -> List<Column> {
  List.filled_by(10, x => List.filled_by(x, y => Column { x, y })).flat_map(row => row)
}

test "a box that's drawn on the grid has just the blocks inside it, however it's wound" {
  mesh = each(cube(0, 100), inside_out(cube(0, 100)))
  expect closed_blocks(mesh).runs == runs_between(at(0, 0, 0), at(9, 9, 9))
  expect closed_blocks(mesh, 100).runs == [BlockRun { x: 0, y: 0, bottom: 0, top: 0 }]
  cubes = voxelize(mesh, 10)
  expect cubes.count(:surface) == 1216 and cubes.count(:interior) == 512
}

test "a thin plate has blocks only if it has centres in it" {
  expect closed_blocks(box(at(0, 0, 6), at(100, 100, 14))).runs.is_empty()
  expect closed_blocks(box(at(0, 0, 4), at(100, 100, 6))).runs
    == runs_between(at(0, 0, 0), at(9, 9, 0))
}

test "a box whose faces go through centres has those on its lower sides" {
  expect closed_blocks(cube(5, 105)).runs == runs_between(at(0, 0, 0), at(9, 9, 9))
  expect closed_blocks(cube(-105, -5)).runs == runs_between(at(-11, -11, -11), at(-2, -2, -2))
}

test "an odd cube's centre isn't rounded" {
  (height, top) = each((4, 0), (5, 1))
  expect closed_blocks(box(at(0, 0, 0), at(3, 3, i32(height))), 3).runs
    == [BlockRun { x: 0, y: 0, bottom: 0, top }]
}

test "parts that overlap or stand on each other leave no seam" {
  mirrored = inside_out(box(at(55, 5, 5), at(155, 105, 105)))
  expect closed_blocks(joined([cube(5, 105), mirrored])).runs
    == runs_between(at(0, 0, 0), at(14, 9, 9))
  upper = box(at(5, 5, 105), at(105, 105, 205))
  expect closed_blocks(joined([cube(5, 105), upper])).runs
    == runs_between(at(0, 0, 0), at(9, 9, 19))
}

test "the columns under a hole are listed, and have no blocks" {
  blocks = blocks_of(holed_box(), 10)
  expect not blocks.is_closed and blocks.unbalanced == under_the_hole()
  expect blocks.runs == runs_between(at(0, 0, 0), at(9, 9, 9)).filter(run => run.y >= run.x)
}

test "blocks are refused just as cubes are" {
  var mesh = cube(0, 100)
  expect blocks_of(mesh, 10, work_limit: 767) fails :too_much_work(768, 767)
  expect blocks_of(mesh, 10, work_limit: 768) == blocks_of(mesh, 10)
  mesh.faces.push([0, 1, 8])
  expect blocks_of(mesh, 10, work_limit: 1) fails :no_such_vertex(12, 8)
  size = each(0, -1, 0x8000_0000)
  expect blocks_of(mesh, size, work_limit: 1) fails :bad_cube_size(size)
}

test "a tower of the greatest height has one run in each column" {
  tower = closed_blocks(box(at(0, 0, low_end), at(2, 2, high_end)), 1)
  expect tower.runs == runs_between(at(0, 0, low_end), at(1, 1, high_end - 1))
}

test "parts at opposite corners of space cost no more than their columns" {
  mesh = joined([cube(high_end - 1, high_end), cube(low_end, low_end + 1)])
  expect closed_blocks(mesh, 1).runs
    == [low_end, high_end - 1].map(n => BlockRun { x: n, y: n, bottom: n, top: n })[..]
}

test "a box's blocks can be asked about, counted and measured" {
  blocks = closed_blocks(cube(0, 100))
  expect blocks.count() == 1000 and blocks.estimate() == 1_000_000
  expect blocks.has(0, 0, 0) and blocks.has(9, 9, 9)
  n = each(-1, 10, Int.min_value(), Int.max_value())
  expect not blocks.has(n, 5, 5) and not blocks.has(5, n, 5) and not blocks.has(5, 5, n)
}

test "a mesh with no faces has no blocks" {
  blocks = closed_blocks(Mesh { vertices: [], faces: [] })
  expect blocks.count() == 0 and blocks.estimate() == 0 and not blocks.has(0, 0, 0)
}

test "counts and estimates are exact out to the ends of space" {
  expect closed_blocks(box(at(0, 0, low_end), at(2, 2, high_end)), 1).count() == 17_179_869_180
  space = closed_blocks(cube(low_end, high_end), high_end)
  expect space.count() == 8 and space.estimate() == 79_228_162_403_583_873_202_826_248_184
  corner = tetrahedron([
    at(low_end, low_end, low_end),
    at(high_end, low_end, low_end),
    at(low_end, high_end, low_end),
    at(low_end, low_end, high_end),
  ])
  blocks = closed_blocks(corner, 268_435_456)
  expect blocks.count() == 680 and blocks.runs.size == 120
}

test "the overlap of two cavities is blocks" {
  cavities = joined(overlapping_boxes())
  blocks = closed_blocks(joined([cube(5, 105), inside_out(cavities)]))
  expect blocks.count() == 784 and blocks.has(5, 5, 5)
}

test "no part is turned when every outer one is inside out, even if another has no volume" {
  blocks = closed_blocks(joined([bow(), inside_out(cube(-15, 125))]))
  expect not blocks.has(2, 2, 2) and blocks.has(7, 7, 2)
}

test "the union of boxes that stand on each other has no seam" {
  upper = closed_blocks(box(at(5, 5, 105), at(105, 105, 205)))
  expect closed_blocks(cube(5, 105)).union(upper).runs == runs_between(at(0, 0, 0), at(9, 9, 19))
}

test "cavities that overlap can be cut out one after the other" {
  a = closed_blocks(cube(5, 105))
  cavities = overlapping_boxes()
  (p, q) = (closed_blocks(cavities[0]), closed_blocks(cavities[1]))
  expect p.union(q).count() == 288 and p.intersection(q).count() == 72
  hollow = a.without(p).without(q)
  expect hollow.count() == 712 and hollow.runs.size == 148 and not hollow.has(5, 5, 5)
  expect hollow.is_closed and hollow.unbalanced.is_empty() and hollow.estimate() == 712_000
  expect p.without(a).runs.is_empty()
  expect a == closed_blocks(cube(5, 105))
}

test "a column that's unbalanced in either set is listed, and has no blocks" {
  (holed, tall) = (blocks_of(holed_box(), 10), closed_blocks(box(at(0, 0, 0), at(100, 100, 200))))
  (both, rest) = (holed.union(tall), tall.without(holed))
  expect holed.count() == 550 and both.count() == 1100 and rest.count() == 550
  expect rest.runs.all(run => run.bottom == 10 and run.top == 19)
  for blocks in [both, rest, tall.intersection(holed), holed.union(holed)] {
    expect blocks.unbalanced == under_the_hole() and not blocks.is_closed
  }
}

test "a mesh with open edges makes a combination open, even if it balances" {
  walls = blocks_of(tube(5, 105), 10)
  expect walls.runs.is_empty() and walls.unbalanced.is_empty() and not walls.is_closed
  rest = closed_blocks(cube(5, 105)).without(walls)
  expect rest.count() == 1000 and rest.unbalanced.is_empty() and not rest.is_closed
}

test "different cube sizes are refused, even with no blocks" {
  fine = closed_blocks(cube(0, 100))
  coarse = closed_blocks(each(cube(0, 100), Mesh { vertices: [], faces: [] }), 100)
  expect fine.union(coarse) fails DifferentSizes { first: 10, second: 100 }
  expect fine.intersection(coarse) fails DifferentSizes { first: 10, second: 100 }
  expect fine.without(coarse) fails DifferentSizes { first: 10, second: 100 }
  expect coarse.without(fine) fails DifferentSizes { first: 100, second: 10 }
  expect "{DifferentSizes { first: 10, second: 100 }}"
    == "the cube sizes are 10 and 100, but have to be the same"
}

test "one block can be cut out of the tallest tower" {
  tower = closed_blocks(box(at(0, 0, low_end), at(2, 2, high_end)), 1)
  one = closed_blocks(cube(0, 1), 1)
  rest = tower.without(one)
  expect rest.count() == 17_179_869_179 and rest.runs.size == 5
  expect rest.union(one) == tower
}

test "a box's interior and surface are sets of blocks, and both together have no seam" {
  solid = cube(0, 100)
  (interior, surface) = (chosen_blocks(solid, :interior), chosen_blocks(solid, :surface))
  both = chosen_blocks(solid, :both)
  expect interior.runs == runs_between(at(1, 1, 1), at(8, 8, 8))
  expect interior.count() == 512 and interior.estimate() == 512_000
  expect surface.count() == 1216 and surface.runs.size == 208
  expect both.runs == runs_between(at(-1, -1, -1), at(10, 10, 10))
  expect both.count() == 1728 and both.estimate() == 1_728_000
  expect interior.union(surface) == both and interior.intersection(surface).runs.is_empty()
}

test "blocks that are made from cubes combine with a mesh's own, at the same size" {
  solid = cube(0, 100)
  (own, both) = (closed_blocks(solid), chosen_blocks(solid, :both))
  (outer, inner) = (both.without(own), own.without(chosen_blocks(solid, :interior)))
  expect outer.count() == 728 and outer.runs.size == 244 and outer.is_closed
  expect inner.count() == 488 and inner.runs.size == 164 and inner.is_closed
  expect both.union(closed_blocks(solid, 100)) fails DifferentSizes { first: 10, second: 100 }
}

test "a plate and a pin that fall between the centres keep their surface, and meet" {
  (plate, pin) = (box(at(0, 0, 6), at(100, 100, 14)), box(at(46, 46, -50), at(54, 54, 50)))
  for mesh in [plate, pin] {
    expect closed_blocks(mesh).runs.is_empty() and chosen_blocks(mesh, :interior).runs.is_empty()
  }

  (wall, rod) = (chosen_blocks(plate, :both), chosen_blocks(pin, :both))
  expect wall.count() == 288 and wall.runs == runs_between(at(-1, -1, 0), at(10, 10, 1))
  expect rod.count() == 48 and rod.runs == runs_between(at(4, 4, -6), at(5, 5, 5))
  common = wall.intersection(rod)
  expect common.runs == runs_between(at(4, 4, 0), at(5, 5, 1)) and common.is_closed
}

test "a cavity stays empty, whichever cubes are chosen" {
  (choice, count, runs) =
    each((Choice.interior, 386, 130), (Choice.surface, 820, 276), (Choice.both, 1206, 146))
  blocks = chosen_blocks(joined([cube(5, 105), inside_out(cube(25, 85))]), choice)
  expect blocks.count() == count and blocks.runs.size == runs and not blocks.has(5, 5, 5)
}

test "upright walls give blocks from their surface, in a set that isn't closed" {
  walls = voxelize(tube(5, 105), 10)
  (surface, interior) = (walls.blocks(:surface), walls.blocks(:interior))
  expect surface.count() == 440 and surface.runs.size == 40 and not surface.is_closed
  expect surface.runs.all(run => run.bottom == 0 and run.top == 10)
  expect interior.runs.is_empty() and not interior.is_closed
  rest = closed_blocks(cube(0, 100)).without(surface)
  expect rest.count() == 810 and not rest.is_closed
}

test "a mesh with no faces gives no blocks, whichever cubes are chosen" {
  expect chosen_blocks(Mesh { vertices: [], faces: [] }, each(Choice.all)).runs.is_empty()
}

test "blocks that are made from cubes reach the ends of space" {
  tower = chosen_blocks(box(at(0, 0, low_end), at(2, 2, high_end)), :both, 1)
  expect tower.count() == 68_719_476_752 and tower.runs.size == 16
  expect tower.runs.all(run => run.bottom == Int(low_end) - 1 and run.top == high_end)
  space = cube(low_end, high_end)
  expect chosen_blocks(space, :interior, high_end).runs
    == runs_between(at(-1, -1, -1), at(-1, -1, -1))
  both = chosen_blocks(space, :both, high_end)
  expect both.count() == 64 and both.estimate() == 633_825_299_228_670_985_622_609_985_472
}

test "a union with a level sheet takes a sound model's blocks out of the sheet's columns" {
  corners = [at(-50, -50, 500), at(150, -50, 500), at(150, 150, 500), at(-50, 150, 500)]
  sheet = voxelize(Mesh { vertices: corners, faces: [[0, 1, 2], [0, 2, 3]] }, 10).blocks(:both)
  both = sheet.union(chosen_blocks(cube(0, 100), :both))
  expect both.count() == 168 and both.runs.size == 84
  expect both.unbalanced.size == 400 and not both.is_closed
}

test "the surface cubes under a hole give no blocks, and their columns are listed" {
  solid = voxelize(holed_box(), 10)
  choice = each(Choice.all)
  blocks = solid.blocks(choice)
  expect solid.kind_at(5, 2, 0) == :surface and not blocks.has(5, 2, 0)
  expect blocks.unbalanced == under_the_hole() and not blocks.is_closed
  expect blocks.runs
    == chosen_blocks(cube(5, 105), choice).runs
      .filter(run => not under_the_hole().has(Column { x: run.x, y: run.y }))
  expect blocks.union(blocks) == blocks and solid == voxelize(holed_box(), 10)
}

// A few small boxes in the same nine columns, so that runs often meet or tie. One may have a hole.
fn random_boxes(edit rng: random.Rng) -> Mesh {
  count = rng.below(6)
  var mesh = joined(List.filled_by(count, _ => {
    low = at(i32(rng.below(2) - 1), i32(rng.below(2) - 1), i32(rng.below(9) - 5))
    box(
      low,
      at(
        i32(low.x + 1 + rng.below(2)),
        i32(low.y + 1 + rng.below(2)),
        i32(low.z + 1 + rng.below(3)),
      ),
    )
  }))

  if count > 0 and rng.below(3) == 0 { _ = mesh.faces.remove(rng.below(mesh.faces.size)) }
  mesh
}

test "any sets, and their combinations, combine cube by cube" (seed: u64) {
  var rng = random.new(seed)
  var sets = List.filled_by(3, _ => blocks_of(random_boxes(edit rng), 1))
  for choice in Choice.all {
    sets.push(voxelize(random_boxes(edit rng), 1).blocks(choice))
  }

  for _ in 0..12 {
    (a, b, way) = (sets[rng.below(sets.size)], sets[rng.below(sets.size)], rng.below(3))
    combined = [a.union(b), a.intersection(b), a.without(b)][way]
    unbalanced = Set.of(a.unbalanced + b.unbalanced).keys().sorted_by(place => (place.x, place.y))
    expect combined.unbalanced == unbalanced
    expect combined.is_closed == (a.is_closed and b.is_closed)
    expect combined.runs == model.block_runs(6, (x, y, z) => {
      (in_a, in_b) = (a.has(x, y, z), b.has(x, y, z))
      [in_a or in_b, in_a and in_b, in_a and not in_b][way] and not unbalanced.has(Column { x, y })
    })

    sets.push(combined)
  }
}
