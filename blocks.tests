// Tests a mesh's own blocks. chosen_blocks.tests and combinations.tests have the other sets.
import ./sample_blocks { closed_blocks, holed_box, runs_between, under_the_hole }
import ./shapes {
  at, bow, box, cube, high_end, inside_out, joined, low_end, overlapping_boxes, tetrahedron,
}
import ./voxels { BlockRun, Mesh, blocks_of, voxelize }

test "a box that's drawn on the grid has just the blocks inside it, however it's wound" {
  mesh = each(cube(0, 100), inside_out(cube(0, 100)))
  expect closed_blocks(mesh).runs == runs_between(at(0, 0, 0), at(9, 9, 9))
  expect closed_blocks(mesh, 100).runs == [BlockRun { x: 0, y: 0, bottom: 0, top: 0 }]
  cubes = voxelize(mesh, 10)
  expect cubes.count(:surface) == 1216 and cubes.count(:interior) == 512
}

test "a box's blocks can be asked about, counted and measured" {
  blocks = closed_blocks(cube(0, 100))
  expect blocks.count() == 1000 and blocks.estimate() == 1_000_000
  expect blocks.has(0, 0, 0) and blocks.has(9, 9, 9)
  n = each(-1, 10, Int.min_value(), Int.max_value())
  expect not blocks.has(n, 5, 5) and not blocks.has(5, n, 5) and not blocks.has(5, 5, n)
}

test "a mesh with no faces has no blocks" {
  blocks = closed_blocks(Mesh { vertices: [], faces: [] })
  expect blocks.count() == 0 and blocks.estimate() == 0 and not blocks.has(0, 0, 0)
}

test "a thin plate has blocks only if it has centres in it" {
  expect closed_blocks(box(at(0, 0, 6), at(100, 100, 14))).runs.is_empty()
  expect closed_blocks(box(at(0, 0, 4), at(100, 100, 6))).runs
    == runs_between(at(0, 0, 0), at(9, 9, 0))
}

test "a box whose faces go through centres has those on its lower sides" {
  expect closed_blocks(cube(5, 105)).runs == runs_between(at(0, 0, 0), at(9, 9, 9))
  expect closed_blocks(cube(-105, -5)).runs == runs_between(at(-11, -11, -11), at(-2, -2, -2))
}

test "an odd cube's centre isn't rounded" {
  (height, top) = each((4, 0), (5, 1))
  expect closed_blocks(box(at(0, 0, 0), at(3, 3, i32(height))), 3).runs
    == [BlockRun { x: 0, y: 0, bottom: 0, top }]
}

test "parts that overlap or stand on each other leave no seam" {
  mirrored = inside_out(box(at(55, 5, 5), at(155, 105, 105)))
  expect closed_blocks(joined([cube(5, 105), mirrored])).runs
    == runs_between(at(0, 0, 0), at(14, 9, 9))
  upper = box(at(5, 5, 105), at(105, 105, 205))
  expect closed_blocks(joined([cube(5, 105), upper])).runs
    == runs_between(at(0, 0, 0), at(9, 9, 19))
}

test "the overlap of two cavities is blocks" {
  cavities = joined(overlapping_boxes())
  blocks = closed_blocks(joined([cube(5, 105), inside_out(cavities)]))
  expect blocks.count() == 784 and blocks.has(5, 5, 5)
}

test "no part is turned when every outer one is inside out, even if another has no volume" {
  blocks = closed_blocks(joined([bow(), inside_out(cube(-15, 125))]))
  expect not blocks.has(2, 2, 2) and blocks.has(7, 7, 2)
}

test "the columns under a hole are listed, and have no blocks" {
  blocks = blocks_of(holed_box(), 10)
  expect not blocks.is_closed and blocks.unbalanced == under_the_hole()
  expect blocks.runs == runs_between(at(0, 0, 0), at(9, 9, 9)).filter(run => run.y >= run.x)
}

test "a tower of the greatest height has one run in each column" {
  tower = closed_blocks(box(at(0, 0, low_end), at(2, 2, high_end)), 1)
  expect tower.runs == runs_between(at(0, 0, low_end), at(1, 1, high_end - 1))
}

test "parts at opposite corners of space cost no more than their columns" {
  mesh = joined([cube(high_end - 1, high_end), cube(low_end, low_end + 1)])
  expect closed_blocks(mesh, 1).runs
    == [low_end, high_end - 1].map(n => BlockRun { x: n, y: n, bottom: n, top: n })[..]
}

test "counts and estimates are exact out to the ends of space" {
  expect closed_blocks(box(at(0, 0, low_end), at(2, 2, high_end)), 1).count() == 17_179_869_180
  space = closed_blocks(cube(low_end, high_end), high_end)
  expect space.count() == 8 and space.estimate() == 79_228_162_403_583_873_202_826_248_184
  corner = tetrahedron([
    at(low_end, low_end, low_end),
    at(high_end, low_end, low_end),
    at(low_end, high_end, low_end),
    at(low_end, low_end, high_end),
  ])
  blocks = closed_blocks(corner, 268_435_456)
  expect blocks.count() == 680 and blocks.runs.size == 120
}
