// Tests the sets of blocks that are made from a mesh's surface and interior cubes.
import ./sample_blocks { chosen_blocks, closed_blocks, holed_box, runs_between, under_the_hole }
import ./shapes { at, box, cube, high_end, inside_out, joined, low_end, tube }
import ./voxels { Choice, Column, Mesh, Run, VolumeBounds, voxelize }

test "a box's interior and surface are sets of blocks, and both together have no seam" {
  solid = cube(0, 100)
  (interior, surface) = (chosen_blocks(solid, :interior), chosen_blocks(solid, :surface))
  both = chosen_blocks(solid, :both)
  expect interior.runs == runs_between(at(1, 1, 1), at(8, 8, 8))
  expect interior.count() == 512 and interior.estimate() == 512_000
  expect surface.count() == 1216 and surface.runs.size == 208
  expect both.runs == runs_between(at(-1, -1, -1), at(10, 10, 10))
  expect both.count() == 1728 and both.estimate() == 1_728_000
  expect interior.union(surface) == both and interior.intersection(surface).runs.is_empty()
}

test "a plate and a pin that fall between the centres keep their surface, and meet" {
  (plate, pin) = (box(at(0, 0, 6), at(100, 100, 14)), box(at(46, 46, -50), at(54, 54, 50)))
  for mesh in [plate, pin] {
    expect closed_blocks(mesh).runs.is_empty() and chosen_blocks(mesh, :interior).runs.is_empty()
  }

  (wall, rod) = (chosen_blocks(plate, :both), chosen_blocks(pin, :both))
  expect wall.count() == 288 and wall.runs == runs_between(at(-1, -1, 0), at(10, 10, 1))
  expect rod.count() == 48 and rod.runs == runs_between(at(4, 4, -6), at(5, 5, 5))
  common = wall.intersection(rod)
  expect common.runs == runs_between(at(4, 4, 0), at(5, 5, 1)) and common.is_closed
}

test "a face with no area is closed, and keeps the cubes along it" {
  segment = Mesh { vertices: [at(5, 5, 5), at(35, 5, 5), at(35, 5, 5)], faces: [[0, 1, 2]] }
  found = voxelize(segment, 10)
  expect found.runs == List.filled_by(4, x => Run { x, y: 0, bottom: 0, top: 0, kind: :surface })
  expect found.volume() == VolumeBounds { lower: 0, upper: 4000 }
  expect closed_blocks(segment).runs.is_empty()
  expect chosen_blocks(segment, :both).runs == runs_between(at(0, 0, 0), at(3, 0, 0))
}

test "a cavity stays empty, whichever cubes are chosen" {
  (choice, count, runs) =
    each((Choice.interior, 386, 130), (Choice.surface, 820, 276), (Choice.both, 1206, 146))
  blocks = chosen_blocks(joined([cube(5, 105), inside_out(cube(25, 85))]), choice)
  expect blocks.count() == count and blocks.runs.size == runs and not blocks.has(5, 5, 5)
}

test "a mesh with no faces gives no blocks, whichever cubes are chosen" {
  expect chosen_blocks(Mesh { vertices: [], faces: [] }, each(Choice.all)).runs.is_empty()
}

test "blocks that are made from cubes reach the ends of space" {
  tower = chosen_blocks(box(at(0, 0, low_end), at(2, 2, high_end)), :both, 1)
  expect tower.count() == 68_719_476_752 and tower.runs.size == 16
  expect tower.runs.all(run => run.bottom == Int(low_end) - 1 and run.top == high_end)
  space = cube(low_end, high_end)
  expect chosen_blocks(space, :interior, high_end).runs
    == runs_between(at(-1, -1, -1), at(-1, -1, -1))
  both = chosen_blocks(space, :both, high_end)
  expect both.count() == 64 and both.estimate() == 633_825_299_228_670_985_622_609_985_472
}

test "upright walls give blocks from their surface, in a set that isn't closed" {
  walls = voxelize(tube(5, 105), 10)
  (surface, interior) = (walls.blocks(:surface), walls.blocks(:interior))
  expect surface.count() == 440 and surface.runs.size == 40 and not surface.is_closed
  expect surface.runs.all(run => run.bottom == 0 and run.top == 10)
  expect interior.runs.is_empty() and not interior.is_closed
  rest = closed_blocks(cube(0, 100)).without(surface)
  expect rest.count() == 810 and not rest.is_closed
}

test "the surface cubes under a hole give no blocks, and their columns are listed" {
  solid = voxelize(holed_box(), 10)
  choice = each(Choice.all)
  blocks = solid.blocks(choice)
  expect solid.kind_at(5, 2, 0) == :surface and not blocks.has(5, 2, 0)
  expect blocks.unbalanced == under_the_hole() and not blocks.is_closed
  expect blocks.runs
    == chosen_blocks(cube(5, 105), choice).runs
      .filter(run => not under_the_hole().has(Column { x: run.x, y: run.y }))
  expect blocks.union(blocks) == blocks and solid == voxelize(holed_box(), 10)
}
