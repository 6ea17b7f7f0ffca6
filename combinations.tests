// Tests union, intersection and without.
import random
import ./model
import ./sample_blocks { chosen_blocks, closed_blocks, holed_box, runs_between, under_the_hole }
import ./shapes { at, box, cube, high_end, joined, low_end, overlapping_boxes, tube }
import ./voxels { BlockRun, Choice, Column, DifferentSizes, Mesh, blocks_of, voxelize }

test "the union of boxes that stand on each other has no seam" {
  upper = closed_blocks(box(at(5, 5, 105), at(105, 105, 205)))
  expect closed_blocks(cube(5, 105)).union(upper).runs == runs_between(at(0, 0, 0), at(9, 9, 19))
}

test "cavities that overlap can be cut out one after the other" {
  a = closed_blocks(cube(5, 105))
  cavities = overlapping_boxes()
  (p, q) = (closed_blocks(cavities[0]), closed_blocks(cavities[1]))
  expect p.union(q).count() == 288 and p.intersection(q).count() == 72
  hollow = a.without(p).without(q)
  expect hollow.count() == 712 and hollow.runs.size == 148 and not hollow.has(5, 5, 5)
  expect hollow.is_closed and hollow.unbalanced.is_empty() and hollow.estimate() == 712_000
  expect p.without(a).runs.is_empty()
  expect a == closed_blocks(cube(5, 105))
}

test "one block can be cut out of the tallest tower" {
  tower = closed_blocks(box(at(0, 0, low_end), at(2, 2, high_end)), 1)
  one = closed_blocks(cube(0, 1), 1)
  rest = tower.without(one)
  expect rest.count() == 17_179_869_179 and rest.runs.size == 5
  expect rest.union(one) == tower
}

test "blocks that are made from cubes combine with a mesh's own, at the same size" {
  solid = cube(0, 100)
  (own, both) = (closed_blocks(solid), chosen_blocks(solid, :both))
  (outer, inner) = (both.without(own), own.without(chosen_blocks(solid, :interior)))
  expect outer.count() == 728 and outer.runs.size == 244 and outer.is_closed
  expect inner.count() == 488 and inner.runs.size == 164 and inner.is_closed
  expect both.union(closed_blocks(solid, 100)) fails DifferentSizes { first: 10, second: 100 }
}

test "boxes that only come near each other share a block from their cubes, but none of their own" {
  (left, right) = (box(at(1, 1, 1), at(14, 9, 9)), box(at(16, 1, 1), at(29, 9, 9)))
  expect closed_blocks(left).runs == [BlockRun { x: 0, y: 0, bottom: 0, top: 0 }]
  expect closed_blocks(right).runs == [BlockRun { x: 2, y: 0, bottom: 0, top: 0 }]
  expect closed_blocks(left).intersection(closed_blocks(right)).runs.is_empty()
  expect chosen_blocks(left, :both).intersection(chosen_blocks(right, :both)).runs
    == [BlockRun { x: 1, y: 0, bottom: 0, top: 0 }]
}

test "a column that's unbalanced in either set is listed, and has no blocks" {
  (holed, tall) = (blocks_of(holed_box(), 10), closed_blocks(box(at(0, 0, 0), at(100, 100, 200))))
  (both, rest) = (holed.union(tall), tall.without(holed))
  expect holed.count() == 550 and both.count() == 1100 and rest.count() == 550
  expect rest.runs.all(run => run.bottom == 10 and run.top == 19)
  for blocks in [both, rest, tall.intersection(holed), holed.union(holed)] {
    expect blocks.unbalanced == under_the_hole() and not blocks.is_closed
  }
}

test "a union with a level sheet takes a sound model's blocks out of the sheet's columns" {
  corners = [at(-50, -50, 500), at(150, -50, 500), at(150, 150, 500), at(-50, 150, 500)]
  sheet = voxelize(Mesh { vertices: corners, faces: [[0, 1, 2], [0, 2, 3]] }, 10).blocks(:both)
  both = sheet.union(chosen_blocks(cube(0, 100), :both))
  expect both.count() == 168 and both.runs.size == 84
  expect both.unbalanced.size == 400 and not both.is_closed
}

test "a mesh with open edges makes a combination open, even if it balances" {
  walls = blocks_of(tube(5, 105), 10)
  expect walls.runs.is_empty() and walls.unbalanced.is_empty() and not walls.is_closed
  rest = closed_blocks(cube(5, 105)).without(walls)
  expect rest.count() == 1000 and rest.unbalanced.is_empty() and not rest.is_closed
}

test "different cube sizes are refused, even with no blocks" {
  fine = closed_blocks(cube(0, 100))
  coarse = closed_blocks(each(cube(0, 100), Mesh { vertices: [], faces: [] }), 100)
  expect fine.union(coarse) fails DifferentSizes { first: 10, second: 100 }
  expect fine.intersection(coarse) fails DifferentSizes { first: 10, second: 100 }
  expect fine.without(coarse) fails DifferentSizes { first: 10, second: 100 }
  expect coarse.without(fine) fails DifferentSizes { first: 100, second: 10 }
  expect "{DifferentSizes { first: 10, second: 100 }}"
    == "the cube sizes are 10 and 100, but have to be the same"
}

// A few small boxes in the same nine columns, so that runs often meet or tie. One may have a hole.
fn random_boxes(edit rng: random.Rng) -> Mesh {
  count = rng.below(6)
  var mesh = joined(List.filled_by(count, _ => {
    low = at(i32(rng.below(2) - 1), i32(rng.below(2) - 1), i32(rng.below(9) - 5))
    box(
      low,
      at(
        i32(low.x + 1 + rng.below(2)),
        i32(low.y + 1 + rng.below(2)),
        i32(low.z + 1 + rng.below(3)),
      ),
    )
  }))

  if count > 0 and rng.below(3) == 0 { _ = mesh.faces.remove(rng.below(mesh.faces.size)) }
  mesh
}

test "any sets, and their combinations, combine cube by cube" (seed: u64) {
  var rng = random.new(seed)
  var sets = List.filled_by(3, _ => blocks_of(random_boxes(edit rng), 1))
  for choice in Choice.all {
    sets.push(voxelize(random_boxes(edit rng), 1).blocks(choice))
  }

  for _ in 0..12 {
    (a, b, way) = (sets[rng.below(sets.size)], sets[rng.below(sets.size)], rng.below(3))
    combined = [a.union(b), a.intersection(b), a.without(b)][way]
    unbalanced = Set.of(a.unbalanced + b.unbalanced).keys().sorted_by(place => (place.x, place.y))
    expect combined.unbalanced == unbalanced
    expect combined.is_closed == (a.is_closed and b.is_closed)
    expect combined.runs == model.block_runs(6, (x, y, z) => {
      (in_a, in_b) = (a.has(x, y, z), b.has(x, y, z))
      [in_a or in_b, in_a and in_b, in_a and not in_b][way] and not unbalanced.has(Column { x, y })
    })

    sets.push(combined)
  }
}
