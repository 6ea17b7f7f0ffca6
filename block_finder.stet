// Finds the cubes of one column whose centres are inside a mesh, for blocks_of's sweep.

// The line in voxels.stet covers this file too, but `stet add` only believes one that's here.
must not panic

part proofs/block_finder

import ./block_runs { BlockRun, are_compact, end_by, has_block }
import ./columns { Reach, faces_of }
import ./crossing { Ray, Sign, side }
import ./geometry { Column, CubeSize, Index, Point, Triangle, first_index }
import ./proofs/rays { crossed_cube }
import ./rules { balance, centre_winding, is_block, meeting, meets_above_centre, ray_down, sign_of }
import ./sweep { Finder }

// Each column's crossings go in the same list in turn, so that it's only allocated once.
pub type BlockFinder { crossings: List<Crossing> }

// A column's ray crosses a triangle above the centre of each cube below this level.
data Crossing { level: Index, sign: Sign }

// Blocks are all of one kind.
pub type Kind = block

pub fn BlockFinder.new() -> BlockFinder { BlockFinder { crossings: [] } }

pub BlockFinder is Finder {
  Run = BlockRun
  Kind = Kind

  fn add_column(
    edit self,
    edit runs: List<BlockRun>,
    active: [Reach],
    x: Index,
    y: Index,
    size: CubeSize,
  ) -> Bool {
    gather(edit @crossings, active, x, y, size)
    if not balances(@crossings) { return false }
    add_runs(edit runs, x, y, @crossings)
    true
  }

  spec fn column_of(run: BlockRun) -> Column { Column { x: run.x, y: run.y } }
  spec fn are_compact(runs: [BlockRun]) -> Bool { block_runs.are_compact(runs) }

  spec fn has(runs: [BlockRun], x: Index, y: Index, z: Index, _kind: Kind) -> Bool {
    has_block(runs, x, y, z)
  }

  spec fn should_have(
    triangles: [Triangle],
    size: CubeSize,
    x: Index,
    y: Index,
    z: Index,
    _kind: Kind,
  ) -> Bool {
    is_block(triangles, size, x, y, z)
  }
}

// Replaces the crossings with those of the column at x and y, from the bottom up.
fn gather(edit crossings: List<Crossing>, active: [Reach], x: Index, y: Index, size: CubeSize) {
  claim is_rising(crossings) and stand_for(crossings, faces_of(active), size, x, y)

  crossings.clear()
  for at, each in active {
    invariant stand_for(crossings, faces_of(active[..at]), size, x, y)

    spec before = crossings
    triangle = each.face.triangle
    sign = Ray(x, y, size).crossing(triangle)
    if sign != 0 {
      crossings.push(Crossing { level: level(triangle, size, x, y), sign })
    }

    proof a_crossing_is_added(
      before,
      crossings[before.size..],
      faces_of(active[..at]),
      triangle,
      size,
      x,
      y,
    )
  }

  spec unsorted = crossings
  crossings.sort_by_int(each => each.level)
  proof order_is_ignored(crossings, unsorted)
}

// Whether the ray leaves as often as it enters.
fn balances(crossings: [Crossing]) -> Bool {
  claim result == (total(crossings) == 0)

  crossings.sum(each => each.sign) == 0
}

// Adds the runs of a column that balances, from the bottom up.
fn add_runs(edit runs: List<BlockRun>, x: Index, y: Index, crossings: [Crossing]) {
  proved require is_rising(crossings) and total(crossings) == 0
  proved require are_compact(runs) and every run in runs { (run.x, run.y) < (x, y) }
  claim are_compact(runs) and every run in runs { (run.x, run.y) <= (x, y) }
  claim every i: Index, j: Index, z: Index {
    has_block(runs, i, j, z)
      == (has_block(old runs, i, j, z) or (i == x and j == y and above(crossings, z) != 0))
  }

  // The sum of the crossings that are above those passed so far.
  var winding = 0
  for at, each in crossings {
    invariant winding == -crossings[..at].sum(passed => passed.sign)
    invariant are_compact(runs) and end_by(runs, (x, y, reached(crossings, at)))
    invariant every i: Index, j: Index, z: Index {
      has_block(runs, i, j, z)
        == (has_block(old runs, i, j, z)
          or (i == x and j == y and z < reached(crossings, at) and above(crossings, z) != 0))
    }

    proof the_count_is_of_the_rest(crossings, at)
    if winding != 0 and crossings[at - 1].level < each.level {
      (bottom, top) = (crossings[at - 1].level, each.level - 1)
      block_runs.add(edit runs, BlockRun { x, y, bottom, top })
    }

    winding -= each.sign
  }
}

// The lowest cube whose centre isn't below the point where a column's ray crosses a triangle. So a
// centre that's on the triangle counts as above it.
fn level(t: Triangle, size: CubeSize, x: Index, y: Index) -> Index {
  proved require sign_of(t, size, x, y) != 0
  claim every z: Index { meets_above_centre(t, size, x, y, z) == (z < result) }

  // That point is the mean of the corners, each weighted by the area across the ray from it.
  ray = Ray(x, y, size)
  proof a_crossing_is_weighed(t, size, x, y)
  (a, b, c) = (area(ray, t.b, t.c), area(ray, t.c, t.a), area(ray, t.a, t.b))
  prove meeting(ray_down(size, x, y), t) == rules.Weights { a, b, c }
  (height, whole) = (a * t.a.z + b * t.b.z + c * t.c.z, a + b + c)
  proof the_height_decides(t, size, x, y, height, whole)
  nearest_plane(height, whole, size)
}

// The grid plane that's nearest to height / total, or the lower of two that tie.
fn nearest_plane(height: i128, total: i128, size: CubeSize) -> Index {
  proved require 0 < total <= 1 << 70 and -0x8000_0000 * total <= height <= 0x7fff_ffff * total
  claim every z: Index {
    (2 * height > (z * size + (z + 1) * size) * total) == (z < result)
  }

  Int((2 * height + size * total - 1).floor_div(2 * size * total))
}

type Area = i128 where 0 <= it <= 1 << 68

// Four times the area between a ray and an edge, as they're seen from above.
fn area(ray: Ray, p: Point, q: Point) -> Area {
  proved require is_near(ray)
  claim result == max(side(ray, p, q), -side(ray, p, q))

  (width, rise) = (i128(q.x) - p.x, i128(q.y) - p.y)
  (width * (i128(ray.y) - 2 * i128(p.y)) - rise * (i128(ray.x) - 2 * i128(p.x))).abs()
}

// The claims above are written in terms of these definitions.

spec fn is_rising(crossings: [Crossing]) -> Bool {
  every j in 0..crossings.size {
    every i in 0..j { crossings[i].level <= crossings[j].level }
  }
}

// The sum of a column's crossings.
spec fn total(crossings: [Crossing]) -> Int {
  opaque
  crossings.sum(each => each.sign)
}

// The sum of those that are above the centre of cube z.
spec fn above(crossings: [Crossing], z: Int) -> Int {
  opaque
  crossings.sum(each => if z < each.level { each.sign } else { 0 })
}

// Whether a column's crossings give the same counts as these triangles.
spec fn stand_for(
  crossings: [Crossing],
  triangles: [Triangle],
  size: CubeSize,
  x: Index,
  y: Index,
) -> Bool {
  opaque
  total(crossings) == balance(triangles, size, x, y) and every z: Index {
    above(crossings, z) == centre_winding(triangles, size, x, y, z)
  }
}
