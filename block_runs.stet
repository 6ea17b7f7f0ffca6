// Lists of runs of blocks. They're in order of x, y and z, and no two overlap or could be joined.

// The line in voxels.stet covers this file too, but `stet add` only believes one that's here.
must not panic

part proofs/block_runs

import ./geometry { Column, Index, first_index, last_index }

// The blocks of the column at x and y, from z = bottom to z = top, including both.
pub data BlockRun { x: Index, y: Index, bottom: Index, top: Index } where bottom <= top

// Adds blocks that come after all the others. They join the last run if they stand on it.
pub fn add(edit runs: List<BlockRun>, run: BlockRun) {
  proved require are_compact(runs) and end_by(runs, (run.x, run.y, run.bottom))
  claim are_compact(runs) and end_by(runs, (run.x, run.y, run.top + 1))
  claim every x: Int, y: Int, z: Int {
    has_block(runs, x, y, z) == (has_block(old runs, x, y, z) or run.has(x, y, z))
  }

  if runs.last() is some(last) and (last.x, last.y, last.top + 1) == (run.x, run.y, run.bottom) {
    runs[runs.size - 1].top = run.top
  } else {
    runs.push(run)
  }
}

pub type Way = union | intersection | difference

pub table keeps(way: Way, in_first: Bool, in_second: Bool) -> Bool {
  :union        | true | _     => true
  :union        | _    | true  => true
  :intersection | true | true  => true
  :difference   | true | false => true
  _             | _    | _     => false
}

// A cube's x, y and z, which are compared in that order.
type Place = (Int, Int, Int)

// Passes the ends of both lists' runs in order. Nothing changes between one end and the next, so
// all the cubes there are kept or none is.
pub fn combine(
  first: [BlockRun],
  second: [BlockRun],
  way: Way,
  skipped: Set<Column>,
) -> List<BlockRun> {
  proved require are_compact(first) and are_compact(second)
  claim are_compact(result)
  claim every x: Index, y: Index, z: Index {
    has_block(result, x, y, z) == is_kept(first, second, way, skipped, x, y, z)
  }

  var runs = List<BlockRun>(), from: Place = (first_index - 1, 0, 0)

  // The number of ends that have been passed in each list, which is odd inside a run.
  var i = 0, j = 0
  for passed in 0..2 * (first.size + second.size) {
    invariant i + j == passed
      and is_between_ends(first, i, from)
      and is_between_ends(second, j, from)
    invariant are_compact(runs) and end_by(runs, from)
    invariant every x: Index, y: Index, z: Index {
      has_block(runs, x, y, z)
        == ((x, y, z) < from and is_kept(first, second, way, skipped, x, y, z))
    }

    proof nothing_changes_between_ends(first, i, from)
    proof nothing_changes_between_ends(second, j, from)
    is_first = end(first, i) <= end(second, j)
    to = if is_first { end(first, i) } else { end(second, j) }
    (x, y, bottom) = from
    if keeps(way, i % 2 == 1, j % 2 == 1) and bottom < to.2 and not skipped.has(Column { x, y }) {
      add(edit runs, BlockRun { x, y, bottom, top: to.2 - 1 })
    }

    if is_first { i += 1 } else { j += 1 }
    from = to
  }

  proof nothing_changes_between_ends(first, i, from)
  proof nothing_changes_between_ends(second, j, from)
  runs
}

// Each run has two ends, its lowest block and the cube above its highest. This is the nth of those.
fn end(runs: [BlockRun], n: Size) -> Place {
  claim result == nth_end(runs, n)

  run = runs.get(n / 2) else return (last_index + 1, 0, 0)
  (run.x, run.y, if n % 2 == 0 { run.bottom } else { run.top + 1 })
}

// The claims above are written in terms of these definitions.

pub spec fn BlockRun.has(self, x: Int, y: Int, z: Int) -> Bool {
  @x == x and @y == y and @bottom <= z <= @top
}

pub spec fn has_block(runs: [BlockRun], x: Int, y: Int, z: Int) -> Bool {
  any run in runs { run.has(x, y, z) }
}

// The runs are in order of x, y and z. No two share a cube, and no two could be joined.
pub spec fn are_compact(runs: [BlockRun]) -> Bool {
  every j in 0..runs.size {
    every i in 0..j {
      (runs[i].x, runs[i].y, runs[i].top + 1) < (runs[j].x, runs[j].y, runs[j].bottom)
    }
  }
}

// Whether every block comes before this place.
pub spec fn end_by(runs: [BlockRun], place: (Int, Int, Int)) -> Bool {
  every run in runs { (run.x, run.y, run.top + 1) <= place }
}

spec fn is_kept(
  first: [BlockRun],
  second: [BlockRun],
  way: Way,
  skipped: Set<Column>,
  x: Index,
  y: Index,
  z: Index,
) -> Bool {
  keeps(way, has_block(first, x, y, z), has_block(second, x, y, z))
    and not skipped.has(Column { x, y })
}
