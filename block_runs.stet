// Lists of runs of blocks. They're in order of x, y and z, and no two overlap or could be joined.

import ./geometry { Index, first_index, last_index }
import ./sweep { Column }

// The blocks of the column at x and y, from z = bottom to z = top, including both.
pub data BlockRun { x: Index, y: Index, bottom: Index, top: Index } where bottom <= top

// Adds blocks that come after all the others. They join the last run if they stand on it.
pub fn add(edit runs: List<BlockRun>, run: BlockRun) {
  if runs.last() is some(last) and (last.x, last.y, last.top + 1) == (run.x, run.y, run.bottom) {
    runs[runs.size - 1].top = run.top
  } else {
    runs.push(run)
  }
}

pub type Way = union | intersection | difference

table keeps(way: Way, in_first: Bool, in_second: Bool) -> Bool {
  :union        | true | _     => true
  :union        | _    | true  => true
  :intersection | true | true  => true
  :difference   | true | false => true
  _             | _    | _     => false
}

// A cube's x, y and z, which are compared in that order.
type Place = (Int, Int, Int)

// Passes the ends of both lists' runs in order. Nothing changes between one end and the next, so
// all the cubes there are kept or none is.
pub fn combine(
  first: [BlockRun],
  second: [BlockRun],
  way: Way,
  skipped: Set<Column>,
) -> List<BlockRun> {
  var runs = List<BlockRun>(), from: Place = (first_index - 1, 0, 0)

  // The number of ends that have been passed in each list, which is odd inside a run.
  var i = 0, j = 0
  for _ in 0..2 * (first.size + second.size) {
    is_first = end(first, i) <= end(second, j)
    to = if is_first { end(first, i) } else { end(second, j) }
    (x, y, bottom) = from
    if keeps(way, i % 2 == 1, j % 2 == 1) and bottom < to.2 and not skipped.has(Column { x, y }) {
      add(edit runs, BlockRun { x, y, bottom, top: to.2 - 1 })
    }

    if is_first { i += 1 } else { j += 1 }
    from = to
  }

  runs
}

// Each run has two ends, its lowest block and the cube above its highest. This is the nth of those.
fn end(runs: [BlockRun], n: Size) -> Place {
  run = runs.get(n / 2) else return (last_index + 1, 0, 0)
  (run.x, run.y, if n % 2 == 0 { run.bottom } else { run.top + 1 })
}
