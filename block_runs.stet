// Lists of runs of blocks. They're in order of x, y and z, and no two overlap or could be joined.

import ./geometry { Index }

// The blocks of the column at x and y, from z = bottom to z = top, including both.
pub data BlockRun { x: Index, y: Index, bottom: Index, top: Index } where bottom <= top

// Adds blocks that come after all the others. They join the last run if they stand on it.
pub fn add(edit runs: List<BlockRun>, run: BlockRun) {
  if runs.last() is some(last) and (last.x, last.y, last.top + 1) == (run.x, run.y, run.bottom) {
    runs[runs.size - 1].top = run.top
  } else {
    runs.push(run)
  }
}
