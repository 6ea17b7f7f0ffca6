// The lemma behind the claims about combining runs.

part of block_runs

// Whether a place is from the last of the first n ends to the next.
spec fn is_between_ends(runs: [BlockRun], n: Int, place: Place) -> Bool {
  0 <= n <= 2 * runs.size
    and (n == 0 or nth_end(runs, n - 1) <= place)
    and place <= nth_end(runs, n)
}

spec fn nth_end(runs: [BlockRun], n: Int) -> (Int, Int, Int) {
  run = runs.get(n / 2) else return (last_index + 1, 0, 0)
  (run.x, run.y, if n % 2 == 0 { run.bottom } else { run.top + 1 })
}

proof fn nothing_changes_between_ends(runs: [BlockRun], n: Int, from: Place) {
  require are_compact(runs), is_between_ends(runs, n, from)
  claim n == 2 * runs.size or nth_end(runs, n) < nth_end(runs, n + 1)
  claim every x: Index, y: Index, z: Index {
    if from <= (x, y, z) and (x, y, z) < nth_end(runs, n) {
      has_block(runs, x, y, z) == (n % 2 == 1)
    }
  }
}
