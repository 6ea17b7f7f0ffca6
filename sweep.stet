// Works through the grid one x at a time, so that only one row's hits are in memory.

must not panic

part proofs/sweep

import ./column { Hit, Run, is_compact, is_rising }
import ./crossing { Ray }
import ./geometry { CubeSize, Index, Triangle }
import ./overlap { Outline }

// All the cubes that have this x and y.
pub data Column { x: Index, y: Index }

// Both lists are in order of x and then y, and a column's runs go from the bottom up.
pub data Found { runs: List<Run> = [], unbalanced: List<Column> = [] }

// A triangle that reaches the current row.
data Active { triangle: Triangle, outline: Outline }

pub fn sweep(take triangles: List<Triangle>, size: CubeSize) -> Found {
  claim terminates
  claim result.is_in_order()

  // A triangle's first row never comes before that of one which starts further left.
  triangles.sort_by_int(t => min(t.a.x, min(t.b.x, t.c.x)))
  proof first_rows_rise(triangles, size)
  var found = Found {}, active = List<Active>(), hits = List<Hit>(), next = 0
  var x = Int.min_value()
  while next < triangles.size or not active.is_empty() {
    invariant 0 <= next <= triangles.size and x <= 0x7fff_ffff
    invariant every t in triangles[next..] { first_row(t, size) > x }
    invariant every each in active { each.outline.xs.last > x }
    invariant found.is_in_order() and found.ends_by(x, 0x7fff_ffff)
    decreases 0x7fff_ffff - x

    // The rows between parts are skipped, since there may be billions of them.
    x = if active.is_empty() { overlap.rows(triangles[next], size).first } else { x + 1 }
    while triangles.get(next) is some(triangle) and overlap.rows(triangle, size).first <= x {
      active.push(Active { triangle, outline: Outline(triangle, size) })
      next += 1
    }

    hits.clear()
    for each in active { each.add_hits(edit hits, x, size) }
    found.add_row(x, edit hits)
    active.retain(each => each.outline.xs.last > x)
  }

  found
}

// A ray can only cross a triangle in a column that the triangle touches, so no other is tried.
fn Active.add_hits(self, edit hits: List<Hit>, x: Index, size: CubeSize) {
  @outline.each_column(x, (y, zs) => {
    hits.push(Hit { y, zs, sign: Ray(x, y, size).crossing(@triangle) })
  })
}

fn Found.add_row(edit self, x: Index, edit hits: [Hit]) {
  proved require @is_in_order() and @ends_by(x - 1, 0x7fff_ffff)
  claim @is_in_order() and @ends_by(x, 0x7fff_ffff)

  hits.sort_by(hit => (hit.y, hit.zs.first))
  columns = hits.chunks_by(hit => hit.y)
  proof chunks_are_columns(hits)
  for at, in_column in columns {
    invariant @is_in_order()
    invariant if at == 0 { @ends_by(x - 1, 0x7fff_ffff) } else { @ends_by(x, columns[at - 1][0].y) }

    @add_column(x, in_column[0].y, in_column)
  }
}

fn Found.add_column(edit self, x: Index, y: Index, hits: [Hit]) {
  proved require is_rising(hits) and @is_in_order() and @ends_by(x, y - 1)
  claim @is_in_order() and @ends_by(x, y)

  column.add_runs(edit @runs, x, y, hits)
  if not column.balances(hits) { @unbalanced.push(Column { x, y }) }
}

// The claims above are written in terms of these definitions.

pub spec fn are_in_order(columns: [Column]) -> Bool {
  every j in 0..columns.size {
    every i in 0..j { (columns[i].x, columns[i].y) < (columns[j].x, columns[j].y) }
  }
}

pub spec fn Found.is_in_order(self) -> Bool { is_compact(@runs) and are_in_order(@unbalanced) }

// Whether nothing has been found past the column at x and y.
spec fn Found.ends_by(self, x: Int, y: Int) -> Bool {
  (every run in @runs { (run.x, run.y) <= (x, y) })
    and every place in @unbalanced { (place.x, place.y) <= (x, y) }
}
