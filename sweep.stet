// Works through the grid one x at a time, so that only one row's hits are in memory.
import ./column { Hit, Run }
import ./crossing { Ray }
import ./geometry { CubeSize, Index, Triangle }
import ./overlap { Outline }

// All the cubes that have this x and y.
pub data Column { x: Index, y: Index }

// Both lists are in order of x and then y, and a column's runs go from the bottom up.
pub data Found { runs: List<Run> = [], unbalanced: List<Column> = [] }

// A triangle that reaches the current row.
data Active { triangle: Triangle, outline: Outline }

pub fn sweep(take triangles: List<Triangle>, size: CubeSize) -> Found {
  // A triangle's first row never comes before that of one which starts further left.
  triangles.sort_by_int(t => min(t.a.x, min(t.b.x, t.c.x)))
  var found = Found {}, active = List<Active>(), hits = List<Hit>(), next = 0, x = 0
  while next < triangles.size or not active.is_empty() {
    // The rows between parts are skipped, since there may be billions of them.
    x = if active.is_empty() { overlap.rows(triangles[next], size).first } else { x + 1 }
    while triangles.get(next) is some(triangle) and overlap.rows(triangle, size).first <= x {
      active.push(Active { triangle, outline: Outline(triangle, size) })
      next += 1
    }

    hits.clear()
    for each in active { each.add_hits(edit hits, x, size) }
    found.add_row(x, edit hits)
    active.retain(each => each.outline.xs.last > x)
  }

  found
}

// A ray can only cross a triangle in a column that the triangle touches, so no other is tried.
fn Active.add_hits(self, edit hits: List<Hit>, x: Index, size: CubeSize) {
  @outline.each_column(x, (y, zs) => {
    hits.push(Hit { y, zs, sign: Ray(x, y, size).crossing(@triangle) })
  })
}

fn Found.add_row(edit self, x: Index, edit hits: [Hit]) {
  hits.sort_by(hit => (hit.y, hit.zs.first))
  for in_column in hits.chunks_by(hit => hit.y) {
    y = in_column[0].y
    column.add_runs(edit @runs, x, y, in_column)
    if not column.balances(in_column) { @unbalanced.push(Column { x, y }) }
  }
}
