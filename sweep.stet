// Works through the grid one x at a time, so that only one row's hits are in memory.

must not panic

part proofs/sweep

import ./column { Hit, Run, is_compact, is_hit, is_rising, winding_at }
import ./crossing { Ray }
import ./geometry { CubeSize, Index, Span, Triangle }
import ./overlap { Outline }
import ./rules { balance, is_surface, meets_above, sign_of, touches, winding }

// All the cubes that have this x and y.
pub data Column { x: Index, y: Index }

// Both lists are in order of x and then y, and a column's runs go from the bottom up.
pub data Found { runs: List<Run> = [], unbalanced: List<Column> = [] }

// A triangle that reaches the current row.
data Active { triangle: Triangle, outline: Outline }

pub fn sweep(take triangles: List<Triangle>, size: CubeSize) -> Found {
  claim terminates
  claim result.is_in_order()

  // A triangle's first row never comes before that of one which starts further left.
  triangles.sort_by_int(t => min(t.a.x, min(t.b.x, t.c.x)))
  proof first_rows_rise(triangles, size)
  var found = Found {}, active = List<Active>(), hits = List<Hit>(), next = 0
  var x = Int.min_value()
  while next < triangles.size or not active.is_empty() {
    invariant 0 <= next <= triangles.size and x <= 0x7fff_ffff
    invariant every t in triangles[next..] { first_row(t, size) > x }
    invariant every each in active { each.outline.xs.last > x }
    invariant found.is_in_order() and found.ends_by(x, 0x7fff_ffff)
    decreases 0x7fff_ffff - x

    // The rows between parts are skipped, since there may be billions of them.
    x = if active.is_empty() { overlap.rows(triangles[next], size).first } else { x + 1 }
    while triangles.get(next) is some(triangle) and overlap.rows(triangle, size).first <= x {
      active.push(Active { triangle, outline: Outline(triangle, size) })
      next += 1
    }

    hits.clear()
    for each in active { each.add_hits(edit hits, x, size) }
    found.add_row(x, edit hits)
    active.retain(each => each.outline.xs.last > x)
  }

  found
}

// A ray can only cross a triangle in a column that the triangle touches, so no other is tried.
fn Active.add_hits(self, edit hits: List<Hit>, x: Index, size: CubeSize) {
  proved require @outline.is_of(@triangle, size)
  spec start = old hits.size
  claim hits.size >= start and hits[..start] == old hits
  claim every y: Index {
    is_hit_of(in_column(hits[start..], y), @triangle, size, x, y)
  }

  ys = @outline.columns_at(x) else return
  for y in ys.first..ys.last + 1 {
    invariant hits.size >= start and hits[..start] == old hits
    invariant every hit in hits[start..] { hit.y < y }
    invariant every done: Index {
      if done < y {
        is_hit_of(in_column(hits[start..], done), @triangle, size, x, done)
      }
    }

    if @outline.cubes_at(x, y) is some(zs) {
      hits.push(Hit { y, zs, sign: Ray(x, y, size).crossing(@triangle) })
    }
  }
}

fn Found.add_row(edit self, x: Index, edit hits: [Hit]) {
  proved require @is_in_order() and @ends_by(x - 1, 0x7fff_ffff)
  claim @is_in_order() and @ends_by(x, 0x7fff_ffff)

  hits.sort_by(hit => (hit.y, hit.zs.first))
  columns = hits.chunks_by(hit => hit.y)
  proof chunks_are_columns(hits)
  for at, chunk in columns {
    invariant @is_in_order()
    invariant if at == 0 { @ends_by(x - 1, 0x7fff_ffff) } else { @ends_by(x, columns[at - 1][0].y) }

    @add_column(x, chunk[0].y, chunk)
  }
}

fn Found.add_column(edit self, x: Index, y: Index, hits: [Hit]) {
  proved require is_rising(hits) and @is_in_order() and @ends_by(x, y - 1)
  claim @is_in_order() and @ends_by(x, y)

  column.add_runs(edit @runs, x, y, hits)
  if not column.balances(hits) { @unbalanced.push(Column { x, y }) }
}

// The claims above are written in terms of these definitions.

pub spec fn are_in_order(columns: [Column]) -> Bool {
  every j in 0..columns.size {
    every i in 0..j { (columns[i].x, columns[i].y) < (columns[j].x, columns[j].y) }
  }
}

pub spec fn Found.is_in_order(self) -> Bool { is_compact(@runs) and are_in_order(@unbalanced) }

// Whether nothing has been found past the column at x and y.
spec fn Found.ends_by(self, x: Int, y: Int) -> Bool {
  (every run in @runs { (run.x, run.y) <= (x, y) })
    and every place in @unbalanced { (place.x, place.y) <= (x, y) }
}

spec fn in_column(hits: [Hit], y: Int) -> [Hit] { hits.filter(hit => hit.y == y) }

// Whether these are what a triangle does in a column: one hit if it touches it, and otherwise none.
spec fn is_hit_of(hits: [Hit], t: Triangle, size: CubeSize, x: Index, y: Index) -> Bool {
  hits.size <= 1
    and (every hit in hits { hit.sign == sign_of(t, size, x, y) })
    and every z: Index { is_hit(hits, z) == touches(t, size, x, y, z) }
}

// Whether a column's hits give the same surface and the same counts as these triangles.
spec fn stand_for(hits: [Hit], triangles: [Triangle], size: CubeSize, x: Index, y: Index) -> Bool {
  opaque
  hits.sum(hit => hit.sign) == balance(triangles, size, x, y) and every z: Index {
    is_hit(hits, z) == is_surface(triangles, size, x, y, z)
      and (is_hit(hits, z) or winding_at(hits, z) == winding(triangles, size, x, y, z))
  }
}
