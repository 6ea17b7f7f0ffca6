// Works through the grid one x at a time, so that only one row's hits are in memory.

// The line in voxels.stet covers this file too, but `stet add` only believes one that's here.
must not panic

part proofs/sweep

import ./column { Hit, Kind, Run, covers, gives, is_compact, is_hit, is_rising, winding_at }
import ./crossing { Ray }
import ./geometry { CubeSize, Index, Span, Triangle, first_index, last_index }
import ./rows { Active, Rows, all_miss_row, triangles_in }
import ./rules { balance, is_surface, kind_of, meets_above, sign_of, touches, winding }

// All the cubes that have this x and y.
pub data Column { x: Index, y: Index }

// Both lists are in order of x and then y, and a column's runs go from the bottom up.
pub data Found { runs: List<Run> = [], unbalanced: List<Column> = [] }

pub fn sweep(take triangles: List<Triangle>, size: CubeSize) -> Found {
  claim terminates
  claim result.is_in_order() and result.is_right(triangles, size, last_index)

  var rows = Rows(triangles, size), found = Found {}, hits = List<Hit>()
  spec sorted = rows.triangles
  spec var done = Int(rows.x)
  while rows.advance() is some(x) {
    invariant rows.triangles == sorted and rows.size == size and rows.x == done <= last_index
    invariant found.is_in_order() and found.ends_by(done, last_index)
    invariant found.is_right(sorted, size, done)
    decreases last_index - rows.x

    proof empty_rows_add_nothing(found, sorted, size, done, x - 1)
    gather(edit hits, rows.active, x, size)
    spec (before, gathered) = (found, hits)
    found.add_row(x, edit hits)
    proof no_triangle_is_missed(gathered, rows, size, x)
    proof the_row_is_right(before, found, gathered, sorted, size, x)
    spec done = x
  }

  proof empty_rows_add_nothing(found, sorted, size, done, last_index)
  proof any_order_is_right(found, sorted, old triangles, size)
  found
}

// Replaces the hits with those of row x.
fn gather(edit hits: List<Hit>, active: [Active], x: Index, size: CubeSize) {
  proved require every each in active { each.outline.is_of(each.triangle, size) }
  claim every y: Index {
    stand_for(in_column(hits, y), triangles_in(active), size, x, y)
  }

  hits.clear()
  for at, each in active {
    invariant every y: Index {
      stand_for(in_column(hits, y), triangles_in(active[..at]), size, x, y)
    }

    spec before = hits
    add_hits(each, edit hits, x, size)
    proof hits_add_up(
      before,
      hits[before.size..],
      triangles_in(active[..at]),
      each.triangle,
      size,
      x,
    )
  }
}

// A ray can only cross a triangle in a column that the triangle touches, so no other is tried.
fn add_hits(active: Active, edit hits: List<Hit>, x: Index, size: CubeSize) {
  proved require active.outline.is_of(active.triangle, size)
  spec start = old hits.size
  claim hits.size >= start and hits[..start] == old hits
  claim every y: Index {
    is_hit_of(in_column(hits[start..], y), active.triangle, size, x, y)
  }

  ys = active.outline.columns_at(x) else return
  for y in ys.first..ys.last + 1 {
    invariant hits.size >= start and hits[..start] == old hits
    invariant every hit in hits[start..] { hit.y < y }
    invariant every done: Index {
      if done < y {
        is_hit_of(in_column(hits[start..], done), active.triangle, size, x, done)
      }
    }

    if active.outline.cubes_at(x, y) is some(zs) {
      hits.push(Hit { y, zs, sign: Ray(x, y, size).crossing(active.triangle) })
    }
  }
}

fn Found.add_row(edit self, x: Index, edit hits: [Hit]) {
  proved require @is_in_order() and @ends_by(x - 1, last_index)
  claim @is_in_order() and @ends_by(x, last_index)
  claim @adds_row(old self, x, last_index, old hits)

  hits.sort_by(hit => (hit.y, hit.zs.first))
  columns = hits.chunks_by(hit => hit.y)
  proof chunks_are_columns(hits)
  spec var done = first_index - 1
  for at, chunk in columns {
    invariant done == if at == 0 { first_index - 1 } else { columns[at - 1][0].y }
    invariant @is_in_order() and @ends_by(x, done)
    invariant @adds_row(old self, x, done, hits)

    prove every y: Index {
      if done < y < chunk[0].y { in_column(hits, y).is_empty() }
    } by {
      no_column_is_skipped(hits, at, y)
    }

    @add_column(x, chunk[0].y, chunk)
    spec done = chunk[0].y
  }

  prove every y: Index {
    if done < y { in_column(hits, y).is_empty() }
  } by {
    no_column_is_skipped(hits, columns.size, y)
  }

  prove @adds_row(old self, x, last_index, hits)
  proof order_is_ignored(hits, old hits)
}

fn Found.add_column(edit self, x: Index, y: Index, hits: [Hit]) {
  proved require is_rising(hits) and @is_in_order() and @ends_by(x, y - 1)
  claim @is_in_order() and @ends_by(x, y)
  claim every i: Index, j: Index, z: Index, kind: Kind {
    covers(@runs, i, j, z, kind)
      == (covers(old @runs, i, j, z, kind) or (i == x and j == y and gives(hits, z, kind)))
  }

  claim every place: Column {
    @unbalanced.has(place)
      == ((old @unbalanced).has(place) or (place.x == x and place.y == y and leaks(hits)))
  }

  column.add_runs(edit @runs, x, y, hits)
  if not column.balances(hits) { @unbalanced.push(Column { x, y }) }
}

// The claims above are written in terms of these definitions.

pub spec fn are_in_order(columns: [Column]) -> Bool {
  every j in 0..columns.size {
    every i in 0..j { (columns[i].x, columns[i].y) < (columns[j].x, columns[j].y) }
  }
}

pub spec fn Found.is_in_order(self) -> Bool { is_compact(@runs) and are_in_order(@unbalanced) }

// Whether it has just the cubes and the reports that it should in the rows up to `last`, and no
// more.
pub spec fn Found.is_right(self, triangles: [Triangle], size: CubeSize, last: Int) -> Bool {
  opaque
  cubes = every x: Index, y: Index, z: Index, kind: Kind {
    covers(@runs, x, y, z, kind) == (x <= last and kind_of(triangles, size, x, y, z) == kind)
  }

  reports = every place: Column {
    @unbalanced.has(place) == (place.x <= last and balance(triangles, size, place.x, place.y) != 0)
  }

  cubes and reports
}

// Whether nothing has been found past the column at x and y.
spec fn Found.ends_by(self, x: Int, y: Int) -> Bool {
  (every run in @runs { (run.x, run.y) <= (x, y) })
    and every place in @unbalanced { (place.x, place.y) <= (x, y) }
}

// Whether it has what was found before, and what the hits of row x give as far as column y.
spec fn Found.adds_row(self, before: Found, x: Int, y: Int, hits: [Hit]) -> Bool {
  (every i: Index, j: Index, z: Index, kind: Kind {
    covers(@runs, i, j, z, kind)
      == (covers(before.runs, i, j, z, kind)
        or (i == x and j <= y and gives(in_column(hits, j), z, kind)))
  })
    and every place: Column {
      @unbalanced.has(place)
        == (before.unbalanced.has(place)
          or (place.x == x and place.y <= y and leaks(in_column(hits, place.y))))
    }
}

spec fn leaks(hits: [Hit]) -> Bool {
  opaque
  hits.sum(hit => hit.sign) != 0
}

spec fn in_column(hits: [Hit], y: Int) -> [Hit] { hits.filter(hit => hit.y == y) }

// Whether these are what a triangle does in a column: one hit if it touches it, and otherwise none.
spec fn is_hit_of(hits: [Hit], t: Triangle, size: CubeSize, x: Index, y: Index) -> Bool {
  hits.size <= 1
    and (every hit in hits { hit.sign == sign_of(t, size, x, y) })
    and every z: Index { is_hit(hits, z) == touches(t, size, x, y, z) }
}

// Whether a column's hits give the same surface and the same counts as these triangles.
spec fn stand_for(hits: [Hit], triangles: [Triangle], size: CubeSize, x: Index, y: Index) -> Bool {
  opaque
  hits.sum(hit => hit.sign) == balance(triangles, size, x, y) and every z: Index {
    is_hit(hits, z) == is_surface(triangles, size, x, y, z)
      and (is_hit(hits, z) or winding_at(hits, z) == winding(triangles, size, x, y, z))
  }
}
