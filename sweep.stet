// Works through the grid one column at a time, so that only that column's hits are in memory.

// The line in voxels.stet covers this file too, but `stet add` only believes one that's here.
must not panic

part proofs/sweep

import ./columns { Columns, Reach, are_alike, are_of_row, faces_of, in_column }
import ./crossing { Ray }
import ./cube_runs { Hit, Kind, Run, covers, gives, is_compact, is_hit, is_rising, winding_at }
import ./geometry { Column, CubeSize, Index, Span, Triangle, are_in_order, first_index, last_index }
import ./proofs/rays { crossed_cube }
import ./rows { Rows, all_miss_row }
import ./rules { balance, is_surface, kind_of, meets_above, sign_of, touches, winding }

// Both lists are in order of x and then y, and a column's runs go from the bottom up.
pub data Found { runs: List<Run> = [], unbalanced: List<Column> = [] }

pub fn sweep(take triangles: List<Triangle>, size: CubeSize) -> Found {
  claim terminates
  claim result.is_in_order() and result.is_right(triangles, size, last_index, last_index)

  var rows = Rows(triangles, size), found = Found {}, hits = List<Hit>()
  spec sorted = rows.triangles
  spec var done = Int(rows.x)
  while rows.advance() is some(x) {
    invariant rows.triangles == sorted and rows.size == size and rows.x == done <= last_index
    invariant found.is_in_order() and found.ends_by(done, last_index)
    invariant found.is_right(sorted, size, done, last_index)  // The rows so far are finished.
    decreases last_index - rows.x

    proof empty_rows_add_nothing(found, sorted, size, done, x - 1)
    found.add_row(rows, x, edit hits)
    spec done = x
  }

  proof empty_rows_add_nothing(found, sorted, size, done, last_index)  // The rest of the rows.
  proof any_order_is_right(found, sorted, old triangles, size)
  found
}

// Each column's hits go in the same list in turn.
fn Found.add_row(edit self, rows: Rows, x: Index, edit hits: List<Hit>) {
  spec triangles = rows.triangles
  proved require rows.x == x and @is_in_order() and @ends_by(x - 1, last_index)
  proved require @is_right(triangles, rows.size, x - 1, last_index)
  claim @is_in_order() and @ends_by(x, last_index)
  claim @is_right(triangles, rows.size, x, last_index)

  var columns = Columns(rows, x)
  spec reaches = columns.reaches
  spec var done = Int(columns.y)
  while columns.advance() is some(y) {
    invariant columns.reaches == reaches and columns.y == done <= last_index
    invariant @is_in_order() and @ends_by(x, done)
    invariant @is_right(triangles, rows.size, x, done)  // The columns so far are finished.
    decreases last_index - columns.y

    proof empty_columns_add_nothing(self, reaches, triangles, rows.size, x, done, y - 1)
    gather(edit hits, columns.active, x, y, rows.size)
    spec before = self
    @add_column(x, y, hits)
    proof the_column_is_right(before, self, hits, reaches, triangles, rows.size, x, y)
    spec done = y
  }

  proof empty_columns_add_nothing(self, reaches, triangles, rows.size, x, done, last_index)
}

// Replaces the hits with those of the column at x and y, in the order of their lowest cubes.
fn gather(edit hits: List<Hit>, active: [Reach], x: Index, y: Index, size: CubeSize) {
  proved require every each in active {
    each.is_in_row(size, x) and each.ys.first <= y <= each.ys.last
  }

  claim is_rising(hits) and stand_for(hits, faces_of(active), size, x, y)

  hits.clear()
  for at, each in active {
    invariant stand_for(hits, faces_of(active[..at]), size, x, y)

    spec before = hits
    if each.face.outline.cubes_at(x, y) is some(zs) {
      hits.push(Hit { zs, sign: Ray(x, y, size).crossing(each.face.triangle) })
    }

    proof a_hit_is_added(
      before,
      hits[before.size..],
      faces_of(active[..at]),
      each.face.triangle,
      size,
      x,
      y,
    )
  }

  spec unsorted = hits
  hits.sort_by_int(hit => hit.zs.first)
  proof order_is_ignored(hits, unsorted, faces_of(active), size, x, y)
}

fn Found.add_column(edit self, x: Index, y: Index, hits: [Hit]) {
  proved require is_rising(hits) and @is_in_order() and @ends_by(x, y - 1)
  claim @is_in_order() and @ends_by(x, y)
  claim @adds_column(old self, x, y, hits)

  cube_runs.add_runs(edit @runs, x, y, hits)
  if not cube_runs.balances(hits) { @unbalanced.push(Column { x, y }) }
}

// The claims above are written in terms of these definitions.

pub spec fn Found.is_in_order(self) -> Bool { is_compact(@runs) and are_in_order(@unbalanced) }

// Whether it has just the cubes and the reports that it should as far as one column, and no more.
pub spec fn Found.is_right(
  self,
  triangles: [Triangle],
  size: CubeSize,
  last_x: Int,
  last_y: Int,
) -> Bool {
  opaque
  cubes = every x: Index, y: Index, z: Index, kind: Kind {
    covers(@runs, x, y, z, kind)
      == ((x, y) <= (last_x, last_y) and kind_of(triangles, size, x, y, z) == kind)
  }

  reports = every place: Column {
    @unbalanced.has(place)
      == ((place.x, place.y) <= (last_x, last_y)
        and balance(triangles, size, place.x, place.y) != 0)
  }

  cubes and reports
}

// Whether nothing has been found past the column at x and y.
spec fn Found.ends_by(self, x: Int, y: Int) -> Bool {
  (every run in @runs { (run.x, run.y) <= (x, y) })
    and every place in @unbalanced { (place.x, place.y) <= (x, y) }
}

// Whether it has what was found before, and what the hits of the column at x and y give.
spec fn Found.adds_column(self, before: Found, x: Int, y: Int, hits: [Hit]) -> Bool {
  (every i: Index, j: Index, z: Index, kind: Kind {
    covers(@runs, i, j, z, kind)
      == (covers(before.runs, i, j, z, kind) or (i == x and j == y and gives(hits, z, kind)))
  })
    and every place: Column {
      @unbalanced.has(place)
        == (before.unbalanced.has(place) or (place.x == x and place.y == y and leaks(hits)))
    }
}

spec fn leaks(hits: [Hit]) -> Bool {
  opaque
  hits.sum(hit => hit.sign) != 0
}

// Whether these are what a triangle does in a column: one hit if it touches it, and otherwise none.
spec fn is_hit_of(hits: [Hit], t: Triangle, size: CubeSize, x: Index, y: Index) -> Bool {
  hits.size <= 1
    and (every hit in hits { hit.sign == sign_of(t, size, x, y) })
    and every z: Index { is_hit(hits, z) == touches(t, size, x, y, z) }
}

// Whether a column's hits give the same surface and the same counts as these triangles.
spec fn stand_for(hits: [Hit], triangles: [Triangle], size: CubeSize, x: Index, y: Index) -> Bool {
  opaque
  hits.sum(hit => hit.sign) == balance(triangles, size, x, y) and every z: Index {
    is_hit(hits, z) == is_surface(triangles, size, x, y, z)
      and (is_hit(hits, z) or winding_at(hits, z) == winding(triangles, size, x, y, z))
  }
}
