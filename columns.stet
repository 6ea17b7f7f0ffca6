// Works through a row one y at a time, keeping just the triangles that reach that column.

// The line in voxels.stet covers this file too, but `stet add` only believes one that's here.
must not panic

part proofs/columns

import ./geometry { CubeSize, Index, Span, Triangle, first_index, last_index }
import ./proofs/rays { crossed_cube }
import ./rows { Active, Position, Rows, all_miss_row, triangles_in }
import ./rules { balance, centre_winding, is_surface, sign_of, touches, winding }

// A triangle, and the columns of the row that it reaches.
pub data Reach { face: read Active, ys: Span }

pub type Columns {
  pub readonly reaches: List<Reach>,
  next: Size,
  pub readonly y: Position,
  pub readonly active: List<Reach>,
}
  claim @next <= @reaches.size and start_in_order(@reaches)
  claim every each in @reaches[..@next] { each.ys.first <= @y }
  claim every each in @reaches[@next..] { each.ys.first > @y }
  claim @active == reaching(@reaches[..@next], @y)

// The columns of the row that `rows` is at, which is x.
pub fn Columns.new(rows: Rows, x: Index) -> Columns {
  proved require rows.x == x
  claim result.y < first_index  // On a line of its own, this removes a guard from the sweep.
  claim are_of_row(result.reaches, rows.triangles, rows.size, x)

  var reaches = List<Reach>()
  for at, face in rows.active {
    // The reaches so far stand for the faces so far.
    invariant are_of_row(reaches, triangles_in(rows.active[..at]), rows.size, x)

    spec before = reaches
    if face.outline.columns_at(x) is some(ys) { reaches.push(Reach { face, ys }) }
    proof a_face_is_added(
      before,
      reaches[before.size..],
      triangles_in(rows.active[..at]),
      face,
      rows.size,
      x,
    )
  }

  spec unsorted = reaches
  reaches.sort_by_int(each => each.ys.first)
  proof no_triangle_is_missed(reaches, unsorted, rows, x)
  Columns { reaches, next: 0, y: first_index - 1, active: [] }
}

// Moves to the next column that a triangle reaches and returns its y, or none if there are no more.
pub fn Columns.advance(edit self) -> Index? {
  require @y <= last_index
  claim @y > old @y
  claim result == Index.of(@y)
  claim @reaches == old @reaches and @active == in_column(@reaches, @y)
  claim every y: Index {
    if old @y < y < @y { in_column(@reaches, y).is_empty() }
  }

  done = @y
  proof reaching_further(@reaches[..@next], done, done + 1)
  @active.retain(each => each.ys.last > done)

  // The columns between parts are skipped, since there may be billions of them.
  @y += 1
  if @active.is_empty() {
    @y = max(@y, @reaches.get(@next)?.ys.first else last_index + 1)
  }

  proof reaching_further(@reaches[..@next], done + 1, @y)
  while @reaches.get(@next) is some(reach) and reach.ys.first <= @y {
    invariant @next <= @reaches.size and @active == reaching(@reaches[..@next], @y)
    invariant every each in @reaches[..@next] { each.ys.first <= @y }
    invariant every each in @reaches[@next..] { each.ys.first >= @y }

    @active.push(reach)
    @next += 1
  }

  proof the_begun_are_in_the_column(@reaches, @next, @y)
  Index.of(@y)
}

// The claims above are written in terms of these definitions.

pub spec fn in_column(reaches: [Reach], y: Int) -> [Reach] {
  reaches.filter(each => each.ys.first <= y <= each.ys.last)
}

pub spec fn faces_of(reaches: [Reach]) -> [Triangle] { reaches.map(each => each.face.triangle) }

// Whether those that reach each column of row x do all that these triangles do there.
pub spec fn are_of_row(reaches: [Reach], triangles: [Triangle], size: CubeSize, x: Index) -> Bool {
  opaque
  (every each in reaches { each.is_in_row(size, x) }) and every y: Index {
    are_alike(faces_of(in_column(reaches, y)), triangles, size, x, y)
  }
}

pub spec fn Reach.is_in_row(self, size: CubeSize, x: Index) -> Bool {
  @face.outline.is_of(@face.triangle, size) and every y: Index {
    (@ys.first <= y <= @ys.last) == @face.outline.has_column(x, y)
  }
}

// Whether two lists of triangles give the same surface and the same counts in one column.
pub spec fn are_alike(a: [Triangle], b: [Triangle], size: CubeSize, x: Index, y: Index) -> Bool {
  opaque
  balance(a, size, x, y) == balance(b, size, x, y) and every z: Index {
    is_surface(a, size, x, y, z) == is_surface(b, size, x, y, z)
      and winding(a, size, x, y, z) == winding(b, size, x, y, z)
      and centre_winding(a, size, x, y, z) == centre_winding(b, size, x, y, z)
  }
}
