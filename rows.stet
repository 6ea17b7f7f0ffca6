// Works through a mesh one x at a time, keeping just the triangles that reach that row.

// The line in voxels.stet covers this file too, but `stet add` only believes one that's here.
must not panic

part proofs/rows

import ./geometry { CubeSize, Index, Triangle, first_index, last_index }
import ./overlap { Outline }
import ./proofs/rays { crossed_cube }
import ./rules { sign_of, touches }

// A triangle that reaches the current row.
pub data Active { triangle: Triangle, outline: Outline }

// A row, or the place just before the first or after the last.
pub type Position = Int where first_index - 1 <= it <= last_index + 1

pub type Rows {
  pub readonly size: CubeSize,
  pub readonly triangles: List<Triangle>,
  next: Size,
  pub readonly x: Position,
  pub readonly active: List<Active>,
}
  claim @next <= @triangles.size and start_in_order(@triangles, @size)
  claim every t in @triangles[@next..] { first_row(t, @size) > @x }
  claim are_active(@active, @triangles[..@next], @size, @x)

pub fn Rows.new(take triangles: List<Triangle>, size: CubeSize) -> Rows {
  claim is_permutation(result.triangles, old triangles) and result.size == size
  claim result.x < first_index

  // A triangle's first row never comes before that of one which starts further left.
  triangles.sort_by_int(t => min(t.a.x, min(t.b.x, t.c.x)))
  Rows { size, triangles, next: 0, x: first_index - 1, active: [] }
}

// Moves to the next row that a triangle reaches and returns its x, or none if there are no more.
pub fn Rows.advance(edit self) -> Index? {
  require @x <= last_index
  claim @x > old @x
  claim result == Index.of(@x)
  claim @triangles == old @triangles and @size == old @size
  claim every x: Index {
    if old @x < x < @x { all_miss_row(@triangles, @size, x) }
  }

  done = @x
  proof finished_triangles_leave(@active, @triangles[..@next], @size, done)
  @active.retain(each => each.outline.xs.last > done)

  // The rows between parts are skipped, since there may be billions of them.
  @x += 1
  if @active.is_empty() { @x = max(@x, start_of(@triangles.get(@next), @size)) }
  proof if @active.is_empty() { empty_rows_are_skipped(@triangles, @next, @size, done, @x) }
  while @triangles.get(@next) is some(triangle) and overlap.rows(triangle, @size).first <= @x {
    invariant @next <= @triangles.size
    invariant every t in @triangles[@next..] { first_row(t, @size) >= @x }
    invariant are_active(@active, @triangles[..@next], @size, @x)

    @active.push(Active { triangle, outline: Outline(triangle, @size) })
    @next += 1
  }

  Index.of(@x)
}

// The row where a triangle starts, or the end if there are no more.
fn start_of(triangle: Triangle?, size: CubeSize) -> Position {
  if triangle is some(t) { overlap.rows(t, size).first } else { last_index + 1 }
}
