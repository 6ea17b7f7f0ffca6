// Finds the cubes whose centres are inside a mesh.

// The line in voxels.stet covers this file too, but `stet add` only believes one that's here.
must not panic

part proofs/centres

import ./block_runs { BlockRun, are_compact, end_by, has_block }
import ./columns { Columns, Reach, are_alike, are_of_row, faces_of, in_column }
import ./crossing { Ray, Sign, side }
import ./geometry {
  Column, CubeSize, Index, Point, Triangle, are_in_order, first_index, is_in_space, last_index,
}
import ./proofs/rays { crossed_cube }
import ./rows { Rows, all_miss_row }
import ./rules {
  balance, centre_winding, is_block, meeting, meets_above_centre, ray_down, sign_of, touches,
}

// Both lists are in order of x and then y, and a column's runs go from the bottom up.
pub data Filled { runs: List<BlockRun> = [], unbalanced: List<Column> = [] }

// A column's ray crosses a triangle above the centre of each cube below this level.
data Crossing { level: Index, sign: Sign }

pub fn fill(take triangles: List<Triangle>, size: CubeSize) -> Filled {
  claim result.is_in_order() and result.is_right(triangles, size, last_index, last_index)

  var rows = Rows(triangles, size), filled = Filled {}, crossings = List<Crossing>()
  spec sorted = rows.triangles
  spec var done = Int(rows.x)
  while rows.advance() is some(x) {
    invariant rows.triangles == sorted and rows.size == size and rows.x == done <= last_index
    invariant filled.is_in_order() and filled.ends_by(done, last_index)
    invariant filled.is_right(sorted, size, done, last_index)  // The rows so far are finished.
    decreases last_index - rows.x

    proof empty_rows_add_nothing(filled, sorted, size, done, x - 1)
    filled.add_row(rows, x, edit crossings)
    spec done = x
  }

  proof empty_rows_add_nothing(filled, sorted, size, done, last_index)  // The rest of the rows.
  proof any_order_is_right(filled, sorted, old triangles, size)
  filled
}

// Each column's crossings go in the same list in turn.
fn Filled.add_row(edit self, rows: Rows, x: Index, edit crossings: List<Crossing>) {
  spec triangles = rows.triangles
  proved require rows.x == x and @is_in_order() and @ends_by(x - 1, last_index)
  proved require @is_right(triangles, rows.size, x - 1, last_index)
  claim @is_in_order() and @ends_by(x, last_index)
  claim @is_right(triangles, rows.size, x, last_index)

  var columns = Columns(rows, x)
  spec reaches = columns.reaches
  spec var done = Int(columns.y)
  while columns.advance() is some(y) {
    invariant columns.reaches == reaches and columns.y == done <= last_index
    invariant @is_in_order() and @ends_by(x, done)
    invariant @is_right(triangles, rows.size, x, done)  // The columns so far are finished.
    decreases last_index - columns.y

    proof empty_columns_add_nothing(self, reaches, triangles, rows.size, x, done, y - 1)
    gather(edit crossings, columns.active, x, y, rows.size)
    spec before = self
    @add_column(x, y, crossings)
    proof the_column_is_right(before, self, crossings, reaches, triangles, rows.size, x, y)
    spec done = y
  }

  proof empty_columns_add_nothing(self, reaches, triangles, rows.size, x, done, last_index)
}

// Replaces the crossings with those of the column at x and y, from the bottom up.
fn gather(edit crossings: List<Crossing>, active: [Reach], x: Index, y: Index, size: CubeSize) {
  claim is_sorted(crossings) and stand_for(crossings, faces_of(active), size, x, y)

  crossings.clear()
  for at, each in active {
    invariant stand_for(crossings, faces_of(active[..at]), size, x, y)

    spec before = crossings
    triangle = each.face.triangle
    sign = Ray(x, y, size).crossing(triangle)
    if sign != 0 {
      crossings.push(Crossing { level: level(triangle, size, x, y), sign })
    }

    proof a_crossing_is_added(
      before,
      crossings[before.size..],
      faces_of(active[..at]),
      triangle,
      size,
      x,
      y,
    )
  }

  spec unsorted = crossings
  crossings.sort_by_int(each => each.level)
  proof order_is_ignored(crossings, unsorted)
}

fn Filled.add_column(edit self, x: Index, y: Index, crossings: [Crossing]) {
  proved require is_sorted(crossings) and @is_in_order() and @ends_by(x, y - 1)
  claim @is_in_order() and @ends_by(x, y)
  claim @adds_column(old self, x, y, crossings)

  proof the_count_is_of_the_rest(crossings, 0)
  if crossings.sum(each => each.sign) != 0 {
    @unbalanced.push(Column { x, y })
    return
  }

  // The sum of the crossings that are above those passed so far.
  var winding = 0
  for at, each in crossings {
    invariant winding == -crossings[..at].sum(passed => passed.sign)
    invariant are_compact(@runs) and end_by(@runs, (x, y, reached(crossings, at)))
    invariant every i: Index, j: Index, z: Index {
      has_block(@runs, i, j, z)
        == (has_block(old @runs, i, j, z)
          or (i == x and j == y and z < reached(crossings, at) and fills(crossings, z)))
    }

    proof the_count_is_of_the_rest(crossings, at)
    if winding != 0 and crossings[at - 1].level < each.level {
      (bottom, top) = (crossings[at - 1].level, each.level - 1)
      block_runs.add(edit @runs, BlockRun { x, y, bottom, top })
    }

    winding -= each.sign
  }
}

// The lowest cube whose centre isn't below the point where a column's ray crosses a triangle. So a
// centre that's on the triangle counts as above it.
fn level(t: Triangle, size: CubeSize, x: Index, y: Index) -> Index {
  proved require sign_of(t, size, x, y) != 0
  claim every z: Index { meets_above_centre(t, size, x, y, z) == (z < result) }

  // That point is the mean of the corners, each weighted by the area across the ray from it.
  ray = Ray(x, y, size)
  proof a_crossing_is_weighed(t, size, x, y)
  (a, b, c) = (area(ray, t.b, t.c), area(ray, t.c, t.a), area(ray, t.a, t.b))
  prove meeting(ray_down(size, x, y), t) == rules.Weights { a, b, c }
  (height, whole) = (a * t.a.z + b * t.b.z + c * t.c.z, a + b + c)
  proof the_height_decides(t, size, x, y, height, whole)
  nearest_plane(height, whole, size)
}

// The grid plane that's nearest to height / total, or the lower of two that tie.
fn nearest_plane(height: i128, total: i128, size: CubeSize) -> Index {
  proved require 0 < total <= 1 << 70 and -0x8000_0000 * total <= height <= 0x7fff_ffff * total
  claim every z: Index {
    (2 * height > (z * size + (z + 1) * size) * total) == (z < result)
  }

  Int((2 * height + size * total - 1).floor_div(2 * size * total))
}

type Area = i128 where 0 <= it <= 1 << 68

// Four times the area between a ray and an edge, as they're seen from above.
fn area(ray: Ray, p: Point, q: Point) -> Area {
  proved require is_near(ray)
  claim result == max(side(ray, p, q), -side(ray, p, q))

  (width, rise) = (i128(q.x) - p.x, i128(q.y) - p.y)
  (width * (i128(ray.y) - 2 * i128(p.y)) - rise * (i128(ray.x) - 2 * i128(p.x))).abs()
}

// The claims above are written in terms of these definitions.

pub spec fn Filled.is_in_order(self) -> Bool { are_compact(@runs) and are_in_order(@unbalanced) }

// Whether it has just the blocks and the reports that it should as far as one column.
pub spec fn Filled.is_right(
  self,
  triangles: [Triangle],
  size: CubeSize,
  last_x: Int,
  last_y: Int,
) -> Bool {
  opaque
  blocks = every x: Index, y: Index, z: Index {
    has_block(@runs, x, y, z) == ((x, y) <= (last_x, last_y) and is_block(triangles, size, x, y, z))
  }

  reports = every place: Column {
    @unbalanced.has(place)
      == ((place.x, place.y) <= (last_x, last_y)
        and balance(triangles, size, place.x, place.y) != 0)
  }

  blocks and reports
}

// Whether nothing has been found past the column at x and y.
spec fn Filled.ends_by(self, x: Int, y: Int) -> Bool {
  (every run in @runs { (run.x, run.y) <= (x, y) })
    and every place in @unbalanced { (place.x, place.y) <= (x, y) }
}

// Whether it has what was found before, and what the crossings of the column at x and y give.
spec fn Filled.adds_column(self, before: Filled, x: Int, y: Int, crossings: [Crossing]) -> Bool {
  (every i: Index, j: Index, z: Index {
    has_block(@runs, i, j, z)
      == (has_block(before.runs, i, j, z) or (i == x and j == y and fills(crossings, z)))
  })
    and every place: Column {
      @unbalanced.has(place)
        == (before.unbalanced.has(place)
          or (place.x == x and place.y == y and total(crossings) != 0))
    }
}

// The sum of a column's crossings.
spec fn total(crossings: [Crossing]) -> Int {
  opaque
  crossings.sum(each => each.sign)
}

// The sum of those that are above the centre of cube z.
spec fn above(crossings: [Crossing], z: Int) -> Int {
  opaque
  crossings.sum(each => if z < each.level { each.sign } else { 0 })
}

spec fn fills(crossings: [Crossing], z: Int) -> Bool {
  total(crossings) == 0 and above(crossings, z) != 0
}

// Whether a column's crossings give the same counts as these triangles.
spec fn stand_for(
  crossings: [Crossing],
  triangles: [Triangle],
  size: CubeSize,
  x: Index,
  y: Index,
) -> Bool {
  opaque
  total(crossings) == balance(triangles, size, x, y) and every z: Index {
    above(crossings, z) == centre_winding(triangles, size, x, y, z)
  }
}
