// Finds the cubes whose centres are inside a mesh.

// The line in voxels.stet covers this file too, but `stet add` only believes one that's here.
must not panic

part proofs/centres

import ./block_runs { BlockRun, are_compact, end_by, has_block }
import ./crossing { Ray, Sign, side }
import ./geometry { CubeSize, Index, Point, Triangle, first_index, is_in_space, last_index }
import ./rows { Active, Rows, all_miss_row, triangles_in }
import ./rules {
  balance, centre_winding, is_block, meeting, meets_above_centre, ray_down, sign_of, touches,
}
import ./sweep { Column, are_in_order, crossed_cube }

// Both lists are in order of x and then y, and a column's runs go from the bottom up.
pub data Filled { runs: List<BlockRun> = [], unbalanced: List<Column> = [] }

// The ray down the column at y crosses a triangle above the centre of each cube below this level.
data Crossing { y: Index, level: Index, sign: Sign }

pub fn fill(take triangles: List<Triangle>, size: CubeSize) -> Filled {
  claim result.is_in_order() and result.is_right(triangles, size, last_index)

  var rows = Rows(triangles, size), filled = Filled {}, crossings = List<Crossing>()
  spec sorted = rows.triangles
  spec var done = Int(rows.x)
  while rows.advance() is some(x) {
    invariant rows.triangles == sorted and rows.size == size and rows.x == done <= last_index
    invariant filled.is_in_order() and filled.ends_by(done, last_index)
    invariant filled.is_right(sorted, size, done)  // The rows so far are finished.
    decreases last_index - rows.x

    proof empty_rows_add_nothing(filled, sorted, size, done, x - 1)
    gather(edit crossings, rows.active, x, size)
    spec (before, gathered) = (filled, crossings)
    filled.add_row(x, edit crossings)
    proof no_triangle_is_missed(gathered, rows, size, x)
    proof the_row_is_right(before, filled, gathered, sorted, size, x)
    spec done = x
  }

  proof empty_rows_add_nothing(filled, sorted, size, done, last_index)  // The rest of the rows.
  proof any_order_is_right(filled, sorted, old triangles, size)
  filled
}

// Replaces the crossings with those of row x.
fn gather(edit crossings: List<Crossing>, active: [Active], x: Index, size: CubeSize) {
  proved require every each in active { each.outline.is_of(each.triangle, size) }
  claim every y: Index { stand_for(crossings, triangles_in(active), size, x, y) }

  crossings.clear()
  for at, each in active {
    spec before = crossings
    add_crossings(each, edit crossings, x, size)
    proof crossings_add_up(
      before,
      crossings[before.size..],
      triangles_in(active[..at]),
      [each.triangle],
      size,
      x,
    )
  }
}

// A ray can only cross a triangle in a column that the triangle touches, so no other is tried.
fn add_crossings(active: Active, edit crossings: List<Crossing>, x: Index, size: CubeSize) {
  proved require active.outline.is_of(active.triangle, size)
  spec start = old crossings.size
  claim crossings.size >= start and crossings[..start] == old crossings
  claim every y: Index { stand_for(crossings[start..], [active.triangle], size, x, y) }

  proof other_columns_are_missed(active, size, x)
  ys = active.outline.columns_at(x) else return
  for y in ys.first..ys.last + 1 {
    invariant crossings.size >= start and crossings[..start] == old crossings
    invariant are_crossings_of(crossings[start..], active.triangle, size, x, y)

    spec before = crossings[start..]
    sign = Ray(x, y, size).crossing(active.triangle)
    if sign != 0 {
      crossings.push(Crossing { y, level: level(active.triangle, size, x, y), sign })
    }

    proof a_column_is_added(before, crossings[start + before.size..], active.triangle, size, x, y)
  }
}

fn Filled.add_row(edit self, x: Index, edit crossings: [Crossing]) {
  proved require @is_in_order() and @ends_by(x - 1, last_index)
  claim @is_in_order() and @ends_by(x, last_index)
  claim @adds_row(old self, x, last_index, old crossings)

  crossings.sort_by(each => (each.y, each.level))
  var start = 0
  spec var done = first_index - 1
  for at, each in crossings {
    invariant 0 <= start <= at and (start == at or at < crossings.size)
    invariant every i in 0..start { crossings[i].y <= done }  // These columns are finished.
    invariant every i in start..crossings.size { crossings[i].y > done }
    invariant @is_in_order() and @ends_by(x, done)
    invariant @adds_row(old self, x, done, crossings)

    if crossings.get(at + 1)?.y != each.y {
      proof a_stretch_is_a_column(crossings, start, at + 1, done, each.y)
      @add_column(x, each.y, crossings[start..at + 1])
      start = at + 1
      spec done = each.y
    }
  }

  proof a_stretch_is_a_column(crossings, start, start, done, last_index + 1)
  proof order_is_ignored(crossings, old crossings)
}

fn Filled.add_column(edit self, x: Index, y: Index, crossings: [Crossing]) {
  proved require is_sorted(crossings) and every each in crossings { each.y == y }
  proved require @is_in_order() and @ends_by(x, y - 1)
  claim @is_in_order() and @ends_by(x, y)
  claim every i: Index, j: Index, z: Index {
    has_block(@runs, i, j, z)
      == (has_block(old @runs, i, j, z) or (i == x and j == y and fills(crossings, y, z)))
  }

  claim every place: Column {
    @unbalanced.has(place)
      == ((old @unbalanced).has(place)
        or (place.x == x and place.y == y and total(crossings, y) != 0))
  }

  proof the_count_is_of_the_rest(crossings, y, 0)
  if crossings.sum(each => each.sign) != 0 {
    @unbalanced.push(Column { x, y })
    return
  }

  // The sum of the crossings that are above those passed so far.
  var winding = 0
  for at, each in crossings {
    invariant winding == -crossings[..at].sum(passed => passed.sign)
    invariant are_compact(@runs) and end_by(@runs, (x, y, reached(crossings, at)))
    invariant every i: Index, j: Index, z: Index {
      has_block(@runs, i, j, z)
        == (has_block(old @runs, i, j, z)
          or (i == x and j == y and z < reached(crossings, at) and fills(crossings, y, z)))
    }

    proof the_count_is_of_the_rest(crossings, y, at)
    if winding != 0 and crossings[at - 1].level < each.level {
      (bottom, top) = (crossings[at - 1].level, each.level - 1)
      block_runs.add(edit @runs, BlockRun { x, y, bottom, top })
    }

    winding -= each.sign
  }
}

// The lowest cube whose centre isn't below the point where a column's ray crosses a triangle. So a
// centre that's on the triangle counts as above it.
fn level(t: Triangle, size: CubeSize, x: Index, y: Index) -> Index {
  proved require sign_of(t, size, x, y) != 0
  claim every z: Index { meets_above_centre(t, size, x, y, z) == (z < result) }

  // That point is the mean of the corners, each weighted by the area across the ray from it.
  ray = Ray(x, y, size)
  proof a_crossing_is_weighed(t, size, x, y)
  (a, b, c) = (area(ray, t.b, t.c), area(ray, t.c, t.a), area(ray, t.a, t.b))
  prove meeting(ray_down(size, x, y), t) == rules.Weights { a, b, c }
  (height, whole) = (a * t.a.z + b * t.b.z + c * t.c.z, a + b + c)
  proof the_height_decides(t, size, x, y, height, whole)
  nearest_plane(height, whole, size)
}

// The grid plane that's nearest to height / total, or the lower of two that tie.
fn nearest_plane(height: i128, total: i128, size: CubeSize) -> Index {
  proved require 0 < total <= 1 << 70 and -0x8000_0000 * total <= height <= 0x7fff_ffff * total
  claim every z: Index {
    (2 * height > (z * size + (z + 1) * size) * total) == (z < result)
  }

  Int((2 * height + size * total - 1).floor_div(2 * size * total))
}

type Area = i128 where 0 <= it <= 1 << 68

// Four times the area between a ray and an edge, as they're seen from above.
fn area(ray: Ray, p: Point, q: Point) -> Area {
  proved require is_near(ray)
  claim result == max(side(ray, p, q), -side(ray, p, q))

  (width, rise) = (i128(q.x) - p.x, i128(q.y) - p.y)
  (width * (i128(ray.y) - 2 * i128(p.y)) - rise * (i128(ray.x) - 2 * i128(p.x))).abs()
}

// The claims above are written in terms of these definitions.

pub spec fn Filled.is_in_order(self) -> Bool { are_compact(@runs) and are_in_order(@unbalanced) }

// Whether it has just the blocks and the reports that it should in the rows up to `last`.
pub spec fn Filled.is_right(self, triangles: [Triangle], size: CubeSize, last: Int) -> Bool {
  opaque
  blocks = every x: Index, y: Index, z: Index {
    has_block(@runs, x, y, z) == (x <= last and is_block(triangles, size, x, y, z))
  }

  reports = every place: Column {
    @unbalanced.has(place) == (place.x <= last and balance(triangles, size, place.x, place.y) != 0)
  }

  blocks and reports
}

// Whether nothing has been found past the column at x and y.
spec fn Filled.ends_by(self, x: Int, y: Int) -> Bool {
  (every run in @runs { (run.x, run.y) <= (x, y) })
    and every place in @unbalanced { (place.x, place.y) <= (x, y) }
}

// Whether it has what was found before, and what the crossings of row x give as far as column y.
spec fn Filled.adds_row(self, before: Filled, x: Int, y: Int, crossings: [Crossing]) -> Bool {
  (every i: Index, j: Index, z: Index {
    has_block(@runs, i, j, z)
      == (has_block(before.runs, i, j, z) or (i == x and j <= y and fills(crossings, j, z)))
  })
    and every place: Column {
      @unbalanced.has(place)
        == (before.unbalanced.has(place)
          or (place.x == x and place.y <= y and total(crossings, place.y) != 0))
    }
}

// The sum of a row's crossings in the column at y.
spec fn total(crossings: [Crossing], y: Int) -> Int {
  opaque
  crossings.sum(each => if each.y == y { each.sign } else { 0 })
}

// The sum of those that are above the centre of cube z.
spec fn above(crossings: [Crossing], y: Int, z: Int) -> Int {
  opaque
  crossings.sum(each => if each.y == y and z < each.level { each.sign } else { 0 })
}

spec fn fills(crossings: [Crossing], y: Int, z: Int) -> Bool {
  total(crossings, y) == 0 and above(crossings, y, z) != 0
}

// Whether a row's crossings give the same counts in one column as these triangles.
spec fn stand_for(
  crossings: [Crossing],
  triangles: [Triangle],
  size: CubeSize,
  x: Index,
  y: Index,
) -> Bool {
  opaque
  total(crossings, y) == balance(triangles, size, x, y) and every z: Index {
    above(crossings, y, z) == centre_winding(triangles, size, x, y, z)
  }
}
