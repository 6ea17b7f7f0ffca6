// Finds the cubes whose centres are inside a mesh.

import ./block_runs { BlockRun }
import ./crossing { Ray, Sign }
import ./geometry { CubeSize, Index, Point, Triangle, last_index }
import ./rows { Active, Rows }
import ./sweep { Column }

// Both lists are in order of x and then y, and a column's runs go from the bottom up.
pub data Filled { runs: List<BlockRun> = [], unbalanced: List<Column> = [] }

// The ray down the column at y crosses a triangle above the centre of each cube below this level.
data Crossing { y: Index, level: Index, sign: Sign }

pub fn fill(take triangles: List<Triangle>, size: CubeSize) -> Filled {
  var rows = Rows(triangles, size), filled = Filled {}, crossings = List<Crossing>()
  while rows.advance() is some(x) {
    decreases last_index - rows.x

    gather(edit crossings, rows.active, x, size)
    filled.add_row(x, edit crossings)
  }

  filled
}

// Replaces the crossings with those of row x.
fn gather(edit crossings: List<Crossing>, active: [Active], x: Index, size: CubeSize) {
  crossings.clear()
  for each in active { add_crossings(each, edit crossings, x, size) }
}

// A ray can only cross a triangle in a column that the triangle touches, so no other is tried.
fn add_crossings(active: Active, edit crossings: List<Crossing>, x: Index, size: CubeSize) {
  ys = active.outline.columns_at(x) else return
  for y in ys.first..ys.last + 1 {
    ray = Ray(x, y, size)
    sign = ray.crossing(active.triangle)
    if sign != 0 {
      crossings.push(Crossing { y, level: level(ray, active.triangle, size), sign })
    }
  }
}

fn Filled.add_row(edit self, x: Index, edit crossings: [Crossing]) {
  crossings.sort_by(each => (each.y, each.level))
  var start = 0
  for at, each in crossings {
    if crossings.get(at + 1)?.y != each.y {
      @add_column(x, each.y, crossings[start..at + 1])
      start = at + 1
    }
  }
}

// The column's crossings have to be in order of their levels.
fn Filled.add_column(edit self, x: Index, y: Index, crossings: [Crossing]) {
  if crossings.sum(each => each.sign) != 0 {
    @unbalanced.push(Column { x, y })
    return
  }

  // The sum of the crossings that are above those passed so far.
  var winding = 0
  for at, each in crossings {
    if winding != 0 and crossings[at - 1].level < each.level {
      block_runs.add(edit @runs, BlockRun {
        x,
        y,
        bottom: crossings[at - 1].level,
        top: each.level - 1,
      })
    }

    winding -= each.sign
  }
}

// The lowest cube whose centre isn't below the point where a ray crosses a triangle. So a centre
// that's on the triangle counts as above it.
fn level(ray: Ray, t: Triangle, size: CubeSize) -> Index {
  proved require ray.crossing(t) != 0

  // That point is the mean of the corners, each weighted by the area across the ray from it.
  (a, b, c) = (area(ray, t.b, t.c), area(ray, t.c, t.a), area(ray, t.a, t.b))
  (height, total) = (a * t.a.z + b * t.b.z + c * t.c.z, a + b + c)
  Int((2 * height + size * total - 1).floor_div(2 * size * total))
}

// Four times the area between a ray and an edge, as they're seen from above.
fn area(ray: Ray, p: Point, q: Point) -> i128 {
  (width, rise) = (i128(q.x) - p.x, i128(q.y) - p.y)
  (width * (i128(ray.y) - 2 * i128(p.y)) - rise * (i128(ray.x) - 2 * i128(p.x))).abs()
}
