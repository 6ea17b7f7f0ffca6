// The lemmas behind the claims about filling a mesh with blocks.

part of centres

import ../overlap

spec fn is_near(ray: Ray) -> Bool {
  -(1 << 34) <= ray.x <= 1 << 34 and -(1 << 34) <= ray.y <= 1 << 34
}

proof fn a_crossing_is_weighed(t: Triangle, size: CubeSize, x: Index, y: Index) {
  require sign_of(t, size, x, y) != 0

  spec ray = ray_down(size, x, y)
  claim ray == Ray(x, y, size) and is_near(ray) and meeting(ray, t).is_valid()

  overlap.touched_cubes_are_in_space(t, size, x, y, crossed_cube(t, size, x, y))
}

proof fn the_height_decides(
  t: Triangle,
  size: CubeSize,
  x: Index,
  y: Index,
  height: Int,
  whole: Int,
) {
  spec p = meeting(ray_down(size, x, y), t)

  require height == p.a * t.a.z + p.b * t.b.z + p.c * t.c.z, whole == p.total()

  claim every z: Index {
    meets_above_centre(t, size, x, y, z) == (2 * height > (z * size + (z + 1) * size) * whole)
  }
}

proof fn a_crossing_is_added(
  before: [Crossing],
  added: [Crossing],
  triangles: [Triangle],
  t: Triangle,
  size: CubeSize,
  x: Index,
  y: Index,
) {
  require stand_for(before, triangles, size, x, y), added.size == Int(sign_of(t, size, x, y) != 0)
  require every each in added {
    each.sign == sign_of(t, size, x, y)
      and every z: Index { meets_above_centre(t, size, x, y, z) == (z < each.level) }
  }

  claim stand_for(before + added, triangles + [t], size, x, y)
}

spec fn is_sorted(crossings: [Crossing]) -> Bool {
  every j in 0..crossings.size {
    every i in 0..j { crossings[i].level <= crossings[j].level }
  }
}

// The level of the last of the first `count` crossings.
spec fn reached(crossings: [Crossing], count: Int) -> Int {
  crossings.get(count - 1)?.level else first_index
}

proof fn the_count_is_of_the_rest(crossings: [Crossing], at: Int) {
  require 0 <= at <= crossings.size, is_sorted(crossings)
  claim total(crossings) == crossings.sum(each => each.sign)
  claim every z: Index {
    if reached(crossings, at) <= z and (at == crossings.size or z < crossings[at].level) {
      above(crossings, z)
        == crossings.sum(each => each.sign) - crossings[..at].sum(each => each.sign)
    }
  }
}

proof fn order_is_ignored(a: [Crossing], b: [Crossing]) {
  require is_permutation(a, b)
  claim total(a) == total(b) and every z: Index { above(a, z) == above(b, z) }
}

proof fn empty_rows_add_nothing(
  filled: Filled,
  triangles: [Triangle],
  size: CubeSize,
  done: Int,
  last: Int,
) {
  require done <= last, filled.is_right(triangles, size, done, last_index)
  require every x: Index {
    if done < x <= last { all_miss_row(triangles, size, x) }
  }

  claim filled.is_right(triangles, size, last, last_index)

  prove every x: Index, y: Index {
    if done < x <= last { is_empty(triangles, size, x, y) }
  } by {
    columns.nothing_is_in_row(triangles, size, x)
  }
}

proof fn empty_columns_add_nothing(
  filled: Filled,
  reaches: [Reach],
  triangles: [Triangle],
  size: CubeSize,
  x: Index,
  done: Int,
  last: Int,
) {
  require done <= last, filled.is_right(triangles, size, x, done)
  require are_of_row(reaches, triangles, size, x),
    every y: Index {
      if done < y <= last { in_column(reaches, y).is_empty() }
    }

  claim filled.is_right(triangles, size, x, last)

  prove every y: Index {
    if done < y <= last { is_empty(triangles, size, x, y) }
  } by {
    prove are_alike([], triangles, size, x, y)
  }
}

spec fn is_empty(triangles: [Triangle], size: CubeSize, x: Index, y: Index) -> Bool {
  balance(triangles, size, x, y) == 0 and every z: Index { not is_block(triangles, size, x, y, z) }
}

proof fn the_column_is_right(
  before: Filled,
  after: Filled,
  crossings: [Crossing],
  reaches: [Reach],
  triangles: [Triangle],
  size: CubeSize,
  x: Index,
  y: Index,
) {
  require before.is_right(triangles, size, x, y - 1), after.adds_column(before, x, y, crossings)
  require are_of_row(reaches, triangles, size, x)
  require stand_for(crossings, faces_of(in_column(reaches, y)), size, x, y)
  claim after.is_right(triangles, size, x, y)
}

proof fn any_order_is_right(filled: Filled, a: [Triangle], b: [Triangle], size: CubeSize) {
  require is_permutation(a, b), filled.is_right(a, size, last_index, last_index)
  claim filled.is_right(b, size, last_index, last_index)
}
