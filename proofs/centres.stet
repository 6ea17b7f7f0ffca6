// The lemmas behind the claims about filling a mesh with blocks.

part of centres

import ../overlap

spec fn is_near(ray: Ray) -> Bool {
  -(1 << 34) <= ray.x <= 1 << 34 and -(1 << 34) <= ray.y <= 1 << 34
}

proof fn a_crossing_is_weighed(t: Triangle, size: CubeSize, x: Index, y: Index) {
  require sign_of(t, size, x, y) != 0

  spec ray = ray_down(size, x, y)
  claim ray == Ray(x, y, size) and is_near(ray) and meeting(ray, t).is_valid()

  overlap.touched_cubes_are_in_space(t, size, x, y, crossed_cube(t, size, x, y))
}

proof fn the_height_decides(
  t: Triangle,
  size: CubeSize,
  x: Index,
  y: Index,
  height: Int,
  whole: Int,
) {
  spec p = meeting(ray_down(size, x, y), t)

  require height == p.a * t.a.z + p.b * t.b.z + p.c * t.c.z, whole == p.total()

  claim every z: Index {
    meets_above_centre(t, size, x, y, z) == (2 * height > (z * size + (z + 1) * size) * whole)
  }
}

proof fn other_columns_are_missed(active: Active, size: CubeSize, x: Index) {
  require active.outline.is_of(active.triangle, size)
  claim every y: Index {
    active.outline.has_column(x, y) or sign_of(active.triangle, size, x, y) == 0
  } by {
    if sign_of(active.triangle, size, x, y) != 0 {
      prove touches(active.triangle, size, x, y, crossed_cube(active.triangle, size, x, y))
    }
  }
}

// Whether these are a triangle's crossings in the columns before `end`.
spec fn are_crossings_of(
  crossings: [Crossing],
  t: Triangle,
  size: CubeSize,
  x: Index,
  end: Int,
) -> Bool {
  every y: Index {
    if y < end {
      stand_for(crossings, [t], size, x, y)
    } else {
      stand_for(crossings, [], size, x, y)
    }
  }
}

proof fn a_column_is_added(
  before: [Crossing],
  added: [Crossing],
  t: Triangle,
  size: CubeSize,
  x: Index,
  y: Index,
) {
  require are_crossings_of(before, t, size, x, y), added.size == Int(sign_of(t, size, x, y) != 0)
  require every each in added {
    each.y == y
      and each.sign == sign_of(t, size, x, y)
      and every z: Index { meets_above_centre(t, size, x, y, z) == (z < each.level) }
  }

  claim are_crossings_of(before + added, t, size, x, y + 1)
}

proof fn crossings_add_up(
  a: [Crossing],
  b: [Crossing],
  of_a: [Triangle],
  of_b: [Triangle],
  size: CubeSize,
  x: Index,
) {
  require every y: Index { stand_for(a, of_a, size, x, y) }
  require every y: Index { stand_for(b, of_b, size, x, y) }
  claim every y: Index { stand_for(a + b, of_a + of_b, size, x, y) }
}

spec fn is_sorted(crossings: [Crossing]) -> Bool {
  every j in 0..crossings.size {
    every i in 0..j {
      (crossings[i].y, crossings[i].level) <= (crossings[j].y, crossings[j].level)
    }
  }
}

// The level of the last of the first `count` crossings.
spec fn reached(crossings: [Crossing], count: Int) -> Int {
  crossings.get(count - 1)?.level else first_index
}

proof fn the_count_is_of_the_rest(crossings: [Crossing], y: Index, at: Int) {
  require 0 <= at <= crossings.size, is_sorted(crossings), every each in crossings { each.y == y }
  claim total(crossings, y) == crossings.sum(each => each.sign)
  claim every z: Index {
    if reached(crossings, at) <= z and (at == crossings.size or z < crossings[at].level) {
      above(crossings, y, z)
        == crossings.sum(each => each.sign) - crossings[..at].sum(each => each.sign)
    }
  }
}

// Once a row is sorted, a column's crossings are together, and the columns in a gap have none.
proof fn a_stretch_is_a_column(crossings: [Crossing], start: Int, end: Int, done: Int, y: Int) {
  require 0 <= start <= end <= crossings.size, done < y
  require every each in crossings[..start] { each.y <= done }
  require every each in crossings[start..end] { each.y == y }
  require every each in crossings[end..] { each.y > y }
  claim total(crossings, y) == total(crossings[start..end], y)
  claim every z: Index { above(crossings, y, z) == above(crossings[start..end], y, z) }
  claim every j: Index {
    if done < j < y { total(crossings, j) == 0 }
  }

  claim every j: Index, z: Index {
    if done < j < y { above(crossings, j, z) == 0 }
  }

  prove crossings == crossings[..start] + crossings[start..end] + crossings[end..]
}

proof fn order_is_ignored(a: [Crossing], b: [Crossing]) {
  require is_permutation(a, b)
  claim every y: Index { total(a, y) == total(b, y) }
  claim every y: Index, z: Index { above(a, y, z) == above(b, y, z) }
}

proof fn nothing_is_in_row(triangles: [Triangle], size: CubeSize, x: Index) {
  require all_miss_row(triangles, size, x)
  claim every y: Index { balance(triangles, size, x, y) == 0 }
  claim every y: Index, z: Index { centre_winding(triangles, size, x, y, z) == 0 }
}

proof fn empty_rows_add_nothing(
  filled: Filled,
  triangles: [Triangle],
  size: CubeSize,
  done: Int,
  last: Int,
) {
  require done <= last, filled.is_right(triangles, size, done)
  require every x: Index {
    if done < x <= last { all_miss_row(triangles, size, x) }
  }

  claim filled.is_right(triangles, size, last)

  prove every x: Index, y: Index, z: Index {
    if done < x <= last { not is_block(triangles, size, x, y, z) }
  } by {
    nothing_is_in_row(triangles, size, x)
  }
}

// The crossings of the active triangles are those of the whole mesh.
proof fn no_triangle_is_missed(crossings: [Crossing], rows: Rows, size: CubeSize, x: Index) {
  require rows.size == size, rows.x == x
  require every y: Index { stand_for(crossings, triangles_in(rows.active), size, x, y) }
  claim every y: Index { stand_for(crossings, rows.triangles, size, x, y) }

  (active, others) = (triangles_in(rows.active), rows.others(x))
  nothing_is_in_row(others, size, x)
  order_of_triangles_is_ignored(active + others, rows.triangles, size)
}

proof fn order_of_triangles_is_ignored(a: [Triangle], b: [Triangle], size: CubeSize) {
  require is_permutation(a, b)
  claim every x: Index, y: Index { balance(a, size, x, y) == balance(b, size, x, y) }
  claim every x: Index, y: Index, z: Index {
    centre_winding(a, size, x, y, z) == centre_winding(b, size, x, y, z)
  }
}

proof fn the_row_is_right(
  before: Filled,
  after: Filled,
  crossings: [Crossing],
  triangles: [Triangle],
  size: CubeSize,
  x: Index,
) {
  require before.is_right(triangles, size, x - 1), after.adds_row(before, x, last_index, crossings)
  require every y: Index { stand_for(crossings, triangles, size, x, y) }
  claim after.is_right(triangles, size, x)

  prove every y: Index, z: Index { fills(crossings, y, z) == is_block(triangles, size, x, y, z) }
}

proof fn any_order_is_right(filled: Filled, a: [Triangle], b: [Triangle], size: CubeSize) {
  require is_permutation(a, b), filled.is_right(a, size, last_index)
  claim filled.is_right(b, size, last_index)
}
