// The lemmas behind the claims about a column's blocks.

part of block_finder

import ../overlap

spec fn is_near(ray: Ray) -> Bool {
  -(1 << 34) <= ray.x <= 1 << 34 and -(1 << 34) <= ray.y <= 1 << 34
}

proof fn a_crossing_is_weighed(t: Triangle, size: CubeSize, x: Index, y: Index) {
  require sign_of(t, size, x, y) != 0

  spec ray = ray_down(size, x, y)
  claim ray == Ray(x, y, size) and is_near(ray) and meeting(ray, t).is_valid()

  overlap.touched_cubes_are_in_space(t, size, x, y, crossed_cube(t, size, x, y))
}

proof fn the_height_decides(
  t: Triangle,
  size: CubeSize,
  x: Index,
  y: Index,
  height: Int,
  whole: Int,
) {
  spec p = meeting(ray_down(size, x, y), t)

  require height == p.a * t.a.z + p.b * t.b.z + p.c * t.c.z, whole == p.total()

  claim every z: Index {
    meets_above_centre(t, size, x, y, z) == (2 * height > (z * size + (z + 1) * size) * whole)
  }
}

proof fn a_crossing_is_added(
  before: [Crossing],
  added: [Crossing],
  triangles: [Triangle],
  t: Triangle,
  size: CubeSize,
  x: Index,
  y: Index,
) {
  require stand_for(before, triangles, size, x, y), added.size == Int(sign_of(t, size, x, y) != 0)
  require every each in added {
    each.sign == sign_of(t, size, x, y)
      and every z: Index { meets_above_centre(t, size, x, y, z) == (z < each.level) }
  }

  claim stand_for(before + added, triangles + [t], size, x, y)
}

// The level of the last of the first `count` crossings.
spec fn reached(crossings: [Crossing], count: Int) -> Int {
  crossings.get(count - 1)?.level else first_index
}

proof fn the_count_is_of_the_rest(crossings: [Crossing], at: Int) {
  require 0 <= at <= crossings.size, is_rising(crossings)
  claim total(crossings) == crossings.sum(each => each.sign)
  claim every z: Index {
    if reached(crossings, at) <= z and (at == crossings.size or z < crossings[at].level) {
      above(crossings, z)
        == crossings.sum(each => each.sign) - crossings[..at].sum(each => each.sign)
    }
  }
}

proof fn order_is_ignored(a: [Crossing], b: [Crossing]) {
  require is_permutation(a, b)
  claim total(a) == total(b) and every z: Index { above(a, z) == above(b, z) }
}
