// The lemmas behind the claims about rows.

part of rows

spec fn first_row(t: Triangle, size: CubeSize) -> Int { overlap.rows(t, size).first }

spec fn start_in_order(triangles: [Triangle], size: CubeSize) -> Bool {
  every j in 0..triangles.size {
    every i in 0..j {
      first_row(triangles[i], size) <= first_row(triangles[j], size)
    }
  }
}

spec fn last_row(t: Triangle, size: CubeSize) -> Int { overlap.rows(t, size).last }

pub spec fn triangles_in(active: [Active]) -> [Triangle] { active.map(each => each.triangle) }

spec fn reaching(triangles: [Triangle], size: CubeSize, x: Int) -> [Triangle] {
  triangles.filter(t => last_row(t, size) >= x)
}

// Whether these are just the triangles that have begun, and don't end before row x.
spec fn are_active(active: [Active], begun: [Triangle], size: CubeSize, x: Int) -> Bool {
  triangles_in(active) == reaching(begun, size, x) and every each in active {
    each.outline.is_of(each.triangle, size)
      and each.outline.xs.last == last_row(each.triangle, size)
      and each.outline.xs.last >= x
  }
}

proof fn finished_triangles_leave(active: [Active], begun: [Triangle], size: CubeSize, x: Int) {
  require are_active(active, begun, size, x)
  claim are_active(active.filter(each => each.outline.xs.last > x), begun, size, x + 1)

  reaching_further(begun, size, x, x + 1)
}

proof fn reaching_further(triangles: [Triangle], size: CubeSize, near: Int, far: Int) {
  require near <= far
  claim reaching(reaching(triangles, size, near), size, far) == reaching(triangles, size, far)
}

// Whether a triangle neither touches nor crosses any column of row x.
spec fn misses_row(t: Triangle, size: CubeSize, x: Index) -> Bool {
  opaque
  every y: Index {
    sign_of(t, size, x, y) == 0 and every z: Index { not touches(t, size, x, y, z) }
  }
}

proof fn other_rows_are_missed(t: Triangle, size: CubeSize, x: Index) {
  require x < first_row(t, size) or last_row(t, size) < x
  claim misses_row(t, size, x)

  prove every y: Index, z: Index { not touches(t, size, x, y, z) }

  // A crossing would be in a cube that it touches.
  prove every y: Index { sign_of(t, size, x, y) == 0 } by {
    prove touches(t, size, x, y, crossed_cube(t, size, x, y))
  }
}

pub spec fn all_miss_row(triangles: [Triangle], size: CubeSize, x: Index) -> Bool {
  every t in triangles { misses_row(t, size, x) }
}

proof fn all_other_rows_are_missed(triangles: [Triangle], size: CubeSize, x: Index) {
  require every t in triangles { x < first_row(t, size) or last_row(t, size) < x }
  claim all_miss_row(triangles, size, x)

  prove every t in triangles { misses_row(t, size, x) } by { other_rows_are_missed(t, size, x) }
}

proof fn empty_rows_are_skipped(
  triangles: [Triangle],
  next: Int,
  size: CubeSize,
  done: Int,
  start: Int,
) {
  require 0 <= next <= triangles.size, reaching(triangles[..next], size, done + 1).is_empty()
  require every t in triangles[next..] { first_row(t, size) >= start }
  claim start <= done or reaching(triangles[..next], size, start).is_empty()
  claim every x: Index {
    if done < x < start { all_miss_row(triangles, size, x) }
  } by {
    all_other_rows_are_missed(triangles, size, x)
  }
}

// The triangles that aren't active in the current row.
pub spec fn Rows.others(self, x: Index) -> [Triangle] {
  opaque

  require x == @x
  claim is_permutation(triangles_in(@active) + result, @triangles)
  claim all_miss_row(result, @size, x) by { all_other_rows_are_missed(result, @size, x) }

  @triangles[..@next].filter(t => last_row(t, @size) < x) + @triangles[@next..]
}
