// The lemmas behind the sweep's claims.

part of sweep

proof fn no_crossing_is_lost(hits: [Hit], t: Triangle, size: CubeSize, x: Index, y: Index) {
  require is_hit_of(hits, t, size, x, y)
  claim stand_for(hits, [t], size, x, y)

  if sign_of(t, size, x, y) != 0 { prove is_hit(hits, crossed_cube(t, size, x, y)) }
}

proof fn a_hit_is_added(
  before: [Hit],
  added: [Hit],
  triangles: [Triangle],
  t: Triangle,
  size: CubeSize,
  x: Index,
  y: Index,
) {
  require stand_for(before, triangles, size, x, y), is_hit_of(added, t, size, x, y)
  claim stand_for(before + added, triangles + [t], size, x, y)

  no_crossing_is_lost(added, t, size, x, y)
}

proof fn order_is_ignored(
  a: [Hit],
  b: [Hit],
  triangles: [Triangle],
  size: CubeSize,
  x: Index,
  y: Index,
) {
  require is_permutation(a, b), stand_for(b, triangles, size, x, y)
  claim stand_for(a, triangles, size, x, y)
}

pub proof fn order_of_triangles_is_ignored(a: [Triangle], b: [Triangle], size: CubeSize) {
  require is_permutation(a, b)
  claim every x: Index, y: Index { balance(a, size, x, y) == balance(b, size, x, y) }
  claim every x: Index, y: Index, z: Index {
    is_surface(a, size, x, y, z) == is_surface(b, size, x, y, z)
      and winding(a, size, x, y, z) == winding(b, size, x, y, z)
  }
}

proof fn empty_rows_add_nothing(
  found: Found,
  triangles: [Triangle],
  size: CubeSize,
  done: Int,
  last: Int,
) {
  require done <= last, found.is_right(triangles, size, done, last_index)
  require every x: Index {
    if done < x <= last { all_miss_row(triangles, size, x) }
  }

  claim found.is_right(triangles, size, last, last_index)

  prove every x: Index, y: Index {
    if done < x <= last { is_empty(triangles, size, x, y) }
  } by {
    columns.nothing_is_in_row(triangles, size, x)
  }
}

proof fn empty_columns_add_nothing(
  found: Found,
  reaches: [Reach],
  triangles: [Triangle],
  size: CubeSize,
  x: Index,
  done: Int,
  last: Int,
) {
  require done <= last, found.is_right(triangles, size, x, done)
  require are_of_row(reaches, triangles, size, x),
    every y: Index {
      if done < y <= last { in_column(reaches, y).is_empty() }
    }

  claim found.is_right(triangles, size, x, last)

  prove every y: Index {
    if done < y <= last { is_empty(triangles, size, x, y) }
  } by {
    prove are_alike([], triangles, size, x, y)
  }
}

spec fn is_empty(triangles: [Triangle], size: CubeSize, x: Index, y: Index) -> Bool {
  balance(triangles, size, x, y) == 0
    and every z: Index { kind_of(triangles, size, x, y, z) is none }
}

proof fn the_column_is_right(
  before: Found,
  after: Found,
  hits: [Hit],
  reaches: [Reach],
  triangles: [Triangle],
  size: CubeSize,
  x: Index,
  y: Index,
) {
  require before.is_right(triangles, size, x, y - 1), after.adds_column(before, x, y, hits)
  require are_of_row(reaches, triangles, size, x)
  require stand_for(hits, faces_of(in_column(reaches, y)), size, x, y)
  claim after.is_right(triangles, size, x, y)

  prove are_alike(faces_of(in_column(reaches, y)), triangles, size, x, y)
  prove every z: Index, kind: Kind {
    gives(hits, z, kind) == (kind_of(triangles, size, x, y, z) == kind)
  }
}

proof fn any_order_is_right(found: Found, a: [Triangle], b: [Triangle], size: CubeSize) {
  require is_permutation(a, b), found.is_right(a, size, last_index, last_index)
  claim found.is_right(b, size, last_index, last_index)
}
